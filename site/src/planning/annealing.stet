// Improves a tree by simulated annealing. It tries moves at random, and keeps any that help. While
// the heat is high it keeps some that hurt too, so that it can get out of a dead end.
import ./rewiring { Move, Rewiring }
import ./trees { Outline, Tree }

// A parcel over capacity counts as `penalty` handlings. The heat starts at a share of all parcels.
data Round { penalty: F64, heat: F64 }

// A low penalty finds good shapes, and a high one squeezes out what overloads are left. The last
// round saves what handlings it can without giving any of that back.
const rounds: List<Round> = [
  Round { penalty: 3.0, heat: 0.3 },
  Round { penalty: 10.0, heat: 1.0 },
  Round { penalty: 30.0, heat: 3.0 },
  Round { penalty: 100.0, heat: 10.0 },
  Round { penalty: 1e15, heat: 0.01 },
]

const cooling = 0.87

// The work is counted in moves and not in time, so that every machine finds the same tree.
const least_moves_a_round = 100_000
const moves_a_node = 4000
const most_moves_a_round = 620_000

// Returns the best tree that it comes across, which is never worse than `start`.
pub fn improved(outline: Outline, start: Tree) -> Tree {
  var best = Rewiring(outline, start), dice = Dice {}
  moves = min(least_moves_a_round + moves_a_node * best.node_count(), most_moves_a_round)
  for round in rounds {
    heats = heats_from(round.heat * F64(outline.parcels.sum()))
    var current = copy best
    for heat in heats {
      for _ in 0..moves / heats.size {
        (excess, handlings) = (current.cost.excess, current.cost.handlings)
        if not current.make(draw_move(current, edit dice)) { continue }
        if current.cost < best.cost { best = copy current }
        harm = round.penalty * F64(current.cost.excess - excess)
          + F64(current.cost.handlings - handlings)
        if harm > heat * dice.mostly_small() { current.take_back() }
      }
    }
  }

  best.tree(outline)
}

// It ends too cold to give up even one handling.
fn heats_from(hottest: F64) -> List<F64> {
  var heats: List<F64> = [hottest]
  while heats.last() is some(heat) and heat >= 1.0 { heats.push(heat * cooling) }
  heats
}

fn draw_move(rewiring: Rewiring, edit dice: Dice) -> Move {
  (seats, nodes) = (rewiring.seat_count(), rewiring.node_count())
  match dice.below(10) {
    0 => :reseat(dice.below(seats), dice.below(seats))
    1 => :open(dice.below(seats), dice.below(nodes), dice.below(nodes))
    2 | 3 => :shift(dice.below(nodes), dice.below(seats))
    else => :trade(dice.below(nodes), dice.below(nodes))
  }
}

// Marsaglia's xorshift. Unlike `random`, it needs no 64-bit numbers, which are slow in a page.
type Dice { state: u32 = 2_463_534_242 }

const dice_sides = 1 << 30

fn Dice.roll(edit self) -> Int {
  @state ^= @state <<% 13
  @state ^= @state >> 17
  @state ^= @state <<% 5
  Int(@state >> 2)
}

fn Dice.below(edit self, count: Int) -> Int { @roll() % count }

// A number from 0 to 1.
fn Dice.mostly_small(edit self) -> F64 {
  fraction = F64(@roll()) / F64(dice_sides)
  fraction * fraction
}
