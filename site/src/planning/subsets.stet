// Finds the very best tree for a small floor, by working out the best way to sort each set of
// trucks with each set of helpers. A set is a number, with a bit for each member.
import ./trees { Cost, Outline, Tree, indexes, intake }

const most_helpers = 4
const most_trucks = 8

// So many of one table's bins have to reach these trucks, and these helpers may be used.
data Job { bins: Int, trucks: Int, helpers: Int }

// One bin feeds `table`, which does the job `below`, and the other bins do the job `beside`.
data Split { table: Int, below: Job, beside: Job }

// With no split, each truck has a direct bin.
data Way { cost: Cost, split: Split? = none }

type Answer = unknown | impossible | found(Way)

// `loads` has the parcels of each set of trucks, and `answers` has a place for each job.
type Solver { outline: Outline, helpers: List<Int>, loads: List<Int>, answers: List<Answer> }

pub fn can_solve(outline: Outline) -> Bool {
  outline.helpers().size <= most_helpers and outline.parcels.size <= most_trucks
}

// The outline mustn't lack bins.
pub fn best(outline: Outline) -> Tree {
  require can_solve(outline)

  (helpers, trucks) = (outline.helpers(), outline.parcels.size)
  var solver = Solver {
    outline,
    helpers,
    loads: List.filled_by(1 << trucks, set => members(set).sum(truck => outline.parcels[truck])),
    answers: List.filled((trucks + 1) << (trucks + helpers.size), :unknown),
  }

  var tree = Tree(outline)
  solver.build(edit tree, intake, Job {
    bins: outline.tables[intake].bins,
    trucks: (1 << trucks) - 1,
    helpers: (1 << helpers.size) - 1,
  })

  tree
}

fn members(set: Int) -> List<Int> { indexes(most_trucks).filter(it => set & (1 << it) != 0) }

fn subsets_of(set: Int) -> List<Int> {
  var subsets: List<Int> = [0], subset = set
  while subset > 0 {
    subsets.push(subset)
    subset = (subset - 1) & set
  }

  subsets
}

fn Solver.build(edit self, edit tree: Tree, table: Int, job: Job) {
  way = @solve(job) else panic("the outline has enough bins")
  split = way.split else {
    for truck in members(job.trucks) { tree.truck_feeders[truck] = table }
    return
  }

  tree.table_feeders[split.table] = table
  @build(edit tree, split.table, split.below)
  @build(edit tree, table, split.beside)
}

fn Solver.solve(edit self, job: Job) -> Way? {
  if job.trucks.count_ones() <= job.bins { return Way { cost: Cost {} } }
  if job.bins == 0 or job.helpers == 0 { return none }
  at = (((job.bins << @helpers.size) | job.helpers) << @outline.parcels.size) | job.trucks
  if @answers[at] is :unknown {
    @answers[at] = if @best_split(job) is some(way) { :found(way) } else { :impossible }
  }

  if @answers[at] is :found(way) { way } else { none }
}

fn Solver.best_split(edit self, job: Job) -> Way? {
  var best: Way? = none
  truck_sets = subsets_of(job.trucks).filter(it => it.count_ones() >= 2)
  for helper in members(job.helpers) {
    table = @helpers[helper]
    (room, others) = (copy @outline.tables[table], job.helpers ^ (1 << helper))
    for helpers in subsets_of(others) {
      for trucks in truck_sets {
        below = Job { bins: room.bins, trucks, helpers }
        beside = Job { bins: job.bins - 1, trucks: job.trucks ^ trucks, helpers: others ^ helpers }
        first = @solve(below) else continue
        second = @solve(beside) else continue
        cost = room.cost_of(@loads[trucks]).plus(first.cost).plus(second.cost)
        if best is some(so_far) and so_far.cost <= cost { continue }
        best = Way { cost, split: Split { table, below, beside } }
      }
    }
  }

  best
}
