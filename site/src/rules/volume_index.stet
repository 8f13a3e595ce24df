// Finds a range's parcels without reading every volume, for code that asks about many ranges.
import ./codes { Range, last_code }
import ./volumes { Volume, expected_in, parcels_below }

const most_unsplit = 16

type Tree = whole(List<Volume>) | split(Split)

// `low` has the volumes that end before the code `at`, and `high` those that start after it.
type Split { at: Int, low: Tree, across: List<Volume>, high: Tree, low_parcels: Int }
  claim every code: Int {
    if code <= @at {
      total_below(@high, code) == 0
    } else {
      total_below(@low, code) == @low_parcels
    }
  }

spec fn total_below(tree: Tree, code: Int) -> Int {
  match tree {
    :whole(all) => all.sum(it => it.parcels_below(code))
    :split(split) => total_below(split.low, code)
      + split.across.sum(it => it.parcels_below(code))
      + total_below(split.high, code)
  }
}

spec fn is_tree_of(tree: Tree, expected: [Volume]) -> Bool {
  every code: Int {
    total_below(tree, code) == expected.sum(it => it.parcels_below(code))
  }
}

pub type VolumeIndex { pub readonly volumes: List<Volume>, tree: Tree }
  claim is_tree_of(@tree, @volumes)

pub fn VolumeIndex.new(expected: [Volume]) -> VolumeIndex {
  claim result.volumes == expected

  VolumeIndex { volumes: expected, tree: tree_of(expected, 0, last_code) }
}

// The volumes lie between `first` and `last`.
fn tree_of(expected: [Volume], first: Int, last: Int) -> Tree {
  claim is_tree_of(result, expected)
  decreases last - first

  if expected.size <= most_unsplit or first >= last { return :whole(expected) }
  at = first + (last - first) / 2
  low = expected.filter(it => it.range.last < at)
  high = expected.filter(it => it.range.first > at)
  across = expected.filter(it => it.range.has(at))
  prove every code: Int {
    expected.sum(it => it.parcels_below(code))
      == low.sum(it => it.parcels_below(code))
        + across.sum(it => it.parcels_below(code))
        + high.sum(it => it.parcels_below(code))
  } by {
    filter_sum(expected, it => it.range.last < at, it => it.parcels_below(code))
    filter_sum(expected, it => it.range.has(at), it => it.parcels_below(code))
    filter_sum(expected, it => it.range.first > at, it => it.parcels_below(code))
  }

  :split(Split {
    at,
    low: tree_of(low, first, at - 1),
    across,
    high: tree_of(high, at + 1, last),
    low_parcels: low.sum(it => it.parcels),
  })
}

fn Tree.parcels_below(self, code: Int) -> Int {
  claim result == total_below(self, code)

  match self {
    :whole(all) => parcels_below(all, code)
    :split(split) => parcels_below(split.across, code)
      + if code <= split.at {
        split.low.parcels_below(code)
      } else {
        split.low_parcels + split.high.parcels_below(code)
      }
  }
}

pub fn VolumeIndex.parcels_in(self, range: Range) -> Int {
  claim result == expected_in(@volumes, range)

  proof volumes.shares_add_up(@volumes, range.first, range.last + 1)
  @tree.parcels_below(range.last + 1) - @tree.parcels_below(range.first)
}
