// A scheme's labels and its trucks' codes, made quick to search. A flow asks about them for each of
// its streams, and there may be as many streams as codes. volume_index.stet does the same for its
// volumes.
import ./codes { Code, CodeSet, Range, covers, last_code }
import ./scheme { Scheme, Table, TableId, TruckId }

// One label, or one truck's codes. `set` only knows which codes are there. `edges` adds how they
// were written: it has, in order, each code at which one of the ranges starts or has just ended.
pub type RangeIndex { set: CodeSet, edges: List<Int> }
  claim every later in 0..@edges.size {
    every earlier in 0..later { @edges[earlier] <= @edges[later] }
  }
  claim every from: Int {
    every to: Int {
      if from <= to and covers(@set.ranges, from) != covers(@set.ranges, to) {
        @edges.any(edge => from < edge <= to)
      }
    }
  }

pub spec fn RangeIndex.covers(self, code: Int) -> Bool { covers(@set.ranges, code) }

pub spec fn RangeIndex.is_of(self, ranges: [Range]) -> Bool {
  every code: Int { @covers(code) == covers(ranges, code) }
}

pub fn RangeIndex.new(ranges: [Range]) -> RangeIndex {
  claim result.is_of(ranges)

  // A file's ranges may touch or overlap, and a flow is cut at all of their edges. Tidying them
  // first would change no route, but could change which stream is a detour's busiest, and so what
  // shortcuts.stet suggests.
  edges = ranges.map(it => Int(it.first)) + ranges.map(it => it.last + 1)
  RangeIndex { set: CodeSet(ranges), edges: edges.sorted() }
}

pub fn RangeIndex.has(self, code: Code) -> Bool {
  claim result == @covers(code)

  @set.meets(Range { first: code, last: code })
}

// How far past `code` one can go without entering or leaving any of the ranges.
pub fn RangeIndex.steady_until(self, code: Code) -> Code {
  claim result >= code
  claim every other in code..=result { @covers(other) == @covers(code) }

  next = @edges.get(@edges.partition_point(edge => edge <= code)) else return last_code
  next - 1
}

// A RangeIndex for each bin and each truck.
pub data SchemeIndex { labels: Map<TableId, List<RangeIndex>>, served: Map<TruckId, RangeIndex> }

pub spec fn are_the_labels(labels: [RangeIndex], table: Table) -> Bool {
  labels.size == table.bins.size
    and every index, bin in table.bins { labels[index].is_of(bin.label) }
}

pub spec fn SchemeIndex.is_of(self, scheme: Scheme) -> Bool {
  (every id, table in scheme.tables { @labels.has(id) and are_the_labels(@labels[id], table) })
    and every id, truck in scheme.trucks { @served.has(id) and @served[id].is_of(truck.serves) }
}

pub fn SchemeIndex.new(scheme: Scheme) -> SchemeIndex {
  claim result.is_of(scheme)

  var labels = Map<TableId, List<RangeIndex>>(), served = Map<TruckId, RangeIndex>()
  for id, table in scheme.tables {
    invariant every done, it in scheme.tables {
      _rest.has(done) or (labels.has(done) and are_the_labels(labels[done], it))
    }

    labels[id] = labels_of(table)
  }

  for id, truck in scheme.trucks {
    invariant every done, it in scheme.trucks {
      _rest.has(done) or (served.has(done) and served[done].is_of(it.serves))
    }

    served[id] = RangeIndex(truck.serves)
  }

  SchemeIndex { labels, served }
}

fn labels_of(table: Table) -> List<RangeIndex> {
  claim are_the_labels(result, table)

  var labels = List<RangeIndex>()
  for bin in table.bins { labels.push(RangeIndex(bin.label)) }
  labels
}
