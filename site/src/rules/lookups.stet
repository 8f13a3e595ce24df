// A scheme's labels and its trucks' codes, made quick to search. A flow asks about them for each of
// its streams, and there may be as many streams as codes.
import ./codes { Code, CodeSet, Range, covers, last_code }
import ./scheme { Scheme, Table, TableId, TruckId }

// `edges` has, in order, each code at which one of the ranges starts or has just ended.
pub type Lookup { set: CodeSet, edges: List<Int> }
  claim every later in 0..@edges.size {
    every earlier in 0..later { @edges[earlier] <= @edges[later] }
  }
  claim every from: Int {
    every to: Int {
      if from <= to and covers(@set.ranges, from) != covers(@set.ranges, to) {
        @edges.any(edge => from < edge <= to)
      }
    }
  }

pub spec fn Lookup.covers(self, code: Int) -> Bool { covers(@set.ranges, code) }

pub spec fn Lookup.is_of(self, ranges: [Range]) -> Bool {
  every code: Int { @covers(code) == covers(ranges, code) }
}

pub fn Lookup.new(ranges: [Range]) -> Lookup {
  claim result.is_of(ranges)

  edges = ranges.map(it => Int(it.first)) + ranges.map(it => it.last + 1)
  Lookup { set: CodeSet(ranges), edges: edges.sorted() }
}

pub fn Lookup.has(self, code: Code) -> Bool {
  claim result == @covers(code)

  @set.meets(Range { first: code, last: code })
}

// How far past `code` one can go without entering or leaving any of the ranges.
pub fn Lookup.steady_until(self, code: Code) -> Code {
  claim result >= code
  claim every other in code..=result { @covers(other) == @covers(code) }

  next = @edges.get(@edges.partition_point(edge => edge <= code)) else return last_code
  next - 1
}

pub data Lookups { labels: Map<TableId, List<Lookup>>, served: Map<TruckId, Lookup> }

pub spec fn are_the_labels(labels: [Lookup], table: Table) -> Bool {
  labels.size == table.bins.size
    and every index, bin in table.bins { labels[index].is_of(bin.label) }
}

pub spec fn Lookups.are_of(self, scheme: Scheme) -> Bool {
  (every id, table in scheme.tables { @labels.has(id) and are_the_labels(@labels[id], table) })
    and every id, truck in scheme.trucks { @served.has(id) and @served[id].is_of(truck.serves) }
}

pub fn Lookups.new(scheme: Scheme) -> Lookups {
  claim result.are_of(scheme)

  var labels = Map<TableId, List<Lookup>>(), served = Map<TruckId, Lookup>()
  for id, table in scheme.tables {
    invariant every done, it in scheme.tables {
      _rest.has(done) or (labels.has(done) and are_the_labels(labels[done], it))
    }

    labels[id] = labels_of(table)
  }

  for id, truck in scheme.trucks {
    invariant every done, it in scheme.trucks {
      _rest.has(done) or (served.has(done) and served[done].is_of(it.serves))
    }

    served[id] = Lookup(truck.serves)
  }

  Lookups { labels, served }
}

fn labels_of(table: Table) -> List<Lookup> {
  claim are_the_labels(result, table)

  var labels = List<Lookup>()
  for bin in table.bins { labels.push(Lookup(bin.label)) }
  labels
}
