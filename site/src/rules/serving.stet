// Which codes have a truck that serves them.
import ./codes { CodeSet, Range, code_count, covers, last_code }
import ./scheme { Scheme }

pub spec fn is_served(scheme: Scheme, code: Int) -> Bool {
  any _, truck in scheme.trucks { covers(truck.serves, code) }
}

pub fn served_codes(scheme: Scheme) -> CodeSet {
  claim every code: Int { covers(result.ranges, code) == is_served(scheme, code) }

  CodeSet(scheme.trucks.values().flat_map(truck => truck.serves))
}

pub fn unserved_codes(scheme: Scheme) -> List<Range> {
  claim every code in 0..code_count { covers(result, code) != is_served(scheme, code) }
  claim codes.is_tidy(result)

  codes.without([Range { first: 0, last: last_code }], served_codes(scheme).ranges)
}
