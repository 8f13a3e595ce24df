// Which truck each code goes to in a plan.
import ../rules/codes { Range }
import ../rules/flow { Flow }
import ../rules/scheme { Truck, TruckId }

// Has just the trucks that get codes, in the order of their first codes.
pub fn codes_by_truck(flow: Flow) -> List<(TruckId, List<Range>)> {
  trucks = flow.scheme.trucks
  var given = Map.of(trucks.keys(), id => (id, List<Range>())), left = List<Range>()
  for stream in flow.streams {
    if stream.route.outcome is :delivered(id) {
      given[id].push(stream.range)
    } else {
      left.push(stream.range)
    }
  }

  // The sort is stable, so a tie goes to the truck that was added first.
  for id in trucks.keys().sorted_by(it => served_count(trucks[it])) {
    given[id].extend(codes.shared(left, trucks[id].serves))
    left = codes.without(left, trucks[id].serves)
  }

  given
    .map((id, ranges) => (id, codes.tidied(ranges)))
    .filter(it => not it.1.is_empty())
    .sorted_by(it => it.1[0].first)
}

// In a file, a truck's ranges may overlap.
fn served_count(truck: Truck) -> Int { codes.tidied(truck.serves).sum(it => it.code_count()) }
