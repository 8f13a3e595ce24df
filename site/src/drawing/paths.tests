import ../rules/examples
import ../rules/flow { Flow }

test "a followed parcel travels from its first bin, by its second, to its truck" {
  scheme = examples.december()
  layout = Layout(scheme)
  route = Flow(scheme).stream_of(75_201).route
  path = journey(layout, route)
  (central, dallas) = (route.stops[1].table, route.truck() else panic("75201 is delivered"))
  expect path.starts_with("M{pair(layout.outlet(scheme, scheme.intake, 1))} ")
  expect path.contains(" L{pair(layout.outlet(scheme, central, 1))} ")
  expect path.ends_with(" {pair(layout.boxes[:truck(dallas)].inlet())}")
}
