// Turns a wire's points into an SVG path.
import ../rules/route { Route }
import ./layout { Layout, Point, Wire }

const corner_radius = 10

pub fn path_of(wire: Wire) -> Text { "M{pair(wire.points[0])}{onward(wire)}" }

// One path along all of a route's wires, which passes under each table on its way.
pub fn journey(layout: Layout, route: Route) -> Text {
  var path = ""
  for stop in route.stops {
    wire = layout.wires.first_where(it => it.table == stop.table and stop.bin == it.bin) else break
    path.add("{if path.is_empty() { "M" } else { " L" }}{pair(wire.points[0])}{onward(wire)}")
  }

  path
}

fn onward(wire: Wire) -> Text {
  if wire.goes_back { cornered(wire.points) } else { curved(wire.points) }
}

pub fn curve_between(from: Point, to: Point) -> Text { "M{pair(from)}{curved([from, to])}" }

fn curved(points: [Point]) -> Text {
  var path = ""
  for i in 1..points.size {
    (from, to) = (points[i - 1], points[i])
    middle = (from.x + to.x) / 2
    path.add(" C{middle},{from.y} {middle},{to.y} {pair(to)}")
  }

  path
}

fn cornered(points: [Point]) -> Text {
  var path = ""
  for i in 1..points.size - 1 {
    corner = points[i]
    path.add(
      " L{pair(toward(corner, points[i - 1]))} Q{pair(corner)} {pair(toward(corner, points[i + 1]))}"
    )
  }

  "{path} L{pair(points[points.size - 1])}"
}

fn toward(corner: Point, other: Point) -> Point {
  Point {
    x: corner.x + (other.x - corner.x).clamp(-corner_radius, corner_radius),
    y: corner.y + (other.y - corner.y).clamp(-corner_radius, corner_radius),
  }
}

fn pair(point: Point) -> Text { "{point.x},{point.y}" }

// A wire that carries all the mail is 18 wide, and one that carries none is 2.
pub fn thickness(parcels: Int, all_parcels: Int) -> F64 {
  2.0 + 16.0 * F64(parcels) / F64(max(all_parcels, 1))
}
