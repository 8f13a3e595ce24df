// Arranges a scheme as a diagram. A wire that skips a column gets a lane of its own through it, and
// one that goes back is taken round the outside, so no wire ever crosses a card.
import ../rules/scheme { Place, Scheme, TableId }
import ./cards { card_width }
import ./columns

const gutter = 76
const card_gap = 24
const truck_gap = 12
const lane_height = 14
const margin = 20
const return_spacing = 8
const least_width = 900

pub data Point { x: Int, y: Int }
pub data Box { x: Int, y: Int, width: Int, height: Int }

// Its points run from the bin to the place that it's wired to.
pub data Wire { table: TableId, bin: Size, to: Place, points: List<Point>, goes_back: Bool }

pub data Layout { bounds: Box, boxes: Map<Place, Box>, wires: List<Wire> }

// What takes up room in a column. A lane has the index of its wire.
type Occupant = card(Place) | lane(Int)

pub fn Box.has(self, point: Point) -> Bool {
  @x <= point.x <= @x + @width and @y <= point.y <= @y + @height
}

pub fn Box.inlet(self) -> Point { Point { x: @x, y: @y + @height / 2 } }

pub fn Layout.outlet(self, scheme: Scheme, id: TableId, bin: Size) -> Point {
  box = @boxes[:table(id)]
  Point { x: box.x + box.width, y: box.y + cards.row_middle(scheme.tables[id], bin) }
}

pub fn Layout.place_at(self, point: Point) -> Place? {
  @boxes.keys().first_where(place => @boxes[place].has(point))
}

pub fn Layout.new(scheme: Scheme) -> Layout {
  column_of = columns.assign(scheme)
  wires = unrouted_wires(scheme, column_of)
  last_column = column_of.values().max() else panic("there's always an intake")
  occupants = List.filled_by(last_column + 1, column => occupants_of(column, column_of, wires))
  height = occupants.map(it => stack_height(scheme, it)).max() else 0
  width = (last_column + 1) * (card_width + gutter) - gutter

  var layout = Layout { bounds: Box { x: 0, y: 0, width, height }, boxes: Map(), wires }
  for column, unordered in occupants { layout.fill_column(scheme, column, unordered) }
  layout.route_returns()
  layout.add_margin()
  layout
}

fn unrouted_wires(scheme: Scheme, column_of: Map<Place, Int>) -> List<Wire> {
  var wires = List<Wire>()
  for table, it in scheme.tables {
    for bin in 0..it.bins.size {
      to = it.bins[bin].wire else continue
      wires.push(Wire {
        table,
        bin,
        to,
        points: [],
        goes_back: column_of[to] <= column_of[:table(table)],
      })
    }
  }

  wires
}

fn occupants_of(column: Int, column_of: Map<Place, Int>, wires: [Wire]) -> List<Occupant> {
  var occupants =
    column_of.keys().filter(it => column_of[it] == column).map(it => Occupant.card(it))
  for index, wire in wires {
    if column_of[:table(wire.table)] < column < column_of[wire.to] { occupants.push(:lane(index)) }
  }

  occupants
}

// The height includes the gap that it needs from its neighbors.
fn room_for(scheme: Scheme, occupant: Occupant) -> Int {
  match occupant {
    :card(:table(id)) => cards.height_of(scheme, :table(id)) + card_gap
    :card(:truck(_)) => cards.truck_height + truck_gap
    :lane(_) => lane_height
  }
}

fn stack_height(scheme: Scheme, occupants: [Occupant]) -> Int {
  occupants.sum(it => room_for(scheme, it))
}

// Stacks a column in the order that its wires arrive, which keeps most of them from crossing.
fn Layout.fill_column(edit self, scheme: Scheme, column: Int, occupants: [Occupant]) {
  x = column * (card_width + gutter)
  slack = (@bounds.height - stack_height(scheme, occupants)) / max(occupants.size, 1)
  var top = 0
  for occupant in occupants.sorted_by(it => @arrival_height(it)) {
    room = room_for(scheme, occupant) + slack
    y = top + room / 2
    match occupant {
      :card(place) => @put_card(scheme, place, Point { x, y })
      :lane(index) => @wires[index].points += [Point { x, y }, Point { x: x + card_width, y }]
    }

    top += room
  }
}

// Whatever has no wire coming in goes to the bottom.
fn Layout.arrival_height(self, occupant: Occupant) -> Int {
  arriving: List<Wire> = match occupant {
    :card(place) => @wires.filter(wire => wire.to == place and not wire.goes_back)
    :lane(index) => [@wires[index]]
  }

  if arriving.is_empty() { return @bounds.height }
  arriving.sum(wire => wire.points[wire.points.size - 1].y) / arriving.size
}

fn Layout.put_card(edit self, scheme: Scheme, place: Place, inlet: Point) {
  height = cards.height_of(scheme, place)
  @boxes[place] = Box { x: inlet.x, y: inlet.y - height / 2, width: card_width, height }
  for index in 0..@wires.size {
    Wire { table, bin, to, goes_back, .. } = copy @wires[index]
    if place == :table(table) { @wires[index].points.push(@outlet(scheme, table, bin)) }
    if place == to and not goes_back { @wires[index].points.push(inlet) }
  }
}

// Takes each wire that goes back over the top or under the bottom, whichever is nearer.
fn Layout.route_returns(edit self) {
  var count = 0
  for edit wire in @wires {
    if not wire.goes_back { continue }
    (from, to) = (wire.points[0], @boxes[wire.to].inlet())
    is_high = from.y + to.y < @bounds.height
    y = if is_high { -count * return_spacing } else { @bounds.height + count * return_spacing }
    reach = 18 + count % 5 * return_spacing
    wire.points += [
      Point { x: from.x + reach, y: from.y }, Point { x: from.x + reach, y },
      Point { x: to.x - reach, y }, Point { x: to.x - reach, y: to.y }, to,
    ]
    count += 1
  }
}

fn Layout.add_margin(edit self) {
  // The picture is scaled to fit its frame, so a small scheme is padded, or it would be huge.
  padding = max(least_width - @bounds.width, 0) / 2
  var left = -padding, top = 0, right = @bounds.width + padding, bottom = @bounds.height
  for point in @wires.flat_map(wire => wire.points) {
    (left, right) = (min(left, point.x), max(right, point.x))
    (top, bottom) = (min(top, point.y), max(bottom, point.y))
  }

  @bounds = Box {
    x: left - margin,
    y: top - margin,
    width: right - left + 2 * margin,
    height: bottom - top + 2 * margin,
  }
}
