// A wire that's being plugged in. It's dragged from a bin's ring to a table or a truck, or else the
// ring is clicked, and then the place.
import page
import ../drawing/layout { Point }
import ../rules/scheme { Place, TableId }
import ./desk

// `end` is none until the wire has been dragged away from its ring.
pub data LooseWire { table: TableId, bin: Size, numbering: Int, end: Point? = none }

const drag_distance = 12

var held: LooseWire? = none

// The wire lapses for good once its bin's number may mean another bin. It outlasts other changes,
// since picking it up can be what saves a label that has just been typed.
pub live loose: LooseWire? = if @held is some(wire) and wire.numbering == desk.numbering {
  wire
} else {
  none
}

pub live target: Place? = @loose?.end.map(end => desk.layout.place_at(end)) else none

var is_pressed = false

pub live is_dragging = @is_pressed and @loose is not none

pub fn pick_up(table: TableId, bin: Size) {
  @held = LooseWire { table, bin, numbering: desk.numbering }
  @is_pressed = true
}

pub fn drag(event: PointerEvent) {
  if not @is_pressed { return }
  wire = @loose else return
  point = point_under(event) else return
  ring = desk.layout.outlet(desk.scheme, wire.table, wire.bin)
  is_near_ring = (point.x - ring.x).abs() + (point.y - ring.y).abs() < drag_distance
  if wire.end is not none or not is_near_ring { @held = LooseWire { ..wire, end: point } }
}

// After a click, and not a drag, the wire stays in hand.
pub fn let_go(event: PointerEvent) {
  @is_pressed = false
  if @loose is some(wire) and wire.end is none { return }
  if @target is some(place) and is_over_floor(event) { plug_into(place) } else { cancel() }
}

// Letting go over the bin's own table is taken for a change of mind.
pub fn plug_into(place: Place) {
  wire = copy @loose else return
  cancel()
  if place != :table(wire.table) { desk.change(it => it.set_wire(wire.table, wire.bin, place)) }
}

pub fn cancel() { (@held, @is_pressed) = (none, false) }

// The diagram has an unseen rectangle round it, whose box on the screen gives its zoom and pan.
fn point_under(event: PointerEvent) -> Point? {
  (frame, bounds) = (try page.rect("#diagram-bounds"), desk.layout.bounds)
  scale = F64(bounds.width) / frame.width
  Point {
    x: bounds.x + try ((event.client_x - frame.x) * scale).round().to_int(),
    y: bounds.y + try ((event.client_y - frame.y) * scale).round().to_int(),
  }
}

// When the diagram is zoomed in, some of its cards are out of sight behind the rest of the page.
fn is_over_floor(event: PointerEvent) -> Bool {
  floor = page.rect(".floor") else return false
  0.0 <= event.client_x - floor.x <= floor.width and 0.0 <= event.client_y - floor.y <= floor.height
}
