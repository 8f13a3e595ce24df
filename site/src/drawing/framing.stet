// How far the diagram is zoomed in when it opens.
import extra/zoomable/zoom { Zoom }
import ./layout { Box }

// A diagram up to this size, as the example's is, opens whole even on a phone.
const small_width = 1200
const small_height = 780

// A label's letters are 12 pixels high at full size, and 10 at this.
const least_readable = 0.84

// The room that's kept beside the intake's card, and for the words above it.
const clearance = 26

// The pixels that the whole diagram is fitted into. `margin` is below them, for the zoom buttons.
pub data Frame { width: F64, height: F64, margin: F64 }

// How large the diagram is drawn when it all shows, where 1 is full size.
fn Frame.fit(self, bounds: Box) -> F64 {
  min(@width / F64(bounds.width), @height / F64(bounds.height))
}

pub fn is_large(bounds: Box) -> Bool { bounds.width > small_width or bounds.height > small_height }

// A diagram that would be too small to read opens at full size, at the intake.
pub fn opening_zoom(bounds: Box, intake: Box, frame: Frame) -> Zoom {
  fit = frame.fit(bounds)
  if not is_large(bounds) or fit >= least_readable { return Zoom() }

  // All of these are measured from the middle of the diagram. (x, y) goes in the middle of the
  // view.
  left = F64(intake.x - bounds.x - clearance) - F64(bounds.width) / 2.0
  top = F64(intake.y - bounds.y - clearance) - F64(bounds.height) / 2.0
  whole_height = frame.height + frame.margin
  x = min(0.0, left + frame.width / 2.0)
  y = top + min(F64(clearance + intake.height / 2), whole_height / 2.0)
  Zoom(
    scale: 1.0 / fit,
    x: 0.5 + x * fit / frame.width,
    y: (frame.height / 2.0 + y * fit) / whole_height,
  )
}
