// The code whose way through the building is lit up.
import ../rules/codes { Code }
import ../rules/notation
import ../rules/route { Stop }
import ../rules/scheme { TableId }
import ./desk
import ./navigation

pub var typed = ""

// Three digits follow the first code of their area.
pub live code = notation.read_area_or_code(@typed)?.first
pub live route = @code.map(it => desk.flow.stream_of(it).route)

pub fn set_typed(text: Str) { @typed = text }

pub fn follow(chosen: Code) {
  @typed = notation.code_text(chosen)
  navigation.show(:floor)

  // On a phone, the diagram may be far above the button that was pressed.
  Window.scroll_into_view("workspace")
}

pub fn stop() { @typed = "" }

pub fn uses_bin(table: TableId, bin: Int) -> Bool {
  @route?.stops.has(Stop { table, bin }) else false
}
