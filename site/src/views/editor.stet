// The frame round the fields of whichever table or truck is open.
import ../rules/scheme { Place }
import ../rules/wording
import ../state/desk
import ../state/selection
import ./table_editor { TableEditor }

pub view Editor(place: Place) {
  <section id="editor" class="editor" tabindex="-1" aria-label="Editor">
    <header>
      <h2>
        if desk.scheme.has(place) { {wording.full_name(desk.scheme, place)} }
      </h2>
      <button class="primary small" on.click={selection.close()}>"Done"</button>
    </header>
    if place is :table(id) and desk.scheme.tables.get(id) is some(table) {
      <TableEditor id={id} table={table}/>
    }
  </section>
}
