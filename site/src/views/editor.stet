// The frame round the fields of whichever table or truck is open.
import ../rules/scheme { Place }
import ../rules/wording
import ../state/desk
import ../state/selection
import ./problem_list { ProblemsAt }
import ./table_editor { TableEditor }
import ./truck_editor { TruckEditor }

pub view Editor(place: Place) {
  fn remove() {
    desk.change(it => it.remove(place))
    selection.close()
  }

  <section id="editor" class="editor" tabindex="-1" aria-label="Editor">
    <header>
      <h2>
        if desk.scheme.has(place) { {wording.full_name(desk.scheme, place)} }
      </h2>
      <button class="primary small" on.click={selection.close()}>"Done"</button>
    </header>
    if place is :table(id) and desk.scheme.tables.get(id) is some(table) {
      <TableEditor id={id} table={table}/>
    }
    if place is :truck(id) and desk.scheme.trucks.get(id) is some(truck) {
      <TruckEditor id={id} truck={truck}/>
    }
    if place != :table(desk.scheme.intake) {
      <button class="ghost danger remove" on.click={remove()}>
        "Remove this {wording.kind_of(place)}"
      </button>
    }
    if place is :table(id) { <ProblemsAt id={id}/> }
  </section>
}
