// A card for each labeled bin, to print and tape up for the sorters.
import icons { Icon }
import ../rules/notation
import ../rules/scheme { Bin, Table }
import ../rules/wording { counted }
import ../state/desk

pub view BinCards() {
  live tables =
    desk.scheme.tables.filter((_, table) => table.bins.any(bin => not bin.label.is_empty()))

  <header>
    if @tables.is_empty() {
      <p class="muted">"Label a bin, and its card will be here."</p>
    } else if desk.problems.is_empty() {
      <p class="muted">"Print these and tape them to the bins. Each table starts a new sheet."</p>
    } else {
      <p class="warning">
        "The scheme still has {counted(desk.problems.size, "problem")}, and so will these cards."
      </p>
    }
    <button disabled={@tables.is_empty()} on.click={Window.print()}>
      <Icon name={icons.printer}/>"Print"
    </button>
  </header>
  for id, table in @tables key id {
    <section class="cards" aria-label={table.name}>
      for index, bin in table.bins key index {
        if not bin.label.is_empty() { <BinCard table={table} number={index + 1} bin={bin}/> }
      }
    </section>
  }
}

view BinCard(table: Table, number: Int, bin: Bin) {
  <article class="bin-card" class.departs={bin.wire is some(:truck(_))}>
    <small>"{table.name} · Bin {number}"</small>
    <ul class="codes">
      for i, range in bin.label key i { <li>{notation.range_text(range)}</li> }
    </ul>
    <footer>
      if bin.wire is some(place) {
        "To the {wording.full_name(desk.scheme, place)}"
      } else {
        "Not wired"
      }
    </footer>
  </article>
}
