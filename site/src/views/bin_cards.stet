// A card for each labeled bin, to print and tape up for the sorters.
import icons { Icon }
import ../drawing/printing { PrintedCard }
import ../rules/notation
import ../rules/scheme { Bin, Table }
import ../rules/wording { counted }
import ../state/desk

pub view BinCards() {
  live tables =
    desk.scheme.tables.filter((_, table) => table.bins.any(bin => not bin.label.is_empty()))

  <header>
    if @tables.is_empty() {
      <p class="muted">"Label a bin, and its card will be here."</p>
    } else if desk.problems.is_empty() {
      <p class="muted">"Print these and tape them to the bins. Each table starts a new sheet."</p>
    } else {
      <p class="warning">
        "The scheme still has {counted(desk.problems.size, "problem")}, and so will these cards."
      </p>
    }
    <button disabled={@tables.is_empty()} on.click={Window.print()}>
      <Icon name={icons.printer}/>"Print"
    </button>
  </header>
  for id, table in @tables key id {
    <section class="cards" aria-label={table.name}>
      for index, bin in table.bins key index {
        if not bin.label.is_empty() { <BinCard table={table} number={index + 1} bin={bin}/> }
      }
    </section>
  }
}

// On paper each part is a card of its own, and on the screen they run together.
view BinCard(table: Table, number: Int, bin: Bin) {
  live table_words = "{table.name} · "
  live bin_words = "Bin {number}"
  live destination =
    bin.wire.map(place => "To the {wording.full_name(desk.scheme, place)}") else "Not wired"
  live card = PrintedCard(bin.label, @table_words + @bin_words + @destination)

  <article
    class="bin-card"
    class.departs={bin.wire is some(:truck(_))}
    class.two-columns={@card.is_wide}
  >
    for index, part in @card.parts key index {
      <div class="part">
        <small>{@table_words}<span class="bin-number">{@bin_words}</span></small>
        if @card.parts.size > 1 {
          <p class="part-number">"Part {index + 1} of {@card.parts.size}"</p>
        }
        <ul class="codes">
          for i, range in part key i { <li>{notation.range_text(range)}</li> }
        </ul>
        <footer>{@destination}</footer>
      </div>
    }
  </article>
}
