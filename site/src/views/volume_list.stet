// The expected volumes, to edit, add to or import.
import fields
import icons { Icon }
import uploads
import extra/data_table
import widgets/toasts
import ../rules/forecast
import ../rules/notation { Misread }
import ../rules/volumes { Volume }
import ../rules/wording { counted }
import ../state/desk
import ../state/row_order
import ./entry { Entry, TextField }

// What a row is sorted by.
data Line { index: Int, note: Text, first: Text, parcels: Int }
Line is fields.Fields

fn lines(expected: [Volume]) -> List<Line> {
  List.filled_by(expected.size, index => {
    Volume { note, range, parcels } = expected[index]
    Line { index, note, first: notation.code_text(range.first), parcels }
  })
}

pub view VolumeList() {
  live count = desk.scheme.volumes.size
  live columns = [
    data_table.column("first", "Codes"),
    data_table.column("parcels", "Parcels a shift", numeric: true),
    data_table.column("note", "Note"),
    data_table.actions_column("Remove"),
  ]

  // Removing a row renumbers the rest, so the count is in each id, and no row keeps another's
  // unsaved text.
  live table = data_table.table(
    lines(row_order.flow_to_sort_by.scheme.volumes),
    line => "{line.index} of {@count}",
    @columns,
    default_sort: "first",
  )

  <header>
    <p class="muted">
      "Each row's parcels are spread evenly over its codes, and rows that overlap add up. A forecast is a CSV file of codes, parcels and notes, which replaces these rows."
    </p>
    <uploads.FileButton
      accept=".csv,text/csv"
      multiple={false}
      on.files={for file in value { import_forecast(file) }}
    >
      <Icon name={icons.upload}/>"Import a forecast"
    </uploads.FileButton>
  </header>
  <NewVolume/>
  <data_table.Table
    table={@table}
    label="Expected volumes"
    empty="No parcels are expected yet. Add a range above, or import a forecast."
  >
    view cell(line, field) {
      if desk.scheme.volumes.get(line.index) is some(volume) {
        <Cell index={line.index} volume={volume} field={field}/>
      }
    }
  </data_table.Table>
  if @table.page_count > 1 { <data_table.Footer table={@table}/> }
}

view Cell(index: Int, volume: Volume, field: Str) {
  live range = notation.range_text(volume.range)

  fn change(make_change: fn(edit Volume)) {
    desk.change(it => if edit it.volumes.get(index) is some(newest) { make_change(edit newest) })
  }

  match field {
    "first" => <RowEntry
      class="codes"
      aria-label="Codes {@range}"
      text={@range}
      read={notation.read_range}
      on.enter={change(it => it.range = value)}
    />
    "parcels" => <RowEntry
      class="parcels"
      inputmode="numeric"
      aria-label="Parcels for {@range}"
      text={volume.parcels.with_commas()}
      read={notation.read_parcels}
      on.enter={change(it => it.parcels = value)}
    />
    "note" => <RowEntry
      aria-label="Note for {@range}"
      text={volume.note}
      read={notation.read_note}
      on.enter={change(it => it.note = value)}
    />
    else => <button
      class="ghost icon"
      aria-label="Remove {@range}"
      on.click={desk.change(it => if index < it.volumes.size { _ = it.volumes.remove(index) })}
    >
      <Icon name={icons.trash}/>
    </button>
  }
}

view RowEntry<T: Owned + Copy>(text: Str, read: fn(Str) -> T fails Misread, on.enter: T, ...input) {
  <Entry
    text={text}
    read={read}
    on.click={row_order.click_on_field(event)}
    on.enter={on.enter(value)}
    ...
  />
}

view NewVolume() {
  var range: Text? = none
  var parcels: Text? = none
  var note: Text? = none

  fn add() {
    // A field that can't be read has its own advice by now.
    volume = forecast.read_volume(@range else "", @parcels else "", @note else "") catch _ {
      return
    }

    desk.change(it => it.volumes.push(volume))
    (@range, @parcels, @note) = (none, none, none)
    Window.focus("new-range")
  }

  <form on.submit={add()}>
    <TextField
      id="new-range"
      class="codes"
      aria-label="New codes"
      placeholder="Codes, as 100-149"
      required
      unsaved={edit @range}
      read={notation.read_range}
    />
    <TextField
      inputmode="numeric"
      aria-label="New parcels"
      placeholder="Parcels"
      required
      unsaved={edit @parcels}
      read={notation.read_parcels}
    />
    <TextField
      aria-label="New note"
      placeholder="Note (optional)"
      unsaved={edit @note}
      read={notation.read_note}
    />
    <button><Icon name={icons.plus}/>"Add a range"</button>
  </form>
}

action import_forecast(file: File) {
  queue if running

  text = await Files.read_text(file)
    else return refuse("That file isn't UTF-8 text. In your spreadsheet, save it as CSV UTF-8.")
  imported = forecast.read_forecast(text) catch bad { return refuse(bad.reason) }
  desk.change(it => it.volumes = imported)
  toasts.show("Imported {counted(imported.size, "range")}.", kind: :success)
}

fn refuse(reason: Str) {
  toasts.show("Nothing was imported. {reason}", kind: :error, duration: 15s)
}
