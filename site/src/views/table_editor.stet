// The fields for one table: its name, its capacity, and each bin's label and wire.
import icons { Icon }
import ../rules/notation
import ../rules/scheme { Bin, Place, Table, TableId }
import ../rules/tally
import ../rules/wording
import ../state/desk
import ./entry { Entry }
import ./name_field { NameField }

pub view TableEditor(id: TableId, table: Table) {
  fn add_bin() {
    desk.change(it => it.add_bin(id))
    Window.focus("label-{table.bins.size}")
  }

  <div class="pair">
    <NameField place={:table(id)} name={table.name}/>
    <label>
      "Capacity"
      <Entry
        inputmode="numeric"
        tip="How many parcels its sorters can handle in a shift"
        text={table.capacity.with_commas()}
        read={notation.read_parcels}
        on.enter={desk.change(it => it.set_capacity(id, value))}
      />
    </label>
  </div>
  <ol class="bins" tabindex="-1">
    // Removing a bin renumbers the rest, so every row starts over and none keeps another's unsaved
    // text.
    for index, bin in table.bins key (table.bins.size, index) {
      <BinEditor id={id} index={index} bin={bin}/>
    }
  </ol>
  <small class="muted">
    "Write ranges as 100-149, 60601. Three digits stand for every code that starts with them."
  </small>
  <div class="row">
    <button on.click={add_bin()}><Icon name={icons.plus}/>"Add a bin"</button>
    if id != desk.scheme.intake {
      <button on.click={desk.change(it => it.set_intake(id))}>"Start mail here"</button>
    }
  </div>
}

view BinEditor(id: TableId, index: Size, bin: Bin) {
  live number = index + 1

  <li>
    <header>
      <b>"Bin {@number}"</b>
      <small class="muted">
        {wording.counted(tally.load_in_bin(desk.flow, id, index), "parcel")}
      </small>
      if desk.problems.any(it => it.is_overlap_of(id, index)) {
        <span class="badge warning">"Overlaps"</span>
      }
      <button
        class="ghost icon small"
        aria-label="Remove bin {@number}"
        on.click={desk.change(it => it.remove_bin(id, index))}
      >
        <Icon name={icons.trash}/>
      </button>
    </header>
    <Entry
      id="label-{index}"
      class="codes"
      aria-label="Label of bin {@number}"
      placeholder="no codes"
      text={notation.ranges_text(bin.label)}
      read={notation.read_ranges}
      on.enter={desk.change(it => it.set_label(id, index, value))}
    />
    <WirePicker
      label="Wire of bin {@number}"
      wire={bin.wire}
      on.pick={desk.change(it => it.set_wire(id, index, value))}
    />
  </li>
}

view WirePicker(label: Str, wire: Place?, on.pick: Place?) {
  live places = desk.scheme.places()
  live position: Int? = if wire is some(place) { @places.find(place) } else { none }

  <select aria-label={label} value={@position} on.change={on.pick(value.map(it => @places[it]))}>
    <option value="">"Not wired"</option>
    for i, place in @places key place {
      <option value="{i}">{wording.full_name(desk.scheme, place)}</option>
    }
  </select>
}
