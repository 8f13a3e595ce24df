// A sorting table in the diagram, with its workload and a row for each bin.
import ../drawing/cards { card_width }
import ../rules/notation
import ../rules/route { Stop }
import ../rules/scheme { Bin, Place, Table, TableId }
import ../rules/tally
import ../state/desk
import ../state/following
import ../state/selection
import ../state/wiring

const inset = 10
const meter_width = card_width - 2 * inset

pub view TableCard(id: TableId, table: Table) {
  box = desk.layout.boxes.get(:table(id)) else return

  <g
    class="table-card"
    class.marked={(wiring.target else selection.place) == Place.table(id)}
    role="button"
    tabindex="0"
    aria-label="Edit {table.name} table"
    on.click={selection.press_card(:table(id))}
    on.keydown.enter={selection.press_card(:table(id))}
    on.keydown.space.prevent={selection.press_card(:table(id))}
    data-name={table.name}
    transform="translate({box.x} {box.y})"
  >
    <rect class="top" width={box.width} height={box.height} rx="9"/>
    if id == desk.scheme.intake {
      <text class="intake" x="2" y="-8">"All mail starts here"</text>
    }
    <Heading id={id} table={table}/>
    for index, bin in table.bins key index {
      <BinRow id={id} index={index} bin={bin} top={cards.row_top(table, index)}/>
    }
    <Leftovers id={id} top={box.height}/>
  </g>
}

view Heading(id: TableId, table: Table) {
  live load = tally.load_at(desk.flow, id)
  live share = F64(min(@load, table.capacity)) / F64(max(table.capacity, 1))

  <g class.overloaded={@load > table.capacity}>
    <text class="name" x={inset} y="20">{cards.shortened(table.name, 19)}</text>
    <text class="load" x={inset} y="36">
      "{@load.with_commas()} of {table.capacity.with_commas()}"
    </text>
    if tally.percent_of_capacity(@load, table.capacity) is some(percent) {
      <text class="load percent" x={card_width - inset} y="36">"{percent}%"</text>
    }
    <rect class="meter" x={inset} y="41" width={meter_width} height="4" rx="2"/>
    <rect
      class="meter filled"
      x={inset}
      y="41"
      width={@share * F64(meter_width)}
      height="4"
      rx="2"
    />
  </g>
}

view BinRow(id: TableId, index: Size, bin: Bin, top: Int) {
  live height = cards.row_height(bin)
  live lines = cards.label_lines(bin.label)
  live overlaps = desk.problems.any(it => it.is_overlap_of(id, index))
  live is_unwired = bin.wire is none and not bin.label.is_empty()

  <g
    class="bin"
    role="presentation"
    on.click={
      event.stop_propagation()
      selection.press_card(:table(id), bin: index)
    }
    class.followed={following.uses_bin(id, index)}
    class.blank={bin.label.is_empty()}
    class.overlaps={@overlaps}
    class.unwired={@is_unwired}
    transform="translate(0 {top})"
  >
    <rect class="tub" x="6" y="1.5" width={card_width - 12} height={@height - 3} rx="5"/>
    <text class="bin-number" x="16" y="17">"{index + 1}"</text>
    if @lines.is_empty() {
      <text class="label" x="28" y="17">
        if bin.is_spare() { "spare" } else { "no label" }
      </text>
    }
    for i, line in @lines key i {
      <text class="label codes" x="28" y={17 + i * cards.line_height}>{line}</text>
    }
    if @overlaps {
      <text class="flag" x={card_width - 17} y="18" data-tip="This bin overlaps another">"⚠"</text>
    }
    <Ring id={id} index={index} y={@height / 2}/>
  </g>
}

// The press is kept from the frame round the diagram, which would take it for a pan. Someone
// at a keyboard wires a bin in the editor instead.
view Ring(id: TableId, index: Size, y: Int) {
  <g
    class="ring"
    role="presentation"
    class.held={wiring.loose is some(wire) and wire.table == id and wire.bin == index}
    data-bin={index + 1}
    on.pointerdown={
      event.stop_propagation()
      if event.button == 0 { wiring.pick_up(id, index) }
    }
    on.pointermove={wiring.drag(event)}
    on.pointerup={wiring.let_go(event)}
    on.pointercancel={wiring.cancel()}
    on.click={event.stop_propagation()}
  >
    <circle class="grip" cx={card_width} cy={y} r="13"/>
    <circle class="outlet" cx={card_width} cy={y} r="5.5"/>
  </g>
}

// A tag under the table, for the codes that reach it and fit none of its bins.
view Leftovers(id: TableId, top: Int) {
  ranges = desk.problems
    .filter(it => it.last_stop() == Stop { table: id, bin: none })
    .flat_map(it => it.ranges)

  if not ranges.is_empty() {
    <g class="leftovers" transform="translate(0 {top - 6})">
      <rect x="12" width={card_width - 24} height="20" rx="10"/>
      <text x={card_width / 2} y="14">
        "No bin for {notation.range_text(ranges[0])}"
        if ranges.size > 1 { " +{ranges.size - 1}" }
      </text>
    </g>
  }
}
