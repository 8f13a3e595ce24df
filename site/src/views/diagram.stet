// The floor: tables on the left, trucks on the right, and the wires between them.
import browser
import page
import extra/zoomable { Zoomable }
import extra/zoomable/zoom { Zoom }
import ../drawing/framing { Frame }
import ../drawing/layout { Wire }
import ../drawing/paths
import ../rules/route { Stop }
import ../rules/tally
import ../state/desk
import ../state/following
import ../state/wiring
import ./table_card { TableCard }
import ./truck_card { TruckCard }

// This is the padding that diagram.css puts below the picture.
const button_room = 24.0

pub view Diagram() {
  var frame: Frame? = none
  var view_now = Zoom()
  var view_at_opening = Zoom()
  live bounds = desk.layout.bounds
  live intake = desk.layout.boxes[:table(desk.scheme.intake)]
  live opening = @frame.map(it => framing.opening_zoom(@bounds, @intake, it)) else Zoom()

  task measure {
    run while framing.is_large(@bounds)

    await page.watch_rect(".floor", found => if found is some(box) and box.height > button_room {
      @frame = Frame { width: box.width, height: box.height - button_room, margin: button_room }
    })
  }

  // The view keeps up with edits and with the window, until someone zooms or pans.
  task open_readably {
    restart on @opening

    if @view_now == @view_at_opening { (@view_now, @view_at_opening) = (@opening, @opening) }
  }

  task start_over {
    restart on desk.fresh_starts

    (@view_now, @view_at_opening) = (@opening, @opening)
  }

  // The browser would take a finger's drag for a swipe, whatever touch-action a shape in an SVG
  // has. The whole floor listens, since a finger that's only near a ring counts as on it.
  <div
    class="floor"
    on.touchmove={
      if wiring.is_dragging {
        event.prevent_default()
        leave_field()
      }
    }
  >
    <Zoomable
      label="Diagram of the floor"
      fills={true}
      zoom={edit @view_now}
      most={max(16.0, 2.0 * @opening.scale)}
    >
      <svg
        id="diagram"
        class.following={following.route is not none}
        viewBox="{@bounds.x} {@bounds.y} {@bounds.width} {@bounds.height}"
      >
        <rect
          id="diagram-bounds"
          x={@bounds.x}
          y={@bounds.y}
          width={@bounds.width}
          height={@bounds.height}
          fill="none"
        />
        for wire in desk.layout.wires key (wire.table, wire.bin) { <WireLine wire={wire}/> }
        if following.route is some(route) {
          <path class="traveler" pathLength="100" d={paths.journey(desk.layout, route)}/>
        }
        for id, table in desk.scheme.tables key id { <TableCard id={id} table={table}/> }
        for id, truck in desk.scheme.trucks key id { <TruckCard id={id} truck={truck}/> }
        <WireInHand/>
      </svg>
    </Zoomable>
    if wiring.loose is some(wire) and wire.end is none {
      <p class="prompt" role="status">
        "Click a table or a truck for bin {wire.bin + 1}."
        <button class="small" on.click={wiring.cancel()}>"Cancel"</button>
      </p>
    }
  </div>
}

// A mouse's press saves what's being typed, by taking the focus. A finger's doesn't take it.
fn leave_field() {
  if document.active_element?.as<HTMLInputElement>() is some(field) { field.blur() }
}

view WireLine(wire: Wire) {
  live path = paths.path_of(wire)
  live parcels = tally.load_in_bin(desk.flow, wire.table, wire.bin)
  live fault =
    desk.problems.first_where(it => it.last_stop() == Stop { table: wire.table, bin: wire.bin })

  <g
    class="wire"
    class.followed={following.uses_bin(wire.table, wire.bin)}
    data-from="{desk.scheme.name_of(:table(wire.table))} {wire.bin + 1}"
    data-to={desk.scheme.name_of(wire.to)}
  >
    <path
      class="belt"
      d={@path}
      stroke-width={paths.thickness(@parcels, tally.all_parcels(desk.flow))}
    />
    if @fault is some(problem) {
      <path class="fault" data-tone={problem.verdict()?.name} d={@path}/>
    } else if @parcels > 0 {
      <path class="parcels" d={@path}/>
    }
  </g>
}

view WireInHand() {
  wire = wiring.loose else return
  end = wire.end else return

  <path
    class="loose"
    d={paths.curve_between(desk.layout.outlet(desk.scheme, wire.table, wire.bin), end)}
  />
}
