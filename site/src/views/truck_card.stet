// A departing truck in the diagram.
import ../drawing/cards
import ../rules/notation
import ../rules/scheme { Place, Truck, TruckId }
import ../rules/tally
import ../state/desk
import ../state/selection
import ../state/wiring

pub view TruckCard(id: TruckId, truck: Truck) {
  live has_strays = desk.flow.streams.any(it => it.route.outcome == :misdirected(id))
  live serves = if truck.serves.is_empty() {
    "no codes yet"
  } else {
    notation.ranges_text(truck.serves)
  }

  box = desk.layout.boxes.get(:truck(id)) else return

  <g
    class="truck-card"
    class.marked={(wiring.target else selection.place) == Place.truck(id)}
    role="button"
    tabindex="0"
    aria-label="Edit {truck.name} truck"
    on.click={selection.press_card(:truck(id))}
    on.keydown.enter={selection.press_card(:truck(id))}
    on.keydown.space.prevent={selection.press_card(:truck(id))}
    class.strays={@has_strays}
    data-name={truck.name}
    transform="translate({box.x} {box.y})"
  >
    <path class="cab" d="M156 14h17l12 14v16h-29z"/>
    <path class="window" d="M161 18h10l8 10h-18z"/>
    <rect class="trailer" width="154" height="44" rx="5"/>
    for x in [20, 38, 170] { <circle class="wheel" cx={x} cy="46" r="5"/> }
    <text class="name" x="9" y="18">{cards.shortened(truck.name, 12)}</text>
    <text class="load" x="146" y="18">{tally.load_on(desk.flow, id).with_commas()}</text>
    <text class="serves codes" x="9" y="34">{cards.shortened(@serves, 20)}</text>
  </g>
}
