// The fields for one truck.
import ../rules/notation
import ../rules/scheme { Truck, TruckId }
import ../state/desk
import ./entry { Entry }
import ./name_field { NameField }

pub view TruckEditor(id: TruckId, truck: Truck) {
  <NameField place={:truck(id)} name={truck.name}/>
  <label>
    "Codes that it serves"
    <Entry
      class="codes"
      placeholder="no codes"
      text={notation.ranges_text(truck.serves)}
      read={notation.read_ranges}
      on.enter={desk.change(it => it.set_served(id, value))}
    />
  </label>
  <small class="muted">
    "Write ranges as 100-149, 60601. Any other code that boards this truck is misdirected."
  </small>
}
