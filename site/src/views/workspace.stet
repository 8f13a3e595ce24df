// The main part of the page, with the buttons that add to the floor.
import icons { Icon }
import ../rules/scheme { Truck }
import ../state/desk
import ../state/selection
import ./diagram { Diagram }
import ./tracker { Tracker }

pub view Workspace() {
  <section class="workspace sheet">
    <header>
      <div class="row">
        <button class="small" on.click={add_table()}><Icon name={icons.plus}/>"Add a table"</button>
        <button class="small" on.click={add_truck()}>
          <Icon name={icons.truck}/>"Add a truck"
        </button>
      </div>
    </header>
    <Diagram/>
    <Tracker/>
  </section>
}

fn add_table() {
  id = desk.change(it => it.add_table(it.unused_name("Table")))
  selection.open(:table(id))
}

fn add_truck() {
  id = desk.change(it => it.add_truck(Truck { name: it.unused_name("Dock"), serves: [] }))
  selection.open(:truck(id))
}
