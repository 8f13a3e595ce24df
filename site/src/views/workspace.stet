// The main part of the page, with a tab for each way of looking at the scheme.
import icons { Icon }
import widgets/tabs
import ../rules/scheme { Truck }
import ../state/desk
import ../state/navigation { Tab }
import ../state/planner
import ../state/selection
import ./bin_cards { BinCards }
import ./diagram { Diagram }
import ./ledger { Ledger }
import ./tracker { Tracker }
import ./volume_list { VolumeList }
import ./workload { Workload }

pub view Workspace() {
  <section id="workspace" class="workspace sheet">
    <header>
      <tabs.Tabs
        id="views"
        class="view-tabs"
        aria-label="Views"
        items={Tab.all}
        selected={navigation.shown}
        on.select={navigation.show(value)}
      >
        view label(tab) { {tab.label} }
      </tabs.Tabs>
      <div class="row">
        <button class="small" on.click={add_table()}><Icon name={icons.plus}/>"Add a table"</button>
        <button class="small" on.click={add_truck()}>
          <Icon name={icons.truck}/>"Add a truck"
        </button>
        <button class="small primary" on.click={planner.plan_the_floor()}>
          <Icon name={icons.wand_sparkles}/>"Plan the floor"
        </button>
      </div>
    </header>
    <tabs.Panel id="views" class="panel">
      match navigation.shown {
        :floor => {
          <Diagram/>
          <Tracker/>
        }
        :workload => <div class="report"><Workload/></div>
        :volumes => <div class="report"><VolumeList/></div>
        :ledger => <div class="report"><Ledger/></div>
        :cards => <div class="report"><BinCards/></div>
      }
    </tabs.Panel>
  </section>
}

fn add_table() {
  id = desk.change(it => it.add_table(it.unused_name("Table")))
  selection.open(:table(id))
}

fn add_truck() {
  id = desk.change(it => it.add_truck(Truck { name: it.unused_name("Dock"), serves: [] }))
  selection.open(:truck(id))
}
