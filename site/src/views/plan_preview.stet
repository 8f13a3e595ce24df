// What a plan would change, or why there isn't one.
import fields
import extra/data_table { Query }
import widgets/dialog
import widgets/toasts
import ../rules/notation
import ../rules/plans { Plan }
import ../rules/serving
import ../rules/tally
import ../rules/wording { counted }
import ../state/planner

pub view PlanPreview() {
  preview = planner.preview else return

  <dialog.Dialog class="preview" aria-label="Plan for the floor" on.close={planner.close()}>
    <h2>"Plan for the floor"</h2>
    <div class="body" tabindex="0" role="region" aria-label="Preview" aria-live="polite">
      match preview {
        :working => <p class="working">"Working out the plan…"</p>
        :ready(plan) => <Proposal plan={plan}/>
        :refused(scheme, refusal) => <p class="reason">{wording.refusal(scheme, refusal)}</p>
        :out_of_date => <p class="reason">
          "The scheme has changed since this was worked out, so it's out of date."
        </p>
      }
    </div>
    <footer>
      <button on.click={planner.close()}>"Close"</button>
      match preview {
        :ready(plan) => <button class="primary" on.click={apply(plan)}>"Apply"</button>
        :out_of_date => <button on.click={planner.plan_the_floor()}>"Plan again"</button>
        :working | :refused(_, _) => {}
      }
    </footer>
  </dialog.Dialog>
}

fn apply(plan: Plan) {
  if planner.apply(plan) {
    toasts.show("The plan is applied. Undo takes it back.", kind: :success)
  }
}

view Proposal(plan: Plan) {
  live steps = plan.relabelings()

  <p class="handlings">
    "{tally.handlings(plan.before).with_commas()} → {counted(tally.handlings(plan.after), "handling")} a shift"
  </p>
  if tally.excess(plan.after) > 0 {
    <p class="alert warning">{wording.overloads(plan.after)}</p>
  }
  <LeftOut plan={plan}/>
  <h3>"Parcels at each table"</h3>
  <Loads plan={plan}/>
  <h3>"{counted(@steps.size, "bin")} to relabel"</h3>
  <ul class="steps">
    for step in @steps key (step.table, step.bin) {
      <li>{wording.instruction(plan.after.scheme, step)}</li>
    }
  </ul>
}

view LeftOut(plan: Plan) {
  live scheme = plan.after.scheme
  live tables = @scheme.tables.keys().filter(id => not tally.is_in_use(plan.after, id))
  live trucks = @scheme.trucks.keys().filter(id => not tally.gets_codes(plan.after, id))
  live unserved = serving.unserved_codes(@scheme)

  if not @tables.is_empty() {
    <p class="left-out">
      <b>
        "{counted(@tables.size, "table")} {if @tables.size == 1 { "isn't" } else { "aren't" }} needed:"
      </b>
      " {@tables.map(id => @scheme.name_of(:table(id))).join(", ")}"
    </p>
  }
  if not @trucks.is_empty() {
    <p class="left-out">
      <b>
        "{counted(@trucks.size, "truck")} {if @trucks.size == 1 { "gets" } else { "get" }} no codes:"
      </b>
      " {@trucks.map(id => @scheme.name_of(:truck(id))).join(", ")}"
    </p>
  }
  if not @unserved.is_empty() {
    parcels = @unserved.sum(it => plan.after.expected.parcels_in(it))
    <p class="left-out">
      <b>"No truck serves these codes:"</b>
      " {notation.ranges_text(@unserved)} ({counted(parcels, "parcel")})"
    </p>
  }
}

data Load { name: Text, capacity: Int, before: Int, after: Int }
Load is fields.Fields

view Loads(plan: Plan) {
  live columns = [
    data_table.column("name", "Table", sortable: false),
    data_table.column("capacity", "Capacity", sortable: false, numeric: true),
    data_table.column("before", "Now", sortable: false, numeric: true),
    data_table.column("after", "Planned", sortable: false, numeric: true),
  ]
  live loads = plan.after.scheme.tables.map((id, it) => Load {
    name: it.name,
    capacity: it.capacity,
    before: tally.load_at(plan.before, id),
    after: tally.load_at(plan.after, id),
  })

  // All the rows are on one page, since a printout would leave out any other.
  live table =
    data_table.table(@loads, load => load.name, @columns, query: Query { page_size: @loads.size })

  <data_table.Table table={@table} label="Load of each table" cards={false}>
    view cell(load, field) {
      match field {
        "name" => <span class="name">{load.name}</span>
        "capacity" => "{load.capacity.with_commas()}"
        else => {
          parcels = if field == "before" { load.before } else { load.after }
          <span class.danger={parcels > load.capacity}>{parcels.with_commas()}</span>
        }
      }
    }
  </data_table.Table>
}
