// How much each table has to handle, and how often a parcel gets handled.
import fields
import extra/data_table
import ../rules/flow { Flow }
import ../rules/scheme { TableId }
import ../rules/tally
import ../rules/verdicts { Verdict }
import ../rules/wording { counted }
import ../state/desk
import ../state/row_order
import ../state/selection

// The rows sort by `strain`, since a closed table has no percentage, however much mail it gets.
data Load {
  id: Int,
  name: Text,
  bins_in_use: Int,
  bins: Int,
  parcels: Int,
  capacity: Int,
  percent: Int?,
  strain: Int,
}

Load is fields.Fields

fn loads(flow: Flow) -> List<Load> {
  flow.scheme.tables.map((id, table) => {
    parcels = tally.load_at(flow, id)
    percent = tally.percent_of_capacity(parcels, table.capacity)
    Load {
      id: Int(id),
      name: table.name,
      bins_in_use: table.bins.count(bin => not bin.is_spare()),
      bins: table.bins.size,
      parcels,
      capacity: table.capacity,
      percent,
      strain: percent else (if parcels > 0 { Int.max_value() } else { 0 }),
    }
  })
}

pub view Workload() {
  live columns = [
    data_table.column("name", "Table"),
    data_table.column("bins_in_use", "Bins in use", numeric: true),
    data_table.column("parcels", "Parcels a shift", numeric: true),
    data_table.column("capacity", "Capacity", numeric: true),
    data_table.column("strain", "Workload"),
  ]

  // The two differ only during a click that saves a field, when the rows keep their old order but
  // show their new figures.
  live to_sort_by = loads(row_order.flow_to_sort_by)
  live to_show = loads(desk.flow)
  live table = data_table.table(@to_sort_by, load => "{load.id}", @columns, default_sort: "-strain")

  <data_table.Table table={@table} label="Workload of each table">
    view cell(row, field) {
      load = @to_show.first_where(it => it.id == row.id) else return
      match field {
        "name" => <button class="link" on.click={selection.open(:table(TableId(load.id)))}>
          {load.name}
        </button>
        "bins_in_use" => "{load.bins_in_use} of {load.bins}"
        "parcels" => "{load.parcels.with_commas()}"
        "capacity" => "{load.capacity.with_commas()}"
        else => <Gauge load={load}/>
      }
    }
  </data_table.Table>
  if @table.page_count > 1 { <data_table.Footer table={@table}/> }
  <Handlings/>
}

view Gauge(load: Load) {
  excess = load.parcels - load.capacity

  <span class="gauge" class.over={excess > 0}>
    <Bar part={min(load.parcels, load.capacity)} whole={load.capacity}/>
    <span>
      if load.percent is some(percent) { "{percent}%" } else { "Closed" }
      if excess > 0 { ", {excess.with_commas()} too many" }
    </span>
  </span>
}

view Handlings() {
  live all_parcels = tally.all_parcels(desk.flow)
  live looping = tally.by_verdict(desk.flow)[Int(Verdict.looping)].parcels

  <h2>"How often a parcel is handled"</h2>
  if @all_parcels == 0 { <p class="muted">"No parcels are expected yet."</p> }
  <ul class="handlings">
    for (times, parcels) in tally.parcels_by_handlings(desk.flow) key times {
      <li>
        <b>{counted(times, "time")}</b>
        <Bar part={parcels} whole={@all_parcels}/>
        <span>{counted(parcels, "parcel")}</span>
      </li>
    }
    if @looping > 0 {
      <li data-tone="looping">
        <b>"Endlessly"</b>
        <Bar part={@looping} whole={@all_parcels}/>
        <span>{counted(@looping, "parcel")}</span>
      </li>
    }
  </ul>
  if @looping > 0 {
    <p class="muted">
      "The workloads count a looping parcel just once at each table, so the real ones would be higher."
    </p>
  }
}

view Bar(part: Int, whole: Int) {
  <span class="bar"><i style.width="{100.0 * F64(part) / F64(max(whole, 1))}%"></i></span>
}
