// Puts routes, problems, suggestions and plans into sentences.
import ./codes { Range }
import ./flow { Flow }
import ./notation
import ./plans { Refusal }
import ./problems { Problem }
import ./relabeling { Relabeling }
import ./route { Route }
import ./scheme { Place, Scheme }
import ./shortcuts { Mail }
import ./tally

pub fn counted(count: Int, noun: Str) -> Text {
  "{count.with_commas()} {noun}{if count == 1 { "" } else { "s" }}"
}

pub fn kind_of(place: Place) -> Text {
  if place is :table(_) { "table" } else { "truck" }
}

pub fn full_name(scheme: Scheme, place: Place) -> Text {
  "{scheme.name_of(place)} {kind_of(place)}"
}

// The places that a parcel passes, as in "Intake → East → Boston".
pub fn path(scheme: Scheme, route: Route) -> Text {
  tables = route.stops.map(stop => scheme.name_of(:table(stop.table))).join(" → ")
  match route.outcome {
    :delivered(id) | :misdirected(id) => "{tables} → {scheme.name_of(:truck(id))}"
    :looping(id) => "{tables} → {scheme.name_of(:table(id))} again"
    :unassigned => tables
  }
}

// What becomes of these codes, which all take this route.
pub fn ending(scheme: Scheme, route: Route, ranges: [Range]) -> Text {
  last = route.last_stop()
  table = scheme.name_of(:table(last.table))
  match route.outcome {
    :delivered(id) => "Leaves on the {scheme.name_of(:truck(id))} truck."
    :misdirected(id) =>
      "Boards the {scheme.name_of(:truck(id))} truck. {where_it_belongs(scheme, ranges)}"
    :looping(id) => "{table} sends it back to {scheme.name_of(:table(id))}, so it never leaves."
    :unassigned => match last.bin {
      some(bin) => "Bin {bin + 1} at {table} isn't wired to anything."
      none => "No bin at {table} has it."
    }
  }
}

pub fn times_handled(route: Route) -> Text {
  if route.outcome is :looping(_) { return "Handled again and again." }
  "Handled {counted(route.stops.size, "time")}."
}

fn where_it_belongs(scheme: Scheme, ranges: [Range]) -> Text {
  trucks = scheme.trucks.values().filter(truck => not codes.shared(truck.serves, ranges).is_empty())
  if trucks.is_empty() { return "No truck serves it." }
  is_all_served = codes.without(ranges, trucks.flat_map(truck => truck.serves)).is_empty()
  names = trucks.map(truck => truck.name).join(", ")
  if is_all_served { "It's served by {names}." } else { "Only part of it is served, by {names}." }
}

pub fn explain(scheme: Scheme, problem: Problem) -> Text {
  match problem.fault {
    :stray(route) => ending(scheme, route, problem.ranges)
    :overlap(id, upper, lower) => {
      table = scheme.name_of(:table(id))
      "Bins {upper + 1} and {lower + 1} at {table} both have it. The page goes by the upper one."
    }
  }
}

pub fn instruction(scheme: Scheme, step: Relabeling) -> Text {
  bin = "{scheme.name_of(:table(step.table))}, bin {step.bin + 1}"
  if step.becomes.is_spare() { return "{bin}: spare" }
  label = notation.ranges_text(step.becomes.label)
  place = step.becomes.wire else return "{bin}: {label}"
  "{bin}: {label} to the {full_name(scheme, place)}"
}

pub fn displacement(scheme: Scheme, mail: Mail) -> Text {
  truck = "{scheme.name_of(:truck(mail.truck))} ({counted(mail.parcels, "parcel")})"
  "The table is full, so {truck} gives up its direct bin and is sorted at another table."
}

// A warning for a planned flow that overloads at least one table.
pub fn overloads(flow: Flow) -> Text {
  tables =
    flow.scheme.tables.map((id, it) => (it.name, tally.excess_at(flow, id))).filter(it => it.1 > 0)
  excess = counted(tally.excess(flow), "parcel")
  if tables.size == 1 { return "{tables[0].0} would be over capacity, by {excess}." }
  shares = tables.map(((name, parcels)) => "{name} by {parcels.with_commas()}").join(", ")
  "{tables.size} tables would be over capacity, by {excess} in all: {shares}."
}

pub fn refusal(scheme: Scheme, reason: Refusal) -> Text {
  match reason {
    :nothing_served =>
      "No truck serves any code yet. Add a truck, and give it the codes that it serves."
    :too_few_bins(count) => {
      intake = scheme.tables[scheme.intake]
      needed = "{counted(count, "more bin")} {if count == 1 { "is" } else { "are" }} needed"
      elsewhere = if intake.bins.is_empty() { "" } else { " or any table that already has bins" }
      "The bins are too few to give each truck one. {needed}, at {intake.name}{elsewhere}."
    }
    :no_better =>
      "Nothing better than today's scheme was found, and it has no mistakes that a plan could mend."
  }
}
