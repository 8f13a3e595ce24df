// A plan for the whole floor, which is checked before it's offered.
import ../planning/drafting
import ./census
import ./codes { Code }
import ./comparing { is_the_same_floor }
import ./fate { boards, has_verdict }
import ./flow { Flow }
import ./relabeling { Relabeling }
import ./route { belongs_on }
import ./scheme { Scheme, TruckId }
import ./shortening
import ./soundness { is_sound, keeps_deliveries }
import ./tally

// `too_few_bins` has how many more are needed.
pub type Refusal = nothing_served | too_few_bins(Int) | no_better

// Only this file can make one. The preview's figures are those of its two flows.
pub type Plan { pub readonly before: Flow, pub readonly after: Flow }
  claim is_the_same_floor(@before.scheme, @after.scheme)
  claim is_sound(@after.scheme)
  claim keeps_deliveries(@before.scheme, @after.scheme)
  claim ranks_above(@after.scheme, @before.scheme) or not is_sound(@before.scheme)

spec fn ranks_above(scheme: Scheme, other: Scheme) -> Bool {
  if census.excess(scheme) != census.excess(other) {
    census.excess(scheme) < census.excess(other)
  } else if census.handlings(scheme) != census.handlings(other) {
    census.handlings(scheme) < census.handlings(other)
  } else {
    census.tables_in_use(scheme) < census.tables_in_use(other)
  }
}

pub fn Plan.new(before: Flow) -> Plan fails Refusal {
  claim if succeeds { identical(result.before, before) }

  after = Flow(shortening.shortened(drafting.draft(before)))
  is_safe = comparing.has_the_same_floor(before.scheme, after.scheme)
    and soundness.check(after)
    and soundness.check_deliveries(before, after)
  if not is_safe { panic("a draft keeps the rules") }
  if not is_better(after, before) and soundness.check(before) { fail Refusal.no_better }
  Plan { before, after }
}

fn is_better(flow: Flow, other: Flow) -> Bool {
  claim result == ranks_above(flow.scheme, other.scheme)

  rank(flow) < rank(other)
}

fn rank(flow: Flow) -> (Int, Int, Int) {
  (
    tally.excess(flow),
    tally.handlings(flow),
    flow.scheme.tables.keys().count(id => tally.is_in_use(flow, id)),
  )
}

// What someone has to do on the floor.
pub fn Plan.relabelings(self) -> List<Relabeling> {
  claim relabeling.are_the_steps(@before.scheme, @after.scheme, result)

  relabeling.steps_between(@before.scheme, @after.scheme)
}

// Equal schemes may have had their trucks or tables added in different orders, which breaks ties.
pub fn is_unchanged(was: Scheme, now: Scheme) -> Bool {
  now == was and now.trucks.keys() == was.trucks.keys() and now.tables.keys() == was.tables.keys()
}

// Returns false, and does nothing, if the scheme has changed since the plan was made.
pub fn Plan.apply_to(self, edit scheme: Scheme) -> Bool {
  claim result == is_unchanged(@before.scheme, old scheme)
  claim if result { old scheme == @before.scheme }
  claim identical(scheme, if result { @after.scheme } else { old scheme })

  if not is_unchanged(@before.scheme, scheme) { return false }
  scheme = @after.scheme
  true
}

// The ticket's own promises, which have to survive any later change to soundness.stet.
pub proof fn does_no_harm(plan: Plan, code: Code, truck: TruckId) {
  claim if belongs_on(plan.before.scheme, truck, code) {
    has_verdict(plan.after.scheme, code, :delivered)
  }

  claim not has_verdict(plan.after.scheme, code, :looping)
  claim if boards(plan.after.scheme, code, truck) { belongs_on(plan.after.scheme, truck, code) }
  claim if boards(plan.before.scheme, code, truck) and belongs_on(plan.before.scheme, truck, code) {
    boards(plan.after.scheme, code, truck)
  }

  prove if belongs_on(plan.before.scheme, truck, code) {
    belongs_on(plan.after.scheme, truck, code) and soundness.is_served(plan.after.scheme, code)
  }

  plan.after.has_a_stream(code)
  stream = plan.after.streams.first_where(it => it.range.has(code)) else return
  fate.has_only_the_verdict_of_its_route(plan.after.scheme, code, stream.route)
}
