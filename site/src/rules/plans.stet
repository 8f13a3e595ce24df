// A plan for the whole floor, which has to pass plan_checks.stet before it's offered.
import ../planning/drafting
import ./codes { Code }
import ./comparing { is_the_same_floor }
import ./fate { boards, has_verdict }
import ./flow { Flow }
import ./plan_checks { has_no_mistakes, keeps_deliveries, ranks_above }
import ./relabeling { Relabeling }
import ./route { belongs_on }
import ./scheme { Scheme, TruckId }
import ./serving
import ./shortening

// `too_few_bins` has how many more are needed.
pub type Refusal = nothing_served | too_few_bins(Int) | no_better

// Only this file can make one. The preview's figures are those of its two flows.
pub type Plan { pub readonly before: Flow, pub readonly after: Flow }
  claim is_the_same_floor(@before.scheme, @after.scheme)
  claim has_no_mistakes(@after.scheme)
  claim keeps_deliveries(@before.scheme, @after.scheme)
  claim ranks_above(@after.scheme, @before.scheme) or not has_no_mistakes(@before.scheme)

pub fn Plan.new(before: Flow) -> Plan fails Refusal {
  claim if succeeds { identical(result.before, before) }

  after = Flow(shortening.shortened(drafting.draft(before), before.expected))
  keeps_the_rules = comparing.has_the_same_floor(before.scheme, after.scheme)
    and plan_checks.check_no_mistakes(after)
    and plan_checks.check_deliveries(before, after)
  if not keeps_the_rules { panic("a draft keeps the rules") }
  if not plan_checks.check_ranking(after, before) and plan_checks.check_no_mistakes(before) {
    fail Refusal.no_better
  }

  Plan { before, after }
}

// What someone has to do on the floor.
pub fn Plan.relabelings(self) -> List<Relabeling> {
  claim relabeling.are_the_steps(@before.scheme, @after.scheme, result)

  relabeling.steps_between(@before.scheme, @after.scheme)
}

// Equal schemes may have had their trucks or tables added in different orders, which breaks ties.
pub fn is_unchanged(was: Scheme, now: Scheme) -> Bool {
  now == was and now.trucks.keys() == was.trucks.keys() and now.tables.keys() == was.tables.keys()
}

// Returns false, and does nothing, if the scheme has changed since the plan was made.
pub fn Plan.apply_to(self, edit scheme: Scheme) -> Bool {
  claim result == is_unchanged(@before.scheme, old scheme)
  claim if result { old scheme == @before.scheme }
  claim identical(scheme, if result { @after.scheme } else { old scheme })

  if not is_unchanged(@before.scheme, scheme) { return false }
  scheme = @after.scheme
  true
}

// A plan never strands a served code, loads a wrong truck or moves a delivered code to another
// truck. That has to survive any later change to plan_checks.stet.
pub proof fn does_no_harm(plan: Plan, code: Code, truck: TruckId) {
  claim if belongs_on(plan.before.scheme, truck, code) {
    has_verdict(plan.after.scheme, code, :delivered)
  }

  claim not has_verdict(plan.after.scheme, code, :looping)
  claim if boards(plan.after.scheme, code, truck) { belongs_on(plan.after.scheme, truck, code) }
  claim if boards(plan.before.scheme, code, truck) and belongs_on(plan.before.scheme, truck, code) {
    boards(plan.after.scheme, code, truck)
  }

  prove if belongs_on(plan.before.scheme, truck, code) {
    belongs_on(plan.after.scheme, truck, code) and serving.is_served(plan.after.scheme, code)
  }

  plan.after.has_a_stream(code)
  stream = plan.after.streams.first_where(it => it.range.has(code)) else return
  fate.has_only_the_verdict_of_its_route(plan.after.scheme, code, stream.route)
}
