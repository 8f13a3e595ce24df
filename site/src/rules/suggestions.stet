// Chooses the shortcuts that save the most work, from those that pass suggestion_checks.stet.
import ./census
import ./codes { Code }
import ./comparing { LoadChange, are_the_load_changes }
import ./fate { boards }
import ./flow { Flow }
import ./relabeling { Relabeling }
import ./route { belongs_on }
import ./scheme { Scheme, TableId, TruckId }
import ./shortcuts { Candidate, Shortcut }
import ./suggestion_checks { keeps_outcomes, leaves_unsettled_codes, overloads_no_table }
import ./tally

const most_suggestions = 5

// Only this file can make one, so whatever the page offers has kept the claim.
pub type Suggestion {
  pub readonly shortcut: Shortcut,
  pub readonly before: Scheme,
  pub readonly after: Scheme,
  pub readonly handlings_saved: Int,
  pub readonly loads: List<LoadChange>,
}
  claim keeps_outcomes(@before, @after)
  claim leaves_unsettled_codes(@before, @after)
  claim overloads_no_table(@before, @after)
  claim @handlings_saved > 0
  claim @handlings_saved == census.handlings(@before) - census.handlings(@after)
  claim are_the_load_changes(@before, @after, @loads)

// The best suggestion for each of a few trucks. They're alternatives, and may want the same bin.
pub fn suggest(flow: Flow) -> List<Suggestion> {
  claim every suggestion in result { identical(suggestion.before, flow.scheme) }
  claim every i in 1..result.size { result[i - 1].handlings_saved >= result[i].handlings_saved }

  var found = List<Suggestion>()
  for candidate in shortcuts.candidates(flow).sorted_by(it => -it.likely_saving) {
    if found.size == most_suggestions { break }
    if found.any(it => it.shortcut.mail.truck == candidate.shortcut.mail.truck) { continue }
    if checked(flow, candidate) is some(suggestion) { found.push(suggestion) }
  }

  found.sorted_by(it => -it.handlings_saved)
}

// The figures come from pushing the mail through the candidate's scheme, and not from the estimate.
fn checked(flow: Flow, candidate: Candidate) -> Suggestion? {
  claim if result is some(suggestion) { identical(suggestion.before, flow.scheme) }

  changed = Flow(candidate.scheme)
  handlings_saved = tally.handlings(flow) - tally.handlings(changed)
  if handlings_saved <= 0 or not suggestion_checks.check_outcomes(flow, changed) { return none }
  if not suggestion_checks.check_unsettled_codes(flow, changed.scheme) { return none }
  loads = comparing.load_changes(flow, changed)
  if not suggestion_checks.check_loads(flow.scheme, changed.scheme, loads) { return none }
  Suggestion {
    shortcut: candidate.shortcut,
    before: flow.scheme,
    after: changed.scheme,
    handlings_saved,
    loads,
  }
}

// What someone has to do on the floor.
pub fn Suggestion.relabelings(self) -> List<Relabeling> {
  // Only the bins differ, so these steps give the very scheme that was checked.
  claim relabeling.are_the_steps(@before, @after, result)

  relabeling.steps_between(@before, @after)
}

// Returns false, and does nothing, if the scheme has changed since the suggestion was made.
pub fn Suggestion.apply_to(self, edit scheme: Scheme) -> Bool {
  claim result == (old scheme == @before)
  claim identical(scheme, if result { @after } else { old scheme })

  // What was checked and promised holds of the scheme that's really changed.
  claim if result { keeps_outcomes(old scheme, scheme) }
  claim if result {
    census.handlings(old scheme) - census.handlings(scheme) == @handlings_saved
  }

  if scheme != @before { return false }
  proof suggestion_checks.holds_of_an_equal_scheme(@before, scheme, @after)
  proof census.equal_schemes_take_the_same_work(@before, scheme)
  scheme = @after
  true
}

// What SPEC.md promises, which has to survive any later change to suggestion_checks.stet.
pub proof fn does_no_harm(suggestion: Suggestion, code: Code, truck: TruckId) {
  claim every id, table in suggestion.after.tables {
    suggestion.before.tables.has(id) and table.bins.size <= suggestion.before.tables[id].bins.size
  }

  claim if boards(suggestion.before, code, truck) and belongs_on(suggestion.before, truck, code) {
    boards(suggestion.after, code, truck) and belongs_on(suggestion.after, truck, code)
  }
}
