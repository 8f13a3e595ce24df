// How suggestions are ranked and applied. shortcuts.tests has how they're found, and each
// suggestion_*.tests file has one of their rules.
import ../support/describing { bin_text }
import ./examples
import ./notation

// Each suggestion's codes, its table and its saving.
pub fn offers(scheme: Scheme) -> List<Text> {
  suggest(Flow(scheme)).map(it => {
    Shortcut { table, mail, .. } = it.shortcut
    "{notation.ranges_text(mail.ranges)} at {scheme.tables[table].name}: {it.handlings_saved}"
  })
}

// Each card's heading and its saving.
pub fn headings(scheme: Scheme) -> List<Text> {
  suggest(Flow(scheme)).map(it => {
    Shortcut { table, mail, .. } = it.shortcut
    "{scheme.trucks[mail.truck].name} from {scheme.tables[table].name}: {it.handlings_saved}"
  })
}

pub fn steps(suggestion: Suggestion) -> List<Text> {
  scheme = suggestion.after
  suggestion.relabelings()
    .map(it => "{scheme.tables[it.table].name} {it.bin + 1}: {bin_text(scheme, it.becomes)}")
}

test "the spare bin is offered to the ranges that save most" {
  expect offers(examples.december()) == [
    "070–149 at Intake: 12000",
    "899–994 at Intake: 4950",
    "400–689 at Intake: 3800",
    "000–005, 010–069 at Intake: 3600",
    "270–399 at Intake: 2600",
  ]
  expect steps(suggest(Flow(examples.december()))[0]) == [
    "Intake 1: 000–069, 150–399 to East",
    "Intake 4: 070–149 to New York",
    "East 1: 000–069 to Northeast",
    "Northeast 2: spare",
  ]
}

test "nothing is suggested when no mail is expected" {
  var scheme = examples.december()
  scheme.volumes = []
  expect offers(scheme).is_empty()
}

test "a suggestion leaves a scheme alone that has changed since" {
  var scheme = examples.december()
  suggestion = suggest(Flow(scheme))[0]
  expect scheme.rename(:table(scheme.intake), "Dock")
  renamed = scheme
  expect not suggestion.apply_to(edit scheme)
  expect scheme == renamed
}

test "a suggestion is applied once, and its alternatives then lapse" {
  var scheme = examples.december()
  found = suggest(Flow(scheme))
  expect found[1].apply_to(edit scheme)
  for suggestion in found { expect not suggestion.apply_to(edit scheme) }
  expect scheme == found[1].after
  expect tally.handlings(Flow(scheme)) == 56_000 - 4950
}
