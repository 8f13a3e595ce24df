import json
import random
import test_tabs { BrowserTab, css, open_tab, role }
import ../rules/scheme { Scheme }

with test_tabs

// `opener` is what to press to get to the field, and each of `closers` takes it away. `bad` is none
// if any text will do. A new volume's fields are only saved by adding it.
data Spot {
  opener: Text,
  field: Text,
  closers: List<Text>,
  good: Text = "777",
  bad: Text?,
  is_new: Bool = false,
}

fn every_field() -> List<Spot> {
  (intake, volumes) = ("Edit Intake table", role(:tab, "Volumes"))
  (floor, workload) = (role(:tab, "Floor"), role(:tab, "Workload"))
  new_volume = Spot { opener: volumes, field: "", closers: [floor], bad: none, is_new: true }
  [
    Spot {
      opener: intake,
      field: role(:field, "Capacity"),
      closers: ["Done", "Edit East table"],
      bad: "25.000",
    },
    Spot {
      opener: intake,
      field: "Label of bin 1",
      closers: ["Done", "Add a bin", "Remove bin 3", "Add a truck"],
      bad: "000-39",
    },
    Spot { opener: "Edit West table", field: "Name", closers: ["Done"], good: "Far", bad: "East" },
    Spot {
      opener: "Edit Boston truck",
      field: "Codes that it serves",
      closers: ["Done", "Edit West table"],
      bad: "12",
    },
    Spot {
      opener: volumes,
      field: css("tbody tr:first-child .codes"),
      closers: [floor, "Remove 010–069"],
      good: "007",
      bad: "12",
    },
    Spot { opener: volumes, field: "Parcels for 010–069", closers: [floor, workload], bad: "1.5" },
    Spot { opener: volumes, field: "Note for 010–069", closers: [floor], good: "Far", bad: none },
    Spot { ..new_volume, field: "New codes", bad: "12" },
    Spot { ..new_volume, field: "New parcels", bad: "1.5" },
    Spot { ..new_volume, field: "New note", good: "Far" },
  ]
}

fn warnings(tab: BrowserTab) -> List<Text> {
  tab.texts(css(".toasts [data-kind]")).map(text => text.cut_text(" wasn't saved.").0)
}

fn retype_last_character(tab: BrowserTab, typed: Str) {
  tab.press("backspace")
  tab.press(typed[typed.size - 1..])
}

test "however a field goes, the page says so just when what was typed in it wasn't saved" {
  set_time_limit(120s)
  spot = every_field()[each(0..every_field().size)]
  tab = open_tab("/")
  for closer in spot.closers {
    // Every field can read "123".
    for text in [spot.bad, "123"] {
      typed = text else continue
      tab.store(:unsent, "scheme", none)
      tab.reload()
      tab.click(spot.opener)
      tab.type(spot.field, typed)
      tab.click(closer)
      expect warnings(tab) == if typed == spot.bad or spot.is_new { ["“{typed}”"] } else { [] }
    }
  }
}

test "text that can't be saved is still warned of after it's been retyped" {
  set_time_limit(120s)
  spots = every_field().filter(it => it.bad is not none and not it.is_new)
  Spot { opener, field, closers, bad, .. } = spots[each(0..spots.size)]
  typed = bad else panic("these fields all refuse some text")
  tab = open_tab("/")
  tab.click(opener)
  tab.type(field, typed)
  tab.press("enter")
  advice = tab.texts(role(:alert))
  retype_last_character(tab, typed)
  expect advice.size == 1 and tab.count(role(:alert)) == 0 and tab.value(field) == typed

  last_key = each("enter", "escape", "")
  if last_key != "" { tab.press(last_key) }
  expect tab.texts(role(:alert)) == if last_key == "enter" { advice } else { [] }
  tab.click(closers[0])
  expect warnings(tab) == if last_key == "escape" { [] } else { ["“{typed}”"] }
  expect tab.is_disabled("Undo")
}

test "Escape puts back a capacity after Tab has come back to it, though it has a tooltip" {
  tab = open_tab("/")
  tab.press_in("Edit Intake table", "enter")
  tab.type(role(:field, "Capacity"), "25.000")
  for key in ["shift+tab", "tab", "escape"] { tab.press(key) }
  expect tab.value(role(:field, "Capacity")) == "30,000" and tab.count(role(:alert)) == 0
  expect tab.attribute(role(:field, "Capacity"), "data-tip") is not none
}

type Step = type_good | type_bad | retype | enter | shift_enter | leave | escape

test "whatever is done in any field, its text is saved, escaped or warned of" {
  set_time_limit(120s)

  // Each field is closed, or has its value taken by another tab, with good or bad text in it.
  seed = each(0..4 * every_field().size)
  (spot, is_taken_by_another_tab) = (every_field()[seed / 4], seed % 2 == 1)
  var draw = random.new(u64(seed))
  var steps = [Step.type_bad] + List.filled_by(10, _ => Step.all[draw.below(Step.all.size)])
  steps += if seed % 4 < 2 { [Step.type_good] } else { [Step.type_bad, :enter, :retype] }
  if not is_taken_by_another_tab { steps.push(:leave) }

  tab = open_tab("/")
  tab.press_in(spot.opener, "enter")
  var kept = tab.value(spot.field), unsaved: Text? = none, is_saved = false
  for step in steps {
    tab.focus(spot.field)
    match step {
      :type_good | :type_bad => {
        typed = if step == :type_bad { spot.bad else spot.good } else { spot.good }
        tab.type(spot.field, typed)
        unsaved = if typed == kept { none } else { typed }
      }
      :retype => if unsaved is some(typed) {
        tab.press("end")
        retype_last_character(tab, typed)
      }
      :escape => if unsaved is not none {
        tab.press("escape")
        unsaved = none
      }
      :enter | :shift_enter | :leave => {
        match step {
          :enter => tab.press("enter")
          :shift_enter => tab.press("shift+enter")
          else => tab.focus("Download")
        }

        is_bad = unsaved is not none and unsaved == spot.bad
        expect tab.count(role(:alert)) == Int(is_bad)
        if unsaved == spot.good and not spot.is_new {
          (kept, unsaved, is_saved) = (spot.good, none, true)
        }
      }
    }

    expect tab.value(spot.field) == (unsaved else kept)
    expect tab.is_enabled("Undo") == is_saved and warnings(tab).is_empty()
  }

  // An empty floor has none of these values, or of the rows and cards that their fields are for.
  if is_taken_by_another_tab { tab.store(:unsent, "scheme", json.encode(Scheme())) }
  tab.press_in(
    if spot.opener.starts_with("Edit") { "Add a truck" } else { role(:tab, "Floor") },
    "enter",
  )
  expect warnings(tab) == if unsaved is some(typed) { ["“{typed}”"] } else { [] }
}
