import test_tabs { css, open_tab, role }
import ../rules/notation
import ../rules/scheme { Scheme, TableId, Truck }
import ../support/driving { open_with }
import ../support/samples

with test_tabs

// The intake passes everything to the Annex, whose bins have these labels and go to a truck that
// serves every code. No mail is expected.
fn annex_with(labels: [Str], is_last_wired: Bool = true) -> Scheme {
  everything = notation.read_ranges("000-999")
  var scheme = Scheme()
  annex = scheme.add_table("Annex", bin_count: labels.size)
  truck = scheme.add_truck(Truck { name: "Hub", serves: everything })
  scheme.set_label(scheme.intake, 0, everything)
  scheme.set_wire(scheme.intake, 0, :table(annex))
  for bin, label in labels {
    scheme.set_label(annex, bin, notation.read_ranges(label))
    if is_last_wired or bin < labels.size - 1 { scheme.set_wire(annex, bin, :truck(truck)) }
  }

  scheme
}

test "misdirected mail that belongs on several trucks is one problem, which names them all" {
  tab = open_tab("/")
  tab.click("Edit Intake table")
  tab.type("Wire of bin 3", "Dallas truck")
  tab.click("Done")
  expect tab.texts(css(".problems p"))[0]
    == "800–999 Boards the Dallas truck. It's served by Denver, Pacific."
  expect tab.texts(css(".totals [data-tone=misdirected] dd")) == ["20,000 codes", "6,300 parcels"]
  expect tab.is_visible("49,700 handlings")
}

test "overlaps are flagged though every code is delivered, and no mail is expected" {
  tab = open_with(annex_with(["000-499, 99999", "500-899", "49999, 900-999", "49999"]))
  expect tab.is_visible("Problems (3)") and tab.count(css(".all-clear")) == 0
  expect tab.texts(css(".problems p")) == [
    "49999, 99999 Bins 1 and 3 at Annex both have it. The page goes by the upper one.",
    "49999 Bins 1 and 4 at Annex both have it. The page goes by the upper one.",
    "49999 Bins 3 and 4 at Annex both have it. The page goes by the upper one.",
  ]
  expect tab.texts(css(".overlaps .bin-number")) == ["1", "3", "4"]
  expect tab.count(css("[data-name=Annex] .flag")) == 3
  tab.click(role(:tab, "Bin cards"))
  expect tab.is_visible("The scheme still has 3 problems, and so will these cards.")
}

test "a problem shows all of its ranges, and an unwired bin's codes aren't said to have no bin" {
  tab = open_with(annex_with(["00001-49999, 501-899", "900-99998"], is_last_wired: false))
  expect tab.texts(css(".problems p")) == [
    "00000, 500, 99999 No bin at Annex has it.",
    "90000–99998 Bin 2 at Annex isn't wired to anything.",
  ]
  expect tab.texts(css(".leftovers")) == ["No bin for 00000 +2"]
}

test "overloaded tables are named in place of the celebration, and aren't counted as problems" {
  var scheme = samples.with_north_at(1999)
  scheme.set_capacity(scheme.intake, 1000)
  scheme.set_capacity(TableId(3), 1000)
  tab = open_with(scheme)
  expect tab.is_visible("Problems (0)") and tab.count(css(".all-clear")) == 0
  expect tab.texts(css(".overloads .alert"))
    == ["Intake is overloaded, by 2,900 parcels.", "North is overloaded, by 1 parcel."]
}

test "a table that's just full doesn't stop the celebration" {
  tab = open_with(samples.with_north_at(2000))
  expect tab.count(css(".all-clear")) == 1 and tab.count(css(".overloads")) == 0
}
