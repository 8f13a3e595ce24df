// Tests of the page as a whole. Each view has its own beside it.
import test_tabs { css, open_tab, role }
import ./rules/codes { Range }
import ./rules/scheme { Scheme, Truck }
import ./rules/volumes { Volume }
import ./support/driving { open_preview, open_with, totals }

with test_tabs

fn areas(first: Int, count: Int) -> List<Range> {
  [Range { first: first * 100, last: (first + count) * 100 - 1 }]
}

// An intake feeds five tables, which feed twenty-five, which load a hundred trucks. There's a
// volume for each of the thousand areas.
fn large_center() -> Scheme {
  var scheme = Scheme(bin_count: 6)
  for region in 0..5 {
    middle = scheme.add_table("Region {region}", bin_count: 6)
    scheme.set_label(scheme.intake, region, areas(region * 200, 200))
    scheme.set_wire(scheme.intake, region, :table(middle))
    for district in 0..5 {
      (last, first) =
        (scheme.add_table("District {region}{district}"), region * 200 + district * 40)
      scheme.set_label(middle, district, areas(first, 40))
      scheme.set_wire(middle, district, :table(last))
      for bin in 0..4 {
        serves = areas(first + bin * 10, 10)
        scheme.set_label(last, bin, serves)
        scheme.set_wire(last, bin, :truck(scheme.add_truck(Truck {
          name: "Route {first + bin * 10}",
          serves,
        })))
      }
    }
  }

  scheme.volumes =
    List.filled_by(1000, area => Volume { note: "", range: areas(area, 1)[0], parcels: area })
  scheme
}

test "the README's example goes from four problems to cards that are ready to print" {
  set_time_limit(120s)
  tab = open_tab("/")
  expect tab.is_visible("Problems (4)") and tab.is_visible("56,000 handlings")
  expect tab.texts(css("[data-name=East] .percent")) == ["118%"]
  tab.type("Follow a code", "10001")
  expect tab.texts(css(".tracker strong")) == ["10001: Intake → East → Northeast → New York"]

  open_preview(tab)
  expect tab.is_visible("56,000 → 36,580 handlings a shift")
    and tab.is_visible("14 bins to relabel")
  expect tab.texts(css(".left-out")) == ["2 tables aren't needed: Central, West"]
  tab.click("Apply")
  expect tab.is_visible("Problems (0)") and tab.is_visible("36,580 handlings")
  expect tab.count(css(".overloaded")) == 0
  expect tab.texts(css(".tracker strong")) == ["10001: Intake → New York"]

  tab.click(role(:tab, "Bin cards"))
  expect tab.count(css(".bin-card")) == 10 and tab.is_enabled("Print")
  expect tab.texts(css(".cards[aria-label=Intake] .bin-card:first-child :is(small, li, footer)"))
    == ["Intake · Bin 1", "000–069", "150–399", "700–888", "To the East table"]
}

test "every tab fits a phone" {
  tab = open_tab("/")
  tab.resize(390, 800)
  tab.click("Edit Central")
  for name in ["Floor", "Workload", "Volumes", "Every code", "Bin cards"] {
    tab.click(role(:tab, name))
    expect not tab.overflows_horizontally(css("html"))
  }
}

test "nothing that's pressed or typed breaks the page" {
  set_time_limit(120s)
  open_tab("/").run_random_steps(120)
}

test "a center of 31 tables and 100 trucks gets its totals and suggestions" {
  set_time_limit(120s)
  tab = open_with(large_center())
  expect totals(tab) == ["100,000 codes", "0 codes", "0 codes", "0 codes", "3.00× each"]
  tab.click("Suggestions (5)")
  tab.click("Apply to Route 990")
  expect tab.is_visible("1,478,610 handlings")
}
