import test_tabs { css, open_tab, role }
import ./rules/codes { Range }
import ./rules/scheme { Scheme, Truck }
import ./rules/volumes { Volume }
import ./support/driving { open_preview, open_with, totals }
import ./support/samples

with test_tabs

test "the totals account for every code and parcel" {
  tab = open_tab("/")
  expect tab.texts(css(".totals dt"))
    == ["Delivered", "Misdirected", "Looping", "Unassigned", "Handled"]
  expect totals(tab) == ["98,100 codes", "1,000 codes", "400 codes", "500 codes", "2.33× each"]
  expect tab.texts(css(".totals dd:not(.figure)"))
    == ["23,340 parcels", "310 parcels", "200 parcels", "150 parcels", "56,000 handlings"]
}

test "the ribbon shows each run of codes in its place" {
  tab = open_tab("/")
  expect tab.count(css(".run")) == 12
  misdirected = css(".run[data-tone=misdirected]")
  expect tab.attribute(misdirected, "data-tip")
    == "889–898: Boards the Denver truck. It's served by Pacific."
  expect tab.attribute(misdirected, "style") == "left: 88.9%; width: 1%;"

  // The tallest bar is 100–109, which has Manhattan.
  expect tab.attribute(css(".ribbon rect[height='100']"), "x") == "10"
}

test "wide runs are divided from their neighbors, even a narrow one" {
  set_time_limit(120s)
  tab = open_tab("/")
  tab.resize(1440, 900)
  open_preview(tab)
  tab.click("Apply")

  // Of the ten runs, only the second, 006–009, is narrow.
  (runs, dividers) = (tab.bounding_boxes(css(".run")), tab.bounding_boxes(css(".run .divider")))
  expect runs.size == 10 and dividers.size == 9
  expect dividers[1].x == runs[2].x - 1.0 and dividers[1].width == runs[2].width + 1.0
}

test "narrow runs side by side are drawn as delivered, with no dividers to blot them out" {
  set_time_limit(120s)
  tab = open_with(samples.thirty_tables())
  tab.resize(1440, 900)
  open_preview(tab)
  tab.click("Apply")
  expect tab.is_visible("909,194 handlings")
  (ribbon, runs) =
    (tab.bounding_box(css(".runs")), tab.bounding_boxes(css(".run[data-tone=delivered]")))
  expect runs.size == 100 and not tab.is_visible(css(".run .divider"))
  for i, run in runs {
    expect (run.x - ribbon.x - ribbon.width * F64(i + 1) / 1000.0).abs() < 0.1
    expect (run.width - ribbon.width / 1000.0).abs() < 0.1
  }
}

test "a crowded ribbon keeps its wide runs, and the last of each outcome in each area" {
  // The truck gets the even codes up to 01198, and serves all of those but 00650.
  even_codes = List.filled_by(600, i => Range { first: 2 * i, last: 2 * i })
  var scheme = Scheme()
  scheme.set_label(scheme.intake, 0, even_codes)
  north =
    scheme.add_truck(Truck { name: "North", serves: even_codes.filter(it => it.first != 650) })
  scheme.set_wire(scheme.intake, 0, :truck(north))

  tab = open_with(scheme)
  expect ["delivered", "misdirected", "unassigned"].map(
    tone => tab.count(css(".run[data-tone={tone}]"))
  ) == [12, 1, 12]
  expect tab.attribute(css(".run[data-tone=misdirected]"), "style") == "left: 0.65%; width: 0.001%;"
  expect tab.attribute(css(".run:last-child"), "data-tip")
    == "01199–99999: No bin at Intake has it."
  tab.type("Follow a code", "00002")
  expect tab.texts(css(".tracker strong")) == ["00002: Intake → North"]
}

test "an empty scheme has every code unassigned" {
  expect totals(open_with(Scheme()))
    == ["0 codes", "0 codes", "0 codes", "100,000 codes", "No parcels"]
}

test "every tab fits a phone" {
  tab = open_tab("/")
  tab.resize(390, 800)
  tab.click("Edit Central")
  for name in ["Floor", "Workload", "Volumes", "Every code", "Bin cards"] {
    tab.click(role(:tab, name))
    expect not tab.overflows_horizontally(css("html"))
  }
}

test "a label in the editor is clear of its field" {
  tab = open_tab("/")
  tab.click("Edit Central")
  expect tab.bounding_box(role(:field, "Name")).y > tab.bounding_box(css(".pair")).y + 12.0
}

test "nothing that's pressed or typed breaks the page" {
  set_time_limit(120s)
  open_tab("/").run_random_steps(120)
}

fn areas(first: Int, count: Int) -> List<Range> {
  [Range { first: first * 100, last: (first + count) * 100 - 1 }]
}

// An intake feeds five tables, which feed twenty-five, which load a hundred trucks. There's a
// volume for each of the thousand areas.
fn large_center() -> Scheme {
  var scheme = Scheme(bin_count: 6)
  for region in 0..5 {
    middle = scheme.add_table("Region {region}", bin_count: 6)
    scheme.set_label(scheme.intake, region, areas(region * 200, 200))
    scheme.set_wire(scheme.intake, region, :table(middle))
    for district in 0..5 {
      (last, first) =
        (scheme.add_table("District {region}{district}"), region * 200 + district * 40)
      scheme.set_label(middle, district, areas(first, 40))
      scheme.set_wire(middle, district, :table(last))
      for bin in 0..4 {
        serves = areas(first + bin * 10, 10)
        scheme.set_label(last, bin, serves)
        scheme.set_wire(last, bin, :truck(scheme.add_truck(Truck {
          name: "Route {first + bin * 10}",
          serves,
        })))
      }
    }
  }

  scheme.volumes =
    List.filled_by(1000, area => Volume { note: "", range: areas(area, 1)[0], parcels: area })
  scheme
}

test "a large center is worked out too" {
  set_time_limit(120s)
  tab = open_with(large_center())
  expect totals(tab) == ["100,000 codes", "0 codes", "0 codes", "0 codes", "3.00× each"]
  tab.click("Suggestions (5)")
  tab.click("Apply to Route 990")
  expect tab.is_visible("1,478,610 handlings")
}
