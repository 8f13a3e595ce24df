import test_tabs { css, open_tab }
import ../rules/codes { Range }
import ../rules/scheme { Scheme, Truck }
import ../support/driving { open_preview, open_with, totals }
import ../support/samples

with test_tabs

test "the totals account for every code and parcel" {
  tab = open_tab("/")
  expect tab.texts(css(".totals dt"))
    == ["Delivered", "Misdirected", "Looping", "Unassigned", "Handled"]
  expect totals(tab) == ["98,100 codes", "1,000 codes", "400 codes", "500 codes", "2.33× each"]
  expect tab.texts(css(".totals dd:not(.figure)"))
    == ["23,340 parcels", "310 parcels", "200 parcels", "150 parcels", "56,000 handlings"]
}

test "an empty scheme has every code unassigned" {
  expect totals(open_with(Scheme()))
    == ["0 codes", "0 codes", "0 codes", "100,000 codes", "No parcels"]
}

test "the ribbon shows each run of codes in its place" {
  tab = open_tab("/")
  expect tab.count(css(".run")) == 12
  misdirected = css(".run[data-tone=misdirected]")
  expect tab.attribute(misdirected, "data-tip")
    == "889–898: Boards the Denver truck. It's served by Pacific."
  expect tab.attribute(misdirected, "style") == "left: 88.9%; width: 1%;"

  // The tallest bar is 100–109, which has Manhattan.
  expect tab.attribute(css(".ribbon rect[height='100']"), "x") == "10"
}

test "wide runs are divided from their neighbors, even a narrow one" {
  set_time_limit(120s)
  tab = open_tab("/")
  tab.resize(1440, 900)
  open_preview(tab)
  tab.click("Apply")

  // Of the ten runs, only the second, 006–009, is narrow.
  (runs, dividers) = (tab.bounding_boxes(css(".run")), tab.bounding_boxes(css(".run .divider")))
  expect runs.size == 10 and dividers.size == 9
  expect dividers[1].x == runs[2].x - 1.0 and dividers[1].width == runs[2].width + 1.0
}

test "narrow runs side by side are drawn as delivered, with no dividers to blot them out" {
  set_time_limit(120s)
  tab = open_with(samples.thirty_tables())
  tab.resize(1440, 900)
  open_preview(tab)
  tab.click("Apply")
  expect tab.is_visible("909,194 handlings")
  (ribbon, runs) =
    (tab.bounding_box(css(".runs")), tab.bounding_boxes(css(".run[data-tone=delivered]")))
  expect runs.size == 100 and not tab.is_visible(css(".run .divider"))
  for i, run in runs {
    expect (run.x - ribbon.x - ribbon.width * F64(i + 1) / 1000.0).abs() < 0.1
    expect (run.width - ribbon.width / 1000.0).abs() < 0.1
  }
}

test "a crowded ribbon keeps its wide runs, and the last of each outcome in each area" {
  // The truck gets the even codes up to 01198, and serves all of those but 00650.
  even_codes = List.filled_by(600, i => Range { first: 2 * i, last: 2 * i })
  var scheme = Scheme()
  scheme.set_label(scheme.intake, 0, even_codes)
  north =
    scheme.add_truck(Truck { name: "North", serves: even_codes.filter(it => it.first != 650) })
  scheme.set_wire(scheme.intake, 0, :truck(north))

  tab = open_with(scheme)
  expect ["delivered", "misdirected", "unassigned"].map(
    tone => tab.count(css(".run[data-tone={tone}]"))
  ) == [12, 1, 12]
  expect tab.attribute(css(".run[data-tone=misdirected]"), "style") == "left: 0.65%; width: 0.001%;"
  expect tab.attribute(css(".run:last-child"), "data-tip")
    == "01199–99999: No bin at Intake has it."
  tab.type("Follow a code", "00002")
  expect tab.texts(css(".tracker strong")) == ["00002: Intake → North"]
}
