import csv
import test_tabs { BrowserTab, css, open_tab, role }
import ../helpers { csv_file, open_design, score }
import ../rules/design { Design }
import ../rules/examples
import ../rules/ladder { Ladder, OpeningKind, OpeningWidth }
import ../rules/river { Extreme, Level, Levels, Month }
import ../rules/samples {
  dry_may, mill_weir_in_may, nine_pools, raise_river, sample_design, set_water, wet_may,
}
import ../rules/units { Meters }
import ./level_helpers { cell, open_levels, type_level }

with test_tabs

fn rows(tab: BrowserTab, title: Str) -> List<Text> {
  tab.texts(css("table[aria-label=\"{title}\"] tbody tr"))
}

// The CSV file with spaces between its cells, so that a line reads as one of `rows` does.
fn spaced_csv(tab: BrowserTab) -> Text { csv_file(tab).replace(",", " ") }

fn readings(tab: BrowserTab) -> Text { tab.texts(css(".gauge-drop .reading")).join(" ") }

test "the sheet has the figures that were worked out by hand" {
  tab = open_design()
  tab.click(role(:tab, "Concept sheet"))
  expect tab.texts(css(".summary dd"))
    == ["4, with 1 bend", "5, each 0.30 m", "15.00 m", "1 in 15.0", "368 to 477 L/s", "2 of 4"]
  expect rows(tab, "Pools in August") == [
    "Pool 1 3.00 2.00 9.200 10.20 1.00 150",
    "Pool 2 3.00 2.00 9.400 10.40 1.00 150",
    "Pool 3 (bend) 3.00 4.00 9.600 10.60 1.00 75",
    "Pool 4 3.00 2.00 9.800 10.80 1.00 150",
  ]
  tab.click(role(:button, "May"))
  expect rows(tab, "Openings in May") == [
    "Slot 1 0.30 9.100 10.872 0.98 0.28 2.33",
    "Slot 2 0.30 9.300 10.957 1.03 0.25 2.21",
    "Slot 3 0.30 9.500 11.056 1.06 0.23 2.14",
    "Slot 4 0.30 9.700 11.171 1.08 0.22 2.10",
    "Slot 5 0.30 9.900 11.300 1.10 0.22 2.06",
  ]
  expect rows(tab, "Species' limits")[0] == "Trout Yes 200 1.98 150 3 0.30 0.30 0.50 3.00"
  expect rows(tab, "River levels and flows")[3].starts_with("Ladder flow (L/s) 368 458 458 458 477")
}

test "the design month is the one whose drops are equal" {
  tab = open_design()
  tab.type("Design month", "May")
  tab.click(role(:tab, "Concept sheet"))
  expect rows(tab, "Openings in May").count(row => row.ends_with(" 0.24 2.17")) == 5
  expect readings(tab) == "240 240 240 240 240"
}

test "the longest ladder is listed in full" {
  tab = open_design()
  tab.type("Pool count", "40")
  tab.click(role(:tab, "Concept sheet"))
  expect rows(tab, "Pools in August").size == 40 and rows(tab, "Openings in August").size == 41
}

test "the CSV file has the schedule and the chart" {
  tab = open_design()
  file = csv_file(tab)
  expect tab.downloads().map(it => it.name) == ["Test Weir.csv"]
  expect file.contains("\nSlot 5,0.30,9.900,11.300,1.10,0.20,1.98\r")
  expect file.contains(`"passes, not migrating",stopped at Slot 1 (drop),`)
  expect file.contains("\nDownstream (m),10.50,10.00,10.00,10.00,9.80,")
  expect file.contains("\nFall (m),0.50,1.00,")
}

test "the sheet and its CSV file have the month that's shown, and the same rows" {
  var sample = sample_design()
  sample.species[1].limits.keeps_to_bed = false
  tab = open_design(saved: sample)
  tab.click("May")
  tab.click(role(:tab, "Concept sheet"))
  expect rows(tab, "Pools in May")[0] == "Pool 1 3.00 2.00 9.200 10.08 0.88 221"
  expect rows(tab, "River levels and flows")[0] == "Upstream (m){" 11.00".repeat(12)}"
  expect rows(tab, "Species' limits")[1] == "Minnow No 300 2.50 250 2 0.30 0.30 0.50 3.00"

  // The slope is still the design month's.
  expect tab.texts(css(".summary dd"))[3] == "1 in 15.0"

  lines = spaced_csv(tab)
  for title in ["Openings in May", "Pools in May", "River levels and flows", "Species' limits"] {
    expect lines.contains("\n{title}\r")
    expect lines.contains("\n{rows(tab, title).join("\r\n")}\r")
  }
}

test "a CSV file keeps a level below the datum as a number, and a name from being a formula" {
  var sample = sample_design()
  sample.site = "=1+1"
  for month in Month.all { set_water(edit sample.river, month, :usual, 0.5, -0.5) }
  text = schedule.as_csv(sample, :may, :usual)

  // The writer quotes the whole of such a row.
  expect text.contains(`"Slot 1","0.30","-1.400","0.000","1.10","0.20","1.98"`)
  expect text.starts_with(`"Site","'=1+1"`)
}

test "the schedule gives every pool the length and width that the plan draws" {
  var sample = sample_design()
  sample.ladder.set_bend_count(each(0, 1, 4))
  (sample.ladder.pool_length, sample.ladder.pool_width) = (each(1, 6), 1.5)
  tab = open_design(saved: sample)
  tab.click(role(:tab, "Concept sheet"))
  listed = tab.texts(css(`table[aria-label="Pools in August"] td`))
    .chunks(7)
    .map(it => it[1..3].join(" by "))

  // An opening's width gives the plan's scale.
  per_meter = tab.bounding_boxes(css(".plan .opening rect"))[0].height / 0.3
  expect listed == tab.bounding_boxes(css(".plan .pool rect"))
    .map(it => "{(it.width / per_meter).to_fixed(2)} by {(it.height / per_meter).to_fixed(2)}")
}

test "the controls, the printed sheet and the CSV file warn of a design month that isn't as set" {
  set_time_limit(120s)
  var sample = sample_design()
  (sample.ladder.opening, sample.ladder.notch_sill) = (:notch, each(0.5, 1.05, 1.5))
  downstream: Level = each(10, 11, 11.5)
  sample.river.set(:august, :usual, :downstream, downstream)
  tab = open_design(saved: sample)
  warnings = tab.texts(css(".alert"))
  file = csv_file(tab)
  tab.set_printing(true)
  depths = tab.texts(css(`table[aria-label="Pools in August"] td:nth-child(6)`))
  over_sills = tab.texts(css(`table[aria-label="Openings in August"] td:nth-child(5)`))
  expect warnings.is_empty() == (depths == List.filled(4, "1.00") and not over_sills.has("0.00"))
  expect tab.texts(css(".alert")) == warnings
  expect warnings.all(it => file.contains(it)) and file.contains("Warning") != warnings.is_empty()
}

test "a section that's been zoomed in on is printed whole" {
  tab = open_design()
  tab.click(role(:tab, "Concept sheet"))
  tab.click("Zoom in")
  tab.set_printing(true)
  expect tab.bounding_box(css("svg.section")).width
    .is_near(tab.bounding_box(css(".frame")).width, 1.0)
}

test "a slot that leaves no wall stops the fish, and is warned of in all three places" {
  set_time_limit(120s)
  cases: List<(OpeningKind, OpeningWidth, Bool)> = [
    (:slot, 0.4, true), (:slot, 0.45, false), (:slot, 0.8, false), (:notch, 0.8, true),
  ]
  (opening, width, has_wall) = cases[each(0..4)]
  var sample = nine_pools(Levels { upstream: 10.5, downstream: 10 }, false)
  sample.ladder = Ladder { ..sample.ladder, pool_width: 0.8, opening, opening_width: width }
  tab = open_design(saved: sample)
  tab.click("July")
  expect tab.texts(css(".flag, .outcome")).join(" / ")
    == if has_wall {
      "Test fish passes. Every pool and opening is within its limits."
    } else {
      "Slot 1: no wall / Test fish is stopped at Slot 1. The slot is {width} m wide, which is more than half of a 0.80 m pool, so it leaves no wall to make a drop. Try narrower slots or wider pools."
    }

  warnings = tab.texts(css("aside .alert"))
  expect warnings.size == (if has_wall { 0 } else { 1 })
  expect warnings.all(it => it.contains("figures can't be trusted"))
  tab.click(role(:tab, "Concept sheet"))
  expect tab.texts(css(".alert")) == warnings
  file = csv_file(tab)
  expect warnings.all(it => file.contains(it)) and file.contains("Warning") != has_wall
}

test "a ladder with no wall and a backward design month is warned of twice, in all three places" {
  var sample = sample_design()
  (sample.ladder.pool_width, sample.ladder.opening_width) = (0.8, 0.8)
  sample.river.set(:august, :usual, :downstream, 11.5)
  tab = open_design(saved: sample)
  [wall, backward] = tab.texts(css("aside .alert")) else panic("there are two")
  expect wall.contains("no wall") and backward.contains("runs backward")
  file = csv_file(tab)
  tab.set_printing(true)
  expect tab.texts(css(".alert")) == [wall, backward]
  expect file.contains("\nWarning,\"{wall}\"\r\nWarning,\"{backward}\"\r")
}

test "the schedule and its CSV file have the water that's shown, over the same concrete" {
  set_time_limit(120s)
  tab = open_design(saved: mill_weir_in_may(low: dry_may, high: wet_may))
  tab.click(role(:tab, "Concept sheet"))
  (choice, title, ending, reading) = each(
    ("Low water", "May at low water", " 0.20 1.96", "195 "),
    ("Usual water", "May", " 0.16 1.79", "164 "),
    ("High water", "May at high water", " 0.24 2.17", "240 "),
  )
  tab.click(choice)
  (openings, pools) = (rows(tab, "Openings in {title}"), rows(tab, "Pools in {title}"))
  expect openings[0].starts_with("Slot 1 0.30 11.542 13.278 ") and openings[0].ends_with(ending)
  expect readings(tab).starts_with(reading)
  expect openings[10].starts_with("Slot 11 0.30 13.178 14.900 ")
  expect pools[0].starts_with("Pool 1 2.80 1.90 11.624 ")
  expect pools[0].contains(" 0.68 ") == (choice == "Low water")

  lines = spaced_csv(tab)
  for heading in ["Openings in {title}", "Pools in {title}"] {
    expect lines.contains("\n{heading}\r") and lines.contains(rows(tab, heading).join("\r\n"))
  }

  expect lines.contains(" stopped at Pool 1 (shallow) at low water ")
}

test "the river's table and the summary's flows cover every water, with blanks filled in" {
  tab = open_design(saved: mill_weir_in_may(low: Extreme { downstream: 12.11 }, high: wet_may))
  tab.click(role(:tab, "Concept sheet"))
  expect tab.texts(css(".summary dd"))[4] == "302 to 545 L/s"
  expect tab.has_text(css(".method"), "Levels between the three aren't tried.")
  cells = tab.texts(css(`table[aria-label="River levels and flows"] td`)).chunks(13).list()
  expect cells.map(row => "{row[0]}: {row[5]}") == [
    "Upstream (m): 14.11",
    "Downstream (m): 12.31",
    "Fall (m): 1.80",
    "Ladder flow (L/s): 351",
    "Upstream at low water (m): 14.11",
    "Downstream at low water (m): 12.11",
    "Fall at low water (m): 2.00",
    "Ladder flow at low water (L/s): 353",
    "Upstream at high water (m): 14.60",
    "Downstream at high water (m): 12.50",
    "Fall at high water (m): 2.10",
    "Ladder flow at high water (L/s): 545",
  ]

  // June has no such levels, so it has the same figures three times.
  june = cells.map(row => row[6])
  expect june[..3] == ["14.04", "12.20", "1.84"] and june[4..8] == june[..4] == june[8..]

  lines = spaced_csv(tab)
  expect lines.contains("\n{rows(tab, "River levels and flows").join("\r\n")}\r")
}

// Checks a column of the schedule from its heading down, on the sheet and in the CSV file.
fn expect_column(tab: BrowserTab, heading: Str, figures: Str) {
  file = csv.rows(csv_file(tab), ',')
  top = file.find_where(row => row.has(heading)) else panic("the file has that heading")
  column = file[top].find(heading) else panic("that row has it")
  count = file[top..].find_where(row => row[0].is_empty()) else panic("a blank row ends a table")
  expect file[top + 1..top + count].map(row => row[column]).join(" ") == figures

  on_sheet = "table[aria-label=\"{file[top - 1][0]}\"]"
  expect tab.texts(css("{on_sheet} thead th")) == file[top]
  expect tab.texts(css("{on_sheet} td:nth-child({column + 1})")).join(" ") == figures
}

fn open_sheet(example: Design, pool_count: Int, month: Str) -> BrowserTab {
  tab = open_design(saved: example)
  tab.type("Pool count", "{pool_count}")
  tab.click(role(:tab, "Concept sheet"))
  tab.click(role(:button, month))
  tab
}

test "drops and water levels are listed in centimeters, and the concrete in millimeters" {
  tab = open_sheet(examples.mill_weir, 9, "May")
  expect_column(tab, "Drop (m)", List.filled(10, "0.18").join(" "))
  expect_column(tab, "Water level (m)", "12.49 12.67 12.85 13.03 13.21 13.39 13.57 13.75 13.93")
  (slot, pool) = (rows(tab, "Openings in May")[0], rows(tab, "Pools in May")[0])
  expect slot == "Slot 1 0.30 11.550 13.290 0.94 0.18 1.88"
  expect pool == "Pool 1 2.80 1.90 11.640 12.49 0.85 145"
  lines = spaced_csv(tab)
  expect lines.contains("\n{slot}\r") and lines.contains("\n{pool}\r")
  expect readings(tab) == List.filled(10, "180").join(" ")
}

test "unequal drops are listed in centimeters, and keep the speeds of their millimeters" {
  tab = open_sheet(examples.mill_weir, 5, "December")
  expect readings(tab) == "230 248 262 272 281 287"
  expect_column(tab, "Drop (m)", "0.23 0.25 0.26 0.27 0.28 0.29")
  expect_column(tab, "Water level (m)", "13.05 13.30 13.56 13.83 14.11")
  expect_column(tab, "Speed (m/s)", "2.12 2.21 2.27 2.31 2.35 2.37")
}

test "a drop that's listed as just at a limit still stops a fish by its millimeters" {
  var sluice = examples.fenmouth_sluice
  sluice.species[1].limits.max_drop = 160
  tab = open_sheet(sluice, 4, "April")
  expect_column(tab, "Drop (m)", "0.14 0.15 0.16 0.17 0.18")
  expect_column(tab, "Water level (m)", "2.56 2.71 2.87 3.04")
  tab.click("Follow {sluice.species[1].name}")
  expect tab.texts(css(".flag")) == ["Slot 3: drop"]
  expect tab.has_text(css(".outcome"), "The drop is 162 mm, and its limit is 160 mm.")
  expect tab.has_text(css(".method"), "Fish are judged on drops in millimeters")
}

test "a water level below the datum keeps its sign, and one that rounds to zero has none" {
  var sluice = examples.fenmouth_sluice
  raise_river(edit sluice.river, -2.71)
  tab = open_sheet(sluice, 4, "April")
  expect_column(tab, "Drop (m)", "0.14 0.15 0.16 0.17 0.18")
  expect_column(tab, "Water level (m)", "-0.15 0.00 0.16 0.33")
  expect rows(tab, "Pools in April")[1].contains(" -1.290 0.00 ")
  expect csv_file(tab).contains(`"-1.290","0.00"`)
}

test "a river that runs backward has negative drops, and a still one has drops of 0.00" {
  (downstream, drop, levels) = each(
    (358, "-0.01", "3.57 3.56 3.55 3.54 3.53 3.52 3.51"),
    (350, "0.00", "3.50 3.50 3.50 3.50 3.50 3.50 3.50"),
  )
  var sluice = examples.fenmouth_sluice
  set_water(edit sluice.river, :may, :high, 3.50, Meters.units(downstream))
  tab = open_sheet(sluice, 7, "May")
  tab.click("High water")
  expect_column(tab, "Drop (m)", List.filled(8, drop).join(" "))
  expect_column(tab, "Water level (m)", levels)
}

test "the listed drops add up to the fall, even if that sets equal ones a centimeter apart" {
  // Each would round to 0.16, and eleven of those are 4 cm short.
  tab = open_sheet(examples.mill_weir, 10, "May")
  expect tab.has_text(css(".totals"), "11 drops add up to 1.80 m")
  expect tab.has_text(css(".method"), "equal ones may be listed a centimeter apart")
  expect_column(tab, "Drop (m)", "0.16 0.17 0.16 0.17 0.16 0.16 0.17 0.16 0.16 0.17 0.16")
  expect_column(
    tab,
    "Water level (m)",
    "12.47 12.64 12.80 12.97 13.13 13.29 13.46 13.62 13.78 13.95",
  )
}

test "a design month with no fall has a level bed and no flow, and isn't warned of" {
  tab = open_levels()
  tab.click(cell(:may, :usual_downstream))
  type_level(tab, "14.11")
  expect tab.count(css(".alert")) == 0
  tab.click(role(:tab, "Concept sheet"))
  expect tab.texts(css(".summary div"))[3] == "Overall slope in May Level"
  expect_column(tab, "Bed level (m)", List.filled(10, "13.260").join(" "))
  expect tab.texts(css(".totals")) == ["10 pools · 11 drops add up to 0.00 m · 0 L/s"]
  expect tab.is_visible("Atlantic salmon passes.") and tab.count(css(".alert")) == 0
  tab.click(role(:tab, "Ladder"))
  expect score(tab) == "3 of 23" and tab.count(css(".alert")) == 0
}

test "a site whose name is blank is called Unnamed site, on the sheet and in both files" {
  tab = open_tab("/")
  tab.type("Site name", "   ")
  tab.click(role(:tab, "Concept sheet"))
  expect tab.is_visible("A fish pass for Unnamed site")
  for button in ["Download CSV", "Save file"] { tab.click(button) }
  expect tab.downloads().map(file => file.name) == ["Unnamed site.csv", "Unnamed site.json"]
}
