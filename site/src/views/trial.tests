import test_tabs { css, role }
import ../helpers { number_in, open_design }
import ../rules/ladder { OpeningKind }
import ../rules/river { Extreme, Level, Levels }
import ../rules/samples { dry_may, mill_weir_in_may, nine_pools, sample_design, set_water, wet_may }

with test_tabs

test "the section draws each pool's water at its own level" {
  tab = open_design()
  tab.click("May")
  expect tab.texts(css(".totals")) == ["4 pools · 5 drops add up to 1.20 m · 477 L/s"]
  expect tab.texts(css(".river-level")) == ["9.80 m", "11.00 m"]

  waters = tab.bounding_boxes(css("rect.water"))
  expect waters.size == 6
  per_millimeter = (waters[0].y - waters[5].y) / 1200.0
  for i, drop in [276.0, 249.0, 234.0, 224.0, 217.0] {
    expect ((waters[i].y - waters[i + 1].y) / per_millimeter).is_near(drop, 0.5)
  }

  // The third pool is the bend.
  expect waters[3].width.is_near(2.0 * waters[2].width, 0.1)
}

test "a cell of the chart brings up its species and month" {
  tab = open_design()
  expect tab.texts(css(".outcome"))
    == ["Trout passes. Every pool and opening is within its limits."]
  tab.click("Minnow, June: stopped at Slot 3 (no rest)")
  expect tab.is_visible("The climb in June") and tab.is_visible("Minnow is stopped at Slot 3.")
  tab.click("Follow Trout")
  expect tab.has_text(css(".outcome"), "It doesn't migrate in June.")
}

test "the advice offers the design month only while it's another month" {
  tab = open_design()
  tab.click("May")
  expect tab.has_text(css(".outcome"), "Try more pools, or make this the design month.")
  tab.type("Design month", "May")
  expect tab.has_text(
    css(".outcome"),
    "The drop is 240 mm, and its limit is 200 mm. Try more pools.",
  )
  tab.type("Pool count", "5")
  expect tab.is_visible("Trout passes.")
}

test "a notch's wall is solid up to its sill" {
  tab = open_design()
  tab.click("Notches")
  one_meter = number_in(tab, "rect.water:nth-of-type(2)", "y")
    - number_in(tab, "rect.water:last-of-type", "y")
  solid = ".cobbles + .wall line:not(.open)"
  expect (number_in(tab, solid, "y2") - number_in(tab, solid, "y1")).is_near(0.5 * one_meter, 0.1)
}

test "each pool's bubbles are in that pool, and the bend has fewest" {
  tab = open_design()
  bubbles = tab.bounding_boxes(css(".churn circle"))
  counts =
    tab.bounding_boxes(css("rect.water")).map(water => bubbles.count(it => it.overlaps(water)))
  expect counts == [0, 13, 13, 6, 13, 0]
}

test "wherever there's no button to zoom out, the section fits its frame" {
  tab = open_design()
  tab.focus("Section")
  for key in each("+", "+ + right down").words() { tab.press(key) }
  expect tab.bounding_box(css("svg.section")).width > tab.bounding_box(css(".zoomable")).width
  if each(true, false) { tab.set_printing(true) } else { tab.resize(390, 800) }
  expect not tab.is_visible("Zoom out")
  (picture, frame) = (tab.bounding_box(css("svg.section")), tab.bounding_box(css(".zoomable")))
  expect picture.width.is_near(frame.width, 1.0)
  expect picture.x.is_near(frame.x, 1.0) and picture.y.is_near(frame.y, 1.0)
}

// Slot 1's sill is at 9.650 m.
fn outcome_in_july(downstream: Level, keeps_to_bed: Bool) -> Text {
  var sample = nine_pools(Levels { upstream: 11, downstream: 10 }, keeps_to_bed)
  sample.ladder.pool_depth = 0.4
  set_water(edit sample.river, :july, :usual, 10.8, downstream)
  tab = open_design(saved: sample)
  tab.click("July")
  outcome = tab.texts(css(".flag, .outcome")).join(" / ")
  tab.close()
  outcome
}

test "a fish that keeps to the bed needs its least water below a slot too" {
  passes = "Test fish passes. Every pool and opening is within its limits."
  expect outcome_in_july(9.8, true) == passes
  cases: List<(Level, Text)> = [(9.79, "0.14"), (9.7, "0.05"), (9.63, "0.00")]
  (downstream, depth) = cases[each(0..3)]
  expect outcome_in_july(downstream, true)
    == "Slot 1: perched / Test fish is stopped at Slot 1. It keeps to the bed. There's {depth} m of water over the sill on the downstream side, and it needs 0.15 m. Try deeper pools, or make this the design month."
  expect outcome_in_july(downstream, false) == passes
}

test "in any month, too little water calls first for a lower sill, if there's one to lower" {
  var sample = sample_design()
  sample.ladder.opening = each(OpeningKind.all)
  sample.species[0].limits.min_water_over_sill = 2
  tab = open_design(saved: sample)
  for month in ["August", "May"] {
    tab.click(month)
    advice = if tab.is_visible("Sill height") {
      "Try lowering the sill"
    } else {
      "Try deeper pools"
    }

    expect tab.has_text(css(".outcome"), "and it needs 2.00 m. {advice}")
  }
}

test "the heading, the drawings, the readings and the sentence show the chosen water" {
  tab = open_design(saved: mill_weir_in_may(low: dry_may, high: wet_may))
  expect tab.texts(css(".waters button")) == ["Low", "Usual", "High"]
  expect tab.texts(css(".waters [aria-pressed=true]")) == ["Usual"]
  expect tab.is_visible("The climb in May") and tab.count(css(".flag, .plan .obstacle")) == 0
  expect tab.texts(css(".outcome.stopped")) == [
    "Atlantic salmon passes at usual water, but is stopped at Pool 1 at low water. The pool is 0.68 m deep, and it needs 0.80 m. Try deeper pools.",
  ]

  tab.click("Low water")
  expect tab.is_visible("The climb in May at low water")
  expect tab.name_of(css("svg.section")).starts_with("The ladder in May at low water.")
  expect tab.texts(css(".totals")) == ["10 pools · 11 drops add up to 1.90 m · 314 L/s"]
  expect tab.texts(css(".river-level")) == ["12.11 m", "14.01 m"]
  expect tab.texts(css(".flag, .plan .obstacle")) == ["Pool 1: shallow", "1"]
  expect tab.texts(css(".gauge-speed .reading"))[0] == "1.96"
  expect tab.is_visible("Atlantic salmon is stopped at Pool 1 at low water.")

  // The barbel's month is lost at low water first, but this is about the water on show.
  tab.click("High water")
  expect tab.is_visible(
    "Atlantic salmon passes at high water, but is stopped at Pool 1 at low water."
  )
  tab.click("Follow Barbel")
  expect tab.texts(css(".outcome")) == [
    "Barbel is stopped at Slot 1 at high water. The drop is 240 mm, and its limit is 200 mm. Try more pools.",
  ]
}

test "the water stays when the month changes, and is the usual one again in another design" {
  var mill = mill_weir_in_may()
  set_water(edit mill.river, :march, :low, 14.10, 12.20)
  tab = open_design(saved: mill)
  tab.click("Low water")
  expect tab.is_visible("Atlantic salmon passes at low water.") and tab.count(css(".stopped")) == 0
  tab.click("March")
  tab.click("Follow River lamprey")
  expect tab.is_visible("The climb in March at low water")
  expect tab.texts(css(".flag")) == ["Slot 1: drop"]
  expect tab.is_visible("River lamprey, March: stopped at Slot 5 (speed)")

  tab.click("Examples")
  tab.click("Corrie Burn Dam")
  tab.click(role(:button, "Replace"))
  expect tab.is_visible("The climb in October")
}

test "a fish that passes only at low water is told that the usual water stops it" {
  var sample = sample_design()
  sample.river.set(:may, :low, :upstream, 10.7)
  tab = open_design(saved: sample)
  tab.type("Pool count", "5")
  tab.click("May")
  tab.click("Low water")
  expect tab.is_visible("Trout passes at low water, but is stopped at Slot 1 at usual water.")
}

test "the pickers stay under the pointer as the heading grows" {
  set_time_limit(120s)
  tab = open_design()
  tab.click("May")
  for width in [390, 1024, 1280, 1440] {
    tab.resize(width, 800)
    before = tab.bounding_box(css(".waters"))
    for choice in ["September", "High water"] { tab.click(choice) }
    expect tab.bounding_box(css(".waters")) == before
    for choice in ["May", "Usual water"] { tab.click(choice) }
  }
}
