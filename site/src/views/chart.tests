import test_tabs { css }
import ../helpers { open_design, score }
import ../rules/river { Month }
import ../rules/samples { dry_may, mill_weir_in_may, sample_design, wet_may }

with test_tabs

test "the chart names the first obstacle in each migration month" {
  tab = open_design()
  expect tab.texts(css("button.verdict.in-season:not(.passes)"))
    == ["Slot 1 drop", "Slot 3 no rest"]
  expect tab.count(css("button.verdict.in-season.passes")) == 2
  expect tab.name_of(css(".chart tbody td:nth-child(6) .in-season"))
    == "Trout, May: stopped at Slot 1 (drop)"
  expect tab.is_visible("Trout, January: passes")
  expect tab.is_visible("Trout, June: passes, not migrating")
  expect tab.texts(css(".chart tbody td:nth-child(14)")) == ["2 of 3", "0 of 1"]
  expect score(tab) == "2 of 4"
}

test "another bend lets the minnows through" {
  tab = open_design()
  tab.type("Resting bends", "2")
  expect tab.is_visible("Minnow, June: passes") and score(tab) == "3 of 4"
}

test "notches stop the fish that keep to the bed, in season or out" {
  tab = open_design()
  expect tab.count(css("button.verdict.passes")) == 11
  tab.click("Notches")
  expect tab.texts(css("button.verdict.in-season")) == List.filled(4, "Notch 1 raised")
  expect tab.is_visible("Trout, June: stopped at Notch 1 (raised), not migrating")
  expect tab.count(css("button.verdict.passes")) == 0 and score(tab) == "0 of 4"
}

test "the chart shows all of a long name" {
  var sample = sample_design()
  sample.species[0].name = "Atlantic salmon (spring run)"
  sample.species[1].name = "Atlantic salmon (grilse)"
  expect not open_design(saved: sample).overflows_horizontally(css(".chart td:first-child"))
}

test "a cell names a low or high water, has its own look, and brings that water up" {
  tab = open_design(saved: mill_weir_in_may(low: dry_may))
  expect score(tab) == "9 of 23"
  expect tab.texts(css(".chart tbody td:nth-child(14)"))[..3] == ["3 of 6", "5 of 5", "1 of 3"]
  expect tab.texts(css("button.extreme.in-season"))
    == ["Pool 1 shallow low water", "Slot 1 speed low water"]
  expect tab.texts(css(".legend li:has(.extreme)")) == ["Stopped only at low or high water"]
  for (cell, heading) in [
    ("Atlantic salmon, May: stopped at Pool 1 (shallow) at low water", "May at low water"),
    ("Brown trout, May: passes, not migrating", "May"),
    ("Barbel, May: stopped at Slot 1 (speed) at low water", "May at low water"),
    ("Roach, May: stopped at Slot 1 (drop)", "May"),
  ] {
    tab.click(cell)
    expect tab.is_visible("The climb in {heading}")
  }
}

test "a cell that's lost at high water says so, in season or out" {
  tab = open_design(saved: mill_weir_in_may(high: wet_may))
  expect tab.texts(css("button.extreme")) == ["high water", "Slot 1 drop high water"]
  tab.click("Barbel, May: stopped at Slot 1 (drop) at high water")
  expect tab.is_visible("The climb in May at high water") and score(tab) == "10 of 23"
}

test "the whole chart shows in a window 1280 pixels wide, even beside a scroll bar" {
  var mill = mill_weir_in_may(low: dry_may, high: wet_may)
  mill.species[1].season = Month.all
  tab = open_design(saved: mill)
  tab.resize(each(1280, 1263), 800)
  (panel, season) = (tab.bounding_box(css(".chart")), tab.bounding_box(css("th", text: "Season")))
  expect season.x + season.width <= panel.x + panel.width - 16.0
  expect not tab.overflows_horizontally(css(".chart :is(th, td, button)"))
}
