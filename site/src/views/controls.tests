import test_tabs { css, open_tab, role }
import ../helpers { open_design, score }
import ../rules/samples { sample_design }

with test_tabs

test "each control sets its own part of the ladder" {
  tab = open_design()
  expect not tab.is_visible("Sill height")
  tab.click("Notches")
  tab.type("Pool count", "9")
  tab.type("Resting bends", "2")
  tab.type("Pool length", "350")
  tab.type("Pool width", "225")
  tab.type("Pool depth", "140")
  tab.type("Opening width", "45")
  tab.type("Sill height", "70")
  expect tab.texts(css(".slider b")) == ["9", "2", "3.50 m", "2.25 m", "1.40 m", "0.45 m", "0.70 m"]
}

test "each slider has just its range and its step" {
  tab = open_design()
  tab.click("Notches")
  ranges = tab.texts(css(".slider span")).map(label => {
    (least, most) = (tab.attribute(label, "min") else "", tab.attribute(label, "max") else "")
    "{label}: {least} to {most} by {tab.attribute(label, "step") else ""}"
  })

  expect ranges == [
    "Pool count: 1 to 40 by 1",
    "Resting bends: 0 to 4 by 1",
    "Pool length: 100 to 600 by 5",
    "Pool width: 80 to 400 by 5",
    "Pool depth: 40 to 250 by 5",
    "Opening width: 10 to 80 by 5",
    "Sill height: 10 to 150 by 5",
  ]
}

test "every slider can go to both of its ends" {
  tab = open_design()
  tab.click("Notches")
  for end in ["max", "min"] {
    for label in tab.texts(css(".slider span")) {
      wanted = tab.attribute(label, end) else panic("a slider has both ends")
      tab.type(label, wanted)
      expect tab.value(label) == wanted
    }
  }
}

test "sills that the design month's water can't top are pointed out" {
  tab = open_design()
  tab.click("Notches")
  tab.type("Sill height", "105")
  expect tab.count(css(".alert")) == 0
  tab.type("Sill height", "120")
  expect tab.has_text(css(".alert"), "Every sill is dry in the design month")
  tab.type("Pool depth", "140")
  expect tab.count(css(".alert")) == 0
}

test "dragging the pool count down and up again keeps the bends" {
  tab = open_design()
  tab.type("Pool count", "12")
  tab.type("Resting bends", "3")
  tab.point_at("Pool count", 76.0, 10.0)
  tab.pointer_down()
  tab.point_at("Pool count", 1.0, 10.0)
  expect tab.value("Pool count") == "1"
  tab.point_at("Pool count", 120.0, 10.0)
  tab.pointer_up()
  expect tab.value("Resting bends") == "3"
}

test "what a drag of any slider saves depends only on where it ends" {
  var sample = sample_design()
  sample.ladder.opening = :notch
  sample.ladder.pools = ladder.evenly_spaced(12, 3)
  tab = open_design(saved: sample)
  for label in tab.texts(css(".slider span")) {
    width = tab.bounding_box(label).width
    tab.point_at(label, width / 2.0, 10.0)
    tab.pointer_down()
    direct = tab.stored(:local, "design")
    for x in [0.0, width, width / 2.0] { tab.point_at(label, x, 10.0) }
    tab.pointer_up()
    expect tab.stored(:local, "design") == direct
  }
}

test "a design month whose river runs backward is pointed out" {
  var sample = sample_design()
  sample.river.set(:january, :usual, :downstream, 11.5)
  tab = open_design(saved: sample)
  expect tab.count(css(".alert")) == 0
  tab.type("Design month", "January")
  expect tab.has_text(css("aside"), "The river runs backward in the design month")
}

test "a ladder of one pool keeps its bend, and has two drops" {
  tab = open_tab("/")
  tab.type("Pool count", "1")
  expect tab.attribute("Bend at pool 1", "aria-pressed") == "true"
  expect tab.is_visible("The climb in May")
  expect tab.texts(css(".totals")) == ["1 pool · 2 drops add up to 1.80 m · 796 L/s"]
  expect tab.texts(css(".gauge .reading")) == ["900", "900", "4.20", "4.20", "777"]
  expect tab.is_visible("Atlantic salmon is stopped at Slot 1.")
  expect tab.texts(css(".flag")) == ["Slot 1: drop"] and score(tab) == "0 of 23"
  tab.click(role(:tab, "Concept sheet"))
  expect tab.texts(css(".summary div"))[2..4]
    == ["Unfolded length 5.60 m", "Overall slope in May 1 in 3.1"]
}
