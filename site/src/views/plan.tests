import test_tabs { css, open_tab, role }
import ../helpers { open_design, score }
import ../rules/ladder { OpeningKind }
import ../rules/river { Levels, Month }
import ../rules/samples { sample_design, set_water }
import ../rules/units { Meters }

with test_tabs

test "the plan is to scale, and turns back at a bend" {
  tab = open_design()
  expect tab.texts(css(".footprint")) == ["The pools take up 9.00 × 4.00 m."]
  [first, second, bend, last] =
    tab.bounding_boxes(css(".plan .pool rect")) else panic("there are four")
  expect (first.width / first.height).is_near(1.5, 0.01)
  expect bend.height.is_near(2.0 * first.height, 0.1)
  expect last.x.is_near(second.x, 0.1) and last.y.is_near(bend.y, 0.1)
}

test "a click or a key moves a bend, and the chart follows" {
  tab = open_design()
  tab.click("Bend at pool 2")
  expect tab.value("Resting bends") == "2" and tab.is_visible("Minnow, June: passes")
  tab.press_in("Bend at pool 3", "enter")
  tab.click("Minnow, June: stopped at Slot 5 (no rest)")
  expect tab.count(css(".plan .obstacle")) == 1
    and tab.is_visible(css(".plan .obstacle:last-child"))
}

test "a pool that stops the fish is marked" {
  tab = open_design()
  tab.type("Pool width", "150")
  expect tab.is_visible("Trout is stopped at Pool 1.")
  expect tab.texts(css(".plan .obstacle")) == ["1"]
}

test "sills that stand above the water have no jets, and the advice is to lower them" {
  tab = open_tab("/")
  expect tab.count(css(".plan .opening path")) == 11
  tab.click("Notches")
  tab.type("Sill height", "150")
  expect tab.is_visible("Atlantic salmon, May: stopped at Notch 1 (sill)")
  expect (tab.texts(css(".outcome")), tab.count(css(".plan .opening path")))
    == (
      [
        "Atlantic salmon is stopped at Notch 1. There's 0.00 m of water over the sill, and it needs 0.40 m. Try lowering the sill, or deeper pools.",
      ],
      0,
    )
  expect tab.count(css(".plan .obstacle")) == 1
    and tab.is_visible(css(".plan .pool + .opening.obstacle"))
}

test "whatever stops the flow, neither drawing has a jet, and the obstacle is still marked" {
  set_time_limit(120s)
  var sample = sample_design()
  sample.ladder.opening = each(OpeningKind.all)

  // The river is usual, still, backward, below every sill, and a centimeter over the last one.
  trickle: Meters = if sample.ladder.opening == :slot { 9.91 } else { 10.41 }
  sample.ladder.opening_width = 0.1
  set_water(edit sample.river, :february, :usual, 11, 11)
  set_water(edit sample.river, :march, :usual, 11, 11.5)
  set_water(edit sample.river, :april, :usual, 9, 8)
  set_water(edit sample.river, :may, :usual, trickle, 9)
  tab = open_design(saved: sample)
  for month in Month.all[..5] {
    tab.click(role(:button, month.label))
    is_flowing = month == :january
    expect tab.has_text(css(".totals"), "· 0 L/s") != is_flowing
    expect tab.count(css(".plan .opening path")) == (if is_flowing { 5 } else { 0 })
    expect (tab.count(css(".section .jet")) > 0) == is_flowing
    expect tab.is_visible(
      css(".plan .opening.obstacle {if is_flowing { "path" } else { "circle" }}")
    )
  }
}

test "the space bar makes a pool a bend, and then straight again" {
  tab = open_tab("/")
  expect tab.texts(css(".footprint")) == ["The pools take up 16.80 × 3.80 m."]
  tab.focus("Bend at pool 3")
  for (bends, size) in [("2", "14.00 × 5.70"), ("1", "16.80 × 3.80")] {
    tab.press("space")
    expect tab.value("Resting bends") == bends and score(tab) == "11 of 23"
    expect tab.texts(css(".footprint")) == ["The pools take up {size} m."]
  }
}
