import random
import test_tabs { BrowserTab, css, role }
import ../helpers { Spot, down_from, drag, graph, middle_of, open_design, saved_design }
import ../rules/design { Design }
import ../rules/examples
import ../rules/river { Extreme }
import ../rules/samples { sample_design, set_water }
import ./level_helpers { Column, cells_in, fall_in, levels_in, set_level }

with test_tabs

fn open_graph(saved: Design, window: (Int, Int) = (1400, 900)) -> BrowserTab {
  tab = open_design(saved: saved)
  tab.resize(window.0, window.1)
  tab.click(role(:tab, "River levels"))
  tab
}

fn in_units(tab: BrowserTab, pixels: F64) -> F64 {
  pixels * height / tab.bounding_box(graph()).height
}

fn is_about(level: Meters, expected: Meters) -> Bool { (level - expected).units.abs() <= 1 }

test "a point follows the pointer until it's let go" {
  tab = open_graph(sample_design())
  (_, january_y) = middle_of(tab, :january, :downstream)
  drag(tab, graph(), [middle_of(tab, :march, :upstream), (200.0, 5.0), (200.0, january_y)])
  tab.point_at(graph(), 200.0, 5.0)
  expect fall_in(tab, :march) == "March | 10.50 | 10.00 | 0.50"
  tab.click("Undo")
  expect tab.is_disabled("Undo")
}

test "a shaky click on the edge of a point leaves its level alone" {
  tab = open_graph(sample_design())
  (x, y) = middle_of(tab, :march, :upstream)
  drag(tab, graph(), [(x, y + 14.0), (x + 1.0, y + 14.0)])
  expect fall_in(tab, :march) == "March | 11.00 | 10.00 | 1.00"
  expect tab.is_disabled("Undo")
}

test "wherever a point is caught, it moves as far as the pointer does" {
  tab = open_graph(sample_design())
  per_meter = middle_of(tab, :march, :downstream).1 - middle_of(tab, :march, :upstream).1
  (month, side, column, level) = each(
    (Month.march, Side.upstream, Column.usual_upstream, 11.0),
    (Month.may, Side.downstream, Column.usual_downstream, 9.8),
  )
  (x, middle_y) = middle_of(tab, month, side)
  y = middle_y + each(-15.0, 0.0, 6.0)
  tab.point_at(graph(), x, y)
  tab.pointer_down()
  for rise in [0.2, -0.13, 0.0] {
    tab.point_at(graph(), x, y - rise * per_meter)
    expect cells_in(tab, month, [column]) == (level + rise).to_fixed(2)
  }
}

// The levels at which a side's shading has its corners for March, top first.
fn shaded_in_march(tab: BrowserTab, side: Str) -> List<Text> {
  at_11 = middle_of(tab, :april, :upstream).1
  per_meter = middle_of(tab, :april, :downstream).1 - at_11
  corners = (tab.attribute(css(".range.{side}"), "points") else panic("it's drawn")).words().list()
  [corners[2], corners[21]].map(corner => {
    y = corner.cut(',').1?.to_float() else panic("that isn't a point")
    expect 0.0 < y < 500.0
    (11.0 - (y - at_11) / per_meter).to_fixed(2)
  })
}

test "the graph shades each side's range, and dragging moves only the usual level" {
  var sample = sample_design()
  sample.river.set(:march, :low, :downstream, 8.5)
  set_water(edit sample.river, :march, :high, 12.5, 9.5)
  tab = open_graph(sample)
  expect shaded_in_march(tab, "upstream") == ["12.50", "11.00"]
  expect shaded_in_march(tab, "downstream") == ["10.00", "8.50"]
  expect tab.count(css(".hydrograph circle")) == 24

  (_, january_y) = middle_of(tab, :january, :downstream)
  drag(tab, graph(), [middle_of(tab, :march, :upstream), (200.0, january_y)])
  expect levels_in(tab, :march) == "10.50 | 10.00 | Blank, so 10.50 | 8.50 | 12.50 | 9.50"
  expect shaded_in_march(tab, "upstream") == ["12.50", "10.50"]
}

test "where a month's points overlap, each is dragged by its own middle" {
  var sluice = examples.fenmouth_sluice
  sluice.river.set(:january, :usual, :downstream, 3.36)
  tab = open_graph(sluice)
  drag(tab, graph(), down_from(middle_of(tab, :january, :upstream), [0.0, in_units(tab, -20.0)]))
  raised = saved_design(tab).river.at(:january, :usual)
  expect is_about(raised.upstream, 3.54) and raised.downstream == 3.36
  expect tab.count(css(".alert")) == 0

  tab.click("Undo")
  drag(tab, graph(), down_from(middle_of(tab, :january, :downstream), [0.0, in_units(tab, 20.0)]))
  lowered = saved_design(tab).river.at(:january, :usual)
  expect lowered.upstream == 3.42 and is_about(lowered.downstream, 3.24)
}

test "where a month's levels are equal, the upstream one is dragged" {
  var sluice = examples.fenmouth_sluice
  sluice.river.set(:january, :usual, :downstream, 3.42)
  tab = open_graph(sluice)
  drag(tab, graph(), down_from(middle_of(tab, :january, :upstream), [0.0, in_units(tab, -20.0)]))
  raised = saved_design(tab).river.at(:january, :usual)
  expect is_about(raised.upstream, 3.54) and raised.downstream == 3.42
}

// Drags from a place, and expects that just this side's level moves, and as far as the pointer.
fn expect_catch(tab: BrowserTab, from: Spot, by_finger: Bool, month: Month, side: Side) {
  before = saved_design(tab).river
  rise = 0.2 * (Axis(before).y(0) - Axis(before).y(1))
  drag(tab, graph(), down_from(from, [0.0, -rise]), by_finger: by_finger)

  var expected = copy before
  column: Column = if side == :upstream { :usual_upstream } else { :usual_downstream }
  set_level(edit expected, month, column, before.level(month, :usual, side) + 0.2)
  expect saved_design(tab).river == expected
  tab.click("Undo")
}

test "a press anywhere in reach takes the nearer point, and moves nothing else" {
  set_time_limit(120s)
  var sluice = examples.fenmouth_sluice
  falls: List<Meters> = [0, 0.01, -0.01, 0.04, 0.09, -0.09, 0.13]
  for i, month in Month.all[..falls.size] {
    upstream = sluice.river.level(month, :usual, :upstream)
    sluice.river.set(month, :usual, :downstream, upstream - falls[i])
  }

  (window, by_finger) = each(((1400, 900), false), ((1024, 768), true))
  tab = open_graph(sluice, window)
  for month in Month.all[..falls.size] {
    (x, upstream_y) = middle_of(tab, month, :upstream)
    (_, downstream_y) = middle_of(tab, month, :downstream)
    between = (upstream_y + downstream_y) / 2.0

    // A point can be caught from 18 units away.
    for from in [
      (x, min(upstream_y, downstream_y) - 17.0),
      (x - 9.0, between - 1.0),
      (x + 9.0, between + 1.0),
      (x, max(upstream_y, downstream_y) + 17.0),
    ] {
      is_upstream = (from.1 - upstream_y).abs() <= (from.1 - downstream_y).abs()
      expect_catch(tab, from, by_finger, month, if is_upstream { :upstream } else { :downstream })
    }
  }
}

test "the point that's lit is the one that a press would take, or has taken" {
  var sluice = examples.fenmouth_sluice
  sluice.river.set(:january, :usual, :downstream, 3.36)
  tab = open_graph(sluice)
  for side in Side.all {
    (x, y) = middle_of(tab, :january, side)
    tab.point_at(graph(), x, y)
    expect tab.count(css(".lit")) == 1 and tab.count(css(".lit.january.{side.name}")) == 1
    tab.pointer_down()
    tab.point_at(graph(), x + 100.0, y)
    expect tab.count(css(".lit")) == 1 and tab.count(css(".lit.january.{side.name}")) == 1
    tab.pointer_up()
    tab.point_at(graph(), 400.0, 470.0)
    expect tab.count(css(".lit")) == 0
  }
}

test "a second finger neither moves a held point nor lets it go" {
  tab = open_graph(examples.mill_weir, (1024, 768))
  (x, y) = middle_of(tab, :may, :upstream)
  (january_x, january_y) = middle_of(tab, :january, :downstream)
  tab.finger_down(graph(), x, y)
  for second_y in [january_y + 90.0, january_y] {
    tab.finger_down(graph(), january_x, second_y, finger: 2)
    tab.finger_move(graph(), january_x, second_y + in_units(tab, 20.0), finger: 2)
    tab.finger_up(finger: 2)
    expect saved_design(tab).river == examples.mill_weir.river
  }

  tab.finger_move(graph(), x, y - 20.0)
  tab.finger_up()
  var expected = examples.mill_weir.river
  set_level(edit expected, :may, :usual_upstream, 14.26)
  expect saved_design(tab).river == expected
  tab.click("Undo")
  expect saved_design(tab).river == examples.mill_weir.river and tab.is_disabled("Undo")
}

test "whatever three fingers do, a point follows just the one that took it, as one step" {
  set_time_limit(120s)
  tab = open_graph(examples.mill_weir, (1024, 768))
  scale = Axis(examples.mill_weir.river)
  var is_down = [false; 3], holder: Int? = none, dice = random.new(4)
  var expected = examples.mill_weir.river, steps: List<River> = [examples.mill_weir.river]
  for _ in 0..90 {
    i = dice.below(3)
    month = [Month.february, Month.june, Month.november][i]
    if not is_down[i] {
      is_on_point = dice.below(3) > 0
      level: Meters = if is_on_point { expected.level(month, :usual, :upstream) } else { 13.3 }
      tab.finger_down(graph(), month_x(month), scale.y(level), finger: i + 1)
      is_down[i] = true
      if is_on_point and holder is none { holder = i }
    } else if dice.below(5) < 3 {
      // This stays within the year's range, so that the axis does too.
      level = Meters.units(1380 + dice.below(60))
      tab.finger_move(graph(), month_x(month), scale.y(level), finger: i + 1)
      if holder == i { set_level(edit expected, month, :usual_upstream, level) }
    } else {
      tab.finger_up(finger: i + 1)
      is_down[i] = false
      if holder == i {
        holder = none
        if steps.last() != expected { steps.push(expected) }
      }
    }

    expect saved_design(tab).river == expected
  }

  tab.cancel_touch()
  if steps.last() != expected { steps.push(expected) }
  expect steps.size > 5
  for earlier in reverse steps[..steps.size - 1] {
    tab.click("Undo")
    expect saved_design(tab).river == earlier
  }

  expect tab.is_disabled("Undo")
}

test "a finger and the mouse don't take a point from each other" {
  tab = open_graph(examples.mill_weir)
  (may, march) = (middle_of(tab, :may, :upstream), middle_of(tab, :march, :upstream))
  tab.finger_down(graph(), may.0, may.1)
  drag(tab, graph(), down_from(march, [0.0, 20.0]))
  tab.finger_up()

  tab.point_at(graph(), may.0, may.1)
  tab.pointer_down()
  tab.finger_down(graph(), march.0, march.1)
  tab.finger_move(graph(), march.0, march.1 + 20.0)
  tab.cancel_touch()
  expect tab.is_disabled("Undo")
  tab.point_at(graph(), may.0, may.1 - 20.0)
  expect saved_design(tab).river.level(:may, :usual, :upstream) == 14.26
}
