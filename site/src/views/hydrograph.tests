import test_tabs { BrowserTab, css, role }
import ../helpers { number_in, open_design, saved_design }
import ../rules/design { Design }
import ../rules/examples

with test_tabs

const graph = ".hydrograph"

fn open_graph(saved: Design, window: (Int, Int) = (1400, 900)) -> BrowserTab {
  tab = open_design(saved: saved)
  tab.resize(window.0, window.1)
  tab.click(role(:tab, "River levels"))
  tab
}

// In the graph's own units.
fn middle_of(tab: BrowserTab, month: Month, side: Side) -> (F64, F64) {
  point = ".{side.name}.{month.name}"
  (number_in(tab, point, "cx"), number_in(tab, point, "cy"))
}

fn in_units(tab: BrowserTab, pixels: F64) -> F64 {
  pixels * height / tab.bounding_box(css(graph)).height
}

fn drag_down(tab: BrowserTab, from: (F64, F64), units: F64) {
  tab.point_at(css(graph), from.0, from.1)
  tab.pointer_down()
  tab.point_at(css(graph), from.0, from.1 + units)
  tab.pointer_up()
}

fn is_about(level: Meters, expected: Meters) -> Bool { (level - expected).units.abs() <= 1 }

test "where a month's points overlap, each is dragged by its own middle" {
  var sluice = examples.all[2]
  sluice.river.months[0].downstream = 3.36
  tab = open_graph(sluice)
  drag_down(tab, middle_of(tab, :january, :upstream), in_units(tab, -20.0))
  raised = saved_design(tab).river.months[0]
  expect is_about(raised.upstream, 3.54) and raised.downstream == 3.36
  expect tab.count(css(".alert")) == 0

  tab.click("Undo")
  drag_down(tab, middle_of(tab, :january, :downstream), in_units(tab, 20.0))
  lowered = saved_design(tab).river.months[0]
  expect lowered.upstream == 3.42 and is_about(lowered.downstream, 3.24)
}

test "where a month's levels are equal, the upstream one is dragged" {
  var sluice = examples.all[2]
  sluice.river.months[0].downstream = 3.42
  tab = open_graph(sluice)
  drag_down(tab, middle_of(tab, :january, :upstream), in_units(tab, -20.0))
  raised = saved_design(tab).river.months[0]
  expect is_about(raised.upstream, 3.54) and raised.downstream == 3.42
}
