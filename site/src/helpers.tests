// What the page's tests share.
import json
import test_tabs { BrowserTab, css, open_blank_tab, role }
import ./rules/design { Design }
import ./rules/river { Month, Side }
import ./rules/samples { sample_design }

// Opens the page on a design whose figures are known.
pub fn open_design(saved: Design = sample_design()) -> BrowserTab {
  tab = open_blank_tab()
  tab.store(:local, "design", json.encode(saved))
  tab.set_reduced_motion(true)
  tab.visit("/")
  tab
}

pub fn score(tab: BrowserTab) -> Text { tab.texts(css(".score strong")).join("") }

pub fn number_in(tab: BrowserTab, selector: Str, attribute: Str) -> F64 {
  tab.attribute(css(selector), attribute)?.to_float() else panic("that isn't a number")
}

// The design as the browser has it saved.
pub fn saved_design(tab: BrowserTab) -> Design {
  text = tab.stored(:local, "design") else panic("a design is saved")
  json.try_decode<Design>(text) else panic("the saved design can be read")
}

// Goes to the concept sheet, and downloads its CSV file.
pub fn csv_file(tab: BrowserTab) -> Text {
  tab.click(role(:tab, "Concept sheet"))
  tab.click("Download CSV")
  tab.downloads().last()?.text() else panic("there's a file")
}

// In the graph's own units, or else in pixels from an element's top left corner.
pub type Spot = (F64, F64)

// Presses at the first of some spots, goes through the rest, and lets go.
pub fn drag(tab: BrowserTab, target: Str, spots: [Spot], by_finger: Bool = false) {
  (x, y) = spots[0]
  if by_finger {
    tab.finger_down(target, x, y)
    for (next_x, next_y) in spots[1..] { tab.finger_move(target, next_x, next_y) }
    tab.finger_up()
  } else {
    tab.point_at(target, x, y)
    tab.pointer_down()
    for (next_x, next_y) in spots[1..] { tab.point_at(target, next_x, next_y) }
    tab.pointer_up()
  }
}

// The spots that are each of some distances below `from`.
pub fn down_from(from: Spot, distances: [F64]) -> List<Spot> {
  distances.map(distance => (from.0, from.1 + distance))
}

pub fn graph() -> Text { css(".hydrograph") }

// The middle of one of the graph's points.
pub fn middle_of(tab: BrowserTab, month: Month, side: Side) -> Spot {
  point = ".{side.name}.{month.name}"
  (number_in(tab, point, "cx"), number_in(tab, point, "cy"))
}
