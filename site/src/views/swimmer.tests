import test_tabs { BrowserTab, css, wait }
import ../helpers { open_design }

with test_tabs

// Returns 0 for the river below, 1 for the first pool, and so on.
fn reach_of_fish(tab: BrowserTab) -> Size? {
  found = tab.bounding_box(css(".swimmer"))
  (x, y) = (found.x + found.width / 2.0, found.y + found.height / 2.0)
  tab.bounding_boxes(css("rect.water")).find_where(it => it.x <= x < it.x + it.width and y > it.y)
}

test "a fish waits at its obstacle, and carries on once that's cleared" {
  tab = open_design()
  tab.set_reduced_motion(false)
  tab.set_frame_rate(10)
  tab.click("Follow Minnow")
  expect reach_of_fish(tab) == 0
  wait(7s)
  expect reach_of_fish(tab) == 2
  tab.type("Resting bends", "2")
  wait(7s)
  expect reach_of_fish(tab) == 5
}

test "with reduced motion, the fish is put where it would end up" {
  tab = open_design()
  expect reach_of_fish(tab) == 5
  tab.click("May")
  expect reach_of_fish(tab) == 0
}
