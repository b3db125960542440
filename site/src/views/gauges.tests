import test_tabs { css }
import ../helpers { number_in, open_design }

with test_tabs

test "every step has its drop, speed and churn, and those over a limit are marked" {
  tab = open_design()
  expect tab.texts(css(".gauge-churn .reading")) == ["150", "150", "75", "150"]
  expect tab.texts(css("text.limit")) == ["limit 200", "limit 1.98", "limit 150"]
  expect tab.count(css(".over")) == 0

  tab.click("May")
  expect tab.texts(css(".gauge-drop .over")) == ["276", "249", "234", "224", "217"]
  expect tab.texts(css(".gauge-speed .over")) == ["2.33", "2.21", "2.14", "2.10", "2.06"]
  expect tab.count(css(".gauge-churn .over")) == 3
}

test "bars and limits share a scale" {
  tab = open_design()
  bar_top = number_in(tab, ".gauge-churn .reading:nth-of-type(3) rect", "y")
  expect number_in(tab, ".gauge-churn text.limit", "y").is_near(2.0 * bar_top + 4.0, 0.01)
}

test "the flag stands at the first obstacle" {
  tab = open_design()
  expect tab.count(css(".flag")) == 0
  tab.click("Follow Minnow")
  expect tab.texts(css(".flag")) == ["Slot 3: no rest"]
  flag = tab.bounding_box(css(".flag rect"))
  third_pool = tab.bounding_boxes(css("rect.water"))[3]
  expect (flag.x + flag.width / 2.0).is_near(third_pool.x, 0.5)
}

test "drops stand under their walls, and churn under its pool" {
  tab = open_design()
  waters = tab.bounding_boxes(css("rect.water"))
  drops = tab.bounding_boxes(css(".gauge-drop rect")).map(bar => bar.x + bar.width / 2.0)
  churns = tab.bounding_boxes(css(".gauge-churn rect")).map(bar => bar.x + bar.width / 2.0)
  for i, pool in waters[1..5] {
    expect drops[i].is_near(pool.x, 0.5) and churns[i].is_near(pool.x + pool.width / 2.0, 0.5)
  }
}

test "the limits are those of the species that's followed" {
  tab = open_design()
  tab.click("May")
  tab.click("Follow Minnow")
  expect tab.texts(css("text.limit")) == ["limit 300", "limit 2.50", "limit 250"]
  expect tab.count(css(".over")) == 0
}
