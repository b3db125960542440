import test_tabs { css, role }
import ../helpers { csv_file, score }
import ../rules/examples
import ../rules/samples { sample_design }
import ./level_helpers { cell, fall_in, open_levels }

with test_tabs

test "a typed level changes the fall, and who can pass" {
  tab = open_levels(saved: sample_design())
  expect tab.texts(css(".fall"))[..5] == ["0.50", "1.00", "1.00", "1.00", "1.20"]
  tab.double_click(cell(:may, :usual_downstream))
  tab.type(css("td input"), "10")
  tab.press("enter")
  expect tab.texts(css(".fall"))[4] == "1.00"
  tab.click(role(:tab, "Ladder"))
  expect score(tab) == "3 of 4"
}

test "levels can be pasted, and a river that runs backward is pointed out" {
  tab = open_levels(saved: sample_design())
  tab.click(cell(:january, :usual_downstream))
  tab.press("left")
  tab.paste(css(":focus"), "3.5\t2.25\n3.1\t3.4\n")
  expect fall_in(tab, :january) == "January | 3.50 | 2.25 | 1.25"
  expect fall_in(tab, :february) == "February | 3.10 | 3.40 | -0.30"
  expect tab.is_visible("The river is higher downstream in February, so no fish passes then.")
  tab.paste(css(":focus"), "7\thigh\n")
  expect tab.texts(css(".fall"))[..2] == ["1.25", "-0.30"]
  tab.click("Undo")
  expect tab.texts(css(".fall"))[..2] == ["0.50", "1.00"]
}

test "a low water that's above the usual one is accepted, and warned of in all three places" {
  set_time_limit(120s)
  warning =
    "May's low water is above its usual water on both sides, and is judged as it was entered."
  tab = open_levels()
  tab.click(cell(:may, :low_upstream))
  tab.paste(css(":focus"), "14.60\t12.50")
  expect tab.texts(css(".alert")) == [warning]
  expect csv_file(tab).contains("\nWarning,\"{warning}\"\r")
  tab.set_printing(true)
  expect tab.texts(css(".alert")) == [warning]
}

test "a high water that runs backward is pointed out, but isn't the design month's concern" {
  var sluice = examples.fenmouth_sluice
  sluice.ladder.design_month = :may
  tab = open_levels(saved: sluice)
  tab.click(cell(:may, :high_upstream))
  tab.paste(css(":focus"), "3.50\t3.60")
  expect tab.texts(css(".alert"))
    == ["The river is higher downstream in May at high water, so no fish passes then."]
  tab.click(role(:tab, "Ladder"))
  expect tab.is_visible("Roach, May: stopped at Slot 1 (backflow) at high water")
  expect tab.count(css(".alert")) == 0
}
