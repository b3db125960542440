import test_tabs { BrowserTab, css, open_tab, role }
import ../helpers { csv_file, score }
import ../rules/river { Month }
import ../rules/samples { mill_weir_in_may, sample_design, wet_may }
import ./level_helpers {
  Column, cell, cells_in, fall_in, levels_in, news, open_levels, type_level, usual_in,
}

with test_tabs

test "gauge readings are rounded, whether they're pasted or typed" {
  tab = open_levels()
  expect tab.has_text(css(".levels"), "Levels are rounded to the nearest centimeter.")
  before = tab.texts(css("td"))
  tab.paste(css(":focus"), "14.425\t12,8\n14,3849\t12.790\n")
  expect fall_in(tab, :january) == "January | 14.43 | 12.80 | 1.63"
  expect fall_in(tab, :february) == "February | 14.38 | 12.79 | 1.59"
  tab.click("Undo")
  expect tab.texts(css("td")) == before and tab.is_disabled("Undo")

  // Enter moves down a month.
  tab.click(cell(:january, :usual_upstream))
  for text in ["-0,125", "14,425", "1.005"] { type_level(tab, text) }
  expect Month.all[..3].map(month => cells_in(tab, month, [:usual_upstream]))
    == ["-0.13", "14.43", "1.01"]
}

test "whatever is refused, nothing changes, and the message names the cell and what would fit" {
  set_time_limit(120s)
  tab = open_levels()
  before = tab.texts(css("td"))
  for text in ["1,810", " -9,000 ", "1,808.50", "1.2.3", "9000.005", "-500,005", "high", ""] {
    tab.click(cell(:january, :usual_upstream))
    tab.paste(css(":focus"), "14\t12\n14\t{text}\n")
    pasted = tab.texts(css(".levels [role=status]")).join(" ")
    tab.click(cell(:february, :usual_downstream))
    type_level(tab, text)
    typed = tab.texts(css(".levels [role=status]")).join(" ")
    tab.press("escape")
    expect tab.texts(css("td")) == before
    for message in [pasted, typed] {
      expect message.contains("February") and message.lower_ascii().contains("downstream")
      expect message.contains("from -500 to 9000") and message.contains("1810 or 1.810")
    }
  }
}

test "each low or high level is rounded, and refused, as a usual one is" {
  set_time_limit(120s)
  tab = open_levels()
  for i, (column, name) in [
    (Column.low_upstream, "low upstream"),
    (Column.low_downstream, "low downstream"),
    (Column.high_upstream, "high upstream"),
    (Column.high_downstream, "high downstream"),
  ] {
    tab.click(cell(:february, column))
    type_level(tab, "1,810")
    expect news(tab).contains("February's {name} level wasn't changed. Enter a number")
    tab.press("escape")
    tab.paste(css(":focus"), "9000.005")
    expect news(tab).lower_ascii().contains("february, {name}: must be a number")
    type_level(tab, "1{i},425")
  }

  tab.reload()
  tab.click(role(:tab, "River levels"))
  expect levels_in(tab, :february) == "14.38 | 12.79 | 10.43 | 11.43 | 12.43 | 13.43"
}

// Comes back to the levels screen afterward.
fn score_now(tab: BrowserTab) -> Text {
  tab.click(role(:tab, "Ladder"))
  found = score(tab)
  tab.click(role(:tab, "River levels"))
  found
}

test "a blank level follows the usual one, and clearing the last leaves no trace" {
  set_time_limit(120s)
  tab = open_levels()
  at_first = csv_file(tab)
  tab.click(role(:tab, "River levels"))
  tab.click(cell(:october, :low_downstream))
  type_level(tab, "12")
  expect levels_in(tab, :october)
    == "14.17 | 12.42 | Blank, so 14.17 | 12.00 | Blank, so 14.17 | Blank, so 12.42"
  expect tab.count(css(".follows")) == 47
  tab.click(role(:tab, "Ladder"))
  expect score(tab) == "9 of 23"
  for name in ["Atlantic salmon", "Brown trout"] {
    expect tab.is_visible("{name}, October: stopped at Slot 1 (drop) at low water")
  }

  tab.click(role(:tab, "River levels"))
  tab.click(cell(:october, :usual_upstream))
  type_level(tab, "14.20")
  expect levels_in(tab, :october).starts_with("14.20 | 12.42 | Blank, so 14.20 | 12.00 |")
  tab.click("Undo")
  tab.click(cell(:october, :low_downstream))
  if each(true, false) { tab.press("delete") } else { type_level(tab, "") }
  expect tab.count(css(".follows")) == 48
  expect score_now(tab) == "11 of 23" and csv_file(tab) == at_first
}

test "six cells are pasted at once, and only the low and high ones may be empty" {
  tab = open_levels(saved: mill_weir_in_may(high: wet_may))
  before = tab.texts(css("td"))
  tab.click(cell(:may, :usual_upstream))
  tab.paste(css(":focus"), "14.11\t\t14.005\t12.11\t\t")
  expect news(tab).contains("In May, Usual downstream: must be a number")
  expect tab.texts(css("td")) == before and tab.is_disabled("Undo")

  tab.paste(css(":focus"), "14.11\t12.31\t14.005\t12.11\t\t")
  expect levels_in(tab, :may) == "14.11 | 12.31 | 14.01 | 12.11 | Blank, so 14.11 | Blank, so 12.31"
  expect score_now(tab) == "9 of 23"
  tab.click("Undo")
  expect tab.texts(css("td")) == before and tab.is_disabled("Undo")
  expect score_now(tab) == "10 of 23"
}

test "a typed level leaves alone what another tab has done to the month's other level" {
  (typist, other) = (open_levels(), open_tab("/"))
  other.click(role(:tab, "River levels"))
  (typed_over, pasted_over, expected) = each(
    (Column.usual_upstream, Column.usual_downstream, "15.00 | 12.00"),
    (Column.usual_downstream, Column.usual_upstream, "12.00 | 15.00"),
  )
  typist.double_click(cell(:january, typed_over))
  typist.type(css("td input"), "15")
  other.click(cell(:january, pasted_over))
  other.paste(css(":focus"), "12")
  typist.press("enter")
  expect usual_in(typist, :january) == expected
}

test "a typed low level leaves alone what another tab has done to the rest of its month" {
  (typist, other) = (open_levels(), open_tab("/"))
  other.click(role(:tab, "River levels"))
  typist.click(cell(:january, :low_upstream))
  typist.press("f2")
  typist.type(css("td input"), "14")
  other.click(cell(:january, :low_downstream))
  other.paste(css(":focus"), "12\t15\t13")
  typist.press("enter")
  expect levels_in(typist, :january) == "14.42 | 12.86 | 14.00 | 12.00 | 15.00 | 13.00"
}

test "a level that's left half entered by changing screens is kept" {
  tab = open_levels(saved: sample_design())
  tab.double_click(cell(:may, :usual_downstream))
  tab.type(css("td input"), "10")
  tab.click(role(:tab, "Ladder"))
  expect score(tab) == "3 of 4"
}

test "a level that doesn't fit isn't dropped in silence by changing screens" {
  tab = open_levels(saved: sample_design())
  tab.double_click(cell(:may, :usual_downstream))
  tab.type(css("td input"), "9,625")
  tab.click(role(:tab, "Ladder"))
  expect tab.has_text(css("body"), "May's downstream level wasn't changed.")
}

test "on a phone, the last level can be reached and entered, with its month still in view" {
  tab = open_levels()
  tab.resize(390, 800)
  for _ in 0..5 { tab.press("right") }
  type_level(tab, "13.2")
  expect levels_in(tab, :january).ends_with("| 13.20")
  (month, level) =
    (tab.bounding_box(cell(:january, :month)), tab.bounding_box(cell(:january, :high_downstream)))
  expect 0.0 <= month.x and month.x + month.width <= level.x and level.x + level.width <= 390.0
}

const fitting =
  "a number from -500 to 9000, with at most one point or comma. For 1,810, write 1810 or 1.810."

test "each column has its heading, and its own name in every refusal" {
  set_time_limit(120s)
  tab = open_levels()
  for (column, heading, name) in [
    (Column.usual_upstream, "Usual upstream", "upstream"),
    (Column.usual_downstream, "Usual downstream", "downstream"),
    (Column.low_upstream, "Low upstream", "low upstream"),
    (Column.low_downstream, "Low downstream", "low downstream"),
    (Column.high_upstream, "High upstream", "high upstream"),
    (Column.high_downstream, "High downstream", "high downstream"),
  ] {
    expect tab.texts(css("th"))[Int(column)] == heading
    tab.click(cell(:may, column))
    type_level(tab, "deep")
    expect news(tab) == "May's {name} level wasn't changed. Enter {fitting}"
    tab.press("escape")
    tab.paste(css(":focus"), "deep")
    expect news(tab) == "Nothing was changed. In May, {heading}: must be {fitting}"
    if column is :usual_upstream | :usual_downstream {
      tab.press("delete")
      expect news(tab) == "Nothing was changed. In May, {heading}: must be {fitting}"
    }
  }

  expect tab.is_disabled("Undo")
}
