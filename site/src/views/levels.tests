import random
import test_tabs { BrowserTab, css, open_tab, role }
import ../helpers { csv_file, drag, graph, middle_of, saved_design, score }
import ../rules/examples
import ../rules/river { Extreme, Side }
import ../rules/samples { mill_weir_in_may, sample_design, wet_may }
import ./level_helpers {
  Column, cell, cells_in, fall_in, has_cursor, levels_in, news, open_levels, set_level, type_level,
  usual_in,
}

with test_tabs

test "a typed level changes the fall, and who can pass" {
  tab = open_levels(saved: sample_design())
  expect tab.texts(css(".fall"))[..5] == ["0.50", "1.00", "1.00", "1.00", "1.20"]
  tab.double_click(cell(:may, :usual_downstream))
  tab.type(css("td input"), "10")
  tab.press("enter")
  expect tab.texts(css(".fall"))[4] == "1.00"
  tab.click(role(:tab, "Ladder"))
  expect score(tab) == "3 of 4"
}

test "levels can be pasted, and a river that runs backward is pointed out" {
  tab = open_levels(saved: sample_design())
  tab.click(cell(:january, :usual_downstream))
  tab.press("left")
  tab.paste(css(":focus"), "3.5\t2.25\n3.1\t3.4\n")
  expect fall_in(tab, :january) == "January | 3.50 | 2.25 | 1.25"
  expect fall_in(tab, :february) == "February | 3.10 | 3.40 | -0.30"
  expect tab.is_visible("The river is higher downstream in February, so no fish passes then.")
  tab.paste(css(":focus"), "7\thigh\n")
  expect tab.texts(css(".fall"))[..2] == ["1.25", "-0.30"]
  tab.click("Undo")
  expect tab.texts(css(".fall"))[..2] == ["0.50", "1.00"]
}

test "a point follows the pointer until it's let go" {
  tab = open_levels(saved: sample_design())
  (_, january_y) = middle_of(tab, :january, :downstream)
  drag(tab, graph(), [middle_of(tab, :march, :upstream), (200.0, 5.0), (200.0, january_y)])
  tab.point_at(graph(), 200.0, 5.0)
  expect fall_in(tab, :march) == "March | 10.50 | 10.00 | 0.50"
  tab.click("Undo")
  expect tab.is_disabled("Undo")
}

test "a level that's left half entered by changing screens is kept" {
  tab = open_levels(saved: sample_design())
  tab.double_click(cell(:may, :usual_downstream))
  tab.type(css("td input"), "10")
  tab.click(role(:tab, "Ladder"))
  expect score(tab) == "3 of 4"
}

test "a shaky click on the edge of a point leaves its level alone" {
  tab = open_levels(saved: sample_design())
  (x, y) = middle_of(tab, :march, :upstream)
  drag(tab, graph(), [(x, y + 14.0), (x + 1.0, y + 14.0)])
  expect fall_in(tab, :march) == "March | 11.00 | 10.00 | 1.00"
  expect tab.is_disabled("Undo")
}

test "wherever a point is caught, it moves as far as the pointer does" {
  tab = open_levels(saved: sample_design())
  per_meter = middle_of(tab, :march, :downstream).1 - middle_of(tab, :march, :upstream).1
  (month, side, column, level) = each(
    (Month.march, Side.upstream, Column.usual_upstream, 11.0),
    (Month.may, Side.downstream, Column.usual_downstream, 9.8),
  )
  (x, middle_y) = middle_of(tab, month, side)
  y = middle_y + each(-15.0, 0.0, 6.0)
  tab.point_at(graph(), x, y)
  tab.pointer_down()
  for rise in [0.2, -0.13, 0.0] {
    tab.point_at(graph(), x, y - rise * per_meter)
    expect cells_in(tab, month, [column]) == (level + rise).to_fixed(2)
  }
}

test "a level that doesn't fit isn't dropped in silence by changing screens" {
  tab = open_levels(saved: sample_design())
  tab.double_click(cell(:may, :usual_downstream))
  tab.type(css("td input"), "9,625")
  tab.click(role(:tab, "Ladder"))
  expect tab.has_text(css("body"), "May's downstream level wasn't changed.")
}

test "gauge readings are rounded, whether they're pasted or typed" {
  tab = open_levels()
  expect tab.has_text(css(".levels"), "Levels are rounded to the nearest centimeter.")
  before = tab.texts(css("td"))
  tab.paste(css(":focus"), "14.425\t12,8\n14,3849\t12.790\n")
  expect fall_in(tab, :january) == "January | 14.43 | 12.80 | 1.63"
  expect fall_in(tab, :february) == "February | 14.38 | 12.79 | 1.59"
  tab.click("Undo")
  expect tab.texts(css("td")) == before and tab.is_disabled("Undo")

  // Enter moves down a month.
  tab.click(cell(:january, :usual_upstream))
  for text in ["-0,125", "14,425", "1.005"] { type_level(tab, text) }
  expect Month.all[..3].map(month => cells_in(tab, month, [:usual_upstream]))
    == ["-0.13", "14.43", "1.01"]
}

test "whatever is refused, nothing changes, and the message names the cell and what would fit" {
  set_time_limit(120s)
  tab = open_levels()
  before = tab.texts(css("td"))
  for text in ["1,810", " -9,000 ", "1,808.50", "1.2.3", "9000.005", "-500,005", "high", ""] {
    tab.click(cell(:january, :usual_upstream))
    tab.paste(css(":focus"), "14\t12\n14\t{text}\n")
    pasted = tab.texts(css(".levels [role=status]")).join(" ")
    tab.click(cell(:february, :usual_downstream))
    type_level(tab, text)
    typed = tab.texts(css(".levels [role=status]")).join(" ")
    tab.press("escape")
    expect tab.texts(css("td")) == before
    for message in [pasted, typed] {
      expect message.contains("February") and message.lower_ascii().contains("downstream")
      expect message.contains("from -500 to 9000") and message.contains("1810 or 1.810")
    }
  }
}

test "a typed level leaves alone what another tab has done to the month's other level" {
  (typist, other) = (open_levels(), open_tab("/"))
  other.click(role(:tab, "River levels"))
  (typed_over, pasted_over, expected) = each(
    (Column.usual_upstream, Column.usual_downstream, "15.00 | 12.00"),
    (Column.usual_downstream, Column.usual_upstream, "12.00 | 15.00"),
  )
  typist.double_click(cell(:january, typed_over))
  typist.type(css("td input"), "15")
  other.click(cell(:january, pasted_over))
  other.paste(css(":focus"), "12")
  typist.press("enter")
  expect usual_in(typist, :january) == expected
}

// Comes back to the levels screen afterward.
fn score_now(tab: BrowserTab) -> Text {
  tab.click(role(:tab, "Ladder"))
  found = score(tab)
  tab.click(role(:tab, "River levels"))
  found
}

test "a blank level follows the usual one, and clearing the last leaves no trace" {
  set_time_limit(120s)
  tab = open_levels()
  at_first = csv_file(tab)
  tab.click(role(:tab, "River levels"))
  tab.click(cell(:october, :low_downstream))
  type_level(tab, "12")
  expect levels_in(tab, :october)
    == "14.17 | 12.42 | Blank, so 14.17 | 12.00 | Blank, so 14.17 | Blank, so 12.42"
  expect tab.count(css(".follows")) == 47
  tab.click(role(:tab, "Ladder"))
  expect score(tab) == "9 of 23"
  for name in ["Atlantic salmon", "Brown trout"] {
    expect tab.is_visible("{name}, October: stopped at Slot 1 (drop) at low water")
  }

  tab.click(role(:tab, "River levels"))
  tab.click(cell(:october, :usual_upstream))
  type_level(tab, "14.20")
  expect levels_in(tab, :october).starts_with("14.20 | 12.42 | Blank, so 14.20 | 12.00 |")
  tab.click("Undo")
  tab.click(cell(:october, :low_downstream))
  if each(true, false) { tab.press("delete") } else { type_level(tab, "") }
  expect tab.count(css(".follows")) == 48
  expect score_now(tab) == "11 of 23" and csv_file(tab) == at_first
}

test "six cells are pasted at once, and only the low and high ones may be empty" {
  tab = open_levels(saved: mill_weir_in_may(high: wet_may))
  before = tab.texts(css("td"))
  tab.click(cell(:may, :usual_upstream))
  tab.paste(css(":focus"), "14.11\t\t14.005\t12.11\t\t")
  expect news(tab).contains("In May, Usual downstream: must be a number")
  expect tab.texts(css("td")) == before and tab.is_disabled("Undo")

  tab.paste(css(":focus"), "14.11\t12.31\t14.005\t12.11\t\t")
  expect levels_in(tab, :may) == "14.11 | 12.31 | 14.01 | 12.11 | Blank, so 14.11 | Blank, so 12.31"
  expect score_now(tab) == "9 of 23"
  tab.click("Undo")
  expect tab.texts(css("td")) == before and tab.is_disabled("Undo")
  expect score_now(tab) == "10 of 23"
}

test "each low or high level is rounded, and refused, as a usual one is" {
  set_time_limit(120s)
  tab = open_levels()
  for i, (column, name) in [
    (Column.low_upstream, "low upstream"),
    (Column.low_downstream, "low downstream"),
    (Column.high_upstream, "high upstream"),
    (Column.high_downstream, "high downstream"),
  ] {
    tab.click(cell(:february, column))
    type_level(tab, "1,810")
    expect news(tab).contains("February's {name} level wasn't changed. Enter a number")
    tab.press("escape")
    tab.paste(css(":focus"), "9000.005")
    expect news(tab).lower_ascii().contains("february, {name}: must be a number")
    type_level(tab, "1{i},425")
  }

  tab.reload()
  tab.click(role(:tab, "River levels"))
  expect levels_in(tab, :february) == "14.38 | 12.79 | 10.43 | 11.43 | 12.43 | 13.43"
}

test "a typed low level leaves alone what another tab has done to the rest of its month" {
  (typist, other) = (open_levels(), open_tab("/"))
  other.click(role(:tab, "River levels"))
  typist.click(cell(:january, :low_upstream))
  typist.press("f2")
  typist.type(css("td input"), "14")
  other.click(cell(:january, :low_downstream))
  other.paste(css(":focus"), "12\t15\t13")
  typist.press("enter")
  expect levels_in(typist, :january) == "14.42 | 12.86 | 14.00 | 12.00 | 15.00 | 13.00"
}

test "on a phone, the last level can be reached and entered, with its month still in view" {
  tab = open_levels()
  tab.resize(390, 800)
  for _ in 0..5 { tab.press("right") }
  type_level(tab, "13.2")
  expect levels_in(tab, :january).ends_with("| 13.20")
  (month, level) =
    (tab.bounding_box(cell(:january, :month)), tab.bounding_box(cell(:january, :high_downstream)))
  expect 0.0 <= month.x and month.x + month.width <= level.x and level.x + level.width <= 390.0
}

test "a low water that's above the usual one is accepted, and warned of in all three places" {
  set_time_limit(120s)
  warning =
    "May's low water is above its usual water on both sides, and is judged as it was entered."
  tab = open_levels()
  tab.click(cell(:may, :low_upstream))
  tab.paste(css(":focus"), "14.60\t12.50")
  expect tab.texts(css(".alert")) == [warning]
  expect csv_file(tab).contains("\nWarning,\"{warning}\"\r")
  tab.set_printing(true)
  expect tab.texts(css(".alert")) == [warning]
}

test "a high water that runs backward is pointed out, but isn't the design month's concern" {
  var sluice = examples.fenmouth_sluice
  sluice.ladder.design_month = :may
  tab = open_levels(saved: sluice)
  tab.click(cell(:may, :high_upstream))
  tab.paste(css(":focus"), "3.50\t3.60")
  expect tab.texts(css(".alert"))
    == ["The river is higher downstream in May at high water, so no fish passes then."]
  tab.click(role(:tab, "Ladder"))
  expect tab.is_visible("Roach, May: stopped at Slot 1 (backflow) at high water")
  expect tab.count(css(".alert")) == 0
}

// The levels at which a side's shading has its corners for March, top first.
fn shaded_in_march(tab: BrowserTab, side: Str) -> List<Text> {
  at_11 = middle_of(tab, :april, :upstream).1
  per_meter = middle_of(tab, :april, :downstream).1 - at_11
  corners = (tab.attribute(css(".range.{side}"), "points") else panic("it's drawn")).words().list()
  [corners[2], corners[21]].map(corner => {
    y = corner.cut(',').1?.to_float() else panic("that isn't a point")
    expect 0.0 < y < 500.0
    (11.0 - (y - at_11) / per_meter).to_fixed(2)
  })
}

test "the graph shades each side's range, and dragging moves only the usual level" {
  var sample = sample_design()
  sample.river.low[2] = Extreme { downstream: 8.5 }
  sample.river.high[2] = Extreme { upstream: 12.5, downstream: 9.5 }
  tab = open_levels(saved: sample)
  expect shaded_in_march(tab, "upstream") == ["12.50", "11.00"]
  expect shaded_in_march(tab, "downstream") == ["10.00", "8.50"]
  expect tab.count(css(".hydrograph circle")) == 24

  (_, january_y) = middle_of(tab, :january, :downstream)
  drag(tab, graph(), [middle_of(tab, :march, :upstream), (200.0, january_y)])
  expect levels_in(tab, :march) == "10.50 | 10.00 | Blank, so 10.50 | 8.50 | 12.50 | 9.50"
  expect shaded_in_march(tab, "upstream") == ["12.50", "10.50"]
}

fn misplaced_at(month: Month) -> Text {
  "Nothing was pasted, since what falls on {month.label} in the Month column doesn't name that month. Paste levels under their own headings, in the table's order of months."
}

test "levels that are pasted over the months, or under the wrong months, are refused" {
  tab = open_levels()
  only_levels = "15.00\t13.00\n".repeat(12)
  from_october = (Month.all[9..] + Month.all[..9]).map(it => "{it.label}\t15.00\t13.00\n").join("")
  tab.click(cell(:january, :month))
  for text in [only_levels, from_october] {
    tab.paste(css(":focus"), text)
    expect usual_in(tab, :january) == "14.42 | 12.86" and tab.is_disabled("Undo")
    expect news(tab) == misplaced_at(:january)
  }

  tab.click(cell(:january, :usual_upstream))
  tab.paste(css(":focus"), only_levels)
  expect Month.all.all(month => usual_in(tab, month) == "15.00 | 13.00")
  expect news(tab) == "Changed 24 cells"
}

test "levels are pasted with their months' names, unless one of those is wrong" {
  tab = open_levels()
  before = tab.texts(css("td"))
  two_rows = "sept\t14.05\t12.25\nOCT\t14.20\t12.45\n"
  tab.click(cell(:september, :month))
  for wrong in ["Dec", "No", "11", ""] {
    tab.paste(css(":focus"), "{two_rows}{wrong}\t14.35\t12.70\n")
    expect tab.texts(css("td")) == before and tab.is_disabled("Undo")
    expect news(tab) == misplaced_at(:november)
  }

  tab.paste(css(":focus"), "{two_rows}November\t14.35\t12.70\n")
  expect Month.all[8..11].map(month => usual_in(tab, month))
    == ["14.05 | 12.25", "14.20 | 12.45", "14.35 | 12.70"]
  tab.click("Undo")
  expect tab.texts(css("td")) == before and tab.is_disabled("Undo")
}

test "the table's own rows can be pasted back where they came from" {
  tab = open_levels(saved: mill_weir_in_may(high: wet_may))
  before = saved_design(tab)
  tab.click(cell(:april, :month))
  for key in ["shift+end", "shift+down", "ctrl+c"] { tab.press(key) }
  rows = tab.copied() else panic("they were copied")
  expect rows.starts_with("April\t14.20\t12.46\t\t\t\t\t1.74")
  tab.click(cell(:april, :usual_upstream))
  tab.paste(css(":focus"), "9\t8\t7\t6\t5\t4\n".repeat(2))
  expect usual_in(tab, :may) == "9.00 | 8.00"
  tab.click(cell(:april, :month))
  tab.paste(css(":focus"), rows)
  expect saved_design(tab).river == before.river
}

fn spellings(month: Month) -> List<Text> {
  [month.label, month.label.upper_ascii(), " {month.short} ", "\u{a0}{month.name.first_bytes(4)}"]
}

fn misspellings(month: Month) -> List<Text> {
  next = Month.all[(Int(month) + 1) % 12]
  [next.label, month.label.first_bytes(2), "{month.label}s", "{Int(month) + 1}", "15.00", " "]
}

test "any paste changes just the levels that it's aimed at, or else is refused whole" {
  set_time_limit(120s)
  tab = open_levels()
  var expected = examples.mill_weir.river, dice = random.new(26)
  for _ in 0..60 {
    top = dice.below(12)
    left = [Column.month, :month, :month, :usual_upstream, :low_downstream][dice.below(5)]
    var aimed = copy expected, text = "", first_wrong: Month? = none
    for month in Month.all[top..min(top + 1 + dice.below(4), 12)] {
      var row = List<Text>()
      reach = Column.all[Int(left)..]
      for column in reach[..1 + dice.below(reach.size)] {
        level = Meters.units(1000 + dice.below(900))
        set_level(edit aimed, month, column, level)
        if column != :month {
          row.push("{level}")
        } else if dice.below(4) > 0 {
          row.push(spellings(month)[dice.below(4)])
        } else {
          row.push(misspellings(month)[dice.below(6)])
          first_wrong = first_wrong else month
        }
      }

      text.add("{row.join("\t")}\r\n")
    }

    tab.click(cell(Month.all[top], left))
    tab.paste(css(":focus"), text)
    if first_wrong is none { expected = aimed }
    expect saved_design(tab).river == expected
    if first_wrong is some(month) {
      expect news(tab) == misplaced_at(month)
    } else {
      expect not news(tab).contains("Month column")
    }
  }
}

test "a paste lies over the Month column wherever the cursor is in its block, and if it's too long" {
  tab = open_levels()
  for (text, month) in [
    ("15", Month.march),
    ("March", Month.april),
    ("Mar\t15\nMay\t15", Month.april),
    ("Mar\t15\n\nMay\t15", Month.april),
    ("15\t13\n".repeat(12), Month.march),
  ] {
    for (corner, column, keys) in [
      (Month.march, Column.month, ["shift+right", "shift+down"]),
      (Month.april, Column.usual_upstream, ["shift+left", "shift+up"]),
    ] {
      tab.click(cell(corner, column))
      for key in keys { tab.press(key) }
      tab.paste(css(":focus"), text)
      expect tab.is_disabled("Undo") and news(tab) == misplaced_at(month)
    }
  }
}

test "a refused paste's message stays until there's newer news, even if that's the same as before" {
  tab = open_levels()
  for keys in [["delete"], ["delete"], ["ctrl+c"], ["1", "enter"], ["2", "enter"]] {
    tab.click(cell(:january, :month))
    tab.paste(css(":focus"), "15\t13")
    tab.press("right")
    expect news(tab) == misplaced_at(:january)
    for key in keys { tab.press(key) }
    expect not news(tab).contains("pasted")
  }
}

test "the Month column has no say in an empty paste, or in one into an open entry" {
  tab = open_levels()
  tab.click(cell(:january, :month))
  tab.paste(css(":focus"), "")
  expect news(tab) == ""

  for key in ["shift+right", "1"] { tab.press(key) }
  tab.paste(css(":focus"), "4.5")
  tab.press("enter")
  expect usual_in(tab, :january) == "14.50 | 12.86"
}

// Presses each of some keys, such as "down", and types each number among them a key at a time.
fn press_keys(tab: BrowserTab, keys: Str) {
  for word in keys.words() {
    if word[0].is_digit() {
      for character in word.chars { tab.press("{character}") }
    } else {
      tab.press(word)
    }
  }
}

test "an arrow keeps a typed level and moves on, or stays at the table's edge" {
  tab = open_levels()
  tab.click(cell(:july, :usual_upstream))
  press_keys(tab, "14 down 13.95 right 12.05 up 12.15 left 14.02 enter")
  expect usual_in(tab, :july) == "14.02 | 12.15" and usual_in(tab, :august) == "13.95 | 12.05"

  tab.click(cell(:december, :usual_upstream))
  press_keys(tab, "14.5 down")
  expect usual_in(tab, :december) == "14.50 | 12.82" and has_cursor(tab, :december, :usual_upstream)
}

test "an arrow leaves a refused level open, and moves within a cell that F2 opened" {
  tab = open_levels()
  tab.click(cell(:july, :usual_upstream))
  press_keys(tab, "1,810 down")
  expect tab.value(css("td input:focus")) == "1,810" and tab.is_disabled("Undo")
  expect news(tab).starts_with("July's upstream level wasn't changed.")

  press_keys(tab, "escape f2 end left backspace 5 down")
  expect usual_in(tab, :july) == "14.50 | 12.13" and has_cursor(tab, :august, :usual_upstream)
}

table Arrow | rows: Int | columns: Int {
  up        | -1        | 0
  down      | 1         | 0
  left      | 0         | -1
  right     | 0         | 1
}

// Whether the cursor is one cell this way, or has stayed at the top or the bottom of the table.
fn Arrow.has_moved_from(self, tab: BrowserTab, month: Month, column: Column) -> Bool {
  has_cursor(tab, Month.all[(Int(month) + @rows).clamp(0, 11)], Column.all[Int(column) + @columns])
}

// Each entry follows the one before it, so whatever that left behind would show.
test "however an entry is opened, each arrow saves it in its own cell, or moves within its text" {
  set_time_limit(120s)
  tab = open_levels()
  var expected = examples.mill_weir.river, entered = 20
  for (month, column) in [
    (Month.january, Column.usual_upstream),
    (Month.june, Column.low_downstream),
    (Month.december, Column.high_downstream),
  ] {
    for arrow in Arrow.all {
      for opening in ["typing", "enter", "double click", "f2"] {
        entered += 1
        tab.click(cell(month, column))
        match opening {
          "typing" => {}
          "double click" => tab.double_click(cell(month, column))
          else => tab.press(opening)
        }

        if opening == "typing" {
          press_keys(tab, "{entered}")
        } else {
          tab.type(css("td input"), "{entered}")
        }

        tab.press(arrow.name)
        if opening != "typing" and arrow.rows == 0 {
          expect saved_design(tab).river == expected and has_cursor(tab, month, column)
          tab.press("0")
          expect tab.value(css("td input"))
            == (if arrow == :left { "{entered / 10}0{entered % 10}" } else { "{entered}0" })
          tab.press("escape")
        } else {
          set_level(edit expected, month, column, Meters.units(entered * 100))
          expect saved_design(tab).river == expected
          expect arrow.has_moved_from(tab, month, column) and tab.is_focused(css("table"))
        }
      }
    }
  }
}

test "with any arrow, and any key held, a typed level is either one step or refused" {
  set_time_limit(120s)
  tab = open_levels()
  for arrow in Arrow.all {
    for held in ["", "shift+", "ctrl+"] {
      tab.click(cell(:june, :usual_downstream))
      press_keys(tab, "9999 {held}{arrow.name}")
      expect tab.value(css("td input:focus")) == "9999" and tab.is_disabled("Undo")
      expect news(tab).starts_with("June's downstream level wasn't changed.")

      press_keys(tab, "backspace {held}{arrow.name}")
      expect usual_in(tab, :june) == "14.04 | 999.00"
      expect arrow.has_moved_from(tab, :june, :usual_downstream)
      tab.click("Undo")
      expect saved_design(tab).river == examples.mill_weir.river and tab.is_disabled("Undo")
    }
  }
}

test "on a phone, an arrow brings the next cell into view" {
  tab = open_levels()
  tab.resize(390, 500)
  press_keys(tab, "15 right 13 right 14 right 12 right 16 right {"14 down ".repeat(11)}")
  last = tab.bounding_box(cell(:december, :high_downstream))
  expect has_cursor(tab, :december, :high_downstream)
  expect last.x + last.width <= 390.0 and last.y + last.height <= 501.0
}
