import test_tabs { BrowserTab, css }
import ../helpers { saved_design }
import ../rules/examples
import ../rules/river { Month }
import ../rules/units { Meters }
import ./level_helpers { Column, cell, has_cursor, news, open_levels, set_level, usual_in }

with test_tabs

// Presses each of some keys, such as "down", and types each number among them a key at a time.
fn press_keys(tab: BrowserTab, keys: Str) {
  for word in keys.words() {
    if word[0].is_digit() {
      for character in word.chars { tab.press("{character}") }
    } else {
      tab.press(word)
    }
  }
}

test "an arrow keeps a typed level and moves on, or stays at the table's edge" {
  tab = open_levels()
  tab.click(cell(:july, :usual_upstream))
  press_keys(tab, "14 down 13.95 right 12.05 up 12.15 left 14.02 enter")
  expect usual_in(tab, :july) == "14.02 | 12.15" and usual_in(tab, :august) == "13.95 | 12.05"

  tab.click(cell(:december, :usual_upstream))
  press_keys(tab, "14.5 down")
  expect usual_in(tab, :december) == "14.50 | 12.82" and has_cursor(tab, :december, :usual_upstream)
}

test "an arrow leaves a refused level open, and moves within a cell that F2 opened" {
  tab = open_levels()
  tab.click(cell(:july, :usual_upstream))
  press_keys(tab, "1,810 down")
  expect tab.value(css("td input:focus")) == "1,810" and tab.is_disabled("Undo")
  expect news(tab).starts_with("July's upstream level wasn't changed.")

  press_keys(tab, "escape f2 end left backspace 5 down")
  expect usual_in(tab, :july) == "14.50 | 12.13" and has_cursor(tab, :august, :usual_upstream)
}

table Arrow | rows: Int | columns: Int {
  up        | -1        | 0
  down      | 1         | 0
  left      | 0         | -1
  right     | 0         | 1
}

// Whether the cursor is one cell this way, or has stayed at the top or the bottom of the table.
fn Arrow.has_moved_from(self, tab: BrowserTab, month: Month, column: Column) -> Bool {
  has_cursor(tab, Month.all[(Int(month) + @rows).clamp(0, 11)], Column.all[Int(column) + @columns])
}

// Each entry follows the one before it, so whatever that left behind would show.
test "however an entry is opened, each arrow saves it in its own cell, or moves within its text" {
  set_time_limit(120s)
  tab = open_levels()
  var expected = examples.mill_weir.river, entered = 20
  for (month, column) in [
    (Month.january, Column.usual_upstream),
    (Month.june, Column.low_downstream),
    (Month.december, Column.high_downstream),
  ] {
    for arrow in Arrow.all {
      for opening in ["typing", "enter", "double click", "f2"] {
        entered += 1
        tab.click(cell(month, column))
        match opening {
          "typing" => {}
          "double click" => tab.double_click(cell(month, column))
          else => tab.press(opening)
        }

        if opening == "typing" {
          press_keys(tab, "{entered}")
        } else {
          tab.type(css("td input"), "{entered}")
        }

        tab.press(arrow.name)
        if opening != "typing" and arrow.rows == 0 {
          expect saved_design(tab).river == expected and has_cursor(tab, month, column)
          tab.press("0")
          expect tab.value(css("td input"))
            == (if arrow == :left { "{entered / 10}0{entered % 10}" } else { "{entered}0" })
          tab.press("escape")
        } else {
          set_level(edit expected, month, column, Meters.units(entered * 100))
          expect saved_design(tab).river == expected
          expect arrow.has_moved_from(tab, month, column) and tab.is_focused(css("table"))
        }
      }
    }
  }
}

test "with any arrow, and any key held, a typed level is either one step or refused" {
  set_time_limit(120s)
  tab = open_levels()
  for arrow in Arrow.all {
    for held in ["", "shift+", "ctrl+"] {
      tab.click(cell(:june, :usual_downstream))
      press_keys(tab, "9999 {held}{arrow.name}")
      expect tab.value(css("td input:focus")) == "9999" and tab.is_disabled("Undo")
      expect news(tab).starts_with("June's downstream level wasn't changed.")

      press_keys(tab, "backspace {held}{arrow.name}")
      expect usual_in(tab, :june) == "14.04 | 999.00"
      expect arrow.has_moved_from(tab, :june, :usual_downstream)
      tab.click("Undo")
      expect saved_design(tab).river == examples.mill_weir.river and tab.is_disabled("Undo")
    }
  }
}

test "on a phone, an arrow brings the next cell into view" {
  tab = open_levels()
  tab.resize(390, 500)
  press_keys(tab, "15 right 13 right 14 right 12 right 16 right {"14 down ".repeat(11)}")
  last = tab.bounding_box(cell(:december, :high_downstream))
  expect has_cursor(tab, :december, :high_downstream)
  expect last.x + last.width <= 390.0 and last.y + last.height <= 501.0
}
