import random
import test_tabs { css }
import ../helpers { saved_design }
import ../rules/examples
import ../rules/river { Month }
import ../rules/samples { mill_weir_in_may, wet_may }
import ../rules/units { Meters }
import ./level_helpers { Column, cell, news, open_levels, set_level, usual_in }

with test_tabs

fn misplaced_at(month: Month) -> Text {
  "Nothing was pasted, since what falls on {month.label} in the Month column doesn't name that month. Paste levels under their own headings, in the table's order of months."
}

test "levels that are pasted over the months, or under the wrong months, are refused" {
  tab = open_levels()
  only_levels = "15.00\t13.00\n".repeat(12)
  from_october = (Month.all[9..] + Month.all[..9]).map(it => "{it.label}\t15.00\t13.00\n").join("")
  tab.click(cell(:january, :month))
  for text in [only_levels, from_october] {
    tab.paste(css(":focus"), text)
    expect usual_in(tab, :january) == "14.42 | 12.86" and tab.is_disabled("Undo")
    expect news(tab) == misplaced_at(:january)
  }

  tab.click(cell(:january, :usual_upstream))
  tab.paste(css(":focus"), only_levels)
  expect Month.all.all(month => usual_in(tab, month) == "15.00 | 13.00")
  expect news(tab) == "Changed 24 cells"
}

test "levels are pasted with their months' names, unless one of those is wrong" {
  tab = open_levels()
  before = tab.texts(css("td"))
  two_rows = "sept\t14.05\t12.25\nOCT\t14.20\t12.45\n"
  tab.click(cell(:september, :month))
  for wrong in ["Dec", "No", "11", ""] {
    tab.paste(css(":focus"), "{two_rows}{wrong}\t14.35\t12.70\n")
    expect tab.texts(css("td")) == before and tab.is_disabled("Undo")
    expect news(tab) == misplaced_at(:november)
  }

  tab.paste(css(":focus"), "{two_rows}November\t14.35\t12.70\n")
  expect Month.all[8..11].map(month => usual_in(tab, month))
    == ["14.05 | 12.25", "14.20 | 12.45", "14.35 | 12.70"]
  tab.click("Undo")
  expect tab.texts(css("td")) == before and tab.is_disabled("Undo")
}

test "the table's own rows can be pasted back where they came from" {
  tab = open_levels(saved: mill_weir_in_may(high: wet_may))
  before = saved_design(tab)
  tab.click(cell(:april, :month))
  for key in ["shift+end", "shift+down", "ctrl+c"] { tab.press(key) }
  rows = tab.copied() else panic("they were copied")
  expect rows.starts_with("April\t14.20\t12.46\t\t\t\t\t1.74")
  tab.click(cell(:april, :usual_upstream))
  tab.paste(css(":focus"), "9\t8\t7\t6\t5\t4\n".repeat(2))
  expect usual_in(tab, :may) == "9.00 | 8.00"
  tab.click(cell(:april, :month))
  tab.paste(css(":focus"), rows)
  expect saved_design(tab).river == before.river
}

fn spellings(month: Month) -> List<Text> {
  [month.label, month.label.upper_ascii(), " {month.short} ", "\u{a0}{month.name.first_bytes(4)}"]
}

fn misspellings(month: Month) -> List<Text> {
  next = Month.all[(Int(month) + 1) % 12]
  [next.label, month.label.first_bytes(2), "{month.label}s", "{Int(month) + 1}", "15.00", " "]
}

test "any paste changes just the levels that it's aimed at, or else is refused whole" {
  set_time_limit(120s)
  tab = open_levels()
  var expected = examples.mill_weir.river, dice = random.new(26)
  for _ in 0..60 {
    top = dice.below(12)
    left = [Column.month, :month, :month, :usual_upstream, :low_downstream][dice.below(5)]
    var aimed = copy expected, text = "", first_wrong: Month? = none
    for month in Month.all[top..min(top + 1 + dice.below(4), 12)] {
      var row = List<Text>()
      reach = Column.all[Int(left)..]
      for column in reach[..1 + dice.below(reach.size)] {
        level = Meters.units(1000 + dice.below(900))
        set_level(edit aimed, month, column, level)
        if column != :month {
          row.push("{level}")
        } else if dice.below(4) > 0 {
          row.push(spellings(month)[dice.below(4)])
        } else {
          row.push(misspellings(month)[dice.below(6)])
          first_wrong = first_wrong else month
        }
      }

      text.add("{row.join("\t")}\r\n")
    }

    tab.click(cell(Month.all[top], left))
    tab.paste(css(":focus"), text)
    if first_wrong is none { expected = aimed }
    expect saved_design(tab).river == expected
    if first_wrong is some(month) {
      expect news(tab) == misplaced_at(month)
    } else {
      expect not news(tab).contains("Month column")
    }
  }
}

test "a paste lies over the Month column wherever the cursor is in its block, and if it's too long" {
  tab = open_levels()
  for (text, month) in [
    ("15", Month.march),
    ("March", Month.april),
    ("Mar\t15\nMay\t15", Month.april),
    ("Mar\t15\n\nMay\t15", Month.april),
    ("15\t13\n".repeat(12), Month.march),
  ] {
    for (corner, column, keys) in [
      (Month.march, Column.month, ["shift+right", "shift+down"]),
      (Month.april, Column.usual_upstream, ["shift+left", "shift+up"]),
    ] {
      tab.click(cell(corner, column))
      for key in keys { tab.press(key) }
      tab.paste(css(":focus"), text)
      expect tab.is_disabled("Undo") and news(tab) == misplaced_at(month)
    }
  }
}

test "a refused paste's message stays until there's newer news, even if that's the same as before" {
  tab = open_levels()
  for keys in [["delete"], ["delete"], ["ctrl+c"], ["1", "enter"], ["2", "enter"]] {
    tab.click(cell(:january, :month))
    tab.paste(css(":focus"), "15\t13")
    tab.press("right")
    expect news(tab) == misplaced_at(:january)
    for key in keys { tab.press(key) }
    expect not news(tab).contains("pasted")
  }
}

test "the Month column has no say in an empty paste, or in one into an open entry" {
  tab = open_levels()
  tab.click(cell(:january, :month))
  tab.paste(css(":focus"), "")
  expect news(tab) == ""

  for key in ["shift+right", "1"] { tab.press(key) }
  tab.paste(css(":focus"), "4.5")
  tab.press("enter")
  expect usual_in(tab, :january) == "14.50 | 12.86"
}
