// How the tests find, read and fill the cells of the table of levels.
import test_tabs { BrowserTab, css, role }
import ../helpers { open_design }
import ../rules/design { Design }
import ../rules/examples
import ../rules/river { Level, Month, River }

// The table's columns, from left to right.
pub type Column =
  | month
  | usual_upstream
  | usual_downstream
  | low_upstream
  | low_downstream
  | high_upstream
  | high_downstream
  | fall

// A selector for one cell. The headings are the table's first row.
fn selector(month: Month, column: Column) -> Text {
  "tr[aria-rowindex=\"{Int(month) + 2}\"] td:nth-child({Int(column) + 1})"
}

pub fn cell(month: Month, column: Column) -> Text { css(selector(month, column)) }

pub fn has_cursor(tab: BrowserTab, month: Month, column: Column) -> Bool {
  tab.count(css("{selector(month, column)}.is-current")) == 1
}

// Opens the levels screen, with the cursor on January's usual upstream level.
pub fn open_levels(saved: Design = examples.mill_weir) -> BrowserTab {
  tab = open_design(saved: saved)
  tab.click(role(:tab, "River levels"))
  tab.click(cell(:january, :usual_upstream))
  tab
}

pub fn cells_in(tab: BrowserTab, month: Month, columns: [Column]) -> Text {
  tab.texts(css(columns.map(column => selector(month, column)).join(", "))).join(" | ")
}

pub fn levels_in(tab: BrowserTab, month: Month) -> Text { cells_in(tab, month, Column.all[1..7]) }

pub fn usual_in(tab: BrowserTab, month: Month) -> Text { cells_in(tab, month, Column.all[1..3]) }

// A month's name, its usual levels and their fall.
pub fn fall_in(tab: BrowserTab, month: Month) -> Text {
  cells_in(tab, month, [:month, :usual_upstream, :usual_downstream, :fall])
}

// The line under the table.
pub fn news(tab: BrowserTab) -> Text { tab.texts(css(".news")).join("") }

// Opens the cell that has the cursor, replaces its text, and presses Enter.
pub fn type_level(tab: BrowserTab, text: Str) {
  tab.press("f2")
  tab.type(css("td input"), text)
  tab.press("enter")
}

// What an entry should do to the river. This writes each level by hand, so that a slip in the
// page's way of setting one can't change it too.
pub fn set_level(edit site: River, month: Month, column: Column, level: Level) {
  row = Int(month)
  match column {
    :usual_upstream => site.usual[row].upstream = level
    :usual_downstream => site.usual[row].downstream = level
    :low_upstream => site.low[row].upstream = level
    :low_downstream => site.low[row].downstream = level
    :high_upstream => site.high[row].upstream = level
    :high_downstream => site.high[row].downstream = level
    :month | :fall => {}
  }
}
