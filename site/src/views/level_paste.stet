// Refuses a paste that lies over a month that it doesn't name. Left to itself, the grid would skip
// the Month column and keep the rest, which would put levels in the wrong columns or months.
import browser
import extra/data_table/cells { Block }
import extra/data_table/clipboard_text
import extra/data_table/grid
import ../rules/month_names { first_misnamed }
import ./level_table { Line }

// Says why `text` can't be pasted at `block`, if that's so.
fn refusal_of(text: Str, block: Block) -> Text? {
  if block.left > 0 or text.is_empty() { return none }
  rows = clipboard_text.read(text)
  labels: List<Text> = match rows {
    // A single value fills the block.
    [[only]] => List.filled(block.bottom - block.top + 1, only)
    else => rows.map(row => row.first() else "")
  }

  month = try first_misnamed(labels, block.top)
  "Nothing was pasted, since what falls on {month.label} in the Month column doesn't name that month. Paste levels under their own headings, in the table's order of months."
}

pub helper paste_check(cursor: grid.cursor<Line>) {
  // Why the last paste was refused. This goes at the next paste, when an entry is opened, changed
  // or closed, when the grid has other news, and on Delete or Backspace.
  pub var refusal: Text? = none

  // These listen ahead of the grid, which would otherwise have pasted already, or kept the key.
  pub fn listen(box: HTMLElement) {
    box.on_paste(event => check(event), capture: true)
    box.on_keydown(event => give_way_to_clearing(event.key), capture: true)
  }

  fn check(event: ClipboardEvent) {
    text = event.clipboard_data?.get_data("text/plain") else return
    @refusal = refusal_of(text, cursor.block else return)
    if @refusal is none { return }
    event.prevent_default()
    event.stop_propagation()
  }

  task give_way_to_news {
    restart on cursor.news, cursor.editing

    @refusal = none
  }

  // Clearing cells may bring the same news as before, which the task above wouldn't notice.
  fn give_way_to_clearing(key: Str) {
    if key is "Delete" | "Backspace" { @refusal = none }
  }
}
