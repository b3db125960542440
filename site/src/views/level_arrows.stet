// Has an arrow keep an entry and move one cell, as in a spreadsheet. Left to itself, the grid would
// give the arrows to the entry's field, where the next level that's typed would join this one.
import browser
import extra/data_table/cells { Cell }
import extra/data_table/grid
import ./level_table { Line }

pub helper arrow_keys(cursor: grid.cursor<Line>) {
  // If Enter, F2 or a double click opened the entry instead, Left and Right move within its text.
  var was_opened_by_typing = false

  // The grid doesn't say how it opened an entry, so these listen ahead of it, while none is open.
  pub fn listen(box: HTMLElement) {
    box.on_keydown(event => note_opening(event.key is not "Enter" | "F2"), capture: true)
    box.on_pointerdown(_ => note_opening(false), capture: true)
  }

  fn note_opening(is_typing: Bool) {
    if cursor.editing is none { @was_opened_by_typing = is_typing }
  }

  pub fn press(event: KeyEvent) {
    move = cells.move_for(event.key, is_jump: false, is_right_to_left: false) else return
    is_way_out = move is :up | :down or (move is :back | :forward and @was_opened_by_typing)
    if cursor.editing is none or not is_way_out { return }
    event.prevent_default()
    from = cursor.cell else return
    last = Cell { line: cursor.lines.size - 1, column: level_table.columns.size - 1 }
    if not cursor.keep() { return }
    Window.focus(cursor.id)
    cursor.go_to(from.after(move, last, page: 1))
  }
}
