// The screen on which the river's levels are entered.
import browser
import extra/data_table
import extra/data_table/cells { Block, Cell }
import extra/data_table/clipboard_text
import extra/data_table/grid
import widgets/toasts
import ../rules/month_names { first_misnamed }
import ../rules/reading { what_fits }
import ../rules/river { Month }
import ../rules/wording
import ../state/project
import ./hydrograph { Hydrograph }
import ./level_table { Line, level_in }

// Another tab may have changed a month's other levels, so this takes only the ones that were
// entered.
fn save(edits: [grid.Edit<Line>]) {
  project.change(it => {
    for entry in edits {
      for field in entry.fields {
        (water, side) = level_in(field) else panic("only levels can be edited")
        it.river.set(entry.after.month, water, side, entry.after.entered(water, side))
      }
    }
  })
}

fn refusal(entry: grid.Editing<Line>) -> Text? {
  if entry.problem is none { return none }
  (water, side) = level_in(entry.column.field) else panic("only levels can be edited")
  level_name = if water == :usual { "{side.name}" } else { "{water.name} {side.name}" }
  "{entry.record.label}'s {level_name} level wasn't changed. Enter {what_fits}"
}

// Says why `text` can't be pasted at `block`, if it would lie over a month that it doesn't name.
fn paste_refusal(text: Str, block: Block) -> Text? {
  if block.left > 0 or text.is_empty() { return none }
  rows = clipboard_text.read(text)
  labels: List<Text> = match rows {
    // A single value fills the block.
    [[only]] => List.filled(block.bottom - block.top + 1, only)
    else => rows.map(row => row.first() else "")
  }

  month = try first_misnamed(labels, block.top)
  "Nothing was pasted, since what falls on {month.label} in the Month column doesn't name that month. Paste levels under their own headings, in the table's order of months."
}

pub view RiverLevels() {
  <div class="levels">
    <section class="panel">
      <h2>"River levels"</h2>
      <p class="hint">
        "Enter each month's usual level on both sides of the barrier, in meters above one datum, such as 12.35. Levels are rounded to the nearest centimeter. Type into a cell, or paste up to six columns from a spreadsheet."
      </p>
      <p class="hint">
        "Low and high levels are optional. One that's blank, or that you clear, follows the usual level on its side, and is shown in gray italics."
      </p>
      <LevelGrid/>
    </section>
    <section class="panel graph">
      <h2>"The fall through the year"</h2>
      <p class="hint">
        "The band between the usual levels is what a fish has to climb. Each side is shaded from its low water to its high water. Drag a point to change a usual level."
      </p>
      <Hydrograph/>
      if wording.backflow_warning(project.river) is some(warning) {
        <p class="alert warning" role="alert">{warning}</p>
      }
      <LevelWarnings/>
    </section>
  </div>
}

// They share one box, since a paste in the wrong columns can bring two for every month.
pub view LevelWarnings() {
  warnings = wording.level_warnings(project.river)

  if not warnings.is_empty() {
    <div class="alert warning" role="alert">
      <ul class="level-warnings">
        for warning in warnings { <li>{warning}</li> }
      </ul>
    </div>
  }
}

view LevelGrid() {
  live lines = Month.all.map(month => Line(project.river, month))
  live columns = level_table.columns()
  live table = data_table.table(@lines, line => line.label, @columns, is_paged: false)
  live cursor =
    grid.cursor(@table, can_edit: (_, field) => level_in(field) is not none, on.edit: save(value))
  live refused = @cursor.editing.map(entry => refusal(entry)) else none
  var refused_paste: Text? = none
  var was_opened_by_typing = false

  // The grid would skip the Month column, and keep the rest.
  fn check_paste(event: ClipboardEvent) {
    text = event.clipboard_data?.get_data("text/plain") else return
    @refused_paste = paste_refusal(text, @cursor.block else return)
    if @refused_paste is none { return }
    event.prevent_default()
    event.stop_propagation()
  }

  fn note_key(key: Str) {
    if @cursor.editing is none { @was_opened_by_typing = key is not "Enter" | "F2" }

    // Clearing cells may bring the same news as before, which the task below wouldn't notice.
    if key is "Delete" | "Backspace" { @refused_paste = none }
  }

  fn note_press() {
    if @cursor.editing is none { @was_opened_by_typing = false }
  }

  // The grid leaves the arrows to the entry's field, where the next level would join this one.
  fn leave_by_arrow(event: KeyEvent) {
    move = cells.move_for(event.key, is_jump: false, is_right_to_left: false) else return
    is_way_out = move is :up | :down or (move is :back | :forward and @was_opened_by_typing)
    if @cursor.editing is none or not is_way_out { return }
    event.prevent_default()
    cell = @cursor.cell else return
    last = Cell { line: @lines.size - 1, column: @columns.size - 1 }
    if not @cursor.keep() { return }
    Window.focus(@cursor.id)
    @cursor.go_to(cell.after(move, last, page: 1))
  }

  // A handler in the markup would come after the grid's, which keeps the keys that it uses.
  fn listen_first(box: HTMLElement) {
    box.on_paste(event => check_paste(event), capture: true)
    box.on_keydown(event => note_key(event.key), capture: true)
    box.on_pointerdown(_ => note_press(), capture: true)
  }

  task give_way_to_news {
    restart on @cursor.news, @cursor.editing

    @refused_paste = none
  }

  // The message goes with the screen, so an entry that's left behind gets a toast too.
  <grid.Grid
    table={@table}
    cursor={@cursor}
    label="Levels by month"
    class="pin-first"
    style.max-height="48rem"
    on.mount={listen_first(element)}
    on.keydown={leave_by_arrow(event)}
    on.focusout={if @refused is some(message) { toasts.show(message, kind: :warning) }}
  >
    view cell(line, field) {
      entered = @table.cell_text(line, field)
      if entered.is_empty() and level_in(field) is some((water, side)) {
        <i class="follows">
          <span class="sr-only">"Blank, so "</span>
          "{project.river.level(line.month, water, side)}"
        </i>
      } else {
        {entered}
      }
    }
  </grid.Grid>

  // The grid's own line doesn't name a typed level's month, or say what would fit a blank cell.
  <p class="news" role="status">
    {
      @refused
        else @refused_paste
        else @cursor.news.replace("This can't be blank.", "must be {what_fits}")
    }
  </p>
}
