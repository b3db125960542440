// The table in which levels are entered, and the line of news under it.
import browser
import extra/data_table
import extra/data_table/grid
import widgets/toasts
import ../rules/reading { what_fits }
import ../rules/river { Month }
import ../state/project
import ./level_arrows { arrow_keys }
import ./level_paste { paste_check }
import ./level_table { Line, level_in }

pub view LevelGrid() {
  live lines = Month.all.map(month => Line(project.river, month))
  live table = data_table.table(@lines, line => line.label, level_table.columns, is_paged: false)
  live cursor =
    grid.cursor(@table, can_edit: (_, field) => level_in(field) is not none, on.edit: save(value))
  live pastes = paste_check(@cursor)
  live arrows = arrow_keys(@cursor)

  <grid.Grid
    table={@table}
    cursor={@cursor}
    label="Levels by month"
    class="pin-first"
    style.max-height="48rem"
    on.mount={
      @pastes.listen(element)
      @arrows.listen(element)
    }
    on.keydown={@arrows.press(event)}
    on.focusout={warn_of_leaving(@cursor.editing)}
  >
    view cell(line, field) {
      if level_in(field) is some((water, side)) and line.entered(water, side) is none {
        <i class="follows">
          <span class="sr-only">"Blank, so "</span>
          "{project.river.level(line.month, water, side)}"
        </i>
      } else {
        {@table.cell_text(line, field)}
      }
    }
  </grid.Grid>

  // This stands in for the grid's own line, which doesn't name a refused entry's month. While
  // there's a refusal, the grid's news is older, so it comes last.
  <p class="news" role="status">
    {entry_refusal(@cursor.editing) else @pastes.refusal else saying_what_fits(@cursor.news)}
  </p>
}

// Another tab may have changed a month's other levels, so this takes only the ones that were
// entered.
fn save(edits: [grid.Edit<Line>]) {
  project.change(it => {
    for entry in edits {
      for field in entry.fields {
        (water, side) = level_in(field) else panic("only levels can be edited")
        it.river.set(entry.after.month, water, side, entry.after.entered(water, side))
      }
    }
  })
}

// Why the open entry can't be kept, if that's been tried.
fn entry_refusal(editing: grid.Editing<Line>?) -> Text? {
  entry = try editing
  if entry.problem is none { return none }
  (water, side) = level_in(entry.column.field) else panic("only levels can be edited")
  level_name = if water == :usual { "{side.name}" } else { "{water.name} {side.name}" }
  "{entry.record.label}'s {level_name} level wasn't changed. Enter {what_fits}"
}

// The line of news goes with the screen, so a refused entry that's left behind gets a toast too.
fn warn_of_leaving(editing: grid.Editing<Line>?) {
  if entry_refusal(editing) is some(message) { toasts.show(message, kind: :warning) }
}

// The grid words a bad level by `Reading.misfit`, but has fixed words for a usual one that's pasted
// blank or cleared, and takes no others. Those don't say what would fit, so they're swapped here.
fn saying_what_fits(grid_news: Str) -> Text {
  grid_news.replace("This can't be blank.", "must be {what_fits}")
}
