// The screen on which the river's levels are entered.
import fields
import extra/data_table
import extra/data_table/grid
import widgets/toasts
import ../rules/reading { Reading, what_fits }
import ../rules/river { Levels, Month }
import ../rules/units { Meters }
import ../state/project
import ./hydrograph { Hydrograph }

data Line { month: Month, label: Text, upstream: Reading, downstream: Reading, fall: Meters }
Line is fields.Fields

fn line_for(month: Month, levels: Levels) -> Line {
  Levels { upstream, downstream } = levels
  Line {
    month,
    label: month.label,
    upstream: Reading { level: upstream },
    downstream: Reading { level: downstream },
    fall: upstream - downstream,
  }
}

// Another tab may have changed a month's other level, so this takes only the ones that were
// entered.
fn save(edits: [grid.Edit<Line>]) {
  project.change(it => {
    for entry in edits {
      var levels = it.river.at(entry.after.month, :usual)
      if entry.fields.has("upstream") { levels.upstream = entry.after.upstream.level }
      if entry.fields.has("downstream") { levels.downstream = entry.after.downstream.level }
      it.river.set(entry.after.month, levels)
    }
  })
}

fn refusal(entry: grid.Editing<Line>) -> Text? {
  if entry.problem is none { return none }
  "{entry.record.label}'s {entry.column.field} level wasn't changed. Enter {what_fits}"
}

pub view RiverLevels() {
  live reversed = Month.all.filter(month => project.river.at(month, :usual).fall() < 0)

  <div class="levels">
    <section class="panel">
      <h2>"River levels"</h2>
      <p class="hint">
        "Enter each month's usual level on both sides of the barrier, in meters above one datum, such as 12.35. Levels are rounded to the nearest centimeter. Type into a cell, or paste two columns from a spreadsheet."
      </p>
      <LevelGrid/>
    </section>
    <section class="panel">
      <h2>"The fall through the year"</h2>
      <p class="hint">
        "The band between the levels is what a fish has to climb. Drag a point to change it."
      </p>
      <Hydrograph/>
      if not @reversed.is_empty() {
        <p class="alert warning" role="alert">
          "The river is higher downstream in {@reversed.map(month => month.label).join(", ")}, so no fish passes then."
        </p>
      }
    </section>
  </div>
}

view LevelGrid() {
  live lines = Month.all.map(month => line_for(month, project.river.at(month, :usual)))
  live columns = [
    data_table.column("label", "Month", sortable: false, width: 92),
    data_table.column("upstream", "Upstream", sortable: false, width: 80, numeric: true),
    data_table.column("downstream", "Downstream", sortable: false, width: 80, numeric: true),
    data_table.column("fall", "Fall", sortable: false, width: 80),
  ]
  live table = data_table.table(@lines, line => line.label, @columns, is_paged: false)
  live cursor = grid.cursor(
    @table,
    can_edit: (_, field) => field is "upstream" | "downstream",
    on.edit: save(value),
  )
  live refused = @cursor.editing.map(entry => refusal(entry)) else none

  // The message goes with the screen, so an entry that's left behind gets a toast too.
  <grid.Grid
    table={@table}
    cursor={@cursor}
    label="Levels by month"
    style.max-height="48rem"
    on.focusout={if @refused is some(message) { toasts.show(message, kind: :warning) }}
  />

  // The grid's own line doesn't name a typed level's month, or say what would fit a blank cell.
  <p class="news" role="status">
    {@refused else @cursor.news.replace("This can't be blank.", "must be {what_fits}")}
  </p>
}
