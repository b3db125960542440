// The screen on which the river's levels are entered.
import fields
import extra/data_table
import extra/data_table/grid
import widgets/toasts
import ../rules/river { Level, Levels, Month }
import ../rules/units { Meters }
import ../state/project
import ./hydrograph { Hydrograph }

data Line { month: Month, label: Text, upstream: Level, downstream: Level, fall: Meters }
Line is fields.Fields

fn line_for(month: Month, levels: Levels) -> Line {
  Levels { upstream, downstream } = levels
  Line { month, label: month.label, upstream, downstream, fall: upstream - downstream }
}

fn save(lines: [Line]) {
  project.change(it => {
    for line in lines {
      it.river.set(line.month, Levels { upstream: line.upstream, downstream: line.downstream })
    }
  })
}

// The grid's own message goes with the screen, so an entry that's left behind gets a toast too.
fn warn_if_refused(entry: grid.Editing<Line>) {
  if entry.problem is none { return }
  toasts.show(
    "{entry.record.label}'s {entry.column.field} level wasn't changed. Enter -500 to 9000, with a point and up to two decimals.",
    kind: :warning,
  )
}

pub view RiverLevels() {
  live reversed = Month.all.filter(month => project.river.at(month).fall() < 0)

  <div class="levels">
    <section class="panel">
      <h2>"River levels"</h2>
      <p class="hint">
        "Enter each month's usual level on both sides of the barrier, in meters above one datum, such as 12.35. Type into a cell, or paste two columns from a spreadsheet."
      </p>
      <LevelGrid/>
    </section>
    <section class="panel">
      <h2>"The fall through the year"</h2>
      <p class="hint">
        "The band between the levels is what a fish has to climb. Drag a point to change it."
      </p>
      <Hydrograph/>
      if not @reversed.is_empty() {
        <p class="alert warning" role="alert">
          "The river is higher downstream in {@reversed.map(month => month.label).join(", ")}, so no fish passes then."
        </p>
      }
    </section>
  </div>
}

view LevelGrid() {
  live lines = Month.all.map(month => line_for(month, project.river.at(month)))
  live columns = [
    data_table.column("label", "Month", sortable: false, width: 92),
    data_table.column("upstream", "Upstream", sortable: false, width: 80),
    data_table.column("downstream", "Downstream", sortable: false, width: 80),
    data_table.column("fall", "Fall", sortable: false, width: 80),
  ]
  live table = data_table.table(@lines, line => line.label, @columns, is_paged: false)
  live cursor = grid.cursor(
    @table,
    can_edit: (_, field) => field is "upstream" | "downstream",
    on.edit: save(value.map(it => it.after)),
  )

  <grid.Grid
    table={@table}
    cursor={@cursor}
    label="Levels by month"
    style.max-height="48rem"
    on.focusout={if @cursor.editing is some(entry) { warn_if_refused(entry) }}
  />
}
