// The screen on which the river's levels are entered.
import ../rules/wording
import ../state/project
import ./hydrograph { Hydrograph }
import ./level_grid { LevelGrid }

pub view RiverLevels() {
  <div class="levels">
    <section class="panel">
      <h2>"River levels"</h2>
      <p class="hint">
        "Enter each month's usual level on both sides of the barrier, in meters above one datum, such as 12.35. Levels are rounded to the nearest centimeter. Type into a cell, or paste up to six columns from a spreadsheet."
      </p>
      <p class="hint">
        "Low and high levels are optional. One that's blank, or that you clear, follows the usual level on its side, and is shown in gray italics."
      </p>
      <LevelGrid/>
    </section>
    <section class="panel graph">
      <h2>"The fall through the year"</h2>
      <p class="hint">
        "The band between the usual levels is what a fish has to climb. Each side is shaded from its low water to its high water. Drag a point to change a usual level."
      </p>
      <Hydrograph/>
      if wording.backflow_warning(project.river) is some(warning) {
        <p class="alert warning" role="alert">{warning}</p>
      }
      <LevelWarnings/>
    </section>
  </div>
}

// They share one box, since a paste in the wrong columns can bring two for every month.
pub view LevelWarnings() {
  warnings = wording.level_warnings(project.river)

  if not warnings.is_empty() {
    <div class="alert warning" role="alert">
      <ul class="level-warnings">
        for warning in warnings { <li>{warning}</li> }
      </ul>
    </div>
  }
}
