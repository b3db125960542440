// The concept sheet: the whole design on one screen, to print or to export.
import browser
import fields
import icons { Icon }
import extra/data_table { Query }
import ../rules/schedule { Listing }
import ../rules/units { in_meters }
import ../rules/wording
import ../state/focus
import ../state/project
import ./chart { Chart }
import ./controls { Warnings }
import ./levels { LevelWarnings }
import ./method { Method }
import ./plan { Plan }
import ./trial { Trial }

// Without this mark, Excel misreads characters such as ³.
const byte_order_mark = "\u{feff}"

fn download_csv() {
  text = schedule.as_csv(project.current, focus.month, focus.water)
  Files.download(File(["{byte_order_mark}{text}"], "{project.current.title()}.csv"))
}

pub view Sheet() {
  <div class="panels sheet">
    <section class="panel">
      <header>
        <hgroup>
          <h2>"A fish pass for {project.current.title()}"</h2>
          <p class="hint">
            "A concept, and not for construction. Steps are numbered from the downstream end."
          </p>
        </hgroup>
        <div class="row screen-only">
          <button on.click={download_csv()}><Icon name={icons.download}/>"Download CSV"</button>
          <button class="primary" on.click={Window.print()}>
            <Icon name={icons.printer}/>"Print"
          </button>
        </div>
      </header>
      <Summary/>
      <Warnings/>
      <LevelWarnings/>
    </section>
    <Trial/>
    <div class="pair">
      <Figures
        listing={schedule.openings(project.ladder, project.flows, focus.month, focus.water)}
      />
      <Figures listing={schedule.pools(project.ladder, project.flows, focus.month, focus.water)}/>
    </div>
    <Chart/>
    <Plan/>
    <Figures listing={schedule.river_levels(project.river, project.flows)}/>
    <Figures listing={schedule.species_limits(project.species)}/>
    <Method/>
  </div>
}

view Summary() {
  built = project.ladder
  fall = project.river.at(built.design_month, :usual).fall()
  flows = project.flows.climbs.map(route => route.liters_per_second).sorted()

  <dl class="summary">
    <div>
      <dt>"Pools"</dt><dd>"{built.pools.size}, with {built.bend_count().with_noun("bend")}"</dd>
    </div>
    <div>
      <dt>{built.opening.plural}</dt>
      <dd>"{focus.climb.openings.size}, each {built.opening_width} m"</dd>
    </div>
    <div><dt>"Unfolded length"</dt><dd>"{built.length()} m"</dd></div>
    <div>
      <dt>"Overall slope in {built.design_month.label}"</dt>
      <dd>
        if fall > 0 {
          "1 in {(F64(built.length()) / in_meters(fall)).to_fixed(1)}"
        } else {
          "Level"
        }
      </dd>
    </div>
    <div><dt>"Flow"</dt><dd>"{flows[0]} to {flows[flows.size - 1]} L/s"</dd></div>
    <div>
      <dt>"Passable months"</dt><dd>"{project.tally.passable} of {project.tally.wanted}"</dd>
    </div>
  </dl>
}

data Line { index: Size }
Line is fields.Fields

// A column's field is its position. One page holds every row, so that all of them are printed.
view Figures(listing: Listing) {
  live lines = List.filled_by(listing.rows.size, index => Line { index })
  live columns = List.filled_by(
    listing.headings.size,
    i => data_table.column(
      "{i}",
      listing.headings[i],
      width: if i == 0 { 124 } else { 66 },
      numeric: i > 0,
      has_data: false,
    ),
  )
  live table = data_table.table(@lines, line => "{line.index}", @columns, Query {
    page_size: max(@lines.size, 1),
  })

  <section class="panel figures">
    <h2>{listing.title}</h2>
    <data_table.Table
      table={@table}
      label={listing.title}
      cards={false}
      empty="There are none yet."
    >
      view cell(line, field) {
        if listing.rows.get(line.index) is some(row) and field.to_int() is some(column) {
          {row[column]}
        }
      }
    </data_table.Table>
  </section>
}
