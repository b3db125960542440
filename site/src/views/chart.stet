// The month-by-month chart of who can pass.
import fields
import icons { Icon }
import extra/data_table
import ../rules/river { Month }
import ../rules/species { Species }
import ../rules/wording
import ../rules/year { Verdict }
import ../state/focus
import ../state/project

data Line { index: Size, name: Text, score: Text }
Line is fields.Fields

pub view Chart() {
  live lines = List.filled_by(project.species.size, index => {
    tally = project.flows.tally(project.species[index..index + 1])
    Line { index, name: project.species[index].name, score: "{tally.passable} of {tally.wanted}" }
  })

  live columns = [data_table.column("name", "Species", sortable: false, width: 130)]
    + Month.all.map(
      month => data_table.column(
        month.name,
        month.short,
        width: 58,
        cell_class: "month",
        has_data: false,
      )
    )
    + [data_table.column("score", "Season", sortable: false, width: 58, numeric: true)]
  live table = data_table.table(@lines, line => "{line.index}", @columns, is_paged: false)

  <section class="panel chart">
    <header>
      <h2>"Who can pass"</h2>
      <ul class="legend">
        <li><i class="verdict passes in-season"></i>"Passes"</li>
        <li><i class="verdict in-season"></i>"First obstacle"</li>
        <li><i class="verdict in-season extreme"></i>"Stopped only at low or high water"</li>
        <li><i class="verdict"></i>"Not migrating"</li>
      </ul>
    </header>
    <data_table.Table
      table={@table}
      label="Who can pass"
      cards={false}
      class="pin-first"
      empty="Add a species to see who can pass."
    >
      view cell(line, field) {
        if Month.from_name(field) is some(month) and project.species.get(line.index) is some(fish) {
          <Cell fish={fish} verdict={project.flows.verdict(fish, month)}/>
        } else {
          {@table.cell_text(line, field)}
        }
      }
    </data_table.Table>
  </section>
}

view Cell(fish: Species, verdict: Verdict) {
  <button
    class="plain verdict"
    class.passes={verdict.obstacle is none}
    class.in-season={verdict.is_in_season}
    class.extreme={verdict.water != :usual}
    aria-label="{fish.name}, {verdict.month.label}: {wording.outcome(verdict, project.ladder)}"
    aria-current={focus.species?.id == fish.id and focus.month == verdict.month}
    on.click={
      focus.show_species(fish.id)
      focus.show_month(verdict.month)
      focus.show_water(verdict.water)
    }
  >
    match verdict.obstacle {
      none => <Icon name={icons.check}/>
      some(found) if verdict.is_in_season => {
        <b>{wording.place_name(found.place, project.ladder)}</b>
        " "
        <span>{wording.keyword(found.fault)}</span>
      }
      else => <Icon name={icons.x}/>
    }
    if verdict.water != :usual {
      " "
      <small>"{verdict.water.name} water"</small>
    }
  </button>
}
