// One species' try at the ladder in one month: the pickers, the section and the verdict.
import icons { Icon }
import ../rules/river { Month }
import ../rules/wording
import ../state/focus
import ../state/project
import ./fish_art { Portrait }
import ./section { Section }

pub view Trial() {
  <section class="panel">
    <header>
      <hgroup>
        <h2>"The climb in {focus.month.label}"</h2>
        <p class="hint totals">{wording.totals(focus.climb)}</p>
      </hgroup>
      <MonthPicker/>
    </header>
    <SpeciesPicker/>
    <Section/>
    <Verdict/>
  </section>
}

view MonthPicker() {
  <div class="months screen-only" role="group" aria-label="Month">
    for month in Month.all {
      <button
        class="plain"
        class.in-season={focus.species is some(fish) and fish.season.has(month)}
        aria-label={month.label}
        aria-pressed={focus.month == month}
        on.click={focus.show_month(month)}
      >
        {month.short}
      </button>
    }
  </div>
}

view SpeciesPicker() {
  <div class="shoal screen-only" role="group" aria-label="Species to follow">
    for i, fish in project.species {
      <button
        class="small"
        aria-label="Follow {fish.name}"
        aria-pressed={focus.species_index == i}
        on.click={focus.show_species(fish.id)}
      >
        <Portrait shape={fish.shape} index={i}/>
        {fish.name}
      </button>
    }
  </div>
}

view Verdict() {
  fish = focus.species else return

  <div class="outcome" class.stopped={focus.obstacle is not none} role="status">
    <Icon name={if focus.obstacle is none { icons.circle_check } else { icons.octagon_x }}/>
    <p>
      if focus.obstacle is some(found) {
        <strong>
          "{fish.name} is stopped at {wording.place_name(found.place, project.ladder)}."
        </strong>
        " {wording.reason(found.fault)}"
        " {wording.remedy(found.fault, project.ladder.opening, focus.month == project.ladder.design_month)}"
      } else {
        <strong>"{fish.name} passes."</strong>
        " Every pool and opening is within its limits."
      }
      if not fish.season.has(focus.month) { " It doesn't migrate in {focus.month.label}." }
    </p>
  </div>
}
