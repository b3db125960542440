// One species' try at the ladder in one month, at one water: the pickers, the section and the
// verdict.
import icons { Icon }
import ../rules/passage { Fault }
import ../rules/river { Month, Water }
import ../rules/wording { at_water, place_name }
import ../state/focus
import ../state/project
import ./fish_art { Portrait }
import ./section { Section }

pub view Trial() {
  <section class="panel">
    <header>
      <hgroup>
        <h2>"The climb in {focus.month.label}{at_water(focus.water)}"</h2>
        <p class="hint totals">{wording.totals(focus.climb)}</p>
      </hgroup>
      <div class="pickers screen-only"><MonthPicker/><WaterPicker/></div>
    </header>
    <SpeciesPicker/>
    <Section/>
    <Verdict/>
  </section>
}

view MonthPicker() {
  <div class="picker months" role="group" aria-label="Month">
    for month in Month.all {
      <button
        class="plain"
        class.in-season={focus.species is some(fish) and fish.season.has(month)}
        aria-label={month.label}
        aria-pressed={focus.month == month}
        on.click={focus.show_month(month)}
      >
        {month.short}
      </button>
    }
  </div>
}

view WaterPicker() {
  <div class="picker waters" role="group" aria-label="Water">
    for water in [Water.low, Water.usual, Water.high] {
      <button
        class="plain"
        aria-label="{water.label} water"
        aria-pressed={focus.water == water}
        on.click={focus.show_water(water)}
      >
        {water.label}
      </button>
    }
  </div>
}

view SpeciesPicker() {
  <div class="shoal screen-only" role="group" aria-label="Species to follow">
    for i, fish in project.species {
      <button
        class="small"
        aria-label="Follow {fish.name}"
        aria-pressed={focus.species_index == i}
        on.click={focus.show_species(fish.id)}
      >
        <Portrait shape={fish.shape} index={i}/>
        {fish.name}
      </button>
    }
  </div>
}

fn advice(fault: Fault) -> Text {
  remedy = wording.remedy(fault, project.ladder.opening, focus.month == project.ladder.design_month)
  "{wording.reason(fault)} {remedy}"
}

view Verdict() {
  fish = focus.species else return
  verdict = project.flows.verdict(fish, focus.month)

  <div class="outcome" class.stopped={verdict.obstacle is not none} role="status">
    <Icon name={if verdict.obstacle is none { icons.circle_check } else { icons.octagon_x }}/>
    <p>
      if focus.obstacle is some(found) {
        <strong>
          "{fish.name} is stopped at {place_name(found.place, project.ladder)}{at_water(focus.water)}."
        </strong>
        " {advice(found.fault)}"
      } else if verdict.obstacle is some(found) {
        <strong>
          "{fish.name} passes at {focus.water.name} water, but is stopped at {place_name(found.place, project.ladder)} at {verdict.water.name} water."
        </strong>
        " {advice(found.fault)}"
      } else {
        <strong>"{fish.name} passes{at_water(focus.water)}."</strong>
        " Every pool and opening is within its limits."
      }
      if not fish.season.has(focus.month) { " It doesn't migrate in {focus.month.label}." }
    </p>
  </div>
}
