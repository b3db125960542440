// The screen on which species are added, and their seasons and limits are entered.
import icons { Icon }
import widgets/menus
import ../rules/library
import ../rules/species { Species }
import ../state/project
import ./species_card { SpeciesCard }

fn add(fish: Species) {
  id = project.new_species_id()
  project.change(it => it.species.push(Species { ..fish, id }))
  Window.focus("species-{project.species.size - 1}")
}

pub view Roster() {
  <div class="panels">
    <section class="panel">
      <header>
        <hgroup>
          <h2>"Species"</h2>
          <p class="hint">
            "The ready-made seasons and limits are only illustrations. Replace them with the figures for your river."
          </p>
        </hgroup>
        <menus.Menu class="primary">
          view label() { <Icon name={icons.plus}/>"Add a species" }
          for fish in library.all key fish.name {
            if project.species.any(it => it.name == fish.name) { continue }
            <menus.MenuItem on.click={add(fish)}>{fish.name}</menus.MenuItem>
          }
          <menus.MenuItem
            on.click={add(Species { ..library.trout, name: "New species", season: [] })}
          >
            "One of your own"
          </menus.MenuItem>
        </menus.Menu>
      </header>
    </section>
    if project.species.is_empty() {
      <p class="empty">"No fish yet. Add the species that the ladder is for."</p>
    }
    <ul class="roster" tabindex="-1">
      for i, fish in project.species { <SpeciesCard index={i} fish={fish}/> }
    </ul>
  </div>
}
