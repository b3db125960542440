// One species' entries. Each is saved as it's made, and one that doesn't fit is put back.
import icons { Icon }
import widgets/toasts
import ../rules/limit_text { Limit }
import ../rules/river { Month }
import ../rules/species { Name, Shape, Species, SpeciesId }
import ../state/project
import ./fish_art { Portrait }

fn change(id: SpeciesId, make_change: pure fn(edit Species)) {
  project.change(it => it.change_species(id, make_change))
}

fn rename(id: SpeciesId, text: Str) {
  name = Name.of(text.trim()) else return toasts.show("A species needs a name.", kind: :warning)
  change(id, it => it.name = copy name)
}

fn enter(fish: Species, limit: Limit, text: Str) {
  if limit.entered(fish.limits, text) is some(limits) {
    change(fish.id, it => it.limits = limits)
  } else {
    toasts.show("{limit.label} wasn't changed. Enter {limit.accepts}.", kind: :warning)
  }
}

// The next card takes this one's place, so the second click of a double click mustn't count.
fn remove(id: SpeciesId, click_count: Int) {
  if click_count > 1 { return }
  project.change(it => it.species.retain(fish => fish.id != id))
}

pub view SpeciesCard(index: Size, fish: Species) {
  <li class="panel">
    <div class="title">
      <Portrait shape={fish.shape} index={index} width={72}/>
      <input
        id="species-{index}"
        aria-label="Name"
        value="{fish.name}"
        on.change={rename(fish.id, value)}
      />
      <button
        class="ghost icon"
        aria-label="Remove {fish.name}"
        data-tip="Remove"
        on.click={remove(fish.id, event.click_count)}
      >
        <Icon name={icons.trash_2}/>
      </button>
    </div>
    <fieldset>
      <legend>"Migration months"</legend>
      <div class="season">
        for month in Month.all {
          <button
            class="plain"
            aria-label="{fish.name} migrates in {month.label}"
            aria-pressed={fish.season.has(month)}
            on.click={change(fish.id, it => it.toggle_month(month))}
          >
            {month.short}
          </button>
        }
      </div>
    </fieldset>
    <div class="limits">
      for limit in Limit.all { <LimitField fish={fish} limit={limit}/> }
    </div>
    <label>
      <input
        type="checkbox"
        checked={fish.limits.keeps_to_bed}
        on.change={change(fish.id, it => it.limits.keeps_to_bed = checked)}
      />
      "Keeps to the bed, so can't use a notch"
    </label>
    <label class="shape">
      "Drawn as"
      <select value={fish.shape} on.change={change(fish.id, it => it.shape = value)}>
        for shape in Shape.all { <option value={shape.name}>{shape.label}</option> }
      </select>
    </label>
  </li>
}

view LimitField(fish: Species, limit: Limit) {
  <label>
    "{limit.label} "
    <span class="input">
      <input
        inputmode="decimal"
        value={limit.text_in(fish.limits)}
        on.change={enter(fish, limit, value)}
      />
      <span>{limit.unit}</span>
    </span>
  </label>
}
