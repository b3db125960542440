// The button that has the page look for a ladder.
import icons { Icon }
import widgets/toasts
import ../rules/design { Design }
import ../rules/search
import ../state/project

// The page goes on answering between tries, and a change made meanwhile is never overwritten.
fn is_still_current(brief: Design) -> Bool {
  await sleep(1ms)
  project.current == brief
}

action look_for_ladder() {
  skip if running

  brief = copy project.current
  found = await search.suggestion(brief, () => is_still_current(brief))
  best = found else return toasts.show("The design changed, so the search stopped.")

  if best == brief.ladder {
    return toasts.show("No better ladder was found than this one.")
  }

  project.change(it => it.ladder = copy best)
  toasts.show(
    "With {best.pools.size.with_noun("pool")}, {project.tally.passable} of {project.tally.wanted} months are passable. Undo brings your ladder back.",
    kind: :success,
  )
}

pub view SuggestButton() {
  <button
    class="primary"
    aria-busy={look_for_ladder.running}
    disabled={project.tally.wanted == 0}
    on.click={look_for_ladder()}
  >
    <Icon name={icons.wand_sparkles}/>"Suggest a ladder"
  </button>
}
