// The button that has the page look for a ladder.
import icons { Icon }
import widgets/toasts
import ../rules/search
import ../state/project

action look_for_ladder() {
  skip if running

  brief = copy project.current
  aims = search.within_reach(brief)
  var best = brief.ladder
  for start in search.starting_points(aims) {
    // The page goes on answering between tries, and a change made meanwhile is never overwritten.
    await sleep(1ms)
    if project.current != brief {
      return toasts.show("The design changed, so the search stopped.")
    }

    best = search.better_of(brief, best, search.trimmed(aims, start))
  }

  if best == brief.ladder {
    return toasts.show("No better ladder was found than this one.")
  }

  project.change(it => it.ladder = copy best)
  toasts.show(
    "With {best.pools.size.with_noun("pool")}, {project.tally.passable} of {project.tally.wanted} months are passable. Undo brings your ladder back.",
    kind: :success,
  )
}

pub view SuggestButton() {
  <button
    class="primary"
    aria-busy={look_for_ladder.running}
    disabled={project.tally.wanted == 0}
    on.click={look_for_ladder()}
  >
    <Icon name={icons.wand_sparkles}/>"Suggest a ladder"
  </button>
}
