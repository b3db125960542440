// The screen on which the ladder is designed.
import ../state/project
import ./chart { Chart }
import ./controls { Controls }
import ./plan { Plan }
import ./suggest { SuggestButton }
import ./trial { Trial }

pub view Workbench() {
  <div class="workbench">
    <aside class="panel" aria-label="The ladder">
      <Score/>
      <p class="hint">
        "Shape a ladder of pools around the weir, until every fish can climb it in its season."
      </p>
      <Controls/>
      <SuggestButton/>
    </aside>
    <div class="panels">
      <Trial/><Chart/><Plan/>
    </div>
  </div>
}

view Score() {
  tally = project.tally

  <div class="score">
    if tally.wanted == 0 {
      <p>"No species has a migration month yet."</p>
    } else {
      <p><strong>"{tally.passable} of {tally.wanted}"</strong>" migration months are passable"</p>
      <div class="meter"><i style.width="{tally.passable * 100 / tally.wanted}%"></i></div>
    }
  </div>
}
