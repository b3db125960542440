// The design that's open, which is saved in the browser, and its history for Undo.
import clock
import storage
import extra/undo { History }
import ../rules/design { Design, read_kept }
import ../rules/examples
import ../rules/species { SpeciesId }
import ../rules/year { Year }

// Undo would erase another tab's work, so that tab's changes end the history.
live store = storage.slot(
  "design",
  examples.mill_weir.numbered_from(1),
  from_text: read_kept,
  on.outside_change: forget_history(),
)

var history = History<Design>.new()

// While a drag or a burst of typing is under way, this is the step that it has in the history.
var adjusted_from: Design? = none

pub live current = @store.value
pub live before_adjusting = @adjusted_from else @current
pub live ladder = @current.ladder
pub live river = @current.river
pub live species = @current.species
pub live flows = Year(@ladder, @river)
pub live tally = @flows.tally(@species)
pub live can_undo = @history.can_undo()
pub live can_redo = @history.can_redo()
pub live is_unreadable = @store.is_unreadable

// An id is random, since a counter in the design would go back with Undo and give one out again.
pub fn new_species_id() -> SpeciesId { 1 + clock.random_id(1 << 52) }

// Makes a change that's one step for Undo.
pub fn change(make_change: pure fn(edit Design)) {
  finish_adjusting()
  adjust(make_change)
  finish_adjusting()
}

// Makes a change that shares its step with the others before the next `finish_adjusting`.
pub fn adjust(make_change: pure fn(edit Design)) {
  before = copy @store.value
  @store.change(make_change)
  if @adjusted_from is not none or @store.value == before { return }
  @history.record(before)
  @adjusted_from = before
}

pub fn finish_adjusting() { @adjusted_from = none }

pub fn undo_change() {
  var restored = copy @current
  if @history.undo(edit restored) { @store.set(restored) }
  finish_adjusting()
}

pub fn redo_change() {
  var restored = copy @current
  if @history.redo(edit restored) { @store.set(restored) }
  finish_adjusting()
}

fn forget_history() {
  @history.clear()
  finish_adjusting()
}
