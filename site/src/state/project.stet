// The design that's open, which is saved in the browser, and its history for Undo.
import clock
import storage
import extra/undo { History }
import ../rules/design { Design, read_kept }
import ../rules/examples
import ../rules/ladder { Dimension }
import ../rules/species { SpeciesId }
import ../rules/year { Year }

// Undo would erase another tab's work, so that tab's changes end the history.
live store = storage.slot(
  "design",
  examples.mill_weir.numbered_from(1),
  from_text: read_kept,
  on.outside_change: forget_history(),
)

var history = History<Design>.new()

// What a slider sets.
pub type Setting = pool_count | bend_count | size(Dimension)

// The controls that change the design bit by bit, in a drag or a burst of typing.
pub type Control = site_name | graph | slider(Setting)

// A step that's under way. It joins the history when it ends, if it has changed anything by then.
data Adjustment { control: Control, from: Design }

var adjustment: Adjustment? = none

pub live current = @store.value
pub live ladder = @current.ladder
pub live river = @current.river
pub live species = @current.species
pub live flows = Year(@ladder, @river)
pub live tally = @flows.tally(@species)
live has_adjusted = @adjustment is some(open) and open.from != @current
pub live can_undo = @has_adjusted or @history.can_undo()
pub live can_redo = not @has_adjusted and @history.can_redo()
pub live is_unreadable = @store.is_unreadable

// An id is random, since a counter in the design would go back with Undo and give one out again.
pub fn new_species_id() -> SpeciesId { 1 + clock.random_id(1 << 52) }

// Another tab may have made a change that this one hasn't heard of, and no step may include that.
fn newest() -> Design {
  @store.read_again()
  @current
}

// Makes a change that's one step for Undo.
pub fn change(make_change: pure fn(edit Design)) {
  before = newest()
  end_step(before)
  @store.change(make_change)
  if @current != before { @history.record(before) }
}

// Makes a change that shares its step with the control's next ones, until its `finish_adjusting` or
// any other change. The focus can't say when that is, since it moves late, or for a finger never.
pub fn adjust(control: Control, make_change: pure fn(edit Design)) {
  before = newest()
  @store.change(make_change)
  if @adjustment?.control == control or @current == before { return }
  end_step(before)
  @adjustment = Adjustment { control, from: before }
}

pub fn before_adjusting(control: Control) -> Design {
  if @adjustment is some(open) and open.control == control { open.from } else { @current }
}

pub fn finish_adjusting(control: Control) {
  if @adjustment?.control == control { end_step(@current) }
}

fn end_step(reached: Design) {
  if @adjustment.take() is some(ended) and ended.from != reached { @history.record(ended.from) }
}

pub fn undo_change() {
  var restored = newest()
  end_step(restored)
  if @history.undo(edit restored) { @store.set(restored) }
}

pub fn redo_change() {
  var restored = newest()
  end_step(restored)
  if @history.redo(edit restored) { @store.set(restored) }
}

fn forget_history() {
  @history.clear()
  @adjustment = none
}
