// The design that's open, which is saved in the browser.
import storage
import ../rules/design { Design }
import ../rules/examples
import ../rules/year { Year }

live store = storage.slot("design", examples.mill_weir)

pub live current = @store.value
pub live ladder = @current.ladder
pub live river = @current.river
pub live species = @current.species
pub live flows = Year(@ladder, @river)
pub live tally = @flows.tally(@species)

pub fn change(make_change: pure fn(edit Design)) { @store.change(make_change) }
