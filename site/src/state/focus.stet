// The month, the water and the species that the drawings show.
import ../rules/passage { first_obstacle }
import ../rules/river { Month, Water }
import ../rules/species { SpeciesId }
import ./project

var chosen_month: Month? = none
var chosen_species: SpeciesId? = none
pub var water = Water.usual

// The drawings follow the design month until someone picks another.
pub live month = @chosen_month else project.ladder.design_month

// The first species is followed until someone picks another, and while that one is removed.
pub live species_index = project.species.find_where(fish => @chosen_species == fish.id) else 0
pub live species = project.species.get(@species_index)
pub live climb = project.flows.at(@month, @water)
pub live obstacle = @species.map(fish => first_obstacle(@climb, fish.limits)) else none

pub fn show_month(wanted: Month) { @chosen_month = wanted }

pub fn show_water(wanted: Water) { @water = wanted }

pub fn show_species(id: SpeciesId) { @chosen_species = id }

pub fn reset() {
  (@chosen_month, @water, @chosen_species) = (none, :usual, none)
}
