// The month and the species that the drawings show.
import ../rules/river { Month }
import ./project

var chosen_month: Month? = none
var chosen_species: Size = 0

// The drawings follow the design month until someone picks another.
pub live month = @chosen_month else project.ladder.design_month

// The chosen species may since have been removed.
pub live species_index = if @chosen_species < project.species.size { @chosen_species } else { 0 }
pub live species = project.species.get(@species_index)
pub live climb = project.flows.at(@month)
pub live obstacle = @species.map(fish => project.flows.verdict(fish, @month))?.obstacle

pub fn show_month(wanted: Month) { @chosen_month = wanted }

pub fn show_species(index: Size) { @chosen_species = index }

pub fn reset() { (@chosen_month, @chosen_species) = (none, 0) }
