// Everything that the designer enters. All else on the page is worked out from this.
import json { Json }
import unicode
import ./ladder { Ladder }
import ./river { River }
import ./species { Species }

pub data Design { site: Text, river: River, species: List<Species>, ladder: Ladder }
pub Design is Json

// Whether a species has this name already, other than the one at the position `except`.
pub fn Design.has_species(self, name: Str, except: Size? = none) -> Bool {
  wanted = unicode.lower(name)
  @species.size.any_below(i => except != i and unicode.lower(@species[i].name) == wanted)
}
