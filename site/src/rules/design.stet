// Everything that the designer enters. All else on the page is worked out from this.
import crc
import json { Json }
import ./ladder { Ladder }
import ./river { River }
import ./species { Species, SpeciesId }

pub data Design { site: Text, river: River, species: List<Species>, ladder: Ladder }
pub Design is Json

pub fn Design.title(self) -> Text {
  if @site.is_blank() { "Unnamed site" } else { @site.trim() }
}

pub spec fn Design.has_distinct_ids(self) -> Bool {
  every i, fish in @species {
    every j, other in @species { i == j or fish.id != other.id }
  }
}

pub fn Design.numbered_from(self, first_id: SpeciesId) -> Design {
  claim result.has_distinct_ids()

  Design {
    ..self,
    species: List.filled_by(@species.size, i => Species { ..@species[i], id: first_id + i }),
  }
}

// Whether two designs differ in nothing but their ids.
pub fn Design.matches(self, other: Design) -> Bool { @numbered_from(0) == other.numbered_from(0) }

// Reads what the browser has kept. If an earlier version saved that without ids, they come from the
// text, so that every tab gives it the same ones, and gives any other text different ones.
pub fn read_kept(text: Str) -> Design? {
  claim if result is some(found) { found.has_distinct_ids() }

  kept = try json.try_decode<Design>(text)
  var seen = Set<SpeciesId>()
  for fish in kept.species {
    if fish.id == 0 or seen.has(fish.id) {
      return kept.numbered_from(Int(crc.crc32(0, text)) << 20)
    }

    seen.add(fish.id)
  }

  kept
}

pub fn Design.change_species(edit self, id: SpeciesId, make_change: pure fn(edit Species)) {
  // An entry for one species never changes another, and changes nothing if that one has gone.
  claim @species.size == old @species.size
  claim every i, before in old @species { before.id == id or @species[i] == before }
  claim self == Design { ..old self, species: @species }

  index = @species.find_where(fish => fish.id == id) else return
  make_change(edit @species[index])
}
