// Everything that the designer enters. All else on the page is worked out from this.
import json { Json }
import ./ladder { Ladder }
import ./river { River }
import ./species { Species }

pub data Design { site: Text, river: River, species: List<Species>, ladder: Ladder }
pub Design is Json
