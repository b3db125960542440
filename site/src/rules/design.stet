// Everything that the designer enters. All else on the page is worked out from this.
import json { Json }
import ./ladder { Ladder }
import ./river { River }
import ./species { Species }

pub data Design { site: Text, river: River, species: List<Species>, ladder: Ladder }
pub Design is Json

pub fn Design.title(self) -> Text {
  if @site.is_blank() { "Unnamed site" } else { @site.trim() }
}
