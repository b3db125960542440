// A kind of fish: when it migrates, and what it can cope with.
import json { Json }
import ./river { Month }
import ./units { Meters, MetersPerSecond }

pub type Name = Text where not it.is_blank(), "must not be blank"
pub type DropLimit = Int where 10 <= it <= 3000, "must be from 10 to 3000 mm"
pub type SpeedLimit = MetersPerSecond where 0.1 <= it <= 10, "must be from 0.1 to 10 m/s"
pub type ChurnLimit = Int where 10 <= it <= 1000, "must be from 10 to 1000 W/m³"
pub type RunLimit = Int where 1 <= it <= 99, "must be from 1 to 99 openings"
pub type Room = Meters where 0.01 <= it <= 20, "must be from 0.01 to 20 m"

pub data Limits {
  max_drop: DropLimit,
  max_speed: SpeedLimit,
  max_churn: ChurnLimit,
  max_run: RunLimit,
  min_opening_width: Room,
  min_water_over_sill: Room,
  min_pool_depth: Room,
  min_pool_length: Room,
  keeps_to_bed: Bool,
}

// How a fish is drawn. It has no bearing on whether it passes.
pub table Shape | label: Str {
  sleek         | "Sleek, like a trout"
  deep          | "Deep, like a roach"
  long          | "Long, like an eel"
  squat         | "Squat, like a bullhead"
}

// Two species may share a name, and their places shift, so a species is known by its id. It's 0
// until the species is in the design that's open.
pub type SpeciesId = Int

pub data Species {
  key id: SpeciesId = 0,
  name: Name,
  shape: Shape,
  season: List<Month>,
  limits: Limits,
}

pub Limits is Json
pub Shape is Json
pub Species is Json

pub fn Species.toggle_month(edit self, month: Month) {
  claim every other: Month {
    (@season.has(other) != (old @season).has(other)) == (other == month)
  }

  claim self == Species { ..old self, season: @season }

  @season = Month.all.filter(other => @season.has(other) != (other == month))
}
