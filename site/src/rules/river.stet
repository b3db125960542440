// The river's levels on each side of the barrier, through the year.
import json { Json }
import ./units { Meters, Millimeters, millimeters }

pub table Month | label: Str  | short: Str {
  january       | "January"   | "Jan"
  february      | "February"  | "Feb"
  march         | "March"     | "Mar"
  april         | "April"     | "Apr"
  may           | "May"       | "May"
  june          | "June"      | "Jun"
  july          | "July"      | "Jul"
  august        | "August"    | "Aug"
  september     | "September" | "Sep"
  october       | "October"   | "Oct"
  november      | "November"  | "Nov"
  december      | "December"  | "Dec"
}

pub Month is Json

// A height above the survey's datum. Every river on Earth is in this range.
pub type Level = Meters where -500 <= it <= 9000, "must be from -500 to 9000 m"

// The downstream level may be the higher one, as it is below a tidal weir, or while someone is
// halfway through typing in a new site.
pub data Levels { upstream: Level, downstream: Level }
pub Levels is Json

pub fn Levels.fall(self) -> Millimeters {
  claim result == (@upstream.units - @downstream.units) * 10

  millimeters(@upstream) - millimeters(@downstream)
}

pub data River { months: List<Levels> } where months.size == 12
pub River is Json

pub fn River.at(self, month: Month) -> Levels { @months[Int(month)] }

pub fn River.set(edit self, month: Month, levels: Levels) {
  claim @at(month) == levels
  claim every other: Month { other == month or @at(other) == (old self).at(other) }

  @months[Int(month)] = levels
}

expect Levels { upstream: 14.60, downstream: 12.25 }.fall() == 2350
expect Levels { upstream: -0.10, downstream: 0.20 }.fall() == -300
