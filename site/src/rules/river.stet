// The river's levels on each side of the barrier, through the year. A level is named by its
// month, its water and its side.
import json { Json }
import ./units { Meters, Millimeters, millimeters }

pub table Month | label: Str  | short: Str {
  january       | "January"   | "Jan"
  february      | "February"  | "Feb"
  march         | "March"     | "Mar"
  april         | "April"     | "Apr"
  may           | "May"       | "May"
  june          | "June"      | "Jun"
  july          | "July"      | "Jul"
  august        | "August"    | "Aug"
  september     | "September" | "Sep"
  october       | "October"   | "Oct"
  november      | "November"  | "Nov"
  december      | "December"  | "Dec"
}

pub Month is Json

// A height above the survey's datum. Every river on Earth is in this range.
pub type Level = Meters where -500 <= it <= 9000, "must be from -500 to 9000 m"

// The downstream level may be the higher one, as it is below a tidal weir, or while someone is
// halfway through typing in a new site.
pub data Levels { upstream: Level, downstream: Level }
pub Levels is Json

pub fn Levels.fall(self) -> Millimeters {
  claim result == (@upstream.units - @downstream.units) * 10

  millimeters(@upstream) - millimeters(@downstream)
}

pub type Side = upstream | downstream

// A month is judged at each of these, in this order.
pub table Water | label: Str {
  usual         | "Usual"
  low           | "Low"
  high          | "High"
}

// A month's low or high water as it was entered, in which either level may be blank.
pub data Extreme { upstream: Level? = none, downstream: Level? = none }
pub Extreme is Json

fn Extreme.filled_from(self, usual: Levels) -> Levels {
  Levels { upstream: @upstream else usual.upstream, downstream: @downstream else usual.downstream }
}

pub type Extremes = List<Extreme> where it.size == 12

// Each list has the twelve months, from January.
pub data River {
  usual: List<Levels>,
  low: Extremes = List.filled(12, Extreme {}),
  high: Extremes = List.filled(12, Extreme {}),
} where usual.size == 12

// Saved designs call the usual water "months".
pub River is Json { usual as "months" }

// The two levels at which a water is judged.
pub fn River.at(self, month: Month, water: Water) -> Levels {
  // A level is taken as it was entered, and a blank one follows the usual level on its side.
  claim if water == :usual { result == @usual[Int(month)] }
  claim if water != :usual {
    entered = if water == :low { @low[Int(month)] } else { @high[Int(month)] }
    result.upstream == (entered.upstream else @usual[Int(month)].upstream)
      and result.downstream == (entered.downstream else @usual[Int(month)].downstream)
  }

  row = Int(month)
  match water {
    :usual => @usual[row]
    :low => @low[row].filled_from(@usual[row])
    :high => @high[row].filled_from(@usual[row])
  }
}

// One level, as it's judged.
pub fn River.level(self, month: Month, water: Water, side: Side) -> Level {
  levels = @at(month, water)
  if side == :upstream { levels.upstream } else { levels.downstream }
}

// One level, as it was entered, or none if it's blank.
pub fn River.entered(self, month: Month, water: Water, side: Side) -> Level? {
  claim @level(month, water, side) == (result else @level(month, :usual, side))
  claim if water == :usual { result is not none }

  if water == :usual { return @level(month, water, side) }
  extreme = if water == :low { @low[Int(month)] } else { @high[Int(month)] }
  if side == :upstream { extreme.upstream } else { extreme.downstream }
}

// Sets one level. A low or high one can be made blank, with none.
pub fn River.set(edit self, month: Month, water: Water, side: Side, level: Level?) {
  claim @entered(month, water, side) == level

  // No other level changes, and no other blank is filled in.
  claim every other_month: Month {
    every other_water: Water {
      every other_side: Side {
        (other_month, other_water, other_side) == (month, water, side)
          or @entered(other_month, other_water, other_side)
            == (old self).entered(other_month, other_water, other_side)
      }
    }
  }

  row = Int(month)
  if water == :usual {
    usual = level else panic("a usual level is never blank")
    if side == :upstream { @usual[row].upstream = usual } else { @usual[row].downstream = usual }
  } else {
    edit extreme = if water == :low { @low[row] } else { @high[row] }
    if side == :upstream { extreme.upstream = level } else { extreme.downstream = level }
  }
}

// The lowest and the highest of a month's three levels on one side, whichever waters they are.
pub fn River.range(self, month: Month, side: Side) -> (Level, Level) {
  levels = Water.all.map(water => @level(month, water, side)).sorted()
  (levels[0], levels[2])
}

// Whether any low or high level has been entered.
pub fn River.has_extremes(self) -> Bool { (@low + @high).any(it => it != Extreme {}) }

expect Levels { upstream: 14.60, downstream: 12.25 }.fall() == 2350
expect Levels { upstream: -0.10, downstream: 0.20 }.fall() == -300
