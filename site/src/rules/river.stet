// The river's levels on each side of the barrier, through the year.
import json { Json }
import ./units { Meters, Millimeters, millimeters }

pub table Month | label: Str  | short: Str {
  january       | "January"   | "Jan"
  february      | "February"  | "Feb"
  march         | "March"     | "Mar"
  april         | "April"     | "Apr"
  may           | "May"       | "May"
  june          | "June"      | "Jun"
  july          | "July"      | "Jul"
  august        | "August"    | "Aug"
  september     | "September" | "Sep"
  october       | "October"   | "Oct"
  november      | "November"  | "Nov"
  december      | "December"  | "Dec"
}

pub Month is Json

// A height above the survey's datum. Every river on Earth is in this range.
pub type Level = Meters where -500 <= it <= 9000, "must be from -500 to 9000 m"

// The downstream level may be the higher one, as it is below a tidal weir, or while someone is
// halfway through typing in a new site.
pub data Levels { upstream: Level, downstream: Level }
pub Levels is Json

pub fn Levels.fall(self) -> Millimeters {
  claim result == (@upstream.units - @downstream.units) * 10

  millimeters(@upstream) - millimeters(@downstream)
}

pub type Side = upstream | downstream

pub fn Side.level(self, levels: Levels) -> Level {
  if self == :upstream { levels.upstream } else { levels.downstream }
}

// A month is judged at each of these, in this order.
pub table Water | label: Str {
  usual         | "Usual"
  low           | "Low"
  high          | "High"
}

// A month's low or high water as it was entered, in which either level may be blank.
pub data Extreme { upstream: Level? = none, downstream: Level? = none }
pub Extreme is Json

fn Extreme.filled_from(self, usual: Levels) -> Levels {
  Levels { upstream: @upstream else usual.upstream, downstream: @downstream else usual.downstream }
}

pub type Extremes = List<Extreme> where it.size == 12

// `months` has the usual water.
pub data River {
  months: List<Levels>,
  low: Extremes = List.filled(12, Extreme {}),
  high: Extremes = List.filled(12, Extreme {}),
} where months.size == 12

pub River is Json

pub fn River.at(self, month: Month, water: Water) -> Levels {
  // A level is taken as it was entered, and a blank one follows the usual level on its side.
  claim if water == :usual { result == @months[Int(month)] }
  claim if water != :usual {
    entered = if water == :low { @low[Int(month)] } else { @high[Int(month)] }
    result.upstream == (entered.upstream else @months[Int(month)].upstream)
      and result.downstream == (entered.downstream else @months[Int(month)].downstream)
  }

  usual = @months[Int(month)]
  match water {
    :usual => usual
    :low => @low[Int(month)].filled_from(usual)
    :high => @high[Int(month)].filled_from(usual)
  }
}

// The lowest and the highest of a month's three levels on one side, whichever waters they are.
pub fn River.range(self, month: Month, side: Side) -> (Level, Level) {
  levels = Water.all.map(water => side.level(@at(month, water))).sorted()
  (levels[0], levels[2])
}

// Whether any low or high level has been entered.
pub fn River.has_extremes(self) -> Bool { (@low + @high).any(it => it != Extreme {}) }

// Sets a month's usual water.
pub fn River.set(edit self, month: Month, levels: Levels) {
  claim @at(month, :usual) == levels
  claim every other: Month {
    other == month or @at(other, :usual) == (old self).at(other, :usual)
  }

  claim @low == old @low and @high == old @high

  @months[Int(month)] = levels
}

expect Levels { upstream: 14.60, downstream: 12.25 }.fall() == 2350
expect Levels { upstream: -0.10, downstream: 0.20 }.fall() == -300
