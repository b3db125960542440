// Obstacles in the designer's words. People count pools and openings from 1.
import ./climb { Climb }
import ./ladder { Ladder, OpeningKind }
import ./passage { Fault, Place }
import ./river { Month, River, Side, Water }
import ./units { nearest_centimeter }
import ./year { Verdict, Year }

pub fn place_name(place: Place, built: Ladder) -> Text {
  match place {
    :opening(index) => "{built.opening.label} {index + 1}"
    :pool(index) => "Pool {index + 1}"
  }
}

// The usual water goes without saying.
pub fn at_water(water: Water) -> Text {
  if water == :usual { "" } else { " at {water.name} water" }
}

// One word, for a cell of the chart.
pub table keyword(fault: Fault) -> Str {
  :backflow           => "backflow"
  :no_wall(_, _)      => "no wall"
  :little_water(_, _) => "sill"
  :narrow(_, _)       => "narrow"
  :off_the_bed        => "raised"
  :perched(_, _)      => "perched"
  :high(_, _)         => "drop"
  :fast(_, _)         => "speed"
  :tiring(_, _)       => "no rest"
  :shallow(_, _)      => "shallow"
  :short(_, _)        => "short"
  :rough(_, _)        => "churn"
}

pub fn reason(fault: Fault) -> Text {
  match fault {
    :backflow => "The river is higher below the barrier than above it, so the ladder runs backward."
    :no_wall(width, pool_width) => "The slot is {width} m wide, which is more than half of a {pool_width} m pool, so it leaves no wall to make a drop."
    :little_water(found, limit) =>
      "There's {found} m of water over the sill, and it needs {limit} m."
    :narrow(found, limit) => "The opening is {found} m wide, and it needs {limit} m."
    :off_the_bed => "It keeps to the bed, and a notch doesn't reach that far down."
    :perched(found, limit) => "It keeps to the bed. There's {found} m of water over the sill on the downstream side, and it needs {limit} m."
    :high(found, limit) => "The drop is {found} mm, and its limit is {limit} mm."
    :fast(found, limit) => "The jet runs at {found} m/s, and its limit is {limit} m/s."
    :tiring(found, limit) => "That makes {found} openings without a rest, and its limit is {limit}."
    :shallow(found, limit) => "The pool is {found} m deep, and it needs {limit} m."
    :short(found, limit) => "The pool is {found} m long, and it needs {limit} m."
    :rough(found, limit) => "The pool churns at {found} W/m³, and its limit is {limit} W/m³."
  }
}

pub fn remedy(fault: Fault, opening: OpeningKind, is_design_month: Bool) -> Text {
  or_move_bed = if is_design_month { "" } else { ", or make this the design month" }
  match fault {
    :backflow => "Check this month's river levels."
    :no_wall(_, _) => "Try narrower slots or wider pools."
    :little_water(_, _) if opening == :notch =>
      "Try lowering the sill, or deeper pools{or_move_bed}."
    :little_water(_, _) | :perched(_, _) | :shallow(_, _) => "Try deeper pools{or_move_bed}."
    :narrow(_, _) => "Try wider openings."
    :off_the_bed => "Try slots."
    :high(_, _) | :fast(_, _) => "Try more pools{or_move_bed}."
    :tiring(_, _) => "Try a resting bend before this opening."
    :short(_, _) => "Try longer pools."
    :rough(_, _) => "Try longer or wider pools, or narrower openings."
  }
}

pub fn outcome(verdict: Verdict, built: Ladder) -> Text {
  season = if verdict.is_in_season { "" } else { ", not migrating" }
  found = verdict.obstacle else return "passes{season}"
  place = place_name(found.place, built)
  "stopped at {place} ({keyword(found.fault)}){at_water(verdict.water)}{season}"
}

// What a reader has to know before relying on a ladder's figures.
pub fn warnings(built: Ladder, flows: Year) -> List<Text> {
  var found = List<Text>()
  if built.opening.leaves_no_wall(built.opening_width, built.pool_width) {
    found.push(
      "The slots are more than half as wide as a straight pool, and leave no wall to make a drop, so this ladder's figures can't be trusted. Narrow the slots, or widen the pools."
    )
  }

  if design_month_warning(built, flows) is some(warning) { found.push(warning) }
  found
}

// Why no bed can give the design month its equal drops and its depth, if that's so.
fn design_month_warning(built: Ladder, flows: Year) -> Text? {
  route = flows.at(built.design_month, :usual)
  if route.levels.fall() < 0 {
    return "The river runs backward in the design month, so the bed is level and its depths aren't as set. Choose another design month."
  }

  if route.openings.all(it => it.water_over_sill == 0) {
    return "Every sill is dry in the design month, so its drops and depths may not be as set. Lower the sills, or deepen the pools."
  }

  none
}

// A low level that's above the usual one, or a high one below it, is likely to be a slip.
pub fn level_warnings(site: River) -> List<Text> {
  var found = List<Text>()
  for month in Month.all {
    for (water, way) in [(Water.low, "above"), (Water.high, "below")] {
      sides = Side.all.filter(side => {
        (level, usual) = (site.level(month, water, side), site.level(month, :usual, side))
        if water == :low { level > usual } else { level < usual }
      })

      first = sides.first() else continue
      place = if sides.size == 1 { "the {first.name} side" } else { "both sides" }
      found.push(
        "{month.label}'s {water.name} water is {way} its usual water on {place}, and is judged as it was entered."
      )
    }
  }

  found
}

// A low or high water that just repeats the usual one isn't listed again, and with no such levels
// at all, there's only one water to speak of.
pub fn backflow_warning(site: River) -> Text? {
  var times = List<Text>()
  for month in Month.all {
    for water in Water.all {
      levels = site.at(month, water)
      if levels.fall() >= 0 or (water != :usual and levels == site.at(month, :usual)) { continue }
      times.push(
        if site.has_extremes() { "{month.label} at {water.name} water" } else { month.label }
      )
    }
  }

  if times.is_empty() { return none }
  "The river is higher downstream in {times.join(", ")}, so no fish passes then."
}

// The fall is added up from the drops, and not taken from the river.
pub fn totals(route: Climb) -> Text {
  fall = nearest_centimeter(route.openings.sum(opening => opening.drop))
  "{route.pools.size.with_noun("pool")} · {route.openings.size} drops add up to {fall} m · {route.liters_per_second} L/s"
}
