// Whether a fish can make a climb, and if not, what stops it first.
import ./climb { Climb, Opening, Pool }
import ./species { Limits }
import ./units { Meters, MetersPerSecond, Millimeters, WattsPerCubicMeter }

pub type Place = opening(Size) | pool(Size)

pub type Fault =
  | backflow
  | no_wall(width: Meters, pool_width: Meters)
  | little_water(found: Meters, limit: Meters)
  | narrow(found: Meters, limit: Meters)
  | off_the_bed
  | perched(found: Meters, limit: Meters)
  | high(found: Millimeters, limit: Millimeters)
  | fast(found: MetersPerSecond, limit: MetersPerSecond)
  | tiring(found: Int, limit: Int)
  | shallow(found: Meters, limit: Meters)
  | short(found: Meters, limit: Meters)
  | rough(found: WattsPerCubicMeter, limit: WattsPerCubicMeter)

pub data Obstacle { place: Place, fault: Fault }

pub spec fn opening_suits(opening: Opening, limits: Limits) -> Bool {
  0 <= opening.drop <= limits.max_drop
    and (opening.kind == :notch or opening.width.units * 2 <= opening.pool_width.units)
    and opening.speed <= limits.max_speed
    and opening.width >= limits.min_opening_width
    and opening.water_over_sill >= limits.min_water_over_sill
    and opening.run <= limits.max_run
    and (not limits.keeps_to_bed
      or (opening.kind == :slot and opening.tailwater >= limits.min_water_over_sill))
}

pub spec fn pool_suits(pool: Pool, limits: Limits) -> Bool {
  pool.depth >= limits.min_pool_depth
    and pool.length >= limits.min_pool_length
    and pool.churn <= limits.max_churn
}

// Whether a fault is true of an opening, and quotes the right figures.
pub spec fn opening_has(opening: Opening, limits: Limits, fault: Fault) -> Bool {
  match fault {
    :backflow => opening.drop < 0
    :no_wall(width, pool_width) => opening.kind == :slot
      and opening.width == width
      and opening.pool_width == pool_width
      and width.units * 2 > pool_width.units
    :little_water(found, limit) =>
      opening.water_over_sill == found < limit == limits.min_water_over_sill
    :narrow(found, limit) => opening.width == found < limit == limits.min_opening_width
    :off_the_bed => opening.kind != :slot and limits.keeps_to_bed
    :perched(found, limit) =>
      opening.tailwater == found < limit == limits.min_water_over_sill and limits.keeps_to_bed
    :high(found, limit) => opening.drop == found > limit == limits.max_drop
    :fast(found, limit) => opening.speed == found > limit == limits.max_speed
    :tiring(found, limit) => opening.run == found > limit == limits.max_run
    else => false
  }
}

pub spec fn pool_has(pool: Pool, limits: Limits, fault: Fault) -> Bool {
  match fault {
    :shallow(found, limit) => pool.depth == found < limit == limits.min_pool_depth
    :short(found, limit) => pool.length == found < limit == limits.min_pool_length
    :rough(found, limit) => pool.churn == found > limit == limits.max_churn
    else => false
  }
}

// The order in which README.md says that one place's faults are named.
pub spec fn rank(fault: Fault) -> Int {
  match fault {
    :backflow => 1
    :no_wall(_, _) => 2
    :little_water(_, _) => 3
    :narrow(_, _) => 4
    :off_the_bed => 5
    :perched(_, _) => 6
    :high(_, _) => 7
    :fast(_, _) => 8
    :tiring(_, _) => 9
    :shallow(_, _) => 10
    :short(_, _) => 11
    :rough(_, _) => 12
  }
}

// Returns none if the fish passes.
pub fn first_obstacle(route: Climb, limits: Limits) -> Obstacle? {
  // A fish passes if, and only if, every pool and opening meets its limits.
  claim (result is none)
    == (route.openings.all(it => opening_suits(it, limits))
      and route.pools.all(it => pool_suits(it, limits)))

  // The place that's named does stop the fish, and nothing downstream of it does.
  claim if result is some(found) and found.place is :opening(at) {
    at < route.openings.size
      and not opening_suits(route.openings[at], limits)
      and opening_fault(route.openings[at], limits) == found.fault
      and (every i in 0..at { opening_suits(route.openings[i], limits) })
      and (every i in 0..at { pool_suits(route.pools[i], limits) })
  }

  claim if result is some(found) and found.place is :pool(at) {
    at < route.pools.size
      and not pool_suits(route.pools[at], limits)
      and pool_fault(route.pools[at], limits) == found.fault
      and (every i in 0..=at { opening_suits(route.openings[i], limits) })
      and (every i in 0..at { pool_suits(route.pools[i], limits) })
  }

  for i, opening in route.openings {
    if opening_fault(opening, limits) is some(fault) {
      return Obstacle { place: :opening(i), fault }
    }

    if route.pools.get(i) is some(pool) and pool_fault(pool, limits) is some(fault) {
      return Obstacle { place: :pool(i), fault }
    }
  }

  none
}

// Whatever the rules above say, no fish is promised a way through a ladder that's dry or runs
// backward, or over a barrier that's higher than all its leaps put together.
pub proof fn no_false_promise(route: Climb, limits: Limits) {
  require first_obstacle(route, limits) is none
  claim every opening in route.openings { opening.water_over_sill > 0 }
  claim every pool in route.pools { pool.depth > 0 }
  claim every i, opening in route.openings { route.surface[i + 1] > opening.sill }
  claim every i, pool in route.pools { route.surface[i + 1] > pool.bed }

  // A fish that keeps to the bed never has to leap, or to rise over a wall.
  claim if limits.keeps_to_bed {
    every i, opening in route.openings { opening.kind == :slot and route.surface[i] > opening.sill }
  }

  // This holds whatever levels the hydraulics propose for the pools.
  claim every opening in route.openings { route.levels.upstream.units * 10 > opening.sill }
  claim route.levels.downstream <= route.levels.upstream
  claim route.levels.fall() <= (route.pools.size + 1) * limits.max_drop
}

// A fish that keeps to the bed has its least water on both sides of every sill. This goes by the
// water's own levels, in which half a centimeter rounds up.
pub proof fn bed_fish_has_its_water(route: Climb, limits: Limits) {
  require limits.keeps_to_bed, first_obstacle(route, limits) is none
  claim every i, opening in route.openings {
    min(route.surface[i], route.surface[i + 1]) - opening.sill
      >= limits.min_water_over_sill.units * 10 - 5
  }
}

fn opening_fault(opening: Opening, limits: Limits) -> Fault? {
  // The reason that's given is true, and no true reason comes before it.
  claim match result {
    none => opening_suits(opening, limits)
    some(fault) => opening_has(opening, limits, fault)
  }

  claim if result is some(fault) {
    every other: Fault {
      if opening_has(opening, limits, other) { rank(fault) <= rank(other) }
    }
  }

  if opening.drop < 0 { return :backflow }
  if opening.kind.leaves_no_wall(opening.width, opening.pool_width) {
    return :no_wall(opening.width, opening.pool_width)
  }

  if opening.water_over_sill < limits.min_water_over_sill {
    return :little_water(opening.water_over_sill, limits.min_water_over_sill)
  }

  if opening.width < limits.min_opening_width {
    return :narrow(opening.width, limits.min_opening_width)
  }

  if opening.kind == :notch and limits.keeps_to_bed { return :off_the_bed }
  if opening.tailwater < limits.min_water_over_sill and limits.keeps_to_bed {
    return :perched(opening.tailwater, limits.min_water_over_sill)
  }

  if opening.drop > limits.max_drop { return :high(opening.drop, limits.max_drop) }
  if opening.speed > limits.max_speed { return :fast(opening.speed, limits.max_speed) }
  if opening.run > limits.max_run { return :tiring(opening.run, limits.max_run) }
  none
}

fn pool_fault(pool: Pool, limits: Limits) -> Fault? {
  claim match result {
    none => pool_suits(pool, limits)
    some(fault) => pool_has(pool, limits, fault)
  }

  claim if result is some(fault) {
    every other: Fault {
      if pool_has(pool, limits, other) { rank(fault) <= rank(other) }
    }
  }

  if pool.depth < limits.min_pool_depth { return :shallow(pool.depth, limits.min_pool_depth) }
  if pool.length < limits.min_pool_length { return :short(pool.length, limits.min_pool_length) }
  if pool.churn > limits.max_churn { return :rough(pool.churn, limits.max_churn) }
  none
}
