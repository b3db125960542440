// Who can pass, month by month.
import ./climb { Climb, has_openings_of, has_pools_of }
import ./hydraulics { Channel, design_bed, design_sill }
import ./ladder { Ladder }
import ./passage { Obstacle, first_obstacle, opening_suits, pool_suits }
import ./river { Month, River, Water }
import ./species { Species }
import ./units { Millimeters, is_millimeter_of, nearest_millimeter }

const freeboard: Millimeters = 300

// `climbs` has the twelve months at usual water, then at low water, and then at high water.
pub type Year { pub readonly climbs: List<Climb> } where climbs.size == 36

pub spec fn has_same_concrete(route: Climb, other: Climb) -> Bool {
  route.pools.size == other.pools.size
    and (every i, pool in route.pools { pool.bed == other.pools[i].bed })
    and (every i, opening in route.openings { opening.sill == other.openings[i].sill })
}

pub fn Year.new(built: Ladder, site: River) -> Year {
  // Each water of each month has its own levels, and the openings and pools that were designed.
  claim every month: Month {
    every water: Water { result.at(month, water).levels == site.at(month, water) }
  }

  claim every route in result.climbs { has_openings_of(route, built) }
  claim every route in result.climbs { has_pools_of(route, built) }

  // The concrete stays put all year, at every water.
  claim every route in result.climbs {
    has_same_concrete(route, result.at(built.design_month, :usual))
  }

  claim every route in result.climbs { has_concrete_of(route, Channel(built, site)) }

  // It's set for equal drops, and the pools' depth, at the design month's usual water.
  claim every route in result.climbs {
    every i, pool in route.pools { is_millimeter_of(pool.bed, design_bed(built, site, i)) }
  }

  claim every route in result.climbs {
    every i, opening in route.openings {
      is_millimeter_of(opening.sill, design_sill(built, site, i))
    }
  }

  channel = Channel(built, site)
  prove every i in 0..=built.pools.size {
    is_millimeter_of(nearest_millimeter(channel.bed_of_pool(i)), design_bed(built, site, i))
      and is_millimeter_of(nearest_millimeter(channel.sill(i)), design_sill(built, site, i))
  } by {
    hydraulics.channel_follows_design(built, site, i)
  }

  usual = site.usual.map(levels => Climb(channel, levels))
  low = climbs_at(:low, channel, site, usual)
  high = climbs_at(:high, channel, site, usual)
  flows = Year { climbs: usual + low + high }
  prove every route in flows.climbs { is_in(route, channel) }
  prove is_in(flows.at(built.design_month, :usual), channel)
  flows
}

// Whether a climb's sills and beds are where a channel has them.
spec fn has_concrete_of(route: Climb, channel: Channel) -> Bool {
  (every i, opening in route.openings { opening.sill == nearest_millimeter(channel.sill(i)) })
    and (every i, pool in route.pools { pool.bed == nearest_millimeter(channel.bed_of_pool(i)) })
}

spec fn is_in(route: Climb, channel: Channel) -> Bool {
  has_openings_of(route, channel.ladder)
    and has_pools_of(route, channel.ladder)
    and has_concrete_of(route, channel)
}

// Settling the water is the slow part, so one that's the same as the usual isn't settled again.
fn climbs_at(water: Water, channel: Channel, site: River, usual: [Climb]) -> List<Climb> {
  proved require usual.size == 12 and every route in usual { is_in(route, channel) }
  claim result.size == 12 and every route in result { is_in(route, channel) }
  claim every month: Month { result[Int(month)].levels == site.at(month, water) }

  var climbs = List<Climb>()
  for i, month in Month.all {
    levels = site.at(month, water)
    climbs.push(if levels == usual[i].levels { usual[i] } else { Climb(channel, levels) })
  }

  climbs
}

pub fn Year.at(self, month: Month, water: Water) -> read Climb {
  @climbs[12 * Int(water) + Int(month)]
}

// No low or high level ever moves a bed or a sill, by so much as a millimeter.
pub proof fn extremes_move_no_concrete(built: Ladder, site: River, other: River) {
  require site.usual == other.usual
  claim if Year.new(built, site) returns flows and Year.new(built, other) returns moved {
    every route in flows.climbs {
      every other_route in moved.climbs { has_same_concrete(route, other_route) }
    }
  }
}

// A wall clears every water of every month, so that all the flow goes through its opening.
pub fn Year.wall_top(self, opening: Size) -> Millimeters {
  claim every route in @climbs {
    result >= route.surface[opening] + 300 and result >= route.surface[opening + 1] + 300
  }

  var highest = @climbs[0].openings[opening].sill
  for route in @climbs {
    highest = max(highest, max(route.surface[opening], route.surface[opening + 1]))
  }

  highest + freeboard
}

// No level that was entered, for any water of any month, comes within 0.30 m of topping the wall
// that holds it back.
pub proof fn river_stays_out(built: Ladder, site: River, month: Month, water: Water) {
  claim if Year.new(built, site) returns flows
      and flows.wall_top(0) returns entrance
      and flows.wall_top(built.pools.size) returns exit {
    entrance >= site.at(month, water).downstream.units * 10 + 300
      and exit >= site.at(month, water).upstream.units * 10 + 300
  }
}

// `water` is the first that stops the fish, or the usual one if none does.
pub data Verdict { month: Month, is_in_season: Bool, water: Water, obstacle: Obstacle? }

pub spec fn Year.suits_at(self, fish: Species, month: Month, water: Water) -> Bool {
  opaque
  route = @at(month, water)
  route.openings.all(it => opening_suits(it, fish.limits))
    and route.pools.all(it => pool_suits(it, fish.limits))
}

pub spec fn Year.suits(self, fish: Species, month: Month) -> Bool {
  opaque
  @suits_at(fish, month, :usual) and @suits_at(fish, month, :low) and @suits_at(fish, month, :high)
}

pub fn Year.verdict(self, fish: Species, month: Month) -> Verdict {
  claim result.obstacle == first_obstacle(@at(month, result.water), fish.limits)
  claim result.month == month and result.is_in_season == fish.season.has(month)

  // A fish passes a month if, and only if, it passes at all three waters.
  claim (result.obstacle is none) == @suits(fish, month)

  // The water that's named is the first to stop it, of usual, low and high.
  claim if result.obstacle is none { result.water == :usual }
  claim if result.water != :usual { @suits_at(fish, month, :usual) }
  claim if result.water == :high { @suits_at(fish, month, :low) }

  is_in_season = fish.season.has(month)
  for water in Water.all {
    if first_obstacle(@at(month, water), fish.limits) is some(obstacle) {
      return Verdict { month, is_in_season, water, obstacle }
    }
  }

  Verdict { month, is_in_season, water: :usual, obstacle: none }
}

// Whatever the rule above says, no month is promised to a fish if, at any of its waters, the river
// runs backward, or the fall is more than all the fish's highest drops put together.
pub proof fn no_false_month(built: Ladder, site: River, fish: Species, month: Month, water: Water) {
  claim if Year.new(built, site) returns flows and flows.suits(fish, month) {
    0 <= site.at(month, water).fall() <= (built.pools.size + 1) * fish.limits.max_drop
  }

  if Year.new(built, site) returns flows and flows.suits(fish, month) {
    prove flows.suits_at(fish, month, water)
    drops_bound_the_fall(flows.at(month, water), fish.limits.max_drop)
  }
}

proof fn drops_bound_the_fall(route: Climb, most: Millimeters) {
  require every opening in route.openings { 0 <= opening.drop <= most }
  claim 0 <= route.levels.fall() <= (route.pools.size + 1) * most
}

// No fish passes a slot that's more than half as wide as a straight pool. Whatever the month, the
// water and the bends, it gets no further than the first.
pub proof fn no_wall_no_way(built: Ladder, site: River, fish: Species, month: Month, water: Water) {
  require built.opening == :slot, built.opening_width.units * 2 > built.pool_width.units
  claim if Year.new(built, site) returns flows {
    first_obstacle(flows.at(month, water), fish.limits) is some(found)
      and found.place == :opening(0)
  }
}

// Migration months, counted once for each species that migrates in them.
pub data Tally { passable: Int = 0, wanted: Int = 0 }

pub fn Year.tally(self, all_fish: [Species]) -> Tally {
  claim result.wanted == all_fish.sum(fish => Month.all.count(month => fish.season.has(month)))
  claim result.passable == all_fish.sum(
    fish => Month.all.count(month => fish.season.has(month) and @suits(fish, month))
  )

  // The score is never over 100%, even if a file lists a month twice.
  claim 0 <= result.passable <= result.wanted <= 12 * all_fish.size

  var counted = Tally {}
  for fish in all_fish {
    for month in Month.all {
      if not fish.season.has(month) { continue }
      counted.wanted += 1
      if @verdict(fish, month).obstacle is none { counted.passable += 1 }
    }
  }

  counted
}
