// Who can pass, month by month.
import ./climb { Climb, has_openings_of, has_pools_of }
import ./hydraulics { Channel, design_bed, design_sill }
import ./ladder { Ladder }
import ./passage { Obstacle, first_obstacle, opening_suits, pool_suits }
import ./river { Month, River }
import ./species { Species }
import ./units { Millimeters, is_millimeter_of, nearest_millimeter }

const freeboard: Millimeters = 300

pub type Year { pub readonly climbs: List<Climb> } where climbs.size == 12

pub spec fn has_same_concrete(route: Climb, other: Climb) -> Bool {
  route.pools.size == other.pools.size
    and (every i, pool in route.pools { pool.bed == other.pools[i].bed })
    and (every i, opening in route.openings { opening.sill == other.openings[i].sill })
}

pub fn Year.new(built: Ladder, site: River) -> Year {
  // Each month has that month's levels, and the openings and pools that were designed.
  claim every month: Month { result.at(month).levels == site.at(month, :usual) }
  claim every month: Month { result.at(month).pools.size == built.pools.size }
  claim every month: Month { has_openings_of(result.at(month), built) }
  claim every month: Month { has_pools_of(result.at(month), built) }

  // The concrete stays put all year.
  claim every month: Month {
    has_same_concrete(result.at(month), result.at(built.design_month))
  }

  // It's set for equal drops, and the pools' depth, in the design month.
  claim every month: Month {
    every i, pool in result.at(month).pools {
      is_millimeter_of(pool.bed, design_bed(built, site, i))
    }
  }

  claim every month: Month {
    every i, opening in result.at(month).openings {
      is_millimeter_of(opening.sill, design_sill(built, site, i))
    }
  }

  channel = Channel(built, site)
  prove every i in 0..=built.pools.size {
    is_millimeter_of(nearest_millimeter(channel.bed_of_pool(i)), design_bed(built, site, i))
      and is_millimeter_of(nearest_millimeter(channel.sill(i)), design_sill(built, site, i))
  } by {
    hydraulics.channel_follows_design(built, site, i)
  }

  Year { climbs: site.months.map(levels => Climb(channel, levels)) }
}

pub fn Year.at(self, month: Month) -> read Climb { @climbs[Int(month)] }

// A wall clears the year's highest water, so that all the flow goes through its opening.
pub fn Year.wall_top(self, opening: Size) -> Millimeters {
  claim every route in @climbs {
    result >= route.surface[opening] + 300 and result >= route.surface[opening + 1] + 300
  }

  var highest = @climbs[0].openings[opening].sill
  for route in @climbs {
    highest = max(highest, max(route.surface[opening], route.surface[opening + 1]))
  }

  highest + freeboard
}

pub data Verdict { month: Month, is_in_season: Bool, obstacle: Obstacle? }

pub spec fn Year.suits(self, fish: Species, month: Month) -> Bool {
  opaque
  route = @climbs[Int(month)]
  route.openings.all(it => opening_suits(it, fish.limits))
    and route.pools.all(it => pool_suits(it, fish.limits))
}

pub fn Year.verdict(self, fish: Species, month: Month) -> Verdict {
  claim result.obstacle == first_obstacle(@at(month), fish.limits)
  claim result.month == month and result.is_in_season == fish.season.has(month)
  claim (result.obstacle is none) == @suits(fish, month)

  Verdict {
    month,
    is_in_season: fish.season.has(month),
    obstacle: first_obstacle(@at(month), fish.limits),
  }
}

// No fish passes a slot that's more than half as wide as a straight pool. Whatever the month and
// the bends, it gets no further than the first.
pub proof fn no_wall_no_way(built: Ladder, site: River, fish: Species, month: Month) {
  require built.opening == :slot, built.opening_width.units * 2 > built.pool_width.units
  claim if Year.new(built, site) returns flows {
    first_obstacle(flows.at(month), fish.limits) is some(found) and found.place == :opening(0)
  }
}

// Migration months, counted once for each species that migrates in them.
pub data Tally { passable: Int = 0, wanted: Int = 0 }

pub fn Year.tally(self, all_fish: [Species]) -> Tally {
  claim result.wanted == all_fish.sum(fish => Month.all.count(month => fish.season.has(month)))
  claim result.passable == all_fish.sum(
    fish => Month.all.count(month => fish.season.has(month) and @suits(fish, month))
  )

  // The score is never over 100%, even if a file lists a month twice.
  claim 0 <= result.passable <= result.wanted <= 12 * all_fish.size

  var counted = Tally {}
  for fish in all_fish {
    for month in Month.all {
      if not fish.season.has(month) { continue }
      counted.wanted += 1
      if @verdict(fish, month).obstacle is none { counted.passable += 1 }
    }
  }

  counted
}
