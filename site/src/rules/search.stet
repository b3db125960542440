// Looks for a small ladder that passes many fish. It starts from a few oversized ladders, and trims
// each for as long as it passes as many. That finds a good ladder, but maybe not the best.
import ./design { Design }
import ./ladder { Dimension, Ladder, OpeningKind, PoolCount, evenly_spaced, max_pools }
import ./river { Month, Side }
import ./species { Limits, Species }
import ./units { Meters }
import ./year { Year }

// In centimeters.
const step = ladder.size_step.units
const spare_depths: [Meters] = [0, 0.15, 0.4, 0.9]

// What Suggest a ladder gives, which is the design's own ladder if no better one is found. Each try
// is slow, so this asks `may_go_on` first, and returns none if it may not.
pub fn suggestion(brief: Design, may_go_on: fn() -> Bool) -> Ladder? {
  aims = within_reach(brief)
  var best = brief.ladder
  for start in starting_points(aims) {
    if not may_go_on() { return none }
    best = better_of(brief, best, trimmed(aims, start))
  }

  best
}

fn passable(brief: Design, built: Ladder) -> Int {
  claim if built.opening.leaves_no_wall(built.opening_width, built.pool_width) { result == 0 }

  flows = Year(built, brief.river)
  prove every fish: Species {
    every month: Month {
      if flows.suits(fish, month) {
        not built.opening.leaves_no_wall(built.opening_width, built.pool_width)
      }
    }
  }

  prove if built.opening.leaves_no_wall(built.opening_width, built.pool_width) {
    every fish in brief.species {
      Month.all.count(month => fish.season.has(month) and flows.suits(fish, month)) == 0
    }
  }

  flows.tally(brief.species).passable
}

fn volume(built: Ladder) -> F64 {
  F64(built.length()) * F64(built.pool_width) * F64(built.pool_depth)
}

// The rival wins if it opens more migration months, or as many with less to dig.
fn better_of(brief: Design, best: Ladder, rival: Ladder) -> Ladder {
  claim passable(brief, result) == max(passable(brief, best), passable(brief, rival))
  claim result == best or result == rival

  // A slot that leaves no wall is never proposed.
  claim if rival.opening == :slot and rival.opening_width.units * 2 > rival.pool_width.units {
    result == best
  }

  (to_beat, score) = (passable(brief, best), passable(brief, rival))
  is_cheaper = score == to_beat and score > 0 and volume(rival) < volume(best)
  if score > to_beat or is_cheaper { rival } else { best }
}

// Leaves out each species that can't pass even a ladder that's made for it alone, since its needs
// would only make the others' ladder larger.
fn within_reach(brief: Design) -> Design {
  species = brief.species.filter(fish => {
    alone = Design { ..brief, species: [fish] }
    starting_points(alone).any(start => passable(alone, start) > 0)
  })

  Design { ..brief, species }
}

fn starting_points(brief: Design) -> List<Ladder> {
  // The plain depths are tried too, so that one month that's beyond help doesn't deepen them all.
  extra = drawdown(brief)
  spares = spare_depths + spare_depths.map(it => it + extra).filter(it => not spare_depths.has(it))

  var ladders = List<Ladder>()
  for design_month in hardest_months(brief) {
    for opening in OpeningKind.all {
      for spare in spares { ladders.push(oversized(brief, design_month, opening, spare)) }
    }
  }

  ladders
}

fn migration_months(brief: Design) -> List<Month> {
  Month.all.filter(month => brief.species.any(fish => fish.season.has(month)))
}

// Of the months in which fish migrate, those with the least water and the greatest fall. This goes
// by the usual water, since that's what sets the bed.
fn hardest_months(brief: Design) -> List<Month> {
  wanted = migration_months(brief)
  driest = wanted.min_by(month => brief.river.at(month, :usual).upstream)
  steepest = wanted.max_by(month => brief.river.at(month, :usual).fall())
  wanted.filter(month => driest == month or steepest == month)
}

// How far the river sinks below its lowest usual level while fish migrate, on the side where that's
// further. No bed follows it down, so the pools have to be that much deeper.
fn drawdown(brief: Design) -> Meters {
  wanted = migration_months(brief)
  var furthest = 0
  for side in Side.all {
    usual = wanted.map(month => brief.river.level(month, :usual, side).units).min() else return 0
    for month in wanted {
      (lowest, _) = brief.river.range(month, side)
      furthest = max(furthest, usual - lowest.units)
    }
  }

  Meters.units(furthest.round_up(step))
}

fn oversized(brief: Design, design_month: Month, opening: OpeningKind, spare: Meters) -> Ladder {
  over_sill = most_needed(brief, it => it.min_water_over_sill) + spare
  pool_depth =
    Dimension.pool_depth.clamp(max(most_needed(brief, it => it.min_pool_depth) + spare, over_sill))
  Ladder {
    pools: with_rests(brief, max_pools),
    pool_length: Dimension.pool_length.most,
    pool_width: Dimension.pool_width.most,
    pool_depth,
    opening,
    opening_width: Dimension.opening_width.clamp(most_needed(brief, it => it.min_opening_width)),
    notch_sill: Dimension.notch_sill.clamp(pool_depth - over_sill),
    design_month,
  }
}

fn most_needed(brief: Design, need: fn(Limits) -> Meters) -> Meters {
  Meters.units((brief.species.map(fish => need(fish.limits).units).max() else 0).round_up(step))
}

// Has just enough bends for the species that tires soonest.
fn with_rests(brief: Design, count: PoolCount) -> List<ladder.PoolKind> {
  longest_run = brief.species.map(fish => Int(fish.limits.max_run)).min() else (count + 1)
  evenly_spaced(count, count / longest_run)
}

fn trimmed(brief: Design, start: Ladder) -> Ladder {
  target = passable(brief, start)
  too_few = (max_pools - 1).partition_point(
    i => passable(brief, Ladder { ..start, pools: with_rests(brief, i + 1) }) < target
  )
  shortened = Ladder { ..start, pools: with_rests(brief, too_few + 1) }
  sized(
    shortened,
    largest_size.partition_point(size => passable(brief, sized(shortened, size)) < target),
  )
}

// In centimeters. A shorter pool of the usual shape would be too narrow.
const shortest_pool = Dimension.pool_width.least.units * 3 / 2
const largest_size = (Dimension.pool_length.most.units - shortest_pool) / step

// Pools keep the usual shape, which is two thirds as wide as it's long.
fn sized(built: Ladder, size: Int) -> Ladder {
  length = shortest_pool + size * step
  Ladder {
    ..built,
    pool_length: Meters.units(length),
    pool_width: Meters.units((length * 2 / 3).round_up(step)),
  }
}
