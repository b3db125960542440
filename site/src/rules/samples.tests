// Round numbers for the tests, so that their answers can be worked out by hand.
import ./climb { Climb }
import ./design { Design }
import ./examples
import ./hydraulics { Channel }
import ./ladder { Ladder, evenly_spaced }
import ./river { Extreme, Level, Levels, Month, River, Water }
import ./species { Limits, Species }
import ./units { Meters }

// Four pools of 3 m by 2 m by 1 m, of which the third is a bend.
pub fn sample_ladder() -> Ladder {
  Ladder {
    pools: [:straight, :straight, :bend, :straight],
    pool_length: 3,
    pool_width: 2,
    pool_depth: 1,
    opening: :slot,
    opening_width: 0.3,
    notch_sill: 0.5,
    design_month: :august,
  }
}

// The fall is 1 m in every month, so the sample ladder has five drops of 200 mm.
pub fn sample_river() -> River {
  River { usual: List.filled(12, Levels { upstream: 11, downstream: 10 }) }
}

// Sets both levels of one water.
pub fn set_water(
  edit site: River,
  month: Month,
  water: Water,
  upstream: Level?,
  downstream: Level?,
) {
  site.set(month, water, :upstream, upstream)
  site.set(month, water, :downstream, downstream)
}

// Moves every usual level, as if the survey had another datum.
pub fn raise_river(edit site: River, rise: Meters) {
  for month in Month.all {
    Levels { upstream, downstream } = site.at(month, :usual)
    set_water(edit site, month, :usual, upstream + rise, downstream + rise)
  }
}

pub fn sample_climb(
  built: Ladder = sample_ladder(),
  upstream: Level = 11,
  downstream: Level = 10,
) -> Climb {
  Climb(Channel(built, sample_river()), Levels { upstream, downstream })
}

// A fish that can only just make the sample climb, on every count.
pub fn tight_limits() -> Limits {
  Limits {
    max_drop: 200,
    max_speed: 1.98,
    max_churn: 150,
    max_run: 3,
    min_opening_width: 0.3,
    min_water_over_sill: 0.9,
    min_pool_depth: 1,
    min_pool_length: 3,
    keeps_to_bed: true,
  }
}

// The river below is 0.5 m higher in January, and 0.2 m lower in May. Trout pass in January and
// August, but May's entrance is too high for them. Minnows tire before the bend in every month.
pub fn sample_design() -> Design {
  var site = sample_river()
  site.set(:january, :usual, :downstream, 10.5)
  site.set(:may, :usual, :downstream, 9.8)
  limits = Limits { ..tight_limits(), min_water_over_sill: 0.3, min_pool_depth: 0.5 }
  trout = Species { name: "Trout", shape: :sleek, season: [:january, :may, :august], limits }
  minnow = Species {
    name: "Minnow",
    shape: :deep,
    season: [:june],
    limits: Limits { ..limits, max_drop: 300, max_speed: 2.5, max_churn: 250, max_run: 2 },
  }

  Design { site: "Test Weir", river: site, species: [trout, minnow], ladder: sample_ladder() }
}

// One undemanding fish, which migrates in July, at nine straight pools that are set for May.
pub fn nine_pools(levels: Levels, keeps_to_bed: Bool) -> Design {
  limits = Limits {
    max_drop: 300,
    max_speed: 2.5,
    max_churn: 300,
    max_run: 20,
    min_opening_width: 0.1,
    min_water_over_sill: 0.15,
    min_pool_depth: 0.1,
    min_pool_length: 1,
    keeps_to_bed,
  }

  Design {
    site: "Test Weir",
    river: River { usual: List.filled(12, levels) },
    species: [Species { name: "Test fish", shape: :sleek, season: [:july], limits }],
    ladder: Ladder { ..sample_ladder(), pools: evenly_spaced(9, 0), design_month: :may },
  }
}

pub const dry_may = Extreme { upstream: 14.01, downstream: 12.11 }
pub const wet_may = Extreme { upstream: 14.60, downstream: 12.50 }

// Alder Mill Weir, whose usual water in May is 14.11 and 12.31.
pub fn mill_weir_in_may(low: Extreme = Extreme {}, high: Extreme = Extreme {}) -> Design {
  var mill = examples.mill_weir
  set_water(edit mill.river, :may, :low, low.upstream, low.downstream)
  set_water(edit mill.river, :may, :high, high.upstream, high.downstream)
  mill
}

// Alder Mill Weir with low and high water in every month.
pub fn ranging_mill_weir() -> Design {
  var mill = examples.mill_weir
  for month in Month.all {
    Levels { upstream, downstream } = examples.mill_weir.river.at(month, :usual)
    set_water(edit mill.river, month, :low, upstream - 0.1, downstream - 0.2)
    set_water(edit mill.river, month, :high, upstream + 0.3, downstream + 0.5)
  }

  mill
}
