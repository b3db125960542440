// Round numbers for the tests, so that their answers can be worked out by hand.
import ./climb { Climb }
import ./hydraulics { Channel }
import ./ladder { Ladder }
import ./river { Level, Levels, River }
import ./species { Limits }

// Four pools of 3 m by 2 m by 1 m, of which the third is a bend.
pub fn sample_ladder() -> Ladder {
  Ladder {
    pools: [:straight, :straight, :bend, :straight],
    pool_length: 3,
    pool_width: 2,
    pool_depth: 1,
    opening: :slot,
    opening_width: 0.3,
    notch_sill: 0.5,
    design_month: :august,
  }
}

// The fall is 1 m in every month, so the sample ladder has five drops of 200 mm.
pub fn sample_river() -> River {
  River { months: List.filled(12, Levels { upstream: 11, downstream: 10 }) }
}

pub fn sample_climb(
  built: Ladder = sample_ladder(),
  upstream: Level = 11,
  downstream: Level = 10,
) -> Climb {
  Climb(Channel(built, sample_river()), Levels { upstream, downstream })
}

// A fish that can only just make the sample climb, on every count.
pub fn tight_limits() -> Limits {
  Limits {
    max_drop: 200,
    max_speed: 1.98,
    max_churn: 150,
    max_run: 3,
    min_opening_width: 0.3,
    min_water_over_sill: 1.1,
    min_pool_depth: 1,
    min_pool_length: 3,
    keeps_to_bed: true,
  }
}
