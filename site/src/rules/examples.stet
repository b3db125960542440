// Made-up sites. Each has a first sketch of a ladder, which leaves the designer something to mend.
import ./design { Design }
import ./ladder { Ladder, evenly_spaced }
import ./library
import ./river { Level, Levels, River }
import ./year { Year }

fn river_of(upstream: [Level], downstream: [Level]) -> River {
  River {
    months: List.filled_by(12, i => Levels { upstream: upstream[i], downstream: downstream[i] }),
  }
}

pub const mill_weir = Design {
  site: "Alder Mill Weir",
  river: river_of(
    [14.42, 14.38, 14.30, 14.20, 14.11, 14.04, 14.00, 13.98, 14.04, 14.17, 14.31, 14.40],
    [12.86, 12.79, 12.64, 12.46, 12.31, 12.20, 12.13, 12.10, 12.20, 12.42, 12.66, 12.82],
  ),
  species: [library.salmon, library.trout, library.barbel, library.lamprey, library.roach],
  ladder: Ladder {
    pools: evenly_spaced(10, 1),
    pool_length: 2.8,
    pool_width: 1.9,
    pool_depth: 0.85,
    opening: :slot,
    opening_width: 0.3,
    notch_sill: 0.3,
    design_month: :may,
  },
}

const hill_dam = Design {
  site: "Corrie Burn Dam",
  river: river_of(
    [
      212.36, 212.32, 212.30, 212.22, 212.14, 212.08, 212.05, 212.09, 212.18, 212.29, 212.35,
      212.38,
    ],
    [
      207.42, 207.36, 207.31, 207.18, 207.04, 206.95, 206.90, 206.97, 207.12, 207.31, 207.41,
      207.46,
    ],
  ),
  species: [library.salmon, library.trout, library.grayling],
  ladder: Ladder {
    pools: evenly_spaced(21, 2),
    pool_length: 3,
    pool_width: 2,
    pool_depth: 1.2,
    opening: :notch,
    opening_width: 0.5,
    notch_sill: 0.65,
    design_month: :october,
  },
}

const lowland_sluice = Design {
  site: "Fenmouth Sluice",
  river: river_of(
    [3.42, 3.38, 3.30, 3.22, 3.18, 3.15, 3.12, 3.10, 3.14, 3.22, 3.32, 3.40],
    [3.10, 2.96, 2.70, 2.42, 2.24, 2.10, 2.02, 2.00, 2.12, 2.44, 2.78, 3.04],
  ),
  species: [library.eel, library.shad, library.roach, library.bullhead],
  ladder: Ladder {
    pools: evenly_spaced(7, 1),
    pool_length: 3.2,
    pool_width: 2.4,
    pool_depth: 1.1,
    opening: :slot,
    opening_width: 0.45,
    notch_sill: 0.4,
    design_month: :june,
  },
}

pub const all: List<Design> = [mill_weir, hill_dam, lowland_sluice]

test "each example passes some fish and stops others" {
  for example in all {
    tally = Year(example.ladder, example.river).tally(example.species)
    expect 0 < tally.passable < tally.wanted
  }
}
