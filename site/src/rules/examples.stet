// Made-up sites. Each has a first sketch of a ladder, which leaves the designer something to mend.
import ./design { Design }
import ./ladder { Ladder, evenly_spaced }
import ./library
import ./river { Extreme, Extremes, Level, Levels, River }
import ./wording
import ./year { Year }

fn river_of(upstream: [Level], downstream: [Level]) -> River {
  River {
    usual: List.filled_by(12, i => Levels { upstream: upstream[i], downstream: downstream[i] }),
  }
}

fn extremes_of(upstream: [Level], downstream: [Level]) -> Extremes {
  List.filled_by(12, i => Extreme { upstream: upstream[i], downstream: downstream[i] })
}

pub const mill_weir = Design {
  site: "Alder Mill Weir",
  river: river_of(
    [14.42, 14.38, 14.30, 14.20, 14.11, 14.04, 14.00, 13.98, 14.04, 14.17, 14.31, 14.40],
    [12.86, 12.79, 12.64, 12.46, 12.31, 12.20, 12.13, 12.10, 12.20, 12.42, 12.66, 12.82],
  ),
  species: [library.salmon, library.trout, library.barbel, library.lamprey, library.roach],
  ladder: Ladder {
    pools: evenly_spaced(10, 1),
    pool_length: 2.8,
    pool_width: 1.9,
    pool_depth: 0.85,
    opening: :slot,
    opening_width: 0.3,
    notch_sill: 0.3,
    design_month: :may,
  },
}

pub const corrie_burn_dam = Design {
  site: "Corrie Burn Dam",
  river: river_of(
    [
      212.36, 212.32, 212.30, 212.22, 212.14, 212.08, 212.05, 212.09, 212.18, 212.29, 212.35,
      212.38,
    ],
    [
      207.42, 207.36, 207.31, 207.18, 207.04, 206.95, 206.90, 206.97, 207.12, 207.31, 207.41,
      207.46,
    ],
  ),
  species: [library.salmon, library.trout, library.grayling],
  ladder: Ladder {
    pools: evenly_spaced(21, 2),
    pool_length: 3,
    pool_width: 2,
    pool_depth: 1.2,
    opening: :notch,
    opening_width: 0.5,
    notch_sill: 0.65,
    design_month: :october,
  },
}

pub const fenmouth_sluice = Design {
  site: "Fenmouth Sluice",
  river: river_of(
    [3.42, 3.38, 3.30, 3.22, 3.18, 3.15, 3.12, 3.10, 3.14, 3.22, 3.32, 3.40],
    [3.10, 2.96, 2.70, 2.42, 2.24, 2.10, 2.02, 2.00, 2.12, 2.44, 2.78, 3.04],
  ),
  species: [library.eel, library.shad, library.roach, library.bullhead],
  ladder: Ladder {
    pools: evenly_spaced(7, 1),
    pool_length: 3.2,
    pool_width: 2.4,
    pool_depth: 1.1,
    opening: :slot,
    opening_width: 0.45,
    notch_sill: 0.4,
    design_month: :june,
  },
}

pub const raven_force_weir = Design {
  site: "Raven Force Weir",
  river: River {
    ..river_of(
      [61.52, 61.48, 61.43, 61.36, 61.30, 61.25, 61.22, 61.24, 61.30, 61.40, 61.47, 61.52],
      [60.02, 59.96, 59.88, 59.77, 59.68, 59.60, 59.56, 59.59, 59.68, 59.83, 59.94, 60.02],
    ),
    low: extremes_of(
      [61.38, 61.36, 61.32, 61.26, 61.20, 61.16, 61.14, 61.15, 61.19, 61.27, 61.34, 61.38],
      [59.80, 59.77, 59.71, 59.62, 59.53, 59.47, 59.44, 59.45, 59.51, 59.63, 59.74, 59.80],
    ),
    high: extremes_of(
      [62.02, 61.94, 61.82, 61.66, 61.55, 61.46, 61.42, 61.50, 61.64, 61.86, 61.98, 62.04],
      [60.28, 60.20, 60.08, 59.93, 59.82, 59.72, 59.68, 59.73, 59.86, 60.07, 60.20, 60.29],
    ),
  },
  species: [library.salmon, library.trout, library.grayling, library.barbel],
  ladder: Ladder {
    pools: evenly_spaced(9, 1),
    pool_length: 2.8,
    pool_width: 1.8,
    pool_depth: 0.95,
    opening: :slot,
    opening_width: 0.3,
    notch_sill: 0.3,
    design_month: :may,
  },
}

pub const all: List<Design> = [mill_weir, corrie_burn_dam, fenmouth_sluice, raven_force_weir]

test "each example passes some fish and stops others" {
  for example in all {
    tally = Year(example.ladder, example.river).tally(example.species)
    expect 0 < tally.passable < tally.wanted
  }
}

test "Raven Force Weir has every level, in order, and loses months at low and at high water" {
  site = raven_force_weir.river
  expect (site.low + site.high).all(it => it.upstream is not none and it.downstream is not none)
  expect wording.level_warnings(site).is_empty() and wording.backflow_warning(site) is none
  flows = Year(raven_force_weir.ladder, site)
  waters =
    raven_force_weir.species.flat_map(fish => fish.season.map(it => flows.verdict(fish, it).water))
  expect waters.has(:low) and waters.has(:high)
}
