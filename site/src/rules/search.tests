import ./examples
import ./river { Water }
import ./samples { nine_pools, ranging_mill_weir, sample_design, set_water }
import ./species { Species }

fn suggested(brief: Design) -> Ladder {
  suggestion(brief, () => true) else panic("nothing stops the search")
}

test "every example can be opened to all its fish" {
  set_time_limit(120s)
  brief = each(examples.all)
  best = suggested(brief)
  expect passable(brief, best) == brief.species.sum(fish => fish.season.size)
  expect best.pools.size < 30 and best.pool_length < 4
}

test "a search that's stopped partway tries no more, and suggests nothing" {
  var tries_left = each(0, 1, starting_points(sample_design()).size - 1)
  found = suggestion(sample_design(), () => {
    tries_left -= 1
    tries_left >= 0
  })

  expect found is none and tries_left == -1
}

test "any limits give ladders that can be built" (limits: Limits) {
  fish = Species { name: "Odd fish", shape: :long, season: [:may], limits }
  expect starting_points(Design { ..sample_design(), species: [fish] }).size == 8
}

test "a ladder that passes nothing isn't offered for being small" {
  var brief = sample_design()
  for edit fish in brief.species { fish.limits.min_pool_length = 20 }
  expect better_of(brief, brief.ladder, sized(brief.ladder, 0)) == brief.ladder
}

test "of two ladders that pass as many, the one with less to dig is kept" {
  brief = sample_design()
  small = brief.ladder
  large = each(
    Ladder { ..small, pool_length: 3.05 },
    Ladder { ..small, pool_width: 2.05 },
    Ladder { ..small, pool_depth: 1.05 },
  )
  expect passable(brief, small) == 2 and passable(brief, large) == 2
  expect better_of(brief, small, large) == small and better_of(brief, large, small) == small
}

test "the search designs for the driest and the steepest of the migration months" {
  var brief = sample_design()
  set_water(edit brief.river, :august, :usual, 10.9, 10)
  set_water(edit brief.river, :december, :usual, 10.5, 8)
  expect hardest_months(brief) == [:may, :august]
}

test "a suggestion has just enough bends for the species that tires soonest" {
  var brief = sample_design()
  brief.species[0].limits.max_run = 99
  for max_run in 1..=max_pools + 1 {
    brief.species[1].limits.max_run = max_run
    for count in 1..=max_pools {
      built = Ladder { ..brief.ladder, pools: with_rests(brief, count) }
      expect (count + 1).all_below(at => built.run_at(at) <= max_run)

      // With one bend fewer, the runs couldn't hold all the openings.
      expect built.bend_count() * max_run < count + 1
    }
  }
}

test "trimming a ladder never loses a month" {
  brief = sample_design()
  for start in starting_points(brief) {
    expect passable(brief, trimmed(brief, start)) >= passable(brief, start)
  }
}

test "where only the wall calls for wide pools, they're trimmed to twice the slot's width" {
  var brief = nine_pools(river.Levels { upstream: 10.1, downstream: 10 }, true)
  width = Meters.units(each(45, 60, 80))
  (brief.species[0].limits.min_opening_width, brief.species[0].limits.max_churn) = (width, 1000)
  best = suggested(brief)
  expect passable(brief, best) == 1
  expect best.opening_width == width and best.pool_width == width * 2
}

test "each example with no low or high levels gets just this suggestion" {
  set_time_limit(120s)
  (example, expected) = each(
    (examples.mill_weir, "14 of 2.70 by 1.80 by 0.80, 2 bends, slot 0.30, sill 0.40, july"),
    (examples.corrie_burn_dam, "27 of 2.70 by 1.80 by 0.80, 3 bends, notch 0.30, sill 0.40, july"),
    (examples.fenmouth_sluice, "9 of 3.00 by 2.00 by 1.00, 1 bends, slot 0.45, sill 0.50, july"),
  )
  found = suggested(example)
  size = "{found.pools.size} of {found.pool_length} by {found.pool_width} by {found.pool_depth}"
  openings = "{found.opening.name} {found.opening_width}, sill {found.notch_sill}"
  expect "{size}, {found.bend_count()} bends, {openings}, {found.design_month.name}" == expected
}

test "a suggestion is sized for all three waters" {
  set_time_limit(120s)
  brief = ranging_mill_weir()
  found = suggested(brief)
  expect passable(brief, found) == 23 and found.pools.size == 16
}

test "a suggestion is deep enough for a river that sinks far, whichever water it's entered as" {
  set_time_limit(120s)
  var brief = nine_pools(river.Levels { upstream: 11, downstream: 10 }, true)
  water = each(Water.low, Water.high)
  brief.river.set(:july, water, :downstream, 8.7)
  if each(true, false) { brief.river.set(:july, water, :upstream, 9.7) }
  expect passable(brief, brief.ladder) == 0 and passable(brief, suggested(brief)) == 1
}

test "a low water that no ladder could serve, or that no fish meets, doesn't deepen the pools" {
  set_time_limit(120s)
  var brief = nine_pools(river.Levels { upstream: 11, downstream: 10 }, true)
  brief.species[0].season = [:june, :july]
  depth = suggested(brief).pool_depth
  brief.river.set(:january, :low, :downstream, 9.5)
  expect drawdown(brief) == 0
  brief.river.set(:july, :low, :upstream, 1.1)
  expect suggested(brief).pool_depth == depth
}
