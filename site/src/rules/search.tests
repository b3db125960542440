import ./examples
import ./samples { nine_pools, sample_design }
import ./species { Species }

test "every example can be opened to all its fish" {
  set_time_limit(120s)
  brief = examples.all[each(0..3)]
  var best = brief.ladder
  for start in starting_points(brief) { best = better_of(brief, best, trimmed(brief, start)) }
  expect passable(brief, best) == brief.species.sum(fish => fish.season.size)
  expect best.pools.size < 30 and best.pool_length < 4
}

test "any limits give ladders that can be built" (limits: Limits) {
  fish = Species { name: "Odd fish", shape: :long, season: [:may], limits }
  expect starting_points(Design { ..sample_design(), species: [fish] }).size == 8
}

test "a ladder that passes nothing isn't offered for being small" {
  var brief = sample_design()
  for edit fish in brief.species { fish.limits.min_pool_length = 20 }
  expect better_of(brief, brief.ladder, sized(brief.ladder, 0)) == brief.ladder
}

test "of two ladders that pass as many, the one with less to dig is kept" {
  brief = sample_design()
  small = brief.ladder
  large = each(
    Ladder { ..small, pool_length: 3.05 },
    Ladder { ..small, pool_width: 2.05 },
    Ladder { ..small, pool_depth: 1.05 },
  )
  expect passable(brief, small) == 2 and passable(brief, large) == 2
  expect better_of(brief, small, large) == small and better_of(brief, large, small) == small
}

test "the search designs for the driest and the steepest of the migration months" {
  var brief = sample_design()
  brief.river.set(:august, river.Levels { upstream: 10.9, downstream: 10 })
  brief.river.set(:december, river.Levels { upstream: 10.5, downstream: 8 })
  expect hardest_months(brief) == [:may, :august]
}

test "a suggestion has just enough bends for the species that tires soonest" {
  var brief = sample_design()
  brief.species[0].limits.max_run = 99
  for max_run in 1..=max_pools + 1 {
    brief.species[1].limits.max_run = max_run
    for count in 1..=max_pools {
      built = Ladder { ..brief.ladder, pools: with_rests(brief, count) }
      expect (count + 1).all_below(at => built.run_at(at) <= max_run)

      // With one bend fewer, the runs couldn't hold all the openings.
      expect built.bend_count() * max_run < count + 1
    }
  }
}

test "trimming a ladder never loses a month" {
  brief = sample_design()
  for start in starting_points(brief) {
    expect passable(brief, trimmed(brief, start)) >= passable(brief, start)
  }
}

test "where only the wall calls for wide pools, they're trimmed to twice the slot's width" {
  var brief = nine_pools(river.Levels { upstream: 10.1, downstream: 10 }, true)
  width = Meters.units(each(45, 60, 80))
  (brief.species[0].limits.min_opening_width, brief.species[0].limits.max_churn) = (width, 1000)
  var best = brief.ladder
  for start in starting_points(brief) { best = better_of(brief, best, trimmed(brief, start)) }
  expect passable(brief, best) == 1
  expect best.opening_width == width and best.pool_width == width * 2
}
