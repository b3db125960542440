import ./examples
import ./samples { sample_design }
import ./species { Species }

test "every example can be opened to all its fish" {
  set_time_limit(120s)
  brief = examples.all[each(0..3)]
  var best = brief.ladder
  for start in starting_points(brief) { best = better_of(brief, best, trimmed(brief, start)) }
  expect passable(brief, best) == brief.species.sum(fish => fish.season.size)
  expect best.pools.size < 30 and best.pool_length < 4
}

test "any limits give ladders that can be built" (limits: Limits) {
  fish = Species { name: "Odd fish", shape: :long, season: [:may], limits }
  expect starting_points(Design { ..sample_design(), species: [fish] }).size == 8
}

test "a ladder that passes nothing isn't offered for being small" {
  var brief = sample_design()
  for edit fish in brief.species { fish.limits.min_pool_length = 20 }
  expect better_of(brief, brief.ladder, sized(brief.ladder, 0)) == brief.ladder
}
