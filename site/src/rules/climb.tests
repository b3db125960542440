import ./ladder { Ladder }
import ./river { River }
import ./samples { sample_climb, sample_ladder }

test "the sample ladder has the figures that were worked out by hand" {
  found = sample_climb()
  expect found.liters_per_second == 458
  expect found.openings.all(it => it.drop == 200 and it.speed == 1.98 and it.water_over_sill == 1.1)
  expect found.openings.map(it => it.sill) == [9100, 9300, 9500, 9700, 9900]
  expect found.pools.map(it => it.bed) == [9200, 9400, 9600, 9800]
  expect found.pools.all(it => it.depth == 1)
  expect found.pools.map(it => it.churn) == [150, 150, 75, 150]
}

test "a notch has less water over its sill than a slot" {
  found = sample_climb(built: Ladder { ..sample_ladder(), opening: :notch })
  expect found.openings.all(it => it.drop == 200 and it.water_over_sill == 0.6)
  expect found.liters_per_second == 183
}

test "a pool is churned by the drop above it" {
  found = sample_climb(downstream: 9.8)
  expect found.openings.map(it => it.drop) == [276, 249, 234, 224, 217]

  // That's 9810 × 0.4766 m³/s × 0.249 m, in 3 m × 2 m × 0.876 m.
  expect found.pools[0].churn == 221
}

test "nothing moves in a ladder that's dry, or drowned" {
  for found in [sample_climb(upstream: 9.8, downstream: 9), sample_climb(downstream: 11)] {
    expect found.liters_per_second == 0
    expect found.openings.all(it => it.speed == 0) and found.pools.all(it => it.churn == 0)
  }
}

test "a pool or a sill that's above the water has none" {
  found = sample_climb(upstream: 9.8, downstream: 9.35)
  expect found.surface == [9350, 9350, 9350, 9500, 9700, 9800]
  expect found.openings.map(it => it.water_over_sill) == [0.25, 0.05, 0, 0, 0]
  expect found.pools.map(it => it.depth) == [0.15, 0, 0, 0]
}

test "any levels can be worked out, however odd" (built: Ladder, usual: Levels, levels: Levels) {
  found = Climb(Channel(built, River { months: List.filled(12, usual) }), levels)
  expect found.pools.all(it => it.depth >= 0 and it.churn >= 0)
}
