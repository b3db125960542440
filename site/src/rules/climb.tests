import ./ladder { PoolCount }
import ./plain_water
import ./river { River }
import ./samples { sample_climb, sample_ladder, sample_river, set_water }

test "the sample ladder has the figures that were worked out by hand" {
  found = sample_climb()
  expect found.liters_per_second == 458
  expect found.openings.all(it => it.drop == 200 and it.speed == 1.98 and it.water_over_sill == 1.1)
  expect found.openings.all(it => it.tailwater == 0.9)
  expect found.openings.map(it => it.sill) == [9100, 9300, 9500, 9700, 9900]
  expect found.pools.map(it => it.bed) == [9200, 9400, 9600, 9800]
  expect found.pools.all(it => it.depth == 1)
  expect found.pools.map(it => it.churn) == [150, 150, 75, 150]
}

test "a notch has less water over its sill than a slot" {
  found = sample_climb(built: Ladder { ..sample_ladder(), opening: :notch })
  expect found.openings.all(it => it.drop == 200 and it.water_over_sill == 0.6)
  expect found.liters_per_second == 183
}

test "a pool is churned by the drop above it" {
  found = sample_climb(downstream: 9.8)
  expect found.openings.map(it => it.drop) == [276, 249, 234, 224, 217]

  // That's 9810 × 0.4766 m³/s × 0.249 m, in 3 m × 2 m × 0.876 m.
  expect found.pools[0].churn == 221
}

test "nothing moves in a ladder that's dry, or drowned" {
  for found in [sample_climb(upstream: 9.8, downstream: 9), sample_climb(downstream: 11)] {
    expect found.liters_per_second == 0
    expect found.openings.all(it => it.speed == 0) and found.pools.all(it => it.churn == 0)
  }
}

test "a pool or a sill that's above the water has none" {
  found = sample_climb(upstream: 9.8, downstream: 9.35)
  expect found.surface == [9350, 9350, 9350, 9500, 9700, 9800]
  expect found.openings.map(it => it.water_over_sill) == [0.25, 0.05, 0, 0, 0]
  expect found.openings.map(it => it.tailwater) == [0.25, 0.05, 0, 0, 0]
  expect found.pools.map(it => it.depth) == [0.15, 0, 0, 0]
}

test "any levels can be worked out, however odd" (built: Ladder, usual: Levels, levels: Levels) {
  found = Climb(Channel(built, River { usual: List.filled(12, usual) }), levels)
  expect found.pools.all(it => it.depth >= 0 and it.churn >= 0)
}

// In centimeters. Two levels that are generated apart are seldom near enough to make a weir.
type Datum = Int where -49_000 <= it <= 890_000
type Fall = Int where 0 <= it <= 2000
type Swing = Int where -300 <= it <= 300

fn levels_at(downstream: Int, fall: Int) -> Levels {
  Levels { upstream: Meters.units(downstream + fall), downstream: Meters.units(downstream) }
}

// Generated lists are mostly short, so this repeats a ladder's pools to make up the count.
fn stretched(built: Ladder, count: PoolCount) -> Ladder {
  Ladder { ..built, pools: List.filled_by(count, i => built.pools[i % built.pools.size]) }
}

test "the flow, levels and churn are those of a plain model" (
  sketch: Ladder,
  count: PoolCount,
  datum: Datum,
  fall: Fall,
  below: Swing,
  above: Swing,
) {
  set_time_limit(120s)
  built = stretched(sketch, count)
  usual = levels_at(datum, fall)
  levels = levels_at(datum + below, max(fall + above - below, 0))
  found = Climb(Channel(built, River { usual: List.filled(12, usual) }), levels)
  model = plain_water.settle(built, usual, levels)

  // Rounding moves a figure by up to half of its last digit.
  expect F64(found.liters_per_second).is_near(model.flow * 1000.0, 0.6)
  for i, level in found.surface { expect F64(level).is_near(model.surface[i] * 1000.0, 0.6) }

  for i, pool in found.pools {
    depth = F64(found.surface[i + 1] - pool.bed) / 1000.0
    watts = 9.81 * model.flow * F64(found.openings[i + 1].drop)
    churn = if depth > 0.0 { watts / (F64(pool.length) * F64(pool.width) * depth) } else { 0.0 }

    expect F64(pool.churn).is_near(churn, 0.6)
  }
}

test "at any weir, the design month has equal drops and pools of the chosen depth" (
  sketch: Ladder,
  count: PoolCount,
  datum: Datum,
  fall: Fall,
) {
  built = stretched(sketch, count)
  var site = sample_river()
  usual = levels_at(datum, fall)
  set_water(edit site, built.design_month, :usual, usual.upstream, usual.downstream)
  found = Climb(Channel(built, site), site.at(built.design_month, :usual))

  // Above a wall, the water is half a drop deeper than the pool. It can't top a higher sill.
  if built.opening == :notch
      and (built.notch_sill - built.pool_depth).units * 2 * (count + 1) > fall {
    expect found.liters_per_second == 0 and found.openings.all(it => it.water_over_sill == 0)
    return
  }

  drops = found.openings.map(it => it.drop).sorted()
  expect drops[count] - drops[0] <= 1
  expect found.pools.all(it => it.depth == built.pool_depth)
}

test "sills that are above the design month's water hold it back, so the drops can't be equal" {
  found = sample_climb(built: Ladder { ..sample_ladder(), opening: :notch, notch_sill: 1.2 })
  expect found.openings.map(it => it.drop) == [300, 200, 200, 200, 100]
  expect found.liters_per_second == 0 and found.pools.all(it => it.depth == 1.1)
}

test "a river that runs backward shares its fall equally, and has no flow or churn worked out" {
  found = sample_climb(downstream: 11.5)
  expect found.openings.all(it => it.drop == -100 and it.speed == 1.4)
  expect found.liters_per_second == 0 and found.pools.all(it => it.churn == 0)
}
