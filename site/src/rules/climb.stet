// What a fish meets on its way up the ladder, at one pair of river levels.
import ./formulas
import ./hydraulics { Channel }
import ./ladder { Ladder, OpeningKind, PoolKind }
import ./profile
import ./river { Levels }
import ./units {
  Meters, MetersPerSecond, Millimeters, WattsPerCubicMeter, in_meters, millimeters, nearest,
  nearest_centimeter, nearest_millimeter, rounds_to,
}

// Each figure is rounded as the page shows it, so a verdict never disagrees with what's shown. The
// drop is the section's, which the schedule gives only to the centimeter.
pub data Opening {
  kind: OpeningKind,
  width: Meters,
  pool_width: Meters,  // A straight pool's, even if the opening leads into a bend.
  sill: Millimeters,
  water_over_sill: Meters,
  tailwater: Meters,  // The water over the sill on its downstream side.
  drop: Millimeters,
  speed: MetersPerSecond,
  run: Int,  // The openings climbed since the last rest, counting this one.
}

pub data Pool {
  kind: PoolKind,
  length: Meters,
  width: Meters,
  bed: Millimeters,
  depth: Meters,
  churn: WattsPerCubicMeter,
}

// Whether `depth` is how far the water stands above the concrete, and nothing if it doesn't.
pub spec fn is_depth(depth: Meters, water: Millimeters, concrete: Millimeters) -> Bool {
  if water > concrete { rounds_to(water - concrete, depth) } else { depth == 0 }
}

// Whether `speed` is √(2gΔh) to the nearest centimeter a second. A near tie may go either way.
pub spec fn is_speed_of(speed: MetersPerSecond, drop: Millimeters) -> Bool {
  opaque
  (F64(speed.units) - (2.0 * 9.81 * (F64(drop) / 1000.0)).sqrt() * 100.0).abs() <= 0.51
}

// `surface` has the level of the river below, of each pool, and of the river above.
pub type Climb {
  pub readonly levels: Levels,
  pub readonly liters_per_second: Int,
  pub readonly surface: List<Millimeters>,
  pub readonly openings: List<Opening>,
  pub readonly pools: List<Pool>,
}
  // There's always one more drop than pools.
  claim @openings.size == @pools.size + 1
  // The drops add up to the difference between the river levels.
  claim @openings.sum(opening => opening.drop) == @levels.fall()
  // Each drop is the step in the water's surface at its opening.
  claim @surface.size == @openings.size + 1
  claim every i, opening in @openings { opening.drop == @surface[i + 1] - @surface[i] }
  // Water never runs uphill to make the sum come out.
  claim if @levels.fall() >= 0 {
    every opening in @openings { opening.drop >= 0 }
  }
  // The surface begins and ends at the river's own levels.
  claim @surface[0] == @levels.downstream.units * 10
  claim @surface[@openings.size] == @levels.upstream.units * 10
  // Each depth is measured from that surface down to the concrete. A sill has one on each side.
  claim every i, pool in @pools { is_depth(pool.depth, @surface[i + 1], pool.bed) }
  claim every i, opening in @openings {
    is_depth(opening.water_over_sill, @surface[i + 1], opening.sill)
  }
  claim every i, opening in @openings { is_depth(opening.tailwater, @surface[i], opening.sill) }
  // Each jet has the speed of its own drop, and a dry sill has no jet.
  claim if @levels.fall() >= 0 {
    every i, opening in @openings {
      if @surface[i + 1] > opening.sill {
        is_speed_of(opening.speed, opening.drop)
      } else {
        opening.speed == 0
      }
    }
  }

pub spec fn has_openings_of(route: Climb, built: Ladder) -> Bool {
  route.openings.size == built.pools.size + 1 and every i, opening in route.openings {
    opening.kind == built.opening
      and opening.width == built.opening_width
      and opening.pool_width == built.pool_width
      and opening.run == built.run_at(i)
  }
}

// The widths are spelled out, so that a slip in `width_of` can't change this too.
pub spec fn has_pools_of(route: Climb, built: Ladder) -> Bool {
  route.pools.size == built.pools.size and every i, pool in route.pools {
    pool.kind == built.pools[i]
      and pool.length == built.pool_length
      and pool.width.units == built.pool_width.units * (if pool.kind == :bend { 2 } else { 1 })
  }
}

pub fn Climb.new(channel: Channel, levels: Levels) -> Climb {
  claim result.levels == levels

  // The openings and pools that are judged are the ones that were designed.
  claim has_openings_of(result, channel.ladder)
  claim has_pools_of(result, channel.ladder)

  // The concrete is where the channel has it, whatever the river does.
  claim every i, opening in result.openings { opening.sill == nearest_millimeter(channel.sill(i)) }
  claim every i, pool in result.pools { pool.bed == nearest_millimeter(channel.bed_of_pool(i)) }

  settled = channel.settle(levels)
  pool_count = channel.ladder.pools.size
  proposed = List.filled_by(pool_count, i => nearest_millimeter(settled.pool_levels[i]))
  surface = profile.surface(millimeters(levels.downstream), proposed, millimeters(levels.upstream))
  drops = profile.drops(surface)

  var openings = List<Opening>()
  for i, drop in drops {
    openings.push(measure_opening(channel, i, surface[i + 1], drop))
  }

  pools = List.filled_by(
    pool_count,
    i => measure_pool(channel, i, surface[i + 1], drops[i + 1], settled.flow),
  )
  Climb { levels, liters_per_second: nearest(settled.flow * 1000.0), surface, openings, pools }
}

// The same flow passes every opening. A trickle that's shown as 0 L/s doesn't count.
pub fn Climb.is_flowing(self) -> Bool { @liters_per_second > 0 }

fn measure_opening(
  channel: Channel,
  index: Size,
  level_above: Millimeters,
  drop: Millimeters,
) -> Opening {
  sill = nearest_millimeter(channel.sill(index))
  is_wet = level_above > sill
  Opening {
    kind: channel.ladder.opening,
    width: channel.ladder.opening_width,
    pool_width: channel.ladder.pool_width,
    sill,
    water_over_sill: nearest_centimeter(max(level_above - sill, 0)),
    tailwater: nearest_centimeter(max(level_above - drop - sill, 0)),
    drop,
    speed: if is_wet { speed_of(drop.abs()) } else { 0 },
    run: channel.ladder.run_at(index),
  }
}

fn speed_of(drop: Millimeters) -> MetersPerSecond {
  // No two river levels are 10 km apart.
  claim if 0 <= drop <= 10_000_000 { is_speed_of(result, drop) }

  MetersPerSecond.units(nearest(formulas.jet_speed(in_meters(drop)) * 100.0))
}

// A pool is churned by the water that falls into it, from the opening at its upstream end.
fn measure_pool(
  channel: Channel,
  index: Size,
  level: Millimeters,
  drop_in: Millimeters,
  flow: F64,
) -> Pool {
  kind = channel.ladder.pools[index]
  (length, width) = (channel.ladder.pool_length, channel.ladder.width_of(kind))
  bed = nearest_millimeter(channel.bed_of_pool(index))
  depth = max(level - bed, 0)
  volume = F64(length) * F64(width) * in_meters(depth)
  churn = nearest(formulas.churn(flow, in_meters(drop_in), volume))
  Pool { kind, length, width, bed, depth: nearest_centimeter(depth), churn }
}
