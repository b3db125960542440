// Works out where the water settles in a ladder. The concrete stays put while the river moves, so
// outside the design month the drops differ: a high river below drowns the lowest openings, and a
// low one leaves the entrance with more than its share.
import ./formulas
import ./ladder { Ladder }
import ./river { Levels, River }
import ./roots { find_root }
import ./units { Meters, is_millimeter_of, nearest_millimeter, rounding_keeps_close }

// A ladder that has been set into its site. Heights are in meters above the datum.
pub data Channel { ladder: Ladder, entrance_bed: F64, rise_per_pool: F64 }

pub fn Channel.new(ladder: Ladder, river: River) -> Channel {
  levels = river.at(ladder.design_month, :usual)
  fall = max(F64(levels.upstream) - F64(levels.downstream), 0.0)
  rise_per_pool = fall / F64(ladder.pools.size + 1)

  // The bed slopes, and a pool's depth is measured at its middle.
  first_pool_bed = F64(levels.downstream) + rise_per_pool - F64(ladder.pool_depth)
  Channel { ladder, entrance_bed: first_pool_bed - rise_per_pool / 2.0, rise_per_pool }
}

pub fn Channel.bed_at_opening(self, opening: Int) -> F64 {
  @entrance_bed + @rise_per_pool * F64(opening)
}

pub fn Channel.bed_of_pool(self, pool: Int) -> F64 { @bed_at_opening(pool) + @rise_per_pool / 2.0 }

pub fn Channel.sill(self, opening: Int) -> F64 {
  @bed_at_opening(opening) + F64(@ladder.sill_height())
}

// The design month's fall, shared equally among the openings.
pub spec fn design_drop(built: Ladder, site: River) -> F64 {
  levels = site.at(built.design_month, :usual)
  max(F64(levels.upstream) - F64(levels.downstream), 0.0) / F64(built.pools.size + 1)
}

// A bed lies one pool's depth under a surface that rises by those drops.
pub spec fn design_bed(built: Ladder, site: River, pool: Int) -> F64 {
  drop = design_drop(built, site)
  F64(site.at(built.design_month, :usual).downstream)
    + drop * F64(pool)
    + drop
    - F64(built.pool_depth)
}

// A slot reaches the sloping bed halfway between two pools, and a notch stops above it.
pub spec fn design_sill(built: Ladder, site: River, opening: Int) -> F64 {
  bed = design_bed(built, site, opening) - design_drop(built, site) / 2.0
  height: Meters = if built.opening == :notch { built.notch_sill } else { 0 }
  bed + F64(height)
}

pub proof fn channel_follows_design(built: Ladder, site: River, step: Int) {
  require 0 <= step <= built.pools.size

  spec channel = Channel(built, site)
  claim is_millimeter_of(
    nearest_millimeter(channel.bed_of_pool(step)),
    design_bed(built, site, step),
  )
  claim is_millimeter_of(nearest_millimeter(channel.sill(step)), design_sill(built, site, step))

  // The prover needs a range for each float before it can bound the rounding.
  prove 0.0 <= channel.rise_per_pool <= 5000.0
  prove channel.entrance_bed.abs() <= 20_000.0
  prove channel.bed_at_opening(step).abs() <= 300_000.0
  spec bed = design_bed(built, site, step) - design_drop(built, site) / 2.0
  prove (channel.bed_at_opening(step) - bed).abs() <= 1e-8
  raising_keeps_close(channel.bed_at_opening(step), bed, F64(built.sill_height()))
  rounding_keeps_close(channel.bed_of_pool(step), design_bed(built, site, step))
  rounding_keeps_close(channel.sill(step), design_sill(built, site, step))
}

proof fn raising_keeps_close(found: F64, exact: F64, height: F64) {
  require found.abs() <= 300_000.0, (found - exact).abs() <= 1e-8, 0.0 <= height <= 2.0
  claim (found + height).abs() <= 1e6 and ((found + height) - (exact + height)).abs() <= 1e-7
}

// `flow` is in cubic meters a second.
pub data Settled { flow: F64, pool_levels: List<F64> }

// The same flow passes every opening, so this looks for the one that backs the water up from the
// river below to just the level of the river above.
pub fn Channel.settle(self, levels: Levels) -> Settled {
  (downstream, upstream) = (F64(levels.downstream), F64(levels.upstream))
  exit = @ladder.pools.size
  if upstream < downstream {
    // A ladder that runs backward passes no fish, so there's no need for a closer answer.
    share = (upstream - downstream) / F64(exit + 1)
    return Settled {
      flow: 0.0,
      pool_levels: List.filled_by(exit, i => downstream + share * F64(i + 1)),
    }
  }

  width = F64(@ladder.opening_width)
  most = formulas.discharge(@ladder.opening, width, upstream - @sill(exit), 0.0)
  flow = find_root(0.0, most, tried => @backwater(tried, downstream)[exit] - upstream)
  Settled { flow, pool_levels: @backwater(flow, downstream)[..exit] }
}

// The level on the upstream side of each opening.
fn Channel.backwater(self, flow: F64, downstream: F64) -> List<F64> {
  var level = downstream, levels = List<F64>()
  for opening in 0..=@ladder.pools.size {
    sill = @sill(opening)
    level =
      sill + formulas.head_for(@ladder.opening, F64(@ladder.opening_width), flow, level - sill)
    levels.push(level)
  }

  levels
}
