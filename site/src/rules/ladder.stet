// What the designer chooses to build. Pools and openings are counted from the downstream end, in
// the order that a fish meets them, so opening 0 leads into pool 0.
import json { Json }
import ./river { Month }
import ./units { Meters }

pub const max_pools = 40

// A slot reaches the bed, and a notch stops at a sill above it.
pub table OpeningKind | label: Str | plural: Str {
  slot                | "Slot"     | "Slots"
  notch               | "Notch"    | "Notches"
}

// A resting bend spans two flights of the ladder, so it's one pool long and two wide.
pub table PoolKind | spans: Int {
  straight         | 1
  bend             | 2
}

pub OpeningKind is Json
pub PoolKind is Json

// The ladder's sizes, and the range of each. Its types, the sliders and the search all go by these.
pub table Dimension | label: Str      | least: Meters | most: Meters {
  pool_length       | "Pool length"   | 1             | 6
  pool_width        | "Pool width"    | 0.8           | 4
  pool_depth        | "Pool depth"    | 0.4           | 2.5
  opening_width     | "Opening width" | 0.1           | 0.8
  notch_sill        | "Sill height"   | 0.1           | 1.5
}

pub fn Dimension.clamp(self, size: Meters) -> Meters { size.clamp(@least, @most) }

// A slider and the search both move a size by this much.
pub const size_step: Meters = 0.05

pub type PoolCount = Int where 1 <= it <= max_pools
pub type PoolLength = Meters where Dimension.pool_length.least <= it <= Dimension.pool_length.most
pub type PoolWidth = Meters where Dimension.pool_width.least <= it <= Dimension.pool_width.most
pub type PoolDepth = Meters where Dimension.pool_depth.least <= it <= Dimension.pool_depth.most

pub type OpeningWidth = Meters
  where Dimension.opening_width.least <= it <= Dimension.opening_width.most

pub type SillHeight = Meters where Dimension.notch_sill.least <= it <= Dimension.notch_sill.most

// In `design_month`, every drop is the same and every pool is `pool_depth` deep.
pub data Ladder {
  pools: List<PoolKind>,
  pool_length: PoolLength,
  pool_width: PoolWidth,
  pool_depth: PoolDepth,
  opening: OpeningKind,
  opening_width: OpeningWidth,
  notch_sill: SillHeight,
  design_month: Month,
} where 1 <= pools.size <= max_pools

pub Ladder is Json

pub fn Ladder.size_of(self, dimension: Dimension) -> Meters {
  match dimension {
    :pool_length => @pool_length
    :pool_width => @pool_width
    :pool_depth => @pool_depth
    :opening_width => @opening_width
    :notch_sill => @notch_sill
  }
}

pub fn Ladder.resize(edit self, dimension: Dimension, size: Meters) {
  claim @size_of(dimension) == size
  claim every other: Dimension {
    other == dimension or @size_of(other) == (old self).size_of(other)
  }

  match dimension {
    :pool_length => @pool_length = size
    :pool_width => @pool_width = size
    :pool_depth => @pool_depth = size
    :opening_width => @opening_width = size
    :notch_sill => @notch_sill = size
  }
}

pub fn Ladder.bend_count(self) -> Int { @pools.count(kind => kind == :bend) }

pub fn Ladder.width_of(self, kind: PoolKind) -> Meters { @pool_width * kind.spans }

// The length of the channel, with each bend unfolded into two pools.
pub fn Ladder.length(self) -> Meters { @pools.sum(kind => @pool_length * kind.spans) }

pub fn Ladder.sill_height(self) -> Meters {
  if @opening == :notch { @notch_sill } else { 0 }
}

// Whether an opening takes up too much of a straight pool's width to make a drop. A notch never
// does, since its sill is the wall.
pub fn OpeningKind.leaves_no_wall(self, width: Meters, pool_width: Meters) -> Bool {
  self == :slot and width * 2 > pool_width
}

// How many openings a fish has climbed without a rest, once it's through this one.
pub fn Ladder.run_at(self, opening: Size) -> Int {
  require opening <= @pools.size
  claim 1 <= result <= opening + 1
  claim every pool in (opening + 1 - result)..opening { @pools[pool] == :straight }
  claim result == opening + 1 or @pools[opening - result] == :bend

  last_rest = @pools[..opening].find_last_where(kind => kind == :bend) else return opening + 1
  opening - last_rest
}

// Lays out pools so that the bends cut the climb into runs that are as even as they can be. If
// there are more bends than pools, every pool is a bend.
pub fn evenly_spaced(count: PoolCount, bends: Int) -> List<PoolKind> {
  claim result.size == count

  (runs, openings) = (bends.clamp(0, count) + 1, count + 1)
  List.filled_by(count, pool => {
    ends_a_run = (pool + 1) * runs / openings > pool * runs / openings
    if ends_a_run { PoolKind.bend } else { PoolKind.straight }
  })
}

pub fn Ladder.set_pool_count(edit self, count: PoolCount) {
  claim @pools.size == count
  claim self == Ladder { ..old self, pools: @pools }

  @pools = evenly_spaced(count, @bend_count())
}

pub fn Ladder.set_bend_count(edit self, bends: Int) {
  claim @pools.size == old @pools.size
  claim self == Ladder { ..old self, pools: @pools }

  @pools = evenly_spaced(@pools.size, bends)
}

pub fn Ladder.toggle_bend(edit self, pool: Size) {
  claim @pools.size == old @pools.size
  claim every i, before in old @pools { (@pools[i] != before) == (i == pool) }
  claim self == Ladder { ..old self, pools: @pools }

  kind = @pools.get(pool) else return
  @pools[pool] = if kind == :bend { :straight } else { :bend }
}
