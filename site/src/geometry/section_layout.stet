// Where things go in the section, in the drawing's own units. The river below is on the left, so a
// fish climbs in the direction of reading. Bends are unfolded, and heights are stretched to fit.
import ../rules/climb { Climb }
import ../rules/hydraulics { Channel }
import ../rules/passage { Place }
import ../rules/units { Millimeters, nearest_millimeter }
import ../rules/year { Year }

pub const width = 1060.0
pub const ground_bottom = 290.0
const river_width = 100.0
const highest_y = 34.0
const lowest_y = 262.0

// However low a river gets, it's drawn with this much water under it.
const least_river_depth: Millimeters = 300

pub data Wall { x: F64, bed: F64, top: F64 }

// The scale covers the whole year, so only the water moves from one month to the next.
pub data Layout { walls: List<Wall>, pool_width: F64, low: Millimeters, high: Millimeters }

pub fn Layout.new(channel: Channel, flows: Year) -> Layout {
  pools = channel.ladder.pools
  tops = List.filled_by(pools.size + 1, i => flows.wall_top(i))
  var low = nearest_millimeter(channel.entrance_bed)
  for route in flows.climbs {
    low = min(low, min(route.surface[0], route.surface[tops.size]) - least_river_depth)
  }

  pool_width = (width - 2.0 * river_width) / F64(pools.sum(kind => kind.spans))
  var layout = Layout { walls: [], pool_width, low, high: tops.max() else panic("there's a wall") }
  for i, top in tops {
    layout.walls.push(Wall {
      x: river_width + pool_width * F64(pools[..i].sum(kind => kind.spans)),
      bed: layout.y(nearest_millimeter(channel.bed_at_opening(i))),
      top: layout.y(top),
    })
  }

  layout
}

pub fn Layout.y(self, level: Millimeters) -> F64 {
  lowest_y - (lowest_y - highest_y) * F64(level - @low) / F64(@high - @low)
}

// A stretch of level water: a pool, or the river at either end.
pub data Reach { left: Wall, right: Wall, surface: F64 }

pub fn Reach.width(self) -> F64 { @right.x - @left.x }
pub fn Reach.middle(self) -> F64 { (@left.x + @right.x) / 2.0 }
pub fn Reach.bed(self) -> F64 { (@left.bed + @right.bed) / 2.0 }
pub fn Reach.depth(self) -> F64 { max(@bed() - @surface, 0.0) }

// Reaches are numbered as a climb's surface is, so pool `i` is reach `i + 1`.
pub fn Layout.reaches(self, route: Climb) -> List<Reach> {
  exit = @walls[@walls.size - 1]
  upstream_bed = max(exit.bed, @y(route.surface[@walls.size] - least_river_depth))
  edges = [Wall { x: 0.0, bed: lowest_y, top: 0.0 }]
    + @walls
    + [Wall { x: width, bed: upstream_bed, top: 0.0 }]
  List.filled_by(edges.size - 1, i => Reach {
    left: edges[i],
    right: edges[i + 1],
    surface: @y(route.surface[i]),
  })
}

pub fn Layout.x(self, place: Place) -> F64 {
  match place {
    :opening(i) => @walls[i].x
    :pool(i) => (@walls[i].x + @walls[i + 1].x) / 2.0
  }
}

// Figures shrink in a long ladder, so that each still fits under its own step.
pub fn Layout.font_size(self) -> F64 { min(12.0, @pool_width / 2.5) }
