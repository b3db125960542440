// The line that a fish takes through the section.
import ../rules/climb { Climb }
import ../rules/passage { Obstacle }
import ./section_layout { Layout, width }

pub const start_x = 34.0
const finish_x = width - 48.0

pub data Point { x: F64, y: F64 }

pub fn fish_length(layout: Layout) -> F64 { (layout.pool_width * 0.72).clamp(26.0, 56.0) }

// A fish waits with its nose at an opening that it can't get through.
pub fn goal_x(layout: Layout, obstacle: Obstacle?) -> F64 {
  found = obstacle else return finish_x
  gap = if found.place is :opening(_) { fish_length(layout) / 2.0 + 5.0 } else { 0.0 }
  layout.x(found.place) - gap
}

// It goes by the middle of each pool, and through the water over each sill.
pub fn course(layout: Layout, route: Climb) -> List<Point> {
  var points = List<Point>()
  for i, reach in layout.reaches(route) {
    if i > 0 {
      sill = layout.y(route.openings[i - 1].sill)
      points.push(Point { x: reach.left.x, y: sill - max(sill - reach.surface, 0.0) * 0.38 })
    }

    points.push(Point { x: reach.middle(), y: reach.bed() - reach.depth() * 0.45 })
  }

  points
}

pub fn y_at(points: [Point], x: F64) -> F64 {
  next = points.find_where(point => point.x > x) else return points[points.size - 1].y
  if next == 0 { return points[0].y }

  (from, to) = (points[next - 1], points[next])
  share = (x - from.x) / (to.x - from.x)
  from.y + (to.y - from.y) * share * share * (3.0 - 2.0 * share)
}
