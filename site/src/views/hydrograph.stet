// A graph of the river's levels, whose usual points can be dragged.
import page
import ../rules/river { Level, Month, River, Side, Water }
import ../rules/units { Meters, nearest }
import ../state/project

const width = 840.0
const height = 500.0
const left = 88.0
const top = 14.0
const bottom = 466.0
const max_gridlines = 8

// In centimeters.
data Axis { low: Int, high: Int, step: Int }

fn Axis.new(site: River) -> Axis {
  waters = Month.all.flat_map(month => Water.all.map(water => site.at(month, water)))
  all = waters.flat_map(it => [it.upstream.units, it.downstream.units]).sorted()
  (low, high) = (all[0], all[all.size - 1])
  var step = 25
  while step * max_gridlines < high - low { step *= 2 }
  Axis { low: (low - step / 2).round_down(step), high: (high + step / 2).round_up(step), step }
}

fn Axis.y(self, level: Meters) -> F64 {
  bottom - (bottom - top) * F64(level.units - @low) / F64(@high - @low)
}

fn Axis.level_at(self, y: F64) -> Level? {
  share = ((bottom - y) / (bottom - top)).clamp(0.0, 1.0)
  Level.of(Meters.units(@low + nearest(share * F64(@high - @low))))
}

fn month_x(month: Month) -> F64 { left + (width - left) * (F64(Int(month)) + 0.5) / 12.0 }

fn point_y(month: Month, side: Side, axis: Axis) -> F64 {
  axis.y(project.river.level(month, :usual, side))
}

fn points(side: Side, axis: Axis) -> List<Text> {
  Month.all.map(month => "{month_x(month)},{point_y(month, side, axis)}")
}

// Goes along the top of a side's range, and back along its bottom.
fn range_outline(side: Side, axis: Axis) -> Text {
  highest = Month.all.map(month => "{month_x(month)},{axis.y(project.river.range(month, side).1)}")
  lowest = Month.all.map(month => "{month_x(month)},{axis.y(project.river.range(month, side).0)}")
  (highest + lowest.reversed()).join(" ")
}

// How far down the graph a pointer is, in the graph's own units.
fn pointer_y(event: PointerEvent) -> F64 {
  frame = page.rect(".hydrograph") else panic("the graph is drawn")
  (event.client_y - frame.y) * height / frame.height
}

// A month's points may overlap, and the browser then picks the one that's drawn last.
fn nearer_side(month: Month, axis: Axis, y: F64) -> Side {
  (upstream, downstream) = (point_y(month, :upstream, axis), point_y(month, :downstream, axis))
  if (y - upstream).abs() <= (y - downstream).abs() { :upstream } else { :downstream }
}

// The axis stays as it was when the point was picked up, or the point would slip from the pointer.
// `grip` is how far below its middle the point was caught.
data Drag { pointer_id: Int, month: Month, side: Side, axis: Axis, grip: F64 }

fn Drag.move_to(self, y: F64) {
  level = @axis.level_at(y - @grip) else return
  project.adjust(:graph, it => it.river.set(@month, :usual, @side, level))
}

pub view Hydrograph() {
  var drag: Drag? = none
  var hovered: (Month, Side)? = none
  live axis = @drag?.axis else Axis(project.river)
  live lit = if @drag is some(drag) { some((drag.month, drag.side)) } else { @hovered }

  fn pick_up(month: Month, event: PointerEvent) {
    if event.button != 0 or @drag is not none { return }
    y = pointer_y(event)
    side = nearer_side(month, @axis, y)
    grip = y - point_y(month, side, @axis)
    @drag = Drag { pointer_id: event.id, month, side, axis: @axis, grip }
  }

  fn follow(event: PointerEvent) {
    if @drag is some(drag) and drag.pointer_id == event.id { drag.move_to(pointer_y(event)) }
  }

  fn let_go(event: PointerEvent) {
    if @drag?.pointer_id != event.id { return }
    @drag = none
    project.finish_adjusting(:graph)
  }

  <svg
    class="hydrograph"
    viewBox="0 0 {width} {height}"
    role="img"
    aria-label="A graph of the levels in the table"
    on.pointermove={follow(event)}
    on.pointerup={let_go(event)}
    on.pointercancel={let_go(event)}
  >
    <Rulings axis={@axis}/>
    <polygon
      class="band"
      points={(points(:upstream, @axis) + points(:downstream, @axis).reversed()).join(" ")}
    />
    for side in Side.all {
      <polygon class="range {side.name}" points={range_outline(side, @axis)}/>
    }
    for side in Side.all {
      <polyline class={side.name} points={points(side, @axis).join(" ")}/>
      for month in Month.all {
        <circle
          class="{side.name} {month.name}"
          class.lit={@lit == (month, side)}
          cx={month_x(month)}
          cy={point_y(month, side, @axis)}
          r="7"
          on.pointerdown={pick_up(month, event)}
          on.pointermove={@hovered = (month, nearer_side(month, @axis, pointer_y(event)))}
          on.pointerout={@hovered = none}
        />
      }
    }
    <Falls axis={@axis}/>
  </svg>
}

view Rulings(axis: Axis) {
  for i in 0..=(axis.high - axis.low) / axis.step {
    level = Meters.units(axis.low + i * axis.step)
    <line x1={left} x2={width} y1={axis.y(level)} y2={axis.y(level)}/>
    <text class="tick" x={left - 6.0} y={axis.y(level)}>"{level} m"</text>
  }
  for month in Month.all {
    <text x={month_x(month)} y={bottom + 20.0}>{month.short}</text>
  }
}

view Falls(axis: Axis) {
  for month in Month.all {
    levels = project.river.at(month, :usual)
    <text
      class="fall"
      x={month_x(month)}
      y={(axis.y(levels.upstream) + axis.y(levels.downstream)) / 2.0}
    >
      "{levels.upstream - levels.downstream}"
    </text>
  }

  (_, highest) = project.river.range(:july, :upstream)
  (lowest, _) = project.river.range(:july, :downstream)

  <text class="upstream" x={month_x(:july)} y={axis.y(highest) - 24.0}>"Above the barrier"</text>
  <text class="downstream" x={month_x(:july)} y={axis.y(lowest) + 26.0}>"Below the barrier"</text>
}
