// The ladder from above, to scale. The river and the channels that lead to it are only a sketch.
import ../geometry/plan_layout { Cell, Grid, footprint }
import ../rules/ladder { Ladder, PoolKind }
import ../rules/passage { Place }
import ../state/focus
import ../state/project

const width = 1060.0
const bank_x = 130.0
const margin = 48.0

// `length` and `breadth` are a pool's, in the drawing's units.
data Scale { grid: Grid, length: F64, breadth: F64 }

fn Scale.new(built: Ladder) -> Scale {
  (along, across) = footprint(built)
  per_meter = min(min(800.0 / F64(along), 330.0 / F64(across)), 44.0)
  Scale {
    grid: Grid(built.pools),
    length: F64(built.pool_length) * per_meter,
    breadth: F64(built.pool_width) * per_meter,
  }
}

fn Scale.height(self) -> F64 { @breadth * F64(@grid.rows()) + 2.0 * margin }

// These two give the middle of a cell.
fn Scale.x(self, cell: Cell) -> F64 {
  bank_x + 60.0 + @length * (F64(cell.column - @grid.first_column) + 0.5)
}

fn Scale.y(self, cell: Cell) -> F64 { @height() - margin - @breadth * (F64(cell.row) + 0.5) }

fn Scale.entry_x(self, cell: Cell) -> F64 { @x(cell) - F64(cell.heading) * @length / 2.0 }

pub view Plan() {
  live scale = Scale(project.ladder)

  (along, across) = footprint(project.ladder)

  <section class="panel">
    <header>
      <h2>"From above"</h2>
      <p class="hint">
        <span class="footprint">"The pools take up {along} × {across} m."</span>
        <span class="screen-only">" Click one to add or remove a resting bend."</span>
      </p>
    </header>
    <svg class="plan" viewBox="0 0 {width} {@scale.height()}" role="group" aria-label="Plan">
      <Surroundings scale={@scale}/>
      for i, kind in project.ladder.pools key i { <Pool scale={@scale} index={i} kind={kind}/> }
      for i, cell in @scale.grid.pools + [@scale.grid.exit] key i {
        <Opening scale={@scale} index={i} cell={cell}/>
      }
    </svg>
  </section>
}

view Surroundings(scale: Scale) {
  (first, exit) = (scale.grid.pools[0], scale.grid.exit)

  // An exit that faces away from the river has to loop back over the ladder.
  return_y = if exit.heading > 0 { margin / 2.0 } else { scale.y(exit) }
  weir_y = (scale.y(first) + return_y) / 2.0

  <g class="channels" stroke-width={min(scale.breadth * 0.7, 24.0)}>
    <path d="M{scale.entry_x(first)} {scale.y(first)}H0"/>
    <path d="M{scale.entry_x(exit)} {scale.y(exit)}h{26 * exit.heading}V{return_y}H0"/>
  </g>
  <rect class="river" width={bank_x} height={scale.height()}/>
  <path class="spill" d="M0 {weir_y + 15.0}H{bank_x}"/>
  <rect class="weir" y={weir_y - 9.0} width={bank_x + 12.0} height="18"/>
  <g class="river-words" transform="translate({bank_x / 2.0} 0)">
    <text y="16">"Upstream"</text>
    <text y={weir_y}>"Weir"</text>
    <text y={scale.height() - 16.0}>"Downstream"</text>
  </g>
}

fn is_obstacle(place: Place) -> Bool { focus.obstacle?.place == place }

fn toggle(pool: Size) { project.change(it => it.ladder.toggle_bend(pool)) }

view Pool(scale: Scale, index: Size, kind: PoolKind) {
  cell = scale.grid.pools.get(index) else return
  height = scale.breadth * F64(kind.spans)
  top = scale.y(cell) + scale.breadth / 2.0 - height

  <g
    class="pool {kind.name}"
    class.obstacle={is_obstacle(:pool(index))}
    role="button"
    tabindex="0"
    aria-label="Bend at pool {index + 1}"
    aria-pressed={kind == :bend}
    on.click={toggle(index)}
    on.keydown.enter={toggle(index)}
    on.keydown.space.prevent={toggle(index)}
  >
    <rect
      x={scale.x(cell) - scale.length / 2.0}
      y={top}
      width={scale.length}
      height={height}
      stroke-width={scale.breadth / 14.0}
    />
    <text
      x={scale.x(cell)}
      y={top + height / 2.0}
      font-size={min(14.0, min(scale.length, height) * 0.7)}
    >
      "{index + 1}"
    </text>
  </g>
}

// A gap in the wall that leads into a cell, with any jet that runs out of it.
view Opening(scale: Scale, index: Size, cell: Cell) {
  gap = scale.breadth * F64(project.ladder.opening_width) / F64(project.ladder.pool_width)

  <g
    class="opening"
    class.obstacle={is_obstacle(:opening(index))}
    transform="translate({scale.entry_x(cell)} {scale.y(cell)}) scale({cell.heading} 1)"
  >
    if focus.climb.is_flowing() {
      <path d="M0 {-gap / 2.0}Q{-scale.length * 0.6} 0 0 {gap / 2.0}Z"/>
    } else if is_obstacle(:opening(index)) {
      // With no jet to color, a narrow gap would be easy to miss.
      <circle r="12"/>
    }
    <rect x={-scale.breadth / 20.0} y={-gap / 2.0} width={scale.breadth / 10.0} height={gap}/>
  </g>
}
