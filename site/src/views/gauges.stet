// Three rows of bars under the section, with the drop, speed and churn of every step.
import ../geometry/section_layout { Layout, ground_bottom, width }
import ../rules/passage { Place }
import ../rules/units { MetersPerSecond }
import ../state/focus

const row_height = 50.0
const tallest_bar = 26.0
pub const height = 3.0 * row_height + 4.0

// Every amount is a whole number, so speeds are in centimeters a second.
table Measure | label: Str | unit: Str {
  drop        | "Drop"     | "mm"
  speed       | "Speed"    | "m/s"
  churn       | "Churn"    | "W/m³"
}

fn Measure.show(self, amount: Int) -> Text {
  if self == :speed { "{MetersPerSecond.units(amount)}" } else { "{amount}" }
}

fn Measure.place(self, index: Size) -> Place {
  if self == :churn { :pool(index) } else { :opening(index) }
}

pub view Gauges(layout: Layout) {
  limits = focus.species?.limits

  <Gauge
    layout={layout}
    measure={:drop}
    amounts={focus.climb.openings.map(it => it.drop)}
    limit={limits?.max_drop}
  />
  <Gauge
    layout={layout}
    measure={:speed}
    amounts={focus.climb.openings.map(it => it.speed.units)}
    limit={limits.map(it => it.max_speed.units)}
  />
  <Gauge
    layout={layout}
    measure={:churn}
    amounts={focus.climb.pools.map(it => it.churn)}
    limit={limits?.max_churn}
  />
}

view Gauge(layout: Layout, measure: Measure, amounts: [Int], limit: Int?) {
  baseline = ground_bottom + row_height * F64(Int(measure)) + tallest_bar + 10.0
  scale = tallest_bar / F64(max(max(amounts.max() else 0, limit else 0), 1))
  bar_width = min(layout.pool_width * 0.6, 26.0)

  <g class="gauge gauge-{measure.name}" transform="translate(0 {baseline})">
    <text class="name" y="-9">{measure.label}</text>
    <text class="unit" y="5">{measure.unit}</text>
    <line class="axis" x1="70" x2={width - 70.0}/>
    for i, amount in amounts key i {
      x = layout.x(measure.place(i))
      bar_height = F64(max(amount, 0)) * scale
      <g class="reading" class.over={limit is some(most) and amount > most}>
        <rect
          x={x - bar_width / 2.0}
          y={-bar_height}
          width={bar_width}
          height={bar_height}
          rx="1.5"
        />
        <text x={x} y="13" font-size={layout.font_size()}>{measure.show(amount)}</text>
      </g>
    }
    if limit is some(most) {
      y = -F64(most) * scale
      <line class="limit" x1="70" x2={width - 70.0} y1={y} y2={y}/>
      <text class="limit" x={width - 64.0} y={y + 4.0}>"limit {measure.show(most)}"</text>
    }
  </g>
}
