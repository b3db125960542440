// The water in the section. Its jets run faster, and its pools bubble more, as their figures rise.
import ../geometry/section_layout { Reach, ground_bottom }
import ../rules/units { MetersPerSecond, WattsPerCubicMeter }

const churn_per_bubble = 11
const max_bubbles = 26

pub view Water(reaches: [Reach]) {
  for i, reach in reaches key i {
    // The ground is drawn over the lower part.
    <rect
      class="water"
      x={reach.left.x}
      y={reach.surface}
      width={reach.width()}
      height={ground_bottom - reach.surface}
    />
    <line
      class="surface"
      x1={reach.left.x}
      x2={reach.right.x}
      y1={reach.surface}
      y2={reach.surface}
    />
  }
}

pub view Jet(below: Reach, above: Reach, speed: MetersPerSecond) {
  x = below.right.x
  throw = min(min(below.width(), above.width()) * 0.6, F64(speed) * 19.0)
  bulge = x - throw * 0.6

  <path
    class="water"
    d="M{x} {above.surface}Q{bulge} {above.surface} {x - throw} {below.surface + 1.5}H{x}Z"
  />
  for streak in 0..3 {
    sink = F64(streak) * min(above.depth(), 50.0) / 6.0
    <path
      class="jet"
      d="M{x + 4.0} {above.surface + sink}Q{bulge} {above.surface + sink} {x - throw} {below.surface + sink * 1.6}"
      opacity={0.9 - F64(streak) * 0.28}
      style.animation-duration="{1.4 / F64(speed)}s"
    />
  }
}

pub view Churn(reach: Reach, churn: WattsPerCubicMeter) {
  size = min(reach.width() / 55.0, 1.0)

  <g class="churn">
    for bubble in 0..min(churn / churn_per_bubble, max_bubbles) {
      <circle
        cx={reach.left.x + reach.width() * (0.2 + 0.68 * scatter(bubble, 0.755))}
        cy={reach.surface + reach.depth() * (0.18 + 0.6 * scatter(bubble, 0.57))}
        r={size * (1.0 + 1.6 * scatter(bubble, 0.41))}
        style.animation-delay="{-1.8 * scatter(bubble, 0.618)}s"
      />
    }
  </g>
}

// A number from 0 to 1 that looks random, but is the same each time that the section is drawn.
fn scatter(index: Int, stride: F64) -> F64 { (F64(index + 1) * stride).floor_mod(1.0) }
