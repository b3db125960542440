// The usual formulas for a pool pass, in meters and seconds.
import ./ladder { OpeningKind }
import ./roots { find_root }

const gravity = 9.81
const water_density = 1000.0
const slot_coefficient = 0.7
const notch_coefficient = 0.4

// The flow through an opening. `head` and `tail` are the heights of the water over its sill, on the
// upstream side and the downstream side.
pub fn discharge(kind: OpeningKind, width: F64, head: F64, tail: F64) -> F64 {
  if head <= max(tail, 0.0) { return 0.0 }

  match kind {
    // Once the drop is a third of the head, the flow is critical, and a lower tail draws no more.
    :slot => slot_coefficient * width * head * jet_speed(min(head - tail, head / 3.0))
    :notch => notch_coefficient * width * head * jet_speed(head) * drowning(max(tail, 0.0) / head)
  }
}

// Villemonte's factor for a weir whose tail is above its sill.
fn drowning(ratio: F64) -> F64 { (1.0 - ratio * ratio.sqrt()).pow(0.385) }

// The head that it takes to drive a flow through an opening.
pub fn head_for(kind: OpeningKind, width: F64, flow: F64, tail: F64) -> F64 {
  // No opening needs more, on top of its tail, than a notch that spills freely.
  free_head = (flow / (notch_coefficient * width * jet_speed(1.0))).pow(2.0 / 3.0)
  least = max(tail, 0.0)

  // The square of the flow is nearly in step with the drop, which makes for a quick search.
  find_root(least, least + free_head, head => {
    found = discharge(kind, width, head, tail)
    found * found - flow * flow
  })
}

pub fn jet_speed(drop: F64) -> F64 { (2.0 * gravity * drop).sqrt() }

// The power that falling water spends in each cubic meter of the pool that it lands in.
pub fn churn(flow: F64, drop: F64, volume: F64) -> F64 {
  if volume <= 0.0 { 0.0 } else { water_density * gravity * flow * drop / volume }
}

expect jet_speed(0.2).to_fixed(3) == "1.981"
expect discharge(:slot, 0.3, 1.1, 0.9).to_fixed(4) == "0.4576"
expect discharge(:slot, 0.3, 0.9, -1.0).to_fixed(4) == "0.4585"
expect discharge(:notch, 0.5, 0.4, -0.1).to_fixed(4) == "0.2241"
expect discharge(:notch, 0.5, 0.4, 0.2).to_fixed(4) == "0.1895"
expect discharge(:notch, 0.5, -0.1, -0.3) == 0.0
expect head_for(:slot, 0.3, 0.4576, 0.9).to_fixed(3) == "1.100"
expect churn(0.5, 0.2, 6.0).to_fixed(1) == "163.5"
