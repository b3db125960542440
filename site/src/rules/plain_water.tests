// The method that the concept sheet gives, worked slowly by bisection. It shares no function with
// the hydraulics, so that a slip there can't change this too. Lengths are in meters.
import ./ladder { Ladder }
import ./river { Levels }

// `surface` has the river below, each pool, and the river above.
pub data Water { flow: F64, surface: List<F64> }

// `usual` has the design month's levels. The river mustn't run backward in `levels`.
pub fn settle(built: Ladder, usual: Levels, levels: Levels) -> Water {
  count = built.pools.size + 1
  drop = max(F64(usual.upstream - usual.downstream), 0.0) / F64(count)
  raised = if built.opening == :notch { F64(built.notch_sill) } else { 0.0 }
  sills = List.filled_by(
    count,
    i => F64(usual.downstream) + drop * (F64(i) + 0.5) - F64(built.pool_depth) + raised,
  )

  (downstream, upstream) = (F64(levels.downstream), F64(levels.upstream))
  flow = bisect(1e4, tried => backed_up(built, sills, downstream, tried)[count] < upstream)
  Water { flow, surface: backed_up(built, sills, downstream, flow).map(it => min(it, upstream)) }
}

fn backed_up(built: Ladder, sills: [F64], downstream: F64, flow: F64) -> List<F64> {
  var surface: List<F64> = [downstream]
  for i, sill in sills {
    tail = surface[i] - sill
    surface.push(sill + bisect(200.0, head => flow_through(built, head, tail) <= flow))
  }

  surface
}

fn flow_through(built: Ladder, head: F64, tail: F64) -> F64 {
  if head <= tail { return 0.0 }
  area = F64(built.opening_width) * head
  if built.opening == :slot {
    return 0.7 * area * (19.62 * min(head - tail, head / 3.0)).sqrt()
  }

  free = 0.4 * area * (19.62 * head).sqrt()
  if tail > 0.0 { free * (1.0 - (tail / head).pow(1.5)).pow(0.385) } else { free }
}

// The largest number from 0 to `most` that fits.
fn bisect(most: F64, fits: fn(F64) -> Bool) -> F64 {
  var low = 0.0, high = most
  for _ in 0..48 {
    middle = (low + high) / 2.0
    if fits(middle) { low = middle } else { high = middle }
  }

  low
}
