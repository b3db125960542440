import ./samples { sample_ladder, sample_river }
import ./units { Meters }

fn levels_in(upstream: Meters, downstream: Meters) -> List<Text> {
  settled = Channel(sample_ladder(), sample_river()).settle(Levels { upstream, downstream })
  settled.pool_levels.map(level => level.to_fixed(3))
}

test "in the design month, the drops are equal and the pools have their depth" (built: Ladder) {
  channel = Channel(built, sample_river())
  settled = channel.settle(sample_river().at(built.design_month, :usual))
  is_dry = channel.sill(built.pools.size) >= 11.0
  if is_dry {
    expect settled.flow == 0.0
    return
  }

  for pool, level in settled.pool_levels {
    expect level.is_near(10.0 + F64(pool + 1) / F64(built.pools.size + 1), 0.0001)
    expect (level - channel.bed_of_pool(pool)).is_near(F64(built.pool_depth), 0.0001)
  }
}

test "every opening passes the same flow" (built: Ladder, tailwater: u8, fall: u8) {
  downstream = Meters.units(900 + Int(tailwater))
  upstream = downstream + Meters.units(Int(fall))
  channel = Channel(built, sample_river())
  settled = channel.settle(Levels { upstream, downstream })
  surface = [F64(downstream)] + settled.pool_levels + [F64(upstream)]
  for opening in 0..=built.pools.size {
    sill = channel.sill(opening)
    (head, tail) = (surface[opening + 1] - sill, surface[opening] - sill)
    flow = formulas.discharge(built.opening, F64(built.opening_width), head, tail)
    expect flow.is_near(settled.flow, 0.0005)
  }
}

// These levels came from a separate program, which filled the pools a moment at a time.
test "a high river below drowns the entrance, and a low one steepens it" {
  expect levels_in(11, 10.5) == ["10.572", "10.657", "10.756", "10.871"]
  expect levels_in(11, 9.8) == ["10.076", "10.325", "10.559", "10.783"]
}

test "when the river is below the exit's sill, each pool drains to its own" {
  expect levels_in(9.8, 9.2) == ["9.200", "9.300", "9.500", "9.700"]
}
