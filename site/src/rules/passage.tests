import ./ladder { Ladder }
import ./samples { sample_climb, sample_ladder, tight_limits }
import ./wording

fn verdict(limits: Limits, route: Climb = sample_climb()) -> Text {
  found = first_obstacle(route, limits) else return "passes"
  place =
    wording.place_name(found.place, Ladder { ..sample_ladder(), opening: route.openings[0].kind })
  "{place}, {wording.keyword(found.fault)}: {wording.reason(found.fault)}"
}

test "a figure that's exactly at its limit passes" {
  expect verdict(tight_limits()) == "passes"

  // A fish that leaps needs its water only on the upstream side.
  expect verdict(Limits { ..tight_limits(), min_water_over_sill: 1.1, keeps_to_bed: false })
    == "passes"
}

test "each limit stops a fish by itself" {
  tight = tight_limits()
  expect verdict(Limits { ..tight, max_drop: 199 })
    == "Slot 1, drop: The drop is 200 mm, and its limit is 199 mm."
  expect verdict(Limits { ..tight, max_speed: 1.97 })
    == "Slot 1, speed: The jet runs at 1.98 m/s, and its limit is 1.97 m/s."
  expect verdict(Limits { ..tight, max_churn: 149 })
    == "Pool 1, churn: The pool churns at 150 W/m³, and its limit is 149 W/m³."
  expect verdict(Limits { ..tight, max_run: 2 })
    == "Slot 3, no rest: That makes 3 openings without a rest, and its limit is 2."
  expect verdict(Limits { ..tight, min_opening_width: 0.31 })
    == "Slot 1, narrow: The opening is 0.30 m wide, and it needs 0.31 m."
  expect verdict(Limits { ..tight, min_water_over_sill: 1.11 })
    == "Slot 1, sill: There's 1.10 m of water over the sill, and it needs 1.11 m."
  expect verdict(Limits { ..tight, min_water_over_sill: 0.91 })
    == "Slot 1, perched: It keeps to the bed. There's 0.90 m of water over the sill on the downstream side, and it needs 0.91 m."
  expect verdict(Limits { ..tight, min_pool_depth: 1.01 })
    == "Pool 1, shallow: The pool is 1.00 m deep, and it needs 1.01 m."
  expect verdict(Limits { ..tight, min_pool_length: 3.01 })
    == "Pool 1, short: The pool is 3.00 m long, and it needs 3.01 m."
}

test "an opening that breaks every limit gives its reasons in order, as each is mended" {
  limits = tight_limits()
  var opening = Opening {
    kind: :slot,
    width: 0.2,
    pool_width: 0.39,
    sill: 0,
    water_over_sill: 0.5,
    tailwater: 0.4,
    drop: -1,
    speed: 3,
    run: 4,
  }

  expect opening_fault(opening, limits) == :backflow
  opening.drop = 400
  expect opening_fault(opening, limits) == :no_wall(0.2, 0.39)
  opening.kind = :notch
  expect opening_fault(opening, limits) == :little_water(0.5, 0.9)
  opening.water_over_sill = 0.9
  expect opening_fault(opening, limits) == :narrow(0.2, 0.3)
  opening.width = 0.3
  expect opening_fault(opening, limits) == :off_the_bed
  (opening.kind, opening.pool_width) = (:slot, 0.6)
  expect opening_fault(opening, limits) == :perched(0.4, 0.9)
  opening.tailwater = 0.9
  expect opening_fault(opening, limits) == :high(400, 200)
  opening.drop = 200
  expect opening_fault(opening, limits) == :fast(3, 1.98)
  opening.speed = 1.98
  expect opening_fault(opening, limits) == :tiring(4, 3)
  opening.run = 3
  expect opening_fault(opening, limits) is none
}

test "a pool that breaks every limit gives its reasons in order, as each is mended" {
  limits = tight_limits()
  var pool = Pool { kind: :straight, length: 2, width: 2, bed: 0, depth: 0.5, churn: 400 }
  expect pool_fault(pool, limits) == :shallow(0.5, 1)
  pool.depth = 1
  expect pool_fault(pool, limits) == :short(2, 3)
  pool.length = 3
  expect pool_fault(pool, limits) == :rough(400, 150)
  pool.churn = 150
  expect pool_fault(pool, limits) is none
}

test "a notch stops only a fish that keeps to the bed" {
  route = sample_climb(built: Ladder { ..sample_ladder(), opening: :notch })
  limits = Limits { ..tight_limits(), min_water_over_sill: 0.2 }
  expect verdict(limits, route: route).starts_with("Notch 1, raised")
  expect verdict(Limits { ..limits, keeps_to_bed: false }, route: route) == "passes"
}

test "the exit is judged, though no pool follows it" {
  // The drops are 72, 85, 99, 115 and 129 mm.
  route = sample_climb(downstream: 10.5)
  expect verdict(Limits { ..tight_limits(), max_drop: 120 }, route: route)
    .starts_with("Slot 5, drop")
}

test "a pool is named before an opening that's further up" {
  expect verdict(Limits { ..tight_limits(), max_run: 1, max_churn: 100 }).starts_with("Pool 1")
}

test "no fish passes a ladder that runs backward" {
  expect verdict(tight_limits(), route: sample_climb(downstream: 11.5))
    .starts_with("Slot 1, backflow")
}

test "a fish that needs hardly any water is still stopped where there's none" {
  limits = Limits { ..tight_limits(), min_water_over_sill: 0.01, min_pool_depth: 0.01 }
  expect verdict(limits, route: sample_climb(upstream: 9.8, downstream: 9.35))
    == "Pool 2, shallow: The pool is 0.00 m deep, and it needs 0.01 m."
  expect verdict(limits, route: sample_climb(upstream: 8, downstream: 8))
    == "Slot 1, sill: There's 0.00 m of water over the sill, and it needs 0.01 m."
}

test "still water passes a fish whose limits are met, and stops one whose limits aren't" {
  route = sample_climb(downstream: 11)
  expect verdict(tight_limits(), route: route) == "passes"
  expect verdict(Limits { ..tight_limits(), max_run: 2 }, route: route)
    .starts_with("Slot 3, no rest")
}

test "a fish that keeps to the bed is stopped by a slot that the river below doesn't reach" {
  built = Ladder { ..sample_ladder(), pools: ladder.evenly_spaced(12, 2), pool_depth: 0.4 }
  limits = Limits { ..tight_limits(), max_run: 8, min_water_over_sill: 0.1, min_pool_depth: 0.1 }
  route = sample_climb(built: built, upstream: 10.7, downstream: 9.6)
  expect route.openings[0].sill == 9638
  expect verdict(limits, route: route)
    == "Slot 1, perched: It keeps to the bed. There's 0.00 m of water over the sill on the downstream side, and it needs 0.10 m."
  expect verdict(Limits { ..limits, keeps_to_bed: false }, route: route) == "passes"

  // These leave 2 mm over Slot 1's sill, and then 102 mm. Slot 2's is 77 mm higher.
  expect verdict(limits, route: sample_climb(built: built, upstream: 10.7, downstream: 9.64))
    .starts_with("Slot 1, perched")
  expect verdict(limits, route: sample_climb(built: built, upstream: 10.7, downstream: 9.74))
    .starts_with("Slot 2, perched")
  expect verdict(limits, route: sample_climb(built: built, upstream: 10.8, downstream: 9.74))
    == "passes"
}

test "a bend that's drawn 1.40 by 1.60 m is too short for a fish that needs 2.70 m" {
  built = Ladder {
    ..sample_ladder(),
    pools: ladder.evenly_spaced(12, 12),
    pool_length: 1.4,
    pool_width: 0.8,
  }

  limits = Limits { ..tight_limits(), min_water_over_sill: 0.4, min_pool_length: 2.7 }
  expect verdict(limits, route: sample_climb(built: built))
    == "Pool 1, short: The pool is 1.40 m long, and it needs 2.70 m."
}

test "a slot is measured against a straight pool, even where every pool is a bend" {
  built = Ladder {
    ..sample_ladder(),
    pools: ladder.evenly_spaced(4, 4),
    pool_width: 0.8,
    opening_width: 0.41,
  }

  expect verdict(tight_limits(), route: sample_climb(built: built)).starts_with("Slot 1, no wall")
}
