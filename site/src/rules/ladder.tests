import ./samples { sample_ladder }

test "a bend counts twice in the length" { expect sample_ladder().length() == 15 }

test "the count of openings starts again after a bend" {
  expect List.filled_by(5, opening => sample_ladder().run_at(opening)) == [1, 2, 3, 1, 2]
}

test "bends are as many as were asked for, and no run is longer than it has to be" {
  for count in 1..=max_pools {
    for bends in 0..=count {
      spaced = Ladder { ..sample_ladder(), pools: evenly_spaced(count, bends) }
      expect spaced.bend_count() == bends
      expect (count + 1).all_below(at => spaced.run_at(at) <= (count + 1).ceil_div(bends + 1))
    }
  }
}

test "no run between bends is shorter than it has to be" {
  for count in 1..=max_pools {
    for bends in 0..=count {
      spaced = Ladder { ..sample_ladder(), pools: evenly_spaced(count, bends) }
      for at in 0..=count {
        ends_a_run = spaced.pools.get(at) != :straight
        if ends_a_run { expect spaced.run_at(at) >= (count + 1) / (bends + 1) }
      }
    }
  }
}

test "changing the pool count keeps the bends that fit" {
  var changed = sample_ladder()
  changed.toggle_bend(0)
  changed.set_pool_count(5)
  expect changed.pools == [:straight, :bend, :straight, :bend, :straight]
  changed.set_pool_count(1)
  expect changed.pools == [:bend]
  changed.toggle_bend(0)
  changed.toggle_bend(7)
  expect changed.pools == [:straight]
}
