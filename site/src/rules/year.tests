import ./samples { sample_design }

test "only the months of a species' season are counted" {
  sample = sample_design()
  found = Year(sample.ladder, sample.river)
  expect found.tally(sample.species[..1]) == Tally { passable: 2, wanted: 3 }
  expect found.tally(sample.species) == Tally { passable: 2, wanted: 4 }
  expect found.tally([]) == Tally {}
}

test "a wall clears the highest water of any month" {
  sample = sample_design()
  found = Year(sample.ladder, sample.river)
  expect found.wall_top(0) == 10_572 + 300 and found.wall_top(4) == 11_300
}

test "a year of notches stops the fish that keep to the bed" {
  sample = sample_design()
  found = Year(Ladder { ..sample.ladder, opening: :notch }, sample.river)
  for month in Month.all {
    expect found.at(month).openings.map(it => it.sill) == [9600, 9800, 10_000, 10_200, 10_400]
    expect found.verdict(sample.species[0], month).obstacle
      == Obstacle { place: :opening(0), fault: :off_the_bed }
  }
}

test "a month that a file lists twice, or out of order, is counted once" {
  sample = sample_design()
  fish = Species { ..sample.species[0], season: [:august, :may, :august] }
  expect Year(sample.ladder, sample.river).tally([fish]) == Tally { passable: 1, wanted: 2 }
}

test "a wall clears a river that runs backward, and a sill that's never wet" {
  var sample = sample_design()
  high_sills = Ladder { ..sample.ladder, opening: :notch, notch_sill: 1.5 }
  expect Year(high_sills, sample.river).wall_top(4) == 11_400 + 300
  sample.river.set(:december, river.Levels { upstream: 11, downstream: 12 })
  expect Year(sample.ladder, sample.river).wall_top(0) == 12_300
}
