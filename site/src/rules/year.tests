import ./design { Design }
import ./examples
import ./library
import ./river { Extreme }
import ./samples { dry_may, mill_weir_in_may, ranging_mill_weir, sample_design, set_water, wet_may }
import ./units { Meters }
import ./wording

test "only the months of a species' season are counted" {
  sample = sample_design()
  found = Year(sample.ladder, sample.river)
  expect found.tally(sample.species[..1]) == Tally { passable: 2, wanted: 3 }
  expect found.tally(sample.species) == Tally { passable: 2, wanted: 4 }
  expect found.tally([]) == Tally {}
}

test "a wall clears the highest water of any month" {
  sample = sample_design()
  found = Year(sample.ladder, sample.river)
  expect found.wall_top(0) == 10_572 + 300 and found.wall_top(4) == 11_300
}

test "a year of notches stops the fish that keep to the bed" {
  sample = sample_design()
  found = Year(Ladder { ..sample.ladder, opening: :notch }, sample.river)
  for month in Month.all {
    expect found.at(month, :usual).openings.map(it => it.sill)
      == [9600, 9800, 10_000, 10_200, 10_400]
    expect found.verdict(sample.species[0], month).obstacle
      == Obstacle { place: :opening(0), fault: :off_the_bed }
  }
}

test "a month that a file lists twice, or out of order, is counted once" {
  sample = sample_design()
  fish = Species { ..sample.species[0], season: [:august, :may, :august] }
  expect Year(sample.ladder, sample.river).tally([fish]) == Tally { passable: 1, wanted: 2 }
}

test "a wall clears a river that runs backward, and a sill that's never wet" {
  var sample = sample_design()
  high_sills = Ladder { ..sample.ladder, opening: :notch, notch_sill: 1.5 }
  expect Year(high_sills, sample.river).wall_top(4) == 11_400 + 300
  set_water(edit sample.river, :december, :usual, 11, 12)
  expect Year(sample.ladder, sample.river).wall_top(0) == 12_300
}

fn year_of(drawn: Design) -> Year { Year(drawn.ladder, drawn.river) }

fn passable_in(drawn: Design) -> Int { year_of(drawn).tally(drawn.species).passable }

fn outcome(drawn: Design, fish: Species, month: Month) -> Text {
  wording.outcome(year_of(drawn).verdict(fish, month), drawn.ladder)
}

test "low water can close a month, and leaves the concrete where it was" {
  mill = mill_weir_in_may(low: dry_may)
  low = year_of(mill).at(:may, :low)
  expect passable_in(examples.mill_weir) == 11 and passable_in(mill) == 9
  expect low.openings.sum(it => it.drop) == 1900 and low.liters_per_second == 314
  expect low.openings[0].sill == 11_542 and low.pools[0].bed == 11_624
  expect year_of(mill).verdict(library.salmon, :may).obstacle?.fault == :shallow(0.68, 0.8)
  expect year_of(mill).verdict(library.barbel, :may).obstacle?.fault == :fast(1.96, 1.9)
  expect outcome(mill, library.salmon, :may) == "stopped at Pool 1 (shallow) at low water"
}

test "high water can close a month, and raises just the walls that it would top" {
  mill = mill_weir_in_may(high: wet_may)
  (before, after) = (year_of(examples.mill_weir), year_of(mill))
  expect passable_in(mill) == 10 and outcome(mill, library.salmon, :may) == "passes"
  expect outcome(mill, library.barbel, :may) == "stopped at Slot 1 (drop) at high water"
  expect after.verdict(library.barbel, :may).obstacle?.fault == :high(240, 200)
  expect (before.wall_top(10), after.wall_top(10)) == (14_720, 14_900)
  expect (before.wall_top(0), after.wall_top(0)) == (13_278, 13_278)
}

test "the usual water's obstacle comes before the low one's, and that before the high one's" {
  expect outcome(mill_weir_in_may(low: dry_may, high: wet_may), library.barbel, :may)
    == "stopped at Slot 1 (speed) at low water"
  var mill = examples.mill_weir
  set_water(edit mill.river, :march, :low, 14.10, 12.20)
  expect outcome(mill, library.lamprey, :march) == "stopped at Slot 5 (speed)"
  expect outcome(mill, library.salmon, :march)
    == "stopped at Pool 1 (shallow) at low water, not migrating"
  expect passable_in(mill) == 11
}

test "a low water that's above the usual one is judged as it was entered, and walled in" {
  mill = mill_weir_in_may(low: wet_may)
  expect outcome(mill, library.barbel, :may) == "stopped at Slot 1 (drop) at low water"
  expect year_of(mill).wall_top(10) == 14_900
}

test "a high water that runs backward closes its month" {
  var sluice = examples.fenmouth_sluice
  expect passable_in(sluice) == 6 and year_of(sluice).wall_top(0) == 3427
  set_water(edit sluice.river, :may, :high, 3.50, 3.60)
  expect passable_in(sluice) == 4 and year_of(sluice).wall_top(0) == 3900
  for fish in [library.shad, library.roach] {
    expect outcome(sluice, fish, :may) == "stopped at Slot 1 (backflow) at high water"
  }
}

test "every month's low and high water count" {
  found = year_of(ranging_mill_weir())
  expect passable_in(ranging_mill_weir()) == 7
  expect (found.wall_top(0), found.wall_top(10)) == (13_755, 15_020)
}

// In centimeters.
type Swing = Int where -150 <= it <= 150

test "a low or high water has the climb that its levels would have as another month's usual" (
  built: Ladder,
  above: Swing?,
  below: Swing?,
) {
  set_time_limit(120s)
  var site = samples.sample_river()
  (month, water) = (built.design_month, each(Water.low, Water.high))
  other = Month.all[(Int(month) + 1) % 12]
  upstream = Meters.units(1100 + (above else 0))
  downstream = Meters.units(1000 + (below else 0))
  set_water(edit site, other, :usual, upstream, downstream)
  plain = Year(built, site)

  if above is not none { site.set(month, water, :upstream, upstream) }
  if below is not none { site.set(month, water, :downstream, downstream) }
  expect Year(built, site).at(month, water) == plain.at(other, :usual)
}
