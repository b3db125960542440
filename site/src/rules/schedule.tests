import ./examples
import ./ladder { PoolCount }
import ./river { Extreme, Levels }
import ./samples { sample_design, set_water }

fn figures(listing: Listing, heading: Str) -> List<Text> {
  column = listing.headings.find(heading) else panic("there's such a heading")
  listing.rows.map(row => row[column])
}

// Reads a figure that has to have two decimals, and no sign if it's zero.
fn in_millimeters(figure: Str) -> Millimeters {
  expect figure[figure.size - 3] == '.' and figure != "-0.00"
  (figure.replace(".", "").to_int() else panic("that isn't a number")) * 10
}

// In centimeters, so that rivers run both ways and cross the datum.
type Height = Int where -300 <= it <= 300

test "the figures as they're written are near the exact ones, and the drops add up to the fall" (
  sketch: Ladder,
  count: PoolCount,
  month: Month,
  water: Water,
  upstream: Height,
  downstream: Height,
  rise: Height,
) {
  set_time_limit(120s)
  var built = sketch, site = sample_design().river
  built.set_pool_count(count)
  usual = Levels { upstream: Meters.units(upstream), downstream: Meters.units(downstream) }
  set_water(edit site, built.design_month, :usual, usual.upstream, usual.downstream)
  set_water(edit site, month, :usual, usual.upstream, Meters.units(downstream + rise))
  site.set(month, :low, :downstream, Meters.units(downstream - rise.abs()))
  site.set(month, :high, :upstream, Meters.units(upstream + rise.abs()))
  flows = Year(built, site)
  route = flows.at(month, water)

  drops = figures(openings(built, flows, month, water), "Drop (m)").map(it => in_millimeters(it))
  levels = figures(pools(built, flows, month, water), "Water level (m)")
  expect drops.size == count + 1 and levels.size == count
  expect drops.sum() == site.at(month, water).fall()
  for i, drop in drops { expect (drop - route.openings[i].drop).abs() < 10 }
  for i, figure in levels {
    listed = in_millimeters(figure)
    expect -5 < listed - route.surface[i + 1] <= 5
    expect listed == route.surface[0] + drops[..i + 1].sum()
  }
}

test "half a centimeter goes up, below the datum too" {
  var sample = sample_design()
  sample.ladder.set_pool_count(3)
  set_water(edit sample.river, :may, :usual, -0.02, 0)
  flows = Year(sample.ladder, sample.river)
  expect flows.at(:may, :usual).surface == [0, -5, -10, -15, -20]
  expect figures(pools(sample.ladder, flows, :may, :usual), "Water level (m)")
    == ["0.00", "-0.01", "-0.01"]
  expect figures(openings(sample.ladder, flows, :may, :usual), "Drop (m)")
    == ["0.00", "-0.01", "0.00", "-0.01"]
}

const mill_weir_csv: [u8] = embed "golden/mill_weir.csv"
const corrie_burn_dam_csv: [u8] = embed "golden/corrie_burn_dam.csv"
const fenmouth_sluice_csv: [u8] = embed "golden/fenmouth_sluice.csv"

test "each example with no low or high levels has just this CSV file for May" {
  expect as_csv(examples.mill_weir, :may, :usual) == mill_weir_csv.utf8()
  expect as_csv(examples.corrie_burn_dam, :may, :usual) == corrie_burn_dam_csv.utf8()
  expect as_csv(examples.fenmouth_sluice, :may, :usual) == fenmouth_sluice_csv.utf8()
}

test "those files' drops and water levels come from these, in millimeters" {
  (example, drops, levels) = each(
    (
      examples.mill_weir,
      "164 163 164 164 163 164 163 164 164 163 164",
      "12474 12637 12801 12965 13128 13292 13455 13619 13783 13946",
    ),
    (
      examples.corrie_burn_dam,
      "307 251 236 229 228 227 226 227 226 227 226 226 227 226 226 227 226 227 226 226 227 226",
      "207347 207598 207834 208063 208291 208518 208744 208971 209197 209424 209650 209876 210103 210329 210555 210782 211008 211235 211461 211687 211914",
    ),
    (
      examples.fenmouth_sluice,
      "108 112 114 118 119 121 124 124",
      "2348 2460 2574 2692 2811 2932 3056",
    ),
  )
  route = Year(example.ladder, example.river).at(:may, :usual)
  expect route.openings.map(it => "{it.drop}").join(" ") == drops
  expect route.surface[1..route.pools.size + 1].map(level => "{level}").join(" ") == levels
}
