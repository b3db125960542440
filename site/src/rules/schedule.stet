// The tables of the concept sheet, as text. The page and the CSV file both show these.
import csv
import ./climb { Climb }
import ./design { Design }
import ./ladder { Ladder }
import ./limit_text { Limit }
import ./river { Month, River, Water }
import ./species { Species }
import ./units { Meters, Millimeters, in_meters, nearest_centimeter, rounds_to }
import ./wording { at_water, place_name }
import ./year { Year }

pub data Listing { title: Text, headings: List<Text>, rows: List<List<Text>> = [] }

fn level(height: Millimeters) -> Text { in_meters(height).to_fixed(3) }

// The river below, each pool, and the river above. The river is only known to the centimeter.
fn listed_levels(route: Climb) -> List<Meters> {
  claim result.size == route.surface.size
  claim every i, listed in result { rounds_to(route.surface[i], listed) }

  route.surface.map(nearest_centimeter)
}

// Drops that were rounded one by one wouldn't add up to the fall, so these are the steps between
// the listed levels.
fn listed_drops(route: Climb) -> List<Meters> {
  claim result.size == route.openings.size
  claim every i, drop in result {
    drop == listed_levels(route)[i + 1] - listed_levels(route)[i]
  }

  // No part of the fall is lost, and no drop is out by as much as a centimeter.
  claim result.sum(drop => drop.units) * 10 == route.levels.fall()
  claim every i, drop in result { (drop.units * 10 - route.openings[i].drop).abs() < 10 }

  // Rounding never makes water seem to run uphill.
  claim if route.levels.fall() >= 0 {
    every drop in result { drop >= 0 }
  }

  levels = listed_levels(route)
  var drops = List<Meters>()
  for i in 1..levels.size { drops.push(levels[i] - levels[i - 1]) }
  drops
}

pub fn openings(built: Ladder, flows: Year, month: Month, water: Water) -> Listing {
  var listing = Listing {
    title: "Openings in {month.label}{at_water(water)}",
    headings: [
      "Opening", "Width (m)", "Sill level (m)", "Wall top (m)", "Over sill (m)", "Drop (m)",
      "Speed (m/s)",
    ],
  }

  route = flows.at(month, water)
  drops = listed_drops(route)
  for i, opening in route.openings {
    listing.rows.push([
      place_name(:opening(i), built),
      "{opening.width}",
      level(opening.sill),
      level(flows.wall_top(i)),
      "{opening.water_over_sill}",
      "{drops[i]}",
      "{opening.speed}",
    ])
  }

  listing
}

pub fn pools(built: Ladder, flows: Year, month: Month, water: Water) -> Listing {
  var listing = Listing {
    title: "Pools in {month.label}{at_water(water)}",
    headings: [
      "Pool", "Length (m)", "Width (m)", "Bed level (m)", "Water level (m)", "Depth (m)",
      "Churn (W/m³)",
    ],
  }

  route = flows.at(month, water)
  levels = listed_levels(route)
  for i, pool in route.pools {
    note = if pool.kind == :bend { " (bend)" } else { "" }
    listing.rows.push([
      "{place_name(:pool(i), built)}{note}",
      "{pool.length}",
      "{pool.width}",
      level(pool.bed),
      "{levels[i + 1]}",
      "{pool.depth}",
      "{pool.churn}",
    ])
  }

  listing
}

pub fn river_levels(site: River, flows: Year) -> Listing {
  var listing = Listing {
    title: "River levels and flows",
    headings: monthly("Month", month => month.short),
  }

  for water in Water.all {
    if water != :usual and not site.has_extremes() { continue }
    at = at_water(water)
    listing.rows.extend([
      monthly("Upstream{at} (m)", month => "{flows.at(month, water).levels.upstream}"),
      monthly("Downstream{at} (m)", month => "{flows.at(month, water).levels.downstream}"),
      monthly(
        "Fall{at} (m)",
        month => "{nearest_centimeter(flows.at(month, water).levels.fall())}",
      ),
      monthly("Ladder flow{at} (L/s)", month => "{flows.at(month, water).liters_per_second}"),
    ])
  }

  listing
}

pub fn species_limits(all_fish: [Species]) -> Listing {
  var listing = Listing { title: "Species' limits", headings: ["Species", "Keeps to the bed"] }
  for limit in Limit.all { listing.headings.push("{limit.label} ({limit.unit})") }
  for fish in all_fish {
    var row: List<Text> = [fish.name, if fish.limits.keeps_to_bed { "Yes" } else { "No" }]
    for limit in Limit.all { row.push(limit.text_in(fish.limits)) }
    listing.rows.push(row)
  }

  listing
}

fn verdicts(drawn: Design, flows: Year) -> Listing {
  Listing {
    title: "Who can pass",
    headings: monthly("Species", month => month.short),
    rows: drawn.species.map(
      fish => monthly(fish.name, month => wording.outcome(flows.verdict(fish, month), drawn.ladder))
    ),
  }
}

fn monthly(name: Str, cell: fn(Month) -> Text) -> List<Text> {
  var row: List<Text> = [name]
  for month in Month.all { row.push(cell(month)) }
  row
}

// Every table, one under another.
pub fn as_csv(drawn: Design, month: Month, water: Water) -> Text {
  flows = Year(drawn.ladder, drawn.river)
  var writer = csv.Writer.for_people(',')
  writer.write_row(["Site", drawn.site])
  warnings = wording.warnings(drawn.ladder, flows) + wording.level_warnings(drawn.river)
  for warning in warnings { writer.write_row(["Warning", warning]) }

  listings = [
    openings(drawn.ladder, flows, month, water),
    pools(drawn.ladder, flows, month, water),
    verdicts(drawn, flows),
    river_levels(drawn.river, flows),
    species_limits(drawn.species),
  ]
  for listing in listings {
    writer.write_row(["", ""])
    writer.write_row([listing.title])
    writer.write_row(listing.headings)
    for row in listing.rows { writer.write_row(row) }
  }

  writer.take_text()
}
