import ./samples { sample_river, set_water }

test "a blank level follows the usual one on its side, and an entered one stays put" {
  var site = sample_river()
  site.set(:may, :low, :downstream, 9.5)
  site.set(:may, :high, :upstream, 11.4)
  set_water(edit site, :may, :usual, 11.1, 10.2)
  expect site.at(:may, :low) == Levels { upstream: 11.1, downstream: 9.5 }
  expect site.at(:may, :high) == Levels { upstream: 11.4, downstream: 10.2 }
  expect Water.all.all(water => site.at(:june, water) == Levels { upstream: 11, downstream: 10 })
}

const usual_months = List.filled(12, `{"upstream":11.00,"downstream":10.00}`).join(",")

test "a river is saved with its usual water as months, and its blanks left out" {
  var site = sample_river()
  site.set(:january, :low, :downstream, 9.5)
  blanks = ",\{}".repeat(11)
  expect json.encode(site)
    == "\{\"months\":[{usual_months}],\"low\":[\{\"downstream\":9.50}{blanks}],\"high\":[\{}{blanks}]}"
}

test "a river that was saved with only its usual water opens with the rest blank" {
  found = json.decode<River>("\{\"months\":[{usual_months}]}")
  expect found.usual == sample_river().usual
  expect found.low + found.high == List.filled(24, Extreme { upstream: none, downstream: none })
}

test "a file's low or high water needs twelve months, with levels in the range" {
  water = each("low", "high")
  for (count, level) in [(12, 9000), (11, 9000), (13, 9000), (12, 9001)] {
    entries = List.filled(count, "\{\"upstream\":{level}}").join(",")
    found = json.try_decode<River>("\{\"months\":[{usual_months}],\"{water}\":[{entries}]}")
    expect (found is not none) == (count == 12 and level == 9000)
  }
}

test "a river reads back as it was saved, blanks and all" (low: Extreme, high: Extreme) {
  var site = sample_river()
  set_water(edit site, :january, :low, low.upstream, low.downstream)
  set_water(edit site, :december, :high, high.upstream, high.downstream)
  expect json.decode<River>(json.encode(site)) == site
}
