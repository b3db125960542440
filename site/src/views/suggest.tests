import test_tabs { css, open_tab, role, wait }
import ../helpers { open_design, score }
import ../rules/library
import ../rules/river { Levels, Month }
import ../rules/samples { nine_pools, ranging_mill_weir, sample_design }
import ../rules/species { Limits, Species }
import ./level_helpers { cell, open_levels }

with test_tabs

test "a suggestion opens more months, and can be undone" {
  tab = open_design()
  tab.click("Suggest a ladder")
  wait(1s)
  expect score(tab) == "4 of 4"
  tab.click("Suggest a ladder")
  wait(1s)
  expect tab.has_text(css(".toasts"), "No better ladder was found")
  tab.click("Undo")
  expect score(tab) == "2 of 4" and tab.is_disabled("Undo")
}

test "a change that's made during the search is kept" {
  tab = open_design()
  tab.click("Suggest a ladder")
  tab.type("Pool count", "2")
  wait(1s)
  expect tab.value("Pool count") == "2" and tab.has_text(css(".toasts"), "the search stopped")
}

fn suggestion_with(others: [Species]) -> List<Text> {
  var sample = sample_design()
  sample.species.extend(others)
  tab = open_design(saved: sample)
  tab.click("Suggest a ladder")
  wait(1s)
  settings = tab.texts(css(".slider b")) + [tab.value("Design month")]
  tab.close()
  settings
}

test "a sturgeon that's too big for any opening doesn't swell the suggestion" {
  set_time_limit(120s)
  limits = Limits { ..library.salmon.limits, min_opening_width: 1.1, min_pool_depth: 2.5 }
  sturgeon = Species { ..library.salmon, name: "Sturgeon", limits }
  expect suggestion_with([sturgeon]) == suggestion_with([])
}

test "whatever keeps a species from every ladder, its needs don't shape the suggestion" {
  set_time_limit(120s)
  var fish = Species { ..library.shad, limits: Limits { ..library.shad.limits, max_run: 1 } }
  match each(0..7) {
    0 => fish.season = []
    1 => fish.limits.max_drop = 10
    2 => fish.limits.max_speed = 0.1
    3 => fish.limits.min_opening_width = 0.81
    4 => fish.limits.min_water_over_sill = 4
    5 => fish.limits.min_pool_depth = 4
    else => fish.limits.min_pool_length = 6.01
  }

  expect suggestion_with([fish]) == suggestion_with([])
}

test "a fish that needs 0.80 m slots is offered pools that are twice as wide" {
  var sample = nine_pools(Levels { upstream: 10.5, downstream: 10 }, true)
  sample.ladder.pool_width = 0.8
  sample.species[0].limits.min_opening_width = 0.8
  tab = open_design(saved: sample)
  tab.click("Suggest a ladder")
  wait(1s)
  expect tab.attribute("Slots", "aria-pressed") == "true" and tab.value("Opening width") == "80"
  expect tab.value("Pool width").to_int() is some(width) and width >= 160
  expect score(tab) == "1 of 1"
}

test "a year of pasted low and high water is scored, suggested for, and kept" {
  set_time_limit(120s)
  site = ranging_mill_weir().river
  lines = Month.all.map(month => {
    (low, high) = (site.at(month, :low), site.at(month, :high))
    "{low.upstream}\t{low.downstream}\t{high.upstream}\t{high.downstream}\n"
  })

  tab = open_levels()
  tab.click(cell(:january, :low_upstream))
  tab.paste(css(":focus"), lines.join(""))
  levels = tab.texts(css("td"))
  tab.click(role(:tab, "Concept sheet"))
  expect tab.texts(css(".summary dd"))[4..] == ["265 to 549 L/s", "7 of 23"]
  wall_tops = tab.texts(css(`table[aria-label="Openings in May"] td:nth-child(4)`))
  expect (wall_tops[0], wall_tops[10]) == ("13.755", "15.020")

  tab.click(role(:tab, "Ladder"))
  tab.click("Suggest a ladder")
  wait(1s)
  expect score(tab) == "23 of 23" and tab.value("Pool count") == "16"

  tab.reload()
  expect score(tab) == "23 of 23"
  tab.click("Save file")
  tab.click("Examples")
  tab.click("Corrie Burn Dam")
  tab.click("Replace")
  tab.add_file("mine.json", "application/json", tab.downloads()[0].body)
  tab.type("Open", "mine.json")
  expect score(tab) == "23 of 23" and tab.value("Pool count") == "16"
  tab.click(role(:tab, "River levels"))
  expect tab.texts(css("td")) == levels and tab.count(css(".follows")) == 0
}

test "Raven Force Weir is opened to all its fish, and the keys undo and redo that" {
  set_time_limit(120s)
  tab = open_tab("/")
  for target in ["Examples", "Raven Force Weir"] { tab.click(target) }
  expect score(tab) == "9 of 17"
  tab.click("Suggest a ladder")
  wait(1s)
  expect tab.texts(css(".slider b")) == ["10", "1", "2.70 m", "1.80 m", "0.95 m", "0.30 m"]
  expect tab.attribute("Slots", "aria-pressed") == "true" and tab.value("Design month") == "july"
  expect tab.is_visible(
    "With 10 pools, 17 of 17 months are passable. Undo brings your ladder back."
  )
  tab.press("ctrl+z")
  expect score(tab) == "9 of 17"
  tab.press("ctrl+shift+z")
  expect score(tab) == "17 of 17"
}
