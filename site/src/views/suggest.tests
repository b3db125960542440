import test_tabs { css, wait }
import ../helpers { open_design, score }
import ../rules/library
import ../rules/river { Levels }
import ../rules/samples { nine_pools, sample_design }
import ../rules/species { Limits, Species }

with test_tabs

test "a suggestion opens more months, and can be undone" {
  tab = open_design()
  tab.click("Suggest a ladder")
  wait(1s)
  expect score(tab) == "4 of 4"
  tab.click("Suggest a ladder")
  wait(1s)
  expect tab.has_text(css(".toasts"), "No better ladder was found")
  tab.click("Undo")
  expect score(tab) == "2 of 4" and tab.is_disabled("Undo")
}

test "a change that's made during the search is kept" {
  tab = open_design()
  tab.click("Suggest a ladder")
  tab.type("Pool count", "2")
  wait(1s)
  expect tab.value("Pool count") == "2" and tab.has_text(css(".toasts"), "the search stopped")
}

fn suggestion_with(others: [Species]) -> List<Text> {
  var sample = sample_design()
  sample.species.extend(others)
  tab = open_design(saved: sample)
  tab.click("Suggest a ladder")
  wait(1s)
  settings = tab.texts(css(".slider b")) + [tab.value("Design month")]
  tab.close()
  settings
}

test "a sturgeon that's too big for any opening doesn't swell the suggestion" {
  limits = Limits { ..library.salmon.limits, min_opening_width: 1.1, min_pool_depth: 2.5 }
  sturgeon = Species { ..library.salmon, name: "Sturgeon", limits }
  expect suggestion_with([sturgeon]) == suggestion_with([])
}

test "whatever keeps a species from every ladder, its needs don't shape the suggestion" {
  set_time_limit(120s)
  var fish = Species { ..library.shad, limits: Limits { ..library.shad.limits, max_run: 1 } }
  match each(0..7) {
    0 => fish.season = []
    1 => fish.limits.max_drop = 10
    2 => fish.limits.max_speed = 0.1
    3 => fish.limits.min_opening_width = 0.81
    4 => fish.limits.min_water_over_sill = 4
    5 => fish.limits.min_pool_depth = 4
    else => fish.limits.min_pool_length = 6.01
  }

  expect suggestion_with([fish]) == suggestion_with([])
}

test "a fish that needs 0.80 m slots is offered pools that are twice as wide" {
  var sample = nine_pools(Levels { upstream: 10.5, downstream: 10 }, true)
  sample.ladder.pool_width = 0.8
  sample.species[0].limits.min_opening_width = 0.8
  tab = open_design(saved: sample)
  tab.click("Suggest a ladder")
  wait(1s)
  expect tab.attribute("Slots", "aria-pressed") == "true" and tab.value("Opening width") == "80"
  expect tab.value("Pool width").to_int() is some(width) and width >= 160
  expect score(tab) == "1 of 1"
}
