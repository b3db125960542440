import test_tabs { css, open_tab }
import ../helpers { open_design, score }
import ../rules/samples { sample_design }

with test_tabs

test "a design that's saved to a file can be opened again" {
  tab = open_design()
  tab.click("Save file")
  tab.click("Examples")
  tab.click("Corrie Burn Dam")
  tab.click("Replace")
  expect tab.value("Pool count") == "21"
  tab.add_file("mine.json", "application/json", tab.downloads()[0].body)
  tab.type("Open", "mine.json")
  expect tab.value("Site name") == "Test Weir" and score(tab) == "2 of 4"
}

test "the design stays if a switch is canceled, or a file is damaged" {
  tab = open_design()
  tab.click("Examples")
  tab.click("Corrie Burn Dam")
  tab.click("Cancel")
  damaged = json.encode(examples.mill_weir).replace(`"pool_width":1.90`, `"pool_width":0`)
  tab.add_file("bad.json", "application/json", damaged.bytes)
  tab.type("Open", "bad.json")
  expect tab.has_text(css(".toast"), "isn't a design") and tab.value("Site name") == "Test Weir"
}

test "another design opens on its own design month and first species" {
  tab = open_design()
  tab.click("Minnow, June: stopped at Slot 3 (no rest)")
  tab.click("Examples")
  tab.click("Corrie Burn Dam")
  tab.click("Replace")
  expect tab.is_visible("The climb in October") and tab.has_text(css(".outcome"), "Atlantic salmon")
}

test "a file needs twelve months, and 1 to 40 pools" {
  var one_pool = examples.mill_weir
  one_pool.ladder.pools = [:bend]
  text = json.encode(one_pool)
  for count in [0, 1, 40, 41] {
    changed = text.replace(`"bend"`, List.filled(count, `"bend"`).join(","))
    expect (json.try_decode<Design>(changed) is none) == (count is 0 | 41)
  }

  january = `{"upstream":14.42,"downstream":12.86},`
  for copies in [0, 2] {
    expect json.try_decode<Design>(text.replace(january, january.repeat(copies))) is none
  }
}

test "a file whose species have no ids opens, and they're told apart" {
  tab = open_tab("/")
  text = json.encode(sample_design()).replace(`"id":0,`, "")
  tab.add_file("old.json", "application/json", text.bytes)
  tab.type("Open", "old.json")
  tab.click("Follow Minnow")
  expect score(tab) == "2 of 4" and tab.is_visible("Minnow is stopped at Slot 3.")
}

test "an untouched example is replaced without asking, and choosing it again changes nothing" {
  tab = open_tab("/")
  for site in ["Corrie Burn Dam", "Fenmouth Sluice", "Fenmouth Sluice"] {
    tab.click("Examples")
    tab.click(site)
  }

  tab.click("Undo")
  expect tab.value("Site name") == "Corrie Burn Dam"
}
