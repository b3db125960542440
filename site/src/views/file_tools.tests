import test_tabs { css }
import ../helpers { open_design, score }

with test_tabs

test "a design that's saved to a file can be opened again" {
  tab = open_design()
  tab.click("Save file")
  tab.click("Examples")
  tab.click("Corrie Burn Dam")
  tab.click("Replace")
  expect tab.value("Pool count") == "21"
  tab.add_file("mine.json", "application/json", tab.downloads()[0].body)
  tab.type("Open", "mine.json")
  expect tab.value("Site name") == "Test Weir" and score(tab) == "2 of 4"
}

test "the design stays if a switch is canceled, or a file is damaged" {
  tab = open_design()
  tab.click("Examples")
  tab.click("Corrie Burn Dam")
  tab.click("Cancel")
  damaged = json.encode(examples.mill_weir).replace(`"pool_width":1.90`, `"pool_width":0`)
  tab.add_file("bad.json", "application/json", damaged.bytes)
  tab.type("Open", "bad.json")
  expect tab.has_text(css(".toast"), "isn't a design") and tab.value("Site name") == "Test Weir"
}
