import test_tabs { BrowserTab }
import ../helpers { open_design }

with test_tabs

fn open_weir() -> BrowserTab {
  tab = open_design(saved: examples.mill_weir)
  tab.resize(1400, 900)
  tab
}

fn name_and_pools(tab: BrowserTab) -> Text { "{tab.value("Site name")}, {tab.value("Pool count")}" }

test "a new name, and then a press on a slider's track, are two steps" {
  tab = open_weir()
  tab.type("Site name", "Otter Weir")
  if each(true, false) { tab.press("enter") }
  if each(true, false) { tab.click("Pool count") } else { tab.tap("Pool count") }
  expect name_and_pools(tab) == "Otter Weir, 21"
  tab.click("Undo")
  expect name_and_pools(tab) == "Otter Weir, 10"
  tab.click("Undo")
  expect name_and_pools(tab) == "Alder Mill Weir, 10" and tab.is_disabled("Undo")
  tab.click("Redo")
  expect name_and_pools(tab) == "Otter Weir, 10"
}
