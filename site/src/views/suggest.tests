import test_tabs { css, wait }
import ../helpers { open_design, score }

with test_tabs

test "a suggestion opens more months, and can be undone" {
  tab = open_design()
  tab.click("Suggest a ladder")
  wait(1s)
  expect score(tab) == "4 of 4"
  tab.click("Suggest a ladder")
  wait(1s)
  expect tab.has_text(css(".toasts"), "No better ladder was found")
  tab.click("Undo")
  expect score(tab) == "2 of 4" and tab.is_disabled("Undo")
}

test "a change that's made during the search is kept" {
  tab = open_design()
  tab.click("Suggest a ladder")
  tab.type("Pool count", "2")
  wait(1s)
  expect tab.value("Pool count") == "2" and tab.has_text(css(".toasts"), "the search stopped")
}
