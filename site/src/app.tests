import test_tabs { open_tab }

with test_tabs

test "the first visit has an example, and changes outlast a reload" {
  tab = open_tab("/")
  expect tab.value("Site name") == "Alder Mill Weir"
  tab.type("Site name", "Tanner's Weir")
  tab.type("Pool count", "14")
  tab.reload()
  expect tab.value("Site name") == "Tanner's Weir" and tab.value("Pool count") == "14"
}
