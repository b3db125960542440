import json
import test_tabs { BrowserTab, css, open_tab, role }
import ../helpers { open_design, score }
import ../rules/design { Design }
import ../rules/examples
import ../rules/samples { sample_design }
import ../rules/species { Limits }

with test_tabs

fn open_trout() -> BrowserTab {
  tab = open_design(saved: Design { ..sample_design(), species: sample_design().species[..1] })
  tab.click(role(:tab, "Species"))
  tab
}

fn saved_species(tab: BrowserTab) -> List<Species> {
  json.decode<Design>(tab.stored(:local, "design") else panic("it's saved")).species
}

test "each field sets its own limit, even if it's left by changing screens" {
  tab = open_trout()
  tab.click("Keeps to the bed, so can't use a notch")
  tab.type("Most between rests openings", "9")
  tab.type("Narrowest opening m", "0.21")
  tab.type("Least water over a sill m", "0.22")
  tab.type("Shallowest pool m", "0.23")
  tab.type("Shortest pool m", "0.24")
  tab.type("Highest drop mm", "280")
  tab.type("Fastest jet m/s", "2.4")
  tab.type("Most churn W/m³", "230")
  tab.click(role(:tab, "Ladder"))
  expect score(tab) == "3 of 3"
  expect saved_species(tab)[0].limits == Limits {
    max_drop: 280,
    max_speed: 2.4,
    max_churn: 230,
    max_run: 9,
    min_opening_width: 0.21,
    min_water_over_sill: 0.22,
    min_pool_depth: 0.23,
    min_pool_length: 0.24,
    keeps_to_bed: false,
  }
}

test "an entry that doesn't fit is turned down, with the reason" {
  tab = open_trout()
  tab.type("Highest drop mm", "-5")
  tab.press("tab")
  expect tab.has_text(css(".toast"), "Enter a whole number from 10 to 3000.")
  expect tab.value("Highest drop mm") == "200"
  tab.type("Name", " ")
  tab.type("Fastest jet m/s", "")
  tab.press("tab")
  expect saved_species(tab) == sample_design().species[..1]
}

test "species can be added, and given a season" {
  tab = open_trout()
  tab.click("Trout migrates in May")
  tab.click("Add a species")
  tab.click("One of your own")
  tab.type(css(":focus"), "Char")
  tab.press("enter")
  tab.click("Char migrates in March")
  tab.click("Add a species")
  tab.click("Bullhead")
  tab.click(role(:tab, "Ladder"))
  expect tab.texts(css(".chart tbody td:nth-child(14)")) == ["2 of 2", "1 of 1", "0 of 2"]
}

test "a double click removes one species, and the page does without any" {
  tab = open_design()
  tab.click("Follow Minnow")
  tab.click(role(:tab, "Species"))
  tab.double_click("Remove Trout")
  expect saved_species(tab).map(it => it.name) == ["Minnow"]
  tab.click("Remove Minnow")
  tab.click(role(:tab, "Ladder"))
  expect tab.is_visible("Add a species to see who can pass.")
  expect tab.count(css(".gauge-drop .reading")) == 5
}

test "if the species that's followed is removed, the first is followed" {
  tab = open_design()
  tab.click("Follow Minnow")
  tab.click(role(:tab, "Species"))
  tab.click("Remove Minnow")
  tab.click(role(:tab, "Ladder"))
  expect tab.is_visible("Trout passes.")
}

test "Barbel is still followed once the salmon is removed, and after Undo and Redo" {
  tab = open_tab("/")
  tab.click("Follow Barbel")
  tab.click(role(:tab, "Species"))
  tab.click("Remove Atlantic salmon")
  tab.click(role(:tab, "Ladder"))
  expect tab.is_visible("The climb in May") and tab.is_visible("Barbel passes.")
  for button in ["Undo", "Redo"] {
    tab.click(button)
    expect tab.is_visible("Barbel passes.")
  }
}

const first_drop = ".roster li:first-child .limits label:first-child input"

test "a limit that's typed for a salmon that another tab removes doesn't go to the trout" {
  (first, second) = (open_tab("/"), open_tab("/"))
  for tab in [first, second] { tab.click(role(:tab, "Species")) }
  first.type(css(first_drop), "444")
  second.click("Remove Atlantic salmon")
  first.press("enter")
  expect first.value(css(first_drop)) == "250" and second.value(css(first_drop)) == "250"
  expect saved_species(first).map(it => it.limits)
    == examples.mill_weir.species[1..].map(it => it.limits)
}
