import test_tabs { BrowserTab, css, open_tab, role }
import ../helpers { open_design, saved_design, score }
import ../rules/design { Design }
import ../rules/examples
import ../rules/samples { sample_design }
import ../rules/species { Limits }

with test_tabs

fn open_trout() -> BrowserTab {
  tab = open_design(saved: Design { ..sample_design(), species: sample_design().species[..1] })
  tab.click(role(:tab, "Species"))
  tab
}

test "each field sets its own limit, even if it's left by changing screens" {
  tab = open_trout()
  tab.click("Keeps to the bed, so can't use a notch")
  tab.type("Most between rests openings", "9")
  tab.type("Narrowest opening m", "0.21")
  tab.type("Least water over a sill m", "0.22")
  tab.type("Shallowest pool m", "0.23")
  tab.type("Shortest pool m", "0.24")
  tab.type("Highest drop mm", "280")
  tab.type("Fastest jet m/s", "2.4")
  tab.type("Most churn W/m³", "230")
  tab.click(role(:tab, "Ladder"))
  expect score(tab) == "3 of 3"
  expect saved_design(tab).species[0].limits == Limits {
    max_drop: 280,
    max_speed: 2.4,
    max_churn: 230,
    max_run: 9,
    min_opening_width: 0.21,
    min_water_over_sill: 0.22,
    min_pool_depth: 0.23,
    min_pool_length: 0.24,
    keeps_to_bed: false,
  }
}

test "an entry that doesn't fit is turned down, with the reason" {
  tab = open_trout()
  tab.type("Highest drop mm", "-5")
  tab.press("tab")
  expect tab.has_text(css(".toast"), "Enter a whole number from 10 to 3000.")
  expect tab.value("Highest drop mm") == "200"
  tab.type("Name", " ")
  tab.type("Fastest jet m/s", "")
  tab.press("tab")
  expect saved_design(tab).species == sample_design().species[..1]
}

test "species can be added, and given a season" {
  tab = open_trout()
  tab.click("Trout migrates in May")
  tab.click("Add a species")
  tab.click("One of your own")
  tab.type(css(":focus"), "Char")
  tab.press("enter")
  tab.click("Char migrates in March")
  tab.click("Add a species")
  tab.click("Bullhead")
  tab.click(role(:tab, "Ladder"))
  expect tab.texts(css(".chart tbody td:nth-child(14)")) == ["2 of 2", "1 of 1", "0 of 2"]
}

test "a double click removes one species, and the page does without any" {
  tab = open_design()
  tab.click("Follow Minnow")
  tab.click(role(:tab, "Species"))
  tab.double_click("Remove Trout")
  expect saved_design(tab).species.map(it => it.name) == ["Minnow"]
  tab.click("Remove Minnow")
  tab.click(role(:tab, "Ladder"))
  expect tab.is_visible("Add a species to see who can pass.")
  expect tab.count(css(".gauge-drop .reading")) == 5
}

test "if the species that's followed is removed, the first is followed" {
  tab = open_design()
  tab.click("Follow Minnow")
  tab.click(role(:tab, "Species"))
  tab.click("Remove Minnow")
  tab.click(role(:tab, "Ladder"))
  expect tab.is_visible("Trout passes.")
}

test "Barbel is still followed once the salmon is removed, and after Undo and Redo" {
  tab = open_tab("/")
  tab.click("Follow Barbel")
  tab.click(role(:tab, "Species"))
  tab.click("Remove Atlantic salmon")
  tab.click(role(:tab, "Ladder"))
  expect tab.is_visible("The climb in May") and tab.is_visible("Barbel passes.")
  for button in ["Undo", "Redo"] {
    tab.click(button)
    expect tab.is_visible("Barbel passes.")
  }
}

const first_drop = ".roster li:first-child .limits label:first-child input"

test "a limit that's typed for a salmon that another tab removes doesn't go to the trout" {
  (first, second) = (open_tab("/"), open_tab("/"))
  for tab in [first, second] { tab.click(role(:tab, "Species")) }
  first.type(css(first_drop), "444")
  second.click("Remove Atlantic salmon")
  first.press("enter")
  expect first.value(css(first_drop)) == "250" and second.value(css(first_drop)) == "250"
  expect saved_design(first).species.map(it => it.limits)
    == examples.mill_weir.species[1..].map(it => it.limits)
}

// Three species that differ only in their highest drops, so no name can tell them apart.
fn open_triplets() -> BrowserTab {
  var sample = sample_design()
  trout = copy sample.species[0]
  sample.species = [201, 202, 203].map(max_drop => Species {
    ..trout,
    limits: Limits { ..trout.limits, max_drop },
  })

  open_design(saved: sample)
}

fn on_card(place: Int, part: Str) -> Text { css(".roster li:nth-child({place}) {part}") }

fn followed_drop(tab: BrowserTab) -> List<Text> { tab.texts(css(".gauge-drop text.limit")) }

test "whichever species is removed, the same fish is followed for as long as it's there" {
  set_time_limit(120s)
  tab = open_triplets()
  followed = each(1..=3)
  tab.click(css(".shoal button:nth-child({followed})"))
  for removed in 1..=3 {
    tab.click(role(:tab, "Species"))
    tab.click(on_card(removed, ".title button"))
    tab.click(role(:tab, "Ladder"))
    left = if removed != followed { followed } else if removed == 1 { 2 } else { 1 }
    expect followed_drop(tab) == ["limit 20{left}"]
    for (button, wanted) in [("Undo", followed), ("Redo", left), ("Undo", followed)] {
      tab.click(button)
      expect followed_drop(tab) == ["limit 20{wanted}"]
    }
  }
}

type Upheaval = remove_first | remove_second | replace_second | open_another

// Only `remove_first` leaves the second species in the design.
fn Upheaval.happen_in(self, tab: BrowserTab) {
  if self == :open_another {
    for target in ["Examples", "Fenmouth Sluice", "Replace"] { tab.click(target) }
    return
  }

  tab.click(on_card(if self == :remove_first { 1 } else { 2 }, ".title button"))
  if self == :replace_second {
    for target in ["Add a species", "One of your own"] { tab.click(target) }
  }
}

test "whatever another tab does meanwhile, a typed entry reaches only its own species" {
  set_time_limit(120s)
  (typist, other) = (open_triplets(), open_tab("/"))
  for tab in [typist, other] { tab.click(role(:tab, "Species")) }
  is_name = each(true, false)
  typist.type(on_card(2, if is_name { ".title input" } else { "label:first-child input" }), "444")
  upheaval = each(Upheaval.all)
  upheaval.happen_in(other)
  var expected = saved_design(other).species
  if upheaval == :remove_first {
    if is_name { expected[0].name = "444" } else { expected[0].limits.max_drop = 444 }
  }

  typist.press("enter")
  expect saved_design(typist).species == expected
}

test "in a tab that hasn't yet heard of a change, every control reaches only its own species" {
  set_time_limit(120s)
  (tab, upheaval) = (open_triplets(), each(Upheaval.all))
  tab.click(role(:tab, "Species"))
  upheaval.happen_in(tab)
  (unheard, before) = (tab.stored(:local, "design"), saved_design(tab).species)
  while tab.is_enabled("Undo") { tab.click("Undo") }
  drawn = tab.stored(:local, "design")
  for (part, text) in [
    (".title input", "Char"),
    ("label:first-child input", "444"),
    ("select", "Long, like an eel"),
    ("[type=checkbox]", ""),
    (".season button:first-child", ""),
    (".title button", ""),
  ] {
    tab.store(:local, "design", drawn)
    tab.store(:local, "design", unheard, is_heard: false)
    if text == "" { tab.click(on_card(2, part)) } else { tab.type(on_card(2, part), text) }
    if part.ends_with("input") { tab.press("enter") }
    after = saved_design(tab).species
    if upheaval == :remove_first {
      expect after[0] != before[0] and after.last() == before.last()
    } else {
      expect after == before
    }
  }
}

test "a removal can be undone from the keyboard" {
  tab = open_trout()
  tab.press_in("Remove Trout", "enter")
  expect saved_design(tab).species.is_empty()
  tab.press("ctrl+z")
  expect tab.value("Name") == "Trout"
}

test "species that are added in two tabs are told apart" {
  (first, second) = (open_trout(), open_tab("/"))
  second.click(role(:tab, "Species"))
  for tab in [first, second] {
    for target in ["Add a species", "One of your own"] { tab.click(target) }
  }

  first.click(on_card(3, ".season button:first-child"))
  expect saved_design(first).species.map(it => it.season.size) == [3, 0, 1]
}

test "a fastest jet takes a comma and two decimals, and is judged to the last of them" {
  tab = open_tab("/")
  field = on_card(1, ".limits label:nth-child(2) input")
  for (typed, shown, total, outcome) in [
    (
      "1,78",
      "1.78",
      "9 of 23",
      "is stopped at Slot 1. The jet runs at 1.79 m/s, and its limit is 1.78 m/s.",
    ),
    ("1,79", "1.79", "11 of 23", "passes."),
  ] {
    tab.click(role(:tab, "Species"))
    tab.type(field, typed)
    tab.press("enter")
    expect tab.value(field) == shown
    tab.click(role(:tab, "Ladder"))
    expect score(tab) == total and tab.is_visible("The climb in May")
    expect tab.has_text(css(".outcome"), "Atlantic salmon {outcome}")
  }

  tab.click(role(:tab, "Species"))
  tab.type(field, "1.785")
  tab.press("enter")
  expect tab.is_visible("Fastest jet wasn't changed. Enter 0.10 to 10.00, with up to two decimals.")
  expect tab.value(field) == "1.79"
}

test "the menu offers the species that the design lacks, and one of your own has no season" {
  tab = open_tab("/")
  tab.click(role(:tab, "Species"))
  tab.click("Add a species")
  expect tab.texts(role(:menuitem))
    == ["Grayling", "Twaite shad", "European eel", "Bullhead", "One of your own"]
  tab.press("escape")

  for fish in examples.mill_weir.species { tab.click("Remove {fish.name}") }
  expect tab.is_visible("No fish yet. Add the species that the ladder is for.")
  tab.click("Add a species")
  expect tab.texts(role(:menuitem)) == [
    "Atlantic salmon", "Brown trout", "Grayling", "Barbel", "Roach", "Twaite shad", "River lamprey",
    "European eel", "Bullhead", "One of your own",
  ]

  tab.click("One of your own")
  tab.click(role(:tab, "Ladder"))
  expect tab.is_visible("No species has a migration month yet.")
  expect tab.texts(css(".chart tbody td:nth-child(14)")) == ["0 of 0"]
  expect tab.is_disabled("Suggest a ladder")
}
