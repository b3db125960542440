import test_tabs { css, open_blank_tab, open_tab, role, wait }
import ./helpers { csv_file, open_design, score }
import ./rules/examples
import ./rules/river { Level, Month }
import ./rules/samples { raise_river, sample_design, set_water }
import ./views/level_helpers { cell }

with test_tabs

test "the first visit has an example, and changes outlast a reload" {
  tab = open_tab("/")
  expect tab.value("Site name") == "Alder Mill Weir"
  tab.type("Site name", "Tanner's Weir")
  tab.type("Pool count", "14")
  tab.reload()
  expect tab.value("Site name") == "Tanner's Weir" and tab.value("Pool count") == "14"
}

test "README.md's example runs as it's shown" {
  set_time_limit(120s)
  tab = open_tab("/")
  expect tab.value("Site name") == "Alder Mill Weir" and tab.value("Pool count") == "10"
  expect tab.texts(css(".score")) == ["11 of 23 migration months are passable"]
  tab.click("Atlantic salmon, July: stopped at Pool 1 (shallow)")
  expect tab.has_text(
    css(".outcome"),
    "Atlantic salmon is stopped at Pool 1. The pool is 0.69 m deep, and it needs 0.80 m.",
  )

  tab.click("Suggest a ladder")
  wait(1s)
  expect tab.texts(css(".slider b")) == ["14", "2", "2.70 m", "1.80 m", "0.80 m", "0.30 m"]
  expect tab.attribute("Slots", "aria-pressed") == "true" and tab.value("Design month") == "july"
  expect score(tab) == "23 of 23"
  expect csv_file(tab).contains("\nOpenings in July\r") and tab.is_enabled("Print")
  expect tab.downloads().map(file => file.name) == ["Alder Mill Weir.csv"]
}

test "a saved design that can't be read is reported" {
  tab = open_blank_tab()
  tab.store(:local, "design", "nonsense")
  tab.visit("/")
  expect tab.has_text(role(:alert), "couldn't be read")
}

test "every screen fits a phone" {
  tab = open_tab("/")
  tab.resize(390, 800)
  for shown in Screen.all {
    tab.click(role(:tab, shown.label))
    expect not tab.overflows_horizontally(css("html"))
  }
}

test "every screen can draw a river that's dry, drowned, reversed or mistyped" {
  set_time_limit(120s)
  var odd = sample_design()
  month = each(Month.may, Month.august)
  level: Level = each(9.85, 10, -500, 9000)
  odd.river.set(month, :usual, :upstream, level)
  tab = open_design(saved: odd)
  tab.click("May")
  tab.click(role(:tab, "River levels"))
  expect tab.count(css(".hydrograph circle")) == 24
  tab.click(role(:tab, "Concept sheet"))
  drops = tab.texts(css(".gauge-drop .reading")).filter_map(text => text.to_int())
  expect drops.size == 5 and drops.sum() == odd.river.at(:may, :usual).fall()
}

test "every screen fits a phone, and cuts nothing off, at the wildest low and high water" {
  set_time_limit(120s)
  var odd = examples.raven_force_weir
  odd.ladder.set_pool_count(40)
  set_water(edit odd.river, :may, :low, -500, 9000)
  set_water(edit odd.river, :may, :high, 9000, -500)
  tab = open_design(saved: odd)
  tab.resize(390, 800)
  (choice, fall) = each(("Low water", -9_500_000), ("High water", 9_500_000))
  tab.click(choice)
  for shown in Screen.all {
    tab.click(role(:tab, shown.label))
    expect not tab.overflows_horizontally(css("html, td"))
  }

  drops = tab.texts(css(".gauge-drop .reading")).filter_map(text => text.to_int())
  expect drops.size == 41 and drops.sum() == fall
}

test "random use never breaks the page" {
  set_time_limit(120s)
  tab = open_design()
  tab.click(role(:tab, each("Ladder", "River levels", "Species")))
  tab.run_random_steps(50)
}

test "however an entry is left, it's either saved or said to be unchanged" {
  set_time_limit(120s)
  tab = open_design()
  (screen_name, field) = each(
    ("River levels", cell(:may, :usual_upstream)),
    ("River levels", cell(:may, :usual_downstream)),
    ("Species", css("#species-0")),
    ("Species", css("li:first-child .limits label:last-child input")),
  )
  exits = [role(:tab, "Ladder"), "Save file"]
  for i, exit in exits {
    for text in ["9.{i}", "9,7{i}", "9.625", "9,625", "99999{i}", " "] {
      tab.click(role(:tab, screen_name))
      before = tab.stored(:local, "design")
      tab.double_click(field)
      tab.type(css(":focus"), text)
      tab.click(exit)
      is_saved = tab.stored(:local, "design") != before
      expect tab.count(css(".toast")) == (if is_saved { 0 } else { 1 })
      tab.reload()
    }
  }
}

test "no table or drawing cuts off the longest names and levels" {
  set_time_limit(120s)
  var sample = sample_design()
  sample.species[0].name = "Atlantic salmon (multi-sea-winter adults)"
  sample.species[1].name = "Donaustromgründlingsjungfische"
  raise_river(edit sample.river, each(-509, 8989))
  tab = open_design(saved: sample)
  tab.resize(each(390, 1280), 800)
  for (shown, drawing) in [
    (Screen.river, ".hydrograph"),
    (Screen.ladder, ".plan"),
    (Screen.sheet, ".section"),
  ] {
    tab.click(role(:tab, shown.label))
    expect not tab.overflows_horizontally(css("td"))
    frame = tab.bounding_box(css(drawing))
    for words in tab.bounding_boxes(css("{drawing} text")) {
      expect frame.x - 0.5 <= words.x and words.x + words.width <= frame.x + frame.width + 0.5
    }
  }
}
