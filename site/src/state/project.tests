import json
import random
import test_tabs { BrowserTab, css, open_tab, role }
import ../helpers { down_from, drag, graph, middle_of, number_in, open_design, saved_design }
import ../views/level_helpers { cell }

with test_tabs

fn open_weir() -> BrowserTab {
  tab = open_design(saved: examples.mill_weir.numbered_from(1))
  tab.resize(1400, 900)
  tab
}

fn name_and_pools(tab: BrowserTab) -> Text { "{tab.value("Site name")}, {tab.value("Pool count")}" }

test "a whole drag of a slider is one step for Undo" {
  tab = open_design()
  tab.type("Pool width", "250")
  drag(tab, "Pool count", [(60.0, 10.0), (100.0, 10.0), (160.0, 10.0)])
  dragged_to = tab.value("Pool count")
  expect dragged_to != "4"
  tab.press("ctrl+z")
  expect tab.value("Pool count") == "4" and tab.value("Pool width") == "250"
  tab.click("Undo")
  expect tab.value("Pool width") == "200" and tab.is_disabled("Undo")
  tab.click("Redo")
  tab.click("Redo")
  expect tab.value("Pool count") == dragged_to and tab.is_disabled("Redo")
}

test "a new name, and then a press on a slider's track, are two steps" {
  tab = open_weir()
  tab.type("Site name", "Otter Weir")
  if each(true, false) { tab.press("enter") }
  if each(true, false) { tab.click("Pool count") } else { tab.tap("Pool count") }
  expect name_and_pools(tab) == "Otter Weir, 21"
  tab.click("Undo")
  expect name_and_pools(tab) == "Otter Weir, 10"
  tab.click("Undo")
  expect name_and_pools(tab) == "Alder Mill Weir, 10" and tab.is_disabled("Undo")
  tab.click("Redo")
  expect name_and_pools(tab) == "Otter Weir, 10"
}

// Expects that Undo goes back through just these designs, and that Redo comes forward through them.
fn expect_steps(tab: BrowserTab, designs: [Design]) {
  for earlier in reverse designs[..designs.size - 1] {
    tab.click("Undo")
    expect saved_design(tab) == earlier
  }

  expect tab.is_disabled("Undo")
  for later in designs[1..] {
    tab.click("Redo")
    expect saved_design(tab) == later
  }

  expect tab.is_disabled("Redo")
}

type Gesture = click | tap | mouse_drag | finger_drag | key

// Moves a slider toward whichever end is further off.
fn slide(tab: BrowserTab, label: Str, gesture: Gesture) {
  slider = "[aria-label=\"{label}\"]"
  middle = (number_in(tab, slider, "min") + number_in(tab, slider, "max")) / 2.0
  is_low = (tab.value(label).to_float() else panic("a slider has a number")) < middle
  width = tab.bounding_box(label).width
  end = (width * (if is_low { 0.8 } else { 0.2 }), 10.0)
  match gesture {
    :click | :tap => drag(tab, label, [end], by_finger: gesture == :tap)
    :mouse_drag | :finger_drag =>
      drag(tab, label, [(width / 2.0, 10.0), end], by_finger: gesture == :finger_drag)
    :key => tab.press_in(label, if is_low { "right" } else { "left" })
  }
}

test "each gesture on each slider is a step of its own, whatever comes before and after it" {
  set_time_limit(120s)
  tab = open_design(saved: examples.corrie_burn_dam.numbered_from(1))
  tab.resize(1400, 1200)
  gesture = each(Gesture.all)
  var designs: List<Design> = [saved_design(tab)], dice = random.new(5)
  labels = tab.texts(css(".slider span"))
  for label in labels {
    tab.type("Site name", label)
    designs.push(saved_design(tab))
    for _ in 0..2 {
      slide(tab, label, gesture)
      designs.push(saved_design(tab))
    }

    if dice.below(2) == 0 { continue }
    slide(tab, labels[dice.below(labels.size)], Gesture.all[dice.below(Gesture.all.size)])
    designs.push(saved_design(tab))
  }

  expect_steps(tab, designs)
}

test "a name, a drag in the graph and a typed level are each a step of their own" {
  set_time_limit(120s)
  tab = open_weir()
  tab.click(role(:tab, "River levels"))
  var designs: List<Design> = [saved_design(tab)]
  for by_finger in [false, true] {
    tab.type("Site name", "Weir {designs.size}")
    designs.push(saved_design(tab))
    for _ in 0..2 {
      may = middle_of(tab, :may, :upstream)
      drag(tab, graph(), down_from(may, [0.0, 5.0, 10.0]), by_finger: by_finger)
      designs.push(saved_design(tab))
    }

    tab.type("Site name", "Weir {designs.size}")
    designs.push(saved_design(tab))
    tab.tap(cell(:january, :month))
    for key in ["right", "1", "{designs.size % 10}", "down"] { tab.press(key) }
    designs.push(saved_design(tab))
  }

  expect_steps(tab, designs)
}

test "Enter ends a name's step" {
  tab = open_weir()
  for name in ["Otter Weir", "Heron Weir"] {
    tab.type("Site name", name)
    tab.press("enter")
  }

  tab.click("Undo")
  expect tab.value("Site name") == "Otter Weir"
}

test "a drag that the browser cuts short is over" {
  tab = open_weir()
  at_first = saved_design(tab)
  tab.finger_down("Pool count", 100.0, 10.0)
  tab.finger_move("Pool count", 160.0, 10.0)
  tab.cancel_touch()
  cut_short = saved_design(tab)
  slide(tab, "Pool count", :click)
  expect_steps(tab, [at_first, cut_short, saved_design(tab)])
}

test "a slider that's held doesn't share a step with another, or take back what that did" {
  tab = open_weir()
  at_first = saved_design(tab)
  tab.point_at("Resting bends", 100.0, 10.0)
  tab.pointer_down()
  bent = saved_design(tab)
  slide(tab, "Pool count", :finger_drag)
  tab.pointer_up()
  expect saved_design(tab).ladder.bend_count() == bent.ladder.bend_count()
  expect_steps(tab, [at_first, bent, saved_design(tab)])
}

test "a drag or a name that ends as it began leaves no step, and keeps what there is to redo" {
  tab = open_weir()
  tab.type("Pool count", "40")
  tab.type("Pool width", "300")
  tab.click("Undo")
  width = tab.bounding_box("Pool count").width
  drag(tab, "Pool count", [(width - 2.0, 10.0), (width / 2.0, 10.0), (width, 10.0)])
  tab.click(role(:tab, "River levels"))
  drag(tab, graph(), down_from(middle_of(tab, :may, :upstream), [0.0, 30.0, 0.0]))
  tab.focus("Site name")
  for key in ["end", "x", "backspace"] { tab.press(key) }
  expect tab.is_enabled("Redo")
  tab.click("Undo")
  expect saved_design(tab).ladder == examples.mill_weir.ladder and tab.is_disabled("Undo")
}

test "two tabs share a design, and neither can undo the other's work" {
  (first, second) = (open_design(), open_tab("/"))
  first.type("Pool count", "7")
  expect first.is_enabled("Undo")
  second.type("Pool width", "300")
  expect first.value("Pool width") == "300" and second.value("Pool count") == "7"
  expect first.is_disabled("Undo")
}

test "Undo leaves alone another tab's change, even if this tab hasn't heard of it yet" {
  tab = open_weir()
  tab.type("Pool count", "12")
  for (control, name) in [
    ("Notches", "Otter"), ("Pool width", "Heron"), ("Redo", "Tern"), ("Undo", "Coot"),
  ] {
    if control == "Undo" { tab.click("Notches") }
    theirs = Design { ..saved_design(tab), site: name }
    tab.store(:local, "design", json.encode(theirs), is_heard: false)
    tab.click(control)
    if tab.is_enabled("Undo") { tab.click("Undo") }
    expect saved_design(tab) == theirs and tab.is_disabled("Undo")
  }
}

test "changes that can't be saved still add up, and are undone one at a time" {
  tab = open_weir()
  tab.set_storage_full(true)
  tab.type("Site name", "Otter Weir")
  tab.click("Pool count")
  tab.click("Notches")
  expect name_and_pools(tab) == "Otter Weir, 21"
  for _ in 0..2 { tab.click("Undo") }
  expect name_and_pools(tab) == "Otter Weir, 10"
}
