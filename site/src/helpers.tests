import json
import test_tabs { BrowserTab, css, open_blank_tab }
import ./rules/design { Design }
import ./rules/samples { sample_design }

// Opens the page on a design whose figures are known.
pub fn open_design(saved: Design = sample_design()) -> BrowserTab {
  tab = open_blank_tab()
  tab.store(:local, "design", json.encode(saved))
  tab.set_reduced_motion(true)
  tab.visit("/")
  tab
}

pub fn score(tab: BrowserTab) -> Text { tab.texts(css(".score strong")).join("") }

pub fn number_in(tab: BrowserTab, selector: Str, attribute: Str) -> F64 {
  tab.attribute(css(selector), attribute)?.to_float() else panic("that isn't a number")
}

// The design as the browser has it saved.
pub fn saved_design(tab: BrowserTab) -> Design {
  text = tab.stored(:local, "design") else panic("a design is saved")
  json.try_decode<Design>(text) else panic("the saved design can be read")
}
