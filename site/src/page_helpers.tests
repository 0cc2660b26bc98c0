// Ways for page tests to fill in the page and read it back.
import json
import test_tabs { BrowserTab, css, open_blank_tab, open_tab }
import ./rules/inn { Inn }

pub fn open_form(house: Inn) -> BrowserTab {
  tab = open_blank_tab()
  tab.store(:local, "inn", json.encode(house))
  tab.visit("/")
  tab
}

pub fn enter(tab: BrowserTab, label: Str, number: Int) {
  tab.type(label, "{number}")
  tab.press("enter")
}

// What the only plan on the screen says that it shows.
pub fn plan_label(tab: BrowserTab) -> Text? { tab.attribute(css(".plan"), "aria-label") }

pub fn go_to(tab: BrowserTab, step: Str) { tab.click(css("[role=tab] .step", text: step)) }

pub fn settle_example(tab: BrowserTab) {
  for fix in ["Advertise for 3", "Cut that sentence", "Make Children 6–12", "We own 4"] {
    tab.click(fix)
  }
}

pub fn open_listing() -> BrowserTab {
  tab = open_tab("/")
  settle_example(tab)
  tab.click("See your listing")
  tab
}
