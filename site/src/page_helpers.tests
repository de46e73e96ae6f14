// The steps and readings that the page tests share. An `open_` helper starts a new tab, and the
// rest take one.
import json
import test_tabs { BrowserTab, css, open_tab }
import ./rules/design { Design }

pub const sales_field = "Expected sales, in pieces a day"
pub const tray_field = "Pieces per tray"

// Saves a stand as another tab would. A browser doesn't always tell this one, as when it's frozen.
pub fn store_design(tab: BrowserTab, design: Design, is_heard: Bool = true) {
  tab.store(:unsent, "design", json.encode(design), is_heard: is_heard)
}

pub fn saved(tab: BrowserTab) -> Design {
  text = tab.stored(:unsent, "design") else panic("nothing is saved")
  json.try_decode<Design>(text) else panic("the saved design can't be read")
}

pub fn open_with(design: Design) -> BrowserTab {
  tab = open_tab("/")
  store_design(tab, design)
  tab.reload()
  tab
}

// This goes by part of the label, since that of Checks ends with a count.
pub fn show_panel(tab: BrowserTab, panel: Str) { tab.click(css("[role=tab]", showing: panel)) }

pub fn open_panel(panel: Str, design: Design) -> BrowserTab {
  tab = open_with(design)
  show_panel(tab, panel)
  tab
}

pub fn open_sheet(design: Design) -> BrowserTab {
  tab = open_with(design)
  tab.click("Setup sheet")
  tab
}

pub fn enter_figure(tab: BrowserTab, field: Str, typed: Str) {
  tab.type(field, typed)
  tab.press("enter")
}

pub fn pick_produce(tab: BrowserTab, produce: Str) {
  tab.click("Produce")
  tab.click(css("[role=option][aria-label={produce}]"))
}

pub fn says(tab: BrowserTab, text: Str) -> Bool { tab.has_text(css("body"), text) }

// The hour that's showing, such as "Monday, 08:00".
pub fn now(tab: BrowserTab) -> Text { tab.texts(css(".now strong")).join("") }

pub fn slates(tab: BrowserTab) -> List<Text> { tab.texts(css(".slate")) }

// The three figures above the picture, each with the note that's under it.
pub data Headline {
  looks_full: Text,
  period: Text,
  thrown_away: Text,
  solid_heaps: Text,
  missed: Text,
  expected: Text,
}

pub fn headline(tab: BrowserTab) -> Headline {
  [looks_full, period, thrown_away, solid_heaps, missed, expected] = tab.texts(css(".outcome dd"))
    else panic("the headline doesn't have three figures and their notes")
  Headline { looks_full, period, thrown_away, solid_heaps, missed, expected }
}

// The first crate's opening, refilled, sold, bruised, spoiled and remaining pieces.
fn counts_in(tab: BrowserTab, part: Str) -> Text {
  tab.texts(css("{part} .stock tbody :is(th, td)"))[1..7].join(" ")
}

pub fn counts_now(tab: BrowserTab) -> Text { counts_in(tab, "main") }

// These read Checks, which has to be showing.

pub fn check_titles(tab: BrowserTab) -> List<Text> { tab.texts(css(".findings h2")) }
pub fn check_sentences(tab: BrowserTab) -> List<Text> { tab.texts(css(".findings p")) }

// The fix that's offered under each check with this title.
pub fn fixes_for(tab: BrowserTab, title: Str) -> List<Text> {
  var labels = List<Text>()
  for at, heading in check_titles(tab) {
    if heading == title {
      labels += tab.texts(css(".findings li:nth-child({at + 1}) .fix"))
    }
  }

  labels
}

// These read the setup sheet, which has to be open.

pub fn sheet_checks(tab: BrowserTab) -> List<Text> { tab.texts(css("dialog li")) }
pub fn closing_counts(tab: BrowserTab) -> Text { counts_in(tab, "dialog") }

// The opening quantity and then each refill, on a sheet that has one crate.
pub fn brought(tab: BrowserTab) -> List<Text> {
  tab.texts(css(".opening tbody .quantity, .rounds tbody tr > :not(:first-child)"))
}

// Each day's name, and then the times of its rounds without their weights.
pub fn round_headings(tab: BrowserTab) -> Text {
  tab.texts(css(".rounds thead th")).map(it => Text(it.cut(' ').0)).join(" ")
}

// Each crate's "Mist" and "Pull after", such as "Off, 20 h".
pub fn mist_and_lives(tab: BrowserTab) -> List<Text> {
  cells = tab.texts(css(".opening tbody tr > :is(:nth-child(7), :nth-child(8))"))
  cells.chunks(2).map(it => it.join(", "))
}

// What Checks says about trays and missed sales. This then opens the sheet, which must say the
// same.
pub fn shortages(tab: BrowserTab) -> List<Text> {
  sentences = check_sentences(tab)
  tab.click("Setup sheet")
  expect sheet_checks(tab) == sentences
  sentences.filter(it => it.contains("trays") or it.contains("miss"))
}
