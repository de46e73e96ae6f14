// The proofs keep mist off a crate that has the mark. These follow a mark through the page's
// controls and its storage, where it could be lost with every proof intact.
import json
import test_tabs { BrowserTab, css, open_tab }
import ./fixtures { bench }
import ./page_helpers {
  check_titles, enter_figure, open_with, pick_produce, sales_field, saved, says, show_panel,
  store_design,
}
import ./rules/design { Design }
import ./rules/helpers { crate_of, misted, numbered }
import ./rules/section { Section }

with test_tabs

// Only a mark on the lemons keeps the lettuces' nozzle shut. The lemons sell out, so they get
// fixes.
const lemons = Section { ..crate_of(:lemons), daily_sales: 400 }
const neighbors = Design { ..bench, sections: numbered([lemons, misted(crate_of(:lettuces))]) }

fn open_marked(design: Design) -> BrowserTab {
  tab = open_with(design)
  expect tab.count(css(".spray")) == 1
  tab.click("Keep dry")
  tab
}

fn marked_ids(tab: BrowserTab) -> List<Int> {
  saved(tab).sections.filter(it => it.is_marked_dry).map(it => it.id)
}

fn mist_column(tab: BrowserTab) -> List<Text> {
  tab.click("Setup sheet")
  cells = tab.texts(css(".opening tbody tr > :is(:nth-child(1), :nth-child(7))"))
  tab.click("Close")
  cells.chunks(2).map(it => it.join(": "))
}

test "a mark outlasts each of its crate's settings, even a spell as peaches" {
  tab = open_marked(neighbors)
  for produce in ["Peppers", "Peaches", "Lemons"] { pick_produce(tab, produce) }
  for control in ["90 cm", "28 cm", "Mist", "Mist", "Mist"] { tab.click(control) }
  tab.type("False bottom", "3")
  enter_figure(tab, sales_field, "70")
  expect tab.is_checked("Keep dry") and tab.count(css(".spray, .droplets")) == 0
  expect mist_column(tab) == ["A1 Lemons: Keep dry", "A2 Lettuces: Off"]
}

test "a mark outlasts the stand's settings, another crate's coming and going, undo and a reload" {
  tab = open_marked(neighbors)
  tab.click("Stand")
  tab.type("Tilt", "25")
  for control in ["Market cart 2 × 180 cm, no water", "Island 2 × 240 cm", "Heat wave", "Week"] {
    tab.click(control)
  }

  tab.type("Days to plan", "1")
  tab.type("First day", "Friday")
  for control in [
    "Refills",
    "All that fits",
    "17:00",
    "Add a crate to row A",
    "Remove this crate",
    "Undo",
    "Redo",
  ] {
    tab.click(control)
  }

  tab.reload()
  expect tab.is_checked("Keep dry") and tab.count(css(".spray, .droplets")) == 0
  expect mist_column(tab) == ["A1 Lemons: Keep dry", "A2 Lettuces: Off"]
}

test "a crate that's pushed off the stand, or removed by mistake, comes back with its mark" {
  sections = neighbors.sections.map(it => Section { ..it, row: 1 })
  tab = open_marked(Design { ..neighbors, stand: :island, sections })
  for control in ["Remove this crate", "Undo", "Stand", "Bench 1 × 240 cm"] { tab.click(control) }
  expect tab.count(css(".crate")) == 0
  tab.reload()
  for control in ["Stand", "Island 2 × 240 cm"] { tab.click(control) }
  expect mist_column(tab) == ["B1 Lemons: Keep dry", "B2 Lettuces: Off"]
}

// With the peppers there, a swap can free the nozzle.
const fixable = neighbors.with_section(Section { ..crate_of(:peppers), id: 3 })

test "a mark outlasts each fix that's offered" {
  tab = open_marked(fixable)
  show_panel(tab, "Checks")
  expect check_titles(tab) == ["Mist held back", "Sells out", "Looks thin"]
  for finding in 1..=3 {
    tab.click(css(".findings li:nth-child({finding}) .fix"))
    expect marked_ids(tab) == [1]
    tab.click("Undo")
  }
}

test "applying every fix frees a nozzle by moving it, and not by taking the mark off" {
  tab = open_marked(fixable)
  show_panel(tab, "Checks")
  tab.click("Apply every fix")
  expect mist_column(tab) == ["A1 Lemons: Keep dry", "A2 Peppers: Off", "A3 Lettuces: On"]
}

test "a mark goes with its crate when that's dragged, and shuts the nozzle that it's dropped by" {
  set_time_limit(120s)
  tab = open_marked(Design { ..neighbors, stand: :tiers })
  tab.drag(css(".crate-chip b", text: "Lemons"), css(`[aria-label="Row C"]`))
  expect mist_column(tab) == ["A1 Lettuces: On", "C1 Lemons: Keep dry"]
  tab.drag(css(".crate-chip b", text: "Lemons"), css(`[aria-label="Row B"]`))
  expect mist_column(tab) == ["A1 Lettuces: Off", "B1 Lemons: Keep dry"]
  tab.drag(css(".crate-chip b", text: "Lemons"), css(`[aria-label="Row A"]`))
  expect mist_column(tab) == ["A1 Lettuces: Off", "A2 Lemons: Keep dry"]
}

test "a mark from another tab outlasts an edit that this tab was in the middle of" {
  first = open_with(neighbors)
  second = open_tab("/")
  first.type(sales_field, "70")
  second.click("Keep dry")
  first.press("enter")
  expect second.value(sales_field) == "70" and marked_ids(second) == [1]
}

test "a tab that was hidden when a mark was given doesn't save over it" {
  first = open_with(neighbors)
  second = open_tab("/")
  first.click("90 cm")
  first.hide()
  second.click("Keep dry")
  first.show()
  expect first.is_disabled("Undo")
  first.click("30 cm")
  expect marked_ids(second) == [1]
}

// Another tab marks the first crate, and this one isn't told.
fn mark_unheard(tab: BrowserTab, design: Design) {
  marked = design.with_section(Section { ..design.sections[0], is_marked_dry: true })
  store_design(tab, marked, is_heard: false)
}

test "a tab that never heard of a mark doesn't save over it, and says so" {
  tab = open_with(neighbors)
  mark_unheard(tab, neighbors)
  tab.click("90 cm")
  expect marked_ids(tab) == [1] and tab.is_checked("Keep dry")
  expect tab.is_visible("Another tab had changed this stand. Look it over, and try that again.")
  tab.click("90 cm")
  expect marked_ids(tab) == [1] and tab.attribute("90 cm", "aria-pressed") == "true"
}

test "no control saves over an unheard mark, or prints a sheet without it" {
  set_time_limit(120s)
  tab = open_with(fixable)
  for control in ["30 cm", "90 cm", "Undo"] { tab.click(control) }
  mark_unheard(tab, fixable)
  steps = each(
    "Refills",
    "Undo",
    "Redo",
    "28 cm",
    "Mist",
    "Remove this crate",
    "Add a crate to row A",
    "Stand/Heat wave",
    "Refills/17:00",
    "Start from/Empty stand",
  )

  for control in steps.split('/') { tab.click(control) }
  expect marked_ids(tab) == [1] and not says(tab, "Undo brings your stand back.")
  expect mist_column(tab) == ["A1 Lemons: Keep dry", "A2 Lettuces: Off", "A3 Peppers: Off"]
  expect tab.is_disabled("Undo") and tab.is_disabled("Redo")
}

test "a mark that can't be saved still holds, and the page says that it isn't saved" {
  tab = open_with(neighbors)
  tab.set_storage_full(true)
  tab.click("Keep dry")
  expect tab.is_checked("Keep dry") and tab.count(css(".spray")) == 0
  expect tab.has_text(css("[role=alert]"), "Your changes couldn't be saved")
}

test "a mark that can't be saved outlasts later edits, and is saved once there's room" {
  tab = open_with(neighbors)
  tab.set_storage_full(true)
  for control in ["Keep dry", "90 cm", "30 cm", "Undo"] { tab.click(control) }
  expect mist_column(tab) == ["A1 Lemons: Keep dry", "A2 Lettuces: Off"]
  tab.set_storage_full(false)
  tab.click("28 cm")
  expect marked_ids(tab) == [1] and tab.attribute("90 cm", "aria-pressed") == "true"
}
