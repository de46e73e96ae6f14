import test_tabs { BrowserTab, css, open_tab }
import ../fixtures { bench }
import ../page_helpers { open_with }
import ../rules/design { Design }

with test_tabs

fn move_peaches(tab: BrowserTab, keys: [Str]) {
  tab.press_in(css(".shelf li:has([src*=peaches]) button"), "space")
  for name in keys { tab.press(name) }
}

test "a crate moves along its row and to another, and a canceled move changes nothing" {
  set_time_limit(120s)
  tab = open_with(Design { ..bench, stand: :island })
  move_peaches(tab, ["right", "escape"])
  expect tab.is_disabled("Undo")
  move_peaches(tab, ["right", "space"])
  expect tab.is_visible("Peaches in A2, 80 pieces") and tab.is_visible("Lemons in A1, 96 pieces")
  tab.drag(css(".crate-chip b", text: "Lemons"), css(`[aria-label="Row B"]`))
  expect tab.is_visible("Peaches in A1, 80 pieces") and tab.is_visible("Lemons in B1, 96 pieces")
}

test "a row says how much room it has, and takes a new crate" {
  tab = open_with(bench)
  expect tab.texts("Add a crate to row A") == ["120 cm"]
  tab.click("Add a crate to row A")
  expect tab.texts(css(".crate-chip b")) == ["Peaches", "Lemons", "Apricots"]
  expect tab.texts("Add a crate to row A") == ["60 cm"]
}

test "a row with no shelf keeps its crates, which can still be edited" {
  tab = open_tab("/")
  for control in ["Stand", "Island 2 × 240 cm"] { tab.click(control) }
  expect tab.texts(css(`[aria-label="Row C"] .crate-chip small`))
    == List.filled(4, Text("60 cm, no room"))
  expect tab.texts(css(".shelf > :is(.code, small)")) == ["C", "No shelf", "B", "Full", "A", "Full"]

  tab.click("Edit the apples")
  expect tab.texts(css(".crate-heading [aria-label=Produce]")) == ["Apples"]
  expect tab.is_visible("There's no room for this crate, so it isn't stocked.")
}
