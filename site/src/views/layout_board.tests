import test_tabs { BrowserTab, css }
import ../fixtures { bench }
import ../page_helpers { open_with }
import ../rules/design { Design }

with test_tabs

fn move_peaches(tab: BrowserTab, keys: [Str]) {
  tab.press_in(css(".shelf li:has([src*=peaches]) button"), "space")
  for name in keys { tab.press(name) }
}

test "a crate moves along its row and to another, and a canceled move changes nothing" {
  set_time_limit(120s)
  tab = open_with(Design { ..bench, stand: :island })
  move_peaches(tab, ["right", "escape"])
  expect tab.is_disabled("Undo")
  move_peaches(tab, ["right", "space"])
  expect tab.is_visible("Peaches in A2, 80 pieces") and tab.is_visible("Lemons in A1, 96 pieces")
  tab.drag(css(".crate-chip b", text: "Lemons"), css(`[aria-label="Row B"]`))
  expect tab.is_visible("Peaches in A1, 80 pieces") and tab.is_visible("Lemons in B1, 96 pieces")
}

test "a row says how much room it has, and takes a new crate" {
  tab = open_with(bench)
  expect tab.texts("Add a crate to row A") == ["120 cm"]
  tab.click("Add a crate to row A")
  expect tab.texts(css(".crate-chip b")) == ["Peaches", "Lemons", "Apricots"]
  expect tab.texts("Add a crate to row A") == ["60 cm"]
}
