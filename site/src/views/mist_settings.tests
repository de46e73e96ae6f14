import test_tabs { BrowserTab, css }
import ../fixtures { bench }
import ../page_helpers { open_with }

with test_tabs

// The open nozzles, the shut ones and the wet crates in the picture.
fn water(tab: BrowserTab) -> (Int, Int, Int) {
  (tab.count(css(".spray")), tab.count(css(".nozzle.shut")), tab.count(css(".droplets")))
}

test "marking a neighbor dry shuts a nozzle, and taking the mark off opens it again" {
  tab = open_with(bench.with_section(bench.sections[0].with_produce(:lettuces)))
  tab.click("Mist")
  expect water(tab) == (1, 0, 2) and tab.is_visible("The nozzle is open.")
  tab.click("Lemons in A2, 96 pieces")
  expect tab.is_visible("Mist reaches this crate from a neighbor's nozzle.")
  tab.click("Keep dry")
  expect water(tab) == (0, 1, 0)
  tab.click("Keep dry")
  expect water(tab) == (1, 0, 2)
}

test "peaches can't lose their mark, so their own nozzle never opens" {
  tab = open_with(bench)
  expect tab.is_checked("Always kept dry") and tab.is_disabled("Always kept dry")
  tab.click("Mist")
  expect water(tab) == (0, 1, 0) and tab.has_text(css(".sidebar"), "The nozzle stays shut")
}
