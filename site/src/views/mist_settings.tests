import test_tabs { BrowserTab, css }
import ../fixtures { bench }
import ../page_helpers {
  check_sentences, fixes_for, mist_and_lives, open_with, sheet_checks, show_panel,
}
import ../rules/helpers { misted, stand_of, usual }

with test_tabs

const spares_dry_produce = "The nozzle stays shut, since it would wet produce that's kept dry."

// The open nozzles, the shut ones and the wet crates in the picture.
fn water(tab: BrowserTab) -> (Int, Int, Int) {
  (tab.count(css(".spray")), tab.count(css(".nozzle.shut")), tab.count(css(".droplets")))
}

test "marking a neighbor dry shuts a nozzle, and taking the mark off opens it again" {
  tab = open_with(bench.with_section(bench.sections[0].with_produce(:lettuces)))
  tab.click("Mist")
  expect water(tab) == (1, 0, 2) and tab.is_visible("The nozzle is open.")
  tab.click("Lemons in A2, 96 pieces")
  expect tab.is_visible("Mist reaches this crate from a neighbor's nozzle.")
  tab.click("Keep dry")
  expect water(tab) == (0, 1, 0)
  tab.click("Keep dry")
  expect water(tab) == (1, 0, 2)
}

test "peaches can't lose their mark, so their own nozzle never opens" {
  tab = open_with(bench)
  expect tab.is_checked("Always kept dry") and tab.is_disabled("Always kept dry")
  tab.click("Mist")
  expect water(tab) == (0, 1, 0) and tab.has_text(css(".sidebar"), "The nozzle stays shut")
}

test "a cart gives no mist, and the crate, the checks and the sheet say that it has no water" {
  tab = open_with(stand_of(:cart, [usual(:carrots)], days: 1))
  tab.click("Mist")
  expect tab.is_visible("This stand has no water.")

  no_water = "The carrots (A1) get no mist, since this stand has no water."
  show_panel(tab, "Checks")
  expect check_sentences(tab).filter(it => it.contains("mist")) == [no_water]
  expect fixes_for(tab, "Mist held back") == ["Turn its mist off"]
  tab.click("Setup sheet")
  expect sheet_checks(tab).filter(it => it.contains("mist")) == [no_water]
  expect mist_and_lives(tab) == ["Off, 72 h"]
}

test "onions get no mist, and the checks and the sheet say that they're kept dry" {
  tab = open_with(stand_of(:bench, [usual(:onions)], days: 1))
  tab.click("Mist")
  expect tab.is_visible(spares_dry_produce)

  kept_dry = "The onions (A1) get no mist, since they're kept dry."
  show_panel(tab, "Checks")
  expect check_sentences(tab) == [kept_dry]
  tab.click("Setup sheet")
  expect sheet_checks(tab) == [kept_dry] and mist_and_lives(tab) == ["Keep dry, 480 h"]
}

test "a nozzle that's shut for a dry neighbor says so, and a lack of water comes before a dry mark" {
  beside_onions = stand_of(:bench, [misted(usual(:carrots)), usual(:onions)], days: 1)
  expect open_with(beside_onions).is_visible(spares_dry_produce)

  tab = open_with(stand_of(:cart, [misted(usual(:onions))], days: 1))
  expect tab.is_visible("This stand has no water.")
  show_panel(tab, "Checks")
  expect check_sentences(tab) == ["The onions (A1) get no mist, since this stand has no water."]
}
