import test_tabs { BrowserTab, css }
import ./fixtures { bench }
import ./page_helpers { open_with, slates }
import ./rules/design { Design }
import ./rules/helpers { crate_of, numbered }

with test_tabs

test "a crate is chosen in the picture, and only that one is changed" {
  tab = open_with(bench)
  tab.click("Stand")
  tab.click("Lemons in A2, 96 pieces")
  tab.click("30 cm")
  expect slates(tab) == ["Pêches 80", "Citrons 48"]
  tab.type("False bottom", "0")
  expect slates(tab) == ["Pêches 80", "Citrons 120"]
  tab.press_in("Peaches in A1, 80 pieces", "enter")
  tab.click("12 cm")
  expect tab.value("False bottom") == "8"
}

test "crates are added until the shelf is full, and widening one then pushes the last off" {
  tab = open_with(bench)
  for _ in 0..2 { tab.click("Fill the gap in row A") }
  expect tab.count(css(".crate")) == 4 and not tab.is_visible("Fill the gap in row A")
  tab.click("90 cm")
  expect tab.is_visible("That leaves no room for 1 crate.")
  expect tab.is_visible("There's no room for this crate, so it isn't stocked.")
  tab.click("30 cm")
  expect tab.count(css(".crate")) == 4
}

test "a crate that loses its place to one that had been left out is announced too" {
  sections = numbered([
    crate_of(:peaches),
    crate_of(:lemons, width: :wide),
    crate_of(:onions),
    crate_of(:peppers, width: :half),
  ])

  tab = open_with(Design { ..bench, stand: :cart, sections })
  expect slates(tab)[2] == "Poivrons 24"
  tab.click("30 cm")
  expect slates(tab)[2] == "Oignons 120" and tab.is_visible("That leaves no room for 1 crate.")
}

test "removing every crate leaves a hint" {
  tab = open_with(bench)
  for _ in 0..2 { tab.click("Remove this crate") }
  expect tab.has_text(css(".sidebar"), "The stand is bare.")
}
