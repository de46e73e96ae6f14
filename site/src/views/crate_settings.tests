import json
import test_tabs { BrowserTab, css }
import ../fixtures { bench, open_with }
import ../rules/design { Design }
import ../rules/helpers { in_trays, stand_of, usual }

with test_tabs

const sales = "Expected sales, in pieces a day"
const hint = "Enter a whole number from 0 to 5000."
const tray = "Pieces per tray"

fn says(tab: BrowserTab, text: Str) -> Bool { tab.has_text(css("body"), text) }

fn saved(tab: BrowserTab) -> Design {
  text = tab.stored(:unsent, "design") else panic("nothing is saved")
  json.try_decode<Design>(text) else panic("the saved design can't be read")
}

fn saved_sales(tab: BrowserTab) -> List<Int> { saved(tab).sections.map(it => Int(it.daily_sales)) }

test "a sales figure that's too large is told the range" {
  tab = open_with(bench)
  tab.type(sales, "5001")
  tab.press("enter")
  expect says(tab, hint) and tab.is_disabled("Undo")
}

test "a figure is either saved, or else refused with the range, however the field is left" {
  set_time_limit(120s)
  (typed, taken) = each<(Str, Int?)>(
    ("0", 0),
    ("5000", 5000),
    (" 70 ", 70),
    ("1,000", 1000),
    ("", none),
    (" ", none),
    ("-1", none),
    ("5001", none),
    ("2.5", none),
    ("lots", none),
    ("99999999999999999999", none),
  )

  tab = open_with(bench)
  tab.type(sales, typed)
  way_out = each("enter", "tab", "Stand", "Lemons in A2, 96 pieces")
  if way_out is "enter" | "tab" { tab.press(way_out) } else { tab.click(way_out) }
  expect saved_sales(tab) == [taken else 100, 50]
  expect says(tab, hint) == (taken is none) and not says(tab, "This isn't valid.")
}

test "the field goes back to the plan's figure after a refusal, an undo or a missed save" {
  tab = open_with(bench)
  for (typed, shown) in [("70", "70"), ("5001", "70"), ("5001", "70"), ("80", "80")] {
    tab.type(sales, typed)
    tab.press("enter")
    expect tab.value(sales) == shown and tab.is_focused(sales)
  }

  tab.click("Undo")
  expect tab.value(sales) == "70"

  tab.store(:unsent, "design", json.encode(bench), is_heard: false)
  tab.type(sales, "90")
  tab.press("enter")
  expect tab.value(sales) == "100" and saved_sales(tab) == [100, 50]
}

fn peaches_in_trays(pieces: Int) -> Design {
  Design { ..stand_of(:bench, [in_trays(usual(:peaches, width: :double), pieces)]), days: 2 }
}

test "a tray is saved if it's from 1 to 200, and anything else is refused with the range" {
  set_time_limit(120s)
  (typed, taken) =
    each<(Str, Int?)>(("1", 1), ("200", 200), ("0", none), ("201", none), ("2.5", none), ("", none))
  tab = open_with(peaches_in_trays(30))
  tab.type(tray, typed)
  tab.press("enter")
  expect saved(tab) == peaches_in_trays(taken else 30) and tab.value(tray) == "{taken else 30}"
  expect says(tab, "Enter a whole number from 1 to 200.") == (taken is none)
  expect tab.is_disabled("Undo") == (taken is none)
}

test "a tray can be undone, outlasts a reload, and starts over with another produce" {
  set_time_limit(120s)
  tab = open_with(peaches_in_trays(1))
  tab.type(tray, "30")
  tab.press("enter")
  tab.click("Undo")
  expect tab.value(tray) == "1" and tab.is_visible("Peaches in A1, 160 pieces")
  tab.click("Redo")
  tab.reload()
  expect tab.value(tray) == "30" and tab.is_visible("Peaches in A1, 150 pieces")

  for control in ["Produce", "Peaches"] { tab.click(control) }
  expect tab.value(tray) == "30"
  for control in ["Produce", "Apples"] { tab.click(control) }
  expect tab.value(tray) == "1" and saved(tab).sections[0].produce == :apples
  tab.click("Undo")
  expect tab.value(tray) == "30" and saved(tab) == peaches_in_trays(30)
}

test "each crate has its own tray, and a new crate is loose" {
  tab = open_with(peaches_in_trays(30))
  tab.click("Fill the gap in row A")
  expect tab.value(tray) == "1"
  tab.type(tray, "12")
  tab.press("enter")
  tab.click("Peaches in A1, 150 pieces")
  expect tab.value(tray) == "30" and saved(tab).sections.map(it => it.pieces_per_tray) == [30, 12]
}
