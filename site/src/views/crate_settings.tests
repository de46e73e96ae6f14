import test_tabs { BrowserTab, css }
import ../fixtures { bench }
import ../page_helpers {
  enter_figure, open_with, sales_field, saved, says, store_design, tray_field,
}
import ../rules/design { Design }
import ../rules/helpers { in_trays, stand_of, usual }

with test_tabs

const hint = "Enter a whole number from 0 to 5000."

fn saved_sales(tab: BrowserTab) -> List<Int> { saved(tab).sections.map(it => Int(it.daily_sales)) }

test "a sales figure that's too large is told the range" {
  tab = open_with(bench)
  enter_figure(tab, sales_field, "5001")
  expect says(tab, hint) and tab.is_disabled("Undo")
}

test "a figure is either saved, or else refused with the range, however the field is left" {
  set_time_limit(120s)
  (typed, taken) = each<(Str, Int?)>(
    ("0", 0),
    ("5000", 5000),
    (" 70 ", 70),
    ("1,000", 1000),
    ("", none),
    (" ", none),
    ("-1", none),
    ("5001", none),
    ("2.5", none),
    ("lots", none),
    ("99999999999999999999", none),
  )

  tab = open_with(bench)
  tab.type(sales_field, typed)
  way_out = each("enter", "tab", "Stand", "Lemons in A2, 96 pieces")
  if way_out is "enter" | "tab" { tab.press(way_out) } else { tab.click(way_out) }
  expect saved_sales(tab) == [taken else 100, 50]
  expect says(tab, hint) == (taken is none) and not says(tab, "This isn't valid.")
}

test "the field goes back to the plan's figure after a refusal, an undo or a missed save" {
  tab = open_with(bench)
  for (typed, shown) in [("70", "70"), ("5001", "70"), ("5001", "70"), ("80", "80")] {
    enter_figure(tab, sales_field, typed)
    expect tab.value(sales_field) == shown and tab.is_focused(sales_field)
  }

  tab.click("Undo")
  expect tab.value(sales_field) == "70"

  store_design(tab, bench, is_heard: false)
  enter_figure(tab, sales_field, "90")
  expect tab.value(sales_field) == "100" and saved_sales(tab) == [100, 50]
}

fn peaches_in_trays(pieces: Int) -> Design {
  stand_of(:bench, [in_trays(usual(:peaches, width: :double), pieces)], days: 2)
}

test "a tray is saved if it's from 1 to 200, and anything else is refused with the range" {
  set_time_limit(120s)
  (typed, taken) =
    each<(Str, Int?)>(("1", 1), ("200", 200), ("0", none), ("201", none), ("2.5", none), ("", none))
  tab = open_with(peaches_in_trays(30))
  enter_figure(tab, tray_field, typed)
  expect saved(tab) == peaches_in_trays(taken else 30)
    and tab.value(tray_field) == "{taken else 30}"
  expect says(tab, "Enter a whole number from 1 to 200.") == (taken is none)
  expect tab.is_disabled("Undo") == (taken is none)
}

test "a tray can be undone, outlasts a reload, and starts over with another produce" {
  set_time_limit(120s)
  tab = open_with(peaches_in_trays(1))
  enter_figure(tab, tray_field, "30")
  tab.click("Undo")
  expect tab.value(tray_field) == "1" and tab.is_visible("Peaches in A1, 160 pieces")
  tab.click("Redo")
  tab.reload()
  expect tab.value(tray_field) == "30" and tab.is_visible("Peaches in A1, 150 pieces")

  for control in ["Produce", "Peaches"] { tab.click(control) }
  expect tab.value(tray_field) == "30"
  for control in ["Produce", "Apples"] { tab.click(control) }
  expect tab.value(tray_field) == "1" and saved(tab).sections[0].produce == :apples
  tab.click("Undo")
  expect tab.value(tray_field) == "30" and saved(tab) == peaches_in_trays(30)
}

test "each crate has its own tray, and a new crate is loose" {
  tab = open_with(peaches_in_trays(30))
  tab.click("Fill the gap in row A")
  expect tab.value(tray_field) == "1"
  enter_figure(tab, tray_field, "12")
  tab.click("Peaches in A1, 150 pieces")
  expect tab.value(tray_field) == "30"
    and saved(tab).sections.map(it => it.pieces_per_tray) == [30, 12]
}
