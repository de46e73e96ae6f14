import json
import test_tabs { BrowserTab, css }
import ../fixtures { bench, open_with }
import ../rules/design { Design }

with test_tabs

const sales = "Expected sales, in pieces a day"
const hint = "Enter a whole number from 0 to 5000."

fn says(tab: BrowserTab, text: Str) -> Bool { tab.has_text(css("body"), text) }

fn saved_sales(tab: BrowserTab) -> List<Int> {
  text = tab.stored(:unsent, "design") else panic("nothing is saved")
  design = json.try_decode<Design>(text) else panic("the saved design can't be read")
  design.sections.map(it => Int(it.daily_sales))
}

test "a sales figure that's too large is told the range" {
  tab = open_with(bench)
  tab.type(sales, "5001")
  tab.press("enter")
  expect says(tab, hint) and tab.is_disabled("Undo")
}

test "a figure is either saved, or else refused with the range, however the field is left" {
  set_time_limit(120s)
  (typed, taken) = each<(Str, Int?)>(
    ("0", 0),
    ("5000", 5000),
    (" 70 ", 70),
    ("1,000", 1000),
    ("", none),
    (" ", none),
    ("-1", none),
    ("5001", none),
    ("2.5", none),
    ("lots", none),
    ("99999999999999999999", none),
  )

  tab = open_with(bench)
  tab.type(sales, typed)
  way_out = each("enter", "tab", "Stand", "Lemons in A2, 96 pieces")
  if way_out is "enter" | "tab" { tab.press(way_out) } else { tab.click(way_out) }
  expect saved_sales(tab) == [taken else 100, 50]
  expect says(tab, hint) == (taken is none) and not says(tab, "This isn't valid.")
}

test "the field goes back to the plan's figure after a refusal, an undo or a missed save" {
  tab = open_with(bench)
  for (typed, shown) in [("70", "70"), ("5001", "70"), ("5001", "70"), ("80", "80")] {
    tab.type(sales, typed)
    tab.press("enter")
    expect tab.value(sales) == shown and tab.is_focused(sales)
  }

  tab.click("Undo")
  expect tab.value(sales) == "70"

  tab.store(:unsent, "design", json.encode(bench), is_heard: false)
  tab.type(sales, "90")
  tab.press("enter")
  expect tab.value(sales) == "100" and saved_sales(tab) == [100, 50]
}
