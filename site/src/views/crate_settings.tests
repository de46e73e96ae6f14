import test_tabs { BrowserTab, css }
import ../fixtures { bench, open_with }

with test_tabs

const sales = "Expected sales, in pieces a day"
const hint = "Enter a whole number from 0 to 5000."

fn says(tab: BrowserTab, text: Str) -> Bool { tab.has_text(css("body"), text) }

test "a sales figure that's too large is told the range" {
  tab = open_with(bench)
  tab.type(sales, "5001")
  tab.press("enter")
  expect says(tab, hint) and tab.is_disabled("Undo")
}
