import test_tabs { css }
import ../fixtures { bench }
import ../page_helpers { open_with }

test "the table has each crate's count at the hour that's showing" with test_tabs {
  tab = open_with(bench)
  tab.type("Hour", "12")
  expect tab.texts(css(".stock tbody :is(th, td)")) == [
    "A1 Peaches", "80", "46", "100", "4", "0", "22", "55",
    "A2 Lemons", "96", "22", "50", "0", "0", "68", "100",
  ]
}
