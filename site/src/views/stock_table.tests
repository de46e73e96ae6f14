import test_tabs { css, open_tab }
import ../fixtures { bench }
import ../page_helpers { open_with }

test "the table has each crate's count at the hour that's showing" with test_tabs {
  tab = open_with(bench)
  tab.type("Hour", "12")
  expect tab.texts(css(".stock tbody :is(th, td)")) == [
    "A1 Peaches", "80", "46", "100", "4", "0", "22", "55",
    "A2 Lemons", "96", "22", "50", "0", "0", "68", "100",
  ]
}

test "pressing a heading sorts the crates by its numbers" with test_tabs {
  tab = open_tab("/")
  tab.click("Opening")
  expect tab.texts(css(".stock tbody tr > :nth-child(2)")).join(" ")
    == "24 24 25 26 40 56 80 80 96 160 192"
  expect tab.texts(css(".stock tbody tr > :first-child")).last() == "A1 Apricots"
}
