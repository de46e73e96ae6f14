import test_tabs { css, open_tab }
import ./fixtures { bench }
import ./page_helpers { open_with }
import ./rules/design { Design }

with test_tabs

test "the picture has one peach for each that's in the crate" {
  // Two layers of 16 by 5.
  expect open_tab("/").count(css("[data-produce=peaches] .piece")) == 160
}

test "the page and its sheet fit a phone" {
  set_time_limit(120s)
  tab = open_with(Design { ..bench, days: 7 })
  tab.resize(360, 740)
  expect not tab.overflows_horizontally(css("html"))
    and not tab.overflows_horizontally(css(".stage"))
  tab.click("Setup sheet")
  expect not tab.overflows_horizontally(css("dialog"))
}

test "random use never breaks the page" {
  set_time_limit(5m)
  open_with(bench).run_random_steps(200)
}
