import test_tabs { css }
import ../fixtures { bench }
import ../page_helpers { open_with }

test "the cutaway shows the pile, its limits and what's left of it" with test_tabs {
  tab = open_with(bench)
  expect tab.texts(css(".cutaway dd")) == ["80, in 2 layers", "13.5 cm", "15.0 cm", "36 hours"]

  // Peaches bear 150 mm above the 140 mm false bottom, less 15 for the tilt.
  expect tab.attribute(css(".line.crush"), "d") == "M0 -275h400"
  expect tab.attribute(css(".line.full"), "d") == "M0 -200h420"
  expect tab.count(css(".cutaway image")) == 10
  tab.type("Hour", "12")
  expect tab.count(css(".cutaway image")) == 3
}
