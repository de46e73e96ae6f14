import test_tabs { BrowserTab, css }
import ../fixtures { bench, open_with }

with test_tabs

// How far down the picture the first peach is. It's in the bottom layer, at the back.
fn peach_y(tab: BrowserTab) -> F64 {
  placement = tab.attribute(css("[data-produce=peaches] image:first-of-type"), "transform") else ""
  (_, y) = placement.cut(')').0.cut(' ')
  y?.to_float() else panic("the peach has no place")
}

test "the fruit is drawn higher on a false bottom, and on a tilt" {
  tab = open_with(bench)
  raised = peach_y(tab)
  tab.type("False bottom", "0")
  lowered = peach_y(tab)
  tab.click("Stand")
  tab.type("Tilt", "0")

  // A centimeter is about 3 units back there. The false bottom is 14 cm, and 10° lifts it by 6.
  expect 38.0 < lowered - raised < 46.0
  expect 16.0 < peach_y(tab) - lowered < 21.0
}

test "the slates count what's left at the hour that's showing" {
  tab = open_with(bench)
  tab.type("Hour", "12")
  expect tab.texts(css(".slate")) == ["Pêches 22", "Citrons 68"]
}
