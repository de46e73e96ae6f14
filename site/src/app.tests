import test_tabs { css, open_tab }

with test_tabs

test "the picture has one peach for each that's in the crate" {
  // Two layers of 16 by 5.
  expect open_tab("/").count(css("[data-produce=peaches] .piece")) == 160
}
