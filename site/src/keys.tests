import test_tabs { open_tab, wait }
import ./page_helpers { now, sales_field }

test "P plays and pauses, but in a field it's only typed" with test_tabs {
  tab = open_tab("/")
  tab.press("p")
  wait(500ms)
  expect tab.is_visible("Pause") and now(tab) == "Monday, 09:00"
  tab.press("p")
  wait(2s)
  expect tab.is_visible("Play") and now(tab) == "Monday, 09:00"

  tab.press_in(sales_field, "p")
  wait(2s)
  expect tab.value(sales_field).contains("p")
  expect tab.is_visible("Play") and now(tab) == "Monday, 09:00"
}
