import test_tabs { css }
import ../fixtures { bench, open_with }

with test_tabs

test "seven days from a Friday are named on the chart and on the sheet, even after a reload" {
  set_time_limit(120s)
  tab = open_with(bench)
  tab.click("Week")
  tab.type("First day", "Friday")
  tab.type("Days to plan", "7")
  tab.reload()
  names: List<Text> = ["Friday", "Saturday", "Sunday", "Monday", "Tuesday", "Wednesday", "Thursday"]
  expect tab.texts(css(".day small")) == names and tab.is_visible("Friday, 08:00")
  tab.click("Setup sheet")
  expect tab.texts(css(".rounds thead th:first-child")) == names
  expect tab.is_visible("Opening, at 08:00 on Friday")
  expect tab.is_visible("Bench, tilted 10° · 7 days from Friday · Warm")
}
