import test_tabs { BrowserTab, css }
import ../page_helpers { now, open_with }
import ../rules/design { Design }
import ../rules/helpers { long_weekend, week_from }
import ../rules/week { Day }

with test_tabs

const short_weekend = Design {
  ..long_weekend,
  week: week_from(:friday, saturday: Day { hours: :morning }, sunday: Day { hours: :closed }),
}

// Both count from 1.
fn point_at_bar(tab: BrowserTab, day: Int, bar: Int) {
  chart = tab.bounding_box(css(".days"))
  box = tab.bounding_box(css(".day:nth-child({day}) .bar:nth-child({bar})"))
  tab.point_at(css(".days"), box.x + box.width / 2.0 - chart.x, 20.0)
}

test "the chart has bars for the open hours, and marks a closed day even if it's the last" {
  days = each(3, 4)
  tab = open_with(Design { ..short_weekend, days })
  expect tab.texts(css(".day small"))[..3] == ["Friday", "Saturday", "Sunday"]
  expect [1, 2, 3].map(day => tab.count(css(".day:nth-child({day}) .bar"))) == [13, 6, 0]
  expect tab.count(css(".bar")) == if days == 3 { 19 } else { 32 }
  expect tab.texts(css(".day:nth-child(3) .closed")) == ["Closed"]
    and tab.count(css(".closed")) == 1
}

test "a drag follows the bar under the pointer across a closed day, and the keys go on from there" {
  set_time_limit(120s)
  tab = open_with(short_weekend)
  point_at_bar(tab, 1, 13)
  expect now(tab) == "Friday, 08:00"
  tab.pointer_down()
  expect now(tab) == "Friday, 20:00"
  point_at_bar(tab, 2, 3)
  expect now(tab) == "Saturday, 10:00"
  tab.point_at(css(".closed"), 20.0, 10.0)
  expect now(tab) == "Saturday, 13:00"
  point_at_bar(tab, 4, 1)
  tab.pointer_up()
  point_at_bar(tab, 4, 9)
  expect now(tab) == "Monday, 08:00"
  tab.press("left")
  expect now(tab) == "Saturday, 13:00"
}

test "on a phone, each of seven days holds its words" {
  set_time_limit(120s)
  tab = open_with(Design { ..short_weekend, days: 7 })
  tab.resize(360, 740)
  expect tab.texts(css(".day small")) == ["Fri", "Sat", "Sun", "Mon", "Tue", "Wed", "Thu"]
  expect tab.is_visible("Closed") and not tab.overflows_horizontally(css(".day:nth-child(3)"))
}
