import test_tabs { BrowserTab, css, open_blank_tab, wait }
import ../fixtures { bench }
import ../page_helpers { enter_figure, open_panel, saved, says, store_design }
import ../rules/clock { round_times }
import ../rules/examples { Example }
import ../rules/helpers { week_from }

with test_tabs

const must_open = "The plan must start on a day when the shop opens."

fn show_rounds(tab: BrowserTab, weekday: Str) { tab.click(css("summary", showing: weekday)) }

test "seven days from a Friday are named on the chart and on the sheet, even after a reload" {
  set_time_limit(120s)
  tab = open_panel("Week", bench)
  tab.type("First day", "Friday")
  tab.type("Days to plan", "7")
  tab.reload()
  names: List<Text> = ["Friday", "Saturday", "Sunday", "Monday", "Tuesday", "Wednesday", "Thursday"]
  expect tab.texts(css(".day small")) == names and tab.is_visible("Friday, 08:00")
  tab.click("Setup sheet")
  expect tab.texts(css(".rounds thead th:first-child")) == names
  expect tab.is_visible("Opening, at 08:00 on Friday")
  expect tab.is_visible("Bench, tilted 10° · 7 days from Friday · Warm")
}

test "the first day can't be closed" {
  tab = open_panel("Week", bench)
  tab.type("Hours on Monday", "Closed")
  expect says(tab, must_open) and tab.value("Hours on Monday") == "all_day"
  expect saved(tab) == bench and tab.is_disabled("Undo")
}

test "another day can be closed, and then can't be the first" {
  tab = open_panel("Week", bench)
  tab.type("Hours on Sunday", "Closed")
  expect not says(tab, must_open)
  tab.type("First day", "Sunday")
  expect says(tab, must_open) and tab.value("First day") == "monday"
  expect saved(tab) == Design { ..bench, week: week_from(:monday, sunday: Day { hours: :closed }) }
}

test "a day keeps its trade and its rounds while it's shut, and a time that's both is one round" {
  set_time_limit(120s)
  tab = open_panel("Week", bench)
  enter_figure(tab, "Trade on Tuesday", "200")
  show_rounds(tab, "Tuesday")
  for time in ["17:00", "14:00", "12:00"] { tab.click("{time} on Tuesday") }

  // Monday has two rounds, and expects 150 sales.
  for (hours, rounds, sales) in [("Morning", 4, 270), ("Closed", 2, 150), ("All day", 6, 450)] {
    tab.type("Hours on Tuesday", hours)
    tab.reload()
    expect tab.count(css(".bar.round")) == rounds and tab.is_visible("of {sales} expected")
    tab.click("Week")
    expect says(tab, "12:00, 14:00, 17:00") and tab.value("Trade on Tuesday") == "200"
  }

  // Without the round of every day, Tuesday still has its own.
  for control in ["Refills", "14:00"] { tab.click(control) }
  expect tab.count(css(".bar.round")) == 5
}

test "a day's extra rounds mark the times of every day, unless the shop is shut by then" {
  tab = open_panel("Week", Example.summer_week.design())
  show_rounds(tab, "Sunday")
  marks = round_times().map(oclock => {
    tab.texts(css(`[aria-label="` + time_text(oclock) + ` on Sunday"] small`)).join("")
  })

  // The times run from 09:00 to 19:00, and every day has rounds at 11:00 and 16:00.
  expect marks == ["", "", "every day", "", "shut", "shut", "shut", "shut", "shut", "shut", "shut"]
}

test "each change to the week is one step to undo" {
  set_time_limit(120s)
  tab = open_panel("Week", bench)
  var designs: List<Design> = [bench]
  for (control, typed) in [
    ("First day", "Friday"), ("Days to plan", "7"), ("Hours on Sunday", "Morning"),
  ] {
    tab.type(control, typed)
    designs.push(saved(tab))
  }

  enter_figure(tab, "Trade on Saturday", "150")
  show_rounds(tab, "Saturday")
  for time in ["17:00", "11:00", "17:00"] {
    designs.push(saved(tab))
    tab.click("{time} on Saturday")
  }

  expect saved(tab).week
    == week_from(:friday, saturday: Day { trade: 150, rounds: [11] }, sunday: Day {
      hours: :morning,
    })

  for design in reverse designs {
    tab.click("Undo")
    expect saved(tab) == design
  }

  expect ["First day", "Hours on Sunday", "Trade on Saturday"].map(it => tab.value(it)).join(" ")
    == "monday all_day 100"
}

test "a tab that missed another's change to the week doesn't save over it" {
  tab = open_panel("Week", bench)
  other = Design { ..bench, week: week_from(:sunday) }
  store_design(tab, other, is_heard: false)
  tab.type("Hours on Sunday", "Closed")
  expect saved(tab) == other and tab.value("Hours on Sunday") == "all_day"
}

test "the week fits a phone, and its controls are large enough for a finger" {
  set_time_limit(120s)
  tab = open_blank_tab()
  tab.add_touch_screen()
  tab.resize(360, 740)
  tab.visit("/")
  tab.tap("Week")

  // A second tap in the same place, at once, would be ignored as a double press.
  wait(1s)
  tab.tap(css("summary", showing: "Wednesday"))
  for part in ["html", "[role=tablist]", "[role=tabpanel]"] {
    expect not tab.overflows_horizontally(css(part))
  }

  boxes = tab.bounding_boxes(css(".sidebar :is(select, .input, summary, details[open] button)"))
  expect boxes.size == 33 and boxes.all(box => box.width >= 40.0 and box.height >= 40.0)
}
