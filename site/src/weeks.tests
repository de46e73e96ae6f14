// Weeks with closed days, mornings and busy days, as the page and the sheet count them.
import json
import test_tabs { BrowserTab, TabStorageArea, css, open_tab, wait }
import ./page_helpers {
  Headline, check_sentences, closing_counts, counts_now, headline, now, open_panel, open_with,
  round_headings, sheet_checks,
}
import ./rules/design { Design }
import ./rules/examples { Example }
import ./rules/helpers { long_weekend, stand_of, usual, week_from }
import ./rules/section { Section }
import ./rules/week { Day, Week }

with test_tabs

const heaped_weekend = Design { ..long_weekend, policy: :heaped }

fn refills(tab: BrowserTab) -> List<Text> {
  tab.texts(css(".rounds tbody tr > :not(:first-child)"))
}

fn order(tab: BrowserTab) -> Text { tab.texts(css(".order :is(th, td)")).join("|") }

fn play_an_hour(tab: BrowserTab) {
  tab.click("Play")
  wait(500ms)
  tab.click("Pause")
}

test "peaches are run down before a closed Sunday, and Play skips it" {
  tab = open_with(long_weekend)
  expect headline(tab) is Headline { missed: "0", expected: "of 490 expected", .. }
  tab.type("Hour", "25")
  expect (now(tab), counts_now(tab)) == ("Saturday, 20:00", "160 204 350 14 0 0")
  play_an_hour(tab)
  expect now(tab) == "Monday, 08:00"

  tab.click("Setup sheet")
  expect round_headings(tab) == "Friday 14:00 Saturday 08:00 14:00 Monday 08:00 14:00"
  expect refills(tab) == ["+65 to 160", "+80 to 160", "+59 to 121", "+160 to 160", "+65 to 160"]
  expect closing_counts(tab) == "160 429 490 19 0 80"
  expect order(tab) == "Produce|Friday|Saturday|Monday|In all|About|Peaches|225|139|225|589|88.4 kg"
}

test "heaped peaches spoil while the shop is shut" {
  tab = open_with(heaped_weekend)
  tab.type("Hour", "25")
  expect (now(tab), counts_now(tab)) == ("Saturday, 20:00", "160 243 350 14 0 39")
  tab.type("Hour", "26")
  expect (now(tab), counts_now(tab)) == ("Monday, 08:00", "160 403 350 14 39 160")
  tab.click("Setup sheet")
  expect refills(tab)[2] == "+98 to 160"
}

test "a plan ends at its last closing, and looks ahead to the closure after it" {
  days = each(2, 3)
  tab = open_with(Design { ..long_weekend, days })
  expect tab.attribute("Hour", "max") == "25"
  tab.type("Hour", "25")
  expect now(tab) == "Saturday, 20:00"
  tab.click("Setup sheet")
  expect refills(tab) == ["+65 to 160", "+80 to 160", "+59 to 121"]
  expect closing_counts(tab) == "160 204 350 14 0 0"
  expect order(tab) == "Produce|Friday|Saturday|In all|About|Peaches|225|139|364|54.6 kg"

  heaped = open_panel("Checks", Design { ..heaped_weekend, days })
  expect check_sentences(heaped) == [
    "The peaches (A1) are overstocked, and 39 will spoil before they can sell, counting 39 after the last closing.",
  ]
}

test "solid heaps spoil over a closed Sunday too" {
  // A heap is 320. Of those put out by Saturday's last round, 121 leave that afternoon and the
  // other 199 spoil. With the 19 that are bruised, that's 218 peaches of 150 g.
  expect open_with(long_weekend).is_visible("solid heaps would waste 32.7 kg")
}

test "a morning sells what it would have by 13:00, and has no round from then on" {
  tab = open_with(Design {
    ..stand_of(:bench, [usual(:tomatoes)]),
    days: 2,
    rounds: [12, 13],
    week: week_from(:sunday, sunday: Day { hours: :morning, trade: 125 }),
  })

  expect headline(tab) is Headline { missed: "0", expected: "of 195 expected", .. }
  tab.type("Hour", "5")
  expect (now(tab), counts_now(tab)) == ("Sunday, 13:00", "80 53 65 1 0 67")
  play_an_hour(tab)
  expect now(tab) == "Monday, 08:00"

  tab.click("Setup sheet")
  expect round_headings(tab) == "Sunday 12:00 Monday 08:00 12:00 13:00"
  expect refills(tab) == ["+53 to 80", "+13 to 80", "+43 to 80", "+11 to 80"]
}

test "the order adds a produce's crates together, and leaves out a crate that has no room" {
  slow_peaches = Section { ..usual(:peaches), daily_sales: 30 }
  crates = [usual(:peaches), usual(:lemons), slow_peaches, usual(:onions, width: :double)]
  tab = open_with(Design {
    ..stand_of(:bench, crates),
    week: Week { ..long_weekend.week, first: :saturday },
  })

  tab.click("Setup sheet")
  expect order(tab)
    == "Produce|Saturday|Monday|In all|About|Lemons|123|51|174|20.9 kg|Peaches|206|208|414|62.1 kg"
}

test "the example of a real week misses sales only on Saturday, until that has another round" {
  set_time_limit(120s)
  tab = open_with(long_weekend)
  for control in ["Start from", "Summer wall, a real week"] { tab.click(control) }
  expect headline(tab) is Headline { looks_full: "90%", thrown_away: "20.4 kg", missed: "30", .. }
  expect headline(tab).expected == "of 5,355 expected"

  tab.click("Setup sheet")
  expect order(tab).contains("|Peaches|224|116|134|137|163|223|135|1132|")
  shortages = sheet_checks(tab).filter(it => it.contains("run out"))
  expect shortages.size > 0 and shortages.all(it => it.contains("on Saturday"))

  for control in ["Close", "Week", "Extra rounds on Saturday", "17:00 on Saturday"] {
    tab.click(control)
  }

  expect headline(tab).missed == "0"
}
