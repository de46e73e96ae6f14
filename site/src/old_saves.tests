// Stands that earlier releases saved still open.
import json
import test_tabs { TabStorageArea, css, open_blank_tab, open_tab }
import ./fixtures { bench }
import ./page_helpers { Headline, headline, now, slates }
import ./rules/design { Design }
import ./rules/examples { Example }

with test_tabs

// "Summer wall" and "Summer wall, a real week", as those releases saved them.
const old_summer: Str = embed "saved_before_weeks.json"
const old_week: Str = embed "saved_before_trays.json"

test "a stand that an earlier release saved is still there, and can be edited" {
  tab = open_blank_tab()
  tab.store(:local, "design", json.encode(bench))
  tab.visit("/")
  expect slates(tab) == ["Pêches 80", "Citrons 96"]
  tab.click("30 cm")
  tab.reload()
  expect slates(tab) == ["Pêches 40", "Citrons 96"]
}

test "a summer wall that was saved before there were weeks opens on Monday, with its figures" {
  expect json.try_decode<Design>(old_summer) == Example.summer.design()

  // With six days it isn't the example, which the page would show if it found nothing saved.
  tab = open_tab("/")
  days = each(3, 6)
  tab.store(
    each(TabStorageArea.unsent, :local),
    "design",
    old_summer.replace(`"days":3`, `"days":` + "{days}"),
  )
  tab.reload()
  expect now(tab) == "Monday, 08:00" and tab.count(css(".unread")) == 0
  expect tab.count(css(".bar")) == days * 13
  if days == 3 {
    expect headline(tab) is Headline { looks_full: "91%", thrown_away: "7.8 kg", missed: "0", .. }
    expect headline(tab).expected == "of 2,304 expected"
  }
}

test "the example of a real week is loose, and so is a copy that was saved before trays" {
  set_time_limit(120s)
  expect Example.all.all(it => it.design().sections.all(section => section.pieces_per_tray == 1))
  expect json.try_decode<Design>(old_week) == Example.summer_week.design()

  tab = open_tab("/")
  tab.store(:unsent, "design", old_week)
  tab.reload()
  expect headline(tab) is Headline { looks_full: "90%", thrown_away: "20.4 kg", missed: "30", .. }
  expect headline(tab).expected == "of 5,355 expected"
}
