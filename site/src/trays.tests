// Stock that comes in whole trays, as the page and the sheet count it.
import json
import test_tabs { BrowserTab, css, open_tab }
import ./page_helpers {
  brought, check_titles, closing_counts, headline, open_panel, open_sheet, open_with,
}
import ./rules/design { Design }
import ./rules/examples { Example }
import ./rules/helpers { in_trays, stand_of, usual, week_from }
import ./rules/section { Section }
import ./rules/stocking { Policy }
import ./rules/week { Day }

with test_tabs

const peaches = usual(:peaches, width: :double)

test "peaches come in trays of 30, and solid heaps of them are still loose" {
  tab = open_with(stand_of(:bench, [in_trays(peaches, 30)], days: 2))
  expect tab.count(css("[data-produce=peaches] .piece")) == 150 and headline(tab).missed == "0"
  expect tab.is_visible("solid heaps would waste 6.0 kg")
  tab.click("Setup sheet")
  expect brought(tab)
    == ["150 (5 trays)", "+60 to 145 (2 trays)", "+90 to 155 (3 trays)", "+60 to 149 (2 trays)"]
  expect closing_counts(tab) == "150 210 280 11 0 69"
  expect open_with(stand_of(:bench, [peaches], days: 2))
    .is_visible("solid heaps would waste 6.0 kg")
}

test "loose peaches beside those in trays are stocked by the piece, and ordered with them" {
  slow_peaches = Section { ..usual(:peaches), daily_sales: 30 }
  tab = open_sheet(stand_of(:bench, [in_trays(peaches, 30), usual(:lemons), slow_peaches], days: 2))
  expect tab.texts(css(".opening tbody .quantity"))[2] == "62"
  expect tab.texts(css(".rounds tbody tr:last-child > :not(:first-child)"))
    == ["–", "+31 to 62", "–"]
  expect tab.texts(css(".order tbody tr:last-child > *"))[..4] == ["Peaches", "272", "181", "453"]
}

test "a round brings nothing to a crate that has no room for a tray" {
  tab = open_sheet(stand_of(:bench, [in_trays(usual(:lemons), 48)], days: 1, rounds: [11, 14]))
  expect brought(tab) == ["96 (2 trays)", "–", "–"]
  expect closing_counts(tab) == "96 0 40 0 0 56"
}

test "the sales that trays lose are missed, and the checks say so" {
  tab = open_panel("Checks", stand_of(:bench, [in_trays(usual(:tomatoes), 40)], days: 1))
  expect headline(tab).missed == "13" and check_titles(tab) == ["Sells out"]
  tab.click("Setup sheet")
  expect brought(tab) == ["80 (2 trays)", "+40 to 61 (1 tray)"]
  expect closing_counts(tab) == "80 40 117 3 0 0"
}

test "all that fits comes in trays too, and spoils over a closed Sunday" {
  tab = open_sheet(Design {
    ..stand_of(:bench, [in_trays(peaches, 25)], days: 3, policy: :heaped),
    week: week_from(:saturday, saturday: Day { trade: 150 }, sunday: Day { hours: :closed }),
  })

  expect brought(tab)
    == ["150 (6 trays)", "+100 to 153 (4 trays)", "+150 to 150 (6 trays)", "+75 to 160 (3 trays)"]
  expect closing_counts(tab) == "150 325 350 14 32 79"
}

test "figs whose tray is too large are never put out" {
  tab = open_with(stand_of(:bench, [in_trays(usual(:figs), 60)], days: 1))
  expect headline(tab).missed == "24" and tab.count(css(".piece")) == 0
  tab.click("Setup sheet")
  expect brought(tab) == ["0", "–"]
  expect closing_counts(tab) == "0 0 0 0 0 0"
}

test "only as many trays as fit are brought, even if one more would nearly fit" {
  set_time_limit(120s)

  // Their levels are 160 and 96, which a second tray at opening would pass by only 20 and 4.
  (section, counts) = each(
    (in_trays(peaches, 90), "90 90 140 5 0 35"),
    (in_trays(usual(:lemons), 50), "50 50 40 0 0 60"),
  )

  tab = open_sheet(stand_of(:bench, [section], days: 1, policy: each(Policy.all)))
  expect closing_counts(tab) == counts
}

test "a tray isn't brought if some of it would spoil, unless all that fits is asked for" {
  // The crate holds 60 figs, and shoppers take 25 within their life.
  figs = stand_of(:bench, [in_trays(usual(:figs), 40)], days: 1)
  expect closing_counts(open_sheet(figs)) == "0 0 0 0 0 0"
  expect closing_counts(open_sheet(Design { ..figs, policy: :heaped })) == "40 0 24 1 0 15"
}
