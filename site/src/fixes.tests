// The fixes that Checks offers, and what pressing them does. views/checklist.tests has what the
// checks say.
import test_tabs { BrowserTab, css, open_tab }
import ./fixtures { bench }
import ./page_helpers {
  Headline, brought, check_sentences, check_titles, fixes_for, headline, open_panel, open_with,
  round_headings, shortages, show_panel, slates, tray_field,
}
import ./rules/design { Design }
import ./rules/helpers { in_trays, misted, stand_of, usual, week_from }
import ./rules/section { Section }
import ./rules/week { Day }

with test_tabs

const top_up = "Top up with only what will sell"

// Shoppers take only 10 of these within their life.
fn slow_figs(tray: Int) -> Section { Section { ..in_trays(usual(:figs), tray), daily_sales: 10 } }

fn pears_and_figs() -> Design {
  pears = Section { ..usual(:pears, width: :double), daily_sales: 5 }
  stand_of(:bench, [pears, usual(:lemons), slow_figs(24)], days: 2, policy: :heaped)
}

// The swap that parts the first two puts the radishes' nozzle beside the bananas, which shuts it.
const crowded = stand_of(:bench, [usual(:bananas), usual(:avocados), misted(usual(:radishes))])

fn ripening_buttons(tab: BrowserTab) -> List<Text> {
  expect check_sentences(tab).size >= 2
  expect check_titles(tab).map(it => it == "Ripening neighbors")[..2] == [true, true]
  tab.texts(css(".findings li:nth-child(-n+2) button"))
}

test "following the fixes clears the first example" {
  tab = open_tab("/")
  expect tab.count(css(".pin")) == 2 and tab.texts(css(".count")) == ["2"]
  tab.click("See the checks for A3")
  expect check_sentences(tab) == [
    "The figs (A3) bear only 9.5 cm, so at this tilt the pile stops at 1 layer and looks 54% full at best.",
    "The eggplants (B4) last 40 hours instead of 60, because of gas from the figs (A3).",
  ]

  tab.click("Use a false bottom of 16 cm")
  for _ in 0..2 { tab.click(css(".findings li:first-child .fix")) }
  expect tab.is_visible("Nothing to mend") and tab.count(css(".pin, .count")) == 0
  expect tab.is_visible("30 cm of shelf is bare. Press a + in the picture to fill it.")
}

test "applying every fix mends the peach cart, and is one step to undo" {
  set_time_limit(120s)
  tab = open_with(bench)
  tab.click("Start from")
  tab.click("Peach cart, the old way")
  show_panel(tab, "Checks")
  expect check_sentences(tab).size == 7
  expect check_sentences(tab)[6].starts_with("The peaches (A1) are overstocked")
  tab.click("Apply every fix")
  expect tab.is_visible("Nothing to mend")
  expect tab.count(css(".add")) == 0 and headline(tab).looks_full == "96%"
  tab.click("Undo")
  expect check_sentences(tab).size == 7
}

test "slow peaches look thin, until they get a narrow crate with a high false bottom" {
  peaches = Section { ..usual(:peaches), daily_sales: 10 }
  tab = open_panel("Checks", stand_of(:bench, [peaches], days: 1))
  expect slates(tab) == ["Pêches 20"]
  expect check_sentences(tab) == ["The peaches (A1) look only 34% full on average."]
  tab.click("Use a 30 cm crate with a false bottom of 16 cm")
  expect check_titles(tab) == [] and tab.is_visible("Nothing to mend")
}

test "a swap that would spoil more isn't offered, but can still be made by hand" {
  set_time_limit(120s)
  tab = open_panel("Checks", Design { ..crowded, policy: :heaped })
  expect ripening_buttons(tab) == ["Edit A1", "Edit A2"]
  expect check_sentences(tab)[2].starts_with("The radishes (A3) are overstocked, and 19 will spoil")
  expect headline(tab) is Headline { thrown_away: "7.8 kg", missed: "0", .. }

  tab.press_in("Move Radishes", "space")
  for name in ["left", "space"] { tab.press(name) }
  expect check_sentences(tab)
    .any(it => it.starts_with("The radishes (A2) are overstocked, and 74 will"))
}

test "a swap that leaves the losses as they were is offered" {
  expect ripening_buttons(open_panel("Checks", crowded))
    == ["Edit A1", "Swap with the radishes (A3)", "Edit A2"]
}

test "sales that are missed on Saturday alone get a round on Saturday alone" {
  tab = open_with(Design {
    ..stand_of(:bench, [usual(:peaches), usual(:lemons, width: :double), usual(:onions)]),
    days: 2,
    week: week_from(:friday, saturday: Day { trade: 120 }),
  })

  show_panel(tab, "Checks")
  expect check_sentences(tab)[0]
    == "The peaches (A1) first run out by 19:00 on Saturday, and miss 15 sales in all."
  tab.click("Add a round at 18:00 on Saturday")
  expect headline(tab).missed == "0"
  tab.click("Setup sheet")
  expect round_headings(tab) == "Friday 14:00 Saturday 08:00 14:00 18:00"
  expect tab.texts(css(".rounds tbody tr:first-child > :last-child"))[1] == "+58 to 80"
}

test "a fix makes up for the sales that trays lose, and leaves the trays alone" {
  tab = open_panel("Checks", stand_of(:bench, [in_trays(usual(:tomatoes), 40)], days: 1))
  tab.click(css(".fix"))
  show_panel(tab, "Crate")
  expect headline(tab).missed == "0" and tab.value(tray_field) == "40"
}

test "figs that spoil get a smaller crate, and not a level that's too low for their tray" {
  tab = open_panel("Checks", stand_of(:bench, [slow_figs(24)], days: 3, policy: :heaped))
  expect fixes_for(tab, "Spoils unsold") == ["Use a 30 cm crate with a false bottom of 16 cm"]
  expect not tab.is_visible(top_up)
  tab.click("Apply every fix")
  expect headline(tab).missed == "0"
  tab.click("Setup sheet")
  expect brought(tab) == ["24 (1 tray)", "–", "+24 to 24 (1 tray)", "–", "+24 to 24 (1 tray)", "–"]
}

test "only what will sell is offered for figs whose tray is small enough" {
  tab = open_panel("Checks", stand_of(:bench, [slow_figs(8)], days: 3, policy: :heaped))
  expect fixes_for(tab, "Spoils unsold") == [top_up]
}

test "a fix for the pears doesn't empty the figs" {
  tab = open_panel("Checks", pears_and_figs())
  expect check_titles(tab).count(it => it == "Spoils unsold") == 2
  expect not tab.is_visible(top_up)
  tab.click("Apply every fix")
  tab.click("Setup sheet")
  expect tab.texts(css(".opening tbody .quantity")).map(it => it != "0") == [true, true, true]
}

test "only what will sell can still be chosen by hand, and the checks say that it empties the figs" {
  tab = open_with(pears_and_figs())
  for control in ["Refills", "Only what will sell"] { tab.click(control) }
  show_panel(tab, "Checks")
  expect shortages(tab) == [
    "The figs (A3) come in trays of 24, but only 10 can go out at 08:00 on Monday, so the crate is left empty.",
    "The figs (A3) open with none, and miss 20 sales in all.",
  ]
}
