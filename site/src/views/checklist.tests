// What Checks says about each trouble. ../fixes.tests has the fixes that it offers.
import test_tabs { BrowserTab, css, open_tab }
import ../fixtures { bench }
import ../page_helpers {
  brought, check_sentences, check_titles, fixes_for, open_panel, sheet_checks, shortages,
  show_panel,
}
import ../rules/design { Design }
import ../rules/examples { Example }
import ../rules/helpers { crate_of, in_trays, misted, stand_of, usual }
import ../rules/section { Section }

with test_tabs

test "with nothing to mend, Checks notes the bare shelf and the sheet says that all is clear" {
  tab = open_panel("Checks", stand_of(:bench, [usual(:lemons)], days: 1))
  expect tab.is_visible("Nothing to mend")
  expect tab.is_visible("180 cm of shelf is bare. Press a + in the picture to fill it.")
  tab.click("Setup sheet")
  expect sheet_checks(tab) == ["Crushing depth, ripening neighbors and mist are all clear."]
}

test "selling out is reported with its time" {
  tab = open_panel("Checks", Design { ..bench, rounds: [] })
  expect check_sentences(tab)[0]
    == "The peaches (A1) first run out by 19:00 on Monday, and miss 44 sales in all."
}

test "a tray that's too large is reported just before the sales that it loses, with no fix" {
  tab = open_panel("Checks", stand_of(:bench, [in_trays(usual(:figs), 30)], days: 1))
  expect check_titles(tab) == ["Crushing depth", "Tray too large", "Sells out"]
  expect fixes_for(tab, "Tray too large") == []
  expect shortages(tab) == [
    "The figs (A1) come in trays of 30, but only 25 can go out at 08:00 on Monday, so the crate is left empty.",
    "The figs (A1) open with none, and miss 24 sales in all.",
  ]
}

test "a tray isn't too large if it just fits, or if nothing would be put out anyway" {
  figs = each(in_trays(usual(:figs), 25), Section { ..in_trays(usual(:figs), 30), daily_sales: 0 })
  expect shortages(open_panel("Checks", stand_of(:bench, [figs], days: 1))) == []
}

test "a tray can be too large for all that fits" {
  design = stand_of(:bench, [in_trays(usual(:lemons), 100)], days: 1, policy: :heaped)
  expect shortages(open_panel("Checks", design)) == [
    "The lemons (A1) come in trays of 100, but only 96 can go out at 08:00 on Monday, so the crate is left empty.",
    "The lemons (A1) open with none, and miss 40 sales in all.",
  ]
}

test "a crate that runs out between rounds doesn't blame its tray" {
  tab = open_panel("Checks", stand_of(:bench, [in_trays(usual(:tomatoes), 40)], days: 1))
  expect shortages(tab)
    == ["The tomatoes (A1) first run out by 19:00 on Monday, and miss 13 sales in all."]
}

test "a tray can be too large for a quiet day alone" {
  var design = stand_of(:bench, [in_trays(usual(:figs), 20)], days: 2)
  design.week.days[1].trade = 50
  tab = open_panel("Checks", design)
  expect shortages(tab) == [
    "The figs (A1) come in trays of 20, but only 12 can go out at 08:00 on Tuesday, so the crate is left empty.",
    "The figs (A1) first run out by 19:00 on Monday, and miss 16 sales in all.",
  ]

  expect brought(tab)[0] == "20 (1 tray)"
}

test "a crate opens with none even if its first tray comes just after its first missed sale" {
  // The first fig is wanted between 09:00 and 10:00. By then, a busy Tuesday is in sight.
  var design = stand_of(:bench, [in_trays(usual(:figs), 28)], days: 1, rounds: [10])
  design.week.days[1].trade = 200
  tab = open_panel("Checks", design)
  expect shortages(tab)[1] == "The figs (A1) open with none, and miss 2 sales in all."
  expect brought(tab) == ["0", "+28 to 28 (1 tray)"]
}

test "spoiling is reported with its count" {
  slow = bench.with_section(Section { ..bench.sections[0], daily_sales: 10 })
  tab = open_panel("Checks", Design { ..slow, policy: :heaped })

  // 60 of the first 80 spoil at the last closing. The 4 from the first round follow that night.
  expect check_sentences(tab) == [
    "The peaches (A1) are overstocked, and 64 will spoil before they can sell, counting 4 after the last closing.",
  ]
}

test "fruit that will spoil after the last planned day is reported too" {
  // The crate opens with 192 pears, which last 72 hours. Only 15 sell by then, and the plan is 60.
  pears = Section { ..crate_of(:pears, width: :double), daily_sales: 5 }
  tab = open_panel("Checks", Design { ..bench, days: 3, policy: :heaped, sections: [pears] })
  expect check_sentences(tab) == [
    "The pears (A1) are overstocked, and 177 will spoil before they can sell, counting 177 after the last closing.",
  ]

  tab.click(css(".fix"))
  expect not check_titles(tab).has("Spoils unsold")
}

test "peaches beside bananas are reported" {
  tab = open_panel("Checks", stand_of(:bench, [usual(:bananas), usual(:peaches), usual(:apricots)]))
  expect check_sentences(tab).filter(it => it.contains("gas")) == [
    "The bananas (A1) last 40 hours instead of 60, because of gas from the peaches (A2).",
    "The peaches (A2) last 24 hours instead of 36, because of gas from the bananas (A1).",
  ]
}

test "a shut nozzle names what it would wet, and its crate can be opened from there" {
  tab = open_panel("Checks", bench.with_section(Section { ..bench.sections[1], wants_mist: true }))
  expect check_sentences(tab)
    == ["The lemons (A2) get no mist, since it would wet the peaches (A1)."]
  tab.click("Edit A2")
  expect tab.is_checked("Mist")
}

test "a shut nozzle names a dry crate in the row behind too" {
  tab = open_panel("Checks", stand_of(:island, [misted(usual(:lettuces)), usual(:peaches, row: 1)]))
  expect check_sentences(tab)
    .has("The lettuces (A1) get no mist, since it would wet the peaches (B1).")
}

test "a crate whose nozzle is shut, but which a neighbor's wets, isn't said to get no mist" {
  set_time_limit(120s)
  tab = open_tab("/")
  for (crate, control) in [("Peppers in C2", "Keep dry"), ("Radishes in C3", "Mist")] {
    tab.click(css(`[aria-label^="` + crate + `"]`))
    tab.click(control)
  }

  show_panel(tab, "Checks")
  still_wet = "The radishes (C3) have their nozzle shut, since it would wet the peppers (C2). "
    + "They still get mist from the lettuces (C4)."
  expect check_sentences(tab).filter(it => it.contains("mist")) == [still_wet]
  tab.click("Setup sheet")
  expect sheet_checks(tab).filter(it => it.contains("mist")) == [still_wet]
  radishes = tab.texts(css(".opening tbody tr:nth-child(10) > *"))
  expect radishes[0] == "C3 Radishes" and radishes[6..] == ["Off", "30 h"]
}

test "a crate that no mist reaches is said to get none" {
  tab = open_panel("Checks", stand_of(:bench, [misted(usual(:lettuces)), usual(:onions)]))
  expect check_sentences(tab).filter(it => it.contains("mist"))
    == ["The lettuces (A1) get no mist, since it would wet the onions (A2)."]
}

test "every open nozzle that wets a shut nozzle's crate is named" {
  (front, behind) = (misted(usual(:lettuces)), misted(usual(:carrots, row: 1)))
  tab = open_panel("Checks", stand_of(:island, [
    front,
    misted(usual(:radishes)),
    usual(:onions),
    behind,
  ]))
  expect check_sentences(tab).filter(it => it.contains("mist")) == [
    "The radishes (A2) have their nozzle shut, since it would wet the onions (A3). They still get mist from the lettuces (A1) and carrots (B1).",
  ]
}

test "a smaller stand keeps the crates that don't fit, until they're removed" {
  tab = open_tab("/")
  tab.click("Stand")
  tab.click("Island 2 × 240 cm")
  tab.click("Three tiers 3 × 240 cm")
  expect tab.count(css(".crate")) == 11
  tab.click("Island 2 × 240 cm")
  show_panel(tab, "Checks")
  expect check_sentences(tab)[0].starts_with(
    ["apples", "peppers", "radishes", "lettuces"]
      .map(it => "A 60 cm crate of {it} has no room in row C, so it isn't stocked.")
      .join(" ")
  )
  tab.click("Remove them")
  tab.click("Stand")
  tab.click("Three tiers 3 × 240 cm")
  expect tab.count(css(".crate")) == 7
}

test "a crate with no room is told apart from another of its produce that's stocked" {
  sections = [usual(:peaches, width: :double), usual(:lemons, width: :double), usual(:peaches)]
  tab = open_panel("Checks", stand_of(:bench, sections, days: 1))
  no_room = "A 60 cm crate of peaches has no room in row A, so it isn't stocked."
  expect check_sentences(tab)[0] == "{no_room} You can move it under Layout."
  tab.click("Setup sheet")
  expect sheet_checks(tab)[0] == no_room
  expect tab.texts(css(".order tbody tr:last-child > *"))[..3] == ["Peaches", "225", "225"]
  tab.click("Close")
  tab.click("Remove it")
  expect not check_titles(tab).has("No room") and tab.count(css(".crate")) == 2
}

test "each of several crates with no room has its own sentence" {
  summer = Example.summer.design()
  design = summer.with_section(summer.sections[10].with_produce(:peaches))
  tab = open_panel("Checks", Design { ..design, stand: :island })
  no_room = "A 60 cm crate of apples has no room in row C, so it isn't stocked. "
    + "A 60 cm crate of peppers has no room in row C, so it isn't stocked. "
    + "A 60 cm crate of radishes has no room in row C, so it isn't stocked. "
    + "A 60 cm crate of peaches has no room in row C, so it isn't stocked."
  expect check_sentences(tab)[0] == "{no_room} You can move them under Layout."
  expect tab.texts(css(".findings .fix"))[0] == "Remove them"
  tab.click("Setup sheet")
  expect sheet_checks(tab)[0] == no_room
}

test "the crates with no room count as one warning, which comes first and has no pin" {
  tab = open_panel("Checks", Design { ..Example.summer.design(), stand: :island })
  expect check_titles(tab) == ["No room", "Crushing depth", "Ripening neighbors"]
  expect tab.texts(css(".count")) == ["3"] and tab.count(css(".pin")) == 2
  tab.click("Setup sheet")
  expect sheet_checks(tab).size == 3
}
