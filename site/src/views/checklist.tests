import test_tabs { BrowserTab, css, open_tab }
import ../fixtures { bench }
import ../page_helpers {
  Headline, check_sentences, check_titles, headline, open_panel, open_with, sheet_checks,
  show_panel,
}
import ../rules/design { Design }
import ../rules/examples { Example }
import ../rules/helpers { crate_of, misted, stand_of, usual }
import ../rules/section { Section }

with test_tabs

test "following the fixes clears the first example" {
  tab = open_tab("/")
  expect tab.count(css(".pin")) == 2 and tab.texts(css(".count")) == ["2"]
  tab.click("See the checks for A3")
  expect check_sentences(tab) == [
    "The figs (A3) bear only 9.5 cm, so at this tilt the pile stops at 1 layer and looks 54% full at best.",
    "The eggplants (B4) last 40 hours instead of 60, because of gas from the figs (A3).",
  ]

  tab.click("Use a false bottom of 16 cm")
  for _ in 0..2 { tab.click(css(".findings li:first-child .fix")) }
  expect tab.is_visible("Nothing to mend") and tab.count(css(".pin, .count")) == 0
  expect tab.is_visible("30 cm of shelf is bare. Press a + in the picture to fill it.")
}

test "selling out is reported with its time" {
  tab = open_panel("Checks", Design { ..bench, rounds: [] })
  expect check_sentences(tab)[0]
    == "The peaches (A1) first run out by 19:00 on Monday, and miss 44 sales in all."
}

test "spoiling is reported with its count" {
  slow = bench.with_section(Section { ..bench.sections[0], daily_sales: 10 })
  tab = open_panel("Checks", Design { ..slow, policy: :heaped })

  // 60 of the first 80 spoil at the last closing. The 4 from the first round follow that night.
  expect check_sentences(tab) == [
    "The peaches (A1) are overstocked, and 64 will spoil before they can sell, counting 4 after the last closing.",
  ]
}

test "fruit that will spoil after the last planned day is reported too" {
  // The crate opens with 192 pears, which last 72 hours. Only 15 sell by then, and the plan is 60.
  pears = Section { ..crate_of(:pears, width: :double), daily_sales: 5 }
  tab = open_panel("Checks", Design { ..bench, days: 3, policy: :heaped, sections: [pears] })
  expect check_sentences(tab) == [
    "The pears (A1) are overstocked, and 177 will spoil before they can sell, counting 177 after the last closing.",
  ]

  tab.click(css(".fix"))
  expect not check_titles(tab).has("Spoils unsold")
}

test "peaches beside bananas are reported" {
  tab = open_panel("Checks", stand_of(:bench, [usual(:bananas), usual(:peaches), usual(:apricots)]))
  expect check_sentences(tab).filter(it => it.contains("gas")) == [
    "The bananas (A1) last 40 hours instead of 60, because of gas from the peaches (A2).",
    "The peaches (A2) last 24 hours instead of 36, because of gas from the bananas (A1).",
  ]
}

test "a shut nozzle names what it would wet, and its crate can be opened from there" {
  tab = open_panel("Checks", bench.with_section(Section { ..bench.sections[1], wants_mist: true }))
  expect check_sentences(tab)
    == ["The lemons (A2) get no mist, since it would wet the peaches (A1)."]
  tab.click("Edit A2")
  expect tab.is_checked("Mist")
}

test "a shut nozzle names a dry crate in the row behind too" {
  tab = open_panel("Checks", stand_of(:island, [misted(usual(:lettuces)), usual(:peaches, row: 1)]))
  expect check_sentences(tab)
    .has("The lettuces (A1) get no mist, since it would wet the peaches (B1).")
}

test "a crate whose nozzle is shut, but which a neighbor's wets, isn't said to get no mist" {
  set_time_limit(120s)
  tab = open_tab("/")
  for (crate, control) in [("Peppers in C2", "Keep dry"), ("Radishes in C3", "Mist")] {
    tab.click(css(`[aria-label^="` + crate + `"]`))
    tab.click(control)
  }

  show_panel(tab, "Checks")
  still_wet = "The radishes (C3) have their nozzle shut, since it would wet the peppers (C2). "
    + "They still get mist from the lettuces (C4)."
  expect check_sentences(tab).filter(it => it.contains("mist")) == [still_wet]
  tab.click("Setup sheet")
  expect sheet_checks(tab).filter(it => it.contains("mist")) == [still_wet]
  radishes = tab.texts(css(".opening tbody tr:nth-child(10) > *"))
  expect radishes[0] == "C3 Radishes" and radishes[6..] == ["Off", "30 h"]
}

test "a crate that no mist reaches is still said to get none" {
  tab = open_panel("Checks", stand_of(:bench, [misted(usual(:lettuces)), usual(:onions)]))
  expect check_sentences(tab).filter(it => it.contains("mist"))
    == ["The lettuces (A1) get no mist, since it would wet the onions (A2)."]
}

test "every open nozzle that wets such a crate is named" {
  (front, behind) = (misted(usual(:lettuces)), misted(usual(:carrots, row: 1)))
  tab = open_panel("Checks", stand_of(:island, [
    front,
    misted(usual(:radishes)),
    usual(:onions),
    behind,
  ]))
  expect check_sentences(tab).filter(it => it.contains("mist")) == [
    "The radishes (A2) have their nozzle shut, since it would wet the onions (A3). They still get mist from the lettuces (A1) and carrots (B1).",
  ]
}

// The swap that parts the first two puts the radishes' nozzle beside the bananas, which shuts it.
const crowded = stand_of(:bench, [usual(:bananas), usual(:avocados), misted(usual(:radishes))])

fn ripening_buttons(tab: BrowserTab) -> List<Text> {
  expect check_sentences(tab).size >= 2
  expect check_titles(tab).map(it => it == "Ripening neighbors")[..2] == [true, true]
  tab.texts(css(".findings li:nth-child(-n+2) button"))
}

test "a swap that would spoil more isn't offered, but can still be made by hand" {
  set_time_limit(120s)
  tab = open_panel("Checks", Design { ..crowded, policy: :heaped })
  expect ripening_buttons(tab) == ["Edit A1", "Edit A2"]
  expect check_sentences(tab)[2].starts_with("The radishes (A3) are overstocked, and 19 will spoil")
  expect headline(tab) is Headline { thrown_away: "7.8 kg", missed: "0", .. }

  tab.press_in("Move Radishes", "space")
  for name in ["left", "space"] { tab.press(name) }
  expect check_sentences(tab)
    .any(it => it.starts_with("The radishes (A2) are overstocked, and 74 will"))
}

test "a swap that leaves the losses as they were is offered" {
  expect ripening_buttons(open_panel("Checks", crowded))
    == ["Edit A1", "Swap with the radishes (A3)", "Edit A2"]
}

test "a smaller stand keeps the crates that don't fit, until they're removed" {
  tab = open_tab("/")
  tab.click("Stand")
  tab.click("Island 2 × 240 cm")
  tab.click("Three tiers 3 × 240 cm")
  expect tab.count(css(".crate")) == 11
  tab.click("Island 2 × 240 cm")
  show_panel(tab, "Checks")
  expect check_sentences(tab)[0].starts_with(
    ["apples", "peppers", "radishes", "lettuces"]
      .map(it => "A 60 cm crate of {it} has no room in row C, so it isn't stocked.")
      .join(" ")
  )
  tab.click("Remove them")
  tab.click("Stand")
  tab.click("Three tiers 3 × 240 cm")
  expect tab.count(css(".crate")) == 7
}

test "a crate with no room is told apart from another of its produce that's stocked" {
  sections = [usual(:peaches, width: :double), usual(:lemons, width: :double), usual(:peaches)]
  tab = open_panel("Checks", stand_of(:bench, sections, days: 1))
  no_room = "A 60 cm crate of peaches has no room in row A, so it isn't stocked."
  expect check_sentences(tab)[0] == "{no_room} You can move it under Layout."
  tab.click("Setup sheet")
  expect sheet_checks(tab)[0] == no_room
  expect tab.texts(css(".order tbody tr:last-child > *"))[..3] == ["Peaches", "225", "225"]
  tab.click("Close")
  tab.click("Remove it")
  expect not check_titles(tab).has("No room") and tab.count(css(".crate")) == 2
}

test "each of several crates with no room has its own sentence" {
  summer = Example.summer.design()
  design = summer.with_section(summer.sections[10].with_produce(:peaches))
  tab = open_panel("Checks", Design { ..design, stand: :island })
  no_room = "A 60 cm crate of apples has no room in row C, so it isn't stocked. "
    + "A 60 cm crate of peppers has no room in row C, so it isn't stocked. "
    + "A 60 cm crate of radishes has no room in row C, so it isn't stocked. "
    + "A 60 cm crate of peaches has no room in row C, so it isn't stocked."
  expect check_sentences(tab)[0] == "{no_room} You can move them under Layout."
  expect tab.texts(css(".findings .fix"))[0] == "Remove them"
  tab.click("Setup sheet")
  expect sheet_checks(tab)[0] == no_room
}

test "the tour ends well when every fix is applied at once, and that's undone at once" {
  set_time_limit(120s)
  tab = open_with(bench)
  tab.click("Start from")
  tab.click("Peach cart, the old way")
  show_panel(tab, "Checks")
  expect check_sentences(tab).size == 7
  expect check_sentences(tab)[6].starts_with("The peaches (A1) are overstocked")
  tab.click("Apply every fix")
  expect tab.is_visible("Nothing to mend")
  expect tab.count(css(".add")) == 0 and headline(tab).looks_full == "96%"
  tab.click("Undo")
  expect check_sentences(tab).size == 7
}
