import test_tabs { css, open_tab }
import ./page_helpers {
  Headline, check_sentences, fixes_for, headline, round_headings, saved, show_panel,
}

test "the example in README.md runs as it's shown" with test_tabs {
  set_time_limit(120s)
  tab = open_tab("/")
  for control in ["Start from", "Peach cart, the old way"] { tab.click(control) }
  expect headline(tab) is Headline { looks_full: "48%", thrown_away: "33.2 kg", .. }

  show_panel(tab, "Checks")
  expect check_sentences(tab).size == 7
  expect check_sentences(tab)[0]
    == "The peaches (A1) bear only 15.0 cm, so at this tilt the pile stops at 2 layers and looks 43% full at best."
  expect fixes_for(tab, "Crushing depth")[0] == "Use a false bottom of 23 cm"

  tab.click("Apply every fix")
  expect tab.is_visible("Nothing to mend")
  expect headline(tab) is Headline { looks_full: "96%", thrown_away: "3.8 kg", missed: "0", .. }
  expect saved(tab).sections.count(it => it.crate.false_bottom_cm > 0) == 4
  expect saved(tab).policy == :what_sells

  tab.click("Setup sheet")
  expect tab.texts(css(".order tbody tr:nth-child(4) > *"))[..4] == ["Peaches", "124", "63", "62"]
  expect tab.texts(css(".opening tbody tr:nth-child(2) > *"))[..5]
    == ["A2 Peaches", "124", "18.6 kg", "120 × 28 cm", "23 cm"]
  expect round_headings(tab).starts_with("Monday 14:00 Tuesday 08:00")
  expect tab.texts(css(".rounds tbody tr:nth-child(2) > *"))[..4]
    == ["A2 Peaches", "–", "A2 Peaches", "+63 to 125"]
}
