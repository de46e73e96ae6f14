import json
import test_tabs { BrowserTab, css }
import ../fixtures { open_with }
import ../rules/design { Design }
import ../rules/examples { Example }

with test_tabs

// Each kind of field that takes a figure.
table Field | label: Str                        | panel: Str {
  sales     | "Expected sales, in pieces a day" | "Crate"
  tray      | "Pieces per tray"                 | "Crate"
  trade     | "Trade on Monday"                 | "Week"
}

fn open_at(field: Field, design: Design) -> BrowserTab {
  tab = open_with(design)
  tab.click(css("[role=tab]", text: field.panel))
  tab
}

fn saved_figure(tab: BrowserTab, field: Field) -> Int {
  text = tab.stored(:unsent, "design") else panic("nothing is saved")
  design = json.try_decode<Design>(text) else panic("the saved design can't be read")
  peaches = design.sections.first_where(it => it.produce == :peaches) else panic("no peaches")
  match field {
    :sales => peaches.daily_sales
    :tray => peaches.pieces_per_tray
    :trade => design.week.days[0].trade
  }
}

test "the keys undo and redo a figure without leaving its field" {
  set_time_limit(120s)

  // The stand sells 768 a day. At 55%, each crate's figure is rounded, and they come to 424.
  (field, first, expected) =
    each((Field.sales, 140, "2,049"), (:tray, 1, "2,304"), (:trade, 100, "1,960"))
  tab = open_at(field, Example.summer.design())
  before = ("{first}", first, "of 2,304 expected")
  after = ("55", 55, "of {expected} expected")

  tab.type(field.label, "55")
  for (key, state) in [("enter", after), ("ctrl+z", before), ("ctrl+shift+z", after)] {
    tab.press(key)
    expect figures(tab, field) == state
  }

  tab.type(field.label, "70")
  for state in [after, before] {
    tab.press("ctrl+z")
    expect figures(tab, field) == state
  }
}

// What the field reads, what's saved, and the sales that the page expects.
fn figures(tab: BrowserTab, field: Field) -> (Text, Int, Text) {
  sales = tab.texts(css(".outcome > :last-child > :last-child"))[0]
  (tab.value(field.label), saved_figure(tab, field), sales)
}
