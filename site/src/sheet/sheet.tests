import test_tabs { BrowserTab, css }
import ../fixtures { bench }
import ../page_helpers { mist_and_lives, open_sheet, open_with, sheet_checks }
import ../rules/clock { round_times }
import ../rules/design { Design }
import ../rules/furniture { Crate, Depth }
import ../rules/helpers { crate_of, misted, numbered, stand_of, usual }
import ../rules/produce { Produce }
import ../rules/section { Section }
import ../rules/week { Day, Week }

with test_tabs

fn cells(tab: BrowserTab, part: Str) -> Text {
  tab.texts(css("dialog {part} :is(th, td)")).join("|")
}

test "the sheet has the opening quantities, each round and the closing count" {
  tab = open_sheet(bench)
  expect cells(tab, ".opening tbody")
    == "A1 Peaches|80|12.0 kg|60 × 20 cm|14 cm|2 layers|Keep dry|36 h|"
      + "A2 Lemons|96|11.5 kg|60 × 20 cm|14 cm|2 layers|Off|240 h"
  expect cells(tab, ".rounds thead")
    == "Monday|14:00 (9.5 kg)|Tuesday|08:00 (12.1 kg)|14:00 (9.5 kg)"
  expect cells(tab, ".rounds tbody")
    == "A1 Peaches|+46 to 80|A2 Lemons|+22 to 96|"
      + "A1 Peaches|+58 to 80|+46 to 80|A2 Lemons|+28 to 96|+22 to 96"
  expect cells(tab, ".stock tbody")
    == "A1 Peaches|80|150|200|8|0|22|55|A2 Lemons|96|72|100|0|0|68|100"
  tab.click("Close")
  expect tab.count(css("dialog")) == 0
}

test "a nozzle that was asked for but held back is printed as off, with the reason" {
  sections = [crate_of(:onions), misted(crate_of(:peppers)), misted(crate_of(:lemons))]
  tab = open_sheet(Design { ..bench, sections: numbered(sections) })
  expect tab.texts(css(".opening tbody tr > :nth-child(7)")) == ["Keep dry", "Off", "On"]
  expect sheet_checks(tab) == [
    "The peppers (A2) have their nozzle shut, since it would wet the onions (A1). They still get mist from the lemons (A3).",
  ]
}

test "lettuces just in front of peaches get no mist, however deep their crates are" {
  set_time_limit(120s)
  var lettuces = misted(usual(:lettuces)), peaches = usual(:peaches, row: 1)
  lettuces.crate = lettuces.crate.with_depth(each(Depth.all))
  peaches.crate = peaches.crate.with_depth(each(Depth.all))
  tab = open_sheet(stand_of(:island, [lettuces, peaches]))
  expect mist_and_lives(tab) == ["Off, 13 h", "Keep dry, 36 h"]
  expect sheet_checks(tab).filter(it => it.contains("mist"))
    == ["The lettuces (A1) get no mist, since it would wet the peaches (B1)."]
}

test "a marked crate in the row behind shuts a nozzle, until it's out of the spray's drift" {
  front = [misted(usual(:lettuces)), usual(:lemons, row: 1)]
  peppers = Section { ..usual(:peppers, row: 1), is_marked_dry: true }
  spacer = usual(:lemons, row: 1, width: :half)
  expect mist_and_lives(open_sheet(stand_of(:island, front + [peppers])))[0] == "Off, 20 h"
  expect mist_and_lives(open_sheet(stand_of(:island, front + [spacer, peppers])))[0] == "On, 30 h"
}

test "thirsty produce behind an open nozzle lasts longer, and the row after that stays dry" {
  sections = [misted(usual(:lettuces)), usual(:radishes, row: 1), usual(:onions, row: 2)]
  tab = open_sheet(Design { ..stand_of(:tiers, sections), tilt: 25 })
  expect mist_and_lives(tab) == ["On, 30 h", "Off, 30 h", "Keep dry, 480 h"]
  expect tab.texts(css(".opening tbody .quantity"))[1] == "26"
  expect tab.count(css(".droplets")) == 2
}

test "one day with no rounds says so, and a bare stand has no sheet" {
  expect open_sheet(Design { ..bench, days: 1, rounds: [] }).is_visible("There are none.")
  expect open_with(Design { ..bench, sections: [] }).is_disabled("Setup sheet")
}

test "the largest sheet has every crate and round, fits A4 and prints without the page" {
  set_time_limit(120s)
  sections = numbered(List.filled_by(24, i => crate_of(:cucumbers, row: i % 3, width: :half)))
  tab = open_sheet(Design { stand: :tiers, tilt: 0, days: 7, rounds: round_times(), sections })
  tab.resize(720, 1000)
  tab.set_printing(true)
  expect tab.count(css(".opening tbody tr")) == 24
  expect tab.texts(css(".rounds thead th:not(:first-child)")).size == 83
  expect tab.bounding_boxes(css("dialog table")).all(box => box.x + box.width <= 720.0)
  expect not tab.is_visible(css(".scene")) and not tab.is_visible("Print")
}

test "seven days of the largest order fit across A4" {
  set_time_limit(120s)
  crate = Crate { width: :double, depth: :deep }
  produce = each(Produce.cucumbers, :carrots, :melons)
  sections = numbered(List.filled_by(6, i => Section {
    id: 0,
    row: i % 3,
    produce,
    crate,
    daily_sales: 5000,
  }))

  week = Week { days: [Day { trade: 300 }; 7] }
  tab = open_sheet(Design {
    stand: :tiers,
    tilt: 0,
    days: 7,
    rounds: round_times(),
    sections,
    week,
  })

  // That's 18 cm, which leaves margins of 1.5.
  tab.resize(680, 1000)
  tab.set_printing(true)
  headings = tab.bounding_boxes(css(".order thead th"))
  expect headings.size == 10 and headings.all(box => box.x + box.width <= 680.0)
  expect not tab.overflows_horizontally(css(".order"))
}

test "the longest counts of trays fit across A4" {
  set_time_limit(120s)

  // Carrots have the largest counts, cucumbers the longest name and melons the greatest weight.
  crate = Crate { width: :double, depth: :deep }
  sections = numbered(List.filled_by(6, i => Section {
    id: 0,
    row: i % 3,
    produce: [Produce.carrots, :cucumbers, :melons, :carrots, :onions, :eggplants][i],
    crate,
    daily_sales: 5000,
    pieces_per_tray: 2,
  }))

  week = Week { first: :wednesday, days: [Day { trade: 300 }; 7] }
  tab = open_sheet(Design {
    stand: :tiers,
    tilt: 0,
    days: 1,
    rounds: round_times(),
    sections,
    week,
  })

  tab.resize(680, 1000)
  tab.set_printing(true)
  expect tab.texts(css(".rounds td")).has("+800 to 800 (400 trays)")
  expect tab.bounding_boxes(css("dialog :is(th, td)")).all(box => box.x + box.width <= 680.0)
  expect not tab.overflows_horizontally(css(".opening"))
}

test "the map has the back row at the top" {
  sections = numbered([crate_of(:figs), crate_of(:kiwis, row: 1), crate_of(:onions)])
  tab = open_sheet(Design { ..bench, stand: :island, sections })
  expect tab.texts(css(".map b")) == ["B1", "A1", "A2"]
}

test "a slow seller is topped up to what will sell, and not to what its crate holds" {
  // Ten sell in a day. At 14:00 the 16 that are left are all that the next 36 hours will sell.
  // The next morning looks ahead to 20 more sales, and to the first bruise.
  var design = bench.without([2])
  design.sections[0].daily_sales = 10
  expect cells(open_sheet(design), ".rounds tbody") == "A1 Peaches|–|A1 Peaches|+11 to 21|–"
}
