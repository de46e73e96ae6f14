// Reads the printed sheet as staff would, and holds it against the design that was asked for. The
// layout, the spray and the piles are worked out afresh here, so they share no slip with the rules.
import test_tabs { BrowserTab, css }
import ../page_helpers { open_with }
import ../rules/clock { round_times }
import ../rules/design { Design }
import ../rules/examples { Example }
import ../rules/furniture { Tilt }
import ../rules/helpers { crate_of, full_stand, numbered, random_design }
import ../rules/model
import ../rules/plan { Plan }
import ../rules/section { Section }
import ../rules/stocking { Policy }
import ../rules/week { Week, Weekday }
import ../views/units { kilograms }

const weekdays: List<Text> = [
  "Monday", "Tuesday", "Wednesday", "Thursday", "Friday", "Saturday", "Sunday",
]

data Placed { title: Text, section: Section, left: Int, right: Int }

// A row's cells, by their columns' headings.
type Cells = Map<Text, Text>

// A round's cells, by the titles of their crates.
data Round { weight: Text, cells: Cells }

fn place(design: Design) -> List<Placed> {
  var crates = List<Placed>()
  for row in 0..design.stand.rows {
    var left = 0, number = 1
    for section in design.sections {
      right = left + section.crate.width.cm
      if section.row != row or right > design.stand.width_cm { continue }
      title = "{["A", "B", "C"][row]}{number} {section.produce.label}"
      crates.push(Placed { title, section, left, right })
      left = right
      number += 1
    }
  }

  crates
}

fn number(text: Str) -> Int {
  text.to_int() else panic("the sheet has something else for a number")
}

// Reads the first number of "2 layers", "36 h" or "150 (5 trays)".
fn amount(text: Str) -> Int { number(text.cut(' ').0) }

fn read_table(tab: BrowserTab, selector: Str) -> List<Cells> {
  headings = tab.texts(css("dialog {selector} thead th"))
  var rows = List<Cells>()
  for texts in tab.texts(css("dialog {selector} tbody :is(th, td)")).chunks(headings.size) {
    var cells = Cells()
    for i, heading in headings { cells[heading] = texts[i] }
    rows.push(cells)
  }

  rows
}

// Returns the rounds by their hours since opening. They're printed in several tables, each with a
// heading such as "Tuesday", and then some such as "14:00 (9.5 kg)".
fn read_rounds(tab: BrowserTab, crate_count: Int, first: Weekday) -> Map<Int, Round> {
  var tables = List<List<Text>>()
  for heading in tab.texts(css("dialog .rounds thead th")) {
    if weekdays.has(heading) { tables.push([]) }
    tables[tables.size - 1].push(heading)
  }

  texts = tab.texts(css("dialog .rounds tbody :is(th, td)"))
  var rounds = Map<Int, Round>(), start = 0
  for headings in tables {
    body = texts[start..start + crate_count * headings.size]
    for column in 1..headings.size {
      var cells = Cells()
      for row in body.chunks(headings.size) { cells[row[0]] = row[column] }
      weekday = weekdays.find(headings[0]) else panic("a table has no weekday")
      hour = (weekday + 7 - Int(first)) % 7 * 24 + number(headings[column][..2]) - 8
      expect rounds.keys().all(earlier => earlier < hour)
      rounds[hour] = Round { weight: headings[column][6..], cells }
    }

    start += body.size
  }

  expect start == texts.size
  rounds
}

fn mist_for(crate: Placed, crates: [Placed], design: Design) -> Str {
  dry = crates.filter(it => it.section.is_marked_dry or it.section.produce.water == :dry)
  if dry.has(crate) { return "Keep dry" }
  if design.stand == :cart or not crate.section.wants_mist { return "Off" }

  lowest_row = if design.tilt >= 20 { 0 } else { crate.section.row - 1 }
  is_harmful = dry.any(it => {
    gap = max(it.left - crate.right, crate.left - it.right)
    gap < 15 and lowest_row <= it.section.row <= crate.section.row + 1
  })

  if is_harmful { "Off" } else { "On" }
}

// The most layers that neither crush nor roll off. There's always room for one.
fn layers_for(section: Section, tilt: Tilt) -> Int {
  piece = section.produce.piece()
  room = (section.crate.depth.cm - section.crate.false_bottom_cm) * 10 + 100 - 2 * tilt
  var layers = 1
  loop {
    deeper = (layers + 1) * piece.height
    if deeper > room or F64(deeper) + 1.5 * F64(tilt) > F64(piece.bears) { return layers }
    layers += 1
  }
}

// Does just what the sheet says with one crate, piece by piece, and counts it at the last closing.
fn follow(crate: Placed, design: Design, opening: Cells, rounds: Map<Int, Round>, closing: Cells) {
  section = crate.section
  piece = section.produce.piece()
  per_layer = (section.crate.width.cm * 10 / piece.width) * (400 / piece.length)
  limit = amount(opening["At most"]) * per_layer
  life = amount(opening["Pull after"])
  wanted = model.wanted(design.week, section.daily_sales, design.days * 24)
  bruises = model.bruised(wanted, section.produce.habits().bruising)

  var arrivals = Deque<Int>()
  var refilled = 0, sold = 0, bruised = 0, spoiled = 0
  for _ in 0..amount(opening["Pieces"]) { arrivals.push_back(0) }
  expect opening["Pieces"] == "{arrivals.size}{trays(arrivals.size, section)}"
  for hour in 0..=model.last_closing(design.week, design.days) {
    while arrivals.first() is some(arrival) and hour - arrival >= life {
      _ = arrivals.pop_front()
      spoiled += 1
    }

    if rounds.get(hour) is some(round) {
      cell = round.cells[crate.title]
      for _ in 0..brought(cell) { arrivals.push_back(hour) }
      refilled += brought(cell)
      refill = "+{brought(cell)} to {arrivals.size}{trays(brought(cell), section)}"
      expect cell == if brought(cell) == 0 { "–" } else { refill }
    }

    expect arrivals.size <= limit
    for _ in 0..wanted[hour] {
      if arrivals.pop_front() is not none { sold += 1 }
    }

    for _ in 0..bruises[hour] {
      if arrivals.pop_front() is not none { bruised += 1 }
    }
  }

  counts = ["Opening", "+ Refilled", "= Sold", "+ Bruised", "+ Spoiled", "+ Remaining"].map(
    heading => number(closing[heading])
  )

  expect counts == [amount(opening["Pieces"]), refilled, sold, bruised, spoiled, arrivals.size]
  expect counts[..2].sum() == counts[2..].sum()
}

// What the sheet should say after this many pieces, which have to be whole trays.
fn trays(pieces: Int, section: Section) -> Text {
  tray = section.pieces_per_tray
  expect pieces % tray == 0
  if tray == 1 or pieces == 0 { return "" }
  if pieces == tray { " (1 tray)" } else { " ({pieces / tray} trays)" }
}

fn brought(cell: Str) -> Int {
  if cell == "–" { 0 } else { amount(cell) }
}

fn weight(crates: [Placed], pieces: fn(Placed) -> Int) -> Text {
  kilograms(crates.sum(it => pieces(it) * it.section.produce.piece().grams))
}

// Adds up the opening quantities and the rounds by hand, as the manager used to.
fn check_order(order: [Cells], design: Design, opening: [Cells], rounds: Map<Int, Round>) {
  crates = place(design)
  names = Set.of(crates.map(it => Text(it.section.produce.label))).keys().sorted()
  expect order.map(it => it["Produce"]) == names
  for cells in order {
    own = crates.filter(it => it.section.produce.label == cells["Produce"])
    var expected = Cells(), total = 0
    expected["Produce"] = cells["Produce"]
    for day in 0..design.days {
      if not model.is_trading(design.week, day * 24) { continue }
      var pieces = 0
      for crate in own {
        if day == 0 {
          pieces += opening.filter(it => it["Crate"] == crate.title).sum(it => amount(it["Pieces"]))
        }

        for hour, round in rounds {
          if hour / 24 == day { pieces += brought(round.cells[crate.title]) }
        }
      }

      expected[weekdays[(Int(design.week.first) + day) % 7]] = "{pieces}"
      total += pieces
    }

    expected["In all"] = "{total}"
    expected["About"] = weight(own[..1], _ => total)
    expect cells == expected and cells.keys() == expected.keys()
  }
}

fn check_sheet(design: Design) {
  crates = place(design)
  tab = open_with(design)
  expect tab.is_disabled("Setup sheet") == crates.is_empty()
  if crates.is_empty() { return }

  tab.click("Setup sheet")
  (opening, closing) = (read_table(tab, ".opening"), read_table(tab, ".stock"))
  titles = crates.map(it => it.title)
  expect opening.map(it => it["Crate"]) == titles and closing.map(it => it["Crate"]) == titles

  rounds = read_rounds(tab, crates.size, design.week.first)
  hours = List.filled_by(design.days * 24 - 1, i => i + 1)
  expect rounds.keys() == hours.filter(hour => model.has_round(design.week, design.rounds, hour))
  for _, round in rounds {
    expect round.cells.keys() == titles
    expect round.weight == "({weight(crates, it => brought(round.cells[it.title]))})"
  }

  check_order(read_table(tab, ".order"), design, opening, rounds)
  plan = Plan(design)
  for i, crate in crates {
    (cells, box) = (opening[i], crate.section.crate)
    expect cells["Width × depth"] == "{box.width.cm} × {box.depth.cm} cm"
    expect cells["False bottom"]
      == if box.false_bottom_cm == 0 { "None" } else { "{box.false_bottom_cm} cm" }
    expect cells["About"] == weight([crate], _ => amount(cells["Pieces"]))
    expect amount(cells["At most"]) == layers_for(crate.section, design.tilt)
    expect cells["Mist"] == mist_for(crate, crates, design)
    expect amount(cells["Pull after"]) == plan.display(crate.section.id)?.terms.life
    follow(crate, design, cells, rounds, closing[i])
  }
}

test "staff who follow an example's sheet get the counts that it prints" with test_tabs {
  set_time_limit(120s)
  check_sheet(each(Example.summer, :summer_week, :greens, :cart).design())
}

// Opening a sheet takes seconds, so this has only a few seeds.
test "the sheet of a random design keeps every rule" with test_tabs {
  set_time_limit(120s)
  check_sheet(random_design(u32(each(0..24)), 10))
}

test "many more designs have the nozzles and the layers that their sheets should" (seed: u32) {
  for tilt in 0..=30 {
    design = Design { ..random_design(seed, 10), tilt, days: 1 }
    crates = place(design)
    expect Plan(design).in_order().map(it => (it.is_spraying, it.pile.layers))
      == crates.map(it => (mist_for(it, crates, design) == "On", layers_for(it.section, tilt)))
  }
}

test "the sheet keeps every rule with extreme sales, and rounds that repeat or are out of order"
    with test_tabs {
  set_time_limit(120s)
  sections = [0, 1, 5000].map(daily_sales => Section { ..crate_of(:lettuces), daily_sales })
  check_sheet(Design {
    stand: :bench,
    tilt: 30,
    sections: numbered(sections),
    days: each(1, 7),
    rounds: [19, 9, 19],
    climate: :heatwave,
    policy: each(Policy.what_sells, :heaped),
  })
}

test "the largest sheet keeps every rule, just before and after water starts to run"
    with test_tabs {
  set_time_limit(120s)
  check_sheet(Design {
    ..full_stand(1),
    tilt: each(19, 20),
    days: 7,
    week: Week {},
    rounds: round_times(),
    policy: :heaped,
  })
}
