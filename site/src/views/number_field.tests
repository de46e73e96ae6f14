// The sales, tray and trade fields: what they refuse, and how undo works inside them.
import random
import test_tabs { BrowserTab, css }
import ../fixtures { bench }
import ../page_helpers {
  enter_figure, headline, open_panel, open_with, sales_field, saved, says, slates, store_design,
  tray_field,
}
import ../rules/design { Design }
import ../rules/examples { Example }
import ../rules/helpers { peaches_in_trays, week_from }
import ../rules/week { Day }

with test_tabs

const sales_range = "Enter a whole number from 0 to 5000."
const tray_range = "Enter a whole number from 1 to 200."
const trade_range = "Enter a whole number from 10 to 300."

// Each kind of field that takes a figure.
table Field | label: Str        | panel: Str {
  sales     | sales_field       | "Crate"
  tray      | tray_field        | "Crate"
  trade     | "Trade on Monday" | "Week"
}

fn saved_figure(tab: BrowserTab, field: Field) -> Int {
  design = saved(tab)
  peaches = design.sections.first_where(it => it.produce == :peaches) else panic("no peaches")
  match field {
    :sales => peaches.daily_sales
    :tray => peaches.pieces_per_tray
    :trade => design.week.days[0].trade
  }
}

fn saved_sales(tab: BrowserTab) -> List<Int> { saved(tab).sections.map(it => Int(it.daily_sales)) }

// What the field reads, what's saved, and the sales that the page expects.
fn figures(tab: BrowserTab, field: Field) -> (Text, Int, Text) {
  (tab.value(field.label), saved_figure(tab, field), headline(tab).expected)
}

test "a sales figure that's too large is told the range" {
  tab = open_with(bench)
  enter_figure(tab, sales_field, "5001")
  expect says(tab, sales_range) and tab.is_disabled("Undo")
}

test "a sales figure is either saved, or else refused with the range, however the field is left" {
  set_time_limit(120s)
  (typed, taken) = each<(Str, Int?)>(
    ("0", 0),
    ("5000", 5000),
    (" 70 ", 70),
    ("1,000", 1000),
    ("", none),
    (" ", none),
    ("-1", none),
    ("5001", none),
    ("2.5", none),
    ("lots", none),
    ("99999999999999999999", none),
  )

  tab = open_with(bench)
  tab.type(sales_field, typed)
  way_out = each("enter", "tab", "Stand", "Lemons in A2, 96 pieces")
  if way_out is "enter" | "tab" { tab.press(way_out) } else { tab.click(way_out) }
  expect saved_sales(tab) == [taken else 100, 50]
  expect says(tab, sales_range) == (taken is none) and not says(tab, "This isn't valid.")
}

test "only whole sales in range are taken, and they go to the crate that they were typed for" {
  tab = open_with(bench)
  for typed in ["", "-3", "2.5", "lots", "5001"] {
    enter_figure(tab, sales_field, typed)
    expect tab.is_disabled("Undo")
  }

  tab.type(sales_field, "10")
  tab.click("Lemons in A2, 96 pieces")
  expect slates(tab) == ["Pêches 20", "Citrons 96"]
  expect tab.value(sales_field) == "50"
}

test "a tray is saved if it's from 1 to 200, and anything else is refused with the range" {
  set_time_limit(120s)
  (typed, taken) =
    each<(Str, Int?)>(("1", 1), ("200", 200), ("0", none), ("201", none), ("2.5", none), ("", none))
  tab = open_with(peaches_in_trays(30))
  enter_figure(tab, tray_field, typed)
  expect saved(tab) == peaches_in_trays(taken else 30)
    and tab.value(tray_field) == "{taken else 30}"
  expect says(tab, tray_range) == (taken is none)
  expect tab.is_disabled("Undo") == (taken is none)
}

test "a trade is either saved, or else refused with the range" {
  set_time_limit(120s)
  (typed, taken) = each<(Str, Int?)>(
    ("10", 10),
    ("300", 300),
    ("9", none),
    ("301", none),
    ("12.5", none),
    ("", none),
    ("lots", none),
  )

  tab = open_panel("Week", bench)
  enter_figure(tab, "Trade on Saturday", typed)
  expect saved(tab)
    == Design { ..bench, week: week_from(:monday, saturday: Day { trade: taken else 100 }) }
  expect tab.value("Trade on Saturday") == "{taken else 100}"
  expect says(tab, trade_range) == (taken is none) and tab.is_disabled("Undo") == (taken is none)
}

test "the field goes back to the plan's figure after a refusal, an undo or a missed save" {
  tab = open_with(bench)
  for (typed, shown) in [("70", "70"), ("5001", "70"), ("5001", "70"), ("80", "80")] {
    enter_figure(tab, sales_field, typed)
    expect tab.value(sales_field) == shown and tab.is_focused(sales_field)
  }

  tab.click("Undo")
  expect tab.value(sales_field) == "70"

  store_design(tab, bench, is_heard: false)
  enter_figure(tab, sales_field, "90")
  expect tab.value(sales_field) == "100" and saved_sales(tab) == [100, 50]
}

test "the keys undo and redo a figure without leaving its field" {
  set_time_limit(120s)

  // The stand sells 768 a day. At 55%, each crate's figure is rounded, and they come to 424.
  (field, first, expected) =
    each((Field.sales, 140, "2,049"), (:tray, 1, "2,304"), (:trade, 100, "1,960"))
  tab = open_panel(field.panel, Example.summer.design())
  before = ("{first}", first, "of 2,304 expected")
  after = ("55", 55, "of {expected} expected")

  tab.type(field.label, "55")
  for (key, state) in [("enter", after), ("ctrl+z", before), ("ctrl+shift+z", after)] {
    tab.press(key)
    expect figures(tab, field) == state
  }

  tab.type(field.label, "70")
  for state in [after, before] {
    tab.press("ctrl+z")
    expect figures(tab, field) == state
  }
}

test "a figure that's typed again and entered doesn't use up the next undo" {
  tab = open_with(bench)
  for way_in in ["enter", each("enter", "tab")] {
    tab.type(Field.sales.label, "55")
    tab.press(way_in)
  }

  tab.press_in(Field.sales.label, "ctrl+z")
  expect figures(tab, :sales) == ("100", 100, "of 300 expected")
}

// The last test holds the fields against this model of typing, entering and undoing.
type Step = write | enter | leave | undo | redo

// The figures that have been entered, of which the plan has the one `at`.
data Entries { figures: List<Int>, at: Int = 0, typed: Int? = none }

// It's out of every field's range.
const refused = 9999

fn Entries.planned(self) -> Int { @figures[@at] }

fn Entries.enter(edit self) {
  figure = @typed.take() else return
  if figure == refused or figure == @planned() { return }
  @at += 1
  @figures.truncate(@at)
  @figures.push(figure)
}

fn Entries.step(edit self, by: Int) {
  if @typed.take() is none and 0 <= @at + by < @figures.size { @at += by }
}

test "whatever keys are pressed, a field shows the plan's figure unless another is being typed" {
  set_time_limit(120s)
  field = each(Field.all)
  var dice = random.new(u32(each(0..2) * 3 + Int(field)))
  tab = open_panel(field.panel, Design { ..bench, days: 1 })
  var entries = Entries { figures: [saved_figure(tab, field)] }
  tab.focus(field.label)
  for _ in 0..60 {
    match [Step.write, :write, :write, :enter, :enter, :leave, :undo, :undo, :redo][dice.below(9)] {
      :write => {
        // There are so few that one is often typed again, or is the plan's own.
        figure = [55, 70, 100, refused][dice.below(4)]
        tab.type(field.label, "{figure}")
        entries.typed = figure
      }
      :enter => {
        tab.press("enter")
        entries.enter()
      }
      :leave => {
        tab.press("tab")
        tab.focus(field.label)
        entries.enter()
      }
      :undo => {
        tab.press("ctrl+z")
        entries.step(-1)
      }
      :redo => {
        tab.press("ctrl+shift+z")
        entries.step(1)
      }
    }

    expect (tab.value(field.label), saved_figure(tab, field))
      == ("{entries.typed else entries.planned()}", entries.planned())
  }
}
