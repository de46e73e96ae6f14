import random
import test_tabs { BrowserTab, css }
import ../fixtures { bench }
import ../page_helpers { headline, open_panel, open_with, sales_field, saved, tray_field }
import ../rules/design { Design }
import ../rules/examples { Example }

with test_tabs

// Each kind of field that takes a figure.
table Field | label: Str        | panel: Str {
  sales     | sales_field       | "Crate"
  tray      | tray_field        | "Crate"
  trade     | "Trade on Monday" | "Week"
}

fn saved_figure(tab: BrowserTab, field: Field) -> Int {
  design = saved(tab)
  peaches = design.sections.first_where(it => it.produce == :peaches) else panic("no peaches")
  match field {
    :sales => peaches.daily_sales
    :tray => peaches.pieces_per_tray
    :trade => design.week.days[0].trade
  }
}

test "the keys undo and redo a figure without leaving its field" {
  set_time_limit(120s)

  // The stand sells 768 a day. At 55%, each crate's figure is rounded, and they come to 424.
  (field, first, expected) =
    each((Field.sales, 140, "2,049"), (:tray, 1, "2,304"), (:trade, 100, "1,960"))
  tab = open_panel(field.panel, Example.summer.design())
  before = ("{first}", first, "of 2,304 expected")
  after = ("55", 55, "of {expected} expected")

  tab.type(field.label, "55")
  for (key, state) in [("enter", after), ("ctrl+z", before), ("ctrl+shift+z", after)] {
    tab.press(key)
    expect figures(tab, field) == state
  }

  tab.type(field.label, "70")
  for state in [after, before] {
    tab.press("ctrl+z")
    expect figures(tab, field) == state
  }
}

// What the field reads, what's saved, and the sales that the page expects.
fn figures(tab: BrowserTab, field: Field) -> (Text, Int, Text) {
  (tab.value(field.label), saved_figure(tab, field), headline(tab).expected)
}

test "a figure that's typed again and entered doesn't use up the next undo" {
  tab = open_with(bench)
  for way_in in ["enter", each("enter", "tab")] {
    tab.type(Field.sales.label, "55")
    tab.press(way_in)
  }

  tab.press_in(Field.sales.label, "ctrl+z")
  expect figures(tab, :sales) == ("100", 100, "of 300 expected")
}

type Step = write | enter | leave | undo | redo

// The figures that have been entered, of which the plan has the one `at`.
data Entries { figures: List<Int>, at: Int = 0, typed: Int? = none }

// It's out of every field's range.
const refused = 9999

fn Entries.planned(self) -> Int { @figures[@at] }

fn Entries.enter(edit self) {
  figure = @typed.take() else return
  if figure == refused or figure == @planned() { return }
  @at += 1
  @figures.truncate(@at)
  @figures.push(figure)
}

fn Entries.step(edit self, by: Int) {
  if @typed.take() is none and 0 <= @at + by < @figures.size { @at += by }
}

test "whatever keys are pressed, a field shows the plan's figure unless another is being typed" {
  set_time_limit(120s)
  field = each(Field.all)
  var dice = random.new(u32(each(0..2) * 3 + Int(field)))
  tab = open_panel(field.panel, Design { ..bench, days: 1 })
  var entries = Entries { figures: [saved_figure(tab, field)] }
  tab.focus(field.label)
  for _ in 0..60 {
    match [Step.write, :write, :write, :enter, :enter, :leave, :undo, :undo, :redo][dice.below(9)] {
      :write => {
        // There are so few that one is often typed again, or is the plan's own.
        figure = [55, 70, 100, refused][dice.below(4)]
        tab.type(field.label, "{figure}")
        entries.typed = figure
      }
      :enter => {
        tab.press("enter")
        entries.enter()
      }
      :leave => {
        tab.press("tab")
        tab.focus(field.label)
        entries.enter()
      }
      :undo => {
        tab.press("ctrl+z")
        entries.step(-1)
      }
      :redo => {
        tab.press("ctrl+shift+z")
        entries.step(1)
      }
    }

    expect (tab.value(field.label), saved_figure(tab, field))
      == ("{entries.typed else entries.planned()}", entries.planned())
  }
}
