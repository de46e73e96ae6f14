import test_tabs { BrowserTab, css }
import ../fixtures { bench }
import ../page_helpers { enter_figure, open_with, pick_produce, sales_field, saved, tray_field }
import ../rules/helpers { peaches_in_trays }

with test_tabs

test "a new produce brings its usual sales, but picking the same one again keeps the manager's" {
  tab = open_with(bench)
  for (produce, sales) in [("Peaches", "100"), ("Melons", "30")] {
    pick_produce(tab, produce)
    expect tab.value(sales_field) == sales
  }
}

test "the produce list says what ripens others, and what ages easily" {
  tab = open_with(bench)
  tab.click("Produce")
  for (produce, note) in [
    ("Peaches", "stays dry, ripens others, ages easily"),
    ("Apricots", "stays dry, ripens others, ages easily"),
    ("Figs", "stays dry, ripens others"),
    ("Apples", "ripens others"),
    ("Pears", "ripens others, ages easily"),
    ("Lettuces", "likes mist, ages easily"),
    ("Onions", "stays dry"),
  ] {
    expect tab.texts(css("[role=option][aria-label={produce}] small")) == [note]
  }
}

test "a tray can be undone, outlasts a reload, and starts over with another produce" {
  set_time_limit(120s)
  tab = open_with(peaches_in_trays(1))
  enter_figure(tab, tray_field, "30")
  tab.click("Undo")
  expect tab.value(tray_field) == "1" and tab.is_visible("Peaches in A1, 160 pieces")
  tab.click("Redo")
  tab.reload()
  expect tab.value(tray_field) == "30" and tab.is_visible("Peaches in A1, 150 pieces")

  for control in ["Produce", "Peaches"] { tab.click(control) }
  expect tab.value(tray_field) == "30"
  for control in ["Produce", "Apples"] { tab.click(control) }
  expect tab.value(tray_field) == "1" and saved(tab).sections[0].produce == :apples
  tab.click("Undo")
  expect tab.value(tray_field) == "30" and saved(tab) == peaches_in_trays(30)
}

test "each crate has its own tray, and a new crate is loose" {
  tab = open_with(peaches_in_trays(30))
  tab.click("Fill the gap in row A")
  expect tab.value(tray_field) == "1"
  enter_figure(tab, tray_field, "12")
  tab.click("Peaches in A1, 150 pieces")
  expect tab.value(tray_field) == "30"
    and saved(tab).sections.map(it => it.pieces_per_tray) == [30, 12]
}
