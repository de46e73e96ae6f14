import json
import test_tabs { TabStorageArea, css, open_blank_tab, open_tab }
import ./fixtures { bench }
import ./page_helpers { open_with, sales_field, says, slates }

with test_tabs

test "a steep tilt takes a layer off the peaches, and is still there after a reload" {
  tab = open_with(bench)
  tab.click("Stand")
  tab.type("Tilt", "25")
  tab.reload()
  expect tab.count(css("[data-produce=peaches] .piece")) == 40
}

test "a whole drag of a slider is one step to undo, and the next drag is another" {
  set_time_limit(120s)
  tab = open_with(bench)
  tab.click("Stand")
  width = tab.bounding_box("Tilt").width
  for end in [width - 1.0, 1.0] {
    tab.point_at("Tilt", width / 2.0, 8.0)
    tab.pointer_down()
    tab.point_at("Tilt", end, 8.0)
    tab.pointer_up()
  }

  expect tab.value("Tilt") == "0"
  tab.click("Undo")
  expect tab.value("Tilt") == "30"
  tab.press("ctrl+z")
  expect tab.value("Tilt") == "10" and tab.is_disabled("Undo")
  tab.click("Redo")
  expect tab.value("Tilt") == "30"
}

test "a round can be added and taken away" {
  tab = open_with(bench)
  tab.click("Refills")
  tab.click("17:00")
  expect tab.count(css(".bar.round")) == 6
  tab.click("17:00")
  tab.click("14:00")
  expect tab.count(css(".bar.round")) == 2
}

test "shortening the plan while a later day is playing goes to its last hour" {
  tab = open_with(bench)
  tab.type("Hour", "20")
  tab.click("Play")
  tab.click("Week")
  tab.type("Days to plan", "1")
  expect tab.is_visible("Monday, 20:00")
}

test "starting from an example can be undone" {
  tab = open_with(bench)
  tab.click("Start from")
  tab.click("Empty stand")
  expect tab.count(css(".piece")) == 0 and says(tab, "Undo brings your stand back.")
  tab.click("Undo")
  expect tab.count(css(".piece")) == 176
}

test "two tabs share a design, and neither can undo the other's change" {
  first = open_with(bench)
  second = open_tab("/")
  first.click("Stand")
  first.type("Tilt", "5")
  second.click("Stand")
  second.click("Heat wave")
  expect second.value("Tilt") == "5"
  expect first.attribute("Heat wave", "aria-pressed") == "true" and first.is_disabled("Undo")
}

test "a saved design that can't be read gives way to the first example, and the page says so" {
  tab = open_tab("/")
  tab.store(:unsent, "design", `{"stand":"bench","tilt":80}`)
  tab.reload()
  expect tab.count(css(".crate")) == 11
  expect says(tab, "Your saved stand couldn't be read")
}

test "the page warns exactly when it isn't showing what was saved, until the next edit" {
  set_time_limit(120s)
  whole = json.encode(bench)
  text = each(
    whole,
    "",
    Text(whole[..90]),
    whole.replace("lemons", "limes"),
    whole.replace(`"id":2`, `"id":1`),
  )
  tab = open_tab("/")
  expect tab.count(css(".unread")) == 0
  tab.store(each(TabStorageArea.unsent, :local), "design", text)
  if each(true, false) { tab.reload() }
  expect (tab.count(css(".crate")), tab.count(css(".unread")))
    == if text == whole { (2, 0) } else { (11, 1) }
  tab.click("30 cm")
  expect tab.count(css(".unread")) == 0
}

// A test can't kill the browser, so this takes away what a kill can: the latest saves to :local.
test "an edit outlasts a browser that's killed" {
  tab = open_with(bench)
  on_disk = tab.stored(:local, "design")
  tab.click("90 cm")
  tab.store(:local, "design", on_disk)
  tab.reload()
  expect tab.attribute("90 cm", "aria-pressed") == "true"
}

test "slow peaches are stocked by the heat of the shop, or else by what fits" {
  tab = open_with(bench)
  tab.type(sales_field, "10")
  tab.click("Stand")
  expect slates(tab)[0] == "Pêches 20"
  tab.click("Heat wave")
  expect slates(tab)[0] == "Pêches 10"
  tab.click("Refills")
  tab.click("All that fits")
  expect slates(tab)[0] == "Pêches 80"
}
