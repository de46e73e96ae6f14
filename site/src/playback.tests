import test_tabs { BrowserTab, css, wait }
import ./fixtures { bench }
import ./page_helpers { Headline, headline, open_with }
import ./rules/design { Design }
import ./rules/section { Section }

with test_tabs

fn balance(tab: BrowserTab) -> Text { tab.texts(css(".term")).join(", ") }

test "the picture, the clock and the balance follow the hour" {
  tab = open_with(bench)
  expect balance(tab) == "176 opening, 0 refilled, 0 sold, 0 wasted, 176 remaining"

  tab.type("Hour", "5")
  expect tab.texts(css(".now *")) == ["Monday, 13:00", "Looks 49% full"]
  expect tab.attribute(css(".hour-hand"), "transform") == "rotate(390)"
  expect balance(tab) == "176 opening, 0 refilled, 60 sold, 1 wasted, 115 remaining"
  expect tab.count(css("[data-produce=peaches] .piece")) == 39
  expect tab.count(css("[data-produce=lemons] .piece")) == 76

  tab.type("Hour", "6")
  expect balance(tab) == "176 opening, 68 refilled, 67 sold, 1 wasted, 176 remaining"
  expect tab.count(css("[data-produce=peaches] .piece")) == 80
}

test "the chart has a bar for each hour, as high as the stand looks full" {
  tab = open_with(bench)
  expect (tab.count(css(".bar")), tab.count(css(".bar.round"))) == (26, 4)

  // At closing, 22 peaches cover 55% of their crate, and half of the bench is bare.
  tab.type("Hour", "12")
  expect tab.count(css(`.bar.current[style*="38%"]`)) == 1
}

test "playing skips the night, stops at the end, and starts over" {
  tab = open_with(bench)
  tab.click("Play")
  wait(6s)
  expect tab.is_visible("Tuesday, 08:00")
  wait(20s)
  expect tab.is_visible("Tuesday, 20:00")
  tab.click("Play")
  expect tab.is_visible("Monday, 08:00") and tab.is_visible("Pause")
}

test "choosing an hour stops the playing" {
  tab = open_with(bench)
  tab.click("Play")
  tab.type("Hour", "3")
  wait(3s)
  expect tab.is_visible("Monday, 11:00") and tab.is_visible("Play")
}

test "heaped peaches that don't sell get spots, and then are thrown away" {
  slow = bench.with_section(Section { ..bench.sections[0], daily_sales: 10 })
  tab = open_with(Design { ..slow, policy: :heaped })

  // By 11:00 on the second day, 12 of the first 80 have sold, and by closing 20 have.
  tab.type("Hour", "15")
  expect tab.count(css(".spots")) == 0
  tab.type("Hour", "16")
  expect tab.count(css(".spots")) == 68 and tab.count(css(".scrap")) == 0
  tab.type("Hour", "25")
  expect tab.texts(css(".tally")) == ["60"] and tab.count(css(".scrap")) == 15
  expect headline(tab) == Headline {
    looks_full: "49%",
    period: "on average over 2 days",
    thrown_away: "9.0 kg",
    solid_heaps: "solid heaps would waste 21.0 kg",
    missed: "0",
    expected: "of 120 expected",
  }
}

test "with no rounds in the day, the peaches sell out" {
  // Of 80 a day, 2 are bruised and 78 are sold, by 18:00.
  tab = open_with(Design { ..bench, rounds: [] })
  expect headline(tab) is Headline { missed: "44", expected: "of 300 expected", .. }
}
