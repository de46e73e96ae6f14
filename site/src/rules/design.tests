import ./helpers { crate_of, numbered, week_from }
import ./week { Day }

const cart = Design {
  stand: :cart,
  tilt: 10,
  sections: numbered([
    crate_of(:peaches, width: :wide),
    crate_of(:figs),
    crate_of(:melons),
    crate_of(:lemons, row: 1),
  ]),
}

test "a new section is as wide as there's room for, with an id and a produce of its own" {
  added = cart.new_section(0) else panic("there are 30 cm left")
  expect (added.id, added.produce, added.crate.width) == (5, :apricots, :half)
  expect cart.new_section(1)?.crate.width == :standard
  expect cart.with_section(added).new_section(0) is none
  expect cart.new_section(2) is none
}

test "a section that was left out goes on once there's room" {
  expect cart.left_out().map(it => it.produce) == [:melons]
  expect cart.without([2]).left_out().is_empty()
}

test "a swap exchanges places across rows" {
  swapped = cart.with_swap(cart.sections[0], cart.sections[3])
  expect swapped.spots().map(it => it.name())
    == ["lemons (A1)", "figs (A2)", "melons (A3)", "peaches (B1)"]
}

test "rounds stay in order, and aren't repeated" {
  design = cart.with_round(16, true).with_round(11, true).with_round(16, true)
  expect design.rounds == [11, 16]
  expect design.with_round(11, false).rounds == [16]
}

test "a saved design reads back, unless it repeats an id or has a false bottom that can't fit" {
  saved = json.encode(cart)
  expect json.try_decode<Design>(saved) == cart
  expect json.try_decode<Design>(saved.replace(`"id":2`, `"id":1`)) is none
  expect json.try_decode<Design>(saved.replace(`bottom_cm":0`, `bottom_cm":9`)) is none
}

test "a saved week that starts on a closed day, or has too large a trade, can't be read" {
  text = json.encode(Design { ..cart, week: week_from(:monday, sunday: Day { hours: :closed }) })
  expect json.try_decode<Design>(text.replace("monday", "saturday")) is not none
  expect json.try_decode<Design>(text.replace("monday", "sunday")) is none
  expect json.try_decode<Design>(text.replace(`"trade":100`, `"trade":301`)) is none
}
