import ./examples { Example }
import ./helpers { crate_of, misted, numbered }
import ./section { Section }

fn summary(design: Design) -> List<Text> {
  findings(Plan(design)).map(it => "{it.trouble.name} {it.display.spot.code()}")
}

test "each trouble is found in the crate that has it" {
  sections = numbered([
    Section { ..crate_of(:peaches), daily_sales: 5 },
    misted(crate_of(:cucumbers)),
    Section { ..crate_of(:lemons), daily_sales: 900 },
    crate_of(:onions),
  ])

  expect summary(Design { stand: :bench, tilt: 10, sections, policy: :heaped })
    == ["ripening A2", "blocked_mist A2", "sells_out A3", "spoils A1", "looks_thin A3"]
}

test "the examples have just the troubles that they're meant to show" {
  expect summary(Example.summer.design()) == ["crushing A3", "ripening B4"]
  expect summary(Example.greens.design()) == []
  expect summary(Example.cart.design()).has("spoils A1")
}
