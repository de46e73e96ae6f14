import ./examples { Example }
import ./helpers { crate_of, misted, numbered, pieces_that_rot, random_design, stand_of, usual }
import ./produce { Produce }
import ./section { Section }

fn summary(design: Design) -> List<Text> {
  findings(Plan(design)).map(it => "{it.trouble.name} {it.display.spot.code()}")
}

test "each trouble is found in the crate that has it" {
  sections = numbered([
    Section { ..crate_of(:peaches), daily_sales: 5 },
    misted(crate_of(:cucumbers)),
    Section { ..crate_of(:lemons), daily_sales: 900 },
    crate_of(:onions),
  ])

  expect summary(Design { stand: :bench, tilt: 10, sections, policy: :heaped })
    == ["ripening A2", "blocked_mist A2", "sells_out A3", "spoils A1", "looks_thin A3"]
}

test "apricots lose one third between apples and pears, and nothing between melons and tomatoes" {
  (left, right, life) = each((Produce.apples, Produce.pears, 14), (:melons, :tomatoes, 21))
  design = Design {
    ..stand_of(:bench, [usual(left), usual(:apricots), usual(right)]),
    climate: :heatwave,
  }

  expect Plan(design).displays[1].terms.life == life
  expect summary(design).has("ripening A2") == (life == 14)
}

test "the examples have just the troubles that they're meant to show" {
  expect summary(Example.summer.design()) == ["crushing A3", "ripening B4"]
  expect summary(Example.greens.design()) == []
  expect summary(Example.cart.design()).has("spoils A1")
}

test "a crate is reported exactly when a piece that's put in it will rot" (seed: u32) {
  plan = Plan(random_design(seed, 10))
  expect findings(plan).filter(it => it.trouble == :spoils).map(it => it.display.spot.name())
    == plan.in_order().filter(it => pieces_that_rot(it) > 0).map(it => it.spot.name())
  expect plan.displays.map(it => it.overstock()) == plan.displays.map(pieces_that_rot)
}
