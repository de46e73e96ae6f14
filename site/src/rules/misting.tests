import ./furniture { Depth }
import ./helpers { crate_of, misted }
import ./layout { lay_out }
import ./produce { Produce }
import ./section { Section }

fn wet_crates(stand: Stand, tilt: Tilt, sections: [Section]) -> Text {
  spots = lay_out(stand, sections)
  spots.filter(spot => is_wet(spot, spots, stand, tilt)).map(spot => spot.code()).join(" ")
}

test "spray drifts to the next crate, and no further" {
  sections = [
    misted(crate_of(:lettuces)),
    crate_of(:carrots, width: :half),
    crate_of(:peaches),
    crate_of(:lemons, row: 1),
    crate_of(:peppers, row: 1, width: :half),
    crate_of(:figs, row: 1),
  ]

  expect wet_crates(:island, 10, sections) == "A1 A2 B1 B2"
}

test "a nozzle stays shut beside produce that's dry by nature or by its mark" {
  lettuces = misted(crate_of(:lettuces))
  lemons = crate_of(:lemons)
  expect wet_crates(:bench, 0, [lettuces, lemons]) == "A1 A2"
  expect wet_crates(:bench, 0, [lettuces, Section { ..lemons, is_marked_dry: true }]) == ""
  expect wet_crates(:bench, 0, [crate_of(:peaches), lettuces]) == ""
}

test "spray that drifts past a corner shuts the nozzle too" {
  sections = [crate_of(:carrots), crate_of(:figs), misted(crate_of(:lettuces, row: 1))]
  expect wet_crates(:island, 0, sections) == ""
}

test "spray reaches the next row behind at any depths and tilt, and never the one after" {
  var lettuces = misted(crate_of(:lettuces)), behind = crate_of(:lemons, row: 1)
  lettuces.crate = lettuces.crate.with_depth(each(Depth.all))
  behind.crate = behind.crate.with_depth(each(Depth.all))
  for tilt in 0..=30 {
    expect wet_crates(:tiers, tilt, [lettuces, behind, crate_of(:onions, row: 2)]) == "A1 B1"
    expect wet_crates(:tiers, tilt, [lettuces, behind.with_produce(:onions)]) == ""
  }
}

test "from 20 degrees, water runs all the way down" {
  lettuces = misted(crate_of(:lettuces, row: 2))
  expect wet_crates(:tiers, 19, [crate_of(:peaches), lettuces]) == "C1"
  expect wet_crates(:tiers, 20, [crate_of(:peaches), lettuces]) == ""
  expect wet_crates(:tiers, 20, [crate_of(:carrots), lettuces]) == "A1 C1"
}

test "a cart has no water" {
  expect wet_crates(:cart, 0, [misted(crate_of(:lettuces))]) == ""
}

// The proofs take the table of produce as it is, so only this would notice one dropping out.
test "just the produce that rots when wet is refused its own mist" {
  refused = Produce.all.filter(it => wet_crates(:bench, 0, [misted(crate_of(it))]) == "")
  expect refused == [:peaches, :apricots, :figs, :bananas, :tomatoes, :onions]
}
