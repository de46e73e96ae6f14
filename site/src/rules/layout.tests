import ./helpers { crate_of }

test "a crate that has no room is left out, and a smaller one after it still goes on" {
  spots = lay_out(:cart, [
    crate_of(:peaches, width: :double),
    crate_of(:figs, row: 1),
    crate_of(:melons, width: :wide),
    crate_of(:lemons),
    crate_of(:onions, row: 2),
  ])

  expect spots.map(spot => "{spot.name()} {spot.left}-{spot.right()}")
    == ["peaches (A1) 0-120", "figs (B1) 0-60", "lemons (A2) 120-180"]
}

test "crates touch along an edge, but not at a corner or across a row" {
  spots = lay_out(:tiers, [
    crate_of(:peaches), crate_of(:figs), crate_of(:pears),
    crate_of(:melons, row: 1), crate_of(:lemons, row: 1),
    crate_of(:onions, row: 2),
  ])

  expect spots.filter(spot => spot.touches(spots[0])).map(spot => spot.code()) == ["A2", "B1"]
  expect spots.filter(spot => spot.touches(spots[4])).map(spot => spot.code()) == ["A2", "B1"]
}
