import ./helpers { crate_of, numbered }

test "a crate that has no room is left out, and a smaller one after it still goes on" {
  spots = lay_out(:cart, [
    crate_of(:peaches, width: :double),
    crate_of(:figs, row: 1),
    crate_of(:melons, width: :wide),
    crate_of(:lemons),
    crate_of(:onions, row: 2),
  ])

  expect spots.map(spot => "{spot.name()} {spot.left}-{spot.right()}")
    == ["peaches (A1) 0-120", "figs (B1) 0-60", "lemons (A2) 120-180"]
}

test "crates touch along an edge, but not at a corner or across a row" {
  spots = lay_out(:tiers, [
    crate_of(:peaches), crate_of(:figs), crate_of(:pears),
    crate_of(:melons, row: 1), crate_of(:lemons, row: 1),
    crate_of(:onions, row: 2),
  ])

  expect spots.filter(spot => spot.touches(spots[0])).map(spot => spot.code()) == ["A2", "B1"]
  expect spots.filter(spot => spot.touches(spots[4])).map(spot => spot.code()) == ["A2", "B1"]
}

test "each row takes its crates in the order given, for as long as they fit" (
  stand: Stand,
  asked: [Section; 14],
) {
  sections = numbered(asked)
  spots = lay_out(stand, sections)
  for row in 0..stand.rows {
    var fitting = List<Section>()
    for section in sections.filter(it => it.row == row) {
      fitting.push(section)
      if fitting.sum(it => it.crate.width.cm) > stand.width_cm { _ = fitting.pop() }
    }

    expect spots.filter(it => it.row() == row).map(it => it.section) == fitting
  }
}
