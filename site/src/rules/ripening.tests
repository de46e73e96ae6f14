import ./helpers { crate_of }
import ./layout { lay_out }

test "only a different produce that touches the crate and gives off gas ripens it" {
  spots = lay_out(:island, [
    crate_of(:apples), crate_of(:bananas), crate_of(:bananas), crate_of(:lemons),
    crate_of(:melons, row: 1), crate_of(:pears, row: 1),
  ])

  culprits = spots.map(spot => ripening_neighbors(spot, spots).map(it => it.code()).join(" "))
  expect culprits == ["", "A1 B2", "", "", "", "A2 B1"]
}

test "peaches and apricots are ripened by four fruits, and other sensitive produce by nine" {
  strong: List<Produce> = [:apples, :pears, :bananas, :avocados]
  weak: List<Produce> = [:peaches, :apricots, :figs, :melons, :tomatoes]
  sensitive: List<Produce> = [
    :pears, :bananas, :kiwis, :avocados, :eggplants, :cucumbers, :lettuces, :carrots,
  ]

  for target in Produce.all {
    expected = if target is :peaches | :apricots {
      strong
    } else if sensitive.has(target) {
      strong + weak
    } else {
      []
    }

    expect Produce.all.filter(source => ripens(source, target))
      == Produce.all.filter(source => source != target and expected.has(source))
  }
}

test "heat, mist and neighbors each change a shelf life" {
  expect Climate.all.map(climate => shelf_life(:lettuces, climate)) == [30, 20, 12]
  expect shelf_life(:lettuces, :warm, is_wet: true) == 30
  expect shelf_life(:lettuces, :warm, gets_gas: true) == 13
  expect shelf_life(:lettuces, :warm, is_wet: true, gets_gas: true) == 20
  expect shelf_life(:lemons, :warm, is_wet: true) == 240
}
