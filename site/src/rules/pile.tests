const deep_crate = Crate { width: :standard, depth: :deep }

test "peaches stop at two layers in a crate that takes five of onions" {
  peaches = Pile(:peaches, deep_crate, 15)
  expect (peaches.columns, peaches.ranks, peaches.layers, peaches.capacity()) == (8, 5, 2, 80)
  expect peaches.is_limited_by_crushing()

  onions = Pile(:onions, deep_crate, 15)
  expect onions.layers == 5 and not onions.is_limited_by_crushing()
}

test "peaches bear exactly two layers at 20 degrees, and one at 21" {
  expect Pile(:peaches, deep_crate, 20).depth_of(80) == 150
  expect Pile(:peaches, deep_crate, 20).layers == 2
  expect Pile(:peaches, deep_crate, 21).layers == 1
}

test "a false bottom makes the same peaches look full" {
  // The full line is at 270 mm, and two layers are 120 mm.
  expect Pile(:peaches, deep_crate, 15).fullness(80) == 44
  raised = Pile(:peaches, deep_crate.with_false_bottom(15), 15)
  expect [80, 40, 20, 0].map(pieces => raised.fullness(pieces)) == [100, 77, 38, 0]
  expect raised.solid_heap() == 200
}

test "a shallower crate lowers a false bottom that no longer fits" {
  expect deep_crate.with_false_bottom(20).with_depth(:shallow).false_bottom_cm == 8
  expect deep_crate.with_false_bottom(5).with_depth(:shallow).false_bottom_cm == 5
}

test "one more piece never looks emptier" (produce: Produce, crate: Crate, tilt: Tilt, pieces: u8) {
  pile = Pile(produce, crate, tilt)
  expect pile.fullness(pieces) <= pile.fullness(Int(pieces) + 1)
}
