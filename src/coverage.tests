import ./grouping { group }
import ./inputs { Inputs }

// `shop` calls `pay`, which refers to `cart`. Each of the four items is a group and a chunk.
fn accepts(needed_by: [List<Size>], shop_loads: [Size]) -> Bool {
  app = Inputs.of_text(
    "function home\nfunction shop\ncall pay\nfunction pay\nref cart\nvariable cart",
    "home: home\nshop: shop",
  )
  groups = needed_by.map(set => group(set, 1))
  is_covered(
    app.program().links,
    app.screens,
    Grouping { groups, of_item: [0, 1, 2, 3] },
    [0, 1, 2, 3],
    [BitSet.of([0]), BitSet.of(shop_loads)],
  )
}

test "a missing chunk is caught, even if the grouping hides it" {
  expect accepts([[0, 1], [1], [1], [1]], [0, 1, 2, 3])
  expect not accepts([[0, 1], [1], [1], [1]], [0, 1, 2])
  expect not accepts([[0, 1], [1], [1], []], [0, 1, 2])
  expect not accepts([[0, 1], [], [], []], [0])
}

test "a later screen has to load the first download too" {
  expect not accepts([[0, 1], [1], [1], [1]], [1, 2, 3])
  expect not accepts([[0], [1], [1], [1]], [1, 2, 3])
}
