import ./inputs { Inputs }
import ./samples

pub fn group(screens: [Size], bytes: Size) -> Group {
  Group { screens: ScreenSet(BitSet.of(screens)), bytes }
}

fn grouping_of(assembly: Str, screens_file: Str) -> Grouping {
  app = Inputs.of_text(assembly, screens_file)
  group_items(app.program(), app.screens)
}

fn Grouping.screens_of(self, item: Size) -> List<Size> { @groups[@of_item[item]].screens.list() }

test "a screen needs what it calls, what it refers to, and what that data refers to" {
  grouping = grouping_of(
    """
      function home
      function shop
        ref handlers
      function help
        call pay
        call home
      constant handlers pay
      function pay
      function unused
        call pay
      """,
    "home: home\nshop: shop\nhelp: help",
  )
  expect List.filled_by(6, item => grouping.screens_of(item))
    == [[0, 1, 2], [1], [2], [1], [1, 2], []]
  expect grouping.of_item[1] == grouping.of_item[3]
  expect grouping.groups[grouping.of_item[1]].bytes == 4 + 4
}

test "a later link reaches nothing, and closes no cycle" {
  grouping = grouping_of(
    """
      function home
        ref routes
      constant routes @shop @help
      function shop
        call_later help
      function help
        call shop
      """,
    "home: home\nshop: shop\nhelp: help",
  )
  expect List.filled_by(4, item => grouping.screens_of(item)) == [[0, 1, 2], [0, 1, 2], [1, 2], [2]]
}

test "groups match a plain search from each screen" (seed: Int) {
  sketch = samples.sketch(seed)
  grouping = grouping_of(sketch.assembly(), sketch.screens_file())
  reached = List.filled_by(sketch.screens.size, screen => sketch.reached_by(screen))
  for item in 0..sketch.nodes.size {
    var expected = List<Size>()
    for screen, items in reached {
      if items.has(item) or reached[0].has(item) { expected.push(screen) }
    }

    expect grouping.screens_of(item) == expected
  }

  // No two groups have the same screens, and none is empty.
  expect Set.of(grouping.groups.map(group => group.screens.list())).size == grouping.groups.size
  expect grouping.groups.all(group => group.bytes > 0)
}

test "a very long cycle of calls doesn't overflow the stack" {
  var assembly = "function home\n"
  for n in 0..50_000 { assembly.add("function f{n}\ncall f{(n + 1) % 50_000}\n") }
  grouping = grouping_of(assembly, "home: home\na: f0\nb: f49999")
  expect grouping.groups.size == 2 and grouping.screens_of(25_000) == [1, 2]
}
