import ./inputs { Inputs }
import ./samples

const shop = """
  function unused
    call pay
  function pay
  function shop
    call pay
    call home
  function help
    call pay
  function home
  """

fn shop_plan(min_chunk_bytes: Size, allowance: Size) -> Plan {
  app = Inputs.of_text(shop, "home: home\nshop: shop\nhelp: help")
  make(app.program(), app.screens, min_chunk_bytes, allowance)
}

test "the first download comes first, and what nobody needs comes last" {
  plan = shop_plan(0, 0)
  expect plan.chunks == [[4], [1], [2], [3], [0]]
  expect plan.loads.map(load => load.list()) == [[0], [0, 1, 2], [0, 1, 3]]
  expect plan.unused == [0, 0, 0]
}

test "the minimum size counts the chunk's header" {
  // The smallest chunk has just `pay`, whose record is two bytes.
  expect shop_plan(15, 100).chunks.size == 5
  plan = shop_plan(16, 100)
  expect plan.chunks == [[4], [1, 3], [2], [0]]
  expect plan.unused == [0, 4, 0]
}

test "plans follow the rules, by a plain search" (seed: Int, min_bytes: u8, allowance: u8) {
  max_requests: requests.Target? = each(none, 1, 3)
  sketch = samples.sketch(seed)
  app = Inputs.of_sketch(sketch)
  program = app.program()
  plan = make(program, app.screens, min_bytes, allowance, max_requests)

  expect plan.chunks.flat_map(chunk => chunk).sorted()
    == List.filled_by(sketch.nodes.size, id => u32(id))
  first = sketch.reached_by(0)
  expect plan.loads[0].list() == [0] and Set.of(plan.chunks[0].map(id => Size(id))) == first

  for screen, load in plan.loads {
    needed = sketch.reached_by(screen).union(first)
    loaded = Set.of(load.list().flat_map(chunk => plan.chunks[chunk].map(id => Size(id))))
    expect loaded.has_all(needed)

    unused = loaded.difference(needed).keys().sum(id => program.items[id].record.size)
    expect unused == plan.unused[screen] and unused <= allowance

    // No request is wasted altogether.
    expect load.list().all(chunk => plan.chunks[chunk].any(id => needed.has(id)))
  }
}
