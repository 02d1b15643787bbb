import random
import ./inputs { Inputs }
import ./listing
import ./samples { Sketch }
import ./splitter { Output }

fn split(sketch: Sketch, min_bytes: Size, allowance: Size) -> Output {
  app = Inputs.of_sketch(sketch)
  splitter.split(app.program(), app.screens, min_bytes, allowance)
}

test "a split is refused for just the first stray link, by a plain search" (seed: Int) {
  var sketch = samples.sketch(seed), rng = random.new(seed)
  count = sketch.nodes.size
  for _ in 0..4 {
    edit node = sketch.nodes[rng.below(count)]
    if node.kind is not :text { node.later.extend([rng.below(count), rng.below(count)]) }
  }

  var reached = Set<Size>()
  for screen in 0..sketch.screens.size { reached.add_all(sketch.reached_by(screen)) }
  for id, node in sketch.nodes {
    for to in node.later {
      if reached.has(id) and not sketch.screens.any(entries => entries.has(to)) {
        _ = split(sketch, 50, 50) catch Stray(stray) {
          expect stray == Stray { item: u32(id), target: u32(to) }
          return
        }

        panic("the split wasn't refused")
      }
    }
  }

  expect split(sketch, 50, 50).list.screens.size == sketch.screens.size
}

test "screens lead where a plain search says, whatever is merged" (
  seed: Int,
  min_bytes: u8,
  allowance: u8,
) {
  sketch = samples.sketch(seed)
  output = split(sketch, min_bytes, allowance)
  first = sketch.reached_by(0)
  var lines = List<Text>()
  for from, listed in output.list.screens {
    own = if from == 0 { copy first } else { sketch.reached_by(from).difference(first) }
    targets = own.keys().flat_map(id => sketch.nodes[id].later)
    expected =
      Set.of(targets.map(id => sketch.screen_of(id))).keys().filter(to => to != from).sorted()
    expect listed.leads_to == expected

    for to in expected {
      missing = output.list.screens[to].chunks.filter(chunk => not listed.chunks.has(chunk))
      bytes = missing.sum(chunk => output.linked.files[chunk].size)
      lines.push("s{from} leads to s{to}: {bytes} more bytes")
    }
  }

  report = listing.report(output.list, allowance, max_requests: none)
  expect report.count(" leads to ") == lines.size
  expect lines.is_empty() or report.ends_with("\n\n{lines.join("\n")}\n")
}
