import random
import ./assembler
import ./binary
import ./samples { Sketch }
import ./splitter { Output }

fn split(sketch: Sketch, min_bytes: Size, allowance: Size) -> Output {
  file = assembler.assemble(sketch.assembly())
  program = binary.decode_module(file)
  splitter.split(program, screens.parse(sketch.screens_file(), program), min_bytes, allowance)
}

test "a split is refused for just the first stray link, by a plain search" (seed: Int) {
  var sketch = samples.sketch(seed), rng = random.new(seed)
  count = sketch.nodes.size
  for _ in 0..4 {
    edit node = sketch.nodes[rng.below(count)]
    if node.kind is not :text { node.later.extend([rng.below(count), rng.below(count)]) }
  }

  var reached = Set<Size>()
  for screen in 0..sketch.screens.size { reached.add_all(sketch.reached_by(screen)) }
  for id, node in sketch.nodes {
    for to in node.later {
      if reached.has(id) and not sketch.screens.any(entries => entries.has(to)) {
        _ = split(sketch, 50, 50) catch Stray(stray) {
          expect stray == Stray { item: u32(id), target: u32(to) }
          return
        }

        panic("the split wasn't refused")
      }
    }
  }

  expect split(sketch, 50, 50).list.screens.size == sketch.screens.size
}
