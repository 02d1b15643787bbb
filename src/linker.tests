import random
import ./assembler
import ./binary { Item }
import ./bytecode { Width }
import ./samples

test "links inside a chunk stay local, and the others become imports" {
  file = assembler.assemble("""
    function f
      call g
      call f
      ref v
    function g
      ref v
    variable v f g
    """)
  linked = link(binary.decode_module(file), [[1], [0, 2]])
  expect linked.new_id == [1, 0, 2]
  expect linked.files[0] == concat(["BCC1", [1, 1, 0, 0, 0, 0, 0, 0, 0], [0, 2, 2, 2]])
  expect linked.files[1]
    == concat(["BCC1", [1, 2, 0, 0, 0, 1, 0, 0, 0], [0, 6, 4, 0, 3, 0, 1, 1], [2, 4, 1, 0, 2, 0]])
}

test "a later link holds its target's new id, even inside one chunk" {
  file = assembler.assemble("function f\ncall_later f\nref_later g\nfunction g\nconstant c @f")
  linked = link(binary.decode_module(file), [[1], [2, 0]])
  expect linked.files[1][binary.chunk_header_size..] == [1, 2, 21, 2, 0, 4, 20, 2, 21, 0]
}

// Lists an item's instructions, with each link given as the id that it resolves to.
fn meaning(item: Item, width: Width, resolve: fn(Op, Int) -> Int) -> List<(Op, Int)> {
  var instructions = List<(Op, Int)>(), at: Size = 0
  while bytecode.read(item.body, at, width) is some(next) {
    instructions.push(match next.op {
      :call | :ref | :call_later | :ref_later => (next.op, resolve(next.op, next.argument))
      :call_import => (:call, next.argument)
      :ref_import => (:ref, next.argument)
      else => (next.op, next.argument)
    })

    at = next.end
  }

  instructions
}

test "however the items are divided, each keeps its size and its meaning" (seed: Int) {
  file = assembler.assemble(samples.sketch(seed).assembly())
  program = binary.decode_module(file)
  var rng = random.new(seed), chunks = List.filled(4, List<ItemId>())
  for id in 0..program.items.size { chunks[rng.below(4)].push(u32(id)) }

  linked = link(program, chunks)
  expect Set.of(linked.new_id).size == program.items.size
  for n, members in chunks {
    chunk = binary.decode_chunk(linked.files[n])
    expect chunk.items.size == members.size
    for slot, id in members {
      (before, after) = (program.items[id], chunk.items[slot])
      expect linked.new_id[id] == chunk.first_id + u32(slot)
      expect after.kind == before.kind and after.record.size == before.record.size
      if before.kind is :text {
        expect after.body == before.body
      } else {
        expect meaning(after, chunk.width, (op, to) => if op is :call | :ref {
          chunk.first_id + to
        } else {
          to
        }) == meaning(before, program.width, (_, to) => linked.new_id[to])
      }
    }
  }
}
