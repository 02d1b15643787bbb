import cursor
import leb128
import random
import ./bytecode { Kind, Op, Width }
import ./inputs { Inputs }
import ./machine { Machine, fetch_chunks, fetch_nothing, transcript }
import ./samples

const max_steps = 500

// Opens screens in turn, from the loading list alone, and returns what they print.
fn Output.visit(self, visits: [Size]) -> List<Text> {
  var device = Machine.new(), fetched = Set<Size>(), lines = List<Text>()
  for screen in visits {
    fetch_chunks(edit device, @linked.files, @list.screens[screen].chunks, edit fetched)
    for entry in @list.screens[screen].entries {
      lines.append(transcript(edit device, entry, max_steps, (edit running, target) => {
        next = @list.screens.first_where(listed => listed.entries.has(u32(target)))
          else panic("it's an entry point")
        fetch_chunks(edit running, @linked.files, next.chunks, edit fetched)
        none
      }))
    }
  }

  lines
}

test "a screen can call a function that only an earlier screen reaches, and left in a variable" {
  assembly = """
    function home
    function choose
      ref handler
      push 0
      ref greet
      store
    function confirm
      ref handler
      push 0
      load
      call_ref
    variable handler home
    function greet
      ref greeting
      print
    text greeting "hello"
    """
  app = Inputs.of_text(assembly, "home: home\nchoose: choose\nconfirm: confirm")
  output = split(app.program(), app.screens, 0, 0)
  expect output.chunks == [[0], [3], [1, 4, 5], [2]]
  expect output.visit([2]) == [] and output.visit([1, 2]) == ["hello"]
}

// Returns instructions that no assembler was involved in. Numbers may be padded, their bytes may
// look like links, and jumps go both ways over the links.
fn random_code(edit rng: random.Rng, kind: Kind, width: Width, item_count: Int) -> List<u8> {
  ops = Op.all.filter(op => op.operand is not :foreign and (kind is :function or op.is_cell))
  var code = List<u8>(), starts = List<Size>(), jumps = List<Size>()
  for _ in 0..rng.below(12) {
    op: Op = if rng.chance(0.5) { ops[rng.below(3) % ops.size] } else { ops[rng.below(ops.size)] }
    starts.push(code.size)
    code.push(u8(Int(op)))
    match op.operand {
      :number => if rng.chance(0.3) {
        code.extend([0x83, 0x80, 0])
      } else {
        leb128.put_signed(edit code, rng.below(5) << (7 * rng.below(3)))
      }
      :offset => {
        jumps.push(code.size)
        code.put_le32(0)
      }
      :later => code.extend(u32(rng.below(3)).le_bytes()[..width])
      :local => code.extend(u32(rng.below(item_count)).le_bytes()[..width])
      :nothing | :foreign => {}
    }

    if kind is :function and op is :push and rng.chance(0.5) { code.push(u8(Int(Op.print))) }
  }

  starts.push(code.size)
  for at in jumps {
    bytecode.store_fixed(edit code[at..at + 4], u32(starts[rng.below(starts.size)]))
  }

  code
}

// The first three items are the entry points, and a text's bytes are instructions too.
fn random_module(seed: Int, width: Width, item_count: Size) -> List<u8> {
  var rng = random.new(seed), file = List<u8>()
  binary.put_module_header(edit file, width, u32(item_count))
  for id in 0..item_count {
    kind: Kind = if id < 3 or rng.chance(0.5) { :function } else { Kind.all[rng.below(4)] }
    body = random_code(
      edit rng,
      kind,
      width,
      if rng.chance(0.1) { item_count } else { min(id + 4, item_count) },
    )
    if rng.chance(0.2) {
      file.extend([u8(Int(kind)), u8(body.size) | 0x80, 0])  // The size is padded.
      file.extend(body)
    } else {
      binary.put_record(edit file, kind, body)
    }
  }

  for id in 0..item_count { cursor.put_length_prefixed(edit file, "n{id}") }
  file
}

test "at every width, any module's chunks load, and do what it does" (seed: Int, allowance: u8) {
  // With 256 items, the last id only just fits in one byte.
  for (width, item_count) in [(1, 12), (1, 256), (2, 12), (3, 12), (4, 12)] {
    app = Inputs.of_file(random_module(seed, width, item_count), "a: n0\nb: n1\nc: n2 n1")
    (program, wanted) = (app.program(), app.screens)
    output = split(program, wanted, 60, allowance)
    for chunk, bytes in output.linked.files {
      expect binary.decode_chunk(bytes).items.size == output.chunks[chunk].size
    }

    var whole = machine.whole(program), expected = List<Text>()
    visits: List<Size> = [2, 0, 1]
    for screen in visits {
      for entry in wanted[screen].entries {
        expected.append(transcript(edit whole, entry, max_steps, fetch_nothing))
      }
    }

    expect output.visit(visits) == expected
  }
}

test "a target adds no request, and changes nothing that's printed, or any file if it's already met" (
  seed: Int,
  min_bytes: u8,
  allowance: u8,
) {
  app = Inputs.of_sketch(samples.sketch(seed))
  (program, wanted) = (app.program(), app.screens)

  // A larger minimum would leave little for the target to merge.
  min_chunk = min_bytes / 8
  plain = split(program, wanted, min_chunk, allowance)
  most = plain.list.screens.map(screen => screen.chunks.size - 1).max() else panic("there's one")
  met = split(program, wanted, min_chunk, allowance, max(most, 1))
  expect met.list == plain.list and met.linked.files == plain.linked.files

  var rng = random.new(seed)
  target = 1 + rng.below(max(most - 1, 1))
  visits = List.filled_by(4, _ => Size(rng.below(wanted.size)))
  for room in [Size(allowance), app.file.size] {
    output = split(program, wanted, min_chunk, room, target)
    before = split(program, wanted, min_chunk, room)
    expect output.visit(visits) == before.visit(visits)
    for at, screen in output.list.screens {
      expect screen.chunks.size <= before.list.screens[at].chunks.size
      if room == app.file.size { expect screen.chunks.size - 1 <= target }
    }
  }
}
