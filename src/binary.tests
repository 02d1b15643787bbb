// A function `f` that calls itself and refers to `v`, a variable `v` that refers to `t`, and a
// text.
const sample: List<u8> = concat([
  "BCM1",
  [1, 3, 0, 0, 0],
  [0, 4, 3, 0, 1, 1],
  [2, 4, 0, 5, 1, 2],
  [3, 2, 3, 9],
  [1, 'f', 1, 'v', 1, 't'],
])

fn module_of(kind: Kind, body: [u8]) -> List<u8> {
  var file = List<u8>()
  put_module_header(edit file, 1, 1)
  put_record(edit file, kind, body)
  file + [1, 'f']
}

fn changed(at: Size, byte: u8) -> List<u8> {
  var file = copy sample
  file[at] = byte
  file
}

test "a module, worked by hand" {
  program = decode_module(sample)
  expect program.names == ["f", "v", "t"]
  expect program.items.map(item => item.kind) == [:function, :variable, :text]
  expect program.items[1].record == [2, 4, 0, 5, 1, 2] and program.items[1].body == [0, 5, 1, 2]

  // The text's bytes look like a call, but aren't one.
  expect program.links.starts == [0, 2, 3, 3]
  expect program.links.all.map(link => (link.site, link.target)) == [(0, 0), (2, 1), (2, 2)]
}

test "a module that's cut short anywhere is refused" {
  for size in 4..sample.size {
    expect decode_module(sample[..size]) fails Damaged { fault: :truncated, .. }
  }
}

test "damage is refused, and the failure says where it is" {
  expect decode_module(changed(2, 'C')) fails Damaged { fault: :wrong_magic, offset: 0 }
  expect decode_module(changed(4, 5)) fails Damaged { fault: :bad_width, offset: 4 }
  expect decode_module(changed(6, 1)) fails Damaged { fault: :bad_width, offset: 4 }
  expect decode_module(changed(9, 4)) fails Damaged { fault: :bad_kind, offset: 9 }
  expect decode_module(changed(13, 99)) fails Damaged { fault: :bad_instruction, offset: 13 }
  expect decode_module(changed(14, 3)) fails Damaged { fault: :bad_link, offset: 13 }
  expect decode_module(changed(11, 4)) fails Damaged { fault: :import_in_module, offset: 11 }
  expect decode_module(changed(19, 3)) fails Damaged { fault: :not_a_cell, offset: 19 }
  expect decode_module(changed(26, ' ')) fails Damaged { fault: :bad_name, offset: 25 }
  expect decode_module(sample + [0]) fails Damaged { fault: :trailing_bytes, offset: 31 }
}

test "a huge item count doesn't reserve memory" {
  file = concat(["BCM1", [4, 255, 255, 255, 255]])
  expect decode_module(file) fails Damaged { fault: :truncated, offset: 9 }
}

test "a jump lands on an instruction or at the end, and never inside an operand" {
  for destination in 0..10 {
    // This is `jump`, `push 3`, `push 0`. Entered at 6, it would be a call.
    file = module_of(:function, [7, u8(destination), 0, 0, 0, 0, 3, 0, 0])
    if destination is 0 | 5 | 7 | 9 {
      expect decode_module(file).links.all.is_empty()
    } else {
      expect decode_module(file) fails Damaged { fault: :bad_jump, offset: 11 }
    }
  }
}

test "a chunk may have imports, but its local links stay inside it" {
  header = chunk_header(1, 1, 7)
  file = header + [0, 4, 4, 200, 3, 0]
  chunk = decode_chunk(file)
  expect chunk.first_id == 7 and chunk.items.map(item => item.body.size) == [4]
  expect decode_chunk(header + [0, 2, 3, 1]) fails Damaged { fault: :bad_link, offset: 15 }
  expect decode_chunk(file + [0]) fails Damaged { fault: :trailing_bytes, offset: 19 }
  expect decode_chunk(sample) fails Damaged { fault: :wrong_magic, offset: 0 }
}

test "a later link stays inside a module, but may leave a chunk" {
  expect decode_module(module_of(:function, [20, 0, 3, 0, 21, 0])).links.all
      .map(link => link.is_later)
    == [true, false, true]
  expect decode_module(module_of(:constant, [20, 0])) fails Damaged {
    fault: :not_a_cell,
    offset: 11,
  }

  opcode = u8(each(20, 21))
  expect decode_module(module_of(:function, [opcode, 1])) fails Damaged {
    fault: :bad_link,
    offset: 11,
  }

  expect decode_chunk(chunk_header(1, 1, 7) + [0, 2, opcode, 255]).items.size == 1
}
