test "instructions, worked by hand" {
  expect read([0, 0x7f], 0, 1) == Instruction { op: :push, argument: -1, end: 2 }
  expect read([9, 3, 0x34, 0x12], 1, 2) == Instruction { op: :call, argument: 0x1234, end: 4 }
  expect read([7, 1, 0, 0, 1], 0, 1) == Instruction { op: :jump, argument: 0x100_0001, end: 5 }
  expect read([19], 0, 1) == Instruction { op: :print, argument: 0, end: 1 }
  expect read([20, 8], 0, 1) == Instruction { op: :call_later, argument: 8, end: 2 }
  expect read([21, 1, 2, 3], 0, 3) == Instruction { op: :ref_later, argument: 0x3_0201, end: 4 }
}

test "an unknown opcode or a short operand isn't an instruction" {
  expect read([], 0, 1) is none
  expect read([20], 0, 1) is none
  expect read([22, 0, 0, 0, 0], 0, 1) is none
  expect read([0, 0x80], 0, 1) is none
  expect read([3, 0, 0], 0, 3) is none
  expect read([7, 0, 0, 0], 0, 1) is none
}

test "a link reads back at every width that can hold it" (target: u32) {
  for width in 1..=4 {
    if target >= capacity(width) { continue }
    var code = List.filled(1 + width, u8(Int(Op.call)))
    store_fixed(edit code[1..], target)
    expect read(code, 0, width) == Instruction { op: :call, argument: target, end: 1 + width }
  }
}

test "links widen just when the last item needs it" {
  expect width_for(0) == 1 and width_for(256) == 1
  expect width_for(257) == 2 and width_for(65_536) == 2
  expect width_for(65_537) == 3 and width_for(16_777_216) == 3
  expect width_for(16_777_217) == 4
}
