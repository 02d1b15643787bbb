// What the bytes of a body say, stated plainly for the claims. None of this is built, and it's kept
// apart from the code that reads them, so that one slip can't change both.
import leb128
import ./bytecode { Op, Width }

pub spec fn op_at(code: [u8], at: Int) -> Op? {
  if 0 <= at < code.size { Op.all.get(code[at]) } else { none }
}

// The number in `size` bytes, lowest first.
pub spec fn fixed_at(bytes: [u8], at: Int, size: Width) -> Int {
  if not 0 <= at <= bytes.size - size { return 0 }
  bytes[at]
    + (if size > 1 { bytes[at + 1] * 0x100 } else { 0 })
    + (if size > 2 { bytes[at + 2] * 0x1_0000 } else { 0 })
    + (if size > 3 { bytes[at + 3] * 0x100_0000 } else { 0 })
}

// The size of the instruction at `at`, with its operand.
pub spec fn size_at(code: [u8], at: Int, width: Width) -> Int {
  claim result >= 1

  op = op_at(code, at) else return 1
  1 + match op.operand {
    :nothing => 0
    :number => leb128.signed_end(code[at + 1..], 0)
    :offset => 4
    :local | :foreign => width
  }
}

pub spec fn argument_at(code: [u8], at: Int, width: Width) -> Int {
  op = op_at(code, at) else return 0
  match op.operand {
    :nothing => 0
    :number => leb128.first_signed(code[at + 1..])
    :offset => fixed_at(code, at + 1, 4)
    :local | :foreign => fixed_at(code, at + 1, width)
  }
}

// Whether the opcode at `at` is known, and all of its operand is there.
pub spec fn is_whole(code: [u8], at: Int, width: Width) -> Bool {
  op_at(code, at) is some(op)
    and at + size_at(code, at, width) <= code.size
    and (op.operand is :nothing or size_at(code, at, width) > 1)
}
