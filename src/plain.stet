// What the bytes of a body say, stated plainly for the claims. None of this is built, and it's kept
// apart from the code that reads them, so that one slip can't change both.
import leb128
import ./bytecode { Op, Width }
import ./records

pub spec fn op_at(code: [u8], at: Int) -> Op? {
  if 0 <= at < code.size { Op.all.get(code[at]) } else { none }
}

// The number in `size` bytes, lowest first.
pub spec fn fixed_at(bytes: [u8], at: Int, size: Width) -> Int {
  if not 0 <= at <= bytes.size - size { return 0 }
  bytes[at]
    + (if size > 1 { bytes[at + 1] * 0x100 } else { 0 })
    + (if size > 2 { bytes[at + 2] * 0x1_0000 } else { 0 })
    + (if size > 3 { bytes[at + 3] * 0x100_0000 } else { 0 })
}

// The size of the instruction at `at`, with its operand.
pub spec fn size_at(code: [u8], at: Int, width: Width) -> Int {
  claim result >= 1

  op = op_at(code, at) else return 1
  1 + match op.operand {
    :nothing => 0
    :number => leb128.signed_end(code[at + 1..], 0)
    :offset => 4
    :local | :foreign | :later => width
  }
}

pub spec fn argument_at(code: [u8], at: Int, width: Width) -> Int {
  op = op_at(code, at) else return 0
  match op.operand {
    :nothing => 0
    :number => leb128.first_signed(code[at + 1..])
    :offset => fixed_at(code, at + 1, 4)
    :local | :foreign | :later => fixed_at(code, at + 1, width)
  }
}

// Whether the opcode at `at` is known, and all of its operand is there.
pub spec fn is_whole(code: [u8], at: Int, width: Width) -> Bool {
  op_at(code, at) is some(op)
    and at + size_at(code, at, width) <= code.size
    and (op.operand is :nothing or size_at(code, at, width) > 1)
}

// Where the instruction that has byte `at` starts, if the body is read from its beginning.
pub spec fn start_of(code: [u8], at: Int, width: Width) -> Int {
  opaque

  claim 0 <= result <= max(at, 0) and at < result + size_at(code, result, width)

  if at <= 0 { return 0 }
  start = start_of(code, at - 1, width)
  if start + size_at(code, start, width) == at { at } else { start }
}

pub spec fn is_start(code: [u8], at: Int, width: Width) -> Bool {
  0 <= at < code.size and start_of(code, at, width) == at
}

// Whether an instruction starts at `at`, and is a call or a reference, later or not.
pub spec fn is_link(code: [u8], at: Int, width: Width) -> Bool {
  is_start(code, at, width) and op_at(code, at) is some(:call | :ref | :call_later | :ref_later)
}

pub spec fn is_later_at(code: [u8], at: Int) -> Bool {
  op_at(code, at) is some(:call_later | :ref_later)
}

// Whether the body has a link to this item: a later one, or else a plain call or reference.
pub spec fn mentions(code: [u8], width: Width, item: Int, is_later: Bool) -> Bool {
  any at in 0..code.size {
    is_link(code, at, width)
      and argument_at(code, at, width) == item
      and is_later_at(code, at) == is_later
  }
}

// The next instruction starts where this one ends, and none starts in between.
pub proof fn spans(code: [u8], start: Int, width: Width) {
  require start >= 0, start_of(code, start, width) == start
  claim every at in start..start + size_at(code, start, width) {
    start_of(code, at, width) == start
  }

  claim start_of(code, start + size_at(code, start, width), width)
    == start + size_at(code, start, width)
}

// An instruction's meaning depends on its own bytes alone.
pub proof fn same_bytes(a: [u8], b: [u8], start: Int, width: Width) {
  require is_whole(a, start, width), b.size == a.size
  require every at in start..start + size_at(a, start, width) { a[at] == b[at] }
  claim op_at(b, start) == op_at(a, start) and size_at(b, start, width) == size_at(a, start, width)
  claim argument_at(b, start, width) == argument_at(a, start, width)

  if op_at(a, start) is some(op) and op.operand is :number {
    same_signed_end(a[start + 1..], b[start + 1..], 0)
    records.same_value(a[start + 1..], b[start + 1..], size_at(a, start, width) - 1)
  }
}

proof fn same_signed_end(a: [u8], b: [u8], from: Int) {
  require 0 < leb128.signed_end(a, from) <= b.size
  require every at in 0..leb128.signed_end(a, from) { a[at] == b[at] }
  decreases 10 - from
  claim leb128.signed_end(b, from) == leb128.signed_end(a, from)
    and from < leb128.signed_end(a, from)

  if a[from] >= 128 { same_signed_end(a, b, from + 1) }
}
