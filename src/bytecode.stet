// The instructions of a small stack machine, and how each is written as bytes.
//
// A program is a list of items, and an instruction names another item by a link. Every link in a
// program has the same width, so the splitter can rewrite one in place. No jump moves, and an item
// has the same size in whichever chunk it lands.
must not panic

import leb128
import ./plain

// The bytes in a link.
pub type Width = Int where 1 <= it <= 4

// An item's position in a module, in a chunk, or among all the chunks of a program.
pub type ItemId = u32

// A kind's position here is its byte in a file.
pub type Kind =
  | function  // instructions
  | constant  // cells, each written as the instruction that pushes its value
  | variable  // cells, as in a constant. This is the only writable kind
  | text      // bytes to print

pub type Operand =
  | nothing
  | number   // signed LEB128
  | offset   // four bytes, counted from the start of the function
  | local    // a link to an item of the same file, by its position there
  | foreign  // a link to an item of another chunk, by its position among all the chunks
  | later    // a link to an entry point, by its position in the module or among all the chunks

// An operation's position in this table is its opcode. README.md says what each does.
pub table Op   | operand: Operand | is_cell: Bool {
  push         | :number          | true
  ref          | :local           | true
  ref_import   | :foreign         | true
  call         | :local           | false
  call_import  | :foreign         | false
  call_ref     | :nothing         | false
  exit         | :nothing         | false
  jump         | :offset          | false
  jump_if_zero | :offset          | false
  dup          | :nothing         | false
  drop         | :nothing         | false
  swap         | :nothing         | false
  add          | :nothing         | false
  subtract     | :nothing         | false
  multiply     | :nothing         | false
  less         | :nothing         | false
  equal        | :nothing         | false
  load         | :nothing         | false
  store        | :nothing         | false
  print        | :nothing         | false
  call_later   | :later           | false
  ref_later    | :later           | true
}

pub const offset_size = 4

// `argument` is 0 if the operation has no operand. `end` is where the next instruction starts.
pub data Instruction { op: Op, argument: Int, end: Size }

// Returns the narrowest width whose links can name each of this many items.
pub fn width_for(item_count: u32) -> Width {
  claim item_count <= capacity(result)
  claim result == 1 or item_count > capacity(result - 1)

  match item_count {
    0..=0x100 => 1
    0x101..=0x1_0000 => 2
    0x1_0001..=0x100_0000 => 3
    else => 4
  }
}

// Returns how many items the links of this width can tell apart.
pub table capacity(width: Width) -> Int {
  1 => 1 << 8
  2 => 1 << 16
  3 => 1 << 24
  4 => 1 << 32
}

// Reads the instruction at `at`. Returns none if its opcode is unknown or its operand is cut short.
pub inline fn read(code: [u8], at: Size, width: Width) -> Instruction? {
  claim if result is some(instruction) { at < instruction.end <= code.size }
  claim (result is not none) == plain.is_whole(code, at, width)
  claim if result is some(instruction) {
    instruction.op == plain.op_at(code, at)
      and instruction.argument == plain.argument_at(code, at, width)
      and instruction.end == at + plain.size_at(code, at, width)
  }

  op = try Op.all.get(try code.get(at))
  var end: Int = at + 1
  argument = match op.operand {
    :nothing => 0
    :number => try leb128.read_signed(code, edit end)
    :offset => try read_fixed(code, edit end, offset_size)
    :local | :foreign | :later => try read_fixed(code, edit end, width)
  }

  Instruction { op, argument, end }
}

// Lists the instructions of a body that the decoder has accepted, each with where it starts.
pub fn instructions(code: [u8], width: Width) -> List<(Size, Instruction)> {
  var found = List<(Size, Instruction)>(), at: Size = 0
  while read(code, at, width) is some(next) {
    found.push((at, next))
    at = next.end
  }

  found
}

inline fn read_fixed(code: [u8], edit at: Int, width: Width) -> Int? {
  claim (result is not none) == (0 <= old at <= code.size - width)
  claim if result is some(value) {
    value == plain.fixed_at(code, old at, width) and at == old at + width
  }

  if not 0 <= at <= code.size - width { return none }
  var value = u32(0)
  for i in 0..width { value |= u32(code[at + i]) <<% (8 * i) }
  at += width
  Int(value)
}

// Fills a link or an offset with a number, lowest byte first.
pub inline fn store_fixed(edit field: [u8], value: u32) {
  require 1 <= field.size <= 4
  claim if value < capacity(field.size) { plain.fixed_at(field, 0, field.size) == value }

  bytes = value.le_bytes()
  for i in 0..field.size { field[i] = bytes[i] }
}
