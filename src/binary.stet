// The files that hold bytecode. Fixed-size numbers are little-endian, and sizes are LEB128.
//
//   module   "BCM1", link width (1 byte), item count (4), the records, then a name for each item
//   chunk    "BCC1", link width (1 byte), item count (4), its first item's id (4), the records
//   record   kind (1 byte), size, body
//   name     size, then letters, digits, `_` and `.`
must not panic

import cursor
import ./bytecode { ItemId, Kind, Width }
import ./graph { Link, Links }

const module_magic = "BCM1"
const chunk_magic = "BCC1"
pub const chunk_header_size = 13
pub const name_chars = ascii_set_where(c => c is 'a'..='z' | 'A'..='Z' | '0'..='9' | '_' | '.')

// `record` is all of the item's bytes in its file, and ends with `body`.
pub data Item { kind: Kind, record: [u8], body: [u8] } where body.size < record.size

pub data Module { width: Width, items: List<Item>, names: List<Str>, links: Links }
  where links.starts.size == items.size + 1

pub spec fn Module.sizes(self) -> [Int] { @items.map(item => Int(item.record.size)) }

// Other chunks import item n of this one as `first_id + n`.
pub data Chunk { width: Width, first_id: ItemId, items: List<Item> }

pub table Fault    | message: Str {
  wrong_magic      | "this isn't the right kind of file"
  truncated        | "the file ends too soon"
  too_large        | "a size is too large"
  bad_width        | "the link width is impossible"
  bad_kind         | "an item has an unknown kind"
  bad_instruction  | "an instruction is unknown or cut short"
  not_a_cell       | "data holds something other than a number or a reference"
  bad_link         | "a link names an item that doesn't exist"
  bad_jump         | "a jump doesn't land on an instruction"
  import_in_module | "a module can't have imports"
  bad_name         | "a name is empty or has a character that isn't allowed"
  trailing_bytes   | "there's more data after the end"
}

pub data Damaged { fault: Fault, offset: Int }

Damaged is Shown {
  fn text(self) -> Text { "byte {@offset}: {@fault.message}" }
}

pub fn is_name(name: [u8]) -> Bool { name.size > 0 and name.skip(0, name_chars) == name.size }

pub fn put_module_header(edit out: List<u8>, width: Width, item_count: u32) {
  out.extend(module_magic)
  out.push(u8(width))
  out.put_le32(item_count)
}

pub fn chunk_header(width: Width, item_count: u32, first_id: ItemId) -> List<u8> {
  claim result.size == chunk_header_size

  var header = copy chunk_magic.bytes
  header.push(u8(width))
  header.put_le32(item_count)
  header.put_le32(first_id)
  header
}

pub fn put_record(edit out: List<u8>, kind: Kind, body: [u8]) {
  out.push(u8(Int(kind)))
  cursor.put_length_prefixed(edit out, body)
}

pub fn decode_module(file: [u8]) -> Module fails Damaged {
  var input = cursor.new(file)
  {
    (width, item_count) = read_header(edit input, module_magic)
    var checker = Checker { width, item_count, allows_imports: false }
    items = read_items(edit input, edit checker)
    var names = List<Str>()
    for _ in 0..item_count { names.push(read_name(edit input)) }
    if not input.is_at_end() {
      fail Damaged { fault: :trailing_bytes, offset: input.position() }
    }

    Module { width, items, names, links: take checker.links }
  } catch cursor.Error(e) {
    fail damage_of(e)
  }
}

pub fn decode_chunk(file: [u8]) -> Chunk fails Damaged {
  var input = cursor.new(file)
  {
    (width, item_count) = read_header(edit input, chunk_magic)
    first_id = input.le32()
    var checker = Checker { width, item_count, allows_imports: true }
    items = read_items(edit input, edit checker)
    expect_end(input)
    Chunk { width, first_id, items }
  } catch cursor.Error(e) {
    fail damage_of(e)
  }
}

fn expect_end(input: cursor.Cursor) {
  if not input.is_at_end() {
    fail Damaged { fault: :trailing_bytes, offset: input.position() }
  }
}

fn damage_of(e: cursor.Error) -> Damaged {
  Damaged { fault: if e.kind is :truncated { :truncated } else { :too_large }, offset: e.offset }
}

fn read_header(edit input: cursor.Cursor, magic: Str) -> (Width, u32) {
  if not input.rest.starts_with(magic) { fail Damaged { fault: :wrong_magic, offset: 0 } }
  _ = input.bytes(magic.size)
  width = Width.of(input.u8()) else fail Damaged { fault: :bad_width, offset: magic.size }
  item_count = input.le32()

  // The splitter renumbers the items, and any of them may get the highest number.
  if item_count > bytecode.capacity(width) {
    fail Damaged { fault: :bad_width, offset: magic.size }
  }

  (width, item_count)
}

fn read_items(edit input: cursor.Cursor, edit checker: Checker) -> List<Item> {
  claim if succeeds {
    checker.links.starts.size == old checker.links.starts.size + result.size
  }

  var items = List<Item>()
  for _ in 0..checker.item_count {
    offset = input.position()
    rest = input.rest
    kind = Kind.all.get(input.u8()) else fail Damaged { fault: :bad_kind, offset }
    body = input.length_prefixed()
    if body.size > u32.max_value() { fail Damaged { fault: :too_large, offset } }
    checker.check(kind, body) catch e {
      fail Damaged { fault: e.fault, offset: input.position() - body.size + e.site }
    }

    items.push(Item { kind, record: rest[..rest.size - input.rest.size], body })
  }

  items
}

fn read_name(edit input: cursor.Cursor) -> Str {
  offset = input.position()
  name = input.length_prefixed()
  if not is_name(name) { fail Damaged { fault: :bad_name, offset } }
  name.utf8() else fail Damaged { fault: :bad_name, offset }
}

// Checks each item's body, and collects the local links.
type Checker {
  width: Width,
  item_count: u32,
  allows_imports: Bool,
  links: Links = Links { starts: [0], all: [] },
  sites: List<u32> = [],         // where each instruction of the current body starts
  jumps: List<(u32, Int)> = [],  // the site and the destination of each of its jumps
}

data BadBody { fault: Fault, site: u32 }

fn Checker.check(edit self, kind: Kind, body: [u8]) fails BadBody {
  require body.size <= u32.max_value()

  if kind is not :text { @check_instructions(kind, body) }
  @links.starts.push(@links.all.size)
}

fn Checker.check_instructions(edit self, kind: Kind, body: [u8]) fails BadBody {
  require body.size <= u32.max_value()

  @sites.clear()
  @jumps.clear()
  var at: Size = 0
  while at < body.size {
    site = u32(at)
    next = bytecode.read(body, at, @width) else fail BadBody { fault: :bad_instruction, site }
    if kind is not :function and not next.op.is_cell { fail BadBody { fault: :not_a_cell, site } }
    match next.op.operand {
      :local => {
        if not 0 <= next.argument < @item_count { fail BadBody { fault: :bad_link, site } }
        @links.all.push(Link { site, target: u32(next.argument) })
      }
      :foreign => if not @allows_imports { fail BadBody { fault: :import_in_module, site } }
      :offset => @jumps.push((site, next.argument))
      :nothing | :number => {}
    }

    @sites.push(site)
    at = next.end
  }

  // A jump into the middle of an operand could run a call that the splitter never saw.
  @sites.push(u32(body.size))
  for (site, destination) in @jumps {
    landing = @sites.get(@sites.partition_point(start => start < destination))
    if landing is not some(start) or start != destination {
      fail BadBody { fault: :bad_jump, site }
    }
  }
}
