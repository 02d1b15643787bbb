// The files that hold bytecode. Fixed-size numbers are little-endian, and sizes are LEB128.
//
//   module   "BCM1", link width (1 byte), item count (4), the records, then a name for each item
//   chunk    "BCC1", link width (1 byte), item count (4), its first item's id (4), the records
//   record   kind (1 byte), size, body
//   name     size, then letters, digits, `_` and `.`
must not panic

import cursor
import ./bytecode { ItemId, Kind, Width }
import ./graph { Link, Links }
import ./plain { argument_at, is_link, is_start, op_at }
import ./records

const module_magic = "BCM1"
const chunk_magic = "BCC1"
const module_header_size = 9
pub const chunk_header_size = 13
pub const name_chars = ascii_set_where(c => c is 'a'..='z' | 'A'..='Z' | '0'..='9' | '_' | '.')

// `record` is all of the item's bytes in its file, and ends with `body`.
pub data Item { kind: Kind, record: [u8], body: [u8] } where body.size < record.size

pub type Module {
  pub readonly width: Width,
  pub readonly items: List<Item>,
  pub readonly names: List<Str>,
  pub readonly links: Links,
} where links.starts.size == items.size + 1
  claim every item in @items { item.is_as_recorded() }

  // The table of links has every call and reference in the bytes, and nothing else.
  claim is_table_of(@items, @width, @links)
  claim is_complete(@items, @width, @links)

  // Those are the only ways in which the code can name an item.
  claim every item in @items { is_sound(item.code(), @width, @items.size, is_chunk: false) }
  claim @items.size <= bytecode.capacity(@width)

// Whether the item's kind and body are those in its record.
pub spec fn Item.is_as_recorded(self) -> Bool {
  opaque

  records.is_record(@record) and @record[0] == Int(@kind) and @body == records.body_of(@record)
}

pub spec fn records_of(items: [Item]) -> List<List<u8>> { items.map(item => item.record) }

// Whether the file starts with the header of such a chunk.
pub spec fn has_header(file: [u8], width: Int, item_count: Int, first_id: Int) -> Bool {
  file.size >= chunk_header_size
    and file[..4] == chunk_magic.bytes
    and file[4] == width
    and plain.fixed_at(file, 5, 4) == item_count
    and plain.fixed_at(file, 9, 4) == first_id
}

// An item's instructions. A text has none, whatever its bytes look like.
pub spec fn Item.code(self) -> [u8] {
  if @kind is :text { [] } else { @body }
}

// Whether the table says that one item names another just when its code does.
pub spec fn is_complete(items: [Item], width: Width, links: Links) -> Bool {
  opaque

  every from, item in items {
    every to: Int {
      links.names(from, to) == plain.mentions(item.code(), width, to, is_later: false)
        and links.names_later(from, to) == plain.mentions(item.code(), width, to, is_later: true)
    }
  }
}

// Whether each item's row of the table has its links, each with the right site and target.
pub spec fn is_table_of(items: [Item], width: Width, links: Links) -> Bool {
  opaque

  links.starts.size == items.size + 1 and every id, item in items {
    links.starts[id] <= links.starts[id + 1] <= links.all.size
      and are_links_of(
        item.code(),
        width,
        links.all[links.starts[id]..links.starts[id + 1]],
        item.code().size,
      )
  }
}

// Whether these are the links that start before `end`, in order.
pub spec fn are_links_of(code: [u8], width: Width, links: [Link], end: Int) -> Bool {
  opaque

  (every link in links {
    link.site < end
      and is_link(code, link.site, width)
      and argument_at(code, link.site, width) == link.target
      and plain.is_later_at(code, link.site) == link.is_later
  })
    and (every late in 0..links.size {
      every early in 0..late { links[early].site < links[late].site }
    })
    and every at in 0..end {
      if is_link(code, at, width) {
        any link in links { link.site == at }
      }
    }
}

// Whether every instruction is whole, every link is to an item that exists, and every jump lands on
// an instruction or at the end.
pub spec fn is_sound(code: [u8], width: Width, item_count: Int, is_chunk: Bool) -> Bool {
  opaque

  every at in 0..code.size {
    if is_start(code, at, width) {
      is_allowed(code, at, width, item_count, is_chunk)
        and if op_at(code, at) is some(:jump | :jump_if_zero) {
          destination = argument_at(code, at, width)
          destination == code.size or is_start(code, destination, width)
        }
    }
  }
}

// Only a chunk may name an item outside itself, by an import or a later link.
pub spec fn is_allowed(code: [u8], at: Int, width: Width, item_count: Int, is_chunk: Bool) -> Bool {
  plain.is_whole(code, at, width) and match op_at(code, at) {
    some(:call | :ref) => argument_at(code, at, width) < item_count
    some(:call_import | :ref_import) => is_chunk
    some(:call_later | :ref_later) => is_chunk or argument_at(code, at, width) < item_count
    else => true
  }
}

pub spec fn Module.sizes(self) -> [Int] { @items.map(item => Int(item.record.size)) }

// Other chunks import item n of this one as `first_id + n`.
pub data Chunk { width: Width, first_id: ItemId, items: List<Item> }

pub table Fault    | message: Str {
  wrong_magic      | "this isn't the right kind of file"
  truncated        | "the file ends too soon"
  too_large        | "a size is too large"
  bad_width        | "the link width is impossible"
  bad_kind         | "an item has an unknown kind"
  bad_instruction  | "an instruction is unknown or cut short"
  not_a_cell       | "data holds something other than a number or a reference"
  bad_link         | "a link names an item that doesn't exist"
  bad_jump         | "a jump doesn't land on an instruction"
  import_in_module | "a module can't have imports"
  bad_name         | "a name is empty or has a character that isn't allowed"
  trailing_bytes   | "there's more data after the end"
}

pub data Damaged { fault: Fault, offset: Int }

Damaged is Shown {
  fn text(self) -> Text { "byte {@offset}: {@fault.message}" }
}

pub fn is_name(name: [u8]) -> Bool { name.size > 0 and name.skip(0, name_chars) == name.size }

pub fn put_module_header(edit out: List<u8>, width: Width, item_count: u32) {
  out.extend(module_magic)
  out.push(u8(width))
  out.put_le32(item_count)
}

pub fn chunk_header(width: Width, item_count: u32, first_id: ItemId) -> List<u8> {
  claim result.size == chunk_header_size and has_header(result, width, item_count, first_id)

  var header = copy chunk_magic.bytes
  header.push(u8(width))
  header.put_le32(item_count)
  header.put_le32(first_id)
  header
}

pub fn put_record(edit out: List<u8>, kind: Kind, body: [u8]) {
  out.push(u8(Int(kind)))
  cursor.put_length_prefixed(edit out, body)
}

pub fn decode_module(file: [u8]) -> Module fails Damaged {
  // The items are the file's records: all of them, in order.
  claim if succeeds {
    file.size >= module_header_size
      and result.width == file[4]
      and result.items.size == plain.fixed_at(file, 5, 4)
      and records.joined(records_of(result.items)).is_prefix_of(file[module_header_size..])
  }

  var input = cursor.new(file)
  {
    (width, item_count) = read_header(edit input, module_magic)
    var checker = Checker { width, item_count, is_chunk: false }
    items = read_items(edit input, edit checker)
    var names = List<Str>()
    for _ in 0..item_count { names.push(read_name(edit input)) }
    expect_end(input)
    Module { width, items, names, links: take checker.links }
  } catch cursor.Error(e) {
    fail damage_of(e)
  }
}

pub fn decode_chunk(file: [u8]) -> Chunk fails Damaged {
  // The items are the file's records: all of them, in order.
  claim if succeeds {
    has_header(file, result.width, result.items.size, result.first_id)
      and records_of(result.items) == records.all_in(file[chunk_header_size..])
      and every item in result.items { item.is_as_recorded() }
  }

  var input = cursor.new(file)
  {
    (width, item_count) = read_header(edit input, chunk_magic)
    first_id = input.le32()
    var checker = Checker { width, item_count, is_chunk: true }
    items = read_items(edit input, edit checker)
    expect_end(input)
    proof records.read_back(records_of(items))
    Chunk { width, first_id, items }
  } catch cursor.Error(e) {
    fail damage_of(e)
  }
}

fn expect_end(input: cursor.Cursor) {
  if not input.is_at_end() {
    fail Damaged { fault: :trailing_bytes, offset: input.position() }
  }
}

fn damage_of(e: cursor.Error) -> Damaged {
  Damaged { fault: if e.kind is :truncated { :truncated } else { :too_large }, offset: e.offset }
}

fn read_header(edit input: cursor.Cursor, magic: Str) -> (Width, u32) {
  require magic.size == 4
  claim if succeeds {
    start = old input.rest
    start.size >= 9
      and start[..4] == magic.bytes
      and result.0 == start[4]
      and result.1 == plain.fixed_at(start, 5, 4)
      and result.1 <= bytecode.capacity(result.0)
      and input.rest == start[9..]
  }

  if not input.rest.starts_with(magic) { fail Damaged { fault: :wrong_magic, offset: 0 } }
  _ = input.bytes(magic.size)
  width = Width.of(input.u8()) else fail Damaged { fault: :bad_width, offset: magic.size }
  item_count = input.le32()

  // The splitter renumbers the items, and any of them may get the highest number.
  if item_count > bytecode.capacity(width) {
    fail Damaged { fault: :bad_width, offset: magic.size }
  }

  (width, item_count)
}

fn read_items(edit input: cursor.Cursor, edit checker: Checker) -> List<Item> {
  proved require checker.links.starts == [0] and checker.links.all.is_empty()
  claim if succeeds {
    checker.links.starts.size == old checker.links.starts.size + result.size
  }

  claim if succeeds {
    result.size == checker.item_count and checker.has_checked(result)
  }

  claim if succeeds {
    old input.rest == records.joined(records_of(result)) + input.rest
      and every item in result { item.is_as_recorded() }
  }

  var items = List<Item>()
  for id in 0..checker.item_count {
    invariant items.size == id and checker.has_checked(items)
    invariant old input.rest == records.joined(records_of(items)) + input.rest

    offset = input.position()
    rest = input.rest
    kind = Kind.all.get(input.u8()) else fail Damaged { fault: :bad_kind, offset }
    body = input.length_prefixed()
    if body.size > u32.max_value() { fail Damaged { fault: :too_large, offset } }
    checker.check(kind, body) catch e {
      fail Damaged { fault: e.fault, offset: input.position() - body.size + e.site }
    }

    item = Item { kind, record: rest[..rest.size - input.rest.size], body }
    prove item.is_as_recorded() by { records.same_head(rest, item.record) }
    items.push(item)
  }

  items
}

fn read_name(edit input: cursor.Cursor) -> Str {
  offset = input.position()
  name = input.length_prefixed()
  if not is_name(name) { fail Damaged { fault: :bad_name, offset } }
  name.utf8() else fail Damaged { fault: :bad_name, offset }
}

// Checks each item's body, and collects the links other than imports.
type Checker {
  width: Width,
  item_count: u32,
  is_chunk: Bool,
  links: Links = Links { starts: [0], all: [] },
  sites: List<u32> = [],         // where each instruction of the current body starts
  jumps: List<(u32, Int)> = [],  // the site and the destination of each of its jumps
}

data BadBody { fault: Fault, site: u32 }

spec fn Checker.has_checked(self, items: [Item]) -> Bool {
  is_table_of(items, @width, @links)
    and @links.starts.last() == @links.all.size
    and every item in items { is_sound(item.code(), @width, @item_count, @is_chunk) }
}

// Whether `after` is `before` and then the links of this code.
spec fn adds_links(before: [Link], after: [Link], code: [u8], width: Width, end: Int) -> Bool {
  before.size <= after.size
    and after[..before.size] == before
    and are_links_of(code, width, after[before.size..], end)
}

fn Checker.check(edit self, kind: Kind, body: [u8]) fails BadBody {
  require body.size <= u32.max_value()
  claim if succeeds {
    code = if kind is :text { body[..0] } else { body }
    @links.starts == old @links.starts + [@links.all.size]
      and adds_links(old @links.all, @links.all, code, @width, code.size)
      and is_sound(code, @width, @item_count, @is_chunk)
  }

  if kind is not :text { @check_instructions(kind, body) }
  @links.starts.push(@links.all.size)
}

fn Checker.check_instructions(edit self, kind: Kind, body: [u8]) fails BadBody {
  require body.size <= u32.max_value()
  claim if succeeds {
    adds_links(old @links.all, @links.all, body, @width, body.size)
  }

  claim if succeeds { is_sound(body, @width, @item_count, @is_chunk) }

  @sites.clear()
  @jumps.clear()
  var at: Size = 0
  while at < body.size {
    // The scan is at the start of an instruction, and has collected every link before it.
    invariant at <= body.size
      and plain.start_of(body, at, @width) == at
      and adds_links(old @links.all, @links.all, body, @width, at)
    invariant every site in @sites { is_start(body, site, @width) }
    invariant every site in 0..at {
      if is_start(body, site, @width) {
        is_allowed(body, site, @width, @item_count, @is_chunk)
          and if op_at(body, site) is some(:jump | :jump_if_zero) {
            any jump in @jumps { jump.1 == argument_at(body, site, @width) }
          }
      }
    }

    proof plain.spans(body, at, @width)
    site = u32(at)
    next = bytecode.read(body, at, @width) else fail BadBody { fault: :bad_instruction, site }
    if kind is not :function and not next.op.is_cell { fail BadBody { fault: :not_a_cell, site } }
    match next.op.operand {
      :local | :later => {
        // In a chunk, a later link may name an item of any other, as an import does.
        is_later = next.op.operand is :later
        id_count = if is_later and @is_chunk { bytecode.capacity(@width) } else { Int(@item_count) }

        if not 0 <= next.argument < id_count { fail BadBody { fault: :bad_link, site } }
        @links.all.push(Link { site, target: u32(next.argument), is_later })
      }
      :foreign => if not @is_chunk { fail BadBody { fault: :import_in_module, site } }
      :offset => @jumps.push((site, next.argument))
      :nothing | :number => {}
    }

    @sites.push(site)
    at = next.end
  }

  // A jump into the middle of an operand could run a call that the splitter never saw.
  @sites.push(u32(body.size))
  for (site, destination) in @jumps {
    landing = @sites.get(@sites.partition_point(start => start < destination))
    if landing is not some(start) or start != destination {
      fail BadBody { fault: :bad_jump, site }
    }
  }
}
