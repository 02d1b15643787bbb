// Writes each chunk's bytes, and turns every link that leaves a chunk into an import.
//
// The items are numbered again, so that each chunk provides one range of ids. An import is then
// just an id, of the same width as the link that it replaces, and a chunk needs no table of imports
// or exports. The loader binds an import when it's used, so a merged chunk can hold code whose
// imports the current screen never loads. A later link always holds its target's new id.
part proofs/linker

import ./binary { Item, Module }
import ./bytecode { ItemId, Op, Width }
import ./graph { Link }
import ./plain { argument_at, is_link, is_start, is_whole, op_at, size_at, start_of }
import ./records

// `new_id` has, for each item of the module, the id by which chunks import it.
pub data Linked { files: List<List<u8>>, new_id: List<ItemId> }

// Whether each of this many items has just one place in the chunks, which hold nothing else.
pub spec fn is_division(chunks: [List<ItemId>], item_count: Int) -> Bool {
  opaque

  chunks.sum(members => members.size) == item_count
    and (every item in 0..item_count {
      any members in chunks {
        any member in members { member == item }
      }
    })
    and every chunk, members in chunks {
      every slot, item in members {
        item < item_count and every other_chunk, others in chunks {
          every other_slot, other in others {
            other != item or (other_chunk == chunk and other_slot == slot)
          }
        }
      }
    }
}

// A chunk's ids follow those of the chunks before it.
pub spec fn first_id_of(chunks: [List<ItemId>], chunk: Int) -> Int {
  require 0 <= chunk <= chunks.size

  chunks[..chunk].sum(members => members.size)
}

// Whether each item's id is its chunk's first id plus its place there.
pub spec fn is_numbered(chunks: [List<ItemId>], new_id: [ItemId], count: Int) -> Bool {
  every chunk in 0..min(count, chunks.size) {
    every slot, item in chunks[chunk] {
      item < new_id.size and new_id[item] == first_id_of(chunks, chunk) + slot
    }
  }
}

pub fn link(program: Module, chunks: [List<ItemId>]) -> Linked {
  proved require is_division(chunks, program.items.size)

  // Every item gets an id of its own.
  claim result.new_id.size == program.items.size and is_numbered(chunks, result.new_id, chunks.size)
  claim every late in 0..result.new_id.size {
    every early in 0..late { result.new_id[early] != result.new_id[late] }
  }

  // Each file has its chunk's items and nothing else, and their links are to the same items.
  claim result.files.size == chunks.size
  claim every chunk, file in result.files {
    holds(file, program, chunks[chunk], first_id_of(chunks, chunk), result.new_id)
      and file.size
        == binary.chunk_header_size + chunks[chunk].sum(id => program.items[id].record.size)
  }

  (new_id, first_ids) = number(chunks, program.items.size)
  proof ids_differ(chunks, new_id)
  files = List.filled_by(chunks.size, n => encode_chunk(program, chunks[n], first_ids[n], new_id))
  Linked { files, new_id }
}

// Returns each item's new id, and each chunk's first.
fn number(chunks: [List<ItemId>], item_count: Size) -> (List<ItemId>, List<ItemId>) {
  proved require is_division(chunks, item_count)
  claim result.0.size == item_count and is_numbered(chunks, result.0, chunks.size)
  claim result.1.size == chunks.size
    and every chunk, id in result.1 { id == first_id_of(chunks, chunk) }

  var new_id = List.filled(item_count, u32(0)), first_ids = List<ItemId>(), next = u32(0)
  for chunk, members in chunks {
    invariant next == first_id_of(chunks, chunk) and first_ids.size == chunk

    first_ids.push(next)
    for slot, item in members {
      invariant next == first_id_of(chunks, chunk) + slot
      invariant every done in 0..slot {
        members[done] < item_count and new_id[members[done]] == first_id_of(chunks, chunk) + done
      }

      new_id[item] = next
      next += 1
    }
  }

  (new_id, first_ids)
}

// The ids that a chunk provides.
data IdRange { first_id: ItemId, count: Size }

fn encode_chunk(
  program: Module,
  members: [ItemId],
  first_id: ItemId,
  new_id: [ItemId],
) -> List<u8> {
  proved require new_id.size == program.items.size and every id in new_id { id < new_id.size }

  // Rewriting changes no item's size, so the sizes that merging worked with are the real ones.
  claim result.size == binary.chunk_header_size + members.sum(id => program.items[id].record.size)
  claim holds(result, program, members, first_id, new_id)

  var file = binary.chunk_header(program.width, u32(members.size), first_id)
  file.reserve(members.sum(id => program.items[id].record.size))
  ids = IdRange { first_id, count: members.size }
  spec var written = List<List<u8>>()
  for slot, id in members {
    invariant binary.has_header(file, program.width, members.size, first_id)
    invariant file[binary.chunk_header_size..] == records.joined(written) and written.size == slot
    invariant every done, record in written {
      members[done] < program.items.size
        and is_moved(program.items[members[done]], record, program.width, new_id, ids)
    }

    spec start = file.size
    put_item(edit file, program, id, new_id, ids)
    spec written = written + [file[start..]]
  }

  proof records.read_back(written)
  file
}

inline fn put_item(
  edit file: List<u8>,
  program: Module,
  id: ItemId,
  new_id: [ItemId],
  ids: IdRange,
) {
  require id < program.items.size
  proved require new_id.size == program.items.size and every other in new_id { other < new_id.size }
  claim file.size == old file.size + program.items[id].record.size
    and file[..old file.size] == old file
  claim records.is_record(file[old file.size..])
  claim is_moved(program.items[id], file[old file.size..], program.width, new_id, ids)

  item = program.items[id]
  file.extend(item.record)
  proof unfold item.is_as_recorded()
  if item.kind is not :text {
    relink(
      edit file[file.size - item.body.size..],
      program.links.of(id),
      program.width,
      new_id,
      ids,
    )
  }

  proof records.same_head(item.record, file[old file.size..])
}

// Whether the file is a chunk of just these items, in order.
pub spec fn holds(
  file: [u8],
  program: Module,
  members: [ItemId],
  first_id: Int,
  new_id: [ItemId],
) -> Bool {
  opaque

  if not binary.has_header(file, program.width, members.size, first_id) { return false }
  found = records.all_in(file[binary.chunk_header_size..])
  ids = IdRange { first_id: u32(first_id), count: u32(members.size) }
  found.size == members.size and every slot, id in members {
    id < program.items.size and is_moved(program.items[id], found[slot], program.width, new_id, ids)
  }
}

// Whether the record is the item's, apart from its links.
spec fn is_moved(item: Item, record: [u8], width: Width, new_id: [ItemId], ids: IdRange) -> Bool {
  opaque

  body = records.body_of(record)
  record.size == item.record.size
    and record[0] == Int(item.kind)
    and if item.kind is :text {
      body == item.body
    } else {
      is_relinked(item.body, body, width, new_id, ids)
    }
}

// Whether the new code has the same instructions as the old, in the same places, and each call or
// reference is to the same item by its new id.
spec fn is_relinked(
  before: [u8],
  after: [u8],
  width: Width,
  new_id: [ItemId],
  ids: IdRange,
) -> Bool {
  opaque

  after.size == before.size and every at in 0..before.size {
    is_start(after, at, width) == is_start(before, at, width)
      and if is_start(before, at, width) {
        is_whole(after, at, width) and is_same_instruction(before, after, at, width, new_id, ids)
      }
  }
}

spec fn is_same_instruction(
  before: [u8],
  after: [u8],
  at: Int,
  width: Width,
  new_id: [ItemId],
  ids: IdRange,
) -> Bool {
  (op, argument) = (op_at(before, at), argument_at(before, at, width))
  (new_op, new_argument) = (op_at(after, at), argument_at(after, at, width))
  if op is some(:call_later | :ref_later) {
    return new_op == op and new_id.get(argument) is some(id) and new_argument == id
  }

  if op is not some(:call | :ref) { return new_op == op and new_argument == argument }

  target = new_id.get(argument) else return false
  if ids.first_id <= target < ids.first_id + ids.count {
    new_op == op and ids.first_id + new_argument == target
  } else {
    new_op == (if op is some(:call) { Op.call_import } else { Op.ref_import })
      and new_argument == target
  }
}

fn relink(edit code: [u8], links: [Link], width: Width, new_id: [ItemId], ids: IdRange) {
  proved require binary.are_links_of(code, width, links, code.size)
  proved require binary.is_sound(code, width, new_id.size, is_chunk: false)
  proved require every id in new_id { id < bytecode.capacity(width) }
  claim is_relinked(old code, code, width, new_id, ids)

  for done, old_link in links {
    // The links before this one have been rewritten, and no other byte has changed.
    invariant is_patched(
      old code,
      code,
      width,
      new_id,
      ids,
      if done < links.size { links[done].site } else { code.size },
    )

    spec before = code
    at = Int(old_link.site)
    (op, operand) = retarget(Op.all[code[at]], new_id[old_link.target], ids)
    code[at] = u8(Int(op))
    bytecode.store_fixed(edit code[at + 1..at + 1 + width], operand)
    proof one_more_patch(
      old code,
      before,
      code,
      width,
      new_id,
      ids,
      at,
      if done + 1 < links.size { links[done + 1].site } else { code.size },
    )
  }

  proof patches_relink(old code, code, width, new_id, ids)
}

// Returns the instruction that calls or refers to `target` from a chunk with these ids.
fn retarget(op: Op, target: ItemId, ids: IdRange) -> (Op, u32) {
  require op is :call | :ref | :call_later | :ref_later

  // It still names the same item. A plain link is an import just when that's in another chunk.
  claim op.operand is :later
    or (result.0.operand is :local) == (ids.first_id <= target < ids.first_id + ids.count)
  claim target == if result.0.operand is :local { ids.first_id + result.1 } else { result.1 }
  claim match op {
    :call => result.0 is :call | :call_import
    :ref => result.0 is :ref | :ref_import
    else => result.0 == op
  }

  if op.operand is :later { return (op, target) }
  IdRange { first_id, count } = ids
  if first_id <= target and target - first_id < count { return (op, target - first_id) }
  (if op is :call { :call_import } else { :ref_import }, target)
}

// What `holds` says of the bytes is what a loader finds. That it accepts the file is only tested.
pub proof fn loads_as_linked(
  file: [u8],
  program: Module,
  members: [ItemId],
  first_id: ItemId,
  new_id: [ItemId],
) {
  require holds(file, program, members, first_id, new_id)
  claim if binary.decode_chunk(file) returns chunk {
    ids = IdRange { first_id, count: chunk.items.size }
    chunk.width == program.width
      and chunk.first_id == first_id
      and chunk.items.size == members.size
      and every slot, after in chunk.items {
        before = program.items[members[slot]]
        after.kind == before.kind
          and if before.kind is :text {
            after.body == before.body
          } else {
            is_relinked(before.body, after.body, chunk.width, new_id, ids)
          }
      }
  }
}
