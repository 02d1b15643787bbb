// Writes each chunk's bytes, and turns every link that leaves a chunk into an import.
//
// The items are numbered again, so that each chunk provides one run of ids. An import is then just
// an id, of the same width as the link that it replaces, and a chunk needs no table of imports or
// exports. The loader binds an import when it's used, so a merged chunk can hold code whose imports
// the current screen never loads.
import ./binary { Module }
import ./bytecode { ItemId, Op }

// `new_id` has, for each item of the module, the id by which chunks import it.
pub data Linked { files: List<List<u8>>, new_id: List<ItemId> }

// Each of the module's items has to be in just one of `chunks`.
pub fn link(program: Module, chunks: [List<ItemId>]) -> Linked {
  var new_id = List.filled(program.items.size, u32(0)), first_ids = List<ItemId>(), next = u32(0)
  for members in chunks {
    first_ids.push(next)
    for item in members {
      new_id[item] = next
      next += 1
    }
  }

  files = List.filled_by(chunks.size, n => encode_chunk(program, chunks[n], first_ids[n], new_id))
  Linked { files, new_id }
}

fn encode_chunk(
  program: Module,
  members: [ItemId],
  first_id: ItemId,
  new_id: [ItemId],
) -> List<u8> {
  // Rewriting changes no item's size, so the sizes that merging worked with are the real ones.
  claim result.size == binary.chunk_header_size + members.sum(id => program.items[id].record.size)

  var file = binary.chunk_header(program.width, u32(members.size), first_id)
  file.reserve(members.sum(id => program.items[id].record.size))
  for id in members {
    file.extend(program.items[id].record)
    body_start = file.size - program.items[id].body.size
    for old_link in program.links.of(id) {
      at = body_start + old_link.site
      (op, operand) = retarget(Op.all[file[at]], new_id[old_link.target], first_id, members.size)
      file[at] = u8(Int(op))
      bytecode.store_fixed(edit file[at + 1..at + 1 + program.width], operand)
    }
  }

  file
}

// Returns the instruction that calls or refers to `target` from a chunk with these ids.
fn retarget(op: Op, target: ItemId, first_id: ItemId, item_count: Size) -> (Op, u32) {
  require op is :call | :ref

  // It still names the same item, and is an import just when that's in another chunk.
  claim (result.0.operand is :local) == (first_id <= target < first_id + item_count)
  claim target == if result.0.operand is :local { first_id + result.1 } else { result.1 }
  claim if op is :call { result.0 is :call | :call_import } else { result.0 is :ref | :ref_import }

  if first_id <= target and target - first_id < item_count { return (op, target - first_id) }
  (if op is :call { :call_import } else { :ref_import }, target)
}
