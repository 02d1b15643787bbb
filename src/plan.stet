// Decides which chunk each item goes in, and which chunks each screen loads.
import bitset { BitSet }
import ./binary { Module }
import ./bytecode { ItemId }
import ./grouping { Group }
import ./merging { Limits }
import ./screens { Screen }

// Chunk 0 is the first download. If there are items that no screen needs, they're in the last.
pub data Plan {
  chunks: List<List<ItemId>>,
  chunk_of: List<u32>,  // for each item
  loads: List<BitSet>,  // the chunks, for each screen
  unused: List<Size>,   // the bytes that merging added, for each screen
}

// `min_chunk_bytes` is the size of a file, with its header.
pub fn make(program: Module, screens: [Screen], min_chunk_bytes: Size, allowance: Size) -> Plan {
  grouped = grouping.group_items(program, screens)
  limits = Limits { min_bytes: min_chunk_bytes - binary.chunk_header_size, allowance }
  merged = merging.merge_small(grouped.groups, screens.size, limits)
  groups = merged.ledger.groups

  survivors = chunk_order(groups)
  var number = List.filled(groups.size, u32(0)), loads = List.filled(screens.size, BitSet.new())
  for chunk, group in survivors {
    number[group] = u32(chunk)
    for screen in groups[group].screens.iter() { loads[screen].add(chunk) }
  }

  chunk_of_group = merged.host.map(group => number[group])
  chunk_of = grouped.of_item.map(group => chunk_of_group[group])
  Plan { chunks: place(chunk_of, survivors.size), chunk_of, loads, unused: merged.ledger.unused }
}

// Lists the groups that weren't merged away, with those that the most screens need first.
fn chunk_order(groups: [Group]) -> List<Size> {
  var survivors = List.filled_by(groups.size, id => Size(id))
  survivors.retain(id => groups[id].bytes > 0)
  survivors.sort_by_int(id => -groups[id].screens.count())
  survivors
}

fn place(chunk_of: [u32], chunk_count: Size) -> List<List<ItemId>> {
  var chunks = List.filled(chunk_count, List<ItemId>())
  for item, chunk in chunk_of { chunks[chunk].push(u32(item)) }
  chunks
}
