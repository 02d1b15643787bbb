// Decides which chunk each item goes in, and which chunks each screen loads.
import bitset { BitSet }
import ./binary { Module }
import ./bytecode { ItemId }
import ./coverage
import ./grouping { Group }
import ./merging { Limits }
import ./screens { Screen, needs }

// Chunk 0 is the first download. If there are items that no screen needs, they're in the last.
pub data Plan {
  chunks: List<List<ItemId>>,
  chunk_of: List<u32>,  // for each item
  loads: List<BitSet>,  // the chunks, for each screen
  unused: List<Size>,   // the bytes that merging added, for each screen
}

// `min_chunk_bytes` is the size of a file, with its header.
pub fn make(program: Module, screens: [Screen], min_chunk_bytes: Size, allowance: Size) -> Plan {
  // Each screen loads the chunk of every item that it or the first screen can reach.
  claim every screen in 0..screens.size {
    every item in 0..program.items.size {
      if needs(program.links, screens, screen, item) {
        result.loads[screen].has(result.chunk_of[item])
      }
    }
  }

  // Every item, and so every variable, is in its chunk once, and in no other.
  claim result.chunk_of.size == program.items.size
  claim is_placed(result.chunk_of, result.chunks)
  claim every bytes in result.unused { bytes <= allowance }

  grouped = grouping.group_items(program, screens)
  limits = Limits { min_bytes: min_chunk_bytes - binary.chunk_header_size, allowance }
  merged = merging.merge_small(grouped.groups, screens.size, limits)
  groups = merged.ledger.groups

  survivors = chunk_order(groups)
  var number = List.filled(groups.size, u32(0)), loads = List.filled(screens.size, BitSet.new())
  for chunk, group in survivors {
    number[group] = u32(chunk)
    for screen in groups[group].screens.iter() { loads[screen].add(chunk) }
  }

  chunk_of_group = merged.host.map(group => number[group])
  if not coverage.is_covered(program.links, screens, grouped, chunk_of_group, loads) {
    panic("a loading list misses something that its screen can reach")
  }

  chunk_of = grouped.of_item.map(group => chunk_of_group[group])
  Plan { chunks: place(chunk_of, survivors.size), chunk_of, loads, unused: merged.ledger.unused }
}

// Lists the groups that weren't merged away, with those that the most screens need first.
fn chunk_order(groups: [Group]) -> List<Size> {
  var survivors = List.filled_by(groups.size, id => Size(id))
  survivors.retain(id => groups[id].bytes > 0)
  survivors.sort_by_int(id => -groups[id].screens.count())
  survivors
}

spec fn is_placed(chunk_of: [u32], chunks: [List<ItemId>]) -> Bool {
  every item in 0..chunk_of.size {
    chunk_of[item] < chunks.size and every chunk in 0..chunks.size {
      chunks[chunk].count(member => member == item) == if chunk == chunk_of[item] { 1 } else { 0 }
    }
  }
}

fn place(chunk_of: [u32], chunk_count: Size) -> List<List<ItemId>> {
  claim is_placed(chunk_of, result)

  var chunks = List.filled(chunk_count, List<ItemId>())
  for item, chunk in chunk_of {
    invariant every members in chunks {
      every member in members { member < item }
    }

    chunks[chunk].push(u32(item))
  }

  chunks
}
