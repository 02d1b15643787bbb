// Decides which chunk each item goes in, and which chunks each screen loads.
part proofs/plan

import bitset { BitSet }
import ./binary { Module }
import ./bytecode { ItemId }
import ./coverage
import ./grouping { Group, Grouping, sizes_of }
import ./later
import ./ledger { Ledger }
import ./linker
import ./merging { Limits }
import ./requests
import ./screens { Screen, needs }
import ./totals { total }

// Chunk 0 is the first download. If there are items that no screen needs, they're in the last.
pub data Plan {
  chunks: List<List<ItemId>>,
  chunk_of: List<u32>,  // for each item
  loads: List<BitSet>,  // the chunks, for each screen
  unused: List<Size>,   // the bytes that merging added, for each screen
  leads: List<BitSet>,  // the screens that its later links lead to, for each screen
}

// `min_chunk_bytes` is the size of a file, with its header.
pub fn make(
  program: Module,
  screens: [Screen],
  min_chunk_bytes: Size,
  allowance: Size,
  max_requests: requests.Target? = none,
) -> Plan {
  claim fails == any item: Int, target: Int { later.is_stray(program.links, screens, item, target) }

  // Each screen loads the chunk of every item that it or the first screen can reach.
  claim if succeeds {
    every screen in 0..screens.size {
      every item in 0..program.items.size {
        if needs(program.links, screens, screen, item) {
          result.loads[screen].has(result.chunk_of[item])
        }
      }
    }
  }

  // The first download is chunk 0. It has just what the first screen can reach.
  claim if succeeds {
    screens.size > 0 and every chunk: Int { result.loads[0].has(chunk) == (chunk == 0) }
  }

  claim if succeeds {
    every item, chunk in result.chunk_of {
      (chunk == 0) == program.links.reaches(screens[0].entries, item)
    }
  }

  // Every item, and so every variable, is in its chunk once, and in no other.
  claim if succeeds {
    result.chunk_of.size == program.items.size
      and is_placed(result.chunk_of, result.chunks)
      and linker.is_division(result.chunks, program.items.size)
  }

  // A screen's count is the size of all that it loads and can't reach, and is within the allowance.
  claim if succeeds { result.unused.size == result.loads.size == screens.size }
  claim if succeeds {
    every screen, bytes in result.unused {
      bytes == result.unreached_bytes(program, screens, screen) and bytes <= allowance
    }
  }

  claim if succeeds {
    result.leads.size == screens.size and every from, set in result.leads {
      every to: Int {
        set.has(to) == later.leads_to(program.links, screens, from, to)
      }
    }
  }

  grouped = grouping.group_items(program, screens)
  limits = Limits { min_bytes: min_chunk_bytes - binary.chunk_header_size, allowance }
  var book = merging.merge_small(grouped.groups, screens.size, limits)
  if max_requests is some(target) { requests.reduce(edit book, target) }
  host = book.hosts()

  survivors = chunk_order(book.groups)
  (number, loads) = number_chunks(book.groups, survivors, screens.size)
  chunk_of_group = host.map(group => number[group])
  if not coverage.is_covered(program.links, screens, grouped, chunk_of_group, loads) {
    panic("a loading list misses something that its screen can reach")
  }

  if loads[0].list() != [0] { panic("the first screen doesn't load just the first chunk") }
  if later.find_stray(program.links, screens, grouped) is some(stray) { fail stray }

  chunk_of = grouped.of_item.map(group => chunk_of_group[group])
  leads = later.find_leads(program.links, screens, grouped)
  plan = Plan {
    chunks: place(chunk_of, survivors.size),
    chunk_of,
    loads,
    unused: copy book.unused,
    leads,
  }

  proof holders_have_bytes(program, grouped, host, book.groups)
  prove every screen, bytes in plan.unused {
    bytes == plan.unreached_bytes(program, screens, screen)
  } by {
    count_is_exact(program, screens, grouped, book, host, plan, screen)
  }

  proof first_has_no_extra(program, screens, plan)
  plan
}

// The records in a screen's chunks that neither it nor the first screen can reach.
pub spec fn Plan.unreached_bytes(self, program: Module, screens: [Screen], screen: Int) -> Int {
  total(
    program.sizes(),
    item => @is_loaded(screen, item) and not needs(program.links, screens, screen, item),
  )
}

pub spec fn Plan.is_loaded(self, screen: Int, item: Int) -> Bool {
  0 <= screen < @loads.size and 0 <= item < @chunk_of.size and @loads[screen].has(@chunk_of[item])
}

spec fn serves(groups: [Group], group: Int, screen: Int) -> Bool {
  0 <= group < groups.size and groups[group].screens.has(screen)
}

// Lists the groups that weren't merged away, with those that the most screens need first.
fn chunk_order(groups: [Group]) -> List<Size> {
  claim every group in 0..groups.size {
    if groups[group].bytes > 0 { result.has(Size(group)) }
  }

  var survivors = List.filled_by(groups.size, id => Size(id))
  survivors.retain(id => groups[id].bytes > 0)
  survivors.sort_by_int(id => -groups[id].screens.size)
  survivors
}

// Returns each group's position among the survivors, and the positions that each screen loads.
fn number_chunks(
  groups: [Group],
  survivors: [Size],
  screen_count: Size,
) -> (List<u32>, List<BitSet>) {
  claim result.0.size == groups.size and result.1.size == screen_count
  claim every group in survivors {
    group < groups.size and every screen, load in result.1 {
      load.has(result.0[group]) == groups[group].screens.has(screen)
    }
  }

  var number = List.filled(groups.size, u32(0)), loads = List.filled(screen_count, BitSet.new())
  for chunk, group in survivors {
    invariant every done in survivors[..chunk] {
      done < groups.size and number[done] < chunk and survivors[number[done]] == done
    }

    invariant every screen, load in loads {
      every done: Int {
        load.has(done) == (0 <= done < chunk and serves(groups, survivors[done], screen))
      }
    }

    number[group] = u32(chunk)
    add_chunk(edit loads, groups[group].screens.list(), chunk)
  }

  (number, loads)
}

fn add_chunk(edit loads: [BitSet], screens: [Size], chunk: Size) {
  claim every screen, load in loads {
    every n: Int {
      load.has(n) == ((old loads)[screen].has(n) or (n == chunk and screens.has(Size(screen))))
    }
  }

  for screen in screens { loads[screen].add(chunk) }
}

pub spec fn is_placed(chunk_of: [u32], chunks: [List<ItemId>]) -> Bool {
  every item in 0..chunk_of.size {
    chunk_of[item] < chunks.size and every chunk in 0..chunks.size {
      chunks[chunk].count(member => member == item) == if chunk == chunk_of[item] { 1 } else { 0 }
    }
  }
}

fn place(chunk_of: [u32], chunk_count: Size) -> List<List<ItemId>> {
  claim is_placed(chunk_of, result) and linker.is_division(result, chunk_of.size)

  var chunks = List.filled(chunk_count, List<ItemId>())
  for item, chunk in chunk_of {
    invariant every members in chunks {
      every member in members { member < item }
    }

    chunks[chunk].push(u32(item))
  }

  chunks
}
