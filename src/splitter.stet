// The whole of a split, from a module to the files that are saved. Its claims are the rules of
// SPEC.md, stated of the loading list and the files' bytes.
import ./binary { Module }
import ./bytecode { ItemId }
import ./later
import ./linker { Linked }
import ./loading_list { LoadingList }
import ./plan
import ./requests
import ./screens { Screen, needs }
import ./totals { total }

// `chunks` has the items that are in each of `linked.files`.
pub data Output { list: LoadingList, chunks: List<List<ItemId>>, linked: Linked }

// Whether the item is in one of the chunks on the screen's loading list.
spec fn Output.loads(self, screen: Int, item: Int) -> Bool {
  0 <= screen < @list.screens.size
    and any chunk in @list.screens[screen].chunks { @has(chunk, item) }
}

spec fn Output.has(self, chunk: Int, item: Int) -> Bool {
  0 <= chunk < @chunks.size and any member in @chunks[chunk] { member == item }
}

pub fn split(
  program: Module,
  screens: [Screen],
  min_chunk_bytes: Size,
  allowance: Size,
  max_requests: requests.Target? = none,
) -> Output {
  spec files = result.linked.files

  // It's refused just when a screen can reach a later link to something that isn't an entry point.
  claim fails == any item: Int, target: Int { later.is_stray(program.links, screens, item, target) }

  // Every item, and so every variable, is in just one file, where it names what it named before.
  claim if succeeds { linker.is_division(result.chunks, program.items.size) }
  claim if succeeds {
    files.size == result.chunks.size and every chunk, file in files {
      first_id = linker.first_id_of(result.chunks, chunk)
      linker.holds(file, program, result.chunks[chunk], first_id, result.linked.new_id)
    }
  }

  // A screen starts at its own entry points, and loads all that it or the first screen can reach.
  claim if succeeds {
    result.linked.new_id.size == program.items.size
      and linker.is_numbered(result.chunks, result.linked.new_id, result.chunks.size)
  }

  claim if succeeds {
    result.list.screens.size == screens.size and every at, listed in result.list.screens {
      listed.name == screens[at].name
        and listed.entries == screens[at].entries.map(entry => result.linked.new_id[entry])
    }
  }

  claim if succeeds {
    every screen in 0..screens.size {
      every item in 0..program.items.size {
        if needs(program.links, screens, screen, item) { result.loads(screen, item) }
      }
    }
  }

  // The first screen loads only chunk 0, which has just what it can reach.
  claim if succeeds { screens.size > 0 and result.list.screens[0].chunks == [0] }
  claim if succeeds {
    every item in 0..program.items.size {
      result.has(0, item) == program.links.reaches(screens[0].entries, item)
    }
  }

  // What else a screen loads is counted exactly, and is within the allowance.
  claim if succeeds {
    every screen, listed in result.list.screens {
      listed.unused_bytes <= allowance
        and listed.unused_bytes == total(program.sizes(), item => {
          result.loads(screen, item) and not needs(program.links, screens, screen, item)
        })
    }
  }

  // The sizes are those of the files, and a file has nothing but its header and its records.
  claim if succeeds {
    result.list.chunks.size == files.size and every chunk, listed in result.list.chunks {
      listed.bytes == files[chunk].size
        and listed.bytes
          == binary.chunk_header_size
            + result.chunks[chunk].sum(id => program.items[id].record.size)
    }
  }

  claim if succeeds {
    every listed in result.list.screens {
      (every chunk in listed.chunks { chunk < files.size })
        and (every at in 1..listed.chunks.size { listed.chunks[at - 1] < listed.chunks[at] })
        and listed.download_bytes == listed.chunks.sum(chunk => files[chunk].size)
    }
  }

  // Each later link that a screen can reach has a screen, whose list has all that the call can
  // need.
  claim if succeeds {
    every from: Int, item: Int, target: Int {
      if needs(program.links, screens, from, item) and program.links.names_later(item, target) {
        any to in 0..screens.size { later.is_entry(screens, to, target) }
      }
    }
  }

  claim if succeeds {
    every to: Int, target: Int {
      every piece in 0..program.items.size {
        if later.is_entry(screens, to, target) and program.links.leads_to(target, piece) {
          result.loads(to, piece)
        }
      }
    }
  }

  // `leads_to` has just the screens that each leads to, ascending.
  claim if succeeds {
    every from, listed in result.list.screens {
      (every to: Int {
        later.leads_to(program.links, screens, from, to) == any n in listed.leads_to { n == to }
      }) and every at in 1..listed.leads_to.size { listed.leads_to[at - 1] < listed.leads_to[at] }
    }
  }

  layout = plan.make(program, screens, min_chunk_bytes, allowance, max_requests)
  linked = linker.link(program, layout.chunks)
  list = loading_list.make(screens, layout, linked)
  spec planned = layout
  output = Output { list, chunks: take layout.chunks, linked }
  proof same_chunks(planned, output)
  proof later.needs_all_behind(program.links, screens)
  prove every screen in 0..screens.size {
    planned.unreached_bytes(program, screens, screen) == total(program.sizes(), item => {
      output.loads(screen, item) and not needs(program.links, screens, screen, item)
    })
  }

  output
}

proof fn same_chunks(layout: plan.Plan, output: Output) {
  require output.chunks == layout.chunks, plan.is_placed(layout.chunk_of, layout.chunks)
  require output.list.screens.size == layout.loads.size
  require every screen, listed in output.list.screens {
    every chunk: Int {
      layout.loads[screen].has(chunk) == any n in listed.chunks { n == chunk }
    }
  }

  claim every item, home in layout.chunk_of {
    every chunk: Int { output.has(chunk, item) == (chunk == home) }
  }

  claim every screen in 0..layout.loads.size {
    every item in 0..layout.chunk_of.size {
      output.loads(screen, item) == layout.is_loaded(screen, item)
    }
  }
}
