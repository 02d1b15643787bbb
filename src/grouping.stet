// Groups a module's items by which screens need them.
import bitset { BitSet }
import ./binary { Module }
import ./components { Components }
import ./graph { Links }
import ./screen_set { ScreenSet }
import ./screens { Screen, needs }
import ./totals

// Items that the same screens need, and the size of their records. Every screen opens after the
// first, so all of them count as needing what it does.
pub data Group { screens: ScreenSet, bytes: Size }

pub data Grouping { groups: List<Group>, of_item: List<u32> }

// Whether the item's group has this screen.
pub spec fn Grouping.lists(self, screen: Int, item: Int) -> Bool {
  0 <= item < @of_item.size
    and @of_item[item] < @groups.size
    and @groups[@of_item[item]].screens.has(screen)
}

pub spec fn sizes_of(groups: [Group]) -> [Int] { groups.map(group => Int(group.bytes)) }

pub fn Group.is_first_download(self) -> Bool { @screens.has(0) }

// Whether the screen has to fetch this after the first download.
pub fn Group.is_request_of(self, screen: Int) -> Bool {
  @screens.has(screen) and not @is_first_download()
}

// Screens are traced together, one in each bit of a word.
const batch_size = 64

pub fn group_items(program: Module, screens: [Screen]) -> Grouping {
  claim result.of_item.size == program.items.size
  claim totals.adds_up(program.sizes(), result.of_item, sizes_of(result.groups))

  // An item's group has no screen that doesn't need it. coverage.stet checks that none is missing.
  claim every screen: Int, item: Int {
    if result.lists(screen, item) { needs(program.links, screens, screen, item) }
  }

  graph = components.find(program.links)
  (sets, of_component) = classify(graph, proof_only(program.links), screens)
  var groups = List.filled_by(sets.size, id => Group { screens: screens_in(sets[id]), bytes: 0 })
  of_item = graph.of_item.map(component => of_component[component])
  count_bytes(program, of_item, edit groups)
  Grouping { groups, of_item }
}

fn count_bytes(program: Module, of_item: [u32], edit groups: [Group]) {
  require of_item.size == program.items.size
  proved require every group in groups { group.bytes == 0 }
  claim totals.adds_up(program.sizes(), of_item, sizes_of(groups))
  claim every id, group in groups { identical(group.screens, (old groups)[id].screens) }

  for id, item in program.items {
    invariant every done in 0..id { of_item[done] < groups.size }

    groups[of_item[id]].bytes += item.record.size
  }
}

spec fn has_bit(word: u64, bit: Int) -> Bool { 0 <= bit < 64 and ((word >> bit) & 1) == 1 }

// Whether each bit of the mask stands for a screen that needs the item. Bit 0 is screen `start`.
spec fn all_need(links: Links, screens: [Screen], start: Int, mask: u64, item: Int) -> Bool {
  opaque

  every bit in 0..batch_size {
    if has_bit(mask, bit) { needs(links, screens, start + bit, item) }
  }
}

// Returns the different sets of screens, as words, and the position of each component's set.
fn classify(
  graph: Components,
  links: ProofOnly<Links>,
  screens: [Screen],
) -> (List<List<u64>>, List<u32>) {
  proved require graph.follows(links)
  claim result.1.size == graph.count
  claim every component, set in result.1 {
    component < graph.leaders.size and set < result.0.size and every batch, mask in result.0[set] {
      all_need(links, screens, batch * batch_size, mask, graph.leaders[component])
    }
  }

  var of_component = List.filled(graph.count, u32(0)), masks = List.filled(graph.count, u64(0))

  // Each batch splits the groups further, and adds a word to each one's set of screens.
  var sets: List<List<u64>> = [[]]
  for batch in 0..screens.size.ceil_div(batch_size) {
    invariant of_component.size == masks.size == graph.count
    invariant every words in sets { words.size == batch }

    // Each word so far has only screens that need the component.
    invariant every component, set in of_component {
      set < sets.size and every done, mask in sets[set] {
        all_need(links, screens, done * batch_size, mask, graph.leaders[component])
      }
    }

    trace_batch(graph, links, screens, batch * batch_size, edit masks)
    sets = refine(sets, masks, edit of_component)
  }

  (sets, of_component)
}

// Adds each component's mask to its set, and returns the sets that result.
fn refine(sets: [List<u64>], masks: [u64], edit of_component: [u32]) -> List<List<u64>> {
  require masks.size == of_component.size
  claim every component, set in of_component {
    set < result.size
      and (old of_component)[component] < sets.size
      and result[set] == sets[(old of_component)[component]] + [masks[component]]
  }

  var finer = Map<(u32, u64), u32>()
  for component, mask in masks {
    invariant every at, entry in finer.entry_list() { entry.value == at }
    invariant every done in 0..component {
      of_component[done] < finer.size
        and finer.entry_list()[of_component[done]].key == ((old of_component)[done], masks[done])
    }

    next = u32(finer.size)
    of_component[component] = finer.get_or_insert((of_component[component], mask), next)
  }

  finer.map(((parent, mask), _) => sets[parent] + [mask])
}

// Sets bit n of a component's mask if screen `start + n` needs it.
fn trace_batch(
  graph: Components,
  links: ProofOnly<Links>,
  screens: [Screen],
  start: Size,
  edit masks: [u64],
) {
  require start < screens.size, masks.size == graph.count
  proved require graph.follows(links)
  claim is_traced(graph, links, screens, start, masks)

  batch = screens[start..min(start + batch_size, screens.size)]
  masks.fill(0)
  everyone = u64.max_value() >> (batch_size - batch.size)
  for entry in screens[0].entries { masks[graph.of_item[entry]] = everyone }

  for bit, screen in batch {
    for entry in screen.entries {
      component = graph.of_item[entry]
      masks[component] |= u64(1) << bit
    }
  }

  for edge in graph.edges {
    invariant is_traced(graph, links, screens, start, masks)

    masks[edge.to] |= masks[edge.from]
  }
}

spec fn is_traced(
  graph: Components,
  links: Links,
  screens: [Screen],
  start: Int,
  masks: [u64],
) -> Bool {
  masks.size == graph.leaders.size and every component, mask in masks {
    all_need(links, screens, start, mask, graph.leaders[component])
  }
}

fn screens_in(words: [u64]) -> ScreenSet {
  claim every screen: Int {
    if result.has(screen) {
      0 <= screen < batch_size * words.size
        and has_bit(words[screen / batch_size], screen % batch_size)
    }
  }

  ScreenSet(BitSet.of_words(words))
}
