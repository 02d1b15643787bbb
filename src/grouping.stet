// Groups a module's items by which screens need them.
import bitset { BitSet }
import ./binary { Module }
import ./components { Components }
import ./screens { Screen }

// Items that the same screens need, and the size of their records. Every screen opens after the
// first, so all of them count as needing what it does.
pub data Group { screens: BitSet, bytes: Size }

pub data Grouping { groups: List<Group>, of_item: List<u32> }

// Whether the item's group has this screen.
pub spec fn Grouping.lists(self, screen: Int, item: Int) -> Bool {
  0 <= item < @of_item.size
    and @of_item[item] < @groups.size
    and @groups[@of_item[item]].screens.has(screen)
}

pub fn Group.is_first_download(self) -> Bool { @screens.has(0) }

// Screens are traced together, one in each bit of a word.
const batch_size = 64

pub fn group_items(program: Module, screens: [Screen]) -> Grouping {
  graph = components.find(program.links)
  var of_component = List.filled(graph.count, u32(0)), masks = List.filled(graph.count, u64(0))

  // Each batch splits the groups further, and adds a word to each one's set of screens.
  var sets: List<List<u64>> = [[]]
  for start in 0..screens.size by batch_size {
    batch = screens[start..min(start + batch_size, screens.size)]
    trace_batch(graph, screens[0], batch, edit masks)
    var finer = Map<(u32, u64), u32>()
    for component, mask in masks {
      next = u32(finer.size)
      of_component[component] = finer.get_or_insert((of_component[component], mask), next)
    }

    sets = finer.map(((parent, mask), _) => sets[parent] + [mask])
  }

  var groups = sets.map(words => Group { screens: BitSet.of_words(words), bytes: 0 })
  of_item = graph.of_item.map(component => of_component[component])
  for id, item in program.items { groups[of_item[id]].bytes += item.record.size }
  Grouping { groups, of_item }
}

// Sets bit n of a component's mask if the batch's screen n needs it.
fn trace_batch(graph: Components, first: Screen, batch: [Screen], edit masks: [u64]) {
  require 1 <= batch.size <= batch_size

  masks.fill(0)
  everyone = u64.max_value() >> (batch_size - batch.size)
  for entry in first.entries { masks[graph.of_item[entry]] = everyone }
  for bit, screen in batch {
    for entry in screen.entries { masks[graph.of_item[entry]] |= u64(1) << bit }
  }

  for edge in graph.edges { masks[edge.to] |= masks[edge.from] }
}
