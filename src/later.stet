// What a split has to know about later links: which are refused, and where they lead.
import bitset { BitSet }
import ./bytecode { ItemId }
import ./graph { Links }
import ./grouping { Grouping }
import ./screens { Screen }

// A later link that some screen can reach, and whose target isn't an entry point.
pub data Stray { item: ItemId, target: ItemId }

// Returns the first in the module.
pub fn find_stray(links: Links, screens: [Screen], grouped: Grouping) -> Stray? {
  entries = Set.of(screens.flat_map(screen => screen.entries))
  for item, group in grouped.of_item {
    for link in links.of(u32(item)) {
      if link.is_later
          and not entries.has(link.target)
          and not grouped.groups[group].screens.is_empty() {
        return Stray { item: u32(item), target: link.target }
      }
    }
  }

  none
}

// Takes each screen's entry points, and returns the first screen that lists each of them.
pub fn screens_by_entry(entries: [List<ItemId>]) -> Map<ItemId, Size> {
  var found = Map<ItemId, Size>()
  for screen, listed in entries {
    for entry in listed {
      if not found.has(entry) { found[entry] = screen }
    }
  }

  found
}

// Returns the screens that each screen leads to. It goes by the groups and not the chunks, since a
// merged chunk may hold links that one of its screens can't reach.
pub fn find_leads(links: Links, screens: [Screen], grouped: Grouping) -> List<BitSet> {
  screen_of = screens_by_entry(screens.map(screen => screen.entries))

  // Collected by where they lead, a link's screens are added 64 at a time.
  var sources = List.filled(screens.size, BitSet.new())
  for item, group in grouped.of_item {
    for link in links.of(u32(item)) {
      if link.is_later and screen_of.get(link.target) is some(to) {
        if grouped.groups[group].is_first_download() {
          sources[to].add(0)
        } else {
          sources[to].add_all(grouped.groups[group].screens)
        }
      }
    }
  }

  var leads = List.filled(screens.size, BitSet.new())
  for to, set in sources {
    for from in set.list() {
      if from != to { leads[from].add(to) }
    }
  }

  leads
}
