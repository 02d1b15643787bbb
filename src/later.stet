// What a split has to know about later links: which are refused, and where they lead.
import ./bytecode { ItemId }
import ./graph { Links }
import ./grouping { Grouping }
import ./screens { Screen }

// A later link that some screen can reach, and whose target isn't an entry point.
pub data Stray { item: ItemId, target: ItemId }

// Returns the first in the module.
pub fn find_stray(links: Links, screens: [Screen], grouped: Grouping) -> Stray? {
  entries = Set.of(screens.flat_map(screen => screen.entries))
  for item, group in grouped.of_item {
    for link in links.of(u32(item)) {
      if link.is_later
          and not entries.has(link.target)
          and not grouped.groups[group].screens.is_empty() {
        return Stray { item: u32(item), target: link.target }
      }
    }
  }

  none
}

// Takes each screen's entry points, and returns the first screen that lists each of them.
pub fn screens_by_entry(entries: [List<ItemId>]) -> Map<ItemId, Size> {
  var found = Map<ItemId, Size>()
  for screen, listed in entries {
    for entry in listed {
      if not found.has(entry) { found[entry] = screen }
    }
  }

  found
}
