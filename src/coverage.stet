// Checks, in one pass over the links, that every screen loads all that it can reach.
//
// The grouping is only used as evidence. If each screen is in the groups of its own entry points
// and the first screen's, and a link never leads to a group that lacks one of the screens, then a
// screen is in the group of everything that it needs. It's then enough that each group's screens
// load its chunk.
import bitset { BitSet }
import ./bytecode { ItemId }
import ./graph { Links, Route }
import ./grouping { Grouping }
import ./screens { Screen, needs }

pub fn is_covered(
  links: Links,
  screens: [Screen],
  grouped: Grouping,
  chunk_of_group: [u32],
  loads: [BitSet],
) -> Bool {
  claim if result {
    every screen: Int, item: Int {
      if needs(links, screens, screen, item) {
        grouped.lists(screen, item)
          and screen < loads.size
          and grouped.of_item[item] < chunk_of_group.size
          and loads[screen].has(chunk_of_group[grouped.of_item[item]])
      }
    }
  }

  if not has_entries(screens, grouped) or not is_closed(links, grouped) { return false }
  if not loads_groups(grouped, chunk_of_group, loads) { return false }
  prove every screen in 0..screens.size {
    every entry: ItemId, item: Int, route: Route {
      if grouped.lists(screen, entry) and links.is_route(entry, item, route.items) {
        grouped.lists(screen, item)
      }
    }
  } by {
    follow(links, grouped, screen, route.items, route.items.size - 1)
  }

  true
}

fn has_entries(screens: [Screen], grouped: Grouping) -> Bool {
  claim if result {
    every screen in 0..screens.size {
      (every entry in screens[screen].entries { grouped.lists(screen, entry) })
        and every entry in screens[0].entries { grouped.lists(screen, entry) }
    }
  }

  for at, screen in screens {
    for entry in screen.entries {
      if not grouped.groups[grouped.of_item[entry]].screens.has(at) { return false }
    }

    for entry in screens[0].entries {
      if not grouped.groups[grouped.of_item[entry]].screens.has(at) { return false }
    }
  }

  true
}

spec fn passes_on(grouped: Grouping, from: Int, to: Int) -> Bool {
  every screen: Int {
    if grouped.lists(screen, from) { grouped.lists(screen, to) }
  }
}

spec fn keeps_screens(links: Links, grouped: Grouping) -> Bool {
  every from: Int, to: Int {
    if links.names(from, to) { passes_on(grouped, from, to) }
  }
}

fn is_closed(links: Links, grouped: Grouping) -> Bool {
  claim if result { keeps_screens(links, grouped) }

  for item in 0..links.starts.size - 1 {
    here = grouped.of_item[item]
    for at in links.starts[item]..links.starts[item + 1] {
      invariant every done in links.starts[item]..at {
        done < links.all.size
          and (links.all[done].is_later or passes_on(grouped, item, links.all[done].target))
      }

      if links.all[at].is_later { continue }
      there = grouped.of_item[links.all[at].target]
      if there != here
          and not grouped.groups[there].screens.bits.has_all(grouped.groups[here].screens.bits) {
        return false
      }
    }
  }

  true
}

fn loads_groups(grouped: Grouping, chunk_of_group: [u32], loads: [BitSet]) -> Bool {
  claim if result {
    every group in 0..grouped.groups.size {
      every screen: Int {
        if grouped.groups[group].screens.has(screen) {
          0 <= screen < loads.size
            and group < chunk_of_group.size
            and loads[screen].has(chunk_of_group[group])
        }
      }
    }
  }

  for id, group in grouped.groups {
    if not group.screens.list().all(screen => loads[screen].has(chunk_of_group[id])) {
      return false
    }
  }

  true
}

proof fn follow(links: Links, grouped: Grouping, screen: Int, route: [ItemId], step: Int) {
  require 0 <= step < route.size, keeps_screens(links, grouped), grouped.lists(screen, route[0])
  require every at in 1..route.size { links.names(route[at - 1], route[at]) }
  claim grouped.lists(screen, route[step])

  if step > 0 { follow(links, grouped, screen, route, step - 1) }
}
