// Checks, in one pass over the links, that every screen loads all that it can reach.
//
// The grouping is only used as evidence. If each screen is in its entry points' groups, and a link
// never leads to a group that lacks one of the screens, then a screen is in the group of everything
// that it reaches. It's then enough that each group's screens load its chunk.
import bitset { BitSet }
import ./bytecode { ItemId }
import ./graph { Links }
import ./grouping { Grouping }
import ./screens { Screen }

pub fn is_covered(
  links: Links,
  screens: [Screen],
  grouped: Grouping,
  chunk_of_group: [u32],
  loads: [BitSet],
) -> Bool {
  claim if result {
    every screen in 0..screens.size {
      every path: List<ItemId> {
        if links.is_path(screens[screen].entries, path) {
          item = path[path.size - 1]
          needs(grouped, screen, item)
            and screen < loads.size
            and grouped.of_item[item] < chunk_of_group.size
            and loads[screen].has(chunk_of_group[grouped.of_item[item]])
        }
      }
    }
  }

  if not has_entries(screens, grouped) or not is_closed(links, grouped) { return false }
  if not loads_groups(grouped, chunk_of_group, loads) { return false }
  prove every screen in 0..screens.size {
    every path: List<ItemId> {
      if links.is_path(screens[screen].entries, path) {
        needs(grouped, screen, path[path.size - 1])
      }
    }
  } by {
    follow(links, grouped, screen, screens[screen].entries, path, path.size - 1)
  }

  true
}

spec fn needs(grouped: Grouping, screen: Int, item: Int) -> Bool {
  0 <= item < grouped.of_item.size
    and grouped.of_item[item] < grouped.groups.size
    and grouped.groups[grouped.of_item[item]].screens.has(screen)
}

fn has_entries(screens: [Screen], grouped: Grouping) -> Bool {
  claim if result {
    every screen in 0..screens.size {
      every entry in screens[screen].entries { needs(grouped, screen, entry) }
    }
  }

  for at, screen in screens {
    for entry in screen.entries {
      if not grouped.groups[grouped.of_item[entry]].screens.has(at) { return false }
    }
  }

  true
}

spec fn passes_on(grouped: Grouping, from: Int, to: Int) -> Bool {
  every screen: Int {
    if needs(grouped, screen, from) { needs(grouped, screen, to) }
  }
}

spec fn keeps_screens(links: Links, grouped: Grouping) -> Bool {
  every from: Int, to: Int {
    if links.names(from, to) { passes_on(grouped, from, to) }
  }
}

fn is_closed(links: Links, grouped: Grouping) -> Bool {
  claim if result { keeps_screens(links, grouped) }

  for item in 0..links.starts.size - 1 {
    here = grouped.of_item[item]
    for at in links.starts[item]..links.starts[item + 1] {
      invariant every done in links.starts[item]..at {
        done < links.all.size and passes_on(grouped, item, links.all[done].target)
      }

      there = grouped.of_item[links.all[at].target]
      if there != here and not grouped.groups[there].screens.has_all(grouped.groups[here].screens) {
        return false
      }
    }
  }

  true
}

fn loads_groups(grouped: Grouping, chunk_of_group: [u32], loads: [BitSet]) -> Bool {
  claim if result {
    every group in 0..grouped.groups.size {
      every screen: Int {
        if grouped.groups[group].screens.has(screen) {
          0 <= screen < loads.size
            and group < chunk_of_group.size
            and loads[screen].has(chunk_of_group[group])
        }
      }
    }
  }

  for id, group in grouped.groups {
    if not group.screens.list().all(screen => loads[screen].has(chunk_of_group[id])) {
      return false
    }
  }

  true
}

proof fn follow(
  links: Links,
  grouped: Grouping,
  screen: Int,
  entries: [ItemId],
  path: [ItemId],
  step: Int,
) {
  claim if 0 <= step < path.size
      and links.is_path(entries, path)
      and keeps_screens(links, grouped)
      and every entry in entries { needs(grouped, screen, entry) } {
    needs(grouped, screen, path[step])
  }

  if step > 0 { follow(links, grouped, screen, entries, path, step - 1) }
}
