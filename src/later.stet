// What a split has to know about later links: which are refused, and where they lead.
import bitset { BitSet }
import ./bytecode { ItemId }
import ./graph { Links }
import ./grouping { Grouping }
import ./screens { Screen, needs }

// A later link that some screen can reach, and whose target isn't an entry point.
pub data Stray { item: ItemId, target: ItemId }

pub fn Stray.message(self, names: [Str]) -> Text {
  "{names[@item]} has a later link to {names[@target]}, which isn't an entry point"
}

pub spec fn is_entry(screens: [Screen], screen: Int, item: Int) -> Bool {
  0 <= screen < screens.size and any entry in screens[screen].entries { entry == item }
}

// A screen needs all that any one of its entry points leads to.
pub proof fn needs_all_behind(links: Links, screens: [Screen]) {
  claim every screen: Int, entry: Int, item: Int {
    if is_entry(screens, screen, entry) and links.leads_to(entry, item) {
      needs(links, screens, screen, item)
    }
  }
}

pub spec fn is_stray(links: Links, screens: [Screen], item: Int, target: Int) -> Bool {
  links.names_later(item, target)
    and (any screen in 0..screens.size { needs(links, screens, screen, item) })
    and every screen in 0..screens.size { not is_entry(screens, screen, target) }
}

// Whether each item's group has just the screens that need it.
pub spec fn is_exact(links: Links, screens: [Screen], grouped: Grouping) -> Bool {
  every screen: Int, item: Int {
    grouped.lists(screen, item) == needs(links, screens, screen, item)
  }
}

// Returns the first in the module.
pub fn find_stray(links: Links, screens: [Screen], grouped: Grouping) -> Stray? {
  proved require is_exact(links, screens, grouped)
  claim match result {
    some(stray) => is_stray(links, screens, stray.item, stray.target)
    none => every item: Int, target: Int { not is_stray(links, screens, item, target) }
  }

  screen_of = screens_by_entry(screens.map(screen => screen.entries))
  for link in later_links(links) {
    group = grouped.groups[grouped.of_item[link.item]]
    if not screen_of.has(link.target) and not group.screens.is_empty() {
      return Stray { item: link.item, target: link.target }
    }
  }

  none
}

data LaterLink { item: ItemId, target: ItemId }

// Lists the later links, in the module's order.
fn later_links(links: Links) -> List<LaterLink> {
  claim every link in result { links.names_later(link.item, link.target) }
  claim every from: Int, to: Int {
    if links.names_later(from, to) {
      any link in result { link.item == from and link.target == to }
    }
  }

  var found = List<LaterLink>()
  for item in 0..links.starts.size - 1 {
    invariant every from in 0..item {
      every to: Int {
        if links.names_later(from, to) {
          any link in found { link.item == from and link.target == to }
        }
      }
    }

    for at in links.starts[item]..links.starts[item + 1] {
      if links.all[at].is_later {
        found.push(LaterLink { item: u32(item), target: links.all[at].target })
      }
    }
  }

  found
}

// Takes each screen's entry points, and returns the first screen that lists each of them.
pub fn screens_by_entry(entries: [List<ItemId>]) -> Map<ItemId, Size> {
  claim every listed in entries {
    every entry in listed { result.has(entry) }
  }

  claim every entry, screen in result {
    screen < entries.size
      and entries[screen].has(entry)
      and every earlier in 0..screen { not entries[earlier].has(entry) }
  }

  var found = Map<ItemId, Size>()
  for screen, listed in entries {
    for entry in listed {
      if not found.has(entry) { found[entry] = screen }
    }
  }

  found
}

// Whether this is the first screen that has the item as an entry point.
pub spec fn is_screen_of(screens: [Screen], screen: Int, item: Int) -> Bool {
  is_entry(screens, screen, item)
    and every earlier in 0..screen { not is_entry(screens, earlier, item) }
}

// An item in the first download counts for the first screen alone.
spec fn counts_for(links: Links, screens: [Screen], screen: Int, item: Int) -> Bool {
  needs(links, screens, screen, item) and (screen == 0 or not needs(links, screens, 0, item))
}

pub spec fn leads_to(links: Links, screens: [Screen], from: Int, to: Int) -> Bool {
  opaque

  from != to and any item: Int, target: Int {
    links.names_later(item, target)
      and counts_for(links, screens, from, item)
      and is_screen_of(screens, to, target)
  }
}

// Returns the screens that each screen leads to. It goes by the groups and not the chunks, since a
// merged chunk may hold links that one of its screens can't reach.
pub fn find_leads(links: Links, screens: [Screen], grouped: Grouping) -> List<BitSet> {
  proved require is_exact(links, screens, grouped)
  claim result.size == screens.size and every from, set in result {
    every to: Int { set.has(to) == leads_to(links, screens, from, to) }
  }

  screen_of = screens_by_entry(screens.map(screen => screen.entries))
  found = later_links(links)

  // Collected by where they lead, a link's screens are added 64 at a time.
  var sources = List.filled(screens.size, BitSet.new())
  for at, link in found {
    invariant sources.size == screens.size and every to, set in sources {
      every from: Int {
        set.has(from) == any done in 0..at {
          counts_for(links, screens, from, found[done].item)
            and is_screen_of(screens, to, found[done].target)
        }
      }
    }

    to = screen_of.get(link.target) else continue  // Only a link that no screen reaches has none.
    group = grouped.groups[grouped.of_item[link.item]]
    if group.is_first_download() {
      sources[to].add(0)
    } else {
      sources[to].add_all(group.screens.bits)
    }
  }

  turn_around(sources)
}

// Turns the screens that lead to each into the others that each leads to.
fn turn_around(sources: [BitSet]) -> List<BitSet> {
  claim result.size == sources.size and every from, set in result {
    every to: Int {
      set.has(to) == (0 <= to < sources.size and to != from and sources[to].has(from))
    }
  }

  var leads = List.filled(sources.size, BitSet.new())
  for to, set in sources {
    invariant leads.size == sources.size and every from, lead in leads {
      every done: Int {
        lead.has(done) == (0 <= done < to and done != from and sources[done].has(from))
      }
    }

    members = set.list()
    spec before = leads
    for at, from in members {
      invariant leads.size == sources.size and every screen, lead in leads {
        every n: Int {
          lead.has(n)
            == (before[screen].has(n)
              or (n == to and n != screen and members[..at].has(Size(screen))))
        }
      }

      if from != to { leads[from].add(to) }
    }
  }

  leads
}
