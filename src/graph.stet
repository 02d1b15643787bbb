// Which items each item names, by a call or a reference. Later links are in the table too, but no
// route goes through one.
import ./bytecode { ItemId }

// `site` is where the instruction that has the link starts, within its item's body.
pub data Link { site: u32, target: ItemId, is_later: Bool }

// The links of item n are those from `starts[n]` up to `starts[n + 1]`, in the order of their
// sites.
pub data Links { starts: List<Size>, all: List<Link> }

pub fn Links.of(self, item: ItemId) -> [Link] {
  require item < @starts.size - 1, @starts[item] <= @starts[Int(item) + 1] <= @all.size
  claim every link in result { link.is_later or @leads_to(item, link.target) }

  prove every at in @starts[item]..@starts[Int(item) + 1] {
    @all[at].is_later or @leads_to(item, @all[at].target)
  } by {
    link_leads(self, item, at)
  }

  @all[@starts[item]..@starts[Int(item) + 1]]
}

// Whether item `from` calls or refers to item `to`, other than by a later link.
pub spec fn Links.names(self, from: Int, to: Int) -> Bool {
  0 <= from < @starts.size - 1 and any at in @starts[from]..@starts[from + 1] {
    at < @all.size and @all[at].target == to and not @all[at].is_later
  }
}

pub spec fn Links.names_later(self, from: Int, to: Int) -> Bool {
  0 <= from < @starts.size - 1 and any at in @starts[from]..@starts[from + 1] {
    at < @all.size and @all[at].target == to and @all[at].is_later
  }
}

// Items in order, with no limit on how many.
pub spec data Route { items: List<ItemId> }

// Whether the route goes from one item to the other, and each item on it names the next.
pub spec fn Links.is_route(self, from: Int, to: Int, items: [ItemId]) -> Bool {
  items.size > 0
    and items[0] == from
    and items[items.size - 1] == to
    and every step in 1..items.size { @names(items[step - 1], items[step]) }
}

pub spec fn Links.leads_to(self, from: Int, to: Int) -> Bool {
  opaque

  any route: Route { @is_route(from, to, route.items) }
}

pub spec fn Links.reaches(self, entries: [ItemId], item: Int) -> Bool {
  any entry in entries { @leads_to(entry, item) }
}

pub proof fn leads_to_itself(links: Links, item: ItemId) {
  claim links.leads_to(item, item)

  found_route(links, item, item, Route { items: [item] })
}

pub proof fn link_leads(links: Links, from: ItemId, at: Int) {
  require from + 1 < links.starts.size, links.starts[from] <= at < links.starts[from + 1]
  require at < links.all.size
  claim links.all[at].is_later or links.leads_to(from, links.all[at].target)

  if links.all[at].is_later { return }
  prove links.names(from, links.all[at].target)

  found_route(links, from, links.all[at].target, Route { items: [from, links.all[at].target] })
}

pub proof fn routes_join(links: Links, from: Int, via: Int, to: Int) {
  about links.leads_to(from, via), links.leads_to(via, to)
  claim if links.leads_to(from, via) and links.leads_to(via, to) { links.leads_to(from, to) }

  prove every first: Route, second: Route {
    if links.is_route(from, via, first.items) and links.is_route(via, to, second.items) {
      links.leads_to(from, to)
    }
  } by {
    found_route(links, from, to, Route { items: first.items + second.items[1..] })
  }
}

proof fn found_route(links: Links, from: Int, to: Int, route: Route) {
  require links.is_route(from, to, route.items)
  claim links.leads_to(from, to)
}
