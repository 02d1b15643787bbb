// Collapses each cycle of links into one node, so that a single pass in order can carry a fact from
// every item to all that it reaches. This is Tarjan's algorithm, with a stack of its own, since a
// chain of calls can be as long as the module.
import ./graph { Link, Links }

pub data Edge { from: u32, to: u32 }

// Every edge into a component comes before every edge out of it.
pub data Components {
  count: Size,
  of_item: List<u32>,
  edges: List<Edge>,
  leaders: ProofOnly<List<u32>>,  // one item of each component
}

// Marks an item that has no component yet, or no visit number.
const unset = u32.max_value()

// Items only share a component if they lead to each other, and an edge only joins two components if
// the first leads to the second. So a fact is never carried to an item that it shouldn't reach.
pub spec fn Components.follows(self, links: Links) -> Bool {
  opaque

  @leaders.size == @count
    and @count <= unset
    and (every item, component in @of_item {
      component == unset
        or (component < @count
          and links.leads_to(item, @leaders[component])
          and links.leads_to(@leaders[component], item))
    })
    and every edge in @edges {
      edge.to == unset
        or (edge.from < @count
          and edge.to < @count
          and links.leads_to(@leaders[edge.from], @leaders[edge.to]))
    }
}

pub fn find(links: Links) -> Components {
  claim result.of_item.size == links.starts.size - 1 and result.follows(links)

  item_count = links.starts.size - 1
  of_item = List.filled(item_count, unset)
  var search = Search {
    links,
    found: Components { count: 0, of_item, edges: [], leaders: proof_only([]) },
    visit_number: List.filled(item_count, unset),
  }

  for root in 0..item_count {
    if search.visit_number[root] == unset { search.enter(u32(root)) }
    while not search.path.is_empty() { search.step() }
  }

  // Each component was finished after all those that it links to.
  var found = take search.found
  found.edges.reverse()
  found
}

// An item whose links are being followed. `lowest` is the earliest open visit that it reaches.
data Visit { item: u32, next_link: Size, lowest: u32 }

type Search {
  links: read Links,
  found: Components,
  visit_number: List<u32>,
  visited: u32 = 0,
  path: List<Visit> = [],
  open: List<u32> = [],  // the items that have been visited, and have no component yet
}
  claim @found.follows(@links)
  claim @visit_number.size == @found.of_item.size == @links.starts.size - 1

  // The open items are in the order of their visits, and none is left out.
  claim every item in @open { item < @visit_number.size and @visit_number[item] < @visited }
  claim every late in 0..@open.size {
    every early in 0..late { @visit_number[@open[early]] < @visit_number[@open[late]] }
  }
  claim every item, number in @visit_number {
    number == unset or @found.of_item[item] != unset or any other in @open { other == item }
  }

  // Each item on the path leads to the later ones, and every open item leads to its end.
  claim every visit in @path {
    visit.item < @visit_number.size
      and visit.lowest <= @visit_number[visit.item] < @visited
      and @links.starts[visit.item] <= visit.next_link
  }
  claim every late in 0..@path.size {
    every early in 0..late + 1 { @links.leads_to(@path[early].item, @path[late].item) }
  }
  claim every item in @open {
    @path.size > 0 and @links.leads_to(item, @path[@path.size - 1].item)
  }

  // A visit leads to the open items that came after it, and those before it lead to its caller.
  claim every depth, visit in @path {
    every item in @open {
      if @visit_number[item] >= @visit_number[visit.item] {
        @links.leads_to(visit.item, item)
      } else {
        depth > 0 and @links.leads_to(item, @path[depth - 1].item)
      }
    }
  }

  // So a visit that reaches an item from before an earlier visit leads back to that one's caller.
  claim every late in 0..@path.size {
    every early in 0..late + 1 {
      if @path[late].lowest < @visit_number[@path[early].item] {
        early > 0 and @links.leads_to(@path[late].item, @path[early - 1].item)
      }
    }
  }

inline fn Search.enter(edit self, item: u32) {
  proved require item < @visit_number.size and @visit_number[item] == unset
  proved require @path.size == 0 or @links.leads_to(@path[@path.size - 1].item, item)
  claim identical(@links, old @links)

  proof graph.leads_to_itself(@links, item)
  @path.push(Visit { item, next_link: @links.starts[item], lowest: @visited })
  @open.push(item)
  @visit_number[item] = @visited
  @visited += 1
}

// Follows the next link of the item at the end of the path, or leaves it if there are no more.
inline fn Search.step(edit self) {
  require not @path.is_empty()
  claim identical(@links, old @links)

  top = @path.size - 1
  visit = @path[top]
  if visit.next_link >= @links.starts[visit.item + 1] {
    if visit.lowest == @visit_number[visit.item] { @close_component() } else { @leave() }
    return
  }

  Link { target, is_later, .. } = @links.all[visit.next_link]
  proof graph.link_leads(@links, visit.item, visit.next_link)
  @path[top].next_link += 1
  if is_later { return }
  if @visit_number[target] == unset {
    @enter(target)
  } else if @found.of_item[target] == unset {
    @path[top].lowest = min(visit.lowest, @visit_number[target])
  }
}

// Leaves an item that leads back to its caller, and so will be in the same component.
inline fn Search.leave(edit self) {
  proved require @path.last() is some(top) and top.lowest < @visit_number[top.item]
  claim identical(@links, old @links)

  done = @path.pop() else panic("a visit is under way")
  edit caller = @path[@path.size - 1]
  caller.lowest = min(caller.lowest, done.lowest)
}

// Leaves an item that reaches no earlier open one. It and the later ones are a component.
inline fn Search.close_component(edit self) {
  claim identical(@links, old @links)

  done = @path.pop() else panic("a visit is under way")
  first = @open.find_last_where(item => item == done.item) else panic("the item is open")
  @found.add(@open[first..], @links)
  @open.truncate(first)
}

fn Components.add(edit self, members: [u32], links: Links) {
  require @count < unset
  proved require @follows(links) and members.size > 0
  proved require every item in members {
    links.leads_to(item, members[0]) and links.leads_to(members[0], item)
  }

  claim @follows(links) and @of_item.size == old @of_item.size
  claim every item, component in @of_item {
    component != unset
      or ((old @of_item)[item] == unset and every other in members { other != item })
  }

  from = u32(@count)
  @count += 1
  @leaders = proof_only(@leaders + [members[0]])
  for item in members { @of_item[item] = from }
  for item in members {
    for link in links.of(item) {
      if link.is_later { continue }
      to = @of_item[link.target]
      if to != from { @edges.push(Edge { from, to }) }
    }
  }
}
