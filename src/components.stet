// Collapses each cycle of links into one node, so that a single pass in order can carry a fact from
// every item to all that it reaches. This is Tarjan's algorithm, with a stack of its own, since a
// chain of calls can be as long as the module.
import ./graph { Links }

pub data Edge { from: u32, to: u32 }

// Every edge into a component comes before every edge out of it.
pub data Components { count: Size, of_item: List<u32>, edges: List<Edge> }

// An item whose links are being followed. `lowest` is the earliest open visit that it reaches.
data Visit { item: u32, next_link: Size, lowest: u32 }

const unset = u32.max_value()

pub fn find(links: Links) -> Components {
  item_count = links.starts.size - 1
  var found = Components { count: 0, of_item: List.filled(item_count, unset), edges: [] }
  var visit_number = List.filled(item_count, unset), visited = u32(0)
  var path = List<Visit>(), open = List<u32>()

  for root in 0..item_count {
    if visit_number[root] != unset { continue }
    path.push(Visit { item: u32(root), next_link: links.starts[root], lowest: visited })
    while edit path.last() is some(visit) {
      if visit_number[visit.item] == unset {
        visit_number[visit.item] = visited
        visited += 1
        open.push(visit.item)
      }

      if visit.next_link < links.starts[visit.item + 1] {
        target = links.all[visit.next_link].target
        visit.next_link += 1
        if visit_number[target] == unset {
          path.push(Visit { item: target, next_link: links.starts[target], lowest: visited })
        } else if found.of_item[target] == unset {
          visit.lowest = min(visit.lowest, visit_number[target])
        }

        continue
      }

      done = path.pop() else panic("the loop found a visit")
      if done.lowest == visit_number[done.item] {
        first = open.find_last_where(item => item == done.item) else panic("the item is open")
        found.add(open[first..], links)
        open.truncate(first)
      } else {
        edit caller = path[path.size - 1]
        caller.lowest = min(caller.lowest, done.lowest)
      }
    }
  }

  // Each component was finished after all those that it links to.
  found.edges.reverse()
  found
}

fn Components.add(edit self, members: [u32], links: Links) {
  from = u32(@count)
  @count += 1
  for item in members { @of_item[item] = from }
  for item in members {
    for link in links.of(item) {
      to = @of_item[link.target]
      if to != from { @edges.push(Edge { from, to }) }
    }
  }
}
