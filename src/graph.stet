// Which items each item names, by a call or a reference.
import ./bytecode { ItemId }

// `site` is where the instruction that has the link starts, within its item's body.
pub data Link { site: u32, target: ItemId }

// The links of item n are those from `starts[n]` up to `starts[n + 1]`, in the order of their
// sites.
pub data Links { starts: List<Size>, all: List<Link> }

pub fn Links.of(self, item: Size) -> [Link] {
  require item + 1 < @starts.size, @starts[item] <= @starts[item + 1] <= @all.size

  @all[@starts[item]..@starts[item + 1]]
}

// Whether item `from` calls or refers to item `to`.
pub spec fn Links.names(self, from: Int, to: Int) -> Bool {
  0 <= from < @starts.size - 1
    and any at in @starts[from]..@starts[from + 1] { at < @all.size and @all[at].target == to }
}

// Whether the path starts at one of the entry points, and each item on it names the next.
pub spec fn Links.is_path(self, entries: [ItemId], path: [ItemId]) -> Bool {
  path.size > 0
    and entries.has(path[0])
    and every step in 1..path.size { @names(path[step - 1], path[step]) }
}
