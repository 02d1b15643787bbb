// Which items each item names, by a call or a reference.
import ./bytecode { ItemId }

// `site` is where the instruction that has the link starts, within its item's body.
pub data Link { site: u32, target: ItemId }

// The links of item n are those from `starts[n]` up to `starts[n + 1]`, in the order of their
// sites.
pub data Links { starts: List<Size>, all: List<Link> }

pub fn Links.of(self, item: Size) -> [Link] {
  require item + 1 < @starts.size, @starts[item] <= @starts[item + 1] <= @all.size

  @all[@starts[item]..@starts[item + 1]]
}
