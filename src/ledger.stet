// Keeps count of what merging costs each screen. Groups can only be merged through a Ledger, so no
// choice of merges can break the allowance.
import bitset { BitSet }
import ./grouping { Group }

// `groups` starts as a copy of `original`. A group that's merged into another is left empty.
pub type Ledger {
  pub readonly original: [Group],
  pub readonly groups: List<Group>,
  pub readonly unused: List<Size>,  // for each screen
  pub readonly allowance: Size,
}
  claim every bytes in @unused { bytes <= @allowance }

  // A screen's count is exactly what the merges have added to its download.
  claim every screen in 0..@unused.size {
    download(@groups, screen) == download(@original, screen) + @unused[screen]
  }

pub spec fn download(groups: [Group], screen: Int) -> Int {
  groups.sum(group => if group.screens.has(screen) { group.bytes } else { 0 })
}

pub fn Ledger.new(groups: [Group], screen_count: Size, allowance: Size) -> Ledger {
  Ledger { original: groups, groups, unused: List.filled(screen_count, 0), allowance }
}

// Returns how many more unused bytes the screen may gain.
pub fn Ledger.room(self, screen: Size) -> Int { @allowance - @unused[screen] }

// Returns the bytes that a screen would gain if the two groups became one.
fn gain(a: Group, b: Group, screen: Int) -> Size {
  if a.screens.has(screen) == b.screens.has(screen) { return 0 }
  if a.screens.has(screen) { b.bytes } else { a.bytes }
}

// Whether every screen would stay within the allowance if the two groups became one.
pub spec fn Ledger.has_room(self, a: Int, b: Int) -> Bool {
  opaque

  0 <= a < @groups.size and 0 <= b < @groups.size and every screen in 0..@unused.size {
    @unused[screen] + gain(@groups[a], @groups[b], screen) <= @allowance
  }
}

pub fn Ledger.can_merge(self, a: Size, b: Size) -> Bool {
  require a < @groups.size, b < @groups.size
  claim result == @has_room(a, b)

  every screen in 0..@unused.size { gain(@groups[a], @groups[b], screen) <= @room(screen) }
}

pub fn Ledger.merge(edit self, from: Size, into: Size) {
  require from != into, from < @groups.size, into < @groups.size
  proved require @has_room(from, into)

  for screen in 0..@unused.size {
    @unused[screen] += gain(@groups[from], @groups[into], screen)
  }

  absorbed = replace(edit @groups[from], Group { screens: BitSet.new(), bytes: 0 })
  @groups[into].screens.add_all(absorbed.screens)
  @groups[into].bytes += absorbed.bytes
}
