// Keeps count of what merging costs each screen. Groups can only be merged through a Ledger, so no
// choice of merges can break the allowance, or add a byte to the first download.
import bitset { BitSet }
import ./grouping { Group, sizes_of }
import ./screen_set { ScreenSet }
import ./totals { total }

data Merge { from: u32, into: u32 }

// `groups` starts as a copy of `original`. A group that's merged into another is left empty.
pub type Ledger {
  pub readonly original: [Group],
  pub readonly groups: List<Group>,
  pub readonly unused: List<Size>,  // for each screen
  pub readonly allowance: Size,
  merges: List<Merge>,
}
  claim every screen, bytes in @unused { bytes <= allowed(screen, @allowance) }

  // A screen's count is exactly what the merges have added to its download.
  claim every screen in 0..@unused.size {
    download(@groups, screen) == download(@original, screen) + @unused[screen]
  }

  // A group is as large as the original groups that the merges have moved into it.
  claim @groups.size == @original.size
  claim every merge in @merges { merge.into < @groups.size }
  claim every host, group in @groups {
    group.bytes == total(sizes_of(@original), id => host_after(@merges, id) == host)
  }

// The first screen may gain nothing, whatever the allowance.
pub spec fn allowed(screen: Int, allowance: Int) -> Int {
  if screen == 0 { 0 } else { allowance }
}

pub spec fn download(groups: [Group], screen: Int) -> Int {
  groups.sum(group => if group.screens.has(screen) { group.bytes } else { 0 })
}

// How many groups a screen fetches, apart from the first screen's.
pub spec fn request_count(groups: [Group], screen: Int) -> Int {
  groups.count(group => group.screens.has(screen) and not group.screens.has(0))
}

// Where a group ends up after these merges.
spec fn host_after(merges: [Merge], group: Int) -> Int {
  claim result == group or any merge in merges { merge.into == result }

  first = merges.first() else return group
  host_after(merges[1..], if group == first.from { first.into } else { group })
}

proof fn one_more_merge(merges: [Merge], last: Merge, group: Int) {
  claim host_after(merges + [last], group)
    == if host_after(merges, group) == last.from { last.into } else { host_after(merges, group) }

  if merges.first() is some(first) {
    one_more_merge(merges[1..], last, if group == first.from { first.into } else { group })
  }
}

pub fn Ledger.new(groups: [Group], screen_count: Size, allowance: Size) -> Ledger {
  Ledger { original: groups, groups, unused: List.filled(screen_count, 0), allowance, merges: [] }
}

// Returns how many more unused bytes the screen may gain.
pub fn Ledger.room(self, screen: Size) -> Int {
  require screen < @unused.size

  if screen == 0 { 0 } else { @allowance - @unused[screen] }
}

// Returns the bytes that a screen would gain if the two groups became one.
fn gain(a: Group, b: Group, screen: Int) -> Size {
  if a.screens.has(screen) == b.screens.has(screen) { return 0 }
  if a.screens.has(screen) { b.bytes } else { a.bytes }
}

// Whether every screen would stay within the allowance if the two groups became one.
pub spec fn Ledger.has_room(self, a: Int, b: Int) -> Bool {
  opaque

  0 <= a < @groups.size and 0 <= b < @groups.size and every screen in 0..@unused.size {
    @unused[screen] + gain(@groups[a], @groups[b], screen) <= allowed(screen, @allowance)
  }
}

// It looks only at the two groups' own screens, however many others there are.
pub inline fn Ledger.can_merge(self, a: Size, b: Size) -> Bool {
  require a < @groups.size, b < @groups.size
  claim result == @has_room(a, b)

  @can_take(@groups[a].screens, @groups[b]) and @can_take(@groups[b].screens, @groups[a])
}

// Whether each of these screens already has the group, or has room for it.
inline fn Ledger.can_take(self, screens: ScreenSet, group: Group) -> Bool {
  screens.all(screen => group.bytes <= @room(screen) or group.screens.has(screen))
}

pub fn Ledger.merge(edit self, from: u32, into: u32) {
  require from != into, from < @groups.size, into < @groups.size
  proved require @has_room(from, into)
  claim identical(@original, old @original) and @allowance == old @allowance
  claim @unused.size == old @unused.size
  claim every screen: Int { not @groups[from].screens.has(screen) }
  claim every id, group in @groups {
    id == from or id == into or identical(group, (old @groups)[id])
  }

  claim every screen: Int {
    request_count(@groups, screen) <= request_count(old @groups, screen)
  }

  for screen in 0..@unused.size {
    @unused[screen] += gain(@groups[from], @groups[into], screen)
  }

  absorbed = replace(edit @groups[from], Group { screens: ScreenSet(BitSet.new()), bytes: 0 })
  @groups[into].screens.add_all(absorbed.screens)
  @groups[into].bytes += absorbed.bytes
  prove every id in 0..@groups.size {
    host_after(@merges + [Merge { from, into }], id)
      == if host_after(@merges, id) == from { into } else { host_after(@merges, id) }
  } by {
    one_more_merge(@merges, Merge { from, into }, id)
  }

  @merges.push(Merge { from, into })

  // The merged group has what the two had, and every other keeps its own.
  prove every host in 0..@groups.size {
    total(sizes_of(@original), id => host_after(@merges, id) == host)
      == if host == from {
        0
      } else if host == into {
        (old @groups)[from].bytes + (old @groups)[into].bytes
      } else {
        (old @groups)[host].bytes
      }
  }
}

// Returns, for each original group, the group that now holds it.
pub fn Ledger.hosts(self) -> List<u32> {
  claim totals.adds_up(sizes_of(@original), result, sizes_of(@groups))

  // A group's host may itself have been merged later, so the last merges are followed first.
  var host = List.filled_by(@groups.size, id => u32(id))
  for at, merge in reverse @merges {
    invariant host.size == @groups.size
    invariant every id in 0..host.size { host[id] == host_after(@merges[at..], id) }

    host[merge.from] = host[merge.into]
  }

  host
}
