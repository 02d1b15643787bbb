// Merges groups that are too small to deserve a request, smallest first.
//
// One attempt for each is enough. Merges only use up the allowance and make groups larger, so two
// groups that can't be merged now can never end up together. A group that finds no partner is
// therefore finished, and every group still in the search is at least as large as the one in hand.
//
// That also narrows the search. A screen with no room for the group in hand has none for any other,
// so from then on, two groups can only merge if it needs both or neither. The candidates are kept
// in rows that agree on all such screens, and a partner is only sought in the same row.
import ./grouping { Group }
import ./ledger { Ledger }
import ./rows { Rows }

pub data Limits {
  min_bytes: Int,   // a group whose records are smaller than this should be merged
  allowance: Size,  // the unused bytes that each screen may gain, over all merges
}

// Once a partner has been found, only this many of the nearest groups are tried for a better one.
const search_window = 512

pub fn merge_small(groups: [Group], screen_count: Size, limits: Limits) -> Ledger {
  claim identical(result.original, groups)
  claim result.unused.size == screen_count and result.allowance == limits.allowance

  var book = Ledger.new(groups, screen_count, limits.allowance)
  var roomy_screens = List.filled_by(screen_count, screen => Size(screen))
  var small = Heap<(Size, u32)>()

  // In this order, groups with similar screens tend to be near each other.
  var candidates = List.filled_by(groups.size, id => u32(id))
  candidates.retain(id => is_mergeable(groups[id]))
  candidates.sort_with((a, b) => groups[a].screens.bits.key() < groups[b].screens.bits.key())
  var peers = Rows.new(candidates, groups.size)
  for id in candidates { small.push((groups[id].bytes, id), is_before) }

  while small.pop(is_before) is some((bytes, id)) and bytes < limits.min_bytes {
    if bytes != book.groups[id].bytes { continue }  // It has grown, and is in the heap again.
    for screen in roomy_screens {
      if book.room(screen) < bytes { peers.divide(peer => book.groups[peer].screens.has(screen)) }
    }

    roomy_screens.retain(screen => book.room(screen) >= bytes)
    if best_partner(book, peers, id) is some(partner) {
      book.merge(id, partner)
      small.push((book.groups[partner].bytes, partner), is_before)
    }

    peers.remove(id)
  }

  book
}

fn is_before(a: (Size, u32), b: (Size, u32)) -> Bool { a < b }

// The first download is kept as small as it can be, and what no screen needs is never downloaded.
fn is_mergeable(group: Group) -> Bool {
  not group.is_first_download() and not group.screens.is_empty()
}

// Returns the partner with the lowest price, among those that fit.
fn best_partner(book: Ledger, peers: Rows, id: u32) -> u32? {
  claim if result is some(partner) { book.has_room(id, partner) }

  group = book.groups[id]
  var best: u32? = none, best_price = F64.infinity(), tried = 0
  peers.visit_outward(id, peer => {
    price = price_of(group, book.groups[peer])
    if price < best_price and book.can_merge(id, peer) { (best, best_price) = (peer, price) }
    tried += 1
    best is none or tried < search_window
  })

  best
}

// Returns the unused bytes that a merge adds for each request that it saves, over all the screens.
// Groups with no screen in common would save none, so their price is infinite.
pub inline fn price_of(one: Group, other: Group) -> F64 {
  shared = one.screens.count_shared(other.screens)
  unused = F64(one.screens.size - shared) * F64(other.bytes)
    + F64(other.screens.size - shared) * F64(one.bytes)
  unused / F64(shared)
}
