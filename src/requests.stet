// Merges groups of any size, to bring each screen down to a number of requests. The allowance still
// holds, so a screen stays over that number if no two of its groups fit together.
import bitset { BitSet }
import ./ledger { Ledger, request_count }
import ./merging

pub type Target = Int where it >= 1, "must be at least 1"

// One of the groups that a screen requests. No merge with a larger one fits for less than `floor`.
data Candidate { id: u32, screen_count: Size, bytes: Size, floor: F64 = 0.0 }

// `members` has the smallest first. `misses` counts the searches that found no partner, in this
// pool or in the ones that it came from.
data Pool { members: List<Candidate>, misses: Size = 0 }

// Two candidates can only be merged if they're in the same pool.
data Pools { all: List<Pool> = [], pool_of: Map<u32, Size> = Map() }

pub fn reduce(edit book: Ledger, target: Target) {
  claim identical(book.original, old book.original) and book.allowance == old book.allowance
  claim book.unused.size == old book.unused.size

  // No screen gains a request.
  claim every screen: Int {
    request_count(book.groups, screen) <= request_count(old book.groups, screen)
  }

  // Nothing changes unless a screen is over the target.
  claim if (every screen in 0..book.unused.size {
    request_count(old book.groups, screen) <= target
  }) {
    identical(book, old book)
  }

  // With thousands of screens, a group's set is mostly empty, and a list is far quicker to go
  // through.
  var screens_of = book.groups.map(group => group.screens.list())
  for screen in screens_over(screens_of, book.unused.size, target) {
    reduce_screen(edit book, edit screens_of, screen, target)
  }
}

// Lists the screens that start out over the target. No other can end up over it.
fn screens_over(screens_of: [List<Size>], screen_count: Size, target: Target) -> List<Size> {
  claim every screen in result { screen < screen_count }

  var requests = List.filled(screen_count, 0)
  for screens in screens_of {
    if screens.first() == 0 { continue }  // It's the first download.
    for screen in screens { requests[screen] += 1 }
  }

  List.filled_by(screen_count, screen => Size(screen)).filter(screen => requests[screen] > target)
}

// Merges the cheapest pair that fits, again and again.
//
// Pricing every pair for every merge would take cubic time. So each candidate has a floor instead.
// A merge makes no other pair fit or change its price, so only the merged group's pairs need new
// floors. If the candidate with the lowest floor has a partner at that price, no pair is cheaper.
//
// A pair counts only toward its smaller member's floor. Otherwise the smallest would often be
// everyone's best partner, and they'd all have to search again once it was taken.
fn reduce_screen(edit book: Ledger, edit screens_of: [List<Size>], screen: Size, target: Target) {
  proved require book.is_listed(screens_of)
  claim book.is_listed(screens_of)
  claim identical(book.original, old book.original) and book.allowance == old book.allowance
  claim book.unused.size == old book.unused.size
  claim every other: Int {
    request_count(book.groups, other) <= request_count(old book.groups, other)
  }

  claim if request_count(old book.groups, screen) <= target { identical(book, old book) }

  candidates = candidates_for(book, screen)
  var requests = candidates.size
  if requests <= target { return }

  var pools = Pools {}
  var floors = Heap.of(candidates, is_before)
  pools.add(Pool { members: candidates })
  while requests > target and floors.pop(is_before) is some(candidate) {
    at = pools.pool_of.get(candidate.id) else panic("every candidate is in a pool")
    edit pool = pools.all[at].members
    place = pool.partition_point(other => is_smaller(other, candidate))
    if pool.get(place) != candidate { continue }  // It has been merged, or has a new floor.
    (price, partner) = best_partner(book, screens_of, pool[place + 1..], candidate) else {
      pool[place].floor = F64.infinity()
      pools.count_miss(at, book)
      continue
    }

    if price > candidate.floor {
      pool[place].floor = price
      floors.push(pool[place], is_before)
      continue
    }

    book.merge(partner, candidate.id)
    screens_of[candidate.id] = book.groups[candidate.id].screens.list()
    screens_of[partner] = []
    requests -= 1
    pool.retain(other => other.id != partner and other.id != candidate.id)
    add_merged(book, screens_of, Candidate.of(book, candidate.id), edit pool, edit floors)
  }
}

// Gives a merged group its place in the pool, and lowers the floors of the smaller ones to suit.
fn add_merged(
  book: Ledger,
  screens_of: [List<Size>],
  merged: Candidate,
  edit pool: List<Candidate>,
  edit floors: Heap<Candidate>,
) {
  proved require book.is_listed(screens_of)

  place = pool.partition_point(other => is_smaller(other, merged))
  for edit other in pool[..place] {
    price = price_of_pair(book, screens_of, merged, other)
    if price < other.floor and book.can_merge_listed(other.id, merged.id, screens_of) {
      other.floor = price
      floors.push(other, is_before)
    }
  }

  pool.insert(place, merged)
  floors.push(merged, is_before)
}

// Lists the groups that the screen requests, smallest first.
fn candidates_for(book: Ledger, screen: Size) -> List<Candidate> {
  claim result.size == request_count(book.groups, screen)

  var candidates = List<Candidate>()
  for id, group in book.groups {
    if group.is_request_of(screen) { candidates.push(Candidate.of(book, u32(id))) }
  }

  candidates.sort_by_int(candidate => candidate.bytes)
  candidates
}

fn Pools.add(edit self, take pool: Pool) {
  for candidate in pool.members { @pool_of[candidate.id] = @all.size }
  @all.push(pool)
}

fn Pools.count_miss(edit self, at: Size, book: Ledger) {
  // Merges only use up the allowance and make groups larger, so these will never have a partner.
  edit pool = @all[at]
  finished = pool.members.find_where(member => member.floor < F64.infinity()) else pool.members.size
  pool.members.remove_range(0, finished)

  // Dividing a pool can cost as much as many searches, so it's only done when the misses double.
  pool.misses += 1
  if (pool.misses & (pool.misses - 1)) == 0 { @divide(at, book) }
}

// A screen with no room for a pool's smallest has none for the rest, so two of them can only merge
// if it needs both or neither. Once the allowance runs low, that saves trying nearly every pair.
fn Pools.divide(edit self, at: Size, book: Ledger) {
  [smallest, _, ..] = @all[at].members else return
  var full_screens = BitSet.new()
  for screen in 0..book.unused.size {
    if book.room(screen) < smallest.bytes { full_screens.add(screen) }
  }

  parts = replace(edit @all[at].members, []).group_by(candidate => {
    var shared = copy full_screens
    shared.retain_all(book.groups[candidate.id].screens)
    copy shared.key()
  })

  for _, part in parts { @add(Pool { members: part, misses: @all[at].misses }) }
}

fn Candidate.of(book: Ledger, id: u32) -> Candidate {
  Candidate { id, screen_count: book.groups[id].screens.count(), bytes: book.groups[id].bytes }
}

fn is_smaller(a: Candidate, b: Candidate) -> Bool { (a.bytes, a.id) < (b.bytes, b.id) }

fn is_before(a: Candidate, b: Candidate) -> Bool {
  (a.floor, a.bytes, a.id) < (b.floor, b.bytes, b.id)
}

// Returns the lowest price of a merge that fits, and the partner for it. The candidates come
// smallest first, so the cheap ones tend to be early, and the allowance seldom has to be checked.
fn best_partner(
  book: Ledger,
  screens_of: [List<Size>],
  larger: [Candidate],
  one: Candidate,
) -> (F64, u32)? {
  proved require book.is_listed(screens_of)
  claim if result is some((_, partner)) { book.has_room(partner, one.id) }

  var best: u32? = none, best_price = F64.infinity()
  for other in larger {
    price = price_of_pair(book, screens_of, one, other)
    if price < best_price and book.can_merge_listed(other.id, one.id, screens_of) {
      (best, best_price) = (other.id, price)
      if price <= one.floor { break }
    }
  }

  (best_price, try best)
}

// In a search, `one` stays the same, so its set stays in the cache. Comparing whole sets takes a
// step for every 64 screens, however few the other has.
inline fn price_of_pair(
  book: Ledger,
  screens_of: [List<Size>],
  one: Candidate,
  other: Candidate,
) -> F64 {
  screens = book.groups[one.id].screens
  shared = if other.screen_count < book.unused.size / 64 {
    screens_of[other.id].count(screen => screens.has(screen))
  } else {
    screens.count_shared(book.groups[other.id].screens)
  }

  merging.price_of((one.screen_count, one.bytes), (other.screen_count, other.bytes), shared)
}
