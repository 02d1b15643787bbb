// Merges groups of any size, to bring each screen down to a number of requests. The allowance still
// holds, so a screen stays over that number if no two of its groups fit together.
import bitset { BitSet }
import ./ledger { Ledger, request_count }
import ./merging

pub type Target = Int where it >= 1, "must be at least 1"

// One of the groups that a screen requests.
data Candidate { id: u32, screen_count: Size, bytes: Size }

// Two candidates can only be merged if they're in the same pool. Each pool has its smallest first.
data Pools { members: List<List<Candidate>> = [], pool_of: Map<u32, Size> = Map() }

pub fn reduce(edit book: Ledger, target: Target) {
  claim identical(book.original, old book.original) and book.allowance == old book.allowance
  claim book.unused.size == old book.unused.size

  // No screen gains a request.
  claim every screen: Int {
    request_count(book.groups, screen) <= request_count(old book.groups, screen)
  }

  // Nothing changes unless a screen is over the target.
  claim if (every screen in 0..book.unused.size {
    request_count(old book.groups, screen) <= target
  }) {
    identical(book, old book)
  }

  for screen in 0..book.unused.size { reduce_screen(edit book, screen, target) }
}

// Merges the cheapest pair that fits, again and again.
//
// Pricing every pair for every merge would take cubic time. So each candidate has a floor instead,
// and no pair that fits is cheaper than both of its floors. A merge keeps that true, since it makes
// no other pair fit or change its price, and the merged group starts again from 0. So if the
// candidate with the lowest floor has a partner at that price, no pair is cheaper.
fn reduce_screen(edit book: Ledger, screen: Size, target: Target) {
  claim identical(book.original, old book.original) and book.allowance == old book.allowance
  claim book.unused.size == old book.unused.size
  claim every other: Int {
    request_count(book.groups, other) <= request_count(old book.groups, other)
  }

  claim if request_count(old book.groups, screen) <= target { identical(book, old book) }

  candidates = candidates_for(book, screen)
  var requests = candidates.size
  if requests <= target { return }

  var pools = Pools {}
  var floors = Heap.of(candidates.map(candidate => (0.0, candidate)), is_before)
  pools.add(candidates)
  while requests > target and floors.pop(is_before) is some((floor, candidate)) {
    if book.groups[candidate.id].screens.is_empty() { continue }  // It was merged into another.
    at = pools.pool_of.get(candidate.id) else panic("every candidate is in a pool")
    edit pool = pools.members[at]
    (price, partner) = best_partner(book, pool, candidate, floor) else {
      // Merges only use up the allowance and make groups larger, so it will never have one.
      pool.retain(other => other.id != candidate.id)
      pools.divide(at, book)
      continue
    }

    if price > floor {
      floors.push((price, candidate), is_before)
      continue
    }

    book.merge(partner, candidate.id)
    requests -= 1
    merged = Candidate.of(book, candidate.id)
    pool.retain(other => other.id != partner and other.id != merged.id)
    pool.insert(pool.partition_point(other => other.bytes < merged.bytes), merged)
    floors.push((0.0, merged), is_before)
  }
}

// Lists the groups that the screen requests, smallest first.
fn candidates_for(book: Ledger, screen: Size) -> List<Candidate> {
  claim result.size == request_count(book.groups, screen)

  var candidates = List<Candidate>()
  for id, group in book.groups {
    if group.is_request_of(screen) { candidates.push(Candidate.of(book, u32(id))) }
  }

  candidates.sort_by_int(candidate => candidate.bytes)
  candidates
}

fn Pools.add(edit self, take pool: List<Candidate>) {
  for candidate in pool { @pool_of[candidate.id] = @members.size }
  @members.push(pool)
}

// A screen with no room for a pool's smallest has none for the rest, so two of them can only merge
// if it needs both or neither. Once the allowance runs low, that saves trying nearly every pair.
fn Pools.divide(edit self, at: Size, book: Ledger) {
  [smallest, _, ..] = @members[at] else return
  var full_screens = BitSet.new()
  for screen in 0..book.unused.size {
    if book.room(screen) < smallest.bytes { full_screens.add(screen) }
  }

  parts = replace(edit @members[at], []).group_by(candidate => {
    var shared = copy full_screens
    shared.retain_all(book.groups[candidate.id].screens)
    copy shared.key()
  })

  for _, part in parts { @add(part) }
}

fn Candidate.of(book: Ledger, id: u32) -> Candidate {
  Candidate { id, screen_count: book.groups[id].screens.count(), bytes: book.groups[id].bytes }
}

fn is_before(a: (F64, Candidate), b: (F64, Candidate)) -> Bool {
  (a.0, a.1.bytes, a.1.id) < (b.0, b.1.bytes, b.1.id)
}

// Returns the lowest price of a merge that fits, and the partner for it. The candidates come
// smallest first, so the cheap ones tend to be early, and the allowance seldom has to be checked.
// None is cheaper than `floor`.
fn best_partner(book: Ledger, candidates: [Candidate], one: Candidate, floor: F64) -> (F64, u32)? {
  claim if result is some((_, partner)) { book.has_room(partner, one.id) }

  group = book.groups[one.id]
  screens = group.screens.list()
  var best: u32? = none, best_price = F64.infinity()
  for other in candidates {
    if other.id == one.id { continue }
    shared = merging.count_shared(group, screens, book.groups[other.id])
    price =
      merging.price_of((one.screen_count, one.bytes), (other.screen_count, other.bytes), shared)
    if price < best_price and book.can_merge(other.id, one.id) {
      (best, best_price) = (other.id, price)
      if price <= floor { break }
    }
  }

  (best_price, try best)
}
