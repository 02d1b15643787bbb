// Merges groups of any size, to bring each screen down to a number of requests. The allowance still
// holds, so a screen stays over that number if no two of its groups fit together.
import bitset { BitSet }
import ./ledger { Ledger, request_count }
import ./merging

pub type Target = Int where it >= 1, "must be at least 1"

// One of the groups that a screen requests. No merge with a larger one fits for less than `floor`.
data Candidate { id: u32, bytes: Size, floor: F64 = 0.0 }

// `members` has the smallest first. `misses` counts the searches that found no partner, in this
// pool or in the ones that it came from.
data Pool { members: List<Candidate>, misses: Size = 0 }

// Two candidates can only be merged if they're in the same pool.
data Pools { all: List<Pool> = [], pool_of: Map<u32, Size> = Map() }

pub fn reduce(edit book: Ledger, target: Target) {
  claim identical(book.original, old book.original) and book.allowance == old book.allowance
  claim book.unused.size == old book.unused.size

  // No screen gains a request.
  claim every screen: Int {
    request_count(book.groups, screen) <= request_count(old book.groups, screen)
  }

  // Nothing changes unless a screen is over the target.
  claim if (every screen in 0..book.unused.size {
    request_count(old book.groups, screen) <= target
  }) {
    identical(book, old book)
  }

  for screen in screens_over(book, target) { reduce_screen(edit book, screen, target) }
}

// Lists the screens that start out over the target. No other can end up over it.
fn screens_over(book: Ledger, target: Target) -> List<Size> {
  claim every screen in result { screen < book.unused.size }

  var requests = List.filled(book.unused.size, 0)
  for group in book.groups {
    if group.is_first_download() { continue }
    for screen in group.screens.list() { requests[screen] += 1 }
  }

  List.filled_by(requests.size, screen => Size(screen)).filter(screen => requests[screen] > target)
}

// Merges the cheapest pair that fits, again and again.
//
// Pricing every pair for every merge would take cubic time. So each candidate has a floor instead.
// A merge makes no other pair fit or change its price, so only the merged group's pairs need new
// floors. If the candidate with the lowest floor has a partner at that price, no pair is cheaper.
//
// A pair counts only toward its smaller member's floor. Otherwise the smallest would often be
// everyone's best partner, and they'd all have to search again once it was taken.
fn reduce_screen(edit book: Ledger, screen: Size, target: Target) {
  claim identical(book.original, old book.original) and book.allowance == old book.allowance
  claim book.unused.size == old book.unused.size
  claim every other: Int {
    request_count(book.groups, other) <= request_count(old book.groups, other)
  }

  claim if request_count(old book.groups, screen) <= target { identical(book, old book) }

  candidates = candidates_for(book, screen)
  var requests = candidates.size
  if requests <= target { return }

  var pools = Pools {}
  var floors = Heap.of(candidates, is_before)
  pools.add(Pool { members: candidates })
  while requests > target and floors.pop(is_before) is some(candidate) {
    at = pools.pool_of.get(candidate.id) else panic("every candidate is in a pool")
    edit pool = pools.all[at].members
    place = place_in(pool, candidate)
    if pool.get(place) != candidate { continue }  // It has been merged, or has a new floor.
    (price, partner) = best_partner(book, pool[place + 1..], candidate) else {
      pool[place].floor = F64.infinity()
      pools.all[at].drop_finished()
      pools.all[at].misses += 1
      if pools.all[at].is_due_to_divide() { pools.divide(at, book) }
      continue
    }

    if price > candidate.floor {
      pool[place].floor = price
      floors.push(pool[place], is_before)
      continue
    }

    pool.remove(place_in(pool, Candidate.of(book, partner)))
    pool.remove(place)
    book.merge(partner, candidate.id)
    requests -= 1
    add_merged(book, Candidate.of(book, candidate.id), edit pool, edit floors)
  }
}

// Gives a merged group its place in the pool, and lowers the floors of the smaller ones to suit.
fn add_merged(
  book: Ledger,
  merged: Candidate,
  edit pool: List<Candidate>,
  edit floors: Heap<Candidate>,
) {
  place = place_in(pool, merged)
  group = book.groups[merged.id]
  for edit other in pool[..place] {
    price = merging.price_of(group, book.groups[other.id])
    if price < other.floor and book.can_merge(other.id, merged.id) {
      other.floor = price
      floors.push(other, is_before)
    }
  }

  pool.insert(place, merged)
  floors.push(merged, is_before)
}

// Lists the groups that the screen requests, smallest first.
fn candidates_for(book: Ledger, screen: Size) -> List<Candidate> {
  claim result.size == request_count(book.groups, screen)

  var candidates = List<Candidate>()
  for id, group in book.groups {
    if group.is_request_of(screen) { candidates.push(Candidate.of(book, u32(id))) }
  }

  candidates.sort_by_int(candidate => candidate.bytes)
  candidates
}

fn Pools.add(edit self, take pool: Pool) {
  for candidate in pool.members { @pool_of[candidate.id] = @all.size }
  @all.push(pool)
}

// Drops the smallest members, as far as the first that may still have a partner. Merges only use up
// the allowance and make groups larger, so those before it will never have one.
fn Pool.drop_finished(edit self) {
  finished = @members.find_where(member => member.floor < F64.infinity()) else @members.size
  @members.remove_range(0, finished)
}

// Dividing a pool can cost as much as many searches, so it's only done when the misses double.
fn Pool.is_due_to_divide(self) -> Bool { (@misses & (@misses - 1)) == 0 }

// A screen with no room for a pool's smallest has none for the rest, so two of them can only merge
// if it needs both or neither. Once the allowance runs low, that saves trying nearly every pair.
fn Pools.divide(edit self, at: Size, book: Ledger) {
  [smallest, _, ..] = @all[at].members else return
  var full_screens = BitSet.new()
  for screen in 0..book.unused.size {
    if book.room(screen) < smallest.bytes { full_screens.add(screen) }
  }

  parts = replace(edit @all[at].members, []).group_by(candidate => {
    var shared = copy full_screens
    shared.retain_all(book.groups[candidate.id].screens.bits)
    copy shared.key()
  })

  for _, part in parts { @add(Pool { members: part, misses: @all[at].misses }) }
}

fn Candidate.of(book: Ledger, id: u32) -> Candidate {
  Candidate { id, bytes: book.groups[id].bytes }
}

// Returns where the candidate is in a pool, or where it would go.
fn place_in(pool: [Candidate], one: Candidate) -> Size {
  pool.partition_point(other => (other.bytes, other.id) < (one.bytes, one.id))
}

fn is_before(a: Candidate, b: Candidate) -> Bool {
  (a.floor, a.bytes, a.id) < (b.floor, b.bytes, b.id)
}

// A pool's groups are scattered in memory, so a search asks for each this many steps early.
const look_ahead = 8

// Returns the lowest price of a merge that fits, and the partner for it. The candidates come
// smallest first, so the cheap ones tend to be early, and the allowance seldom has to be checked.
fn best_partner(book: Ledger, larger: [Candidate], one: Candidate) -> (F64, u32)? {
  claim if result is some((_, partner)) { book.has_room(partner, one.id) }

  group = book.groups[one.id]
  var best: u32? = none, best_price = F64.infinity()
  for at, other in larger {
    if larger.get(at + look_ahead) is some(ahead) { book.groups.prefetch(ahead.id) }
    price = merging.price_of(group, book.groups[other.id])
    if price < best_price and book.can_merge(other.id, one.id) {
      (best, best_price) = (other.id, price)
      if price <= one.floor { break }
    }
  }

  (best_price, try best)
}
