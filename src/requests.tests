import random
import ./grouping { Group, group }

fn hosts(groups: [Group], target: Target, allowance: Size, screen_count: Size = 6) -> List<u32> {
  var book = Ledger.new(groups, screen_count, allowance)
  reduce(edit book, target)

  // Each merged group goes by its first member, whichever took in the others.
  host = book.hosts()
  host.map(id => u32(host.find(id) else panic("it's in the list")))
}

test "the price is for each request saved, so the pair that adds the fewest bytes can lose" {
  // The first two add 30 bytes and save 3 requests. The last two add 11 and save 1.
  groups = [group([1, 2, 3, 4], 500), group([1, 2, 3], 30), group([1, 5], 500), group([1], 11)]
  expect hosts(groups, 3, 1000) == [0, 0, 2, 3]

  // A pair that's over the allowance gives way to the next best, if there is one.
  expect hosts(groups, 3, 30) == [0, 0, 2, 3]
  expect hosts(groups, 3, 29) == [0, 1, 2, 2]
  expect hosts(groups, 3, 10) == [0, 1, 2, 3]
}

test "a screen that can't reach the target doesn't hold up the next" {
  groups = [group([1], 50), group([1, 2], 50), group([3], 5), group([3, 4], 50)]
  expect hosts(groups, 1, 5) == [0, 1, 2, 2]
}

test "the first download isn't counted or merged, and nor is what nobody needs" {
  groups = [group([0, 1, 2, 3, 4, 5], 1), group([], 1), group([1], 9), group([1, 2], 9)]
  expect hosts(groups, 2, 1000) == [0, 1, 2, 3]
  expect hosts(groups, 1, 1000) == [0, 1, 2, 2]
}

// Returns the chunks that a screen requests and its unused bytes, if groups go where `host` says.
fn plain_load(groups: [Group], host: [u32], screen: Size) -> (List<u32>, Int) {
  var chunks = List<u32>(), unused = 0
  for id, one in groups {
    if one.screens.has(screen) { chunks.push_unique(host[id]) }
  }

  for id, one in groups {
    if chunks.has(host[id]) and not one.screens.has(screen) { unused += one.bytes }
  }

  (chunks, unused)
}

// Tries every pair of these chunks, and returns the outcome of each that ties for the best.
fn plain_best(
  groups: [Group],
  screens: [Size],
  allowance: Size,
  host: [u32],
  chunks: [u32],
) -> List<List<u32>> {
  before = screens.map(screen => plain_load(groups, host, screen))
  var fitting = List<(List<u32>, Int, Int)>()
  for at, a in chunks {
    for b in chunks[..at] {
      next = host.map(id => if id == max(a, b) { min(a, b) } else { id })
      after = screens.map(screen => plain_load(groups, next, screen))
      added = after.sum(load => load.1) - before.sum(load => load.1)
      saved = before.sum(load => load.0.size) - after.sum(load => load.0.size)
      if after.all(load => load.1 <= allowance) { fitting.push((next, added, saved)) }
    }
  }

  fitting
    .filter(((_, added, saved)) => fitting.all(other => added * other.2 <= other.1 * saved))
    .map(best => best.0)
}

// Returns every outcome that the rules allow, since a tie may go either way.
fn plain_outcomes(
  groups: [Group],
  screens: [Size],
  target: Int,
  allowance: Size,
) -> Set<List<u32>> {
  var outcomes = Set.of([List.filled_by(groups.size, id => u32(id))])
  for screen in screens {
    var todo = replace(edit outcomes, Set()).keys(), seen = Set<List<u32>>()
    while todo.pop() is some(host) {
      if not seen.add(host) { continue }
      (chunks, _) = plain_load(groups, host, screen)
      best: List<List<u32>> = if chunks.size > target {
        plain_best(groups, screens, allowance, host, chunks)
      } else {
        []
      }

      if best.is_empty() { outcomes.add(host) } else { todo.append(best) }
    }
  }

  outcomes
}

test "the merges are those of a plain model that tries every pair" (seed: Int) {
  var rng = random.new(seed)

  // The screens are sometimes in different words of a set, and the sizes sometimes tie.
  spacing = if rng.chance(0.3) { 64 } else { 1 }
  largest = if rng.chance(0.3) { 4 } else { 60 }
  screens = List.filled_by(1 + rng.below(6), n => Size((n + 1) * spacing))
  var groups = List<Group>()
  for _ in 0..rng.below(16) {
    next = group(rng.sample(screens, 1 + rng.below(screens.size)), 1 + rng.below(largest))

    // Groups with the same screens all tie, and the model follows every order of merging them.
    if groups.count(other => other.screens.bits.key() == next.screens.bits.key()) < 2 {
      groups.push(next)
    }
  }

  target = 1 + rng.below(4)
  allowance = rng.below(largest * if rng.chance(0.3) { 12 } else { 2 })
  expect plain_outcomes(groups, screens, target, allowance)
    .has(hosts(groups, target, allowance, screens.size * spacing + 1))
}

// Who else needs a page's text, apart from the page and the search screen.
type Site = plain | two_searches | topics | related_pages

// The time limit is the test. In cubic time, this takes minutes.
test "a search screen that shares a text with each of thousands of pages is quick" {
  set_time_limit(40s)
  (site, has_layout, allowance) = (each(Site.all), each(false, true), each(4096, 1_000_000_000))
  (first_page, pages) = (100, 6000)
  var groups = List.filled_by(pages, page => {
    others: List<Size> = match site {
      :plain => []
      :two_searches => [2]
      :topics => [2 + page % 98]
      :related_pages => [first_page + (page + 1) % pages, first_page + page * 31 % pages]
    }

    group(others + [1, first_page + page], 100 + page * 4871 % 7900)
  })

  if has_layout {
    groups.push(group(List.filled_by(first_page + pages - 1, n => Size(n + 1)), 50))
  }

  var book = Ledger.new(groups, first_page + pages, allowance)
  reduce(edit book, 6)
  requests = book.groups.count(one => one.is_request_of(1))
  expect if allowance == 4096 { 6 < requests < pages } else { requests <= 6 }
}
