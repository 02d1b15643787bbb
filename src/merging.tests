import bitset { BitSet }
import random
import ./grouping { group }
import ./screen_set { ScreenSet }

fn hosts(groups: [Group], allowance: Size) -> List<u32> {
  merge_small(groups, 5, Limits { min_bytes: 100, allowance }).hosts()
}

test "a merge's price is what the screens with one group gain, over how many have both" {
  expect price_of(group([1, 2, 3], 10), group([2, 3, 4, 5, 6], 7)) == (1.0 * 7.0 + 3.0 * 10.0) / 2.0
  expect price_of(group([1, 2], 10), group([1, 2], 7)) == 0.0
  expect price_of(group([1], 10), group([2], 7)) == F64.infinity()
}

test "a small group joins the partner that wastes the least" {
  groups = [group([1, 2], 10), group([1, 2, 3, 4], 100), group([1, 2, 3], 100), group([1], 100)]
  expect hosts(groups, 1000) == [2, 1, 2, 3]
}

test "the allowance can be met exactly, and the minimum size is large enough" {
  expect hosts([group([1], 99), group([1, 2], 100)], 99) == [1, 1]
  expect hosts([group([1], 99), group([1, 2], 100)], 98) == [0, 1]
  expect hosts([group([1], 100), group([1, 2], 100)], 1000) == [0, 1]
}

test "a merged group that's still small is merged again" {
  expect hosts([group([1], 10), group([1, 2], 20), group([1, 2, 3], 100)], 30) == [2, 2, 2]
}

test "the first download, what nobody needs, and groups with no screen in common stay apart" {
  groups = [group([0, 1, 2, 3, 4], 1), group([], 1), group([1], 1), group([2], 1)]
  expect hosts(groups, 1000) == [0, 1, 2, 3]
}

test "a partner is found however far beyond the search window it is" {
  // Only the last group shares screen 1 with the first, and its set sorts after all the others.
  var groups = [group([1], 1)] + List.filled_by(1023, n => {
    Group { screens: ScreenSet(BitSet.of_words([u64(n + 1) << 2])), bytes: 100 }
  })

  groups.push(group([1, 12], 100))
  expect merge_small(groups, 13, Limits { min_bytes: 2, allowance: 1 }).hosts()[0] == 1024
}

// Returns what a screen downloads and doesn't need, if each group goes where `host` says.
fn plain_unused(groups: [Group], host: [u32], screen: Size) -> Int {
  var loaded = Set<u32>(), unused = 0
  for id, one in groups {
    if one.screens.has(screen) { loaded.add(host[id]) }
  }

  for id, one in groups {
    if loaded.has(host[id]) and not one.screens.has(screen) { unused += one.bytes }
  }

  unused
}

test "no screen is over its allowance, and no group stays small if a merge would fit" (seed: Int) {
  var rng = random.new(seed)
  screen_count = 2 + rng.below(7)
  later_screens = List.filled_by(screen_count - 1, n => Size(n + 1))
  groups = List.filled_by(rng.below(20), _ => {
    group(rng.sample(later_screens, 1 + rng.below(screen_count - 1)), 1 + rng.below(40))
  })

  limits = Limits { min_bytes: rng.below(80), allowance: rng.below(120) }
  merged = merge_small(groups, screen_count, limits)
  for screen in 0..screen_count {
    expect merged.unused[screen] == plain_unused(groups, merged.hosts(), screen)
    expect merged.unused[screen] <= limits.allowance
  }

  for id, small in merged.groups {
    if small.bytes >= limits.min_bytes { continue }
    for partner, other in merged.groups {
      if partner == id or not small.screens.bits.has_any(other.screens.bits) { continue }
      host = merged.hosts().map(at => if at == id { u32(partner) } else { at })
      expect later_screens.any(screen => plain_unused(groups, host, screen) > limits.allowance)
    }
  }
}

test "the merges don't depend on how far apart the screens' numbers are" (seed: Int) {
  var rng = random.new(seed)
  later_screens = List.filled_by(6, n => Size(n + 1))
  close = List.filled_by(rng.below(20), _ => {
    group(rng.sample(later_screens, 1 + rng.below(6)), 1 + rng.below(40))
  })

  // Each screen gets a word of its own, in the order that keeps the sets sorted as they were.
  apart = close.map(one => group(one.screens.list().map(screen => 64 * (8 - screen)), one.bytes))
  limits = Limits { min_bytes: rng.below(80), allowance: rng.below(120) }
  expect merge_small(apart, 64 * 8, limits).hosts() == merge_small(close, 7, limits).hosts()
}
