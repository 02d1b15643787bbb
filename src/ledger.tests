import ./grouping { group }

test "a screen gains the group that it didn't need, and nothing if it needed both or neither" {
  groups = [group([1, 2], 10), group([2, 3], 7)]
  var ledger = Ledger.new(groups, 5, 10)
  ledger.merge(0, 1)
  expect ledger.unused == [0, 7, 0, 10, 0]
  expect ledger.groups.map(left => (left.screens.list(), left.bytes)) == [([], 0), ([1, 2, 3], 17)]
}

test "the allowance can be met exactly, and covers all the merges together" {
  groups = [group([1, 2, 3], 500), group([2], 6), group([3], 4)]
  var exact = Ledger.new(groups, 4, 10), short = Ledger.new(groups, 4, 9)
  expect short.can_merge(2, 0)
  exact.merge(1, 0)
  short.merge(1, 0)
  expect exact.can_merge(2, 0) and not short.can_merge(2, 0)
}

test "the first screen has no room, however large the allowance" {
  groups = [group([0, 1], 500), group([1], 1)]
  ledger = Ledger.new(groups, 2, 1000)
  expect not ledger.can_merge(1, 0) and not ledger.can_merge(0, 1)
}
