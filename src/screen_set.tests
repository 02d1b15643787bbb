// With a spacing of 1 a set has only its bits, and with 200 it has a list too.
test "a set agrees with a plain one, whether or not it keeps a list" (a: List<u8>, b: List<u8>) {
  (a_spacing, b_spacing) = (each(1, 200), each(1, 200))
  (plain, plain_other) =
    (Set.of(a.map(n => Size(Int(n) * a_spacing))), Set.of(b.map(n => Size(Int(n) * b_spacing))))
  var set = ScreenSet(BitSet.of(plain.keys()))
  other = ScreenSet(BitSet.of(plain_other.keys()))
  expect set.count_shared(other) == plain.intersection(plain_other).size
  expect set.all(screen => other.has(screen)) == plain_other.has_all(plain)

  set.add_all(other)
  both = plain.union(plain_other)
  expect set.list() == both.keys().sorted() and set.size == both.size
  expect set.count_shared(other) == plain_other.size
}
