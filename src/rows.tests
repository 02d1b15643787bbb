fn Rows.others(self, member: u32) -> List<u32> {
  var others = List<u32>()
  @visit_outward(member, other => {
    others.push(other)
    true
  })

  others
}

test "a row keeps its order as it's divided and loses members" {
  var rows = Rows.new([6, 5, 4, 3, 2, 1], 7)
  expect rows.others(4) == [5, 3, 6, 2, 1] and rows.others(0) == []
  rows.divide(member => member % 2 == 0)
  expect rows.others(6) == [4, 2] and rows.others(1) == [3, 5]
  rows.remove(4)
  rows.remove(5)
  expect rows.others(2) == [6] and rows.others(4) == [] and rows.others(1) == [3]
}
