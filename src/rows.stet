// Rows of numbers, as doubly linked lists. A number can leave its row, and rows can be divided, and
// neither changes the order of what's left.

data Neighbors { left: u32?, right: u32? }

pub type Rows { neighbors: List<Neighbors> }

// Makes one row of `members`, which are distinct and below `limit`.
pub fn Rows.new(members: [u32], limit: Size) -> Rows {
  var rows = Rows { neighbors: List.filled(limit, Neighbors { left: none, right: none }) }
  for at in 1..members.size { rows.join(members[at - 1], members[at]) }
  rows
}

fn Rows.join(edit self, left: u32?, right: u32?) {
  if left is some(member) { @neighbors[member].right = right }
  if right is some(member) { @neighbors[member].left = left }
}

pub fn Rows.remove(edit self, member: u32) {
  around = replace(edit @neighbors[member], Neighbors { left: none, right: none })
  @join(around.left, around.right)
}

// Divides each row into the members that pass the test and those that don't.
pub fn Rows.divide(edit self, passes: fn(u32) -> Bool) {
  var heads = List<u32>()
  for member, around in @neighbors {
    if around.left is none and around.right is not none { heads.push(u32(member)) }
  }

  for head in heads {
    var tails: [u32?; 2] = [none, none], next: u32? = head
    while next is some(member) {
      next = @neighbors[member].right
      side = Int(passes(member))
      @join(tails[side], member)
      tails[side] = member
    }

    for tail in tails { @join(tail, none) }
  }
}

// Visits the others in a member's row, nearest first, for as long as `visit` returns true.
pub fn Rows.visit_outward(self, member: u32, visit: fn(u32) -> Bool) {
  var next = @neighbors[member]
  while next.left is not none or next.right is not none {
    if next.left is some(other) {
      if not visit(other) { return }
      next.left = @neighbors[other].left
    }

    if next.right is some(other) {
      if not visit(other) { return }
      next.right = @neighbors[other].right
    }
  }
}
