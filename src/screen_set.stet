// The screens that need a group.
//
// Working on a set's bits takes a step for every 64 screens, however few it has, and with thousands
// of screens most sets are nearly empty. So a set that has fewer screens than words also keeps a
// list of them. Only this module chooses between the two.
import bitset { BitSet }

pub type ScreenSet { pub readonly bits: BitSet, pub readonly size: Size, few: List<Size>? }
  claim if @few is some(listed) { is_list_of(listed, @bits) }

spec fn is_list_of(listed: [Size], bits: BitSet) -> Bool {
  (every screen in listed { bits.has(screen) }) and every screen: Int {
    if bits.has(screen) {
      any member in listed { member == screen }
    }
  }
}

pub fn ScreenSet.new(take bits: BitSet) -> ScreenSet {
  claim identical(result.bits, bits)

  size = bits.count()
  few = if size < bits.key().size { bits.list() } else { none }
  ScreenSet { bits, size, few }
}

pub inline fn ScreenSet.has(self, screen: Int) -> Bool { @bits.has(screen) }
pub fn ScreenSet.is_empty(self) -> Bool { @bits.is_empty() }
pub fn ScreenSet.list(self) -> List<Size> { @bits.list() }

pub fn ScreenSet.add_all(edit self, other: ScreenSet) {
  claim every screen: Int {
    @has(screen) == ((old self).has(screen) or other.has(screen))
  }

  var bits = replace(edit @bits, BitSet.new())
  bits.add_all(other.bits)
  self = ScreenSet.new(bits)
}

pub inline fn ScreenSet.all(self, passes: fn(Size) -> Bool) -> Bool {
  if @few is some(listed) { return listed.all(passes) }
  for screen in @bits.iter() {
    invariant every done: Size {
      if @has(done) and not _rest.has(done) { passes(done) }
    }

    invariant every left: Int {
      if _rest.has(left) { @has(left) }
    }

    if not passes(screen) { return false }
  }

  true
}

// In a search, `self` should be the set that stays the same. Its bits then stay in the cache, so
// the other's list is the one to go through, unless it's far longer.
pub inline fn ScreenSet.count_shared(self, other: ScreenSet) -> Size {
  if other.few is some(listed) and listed.size <= 8 * @size {
    return listed.count(screen => @has(screen))
  }

  if @few is some(listed) { return listed.count(screen => other.has(screen)) }
  @bits.count_shared(other.bits)
}
