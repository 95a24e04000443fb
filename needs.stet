// A row of slots, each with a number of places that's needed. It finds the first need that fits
// without going past all those before it.

import ./drum { doubles_up_to, is_power_of_two }

// The need in a slot that's struck off. No round has that much room.
pub const struck_off = Int.max_value()

// A binary tree that's laid out like a Drum's. Each node has the least need below it.
pub type Needs { pub readonly size: Size, leaves: Size, least: List<Int> }
  claim @leaves >= 1 and @least.size == 2 * @leaves and @size <= @leaves
  claim is_power_of_two(@leaves) and every node in 1..@leaves { has_least(@least, node) }
  claim every slot in @size..@leaves { @least[@leaves + slot] == struck_off }

pub fn Needs.new(needs: [Int]) -> Needs {
  claim result.size == needs.size and every slot, need in needs { result.of(slot) == need }

  var leaves = 1
  while leaves < needs.size { leaves *= 2 }

  var least = List.filled(2 * leaves, struck_off)
  for slot, need in needs { least[leaves + slot] = need }
  for node in reverse 1..leaves { least[node] = min(least[2 * node], least[2 * node + 1]) }
  Needs { size: needs.size, leaves, least }
}

pub fn Needs.push(edit self, need: Int) {
  claim @size == old @size + 1 and @of(old @size) == need
  claim every slot in 0..old @size { @of(slot) == (old self).of(slot) }

  if @size < @leaves {
    @size += 1
    @set(@size - 1, need)
  } else {
    self = Needs(@least[@leaves..] + [need])
  }
}

pub fn Needs.set(edit self, slot: Size, need: Int) {
  proved require slot < @size
  claim @size == old @size
  claim every each in 0..@size {
    @of(each) == if each == slot { need } else { (old self).of(each) }
  }

  var node = @leaves + slot
  @least[node] = need
  while node > 1 {
    invariant every other in 1..@leaves { other == node / 2 or has_least(@least, other) }

    node /= 2
    least = min(@least[2 * node], @least[2 * node + 1])
    if @least[node] == least { break }
    @least[node] = least
  }
}

// The first slot whose need is no more than `room`, if there is one.
pub fn Needs.first_within(self, room: Int) -> Size? {
  proved require room < struck_off
  claim if result is some(first) { first < @size and @of(first) <= room }
  claim every slot in 0..(result else @size) { @of(slot) > room }

  if @least[1] > room {
    proof root_is_least(self, @leaves)
    return none
  }

  var node = 1
  spec var level = 1
  while node < @leaves {
    decreases 2 * @leaves - node
    invariant 1 <= node < 2 * @leaves and @least[node] <= room

    // `level` is the first node on this one's level, and nothing to its left fits.
    invariant is_power_of_two(level) and level <= @leaves and level <= node < 2 * level
    invariant every earlier in level..node { @least[earlier] > room }

    proof doubles_up_to(level, @leaves)

    // So nothing fits in those nodes' children either.
    proof children_need_no_less(self, level, node)
    spec level *= 2
    node *= 2
    if @least[node] > room { node += 1 }
  }

  // The last level is the leaves.
  proof doubles_up_to(level, @leaves)
  node - @leaves
}

// The rest of this file is only for proofs.

pub spec fn Needs.of(self, slot: Int) -> Int { @least.get(@leaves + slot) else struck_off }

spec fn has_least(least: [Int], node: Int) -> Bool {
  0 <= node
    and 2 * node + 1 < least.size
    and least[node] == min(least[2 * node], least[2 * node + 1])
}

proof fn children_need_no_less(needs: Needs, from: Int, to: Int) {
  require 1 <= from <= to <= needs.leaves
  claim every child in 2 * from..2 * to { needs.least[child] >= needs.least[child / 2] }
}

// A level's nodes begin at a power of two.
proof fn root_is_least(needs: Needs, level: Int) {
  require is_power_of_two(level), level <= needs.leaves
  decreases level
  claim every node in level..2 * level { needs.least[node] >= needs.least[1] }

  if level > 1 { root_is_least(needs, level / 2) }
}
