// The tickets that haven't been drawn yet. They're numbered from 0, holder by holder, and are
// numbered again whenever a holder leaves.

import ./inputs { Weight }

// A binary tree of totals, so that a draw takes logarithmic time. Node 1 is the root, node n has
// the children 2n and 2n + 1, and holder h's tickets are counted in node `leaves + h`.
pub type Drum { leaves: Size, totals: List<Int> }
  claim @leaves >= 1 and @totals.size == 2 * @leaves and every total in @totals { total >= 0 }
  claim is_power_of_two(@leaves) and every node in 1..@leaves { adds_up(@totals, node) }

pub fn Drum.new(weights: [Weight]) -> Drum {
  proved require weights.sum() <= Int.max_value()
  claim every holder: Int { result.tickets_of(holder) == (weights.get(holder) else 0) }
  claim result.tickets().size >= weights.size

  var leaves = 1
  while leaves < weights.size { leaves *= 2 }

  var totals = List.filled(2 * leaves, 0)
  for holder, weight in weights { totals[leaves + holder] = weight }
  prove totals[leaves..leaves + weights.size] == weights
  for node in reverse 1..leaves {
    // The nodes that have no parent yet hold all of the tickets between them.
    invariant totals[node..2 * node].sum() == weights.sum()

    totals[node] = totals[2 * node] + totals[2 * node + 1]
  }

  Drum { leaves, totals }
}

pub fn Drum.tickets_left(self) -> Int {
  claim result == @tickets().sum()

  proof every_level_adds_up(self, @leaves)
  @totals[1]
}

pub data Holder { index: Size, first_ticket: Int }

// Finds a ticket's holder, and removes all of that holder's tickets.
pub fn Drum.remove_holder_of(edit self, ticket: Int) -> Holder {
  require 0 <= ticket < @tickets_left()
  claim result.first_ticket <= ticket < result.first_ticket + (old self).tickets_of(result.index)
  claim every holder: Int {
    @tickets_of(holder) == if holder == result.index { 0 } else { (old self).tickets_of(holder) }
  }

  claim result.index < @tickets().size and @tickets().size == (old self).tickets().size
  claim result.first_ticket == (old self).tickets()[..result.index].sum()

  var node = 1, first_ticket = 0
  spec var level = 1
  while node < @leaves {
    decreases 2 * @leaves - node
    invariant 1 <= node < 2 * @leaves and first_ticket <= ticket < first_ticket + @totals[node]
    invariant is_power_of_two(level) and level <= @leaves and level <= node < 2 * level
    invariant first_ticket == @totals[level..node].sum()

    proof doubles_up_to(level, @leaves)
    proof children_add_up(self, level, node)
    spec level *= 2
    node *= 2
    if ticket - first_ticket >= @totals[node] {
      first_ticket += @totals[node]
      node += 1
    }
  }

  proof doubles_up_to(level, @leaves)
  holder = Holder { index: node - @leaves, first_ticket }
  @totals[node] = 0
  while node > 1 {
    invariant every other in 1..@leaves { other == node / 2 or adds_up(@totals, other) }
    invariant every other, total in @totals { total <= old @totals[other] }

    node /= 2
    @totals[node] = @totals[2 * node] + @totals[2 * node + 1]
  }

  holder
}

// How many tickets each holder has, followed by zeros for the leaves that aren't in use.
pub spec fn Drum.tickets(self) -> [Int] { @totals[@leaves..] }

pub spec fn Drum.tickets_of(self, holder: Int) -> Int {
  if 0 <= holder < @leaves { @totals.get(@leaves + holder) else 0 } else { 0 }
}

spec fn adds_up(totals: [Int], node: Int) -> Bool {
  0 <= node
    and 2 * node + 1 < totals.size
    and totals[node] == totals[2 * node] + totals[2 * node + 1]
}

pub spec fn is_power_of_two(n: Int) -> Bool {
  n == 1 or (n > 1 and n % 2 == 0 and is_power_of_two(n / 2))
}

pub proof fn doubles_up_to(low: Int, high: Int) {
  require is_power_of_two(low), is_power_of_two(high), low <= high
  claim low == high or 2 * low <= high

  if low > 1 { doubles_up_to(low / 2, high / 2) }
}

proof fn children_add_up(drum: Drum, from: Int, to: Int) {
  require 1 <= from <= to <= drum.leaves
  decreases to
  claim drum.totals[2 * from..2 * to].sum() == drum.totals[from..to].sum()

  if from < to { children_add_up(drum, from, to - 1) }
}

// A level's nodes begin at a power of two.
proof fn every_level_adds_up(drum: Drum, level: Int) {
  require is_power_of_two(level), level <= drum.leaves
  decreases level
  claim drum.totals[level..2 * level].sum() == drum.totals[1]

  if level > 1 {
    every_level_adds_up(drum, level / 2)
    children_add_up(drum, level / 2, level)
  }
}
