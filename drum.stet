// The tickets that haven't been drawn yet. They're numbered from 0, holder by holder, and are
// numbered again whenever a holder leaves.

import ./inputs { Weight }

// A binary tree of totals, so that a draw takes logarithmic time. Node 1 is the root, node n has
// the children 2n and 2n + 1, and holder h's tickets are counted in node `leaves + h`.
pub type Drum { leaves: Size, totals: List<Int> }
  claim @leaves >= 1 and @totals.size == 2 * @leaves and every total in @totals { total >= 0 }
  claim every node in 1..@leaves { adds_up(@totals, node) }

// The weights have to add up to an Int.
pub fn Drum.new(weights: [Weight]) -> Drum {
  claim every holder: Int { result.tickets_of(holder) == (weights.get(holder) else 0) }

  var leaves = 1
  while leaves < weights.size { leaves *= 2 }

  var totals = List.filled(2 * leaves, 0)
  for holder, weight in weights { totals[leaves + holder] = weight }
  for node in reverse 1..leaves { totals[node] = totals[2 * node] + totals[2 * node + 1] }

  Drum { leaves, totals }
}

pub fn Drum.tickets_left(self) -> Int { @totals[1] }

pub data Holder { index: Size, first_ticket: Int }

// Finds a ticket's holder, and removes all of that holder's tickets.
pub fn Drum.remove_holder_of(edit self, ticket: Int) -> Holder {
  require 0 <= ticket < @tickets_left()
  claim result.first_ticket <= ticket < result.first_ticket + (old self).tickets_of(result.index)
  claim every holder: Int {
    @tickets_of(holder) == if holder == result.index { 0 } else { (old self).tickets_of(holder) }
  }

  var node = 1, first_ticket = 0
  while node < @leaves {
    decreases 2 * @leaves - node
    invariant 1 <= node < 2 * @leaves and first_ticket <= ticket < first_ticket + @totals[node]

    node *= 2
    if ticket - first_ticket >= @totals[node] {
      first_ticket += @totals[node]
      node += 1
    }
  }

  holder = Holder { index: node - @leaves, first_ticket }
  @totals[node] = 0
  while node > 1 {
    invariant every other in 1..@leaves { other == node / 2 or adds_up(@totals, other) }

    node /= 2
    @totals[node] = @totals[2 * node] + @totals[2 * node + 1]
  }

  holder
}

pub spec fn Drum.tickets_of(self, holder: Int) -> Int {
  if 0 <= holder < @leaves { @totals.get(@leaves + holder) else 0 } else { 0 }
}

spec fn adds_up(totals: [Int], node: Int) -> Bool {
  0 <= node
    and 2 * node + 1 < totals.size
    and totals[node] == totals[2 * node] + totals[2 * node + 1]
}
