// The tickets that haven't been drawn yet. They're numbered from 0, holder by holder, and are
// numbered again whenever a holder leaves.

import ./inputs { Weight }

// A binary tree of totals, so that a draw takes logarithmic time. Node 1 is the root, node n has
// the children 2n and 2n + 1, and holder h's tickets are counted in node `leaves + h`.
pub type Drum { leaves: Size, totals: List<Int> }

// The weights have to add up to an Int.
pub fn Drum.new(weights: [Weight]) -> Drum {
  var leaves = 1
  while leaves < weights.size { leaves *= 2 }

  var totals = List.filled(2 * leaves, 0)
  for holder, weight in weights { totals[leaves + holder] = weight }
  for node in reverse 1..leaves { totals[node] = totals[2 * node] + totals[2 * node + 1] }
  Drum { leaves, totals }
}

pub fn Drum.tickets_left(self) -> Int { @totals[1] }

pub data Holder { index: Size, first_ticket: Int }

// Finds a ticket's holder, and removes all of that holder's tickets.
pub fn Drum.remove_holder_of(edit self, ticket: Int) -> Holder {
  require 0 <= ticket < @tickets_left()

  var node = 1, first_ticket = 0
  while node < @leaves {
    node *= 2
    if ticket - first_ticket >= @totals[node] {
      first_ticket += @totals[node]
      node += 1
    }
  }

  holder = Holder { index: node - @leaves, first_ticket }
  @totals[node] = 0
  while node > 1 {
    node /= 2
    @totals[node] = @totals[2 * node] + @totals[2 * node + 1]
  }

  holder
}
