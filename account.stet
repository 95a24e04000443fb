// What an entry is told of its outcome. explain.stet works it out.

part wording

import ./history { Absence }
import ./names { word_or_quoted }
import ./ranking { Pick }
import ./seating { Pool }
import ./turns { Turn }

pub data Account {
  id: Text,
  // The party as it was drawn, including this entry.
  party: List<Text>,
  // The step in which it entered, which is 0 unless it was late.
  entered_at: Size = 0,
  rank: Int,
  // A late entry's is from its own batch.
  pick: Pick,
  // Each round of the step in which the party entered, until it won. After that, each round in
  // which it won, or in which places reached it that it was too large for. Other rounds had no
  // place to offer it. Those with the same pool, need and room share one turn, which stands where
  // the first of them would.
  turns: List<Turn>,
  // Each time that it withdrew and came back, in order. It has no turn for the rounds in between.
  absences: List<Absence> = [],
  outcome: Outcome,
}

// A position counts parties, and the first in the waiting order has 1.
pub type Outcome = won(Pool) | waiting(position: Int) | withdrew(step: Size)
