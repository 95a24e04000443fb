// What happened in a lottery, in enough detail to explain each outcome.

import ./inputs { Entry }
import ./parties { are_separate }
import ./ranking { Pick }
import ./seating { Round }

// A party as it was drawn, with any members who have withdrawn since.
pub data RankedParty { members: List<Entry>, pick: Pick }

// Step 0 is the draw, and each withdrawal adds another. `withdrawn` is in id order.
pub data Step { withdrawn: List<Text>, rounds: List<Round> }

pub type History {
  pub readonly ranking: List<RankedParty>,
  pub readonly steps: List<Step>,
  // Where each entry's party is in the ranking, counting from 0.
  pub readonly party_of: Map<Text, Size>,
  // The step at which each entry that has withdrawn did so.
  pub readonly withdrawn_at: Map<Text, Size> = Map(),
}

pub fn History.new(take ranking: List<RankedParty>, take draw: List<Round>) -> History {
  proved require are_separate(ranking.map(party => party.members))
  claim result.ranking == old ranking
  claim every at, party in old ranking {
    every member in party.members { result.party_of.get(member.id) == at }
  }

  var party_of = Map<Text, Size>()
  for at, party in ranking {
    for member_at, member in party.members {
      invariant every done in 0..at {
        every other in ranking[done].members { party_of.get(other.id) == done }
      }

      invariant every other in party.members[..member_at] { party_of.get(other.id) == at }

      party_of[member.id] = at
    }
  }

  History { ranking, steps: [Step { withdrawn: [], rounds: draw }], party_of }
}

pub fn History.add_withdrawal(edit self, ids: [Text], take rounds: List<Round>) {
  var withdrawn = ids.sorted()
  withdrawn.dedup()
  for id in withdrawn { @withdrawn_at[id] = @steps.size }
  @steps.push(Step { withdrawn, rounds })
}

// How many steps an entry took part in, which is all of them unless it withdrew.
pub fn History.steps_entered(self, id: Str) -> Size { @withdrawn_at.get(id) else @steps.size }
