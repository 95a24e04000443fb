// What happened in a lottery, in enough detail to explain each outcome.

part proofs/history

import ./inputs { Batch, Entry, Places }
import ./parties { are_separate, has_id }
import ./ranking { Pick }
import ./seating { Offer, Party, Round, after_leaving, after_rounds, round_count, staying }

// A party as it was drawn, with any members who have withdrawn since.
pub data RankedParty { members: List<Entry>, pick: Pick }

// Step 0 is the draw. Each later one has what was supplied for it, in just one of these fields, and
// the rounds that followed.
pub data Step {
  // In id order.
  withdrawn: List<Text>,
  // Its entries are in id order too.
  late: Batch? = none,
  places: Places? = none,
  rounds: List<Round>,
}

pub type History {
  pub readonly ranking: List<RankedParty>,
  pub readonly steps: List<Step>,
  // The step in which each party in the ranking entered.
  pub readonly entered_at: List<Size>,
  // Where each entry's party is in the ranking, counting from 0.
  pub readonly party_of: Map<Text, Size>,
  // The step at which each entry that has withdrawn did so.
  pub readonly withdrawn_at: Map<Text, Size> = Map(),
}
  claim @steps.size > 0
  claim every at, party in @ranking {
    every member in party.members { @party_of.get(member.id) == at }
  }

  claim every id, at in @party_of { at < @ranking.size and has_id(@ranking[at].members, id) }
  claim every at, step in @steps {
    every id in step.withdrawn { @withdrawn_at.get(id) == at }
  }
  claim every id, at in @withdrawn_at { at < @steps.size and @steps[at].withdrawn.has(id) }

pub fn History.new(take ranking: List<RankedParty>, take draw: List<Round>) -> History {
  proved require are_separate(ranking.map(party => party.members))
  claim result.ranking == old ranking and result.steps == [Step { withdrawn: [], rounds: old draw }]
  claim every at, party in old ranking {
    every member in party.members { result.party_of.get(member.id) == at }
  }

  var party_of = Map<Text, Size>()
  note_parties(edit party_of, ranking, 0)
  entered_at = List.filled(ranking.size, Size(0))
  History { ranking, steps: [Step { withdrawn: [], rounds: draw }], entered_at, party_of }
}

// Notes where the members of each party are, from this index of the ranking down.
fn note_parties(edit party_of: Map<Text, Size>, ranking: [RankedParty], from: Size) {
  for at in from..ranking.size {
    for member in ranking[at].members { party_of[member.id] = at }
  }
}

pub fn History.add_withdrawal(edit self, ids: [Text], take rounds: List<Round>) {
  proved require every id in ids { not @withdrawn_at.has(id) }
  claim @ranking == old @ranking and identical(@party_of, old @party_of)
  claim @steps.last() is some(step)
    and @steps == old @steps + [step]
    and step.rounds == old rounds
    and lists_in_order(step.withdrawn, ids)

  var withdrawn = ids.sorted()
  withdrawn.dedup()
  for done, id in withdrawn {
    invariant every other: Text {
      @withdrawn_at.get(other)
        == if withdrawn[..done].has(other) {
          some(@steps.size)
        } else {
          (old @withdrawn_at).get(other)
        }
    }

    @withdrawn_at[id] = @steps.size
  }

  @steps.push(Step { withdrawn, rounds })
}

pub fn History.add_batch(
  edit self,
  take late: Batch,
  take ranked: List<RankedParty>,
  take rounds: List<Round>,
) {
  from = @ranking.size
  @entered_at.grow_by(ranked.size, @steps.size)
  @ranking.append(ranked)
  note_parties(edit @party_of, @ranking, from)
  @steps.push(Step { withdrawn: [], late, rounds })
}

pub fn History.add_change(edit self, take places: Places, take rounds: List<Round>) {
  @steps.push(Step { withdrawn: [], places, rounds })
}

// The parties of the draw itself, which are at the top of the ranking.
pub fn History.drawn_first(self) -> [RankedParty] {
  @ranking[..@entered_at.find_where(step => step > 0) else @ranking.size]
}

// The step in which an entry withdrew, or the number of steps if it hasn't.
pub fn History.steps_entered(self, id: Str) -> Size {
  claim result <= @steps.size
  claim every step in 0..@steps.size { (step < result) == @takes_part(id, step) }

  @withdrawn_at.get(id) else @steps.size
}

// The rest of this file is only for proofs. It's step 5 of README.md.

// Who is left in each party after some steps, and who holds the places. This reads only the steps'
// withdrawals, and works the rounds out for itself.
pub spec fn parties_after(steps: [Step], ranked: [RankedParty], places: Places) -> [Party] {
  claim result.size == ranked.size

  last = steps.last() else return ranked.map(party => Party { members: party.members })
  before = parties_after(steps[..steps.size - 1], ranked, places)
  after_rounds(after_leaving(before, last.withdrawn), places, round_count(places))
}

pub spec fn are_true_steps(steps: [Step], ranked: [RankedParty], places: Places) -> Bool {
  every at, step in steps { is_true_step(step, steps[..at], ranked, places) }
}

// Nobody leaves at the draw. At each later step some do, who were still there. Then come the
// rounds.
pub spec fn is_true_step(
  step: Step,
  earlier: [Step],
  ranked: [RankedParty],
  places: Places,
) -> Bool {
  opaque
  before = parties_after(earlier, ranked, places)
  (step.withdrawn.size == 0) == (earlier.size == 0)
    and are_rising(step.withdrawn)
    and (every id in step.withdrawn {
      any party in before { party.has(id) }
    })
    and step.rounds.size == round_count(places)
    and seating.are_true_rounds(step.rounds, after_leaving(before, step.withdrawn), places)
}

// What one round of one step had to offer.
pub spec fn History.offer_at(self, places: Places, step: Int, index: Int) -> Offer {
  require 0 <= step < @steps.size

  before = after_leaving(parties_after(@steps[..step], @ranking, places), @steps[step].withdrawn)
  seating.offer_in(after_rounds(before, places, index), places, index)
}

// Whether an entry hadn't withdrawn when a step's rounds were held.
pub spec fn History.takes_part(self, id: Str, step: Int) -> Bool {
  every at, each in @steps { at > step or not each.withdrawn.has(id) }
}

// Everyone who withdrew in these steps.
pub spec fn withdrawn_in(steps: [Step]) -> [Text] { steps.flat_map(step => step.withdrawn) }

// `listed` has each of the ids once, in order.
pub spec fn lists_in_order(listed: [Text], ids: [Text]) -> Bool {
  are_rising(listed) and (every id in listed { ids.has(id) }) and every id in ids { listed.has(id) }
}

pub spec fn are_rising(ids: [Text]) -> Bool {
  every j in 0..ids.size {
    every i in 0..j { ids[i] < ids[j] }
  }
}
