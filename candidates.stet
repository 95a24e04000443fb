// The parties that one pool's rounds have to look at, and how many places each needs.

import ./needs { Needs, struck_off }

pub type Candidates {
  // The index in the ranking of the party in each slot.
  pub readonly parties: List<Size>,
  needs: Needs,
}
  claim @needs.size == @parties.size and are_rising(@parties)

// The party at this index of the ranking, and how many places it needs.
pub data Need { at: Size, places: Int }

// `at` is the party's index in the ranking, and `slot` is where it is among the candidates.
pub data Candidate { at: Size, slot: Size }

pub fn Candidates.new(listed: [Need]) -> Candidates {
  proved require are_rising(listed.map(need => need.at))
  claim result.parties == listed.map(need => need.at)
  claim every slot, need in listed { result.need_in(slot) == need.places }

  Candidates { parties: listed.map(need => need.at), needs: Needs(listed.map(need => need.places)) }
}

// Adds a party that's ranked below all the others.
pub fn Candidates.push(edit self, at: Size, need: Int) {
  proved require every above in @parties { above < at }
  claim @parties == old @parties + [at] and @need_in(old @parties.size) == need
  claim every slot in 0..old @parties.size { @need_in(slot) == (old self).need_in(slot) }

  @parties.push(at)
  @needs.push(need)
}

// Gives a party a new need, even if it was struck off. One that isn't a candidate is ignored.
pub fn Candidates.set_need(edit self, at: Size, need: Int) {
  claim @has_set_need(old self, at, need)

  slot = @parties.partition_point(each => each < at)
  if @parties.get(slot) == at { @needs.set(slot, need) }
}

// No room is enough for it from now on, until it's given a new need.
pub fn Candidates.strike_off(edit self, candidate: Candidate) {
  proved require @parties.get(candidate.slot) == candidate.at
  claim @has_set_need(old self, candidate.at, struck_off)

  @needs.set(candidate.slot, struck_off)
}

// The highest party that needs no more than `room`, if any does.
pub fn Candidates.first_within(self, room: Int) -> Candidate? {
  proved require room < struck_off
  claim if result is some(first) {
    @parties.get(first.slot) == first.at and @need_in(first.slot) <= room
  }

  claim every slot in 0..(result?.slot else @parties.size) { @need_in(slot) > room }

  slot = try @needs.first_within(room)
  Candidate { at: @parties[slot], slot }
}

// The rest of this file is only for proofs.

pub spec fn Candidates.need_in(self, slot: Int) -> Int { @needs.of(slot) }

// Only the need of the party at `at` has changed.
pub spec fn Candidates.has_set_need(self, before: Candidates, at: Int, need: Int) -> Bool {
  @parties == before.parties and every slot, each in @parties {
    @need_in(slot) == if each == at { need } else { before.need_in(slot) }
  }
}

pub spec fn are_rising(parties: [Size]) -> Bool {
  every j in 0..parties.size {
    every i in 0..j { parties[i] < parties[j] }
  }
}
