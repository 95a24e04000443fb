// The turns of an account, in which the times that a party was passed over in one way are told
// once.

import ./seating { Pool }

// `step` is 0 for the draw, and otherwise a withdrawal. If the turn is repeated, it's the first.
pub data Turn { step: Size, pool: Pool, decision: Decision, repeated: Repeated? = none }

pub type Decision = seated | ineligible | no_room(needed: Int, room: Int)

// `times` includes the first and the last. They needn't have been at consecutive withdrawals.
pub data Repeated { last_step: Size, times: Int }

pub fn Turn.last_step(self) -> Size { @repeated?.last_step else @step }

pub fn Turn.times(self) -> Int { @repeated?.times else 1 }

// An account's turns so far.
pub type Tally {
  pub readonly turns: List<Turn> = [],
  // Each time that was added, on its own.
  pub readonly times: ProofOnly<List<Turn>> = proof_only([]),
  // Where each turn that could be repeated is in `turns`.
  positions: Map<(Pool, Decision), Size> = Map(),
}

pub fn Tally.new() -> Tally { Tally {} }

pub fn Tally.add(edit self, step: Size, pool: Pool, decision: Decision) {
  @times = proof_only(@times + [Turn { step, pool, decision }])
  if step > 0 and decision is :no_room(_, _) {
    key = (pool, decision)
    if @positions.get(key) is some(at) {
      @turns[at].repeated = Repeated { last_step: step, times: @turns[at].times() + 1 }
      return
    }

    @positions[key] = @turns.size
  }

  @turns.push(Turn { step, pool, decision })
}

pub fn Tally.into_turns(take self) -> List<Turn> { take @turns }
