// The turns of an account, in which the times that a party was passed over in one way are told
// once.

part proofs/turns

import ./seating { Pool }

// `step` is 0 for the draw. If the turn is repeated, `step` and `occasion` are its first time's.
pub data Turn {
  step: Size,
  occasion: Occasion = :draw_or_withdrawal,
  pool: Pool,
  decision: Decision,
  repeated: Repeated? = none,
}

// What kind of step a turn came in. A batch is `entering` to its own entries, and `late_entries` to
// earlier ones.
pub type Occasion = draw_or_withdrawal | entering | late_entries | places_changed | reinstatement

pub type Decision = seated | ineligible | no_room(needed: Int, room: Int)

// `times` includes the first and the last. They needn't have been at consecutive steps.
pub data Repeated { last_step: Size, times: Int, are_all_withdrawals: Bool = true }

pub fn Turn.last_step(self) -> Size { @repeated?.last_step else @step }

pub fn Turn.times(self) -> Int { @repeated?.times else 1 }

fn Turn.is_only_of_withdrawals(self) -> Bool {
  @repeated?.are_all_withdrawals else (@occasion is :draw_or_withdrawal)
}

// An account's turns so far.
pub type Tally {
  pub readonly turns: List<Turn> = [],
  // Each time that was added, on its own.
  pub readonly times: ProofOnly<List<Turn>> = proof_only([]),
  // Where each turn that could be repeated is in `turns`.
  positions: Map<(Pool, Decision), Size> = Map(),
}
  claim sums_up(@turns, @times)
  claim every key, at in @positions {
    @turns.get(at) is some(turn) and can_repeat(turn) and key == (turn.pool, turn.decision)
  }

  claim every at, turn in @turns {
    if can_repeat(turn) { @positions.get((turn.pool, turn.decision)) == at }
  }

  // A pool has one round in each step, so a count can't overflow.
  claim every turn in @turns {
    turn.times() <= turn.last_step() + 1
      and any time in @times { time.step == turn.last_step() and time.pool == turn.pool }
  }

// Most accounts have just one turn for each round.
pub fn Tally.new(rounds: Size) -> Tally {
  claim result.times.size == 0

  var tally = Tally {}
  tally.turns.reserve(rounds)
  tally
}

// This takes a turn's fields, since building one copies its category, and most times only add to a
// count.
pub fn Tally.add(edit self, step: Size, occasion: Occasion, pool: Pool, decision: Decision) {
  proved require every earlier in @times { earlier.step < step or earlier.pool != pool }
  spec time = Turn { step, occasion, pool, decision }

  claim @times == old @times + [time]
  claim if decision is :seated { @turns.last() == time }

  if is_passed_over_after_entering(step, occasion, decision) {
    if @position_of(pool, decision) is some(at) {
      @times = proof_only(@times + [time])
      @turns[at].repeated = Repeated {
        last_step: step,
        times: @turns[at].times() + 1,
        are_all_withdrawals: occasion is :draw_or_withdrawal
          and @turns[at].is_only_of_withdrawals(),
      }

      proof counts_one_more(old @turns, old @times, @turns, time, at)
      return
    }

    @positions[(pool, decision)] = @turns.size
  }

  @times = proof_only(@times + [time])
  @turns.push(Turn { step, occasion, pool, decision })
  proof starts_a_turn(old @turns, old @times, time)
}

// Only these times can share a turn. The claims say so for themselves, in `can_repeat`.
fn is_passed_over_after_entering(step: Size, occasion: Occasion, decision: Decision) -> Bool {
  step > 0 and occasion is not :entering and decision is :no_room(_, _)
}

// It's usually the latest turn that's repeated, which is quicker to test than to look up.
fn Tally.position_of(self, pool: Pool, decision: Decision) -> Size? {
  claim result == @positions.get((pool, decision))

  if @turns.last() is some(last)
      and last.repeated is not none
      and last.decision == decision
      and last.pool == pool {
    return @turns.size - 1
  }

  @positions.get((pool, decision))
}

pub fn Tally.into_turns(take self) -> List<Turn> {
  claim result == old @turns

  take @turns
}

// The rest of this file is only for proofs.

// There's a turn for each time that isn't like an earlier one, in the same order, and it counts
// those that are like it. So each time is counted once, and no two turns say the same thing.
pub spec fn sums_up(turns: [Turn], times: [Turn]) -> Bool {
  opaque
  turns.map(turn => Turn { ..turn, repeated: none }) == first_of_each(times)
    and (every turn in turns { counts_its_times(turn, times) })
    and every j in 0..turns.size {
      every i in 0..j { not are_alike(turns[i], turns[j]) }
    }
}

spec fn first_of_each(times: [Turn]) -> [Turn] {
  claim every first in result { times.has(first) }
  claim every time in times {
    any first in result { first == time or are_alike(first, time) }
  }

  last = times.last() else return []
  earlier = times[..times.size - 1]
  first_of_each(earlier) + if earlier.any(time => are_alike(time, last)) { [] } else { [last] }
}

spec fn counts_its_times(turn: Turn, times: [Turn]) -> Bool {
  alike = times.filter(time => are_alike(time, turn))
  repeated = turn.repeated else return alike.size <= 1
  alike.size > 1
    and repeated.times == alike.size
    and repeated.last_step == alike[alike.size - 1].step
    and repeated.are_all_withdrawals == alike.all(time => time.occasion is :draw_or_withdrawal)
}

// Both are after the party entered, and passed the party over for the same places, need and room.
spec fn are_alike(a: Turn, b: Turn) -> Bool {
  can_repeat(a) and can_repeat(b) and a.pool == b.pool and a.decision == b.decision
}

spec fn can_repeat(turn: Turn) -> Bool {
  turn.step > 0 and turn.occasion is not :entering and turn.decision is :no_room(_, _)
}
