// Works out accounts, by a search through the lottery's history.

part true_account, proofs/explain

import ./account { Account, Outcome }
import ./attendance { Attendance }
import ./history { Absence, History, Step, are_true_steps, parties_after }
import ./inputs { Entry, Places }
import ./parties { has_id, ids_of }
import ./reach { Reach, reaches }
import ./roll { Roll, all_there_belong }
import ./seating { Offer, Pool, Round, all_qualify, belongs, pool_in, qualifies, round_count }
import ./turns { Decision, Occasion, Tally, Turn, sums_up }

// Adds the account of each member of the party at `at` in the ranking. `waiting_ahead` is how many
// parties are waiting above it.
pub fn explain_party(
  edit all: List<Account>,
  past: History,
  places: ProofOnly<Places>,
  at: Size,
  waiting_ahead: Size,
  edit reach: Reach,
) {
  proved require are_true_steps(past.course, places) and at < past.ranking.size
  proved require reach.holds_for(past, at) and has_distinct_pools(places)
  spec from = (old all).size

  claim reach.holds_for(past, at) and (old all).is_prefix_of(all)
  claim all[from..].map(told => told.id) == ids_of(past.ranking[at].members)
  claim every told in all[from..] { is_true_account(told, past, places, at, waiting_ahead) }

  roll = Roll(past, at)
  for done, member in roll.members {
    invariant reach.holds_for(past, at) and (old all).is_prefix_of(all) and all.size == from + done
    invariant all[from..].map(told => told.id) == ids_of(roll.members[..done])
    invariant every told in all[from..] { is_true_account(told, past, places, at, waiting_ahead) }

    // Members who were there for the same steps are told the same.
    if done > 0 and past.has_same_absences(member.id, roll.members[done - 1].id) {
      proof holds_for_a_partner(all[all.size - 1], past, places, member.id, at, waiting_ahead)
      all.push(Account { ..all[all.size - 1], id: member.id })
    } else {
      all.push(explain(past, places, member.id, at, roll, waiting_ahead, edit reach))
    }
  }
}

// The same for one entry. `roll` is its party's.
pub fn explain(
  past: History,
  places: ProofOnly<Places>,
  id: Str,
  at: Size,
  roll: Roll,
  waiting_ahead: Size,
  edit reach: Reach,
) -> Account {
  proved require are_true_steps(past.course, places) and past.party_of.get(id) == at
  proved require reach.holds_for(past, at) and has_distinct_pools(places)
  proved require roll.members == past.ranking[at].members and roll.holds_for(past)
  claim reach.holds_for(past, at)
  claim result.id == id and is_true_account(result, past, places, at, waiting_ahead)

  party = past.ranking[at]
  own = Attendance(past, id)
  proof history.knows_the_absences(past, id)
  (turns, won) = turns_of(past, places, proof_only(id), at, roll, own, edit reach)
  outcome: Outcome = if own.until < past.steps.size {
    :withdrew(own.until)
  } else if won is some(pool) {
    :won(pool)
  } else {
    :waiting(waiting_ahead + 1)
  }

  ids = party.members.map(member => member.id)
  Account {
    id,
    party: ids,
    entered_at: past.entered_at[at],
    rank: at + 1,
    pick: party.pick,
    turns,
    absences: own.absences,
    outcome,
  }
}

// An entry's turns, and the pool that it won in since it entered or last came back, if it did.
fn turns_of(
  past: History,
  places: ProofOnly<Places>,
  id: ProofOnly<Text>,
  at: Size,
  roll: Roll,
  own: Attendance,
  edit reach: Reach,
) -> (List<Turn>, Pool?) {
  proved require are_true_steps(past.course, places) and past.party_of.get(id) == at
  proved require reach.holds_for(past, at) and has_distinct_pools(places)
  proved require roll.members == past.ranking[at].members and roll.holds_for(past)
  proved require own.is_of(past, id)
  claim reach.holds_for(past, at) and are_true_turns(result.0, past, places, id, at)
  claim past.withdrawn_at.has(id)
    or is_pool_of(result.1, parties_after(past.course)[at].won_in, places)

  var tally = Tally(past.steps[0].rounds.size), from = past.entered_at[at]
  proof starts_untold(past, places, id, at)
  for done, absence in own.absences {
    invariant from == start_of_stay(past, at, own.absences, done) and reach.holds_for(past, at)

    // The earlier stays have been told, and there's nothing to tell of the absences between them.
    invariant is_told_before(tally.times, past, places, id, at, from)

    proof finds_a_stay(past, places, id, at, own, done)
    _ = tell_of_stay(edit tally, past, places, id, at, roll, edit reach, from, absence.left_at)
    proof passes_an_absence(tally.times, past, places, id, at, absence)
    from = absence.returned_at
  }

  proof finds_a_stay(past, places, id, at, own, own.absences.size)
  won = tell_of_stay(edit tally, past, places, id, at, roll, edit reach, from, own.until)
  proof shows_true_turns(tally.turns, Times { all: tally.times }, past, places, id, at, own.until)
  (tally.into_turns(), won)
}

// Adds the turns from a step in which an entry entered or came back, until it wins or reaches
// `end`. Returns the pool that it won in, if it did.
fn tell_of_stay(
  edit tally: Tally,
  past: History,
  places: ProofOnly<Places>,
  id: ProofOnly<Text>,
  at: Size,
  roll: Roll,
  edit reach: Reach,
  from: Size,
  end: Size,
) -> Pool? {
  proved require is_entry_of(past, places, id, at) and is_a_stay(past, id, at, from, end)
  proved require roll.members == past.ranking[at].members and roll.holds_for(past)
  proved require reach.holds_for(past, at)
    and is_told_before(tally.times, past, places, id, at, from)
  claim reach.holds_for(past, at) and is_told_before(tally.times, past, places, id, at, end)
  claim is_pool_of(result, won_by(past, at, end, 0), places)

  proof has_every_round(past, places)
  start = past.entered_at[at]

  // For each round, the next step that may have something to tell.
  var next_steps = List.filled(past.steps[0].rounds.size, from), step = from
  while step < end {
    decreases end - step
    invariant from <= step <= end and is_told_up_to(tally.times, past, places, id, at, step, 0)
    invariant reach.holds_for(past, at) and are_quiet_until(next_steps, past, places, at, step)
    invariant step > start or every next in next_steps { next == start }

    occasion = occasion_of(past.steps[step], is_own: step == start)
    prove occasion == occasion_for(past, at, step)
    for index, round in past.steps[step].rounds {
      // The party is still waiting, and has been told of each round so far.
      invariant is_told_up_to(tally.times, past, places, id, at, step, index)

      spec offer = past.offer_at(step, index)
      spec told = tally.times
      proof reads_the_round(past, places, id, at, step, index, told)
      if next_steps[index] > step {
        proof tells_of_a_quiet_round(told, past, places, id, at, step, index)
        continue
      }

      if not roll.is_eligible(proof_only(past), index, step) {
        if step == start { tally.add(step, occasion, round.pool, :ineligible) }
        proof tells_of_a_miss(told, tally.times, past, places, id, at, step, index)
        continue
      }

      (is_seated, room) = turn_in(round, at + 1, proof_only(offer))
      if is_seated {
        tally.add(step, occasion, round.pool, :seated)
        proof tells_of_a_win(told, tally.times, past, places, id, at, step, index, end)
        return round.pool
      }

      if step == start or room > 0 {
        needed = roll.size_at(proof_only(past), step)
        prove decides(offer, at, :no_room(needed, room))
        tally.add(step, occasion, round.pool, :no_room(needed, room))
      }

      proof tells_of_a_miss(told, tally.times, past, places, id, at, step, index)
    }

    proof goes_to_the_next_step(tally.times, past, places, id, at, step)
    step += 1
    quiet = move_on(edit next_steps, past, places, at, roll, edit reach, step, end)
    proof passes_quiet_steps(tally.times, past, places, id, at, step, step + quiet)
    step += quiet
  }

  none
}

// Once a party has entered, there's only something to tell when places reach it that it's eligible
// for. This moves each round on to the first step from `from` in which some may have, and returns
// how many steps there are before the soonest of those, or else before `end`.
fn move_on(
  edit next_steps: List<Size>,
  past: History,
  places: ProofOnly<Places>,
  at: Size,
  roll: Roll,
  edit reach: Reach,
  from: Size,
  end: Size,
) -> Size {
  proved require are_true_steps(past.course, places) and at < past.ranking.size
  proved require roll.members == past.ranking[at].members and roll.holds_for(past)
  proved require reach.holds_for(past, at) and from <= end <= past.steps.size
  proved require are_quiet_until(next_steps, past, places, at, from)
  claim reach.holds_for(past, at) and are_quiet_until(next_steps, past, places, at, from)
  claim from + result <= end and every next in next_steps { from + result <= next }
  claim every step in from..from + result { is_quiet(past, at, step) }

  proof has_every_round(past, places)
  var soonest = end
  for index in 0..next_steps.size {
    if next_steps[index] < from {
      first = roll.surely_ineligible_until(proof_only(past), index, from, end)
      next_steps[index] = if first < end {
        reach.first_step(past, at, index, first, end)
      } else {
        end
      }
    }

    soonest = min(soonest, next_steps[index])
  }

  soonest - from
}

// `is_own` says that the party entered in this step.
fn occasion_of(step: Step, is_own: Bool) -> Occasion {
  match history.supplied_for(step) {
    :withdrawal(_) => :draw_or_withdrawal
    :late_entries(_) => if is_own { :entering } else { :late_entries }
    :new_places(_) => :places_changed
    :reinstatement(_) => :reinstatement
  }
}

// Whether a round seated the party with this rank, and how much room it had when it reached it.
fn turn_in(round: Round, rank: Int, offer: ProofOnly<Offer>) -> (Bool, Int) {
  proved require offer.is_recorded_in(round) and 1 <= rank <= offer.parties.size
  claim result.0 == offer.seats(rank - 1) and result.1 == offer.room_at(rank - 1)

  match round.awards.get(round.awards.partition_point(award => award.rank < rank)) {
    some(next) => (next.rank == rank, next.room)
    none => (false, round.room_left)
  }
}
