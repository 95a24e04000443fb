// Explains one entry's outcome, from the lottery's history.

part proofs/account

import ./attendance { Attendance }
import ./history { Absence, History, Step, are_true_steps, parties_after }
import ./inputs { Entry, Places }
import ./names { word_or_quoted }
import ./parties { has_id, ids_of }
import ./ranking { Pick }
import ./reach { Reach, reaches }
import ./roll { Roll, all_there_belong }
import ./seating { Offer, Pool, Round, all_qualify, belongs, pool_in, qualifies, round_count }
import ./turns { Decision, Occasion, Tally, Turn, sums_up }

pub data Account {
  id: Text,
  // The party as it was drawn, including this entry.
  party: List<Text>,
  // The step in which it entered, which is 0 unless it was late.
  entered_at: Size = 0,
  rank: Int,
  // A late entry's is from its own batch.
  pick: Pick,
  // Each round of the step in which the party entered, until it won. After that, each round in
  // which it won, or in which places reached it that it was too large for. Other rounds had no
  // place to offer it. Those with the same pool, need and room share one turn, which stands where
  // the first of them would.
  turns: List<Turn>,
  // Each time that it withdrew and came back, in order. It has no turn for the rounds in between.
  absences: List<Absence> = [],
  outcome: Outcome,
}

// A position counts parties, and the first in the waiting order has 1.
pub type Outcome = won(Pool) | waiting(position: Int) | withdrew(step: Size)

// Adds the account of each member of the party at `at` in the ranking. `waiting_ahead` is how many
// parties are waiting above it.
pub fn explain_party(
  edit all: List<Account>,
  past: History,
  places: ProofOnly<Places>,
  at: Size,
  waiting_ahead: Size,
  edit reach: Reach,
) {
  proved require are_true_steps(past.course, places) and at < past.ranking.size
  proved require reach.holds_for(past, at) and has_distinct_pools(places)
  spec from = (old all).size

  claim reach.holds_for(past, at) and (old all).is_prefix_of(all)
  claim all[from..].map(told => told.id) == ids_of(past.ranking[at].members)
  claim every told in all[from..] { is_true_account(told, past, places, at, waiting_ahead) }

  roll = Roll(past, at)
  for done, member in roll.members {
    invariant reach.holds_for(past, at) and (old all).is_prefix_of(all) and all.size == from + done
    invariant all[from..].map(told => told.id) == ids_of(roll.members[..done])
    invariant every told in all[from..] { is_true_account(told, past, places, at, waiting_ahead) }

    // Members who were there for the same steps are told the same.
    if done > 0 and past.has_same_absences(member.id, roll.members[done - 1].id) {
      proof holds_for_a_partner(all[all.size - 1], past, places, member.id, at, waiting_ahead)
      all.push(Account { ..all[all.size - 1], id: member.id })
    } else {
      all.push(explain(past, places, member.id, at, roll, waiting_ahead, edit reach))
    }
  }
}

// The same for one entry. `roll` is its party's.
pub fn explain(
  past: History,
  places: ProofOnly<Places>,
  id: Str,
  at: Size,
  roll: Roll,
  waiting_ahead: Size,
  edit reach: Reach,
) -> Account {
  proved require are_true_steps(past.course, places) and past.party_of.get(id) == at
  proved require reach.holds_for(past, at) and has_distinct_pools(places)
  proved require roll.members == past.ranking[at].members and roll.holds_for(past)
  claim reach.holds_for(past, at)
  claim result.id == id and is_true_account(result, past, places, at, waiting_ahead)

  party = past.ranking[at]
  own = Attendance(past, id)
  proof history.knows_the_absences(past, id)
  (turns, won) = turns_of(past, places, proof_only(id), at, roll, own, edit reach)
  outcome: Outcome = if own.until < past.steps.size {
    :withdrew(own.until)
  } else if won is some(pool) {
    :won(pool)
  } else {
    :waiting(waiting_ahead + 1)
  }

  ids = party.members.map(member => member.id)
  Account {
    id,
    party: ids,
    entered_at: past.entered_at[at],
    rank: at + 1,
    pick: party.pick,
    turns,
    absences: own.absences,
    outcome,
  }
}

// An entry's turns, and the pool that it won in since it entered or last came back, if it did.
fn turns_of(
  past: History,
  places: ProofOnly<Places>,
  id: ProofOnly<Text>,
  at: Size,
  roll: Roll,
  own: Attendance,
  edit reach: Reach,
) -> (List<Turn>, Pool?) {
  proved require are_true_steps(past.course, places) and past.party_of.get(id) == at
  proved require reach.holds_for(past, at) and has_distinct_pools(places)
  proved require roll.members == past.ranking[at].members and roll.holds_for(past)
  proved require own.is_of(past, id)
  claim reach.holds_for(past, at) and are_true_turns(result.0, past, places, id, at)
  claim past.withdrawn_at.has(id)
    or is_pool_of(result.1, parties_after(past.course)[at].won_in, places)

  var tally = Tally(past.steps[0].rounds.size), from = past.entered_at[at]
  proof starts_untold(past, places, id, at)
  for done, absence in own.absences {
    invariant from == start_of_stay(past, at, own.absences, done) and reach.holds_for(past, at)

    // The earlier stays have been told, and there's nothing to tell of the absences between them.
    invariant is_told_before(tally.times, past, places, id, at, from)

    proof finds_a_stay(past, places, id, at, own, done)
    _ = tell_of_stay(edit tally, past, places, id, at, roll, edit reach, from, absence.left_at)
    proof passes_an_absence(tally.times, past, places, id, at, absence)
    from = absence.returned_at
  }

  proof finds_a_stay(past, places, id, at, own, own.absences.size)
  won = tell_of_stay(edit tally, past, places, id, at, roll, edit reach, from, own.until)
  proof shows_true_turns(tally.turns, Times { all: tally.times }, past, places, id, at, own.until)
  (tally.into_turns(), won)
}

// Adds the turns from a step in which an entry entered or came back, until it wins or reaches
// `end`. Returns the pool that it won in, if it did.
fn tell_of_stay(
  edit tally: Tally,
  past: History,
  places: ProofOnly<Places>,
  id: ProofOnly<Text>,
  at: Size,
  roll: Roll,
  edit reach: Reach,
  from: Size,
  end: Size,
) -> Pool? {
  proved require is_entry_of(past, places, id, at) and is_a_stay(past, id, at, from, end)
  proved require roll.members == past.ranking[at].members and roll.holds_for(past)
  proved require reach.holds_for(past, at)
    and is_told_before(tally.times, past, places, id, at, from)
  claim reach.holds_for(past, at) and is_told_before(tally.times, past, places, id, at, end)
  claim is_pool_of(result, won_by(past, at, end, 0), places)

  proof has_every_round(past, places)
  start = past.entered_at[at]

  // For each round, the next step that may have something to tell.
  var next_steps = List.filled(past.steps[0].rounds.size, from), step = from
  while step < end {
    decreases end - step
    invariant from <= step <= end and is_told_up_to(tally.times, past, places, id, at, step, 0)
    invariant reach.holds_for(past, at) and are_quiet_until(next_steps, past, places, at, step)
    invariant step > start or every next in next_steps { next == start }

    occasion = occasion_of(past.steps[step], is_own: step == start)
    prove occasion == occasion_for(past, at, step)
    for index, round in past.steps[step].rounds {
      // The party is still waiting, and has been told of each round so far.
      invariant is_told_up_to(tally.times, past, places, id, at, step, index)

      spec offer = past.offer_at(step, index)
      spec told = tally.times
      proof reads_the_round(past, places, id, at, step, index, told)
      if next_steps[index] > step {
        proof tells_of_a_quiet_round(told, past, places, id, at, step, index)
        continue
      }

      if not roll.is_eligible(proof_only(past), index, step) {
        if step == start { tally.add(step, occasion, round.pool, :ineligible) }
        proof tells_of_a_miss(told, tally.times, past, places, id, at, step, index)
        continue
      }

      (is_seated, room) = turn_in(round, at + 1, proof_only(offer))
      if is_seated {
        tally.add(step, occasion, round.pool, :seated)
        proof tells_of_a_win(told, tally.times, past, places, id, at, step, index, end)
        return round.pool
      }

      if step == start or room > 0 {
        needed = roll.size_at(proof_only(past), step)
        prove decides(offer, at, :no_room(needed, room))
        tally.add(step, occasion, round.pool, :no_room(needed, room))
      }

      proof tells_of_a_miss(told, tally.times, past, places, id, at, step, index)
    }

    proof goes_to_the_next_step(tally.times, past, places, id, at, step)
    step += 1
    quiet = move_on(edit next_steps, past, places, at, roll, edit reach, step, end)
    proof passes_quiet_steps(tally.times, past, places, id, at, step, step + quiet)
    step += quiet
  }

  none
}

// Once a party has entered, there's only something to tell when places reach it that it's eligible
// for. This moves each round on to the first step from `from` in which some may have, and returns
// how many steps there are before the soonest of those, or else before `end`.
fn move_on(
  edit next_steps: List<Size>,
  past: History,
  places: ProofOnly<Places>,
  at: Size,
  roll: Roll,
  edit reach: Reach,
  from: Size,
  end: Size,
) -> Size {
  proved require are_true_steps(past.course, places) and at < past.ranking.size
  proved require roll.members == past.ranking[at].members and roll.holds_for(past)
  proved require reach.holds_for(past, at) and from <= end <= past.steps.size
  proved require are_quiet_until(next_steps, past, places, at, from)
  claim reach.holds_for(past, at) and are_quiet_until(next_steps, past, places, at, from)
  claim from + result <= end and every next in next_steps { from + result <= next }
  claim every step in from..from + result { is_quiet(past, at, step) }

  proof has_every_round(past, places)
  var soonest = end
  for index in 0..next_steps.size {
    if next_steps[index] < from {
      first = roll.surely_ineligible_until(proof_only(past), index, from, end)
      next_steps[index] = if first < end {
        reach.first_step(past, at, index, first, end)
      } else {
        end
      }
    }

    soonest = min(soonest, next_steps[index])
  }

  soonest - from
}

// `is_own` says that the party entered in this step.
fn occasion_of(step: Step, is_own: Bool) -> Occasion {
  match history.supplied_for(step) {
    :withdrawal(_) => :draw_or_withdrawal
    :late_entries(_) => if is_own { :entering } else { :late_entries }
    :new_places(_) => :places_changed
    :reinstatement(_) => :reinstatement
  }
}

// Whether a round seated the party with this rank, and how much room it had when it reached it.
fn turn_in(round: Round, rank: Int, offer: ProofOnly<Offer>) -> (Bool, Int) {
  proved require offer.is_recorded_in(round) and 1 <= rank <= offer.parties.size
  claim result.0 == offer.seats(rank - 1) and result.1 == offer.room_at(rank - 1)

  match round.awards.get(round.awards.partition_point(award => award.rank < rank)) {
    some(next) => (next.rank == rank, next.room)
    none => (false, round.room_left)
  }
}

// A few lines of English. For other wording, use the fields.
Account is Shown {
  fn text(self) -> Text {
    others = @party.filter(id => id != @id).map(id => word_or_quoted(id))
    company = if others.is_empty() { "" } else { ", in a party with {others.join(", ")}" }

    late = if @entered_at == 0 { "" } else { " entered late, in step {@entered_at}, and" }
    ranked = "{word_or_quoted(@id)}{late} was ranked {@rank}{company}."
    var lines: List<Text> = [ranked, describe_pick(@pick)]
    var untold = @absences[..]
    for turn in @turns {
      while untold.first() is some(absence) and absence.returned_at <= turn.step {
        lines.push(describe_absence(absence))
        untold = untold[1..]
      }

      lines.push(describe_turn(turn))
    }

    for absence in untold { lines.push(describe_absence(absence)) }
    lines.push(describe_outcome(@outcome))
    lines.join("\n")
  }
}

fn describe_pick(pick: Pick) -> Text {
  // A caller can print an Account of their own making, whose numbers needn't add up to an Int.
  last_ticket = i128(pick.first_ticket) + (pick.weight - 1)
  held = if pick.weight == 1 {
    "ticket {pick.first_ticket}"
  } else {
    "tickets {pick.first_ticket} to {last_ticket}"
  }

  "It held {held} of the {pick.tickets_left} left, and the number {pick.number} picked ticket "
    + "{pick.ticket}."
}

fn describe_turn(turn: Turn) -> Text {
  places = match turn.pool {
    :reserved(category) => "places reserved for {word_or_quoted(category)}"
    :open => "open places"
  }

  decision = match turn.decision {
    :seated => "won"
    :ineligible => "not eligible"
    :no_room(_, 0) => "none were left"
    :no_room(needed, room) => "needed {needed}, with only {room} left"
  }

  "{describe_when(turn)}, for {places}: {decision}."
}

fn describe_when(turn: Turn) -> Text {
  if turn.repeated is some(repeated) {
    steps = if repeated.are_all_withdrawals { "withdrawals" } else { "steps" }
    return "After {steps} {turn.step} to {repeated.last_step} ({repeated.times} times)"
  }

  match turn.occasion {
    :draw_or_withdrawal => if turn.step == 0 {
      "At the draw"
    } else {
      "After withdrawal {turn.step}"
    }
    :entering => "On entering"
    :late_entries => "After step {turn.step} (late entries)"
    :places_changed => "After step {turn.step} (places changed)"
    :reinstatement => "After step {turn.step} (reinstatement)"
  }
}

fn describe_absence(absence: Absence) -> Text {
  "It left in withdrawal {absence.left_at}, and came back in step {absence.returned_at}."
}

fn describe_outcome(outcome: Outcome) -> Text {
  match outcome {
    :won(:reserved(category)) => "It has a place that's reserved for {word_or_quoted(category)}."
    :won(:open) => "It has an open place."
    :waiting(position) => "It's number {position} in the waiting order."
    :withdrew(step) => "It left in withdrawal {step}."
  }
}

// The rest of this file is only for proofs.

// It's the true account of a member of the party at `at`.
pub spec fn is_true_account(
  told: Account,
  past: History,
  places: Places,
  at: Int,
  waiting_ahead: Int,
) -> Bool {
  opaque
  if not (past.party_of.get(told.id) is some(own) and own == at) { return false }
  won_in = parties_after(past.course)[at].won_in
  told.rank == at + 1
    and told.entered_at == past.entered_at[at]
    and told.party == ids_of(past.ranking[at].members)
    and told.pick == past.ranking[at].pick
    and are_true_turns(told.turns, past, places, told.id, at)
    and told.absences == history.listed_for(past.absences, told.id)
    and match told.outcome {
      :won(pool) => not past.withdrawn_at.has(told.id)
        and won_in is some(index)
        and pool == pool_in(places, index)
      :waiting(position) =>
        not past.withdrawn_at.has(told.id) and won_in is none and position == waiting_ahead + 1
      :withdrew(step) => past.withdrawn_at.get(told.id) == step
    }
}

// The turns count each time that the entry should be told of exactly once, and no other.
pub spec fn are_true_turns(turns: [Turn], past: History, places: Places, id: Str, at: Int) -> Bool {
  opaque
  any times: Times {
    are_the_times(times.all, past, places, id, at) and sums_up(turns, times.all)
  }
}

// Unlike a plain list, this can be of any length where `any` goes over it.
spec data Times { all: List<Turn> }

// There's one for each round that's worth telling, in order, and it says what the rules decided.
spec fn are_the_times(times: [Turn], past: History, places: Places, id: Str, at: Int) -> Bool {
  opaque
  (every time in times { is_true_time(time, past, places, id, at) })
    and are_in_order(times, places)
    and every step in 0..past.steps.size {
      every index in 0..round_count(places) {
        if past.takes_part(id, step) and is_worth_telling(past, at, step, index) {
          tells_of(times, step, pool_in(places, index))
        }
      }
    }
}

spec fn is_true_time(time: Turn, past: History, places: Places, id: Str, at: Int) -> Bool {
  opaque
  time.step < past.steps.size
    and past.takes_part(id, time.step)
    and time.occasion == occasion_for(past, at, time.step)
    and any index in 0..round_count(places) {
      time.pool == pool_in(places, index)
        and is_worth_telling(past, at, time.step, index)
        and decides(past.offer_at(time.step, index), at, time.decision)
    }
}

spec fn occasion_for(past: History, at: Int, step: Int) -> Occasion {
  require 0 <= step < past.steps.size

  if past.steps[step].late is not none {
    if is_first_step(past, at, step) { :entering } else { :late_entries }
  } else if past.steps[step].places is not none {
    :places_changed
  } else if past.steps[step].reinstated is not none {
    :reinstatement
  } else {
    :draw_or_withdrawal
  }
}

spec fn is_first_step(past: History, at: Int, step: Int) -> Bool {
  past.entered_at.get(at) is some(first) and first == step
}

spec fn are_in_order(times: [Turn], places: Places) -> Bool {
  every j in 0..times.size {
    every i in 0..j {
      is_before(times[i], places, times[j].step, round_of(times[j].pool, places))
    }
  }
}

spec fn is_before(time: Turn, places: Places, step: Int, index: Int) -> Bool {
  time.step < step or (time.step == step and round_of(time.pool, places) < index)
}

spec fn round_of(pool: Pool, places: Places) -> Int {
  places.reserves.find_where(reserve => pool == :reserved(reserve.category))
    else places.reserves.size
}

pub spec fn has_distinct_pools(places: Places) -> Bool {
  places.reserves.all_distinct(reserve => reserve.category)
}

spec fn decides(offer: Offer, at: Int, decision: Decision) -> Bool {
  party = offer.parties.get(at) else return false
  is_eligible = all_qualify(party.members, offer.pool)
  party.waits() and match decision {
    :seated => offer.seats(at)
    :ineligible => not is_eligible
    :no_room(needed, room) =>
      is_eligible and needed == party.members.size and room == offer.room_at(at) and needed > room
  }
}

// The party was waiting, and either it entered in this step or some places reached it.
spec fn is_worth_telling(past: History, at: Int, step: Int, index: Int) -> Bool {
  opaque
  if not 0 <= step < past.steps.size { return false }
  offer = past.offer_at(step, index)
  party = offer.parties.get(at) else return false
  party.waits()
    and (is_first_step(past, at, step)
      or (all_qualify(party.members, offer.pool) and offer.room_at(at) > 0))
}

spec fn tells_of(times: [Turn], step: Int, pool: Pool) -> Bool {
  any time in times { time.step == step and time.pool == pool }
}
