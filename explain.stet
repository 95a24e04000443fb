// Works out accounts, by a search through the lottery's history.
//
// Once a party has entered, a round only has something to tell it if places reach it that it's
// eligible for. Three things share the work of skipping the rest, in `Explainer.move_on`:
// - A `Roll` is for one party. It skips the steps in which the party wasn't eligible for a round.
// - A `Reach` goes on from there, and skips the steps in which the round ran out above the party.
//   What it learns holds for all lower parties too, so one is kept all the way down the ranking.
// - `next_steps` is for one stay of one entry. It remembers where those two stopped for each round,
//   so that they aren't asked again until the account has passed that step.
// They may stop too soon, but never too late, so each round that's left is still tested.

part true_account, proofs/explain

import ./account { Account, Outcome }
import ./attendance { Attendance }
import ./history { Absence, History, Step, are_true_steps, parties_after }
import ./inputs { Entry, Places }
import ./parties { has_id, ids_of }
import ./reach { Reach, reaches }
import ./roll { Roll, all_there_belong }
import ./seating {
  Offer, Party, Pool, Round, all_qualify, belongs, pool_in, qualifies, round_count,
}
import ./turns { Decision, Occasion, Tally, Turn, sums_up }

// Returns none if no entry has the id. `places` are the draw's, and `now` is the parties as they
// are after the last step.
pub fn one_account(past: History, places: ProofOnly<Places>, now: [Party], id: Str) -> Account? {
  proved require is_true_history(past, places, now)
  claim (result is not none) == past.party_of.has(id)
  claim if result is some(told) { told.id == id and is_true_account(told, past, places) }

  var explainer = Explainer(past, places, now, try past.party_of.get(id))
  explainer.account_of(id)
}

// Every entry's account, in rank order.
pub fn all_accounts(past: History, places: ProofOnly<Places>, now: [Party]) -> List<Account> {
  proved require is_true_history(past, places, now)
  claim result.map(told => told.id) == past.ranking.flat_map(party => ids_of(party.members))
  claim every told in result { is_true_account(told, past, places) }

  if past.ranking.is_empty() { return [] }

  var all = List<Account>(), explainer = Explainer(past, places, now, 0)
  all.reserve(past.party_of.size)
  for at in 0..past.ranking.size {
    spec above = past.ranking[..at].flat_map(each => ids_of(each.members))

    invariant explainer.reads(past, places) and explainer.at == max(at - 1, 0)

    // Everyone above has a true account.
    invariant all.map(told => told.id) == above
      and every told in all { is_true_account(told, past, places) }

    if at > 0 { explainer.move_down() }
    explainer.add_accounts(edit all)
  }

  all
}

// Explains the outcomes of one party's members, and can then move down the ranking to the next.
type Explainer {
  past: read History,
  places: ProofOnly<Places>,
  now: [Party],
  // The party's index in the ranking.
  at: Size,
  // How many parties are waiting above it. The `where` shows an importer that it can't overflow.
  waiting_ahead: Size,
  roll: Roll,
  reach: Reach,
} where waiting_ahead <= at
  claim is_true_history(@past, @places, @now) and @at < @past.ranking.size
  claim @waiting_ahead == waiting_above(@past, @at)
  claim @roll.members == @past.ranking[@at].members and @roll.holds_for(@past)
  claim @reach.holds_for(@past, @at)

fn Explainer.new(past: History, places: ProofOnly<Places>, now: [Party], at: Size) -> Explainer {
  proved require is_true_history(past, places, now) and at < past.ranking.size
  claim result.reads(past, places) and result.at == at

  waiting_ahead = now[..at].count(party => party.is_waiting())
  Explainer { past, places, now, at, waiting_ahead, roll: Roll(past, at), reach: Reach(past) }
}

fn Explainer.move_down(edit self) {
  proved require @at + 1 < @past.ranking.size
  claim @reads(old @past, old @places) and @at == old @at + 1

  was_waiting = @now[@at].is_waiting()
  @at += 1
  if was_waiting { @waiting_ahead += 1 }
  @roll = Roll(@past, @at)
}

// Adds the account of each of the party's members.
fn Explainer.add_accounts(edit self, edit all: List<Account>) {
  spec from = (old all).size

  claim @has_stayed(old self) and (old all).is_prefix_of(all)
  claim all[from..].map(told => told.id) == ids_of(@past.ranking[@at].members)
  claim every told in all[from..] { is_true_account(told, @past, @places) }

  members = @roll.members
  for done, member in members {
    invariant @has_stayed(old self) and (old all).is_prefix_of(all) and all.size == from + done
    invariant all[from..].map(told => told.id) == ids_of(members[..done])
    invariant every told in all[from..] { is_true_account(told, @past, @places) }

    // Members who were there for the same steps are told the same.
    if done > 0 and @past.has_same_absences(member.id, members[done - 1].id) {
      proof holds_for_a_partner(all[all.size - 1], @past, @places, member.id)
      all.push(Account { ..all[all.size - 1], id: member.id })
    } else {
      all.push(@account_of(member.id))
    }
  }
}

fn Explainer.account_of(edit self, id: Str) -> Account {
  proved require @past.party_of.get(id) == @at
  claim @has_stayed(old self) and result.id == id and is_true_account(result, @past, @places)

  own = Attendance(@past, id)
  proof history.knows_the_absences(@past, id)
  var tally = Tally(@past.steps[0].rounds.size)
  won = @tell_of_stays(edit tally, proof_only(id), own)
  outcome: Outcome = if own.until < @past.steps.size {
    :withdrew(own.until)
  } else if won is some(pool) {
    :won(pool)
  } else {
    :waiting(@waiting_ahead + 1)
  }

  Account {
    id,
    party: @roll.members.map(member => member.id),
    entered_at: @past.entered_at[@at],
    rank: @at + 1,
    pick: @past.ranking[@at].pick,
    turns: tally.into_turns(),
    absences: own.absences,
    outcome,
  }
}

// Adds all of an entry's turns. A stay is the steps from when it entered or came back until it next
// left. Returns the pool that it won in during its last stay, if it did.
fn Explainer.tell_of_stays(
  edit self,
  edit tally: Tally,
  id: ProofOnly<Text>,
  own: Attendance,
) -> Pool? {
  spec past = old @past
  spec places = old @places
  spec at = old @at

  proved require @past.party_of.get(id) == @at and own.is_of(@past, id) and tally.times.size == 0
  claim @has_stayed(old self) and are_true_turns(tally.turns, past, places, id, at)
  claim past.withdrawn_at.has(id) or is_pool_of(result, @now[at].won_in, places)

  var from = @past.entered_at[@at]
  proof starts_untold(past, places, id, at)
  for done, absence in own.absences {
    invariant @has_stayed(old self) and from == start_of_stay(past, at, own.absences, done)

    // The earlier stays have been told, and there's nothing to tell of the absences between them.
    invariant is_told_before(tally.times, past, places, id, at, from)

    proof finds_a_stay(past, places, id, at, own, done)
    _ = @tell_of_stay(edit tally, id, from, absence.left_at)
    proof passes_an_absence(tally.times, past, places, id, at, absence)
    from = absence.returned_at
  }

  proof finds_a_stay(past, places, id, at, own, own.absences.size)
  won = @tell_of_stay(edit tally, id, from, own.until)
  proof shows_true_turns(tally.turns, Times { all: tally.times }, past, places, id, at, own.until)
  won
}

// Adds the turns from the step `from`, until the party wins or reaches `end`. Returns the pool that
// it won in, if it did.
fn Explainer.tell_of_stay(
  edit self,
  edit tally: Tally,
  id: ProofOnly<Text>,
  from: Size,
  end: Size,
) -> Pool? {
  spec past = old @past
  spec places = old @places
  spec at = old @at

  proved require is_entry_of(@past, @places, id, @at) and is_a_stay(@past, id, @at, from, end)
  proved require is_told_before(tally.times, @past, @places, id, @at, from)
  claim @has_stayed(old self) and is_told_before(tally.times, past, places, id, at, end)
  claim is_pool_of(result, won_by(past, at, end, 0), places)

  proof has_every_round(past, places)
  start = @past.entered_at[@at]

  // For each round, the next step that may have something to tell.
  var next_steps = List.filled(@past.steps[0].rounds.size, from), step = from
  while step < end {
    decreases end - step
    invariant from <= step <= end and is_told_up_to(tally.times, past, places, id, at, step, 0)
    invariant @has_stayed(old self) and are_quiet_until(next_steps, past, places, at, step)
    invariant step > start or every next in next_steps { next == start }

    occasion = occasion_of(@past.steps[step], is_own: step == start)
    prove occasion == occasion_for(past, at, step)
    for index, round in @past.steps[step].rounds {
      // The party is still waiting, and has been told of each round so far.
      invariant is_told_up_to(tally.times, past, places, id, at, step, index)

      spec offer = past.offer_at(step, index)
      spec told = tally.times
      proof reads_the_round(past, places, id, at, step, index, told)
      if next_steps[index] > step {
        proof tells_of_a_quiet_round(told, past, places, id, at, step, index)
        continue
      }

      if not @roll.is_eligible(proof_only(past), index, step) {
        if step == start { tally.add(step, occasion, round.pool, :ineligible) }
        proof tells_of_a_miss(told, tally.times, past, places, id, at, step, index)
        continue
      }

      Visit { is_seated, room } = visit_in(round, @at + 1, proof_only(offer))
      if is_seated {
        tally.add(step, occasion, round.pool, :seated)
        proof tells_of_a_win(told, tally.times, past, places, id, at, step, index, end)
        return round.pool
      }

      if step == start or room > 0 {
        needed = @roll.size_at(proof_only(past), step)
        prove decides(offer, at, :no_room(needed, room))
        tally.add(step, occasion, round.pool, :no_room(needed, room))
      }

      proof tells_of_a_miss(told, tally.times, past, places, id, at, step, index)
    }

    proof goes_to_the_next_step(tally.times, past, places, id, at, step)
    step += 1
    quiet = @move_on(edit next_steps, step, end)
    proof passes_quiet_steps(tally.times, past, places, id, at, step, step + quiet)
    step += quiet
  }

  none
}

// Moves each round on to the first step from `from` that may have something to tell. Returns how
// many steps there are before the soonest of those, or else before `end`. It's a count so that the
// caller's loop plainly ends, which `stet add` would otherwise warn importers of.
fn Explainer.move_on(edit self, edit next_steps: List<Size>, from: Size, end: Size) -> Size {
  proved require from <= end <= @past.steps.size
  proved require are_quiet_until(next_steps, @past, @places, @at, from)
  claim @has_stayed(old self) and are_quiet_until(next_steps, @past, @places, @at, from)
  claim from + result <= end and every next in next_steps { from + result <= next }
  claim every step in from..from + result { is_quiet(@past, @at, step) }

  proof has_every_round(@past, @places)
  var soonest = end
  for index in 0..next_steps.size {
    if next_steps[index] < from {
      first = @roll.surely_ineligible_until(proof_only(@past), index, from, end)
      next_steps[index] = if first < end {
        @reach.first_step(@past, @at, index, first, end)
      } else {
        end
      }
    }

    soonest = min(soonest, next_steps[index])
  }

  soonest - from
}

// `is_own` says that the party entered in this step.
fn occasion_of(step: Step, is_own: Bool) -> Occasion {
  match history.supplied_for(step) {
    :withdrawal(_) => :draw_or_withdrawal
    :late_entries(_) => if is_own { :entering } else { :late_entries }
    :new_places(_) => :places_changed
    :reinstatement(_) => :reinstatement
  }
}

// What happened when a round came to a party. `room` is how many places it had left by then.
data Visit { is_seated: Bool, room: Int }

fn visit_in(round: Round, rank: Int, offer: ProofOnly<Offer>) -> Visit {
  proved require offer.is_recorded_in(round) and 1 <= rank <= offer.parties.size
  claim result.is_seated == offer.seats(rank - 1) and result.room == offer.room_at(rank - 1)

  match round.awards.get(round.awards.partition_point(award => award.rank < rank)) {
    some(next) => Visit { is_seated: next.rank == rank, room: next.room }
    none => Visit { is_seated: false, room: round.room_left }
  }
}
