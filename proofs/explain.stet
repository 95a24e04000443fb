// Why the turns that are read from the history are those that the rules gave.

part of explain

spec fn Explainer.reads(self, past: History, places: Places) -> Bool {
  identical(@past, past) and @places == places
}

// It's at the same party of the same history, though its Reach may have learned more.
spec fn Explainer.has_stayed(self, before: Explainer) -> Bool {
  @reads(before.past, before.places) and @at == before.at
}

spec fn is_entry_of(past: History, places: Places, id: Str, at: Int) -> Bool {
  are_true_steps(past.course, places)
    and 0 <= at < past.ranking.size
    and has_id(past.ranking[at].members, id)
}

// The pool that the party had won in, when a round began.
spec fn won_by(past: History, at: Int, step: Int, index: Int) -> Size? {
  require 0 <= at < past.ranking.size

  if 0 <= step < past.steps.size {
    past.offer_at(step, index).parties.get(at)?.won_in
  } else {
    parties_after(past.course)[at].won_in
  }
}

// The party is still waiting as this round begins, and has been told of those before it.
spec fn is_told_up_to(
  turns: [Turn],
  past: History,
  places: Places,
  id: Str,
  at: Int,
  step: Int,
  index: Int,
) -> Bool {
  opaque
  tells_all_before(turns, past, places, id, at, step, index)
    and won_by(past, at, step, index) is none
}

// The entry has been told of the steps before this one, whether or not it's waiting.
spec fn is_told_before(
  turns: [Turn],
  past: History,
  places: Places,
  id: Str,
  at: Int,
  step: Int,
) -> Bool {
  opaque
  tells_all_before(turns, past, places, id, at, step, 0)
}

spec fn tells_all_before(
  turns: [Turn],
  past: History,
  places: Places,
  id: Str,
  at: Int,
  step: Int,
  index: Int,
) -> Bool {
  0 <= at < past.ranking.size
    and past.entered_at[at] <= step
    and are_true_steps(past.course, places)
    and has_distinct_pools(places)
    and are_in_order(turns, places)
    and (every turn in turns {
      is_true_time(turn, past, places, id, at) and is_before(turn, places, step, index)
    })
    and every earlier in 0..=step {
      every round in 0..round_count(places) {
        if (earlier < step or round < index)
            and past.takes_part(id, earlier)
            and is_worth_telling(past, at, earlier, round) {
          tells_of(turns, earlier, pool_in(places, round))
        }
      }
    }
}

proof fn has_every_round(past: History, places: Places) {
  require are_true_steps(past.course, places)
  claim every step in past.steps {
    step.rounds.size == round_count(places)
      and every index, round in step.rounds { round.pool == pool_in(places, index) }
  }

  prove every at, step in past.steps {
    step.rounds.size == round_count(places)
      and every index, round in step.rounds { round.pool == pool_in(places, index) }
  } by {
    has_its_rounds(past, places, at)
  }
}

proof fn has_its_rounds(past: History, places: Places, step: Int) {
  require are_true_steps(past.course, places), 0 <= step < past.steps.size
  claim round_count(past.course[step].places) == round_count(places)
  claim past.steps[step].rounds.size == round_count(places)
  claim every index, round in past.steps[step].rounds {
    past.offer_at(step, index).is_recorded_in(round)
      and past.offer_at(step, index).pool == pool_in(places, index)
      and round.pool == pool_in(places, index)
  }
}

// A round has the parties that had entered by its step.
proof fn has_those_who_entered(past: History, at: Int, step: Int, index: Int) {
  require 0 <= at < past.ranking.size, 0 <= step < past.steps.size
  claim past.offer_at(step, index).parties.size == history.ranking_in(past.course[..step + 1]).size
  claim (at < past.offer_at(step, index).parties.size) == (past.entered_at[at] <= step)
}

proof fn starts_untold(past: History, places: Places, id: Str, at: Int) {
  require is_entry_of(past, places, id, at), has_distinct_pools(places)
  claim is_told_before([], past, places, id, at, past.entered_at[at])

  prove every step in 0..past.entered_at[at] {
    every index in 0..round_count(places) { not is_worth_telling(past, at, step, index) }
  }
}

spec fn is_pool_of(won: Pool?, won_in: Size?, places: Places) -> Bool {
  if won_in is some(index) { won == pool_in(places, index) } else { won is none }
}

// The entry took part in all of these steps, and was waiting as the first began.
spec fn is_a_stay(past: History, id: Str, at: Int, from: Int, end: Int) -> Bool {
  0 <= at < past.ranking.size
    and past.entered_at[at] <= from <= end <= past.steps.size
    and won_by(past, at, from, 0) is none
    and every step in from..end { past.takes_part(id, step) }
}

// Where the stay begins that follows the first `count` absences.
spec fn start_of_stay(past: History, at: Int, absences: [Absence], count: Int) -> Int {
  require 0 <= at < past.ranking.size

  absences.get(count - 1)?.returned_at else past.entered_at[at]
}

proof fn finds_a_stay(
  past: History,
  places: Places,
  id: Str,
  at: Int,
  own: Attendance,
  count: Int,
) {
  require are_true_steps(past.course, places), past.party_of.get(id) == at
  require own.is_of(past, id), 0 <= count <= own.absences.size

  spec from = start_of_stay(past, at, own.absences, count)

  claim is_a_stay(past, id, at, from, own.absences.get(count)?.left_at else own.until)
  claim own.until <= past.steps.size

  history.knows_the_absences(past, id)
  first_left_at = own.absences.first()?.left_at else own.until
  if first_left_at < past.steps.size {
    history.leaves_after_entering(past, places, id, at, first_left_at)
  }

  if count == 0 { enters_waiting(past, at) } else { comes_back_waiting(past, id, at, from) }
}

proof fn enters_waiting(past: History, at: Int) {
  require 0 <= at < past.ranking.size
  claim won_by(past, at, past.entered_at[at], 0) is none
}

proof fn comes_back_waiting(past: History, id: Str, at: Int, step: Int) {
  require past.party_of.get(id) == at, past.entered_at[at] < step < past.steps.size
  require past.steps[step].returning().has(id)
  claim won_by(past, at, step, 0) is none
}

proof fn passes_an_absence(
  turns: [Turn],
  past: History,
  places: Places,
  id: Str,
  at: Int,
  absence: Absence,
) {
  require is_told_before(turns, past, places, id, at, absence.left_at),
    absence.left_at < absence.returned_at
  require every step in absence.left_at..absence.returned_at { not past.takes_part(id, step) }
  claim is_told_before(turns, past, places, id, at, absence.returned_at)
}

proof fn pool_has_one_round(places: Places, index: Int) {
  require has_distinct_pools(places), 0 <= index < round_count(places)
  claim round_of(pool_in(places, index), places) == index
}

proof fn shows_true_turns(
  turns: [Turn],
  times: Times,
  past: History,
  places: Places,
  id: Str,
  at: Int,
  until: Int,
) {
  require is_told_before(times.all, past, places, id, at, until), sums_up(turns, times.all)
  require every step in until..past.steps.size { not past.takes_part(id, step) }
  claim are_true_turns(turns, past, places, id, at)
}

proof fn reads_the_round(
  past: History,
  places: Places,
  id: Str,
  at: Int,
  step: Int,
  index: Int,
  turns: [Turn],
) {
  require is_entry_of(past, places, id, at),
    0 <= step < past.steps.size,
    0 <= index < round_count(places)
  require past.takes_part(id, step), is_told_up_to(turns, past, places, id, at, step, index)

  spec offer = past.offer_at(step, index)

  claim past.steps[step].rounds.get(index) is some(round) and offer.is_recorded_in(round)
  claim at < offer.parties.size and offer.pool == pool_in(places, index)
  claim offer.parties[at].members
    == past.ranking[at].members.filter(member => past.takes_part(member.id, step))
  claim offer.parties[at].waits()
  claim all_qualify(offer.parties[at].members, offer.pool)
    == all_there_belong(past.ranking[at].members, past, step, offer.pool)
  claim is_worth_telling(past, at, step, index)
    == (step == past.entered_at[at]
      or (all_qualify(offer.parties[at].members, offer.pool) and offer.room_at(at) > 0))
  claim every turn in turns { turn.step < step or turn.pool != offer.pool }

  so_far = past.course[..step + 1]
  has_its_rounds(past, places, step)
  has_those_who_entered(past, at, step, index)
  history.members_are_those_left(so_far, places)
  history.ranking_only_grows(past.course, step + 1)

  filter_same(
    past.ranking[at].members,
    member => not history.withdrawn_in(so_far).has(member.id),
    member => past.takes_part(member.id, step),
  )
}

// `turns` is `told`, with a true turn for this round if it's worth telling.
spec fn adds_a_turn(
  told: [Turn],
  turns: [Turn],
  past: History,
  places: Places,
  at: Int,
  step: Int,
  index: Int,
) -> Bool {
  require 0 <= step < past.steps.size

  turns.last() is some(turn)
    and turns == told + [turn]
    and turn.step == step
    and turn.occasion == occasion_for(past, at, step)
    and turn.pool == pool_in(places, index)
    and is_worth_telling(past, at, step, index)
    and decides(past.offer_at(step, index), at, turn.decision)
}

proof fn tells_of_a_miss(
  told: [Turn],
  turns: [Turn],
  past: History,
  places: Places,
  id: Str,
  at: Int,
  step: Int,
  index: Int,
) {
  require 0 <= at < past.ranking.size, 0 <= step < past.steps.size, 0 <= index < round_count(places)

  spec offer = past.offer_at(step, index)

  require past.takes_part(id, step),
    is_told_up_to(told, past, places, id, at, step, index),
    not offer.seats(at)
  require adds_a_turn(told, turns, past, places, at, step, index)
    or (turns == told
      and step > past.entered_at[at]
      and (offer.room_at(at) <= 0 or not all_qualify(offer.parties[at].members, offer.pool)))

  claim is_told_up_to(turns, past, places, id, at, step, index + 1)

  has_its_rounds(past, places, step)
  has_those_who_entered(past, at, step, index)
  pool_has_one_round(places, index)
}

// An account that's told up to one step is told up to a later one, if no places that the party
// could take reached it in between.
proof fn passes_quiet_steps(
  turns: [Turn],
  past: History,
  places: Places,
  id: Str,
  at: Int,
  from: Int,
  to: Int,
) {
  require is_entry_of(past, places, id, at), past.entered_at[at] < from <= to <= past.steps.size
  require is_told_up_to(turns, past, places, id, at, from, 0)
  require every step in from..to { past.takes_part(id, step) and is_quiet(past, at, step) }
  decreases to
  claim is_told_up_to(turns, past, places, id, at, to, 0)

  if from < to {
    passes_quiet_steps(turns, past, places, id, at, from, to - 1)
    passes_quiet_rounds(turns, past, places, id, at, to - 1, round_count(places))
  }
}

proof fn goes_to_the_next_step(
  turns: [Turn],
  past: History,
  places: Places,
  id: Str,
  at: Int,
  step: Int,
) {
  require 0 <= step < past.steps.size,
    is_told_up_to(turns, past, places, id, at, step, round_count(places))
  claim is_told_up_to(turns, past, places, id, at, step + 1, 0)
}

proof fn passes_quiet_rounds(
  turns: [Turn],
  past: History,
  places: Places,
  id: Str,
  at: Int,
  step: Int,
  count: Int,
) {
  require is_entry_of(past, places, id, at), past.entered_at[at] < step < past.steps.size
  require 0 <= count <= round_count(places), is_told_up_to(turns, past, places, id, at, step, 0)
  require past.takes_part(id, step), is_quiet(past, at, step)
  decreases count
  claim is_told_up_to(turns, past, places, id, at, step, count)

  if count > 0 {
    passes_quiet_rounds(turns, past, places, id, at, step, count - 1)
    tells_of_a_quiet_round(turns, past, places, id, at, step, count - 1)
  }
}

proof fn tells_of_a_quiet_round(
  turns: [Turn],
  past: History,
  places: Places,
  id: Str,
  at: Int,
  step: Int,
  index: Int,
) {
  require is_entry_of(past, places, id, at), past.entered_at[at] < step < past.steps.size
  require 0 <= index < round_count(places), is_told_up_to(turns, past, places, id, at, step, index)
  require past.takes_part(id, step), offers_nothing(past, at, step, index)
  claim is_told_up_to(turns, past, places, id, at, step, index + 1)

  reads_the_round(past, places, id, at, step, index, turns)
  round = past.steps[step].rounds[index]
  if not reaches(round, at) { has_no_room(round, past.offer_at(step, index), at) }
  tells_of_a_miss(turns, turns, past, places, id, at, step, index)
}

spec fn is_quiet(past: History, at: Int, step: Int) -> Bool {
  require 0 <= step < past.steps.size

  every index in 0..past.steps[step].rounds.size { offers_nothing(past, at, step, index) }
}

// Each round has nothing for the party from the step `from` until its own next step.
spec fn are_quiet_until(
  next_steps: [Size],
  past: History,
  places: Places,
  at: Int,
  from: Int,
) -> Bool {
  next_steps.size == round_count(places) and every index, next in next_steps {
    every step in from..next { offers_nothing(past, at, step, index) }
  }
}

// The round ran out above the party, or was for places that it wasn't eligible for.
spec fn offers_nothing(past: History, at: Int, step: Int, index: Int) -> Bool {
  past.ranking.get(at) is some(party)
    and past.steps.get(step)?.rounds.get(index) is some(round)
    and (not reaches(round, at) or not all_there_belong(party.members, past, step, round.pool))
}

proof fn has_no_room(round: Round, offer: Offer, at: Int) {
  require offer.is_recorded_in(round), 0 <= at < offer.parties.size, not reaches(round, at)
  claim offer.room_at(at) <= 0 and not offer.seats(at)
}

proof fn tells_of_a_win(
  told: [Turn],
  turns: [Turn],
  past: History,
  places: Places,
  id: Str,
  at: Int,
  step: Int,
  index: Int,
  end: Int,
) {
  require is_entry_of(past, places, id, at),
    0 <= step < end <= past.steps.size,
    0 <= index < round_count(places)
  require every later in step..end { past.takes_part(id, later) }
  require is_told_up_to(told, past, places, id, at, step, index)
  require past.offer_at(step, index).seats(at),
    adds_a_turn(told, turns, past, places, at, step, index)
  claim is_told_before(turns, past, places, id, at, end)
  claim won_by(past, at, end, 0) is some(won) and won == index

  pool_has_one_round(places, index)
  has_its_rounds(past, places, step)
  keeps_its_places(past, places, id, at, step, index + 1, end, 0)
  prove is_true_time(turns[turns.size - 1], past, places, id, at)
  prove every later in step..end {
    every round in 0..round_count(places) {
      if later > step or round > index { not is_worth_telling(past, at, later, round) }
    }
  } by {
    keeps_its_places(past, places, id, at, step, index + 1, later, round)
  }
}

proof fn keeps_its_places(
  past: History,
  places: Places,
  id: Str,
  at: Int,
  step: Int,
  index: Int,
  later: Int,
  round: Int,
) {
  require is_entry_of(past, places, id, at)
  require past.entered_at[at] <= step < past.steps.size, step <= later <= past.steps.size
  require 0 <= index <= round_count(places),
    0 <= round <= round_count(places),
    later > step or round >= index
  require won_by(past, at, step, index) is not none
  require every between in step..later { past.takes_part(id, between) }
  decreases (later, round)
  claim won_by(past, at, later, round) == won_by(past, at, step, index)

  if later > step and round == 0 {
    keeps_its_places(past, places, id, at, step, index, later - 1, round_count(places))
    nobody_rejoins_a_winner(past, places, id, at, later - 1)
  } else {
    if later > step or round > index {
      keeps_its_places(past, places, id, at, step, index, later, round - 1)
    }
  }
}

// While this entry holds a place, nobody can come back to its party and set it waiting again.
proof fn nobody_rejoins_a_winner(past: History, places: Places, id: Str, at: Int, step: Int) {
  require is_entry_of(past, places, id, at), past.entered_at[at] <= step < past.steps.size
  require past.takes_part(id, step), won_by(past, at, step, round_count(places)) is not none
  claim won_by(past, at, step + 1, 0) == won_by(past, at, step, round_count(places))

  so_far = past.course[..step + 1]
  has_its_rounds(past, places, step)
  history.members_are_those_left(so_far, places)
  if step + 1 < past.steps.size {
    history.winners_keep_their_pool(past.course[step + 1], so_far, places, at)
  }
}

proof fn holds_for_a_partner(told: Account, past: History, places: Places, id: Text) {
  require is_true_account(told, past, places), past.party_of.get(id) == past.party_of.get(told.id)
  require past.withdrawn_at.get(id) == past.withdrawn_at.get(told.id)
  require history.listed_for(past.absences, id) == history.listed_for(past.absences, told.id)
  claim is_true_account(Account { ..told, id }, past, places)

  at = told.rank - 1
  prove every step: Int { past.takes_part(id, step) == past.takes_part(told.id, step) } by {
    history.takes_part_unless_absent(past, id, step)
  }

  prove every times: Times {
    if are_the_times(times.all, past, places, told.id, at) {
      are_the_times(times.all, past, places, id, at)
    }
  }
}
