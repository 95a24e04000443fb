// Why the turns that are read from the history are those that the rules gave.

part of account

spec fn is_entry_of(past: History, places: Places, id: Str, at: Int) -> Bool {
  are_true_steps(past.course, places)
    and 0 <= at < past.ranking.size
    and has_id(past.ranking[at].members, id)
}

// The pool that the party had won in, when a round began.
spec fn won_by(past: History, at: Int, step: Int, index: Int) -> Size? {
  require 0 <= at < past.ranking.size

  if 0 <= step < past.steps.size {
    past.offer_at(step, index).parties.get(at)?.won_in
  } else {
    parties_after(past.course)[at].won_in
  }
}

// The party is still waiting as this round begins, and has been told of those before it.
spec fn is_told_up_to(
  turns: [Turn],
  past: History,
  places: Places,
  id: Str,
  at: Int,
  step: Int,
  index: Int,
) -> Bool {
  opaque
  0 <= at < past.ranking.size
    and past.entered_at[at] <= step
    and are_true_steps(past.course, places)
    and has_distinct_pools(places)
    and won_by(past, at, step, index) is none
    and are_in_order(turns, places)
    and (every turn in turns {
      turn.decision is not :seated
        and is_true_time(turn, past, places, id, at)
        and is_before(turn, places, step, index)
    })
    and every earlier in 0..=step {
      every round in 0..round_count(places) {
        if (earlier < step or round < index) and is_worth_telling(past, at, earlier, round) {
          tells_of(turns, earlier, pool_in(places, round))
        }
      }
    }
}

proof fn has_every_round(past: History, places: Places) {
  require are_true_steps(past.course, places)
  claim every step in past.steps {
    step.rounds.size == round_count(places)
      and every index, round in step.rounds { round.pool == pool_in(places, index) }
  }

  prove every at, step in past.steps {
    step.rounds.size == round_count(places)
      and every index, round in step.rounds { round.pool == pool_in(places, index) }
  } by {
    has_its_rounds(past, places, at)
  }
}

proof fn has_its_rounds(past: History, places: Places, step: Int) {
  require are_true_steps(past.course, places), 0 <= step < past.steps.size
  claim round_count(past.course[step].places) == round_count(places)
  claim past.steps[step].rounds.size == round_count(places)
  claim every index, round in past.steps[step].rounds {
    past.offer_at(step, index).is_recorded_in(round)
      and past.offer_at(step, index).pool == pool_in(places, index)
      and round.pool == pool_in(places, index)
  }
}

// A round has the parties that had entered by its step.
proof fn has_those_who_entered(past: History, at: Int, step: Int, index: Int) {
  require 0 <= at < past.ranking.size, 0 <= step < past.steps.size
  claim past.offer_at(step, index).parties.size == history.ranking_in(past.course[..step + 1]).size
  claim (at < past.offer_at(step, index).parties.size) == (past.entered_at[at] <= step)
}

proof fn starts_untold(past: History, places: Places, id: Str, at: Int) {
  require is_entry_of(past, places, id, at), has_distinct_pools(places)
  claim is_told_up_to([], past, places, id, at, past.entered_at[at], 0)

  first = past.entered_at[at]
  has_those_who_entered(past, at, first, 0)
  prove at >= parties_after(past.course[..first]).size
  prove won_by(past, at, first, 0) is none
}

proof fn pool_has_one_round(places: Places, index: Int) {
  require has_distinct_pools(places), 0 <= index < round_count(places)
  claim round_of(pool_in(places, index), places) == index
}

proof fn shows_true_turns(
  turns: [Turn],
  times: Times,
  past: History,
  places: Places,
  id: Str,
  at: Int,
) {
  require are_the_times(times.all, past, places, id, at), sums_up(turns, times.all)
  claim are_true_turns(turns, past, places, id, at)
}

proof fn reads_the_round(
  past: History,
  places: Places,
  id: Str,
  at: Int,
  step: Int,
  index: Int,
  turns: [Turn],
) {
  require is_entry_of(past, places, id, at),
    0 <= step < past.steps.size,
    0 <= index < round_count(places)
  require past.takes_part(id, step), is_told_up_to(turns, past, places, id, at, step, index)

  spec offer = past.offer_at(step, index)

  claim past.steps[step].rounds.get(index) is some(round) and offer.is_recorded_in(round)
  claim at < offer.parties.size and offer.pool == pool_in(places, index)
  claim offer.parties[at].members
    == past.ranking[at].members.filter(member => past.takes_part(member.id, step))
  claim offer.parties[at].waits()
  claim is_worth_telling(past, at, step, index)
    == (step == past.entered_at[at]
      or (all_qualify(offer.parties[at].members, offer.pool) and offer.room_at(at) > 0))
  claim every turn in turns { turn.step < step or turn.pool != offer.pool }

  so_far = past.course[..step + 1]
  has_its_rounds(past, places, step)
  has_those_who_entered(past, at, step, index)
  history.members_are_those_left(so_far, places)
  history.ranking_only_grows(past.course, step + 1)
  prove every other: Text {
    history.withdrawn_in(so_far).has(other) == not past.takes_part(other, step)
  }

  filter_same(
    past.ranking[at].members,
    member => not history.withdrawn_in(so_far).has(member.id),
    member => past.takes_part(member.id, step),
  )
}

// `turns` is `told`, with a true turn for this round if it's worth telling.
spec fn adds_a_turn(
  told: [Turn],
  turns: [Turn],
  past: History,
  places: Places,
  at: Int,
  step: Int,
  index: Int,
) -> Bool {
  require 0 <= step < past.steps.size

  turns.last() is some(turn)
    and turns == told + [turn]
    and turn.step == step
    and turn.occasion == occasion_for(past, at, step)
    and turn.pool == pool_in(places, index)
    and is_worth_telling(past, at, step, index)
    and decides(past.offer_at(step, index), at, turn.decision)
}

proof fn tells_of_a_miss(
  told: [Turn],
  turns: [Turn],
  past: History,
  places: Places,
  id: Str,
  at: Int,
  step: Int,
  index: Int,
) {
  require 0 <= at < past.ranking.size, 0 <= step < past.steps.size, 0 <= index < round_count(places)

  spec offer = past.offer_at(step, index)

  require past.takes_part(id, step),
    is_told_up_to(told, past, places, id, at, step, index),
    not offer.seats(at)
  require adds_a_turn(told, turns, past, places, at, step, index)
    or (turns == told
      and step > past.entered_at[at]
      and (offer.room_at(at) <= 0 or not all_qualify(offer.parties[at].members, offer.pool)))

  claim is_told_up_to(turns, past, places, id, at, step, index + 1)

  has_its_rounds(past, places, step)
  has_those_who_entered(past, at, step, index)
  pool_has_one_round(places, index)
}

// An account that's told up to one step is told up to a later one, if no places that the party
// could take reached it in between.
proof fn passes_quiet_steps(
  turns: [Turn],
  past: History,
  places: Places,
  id: Str,
  at: Int,
  from: Int,
  to: Int,
) {
  require is_entry_of(past, places, id, at), past.entered_at[at] < from <= to <= past.steps.size
  require is_told_up_to(turns, past, places, id, at, from, 0)
  require every step in from..to { past.takes_part(id, step) and is_quiet(past, at, step) }
  decreases to
  claim is_told_up_to(turns, past, places, id, at, to, 0)

  if from < to {
    passes_quiet_steps(turns, past, places, id, at, from, to - 1)
    passes_quiet_rounds(turns, past, places, id, at, to - 1, round_count(places))
  }
}

proof fn goes_to_the_next_step(
  turns: [Turn],
  past: History,
  places: Places,
  id: Str,
  at: Int,
  step: Int,
) {
  require 0 <= step < past.steps.size,
    is_told_up_to(turns, past, places, id, at, step, round_count(places))
  claim is_told_up_to(turns, past, places, id, at, step + 1, 0)
}

proof fn passes_quiet_rounds(
  turns: [Turn],
  past: History,
  places: Places,
  id: Str,
  at: Int,
  step: Int,
  count: Int,
) {
  require is_entry_of(past, places, id, at), past.entered_at[at] < step < past.steps.size
  require 0 <= count <= round_count(places), is_told_up_to(turns, past, places, id, at, step, 0)
  require past.takes_part(id, step), is_quiet(past, at, step)
  decreases count
  claim is_told_up_to(turns, past, places, id, at, step, count)

  if count > 0 {
    index = count - 1
    passes_quiet_rounds(turns, past, places, id, at, step, index)
    reads_the_round(past, places, id, at, step, index, turns)
    round = past.steps[step].rounds[index]
    offer = past.offer_at(step, index)
    if not reaches(round, at) { has_no_room(round, offer, at) }
  }
}

// Each of a step's rounds ran out above the party, or was for places that it wasn't eligible for.
spec fn is_quiet(past: History, at: Int, step: Int) -> Bool {
  require 0 <= at < past.ranking.size, 0 <= step < past.steps.size

  every round in past.steps[step].rounds {
    not reaches(round, at) or any member in past.ranking[at].members {
      past.takes_part(member.id, step) and not belongs(member, round.pool)
    }
  }
}

proof fn has_no_room(round: Round, offer: Offer, at: Int) {
  require offer.is_recorded_in(round), 0 <= at < offer.parties.size, not reaches(round, at)
  claim offer.room_at(at) <= 0 and not offer.seats(at)
}

proof fn tells_of_a_win(
  told: [Turn],
  turns: [Turn],
  past: History,
  places: Places,
  id: Str,
  at: Int,
  step: Int,
  index: Int,
) {
  require 0 <= at < past.ranking.size, 0 <= step < past.steps.size, 0 <= index < round_count(places)
  require past.takes_part(id, step), is_told_up_to(told, past, places, id, at, step, index)
  require past.offer_at(step, index).seats(at),
    adds_a_turn(told, turns, past, places, at, step, index)
  claim are_the_times(turns, past, places, id, at)
  claim parties_after(past.course)[at].won_in is some(won) and won == index

  pool_has_one_round(places, index)
  has_its_rounds(past, places, step)
  keeps_its_places(past, places, at, step, index + 1, past.steps.size, 0)
  prove every later in step..past.steps.size {
    every round in 0..round_count(places) {
      if later > step or round > index { not is_worth_telling(past, at, later, round) }
    }
  } by {
    keeps_its_places(past, places, at, step, index + 1, later, round)
  }
}

proof fn keeps_its_places(
  past: History,
  places: Places,
  at: Int,
  step: Int,
  index: Int,
  later: Int,
  round: Int,
) {
  require are_true_steps(past.course, places), 0 <= at < past.ranking.size
  require past.entered_at[at] <= step < past.steps.size, step <= later <= past.steps.size
  require 0 <= index <= round_count(places),
    0 <= round <= round_count(places),
    later > step or round >= index
  require won_by(past, at, step, index) is not none
  decreases (later, round)
  claim won_by(past, at, later, round) == won_by(past, at, step, index)

  if later > step and round == 0 {
    keeps_its_places(past, places, at, step, index, later - 1, round_count(places))
  } else {
    if later > step or round > index {
      keeps_its_places(past, places, at, step, index, later, round - 1)
    }
  }
}
