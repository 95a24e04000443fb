// What it is for an account to be true, as the claims of explain.stet state it. Nothing here is
// compiled, and it calls none of the code that it judges.

part of explain

// The history's steps are those that the rules give, and lead to the parties in `now`.
pub spec fn is_true_history(past: History, places: Places, now: [Party]) -> Bool {
  are_true_steps(past.course, places)
    and has_distinct_pools(places)
    and now == parties_after(past.course)
}

pub spec fn is_true_account(told: Account, past: History, places: Places) -> Bool {
  opaque
  at = past.party_of.get(told.id) else return false
  won_in = parties_after(past.course)[at].won_in
  told.rank == at + 1
    and told.entered_at == past.entered_at[at]
    and told.party == ids_of(past.ranking[at].members)
    and told.pick == past.ranking[at].pick
    and are_true_turns(told.turns, past, places, told.id, at)
    and told.absences == history.listed_for(past.absences, told.id)
    and match told.outcome {
      :won(pool) => not past.withdrawn_at.has(told.id)
        and won_in is some(index)
        and pool == pool_in(places, index)
      :waiting(position) => not past.withdrawn_at.has(told.id)
        and won_in is none
        and position == waiting_above(past, at) + 1
      :withdrew(step) => past.withdrawn_at.get(told.id) == step
    }
}

spec fn waiting_above(past: History, at: Int) -> Int {
  require 0 <= at <= past.ranking.size

  parties_after(past.course)[..at].count(party => party.waits())
}

// The turns count each time that the entry should be told of exactly once, and no other.
pub spec fn are_true_turns(turns: [Turn], past: History, places: Places, id: Str, at: Int) -> Bool {
  opaque
  any times: Times {
    are_the_times(times.all, past, places, id, at) and sums_up(turns, times.all)
  }
}

// Unlike a plain list, this can be of any length where `any` goes over it.
spec data Times { all: List<Turn> }

// There's one for each round that's worth telling, in order, and it says what the rules decided.
spec fn are_the_times(times: [Turn], past: History, places: Places, id: Str, at: Int) -> Bool {
  opaque
  (every time in times { is_true_time(time, past, places, id, at) })
    and are_in_order(times, places)
    and every step in 0..past.steps.size {
      every index in 0..round_count(places) {
        if past.takes_part(id, step) and is_worth_telling(past, at, step, index) {
          tells_of(times, step, pool_in(places, index))
        }
      }
    }
}

spec fn is_true_time(time: Turn, past: History, places: Places, id: Str, at: Int) -> Bool {
  opaque
  time.step < past.steps.size
    and past.takes_part(id, time.step)
    and time.occasion == occasion_for(past, at, time.step)
    and any index in 0..round_count(places) {
      time.pool == pool_in(places, index)
        and is_worth_telling(past, at, time.step, index)
        and decides(past.offer_at(time.step, index), at, time.decision)
    }
}

spec fn occasion_for(past: History, at: Int, step: Int) -> Occasion {
  require 0 <= step < past.steps.size

  if past.steps[step].late is not none {
    if is_first_step(past, at, step) { :entering } else { :late_entries }
  } else if past.steps[step].places is not none {
    :places_changed
  } else if past.steps[step].reinstated is not none {
    :reinstatement
  } else {
    :draw_or_withdrawal
  }
}

spec fn is_first_step(past: History, at: Int, step: Int) -> Bool {
  past.entered_at.get(at) is some(first) and first == step
}

spec fn are_in_order(times: [Turn], places: Places) -> Bool {
  every j in 0..times.size {
    every i in 0..j {
      is_before(times[i], places, times[j].step, round_of(times[j].pool, places))
    }
  }
}

spec fn is_before(time: Turn, places: Places, step: Int, index: Int) -> Bool {
  time.step < step or (time.step == step and round_of(time.pool, places) < index)
}

spec fn round_of(pool: Pool, places: Places) -> Int {
  places.reserves.find_where(reserve => pool == :reserved(reserve.category))
    else places.reserves.size
}

spec fn has_distinct_pools(places: Places) -> Bool {
  places.reserves.all_distinct(reserve => reserve.category)
}

spec fn decides(offer: Offer, at: Int, decision: Decision) -> Bool {
  party = offer.parties.get(at) else return false
  is_eligible = all_qualify(party.members, offer.pool)
  party.waits() and match decision {
    :seated => offer.seats(at)
    :ineligible => not is_eligible
    :no_room(needed, room) =>
      is_eligible and needed == party.members.size and room == offer.room_at(at) and needed > room
  }
}

// The party was waiting, and either it entered in this step or some places reached it.
spec fn is_worth_telling(past: History, at: Int, step: Int, index: Int) -> Bool {
  opaque
  if not 0 <= step < past.steps.size { return false }
  offer = past.offer_at(step, index)
  party = offer.parties.get(at) else return false
  party.waits()
    and (is_first_step(past, at, step)
      or (all_qualify(party.members, offer.pool) and offer.room_at(at) > 0))
}

spec fn tells_of(times: [Turn], step: Int, pool: Pool) -> Bool {
  any time in times { time.step == step and time.pool == pool }
}
