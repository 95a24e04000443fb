// Why the steps stay true as more are added, and what they say about who is left.

part of history

pub proof fn starts_truly(step: Step, before: [Party], ranked: [RankedParty], places: Places) {
  require before.size == ranked.size
  require every at, party in before { party.members == ranked[at].members and party.won_in is none }
  require step.withdrawn == [], step.rounds.size == round_count(places)
  require seating.are_true_rounds(step.rounds, before, places)
  claim are_true_steps([step], ranked, places)
  claim parties_after([step], ranked, places) == after_rounds(before, places, round_count(places))

  prove after_leaving(before, step.withdrawn) == before
}

pub proof fn goes_on_truly(
  earlier: [Step],
  step: Step,
  ids: [Text],
  ranked: [RankedParty],
  places: Places,
) {
  spec before = parties_after(earlier, ranked, places)

  require earlier.size > 0, are_true_steps(earlier, ranked, places)
  require ids.size > 0, lists_in_order(step.withdrawn, ids)
  require every id in ids {
    any party in before { party.has(id) }
  }

  require step.rounds.size == round_count(places)
  require seating.are_true_rounds(step.rounds, after_leaving(before, ids), places)

  claim are_true_steps(earlier + [step], ranked, places)
  claim parties_after(earlier + [step], ranked, places)
    == after_rounds(after_leaving(before, ids), places, round_count(places))

  prove every party in before {
    staying(party.members, ids) == staying(party.members, step.withdrawn)
  } by {
    order_of_ids_is_ignored(party.members, ids, step.withdrawn)
  }

  prove after_leaving(before, ids) == after_leaving(before, step.withdrawn)
  prove is_true_step(step, earlier, ranked, places)
}

pub proof fn members_are_those_left(steps: [Step], ranked: [RankedParty], places: Places) {
  claim every at, party in parties_after(steps, ranked, places) {
    party.members == staying(ranked[at].members, withdrawn_in(steps))
  }

  if steps.last() is some(last) {
    earlier = steps[..steps.size - 1]
    members_are_those_left(earlier, ranked, places)
    prove every party in ranked {
      staying(staying(party.members, withdrawn_in(earlier)), last.withdrawn)
        == staying(party.members, withdrawn_in(steps))
    } by {
      leaves_in_two_goes(party.members, withdrawn_in(earlier), last.withdrawn)
    }
  }
}

proof fn leaves_in_two_goes(members: [Entry], first: [Text], second: [Text]) {
  claim staying(staying(members, first), second) == staying(members, first + second)
}

// An id is still in its party exactly if it was entered and hasn't withdrawn.
pub proof fn knows_who_is_left(past: History, places: Places) {
  claim every id: Text {
    every at, party in parties_after(past.steps, past.ranking, places) {
      party.has(id) == (past.party_of.get(id) == at and not past.withdrawn_at.has(id))
    }
  }

  members_are_those_left(past.steps, past.ranking, places)
  prove every id: Text {
    withdrawn_in(past.steps).has(id) == past.withdrawn_at.has(id)
  }
}

proof fn order_of_ids_is_ignored(members: [Entry], ids: [Text], listed: [Text]) {
  require lists_in_order(listed, ids)
  claim staying(members, ids) == staying(members, listed)
}

pub proof fn has_one_true_step(
  one: Step,
  other: Step,
  earlier: [Step],
  ranked: [RankedParty],
  places: Places,
) {
  require is_true_step(one, earlier, ranked, places), is_true_step(other, earlier, ranked, places)
  require earlier.size == 0
    or one.withdrawn == other.withdrawn
    or lists_in_order(one.withdrawn, other.withdrawn)
  claim one == other

  same_members_sorted(one.withdrawn, other.withdrawn, (a, b) => a < b)
  before = after_leaving(parties_after(earlier, ranked, places), one.withdrawn)
  prove every index, round in one.rounds { round == other.rounds[index] } by {
    offer = seating.offer_in(after_rounds(before, places, index), places, index)
    seating.has_one_record(offer, round, other.rounds[index])
  }
}

pub proof fn has_one_true_course(
  one: [Step],
  other: [Step],
  ranked: [RankedParty],
  places: Places,
) {
  require are_true_steps(one, ranked, places), are_true_steps(other, ranked, places)
  require one.size == other.size, every at, step in one { step.withdrawn == other[at].withdrawn }
  claim one == other

  if one.size > 0 {
    last = one.size - 1

    has_one_true_course(one[..last], other[..last], ranked, places)
    has_one_true_step(one[last], other[last], one[..last], ranked, places)
  }
}
