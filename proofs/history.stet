// Why the steps stay true as more are added, and what they say about who is left.

part of history

// Each id in the map is in the party that it leads to, and it has those of the parties above `end`.
spec fn finds_parties(party_of: Map<Text, Size>, ranking: [RankedParty], end: Int) -> Bool {
  (every id, at in party_of { at < ranking.size and has_id(ranking[at].members, id) })
    and every at, party in ranking {
      at >= end or every member in party.members { party_of.get(member.id) == at }
    }
}

pub proof fn ranking_only_grows(course: [Stage], end: Int) {
  require 0 <= end <= course.size
  claim ranking_in(course) == ranking_in(course[..end]) + ranking_in(course[end..])
}

proof fn enters_as_before(course: [Stage], stage: Stage, entered_at: [Size]) {
  require entered_at.size == ranking_in(course).size
  require every at, first in entered_at { first < course.size and enters_in(course, at, first) }
  claim ranking_in(course + [stage]) == ranking_in(course) + stage.arrivals
  claim every at, first in entered_at { enters_in(course + [stage], at, first) }
  claim every at in entered_at.size..entered_at.size + stage.arrivals.size {
    enters_in(course + [stage], at, course.size)
  }
}

proof fn draw_is_at_the_top(past: History) {
  spec drawn = past.course[0].arrivals

  claim drawn.size <= past.ranking.size and past.ranking[..drawn.size] == drawn
  claim every at, first in past.entered_at { (first == 0) == (at < drawn.size) }

  ranking_only_grows(past.course, 1)
}

// `start` is the parties as the new step's rounds began.
pub proof fn goes_on_truly(earlier: [Stage], stage: Stage, start: [Party], places: Places) {
  require are_true_steps(earlier, places),
    is_allowed(stage, earlier, places),
    can_replace(stage.places, places)
  require start == stage.lines_up(parties_after(earlier), ranking_in(earlier))
  require stage.step.rounds.size == round_count(stage.places)
  require seating.are_true_rounds(stage.step.rounds, start, stage.places)
  claim are_true_steps(earlier + [stage], places)
  claim parties_after(earlier + [stage])
    == after_rounds(start, stage.places, round_count(stage.places))
}

pub proof fn leave_in_any_order(before: [Party], ids: [Text], listed: [Text]) {
  require lists_in_order(listed, ids)
  claim after_leaving(before, ids) == after_leaving(before, listed)

  prove every party in before {
    staying(party.members, ids) == staying(party.members, listed)
  } by {
    order_of_ids_is_ignored(party.members, ids, listed)
  }
}

pub proof fn nobody_leaves(before: [Party]) { claim after_leaving(before, []) == before }

pub proof fn members_are_those_left(course: [Stage], places: Places) {
  require are_true_steps(course, places)
  claim every at, party in parties_after(course) {
    party.members == staying(ranking_in(course)[at].members, withdrawn_in(course))
  }

  claim every id in withdrawn_in(course) { is_ranked(ranking_in(course), id) }

  if course.last() is some(last) {
    earlier = course[..course.size - 1]
    members_are_those_left(earlier, places)

    before = parties_after(earlier)
    gone = withdrawn_in(earlier)
    prove is_allowed(last, earlier, places)
    if last.step.reinstated is some(ids) {
      a_return_leaves_the_rest(before, ranking_in(earlier), gone, ids, withdrawn_in(course))
    } else {
      filter_all(gone, id => not last.step.returning().has(id))
      one_more_step_leaves_them(before, ranking_in(earlier), gone, last)
    }
  }
}

proof fn a_return_leaves_the_rest(
  before: [Party],
  ranked: [RankedParty],
  gone: [Text],
  ids: [Text],
  rest: [Text],
) {
  require before.size == ranked.size,
    every at, party in before { party.members == staying(ranked[at].members, gone) }
  require rest == gone.filter(id => not ids.has(id))
  claim every at, party in after_returning(before, ranked, ids) {
    party.members == staying(ranked[at].members, rest)
  }

  prove every at, party in before {
    rejoined(party, ranked[at], ids).members == staying(ranked[at].members, rest)
  } by {
    rejoins_those_left(party, ranked[at], gone, ids, rest)
  }
}

proof fn rejoins_those_left(
  party: Party,
  drawn: RankedParty,
  gone: [Text],
  ids: [Text],
  rest: [Text],
) {
  require party.members == staying(drawn.members, gone), rest == gone.filter(id => not ids.has(id))
  claim rejoined(party, drawn, ids).members == staying(drawn.members, rest)

  if drawn.members.any(member => ids.has(member.id)) {
    filter_same(
      drawn.members,
      member => ids.has(member.id) or party.has(member.id),
      member => not rest.has(member.id),
    )
  } else {
    filter_same(drawn.members, member => not gone.has(member.id), member => not rest.has(member.id))
  }
}

proof fn one_more_step_leaves_them(
  before: [Party],
  ranked: [RankedParty],
  gone: [Text],
  stage: Stage,
) {
  spec leaving = stage.step.withdrawn

  require before.size == ranked.size,
    every at, party in before { party.members == staying(ranked[at].members, gone) }
  require every id in gone { is_ranked(ranked, id) }
  require every id in leaving {
    any party in before { party.has(id) }
  }

  require are_new(stage.arrivals, ranked), stage.step.reinstated is none

  claim every at, party in stage.lines_up(before, ranked) {
    party.members == staying((ranked + stage.arrivals)[at].members, gone + leaving)
  }

  claim every id in gone + leaving { is_ranked(ranked + stage.arrivals, id) }

  prove every id in gone + leaving { is_ranked(ranked, id) }
  prove every party in ranked {
    staying(staying(party.members, gone), leaving) == staying(party.members, gone + leaving)
  } by {
    leaves_in_two_goes(party.members, gone, leaving)
  }
}

proof fn leaves_in_two_goes(members: [Entry], first: [Text], second: [Text]) {
  claim staying(staying(members, first), second) == staying(members, first + second)
}

// An id is still in its party exactly if it was entered and hasn't withdrawn.
pub proof fn knows_who_is_left(past: History, places: Places) {
  require are_true_steps(past.course, places)
  claim every id: Text {
    every at, party in parties_after(past.course) {
      party.has(id) == (past.party_of.get(id) == at and not past.withdrawn_at.has(id))
    }
  }

  members_are_those_left(past.course, places)
  knows_who_is_away(past)
}

proof fn order_of_ids_is_ignored(members: [Entry], ids: [Text], listed: [Text]) {
  require lists_in_order(listed, ids)
  claim staying(members, ids) == staying(members, listed)
}

pub proof fn has_one_true_step(one: Stage, other: Stage, earlier: [Stage], places: Places) {
  require is_true_step(one, earlier, places), is_true_step(other, earlier, places)
  require one.step.withdrawn == other.step.withdrawn,
    one.step.late == other.step.late,
    one.step.reinstated == other.step.reinstated,
    one.step.places == other.step.places
  require one.arrivals == other.arrivals
  claim one == other

  start = one.lines_up(parties_after(earlier), ranking_in(earlier))
  prove every index, round in one.step.rounds { round == other.step.rounds[index] } by {
    offer = seating.offer_in(after_rounds(start, one.places, index), one.places, index)
    seating.has_one_record(offer, round, other.step.rounds[index])
  }
}

pub proof fn winners_keep_their_pool(stage: Stage, earlier: [Stage], places: Places, at: Int) {
  spec before = parties_after(earlier)

  require is_true_step(stage, earlier, places), 0 <= at < before.size, before[at].holds_places()

  claim stage.lines_up(before, ranking_in(earlier))[at].won_in == before[at].won_in

  if stage.step.reinstated is some(ids) {
    returning_moves_no_winner(before, ranking_in(earlier), ids)
  }
}

pub proof fn returning_moves_no_winner(before: [Party], ranked: [RankedParty], ids: [Text]) {
  spec after = after_returning(before, ranked, ids)

  require every id in ids { can_return(before, ranked, id) }

  claim every at, party in before {
    if party.holds_places() or after[at].holds_places() { after[at] == party }
  }
}

pub proof fn returning_adds_no_winners(before: [Party], ranked: [RankedParty], ids: [Text]) {
  spec after = after_returning(before, ranked, ids)

  claim seating.places_held(after) <= seating.places_held(before)
  claim every index: Int {
    seating.places_won_in(after, index) <= seating.places_won_in(before, index)
  }
}

pub proof fn return_in_any_order(
  before: [Party],
  ranked: [RankedParty],
  ids: [Text],
  listed: [Text],
) {
  require lists_in_order(listed, ids), before.size == ranked.size
  claim after_returning(before, ranked, ids) == after_returning(before, ranked, listed)

  prove every at, party in before {
    rejoined(party, ranked[at], ids) == rejoined(party, ranked[at], listed)
  } by {
    filter_same(
      ranked[at].members,
      member => ids.has(member.id) or party.has(member.id),
      member => listed.has(member.id) or party.has(member.id),
    )
  }
}
