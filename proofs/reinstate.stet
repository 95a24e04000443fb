// Why a reinstatement brings back just those named, and costs no winner their place.

part of lottery

proof fn knows_who_can_return(drawn: Lottery, id: Text) {
  spec past = drawn.history

  claim drawn.can_reinstate(id)
    == (past.party_of.get(id) is some(at)
      and past.withdrawn_at.has(id)
      and not drawn.seating.parties[at].holds_places())

  history.knows_who_is_left(past, drawn.places)
}

// These are the indexes of the entries' parties, none of which holds a place.
spec fn are_parties_of(rejoined: Set<Size>, ids: [Text], past: History, now: [Party]) -> Bool {
  (every id in ids { past.party_of.get(id) is some(at) and rejoined.has(at) })
    and every at in rejoined {
      at < now.size and not now[at].holds_places() and any id in ids { past.party_of.get(id) == at }
    }
}

spec fn has_those_left(now: [Party], past: History) -> Bool {
  now.size == past.ranking.size and every id: Text {
    every at, party in now {
      party.has(id) == (past.party_of.get(id) == at and not past.withdrawn_at.has(id))
    }
  }
}

proof fn others_are_not_rejoined(before: [Party], past: History, rejoined: Set<Size>, ids: [Text]) {
  require are_parties_of(rejoined, ids, past, before), before.size == past.ranking.size
  claim every at, _ in past.ranking {
    rejoined.has(at) or after_returning(before, past.ranking, ids)[at] == before[at]
  }
}

proof fn rejoins_its_party(
  before: [Party],
  past: History,
  ids: [Text],
  returning: Set<Text>,
  at: Int,
) {
  require has_those_left(before, past),
    0 <= at < before.size,
    any id in ids { past.party_of.get(id) == at }
  require every id: Text { returning.has(id) == ids.has(id) }

  spec drawn = past.ranking[at].members

  claim after_returning(before, past.ranking, ids)[at] == Party {
    members: drawn.filter(
      member => returning.has(member.id) or not past.withdrawn_at.has(member.id)
    ),
  }
}

proof fn begins_a_reinstatement(drawn: Lottery, ids: [Text], step: Step, seats: Seating) {
  spec before = drawn.seating.parties

  require ids.size > 0, every id in ids { drawn.can_reinstate(id) }
  require step.withdrawn == [], step.late is none, step.places is none
  require step.reinstated is some(listed) and history.lists_in_order(listed, ids)
  require seats.has_same_quotas(drawn.seating),
    seats.parties == after_returning(before, drawn.history.ranking, ids)

  claim drawn.has_begun(step, [], seats)

  history.return_in_any_order(before, drawn.history.ranking, ids, step.returning())
  prove step.returning().has(ids[0])
}

proof fn returning_keeps_the_winners(before: [Party], ranked: [RankedParty], ids: [Text]) {
  require every id in ids { history.can_return(before, ranked, id) }
  claim every id: Text {
    is_winner(after_returning(before, ranked, ids), id) == is_winner(before, id)
  }

  history.returning_moves_no_winner(before, ranked, ids)
}

proof fn only_they_return(drawn: Lottery, after: [Party], ids: [Text]) {
  spec before = drawn.seating.parties
  spec ranked = drawn.history.ranking

  require every id in ids { drawn.can_reinstate(id) }
  require seating.only_promotes(after_returning(before, ranked, ids), after)

  claim every at, party in before {
    if party.holds_places() { after[at] == party }
  }

  claim every id: Text {
    if is_winner(before, id) { is_winner(after, id) }
  }

  claim every id: Text {
    (any party in after { party.has(id) }) == (drawn.has_id(id) or ids.has(id))
  }

  history.returning_moves_no_winner(before, ranked, ids)
  history.knows_who_is_left(drawn.history, drawn.places)
  prove every id: Text {
    (any party in after { party.has(id) }) == (drawn.has_id(id) or ids.has(id))
  } by {
    knows_who_can_return(drawn, id)
    goes_to_its_own_party(before, after, drawn.history, ids, id)
  }
}

proof fn goes_to_its_own_party(
  before: [Party],
  after: [Party],
  past: History,
  ids: [Text],
  id: Text,
) {
  require has_those_left(before, past)
  require seating.only_promotes(after_returning(before, past.ranking, ids), after)
  claim every at, party in after {
    party.has(id) == (before[at].has(id) or (ids.has(id) and past.party_of.get(id) == at))
  }
}
