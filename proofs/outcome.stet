// Why an outcome that's read from the history agrees with the winners and the waiting order.

part of lottery

proof fn knows_every_entry(drawn: Lottery, id: Text) {
  claim drawn.history.party_of.has(id) == drawn.was_entered(id)

  everyone = everyone_in(drawn.history.course, drawn.entries)
  ranks_each_id(drawn.history.ranking, everyone, id)
}

proof fn ranks_each_id(ranked: [RankedParty], entries: [Entry], id: Text) {
  require ranks_everyone(ranked, entries)
  claim history.is_ranked(ranked, id) == parties.has_id(entries, id)
}

proof fn outcome_is_true(drawn: Lottery, told: Account) {
  require explain.is_true_account(told, drawn.history, drawn.places)
  claim drawn.bears_out(told)

  past = drawn.history
  ranked = drawn.seating.parties
  at = told.rank - 1
  history.knows_the_absences(past, told.id)
  history.knows_who_is_left(past, drawn.places)
  prove every other, party in ranked {
    party.has(told.id) == (other == at and not past.withdrawn_at.has(told.id))
  }

  line_has_those_who_wait(ranked)
  winning_ids_has_the_winners(ranked)
  if ranked[at].waits() { position_counts_those_ahead(ranked, at) }
  prove drawn.has_outcome(told.id, told.outcome)
}

proof fn winning_ids_has_the_winners(ranked: [Party]) {
  claim every id: Text { seating.winning_ids(ranked).has(id) == is_winner(ranked, id) }
}

proof fn position_counts_those_ahead(ranked: [Party], at: Int) {
  require 0 <= at < ranked.size, ranked[at].waits()
  claim waiting_line(ranked).get(ranked[..at].count(party => party.waits())) is some(ids)
    and ids == ids_of(ranked[at].members)
}
