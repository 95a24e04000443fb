// The step in which entries that have withdrawn come back.

part of lottery

pub type ReinstateError =
  | unknown_entry(Text)
  | not_withdrawn(Text)
  // The entry would come back waiting, and so be split from those of its party who have won.
  | party_has_places(Text)

ReinstateError is Shown {
  fn text(self) -> Text {
    match self {
      :unknown_entry(id) => "{WithdrawError.unknown_entry(id)}"
      :not_withdrawn(id) => "entry {quoted(id)} isn't withdrawn"
      :party_has_places(id) =>
        "entry {quoted(id)} can't come back to wait while others in its party have places"
    }
  }
}

// Puts some withdrawn entries back in their parties to wait, offers any free places as the draw
// did, and returns the ids that won. If an id is refused, nothing changes.
pub fn Lottery.reinstate(edit self, ids: [Text]) -> List<Text> fails ReinstateError {
  spec before = old @seating.parties
  spec start = after_returning(before, old @history.ranking, ids)

  claim terminates
  claim @places == old @places and @entries == old @entries and @numbers == old @numbers
  claim succeeds == every id in ids { (old self).can_reinstate(id) }
  claim if fails or ids.is_empty() { identical(self, old self) }
  claim if succeeds and not ids.is_empty() {
    @steps().last() is some(step)
      and @steps() == (old self).steps() + [step]
      and step.reinstated is some(listed)
      and history.lists_in_order(listed, ids)
      and step.late is none
      and step.places is none
  }

  // Those named come back, and nobody else. They wait in their own parties, and jump no line.
  claim if succeeds {
    every id: Text { @has_id(id) == ((old self).has_id(id) or ids.has(id)) }
  }

  claim if succeeds and not ids.is_empty() {
    seating.only_promotes(start, @seating.parties) and @seating.has_filled_fairly(start)
  }

  // No party's rank changes, and every winner keeps their place, in the same pool.
  claim @ranked() == (old self).ranked() and @seating.places == old @seating.places
  claim every at, party in before {
    if party.holds_places() { @seating.parties.get(at) == party }
  }

  claim every id in (old self).winners() { @winners().has(id) }
  claim if succeeds { lists_new_winners(result, before, @seating.parties) }

  if ids.is_empty() { return [] }

  rejoined = @parties_to_rejoin(ids)
  proof history.knows_who_is_left(@history, @places)
  restore_all(edit @seating, @history, rejoined, ids)
  rounds = @seating.fill()
  won = winners_in(rounds)
  step = Step { withdrawn: [], reinstated: history.in_order(ids), rounds }
  proof takes_a_reinstatement(old self, ids, step)
  @history.add(step)

  proof parties_follow_the_ranking(@history, @places, everyone_in(@history.course, @entries))
  proof only_they_return(old self, @seating.parties, ids)
  won
}

// Checks that the entries can come back, and returns where their parties are in the ranking.
fn Lottery.parties_to_rejoin(self, ids: [Text]) -> Set<Size> fails ReinstateError {
  claim succeeds == every id in ids { @can_reinstate(id) }
  claim if succeeds { are_parties_of(result, ids, @history, @seating.parties) }

  var rejoined = Set<Size>()
  for done, id in ids {
    invariant are_parties_of(rejoined, ids[..done], @history, @seating.parties)

    proof knows_who_can_return(self, id)
    at = @history.party_of.get(id) else fail :unknown_entry(id)
    if not @history.withdrawn_at.has(id) { fail :not_withdrawn(id) }
    if @seating.parties[at].has_places() { fail :party_has_places(id) }
    rejoined.add(at)
  }

  rejoined
}

fn restore_all(edit seats: Seating, past: History, rejoined: Set<Size>, ids: [Text]) {
  proved require seats.entered == past.ranking.map(party => party.members)
  proved require are_parties_of(rejoined, ids, past, seats.parties)
    and has_those_left(seats.parties, past)
  spec after = after_returning(old seats.parties, past.ranking, ids)

  claim seats.has_same_quotas(old seats) and seats.parties == after

  returning = Set.of(ids)
  proof others_are_not_rejoined(seats.parties, past, rejoined, ids)
  for at in rejoined {
    invariant seats.has_same_quotas(old seats)
    invariant every other, party in seats.parties {
      party == if _rest.has(other) { old seats.parties[other] } else { after[other] }
    }

    members = past.ranking[at].members.filter(
      member => returning.has(member.id) or not past.withdrawn_at.has(member.id)
    )
    proof rejoins_its_party(old seats.parties, past, ids, returning, at)
    seats.restore(at, members)
  }
}
