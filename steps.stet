// The four kinds of step that can follow the draw: a withdrawal, a late batch, a change of places
// and a reinstatement. Each checks what was supplied, makes its own change to the seating, and ends
// in `finish_step`.

part of lottery

pub type WithdrawError = unknown_entry(Text) | already_withdrawn(Text)

WithdrawError is Shown {
  fn text(self) -> Text {
    match self {
      :unknown_entry(id) => "no entry has the id {quoted(id)}"
      :already_withdrawn(id) => "entry {quoted(id)} has already withdrawn"
    }
  }
}

pub type ReinstateError =
  | unknown_entry(Text)
  | not_withdrawn(Text)
  // The entry would come back waiting, and so be split from those of its party who have won.
  | party_has_places(Text)

ReinstateError is Shown {
  fn text(self) -> Text {
    match self {
      :unknown_entry(id) => "{WithdrawError.unknown_entry(id)}"
      :not_withdrawn(id) => "entry {quoted(id)} isn't withdrawn"
      :party_has_places(id) =>
        "entry {quoted(id)} can't come back to wait while others in its party have places"
    }
  }
}

// Withdraws some winning or waiting entries at once, offers the free places again as the draw did,
// and returns the ids that were promoted. The rest of a party keeps its places or its rank. If an
// id is refused, nothing changes.
pub fn Lottery.withdraw(edit self, ids: [Text]) -> List<Text> fails WithdrawError {
  claim terminates
  claim @places == old @places and @entries == old @entries and @numbers == old @numbers
  claim @ranked() == (old self).ranked() and @seating.places == old @seating.places
  claim if fails { identical(self, old self) }
  claim fails == any id in ids { not (old self).has_id(id) }
  claim if succeeds and ids.is_empty() { identical(self, old self) }
  claim if succeeds and not ids.is_empty() {
    @steps().last() is some(step)
      and @steps() == (old self).steps() + [step]
      and history.lists_in_order(step.withdrawn, ids)
      and step.late is none
      and step.places is none
      and step.reinstated is none
  }

  claim if succeeds {
    every party in @seating.parties {
      every member in party.members { not ids.has(member.id) }
    }
  }

  // Nobody else loses their place or their rank, and whoever is promoted didn't jump the line.
  claim every id in (old self).winners() { ids.has(id) or @winners().has(id) }
  claim seating.keeps_all_but(old @seating.parties, @seating.parties, ids)
  claim @seating.passes_over_fairly(old @seating.parties)
  claim if succeeds and not ids.is_empty() {
    @seating.puts_reserves_first(after_leaving(old @seating.parties, ids))
      and seating.keeps_within(
        after_leaving(old @seating.parties, ids),
        @seating.parties,
        @seating.places,
      )
  }

  claim if succeeds {
    lists_new_winners(result, old @seating.parties, @seating.parties)
  }

  // The waiting order is the old one, less those who left and those who now have places.
  claim if succeeds {
    @waiting() == line_without((old self).waiting(), ids, @winners())
  }

  if ids.is_empty() {
    proof line_is_kept(@seating.parties, @seating.parties, ids, @winners())
    return []
  }

  proof knows_who_can_withdraw(self, ids)
  for id in ids {
    if not @history.party_of.has(id) { fail :unknown_entry(id) }
    if @history.withdrawn_at.has(id) { fail :already_withdrawn(id) }
  }

  // The rounds are needed even if this frees no place, since a smaller party may fit or be
  // eligible.
  remove_all(edit @seating, @history.party_of, ids)
  step = Step { withdrawn: history.in_order(ids), rounds: [] }
  proof begins_a_withdrawal(old self, ids, step, @seating)
  promoted = finish_step(proof_only(old self), edit @seating, edit @history, step)

  proof promotes_the_new_winners(old @seating.parties, @seating.parties, ids, promoted)
  proof only_they_leave(old @seating.parties, @seating.parties, ids)
  proof line_is_kept(old @seating.parties, @seating.parties, ids, @winners())
  promoted
}

fn remove_all(edit seats: Seating, party_of: Map<Text, Size>, ids: [Text]) {
  proved require leads_to(party_of, seats.parties)
  proved require every id in ids { party_of.get(id) is some(at) and at < seats.parties.size }
  claim seats.has_same_quotas(old seats) and seats.parties == after_leaving(old seats.parties, ids)

  for done, id in ids {
    // Taking them out one at a time comes to the same as all of them leaving at once.
    invariant seats.parties == after_leaving(old seats.parties, ids[..done])

    spec before = seats.parties
    seats.remove(party_of[id], id)
    proof one_more_leaves(old seats.parties, before, seats.parties, ids[..done], id, party_of[id])
  }
}

// Ranks a batch's parties among themselves as a draw does, puts them below all earlier ones, offers
// any free places, and returns the ids that won. If the batch is refused, nothing changes.
pub fn Lottery.add_late_entries(edit self, entries: [Entry], numbers: RandomNumbers) -> List<Text>
    fails DrawError {
  spec are_new = every entry in entries { not (old self).was_entered(entry.id) }
  spec earlier = old @seating.parties

  claim terminates
  claim @places == old @places and @entries == old @entries and @numbers == old @numbers
  claim @seating.places == old @seating.places
  claim succeeds == (are_new and can_draw(@places, entries, numbers))
  claim if are_new and are_sound(@places, entries) and not has_returned_links(entries) {
    fails :unreturned_links(links) and parties.are_the_unreturned(links, entries)
  }

  claim if fails or entries.is_empty() { identical(self, old self) }
  claim if succeeds and not entries.is_empty() {
    @steps().last() is some(step)
      and @steps() == (old self).steps() + [step]
      and step.late is some(batch)
      and is_permutation(batch.entries, entries)
      and batch.numbers == numbers
  }

  // The batch takes the next ranks, in the order that a draw of its own would give.
  claim (old self).ranked().is_prefix_of(@ranked())
  claim if succeeds and not entries.is_empty() {
    is_the_draw(@ranked()[earlier.size..], entries, numbers)
      and every party in @ranked()[earlier.size..] { parties.is_by_choice(party.members) }
  }

  // Nobody who entered earlier gains or loses a place, or moves in the waiting order.
  claim earlier.is_prefix_of(@seating.parties)
  claim (old self).winners().is_prefix_of(@winners())
    and (old self).waiting().is_prefix_of(@waiting())

  claim if succeeds and not entries.is_empty() { @seating.has_filled_fairly(earlier) }
  claim if succeeds { lists_new_winners(result, earlier, @seating.parties) }

  (sorted, ranked) = @rank_batch(entries, numbers)
  if entries.is_empty() { return [] }

  for done, party in ranked {
    invariant @seating.entered == old @seating.entered + ranked[..done].map(each => each.members)
    invariant @seating.parties == earlier + history.all_waiting(ranked[..done])

    @seating.add(party.members)
  }

  spec late = history.all_waiting(ranked)
  step = Step { withdrawn: [], late: Batch { entries: sorted, numbers }, rounds: [] }
  proof begins_a_batch(old self, step, ranked, @seating)
  won = finish_step(proof_only(old self), edit @seating, edit @history, step, ranked)

  proof harms_nobody_earlier(old @seating, late, @seating)
  won
}

// Returns a batch's entries in id order, and its parties in rank order.
fn Lottery.rank_batch(
  self,
  entries: [Entry],
  numbers: RandomNumbers,
) -> (List<Entry>, List<RankedParty>) fails DrawError {
  spec are_new = every entry in entries { not @was_entered(entry.id) }

  claim succeeds == (are_new and can_draw(@places, entries, numbers))
  claim if are_new and are_sound(@places, entries) and not has_returned_links(entries) {
    fails :unreturned_links(links) and parties.are_the_unreturned(links, entries)
  }

  claim if succeeds {
    is_permutation(result.0, entries)
      and @can_take(Batch { entries: result.0, numbers }, result.1)
      and is_the_draw(result.1, entries, numbers)
      and every party in result.1 { parties.is_by_choice(party.members) }
  }

  // An entry whose id was entered before is counted twice, and so is refused like any other repeat.
  repeats = entries.filter(entry => @history.party_of.has(entry.id))
  proof repeats_are_found(self, entries, repeats)
  sorted = parties.in_id_order(entries + repeats)
  proof order_of_entries_is_ignored(@places, sorted, entries, numbers)
  ranked = rank_entries(@places, sorted, numbers, :refused) catch :unknown_link(id, link) {
    if @history.party_of.has(link) { fail :link_to_earlier_entry(id, link) }
    fail :unknown_link(id, link)
  }

  proof returned_links_leave_no_strangers(ranked, sorted, numbers)
  (sorted, ranked)
}

// Sets a new total and a new number for each reserve, offers any free places as the draw did, and
// returns the ids that were promoted. No winner loses a place, so after a cut, places may have to
// close as they come free. If the numbers are refused, nothing changes.
pub fn Lottery.change_places(edit self, places: Places) -> List<Text> fails PlacesError {
  spec is_a_step = places != old @seating.places

  claim terminates
  claim @places == old @places and @entries == old @entries and @numbers == old @numbers
  claim @ranked() == (old self).ranked()
  claim succeeds == inputs.can_replace(places, @places)
  claim if fails or not is_a_step { identical(self, old self) }
  claim if succeeds { @seating.places == places }
  claim if succeeds and is_a_step {
    @steps().last() is some(step)
      and @steps() == (old self).steps() + [step]
      and step.places == places
  }

  // Every winner keeps their place, in the same pool, and the rest wait in the same order.
  claim seating.only_promotes(old @seating.parties, @seating.parties)
  claim every id in (old self).winners() { @winners().has(id) }
  claim if succeeds {
    @waiting() == line_without((old self).waiting(), [], @winners())
  }

  claim if succeeds and is_a_step { @seating.has_filled_fairly(old @seating.parties) }
  claim if succeeds {
    lists_new_winners(result, old @seating.parties, @seating.parties)
  }

  inputs.check_new_places(places, @places)
  proof history.nobody_leaves(@seating.parties)
  if places == @seating.places {
    proof line_is_kept(@seating.parties, @seating.parties, [], @winners())
    return []
  }

  @seating.set_places(places)
  step = Step { withdrawn: [], places, rounds: [] }
  promoted = finish_step(proof_only(old self), edit @seating, edit @history, step)

  proof only_they_leave(old @seating.parties, @seating.parties, [])
  proof line_is_kept(old @seating.parties, @seating.parties, [], @winners())
  promoted
}

// Puts some withdrawn entries back in their parties to wait, offers any free places as the draw
// did, and returns the ids that won. If an id is refused, nothing changes.
pub fn Lottery.reinstate(edit self, ids: [Text]) -> List<Text> fails ReinstateError {
  spec before = old @seating.parties
  spec start = after_returning(before, old @history.ranking, ids)

  claim terminates
  claim @places == old @places and @entries == old @entries and @numbers == old @numbers
  claim succeeds == every id in ids { (old self).can_reinstate(id) }
  claim if fails or ids.is_empty() { identical(self, old self) }
  claim if succeeds and not ids.is_empty() {
    @steps().last() is some(step)
      and @steps() == (old self).steps() + [step]
      and step.reinstated is some(listed)
      and history.lists_in_order(listed, ids)
      and step.late is none
      and step.places is none
  }

  // Those named come back, and nobody else. They wait in their own parties, and jump no line.
  claim if succeeds {
    every id: Text { @has_id(id) == ((old self).has_id(id) or ids.has(id)) }
  }

  claim if succeeds and not ids.is_empty() {
    seating.only_promotes(start, @seating.parties) and @seating.has_filled_fairly(start)
  }

  // No party's rank changes, and every winner keeps their place, in the same pool.
  claim @ranked() == (old self).ranked() and @seating.places == old @seating.places
  claim every at, party in before {
    if party.holds_places() { @seating.parties.get(at) == party }
  }

  claim every id in (old self).winners() { @winners().has(id) }
  claim if succeeds { lists_new_winners(result, before, @seating.parties) }

  if ids.is_empty() { return [] }

  rejoined = @parties_to_rejoin(ids)
  proof history.knows_who_is_left(@history, @places)
  restore_all(edit @seating, @history, rejoined, ids)
  step = Step { withdrawn: [], reinstated: history.in_order(ids), rounds: [] }
  proof begins_a_reinstatement(old self, ids, step, @seating)
  won = finish_step(proof_only(old self), edit @seating, edit @history, step)

  proof returning_keeps_the_winners(before, @history.ranking, ids)
  proof only_they_return(old self, @seating.parties, ids)
  won
}

// Checks that the entries can come back, and returns where their parties are in the ranking.
fn Lottery.parties_to_rejoin(self, ids: [Text]) -> Set<Size> fails ReinstateError {
  claim succeeds == every id in ids { @can_reinstate(id) }
  claim if succeeds { are_parties_of(result, ids, @history, @seating.parties) }

  var rejoined = Set<Size>()
  for done, id in ids {
    invariant are_parties_of(rejoined, ids[..done], @history, @seating.parties)

    proof knows_who_can_return(self, id)
    at = @history.party_of.get(id) else fail :unknown_entry(id)
    if not @history.withdrawn_at.has(id) { fail :not_withdrawn(id) }
    if @seating.parties[at].has_places() { fail :party_has_places(id) }
    rejoined.add(at)
  }

  rejoined
}

fn restore_all(edit seats: Seating, past: History, rejoined: Set<Size>, ids: [Text]) {
  proved require seats.entered == past.ranking.map(party => party.members)
  proved require are_parties_of(rejoined, ids, past, seats.parties)
    and has_those_left(seats.parties, past)
  spec after = after_returning(old seats.parties, past.ranking, ids)

  claim seats.has_same_quotas(old seats) and seats.parties == after

  returning = Set.of(ids)
  proof others_are_not_rejoined(seats.parties, past, rejoined, ids)
  for at in rejoined {
    invariant seats.has_same_quotas(old seats)
    invariant every other, party in seats.parties {
      party == if _rest.has(other) { old seats.parties[other] } else { after[other] }
    }

    members = past.ranking[at].members.filter(
      member => returning.has(member.id) or not past.withdrawn_at.has(member.id)
    )
    proof rejoins_its_party(old seats.parties, past, ids, returning, at)
    seats.restore(at, members)
  }
}

// Holds the rounds again, adds the step to the history with them, and returns the ids that won.
// `arrivals` are the parties that entered in it. A Lottery's claims don't hold partway through a
// step, so this takes its fields, and `before` is the lottery as the step found it.
fn finish_step(
  before: ProofOnly<Lottery>,
  edit seats: Seating,
  edit past: History,
  take step: Step,
  take arrivals: List<RankedParty> = [],
) -> List<Text> {
  proved require identical(past, before.history) and before.has_begun(step, arrivals, seats)
  spec start = old seats.parties

  claim before.goes_on_with(seats, past) and past.ranking == old past.ranking + old arrivals
  claim past.steps.last() is some(made)
    and past.steps == old past.steps + [made]
    and made == Step { ..old step, rounds: made.rounds }

  claim seats.places == old seats.places and seats.parties == when_filled(start, seats.places)
  claim seating.only_promotes(start, seats.parties) and seats.has_filled_fairly(start)
  claim lists_new_winners(result, start, seats.parties)

  step.rounds = seats.fill()
  won = step.rounds.flat_map(round => round.awards.flat_map(award => award.ids))
  proof takes_a_step(before, step, arrivals, start)
  past.add(step, arrivals)

  proof parties_follow_the_ranking(past, before.places, everyone_in(past.course, before.entries))
  won
}
