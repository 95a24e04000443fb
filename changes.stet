// The steps in which the organizer changes a lottery after its draw.

part of lottery

// Ranks a batch's parties among themselves as a draw does, puts them below all earlier ones, offers
// any free places, and returns the ids that won. If the batch is refused, nothing changes.
pub fn Lottery.add_late_entries(edit self, entries: [Entry], numbers: RandomNumbers) -> List<Text>
    fails DrawError {
  spec are_new = every entry in entries { not (old self).was_entered(entry.id) }
  spec earlier = old @seating.parties

  claim terminates
  claim @places == old @places and @entries == old @entries and @numbers == old @numbers
  claim @seating.places == old @seating.places
  claim succeeds == (are_new and can_draw(@places, entries, numbers))
  claim if are_new and are_sound(@places, entries) and not has_returned_links(entries) {
    fails :unreturned_links(links) and parties.are_the_unreturned(links, entries)
  }

  claim if fails or entries.is_empty() { identical(self, old self) }
  claim if succeeds and not entries.is_empty() {
    @steps().last() is some(step)
      and @steps() == (old self).steps() + [step]
      and step.late is some(batch)
      and is_permutation(batch.entries, entries)
      and batch.numbers == numbers
  }

  // The batch takes the next ranks, in the order that a draw of its own would give.
  claim (old self).ranked().is_prefix_of(@ranked())
  claim if succeeds and not entries.is_empty() {
    is_the_draw(@ranked()[earlier.size..], entries, numbers)
      and every party in @ranked()[earlier.size..] { parties.is_by_choice(party.members) }
  }

  // Nobody who entered earlier gains or loses a place, or moves in the waiting order.
  claim earlier.is_prefix_of(@seating.parties)
  claim (old self).winners().is_prefix_of(@winners())
    and (old self).waiting().is_prefix_of(@waiting())

  claim if succeeds and not entries.is_empty() { @seating.has_filled_fairly(earlier) }
  claim if succeeds { lists_new_winners(result, earlier, @seating.parties) }

  (sorted, ranked) = @rank_batch(entries, numbers)
  if entries.is_empty() { return [] }

  for done, party in ranked {
    invariant @seating.places == old @seating.places
    invariant @seating.entered == old @seating.entered + ranked[..done].map(each => each.members)
    invariant @seating.parties == earlier + history.all_waiting(ranked[..done])

    @seating.add(party.members)
  }

  spec start = @seating.parties
  rounds = @seating.fill()
  won = winners_in(rounds)
  step = Step { withdrawn: [], late: Batch { entries: sorted, numbers }, rounds }
  proof takes_a_batch(old self, step, ranked, start, @seating)
  @history.add(step, ranked)

  proof parties_follow_the_ranking(@history, @places, everyone_in(@history.course, @entries))
  won
}

// Returns a batch's entries in id order, and its parties in rank order.
fn Lottery.rank_batch(
  self,
  entries: [Entry],
  numbers: RandomNumbers,
) -> (List<Entry>, List<RankedParty>) fails DrawError {
  spec are_new = every entry in entries { not @was_entered(entry.id) }

  claim succeeds == (are_new and can_draw(@places, entries, numbers))
  claim if are_new and are_sound(@places, entries) and not has_returned_links(entries) {
    fails :unreturned_links(links) and parties.are_the_unreturned(links, entries)
  }

  claim if succeeds {
    is_permutation(result.0, entries)
      and @can_take(Batch { entries: result.0, numbers }, result.1)
      and is_the_draw(result.1, entries, numbers)
      and every party in result.1 { parties.is_by_choice(party.members) }
  }

  // An entry whose id was entered before is counted twice, and so is refused like any other repeat.
  repeats = entries.filter(entry => @history.party_of.has(entry.id))
  proof repeats_are_found(self, entries, repeats)
  sorted = parties.in_id_order(entries + repeats)
  proof order_of_entries_is_ignored(@places, sorted, entries, numbers)
  ranked = rank_entries(@places, sorted, numbers, :refused) catch :unknown_link(id, link) {
    if @history.party_of.has(link) { fail :link_to_earlier_entry(id, link) }
    fail :unknown_link(id, link)
  }

  proof returned_links_leave_no_strangers(ranked, sorted, numbers)
  (sorted, ranked)
}

// Sets a new total and a new number for each reserve, offers any free places as the draw did, and
// returns the ids that were promoted. No winner loses a place, so after a cut, places may have to
// close as they come free. If the numbers are refused, nothing changes.
pub fn Lottery.change_places(edit self, places: Places) -> List<Text> fails PlacesError {
  spec is_a_step = places != old @seating.places

  claim terminates
  claim @places == old @places and @entries == old @entries and @numbers == old @numbers
  claim @ranked() == (old self).ranked()
  claim succeeds == inputs.can_replace(places, @places)
  claim if fails or not is_a_step { identical(self, old self) }
  claim if succeeds { @seating.places == places }
  claim if succeeds and is_a_step {
    @steps().last() is some(step)
      and @steps() == (old self).steps() + [step]
      and step.places == places
  }

  // Every winner keeps their place, in the same pool, and the rest wait in the same order.
  claim seating.only_promotes(old @seating.parties, @seating.parties)
  claim every id in (old self).winners() { @winners().has(id) }
  claim if succeeds {
    @waiting() == line_without((old self).waiting(), [], @winners())
  }

  claim if succeeds and is_a_step { @seating.has_filled_fairly(old @seating.parties) }
  claim if succeeds {
    lists_new_winners(result, old @seating.parties, @seating.parties)
  }

  inputs.check_new_places(places, @places)
  proof history.nobody_leaves(@seating.parties)
  if places == @seating.places {
    proof line_is_kept(@seating.parties, @seating.parties, [], @winners())
    return []
  }

  @seating.set_places(places)
  rounds = @seating.fill()
  promoted = winners_in(rounds)
  step = Step { withdrawn: [], places, rounds }
  proof takes_a_change(old self, step, places)
  @history.add(step)

  proof parties_follow_the_ranking(@history, @places, everyone_in(@history.course, @entries))
  proof only_they_leave(old @seating.parties, @seating.parties, [])
  proof line_is_kept(old @seating.parties, @seating.parties, [], @winners())
  promoted
}
