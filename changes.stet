// The steps in which the organizer changes a lottery after its draw.

part of lottery

// Ranks a batch's parties among themselves as a draw does, puts them below all earlier ones, offers
// any free places, and returns the ids that won. If the batch is refused, nothing changes.
pub fn Lottery.add_late_entries(edit self, entries: [Entry], numbers: RandomNumbers) -> List<Text>
    fails DrawError {
  // An entry whose id was entered before is counted twice, and so is refused like any other repeat.
  sorted = parties.in_id_order(entries + entries.filter(entry => @history.party_of.has(entry.id)))
  ranked = rank_entries(@places, sorted, numbers, :refused) catch :unknown_link(id, link) {
    if @history.party_of.has(link) { fail :link_to_earlier_entry(id, link) }
    fail :unknown_link(id, link)
  }

  if entries.is_empty() { return [] }

  for party in ranked { @seating.add(party.members) }
  rounds = @seating.fill()
  won = winners_in(rounds)
  @history.add_batch(Batch { entries: sorted, numbers }, ranked, rounds)
  won
}

// Sets a new total and a new number for each reserve, offers any free places as the draw did, and
// returns the ids that were promoted. No winner loses a place, so after a cut, places may have to
// close as they come free. If the numbers are refused, nothing changes.
pub fn Lottery.change_places(edit self, places: Places) -> List<Text> fails PlacesError {
  inputs.check_new_places(places, @places)
  if places == @seating.places { return [] }

  @seating.set_places(places)
  rounds = @seating.fill()
  promoted = winners_in(rounds)
  @history.add_change(places, rounds)
  promoted
}
