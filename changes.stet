// The steps in which the organizer changes a lottery after its draw.

part of lottery

// Sets a new total and a new number for each reserve, offers any free places as the draw did, and
// returns the ids that were promoted. No winner loses a place, so after a cut, places may have to
// close as they come free. If the numbers are refused, nothing changes.
pub fn Lottery.change_places(edit self, places: Places) -> List<Text> fails PlacesError {
  inputs.check_new_places(places, @places)
  if places == @seating.places { return [] }

  @seating.set_places(places)
  rounds = @seating.fill()
  promoted = winners_in(rounds)
  @history.add_change(places, rounds)
  promoted
}
