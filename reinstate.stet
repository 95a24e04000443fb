// The step in which entries that have withdrawn come back.

part of lottery

pub type ReinstateError =
  | unknown_entry(Text)
  | not_withdrawn(Text)
  // The entry would come back waiting, and so be split from those of its party who have won.
  | party_has_places(Text)

ReinstateError is Shown {
  fn text(self) -> Text {
    match self {
      :unknown_entry(id) => "{WithdrawError.unknown_entry(id)}"
      :not_withdrawn(id) => "entry {quoted(id)} isn't withdrawn"
      :party_has_places(id) =>
        "entry {quoted(id)} can't come back to wait while others in its party have places"
    }
  }
}

// Puts some withdrawn entries back in their parties to wait, offers any free places as the draw
// did, and returns the ids that won. If an id is refused, nothing changes.
pub fn Lottery.reinstate(edit self, ids: [Text]) -> List<Text> fails ReinstateError {
  if ids.is_empty() { return [] }

  rejoined = @parties_to_rejoin(ids)
  restore_all(edit @seating, @history, rejoined, ids)
  rounds = @seating.fill()
  won = winners_in(rounds)
  @history.add(Step { withdrawn: [], reinstated: history.in_order(ids), rounds })
  won
}

// Checks that the entries can come back, and returns where their parties are in the ranking.
fn Lottery.parties_to_rejoin(self, ids: [Text]) -> Set<Size> fails ReinstateError {
  var rejoined = Set<Size>()
  for id in ids {
    at = @history.party_of.get(id) else fail :unknown_entry(id)
    if not @history.withdrawn_at.has(id) { fail :not_withdrawn(id) }
    if @seating.parties[at].has_places() { fail :party_has_places(id) }
    rejoined.add(at)
  }

  rejoined
}

fn restore_all(edit seats: Seating, past: History, rejoined: Set<Size>, ids: [Text]) {
  returning = Set.of(ids)
  for at in rejoined {
    members = past.ranking[at].members.filter(
      member => returning.has(member.id) or not past.withdrawn_at.has(member.id)
    )
    seats.restore(at, members)
  }
}
