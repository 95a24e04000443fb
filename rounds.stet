// Rule 4 of README.md, as the claims of seating.stet state it. Nothing here is compiled, and it
// calls none of the code that it judges.

part of seating

// There's a round for each reserve, in the order listed, and then an open one.
pub spec fn round_count(places: Places) -> Int { places.reserves.size + 1 }

// What the round at `index` has to offer. A reserve offers its unfilled places, as far as they're
// free, and the open round offers all that are free. After a cut, there may be none of either.
pub spec fn offer_in(parties: [Party], places: Places, index: Int) -> Offer {
  claim result.parties == parties and result.pool == pool_in(places, index)

  free = max(places.total - places_held(parties), 0)
  reserve = places.reserves.get(index) else return Offer { parties, pool: :open, room: free }
  unfilled = max(reserve.places - places_won_in(parties, index), 0)
  Offer { parties, pool: :reserved(reserve.category), room: min(unfilled, free) }
}

pub spec fn pool_in(places: Places, index: Int) -> Pool {
  if places.reserves.get(index) is some(reserve) { :reserved(reserve.category) } else { :open }
}

// The parties after the first `count` rounds.
pub spec fn after_rounds(parties: [Party], places: Places, count: Int) -> [Party] {
  decreases count
  claim only_promotes(parties, result)

  if not 0 < count <= round_count(places) { return parties }
  offer_in(after_rounds(parties, places, count - 1), places, count - 1).taken_up(Size(count - 1))
}

// Each of these is a true record of its round.
pub spec fn are_true_rounds(rounds: [Round], parties: [Party], places: Places) -> Bool {
  every index, round in rounds {
    offer_in(after_rounds(parties, places, index), places, index).is_recorded_in(round)
  }
}

// A round that's about to go down the ranking.
pub spec data Offer { parties: List<Party>, pool: Pool, room: Int }

// A party is seated if it's waiting, is eligible, and fits in the room that those above it left.
pub spec fn Offer.seats(self, at: Int) -> Bool {
  @parties.get(at) is some(party) and party.can_take(@pool, @room_at(at))
}

pub spec fn Offer.room_at(self, at: Int) -> Int {
  decreases at
  claim result <= @room and (result >= 0 or @room < 0)

  above = @parties.get(at - 1) else return @room
  left = @room_at(at - 1)
  if above.can_take(@pool, left) { left - above.members.size } else { left }
}

pub spec fn Party.can_take(self, pool: Pool, room: Int) -> Bool {
  @waits() and @members.size <= room and all_qualify(@members, pool)
}

pub spec fn all_qualify(members: [Entry], pool: Pool) -> Bool {
  every member in members { belongs(member, pool) }
}

pub spec fn belongs(entry: Entry, pool: Pool) -> Bool {
  if pool is :reserved(category) { entry.categories.has(category) }
}

// The parties after this round, which is the one at `index`.
pub spec fn Offer.taken_up(self, index: Size) -> [Party] {
  opaque

  claim result.size == @parties.size
  claim every at, party in @parties {
    result[at].members == party.members
      and result[at].won_in == if @seats(at) { some(index) } else { party.won_in }
  }

  range_list(0, @parties.size)
    .map(at => if @seats(at) { Party { ..@parties[at], won_in: index } } else { @parties[at] })
}

pub spec fn Offer.is_recorded_in(self, round: Round) -> Bool {
  opaque
  round.pool == @pool
    and round.room_left == @room_at(@parties.size)
    and @gives(round.awards, @parties.size)
}

// There's an award for each party above `end` that's seated, in rank order, and there's no other.
pub spec fn Offer.gives(self, awards: [Award], end: Int) -> Bool {
  has_rising_ranks(awards)
    and (every award in awards {
      at = award.rank - 1
      at < end
        and @seats(at)
        and award.ids == ids_of(@parties[at].members)
        and award.room == @room_at(at)
    })
    and every at in 0..end {
      if @seats(at) { has_award(awards, at) }
    }
}

pub spec fn has_award(awards: [Award], at: Int) -> Bool {
  any award in awards { award.rank == at + 1 }
}

pub spec fn has_rising_ranks(awards: [Award]) -> Bool {
  every j in 0..awards.size {
    every i in 0..j { awards[i].rank < awards[j].rank }
  }
}
