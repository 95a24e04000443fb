// Why a round that only visits its candidates gives what the rules do, and why that's fair.

part of seating

// The round has come to the parties above `end`, and to no others.
spec fn Offer.has_reached(self, now: [Party], index: Size, end: Int) -> Bool {
  now.size == @parties.size and every at, party in @parties {
    now[at].members == party.members
      and now[at].won_in == if at < end and @seats(at) { some(index) } else { party.won_in }
  }
}

proof fn passes_by(offer: Offer, from: Int, to: Int) {
  require 0 <= from <= to <= offer.parties.size
  require every at in from..to {
    not offer.parties[at].can_take(offer.pool, offer.room_at(from))
  }

  decreases to
  claim offer.room_at(to) == offer.room_at(from) and every at in from..to { not offer.seats(at) }

  if from < to { passes_by(offer, from, to - 1) }
}

pub proof fn room_goes_to_winners(offer: Offer, index: Size, end: Int) {
  require 0 <= end <= offer.parties.size
  decreases end

  spec after = offer.taken_up(index)[..end]
  spec before = offer.parties[..end]
  spec given = offer.room - offer.room_at(end)

  claim places_held(after) == places_held(before) + given
  claim every pool: Size {
    places_won_in(after, pool)
      == places_won_in(before, pool) + if pool == index { given } else { 0 }
  }

  if end > 0 { room_goes_to_winners(offer, index, end - 1) }
}

proof fn round_is_fair(before: Seating, after: Seating, index: Size) {
  spec offer = offer_in(before.parties, before.places, index)

  require index < before.quotas.size, after.has_same_quotas(before)
  require after.parties == offer.taken_up(index)

  claim every at in 0..after.parties.size { after.won_if_it_fitted(before, index, at) }
  claim after.passes_over_fairly(before.parties)

  prove every at in 0..after.parties.size {
    after.room_on_reaching(before, index, at) == offer.room_at(at)
  }

  prove every low in 0..=after.parties.size {
    every high in 0..low { offer.room_at(low) <= offer.room_at(high) }
  }
}

proof fn leaves_nobody_who_fits(offer: Offer, index: Size) {
  claim every party in offer.taken_up(index) {
    not party.can_take(offer.pool, offer.room_at(offer.parties.size))
  }
}

// Once a reserve has had its round, later ones can only leave it less room and fewer takers.
proof fn reserve_stays_settled(parties: [Party], places: Places, index: Int, count: Int) {
  require 0 <= index < count <= places.reserves.size
  decreases count

  spec after = after_rounds(parties, places, count)

  claim every party in after {
    not party.can_take(pool_in(places, index), offer_in(after, places, index).room)
  }

  offer = offer_in(after_rounds(parties, places, count - 1), places, count - 1)
  room_goes_to_winners(offer, Size(count - 1), parties.size)
  if index == count - 1 {
    leaves_nobody_who_fits(offer, Size(index))
  } else {
    reserve_stays_settled(parties, places, index, count - 1)
  }
}

proof fn reserves_give_no_open_place(parties: [Party], places: Places, count: Int) {
  require 0 <= count <= places.reserves.size
  decreases count

  spec open = places.reserves.size

  claim places_won_in(after_rounds(parties, places, count), open) == places_won_in(parties, open)

  if count > 0 {
    reserves_give_no_open_place(parties, places, count - 1)
    offer = offer_in(after_rounds(parties, places, count - 1), places, count - 1)
    room_goes_to_winners(offer, Size(count - 1), parties.size)
  }
}

pub proof fn rounds_keep_within(parties: [Party], places: Places, count: Int) {
  require 0 <= count <= round_count(places)
  decreases count
  claim keeps_within(parties, after_rounds(parties, places, count), places)

  if count > 0 {
    rounds_keep_within(parties, places, count - 1)
    offer = offer_in(after_rounds(parties, places, count - 1), places, count - 1)
    room_goes_to_winners(offer, Size(count - 1), parties.size)
  }
}

proof fn open_round_comes_last(seats: Seating, before: [Party]) {
  require seats.parties == after_rounds(before, seats.places, round_count(seats.places))
  claim seats.puts_reserves_first(before)

  places = seats.places
  open = places.reserves.size
  reserved = after_rounds(before, places, open)
  reserves_give_no_open_place(before, places, open)
  room_goes_to_winners(offer_in(reserved, places, open), open, before.size)
  prove every index in 0..open {
    every party in reserved {
      not party.can_take(pool_in(places, index), offer_in(reserved, places, index).room)
    }
  } by {
    reserve_stays_settled(before, places, index, open)
  }
}

pub proof fn has_one_record(offer: Offer, one: Round, other: Round) {
  require offer.is_recorded_in(one), offer.is_recorded_in(other)
  claim one == other

  same_members_sorted(one.awards, other.awards, (a, b) => a.rank < b.rank)
}

pub proof fn adds_no_winners(earlier: [Party], late: [Party]) {
  require every party in late { party.won_in is none }
  claim places_held(earlier + late) == places_held(earlier)
  claim every index: Int {
    places_won_in(earlier + late, index) == places_won_in(earlier, index)
  }
}

pub proof fn leaving_adds_no_winners(before: [Party], ids: [Text]) {
  claim places_held(after_leaving(before, ids)) <= places_held(before)
  claim every index: Int {
    places_won_in(after_leaving(before, ids), index) <= places_won_in(before, index)
  }
}
