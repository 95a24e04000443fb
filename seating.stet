// Who holds the places. This is the only module that can give a place or take one back.
//
// Throughout, `at` is a party's index in the ranking, and `index` is a round's, and so its quota's.

part rounds, proofs/seating

import ./candidates { Candidates, Need }
import ./inputs { Entry, Places }
import ./parties { are_strangers, ids_of }

// The places that a round gives out: one category's reserve, or any that are still free.
pub type Pool = reserved(Text) | open

// A party's places. `room` is how many the round could still give out when it came to them.
pub data Award { rank: Int, ids: List<Text>, room: Int }

// One pass down the ranking. `room_left` is how many more places it could have given out.
pub data Round { pool: Pool, awards: List<Award>, room_left: Int }

// The most places that a pool may give out, and how many its winners hold. The open pool's limit is
// the total, which is how it gets the places that the reserves didn't fill. After a cut, its
// winners may hold more than its limit.
pub data Quota {
  pool: Pool,
  places: Size,
  taken: Size = 0,
  // The parties that entered with a member who qualifies. No other party can ever be eligible, so a
  // round for a small category needn't look at the whole ranking. A round strikes off those that it
  // comes to, since it either seats them or finds that they aren't waiting or eligible. They're put
  // back if their members change.
  candidates: Candidates,
}

// Places are held by a party and not by its members, so it can't be split. `members` are those who
// haven't withdrawn, and `won_in` is the index of a quota.
pub data Party { members: List<Entry>, won_in: Size? = none }

// The parties are in rank order, and `quotas` are in the order of their rounds.
pub type Seating {
  // The numbers that were last set.
  pub readonly places: Places,
  pub readonly held: Size,
  pub readonly quotas: List<Quota>,
  pub readonly parties: List<Party>,
  // Each party's members when it entered.
  pub readonly entered: ProofOnly<List<List<Entry>>>,
}
  claim @held == places_held(@parties)
  claim every index, quota in @quotas { quota.taken == places_won_in(@parties, index) }

  // Only those who qualify for a pool hold its places.
  claim every party in @parties {
    if party.won_in is some(index) {
      index < @quotas.size and party.is_eligible(@quotas[index].pool)
    }
  }

  // The open round comes last, and no round overlooks a party that could be eligible.
  claim @offers(@places)
  claim @quotas.size > 0
    and @quotas[@quotas.size - 1].pool == :open
    and @quotas[@quotas.size - 1].places == @places.total
  claim every quota in @quotas {
    lists_candidates(quota.candidates.parties, quota.pool, @parties)
  }
  claim every quota in @quotas { quota.knows_the_needs(@parties) }

  // A party stays a candidate when its members withdraw, since they may come back.
  claim @entered.size == @parties.size
  claim every quota in @quotas {
    lists_all_who_entered(quota.candidates.parties, quota.pool, @entered)
  }

pub fn Party.ids(self) -> List<Text> { @members.map(member => member.id) }

pub fn Party.is_waiting(self) -> Bool { @won_in is none and not @members.is_empty() }

pub fn Party.has_places(self) -> Bool { @won_in is not none and not @members.is_empty() }

pub fn qualifies(entry: Entry, pool: Pool) -> Bool {
  match pool {
    :reserved(category) => entry.categories.has(category)
    :open => true
  }
}

// A reserved place only goes to someone in its category, and a party wins in a single round. So
// every member has to qualify.
fn Party.is_eligible(self, pool: Pool) -> Bool {
  claim if pool is :reserved(category) {
    result == every member in @members { member.categories.has(category) }
  } else {
    result
  }

  @members.all(member => qualifies(member, pool))
}

fn Quota.new(take pool: Pool, places: Size, parties: [Party]) -> Quota {
  claim result.pool == old pool and result.places == places and result.taken == 0
  claim lists_candidates(result.candidates.parties, result.pool, parties)
  claim result.knows_the_needs(parties)

  var listed = List<Need>()
  for at, party in parties {
    invariant lists_candidates(listed.map(need => need.at), pool, parties[..at])
    invariant every need in listed {
      need.at < at and need.places == parties[need.at].members.size
    }

    if party.members.any(member => qualifies(member, pool)) {
      listed.push(Need { at, places: party.members.size })
    }
  }

  Quota { pool, places, candidates: Candidates(listed) }
}

// Has each round that the party at `at` is a candidate for look at it again, with its new size.
fn note_size(edit quotas: List<Quota>, at: Size, size: Size) {
  claim quotas.size == (old quotas).size
  claim every index, quota in quotas { quota.has_noted((old quotas)[index], at, size) }

  for edit quota in quotas { quota.candidates.set_need(at, size) }
}

// Everyone starts out waiting.
pub fn Seating.new(places: Places, take ranked: List<List<Entry>>) -> Seating {
  claim result.offers(places) and result.entered == old ranked
  claim result.parties.size == (old ranked).size
  claim every at, party in result.parties {
    party.members == (old ranked)[at] and party.won_in is none
  }

  var parties = List<Party>()
  for members in take ranked { parties.push(Party { members }) }

  var quotas = places.reserves.map(each => Quota(:reserved(each.category), each.places, parties))
  quotas.push(Quota(:open, places.total, parties))
  Seating { places, held: 0, quotas, parties, entered: proof_only(old ranked) }
}

// Puts a party at the bottom of the ranking, to wait.
pub fn Seating.add(edit self, take members: List<Entry>) {
  claim @places == old @places and @parties == old @parties + [Party { members: old members }]
  claim @entered == old @entered + [old members]

  for edit quota in @quotas {
    if members.any(member => qualifies(member, quota.pool)) {
      quota.candidates.push(@parties.size, members.size)
    }
  }

  @entered = proof_only(@entered + [members])
  @parties.push(Party { members })
}

// Sets the numbers that later rounds keep to. It takes nobody's place, even if they're lower.
pub fn Seating.set_places(edit self, places: Places) {
  proved require inputs.has_same_categories(places, @places)
  claim @places == places and @parties == old @parties and @entered == old @entered

  for index, edit quota in @quotas {
    quota.places = places.reserves.get(index)?.places else places.total
  }

  @places = places
}

pub fn Seating.free(self) -> Int { max(@places.total - @held, 0) }

// How many of the places that are held won't be offered again, since the total has been cut.
pub fn Seating.to_close(self) -> Int { max(@held - @places.total, 0) }

// Offers the free places to those who are waiting, in a round for each reserve and then an open
// one.
pub fn Seating.fill(edit self) -> List<Round> {
  claim @has_same_quotas(old self) and only_promotes(old @parties, @parties)
  claim @wastes_nothing() and @passes_over_fairly(old @parties)
  claim @puts_reserves_first(old @parties) and keeps_within(old @parties, @parties, @places)
  claim @parties == after_rounds(old @parties, @places, round_count(@places))
  claim result.size == round_count(@places) and are_true_rounds(result, old @parties, @places)

  var rounds = List<Round>()
  for index in 0..@quotas.size {
    // The rounds are held in the rules' order.
    invariant @parties == after_rounds(old @parties, @places, index)

    // Each one is recorded as it went.
    invariant rounds.size == index and are_true_rounds(rounds, old @parties, @places)

    rounds.push(@hold_round(index))
  }

  proof open_round_comes_last(self, old @parties)
  proof rounds_keep_within(old @parties, @places, round_count(@places))
  rounds
}

// Goes down the ranking, and seats each waiting party that is eligible and fits.
fn Seating.hold_round(edit self, index: Size) -> Round {
  require index < @quotas.size
  spec offer = offer_in(old @parties, old @places, index)

  claim @parties == offer.taken_up(index) and offer.is_recorded_in(result)
  claim @has_same_quotas(old self) and only_promotes(old @parties, @parties)
  claim every at in 0..@parties.size { @won_if_it_fitted(old self, index, at) }
  claim @passes_over_fairly(old @parties)
  claim if index == @quotas.size - 1 { @wastes_nothing() }
  claim every party in @parties {
    if party.is_waiting() and party.is_eligible(@quotas[index].pool) {
      party.members.size > @room_in(index)
    }
  }

  pool = @quotas[index].pool
  var awards = List<Award>(), room = @room_in(index)
  spec start = self
  spec var done = 0

  // Each pass strikes off a candidate, so there can't be more passes than candidates. A `while`
  // would end too, but only the claims would show it, and `stet add` would warn importers of the
  // loop.
  for passes in 0..@quotas[index].candidates.parties.size {
    spec listed = @quotas[index].candidates

    // The room only shrinks, so each that fits is below the one before.
    invariant every slot in 0..passes { listed.need_in(slot) > room }
    invariant @has_same_quotas(old self) and room == @room_in(index) and 0 <= done <= @parties.size
    invariant room == offer.room_at(done) and offer.gives(awards, done)
    invariant offer.has_reached(@parties, index, done)
    invariant every slot, at in listed.parties { at >= done or listed.need_in(slot) > room }

    candidate = @quotas[index].candidates.first_within(room) else break
    at = candidate.at
    proof passes_by(offer, done, at)
    party = @parties[at]
    size = party.members.size
    if party.is_waiting() and party.is_eligible(pool) {
      awards.push(Award { rank: at + 1, ids: party.ids(), room })
      @seat(at, index)
      room -= size
    }

    @quotas[index].candidates.strike_off(candidate)
    spec done = at + 1
  }

  proof passes_by(offer, done, @parties.size)
  proof round_is_fair(start, self, index)
  proof leaves_nobody_who_fits(offer, index)
  Round { pool, awards, room_left: room }
}

// A reserve can have less room than it has unfilled places, if open winners were given those. One
// that's been cut has none until it holds fewer than its new number.
fn Seating.room_in(self, index: Size) -> Int {
  require index < @quotas.size

  min(max(@quotas[index].places - @quotas[index].taken, 0), @free())
}

fn Seating.seat(edit self, at: Size, index: Size) {
  proved require at < @parties.size and index < @quotas.size
  proved require @parties[at].is_waiting() and @parties[at].is_eligible(@quotas[index].pool)
  proved require @parties[at].members.size <= @room_in(index)
  claim every end in 0..=@parties.size {
    places_held(@parties[..end])
      == places_held(old @parties[..end]) + if end > at { @parties[at].members.size } else { 0 }
  }

  size = @parties[at].members.size
  @parties[at].won_in = index
  @quotas[index].taken += size
  @held += size
}

// Takes an entry out of its party, and frees its place if it had one. The rest of the party keeps
// its places and its rank.
pub fn Seating.remove(edit self, at: Size, id: Str) {
  require at < @parties.size
  claim @has_same_quotas(old self) and @parties.size == old @parties.size
  claim @parties[at].won_in == old @parties[at].won_in
  claim @parties[at].members == (old @parties[at].members).filter(member => member.id != id)
  claim every other, party in @parties { other == at or party == old @parties[other] }

  edit party = @parties[at]
  size_before = party.members.size
  party.members.retain(member => member.id != id)
  if party.won_in is some(index) {
    freed = size_before - party.members.size
    @quotas[index].taken -= freed
    @held -= freed
  } else if not party.members.is_empty() {
    note_size(edit @quotas, at, party.members.size)
  }
}

// Sets who is in a party that some have come back to. It holds no places, and waits even if it once
// had some.
pub fn Seating.restore(edit self, at: Size, take members: List<Entry>) {
  require at < @parties.size
  proved require not @parties[at].holds_places()
  proved require every member in members { @entered[at].has(member) }
  claim @has_same_quotas(old self)
  claim @parties == (old @parties).with_item_at(at, Party { members: old members })

  note_size(edit @quotas, at, members.size)
  @parties[at] = Party { members }
}

pub fn Seating.winners(self) -> List<Text> {
  claim result.size == @held
  claim every id: Text { result.has(id) == is_winner(@parties, id) }
  claim result == winning_ids(@parties)

  var ids = List<Text>()
  for at, party in @parties {
    invariant ids.size == places_held(@parties[..at]) and ids == winning_ids(@parties[..at])
    invariant every id: Text { ids.has(id) == is_winner(@parties[..at], id) }

    if party.won_in is not none { ids.append(party.ids()) }
  }

  ids
}

pub fn Seating.waiting(self) -> List<List<Text>> {
  claim result == waiting_line(@parties)

  @parties.filter(party => party.is_waiting()).map(party => party.ids())
}

// The claims above are written in these terms, which are never compiled.

pub spec fn places_held(parties: [Party]) -> Int {
  parties.sum(party => if party.won_in is none { 0 } else { party.members.size })
}

pub spec fn places_won_in(parties: [Party], index: Int) -> Int {
  parties.sum(party => if party.won_in is some(won) and won == index {
    party.members.size
  } else {
    0
  })
}

pub spec fn Party.has(self, id: Text) -> Bool {
  any member in @members { member.id == id }
}

pub spec fn is_winner(parties: [Party], id: Text) -> Bool {
  any party in parties { party.won_in is not none and party.has(id) }
}

pub spec fn Party.waits(self) -> Bool { @won_in is none and @members.size > 0 }

pub spec fn Party.holds_places(self) -> Bool { @won_in is not none and @members.size > 0 }

pub spec fn winning_ids(parties: [Party]) -> [Text] {
  parties.filter(party => party.won_in is not none).flat_map(party => ids_of(party.members))
}

pub spec fn waiting_line(parties: [Party]) -> [List<Text>] {
  parties.filter(party => party.waits()).map(party => ids_of(party.members))
}

// The parties once some entries have left them.
pub spec fn after_leaving(parties: [Party], ids: [Text]) -> [Party] {
  parties.map(party => Party { ..party, members: staying(party.members, ids) })
}

pub spec fn staying(members: [Entry], ids: [Text]) -> List<Entry> {
  members.filter(member => not ids.has(member.id))
}

// Nobody is in two parties, or is linked to someone in another.
pub spec fn keeps_links(ranked: [Party]) -> Bool {
  every i, one in ranked {
    every j, other in ranked { i == j or are_strangers(one.members, other.members) }
  }
}

// Everyone but those named is still in the party with the same rank, and no party has lost its
// places.
pub spec fn keeps_all_but(before: [Party], after: [Party], ids: [Text]) -> Bool {
  after.size == before.size and every at, party in before {
    (party.won_in is none or after[at].won_in == party.won_in)
      and (every member in party.members { ids.has(member.id) or after[at].members.has(member) })
      and every member in after[at].members { party.members.has(member) }
  }
}

// The quotas are the organizer's reserves, in order, and then the open pool.
pub spec fn Seating.offers(self, places: Places) -> Bool {
  @places == places
    and @quotas.size == places.reserves.size + 1
    and every index, reserve in places.reserves {
      @quotas[index].pool == :reserved(reserve.category) and @quotas[index].places == reserve.places
    }
}

pub spec fn Seating.has_same_quotas(self, before: Seating) -> Bool {
  @places == before.places
    and @entered == before.entered
    and @quotas.size == before.quotas.size
    and every index, quota in @quotas {
      quota.pool == before.quotas[index].pool
        and quota.places == before.quotas[index].places
        and quota.candidates.parties == before.quotas[index].candidates.parties
    }
}

// Each party has the same rank and members, and one that wasn't waiting is just as it was.
pub spec fn only_promotes(before: [Party], after: [Party]) -> Bool {
  after.size == before.size and every at, party in before {
    after[at].members == party.members and (party.is_waiting() or after[at].won_in == party.won_in)
  }
}

// The winners haven't been taken above these numbers, in all or in any reserve. If they were above
// one before, nobody has been added to them.
pub spec fn keeps_within(before: [Party], after: [Party], places: Places) -> Bool {
  opaque
  places_held(after) <= max(places.total, places_held(before))
    and every index, reserve in places.reserves {
      places_won_in(after, index) <= max(reserve.places, places_won_in(before, index))
    }
}

// No place is empty that a waiting party could take.
pub spec fn Seating.wastes_nothing(self) -> Bool {
  every party in @parties {
    if party.is_waiting() { party.members.size > @free() }
  }
}

// If a party has been seated from below one that's still waiting, then the higher one is larger, or
// isn't eligible for those places. Those who had already won in `before` don't count.
pub spec fn Seating.passes_over_fairly(self, before: [Party]) -> Bool {
  opaque
  every low, lower in @parties {
    if lower.won_in is some(index) and (low >= before.size or before[low].won_in is none) {
      index < @quotas.size and every high in 0..low {
        if @parties[high].is_waiting() and @parties[high].is_eligible(@quotas[index].pool) {
          @parties[high].members.size > lower.members.size
        }
      }
    }
  }
}

// The open round gave away no place that a waiting party could have had from a reserve: with all
// that it gave since `before` taken back, there would still be none that fits.
pub spec fn Seating.puts_reserves_first(self, before: [Party]) -> Bool {
  opaque
  open = @places.reserves.size
  taken_back = places_won_in(@parties, open) - places_won_in(before, open)
  every index, reserve in @places.reserves {
    room = min(reserve.places - places_won_in(@parties, index), @places.total - @held + taken_back)
    every party in @parties { not party.can_take(:reserved(reserve.category), room) }
  }
}

// All that a step's rounds have to keep to, if nobody left in it.
pub spec fn Seating.has_filled_fairly(self, before: [Party]) -> Bool {
  @passes_over_fairly(before)
    and @puts_reserves_first(before)
    and keeps_within(before, @parties, @places)
}

// A party that was waiting has won in this round exactly if it was eligible and fitted.
spec fn Seating.won_if_it_fitted(self, before: Seating, index: Size, at: Int) -> Bool {
  party = before.parties[at]
  if not party.is_waiting() { return true }
  fits = party.members.size <= @room_on_reaching(before, index, at)
  if fits and party.is_eligible(@quotas[index].pool) {
    @parties[at].won_in == index
  } else {
    @parties[at].won_in is none
  }
}

// The room that a round began with, less what it gave to the parties above this one.
spec fn Seating.room_on_reaching(self, before: Seating, index: Size, at: Int) -> Int {
  unfilled = before.quotas[index].places - places_won_in(before.parties, index)
  free = before.places.total - places_held(before.parties)
  max(min(unfilled, free), 0) - (places_held(@parties[..at]) - places_held(before.parties[..at]))
}

spec fn lists_candidates(listed: [Size], pool: Pool, parties: [Party]) -> Bool {
  (every at in listed { at < parties.size })
    and candidates.are_rising(listed)
    and every at, party in parties {
      if party.members.any(member => qualifies(member, pool)) { listed.has(at) }
    }
}

// It has the true size of each party that its round could seat.
spec fn Quota.knows_the_needs(self, parties: [Party]) -> Bool {
  every slot, at in @candidates.parties {
    if parties.get(at) is some(party) and party.waits() and all_qualify(party.members, @pool) {
      @candidates.need_in(slot) == party.members.size
    }
  }
}

spec fn Quota.has_noted(self, before: Quota, at: Int, size: Int) -> Bool {
  identical(self, Quota { ..before, candidates: @candidates })
    and @candidates.has_set_need(before.candidates, at, size)
}

spec fn lists_all_who_entered(listed: [Size], pool: Pool, entered: [List<Entry>]) -> Bool {
  opaque
  every at, members in entered {
    if members.any(member => qualifies(member, pool)) {
      any each in listed { each == at }
    }
  }
}
