// Draws winners for limited places from weighted entries, and keeps the rest in a waiting order.
//
// The package has no source of chance and reaches nothing outside itself, so the same inputs always
// give the same result.

pub module

part audit, proofs/waiting

import ./account
import ./history { History }
import ./inputs
import ./parties { ids_of }
import ./ranking
import ./seating { Party, Seating, after_leaving, is_winner, staying, waiting_line }

pub type Entry = inputs.Entry
pub type Weight = inputs.Weight
pub type Places = inputs.Places
pub type Reserve = inputs.Reserve
pub type RandomNumbers = inputs.RandomNumbers
pub type DrawError = inputs.DrawError

pub type Account = account.Account
pub type Outcome = account.Outcome
pub type Turn = account.Turn
pub type Decision = account.Decision

pub type RankedParty = history.RankedParty
pub type Pick = ranking.Pick
pub type Step = history.Step
pub type Round = seating.Round
pub type Pool = seating.Pool
pub type Award = seating.Award

pub type WithdrawError = unknown_entry(Text) | already_withdrawn(Text)

WithdrawError is Shown {
  fn text(self) -> Text {
    match self {
      :unknown_entry(id) => "no entry has the id \"{id}\""
      :already_withdrawn(id) => "entry \"{id}\" has already withdrawn"
    }
  }
}

pub type Lottery { places: Places, numbers: RandomNumbers, seating: Seating, history: History }
  claim @seating.offers(@places) and @seating.wastes_nothing()

  // No link crosses between parties, and each id leads to its own party.
  claim seating.keeps_links(@seating.parties) and leads_to(@history.party_of, @seating.parties)

// Ranks the parties, fills each reserve and then the open places, and keeps the rest waiting.
pub fn draw(places: Places, entries: [Entry], numbers: RandomNumbers) -> Lottery fails DrawError {
  claim if succeeds {
    result.places == places and result.seating.passes_over_fairly([])
  }

  claim if succeeds {
    every entry in entries { result.has_entry(entry) }
  }

  sorted = parties.in_id_order(entries)
  draw_sorted(places, sorted, numbers)
}

// This never sees the order of submission, so it can't depend on it.
fn draw_sorted(places: Places, sorted: [Entry], numbers: RandomNumbers) -> Lottery fails DrawError {
  proved require parties.has_rising_ids(sorted)
  claim if succeeds {
    result.places == places and result.seating.passes_over_fairly([])
  }

  claim if succeeds {
    every entry in sorted { result.has_entry(entry) }
  }

  inputs.check_reserves(places, sorted)
  groups = parties.form_parties(sorted)
  drawn = ranking.rank(groups.map(members => parties.party_weight(members)), numbers)
  ranked = drawn.map(each => RankedParty { members: groups[each.party], pick: each.pick })

  var seats = Seating(places, ranked.map(party => party.members))
  rounds = seats.fill()
  prove every at, each in drawn { seats.parties[at].members == groups[each.party] }
  prove every members in groups {
    any party in seats.parties { party.members == members }
  }

  Lottery { places, numbers, seating: seats, history: History(ranked, rounds) }
}

// Withdraws some winning or waiting entries at once, offers the free places again as the draw did,
// and returns the ids that were promoted. The rest of a party keeps its places or its rank. If an
// id is refused, nothing changes.
pub fn Lottery.withdraw(edit self, ids: [Text]) -> List<Text> fails WithdrawError {
  claim @places == old @places
  claim if fails { identical(self, old self) }
  claim fails
    == ids.any(id => not (old @history).party_of.has(id) or (old @history).withdrawn_at.has(id))

  claim if succeeds {
    every party in @seating.parties {
      every member in party.members { not ids.has(member.id) }
    }
  }

  // Nobody else loses their place or their rank, and whoever is promoted didn't jump the line.
  claim every id in (old self).winners() { ids.has(id) or @winners().has(id) }
  claim seating.keeps_all_but(old @seating.parties, @seating.parties, ids)
  claim @seating.passes_over_fairly(old @seating.parties)

  // The waiting order is the old one, less those who left and those who now have places.
  claim if succeeds {
    @waiting() == line_without((old self).waiting(), ids, @winners())
  }

  if ids.is_empty() {
    proof nobody_leaves(@seating.parties, ids)
    proof line_is_kept(@seating.parties, @seating.parties, ids, @winners())
    return []
  }

  for id in ids {
    if not @history.party_of.has(id) { fail :unknown_entry(id) }
    if @history.withdrawn_at.has(id) { fail :already_withdrawn(id) }
  }

  remove_all(edit @seating, @history.party_of, ids)

  // This is needed even if no place was freed, since a smaller party may now fit or be eligible.
  rounds = @seating.fill()
  promoted = rounds.flat_map(round => round.awards.flat_map(award => award.ids))
  @history.add_withdrawal(ids, rounds)

  proof only_they_leave(old @seating.parties, @seating.parties, ids)
  proof line_is_kept(old @seating.parties, @seating.parties, ids, @winners())
  promoted
}

fn remove_all(edit seats: Seating, party_of: Map<Text, Size>, ids: [Text]) {
  proved require leads_to(party_of, seats.parties)
  claim seats.has_same_quotas(old seats) and seats.parties == after_leaving(old seats.parties, ids)

  proof nobody_leaves(seats.parties, ids[..0])
  for done, id in ids {
    invariant seats.has_same_quotas(old seats)
    invariant seats.parties == after_leaving(old seats.parties, ids[..done])

    spec before = seats.parties
    seats.remove(party_of[id], id)
    proof one_more_leaves(old seats.parties, before, seats.parties, ids[..done], id, party_of[id])
  }
}

// The id of each entry that holds a place, in rank order.
pub fn Lottery.winners(self) -> List<Text> {
  claim result.size <= @places.total and result.size + @free_places() == @places.total
  claim every id: Text { result.has(id) == is_winner(@seating.parties, id) }
  claim result == seating.winning_ids(@seating.parties)

  @seating.winners()
}

// The ids in each party that is waiting, in rank order.
pub fn Lottery.waiting(self) -> List<List<Text>> {
  claim result == waiting_line(@seating.parties)

  // Everyone who is still in the lottery either has a place or is waiting, and never both.
  claim every id: Text {
    result.any(party => party.has(id)) == (@has_id(id) and not @winners().has(id))
  }

  // No place is empty that one of them could take.
  claim every party in result { party.size > @free_places() }

  proof line_has_those_who_wait(@seating.parties)
  @seating.waiting()
}

// How many places nobody holds.
pub fn Lottery.free_places(self) -> Int { @seating.free }

// Explains an entry's outcome so far, or returns none if no entry has that id.
pub fn Lottery.account_of(self, id: Str) -> Account? {
  at = try @history.party_of.get(id)
  account.explain(@history, id, at, @seating.parties[..at].count(party => party.is_waiting()))
}

// Every entry's account, in rank order. This is faster than asking for each.
pub fn Lottery.accounts(self) -> List<Account> {
  var all = List<Account>(), waiting_ahead = 0
  for at, party in @history.ranking {
    for member in party.members {
      all.push(account.explain(@history, member.id, at, waiting_ahead))
    }

    if @seating.parties[at].is_waiting() { waiting_ahead += 1 }
  }

  all
}

// The parties as they were drawn. The first has rank 1, and withdrawals change nothing here.
pub fn Lottery.ranked(self) -> [RankedParty] { @history.ranking }

// The draw and then each withdrawal, with the places that were given out in each.
pub fn Lottery.steps(self) -> [Step] { @history.steps }

// The rest of this file is only for proofs.

// Whether an entry is in the lottery, and hasn't withdrawn.
pub spec fn Lottery.has_entry(self, entry: Entry) -> Bool {
  any party in @seating.parties { party.members.has(entry) }
}

pub spec fn Lottery.has_id(self, id: Text) -> Bool {
  any party in @seating.parties { party.has(id) }
}

spec fn leads_to(party_of: Map<Text, Size>, ranked: [Party]) -> Bool {
  every at, party in ranked {
    every member in party.members { party_of.get(member.id) == at }
  }
}

// A waiting order with some ids struck out. A party keeps its turn while any member is left.
pub spec fn line_without(line: [List<Text>], left: [Text], won: [Text]) -> [List<Text>] {
  line
    .map(party => party.filter(id => not left.has(id) and not won.has(id)))
    .filter(party => party.size > 0)
}

// This holds after the draw, and after any withdrawals.
pub proof fn linked_entries_share_their_outcome(drawn: Lottery, a: Entry, b: Entry) {
  require drawn.has_entry(a), drawn.has_entry(b), a.links.has(b.id)
  claim drawn.winners().has(a.id) == drawn.winners().has(b.id)
}

pub proof fn submission_order_is_ignored(
  places: Places,
  a: [Entry],
  b: [Entry],
  numbers: RandomNumbers,
) {
  require is_permutation(a, b)
  claim if draw(places, a, numbers) returns one { identical(draw(places, b, numbers), one) }

  parties.has_one_id_order(a, b)
}
