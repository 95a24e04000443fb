// Draws winners for limited places from weighted entries, and keeps the rest in a waiting order.
//
// The package has no source of chance and reaches nothing outside itself, so the same inputs always
// give the same result.

pub module

// Claims only cover the calls that return, so this rules out an overflow or a bad index in any
// call.
must only panic explicitly

part audit
part rules
part steps
part proofs/audit
part proofs/draw
part proofs/outcome
part proofs/promoted
part proofs/reinstate
part proofs/steps
part proofs/waiting

import ./account
import ./explain
import ./history {
  History, Stage, after_returning, are_true_steps, parties_after, ranking_in, supplied_for,
}
import ./inputs
import ./names { quoted }
import ./parties { are_the_parties, has_returned_links, ids_of, weights_of }
import ./ranking { Drawn }
import ./seating { Party, Seating, after_leaving, is_winner, staying, waiting_line }
import ./turns

pub type Entry = inputs.Entry
pub type Link = inputs.Link
pub type Weight = inputs.Weight
pub type Places = inputs.Places
pub type Reserve = inputs.Reserve
pub type RandomNumbers = inputs.RandomNumbers
pub type Batch = inputs.Batch
pub type DrawError = inputs.DrawError
pub type PlacesError = inputs.PlacesError

pub type Account = account.Account
pub type Absence = history.Absence
pub type Outcome = account.Outcome
pub type Turn = turns.Turn
pub type Occasion = turns.Occasion
pub type Repeated = turns.Repeated
pub type Decision = turns.Decision

pub type RankedParty = history.RankedParty
pub type Pick = ranking.Pick
pub type Step = history.Step
pub type Round = seating.Round
pub type Pool = seating.Pool
pub type Award = seating.Award

pub type Lottery {
  // The draw's own places. `seating` has those that were last set.
  places: Places,
  // The draw's own entries, in id order.
  entries: ProofOnly<List<Entry>>,
  numbers: RandomNumbers,
  seating: Seating,
  history: History,
}
  claim parties.has_rising_ids(@entries) and can_replay(@places, @entries, @numbers)

  // The ranking, the steps and the winners are those that the rules give.
  claim is_the_course(@history.course, @places, @entries, @numbers)
  claim @seating.parties == parties_after(@history.course)
  claim @seating.places == @history.course[@history.course.size - 1].places
  claim @seating.wastes_nothing()
  claim @seating.entered == @history.ranking.map(party => party.members)

  // Everyone who entered is ranked, and the draw's own entries are at the top.
  claim ranks_everyone(@history.course[0].arrivals, @entries)
  claim ranks_everyone(@history.ranking, everyone_in(@history.course, @entries))
    and parties.has_known_links(everyone_in(@history.course, @entries))

  // No link crosses between parties, and each id leads to its own party.
  claim seating.keeps_links(@seating.parties) and leads_to(@history.party_of, @seating.parties)

// Ranks the parties, fills each reserve and then the open places, and keeps the rest waiting.
pub fn draw(places: Places, entries: [Entry], numbers: RandomNumbers) -> Lottery fails DrawError {
  claim terminates
  claim succeeds == can_draw(places, entries, numbers)
  claim if are_sound(places, entries) and has_low_numbers(entries, numbers) {
    succeeds == has_returned_links(entries)
  }

  // Whatever the numbers are, the organizer is told of every link that isn't returned.
  claim if are_sound(places, entries) and not has_returned_links(entries) {
    fails :unreturned_links(links) and parties.are_the_unreturned(links, entries)
  }

  claim if succeeds {
    result.places == places
      and result.numbers == numbers
      and is_permutation(result.entries, entries)
  }

  claim if succeeds {
    is_the_draw(result.ranked(), entries, numbers) and result.steps().size == 1
  }

  claim if succeeds {
    result.seating.passes_over_fairly([]) and result.seating.puts_reserves_first([])
  }

  claim if succeeds {
    result.seating.places == places and seating.keeps_within([], result.seating.parties, places)
  }

  // Nobody is put in a party with others unless they named one of them.
  claim if succeeds {
    every party in result.ranked() { parties.is_by_choice(party.members) }
  }

  // Nobody is lost, and nobody wins or waits who didn't enter.
  claim if succeeds {
    every entry in entries { result.has_entry(entry) }
  }

  claim if succeeds {
    every id: Text { result.has_id(id) == parties.has_id(entries, id) }
  }

  sorted = parties.in_id_order(entries)
  proof order_of_entries_is_ignored(places, sorted, entries, numbers)
  drawn = draw_sorted(places, sorted, numbers, :refused)
  proof returned_links_leave_no_strangers(drawn.history.ranking, sorted, numbers)
  drawn
}

// What becomes of a link that isn't returned. Records have been published with such links, so an
// audit has to let them bind both entries.
type OneSided = refused | binding

// This never sees the order of submission, so it can't depend on it.
fn draw_sorted(
  places: Places,
  sorted: [Entry],
  numbers: RandomNumbers,
  one_sided: OneSided,
) -> Lottery fails DrawError {
  proved require parties.has_rising_ids(sorted)
  spec links_pass = one_sided is :binding or has_returned_links(sorted)

  claim succeeds == (links_pass and can_replay(places, sorted, numbers))
  claim if are_sound(places, sorted) and has_low_numbers(sorted, numbers) { succeeds == links_pass }
  claim if are_sound(places, sorted) and not links_pass {
    fails :unreturned_links(links) and parties.are_the_unreturned(links, sorted)
  }

  claim if succeeds {
    result.places == places and result.entries == sorted and result.numbers == numbers
  }

  claim if succeeds { result.history.steps.size == 1 }
  claim if succeeds {
    result.seating.passes_over_fairly([]) and result.seating.puts_reserves_first([])
  }

  claim if succeeds {
    result.seating.places == places and seating.keeps_within([], result.seating.parties, places)
  }

  claim if succeeds {
    parties.share_out(result.seating.parties.map(party => party.members), sorted)
  }

  ranked = rank_entries(places, sorted, numbers, one_sided)
  var seats = Seating(places, ranked.map(party => party.members))
  spec unseated = seats.parties
  rounds = seats.fill()
  proof nobody_had_won(seats, unseated)
  proof starts_the_course(
    Stage { step: Step { withdrawn: [], rounds }, arrivals: ranked, places },
    unseated,
    sorted,
    numbers,
  )

  Lottery {
    places,
    entries: proof_only(sorted),
    numbers,
    seating: seats,
    history: History(proof_only(places), ranked, rounds),
  }
}

// Checks a draw's entries or a late batch's, and forms and ranks their parties.
fn rank_entries(
  places: Places,
  sorted: [Entry],
  numbers: RandomNumbers,
  one_sided: OneSided,
) -> List<RankedParty> fails DrawError {
  proved require parties.has_rising_ids(sorted)
  spec links_pass = one_sided is :binding or has_returned_links(sorted)

  claim succeeds == (links_pass and can_replay(places, sorted, numbers))
  claim if are_sound(places, sorted) and has_low_numbers(sorted, numbers) { succeeds == links_pass }
  claim if are_sound(places, sorted) and not links_pass {
    fails :unreturned_links(links) and parties.are_the_unreturned(links, sorted)
  }

  claim if succeeds {
    is_the_draw(result, sorted, numbers) and ranks_everyone(result, sorted)
  }

  inputs.check_reserves(places, sorted)
  groups = parties.form_parties(sorted)
  if one_sided is :refused { parties.check_links_are_returned(sorted) }
  rank_parties(groups, proof_only(sorted), numbers)
}

fn rank_parties(
  groups: List<List<Entry>>,
  sorted: ProofOnly<List<Entry>>,
  numbers: RandomNumbers,
) -> List<RankedParty> fails DrawError {
  proved require parties.has_rising_ids(sorted) and are_the_parties(groups, sorted)
  claim succeeds == has_enough_numbers(sorted, numbers)
  claim if has_low_numbers(sorted, numbers) { succeeds }
  claim if succeeds { is_the_draw(result, sorted, numbers) }
  claim if succeeds { ranks_everyone(result, sorted) }

  weights = groups.map(members => parties.party_weight(members))
  proof any_lineup_decides(groups, sorted, numbers)
  proof low_numbers_rank_the_parties(groups, sorted, numbers)

  drawn = ranking.rank(weights, numbers)
  ranked = drawn.map(each => RankedParty { members: groups[each.party], pick: each.pick })
  proof shows_the_draw(ranked, Drawing { lineup: groups, drawn }, sorted, numbers)
  ranked
}

// The id of each entry that holds a place, in rank order.
pub fn Lottery.winners(self) -> List<Text> {
  claim result.size + @free_places() == @seating.places.total + @places_to_close()
  claim every id: Text { result.has(id) == is_winner(@seating.parties, id) }
  claim result == seating.winning_ids(@seating.parties) and result.all_distinct(id => id)
  claim every id in result { @was_entered(id) }

  proof nobody_wins_twice(self)
  proof only_withdrawal_removes_an_entry(self)
  @seating.winners()
}

// The ids in each party that is waiting, in rank order.
pub fn Lottery.waiting(self) -> List<List<Text>> {
  claim result == waiting_line(@seating.parties)

  // Everyone who is still in the lottery either has a place or is waiting, and never both.
  claim every id: Text {
    result.any(party => party.has(id)) == (@has_id(id) and not @winners().has(id))
  }

  // No place is empty that one of them could take.
  claim every party in result { party.size > @free_places() }

  proof line_has_those_who_wait(@seating.parties)
  @seating.waiting()
}

// How many places nobody holds.
pub fn Lottery.free_places(self) -> Int {
  claim result == max(@seating.places.total - seating.places_held(@seating.parties), 0)

  @seating.free()
}

// How many more winners there are than the total that was last set. That many places close as they
// come free, before anyone is promoted.
pub fn Lottery.places_to_close(self) -> Int {
  claim result == max(seating.places_held(@seating.parties) - @seating.places.total, 0)

  @seating.to_close()
}

// Explains an entry's outcome so far, or returns none if no entry has that id.
pub fn Lottery.account_of(self, id: Str) -> Account? {
  claim (result is not none) == @was_entered(id)
  claim if result is some(told) { told.id == id and @bears_out(told) }

  proof knows_every_entry(self, id)
  told = try explain.one_account(@history, proof_only(@places), @seating.parties, id)
  proof outcome_is_true(self, told)
  told
}

// Every entry's account, in rank order. This is faster than asking for each.
pub fn Lottery.accounts(self) -> List<Account> {
  claim result.map(told => told.id) == @ranked().flat_map(party => ids_of(party.members))
  claim every told in result { @bears_out(told) }

  all = explain.all_accounts(@history, proof_only(@places), @seating.parties)
  prove every told in all { @bears_out(told) } by { outcome_is_true(self, told) }
  all
}

// The parties as they were drawn, with each late batch's below the earlier ones. The first has rank
// 1, and withdrawals change nothing here.
pub fn Lottery.ranked(self) -> [RankedParty] { @history.ranking }

// The draw and then each later step, with the places that were given out in each.
pub fn Lottery.steps(self) -> [Step] { @history.steps }
