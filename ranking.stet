// Turns random numbers into one ranking, by drawing tickets until no party is left. It uses only
// whole numbers, so that any step can be checked by hand.

part proofs/ranking

import ./drum { Drum, Holder }
import ./inputs { DrawError, RandomNumbers, Weight }

// How a party was drawn. The winning ticket is `number % tickets_left`, and the party held the
// `weight` tickets that began at `first_ticket`.
pub data Pick {
  // Where `number` is among the supplied values, counting from 0.
  number_index: Size,
  number: Int,
  tickets_left: Int,
  ticket: Int,
  first_ticket: Int,
  weight: Weight,
}

// `party` is an index into the weights.
pub data Drawn { party: Size, pick: Pick }

// Returns every party once, in the order in which they were drawn.
pub fn rank(weights: [Weight], numbers: RandomNumbers) -> List<Drawn> fails DrawError {
  claim succeeds == can_rank(weights, numbers)
  claim if succeeds { is_the_ranking(result, weights, numbers) }
  claim if succeeds {
    result.size == weights.size and has_no_repeats(result, weights.size)
  }

  claim if succeeds {
    every party in 0..weights.size {
      any drawn in result { drawn.party == party }
    }
  }

  if numbers.values.find_where(number => not 0 <= number < numbers.below) is some(index) {
    fail :number_out_of_range(index)
  }

  if not has_number_for_each_ticket(weights, numbers.below) { fail :more_tickets_than_range }

  var drum = Drum(weights), ranking = List<Drawn>()
  for number_index, number in numbers.values {
    invariant every drawn in ranking { drum.tickets_of(drawn.party) == 0 }
    invariant has_tickets(drum, tickets_after(weights, numbers, number_index))
    invariant ranking.map(drawn => Int(drawn.pick.number_index))
      == numbers_used(weights, numbers, number_index)

    spec tickets = tickets_after(weights, numbers, number_index)
    proof padding_adds_nothing(drum.tickets(), tickets)
    tickets_left = drum.tickets_left()
    if tickets_left == 0 {
      proof nothing_is_drawn_from_an_empty_drum(weights, numbers, number_index, numbers.values.size)
      break
    }

    ticket = ticket_for(number, numbers.below, tickets_left) else continue
    Holder { index: party, first_ticket } = drum.remove_holder_of(ticket)
    proof has_one_holder(tickets, ticket, party)
    pick = Pick { number_index, number, tickets_left, ticket, first_ticket, weight: weights[party] }
    ranking.push(Drawn { party, pick })
  }

  if ranking.size < weights.size { fail :too_few_numbers }
  proof pigeonhole_in_range(ranking, drawn => drawn.party, 0, weights.size)
  ranking
}

// With fewer possible numbers than tickets, some tickets could never be drawn.
fn has_number_for_each_ticket(weights: [Weight], below: Int) -> Bool {
  claim result == (weights.size == 0 or weights.sum() <= below)

  var spare = below
  for weight in weights {
    if weight > spare { return false }
    spare -= weight
  }

  true
}

// Returns none for a number at the top of the range, past the last whole multiple of `tickets`.
// Using those would give the first tickets one more chance than the others.
fn ticket_for(number: Int, below: Int, tickets: Int) -> Int? {
  require 0 <= number < below, tickets > 0

  if number < below - below % tickets { number % tickets } else { none }
}

// The rest of this file is only for proofs.

// Of all the numbers that could come next, those that pick a party are in proportion to its
// tickets. So twice the tickets is twice the chance, and a party with any tickets can be drawn.
pub proof fn chances_follow_the_tickets(tickets: [Int], party: Int, below: Int) {
  require every held in tickets { held >= 0 }
  require 0 <= party < tickets.size, 0 < tickets.sum() <= below

  spec each_ticket = below / tickets.sum()

  claim each_ticket >= 1
  claim range_list(0, below).count(number => party_picked(tickets, number, below) == party)
    == tickets[party] * each_ticket

  left = tickets.sum()
  first = tickets[..party].sum()
  prove every number in 0..below {
    (party_picked(tickets, number, below) == party)
      == (number < each_ticket * left and first <= number % left < first + tickets[party])
  } by {
    if holds(tickets, party, number % left) { has_one_holder(tickets, number % left, party) }
  }

  counts_whole_laps(left, first, tickets[party], each_ticket, below)
}

// Only a number within one drumful of the top of the range can be skipped, so the numbers don't run
// out if there's a lower one for each party.
pub proof fn low_numbers_are_enough(weights: [Int], numbers: RandomNumbers) {
  require every weight in weights { weight >= 1 }
  require every number in numbers.values { 0 <= number < numbers.below }
  require numbers.values.count(number => number <= numbers.below - weights.sum()) >= weights.size
  claim can_rank(weights, numbers)

  each_party_uses_one_number(weights, numbers, numbers.values.size)
  low_numbers_are_used(weights, numbers, numbers.values.size)
}

// `numbers` are those that were kept, with any more added at the end.
pub spec fn goes_on_from(numbers: RandomNumbers, kept: RandomNumbers) -> Bool {
  numbers.below == kept.below and kept.values.is_prefix_of(numbers.values)
}

// These are rules 2 and 3 of README.md, with a plain list of how many tickets each party has left.
// They call none of the code above.

// The numbers are in range, can reach every ticket, and last until every party is drawn.
pub spec fn can_rank(weights: [Int], numbers: RandomNumbers) -> Bool {
  (every number in numbers.values { 0 <= number < numbers.below })
    and (weights.size == 0 or weights.sum() <= numbers.below)
    and numbers_used(weights, numbers, numbers.values.size).size == weights.size
}

// There's a rank for each number that picks a party, in the order of the numbers.
pub spec fn is_the_ranking(ranking: [Drawn], weights: [Int], numbers: RandomNumbers) -> Bool {
  ranking.map(drawn => Int(drawn.pick.number_index))
      == numbers_used(weights, numbers, numbers.values.size)
    and every drawn in ranking { is_true_pick(drawn, weights, numbers) }
}

pub spec fn is_true_pick(drawn: Drawn, weights: [Int], numbers: RandomNumbers) -> Bool {
  pick = drawn.pick
  tickets = tickets_after(weights, numbers, pick.number_index)
  numbers.values.get(pick.number_index) == pick.number
    and party_picked(tickets, pick.number, numbers.below) is some(party)
    and drawn.party == party
    and pick.tickets_left == tickets.sum()
    and pick.ticket == pick.number % tickets.sum()
    and pick.first_ticket == tickets[..party].sum()
    and pick.weight == weights[party]
}

// The indexes of the numbers that pick a party, among the first `count`.
pub spec fn numbers_used(weights: [Int], numbers: RandomNumbers, count: Int) -> [Int] {
  decreases count

  number = numbers.values.get(count - 1) else return []
  used = numbers_used(weights, numbers, count - 1)
  tickets = tickets_after(weights, numbers, count - 1)
  if party_picked(tickets, number, numbers.below) is none { used } else { used + [count - 1] }
}

// Each party's tickets after the first `count` numbers. One that's drawn has none.
pub spec fn tickets_after(weights: [Int], numbers: RandomNumbers, count: Int) -> [Int] {
  decreases count
  claim result.size == weights.size
  claim every party, held in result { held == 0 or held == weights[party] }

  number = numbers.values.get(count - 1) else return weights
  tickets = tickets_after(weights, numbers, count - 1)
  party = party_picked(tickets, number, numbers.below) else return tickets
  tickets.with_item_at(party, 0)
}

// This is none if the number is skipped, or no tickets are left.
pub spec fn party_picked(tickets: [Int], number: Int, below: Int) -> Int? {
  claim if result is some(party) { 0 <= party < tickets.size and tickets.sum() > 0 }

  left = tickets.sum()
  if left <= 0 or number >= below - below % left { return none }
  range_list(0, tickets.size).find_where(party => holds(tickets, party, number % left))
}

// The tickets are numbered from 0, party by party.
spec fn holds(tickets: [Int], party: Int, ticket: Int) -> Bool {
  0 <= party < tickets.size and 0 <= ticket - tickets[..party].sum() < tickets[party]
}

pub spec fn has_no_repeats(ranking: [Drawn], parties: Int) -> Bool {
  every at, drawn in ranking {
    drawn.party < parties and every earlier in 0..at { ranking[earlier].party != drawn.party }
  }
}
