// Turns random numbers into one ranking, by drawing tickets until no party is left. It uses only
// whole numbers, so that any step can be checked by hand.

import ./drum { Drum, Holder }
import ./inputs { DrawError, RandomNumbers, Weight }

// How a party was drawn. The winning ticket is `number % tickets_left`, and the party held the
// `weight` tickets that began at `first_ticket`.
pub data Pick {
  // Where `number` is among the supplied values, counting from 0.
  number_index: Size,
  number: Int,
  tickets_left: Int,
  ticket: Int,
  first_ticket: Int,
  weight: Weight,
}

// `party` is an index into the weights.
pub data Drawn { party: Size, pick: Pick }

// Returns every party once, in the order in which they were drawn.
pub fn rank(weights: [Weight], numbers: RandomNumbers) -> List<Drawn> fails DrawError {
  claim if succeeds {
    result.size == weights.size and has_no_repeats(result, weights.size)
  }

  claim if succeeds {
    every party in 0..weights.size {
      any drawn in result { drawn.party == party }
    }
  }

  if numbers.values.find_where(number => not 0 <= number < numbers.below) is some(index) {
    fail :number_out_of_range(index)
  }

  if not has_number_for_each_ticket(weights, numbers.below) { fail :more_tickets_than_range }

  var drum = Drum(weights), ranking = List<Drawn>()
  for number_index, number in numbers.values {
    invariant every drawn in ranking { drum.tickets_of(drawn.party) == 0 }

    tickets_left = drum.tickets_left()
    if tickets_left == 0 { break }
    ticket = ticket_for(number, numbers.below, tickets_left) else continue
    Holder { index: party, first_ticket } = drum.remove_holder_of(ticket)
    pick = Pick { number_index, number, tickets_left, ticket, first_ticket, weight: weights[party] }
    ranking.push(Drawn { party, pick })
  }

  if ranking.size < weights.size { fail :too_few_numbers }
  proof pigeonhole_in_range(ranking, drawn => drawn.party, 0, weights.size)
  ranking
}

// With fewer possible numbers than tickets, some tickets could never be drawn.
fn has_number_for_each_ticket(weights: [Weight], below: Int) -> Bool {
  var spare = below
  for weight in weights {
    if weight > spare { return false }
    spare -= weight
  }

  true
}

// Returns none for a number at the top of the range, past the last whole multiple of `tickets`.
// Using those would give the first tickets one more chance than the others.
fn ticket_for(number: Int, below: Int, tickets: Int) -> Int? {
  require 0 <= number < below, tickets > 0

  if number < below - below % tickets { number % tickets } else { none }
}

pub spec fn has_no_repeats(ranking: [Drawn], parties: Int) -> Bool {
  every at, drawn in ranking {
    drawn.party < parties and every earlier in 0..at { ranking[earlier].party != drawn.party }
  }
}
