// Why the drum gives the ranking that a plain list of tickets does.

part of ranking

spec fn has_tickets(drum: Drum, tickets: [Int]) -> Bool { is_padded(drum.tickets(), tickets) }

spec fn is_padded(padded: [Int], tickets: [Int]) -> Bool {
  tickets.size <= padded.size
    and every party, held in padded { held == (tickets.get(party) else 0) }
}

proof fn padding_adds_nothing(padded: [Int], tickets: [Int]) {
  require is_padded(padded, tickets)
  claim padded[..tickets.size] == tickets and padded.sum() == tickets.sum()
  claim every end in 0..=tickets.size { padded[..end] == tickets[..end] }

  sum_bounds(padded[tickets.size..], held => held, 0, 0)
}

proof fn has_one_holder(tickets: [Int], ticket: Int, party: Int) {
  require every held in tickets { held >= 0 }
  require holds(tickets, party, ticket)
  claim range_list(0, tickets.size).find_where(each => holds(tickets, each, ticket)) == party

  prove every other in 0..party { not holds(tickets, other, ticket) } by {
    prove tickets[..other + 1].sum() <= tickets[..party].sum()
  }
}

proof fn nothing_is_drawn_from_an_empty_drum(
  weights: [Int],
  numbers: RandomNumbers,
  from: Int,
  to: Int,
) {
  require 0 <= from <= to <= numbers.values.size, tickets_after(weights, numbers, from).sum() == 0
  decreases to
  claim tickets_after(weights, numbers, to) == tickets_after(weights, numbers, from)
  claim numbers_used(weights, numbers, to) == numbers_used(weights, numbers, from)

  if from < to {
    nothing_is_drawn_from_an_empty_drum(weights, numbers, from, to - 1)
  }
}

proof fn each_party_uses_one_number(weights: [Int], numbers: RandomNumbers, count: Int) {
  require 0 <= count <= numbers.values.size, every weight in weights { weight >= 1 }
  decreases count
  claim numbers_used(weights, numbers, count).size
      + tickets_after(weights, numbers, count).count(held => held > 0)
    == weights.size

  if count > 0 { each_party_uses_one_number(weights, numbers, count - 1) }
}
