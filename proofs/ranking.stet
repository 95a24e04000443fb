// Why the drum gives the ranking that a plain list of tickets does.

part of ranking

spec fn has_tickets(drum: Drum, tickets: [Int]) -> Bool { is_padded(drum.tickets(), tickets) }

spec fn is_padded(padded: [Int], tickets: [Int]) -> Bool {
  tickets.size <= padded.size
    and every party, held in padded { held == (tickets.get(party) else 0) }
}

proof fn padding_adds_nothing(padded: [Int], tickets: [Int]) {
  require is_padded(padded, tickets)
  claim padded[..tickets.size] == tickets and padded.sum() == tickets.sum()
  claim every end in 0..=tickets.size { padded[..end] == tickets[..end] }
}

proof fn has_one_holder(tickets: [Int], ticket: Int, party: Int) {
  require every held in tickets { held >= 0 }
  require holds(tickets, party, ticket)
  claim range_list(0, tickets.size).find_where(each => holds(tickets, each, ticket)) == party

  prove every other in 0..party { not holds(tickets, other, ticket) } by {
    prove tickets[..other + 1].sum() <= tickets[..party].sum()
  }
}

proof fn nothing_is_drawn_from_an_empty_drum(
  weights: [Int],
  numbers: RandomNumbers,
  from: Int,
  to: Int,
) {
  require 0 <= from <= to <= numbers.values.size, tickets_after(weights, numbers, from).sum() == 0
  decreases to
  claim tickets_after(weights, numbers, to) == tickets_after(weights, numbers, from)
  claim numbers_used(weights, numbers, to) == numbers_used(weights, numbers, from)

  if from < to {
    nothing_is_drawn_from_an_empty_drum(weights, numbers, from, to - 1)
  }
}

proof fn each_party_uses_one_number(weights: [Int], numbers: RandomNumbers, count: Int) {
  require 0 <= count <= numbers.values.size, every weight in weights { weight >= 1 }
  decreases count
  claim numbers_used(weights, numbers, count).size
      + tickets_after(weights, numbers, count).count(held => held > 0)
    == weights.size

  if count > 0 { each_party_uses_one_number(weights, numbers, count - 1) }
}

// Each lap of `left` numbers has each remainder once.
proof fn counts_whole_laps(left: Int, first: Int, held: Int, laps: Int, below: Int) {
  require left > 0, 0 <= first, 0 <= held, first + held <= left, 0 <= laps, laps * left <= below
  claim range_list(0, below)
      .count(number => number < laps * left and first <= number % left < first + held)
    == held * laps

  counts_remainders(left, first, held, laps, 0)
  prove every end in laps * left..=below {
    range_list(0, end)
        .count(number => number < laps * left and first <= number % left < first + held)
      == range_list(0, laps * left).count(number => first <= number % left < first + held)
  }
}

proof fn counts_remainders(left: Int, first: Int, held: Int, laps: Int, rest: Int) {
  require left > 0, 0 <= first, 0 <= held, first + held <= left, 0 <= laps, 0 <= rest <= left
  decreases (laps, rest)
  claim range_list(0, laps * left + rest).count(number => first <= number % left < first + held)
    == held * laps + min(max(rest - first, 0), held)

  if rest > 0 {
    counts_remainders(left, first, held, laps, rest - 1)
  } else {
    if laps > 0 { counts_remainders(left, first, held, laps - 1, left) }
  }
}

proof fn every_ticket_is_held(tickets: [Int], ticket: Int) {
  require 0 <= ticket < tickets.sum()
  claim any party in 0..tickets.size { holds(tickets, party, ticket) }

  last = tickets.size - 1
  if ticket < tickets[..last].sum() { every_ticket_is_held(tickets[..last], ticket) }
}

proof fn low_numbers_are_used(weights: [Int], numbers: RandomNumbers, count: Int) {
  require 0 <= count <= numbers.values.size, every weight in weights { weight >= 1 }
  require every number in numbers.values { 0 <= number }
  decreases count
  claim numbers_used(weights, numbers, count).size >= min(
    weights.size,
    numbers.values[..count].count(number => number <= numbers.below - weights.sum()),
  )

  if count > 0 {
    low_numbers_are_used(weights, numbers, count - 1)
    each_party_uses_one_number(weights, numbers, count - 1)
    tickets = tickets_after(weights, numbers, count - 1)
    prove tickets.sum() <= weights.sum()
    if tickets.count(held => held > 0) > 0 {
      every_ticket_is_held(tickets, numbers.values[count - 1] % tickets.sum())
    }
  }
}

pub proof fn draws_every_party(ranking: [Drawn], weights: [Int], numbers: RandomNumbers) {
  require every weight in weights { weight >= 1 }
  require can_rank(weights, numbers), is_the_ranking(ranking, weights, numbers)
  claim ranking.size == weights.size
  claim every party in 0..weights.size {
    any drawn in ranking { drawn.party == party }
  }

  count = numbers.values.size
  each_party_uses_one_number(weights, numbers, count)
  prove every party in 0..weights.size {
    any drawn in ranking { drawn.party == party }
  } by {
    was_picked(weights, numbers, count, party)
  }
}

proof fn was_picked(weights: [Int], numbers: RandomNumbers, count: Int, party: Int) {
  require 0 <= count <= numbers.values.size, 0 <= party < weights.size
  require tickets_after(weights, numbers, count)[party] != weights[party]
  decreases count
  claim any index in numbers_used(weights, numbers, count) {
    numbers.values.get(index) is some(number)
      and party_picked(tickets_after(weights, numbers, index), number, numbers.below) == party
  }

  if count > 0 and tickets_after(weights, numbers, count - 1)[party] != weights[party] {
    was_picked(weights, numbers, count - 1, party)
  }
}

pub proof fn keeps_its_picks(
  weights: [Int],
  kept: RandomNumbers,
  numbers: RandomNumbers,
  ranking: [Drawn],
  other_numbers: RandomNumbers,
  other: [Drawn],
) {
  require goes_on_from(numbers, kept), is_the_ranking(ranking, weights, numbers)
  require goes_on_from(other_numbers, kept), is_the_ranking(other, weights, other_numbers)
  claim every at, drawn in ranking {
    if drawn.pick.number_index < kept.values.size { other.get(at) == drawn }
  }

  prove every count in 0..=kept.values.size {
    tickets_after(weights, numbers, count) == tickets_after(weights, other_numbers, count)
      and numbers_used(weights, numbers, count) == numbers_used(weights, other_numbers, count)
  }

  are_used_in_order(weights, numbers, kept.values.size, numbers.values.size)
  are_used_in_order(weights, other_numbers, kept.values.size, other_numbers.values.size)
}

proof fn are_used_in_order(weights: [Int], numbers: RandomNumbers, from: Int, to: Int) {
  require 0 <= from <= to <= numbers.values.size
  decreases to

  spec first = numbers_used(weights, numbers, from)
  spec all = numbers_used(weights, numbers, to)

  claim first.is_prefix_of(all) and every at in first.size..all.size { all[at] >= from }

  if from < to { are_used_in_order(weights, numbers, from, to - 1) }
}
