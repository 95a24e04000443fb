fn order(weights: [Weight], take values: List<Int>, below: Int) -> List<Int> {
  rank(weights, RandomNumbers { values, below }).map(drawn => Int(drawn.party))
}

test "a draw that was worked by hand" {
  // At first the parties hold tickets 0, 1 to 3, and 4 to 5. With 6 tickets, 96 to 99 are skipped.
  ranking = rank([1, 3, 2], RandomNumbers { values: [96, 14, 71, 99, 5], below: 100 })
  expect ranking.map(drawn => drawn.party) == [1, 2, 0]
  expect ranking.map(drawn => drawn.pick) == [
    Pick { number_index: 1, number: 14, tickets_left: 6, ticket: 2, first_ticket: 1, weight: 3 },
    Pick { number_index: 2, number: 71, tickets_left: 3, ticket: 2, first_ticket: 1, weight: 2 },
    Pick { number_index: 3, number: 99, tickets_left: 1, ticket: 0, first_ticket: 0, weight: 1 },
  ]
}

test "over all numbers, each ranking comes up exactly as often as its weights say" {
  // Every count of tickets that can be left divides 60, so no number is skipped.
  var counts = Map<List<Int>, Int>()
  for first in 0..60 {
    for second in 0..60 { counts.increment(order([1, 2, 3], [first, second, 0], 60)) }
  }

  expect counts[[0, 1, 2]] == 3600 * 1 / 6 * 2 / 5
  expect counts[[0, 2, 1]] == 3600 * 1 / 6 * 3 / 5
  expect counts[[1, 0, 2]] == 3600 * 2 / 6 * 1 / 4
  expect counts[[1, 2, 0]] == 3600 * 2 / 6 * 3 / 4
  expect counts[[2, 0, 1]] == 3600 * 3 / 6 * 1 / 3
  expect counts[[2, 1, 0]] == 3600 * 3 / 6 * 2 / 3
}

test "every ticket is picked by as many numbers as any other" {
  below = each(1..=20)
  for tickets in 1..=below {
    var counts = List.filled(tickets, 0)
    for number in 0..below {
      if ticket_for(number, below, tickets) is some(ticket) { counts[ticket] += 1 }
    }

    expect counts == List.filled(tickets, below / tickets)
  }
}

test "numbers that can't make a fair ranking are refused" {
  expect order([1, 1], [0, 10], 10) fails :number_out_of_range(1)
  expect order([1, 1], [0, 0, -1], 10) fails :number_out_of_range(2)
  expect order([5, 6], [0, 0], 10) fails :more_tickets_than_range
  expect order([1], [], Int.min_value()) fails :more_tickets_than_range
  expect order([1, 1], [0], 10) fails :too_few_numbers
  expect order([1, 2], [9, 0], 10) fails :too_few_numbers
}

test "the largest weights don't overflow" {
  most = Int.max_value()
  expect order([most - 1, 1], [most - 1, 0], most) == [1, 0]
  expect order([most, most], [0, 0], most) fails :more_tickets_than_range
}

expect order([], [], 1) == []
