// What an organizer does when the random numbers run out.

import lottery { DrawError, Entry, Lottery, Places, RandomNumbers, Record }
import ./helpers { account_for, add_in_id_order, draw_in_id_order, singles }
import ./scenario { draws_from }

const a_and_b: List<Entry> = [Entry { id: "a", weight: 49 }, Entry { id: "b", weight: 51 }]

fn below_100(take values: List<Int>) -> RandomNumbers { RandomNumbers { values, below: 100 } }

fn draw_one_of_two(take values: List<Int>) -> Lottery {
  lottery.draw(Places { total: 1 }, a_and_b, below_100(values))
}

test "a draw whose numbers run out is refused, and goes on from them once more are added" {
  expect draw_one_of_two([0, 51]) fails :too_few_numbers

  drawn = draw_one_of_two([0, 51, 7])
  b = account_for(drawn, "b")
  expect drawn.winners() == ["a"]
  expect b.rank == 2 and b.pick.number == 7 and b.pick.ticket == 7
  expect draw_one_of_two([0, 51, 7, 99, 3]).accounts() == drawn.accounts()
}

test "adding a number after each refusal keeps the odds" {
  var wins = Map<Text, Int>()
  for first in 0..100 {
    for second in 0..100 {
      drawn = draw_one_of_two([first, second]) catch :too_few_numbers {
        draw_one_of_two([first, second, 0])
      }

      wins.increment(drawn.winners()[0])
    }
  }

  expect wins["a"] == 4900 and wins["b"] == 5100
}

test "a late batch whose numbers run out is refused, and changes nothing" {
  var drawn = draw_in_id_order(Places { total: 2 }, singles("z"))
  before = drawn.record()
  expect drawn.add_late_entries(a_and_b, below_100([0, 51])) fails :too_few_numbers
  expect drawn.record() == before
  expect drawn.add_late_entries(a_and_b, below_100([0, 51, 7])) == ["a"]
  expect drawn.steps().size == 2 and drawn.account_of("a")?.entered_at == 1
}

// The record of a and b's draw and of y and z's late batch, with these numbers in place of theirs.
fn with_numbers(take at_draw: List<Int>, take late: List<Int>) -> Record {
  var drawn = lottery.draw(Places { total: 1 }, singles("a b"), below_100([0, 0]))
  _ = add_in_id_order(edit drawn, singles("y z"))
  var record = drawn.record()
  record.numbers.values = at_draw
  if edit record.steps[1].late is some(batch) { batch.numbers.values = late }
  record
}

test "an audit refuses a record whose numbers run out, and passes one with spares" {
  expect lottery.audit(with_numbers([0], [0, 0])) fails :draw_refused(:too_few_numbers)
  expect lottery.audit(with_numbers([0, 0], [0])) fails :batch_refused(1, :too_few_numbers)

  loaded = lottery.audit(with_numbers([0, 0, 7], [0, 0, 7]))
  expect loaded.winners() == ["a"] and loaded.waiting() == [["b"], ["y"], ["z"]]
}

// Supplies the numbers one at a time, for as long as the refusal asks for more.
fn follow_the_advice(
  numbers: RandomNumbers,
  attempt: fn(RandomNumbers) -> Lottery fails DrawError,
) -> Lottery {
  for count in 0..numbers.values.size {
    so_far = RandomNumbers { ..numbers, values: numbers.values[..count] }
    return attempt(so_far) catch reason {
      expect reason is :too_few_numbers
      continue
    }
  }

  panic("a scenario has numbers to spare")
}

fn add_to_empty(places: Places, entries: [Entry], numbers: RandomNumbers) -> Lottery {
  var drawn = draw_in_id_order(places, [])
  _ = drawn.add_late_entries(entries, numbers)
  drawn
}

test "whoever follows the refusal gets the lottery that enough numbers would have given" (
  seed: u32,
) {
  for given in draws_from(seed).first_items(5) {
    drawn = follow_the_advice(
      given.numbers,
      numbers => lottery.draw(given.places, given.entries, numbers),
    )
    expect drawn.accounts() == given.draw().accounts()

    late = follow_the_advice(
      given.numbers,
      numbers => add_to_empty(given.places, given.entries, numbers),
    )
    expect late.accounts() == add_to_empty(given.places, given.entries, given.numbers).accounts()
  }
}
