// Checks that withdrawals don't slow accounts() by much more than the turns that they add. It
// compares two times from the same run, so it doesn't depend on the machine.

import lottery { Entry, Lottery, Places, RandomNumbers, Reserve }
import random
import ./timing { least_of, seconds_per_turn }

const count = 20_000
const withdrawals = 2_000
const most_slowdown = 5.0

// What sets a lottery apart from one with only single entries and open places, whose winners leave.
type Kind = plain | full_reserve | short_reserve | some_pairs | waiting_leave

fn entry_for(kind: Kind, n: Int) -> Entry {
  var entry = Entry { id: "entry-{n}" }
  match kind {
    :full_reserve => if n % 2 == 0 { entry.categories.push("local") }
    :short_reserve => if n % 1000 == 0 { entry.categories.push("local") }
    :some_pairs => if n % 100 < 2 { entry.links.push("entry-{n ^ 1}") }
    :plain | :waiting_leave => {}
  }

  entry
}

fn slowdown_of(kind: Kind) -> F64 {
  var rng = random.new(1)
  entries = List.filled_by(count, n => entry_for(kind, n))
  below = 1_000_000_000_000
  numbers = RandomNumbers { values: List.filled_by(count + 10, _ => rng.below(below)), below }
  var places = Places { total: withdrawals }
  if kind is :full_reserve | :short_reserve {
    places.reserves.push(Reserve { category: "local", places: withdrawals / 2 })
  }

  var drawn = lottery.draw(places, entries, numbers)
  before = least_of(10, () => seconds_per_turn(drawn))
  var leaving = if kind is :waiting_leave {
    drawn.waiting().map(ids => ids[0])
  } else {
    drawn.winners()
  }

  rng.shuffle(edit leaving)
  for id in leaving.first_items(withdrawals) { _ = drawn.withdraw([id]) }
  least_of(10, () => seconds_per_turn(drawn)) / before
}

fn main() -> u8 {
  var code: u8 = 0
  for kind in Kind.all {
    slowdown = slowdown_of(kind)
    Console.print("{kind.name}: each turn took {slowdown.to_fixed(1)} times as long")
    if slowdown > most_slowdown { code = 1 }
  }

  code
}
