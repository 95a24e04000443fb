// Checks that withdrawals don't slow accounts() by much more than the turns that they add. It
// compares two times from the same run, so it doesn't depend on the machine.

import lottery { Entry, Lottery, Places, RandomNumbers }
import random

const count = 20_000
const withdrawals = 2_000
const most_slowdown = 5.0

// The best of three runs, since other work on the machine can only add time.
fn seconds_per_turn(drawn: Lottery) -> F64 {
  var best = F64.infinity()
  for _ in 0..3 {
    start = Clock.monotonic()
    turns = drawn.accounts().sum(account => account.turns.size)
    best = min(best, (Clock.monotonic() - start).float_seconds() / F64(turns))
  }

  best
}

fn main() -> u8 {
  var rng = random.new(1)
  entries = List.filled_by(count, n => Entry { id: "entry-{n}" })
  below = 1_000_000_000_000
  numbers = RandomNumbers { values: List.filled_by(count + 10, _ => rng.below(below)), below }
  var drawn = lottery.draw(Places { total: withdrawals }, entries, numbers)
  before = seconds_per_turn(drawn)
  for id in drawn.winners() { _ = drawn.withdraw([id]) }

  slowdown = seconds_per_turn(drawn) / before
  Console.print("each turn took {slowdown.to_fixed(1)} times as long")
  if slowdown <= most_slowdown { 0 } else { 1 }
}
