// Checks that the accounts of large parties are about as fast when members have left as when none
// has. It compares times from the same run, so it doesn't depend on the machine.

import lottery { Lottery }
import random
import ./numbered { draw_in_id_order, id_of, ids_in, in_parties_of, with_reserves, withdraw_each }
import ./timing { least_of }

const most_slowdown = 2.0

fn seconds_for_accounts(drawn: Lottery) -> F64 {
  start = Clock.monotonic()
  _ = drawn.accounts()
  (Clock.monotonic() - start).float_seconds()
}

fn slowdown_of(drawn: Lottery, whole: Lottery) -> F64 {
  least_of(
    5,
    () => seconds_for_accounts(drawn) / seconds_for_accounts(whole),
    enough: most_slowdown,
  )
}

fn passes_when_each_loses_one() -> Bool {
  var whole = draw_in_id_order(with_reserves(1_001, 0), in_parties_of(200, 20_000))
  var drawn = copy whole
  _ = drawn.withdraw(drawn.waiting().map(party => party[0]))
  withdraw_each(edit drawn, ids_in(0, 1_000))
  withdraw_each(edit whole, ids_in(0, 1_000))

  firsts = List.filled_by(5, party => id_of(1_000 + 200 * party))
  is_right = drawn.winners() == ids_in(1_000, 2_000).filter(id => not firsts.has(id))
    and drawn.waiting().size == 90
    and drawn.accounts().sum(account => account.turns.size) == 3_764_185

  slowdown = slowdown_of(drawn, whole)
  Console.print("each loses one: took {slowdown.to_fixed(1)} times as long, right: {is_right}")
  is_right and slowdown <= most_slowdown
}

// Some who wait leave, at up to 20 different steps, and some of those may come back. The rest of
// the lottery is the same for both.
fn passes_at_random(seed: Int) -> Bool {
  var rng = random.new(seed)
  size = Size(200 + rng.below(300))
  var entries = in_parties_of(size, 5 * size), has_returns = rng.chance(0.5)
  share = [0.0, 0.99, 1.0][rng.below(3)]
  for edit entry in entries {
    if rng.chance(share) { entry.categories.push("r0") }
  }

  var whole = draw_in_id_order(with_reserves(size + 1, 1), entries), drawn = copy whole
  for _ in 0..=rng.below(20) {
    leaving = drawn.waiting().map(party => party[rng.below(party.size)])
    _ = drawn.withdraw(leaving)
    if has_returns { _ = drawn.reinstate(leaving.filter(_ => rng.chance(0.5))) }
  }

  withdraw_each(edit drawn, ids_in(0, size))
  withdraw_each(edit whole, ids_in(0, size))
  slowdown = slowdown_of(drawn, whole)
  Console.print("lottery {seed}: took {slowdown.to_fixed(1)} times as long")
  slowdown <= most_slowdown
}

fn main() -> u8 {
  var code: u8 = if passes_when_each_loses_one() { 0 } else { 1 }
  for seed in 0..12 {
    if not passes_at_random(seed) { code = 1 }
  }

  code
}
