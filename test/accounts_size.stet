// Checks that the accounts stay short when every withdrawal passes over everyone who is waiting.

import lottery { Places }
import ./numbered { draw_in_id_order, ids_in, in_parties_of }

const count = 40_000
const withdrawals = 2_000

fn main() -> u8 {
  // Everyone is in a pair, so the odd place is never taken.
  var drawn = draw_in_id_order(Places { total: 1001 }, in_parties_of(2, count))
  for pair in ids_in(0, 2 * withdrawals).chunks(2) { _ = drawn.withdraw(pair) }

  start = Clock.monotonic()
  accounts = drawn.accounts()
  took = Clock.monotonic() - start

  // At most there's the draw, the times that the pair was passed over, and a win.
  too_long = accounts.count(account => account.turns.size > 3)
  Console.print("{accounts.size} accounts took {took.ms()} ms, and {too_long} have over 3 turns")
  if accounts.size == count and too_long == 0 { 0 } else { 1 }
}
