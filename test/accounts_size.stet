// Checks that the accounts stay short when every withdrawal passes over everyone who is waiting.

import lottery { Entry, Places, RandomNumbers }

const count = 40_000
const withdrawals = 2_000

fn numbered(n: Int) -> Text { "c{n.zero_pad(6)}" }

fn main() -> u8 {
  // Everyone is in a pair, so the odd place is never taken.
  entries = List.filled_by(count, n => Entry { id: numbered(n), links: [numbered(n ^ 1)] })
  numbers = RandomNumbers { values: List.filled(count, 0), below: 1_000_000 }
  var drawn = lottery.draw(Places { total: 1001 }, entries, numbers)
  for pair in 0..withdrawals {
    _ = drawn.withdraw([numbered(2 * pair), numbered(2 * pair + 1)])
  }

  start = Clock.monotonic()
  accounts = drawn.accounts()
  took = Clock.monotonic() - start

  // At most there's the draw, the times that the pair was passed over, and a win.
  too_long = accounts.count(account => account.turns.size > 3)
  Console.print("{accounts.size} accounts took {took.ms()} ms, and {too_long} have over 3 turns")
  if accounts.size == count and too_long == 0 { 0 } else { 1 }
}
