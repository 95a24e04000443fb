// Checks that a large lottery takes many reinstatements in good time.

import json
import lottery { Entry, Places, RandomNumbers, Record }

const count = 100_000
const places = 1_000
const time_limit = 10s

fn main() -> u8 {
  start = Clock.monotonic()
  ids = List.filled_by(count, n => "c{n.zero_pad(6)}")
  numbers = RandomNumbers { values: List.filled(count, 0), below: 1_000_000 }
  var drawn = lottery.draw(Places { total: places }, ids.map(id => Entry { id }), numbers)
  for id in ids[..places] {
    _ = drawn.withdraw([id])
    _ = drawn.reinstate([id])
  }

  accounts = drawn.accounts()
  loaded = lottery.audit(json.decode_strict<Record>(json.encode(drawn.record())))
  took = Clock.monotonic() - start

  // Each gets the place that the next one frees, which leaves the last of them waiting.
  winners = ids[..places - 1] + [ids[places]]
  is_right = drawn.winners() == winners
    and loaded.winners() == winners
    and drawn.waiting().first() == [ids[places - 1]]
    and accounts.size == count
    and accounts.count(account => account.absences.size == 1) == places

  Console.print("{accounts.size} accounts and an audit took {took.ms()} ms, right: {is_right}")
  if is_right and took < time_limit { 0 } else { 1 }
}
