// Checks that a large lottery takes many late entries and changes of places in good time.

import json
import lottery { Entry, Places, RandomNumbers, Record }

const count = 100_000
const places = 1_000
const late = 1_000
const time_limit = 10s

fn zeros(size: Size) -> RandomNumbers {
  RandomNumbers { values: List.filled(size, 0), below: 1_000_000 }
}

// The late ids come first in id order, and run backward, so that only their steps can rank them.
fn late_id(n: Int) -> Text { "a{(late - n).zero_pad(4)}" }

fn main() -> u8 {
  start = Clock.monotonic()
  entries = List.filled_by(count, n => Entry { id: "c{n.zero_pad(6)}" })
  var drawn = lottery.draw(Places { total: places }, entries, zeros(count))
  for n in 0..late {
    _ = drawn.add_late_entries([Entry { id: late_id(n) }], zeros(1))
    _ = drawn.change_places(Places { total: places + n + 1 })
  }

  accounts = drawn.accounts()
  loaded = lottery.audit(json.decode_strict<Record>(json.encode(drawn.record())))
  took = Clock.monotonic() - start

  winners = entries[..places + late].map(entry => entry.id)
  is_right = drawn.winners() == winners
    and loaded.winners() == winners
    and accounts.size == count + late
    and accounts[count..].map(account => (account.id, account.rank))
      == List.filled_by(late, n => (late_id(n), count + n + 1))

  Console.print("{accounts.size} accounts and an audit took {took.ms()} ms, right: {is_right}")
  if is_right and took < time_limit { 0 } else { 1 }
}
