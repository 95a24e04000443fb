// Checks that a large lottery takes many late entries and changes of places in good time.

import lottery { Entry, Lottery, Places }
import ./numbered { draw_in_id_order, ids_in, in_parties_of, zeros }
import ./timing { run_to_the_audit }

const count = 100_000
const places = 1_000
const late = 1_000

// The late ids come first in id order, and run backward, so that only their steps can rank them.
fn late_id(n: Int) -> Text { "a{(late - n).zero_pad(4)}" }

fn hold() -> Lottery {
  var drawn = draw_in_id_order(Places { total: places }, in_parties_of(1, count))
  for n in 0..late {
    _ = drawn.add_late_entries([Entry { id: late_id(n) }], zeros(1))
    _ = drawn.change_places(Places { total: places + n + 1 })
  }

  drawn
}

fn main() -> u8 {
  run = run_to_the_audit(hold)
  is_right = run.accounts.size == count + late
    and run.accounts[count..].map(account => (account.id, account.rank))
      == List.filled_by(late, n => (late_id(n), count + n + 1))

  if run.passes("late entries", ids_in(0, places + late), is_right) { 0 } else { 1 }
}
