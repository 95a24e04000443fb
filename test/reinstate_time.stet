// Checks that a large lottery takes many reinstatements in good time.

import lottery { Lottery, Places }
import ./numbered { draw_in_id_order, id_of, ids_in, in_parties_of }
import ./timing { run_to_the_audit }

const count = 100_000
const places = 1_000

fn hold() -> Lottery {
  var drawn = draw_in_id_order(Places { total: places }, in_parties_of(1, count))
  for id in ids_in(0, places) {
    _ = drawn.withdraw([id])
    _ = drawn.reinstate([id])
  }

  drawn
}

fn main() -> u8 {
  run = run_to_the_audit(hold)

  // Each gets the place that the next one frees, which leaves the last of them waiting.
  winners = ids_in(0, places - 1) + [id_of(places)]
  is_right = run.drawn.waiting().first() == [id_of(places - 1)]
    and run.accounts.size == count
    and run.accounts.count(account => account.absences.size == 1) == places

  if run.passes("reinstatements", winners, is_right) { 0 } else { 1 }
}
