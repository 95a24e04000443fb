// Checks that large lotteries with many steps each end in good time, with their accounts and an
// audit.

import lottery { Lottery }
import ./numbered { draw_in_id_order, ids_in, in_parties_of, with_reserves, withdraw_each }
import ./timing { run_to_the_audit }

const places = 1_000

table Case             | first_winner: Size | waiting: Size | last_turns: Size {
  partners_leave_apart | 40_000             | 79_500        | 12
  waiting_come_back    | 10_000             | 89_000        | 11
  all_come_back        | 10_000             | 89_000        | 1
  nearly_all_leave     | 299_000            | 0             | 2
  most_leave_at_once   | 299_000            | 0             | 2
}

fn hold(case: Case) -> Lottery {
  match case {
    :partners_leave_apart => {
      var drawn = draw_in_id_order(with_reserves(places, 10), in_parties_of(2, 200_000))
      withdraw_each(edit drawn, ids_in(0, 2))
      for pair in ids_in(2, 40_000).chunks(2) { _ = drawn.withdraw(pair) }
      drawn
    }
    :waiting_come_back => undo_a_mistake(10, ids_in(places, 100_000))
    :all_come_back => undo_a_mistake(0, ids_in(0, 100_000))
    :nearly_all_leave => leave_until_none_wait([], ids_in(0, 299_000))
    :most_leave_at_once =>
      leave_until_none_wait(ids_in(places, 281_000), ids_in(0, places) + ids_in(281_000, 299_000))
  }
}

fn undo_a_mistake(reserves: Size, ids: [Text]) -> Lottery {
  var drawn = draw_in_id_order(with_reserves(places, reserves), in_parties_of(1, 100_000))
  _ = drawn.withdraw(ids)
  _ = drawn.reinstate(ids)
  withdraw_each(edit drawn, ids_in(0, 10_000))
  drawn
}

fn leave_until_none_wait(at_once: [Text], one_by_one: [Text]) -> Lottery {
  var drawn = draw_in_id_order(with_reserves(places, 0), in_parties_of(1, 300_000))
  _ = drawn.withdraw(at_once)
  withdraw_each(edit drawn, one_by_one)
  drawn
}

// How the last entry's account ends.
fn ending_of(case: Case) -> Text {
  match case {
    :partners_leave_apart => """
      At the draw, for open places: none were left.
      After withdrawal 1, for open places: needed 2, with only 1 left.
      It's number 79500 in the waiting order.
      """
    :waiting_come_back | :all_come_back => """
      At the draw, for open places: none were left.
      It left in withdrawal 1, and came back in step 2.
      It's number 89000 in the waiting order.
      """
    :nearly_all_leave => "After withdrawal 299000, for open places: won.\nIt has an open place."
    :most_leave_at_once => "After withdrawal 19001, for open places: won.\nIt has an open place."
  }
}

fn passes(case: Case) -> Bool {
  run = run_to_the_audit(() => hold(case))
  last = run.accounts[run.accounts.size - 1]
  is_right = run.drawn.waiting().size == case.waiting
    and last.turns.size == case.last_turns
    and "{last}".ends_with(ending_of(case))

  run.passes(case.name, ids_in(case.first_winner, case.first_winner + places), is_right)
}

fn main() -> u8 {
  if Case.all.count(case => not passes(case)) == 0 { 0 } else { 1 }
}
