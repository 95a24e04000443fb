// The accounts of entries that withdrew and came back, and of their parties.

import lottery { Absence, Places }
import ./helpers { draw_in_id_order, singles, turns_told }

test "an account has a line for each absence that has ended" {
  var drawn = draw_in_id_order(Places { total: 1 }, singles("a b c"))
  for _ in 0..2 {
    _ = drawn.withdraw(["b", "c"])
    _ = drawn.reinstate(["b", "c"])
  }

  _ = drawn.withdraw(["a", "c"])
  both = """
    At the draw, for open places: none were left.
    It left in withdrawal 1, and came back in step 2.
    It left in withdrawal 3, and came back in step 4.
    """

  expect turns_told(drawn, "c") == "{both}\nIt left in withdrawal 5."
  expect turns_told(drawn, "b")
    == "{both}\nAfter withdrawal 5, for open places: won.\nIt has an open place."
  expect drawn.account_of("c")?.absences
    == [Absence { left_at: 1, returned_at: 2 }, Absence { left_at: 3, returned_at: 4 }]
  expect drawn.account_of("a")?.absences == []
}
