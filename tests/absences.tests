// The accounts of entries that withdrew and came back, and of their parties.

import lottery { Absence, Places, Reserve }
import ./helpers { draw_in_id_order, linked, single, singles, turns_told, with_local }

test "an account has a line for each absence that has ended" {
  var drawn = draw_in_id_order(Places { total: 1 }, singles("a b c"))
  for _ in 0..2 {
    _ = drawn.withdraw(["b", "c"])
    _ = drawn.reinstate(["b", "c"])
  }

  _ = drawn.withdraw(["a", "c"])
  both = """
    At the draw, for open places: none were left.
    It left in withdrawal 1, and came back in step 2.
    It left in withdrawal 3, and came back in step 4.
    """

  expect turns_told(drawn, "c") == "{both}\nIt left in withdrawal 5."
  expect turns_told(drawn, "b")
    == "{both}\nAfter withdrawal 5, for open places: won.\nIt has an open place."
  expect drawn.account_of("c")?.absences
    == [Absence { left_at: 1, returned_at: 2 }, Absence { left_at: 3, returned_at: 4 }]
  expect drawn.account_of("a")?.absences == []
}

test "a winner that comes back is told that it waits, until it wins again" {
  var drawn = draw_in_id_order(Places { total: 2 }, singles("a b c d"))
  _ = drawn.withdraw(["a"])
  _ = drawn.reinstate(["a"])
  expect drawn.account_of("a")?.outcome == :waiting(1)

  _ = drawn.withdraw(["b"])
  expect turns_told(drawn, "a") == """
    At the draw, for open places: won.
    It left in withdrawal 1, and came back in step 2.
    After withdrawal 3, for open places: won.
    It has an open place.
    """
}

test "an entry is told nothing of the rounds that it missed" {
  var drawn = draw_in_id_order(Places { total: 1 }, singles("a b c d"))
  _ = drawn.withdraw(["b"])
  _ = drawn.withdraw(["a"])
  _ = drawn.reinstate(["b"])
  _ = drawn.withdraw(["b"])
  expect turns_told(drawn, "b") == """
    At the draw, for open places: none were left.
    It left in withdrawal 1, and came back in step 3.
    It left in withdrawal 4.
    """
}

test "an absence stands before a turn in the step that ended it" {
  entries = singles("a b") + [linked("c", ["d"]), linked("d", ["c"])]
  var drawn = draw_in_id_order(Places { total: 2 }, entries)
  _ = drawn.withdraw(["a"])
  _ = drawn.reinstate(["a"])
  expect turns_told(drawn, "a") == """
    At the draw, for open places: won.
    It left in withdrawal 1, and came back in step 2.
    After step 2 (reinstatement), for open places: won.
    It has an open place.
    """
}

test "a repeated turn counts the times on both sides of an absence, and none within it" {
  entries = singles("a") + [linked("p", ["q"]), linked("q", ["p", "r"]), linked("r", ["q"])]
  var drawn = draw_in_id_order(Places { total: 1 }, entries)
  _ = drawn.withdraw(["a"])
  _ = drawn.withdraw(["r"])
  _ = drawn.reinstate(["r"])
  as_three = """
    At the draw, for open places: none were left.
    After steps 1 to 3 (2 times), for open places: needed 3, with only 1 left.
    """

  expect turns_told(drawn, "r") == """
    {as_three}
    It left in withdrawal 2, and came back in step 3.
    It's number 1 in the waiting order.
    """

  expect turns_told(drawn, "p") == """
    {as_three}
    After withdrawal 2, for open places: needed 2, with only 1 left.
    It's number 1 in the waiting order.
    """
}

test "an entry isn't told that its party won while it was away" {
  entries = singles("c") + [linked("a", ["b"]), linked("b", ["a"])]
  var drawn = draw_in_id_order(Places { total: 1 }, entries)
  expect drawn.withdraw(["b", "c"]) == ["a"]
  _ = drawn.reinstate(["c"])
  expect drawn.withdraw(["a"]) == ["c"]
  _ = drawn.reinstate(["b"])
  expect turns_told(drawn, "b") == """
    At the draw, for open places: needed 2, with only 1 left.
    It left in withdrawal 1, and came back in step 4.
    It's number 1 in the waiting order.
    """
}

test "a reserve no longer reaches a party once an outsider is back in it" {
  entries = [single("a", ["local"]), linked("b", ["c"], ["local"]), linked("c", ["b"])]
  var drawn = draw_in_id_order(with_local(1, 1), entries)
  _ = drawn.withdraw(["c"])
  _ = drawn.reinstate(["c"])
  expect drawn.withdraw(["a"]) == []
  expect turns_told(drawn, "b") == """
    At the draw, for places reserved for local: not eligible.
    At the draw, for open places: none were left.
    After withdrawal 3, for open places: needed 2, with only 1 left.
    It's number 1 in the waiting order.
    """
}

test "a reserve reaches a party again once its outsider has left a second time" {
  entries = singles("b e") + [single("a", ["x"]), linked("c", ["d"], ["x"]), linked("d", ["c"])]
  places = Places { total: 1, reserves: [Reserve { category: "x", places: 1 }] }
  var drawn = draw_in_id_order(places, entries)
  _ = drawn.withdraw(["d"])
  _ = drawn.reinstate(["d"])
  expect drawn.withdraw(["a"]) == ["b"] and drawn.withdraw(["d"]) == []
  expect drawn.withdraw(["b"]) == ["c"]
  expect turns_told(drawn, "c") == """
    At the draw, for places reserved for x: not eligible.
    At the draw, for open places: none were left.
    After withdrawal 5, for places reserved for x: won.
    It has a place that's reserved for x.
    """
}

test "partners who were away at different steps are each told of their own" {
  entries = singles("a") + [linked("p", ["q"]), linked("q", ["p", "r"]), linked("r", ["q"])]
  var drawn = draw_in_id_order(Places { total: 1 }, entries)
  _ = drawn.withdraw(["p", "r"])
  _ = drawn.reinstate(["p", "r"])
  _ = drawn.withdraw(["a"])
  _ = drawn.withdraw(["q"])
  _ = drawn.reinstate(["q"])
  expect drawn.accounts() == ["a", "p", "q", "r"].filter_map(id => drawn.account_of(id))

  expect turns_told(drawn, each("p", "r")) == """
    At the draw, for open places: none were left.
    It left in withdrawal 1, and came back in step 2.
    After steps 3 to 5 (2 times), for open places: needed 3, with only 1 left.
    After withdrawal 4, for open places: needed 2, with only 1 left.
    It's number 1 in the waiting order.
    """

  expect turns_told(drawn, "q") == """
    At the draw, for open places: none were left.
    After steps 3 to 5 (2 times), for open places: needed 3, with only 1 left.
    It left in withdrawal 4, and came back in step 5.
    It's number 1 in the waiting order.
    """
}
