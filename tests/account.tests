import lottery { Places, Turn }
import ./helpers { account_for, draw_in_id_order, linked, single, with_local }

test "an account says why a party was passed over, and when it won" {
  entries = [
    single("a"),
    linked("b", ["c"]),
    linked("c", ["b"]),
    single("d", ["local"]),
    single("e"),
  ]
  var drawn = draw_in_id_order(with_local(3, 1), entries)
  expect drawn.account_of("c")?.outcome == :waiting(1)

  _ = drawn.withdraw(["d"])
  _ = drawn.withdraw(["a"])
  account = account_for(drawn, "c")
  expect account.party == ["b", "c"] and account.rank == 2 and account.outcome == :won(:open)
  expect account.turns == [
    Turn { step: 0, pool: :reserved("local"), decision: :ineligible },
    Turn { step: 0, pool: :open, decision: :no_room(needed: 2, room: 1) },
    Turn { step: 1, pool: :open, decision: :no_room(needed: 2, room: 1) },
    Turn { step: 2, pool: :open, decision: :seated },
  ]
}

test "someone who left a party isn't told that they won with it" {
  var drawn = draw_in_id_order(Places { total: 1 }, [linked("a", ["b"]), linked("b", ["a"])])
  _ = drawn.withdraw(["a"])
  expect drawn.account_of("a")?.outcome == :withdrew(1)
  expect drawn.account_of("a")?.turns.size == 1
  expect drawn.account_of("b")?.outcome == :won(:open)
}

test "someone who didn't enter has no account" {
  expect draw_in_id_order(Places { total: 1 }, [single("a")]).account_of("z") is none
}
