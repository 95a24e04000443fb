import lottery { Lottery, Places, Turn }
import ./helpers { account_for, draw_in_id_order, linked, single, with_local }
import ./model { Model }
import ./scenario { Scenario, scenarios_from }

test "an account says why a party was passed over, and when it won" {
  entries = [
    single("a"),
    linked("b", ["c"]),
    linked("c", ["b"]),
    single("d", ["local"]),
    single("e"),
  ]
  var drawn = draw_in_id_order(with_local(3, 1), entries)
  expect drawn.account_of("c")?.outcome == :waiting(1)

  _ = drawn.withdraw(["d"])
  _ = drawn.withdraw(["a"])
  account = account_for(drawn, "c")
  expect account.party == ["b", "c"] and account.rank == 2 and account.outcome == :won(:open)
  expect account.turns == [
    Turn { step: 0, pool: :reserved("local"), decision: :ineligible },
    Turn { step: 0, pool: :open, decision: :no_room(needed: 2, room: 1) },
    Turn { step: 1, pool: :open, decision: :no_room(needed: 2, room: 1) },
    Turn { step: 2, pool: :open, decision: :seated },
  ]
}

test "someone who left a party isn't told that they won with it" {
  var drawn = draw_in_id_order(Places { total: 1 }, [linked("a", ["b"]), linked("b", ["a"])])
  _ = drawn.withdraw(["a"])
  expect drawn.account_of("a")?.outcome == :withdrew(1)
  expect drawn.account_of("a")?.turns.size == 1
  expect drawn.account_of("b")?.outcome == :won(:open)
}

test "someone who didn't enter has no account" {
  expect draw_in_id_order(Places { total: 1 }, [single("a")]).account_of("z") is none
}

fn expect_true_accounts(given: Scenario, drawn: Lottery, paper: Model) {
  accounts = drawn.accounts()
  expect accounts.map(account => account.id).sorted()
    == given.entries.map(entry => entry.id).sorted()

  for account in accounts {
    expect drawn.account_of(account.id) == account
    expect account.outcome == paper.outcome(account.id) and account.turns == paper.turns(account.id)
    expect drawn.ranked()[account.rank - 1].members.map(member => member.id) == account.party
    expect account.party.has(account.id)

    pick = account.pick
    expect pick.number == given.numbers.values[pick.number_index]
    expect pick.ticket == pick.number % pick.tickets_left
    expect pick.first_ticket <= pick.ticket < pick.first_ticket + pick.weight
  }
}

test "every entry's account is what the paper lottery told it" (seed: u32) {
  for given in scenarios_from(seed) {
    var drawn = lottery.draw(given.places, given.entries, given.numbers)
    var paper = Model(given.places, given.entries, given.numbers)
    expect_true_accounts(given, drawn, paper)

    for ids in given.withdrawals {
      _ = drawn.withdraw(ids)
      paper.withdraw(ids)
      expect_true_accounts(given, drawn, paper)
    }
  }
}
