// A party can be passed over in the same way at every withdrawal, and is told so once.

import lottery { Entry, Places, RandomNumbers, Repeated, Reserve, Turn }
import ./helpers { account_for, draw_in_id_order, linked, single, singles, turns_told, with_local }
import ./scenario { make, scenarios_from }

fn numbered(n: Int) -> Text { "c{n.zero_pad(6)}" }

test "a pair that's passed over 500 times is told so in one line" {
  entries = List.filled_by(2400, n => linked(numbered(n), [numbered(n ^ 1)]))
  numbers = RandomNumbers { values: List.filled(entries.size, 0), below: 1_000_000 }
  var drawn = lottery.draw(Places { total: 1001 }, entries, numbers)
  for pair in 0..500 {
    _ = drawn.withdraw([numbered(2 * pair), numbered(2 * pair + 1)])
  }

  expect turns_told(drawn, "c002399") == """
    At the draw, for open places: needed 2, with only 1 left.
    After withdrawals 1 to 500 (500 times), for open places: needed 2, with only 1 left.
    It's number 200 in the waiting order.
    """
}

test "the times needn't be consecutive, and a win has its own line" {
  entries = "a b c f g h".words().map(id => single(id)) + [linked("d", ["e"]), linked("e", ["d"])]
  var drawn = draw_in_id_order(Places { total: 3 }, entries)
  for id in ["a", "h", "b", "c", "f"] { _ = drawn.withdraw([id]) }

  expect turns_told(drawn, "d") == """
    At the draw, for open places: none were left.
    After withdrawals 1 to 4 (3 times), for open places: needed 2, with only 1 left.
    After withdrawal 5, for open places: won.
    It has an open place.
    """

  turns = account_for(drawn, "d").turns
  repeated = Repeated { last_step: 4, times: 3 }
  expect turns[1] == Turn { step: 1, pool: :open, decision: :no_room(needed: 2, room: 1), repeated }
  expect turns.map(turn => (turn.step, turn.last_step(), turn.times()))
    == [(0, 0, 1), (1, 4, 3), (5, 5, 1)]
}

test "other places, another need or other room get another line, in the order of its first time" {
  party = [
    linked("p", ["q"], ["local"]),
    linked("q", ["p", "r"], ["local"]),
    linked("r", ["q"], ["local"]),
  ]
  entries = "a b c d t u v w x y z".words().map(id => single(id)) + party
  var drawn = draw_in_id_order(with_local(4, 1), entries)
  for ids in ["a", "b c", "d", "r", "t"] { _ = drawn.withdraw(ids.words().map(id => "{id}")) }

  before_r_left = """
    At the draw, for places reserved for local: needed 3, with only 1 left.
    At the draw, for open places: none were left.
    After withdrawals 1 to 3 (3 times), for places reserved for local: needed 3, with only 1 left.
    After withdrawals 1 to 3 (2 times), for open places: needed 3, with only 1 left.
    After withdrawal 2, for open places: needed 3, with only 2 left.
    """

  expect turns_told(drawn, "r") == "{before_r_left}\nIt left in withdrawal 4."
  expect turns_told(drawn, "p") == """
    {before_r_left}
    After withdrawal 5, for places reserved for local: needed 2, with only 1 left.
    After withdrawal 5, for open places: needed 2, with only 1 left.
    It's number 1 in the waiting order.
    """
}

test "a pair that's too large for each freed place is told so for its reserve and the open round" {
  pair = [linked("c", ["d"], ["x"]), linked("d", ["c"], ["x"])]
  entries = singles("e f") + [single("a", ["x"]), single("b", ["x"])] + pair
  places = Places { total: 2, reserves: [Reserve { category: "x", places: 2 }] }
  var drawn = draw_in_id_order(places, entries)
  expect drawn.withdraw(["a"]) == ["e"] and drawn.withdraw(["b"]) == ["f"]
  expect turns_told(drawn, "c") == """
    At the draw, for places reserved for x: none were left.
    At the draw, for open places: none were left.
    After withdrawals 1 to 2 (2 times), for places reserved for x: needed 2, with only 1 left.
    After withdrawals 1 to 2 (2 times), for open places: needed 2, with only 1 left.
    It's number 1 in the waiting order.
    """
}

test "a turn only says withdrawals if all of its times were" {
  entries = singles("a x y z") + [linked("b", ["c"]), linked("c", ["b"])]
  var drawn = draw_in_id_order(with_local(1, 0), entries)
  _ = drawn.withdraw(["x", "y"])
  _ = drawn.withdraw(["a"])
  _ = drawn.withdraw(["z"])
  expect turns_told(drawn, "b").contains("After withdrawals 2 to 3 (2 times), for open places")

  _ = drawn.change_places(with_local(1, 1))
  _ = drawn.change_places(with_local(2, 1))
  expect turns_told(drawn, "b") == """
    At the draw, for places reserved for local: not eligible.
    At the draw, for open places: none were left.
    After steps 2 to 4 (3 times), for open places: needed 2, with only 1 left.
    After step 5 (places changed), for open places: won.
    It has an open place.
    """
}

test "a turn says steps, wherever among its times the places changed" {
  entries = singles("x y") + [linked("b", ["c", "d"]), linked("c", ["b"]), linked("d", ["b"])]
  var drawn = draw_in_id_order(with_local(2, 0), entries + singles("p q r s"))
  var leaving = drawn.winners().reversed()
  changed_at = each(1..=3)
  for step in 1..=3 {
    if step == changed_at {
      _ = drawn.change_places(with_local(3, 0))
    } else {
      _ = drawn.withdraw([leaving.pop() else panic("there were two winners")])
    }
  }

  turns = account_for(drawn, "b").turns
  expect turns.last()?.repeated == Repeated { last_step: 3, times: 3, are_all_withdrawals: false }
  expect turns_told(drawn, "b").contains("After steps 1 to 3 (3 times)")
}

test "after entering, no account says the same thing twice, unless it won again" (seed: u32) {
  for given in scenarios_from(seed) {
    var drawn = given.draw()
    for call in given.calls { _ = make(call, edit drawn) }
    for account in drawn.accounts() {
      var later = account.turns.filter(turn => turn.step > account.entered_at)
      if not account.absences.is_empty() { later.retain(turn => turn.decision is not :seated) }
      expect Set.of(later.map(turn => (turn.pool, turn.decision))).size == later.size
    }
  }
}
