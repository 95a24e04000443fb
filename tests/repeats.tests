// A party can be passed over in the same way at every withdrawal, and is told so once.

import lottery { Entry, Lottery, Places, RandomNumbers }
import ./helpers { linked }
import ./scenario { scenarios_from }

// An account's lines, after its rank and its ticket.
fn turns_told(drawn: Lottery, id: Str) -> Text {
  "{drawn.account_of(id) else panic("the test entered {id}")}".lines()[2..].join("\n")
}

fn numbered(n: Int) -> Text { "c{n.zero_pad(6)}" }

test "a pair that's passed over 500 times is told so in one line" {
  entries = List.filled_by(2400, n => linked(numbered(n), [numbered(n ^ 1)]))
  numbers = RandomNumbers { values: List.filled(entries.size, 0), below: 1_000_000 }
  var drawn = lottery.draw(Places { total: 1001 }, entries, numbers)
  for pair in 0..500 {
    _ = drawn.withdraw([numbered(2 * pair), numbered(2 * pair + 1)])
  }

  expect turns_told(drawn, "c002399") == """
    At the draw, for open places: needed 2, with only 1 left.
    After withdrawals 1 to 500 (500 times), for open places: needed 2, with only 1 left.
    It's number 200 in the waiting order.
    """
}

test "after the draw, no account says the same thing twice" (seed: u32) {
  for given in scenarios_from(seed) {
    var drawn = lottery.draw(given.places, given.entries, given.numbers)
    for ids in given.withdrawals { _ = drawn.withdraw(ids) }
    for account in drawn.accounts() {
      said = account.turns.filter(turn => turn.step > 0).map(turn => (turn.pool, turn.decision))
      expect Set.of(said).size == said.size
    }
  }
}
