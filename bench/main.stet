// Times a large lottery, and checks its result. The arguments are how many entries and withdrawals
// there are.

import json
import lottery { Entry, Places, RandomNumbers, Record, Reserve, Weight }
import random

// Two entries in ten are a pair. Few are staff, so that reserve stays short, which
// is the slowest case for a withdrawal.
fn make_entries(count: Size, edit rng: random.Rng) -> List<Entry> {
  List.filled_by(count, n => {
    var entry = Entry { id: "entry-{n}", weight: Weight(1 + rng.below(8)) }
    if rng.chance(0.3) { entry.categories.push("local") }
    if rng.chance(0.001) { entry.categories.push("staff") }
    if n % 10 == 0 and n + 1 < count { entry.links.push("entry-{n + 1}") }
    if n % 10 == 1 { entry.links.push("entry-{n - 1}") }
    entry
  })
}

fn timed<T, E>(name: Str, work: fn() -> T fails E) -> T fails E {
  start = Clock.monotonic()
  done = work()
  Console.print("{name}: {(Clock.monotonic() - start).ms()} ms")
  done
}

fn main() -> u8 {
  [count, withdrawals] = Env.args().filter_map(arg => Size.of(try arg.to_int())) else {
    Log.line("usage: bench ENTRIES WITHDRAWALS")
    return 2
  }

  var rng = random.new(1)
  entries = make_entries(count, edit rng)
  below = 1_000_000_000_000_000
  numbers = RandomNumbers { values: List.filled_by(count + 10, _ => rng.below(below)), below }
  reserves = [
    Reserve { category: "local", places: count / 50 },
    Reserve { category: "staff", places: count / 100 },
  ]

  places = Places { total: count / 10, reserves }
  var drawn = timed("draw", () => lottery.draw(places, entries, numbers))

  var leaving = drawn.winners()
  rng.shuffle(edit leaving)
  timed("withdrawals", () => {
    for id in leaving.first_items(withdrawals) { _ = drawn.withdraw([id]) }
  })

  accounts = timed("accounts", () => drawn.accounts())
  saved = timed("save", () => json.encode(drawn.record()))
  loaded = timed("audit", () => lottery.audit(json.decode_strict<Record>(saved)))

  won = accounts.count(account => account.outcome is :won(_))
  Console.print("{accounts.size} accounts, {won} won, {loaded.winners().size} winners after audit")
  0
}
