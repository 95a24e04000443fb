// The ways in which the scripts in this folder measure time.

import json
import lottery { Account, Lottery, Record }

const time_limit = 10s

// Other work on the machine can only add time, so this has several tries and returns the least. It
// stops at one that's no more than `enough`.
pub fn least_of<E>(tries: Size, measure: fn() -> F64 fails E, enough: F64 = 0.0) -> F64 fails E {
  var least = F64.infinity()
  for _ in 0..tries {
    least = min(least, measure())
    if least <= enough { break }
  }

  least
}

// How long `accounts()` takes for each turn. A repeated turn counts once for each of its times.
pub fn seconds_per_turn(drawn: Lottery) -> F64 {
  start = Clock.monotonic()
  turns = drawn.accounts().sum(account => account.turns.sum(turn => turn.times()))
  (Clock.monotonic() - start).float_seconds() / F64(turns)
}

// `loaded` is what the audit of the lottery's JSON returned.
pub data Run { drawn: Lottery, accounts: List<Account>, loaded: Lottery, took: Duration }

// Times a lottery from its draw to its accounts and its audit.
pub fn run_to_the_audit<E>(hold: fn() -> Lottery fails E) -> Run {
  start = Clock.monotonic()
  drawn = hold()
  accounts = drawn.accounts()
  loaded = lottery.audit(json.decode_strict<Record>(json.encode(drawn.record())))
  Run { drawn, accounts, loaded, took: Clock.monotonic() - start }
}

// Prints how it went, and returns whether it had these winners, was otherwise right and was in
// time.
pub fn Run.passes(self, name: Str, winners: [Text], is_otherwise_right: Bool) -> Bool {
  is_right = @drawn.winners() == winners and @loaded.winners() == winners and is_otherwise_right
  Console.print("{name}: took {@took.ms()} ms, right: {is_right}")
  is_right and @took < time_limit
}
