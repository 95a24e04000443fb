// Checks that, whatever has happened in a large lottery, a withdrawal takes about as long as in a
// new one, and the accounts take time in proportion to what they tell. It compares times from the
// same run, so it doesn't depend on the machine.

import lottery { Entry, Lottery }
import random
import ./numbered { draw_in_id_order, in_parties_of, with_reserves, zeros }
import ./timing { least_of, seconds_per_turn }

const count = 24_000
const places = 120
const withdrawals = 3_000
const lotteries = 40
const most_slowdown = 8.0

// What may happen between the draw and the withdrawals.
type Event =
  | winners_leave_apart
  | many_leave
  | many_come_back
  | all_come_back
  | place_comes_and_goes
  | late_batch

fn random_entries(edit rng: random.Rng, reserves: Size) -> List<Entry> {
  var entries = in_parties_of(Size(1 + rng.below(3)), count)
  for reserve in 0..reserves {
    share = [0.0, 0.001, 0.1, 1.0][rng.below(4)]
    for edit entry in entries {
      if rng.chance(share) { entry.categories.push("r{reserve}") }
    }
  }

  entries
}

fn random_lottery(edit rng: random.Rng) -> Lottery {
  reserves = Size(rng.below(4))
  var drawn = draw_in_id_order(with_reserves(places, reserves), random_entries(edit rng, reserves))
  for event in 0..3 {
    waiting = drawn.waiting()
    many = waiting[..rng.below(waiting.size / 2)].flat_map(party => party)
    match Event.all[rng.below(Event.all.size)] {
      :winners_leave_apart => for id in drawn.winners().first_items(6) { _ = drawn.withdraw([id]) }
      :many_leave => _ = drawn.withdraw(many)
      :many_come_back => leave_and_come_back(edit drawn, many)
      :all_come_back => leave_and_come_back(edit drawn, drawn.winners() + waiting.join([]))
      :place_comes_and_goes => for total in [places + 1, places] {
        _ = drawn.change_places(with_reserves(total, reserves))
      }
      :late_batch => {
        late = List.filled_by(1_000, n => Entry { id: "late-{event}-{n}" })
        _ = drawn.add_late_entries(late, zeros(late.size))
      }
    }
  }

  drawn
}

fn leave_and_come_back(edit drawn: Lottery, ids: [Text]) {
  _ = drawn.withdraw(ids)
  _ = drawn.reinstate(ids)
}

// Winning parties leave whole, one in each call, in the order that they won. Returns those calls.
fn withdraw_winners(edit drawn: Lottery) -> List<List<Text>> {
  var leaving = List<List<Text>>(), step = 0
  winners = Set.of(drawn.winners())
  for party in drawn.ranked() {
    ids = party.members.map(member => member.id).filter(id => winners.has(id))
    if not ids.is_empty() { leaving.push(ids) }
  }

  while step < min(withdrawals, leaving.size) {
    _ = drawn.withdraw(leaving[step])
    for round in drawn.steps()[drawn.steps().size - 1].rounds {
      leaving.append(round.awards.map(award => award.ids))
    }

    step += 1
  }

  leaving.truncate(step)
  leaving
}

fn seconds_per_round(before: Lottery, calls: [List<Text>]) -> F64 {
  var drawn = copy before
  start = Clock.monotonic()
  for ids in calls { _ = drawn.withdraw(ids) }
  (Clock.monotonic() - start).float_seconds() / F64(calls.size * drawn.steps()[0].rounds.size)
}

fn main() -> u8 {
  plain = draw_in_id_order(with_reserves(places, 0), in_parties_of(1, count))
  first_calls: List<List<Text>> = plain.winners().map(id => [id])
  var code: u8 = 0
  for seed in 0..lotteries {
    var rng = random.new(seed), drawn = random_lottery(edit rng)
    before = copy drawn
    calls = withdraw_winners(edit drawn)
    rounds = least_of(
      5,
      () => seconds_per_round(before, calls) / seconds_per_round(plain, first_calls),
      enough: most_slowdown,
    )
    turns =
      least_of(5, () => seconds_per_turn(drawn) / seconds_per_turn(plain), enough: most_slowdown)
    Console.print(
      "lottery {seed}: rounds took {rounds.to_fixed(1)} times as long, and turns {turns.to_fixed(1)}"
    )
    if max(rounds, turns) > most_slowdown { code = 1 }
  }

  code
}
