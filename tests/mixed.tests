// Random lotteries in which steps of every kind come in any order.

import json
import lottery { Lottery, Places, Pool, Record }
import random
import ./model { Model }
import ./scenario { Call, make_on_paper, scenarios_from }

fn make(call: Call, edit drawn: Lottery) -> List<Text> {
  match call {
    :withdraw(ids) => drawn.withdraw(ids)
    :add_late_entries(batch) => drawn.add_late_entries(batch.entries, batch.numbers)
    :change_places(places) => drawn.change_places(places)
    :reinstate(ids) => drawn.reinstate(ids)
  }
}

test "after any steps, the results and the accounts are the paper lottery's" (seed: u32) {
  var rng = random.new(seed)
  for given in scenarios_from(seed).first_items(5) {
    var drawn = lottery.draw(given.places, given.entries, given.numbers)
    var paper = Model(given.places, given.entries, given.numbers)
    for call in given.mixed_calls(edit rng) {
      expect make(call, edit drawn).sorted() == make_on_paper(call, edit paper).sorted()
      expect drawn.winners() == paper.winners() and drawn.waiting() == paper.waiting()

      accounts = drawn.accounts()
      expect accounts.map(account => account.id).sorted() == paper.came_at.keys().sorted()
      for account in accounts {
        id = account.id
        expect drawn.account_of(id) == account and account.entered_at == paper.came_at[id]
        expect account.outcome == paper.outcome(id) and account.turns == paper.turns(id)
        expect account.absences == paper.absences[id]
      }
    }
  }
}

test "after any steps, just those can come back who could on paper" (seed: u32) {
  var rng = random.new(seed)
  for given in scenarios_from(seed).first_items(5) {
    var drawn = lottery.draw(given.places, given.entries, given.numbers)
    var paper = Model(given.places, given.entries, given.numbers)
    for call in given.mixed_calls(edit rng) {
      _ = make(call, edit drawn)
      _ = make_on_paper(call, edit paper)
    }

    for id in paper.came_at.keys() {
      var tried = copy drawn
      if paper.can_come_back(id) {
        expect tried.reinstate([id]) succeeds
      } else if paper.outcome(id) is :withdrew(_) {
        expect tried.reinstate([id]) fails :party_has_places(_)
      } else {
        expect tried.reinstate([id]) fails :not_withdrawn(_)
      }
    }
  }
}

fn held_in(drawn: Lottery, pool: Pool) -> Int {
  drawn.accounts().count(account => account.outcome == :won(pool))
}

fn expect_no_overbooking(before: Lottery, after: Lottery, places: Places, won: [Text]) {
  winners = after.winners().size
  expect won.is_empty() or winners <= places.total
  expect after.free_places() == max(places.total - winners, 0)
  expect after.places_to_close() == max(winners - places.total, 0)
  for reserve in places.reserves {
    pool: Pool = :reserved(reserve.category)
    expect held_in(after, pool) <= max(reserve.places, held_in(before, pool))
  }
}

fn expect_no_split(drawn: Lottery) {
  winners = drawn.winners()
  waiting = drawn.waiting().flat_map(party => party)
  for party in drawn.ranked() {
    ids = party.members.map(member => member.id)
    expect not (ids.any(id => winners.has(id)) and ids.any(id => waiting.has(id)))
  }
}

test "no step overbooks or wastes a place, or costs anyone else theirs" (seed: u32) {
  var rng = random.new(seed)
  for given in scenarios_from(seed).first_items(5) {
    var drawn = lottery.draw(given.places, given.entries, given.numbers), places = given.places
    for call in given.mixed_calls(edit rng) {
      before = copy drawn
      won = make(call, edit drawn)
      if call is :change_places(changed) { places = changed }
      expect_no_overbooking(before, drawn, places, won)
      expect drawn.waiting().all(party => party.size > drawn.free_places())
      expect_no_split(drawn)

      earlier = before.accounts()
      for at, now in drawn.accounts()[..earlier.size] {
        was = earlier[at]
        expect now.id == was.id and now.rank == was.rank
        if call is :withdraw(ids) and ids.has(now.id) { continue }
        if was.outcome is :won(_) or call is :add_late_entries(_) {
          expect now.outcome == was.outcome
        }
      }
    }
  }
}

test "after any steps, a lottery that's saved and loaded is the same as one that isn't" (
  seed: u32,
) {
  var rng = random.new(seed)
  for given in scenarios_from(seed).first_items(5) {
    var kept = lottery.draw(given.places, given.entries, given.numbers)
    var loaded = lottery.audit(kept.record())
    for call in given.mixed_calls(edit rng) {
      expect make(call, edit loaded) == make(call, edit kept)
      loaded = lottery.audit(json.decode_strict<Record>(json.encode(loaded.record())))
      expect loaded.record() == kept.record() and loaded.accounts() == kept.accounts()
    }
  }
}

test "the order of a batch makes no difference" (seed: u32) {
  var rng = random.new(seed)
  for given in scenarios_from(seed) {
    var drawn = lottery.draw(given.places, given.entries, given.numbers), other = copy drawn
    for call in given.mixed_calls(edit rng) {
      var shuffled = copy call
      if edit shuffled is :add_late_entries(batch) { rng.shuffle(edit batch.entries) }
      expect make(call, edit drawn) == make(shuffled, edit other)
    }

    expect drawn.record() == other.record()
  }
}
