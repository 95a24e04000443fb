// The rules that hold for any lottery, after the draw and after each later step.

import json
import lottery { Entry, Lottery, Places, Pool, Record }
import random
import ./model { Model }
import ./scenario { Call, Scenario, make, make_on_paper, scenarios_from }

fn expect_as_on_paper(given: Scenario, drawn: Lottery, paper: Model) {
  expect drawn.winners() == paper.winners() and drawn.waiting() == paper.waiting()

  accounts = drawn.accounts()
  expect accounts.map(account => account.id).sorted() == paper.came_at.keys().sorted()
  for account in accounts {
    id = account.id
    expect drawn.account_of(id) == account and account.entered_at == paper.came_at[id]
    expect account.outcome == paper.outcome(id) and account.turns == paper.turns(id)
    expect account.absences == paper.absences[id]
    expect drawn.ranked()[account.rank - 1].members.map(member => member.id) == account.party
    expect account.party.has(id)

    pick = account.pick
    numbers = drawn.steps()[account.entered_at].late?.numbers else given.numbers
    expect pick.number == numbers.values[pick.number_index]
    expect pick.ticket == pick.number % pick.tickets_left
    expect pick.first_ticket <= pick.ticket < pick.first_ticket + pick.weight
  }
}

test "the results and the accounts are those of a lottery that's held with paper tickets" (
  seed: u32,
) {
  for given in scenarios_from(seed) {
    var drawn = given.draw(), paper = given.draw_on_paper()
    expect_as_on_paper(given, drawn, paper)

    for call in given.calls {
      expect make(call, edit drawn).sorted() == make_on_paper(call, edit paper).sorted()
      expect_as_on_paper(given, drawn, paper)
    }
  }
}

test "just those can come back who could on paper" (seed: u32) {
  for given in scenarios_from(seed) {
    var drawn = given.draw(), paper = given.draw_on_paper()
    for call in given.calls {
      _ = make(call, edit drawn)
      _ = make_on_paper(call, edit paper)
    }

    for id in paper.came_at.keys() {
      var tried = copy drawn
      if paper.can_come_back(id) {
        expect tried.reinstate([id]) succeeds
      } else if paper.outcome(id) is :withdrew(_) {
        expect tried.reinstate([id]) fails :party_has_places(_)
      } else {
        expect tried.reinstate([id]) fails :not_withdrawn(_)
      }
    }
  }
}

// What the organizer has supplied so far. `gone` has those who are withdrawn.
data Supplied { places: Places, entries: List<Entry>, gone: List<Text> = [] }

fn Supplied.note(edit self, call: Call) {
  match call {
    :withdraw(ids) => @gone.extend(ids)
    :add_late_entries(batch) => @entries.extend(batch.entries)
    :change_places(places) => @places = places
    :reinstate(ids) => @gone.retain(id => not ids.has(id))
  }
}

fn waiting_ids(drawn: Lottery) -> List<Text> { drawn.waiting().flat_map(party => party) }

fn expect_no_waste(drawn: Lottery, places: Places) {
  winners = drawn.winners().size
  expect drawn.free_places() == max(places.total - winners, 0)
  expect drawn.places_to_close() == max(winners - places.total, 0)
  expect drawn.waiting().all(party => party.size > drawn.free_places())
}

fn expect_nobody_lost_or_parted(drawn: Lottery, supplied: Supplied) {
  winners = drawn.winners()
  waiting = waiting_ids(drawn)

  // Everyone is in exactly one state.
  expect (winners + waiting + supplied.gone).sorted()
    == supplied.entries.map(entry => entry.id).sorted()

  for entry in supplied.entries {
    for link in entry.links {
      if supplied.gone.has(entry.id) or supplied.gone.has(link) { continue }
      expect winners.has(entry.id) == winners.has(link)
    }
  }

  // A party also holds together when the member who joined it up has left.
  for party in drawn.ranked() {
    ids = party.members.map(member => member.id)
    expect not (ids.any(id => winners.has(id)) and ids.any(id => waiting.has(id)))
  }
}

fn held_in(drawn: Lottery, pool: Pool) -> Int {
  drawn.accounts().count(account => account.outcome == :won(pool))
}

fn expect_no_overbooking(before: Lottery, after: Lottery, places: Places, won: [Text]) {
  expect won.is_empty() or after.winners().size <= places.total
  for reserve in places.reserves {
    pool: Pool = :reserved(reserve.category)
    expect held_in(after, pool) <= max(reserve.places, held_in(before, pool))
  }
}

fn expect_nobody_pushed_out(before: Lottery, after: Lottery, call: Call, won: [Text]) {
  left: List<Text> = if call is :withdraw(ids) { ids } else { [] }
  came: List<Text> = match call {
    :add_late_entries(batch) => batch.entries.map(entry => entry.id)
    :reinstate(ids) => ids
    :withdraw(_) | :change_places(_) => []
  }

  expect after.winners().filter(id => not won.has(id))
    == before.winners().filter(id => not left.has(id))
  expect waiting_ids(after).filter(id => not came.has(id))
    == waiting_ids(before).filter(id => not left.has(id) and not won.has(id))

  earlier = before.accounts()
  for at, now in after.accounts()[..earlier.size] {
    was = earlier[at]
    expect now.id == was.id and now.rank == was.rank
    if left.has(now.id) { continue }
    if was.outcome is :won(_) or call is :add_late_entries(_) { expect now.outcome == was.outcome }
  }
}

test "no place is overbooked or wasted, and nobody is parted, lost or pushed out" (seed: u32) {
  for given in scenarios_from(seed) {
    var drawn = given.draw(), supplied = Supplied { places: given.places, entries: given.entries }
    expect drawn.winners().size <= given.places.total
    expect_no_waste(drawn, supplied.places)
    expect_nobody_lost_or_parted(drawn, supplied)

    for call in given.calls {
      before = copy drawn
      won = make(call, edit drawn)
      supplied.note(call)

      expect_no_overbooking(before, drawn, supplied.places, won)
      expect_no_waste(drawn, supplied.places)
      expect_nobody_lost_or_parted(drawn, supplied)
      expect_nobody_pushed_out(before, drawn, call, won)
    }
  }
}

fn saved_and_loaded(drawn: Lottery) -> Lottery {
  lottery.audit(json.decode_strict<Record>(json.encode(drawn.record())))
}

test "a lottery that's saved and loaded at every step is the same as one that isn't" (seed: u32) {
  for given in scenarios_from(seed) {
    var kept = given.draw(), loaded = saved_and_loaded(kept)
    expect loaded.record() == kept.record() and loaded.accounts() == kept.accounts()

    for call in given.calls {
      expect make(call, edit loaded) == make(call, edit kept)
      loaded = saved_and_loaded(loaded)
      expect loaded.record() == kept.record() and loaded.accounts() == kept.accounts()
    }
  }
}

fn reordered(take given: Scenario, edit rng: random.Rng) -> Scenario {
  rng.shuffle(edit given.entries)
  for edit entry in given.entries {
    entry.links.reverse()
    entry.categories.reverse()
  }

  for edit call in given.calls {
    match edit call {
      :withdraw(ids) | :reinstate(ids) => ids.reverse()
      :add_late_entries(batch) => rng.shuffle(edit batch.entries)
      :change_places(_) => {}
    }
  }

  given
}

test "the order of entries, links, categories, a batch or a call's ids makes no difference" (
  seed: u32,
) {
  var rng = random.new(seed)
  for given in scenarios_from(seed, mixed: 10) {
    shuffled = reordered(given, edit rng)
    var drawn = given.draw(), other = shuffled.draw()
    for at, call in given.calls {
      expect drawn.winners() == other.winners() and drawn.waiting() == other.waiting()
      expect make(call, edit drawn) == make(shuffled.calls[at], edit other)
    }

    // A record has each entry's links and categories as they were given.
    record = drawn.record()
    expect Record { ..other.record(), entries: record.entries } == record
  }
}
