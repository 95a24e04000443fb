import lottery { Lottery }
import random
import ./model { Model }
import ./scenario { Scenario, scenarios_from }

test "the lottery agrees with one that's held with paper tickets" (seed: u32) {
  for Scenario { places, entries, numbers, withdrawals, .. } in scenarios_from(seed) {
    var drawn = lottery.draw(places, entries, numbers), paper = Model(places, entries, numbers)
    expect drawn.winners() == paper.winners() and drawn.waiting() == paper.waiting()

    for ids in withdrawals {
      before = paper.winners()
      paper.withdraw(ids)
      promoted = paper.winners().filter(id => not before.has(id))
      expect drawn.withdraw(ids).sorted() == promoted.sorted()
      expect drawn.winners() == paper.winners() and drawn.waiting() == paper.waiting()
    }
  }
}

fn expect_no_harm(given: Scenario, drawn: Lottery, gone: [Text]) {
  winners = drawn.winners()
  expect winners.size <= given.places.total
  expect winners.size + drawn.free_places() == given.places.total
  expect drawn.waiting().all(party => party.size > drawn.free_places())

  // Everyone is in exactly one state.
  everyone = winners + drawn.waiting().flat_map(party => party) + copy gone
  expect everyone.sorted() == given.entries.map(entry => entry.id).sorted()

  for entry in given.entries {
    for link in entry.links {
      if gone.has(entry.id) or gone.has(link) { continue }
      expect winners.has(entry.id) == winners.has(link)
    }
  }
}

test "no place is overbooked or wasted, and nobody is parted, lost or pushed out" (seed: u32) {
  for given in scenarios_from(seed) {
    var drawn = lottery.draw(given.places, given.entries, given.numbers), gone = List<Text>()
    expect_no_harm(given, drawn, gone)

    for ids in given.withdrawals {
      staying = drawn.winners().filter(id => not ids.has(id))
      line = drawn.waiting().flat_map(party => party)
      promoted = drawn.withdraw(ids)
      gone.extend(ids)

      expect_no_harm(given, drawn, gone)
      expect drawn.winners().filter(id => not promoted.has(id)) == staying
      expect drawn.waiting().flat_map(party => party)
        == line.filter(id => not ids.has(id) and not promoted.has(id))
    }
  }
}

test "the order of entries, links, categories and withdrawn ids makes no difference" (seed: u32) {
  var rng = random.new(seed)
  for given in scenarios_from(seed) {
    var shuffled = copy given.entries
    rng.shuffle(edit shuffled)
    for edit entry in shuffled {
      entry.links.reverse()
      entry.categories.reverse()
    }

    var drawn = lottery.draw(given.places, given.entries, given.numbers)
    var other = lottery.draw(given.places, shuffled, given.numbers)
    for ids in given.withdrawals {
      expect drawn.winners() == other.winners() and drawn.waiting() == other.waiting()
      expect drawn.withdraw(ids) == other.withdraw(ids.reversed())
    }
  }
}
