// Small random lotteries, crowded enough that links, reserves and withdrawals often meet.

import lottery { Batch, Entry, Lottery, Places, RandomNumbers, Reserve, Weight }
import random
import ./model { Model }

pub data Scenario {
  places: Places,
  // The same entries twice, with their links as they were first made, and with each one returned.
  one_sided: List<Entry>,
  entries: List<Entry>,
  numbers: RandomNumbers,
  // What follows the draw. None of these should be refused.
  calls: List<Call> = [],
}

pub type Call =
  | withdraw(List<Text>)
  | add_late_entries(Batch)
  | change_places(Places)
  | reinstate(List<Text>)

// Ten draws with no calls. Each generated seed is stretched into many, since one is cheap.
pub fn draws_from(seed: u32) -> List<Scenario> {
  List.filled_by(10, n => random_draw(Int(seed) * 10 + n))
}

// Each of those draws, followed by withdrawals until everyone has left. Then the first `mixed` of
// them again, followed by steps of every kind in any order, which take longer to check.
pub fn scenarios_from(seed: u32, mixed: Size = 5) -> List<Scenario> {
  var rng = random.new(seed)
  draws = draws_from(seed)
  draws.map(given => Scenario { ..given, calls: given.withdrawals(edit rng) })
    + draws.first_items(mixed)
      .map(given => Scenario { ..given, calls: given.mixed_calls(edit rng) })
}

pub fn Scenario.draw(self) -> Lottery { lottery.draw(@places, @entries, @numbers) }

pub fn Scenario.draw_on_paper(self) -> Model { Model(@places, @entries, @numbers) }

// Returns the ids that won places.
pub fn make(call: Call, edit drawn: Lottery) -> List<Text> {
  match call {
    :withdraw(ids) => drawn.withdraw(ids)
    :add_late_entries(batch) => drawn.add_late_entries(batch.entries, batch.numbers)
    :change_places(places) => drawn.change_places(places)
    :reinstate(ids) => drawn.reinstate(ids)
  }
}

// Returns the ids that won places.
pub fn make_on_paper(call: Call, edit paper: Model) -> List<Text> {
  before = paper.winners()
  match call {
    :withdraw(ids) => paper.withdraw(ids)
    :add_late_entries(batch) => paper.add_late_entries(batch.entries, batch.numbers)
    :change_places(places) => paper.change_places(places)
    :reinstate(ids) => paper.reinstate(ids)
  }

  paper.winners().filter(id => not before.has(id))
}

fn random_draw(seed: Int) -> Scenario {
  var rng = random.new(seed)
  var categories: List<Text> = ["local", "youth", "staff"]
  rng.shuffle(edit categories)
  categories.truncate(rng.below(4))
  reserves = categories.map(category => Reserve { category, places: rng.below(4) })
  total = reserves.sum(reserve => reserve.places) + rng.below(5)

  var ids = List.filled_by(rng.below(20), n => "e{n}")
  rng.shuffle(edit ids)
  one_sided = ids.map(id => Entry {
    id,
    weight: Weight(1 + rng.below(4)),
    categories: categories.filter(_ => rng.chance(0.5)),
    links: rng.sample(ids, if rng.chance(0.3) { min(1 + rng.below(2), ids.size) } else { 0 }),
  })

  var entries = copy one_sided
  for edit entry in entries {
    for other in one_sided {
      if other.links.has(entry.id) { entry.links.push_unique(other.id) }
    }
  }

  // The range is small, so that numbers are often skipped.
  numbers = RandomNumbers { values: List.filled_by(100, _ => rng.below(100)), below: 100 }

  Scenario { places: Places { total, reserves }, one_sided, entries, numbers }
}

fn Scenario.withdrawals(self, edit rng: random.Rng) -> List<Call> {
  var ids = @entries.map(entry => entry.id), groups = List<List<Text>>()
  rng.shuffle(edit ids)
  for id in ids {
    if groups.is_empty() or rng.chance(0.7) { groups.push([]) }
    groups[groups.size - 1].push(id)
  }

  groups.map(leaving => Call.withdraw(leaving))
}

fn Scenario.mixed_calls(self, edit rng: random.Rng) -> List<Call> {
  categories = @places.reserves.map(reserve => reserve.category)
  var present = @entries.map(entry => entry.id), calls = List<Call>()
  var paper = @draw_on_paper()
  for call in 0..22 {
    away = paper.came_at.keys().filter(id => paper.can_come_back(id))
    if not away.is_empty() and rng.chance(0.35) {
      returning = rng.sample(away, min(1 + rng.below(3), away.size))
      present.extend(returning)
      calls.push(:reinstate(returning))
    } else if rng.chance(0.25) {
      batch =
        random_batch(if rng.chance(0.5) { "a{call}" } else { "z{call}" }, categories, edit rng)
      present.append(batch.entries.map(entry => entry.id))
      calls.push(:add_late_entries(batch))
    } else if present.is_empty() or rng.chance(0.35) {
      reserves = categories.map(category => Reserve { category, places: rng.below(4) })
      total = reserves.sum(reserve => reserve.places) + rng.below(5)
      calls.push(:change_places(Places { total, reserves }))
    } else {
      leaving = rng.sample(present, min(1 + rng.below(3), present.size))
      present.retain(id => not leaving.has(id))
      calls.push(:withdraw(leaving))
    }

    _ = make_on_paper(calls[call], edit paper)
  }

  calls
}

fn random_batch(prefix: Str, categories: [Text], edit rng: random.Rng) -> Batch {
  var entries = List.filled_by(rng.below(6), n => Entry {
    id: "{prefix}-{n}",
    weight: Weight(1 + rng.below(4)),
    categories: categories.filter(_ => rng.chance(0.6)),
  })

  rng.shuffle(edit entries)
  for at in 1..entries.size {
    if rng.chance(0.4) {
      entries[at].links.push(entries[at - 1].id)
      entries[at - 1].links.push(entries[at].id)
    }
  }

  numbers = RandomNumbers { values: List.filled_by(50, _ => rng.below(100)), below: 100 }
  Batch { entries, numbers }
}
