// The proofs say whether a draw, a withdrawal or a record is refused. These test the reason given.

import lottery { Entry, Record, Reserve }
import random
import ./helpers { audit_altered }
import ./scenario { Scenario, draws_from, make, scenarios_from }

fn crowded(scenarios: [Scenario]) -> List<Scenario> {
  scenarios.filter(given => given.entries.size >= 2)
}

fn draw_altered(take given: Scenario, alter: fn(edit Scenario)) {
  alter(edit given)
  _ = given.draw()
}

test "a refused draw names the one thing that's wrong" (seed: u32) {
  var rng = random.new(seed)
  for given in crowded(draws_from(seed)) {
    at = rng.below(given.entries.size)
    id = given.entries[at].id
    expect draw_altered(given, each => each.entries.push(Entry { id })) fails :duplicate_id(id)
    expect draw_altered(given, each => each.entries[at].links.push("z")) fails :unknown_link(
      id,
      "z",
    )
    expect draw_altered(
      given,
      each => each.entries[at].categories.push("z"),
    ) fails :unknown_category(id, "z")

    unreserved = given.places.total - given.places.reserves.sum(reserve => reserve.places)
    too_many = Reserve { category: "z", places: unreserved + 1 }
    expect draw_altered(
      given,
      each => each.places.reserves.push(too_many),
    ) fails :reserves_exceed_total

    empty = Reserve { category: "z", places: 0 }
    expect draw_altered(
      given,
      each => each.places.reserves.grow_by(2, empty),
    ) fails :duplicate_reserve("z")

    index = rng.below(given.numbers.values.size)
    expect draw_altered(
      given,
      each => each.numbers.values[index] = each.numbers.below,
    ) fails :number_out_of_range(index)
    expect draw_altered(given, each => {
      for edit entry in each.entries { entry.weight = 101 }
    }) fails :more_tickets_than_range
  }
}

test "a draw needs the numbers up to its last pick, and no more" (seed: u32) {
  for given in crowded(draws_from(seed)) {
    ranked = copy given.draw().ranked()
    last = ranked[ranked.size - 1].pick.number_index
    expect draw_altered(given, each => each.numbers.values.truncate(last + 1)) succeeds
    expect draw_altered(given, each => each.numbers.values.truncate(last)) fails :too_few_numbers
  }
}

test "a refused withdrawal names the id that's at fault" (seed: u32) {
  for given in crowded(scenarios_from(seed)) {
    var drawn = given.draw(), gone = List<Text>()
    for call in given.calls {
      if call is :withdraw(ids) {
        expect drawn.withdraw(ids + ["z"]) fails :unknown_entry("z")
        for id in gone {
          expect drawn.withdraw(ids + [id]) fails :already_withdrawn(id)
        }

        gone.extend(ids)
      }

      if call is :reinstate(ids) { gone.retain(id => not ids.has(id)) }
      _ = make(call, edit drawn)
    }
  }
}

test "a failed audit names the rank or the step that was altered" (seed: u32) {
  var rng = random.new(seed)

  // Each kind of step has its own reasons, and these are a withdrawal's.
  for given in crowded(scenarios_from(seed, mixed: 0)) {
    var drawn = given.draw()
    for call in given.calls.first_items(3) { _ = make(call, edit drawn) }
    record = drawn.record()
    expect audit_altered(record, each => rng.shuffle(edit each.entries)) succeeds

    at = rng.below(record.ranking.size)
    expect audit_altered(record, each => each.ranking[at].push("z")) fails :wrong_ranking(at + 1)
    expect audit_altered(record, each => each.winners.push("z")) fails :wrong_winners
    expect audit_altered(record, each => each.waiting.push(["z"])) fails :wrong_waiting

    step = 1 + rng.below(record.steps.size - 1)
    index = rng.below(record.steps[step].rounds.size)
    expect audit_altered(
      record,
      each => each.steps[step].rounds[index].room_left += 1,
    ) fails :wrong_step(step)
    expect audit_altered(
      record,
      each => each.steps[step].withdrawn.push("z"),
    ) fails :withdrawal_refused(step, :unknown_entry("z"))
  }
}
