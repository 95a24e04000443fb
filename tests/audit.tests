import json
import lottery { Batch, Entry, Link, Lottery, RandomNumbers, Record, Step }
import ./helpers { add_in_id_order, audit_altered, linked, single, singles, with_local, zeros }
import ./model { Model }
import ./scenario { make, make_on_paper, scenarios_from }

fn sample() -> Record {
  entries = [
    single("d"),
    linked("c", ["b"]),
    linked("b", ["c"]),
    Entry { id: "a", weight: 3, categories: ["local"] },
  ]
  numbers = RandomNumbers { values: [12, 33, 8], below: 100 }
  var drawn = lottery.draw(with_local(2, 1), entries, numbers)
  _ = drawn.withdraw(["a"])
  drawn.record()
}

// Records like this one have been saved and published, so they have to go on passing.
const published: Str = embed "published.json"

test "a published record passes, and its lottery carries on" {
  // It's the sample, except that b doesn't return c's link.
  record = json.decode_strict<Record>(published)
  var expected = sample()
  expected.entries[1].links.clear()
  expect record == expected

  var drawn = lottery.audit(record)
  expect drawn.withdraw(["d"]) == ["b", "c"]
  expect lottery.audit(drawn.record()).winners() == ["b", "c"]
}

test "a published record's one-sided link is refused in a new draw" {
  Record { places, entries, numbers, .. } = json.decode_strict<Record>(published)
  expect lottery.draw(places, entries, numbers) fails :unreturned_links([
    Link { from: "c", to: "b" },
  ])
}

test "an auditor finds a record's one-sided links by a draw with no numbers" {
  record = json.decode_strict<Record>(published)
  no_numbers = RandomNumbers { ..record.numbers, values: [] }
  expect lottery.draw(record.places, record.entries, no_numbers) fails :unreturned_links([
    Link { from: "c", to: "b" },
  ])
  expect lottery.draw(record.places, sample().entries, no_numbers) fails :too_few_numbers
}

test "a record with one-sided links passes, and carries on as the paper lottery does" (seed: u32) {
  for given in scenarios_from(seed) {
    var record = given.draw().record()
    record.entries = given.one_sided.sorted_by(entry => entry.id[..])
    var paper = Model(given.places, given.one_sided, given.numbers)
    for call in given.calls {
      var loaded = lottery.audit(record)
      expect loaded.record() == record
      expect loaded.winners() == paper.winners() and loaded.waiting() == paper.waiting()

      _ = make(call, edit loaded)
      _ = make_on_paper(call, edit paper)
      record = loaded.record()
    }

    expect lottery.audit(record) succeeds
  }
}

test "an altered result is found" {
  expect audit_altered(sample(), each => each.ranking.swap(1, 2)) fails :wrong_ranking(2)
  expect audit_altered(sample(), each => each.ranking.truncate(2)) fails :wrong_ranking(3)
  expect audit_altered(sample(), each => each.ranking.push(["z"])) fails :wrong_ranking(4)
  expect audit_altered(sample(), each => each.steps[0].rounds[1].awards[0].ids = [
    "b",
  ]) fails :wrong_step(0)
  expect audit_altered(sample(), each => each.steps[1].rounds[1].room_left = 0) fails :wrong_step(1)
  expect audit_altered(sample(), each => each.winners.push("b")) fails :wrong_winners
  expect audit_altered(sample(), each => each.waiting[0].truncate(1)) fails :wrong_waiting
}

test "altered inputs that would give another result are found" {
  expect audit_altered(sample(), each => each.numbers.values[1] = 32) fails :wrong_ranking(2)
  expect audit_altered(sample(), each => each.entries[0].weight = 5) fails :wrong_ranking(1)
  expect audit_altered(sample(), each => each.places.total = 3) fails :wrong_step(0)
  expect audit_altered(sample(), each => each.entries[3].id = "a") fails :draw_refused(
    :duplicate_id("a")
  )
}

test "missing and invented steps are found" {
  expect audit_altered(sample(), each => each.steps.clear()) fails :wrong_step(0)
  expect audit_altered(sample(), each => each.steps.truncate(1)) fails :wrong_winners
  expect audit_altered(sample(), each => each.steps[0].withdrawn = ["b"]) fails :wrong_step(0)
  expect audit_altered(sample(), each => each.steps.push(Step {
    withdrawn: [],
    rounds: [],
  })) fails :wrong_step(2)

  expect audit_altered(sample(), each => each.steps.push(each.steps[1])) fails :withdrawal_refused(
    2,
    :already_withdrawn("a"),
  )
}

test "a record with a weight of 0 can't be read" {
  expect json.try_decode<Record>(published.replace(`"weight": 3`, `"weight": 0`)) is none
}

fn published_and_changed() -> Lottery {
  var drawn = lottery.audit(json.decode_strict<Record>(published))
  expect add_in_id_order(edit drawn, singles("e")) == ["e"]
  expect drawn.change_places(with_local(4, 1)) == ["b", "c"]
  drawn
}

test "a published lottery takes any step, and its new record passes" {
  drawn = published_and_changed()
  record = drawn.record()
  expect record.steps[2].late == Batch { entries: singles("e"), numbers: zeros(1) }
  expect record.ranking[3] == ["e"]
  expect drawn.account_of("e")?.entered_at == 2 and drawn.account_of("e")?.rank == 4

  before = json.decode_strict<Record>(published)
  expect record.places == before.places and record.entries == before.entries
  expect record.numbers == before.numbers

  loaded = lottery.audit(json.decode_strict<Record>(json.encode(record)))
  expect loaded.record() == record and loaded.accounts() == drawn.accounts()
}

test "a record with only withdrawals is written as it always was" {
  written = json.encode(lottery.audit(json.decode_strict<Record>(published)).record())
  expect written == published.words().list().join("")
}

// The record of that lottery, once x and y have entered late too, in step 4.
fn changed() -> Record {
  var drawn = published_and_changed()
  _ = add_in_id_order(edit drawn, singles("x y"))
  drawn.record()
}

fn audit_with_batch(step: Size, take entries: List<Entry>) -> Lottery {
  audit_altered(changed(), each => each.steps[step].late = Batch { entries, numbers: zeros(2) })
}

test "an audit fails at a batch that would have been refused" {
  expect audit_with_batch(2, [linked("e", ["d"])]) fails :batch_refused(
    2,
    :link_to_earlier_entry("e", "d"),
  )
  expect audit_with_batch(4, singles("e")) fails :batch_refused(4, :duplicate_id("e"))
  expect audit_with_batch(4, [linked("x", ["y"]), single("y")]) fails :batch_refused(
    4,
    :unreturned_links(_),
  )
}

test "an audit fails at a later step whose results differ" {
  expect audit_altered(
    changed(),
    each => each.steps[3].places = with_local(3, 1),
  ) fails :wrong_change(3)
  expect audit_altered(
    changed(),
    each => each.steps[2].rounds[1].awards.clear(),
  ) fails :wrong_batch(2)
  expect audit_altered(changed(), each => each.ranking.swap(4, 5)) fails :wrong_ranking(5)
  expect audit_altered(changed(), each => each.ranking.truncate(3)) fails :wrong_ranking(4)
  expect audit_altered(changed(), each => each.ranking.push(["z"])) fails :wrong_ranking(7)
  expect audit_altered(changed(), each => each.steps.truncate(4)) fails :wrong_ranking(5)
}

test "a step can't be empty, or of two kinds at once" {
  expect audit_with_batch(2, []) fails :wrong_batch(2)
  expect audit_with_batch(0, singles("z")) fails :wrong_step(0)
  expect audit_altered(changed(), each => each.steps[2].withdrawn = ["d"]) fails :wrong_batch(2)
  expect audit_altered(
    changed(),
    each => each.steps[2].places = with_local(2, 1),
  ) fails :wrong_batch(2)
}

test "a batch's entries may be recorded in any order" {
  expect audit_with_batch(4, singles("y x")).record() == changed()
}
