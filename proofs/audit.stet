// Why an audit passes exactly the true records: the rules allow only one result.

part of lottery

proof fn sorts_back(drawn: Lottery, members: [Entry], sorted: [Entry]) {
  require members == drawn.history.course[0].arrivals.flat_map(party => party.members)
  require is_permutation(sorted, members)
  require every j in 0..sorted.size {
    every i in 0..j { sorted[i].id <= sorted[j].id }
  }

  claim sorted == drawn.entries

  groups = drawn.history.course[0].arrivals.map(party => party.members)
  flat_map_same(drawn.history.course[0].arrivals, party => party.members, groups, group => group)
  parties.joins_up_again(groups, drawn.entries)
  permutation_sorted(sorted, drawn.entries, (a, b) => a.id < b.id)
}

proof fn has_one_draw(
  one: [RankedParty],
  other: [RankedParty],
  entries: [Entry],
  numbers: RandomNumbers,
) {
  require is_the_draw(one, entries, numbers), is_the_draw(other, entries, numbers)
  claim one == other

  prove every way: Drawing {
    every other_way: Drawing {
      if way.gives(one, entries, numbers) and other_way.gives(other, entries, numbers) {
        one == other
      }
    }
  } by {
    parties.has_one_lineup(way.lineup, other_way.lineup, entries)
  }
}

proof fn is_true_if_it_follows(record: Record, course: Course) {
  require record.follows(course.stages)
  claim record.has_true_results()
}

// A true course for the record's draw and its first steps.
spec fn Record.begins_with(self, course: [Stage]) -> Bool {
  is_the_course(course, @places, @entries, @numbers)
    and course.size <= @steps.size
    and every at, stage in course { has_same_inputs(stage.step, @steps[at]) }
}

proof fn has_one_true_course(one: [Stage], other: [Stage], record: Record) {
  require record.begins_with(one), record.begins_with(other), one.size <= other.size
  claim one == other[..one.size]

  agree_up_to(one, other, record, one.size)
}

proof fn agree_up_to(one: [Stage], other: [Stage], record: Record, end: Int) {
  require record.begins_with(one), record.begins_with(other), 0 <= end <= one.size <= other.size
  decreases end
  claim one[..end] == other[..end]

  if end > 0 {
    at = end - 1
    agree_up_to(one, other, record, at)
    if at == 0 {
      has_one_draw(one[0].arrivals, other[0].arrivals, record.entries, record.numbers)
    }

    has_one_true_stage(one[at], other[at], one[..at], record.steps[at], record.places)
  }
}

proof fn has_one_true_stage(
  one: Stage,
  other: Stage,
  earlier: [Stage],
  given: Step,
  places: Places,
) {
  require history.is_true_step(one, earlier, places),
    ranks_its_batch(one, places),
    has_same_inputs(one.step, given)
  require history.is_true_step(other, earlier, places),
    ranks_its_batch(other, places),
    has_same_inputs(other.step, given)
  require earlier.size > 0 or one.arrivals == other.arrivals
  claim one == other

  if one.step.late is some(batch) and other.step.late is some(twin) {
    permutation_sorted(batch.entries, twin.entries, (a, b) => a.id < b.id)
    has_one_draw(one.arrivals, other.arrivals, batch.entries, batch.numbers)
  }

  history.has_one_true_step(one, other, earlier, places)
}

spec fn Lottery.has_the_inputs_of(self, record: Record) -> Bool {
  @places == record.places
    and @numbers == record.numbers
    and is_permutation(@entries, record.entries)
}

// The lottery's steps so far were given what the record's first steps were.
spec fn Lottery.has_followed(self, record: Record) -> Bool {
  @history.steps.size <= record.steps.size
    and every at, step in @history.steps { has_same_inputs(step, record.steps[at]) }
}

proof fn is_on_the_true_course(drawn: Lottery, record: Record, course: [Stage]) {
  require drawn.has_the_inputs_of(record), drawn.has_followed(record), record.follows(course)
  claim drawn.history.course == course[..drawn.history.steps.size]

  order_of_entries_is_ignored(record.places, drawn.entries, record.entries, record.numbers)
  has_one_true_course(drawn.history.course, course, record)
}

proof fn true_draw_comes_out(drawn: Lottery, record: Record) {
  require drawn.history.steps.size == 1
  claim if record.is_true() { drawn.has_followed(record) }
  claim drawn.history.steps[0].late is none

  prove every course: Course {
    if record.follows(course.stages) { drawn.has_followed(record) }
  } by {
    prove history.is_true_step(course.stages[0], [], record.places)
  }
}

// `recorded` begins with the ids of these parties, and has no more if they're the whole ranking.
spec fn lists_ranks(recorded: [List<Text>], ranked: [RankedParty], is_whole: Bool) -> Bool {
  ranked.size <= recorded.size
    and (not is_whole or ranked.size == recorded.size)
    and every at, party in ranked { recorded[at] == ids_of(party.members) }
}

proof fn true_ranks_come_out(drawn: Lottery, record: Record, last_batch: Size) {
  spec is_whole = drawn.history.steps.size > last_batch

  require drawn.has_the_inputs_of(record), if record.is_true() { drawn.has_followed(record) }
  require every at, step in record.steps { at <= last_batch or step.late is none }

  claim if record.is_true() { lists_ranks(record.ranking, drawn.history.ranking, is_whole) }

  prove every course: Course {
    if record.is_true() and record.follows(course.stages) {
      lists_ranks(record.ranking, drawn.history.ranking, is_whole)
    }
  } by {
    end = drawn.history.steps.size
    is_on_the_true_course(drawn, record, course.stages)
    history.ranking_only_grows(course.stages, end)
    if is_whole { nobody_else_enters(course.stages, end, record.places) }
  }
}

proof fn nobody_else_enters(course: [Stage], end: Int, places: Places) {
  require are_true_steps(course, places), 0 < end <= course.size
  require every at in end..course.size { course[at].step.late is none }
  claim ranking_in(course[end..]).size == 0

  prove every at in end..course.size { course[at].arrivals.size == 0 }
}

// What's recorded for a step is of one kind, changes something, and wouldn't be refused.
spec fn Lottery.can_repeat(self, recorded: Step) -> Bool {
  if recorded.late is some(batch) {
    recorded.withdrawn.size == 0
      and recorded.places is none
      and recorded.reinstated is none
      and batch.entries.size > 0
      and can_draw(@places, batch.entries, batch.numbers)
      and every entry in batch.entries { not @was_entered(entry.id) }
  } else if recorded.places is some(places) {
    recorded.withdrawn.size == 0
      and recorded.reinstated is none
      and inputs.can_replace(places, @places)
      and places != @seating.places
  } else if recorded.reinstated is some(ids) {
    recorded.withdrawn.size == 0
      and ids.size > 0
      and history.are_rising(ids)
      and every id in ids { @can_reinstate(id) }
  } else {
    recorded.withdrawn.size > 0
      and history.are_rising(recorded.withdrawn)
      and every id in recorded.withdrawn { @has_id(id) }
  }
}

// The lottery has taken one more step, with what was recorded for it.
spec fn Lottery.has_repeated(self, before: Lottery, recorded: Step) -> Bool {
  @history.steps.last() is some(made)
    and @history.steps == before.history.steps + [made]
    and has_same_batch(made, recorded)
    and (recorded.late is not none
      or (made.places == recorded.places
        and (recorded.places is not none or names_the_same(made, recorded))))
}

spec fn names_the_same(made: Step, recorded: Step) -> Bool {
  if recorded.reinstated is some(ids) {
    made.reinstated is some(listed) and history.lists_in_order(listed, ids)
  } else {
    made.reinstated is none and history.lists_in_order(made.withdrawn, recorded.withdrawn)
  }
}

proof fn true_step_can_be_made(drawn: Lottery, record: Record) {
  spec at = drawn.history.steps.size

  require at < record.steps.size,
    drawn.has_the_inputs_of(record),
    if record.is_true() { drawn.has_followed(record) }

  claim if record.is_true() { drawn.can_repeat(record.steps[at]) }

  prove every course: Course {
    if record.is_true() and record.follows(course.stages) { drawn.can_repeat(record.steps[at]) }
  } by {
    is_on_the_true_course(drawn, record, course.stages)
    true_stage_can_be_made(drawn, course.stages[at], record.steps[at])
  }
}

proof fn true_stage_can_be_made(drawn: Lottery, stage: Stage, recorded: Step) {
  require history.is_true_step(stage, drawn.history.course, drawn.places),
    ranks_its_batch(stage, drawn.places)
  require inputs.can_replace(stage.places, drawn.places), has_same_inputs(stage.step, recorded)
  claim drawn.can_repeat(recorded)

  prove history.is_allowed(stage, drawn.history.course, drawn.places)

  if stage.step.late is some(batch) and recorded.late is some(twin) {
    order_of_entries_is_ignored(drawn.places, batch.entries, twin.entries, batch.numbers)
    draw_has_its_entries(stage.arrivals, batch.entries, batch.numbers)
    prove every entry in batch.entries { not drawn.was_entered(entry.id) } by {
      knows_every_entry(drawn, entry.id)
    }

    prove has_returned_links(twin.entries)
  }
}

proof fn true_step_is_followed(before: Lottery, drawn: Lottery, record: Record) {
  spec at = before.history.steps.size

  require at < record.steps.size
  require if record.is_true() {
    before.has_followed(record)
      and before.can_repeat(record.steps[at])
      and drawn.has_repeated(before, record.steps[at])
  }

  claim if record.is_true() { drawn.has_followed(record) }

  if record.is_true() {
    made = drawn.history.steps[at]
    prove history.is_true_step(drawn.history.course[at], drawn.history.course[..at], drawn.places)
    if made.late is none and made.places is none {
      same_members_sorted(made.withdrawn, record.steps[at].withdrawn, (a, b) => a < b)
      same_members_sorted(made.returning(), record.steps[at].returning(), (a, b) => a < b)
    }
  }
}

proof fn true_steps_come_out(drawn: Lottery, record: Record) {
  require drawn.has_the_inputs_of(record), if record.is_true() { drawn.has_followed(record) }
  claim if record.is_true() {
    every at, step in drawn.history.steps { step.rounds == record.steps[at].rounds }
  }

  prove every course: Course {
    if record.is_true() and record.follows(course.stages) {
      every at, step in drawn.history.steps { step.rounds == record.steps[at].rounds }
    }
  } by {
    is_on_the_true_course(drawn, record, course.stages)
  }
}

proof fn the_winners_decide(drawn: Lottery, record: Record) {
  spec has_the_winners = record.winners == seating.winning_ids(drawn.seating.parties)
    and record.waiting == waiting_line(drawn.seating.parties)

  require drawn.has_the_inputs_of(record), are_same_steps(drawn.history.steps, record.steps)
  require lists_ranks(record.ranking, drawn.history.ranking, true)

  claim record.ranking == ids_by_rank(drawn.history.ranking)
  claim record.is_true() == has_the_winners

  order_of_entries_is_ignored(record.places, drawn.entries, record.entries, record.numbers)
  if has_the_winners {
    is_true_if_it_follows(record, Course { stages: drawn.history.course })
  }

  prove every course: Course {
    if record.follows(course.stages) { has_the_winners }
  } by {
    is_on_the_true_course(drawn, record, course.stages)
  }
}

proof fn has_one_true_result(a: Record, b: Record) {
  spec are_alike = a.ranking == b.ranking
    and are_same_steps(a.steps, b.steps)
    and a.winners == b.winners
    and a.waiting == b.waiting

  require a.places == b.places, is_permutation(a.entries, b.entries), a.numbers == b.numbers
  require a.steps.size == b.steps.size,
    every at, step in a.steps { has_same_inputs(step, b.steps[at]) }
  require a.has_true_results(), b.has_true_results()

  claim are_alike

  order_of_entries_is_ignored(a.places, a.entries, b.entries, a.numbers)
  prove every one: Course {
    every other: Course {
      if a.follows(one.stages) and b.follows(other.stages) { are_alike }
    }
  } by {
    has_one_true_course(one.stages, other.stages, b)
  }
}
