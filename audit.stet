// A lottery as plain data, to save or to publish, and the check that its result is the true one.

part of lottery

import json { Json }

// All that was supplied, and all that came of it. The places, entries and numbers are the draw's
// own, and the entries are in id order. What was supplied later is in the steps.
pub data Record is Json {
  places: Places,
  entries: List<Entry>,
  numbers: RandomNumbers,
  ranking: List<List<Text>>,
  steps: List<Step>,
  winners: List<Text>,
  waiting: List<List<Text>>,
}

// The first thing in a record that doesn't follow from what comes before it.
pub type AuditError =
  | draw_refused(DrawError)
  | withdrawal_refused(step: Size, reason: WithdrawError)
  | batch_refused(step: Size, reason: DrawError)
  | change_refused(step: Size, reason: PlacesError)
  | reinstatement_refused(step: Size, reason: ReinstateError)
  | wrong_ranking(rank: Int)
  // The draw's results, or a withdrawal's.
  | wrong_step(Size)
  | wrong_batch(step: Size)
  | wrong_change(step: Size)
  | wrong_reinstatement(step: Size)
  | wrong_winners
  | wrong_waiting

AuditError is Shown {
  fn text(self) -> Text {
    match self {
      :draw_refused(reason) => "the draw can't be held: {reason}"
      :withdrawal_refused(step, reason) => "withdrawal {step} can't be made: {reason}"
      :batch_refused(step, reason) => "the late entries can't be added in step {step}: {reason}"
      :change_refused(step, reason) => "the places can't be changed in step {step}: {reason}"
      :reinstatement_refused(step, reason) =>
        "the entries can't be reinstated in step {step}: {reason}"
      :wrong_ranking(rank) => "the ranking isn't what the numbers give, from rank {rank}"
      :wrong_step(0) => "the draw's places weren't given out by the rules"
      :wrong_step(step) => "what followed withdrawal {step} isn't what the rules give"
      :wrong_batch(step) => "what followed step {step} (late entries) isn't what the rules give"
      :wrong_change(step) => "what followed step {step} (places changed) isn't what the rules give"
      :wrong_reinstatement(step) =>
        "what followed step {step} (reinstatement) isn't what the rules give"
      :wrong_winners => "the winners aren't those who hold the places"
      :wrong_waiting => "the waiting order isn't what the ranking gives"
    }
  }
}

pub fn Lottery.record(self) -> Record {
  claim @is_recorded_in(result) and result.entries == @entries and result.steps == @steps()
  claim result.is_true()

  entries = @history.drawn_first().flat_map(party => party.members).sorted_by(entry => entry.id[..])
  proof sorts_back(self, @history.course[0].arrivals.flat_map(party => party.members), entries)
  record = Record {
    places: @places,
    entries,
    numbers: @numbers,
    ranking: @ranked_ids(),
    steps: @steps(),
    winners: @winners(),
    waiting: @waiting(),
  }

  record
}

fn Lottery.ranked_ids(self) -> List<List<Text>> {
  claim result == ids_by_rank(@history.ranking)

  @ranked().map(party => party.members.map(member => member.id))
}

// Holds the draw and takes each later step again, and fails unless all of the record's results come
// out. This is also how to load a saved lottery, which can then take more steps.
pub fn audit(record: Record) -> Lottery fails AuditError {
  claim terminates
  claim succeeds == record.is_true()
  claim if succeeds { result.is_recorded_in(record) }

  var drawn = replay_draw(record) catch reason { fail :draw_refused(reason) }

  last_batch = record.steps.find_last_where(step => step.late is not none) else 0
  proof true_draw_comes_out(drawn, record)
  proof true_ranks_come_out(drawn, record, last_batch)
  check_ranks(drawn.ranked(), record.ranking, 0, is_whole: last_batch == 0)

  if record.steps.is_empty() { fail :wrong_step(0) }
  for step, recorded in record.steps {
    // The lottery has taken just the recorded steps so far, and step 0 is the draw itself.
    invariant drawn.history.steps.size == max(step, 1) and drawn.has_the_inputs_of(record)
    invariant every at in 0..step { is_same_step(drawn.history.steps[at], record.steps[at]) }

    // The ranks so far have been checked.
    invariant lists_ranks(record.ranking, drawn.history.ranking, max(step, 1) > last_batch)

    // A true record never leads it astray.
    invariant if record.is_true() { drawn.has_followed(record) }

    if step > 0 {
      checked = drawn.ranked().size
      spec before = drawn
      proof true_step_can_be_made(drawn, record)
      drawn.repeat(step, recorded)
      proof true_step_is_followed(before, drawn, record)
      proof true_ranks_come_out(drawn, record, last_batch)
      check_ranks(drawn.ranked(), record.ranking, checked, is_whole: step >= last_batch)
    }

    proof true_steps_come_out(drawn, record)
    if not (drawn.steps().get(step) is some(made) and came_out_as(made, recorded)) {
      fail wrong_results(step, recorded)
    }
  }

  proof the_winners_decide(drawn, record)
  if drawn.winners() != record.winners { fail :wrong_winners }
  if drawn.waiting() != record.waiting { fail :wrong_waiting }
  drawn
}

fn replay_draw(record: Record) -> Lottery fails DrawError {
  claim succeeds == can_replay(record.places, record.entries, record.numbers)
  claim if succeeds {
    result.places == record.places
      and result.numbers == record.numbers
      and is_permutation(result.entries, record.entries)
  }

  claim if succeeds {
    is_the_draw(result.ranked(), record.entries, record.numbers) and result.steps().size == 1
  }

  sorted = parties.in_id_order(record.entries)
  proof order_of_entries_is_ignored(record.places, sorted, record.entries, record.numbers)
  draw_sorted(record.places, sorted, record.numbers, :binding)
}

fn Lottery.repeat(edit self, step: Size, recorded: Step) fails AuditError {
  claim @places == old @places and @entries == old @entries and @numbers == old @numbers
  claim (old @history.ranking).is_prefix_of(@history.ranking)
  claim if succeeds {
    identical(self, old self) or @has_repeated(old self, recorded)
  }

  claim if (old self).can_repeat(recorded) { succeeds and @has_repeated(old self, recorded) }

  _ = match supplied_for(recorded) {
    :withdrawal(ids) => @withdraw(ids) catch reason { fail :withdrawal_refused(step, reason) }
    :late_entries(batch) => @add_late_entries(batch.entries, batch.numbers) catch reason {
      fail :batch_refused(step, reason)
    }
    :new_places(places) => @change_places(places) catch reason {
      fail :change_refused(step, reason)
    }
    :reinstatement(ids) => @reinstate(ids) catch reason {
      fail :reinstatement_refused(step, reason)
    }
  }
}

// A batch's entries aren't compared, since they came from the record, where they may be in any
// order.
fn came_out_as(made: Step, recorded: Step) -> Bool {
  made.withdrawn == recorded.withdrawn
    and (made.late is none) == (recorded.late is none)
    and made.places == recorded.places
    and made.reinstated == recorded.reinstated
    and made.rounds == recorded.rounds
}

fn wrong_results(step: Size, recorded: Step) -> AuditError {
  if step == 0 { return :wrong_step(0) }
  match supplied_for(recorded) {
    :withdrawal(_) => :wrong_step(step)
    :late_entries(_) => :wrong_batch(step)
    :new_places(_) => :wrong_change(step)
    :reinstatement(_) => :wrong_reinstatement(step)
  }
}

// Checks the ranks from this index down. Until the ranking is whole, the record may have more.
fn check_ranks(ranked: [RankedParty], recorded: [List<Text>], from: Size, is_whole: Bool)
    fails AuditError {
  proved require from <= ranked.size and lists_ranks(recorded, ranked[..from], false)
  claim succeeds == lists_ranks(recorded, ranked, is_whole)

  for at in from..ranked.size {
    if recorded.get(at) != ranked[at].members.map(member => member.id) {
      fail :wrong_ranking(rank: at + 1)
    }
  }

  if is_whole and recorded.size > ranked.size { fail :wrong_ranking(rank: ranked.size + 1) }
}

// The rest of this file is only for proofs.

// The results are the ones that the rules give for the record's own inputs, at the draw and at each
// step.
pub spec fn Record.is_true(self) -> Bool {
  can_replay(@places, @entries, @numbers) and @has_true_results()
}

spec fn Record.has_true_results(self) -> Bool {
  opaque
  any course: Course { @follows(course.stages) }
}

// Unlike a plain list, this can be of any length where `any` goes over it.
spec data Course { stages: List<Stage> }

spec fn Record.follows(self, course: [Stage]) -> Bool {
  is_the_course(course, @places, @entries, @numbers)
    and course.size == @steps.size
    and (every at, stage in course { is_same_step(stage.step, @steps[at]) })
    and @ranking == ids_by_rank(ranking_in(course))
    and @winners == seating.winning_ids(parties_after(course))
    and @waiting == waiting_line(parties_after(course))
}

// The same was supplied for both steps. A batch's entries may be in any order.
pub spec fn has_same_inputs(one: Step, other: Step) -> Bool {
  one.withdrawn == other.withdrawn
    and one.places == other.places
    and one.reinstated == other.reinstated
    and has_same_batch(one, other)
}

spec fn has_same_batch(one: Step, other: Step) -> Bool {
  batch = one.late else return other.late is none
  other.late is some(twin)
    and is_permutation(batch.entries, twin.entries)
    and batch.numbers == twin.numbers
}

pub spec fn is_same_step(one: Step, other: Step) -> Bool {
  has_same_inputs(one, other) and one.rounds == other.rounds
}

pub spec fn are_same_steps(one: [Step], other: [Step]) -> Bool {
  one.size == other.size and every at, step in one { is_same_step(step, other[at]) }
}

// The record has this lottery's inputs and results. Its entries may be in any order.
pub spec fn Lottery.is_recorded_in(self, record: Record) -> Bool {
  record.places == @places
    and is_permutation(@entries, record.entries)
    and record.numbers == @numbers
    and record.ranking == ids_by_rank(@history.ranking)
    and are_same_steps(@history.steps, record.steps)
    and record.winners == seating.winning_ids(@seating.parties)
    and record.waiting == waiting_line(@seating.parties)
}

spec fn ids_by_rank(ranked: [RankedParty]) -> [List<Text>] {
  ranked.map(party => ids_of(party.members))
}

// A lottery that's loaded from a record is in the state that was saved, down to each party's pick
// and the pool that it won in. That the audit passes follows from the claims of `record`.
pub proof fn loads_what_was_saved(drawn: Lottery, saved: Record) {
  require drawn.is_recorded_in(saved)
  claim if audit(saved) returns loaded {
    loaded.is_recorded_in(saved)
      and loaded.history.ranking == drawn.history.ranking
      and loaded.history.steps == drawn.history.steps
      and loaded.seating.places == drawn.seating.places
      and loaded.seating.parties == drawn.seating.parties
  }

  if audit(saved) returns loaded {
    order_of_entries_is_ignored(saved.places, drawn.entries, saved.entries, saved.numbers)
    order_of_entries_is_ignored(saved.places, loaded.entries, saved.entries, saved.numbers)
    has_one_true_course(loaded.history.course, drawn.history.course, saved)
  }
}

// Two records with the same inputs at every step can't both pass, unless all of their results are
// the same too. So a record with an altered result is refused.
pub proof fn only_one_result_passes(a: Record, b: Record) {
  require a.places == b.places, is_permutation(a.entries, b.entries), a.numbers == b.numbers
  require a.steps.size == b.steps.size,
    every at, step in a.steps { has_same_inputs(step, b.steps[at]) }
  claim if audit(a) returns _ and audit(b) returns _ {
    a.ranking == b.ranking
      and are_same_steps(a.steps, b.steps)
      and a.winners == b.winners
      and a.waiting == b.waiting
  }

  if a.is_true() and b.is_true() { has_one_true_result(a, b) }
}
