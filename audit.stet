// A lottery as plain data, to save or to publish, and the check that its result is the true one.

part of lottery

import json { Json }

// All that was supplied, and all that came of it. The entries are in id order.
pub data Record is Json {
  places: Places,
  entries: List<Entry>,
  numbers: RandomNumbers,
  ranking: List<List<Text>>,
  steps: List<Step>,
  winners: List<Text>,
  waiting: List<List<Text>>,
}

// The first thing in a record that doesn't follow from what comes before it.
pub type AuditError =
  | draw_refused(DrawError)
  | withdrawal_refused(step: Size, reason: WithdrawError)
  | wrong_ranking(rank: Int)
  | wrong_step(Size)
  | wrong_winners
  | wrong_waiting

AuditError is Shown {
  fn text(self) -> Text {
    match self {
      :draw_refused(reason) => "the draw can't be held: {reason}"
      :withdrawal_refused(step, reason) => "withdrawal {step} can't be made: {reason}"
      :wrong_ranking(rank) => "the ranking isn't what the numbers give, from rank {rank}"
      :wrong_step(0) => "the draw's places weren't given out by the rules"
      :wrong_step(step) => "what followed withdrawal {step} isn't what the rules give"
      :wrong_winners => "the winners aren't those who hold the places"
      :wrong_waiting => "the waiting order isn't what the ranking gives"
    }
  }
}

pub fn Lottery.record(self) -> Record {
  Record {
    places: @places,
    entries: @ranked().flat_map(party => party.members).sorted_by(entry => entry.id[..]),
    numbers: @numbers,
    ranking: @ranked_ids(),
    steps: @steps(),
    winners: @winners(),
    waiting: @waiting(),
  }
}

fn Lottery.ranked_ids(self) -> List<List<Text>> {
  @ranked().map(party => party.members.map(member => member.id))
}

// Holds the draw and makes each withdrawal again, and fails unless all of the record's results come
// out. This is also how to load a saved lottery, which can then take more withdrawals.
pub fn audit(record: Record) -> Lottery fails AuditError {
  var drawn = draw(record.places, record.entries, record.numbers) catch reason {
    fail :draw_refused(reason)
  }

  if first_difference(drawn.ranked_ids(), record.ranking) is some(at) {
    fail :wrong_ranking(rank: at + 1)
  }

  if record.steps.is_empty() { fail :wrong_step(0) }
  for step, recorded in record.steps {
    if step > 0 {
      _ = drawn.withdraw(recorded.withdrawn) catch reason { fail :withdrawal_refused(step, reason) }
    }

    if drawn.steps().get(step) != recorded { fail :wrong_step(step) }
  }

  if drawn.winners() != record.winners { fail :wrong_winners }
  if drawn.waiting() != record.waiting { fail :wrong_waiting }
  drawn
}

fn first_difference(a: [List<Text>], b: [List<Text>]) -> Size? {
  for at in 0..max(a.size, b.size) {
    if a.get(at) != b.get(at) { return at }
  }

  none
}
