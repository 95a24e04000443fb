// Explains one entry's outcome, from the lottery's history.

import ./history { History }
import ./inputs { Entry }
import ./ranking { Pick }
import ./seating { Pool, Round, qualifies }

pub data Account {
  id: Text,
  // The party as it was drawn, including this entry.
  party: List<Text>,
  rank: Int,
  pick: Pick,
  // Each round of the draw until the party won. After that, each round in which it won, or in which
  // places reached it that it was too large for. Other rounds had no place to offer it.
  turns: List<Turn>,
  outcome: Outcome,
}

pub data Turn { step: Size, pool: Pool, decision: Decision }

pub type Decision = seated | ineligible | no_room(needed: Int, room: Int)

// A position counts parties, and the first in the waiting order has 1.
pub type Outcome = won(Pool) | waiting(position: Int) | withdrew(step: Size)

// `at` is the index of the entry's party in the ranking, and `waiting_ahead` is how many parties
// are waiting above it.
pub fn explain(past: History, id: Str, at: Size, waiting_ahead: Int) -> Account {
  party = past.ranking[at]
  turns = turns_of(past, id, at)
  outcome: Outcome = if past.withdrawn_at.get(id) is some(step) {
    :withdrew(step)
  } else if turns.last() is some(turn) and turn.decision is :seated {
    :won(turn.pool)
  } else {
    :waiting(waiting_ahead + 1)
  }

  ids = party.members.map(member => member.id)
  Account { id, party: ids, rank: at + 1, pick: party.pick, turns, outcome }
}

fn turns_of(past: History, id: Str, at: Size) -> List<Turn> {
  members = past.ranking[at].members

  // Every step has the same pools in the same order.
  eligible_from = past.steps[0].rounds.map(round => first_eligible_step(past, members, round.pool))

  var turns = List<Turn>()
  for step in 0..past.steps_entered(id) {
    for index, round in past.steps[step].rounds {
      if step < eligible_from[index] {
        if step == 0 {
          turns.push(Turn { step, pool: round.pool, decision: :ineligible })
        }

        continue
      }

      (is_seated, room) = turn_in(round, at + 1)
      if is_seated {
        turns.push(Turn { step, pool: round.pool, decision: :seated })
        return turns
      }

      if step == 0 or room > 0 {
        needed = members.count(member => step < past.steps_entered(member.id))
        turns.push(Turn { step, pool: round.pool, decision: :no_room(needed, room) })
      }
    }
  }

  turns
}

// A party is eligible for a pool once all of its members who don't qualify have withdrawn.
fn first_eligible_step(past: History, members: [Entry], pool: Pool) -> Size {
  var step: Size = 0
  for member in members {
    if not qualifies(member, pool) { step = max(step, past.steps_entered(member.id)) }
  }

  step
}

// Whether a round seated the party with this rank, and how much room it had when it reached it.
fn turn_in(round: Round, rank: Int) -> (Bool, Int) {
  match round.awards.get(round.awards.partition_point(award => award.rank < rank)) {
    some(next) => (next.rank == rank, next.room)
    none => (false, round.room_left)
  }
}

// A few lines of English. For other wording, use the fields.
Account is Shown {
  fn text(self) -> Text {
    others = @party.filter(id => id != @id)
    company = if others.is_empty() { "" } else { ", in a party with {others.join(", ")}" }

    var lines: List<Text> = ["{@id} was ranked {@rank}{company}.", describe_pick(@pick)]
    for turn in @turns { lines.push(describe_turn(turn)) }
    lines.push(describe_outcome(@outcome))
    lines.join("\n")
  }
}

fn describe_pick(pick: Pick) -> Text {
  last_ticket = pick.first_ticket + (pick.weight - 1)
  held = if pick.weight == 1 {
    "ticket {pick.first_ticket}"
  } else {
    "tickets {pick.first_ticket} to {last_ticket}"
  }

  "It held {held} of the {pick.tickets_left} left, and the number {pick.number} picked ticket "
    + "{pick.ticket}."
}

fn describe_turn(turn: Turn) -> Text {
  when = if turn.step == 0 { "At the draw" } else { "After withdrawal {turn.step}" }
  places = match turn.pool {
    :reserved(category) => "{category} places"
    :open => "open places"
  }

  decision = match turn.decision {
    :seated => "won"
    :ineligible => "not eligible"
    :no_room(_, 0) => "none were left"
    :no_room(needed, room) => "needed {needed}, with only {room} left"
  }

  "{when}, for {places}: {decision}."
}

fn describe_outcome(outcome: Outcome) -> Text {
  match outcome {
    :won(:reserved(category)) => "It has a place that's reserved for {category}."
    :won(:open) => "It has an open place."
    :waiting(position) => "It's number {position} in the waiting order."
    :withdrew(step) => "It left in withdrawal {step}."
  }
}
