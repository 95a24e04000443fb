// How far down the ranking the later steps' places went. Most never get near a given party, so its
// account can begin with the first that did.

import ./history { History }
import ./seating { Round }

// For each round, the first later step whose places may have reached the party that's being
// explained. That's the number of steps if none did.
pub type Reach { pub readonly first_steps: List<Size> }

// This holds for any party, as it rules out no step.
pub fn Reach.new(past: History) -> Reach {
  claim every at: Size { result.holds_for(past, at) }

  Reach { first_steps: List.filled(past.steps[0].rounds.size, 1) }
}

// Places that didn't reach one party didn't reach those below it, and nobody below it entered
// sooner. So a walk down the whole ranking passes each step just once.
pub fn Reach.move_down_to(edit self, past: History, at: Size) {
  proved require at < past.ranking.size and @holds_for(past, at)
  proved require every step in past.steps { step.rounds.size == @first_steps.size }
  claim every lower in at..past.ranking.size { @holds_for(past, lower) }

  // A step that's passed over for being too early is too early for lower parties too.
  proof history.lower_parties_enter_no_sooner(past, at)
  entered_at = past.entered_at[at]
  for index, edit step in @first_steps {
    while step < past.steps.size
        and (step <= entered_at or not reaches(past.steps[step].rounds[index], at)) {
      decreases past.steps.size - step

      step += 1
    }
  }
}

// The first step at which some round had both reached the party and become one that it was eligible
// for, or `end` if that's sooner.
pub fn Reach.first_offer(self, eligible_from: [Size], end: Size) -> Size {
  proved require eligible_from.size == @first_steps.size
  claim result <= end
  claim every index, step in @first_steps { result <= max(step, eligible_from[index]) }

  var first = end
  for index, step in @first_steps { first = min(first, max(step, eligible_from[index])) }
  first
}

// Whether a round still had places when it came to the party at this index of the ranking.
pub fn reaches(round: Round, at: Int) -> Bool {
  round.room_left > 0 or (round.awards.last() is some(award) and award.rank > at)
}

// From when this party entered until a round's first step, that round brought it no places.
pub spec fn Reach.holds_for(self, past: History, at: Int) -> Bool {
  @first_steps.size == past.steps[0].rounds.size and every index, first in @first_steps {
    every step in 1..first {
      (past.entered_at.get(at) is some(entered) and step <= entered)
        or (past.steps.get(step)?.rounds.get(index) is some(round) and not reaches(round, at))
    }
  }
}
