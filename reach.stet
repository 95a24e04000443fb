// How far down the ranking each step's places went. Most never get near a given party, so its
// account only has to read those that did.

import ./history { History }
import ./seating { Round }

// Places that didn't reach one party didn't reach those below it. So on a walk down the ranking,
// the steps that one search has passed are skipped by all later ones.
pub type Reach {
  // For each round, and each step that has been passed, the step at which a search can go on.
  skips: List<List<Size>>,
}

// This holds for any party, as it rules out no step.
pub fn Reach.new(past: History) -> Reach {
  claim every at: Size { result.holds_for(past, at) }

  Reach { skips: List.filled(past.steps[0].rounds.size, List<Size>()) }
}

// The first step from `from` on in which the round at `index` reached the party at `at`, or `end`
// if that's sooner.
pub fn Reach.first_step(
  edit self,
  past: History,
  at: Size,
  index: Size,
  from: Size,
  end: Size,
) -> Size {
  proved require @holds_for(past, at) and from < end <= past.steps.size
  proved require every step in past.steps { index < step.rounds.size }
  claim @holds_for(past, at)
  claim from <= result <= end and misses(past, at, index, from, result)

  if reaches(past.steps[from].rounds[index], at) { return from }

  edit skips = @skips[index]
  skips.grow_to(end, 0)
  var found = from
  while found < end and not reaches(past.steps[found].rounds[index], at) {
    decreases end - found

    // Neither this search nor a later one skips a step that reached the party.
    invariant from <= found <= past.steps.size and misses(past, at, index, from, found)
    invariant skips.size >= end and are_true_skips(skips, past, at, index)

    // Each skip that's taken is joined to the one after it, which halves the next search.
    next = max(found + 1, skips[found])
    skips[found] = max(next, skips.get(next) else 0)
    found = next
  }

  min(found, end)
}

// Whether a round still had places when it came to the party at this index of the ranking.
pub fn reaches(round: Round, at: Int) -> Bool {
  round.room_left > 0 or (round.awards.last() is some(award) and award.rank > at)
}

// The rest of this file is only for proofs.

// No step that's skipped brought this party any places.
pub spec fn Reach.holds_for(self, past: History, at: Int) -> Bool {
  @skips.size == past.steps[0].rounds.size
    and every index, skips in @skips { are_true_skips(skips, past, at, index) }
}

spec fn are_true_skips(skips: [Size], past: History, at: Int, index: Int) -> Bool {
  every from, to in skips { to <= past.steps.size and misses(past, at, index, from, to) }
}

// In none of these steps did the round at `index` reach the party.
pub spec fn misses(past: History, at: Int, index: Int, from: Int, to: Int) -> Bool {
  every step in from..to {
    past.steps.get(step)?.rounds.get(index) is some(round) and not reaches(round, at)
  }
}
