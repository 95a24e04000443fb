// The steps in which an entry took part, and who was in its party at each.

import ./headcount { Headcount }
import ./history { Absence, History }
import ./inputs { Entry }
import ./seating { Pool, belongs, qualifies }

pub type Attendance {
  pub readonly absences: [Absence],
  // The step in which the entry last left, or the number of steps if it isn't withdrawn.
  pub readonly until: Size,
}
  claim history.are_apart(@absences, @until)

pub fn Attendance.new(past: History, id: Str) -> Attendance {
  claim result.absences == past.absences_of(id) and result.is_of(past, id)
  claim result.until == (past.withdrawn_at.get(id) else past.steps.size)

  prove every step in 0..past.steps.size {
    past.takes_part(id, step)
      == is_there(past.absences_of(id), past.withdrawn_at.get(id) else past.steps.size, step)
  } by {
    history.takes_part_unless_absent(past, id, step)
  }

  Attendance {
    absences: past.absences_of(id),
    until: past.withdrawn_at.get(id) else past.steps.size,
  }
}

// Who was in one party at each step.
pub type Roll {
  pub readonly members: [Entry],
  everyone: Headcount,
  // For each round, the members who don't qualify for it. It's none if that's everyone.
  unqualified: List<Headcount?>,
}

// `at` is the party's index in the ranking.
pub fn Roll.new(past: History, at: Size) -> Roll {
  require at < past.ranking.size
  claim result.members == past.ranking[at].members and result.holds_for(past)

  members = past.ranking[at].members[..]

  // Every step has the same pools in the same order.
  unqualified = past.steps[0].rounds.map(round => count_unqualified(past, members, round.pool))
  Roll { members, everyone: Headcount(past, members), unqualified }
}

fn count_unqualified(past: History, members: [Entry], pool: Pool) -> Headcount? {
  claim counts_the_unqualified(result, members, past, pool)

  if not members.any(member => qualifies(member, pool)) { return none }
  Headcount(past, members, except: pool)
}

pub fn Roll.size_at(self, past: ProofOnly<History>, step: Size) -> Int {
  proved require @holds_for(past) and step < past.steps.size
  claim result == @members.count(member => past.takes_part(member.id, step))

  @everyone.count_at(step)
}

// The first step from `from` on in which the party may have been eligible for the round at `index`.
// It's `from` itself exactly if the party was eligible then.
pub fn Roll.eligible_from(self, past: ProofOnly<History>, index: Size, from: Size) -> Size? {
  proved require @holds_for(past) and index < past.steps[0].rounds.size
  spec pool = past.steps[0].rounds[index].pool

  claim if result is some(first) { first >= from }
  claim if from < past.steps.size {
    (result == from) == all_there_belong(@members, past, from, pool)
  }

  claim every step in from..min(result else past.steps.size, past.steps.size) {
    not all_there_belong(@members, past, step, pool)
  }

  match @unqualified[index] {
    some(count) => count.all_gone_at(from)
    none => @everyone.all_gone_at(from)
  }
}

// The rest of this file is only for proofs.

pub spec fn is_there(absences: [Absence], until: Int, step: Int) -> Bool {
  step < until
    and every absence in absences { step < absence.left_at or step >= absence.returned_at }
}

pub spec fn Attendance.is_of(self, past: History, id: Str) -> Bool {
  every step in 0..past.steps.size {
    past.takes_part(id, step) == is_there(@absences, @until, step)
  }
}

pub spec fn Roll.holds_for(self, past: History) -> Bool {
  opaque
  (every step in 0..past.steps.size {
    @everyone.there_at(step) == @members.count(member => past.takes_part(member.id, step))
  })
    and @unqualified.size == past.steps[0].rounds.size
    and every index, round in past.steps[0].rounds {
      counts_the_unqualified(@unqualified[index], @members, past, round.pool)
    }
}

spec fn counts_the_unqualified(
  count: Headcount?,
  members: [Entry],
  past: History,
  pool: Pool,
) -> Bool {
  those = count else return every member in members { not belongs(member, pool) }
  every step in 0..past.steps.size {
    (those.there_at(step) <= 0) == all_there_belong(members, past, step, pool)
  }
}

pub spec fn all_there_belong(members: [Entry], past: History, step: Int, pool: Pool) -> Bool {
  every member in members {
    belongs(member, pool) or not past.takes_part(member.id, step)
  }
}
