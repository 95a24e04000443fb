// The steps in which an entry took part, and who was in its party at each.

import ./headcount { Headcount }
import ./history { Absence, History }
import ./inputs { Entry }
import ./seating { Pool, belongs, qualifies }

pub type Attendance {
  pub readonly absences: [Absence],
  // The step in which the entry last left, or the number of steps if it isn't withdrawn.
  pub readonly until: Size,
}
  claim history.are_apart(@absences, @until)

pub fn Attendance.new(past: History, id: Str) -> Attendance {
  claim result.absences == past.absences_of(id) and result.is_of(past, id)
  claim result.until == (past.withdrawn_at.get(id) else past.steps.size)

  prove every step in 0..past.steps.size {
    past.takes_part(id, step)
      == is_there(past.absences_of(id), past.withdrawn_at.get(id) else past.steps.size, step)
  } by {
    history.takes_part_unless_absent(past, id, step)
  }

  Attendance {
    absences: past.absences_of(id),
    until: past.withdrawn_at.get(id) else past.steps.size,
  }
}

// Who was in one party at each step.
pub type Roll {
  pub readonly members: [Entry],
  everyone: Headcount,
  // For each round, the members who don't qualify for it.
  unqualified: List<Headcount>,
}

// `at` is the party's index in the ranking.
pub fn Roll.new(past: History, at: Size) -> Roll {
  require at < past.ranking.size
  claim result.members == past.ranking[at].members and result.holds_for(past)

  // Every step has the same pools in the same order.
  rounds = past.steps[0].rounds[..]
  members = past.ranking[at].members[..]
  var everyone = Headcount(), unqualified = List.filled(rounds.size, Headcount())
  for done, member in members {
    invariant counts_those_there(everyone, members[..done], past)
    invariant counts_the_unqualified(unqualified, members[..done], past)

    attendance = Attendance(past, member.id)
    everyone.add(attendance, past.steps.size)
    for index, edit count in unqualified {
      if not qualifies(member, rounds[index].pool) { count.add(attendance, past.steps.size) }
    }
  }

  everyone.sort()
  for edit count in unqualified { count.sort() }
  Roll { members, everyone, unqualified }
}

pub fn Roll.size_at(self, past: ProofOnly<History>, step: Size) -> Int {
  proved require @holds_for(past) and step < past.steps.size
  claim result == @members.count(member => past.takes_part(member.id, step))

  @everyone.count_at(step)
}

// The first step from `from` on in which the party may have been eligible for the round at `index`.
// It's `from` itself exactly if the party was eligible then.
pub fn Roll.eligible_from(self, past: ProofOnly<History>, index: Size, from: Size) -> Size? {
  proved require @holds_for(past) and index < past.steps[0].rounds.size
  spec pool = past.steps[0].rounds[index].pool

  claim if result is some(first) { first >= from }
  claim if from < past.steps.size {
    (result == from) == all_there_belong(@members, past, from, pool)
  }

  claim every step in from..min(result else past.steps.size, past.steps.size) {
    not all_there_belong(@members, past, step, pool)
  }

  @unqualified[index].all_gone_at(from)
}

// The rest of this file is only for proofs.

pub spec fn is_there(absences: [Absence], until: Int, step: Int) -> Bool {
  step < until
    and every absence in absences { step < absence.left_at or step >= absence.returned_at }
}

pub spec fn Attendance.is_of(self, past: History, id: Str) -> Bool {
  every step in 0..past.steps.size {
    past.takes_part(id, step) == is_there(@absences, @until, step)
  }
}

pub spec fn Roll.holds_for(self, past: History) -> Bool {
  opaque
  counts_those_there(@everyone, @members, past)
    and @everyone.is_sorted()
    and counts_the_unqualified(@unqualified, @members, past)
    and every count in @unqualified { count.is_sorted() }
}

spec fn counts_the_unqualified(counts: [Headcount], members: [Entry], past: History) -> Bool {
  counts.size == past.steps[0].rounds.size and every index, round in past.steps[0].rounds {
    counts_those_there(counts[index], members.filter(each => not belongs(each, round.pool)), past)
  }
}

spec fn counts_those_there(count: Headcount, entries: [Entry], past: History) -> Bool {
  count.size == entries.size and every step in 0..past.steps.size {
    count.there_at(step) == entries.count(entry => past.takes_part(entry.id, step))
  }
}

pub spec fn all_there_belong(members: [Entry], past: History, step: Int, pool: Pool) -> Bool {
  every member in members {
    belongs(member, pool) or not past.takes_part(member.id, step)
  }
}
