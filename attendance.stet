// The steps in which an entry took part, and who was in its party at each.

import ./history { Absence, History }
import ./inputs { Entry }
import ./seating { Pool, belongs, qualifies }

pub type Attendance {
  pub readonly absences: [Absence],
  // The step in which the entry last left, or the number of steps if it isn't withdrawn.
  pub readonly until: Size,
}
  claim history.are_apart(@absences, @until)

pub fn Attendance.new(past: History, id: Str) -> Attendance {
  claim result.absences == past.absences_of(id) and result.is_of(past, id)
  claim result.until == (past.withdrawn_at.get(id) else past.steps.size)

  prove every step in 0..past.steps.size {
    past.takes_part(id, step)
      == is_there(past.absences_of(id), past.withdrawn_at.get(id) else past.steps.size, step)
  } by {
    history.takes_part_unless_absent(past, id, step)
  }

  Attendance {
    absences: past.absences_of(id),
    until: past.withdrawn_at.get(id) else past.steps.size,
  }
}

// Whether the entry wasn't withdrawn when a step's rounds were held.
fn Attendance.covers(self, step: Size) -> Bool {
  claim result == is_there(@absences, @until, step)

  if @absences.is_empty() { return step < @until }
  next = @absences.get(@absences.partition_point(absence => absence.returned_at <= step))
  step < (next?.left_at else @until)
}

fn Attendance.first_left_at(self) -> Size { @absences.first()?.left_at else @until }

// The attendance of each member of one party.
pub type Roll {
  pub readonly members: [Entry],
  attendance: List<Attendance>,
  // The first step in which a member withdrew, or the number of steps if none has.
  whole_until: Size,
  has_returns: Bool,
  // For each round, the step by which each member who doesn't qualify had withdrawn at least once.
  // The party isn't eligible before that, and stays eligible after it unless someone comes back.
  pub readonly eligible_from: List<Size>,
}

// `at` is the party's index in the ranking.
pub fn Roll.new(past: History, at: Size) -> Roll {
  require at < past.ranking.size
  claim result.members == past.ranking[at].members and result.holds_for(past)

  members = past.ranking[at].members[..]
  attendance = members.map(member => Attendance(past, member.id))
  whole_until =
    attendance.min_by(each => each.first_left_at())?.first_left_at() else past.steps.size
  has_returns = attendance.any(each => not each.absences.is_empty())

  // Every step has the same pools in the same order.
  eligible_from =
    past.steps[0].rounds.map(round => first_eligible_step(members, attendance, round.pool))
  Roll { members, attendance, whole_until, has_returns, eligible_from }
}

fn first_eligible_step(members: [Entry], attendance: [Attendance], pool: Pool) -> Size {
  proved require attendance.size == members.size
  claim is_first_eligible_step(result, members, attendance, pool)

  var step: Size = 0
  for at, member in members {
    if not qualifies(member, pool) { step = max(step, attendance[at].first_left_at()) }
  }

  step
}

pub fn Roll.size_at(self, past: ProofOnly<History>, step: Size) -> Int {
  proved require @holds_for(past) and step < past.steps.size
  claim result == @members.count(member => past.takes_part(member.id, step))

  if step < @whole_until { @members.size } else { @attendance.count(each => each.covers(step)) }
}

// Whether everyone who was there in a step qualified for the round at `index`, which is for `pool`.
pub fn Roll.is_eligible(
  self,
  past: ProofOnly<History>,
  step: Size,
  index: Size,
  pool: Pool,
) -> Bool {
  proved require @holds_for(past) and step < past.steps.size
  proved require past.steps[0].rounds.get(index)?.pool == pool
  claim result == all_there_belong(@members, past, step, pool)

  if step < @eligible_from[index] { return false }
  not @has_returns
    or every at, member in @members { qualifies(member, pool) or not @attendance[at].covers(step) }
}

// The rest of this file is only for proofs.

pub spec fn is_there(absences: [Absence], until: Int, step: Int) -> Bool {
  step < until
    and every absence in absences { step < absence.left_at or step >= absence.returned_at }
}

pub spec fn Attendance.is_of(self, past: History, id: Str) -> Bool {
  every step in 0..past.steps.size {
    past.takes_part(id, step) == is_there(@absences, @until, step)
  }
}

pub spec fn Roll.holds_for(self, past: History) -> Bool {
  opaque

  claim if result { @eligible_from.size == past.steps[0].rounds.size }

  @attendance.size == @members.size
    and (every at, member in @members { @attendance[at].is_of(past, member.id) })
    and (every each in @attendance {
      @whole_until <= each.first_left_at() and (@has_returns or each.absences.size == 0)
    })
    and @eligible_from.size == past.steps[0].rounds.size
    and every index, round in past.steps[0].rounds {
      is_first_eligible_step(@eligible_from[index], @members, @attendance, round.pool)
    }
}

spec fn is_first_eligible_step(
  step: Int,
  members: [Entry],
  attendance: [Attendance],
  pool: Pool,
) -> Bool {
  members.size <= attendance.size
    and (every at, member in members {
      belongs(member, pool) or attendance[at].first_left_at() <= step
    })
    and (step == 0 or any at, member in members {
      not belongs(member, pool) and attendance[at].first_left_at() == step
    })
}

pub spec fn all_there_belong(members: [Entry], past: History, step: Int, pool: Pool) -> Bool {
  every member in members {
    belongs(member, pool) or not past.takes_part(member.id, step)
  }
}

pub proof fn eligible_from_is_true(roll: Roll, past: History, step: Int, index: Int) {
  require roll.holds_for(past), 0 <= step < past.steps.size, 0 <= index < past.steps[0].rounds.size

  spec is_eligible = all_there_belong(roll.members, past, step, past.steps[0].rounds[index].pool)

  claim if step < roll.eligible_from[index] {
    not is_eligible
  } else {
    is_eligible or roll.has_returns
  }
}
