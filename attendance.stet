// The steps in which an entry took part, and who was in its party at each.

import ./history { Absence, History }
import ./inputs { Entry }
import ./seating { Pool, qualifies }

pub type Attendance {
  pub readonly absences: [Absence],
  // The step in which the entry last left, or the number of steps if it isn't withdrawn.
  pub readonly until: Size,
}

pub fn Attendance.new(past: History, id: Str) -> Attendance {
  Attendance {
    absences: past.absences_of(id),
    until: past.withdrawn_at.get(id) else past.steps.size,
  }
}

// Whether the entry wasn't withdrawn when a step's rounds were held.
fn Attendance.covers(self, step: Size) -> Bool {
  if @absences.is_empty() { return step < @until }
  next = @absences.get(@absences.partition_point(absence => absence.returned_at <= step))
  step < (next?.left_at else @until)
}

fn Attendance.first_left_at(self) -> Size { @absences.first()?.left_at else @until }

// The attendance of each member of one party.
pub type Roll {
  members: [Entry],
  attendance: List<Attendance>,
  // The first step in which a member withdrew, or the number of steps if none has.
  whole_until: Size,
  has_returns: Bool,
  // For each round, the step by which each member who doesn't qualify had withdrawn at least once.
  // The party isn't eligible before that, and stays eligible after it unless someone comes back.
  pub readonly eligible_from: List<Size>,
}

// `at` is the party's index in the ranking.
pub fn Roll.new(past: History, at: Size) -> Roll {
  require at < past.ranking.size

  members = past.ranking[at].members[..]
  attendance = members.map(member => Attendance(past, member.id))
  whole_until =
    attendance.min_by(each => each.first_left_at())?.first_left_at() else past.steps.size
  has_returns = attendance.any(each => not each.absences.is_empty())

  // Every step has the same pools in the same order.
  eligible_from =
    past.steps[0].rounds.map(round => first_eligible_step(members, attendance, round.pool))
  Roll { members, attendance, whole_until, has_returns, eligible_from }
}

fn first_eligible_step(members: [Entry], attendance: [Attendance], pool: Pool) -> Size {
  var step: Size = 0
  for at, member in members {
    if not qualifies(member, pool) { step = max(step, attendance[at].first_left_at()) }
  }

  step
}

pub fn Roll.size_at(self, step: Size) -> Int {
  if step < @whole_until { @members.size } else { @attendance.count(each => each.covers(step)) }
}

// Whether everyone who was there in a step qualified for the round at `index`, which is for `pool`.
pub fn Roll.is_eligible(self, step: Size, index: Size, pool: Pool) -> Bool {
  if step < @eligible_from[index] { return false }
  not @has_returns
    or every at, member in @members { qualifies(member, pool) or not @attendance[at].covers(step) }
}
