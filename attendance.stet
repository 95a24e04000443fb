// The steps in which an entry took part.

import ./history { Absence, History }

pub type Attendance {
  pub readonly absences: [Absence],
  // The step in which the entry last left, or the number of steps if it isn't withdrawn.
  pub readonly until: Size,
}
  claim history.are_apart(@absences, @until)

pub fn Attendance.new(past: History, id: Str) -> Attendance {
  claim result.is_of(past, id)

  prove every step in 0..past.steps.size {
    past.takes_part(id, step)
      == is_there(past.absences_of(id), past.withdrawn_at.get(id) else past.steps.size, step)
  } by {
    history.takes_part_unless_absent(past, id, step)
  }

  Attendance {
    absences: past.absences_of(id),
    until: past.withdrawn_at.get(id) else past.steps.size,
  }
}

// The rest of this file is only for proofs.

pub spec fn is_there(absences: [Absence], until: Int, step: Int) -> Bool {
  step < until
    and every absence in absences { step < absence.left_at or step >= absence.returned_at }
}

pub spec fn Attendance.is_of(self, past: History, id: Str) -> Bool {
  @absences == history.listed_for(past.absences, id)
    and @until == (past.withdrawn_at.get(id) else past.steps.size)
    and every step in 0..past.steps.size {
      past.takes_part(id, step) == is_there(@absences, @until, step)
    }
}
