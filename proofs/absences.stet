// Why the history's absences stay true, and say which steps an entry took part in.

part of history

spec fn listed_for(absences: Map<Text, List<Absence>>, id: Text) -> [Absence] {
  if absences.get(id) is some(ended) { ended } else { [] }
}

spec fn has_true_absences(
  absences: Map<Text, List<Absence>>,
  withdrawn_at: Map<Text, Size>,
  steps: [Step],
) -> Bool {
  opaque
  every id: Text {
    are_true_absences(listed_for(absences, id), withdrawn_at.get(id), steps, id)
  }
}

// The entry's absence that ends when these ids come back, if one does.
spec fn ended_by(ids: [Text], step: Size, withdrawn_at: Map<Text, Size>, id: Text) -> [Absence] {
  if ids.has(id) and withdrawn_at.get(id) is some(left_at) {
    [Absence { left_at, returned_at: step }]
  } else {
    []
  }
}

proof fn absences_stay_true(
  past: History,
  step: Step,
  absences: Map<Text, List<Absence>>,
  withdrawn_at: Map<Text, Size>,
) {
  spec now = Size(past.steps.size)

  require every id in step.withdrawn { not past.withdrawn_at.has(id) }
  require every id in step.returning() { past.withdrawn_at.has(id) }
  require every id: Text {
    withdrawn_at.get(id)
      == if step.returning().has(id) {
        none
      } else if step.withdrawn.has(id) {
        some(now)
      } else {
        past.withdrawn_at.get(id)
      }
  }

  require every id: Text {
    listed_for(absences, id)
      == listed_for(past.absences, id) + ended_by(step.returning(), now, past.withdrawn_at, id)
  }

  claim has_true_absences(absences, withdrawn_at, past.steps + [step])

  prove every id: Text {
    are_true_absences(listed_for(absences, id), withdrawn_at.get(id), past.steps + [step], id)
  } by {
    ended = listed_for(past.absences, id)
    prove are_true_absences(ended, past.withdrawn_at.get(id), past.steps, id)
    if step.returning().has(id) {
      ends_an_absence(
        ended,
        Absence { left_at: past.withdrawn_at[id], returned_at: now },
        past.steps,
        step,
        id,
      )
    } else if step.withdrawn.has(id) {
      begins_an_absence(ended, now, past.steps, step, id)
    } else {
      keeps_its_absences(ended, past.withdrawn_at.get(id), past.steps, step, id)
    }
  }
}

proof fn ends_an_absence(ended: [Absence], last: Absence, steps: [Step], step: Step, id: Text) {
  require are_true_absences(ended, last.left_at, steps, id), last.returned_at == steps.size
  require step.returning().has(id), not step.withdrawn.has(id)
  claim are_true_absences(ended + [last], none, steps + [step], id)
}

proof fn begins_an_absence(ended: [Absence], now: Size, steps: [Step], step: Step, id: Text) {
  require are_true_absences(ended, none, steps, id), now == steps.size
  require not step.returning().has(id), step.withdrawn.has(id)
  claim are_true_absences(ended, now, steps + [step], id)
}

proof fn keeps_its_absences(
  ended: [Absence],
  away_since: Size?,
  steps: [Step],
  step: Step,
  id: Text,
) {
  require are_true_absences(ended, away_since, steps, id)
  require not step.returning().has(id), not step.withdrawn.has(id)
  claim are_true_absences(ended, away_since, steps + [step], id)
}

pub proof fn knows_the_absences(past: History, id: Text) {
  claim are_true_absences(past.absences_of(id), past.withdrawn_at.get(id), past.steps, id)
  claim if past.withdrawn_at.get(id) is some(at) {
    at < past.steps.size and past.steps[at].withdrawn.has(id)
  }

  claim are_apart(past.absences_of(id), past.withdrawn_at.get(id) else past.steps.size)

  prove are_true_absences(past.absences_of(id), past.withdrawn_at.get(id), past.steps, id)
}

proof fn is_away_when_absent(past: History, id: Text, end: Int) {
  require 0 <= end <= past.steps.size
  decreases end
  claim withdrawn_in(past.course[..end]).has(id)
    == ((past.withdrawn_at.get(id) is some(left_at) and left_at < end)
      or any absence in past.absences_of(id) { absence.left_at < end <= absence.returned_at })

  knows_the_absences(past, id)
  if end > 0 {
    is_away_when_absent(past, id, end - 1)
    who_is_away_next(past.course, end - 1, id)
    unfold are_true_absences(past.absences_of(id), past.withdrawn_at.get(id), past.steps, id)
    prove past.course[end - 1].step == past.steps[end - 1]
  }
}

proof fn who_is_away_next(course: [Stage], at: Int, id: Text) {
  require 0 <= at < course.size
  claim withdrawn_in(course[..at + 1]).has(id)
    == (course[at].step.withdrawn.has(id)
      or (withdrawn_in(course[..at]).has(id) and not course[at].step.returning().has(id)))

  prove course[..at + 1][..at] == course[..at]
}

pub proof fn knows_who_is_away(past: History) {
  claim every id: Text {
    withdrawn_in(past.course).has(id) == past.withdrawn_at.has(id)
  }

  prove every id: Text {
    withdrawn_in(past.course).has(id) == past.withdrawn_at.has(id)
  } by {
    knows_the_absences(past, id)
    is_away_when_absent(past, id, past.steps.size)
  }
}

pub proof fn takes_part_unless_absent(past: History, id: Text, step: Int) {
  claim past.takes_part(id, step)
    == (0 <= step < (past.withdrawn_at.get(id) else past.steps.size)
      and every absence in past.absences_of(id) {
        step < absence.left_at or step >= absence.returned_at
      })

  knows_the_absences(past, id)
  if 0 <= step < past.steps.size { is_away_when_absent(past, id, step + 1) }
}

// Nobody withdraws before they've entered, or in the same step.
pub proof fn leaves_after_entering(past: History, places: Places, id: Text, at: Int, step: Int) {
  require are_true_steps(past.course, places), past.party_of.get(id) == at
  require 0 <= step < past.steps.size, past.steps[step].withdrawn.has(id)
  claim past.entered_at[at] < step

  earlier = past.course[..step]
  members_are_those_left(earlier, places)
  prove is_true_step(past.course[step], earlier, places)
  prove every other, party in parties_after(earlier) {
    if party.has(id) { other == at }
  }
}
