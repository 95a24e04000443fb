// Why the history's absences stay true, and say which steps an entry took part in.

part of history

pub spec fn listed_for(absences: Map<Text, List<Absence>>, id: Text) -> [Absence] {
  if absences.get(id) is some(ended) { ended } else { [] }
}

spec fn has_true_absences(
  absences: Map<Text, List<Absence>>,
  withdrawn_at: Map<Text, Size>,
  steps: [Step],
) -> Bool {
  opaque
  every id: Text {
    are_true_absences(listed_for(absences, id), withdrawn_at.get(id), steps, id)
  }
}

// The entry's absence that ends when these ids come back, if one does.
spec fn ended_by(ids: [Text], step: Size, withdrawn_at: Map<Text, Size>, id: Text) -> [Absence] {
  if ids.has(id) and withdrawn_at.get(id) is some(left_at) {
    [Absence { left_at, returned_at: step }]
  } else {
    []
  }
}

proof fn absences_stay_true(
  past: History,
  step: Step,
  absences: Map<Text, List<Absence>>,
  withdrawn_at: Map<Text, Size>,
) {
  spec now = Size(past.steps.size)

  require every id in step.withdrawn { not past.withdrawn_at.has(id) }
  require every id in step.returning() { past.withdrawn_at.has(id) }
  require every id: Text {
    withdrawn_at.get(id)
      == if step.returning().has(id) {
        none
      } else if step.withdrawn.has(id) {
        some(now)
      } else {
        past.withdrawn_at.get(id)
      }
  }

  require every id: Text {
    listed_for(absences, id)
      == listed_for(past.absences, id) + ended_by(step.returning(), now, past.withdrawn_at, id)
  }

  claim has_true_absences(absences, withdrawn_at, past.steps + [step])
}

pub proof fn knows_the_absences(past: History, id: Text) {
  claim are_true_absences(listed_for(past.absences, id), past.withdrawn_at.get(id), past.steps, id)
  claim if past.withdrawn_at.get(id) is some(at) {
    at < past.steps.size and past.steps[at].withdrawn.has(id)
  }

  claim are_apart(listed_for(past.absences, id), past.withdrawn_at.get(id) else past.steps.size)
}

proof fn is_away_when_absent(past: History, id: Text, end: Int) {
  require 0 <= end <= past.steps.size
  decreases end
  claim withdrawn_in(past.course[..end]).has(id)
    == ((past.withdrawn_at.get(id) is some(left_at) and left_at < end)
      or any absence in listed_for(past.absences, id) {
        absence.left_at < end <= absence.returned_at
      })

  knows_the_absences(past, id)
  if end > 0 { is_away_when_absent(past, id, end - 1) }
}

pub proof fn knows_who_is_away(past: History) {
  claim every id: Text {
    withdrawn_in(past.course).has(id) == past.withdrawn_at.has(id)
  }

  prove every id: Text {
    withdrawn_in(past.course).has(id) == past.withdrawn_at.has(id)
  } by {
    is_away_when_absent(past, id, past.steps.size)
  }
}

pub proof fn takes_part_unless_absent(past: History, id: Text, step: Int) {
  claim past.takes_part(id, step)
    == (0 <= step < (past.withdrawn_at.get(id) else past.steps.size)
      and every absence in listed_for(past.absences, id) {
        step < absence.left_at or step >= absence.returned_at
      })

  if 0 <= step < past.steps.size { is_away_when_absent(past, id, step + 1) }
}

// Nobody withdraws before they've entered, or in the same step.
pub proof fn leaves_after_entering(past: History, places: Places, id: Text, at: Int, step: Int) {
  require are_true_steps(past.course, places), past.party_of.get(id) == at
  require 0 <= step < past.steps.size, past.steps[step].withdrawn.has(id)
  claim past.entered_at[at] < step

  earlier = past.course[..step]
  members_are_those_left(earlier, places)
  prove is_true_step(past.course[step], earlier, places)
  prove every other, party in parties_after(earlier) {
    if party.has(id) { other == at }
  }
}
