// How many of some entries were there at any step, found without going through them all.

import ./attendance { Attendance, is_there }
import ./history { History }
import ./inputs { Entry }
import ./seating { Pool, belongs, qualifies }

// At any step, that's all of them, less the times that one had left, plus the times that one had
// come back.
pub type Headcount { size: Size, left_at: List<Size>, returned_at: List<Size> }
  claim @left_at.is_sorted() and @returned_at.is_sorted()
  claim @size > 0 or (@left_at.is_empty() and @returned_at.is_empty())

// This leaves out those who qualify for the pool `except`, if there is one.
pub fn Headcount.new(past: History, entries: [Entry], except: read Pool? = none) -> Headcount {
  claim every step in 0..past.steps.size {
    result.there_at(step)
      == entries.count(entry => is_counted(entry, except) and past.takes_part(entry.id, step))
  }

  var size: Size = 0, left_at = List<Size>(), returned_at = List<Size>()
  for done, entry in entries {
    invariant size <= done and every step in 0..past.steps.size {
      size - count_by(left_at, step) + count_by(returned_at, step) == entries[..done].count(
        each => is_counted(each, except) and past.takes_part(each.id, step)
      )
    }

    if except is some(pool) and qualifies(entry, pool) { continue }
    size += 1
    note_absences(edit left_at, edit returned_at, past, entry.id)
  }

  // In most parties nobody has left, and even an empty sort would add to the time of their
  // accounts.
  if not left_at.is_empty() { left_at.sort() }
  if not returned_at.is_empty() { returned_at.sort() }
  Headcount { size, left_at, returned_at }
}

fn note_absences(edit left_at: List<Size>, edit returned_at: List<Size>, past: History, id: Str) {
  claim every step in 0..past.steps.size {
    count_by(left_at, step) - count_by(returned_at, step)
      == count_by(old left_at, step)
        - count_by(old returned_at, step)
        + Int(not past.takes_part(id, step))
  }

  attendance = Attendance(past, id)
  for done, absence in attendance.absences {
    invariant every step in 0..past.steps.size {
      count_by(left_at, step) - count_by(returned_at, step)
        == count_by(old left_at, step)
          - count_by(old returned_at, step)
          + Int(not is_there(attendance.absences[..done], past.steps.size, step))
    }

    left_at.push(absence.left_at)
    returned_at.push(absence.returned_at)
  }

  if attendance.until < past.steps.size { left_at.push(attendance.until) }
}

pub fn Headcount.count_at(self, step: Size) -> Int {
  claim result == @there_at(step)

  @size - times_by(@left_at, step) + times_by(@returned_at, step)
}

pub fn Headcount.is_empty_at(self, step: Size) -> Bool {
  claim result == (@there_at(step) <= 0)

  @size == 0 or @count_at(step) <= 0
}

// Some of them are there from the step `from` up to this one, which is at most `end`. They can't
// all be away until they've left as often as they had arrived by `from`. If any came back after
// `from`, some may be there for longer.
pub fn Headcount.surely_occupied_until(self, from: Size, end: Size) -> Size {
  proved require from <= end
  claim from <= result <= end and every step in from..result { @there_at(step) > 0 }

  if @size == 0 { return from }
  arrivals = @size + times_by(@returned_at, from)
  proof counts_up_to(@left_at, arrivals - 1)
  last_leaves = @left_at.get(arrivals - 1) else return end
  last_leaves.clamp(from, end)
}

fn times_by(steps: [Size], last: Size) -> Int {
  proved require steps.is_sorted()
  claim result == count_by(steps, last)

  steps.partition_point(step => step <= last)
}

// The rest of this file is only for proofs.

pub spec fn Headcount.there_at(self, step: Int) -> Int {
  @size - count_by(@left_at, step) + count_by(@returned_at, step)
}

pub spec fn is_counted(entry: Entry, except: Pool?) -> Bool {
  if except is some(pool) { not belongs(entry, pool) }
}

spec fn count_by(steps: [Size], last: Int) -> Int { steps.count(step => step <= last) }

proof fn counts_up_to(steps: [Size], at: Int) {
  require steps.is_sorted(), at >= 0
  claim every last: Int {
    (count_by(steps, last) > at) == (at < steps.size and steps[at] <= last)
  }

  if steps.size > 0 { counts_up_to(steps[..steps.size - 1], at) }
}
