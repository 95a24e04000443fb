// How many of some entries were there at any step, found without going through them all.

import ./attendance { Attendance, is_there }

// At any step, that's all of them, less the times that one had left, plus the times that one had
// come back. Add each entry, and then sort it.
pub type Headcount {
  pub readonly size: Size = 0,
  left_at: List<Size> = [],
  returned_at: List<Size> = [],
}

pub fn Headcount.new() -> Headcount {
  claim result.size == 0 and every step: Int { result.there_at(step) == 0 }

  Headcount {}
}

// `steps` is how many there have been.
pub fn Headcount.add(edit self, entry: Attendance, steps: Size) {
  claim @size == old @size + 1
  claim every step in 0..steps {
    @there_at(step) == (old self).there_at(step) + Int(is_there(entry.absences, entry.until, step))
  }

  @size += 1
  for done, absence in entry.absences {
    invariant @left_at == old @left_at + entry.absences[..done].map(each => each.left_at)
    invariant @returned_at
      == old @returned_at + entry.absences[..done].map(each => each.returned_at)

    @left_at.push(absence.left_at)
    @returned_at.push(absence.returned_at)
  }

  if entry.until < steps { @left_at.push(entry.until) }
}

pub fn Headcount.sort(edit self) {
  claim @is_sorted() and every step: Int { @there_at(step) == (old self).there_at(step) }

  @left_at.sort()
  @returned_at.sort()
}

pub fn Headcount.count_at(self, step: Size) -> Int {
  proved require @is_sorted()
  claim result == @there_at(step)

  @size - times_by(@left_at, step) + times_by(@returned_at, step)
}

// They can't all be away until they've left as often as they had arrived by `from`. This is the
// first step from `from` on at which they had, so it's `from` itself exactly if none is there.
pub fn Headcount.all_gone_at(self, from: Size) -> Size? {
  proved require @is_sorted()
  claim (result == from) == (@there_at(from) <= 0 or @size == 0)
  claim if result is some(first) { first >= from }
  claim every step: Size {
    if step >= from and (result is none or result is some(first) and step < first) {
      @there_at(step) > 0
    }
  }

  if @size == 0 { return from }
  arrivals = @size + times_by(@returned_at, from)
  max(from, try @left_at.get(arrivals - 1))
}

fn times_by(steps: [Size], last: Size) -> Int {
  proved require steps.is_sorted()
  claim result == steps.count(step => step <= last)

  steps.partition_point(step => step <= last)
}

// The rest of this file is only for proofs.

pub spec fn Headcount.there_at(self, step: Int) -> Int {
  @size - @left_at.count(each => each <= step) + @returned_at.count(each => each <= step)
}

pub spec fn Headcount.is_sorted(self) -> Bool { @left_at.is_sorted() and @returned_at.is_sorted() }
