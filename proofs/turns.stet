// Why a tally's turns still sum up its times when one is added.

part of turns

proof fn starts_a_turn(turns: [Turn], times: [Turn], time: Turn) {
  require sums_up(turns, times), time.repeated is none
  require every turn in turns { not are_alike(turn, time) }
  claim sums_up(turns + [time], times + [time])

  unfold sums_up(turns, times)
  prove every first in first_of_each(times) { not are_alike(first, time) }
  prove every earlier in times { not are_alike(earlier, time) }
  prove first_of_each(times + [time]) == first_of_each(times) + [time]
  filter_none(times, earlier => are_alike(earlier, time))
  prove counts_its_times(time, times + [time])
  prove every turn in turns { counts_its_times(turn, times + [time]) } by {
    keeps_its_count(turn, times, time)
  }
}

proof fn counts_one_more(before: [Turn], times: [Turn], after: [Turn], time: Turn, at: Int) {
  require sums_up(before, times), 0 <= at < before.size, are_alike(before[at], time)
  require after.size == before.size,
    every other in 0..before.size { other == at or after[other] == before[other] }
  require after[at] == Turn { ..before[at], repeated: after[at].repeated }
  require after[at].repeated is some(repeated)
    and repeated.last_step == time.step
    and repeated.times == before[at].times() + 1
  claim sums_up(after, times + [time])

  unfold sums_up(before, times)
  prove are_alike(first_of_each(times)[at], time)
  prove times.any(earlier => are_alike(earlier, time))
  prove first_of_each(times + [time]) == first_of_each(times)
  prove after.map(turn => Turn { ..turn, repeated: none })
    == before.map(turn => Turn { ..turn, repeated: none })
  filter_same(
    times,
    earlier => are_alike(earlier, before[at]),
    earlier => are_alike(earlier, after[at]),
  )
  prove times.filter(earlier => are_alike(earlier, before[at])).size == before[at].times()
  prove counts_its_times(after[at], times + [time])
  prove every other in 0..after.size {
    if other != at { counts_its_times(after[other], times + [time]) }
  } by {
    keeps_its_count(before[other], times, time)
  }
}

proof fn keeps_its_count(turn: Turn, times: [Turn], time: Turn) {
  require counts_its_times(turn, times), not are_alike(turn, time)
  claim counts_its_times(turn, times + [time])
}

pub proof fn has_only_its_times(turns: [Turn], times: [Turn]) {
  require sums_up(turns, times)
  claim every turn in turns {
    any time in times { time.decision == turn.decision }
  }

  unfold sums_up(turns, times)
  prove every at, turn in turns { first_of_each(times)[at].decision == turn.decision }
}
