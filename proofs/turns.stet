// Why a tally's turns still sum up its times when one is added.

part of turns

proof fn starts_a_turn(turns: [Turn], times: [Turn], time: Turn) {
  require sums_up(turns, times), time.repeated is none
  require every turn in turns { not are_alike(turn, time) }
  claim sums_up(turns + [time], times + [time])

  filter_none(times, earlier => are_alike(earlier, time))
}

proof fn counts_one_more(before: [Turn], times: [Turn], after: [Turn], time: Turn, at: Int) {
  require sums_up(before, times), 0 <= at < before.size, are_alike(before[at], time)
  require after.size == before.size,
    every other in 0..before.size { other == at or after[other] == before[other] }
  require after[at] == Turn { ..before[at], repeated: after[at].repeated }
  require after[at].repeated is some(repeated)
    and repeated.last_step == time.step
    and repeated.times == before[at].times() + 1
    and repeated.are_all_withdrawals
      == (time.occasion is :draw_or_withdrawal and before[at].is_only_of_withdrawals())
  claim sums_up(after, times + [time])

  prove times.any(earlier => are_alike(earlier, time))

  alike = times.filter(earlier => are_alike(earlier, before[at]))
  prove counts_its_times(before[at], times) and alike.has(Turn { ..before[at], repeated: none })
  prove before[at].is_only_of_withdrawals()
    == alike.all(each => each.occasion is :draw_or_withdrawal)
  prove counts_its_times(after[at], times + [time])
  prove every other in 0..after.size {
    if other != at { counts_its_times(after[other], times + [time]) }
  }
}
