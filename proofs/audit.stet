// Why an audit passes exactly the true records: the rules allow only one result.

part of lottery

proof fn sorts_back(drawn: Lottery, members: [Entry], sorted: [Entry]) {
  require members == drawn.history.ranking.flat_map(party => party.members)
  require is_permutation(sorted, members)
  require every j in 0..sorted.size {
    every i in 0..j { sorted[i].id <= sorted[j].id }
  }

  claim sorted == drawn.entries

  groups = drawn.history.ranking.map(party => party.members)
  flat_map_same(drawn.history.ranking, party => party.members, groups, group => group)
  parties.joins_up_again(groups, drawn.entries)
  permutation_sorted(sorted, drawn.entries, (a, b) => a.id < b.id)
}

proof fn has_one_draw(
  one: [RankedParty],
  other: [RankedParty],
  entries: [Entry],
  numbers: RandomNumbers,
) {
  require is_the_draw(one, entries, numbers), is_the_draw(other, entries, numbers)
  claim one == other

  prove every way: Drawing {
    every other_way: Drawing {
      if way.gives(one, entries, numbers) and other_way.gives(other, entries, numbers) {
        one == other
      }
    }
  } by {
    parties.has_one_lineup(way.lineup, other_way.lineup, entries)
  }
}

proof fn the_ranking_decides(record: Record, ranked: List<RankedParty>) {
  require is_the_draw(ranked, record.entries, record.numbers)
  claim record.has_true_results() == record.follows_from(ranked)

  prove every other: List<RankedParty> {
    if is_the_draw(other, record.entries, record.numbers) { other == ranked }
  } by {
    has_one_draw(other, ranked, record.entries, record.numbers)
  }
}

proof fn true_step_can_be_made(drawn: Lottery, steps: [Step], at: Int) {
  require 0 < at < steps.size, drawn.history.steps == steps[..at]
  claim if are_true_steps(steps, drawn.history.ranking, drawn.places) {
    steps[at].withdrawn.size > 0 and every id in steps[at].withdrawn { drawn.has_id(id) }
  }
}

proof fn true_step_comes_out(drawn: Lottery, steps: [Step], at: Int) {
  spec made = drawn.history.steps

  require 0 <= at < steps.size

  claim if are_true_steps(steps, drawn.history.ranking, drawn.places)
      and at < made.size
      and made[..at] == steps[..at]
      and (at == 0 or history.lists_in_order(made[at].withdrawn, steps[at].withdrawn)) {
    made[at] == steps[at]
  }

  if are_true_steps(steps, drawn.history.ranking, drawn.places)
      and at < made.size
      and made[..at] == steps[..at]
      and (at == 0 or history.lists_in_order(made[at].withdrawn, steps[at].withdrawn)) {
    history.has_one_true_step(made[at], steps[at], steps[..at], drawn.history.ranking, drawn.places)
  }
}

proof fn has_one_true_result(a: Record, b: Record) {
  require a.places == b.places, is_permutation(a.entries, b.entries), a.numbers == b.numbers
  require a.steps.map(step => step.withdrawn) == b.steps.map(step => step.withdrawn)
  require a.has_true_results(), b.has_true_results()
  claim a.ranking == b.ranking
    and a.steps == b.steps
    and a.winners == b.winners
    and a.waiting == b.waiting

  order_of_entries_is_ignored(a.places, a.entries, b.entries, a.numbers)
  prove every ranked: List<RankedParty> {
    if is_the_draw(ranked, a.entries, a.numbers) {
      a.follows_from(ranked) and b.follows_from(ranked) and a.steps == b.steps
    }
  } by {
    the_ranking_decides(a, ranked)
    the_ranking_decides(b, ranked)
    history.has_one_true_course(a.steps, b.steps, ranked, a.places)
  }
}
