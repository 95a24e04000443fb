// Why a draw is held exactly if it can be, and ranks the right parties.

part of lottery

proof fn order_of_entries_is_ignored(
  places: Places,
  a: [Entry],
  b: [Entry],
  numbers: RandomNumbers,
) {
  require is_permutation(a, b)
  claim can_replay(places, a, numbers) == can_replay(places, b, numbers)
  claim are_sound(places, a) == are_sound(places, b)
  claim has_low_numbers(a, numbers) == has_low_numbers(b, numbers)
  claim every ranked: List<RankedParty> {
    is_the_draw(ranked, a, numbers) == is_the_draw(ranked, b, numbers)
  }

  claim every stage: Stage {
    is_the_draw(stage.arrivals, a, numbers) == is_the_draw(stage.arrivals, b, numbers)
  }

  prove every lineup: Lineup {
    are_the_parties(lineup.parties, a) == are_the_parties(lineup.parties, b)
  }
}

proof fn any_lineup_decides(lineup: List<List<Entry>>, entries: [Entry], numbers: RandomNumbers) {
  require are_the_parties(lineup, entries)
  claim has_enough_numbers(entries, numbers) == ranking.can_rank(weights_of(lineup), numbers)

  prove every other: Lineup {
    if are_the_parties(other.parties, entries) { other.parties == lineup }
  } by {
    parties.has_one_lineup(other.parties, lineup, entries)
  }
}

proof fn shows_the_draw(
  ranked: [RankedParty],
  way: Drawing,
  entries: [Entry],
  numbers: RandomNumbers,
) {
  require way.gives(ranked, entries, numbers), ranking.has_no_repeats(way.drawn, way.lineup.size)
  require every party in 0..way.lineup.size {
    any each in way.drawn { each.party == party }
  }

  claim is_the_draw(ranked, entries, numbers) and ranks_everyone(ranked, entries)

  prove every members in way.lineup {
    any party in ranked { party.members == members }
  }
}

proof fn nobody_had_won(seats: Seating, before: [Party]) {
  require every party in before { party.won_in is none }
  require seats.passes_over_fairly(before), seats.puts_reserves_first(before)
  require seating.keeps_within(before, seats.parties, seats.places)
  claim seats.has_filled_fairly([])
}

proof fn starts_the_course(stage: Stage, start: [Party], entries: [Entry], numbers: RandomNumbers) {
  spec places = stage.places

  require stage.step.withdrawn == [], stage.step.late is none, stage.step.places is none
  require stage.step.reinstated is none
  require is_the_draw(stage.arrivals, entries, numbers), inputs.has_sound_reserves(places, entries)
  require start.size == stage.arrivals.size
  require every at, party in start {
    party.members == stage.arrivals[at].members and party.won_in is none
  }

  require stage.step.rounds.size == seating.round_count(places),
    seating.are_true_rounds(stage.step.rounds, start, places)

  claim is_the_course([stage], places, entries, numbers)
    and everyone_in([stage], entries) == entries
  claim parties_after([stage]) == seating.after_rounds(start, places, seating.round_count(places))

  history.goes_on_truly([], stage, start, places)
}

proof fn low_numbers_rank_the_parties(
  lineup: [List<Entry>],
  entries: [Entry],
  numbers: RandomNumbers,
) {
  require parties.has_rising_ids(entries), are_the_parties(lineup, entries)
  claim if has_low_numbers(entries, numbers) { ranking.can_rank(weights_of(lineup), numbers) }

  if has_low_numbers(entries, numbers) {
    parties.joins_up_again(lineup, entries)
    linking_adds_no_tickets(lineup)
    ranking.low_numbers_are_enough(weights_of(lineup), numbers)
  }
}

proof fn linking_adds_no_tickets(lineup: [List<Entry>]) {
  require every members in lineup { members.size > 0 }

  spec everyone = lineup.flat_map(members => members)

  claim lineup.size <= everyone.size
    and weights_of(lineup).sum() <= everyone.sum(entry => entry.weight)

  if lineup.last() is some(last) { linking_adds_no_tickets(lineup[..lineup.size - 1]) }
}

proof fn returned_links_leave_no_strangers(
  ranked: [RankedParty],
  entries: [Entry],
  numbers: RandomNumbers,
) {
  require is_the_draw(ranked, entries, numbers),
    parties.has_rising_ids(entries),
    has_returned_links(entries)
  claim every party in ranked { parties.is_by_choice(party.members) }

  prove every way: Drawing {
    if way.gives(ranked, entries, numbers) {
      every party in ranked { parties.is_by_choice(party.members) }
    }
  } by {
    parties.are_all_by_choice(way.lineup, entries)
  }
}

proof fn draw_has_its_entries(ranked: [RankedParty], entries: [Entry], numbers: RandomNumbers) {
  spec has_them = (ranked.size == 0 or entries.size > 0) and every entry in entries {
    any party in ranked { party.members.has(entry) }
  }

  require is_the_draw(ranked, entries, numbers)

  claim has_them

  prove every way: Drawing {
    if way.gives(ranked, entries, numbers) { has_them }
  } by {
    ranking.draws_every_party(way.drawn, weights_of(way.lineup), numbers)
    prove every members in way.lineup {
      any party in ranked { party.members == members }
    }

    if ranked.size > 0 { prove entries.has(way.lineup[0][0]) }
  }
}
