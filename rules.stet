// The terms that a lottery's claims are written in, and the rules that compare several calls.
// Nothing here is compiled.

part of lottery

// Whether a new draw can be held.
pub spec fn can_draw(places: Places, entries: [Entry], numbers: RandomNumbers) -> Bool {
  can_replay(places, entries, numbers) and has_returned_links(entries)
}

// Whether a recorded draw can be held again. Its links needn't be returned.
pub spec fn can_replay(places: Places, entries: [Entry], numbers: RandomNumbers) -> Bool {
  are_sound(places, entries) and has_enough_numbers(entries, numbers)
}

pub spec fn are_sound(places: Places, entries: [Entry]) -> Bool {
  entries.all_distinct(entry => entry.id)
    and inputs.has_sound_reserves(places, entries)
    and parties.has_known_links(entries)
}

// The numbers are in range, and for each entry there's one that's too low ever to be skipped.
pub spec fn has_low_numbers(entries: [Entry], numbers: RandomNumbers) -> Bool {
  tickets = entries.sum(entry => entry.weight)
  (every number in numbers.values { 0 <= number < numbers.below })
    and numbers.values.count(number => number <= numbers.below - tickets) >= entries.size
}

spec fn has_enough_numbers(entries: [Entry], numbers: RandomNumbers) -> Bool {
  opaque
  any lineup: Lineup {
    are_the_parties(lineup.parties, entries)
      and ranking.can_rank(weights_of(lineup.parties), numbers)
  }
}

// Unlike a plain list, this can be of any length where `any` or `every` goes over it.
spec data Lineup { parties: List<List<Entry>> }

// These are the entries' parties, each with its lowest weight, in the order that the numbers give.
pub spec fn is_the_draw(ranked: [RankedParty], entries: [Entry], numbers: RandomNumbers) -> Bool {
  opaque
  any way: Drawing { way.gives(ranked, entries, numbers) }
}

// The parties in id order, and the order in which they came out.
spec data Drawing { lineup: List<List<Entry>>, drawn: List<Drawn> }

spec fn Drawing.gives(
  self,
  ranked: [RankedParty],
  entries: [Entry],
  numbers: RandomNumbers,
) -> Bool {
  are_the_parties(@lineup, entries)
    and ranking.can_rank(weights_of(@lineup), numbers)
    and ranking.is_the_ranking(@drawn, weights_of(@lineup), numbers)
    and ranked.size == @drawn.size
    and every at, each in @drawn {
      @lineup.get(each.party) == ranked[at].members and ranked[at].pick == each.pick
    }
}

// Each entry is in one party, and no link crosses between them.
spec fn ranks_everyone(ranked: [RankedParty], entries: [Entry]) -> Bool {
  opaque
  groups = ranked.map(party => party.members)
  parties.share_out(groups, entries)
    and parties.are_separate(groups)
    and every members in groups { parties.has_rising_ids(members) }
}

// The draw and each later step are what the rules give for what was supplied.
spec fn is_the_course(
  course: [Stage],
  places: Places,
  entries: [Entry],
  numbers: RandomNumbers,
) -> Bool {
  course.size > 0
    and is_the_draw(course[0].arrivals, entries, numbers)
    and are_true_steps(course, places)
    and every stage in course { ranks_its_batch(stage, places) }
}

// A late batch has to be fit for a new draw, and its parties are ranked as that draw's would be.
spec fn ranks_its_batch(stage: Stage, places: Places) -> Bool {
  opaque
  if stage.step.late is some(batch) {
    parties.has_rising_ids(batch.entries)
      and can_draw(places, batch.entries, batch.numbers)
      and is_the_draw(stage.arrivals, batch.entries, batch.numbers)
  }
}

// The draw's entries, and then all the late ones.
spec fn everyone_in(course: [Stage], entries: [Entry]) -> [Entry] {
  entries + course.flat_map(stage => late_entries_of(stage.step))
}

spec fn late_entries_of(step: Step) -> List<Entry> {
  if step.late is some(batch) { batch.entries } else { [] }
}

// Whether an id was ever entered, even if it has withdrawn.
pub spec fn Lottery.was_entered(self, id: Text) -> Bool {
  parties.has_id(everyone_in(@history.course, @entries), id)
}

// Whether an entry is in the lottery, and hasn't withdrawn.
pub spec fn Lottery.has_entry(self, entry: Entry) -> Bool {
  any party in @seating.parties { party.members.has(entry) }
}

pub spec fn Lottery.has_id(self, id: Text) -> Bool {
  any party in @seating.parties { party.has(id) }
}

// Whether an id was entered and has withdrawn, and nobody in its party holds a place.
pub spec fn Lottery.can_reinstate(self, id: Text) -> Bool {
  history.can_return(@seating.parties, @history.ranking, id)
}

// An account names the entry's own party and pick, and its turns, absences and outcome are true.
pub spec fn Lottery.bears_out(self, told: Account) -> Bool {
  opaque
  @history.ranking.get(told.rank - 1) is some(party)
    and told.party == ids_of(party.members)
    and told.party.has(told.id)
    and told.pick == party.pick
    and told.entered_at == @history.entered_at[told.rank - 1]
    and explain.are_true_turns(told.turns, @history, @places, told.id, told.rank - 1)
    and history.are_true_absences(told.absences, away_since(told.outcome), @history.steps, told.id)
    and @has_outcome(told.id, told.outcome)
}

spec fn away_since(outcome: Outcome) -> Size? {
  if outcome is :withdrew(step) { step } else { none }
}

// `winners` is what winners() returns, and `line` is what waiting() does.
pub spec fn Lottery.has_outcome(self, id: Text, outcome: Outcome) -> Bool {
  winners = seating.winning_ids(@seating.parties)
  line = waiting_line(@seating.parties)
  (outcome is :won(_)) == winners.has(id)
    and (outcome is :waiting(_)) == line.any(party => party.has(id))
    and match outcome {
      :won(pool) => any party in @seating.parties {
        party.has(id) and party.won_in is some(index) and pool == seating.pool_in(@places, index)
      }
      :waiting(position) => line.get(position - 1) is some(party) and party.has(id)
      :withdrew(step) => @history.steps.get(step) is some(left) and left.withdrawn.has(id)
    }
}

spec fn leads_to(party_of: Map<Text, Size>, ranked: [Party]) -> Bool {
  every at, party in ranked {
    every member in party.members { party_of.get(member.id) == at }
  }
}

// `ids` has each member of a party that has won since `before`, once.
spec fn lists_new_winners(ids: [Text], before: [Party], after: [Party]) -> Bool {
  ids.all_distinct(id => id) and every id: Text {
    ids.has(id) == (is_winner(after, id) and not is_winner(before, id))
  }
}

// A waiting order with some ids struck out. A party keeps its turn while any member is left.
pub spec fn line_without(line: [List<Text>], left: [Text], won: [Text]) -> [List<Text>] {
  line
    .map(party => party.filter(id => not left.has(id) and not won.has(id)))
    .filter(party => party.size > 0)
}

// Those who win or wait are exactly those who entered and haven't withdrawn, or have come back.
pub proof fn only_withdrawal_removes_an_entry(drawn: Lottery) {
  claim every id: Text {
    drawn.has_id(id)
      == (drawn.was_entered(id) and not history.withdrawn_in(drawn.history.course).has(id))
  }

  history.knows_who_is_left(drawn.history, drawn.places)
  prove every id: Text { drawn.history.party_of.has(id) == drawn.was_entered(id) } by {
    knows_every_entry(drawn, id)
  }

  history.knows_who_is_away(drawn.history)
}

// There are never more winners than places that were set at some step, in all or in any reserve. So
// only a cut can leave more winners than places.
pub proof fn every_place_was_given(drawn: Lottery) {
  claim any stage in drawn.history.course {
    seating.places_held(drawn.seating.parties) <= stage.places.total
  }

  claim every index in 0..drawn.places.reserves.size {
    any stage in drawn.history.course {
      stage.places.reserves.get(index) is some(reserve)
        and seating.places_won_in(drawn.seating.parties, index) <= reserve.places
    }
  }

  total_was_set(drawn.history.course)
  prove every index in 0..drawn.places.reserves.size {
    any stage in drawn.history.course {
      stage.places.reserves.get(index) is some(reserve)
        and seating.places_won_in(drawn.seating.parties, index) <= reserve.places
    }
  } by {
    reserve_was_set(drawn.history.course, index)
  }
}

// This holds after the draw, and after any later steps.
pub proof fn linked_entries_share_their_outcome(drawn: Lottery, a: Entry, b: Entry) {
  require drawn.has_entry(a), drawn.has_entry(b), a.links.has(b.id)
  claim drawn.winners().has(a.id) == drawn.winners().has(b.id)
}

pub proof fn submission_order_is_ignored(
  places: Places,
  a: [Entry],
  b: [Entry],
  numbers: RandomNumbers,
) {
  require is_permutation(a, b)
  claim if draw(places, a, numbers) returns one { identical(draw(places, b, numbers), one) }

  parties.has_one_id_order(a, b)
}

// Adding numbers at the end never changes a pick that the earlier numbers made. `kept` may be too
// few for a ranking, so this compares any two that go on from them, of a draw or of a late batch.
pub proof fn more_numbers_change_no_pick(
  entries: [Entry],
  kept: RandomNumbers,
  numbers: RandomNumbers,
  ranked: [RankedParty],
  other_numbers: RandomNumbers,
  other: [RankedParty],
) {
  require ranking.goes_on_from(numbers, kept), is_the_draw(ranked, entries, numbers)
  require ranking.goes_on_from(other_numbers, kept), is_the_draw(other, entries, other_numbers)
  claim every at, party in ranked {
    if party.pick.number_index < kept.values.size { other.get(at) == party }
  }

  prove every way: Drawing {
    every other_way: Drawing {
      if way.gives(ranked, entries, numbers) and other_way.gives(other, entries, other_numbers) {
        every at, party in ranked {
          if party.pick.number_index < kept.values.size { other.get(at) == party }
        }
      }
    }
  } by {
    parties.has_one_lineup(way.lineup, other_way.lineup, entries)
    ranking.keeps_its_picks(
      weights_of(way.lineup),
      kept,
      numbers,
      way.drawn,
      other_numbers,
      other_way.drawn,
    )
  }
}
