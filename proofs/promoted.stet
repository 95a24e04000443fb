// Why a step returns just the new winners, and nobody is listed twice.

part of lottery

spec fn has_each_id_once(ranked: [Party]) -> Bool {
  (every party in ranked { ids_of(party.members).all_distinct(id => id) })
    and every j in 0..ranked.size {
      every i in 0..j {
        every member in ranked[i].members { not ranked[j].has(member.id) }
      }
    }
}

proof fn course_has_each_id_once(course: [Stage], places: Places, everyone: [Entry]) {
  require are_true_steps(course, places), ranks_everyone(ranking_in(course), everyone)
  claim has_each_id_once(parties_after(course))

  history.members_are_those_left(course, places)
  unfold ranks_everyone(ranking_in(course), everyone)
  prove every at, party in parties_after(course) { parties.has_rising_ids(party.members) } by {
    stays_in_order(ranking_in(course)[at].members, history.withdrawn_in(course))
  }

  prove every at, party in parties_after(course) {
    every member in party.members { ranking_in(course)[at].members.has(member) }
  }
}

proof fn promoting_hides_no_repeat(before: [Party], after: [Party]) {
  require seating.only_promotes(before, after), has_each_id_once(after)
  claim has_each_id_once(before)
}

proof fn stays_in_order(members: [Entry], ids: [Text]) {
  require parties.has_rising_ids(members)
  claim parties.has_rising_ids(staying(members, ids))
}

proof fn nobody_wins_twice(drawn: Lottery) {
  claim seating.winning_ids(drawn.seating.parties).all_distinct(id => id)

  course = drawn.history.course
  course_has_each_id_once(course, drawn.places, everyone_in(course, drawn.entries))
  lists_no_winner_twice(drawn.seating.parties)
}

proof fn lists_no_winner_twice(ranked: [Party]) {
  require has_each_id_once(ranked)
  claim seating.winning_ids(ranked).all_distinct(id => id)
  claim every id in seating.winning_ids(ranked) {
    any party in ranked { party.has(id) }
  }

  if ranked.size > 0 { lists_no_winner_twice(ranked[..ranked.size - 1]) }
}

proof fn joins_without_repeats<T: Exact, U: Exact>(items: [T], piece: fn(T) -> List<U>) {
  require every item in items { piece(item).all_distinct(each => each) }
  require every j in 0..items.size {
    every i in 0..j {
      every each in piece(items[i]) { not piece(items[j]).has(each) }
    }
  }

  claim items.flat_map(piece).all_distinct(each => each)

  if items.size > 0 { joins_without_repeats(items[..items.size - 1], piece) }
}

spec fn awarded_in(round: Round) -> List<Text> { round.awards.flat_map(award => award.ids) }

proof fn round_awards_its_winners(offer: seating.Offer, index: Size, round: Round) {
  require offer.is_recorded_in(round), has_each_id_once(offer.parties)
  claim lists_new_winners(awarded_in(round), offer.parties, offer.taken_up(index))

  unfold offer.is_recorded_in(round)
  joins_without_repeats(round.awards, award => award.ids)
  prove every id: Text {
    awarded_in(round).has(id)
      == any at, party in offer.parties { offer.seats(at) and party.has(id) }
  }
}

proof fn rounds_award_their_winners(rounds: [Round], before: [Party], places: Places) {
  require rounds.size <= seating.round_count(places),
    seating.are_true_rounds(rounds, before, places)
  require has_each_id_once(before)
  claim lists_new_winners(
    rounds.flat_map(round => awarded_in(round)),
    before,
    seating.after_rounds(before, places, rounds.size),
  )

  if rounds.last() is some(last) {
    index = rounds.size - 1
    between = seating.after_rounds(before, places, index)
    after = seating.after_rounds(before, places, rounds.size)
    rounds_award_their_winners(rounds[..index], before, places)
    round_awards_its_winners(seating.offer_in(between, places, index), Size(index), last)

    // Without this lemma, an importer's search can reach its limit.
    new_winners_add_up(rounds[..index], last, before, between, after)
  }
}

proof fn new_winners_add_up(
  earlier: [Round],
  last: Round,
  before: [Party],
  between: [Party],
  after: [Party],
) {
  spec first = earlier.flat_map(round => awarded_in(round))
  spec second = awarded_in(last)

  require seating.only_promotes(before, between), lists_new_winners(first, before, between)
  require seating.only_promotes(between, after), lists_new_winners(second, between, after)

  claim lists_new_winners(first + second, before, after)

  prove every id in first { not second.has(id) }
}

proof fn promotes_the_new_winners(before: [Party], after: [Party], ids: [Text], promoted: [Text]) {
  spec left = after_leaving(before, ids)

  require seating.only_promotes(left, after), lists_new_winners(promoted, left, after)

  claim lists_new_winners(promoted, before, after)
}
