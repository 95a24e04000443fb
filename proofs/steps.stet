// Why a lottery still follows the rules after each kind of step, and why late entries harm nobody.

part of lottery

// The rounds of `step` are those that the rules give for these parties and numbers.
spec fn holds_rounds(step: Step, start: [Party], places: Places) -> Bool {
  step.rounds.size == seating.round_count(places)
    and seating.are_true_rounds(step.rounds, start, places)
}

spec fn when_filled(start: [Party], places: Places) -> [Party] {
  seating.after_rounds(start, places, seating.round_count(places))
}

// The rules allow this as the next step, whatever its rounds are, and those start from these
// parties.
spec fn Lottery.allows(self, step: Step, arrivals: [RankedParty], start: [Party]) -> Bool {
  stage = history.next_stage(@history.course, step, arrivals)
  everyone = everyone_in(@history.course, @entries) + late_entries_of(step)
  history.is_allowed(stage, @history.course, @places)
    and ranks_its_batch(stage, @places)
    and inputs.can_replace(stage.places, @places)
    and start == stage.lines_up(@seating.parties, @history.ranking)
    and ranks_everyone(@history.ranking + arrivals, everyone)
    and parties.has_known_links(everyone)
}

// The step is allowed, and `seats` has its change but not yet its rounds.
spec fn Lottery.has_begun(self, step: Step, arrivals: [RankedParty], seats: Seating) -> Bool {
  @allows(step, arrivals, seats.parties)
    and seats.places == (step.places else @seating.places)
    and seats.entered == (@history.ranking + arrivals).map(party => party.members)
}

// A lottery's claims still hold with these in place of its own seating and history.
spec fn Lottery.goes_on_with(self, seats: Seating, past: History) -> Bool {
  everyone = everyone_in(past.course, @entries)
  is_the_course(past.course, @places, @entries, @numbers)
    and seats.parties == parties_after(past.course)
    and seats.places == past.course[past.course.size - 1].places
    and seats.wastes_nothing()
    and seats.entered == past.ranking.map(party => party.members)
    and ranks_everyone(past.course[0].arrivals, @entries)
    and ranks_everyone(past.ranking, everyone)
    and parties.has_known_links(everyone)
    and seating.keeps_links(seats.parties)
    and leads_to(past.party_of, seats.parties)
}

proof fn takes_a_step(drawn: Lottery, step: Step, arrivals: [RankedParty], start: [Party]) {
  spec past = drawn.history
  spec stage = history.next_stage(past.course, step, arrivals)
  spec course = past.course + [stage]
  spec after = when_filled(start, stage.places)
  spec everyone = everyone_in(past.course, drawn.entries) + late_entries_of(step)

  require drawn.allows(step, arrivals, start), holds_rounds(step, start, stage.places)

  claim is_the_course(course, drawn.places, drawn.entries, drawn.numbers)
  claim parties_after(course) == after and everyone_in(course, drawn.entries) == everyone
  claim parties.are_separate((past.ranking + arrivals).map(party => party.members))
  claim every id in step.withdrawn { not past.withdrawn_at.has(id) }
  claim every id in step.returning() { past.withdrawn_at.has(id) }
  claim lists_new_winners(step.rounds.flat_map(round => awarded_in(round)), start, after)

  knows_who_can_withdraw(drawn, step.withdrawn)
  prove every id in step.returning() { past.withdrawn_at.has(id) } by {
    knows_who_can_return(drawn, id)
  }

  // The earlier stages don't depend on the new one.
  history.goes_on_truly(past.course, stage, start, drawn.places)

  course_has_each_id_once(course, drawn.places, everyone)
  promoting_hides_no_repeat(start, after)
  rounds_award_their_winners(step.rounds, start, stage.places)
}

proof fn knows_who_can_withdraw(drawn: Lottery, ids: [Text]) {
  spec past = drawn.history

  claim every id in ids {
    drawn.has_id(id) == (past.party_of.has(id) and not past.withdrawn_at.has(id))
  }

  history.knows_who_is_left(past, drawn.places)
  prove every id in ids {
    drawn.has_id(id) == (past.party_of.has(id) and not past.withdrawn_at.has(id))
  } by {
    if past.party_of.get(id) is some(at) {
      prove drawn.seating.parties[at].has(id) == not past.withdrawn_at.has(id)
    }
  }
}

proof fn begins_a_withdrawal(drawn: Lottery, ids: [Text], step: Step, seats: Seating) {
  require ids.size > 0, every id in ids { drawn.has_id(id) }
  require history.lists_in_order(step.withdrawn, ids), step.late is none, step.places is none
  require step.reinstated is none
  require seats.has_same_quotas(drawn.seating),
    seats.parties == after_leaving(drawn.seating.parties, ids)
  claim drawn.has_begun(step, [], seats)

  history.leave_in_any_order(drawn.seating.parties, ids, step.withdrawn)
  prove every id in step.withdrawn { drawn.has_id(id) }
}

proof fn repeats_are_found(drawn: Lottery, entries: [Entry], repeats: [Entry]) {
  require repeats == entries.filter(entry => drawn.history.party_of.has(entry.id))
  claim if every entry in entries { not drawn.was_entered(entry.id) } {
    entries + repeats == entries
  } else {
    not (entries + repeats).all_distinct(entry => entry.id)
  }

  prove every entry in entries {
    drawn.history.party_of.has(entry.id) == drawn.was_entered(entry.id)
  } by {
    knows_every_entry(drawn, entry.id)
  }
}

// A batch is fit to be added, and these are its parties.
spec fn Lottery.can_take(self, batch: Batch, ranked: [RankedParty]) -> Bool {
  parties.has_rising_ids(batch.entries)
    and can_draw(@places, batch.entries, batch.numbers)
    and is_the_draw(ranked, batch.entries, batch.numbers)
    and ranks_everyone(ranked, batch.entries)
    and every entry in batch.entries { not @was_entered(entry.id) }
}

proof fn begins_a_batch(drawn: Lottery, step: Step, ranked: [RankedParty], seats: Seating) {
  require step.withdrawn == [], step.places is none, step.reinstated is none
  require step.late is some(batch) and batch.entries.size > 0 and drawn.can_take(batch, ranked)
  require seats.places == drawn.seating.places
  require seats.parties == drawn.seating.parties + history.all_waiting(ranked)
  require seats.entered == drawn.seating.entered + ranked.map(party => party.members)
  claim drawn.has_begun(step, ranked, seats)

  before = everyone_in(drawn.history.course, drawn.entries)
  batches_join(drawn.history.ranking, before, ranked, late_entries_of(step))
  history.nobody_leaves(drawn.seating.parties)
}

proof fn harms_nobody_earlier(before: Seating, late: [Party], seats: Seating) {
  spec earlier = before.parties

  require before.wastes_nothing(), every party in late { party.won_in is none }
  require seats.places == before.places, seats.parties == when_filled(earlier + late, seats.places)
  require seats.has_filled_fairly(earlier + late)

  claim earlier.is_prefix_of(seats.parties) and seats.has_filled_fairly(earlier)
  claim seating.winning_ids(earlier).is_prefix_of(seating.winning_ids(seats.parties))
  claim waiting_line(earlier).is_prefix_of(waiting_line(seats.parties))
  claim every id: Text { is_winner(earlier + late, id) == is_winner(earlier, id) }

  waiting_parties_hold_nothing(seats, earlier, late)
  earlier_parties_stay(earlier, late, seats.places, seating.round_count(seats.places))
}

// Neither batch has an id of the other's, or a link to one.
proof fn batches_join(
  ranked: [RankedParty],
  entries: [Entry],
  below: [RankedParty],
  late: [Entry],
) {
  require ranks_everyone(ranked, entries), parties.has_known_links(entries)
  require ranks_everyone(below, late), parties.has_known_links(late)
  require every entry in late { not parties.has_id(entries, entry.id) }
  claim ranks_everyone(ranked + below, entries + late) and parties.has_known_links(entries + late)
  claim parties.are_separate((ranked + below).map(party => party.members))
  claim history.are_new(below, ranked) and (late.size == 0 or below.size > 0)

  one = ranked.map(party => party.members)
  other = below.map(party => party.members)
  parties.join_as_strangers(one, entries, other, late)
}

proof fn waiting_parties_hold_nothing(seats: Seating, earlier: [Party], late: [Party]) {
  require every party in late { party.won_in is none }
  require seats.has_filled_fairly(earlier + late)
  claim seats.has_filled_fairly(earlier)
  claim every id: Text { is_winner(earlier + late, id) == is_winner(earlier, id) }

  seating.adds_no_winners(earlier, late)
}

// No earlier party fitted in the empty places, and late entries free none.
proof fn earlier_parties_stay(earlier: [Party], late: [Party], places: Places, count: Int) {
  spec after = seating.after_rounds(earlier + late, places, count)

  require every party in late { party.won_in is none }
  require every party in earlier {
    if party.waits() {
      party.members.size > places.total - seating.places_held(earlier)
    }
  }

  require 0 <= count <= seating.round_count(places)
  decreases count

  claim every at, party in earlier { after[at] == party }
  claim seating.places_held(after) >= seating.places_held(earlier)

  if count > 0 {
    earlier_parties_stay(earlier, late, places, count - 1)

    offer =
      seating.offer_in(seating.after_rounds(earlier + late, places, count - 1), places, count - 1)

    // Each round can only leave less room than there was before the batch.
    seating.room_goes_to_winners(offer, Size(count - 1), offer.parties.size)
  }
}

proof fn parties_follow_the_ranking(past: History, places: Places, everyone: [Entry]) {
  require are_true_steps(past.course, places), ranks_everyone(past.ranking, everyone)
  claim seating.keeps_links(parties_after(past.course))
    and leads_to(past.party_of, parties_after(past.course))

  history.members_are_those_left(past.course, places)
  unfold ranks_everyone(past.ranking, everyone)
}

proof fn total_was_set(course: [Stage]) {
  require course.size > 0
  claim any stage in course {
    seating.places_held(parties_after(course)) <= stage.places.total
  }

  last = course[course.size - 1]
  earlier = course[..course.size - 1]
  step_keeps_within(last, parties_after(earlier), ranking_in(earlier))
  if earlier.size > 0 { total_was_set(earlier) }
}

proof fn reserve_was_set(course: [Stage], index: Int) {
  require course.size > 0, every stage in course { 0 <= index < stage.places.reserves.size }
  claim any stage in course {
    stage.places.reserves.get(index) is some(reserve)
      and seating.places_won_in(parties_after(course), index) <= reserve.places
  }

  last = course[course.size - 1]
  earlier = course[..course.size - 1]
  step_keeps_within(last, parties_after(earlier), ranking_in(earlier))
  if earlier.size > 0 { reserve_was_set(earlier, index) }
}

proof fn step_keeps_within(stage: Stage, before: [Party], ranked: [RankedParty]) {
  spec start = stage.lines_up(before, ranked)

  claim seating.keeps_within(before, when_filled(start, stage.places), stage.places)

  late = history.all_waiting(stage.arrivals)
  if stage.step.reinstated is some(ids) {
    history.returning_adds_no_winners(before, ranked, ids)
    seating.adds_no_winners(after_returning(before, ranked, ids), late)
  } else {
    seating.leaving_adds_no_winners(before, stage.step.withdrawn)
    seating.adds_no_winners(after_leaving(before, stage.step.withdrawn), late)
  }

  seating.rounds_keep_within(start, stage.places, seating.round_count(stage.places))
}
