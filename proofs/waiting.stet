// Why a withdrawal removes only those named, and leaves the rest of the waiting order as it was.

part of lottery

proof fn line_has_those_who_wait(ranked: [Party]) {
  claim every id: Text {
    waiting_line(ranked).any(party => party.has(id))
      == any party in ranked { party.won_in is none and party.has(id) }
  }
}

proof fn only_they_leave(before: [Party], after: [Party], ids: [Text]) {
  require seating.only_promotes(after_leaving(before, ids), after)
  claim seating.keeps_all_but(before, after, ids)
  claim every party in after {
    every member in party.members { not ids.has(member.id) }
  }

  claim every id: Text {
    if is_winner(before, id) { ids.has(id) or is_winner(after, id) }
  }
}

proof fn one_more_leaves(
  start: [Party],
  before: [Party],
  after: [Party],
  ids: [Text],
  id: Text,
  at: Int,
) {
  require before == after_leaving(start, ids), after.size == before.size, 0 <= at < after.size
  require after[at].won_in == before[at].won_in
  require after[at].members == before[at].members.filter(member => member.id != id)
  require every other, party in start {
    other == at or (not party.has(id) and after[other] == before[other])
  }

  claim after == after_leaving(start, ids + [id])

  prove every other, party in start {
    after[other].members == staying(party.members, ids + [id])
  } by {
    stays_twice(party.members, ids, id)
  }
}

proof fn stays_twice(members: [Entry], ids: [Text], id: Text) {
  claim staying(members, ids + [id]) == staying(members, ids).filter(member => member.id != id)
  claim if members.all(member => member.id != id) {
    staying(members, ids + [id]) == staying(members, ids)
  }
}

proof fn line_is_kept(before: [Party], after: [Party], ids: [Text], won: [Text]) {
  require seating.only_promotes(after_leaving(before, ids), after), seating.keeps_links(after)
  require every id: Text { won.has(id) == is_winner(after, id) }
  claim waiting_line(after) == line_without(waiting_line(before), ids, won)

  prove every at, party in before { keeps_its_turn(party, after[at], ids, won) } by {
    striking_out(party.members, ids, won)
  }

  each_keeps_its_turn(before, after, ids, won)
}

spec fn keeps_its_turn(before: Party, after: Party, ids: [Text], won: [Text]) -> Bool {
  rest = ids_of(before.members).filter(id => not ids.has(id) and not won.has(id))
  after.waits() == (before.waits() and rest.size > 0)
    and if after.waits() { ids_of(after.members) == rest }
}

proof fn striking_out(members: [Entry], ids: [Text], won: [Text]) {
  spec rest = ids_of(members).filter(id => not ids.has(id) and not won.has(id))
  claim if staying(members, ids).all(member => won.has(member.id)) { rest.size == 0 }
  claim if staying(members, ids).all(member => not won.has(member.id)) {
    rest == ids_of(staying(members, ids))
  }
}

proof fn each_keeps_its_turn(before: [Party], after: [Party], ids: [Text], won: [Text]) {
  require after.size == before.size
  require every at, party in before { keeps_its_turn(party, after[at], ids, won) }
  claim waiting_line(after) == line_without(waiting_line(before), ids, won)

  if before.size > 0 {
    last = before.size - 1
    each_keeps_its_turn(before[..last], after[..last], ids, won)

    // The last party can only add to the end of the old line.
    line_grows_at_the_end(before)

    // The same goes for the new one.
    line_grows_at_the_end(after)

    // Striking ids out of that party leaves those above it alone.
    striking_out_one_more(waiting_line(before[..last]), ids_of(before[last].members), ids, won)
  }
}

proof fn line_grows_at_the_end(ranked: [Party]) {
  require ranked.size > 0

  spec last = ranked[ranked.size - 1]
  spec above = waiting_line(ranked[..ranked.size - 1])

  claim waiting_line(ranked) == if last.waits() { above + [ids_of(last.members)] } else { above }
}

proof fn striking_out_one_more(line: [List<Text>], party: List<Text>, ids: [Text], won: [Text]) {
  spec rest = party.filter(id => not ids.has(id) and not won.has(id))
  spec above = line_without(line, ids, won)

  claim line_without(line + [party], ids, won) == if rest.size > 0 { above + [rest] } else { above }
}
