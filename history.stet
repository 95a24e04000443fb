// What happened in a lottery, in enough detail to explain each outcome.

part proofs/absences, proofs/history

import ./inputs { Batch, Entry, Places, can_replace }
import ./parties { are_separate, has_id }
import ./ranking { Pick }
import ./seating { Offer, Party, Round, after_leaving, after_rounds, round_count, staying }

// A party as it was drawn, with any members who have withdrawn since.
pub data RankedParty { members: List<Entry>, pick: Pick }

// Step 0 is the draw. Each later one has what was supplied for it, in just one of these fields, and
// the rounds that followed.
pub data Step {
  // In id order.
  withdrawn: List<Text>,
  // Its entries are in id order too.
  late: Batch? = none,
  places: Places? = none,
  // In id order. It's optional so that the other kinds of step are written without it.
  reinstated: List<Text>? = none,
  rounds: List<Round>,
}

// A step's kind, with what was supplied for it. The draw is like a withdrawal of nobody.
pub type Supplied =
  | withdrawal([Text])
  | late_entries(read Batch)
  | new_places(read Places)
  | reinstatement([Text])

// A record can be forged with a step of several kinds. It's taken for the first of those here, and
// an audit then finds that it doesn't come out as recorded.
pub fn supplied_for(step: Step) -> Supplied {
  if step.late is some(batch) { return :late_entries(batch) }
  if step.places is some(places) { return :new_places(places) }
  if step.reinstated is some(ids) { return :reinstatement(ids) }
  :withdrawal(step.withdrawn)
}

// The step in which an entry withdrew, and the one in which it then came back.
pub data Absence { left_at: Size, returned_at: Size }

pub type History {
  pub readonly ranking: List<RankedParty>,
  pub readonly steps: List<Step>,
  // The step in which each party in the ranking entered.
  pub readonly entered_at: List<Size>,
  // Where each entry's party is in the ranking, counting from 0.
  pub readonly party_of: Map<Text, Size>,
  // The step at which each entry that's now withdrawn last left.
  pub readonly withdrawn_at: Map<Text, Size> = Map(),
  // The absences that have ended, in order, for each entry that has any.
  pub readonly absences: Map<Text, List<Absence>> = Map(),
  pub readonly course: ProofOnly<List<Stage>>,
}
  claim @steps.size > 0 and @course.size == @steps.size
  claim every at, stage in @course { stage.step == @steps[at] }
  claim @ranking == ranking_in(@course) and @entered_at.size == @ranking.size
  claim every at, first in @entered_at { first < @steps.size and enters_in(@course, at, first) }
  claim every at, party in @ranking {
    every member in party.members { @party_of.get(member.id) == at }
  }

  claim every id, at in @party_of { at < @ranking.size and has_id(@ranking[at].members, id) }
  claim has_true_absences(@absences, @withdrawn_at, @steps)

pub fn History.new(
  places: ProofOnly<Places>,
  take ranking: List<RankedParty>,
  take draw: List<Round>,
) -> History {
  proved require are_separate(ranking.map(party => party.members))
  claim result.course
    == [Stage { step: Step { withdrawn: [], rounds: old draw }, arrivals: old ranking, places }]
  claim result.ranking == old ranking

  var party_of = Map<Text, Size>()
  note_parties(edit party_of, ranking, 0)
  entered_at = List.filled(ranking.size, Size(0))
  step = Step { withdrawn: [], rounds: draw }
  spec stage = Stage { step, arrivals: ranking, places }
  History { ranking, steps: [step], entered_at, party_of, course: proof_only([stage]) }
}

// Notes where the members of each party are, from this index of the ranking down.
fn note_parties(edit party_of: Map<Text, Size>, ranking: [RankedParty], from: Size) {
  proved require from <= ranking.size and are_separate(ranking.map(party => party.members))
  proved require finds_parties(party_of, ranking, from)
  claim finds_parties(party_of, ranking, ranking.size)

  for at in from..ranking.size {
    for member_at, member in ranking[at].members {
      invariant finds_parties(party_of, ranking, at)
      invariant every other in ranking[at].members[..member_at] { party_of.get(other.id) == at }

      party_of[member.id] = at
    }
  }
}

// `arrivals` are the parties that entered in this step, in rank order.
pub fn History.add(edit self, take step: Step, take arrivals: List<RankedParty> = []) {
  proved require every id in step.withdrawn { not @withdrawn_at.has(id) }
  proved require are_rising(step.returning())
  proved require every id in step.returning() { @withdrawn_at.has(id) }
  proved require are_separate((@ranking + arrivals).map(party => party.members))
  claim @ranking == old @ranking + old arrivals and @steps == old @steps + [old step]
  claim @course == old @course + [next_stage(old @course, old step, old arrivals)]

  spec stage = next_stage(@course, step, arrivals)
  proof enters_as_before(@course, stage, @entered_at)
  @course = proof_only(@course + [stage])

  from = @ranking.size
  @entered_at.grow_by(arrivals.size, @steps.size)
  @ranking.append(arrivals)
  note_parties(edit @party_of, @ranking, from)

  note_withdrawals(edit @withdrawn_at, step.withdrawn, @steps.size)
  if step.reinstated is some(ids) {
    note_returns(edit @withdrawn_at, edit @absences, ids, @steps.size)
  }

  proof absences_stay_true(old self, step, @absences, @withdrawn_at)
  @steps.push(step)
}

fn note_withdrawals(edit withdrawn_at: Map<Text, Size>, ids: [Text], step: Size) {
  claim every id: Text {
    withdrawn_at.get(id) == if ids.has(id) { some(step) } else { (old withdrawn_at).get(id) }
  }

  for done, id in ids {
    invariant every other: Text {
      withdrawn_at.get(other)
        == if ids[..done].has(other) { some(step) } else { (old withdrawn_at).get(other) }
    }

    withdrawn_at[id] = step
  }
}

fn note_returns(
  edit withdrawn_at: Map<Text, Size>,
  edit absences: Map<Text, List<Absence>>,
  ids: [Text],
  step: Size,
) {
  proved require are_rising(ids) and every id in ids { withdrawn_at.has(id) }
  claim every id: Text {
    withdrawn_at.get(id) == if ids.has(id) { none } else { (old withdrawn_at).get(id) }
  }

  claim every id: Text {
    listed_for(absences, id)
      == listed_for(old absences, id) + ended_by(ids, step, old withdrawn_at, id)
  }

  for done, id in ids {
    invariant every other: Text {
      withdrawn_at.get(other)
        == if ids[..done].has(other) { none } else { (old withdrawn_at).get(other) }
    }

    invariant every other: Text {
      listed_for(absences, other)
        == listed_for(old absences, other) + ended_by(ids[..done], step, old withdrawn_at, other)
    }

    absences.get_or_insert(id, []).push(Absence { left_at: withdrawn_at[id], returned_at: step })
    withdrawn_at.swap_remove(id)
  }
}

// The ids of a withdrawal or a reinstatement, as its step has them.
pub fn in_order(ids: [Text]) -> List<Text> {
  claim lists_in_order(result, ids)

  var listed = ids.sorted()
  listed.dedup()
  listed
}

// The parties of the draw itself, which are at the top of the ranking.
pub fn History.drawn_first(self) -> [RankedParty] {
  claim result == @course[0].arrivals

  proof draw_is_at_the_top(self)
  @ranking[..@entered_at.find_where(step => step > 0) else @ranking.size]
}

pub fn History.absences_of(self, id: Str) -> [Absence] {
  claim result == listed_for(@absences, id)

  ended = @absences.get(id) else return []
  ended
}

// Whether two entries left and came back in the same steps.
pub fn History.has_same_absences(self, one: Str, other: Str) -> Bool {
  @withdrawn_at.get(one) == @withdrawn_at.get(other) and @absences_of(one) == @absences_of(other)
}

// The rest of this file is only for proofs. It's rules 5 to 8 of README.md.

// A step, the parties that entered in it, and the numbers that its rounds kept to. A lottery's
// course has one for each step.
pub spec data Stage { step: Step, arrivals: List<RankedParty>, places: Places }

pub spec fn next_stage(course: [Stage], step: Step, arrivals: [RankedParty]) -> Stage {
  require course.size > 0

  Stage { step, arrivals, places: step.places else course[course.size - 1].places }
}

// Each step's parties rank below all the earlier ones.
pub spec fn ranking_in(course: [Stage]) -> [RankedParty] {
  course.flat_map(stage => stage.arrivals)
}

// The party at this index of the ranking is there from the step `first` on.
pub spec fn enters_in(course: [Stage], at: Int, first: Int) -> Bool {
  every end in 0..=course.size { (first < end) == (at < ranking_in(course[..end]).size) }
}

// Who is left in each party after some steps, and who holds the places. This doesn't read the
// steps' rounds, but works them out for itself.
pub spec fn parties_after(course: [Stage]) -> [Party] {
  claim result.size == ranking_in(course).size

  last = course.last() else return []
  earlier = course[..course.size - 1]
  start = last.lines_up(parties_after(earlier), ranking_in(earlier))
  after_rounds(start, last.places, round_count(last.places))
}

// The parties as a step's rounds begin. `ranked` has those in `before`, as they were drawn.
pub spec fn Stage.lines_up(self, before: [Party], ranked: [RankedParty]) -> [Party] {
  claim result.size == before.size + @arrivals.size

  earlier = if @step.reinstated is some(ids) {
    after_returning(before, ranked, ids)
  } else {
    after_leaving(before, @step.withdrawn)
  }

  earlier + all_waiting(@arrivals)
}

// The parties once some entries have come back to them.
pub spec fn after_returning(before: [Party], ranked: [RankedParty], ids: [Text]) -> [Party] {
  opaque

  claim result.size == before.size
  claim every at, party in before { result[at] == rejoined(party, ranked.get(at), ids) }

  range_list(0, before.size).map(at => rejoined(before[at], ranked.get(at), ids))
}

// A party that anyone comes back to is waiting, and has its members in the order that it first did.
pub spec fn rejoined(party: Party, drawn: RankedParty?, ids: [Text]) -> Party {
  if drawn is some(whole) and whole.members.any(member => ids.has(member.id)) {
    Party { members: whole.members.filter(member => ids.has(member.id) or party.has(member.id)) }
  } else {
    party
  }
}

pub spec fn Step.returning(self) -> [Text] {
  if @reinstated is some(ids) { ids } else { [] }
}

pub spec fn all_waiting(ranked: [RankedParty]) -> [Party] {
  ranked.map(party => Party { members: party.members })
}

// `places` are the draw's.
pub spec fn are_true_steps(course: [Stage], places: Places) -> Bool {
  every at, stage in course {
    can_replace(stage.places, places) and is_true_step(stage, course[..at], places)
  }
}

// What was supplied for the step is allowed. Then come the rounds.
pub spec fn is_true_step(stage: Stage, earlier: [Stage], places: Places) -> Bool {
  opaque
  is_allowed(stage, earlier, places)
    and stage.step.rounds.size == round_count(stage.places)
    and seating.are_true_rounds(
      stage.step.rounds,
      stage.lines_up(parties_after(earlier), ranking_in(earlier)),
      stage.places,
    )
}

// After the draw, each step does one thing: some parties enter who never had before, the places get
// other numbers, some entries come back who can, or some entries leave who were still there.
pub spec fn is_allowed(stage: Stage, earlier: [Stage], places: Places) -> Bool {
  step = stage.step
  last = earlier.last()
    else return step.withdrawn.size == 0
      and step.late is none
      and step.places is none
      and step.reinstated is none
      and stage.places == places

  if step.late is not none {
    step.withdrawn.size == 0
      and step.places is none
      and step.reinstated is none
      and stage.places == last.places
      and stage.arrivals.size > 0
      and are_new(stage.arrivals, ranking_in(earlier))
  } else if step.places is some(changed) {
    step.withdrawn.size == 0
      and step.reinstated is none
      and stage.arrivals.size == 0
      and stage.places == changed
      and changed != last.places
  } else if step.reinstated is some(ids) {
    step.withdrawn.size == 0
      and stage.arrivals.size == 0
      and stage.places == last.places
      and ids.size > 0
      and are_rising(ids)
      and every id in ids { can_return(parties_after(earlier), ranking_in(earlier), id) }
  } else {
    stage.arrivals.size == 0
      and stage.places == last.places
      and step.withdrawn.size > 0
      and are_rising(step.withdrawn)
      and every id in step.withdrawn {
        any party in parties_after(earlier) { party.has(id) }
      }
  }
}

// The id was entered and has withdrawn, and nobody in its party holds a place.
pub spec fn can_return(now: [Party], ranked: [RankedParty], id: Text) -> Bool {
  opaque
  is_ranked(ranked, id) and every at, party in now {
    not party.has(id)
      and if ranked.get(at) is some(drawn) and has_id(drawn.members, id) {
        not party.holds_places()
      }
  }
}

pub spec fn are_new(arrivals: [RankedParty], ranked: [RankedParty]) -> Bool {
  every party in arrivals {
    every member in party.members { not is_ranked(ranked, member.id) }
  }
}

pub spec fn is_ranked(ranked: [RankedParty], id: Text) -> Bool {
  any party in ranked { has_id(party.members, id) }
}

// What one round of one step had to offer.
pub spec fn History.offer_at(self, step: Int, index: Int) -> Offer {
  require 0 <= step < @steps.size

  stage = @course[step]
  start = stage.lines_up(parties_after(@course[..step]), ranking_in(@course[..step]))
  seating.offer_in(after_rounds(start, stage.places, index), stage.places, index)
}

// Whether an entry wasn't withdrawn when a step's rounds were held.
pub spec fn History.takes_part(self, id: Str, step: Int) -> Bool {
  opaque
  0 <= step < @steps.size and not withdrawn_in(@course[..step + 1]).has(id)
}

// Everyone who withdrew in these steps, and hasn't come back since.
pub spec fn withdrawn_in(course: [Stage]) -> [Text] {
  last = course.last() else return []
  withdrawn_in(course[..course.size - 1]).filter(id => not last.step.returning().has(id))
    + last.step.withdrawn
}

// An entry's absences have each step in which it left or came back, and no other. `away_since` is
// the start of one that hasn't ended.
pub spec fn are_true_absences(
  ended: [Absence],
  away_since: Size?,
  steps: [Step],
  id: Text,
) -> Bool {
  opaque
  until: Int = away_since else steps.size
  are_apart(ended, until)
    and (away_since is none or until < steps.size)
    and every at, step in steps {
      step.withdrawn.has(id) == (at == until or any absence in ended { absence.left_at == at })
        and step.returning().has(id) == any absence in ended { absence.returned_at == at }
    }
}

// Each absence ends after it began, before the next begins, and before the step `until`.
pub spec fn are_apart(ended: [Absence], until: Int) -> Bool {
  (every absence in ended { absence.left_at < absence.returned_at < until })
    and every j in 0..ended.size {
      every i in 0..j { ended[i].returned_at < ended[j].left_at }
    }
}

// `listed` has each of the ids once, in order.
pub spec fn lists_in_order(listed: [Text], ids: [Text]) -> Bool {
  are_rising(listed) and (every id in listed { ids.has(id) }) and every id in ids { listed.has(id) }
}

pub spec fn are_rising(ids: [Text]) -> Bool {
  every j in 0..ids.size {
    every i in 0..j { ids[i] < ids[j] }
  }
}
