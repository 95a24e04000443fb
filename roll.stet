// Who was in one party at each step: how many they were, and which rounds they were eligible for.

import ./headcount { Headcount }
import ./history { History }
import ./inputs { Entry }
import ./seating { Pool, belongs, qualifies }

pub type Roll {
  pub readonly members: [Entry],
  everyone: Headcount,
  // For each round. The party is eligible for it whenever all of these are away.
  unqualified: List<Unqualified>,
}

// The members who don't qualify for a round. The whole party needn't be counted a second time.
type Unqualified = everyone | just(Headcount)

// `at` is the party's index in the ranking.
pub fn Roll.new(past: History, at: Size) -> Roll {
  require at < past.ranking.size
  claim result.members == past.ranking[at].members and result.holds_for(past)

  members = past.ranking[at].members[..]

  // Every step has the same pools in the same order.
  unqualified = past.steps[0].rounds.map(round => find_unqualified(past, members, round.pool))
  Roll { members, everyone: Headcount(past, members), unqualified }
}

fn find_unqualified(past: History, members: [Entry], pool: Pool) -> Unqualified {
  claim are_the_unqualified(result, members, past, pool)

  if not members.any(member => qualifies(member, pool)) { return :everyone }
  :just(Headcount(past, members, except: pool))
}

pub fn Roll.size_at(self, past: ProofOnly<History>, step: Size) -> Int {
  proved require @holds_for(past) and step < past.steps.size
  claim result == @members.count(member => past.takes_part(member.id, step))

  @everyone.count_at(step)
}

// Whether all who were there at this step qualified for the round at `index`.
pub fn Roll.is_eligible(self, past: ProofOnly<History>, index: Size, step: Size) -> Bool {
  proved require @holds_for(past) and index < past.steps[0].rounds.size and step < past.steps.size
  claim result == all_there_belong(@members, past, step, past.steps[0].rounds[index].pool)

  @unqualified_for(past, index).is_empty_at(step)
}

// The party wasn't eligible for the round at `index` from the step `from` up to this one, which is
// at most `end`. It may not have been in this one either.
pub fn Roll.surely_ineligible_until(
  self,
  past: ProofOnly<History>,
  index: Size,
  from: Size,
  end: Size,
) -> Size {
  proved require @holds_for(past) and index < past.steps[0].rounds.size
  proved require from <= end <= past.steps.size
  claim from <= result <= end and every step in from..result {
    not all_there_belong(@members, past, step, past.steps[0].rounds[index].pool)
  }

  @unqualified_for(past, index).surely_occupied_until(from, end)
}

fn Roll.unqualified_for(self, past: ProofOnly<History>, index: Size) -> read Headcount {
  proved require @holds_for(past) and index < past.steps[0].rounds.size
  claim counts_the_unqualified(result, @members, past, past.steps[0].rounds[index].pool)

  match @unqualified[index] {
    :everyone => @everyone
    :just(count) => count
  }
}

// The rest of this file is only for proofs.

pub spec fn Roll.holds_for(self, past: History) -> Bool {
  opaque
  (every step in 0..past.steps.size {
    @everyone.there_at(step) == @members.count(member => past.takes_part(member.id, step))
  })
    and @unqualified.size == past.steps[0].rounds.size
    and every index, round in past.steps[0].rounds {
      are_the_unqualified(@unqualified[index], @members, past, round.pool)
    }
}

spec fn are_the_unqualified(
  those: Unqualified,
  members: [Entry],
  past: History,
  pool: Pool,
) -> Bool {
  match those {
    :everyone => every member in members { not belongs(member, pool) }
    :just(count) => counts_the_unqualified(count, members, past, pool)
  }
}

spec fn counts_the_unqualified(
  count: Headcount,
  members: [Entry],
  past: History,
  pool: Pool,
) -> Bool {
  every step in 0..past.steps.size {
    (count.there_at(step) <= 0) == all_there_belong(members, past, step, pool)
  }
}

pub spec fn all_there_belong(members: [Entry], past: History, step: Int, pool: Pool) -> Bool {
  every member in members {
    belongs(member, pool) or not past.takes_part(member.id, step)
  }
}
