// A slow lottery with paper tickets and one list of who holds a place. It calls nothing of the
// package's.

import lottery {
  Absence, Decision, Entry, Link, Occasion, Outcome, Places, Pool, RandomNumbers, Repeated, Turn,
}

pub type Model {
  places: Places,
  entries: List<Entry> = [],
  // The ids in each party, in rank order, without those who have withdrawn.
  ranking: List<List<Text>> = [],
  party_of: Map<Text, Size> = Map(),
  held: Map<Text, Pool> = Map(),
  step: Size = 0,
  occasion: Occasion = :draw_or_withdrawal,
  pub readonly came_at: Map<Text, Size> = Map(),
  left_at: Map<Text, Size> = Map(),
  pub readonly absences: Map<Text, List<Absence>> = Map(),
  // What each entry was told when a round reached it.
  told: Map<Text, List<Turn>> = Map(),
}

pub fn Model.new(take places: Places, entries: [Entry], numbers: RandomNumbers) -> Model {
  var model = Model { places }
  model.enter(entries, numbers)
  model
}

fn Model.enter(edit self, entries: [Entry], numbers: RandomNumbers) {
  var tickets = List<List<Text>>()
  for party in linked_groups(entries) {
    weights = entries.filter(entry => party.has(entry.id)).map(entry => Int(entry.weight))
    tickets.grow_by(weights.sorted()[0], party)
  }

  for number in numbers.values {
    if tickets.is_empty() { break }
    if number / tickets.size == numbers.below / tickets.size { continue }
    party = copy tickets[number % tickets.size]
    tickets.retain(ticket => ticket != party)
    for id in party { @party_of[id] = @ranking.size }
    @ranking.push(party)
  }

  @entries.extend(entries)
  for entry in entries {
    @came_at[entry.id] = @step
    @absences[entry.id] = []
  }

  @fill()
}

// A new draw is refused if there are any of these.
pub fn unreturned_links(entries: [Entry]) -> List<Link> {
  in_order = entries.sorted_by(entry => entry.id[..])
  var links = List<Link>()
  for a in in_order {
    for b in in_order {
      if a.links.has(b.id) and not b.links.has(a.id) { links.push(Link { from: a.id, to: b.id }) }
    }
  }

  links
}

fn linked_groups(entries: [Entry]) -> List<List<Text>> {
  var groups: List<List<Text>> = entries.map(entry => [entry.id])
  for entry in entries {
    for link in entry.links {
      joined = groups.filter(group => group.has(entry.id) or group.has(link)).flat_map(g => g)
      groups.retain(group => not joined.has(group[0]))
      groups.push(joined.sorted())
    }
  }

  groups.sorted()
}

fn Model.fill(edit self) {
  for reserve in copy @places.reserves {
    pool: Pool = :reserved(reserve.category)
    for party in @waiting() {
      members = @entries.filter(entry => party.has(entry.id))
      if members.all(member => member.categories.has(reserve.category)) {
        unfilled = reserve.places - @held.count((_, each) => each == pool)
        @offer(party, pool, min(unfilled, @places.total - @held.size))
      } else if @is_new(party) {
        @tell(party, pool, :ineligible)
      }
    }
  }

  for party in @waiting() { @offer(party, :open, @places.total - @held.size) }
}

fn Model.offer(edit self, party: [Text], pool: Pool, room: Int) {
  if party.size <= room {
    for id in party { @held[id] = pool }
    @tell(party, pool, :seated)
  } else if @is_new(party) or room > 0 {
    @tell(party, pool, :no_room(needed: party.size, room: max(room, 0)))
  }
}

fn Model.is_new(self, party: [Text]) -> Bool { @came_at[party[0]] == @step }

fn Model.tell(edit self, party: [Text], pool: Pool, decision: Decision) {
  occasion: Occasion = if @step > 0 and @is_new(party) { :entering } else { @occasion }
  for id in party {
    @told.get_or_insert(id, []).push(Turn { step: @step, occasion, pool, decision })
  }
}

pub fn Model.withdraw(edit self, ids: [Text]) {
  @step += 1
  @occasion = :draw_or_withdrawal
  for id in ids { @left_at[id] = @step }
  @held.retain((id, _) => not ids.has(id))
  for edit party in @ranking { party.retain(id => not ids.has(id)) }
  @fill()
}

pub fn Model.add_late_entries(edit self, entries: [Entry], numbers: RandomNumbers) {
  if entries.is_empty() { return }
  @step += 1
  @occasion = :late_entries
  @enter(entries, numbers)
}

pub fn Model.change_places(edit self, places: Places) {
  if places == @places { return }
  @step += 1
  @occasion = :places_changed
  @places = places
  @fill()
}

// It has withdrawn, and wouldn't be left waiting beside a partner who has won.
pub fn Model.can_come_back(self, id: Str) -> Bool {
  @ranking[@party_of[id]].all(other => other != id and not @held.has(other))
}

pub fn Model.reinstate(edit self, ids: [Text]) {
  @step += 1
  @occasion = :reinstatement
  for id in ids {
    @absences[id].push(Absence { left_at: @left_at[id], returned_at: @step })
    edit party = @ranking[@party_of[id]]
    party.push(id)
    party.sort()
  }

  @fill()
}

// After an entry's first step, all the times with the same places, need and room are told with the
// first. Each win is told on its own.
pub fn Model.turns(self, id: Str) -> List<Turn> {
  var turns = @told[id].filter(time => time.step == @came_at[id])
  later = @told[id].filter(time => time.step > @came_at[id])
  for time in later {
    alike = later.filter(other => other.pool == time.pool and other.decision == time.decision)
    if alike.size == 1 or time.decision is :seated {
      turns.push(time)
    } else if time == alike[0] {
      repeated = Repeated {
        last_step: alike[alike.size - 1].step,
        times: alike.size,
        are_all_withdrawals: alike.all(other => other.occasion is :draw_or_withdrawal),
      }

      turns.push(Turn { ..time, repeated })
    }
  }

  turns
}

pub fn Model.outcome(self, id: Str) -> Outcome {
  if @held.get(id) is some(pool) { return :won(pool) }
  if @waiting().find_where(party => party.has(id)) is some(at) { return :waiting(at + 1) }
  :withdrew(@left_at[id])
}

pub fn Model.winners(self) -> List<Text> {
  @ranking.flat_map(party => party).filter(id => @held.has(id))
}

pub fn Model.waiting(self) -> List<List<Text>> {
  @ranking.filter(party => party.any(id => not @held.has(id)))
}
