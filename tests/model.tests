// A slow lottery with paper tickets and one list of who holds a place. It calls nothing of the
// package's.

import lottery { Entry, Places, RandomNumbers }

pub type Model {
  places: Places,
  entries: List<Entry>,
  // The ids in each party, in rank order, without those who have withdrawn.
  ranking: List<List<Text>>,
  // Each winner, and the category of their place if it's a reserved one.
  pub readonly held: Map<Text, Text?> = Map(),
}

pub fn Model.new(take places: Places, take entries: List<Entry>, numbers: RandomNumbers) -> Model {
  var tickets = List<List<Text>>()
  for party in linked_groups(entries) {
    weights = entries.filter(entry => party.has(entry.id)).map(entry => Int(entry.weight))
    tickets.grow_by(weights.sorted()[0], party)
  }

  var ranking = List<List<Text>>()
  for number in numbers.values {
    if tickets.is_empty() { break }
    if number / tickets.size == numbers.below / tickets.size { continue }
    party = copy tickets[number % tickets.size]
    tickets.retain(ticket => ticket != party)
    ranking.push(party)
  }

  var model = Model { places, entries, ranking }
  model.fill()
  model
}

fn linked_groups(entries: [Entry]) -> List<List<Text>> {
  var groups: List<List<Text>> = entries.map(entry => [entry.id])
  for entry in entries {
    for link in entry.links {
      joined = groups.filter(group => group.has(entry.id) or group.has(link)).flat_map(g => g)
      groups.retain(group => not joined.has(group[0]))
      groups.push(joined.sorted())
    }
  }

  groups.sorted()
}

fn Model.fill(edit self) {
  for reserve in copy @places.reserves {
    for party in @waiting() {
      members = @entries.filter(entry => party.has(entry.id))
      in_reserve = @held.count((_, category) => category == reserve.category)
      if members.all(member => member.categories.has(reserve.category))
          and in_reserve + party.size <= reserve.places
          and @held.size + party.size <= @places.total {
        for id in party { @held[id] = reserve.category }
      }
    }
  }

  for party in @waiting() {
    if @held.size + party.size <= @places.total {
      for id in party { @held[id] = none }
    }
  }
}

pub fn Model.withdraw(edit self, ids: [Text]) {
  @held.retain((id, _) => not ids.has(id))
  for edit party in @ranking { party.retain(id => not ids.has(id)) }
  @fill()
}

pub fn Model.winners(self) -> List<Text> {
  @ranking.flat_map(party => party).filter(id => @held.has(id))
}

pub fn Model.waiting(self) -> List<List<Text>> {
  @ranking.filter(party => party.any(id => not @held.has(id)))
}
