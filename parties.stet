// Groups entries into parties, in an order that doesn't depend on how they were submitted.

import graph { UnionFind }
import ./inputs { DrawError, Entry, Weight }

// Sorts the entries by id. Every later step works from this order.
pub fn in_id_order(entries: [Entry]) -> List<Entry> fails DrawError {
  sorted = entries.sorted_by(entry => entry.id[..])
  for at in 1..sorted.size {
    if sorted[at - 1].id == sorted[at].id { fail :duplicate_id(sorted[at].id) }
  }

  sorted
}

// Groups the entries that are joined by any chain of links. The parties are in the order of their
// first members, and each keeps its members in the order that they were given.
pub fn form_parties(entries: [Entry]) -> List<List<Entry>> fails DrawError {
  var parties = Map<Size, List<Entry>>()
  for at, label in party_labels(entries) { parties.get_or_insert(label, []).push(entries[at]) }
  parties.values()
}

// Returns a number for each entry, which is the same for those in one party.
fn party_labels(entries: [Entry]) -> List<Size> fails DrawError {
  var positions = Map<Str, Size>()
  for at, entry in entries { positions[entry.id] = at }

  var sets = UnionFind.new()
  for at, entry in entries {
    for link in entry.links {
      other = positions.get(link) else fail :unknown_link(id: entry.id, link)
      _ = sets.union(at, other)
    }
  }

  sets.labels(entries.size)
}

// A party is drawn with its lowest weight, so that nobody gains tickets by linking.
pub fn party_weight(members: [Entry]) -> Weight {
  require not members.is_empty()

  var lowest = members[0].weight
  for member in members { lowest = min(lowest, member.weight) }
  lowest
}
