// Groups entries into parties, in an order that doesn't depend on how they were submitted.

import graph { UnionFind }
import ./inputs { DrawError, Entry, Weight }

// Sorts the entries by id. Every later step works from this order.
pub fn in_id_order(entries: [Entry]) -> List<Entry> fails DrawError {
  claim if succeeds { is_permutation(result, entries) and has_rising_ids(result) }
  claim succeeds == entries.all_distinct(entry => entry.id)

  sorted = entries.sorted_by(entry => entry.id[..])
  for at in 1..sorted.size {
    if sorted[at - 1].id == sorted[at].id { fail :duplicate_id(sorted[at].id) }
  }

  sorted
}

// Groups the entries that are joined by any chain of links. The parties are in the order of their
// first members, and each keeps its members in the order that they were given.
pub fn form_parties(entries: [Entry]) -> List<List<Entry>> fails DrawError {
  proved require has_rising_ids(entries)
  claim if succeeds { are_separate(result) }
  claim if succeeds {
    every entry in entries {
      any members in result { members.has(entry) }
    }
  }

  claim if succeeds {
    every members in result {
      not members.is_empty() and every member in members { entries.has(member) }
    }
  }

  labels = party_labels(entries)
  var parties = Map<Size, List<Entry>>()
  for at, entry in entries {
    invariant every done in 0..at {
      parties.get(labels[done]) is some(members) and members.has(entries[done])
    }

    invariant every label, members in parties {
      not members.is_empty() and every member in members {
        any done in 0..at { entries[done] == member and labels[done] == label }
      }
    }

    parties.get_or_insert(labels[at], []).push(entry)
  }

  parties.values()
}

// Returns a number for each entry, which is the same for those in one party.
fn party_labels(entries: [Entry]) -> List<Size> fails DrawError {
  proved require has_rising_ids(entries)
  claim if succeeds { result.size == entries.size }
  claim if succeeds {
    every i, a in entries {
      every j, b in entries {
        if a.links.has(b.id) { result[i] == result[j] }
      }
    }
  }

  var positions = Map<Str, Size>()
  for at, entry in entries {
    invariant every done in 0..at { positions.get(entries[done].id) == done }

    positions[entry.id] = at
  }

  var sets = UnionFind.new()
  for at, entry in entries {
    invariant every done in 0..at { joins(sets, entries, done, entries[done].links) }

    for link_at, link in entry.links {
      invariant every done in 0..at { joins(sets, entries, done, entries[done].links) }
      invariant joins(sets, entries, at, entry.links[..link_at])

      other = positions.get(link) else fail :unknown_link(id: entry.id, link)
      _ = sets.union(at, other)
    }
  }

  sets.labels(entries.size)
}

// A party is drawn with its lowest weight, so that nobody gains tickets by linking.
pub fn party_weight(members: [Entry]) -> Weight {
  require not members.is_empty()
  claim members.any(member => member.weight == result)
    and members.all(member => result <= member.weight)

  var lowest = members[0].weight
  for member in members { lowest = min(lowest, member.weight) }
  lowest
}

pub spec fn ids_of(entries: [Entry]) -> List<Text> { entries.map(entry => entry.id) }

pub spec fn has_rising_ids(entries: [Entry]) -> Bool {
  every j in 0..entries.size {
    every i in 0..j { entries[i].id < entries[j].id }
  }
}

// Nobody is in two parties, or is linked to someone in another.
pub spec fn are_separate(parties: [List<Entry>]) -> Bool {
  every i, one in parties {
    every j, other in parties { i == j or are_strangers(one, other) }
  }
}

pub spec fn are_strangers(one: [Entry], other: [Entry]) -> Bool {
  every a in one {
    every b in other { a.id != b.id and not a.links.has(b.id) }
  }
}

spec fn joins(sets: UnionFind, entries: [Entry], at: Int, links: [Text]) -> Bool {
  every other, entry in entries {
    if links.has(entry.id) { sets.smallest_in_set(at) == sets.smallest_in_set(other) }
  }
}

pub proof fn has_one_id_order(a: [Entry], b: [Entry]) {
  require is_permutation(a, b)
  claim if in_id_order(a) returns sorted { identical(in_id_order(b), sorted) }

  prove if in_id_order(a) returns one {
    if in_id_order(b) returns other { identical(one, other) }
  } by {
    if in_id_order(a) returns one {
      if in_id_order(b) returns other { sorts_one_way(a, b, one, other) }
    }
  }
}

proof fn sorts_one_way(a: [Entry], b: [Entry], one: [Entry], other: [Entry]) {
  require is_permutation(a, b), is_permutation(one, a), is_permutation(other, b)
  require has_rising_ids(one), has_rising_ids(other)
  claim identical(one, other)

  permutation_sorted(one, other, (x, y) => x.id < y.id)
}
