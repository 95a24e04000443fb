// Groups entries into parties, in an order that doesn't depend on how they were submitted.

part proofs/parties

import graph { UnionFind }
import ./inputs { DrawError, Entry, Link, Weight }

// Sorts the entries by id. Every later step works from this order.
pub fn in_id_order(entries: [Entry]) -> List<Entry> fails DrawError {
  claim if succeeds { is_permutation(result, entries) and has_rising_ids(result) }
  claim succeeds == entries.all_distinct(entry => entry.id)

  sorted = entries.sorted_by(entry => entry.id[..])
  for at in 1..sorted.size {
    if sorted[at - 1].id == sorted[at].id { fail :duplicate_id(sorted[at].id) }
  }

  sorted
}

// Groups the entries that are joined by any chain of links. The parties are in the order of their
// first members, and each keeps its members in the order that they were given.
pub fn form_parties(entries: [Entry]) -> List<List<Entry>> fails DrawError {
  proved require has_rising_ids(entries)
  claim succeeds == has_known_links(entries)
  claim if succeeds { are_the_parties(result, entries) }

  labels = party_labels(entries)
  var parties = Map<Size, List<Entry>>()
  for at, entry in entries {
    invariant every done in 0..at {
      parties.get(labels[done]) is some(members) and members.has(entries[done])
    }

    invariant every label, members in parties {
      not members.is_empty() and every member in members {
        any done in 0..at { entries[done] == member and labels[done] == label }
      }
    }

    invariant every _, members in parties { has_rising_ids(members) }
    invariant are_lined_up(parties.entry_list().map(each => each.value))

    parties.get_or_insert(labels[at], []).push(entry)
  }

  proof labels_give_the_parties(entries, labels, parties, parties.values())
  parties.values()
}

// Returns a number for each entry, which is the same for those in one party.
fn party_labels(entries: [Entry]) -> List<Size> fails DrawError {
  proved require has_rising_ids(entries)
  claim succeeds == has_known_links(entries)
  claim if succeeds { result.size == entries.size }
  claim if succeeds {
    every i, a in entries {
      every j, b in entries {
        if a.links.has(b.id) { result[i] == result[j] }
      }
    }
  }

  // Two entries only have the same number if they can't be parted without breaking a link.
  claim if succeeds {
    every side: Side {
      if side.breaks_no_link(entries) {
        every i, a in entries {
          every j, b in entries {
            if result[i] == result[j] { side.has(a) == side.has(b) }
          }
        }
      }
    }
  }

  var positions = Map<Str, Size>()
  for at, entry in entries {
    invariant positions.size == at
    invariant every id, position in positions { position < at and entries[position].id == id }
    invariant every done in 0..at { positions.get(entries[done].id) == done }

    positions[entry.id] = at
  }

  var sets = UnionFind.new()
  for at, entry in entries {
    invariant every done in 0..at { joins(sets, entries, done, entries[done].links) }
    invariant joins_only_links(sets, entries)
    invariant every done in 0..at {
      every link in entries[done].links { has_id(entries, link) }
    }

    for link_at, link in entry.links {
      invariant every done in 0..at { joins(sets, entries, done, entries[done].links) }
      invariant joins(sets, entries, at, entry.links[..link_at])
      invariant joins_only_links(sets, entries)
      invariant every done in entry.links[..link_at] { has_id(entries, done) }

      other = positions.get(link) else fail :unknown_link(id: entry.id, link)
      _ = sets.union(at, other)
    }
  }

  sets.labels(entries.size)
}

// Checks that whoever an entry names also names it.
pub fn check_links_are_returned(entries: [Entry]) fails DrawError {
  claim succeeds == has_returned_links(entries)
  claim succeeds or (fails :unreturned_links(links) and are_the_unreturned(links, entries))

  var named = Set<(Str, Str)>()
  for at, entry in entries {
    // The set has only real links, and has all of those that have been read.
    invariant every (from, to) in named { names(entries, from, to) }
    invariant every earlier in entries[..at] {
      every to in earlier.links { named.has((earlier.id, to)) }
    }

    for done, link in entry.links {
      invariant every (from, to) in named { names(entries, from, to) }
      invariant every earlier in entries[..at] {
        every to in earlier.links { named.has((earlier.id, to)) }
      }

      invariant every to in entry.links[..done] { named.has((entry.id, to)) }

      named.add((entry.id, link))
    }
  }

  var unreturned = List<Link>()
  for (from, to) in named {
    // So far, the list has each link that was visited and isn't returned, once, and no other.
    invariant every link in unreturned {
      named.has((link.from, link.to))
        and not _rest.has((link.from, link.to))
        and not named.has((link.to, link.from))
    }

    invariant every pair in named {
      _rest.has(pair)
        or named.has((pair.1, pair.0))
        or any link in unreturned { link.from == pair.0 and link.to == pair.1 }
    }

    invariant unreturned.all_distinct(link => link)

    if not named.has((to, from)) { unreturned.push(Link { from, to }) }
  }

  if not unreturned.is_empty() { fail :unreturned_links(unreturned.sorted()) }
}

// A party is drawn with its lowest weight, so that nobody gains tickets by linking.
pub fn party_weight(members: [Entry]) -> Weight {
  require not members.is_empty()
  claim members.any(member => member.weight == result)
    and members.all(member => result <= member.weight)
  claim result == lowest_weight(members)

  var lowest = members[0].weight
  for member in members { lowest = min(lowest, member.weight) }
  lowest
}

// The rest of this file is only for proofs.

// These are exactly the groups that links make of the entries, in the order that README.md gives.
pub spec fn are_the_parties(parties: [List<Entry>], entries: [Entry]) -> Bool {
  share_out(parties, entries)
    and are_separate(parties)
    and (every members in parties { has_rising_ids(members) and is_connected(members) })
    and are_lined_up(parties)
}

// Every entry is in a party, and nobody else is.
pub spec fn share_out(parties: [List<Entry>], entries: [Entry]) -> Bool {
  (every entry in entries {
    any members in parties { members.has(entry) }
  })
    and every members in parties {
      every member in members { entries.has(member) }
    }
}

// The parties are in the order of their first ids.
spec fn are_lined_up(parties: [List<Entry>]) -> Bool {
  (every members in parties { members.size > 0 }) and every j in 0..parties.size {
    every i in 0..j { parties[i][0].id < parties[j][0].id }
  }
}

// A chain of links joins any two members, so there's no way to part them without breaking one.
pub spec fn is_connected(members: [Entry]) -> Bool {
  opaque
  every side: Side {
    if side.breaks_no_link(members) {
      every a in members {
        every b in members { side.has(a) == side.has(b) }
      }
    }
  }
}

// Each member is alone, or named one of the others.
pub spec fn is_by_choice(members: [Entry]) -> Bool {
  members.size == 1 or every member in members {
    any other in members { other.id != member.id and member.links.has(other.id) }
  }
}

// Any choice of entries, which parts them from the rest.
pub spec data Side { entries: List<Entry> }

pub spec fn Side.has(self, entry: Entry) -> Bool { @entries.has(entry) }

pub spec fn Side.breaks_no_link(self, among: [Entry]) -> Bool {
  every a in among {
    every b in among {
      if a.links.has(b.id) { @has(a) == @has(b) }
    }
  }
}

pub spec fn weights_of(parties: [List<Entry>]) -> [Int] {
  parties.map(members => lowest_weight(members))
}

pub spec fn lowest_weight(members: [Entry]) -> Int {
  claim every member in members { result <= member.weight }
  claim members.size == 0 or any member in members { result == member.weight }

  last = members.last() else return 1
  if members.size == 1 {
    last.weight
  } else {
    min(lowest_weight(members[..members.size - 1]), last.weight)
  }
}

pub spec fn has_known_links(entries: [Entry]) -> Bool {
  every entry in entries {
    every link in entry.links { has_id(entries, link) }
  }
}

pub spec fn has_returned_links(entries: [Entry]) -> Bool {
  every entry in entries {
    every link in entry.links { names(entries, link, entry.id) }
  }
}

// These are all the links that aren't returned and no others, once each and in order.
pub spec fn are_the_unreturned(links: [Link], entries: [Entry]) -> Bool {
  (every link: Link {
    links.has(link)
      == (names(entries, link.from, link.to) and not names(entries, link.to, link.from))
  })
    and every j in 0..links.size {
      every i in 0..j { (links[i].from, links[i].to) < (links[j].from, links[j].to) }
    }
}

spec fn names(entries: [Entry], from: Text, to: Text) -> Bool {
  any entry in entries { entry.id == from and entry.links.has(to) }
}

pub spec fn has_id(entries: [Entry], id: Text) -> Bool {
  any entry in entries { entry.id == id }
}

pub spec fn ids_of(entries: [Entry]) -> List<Text> { entries.map(entry => entry.id) }

pub spec fn has_rising_ids(entries: [Entry]) -> Bool {
  every j in 0..entries.size {
    every i in 0..j { entries[i].id < entries[j].id }
  }
}

// Nobody is in two parties, or is linked to someone in another.
pub spec fn are_separate(parties: [List<Entry>]) -> Bool {
  every i, one in parties {
    every j, other in parties { i == j or are_strangers(one, other) }
  }
}

pub spec fn are_strangers(one: [Entry], other: [Entry]) -> Bool {
  every a in one {
    every b in other { a.id != b.id and not a.links.has(b.id) }
  }
}
