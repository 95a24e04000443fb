// Why the parties are exactly the linked groups, in an order that depends only on their ids.

part of parties

spec fn joins(sets: UnionFind, entries: [Entry], at: Int, links: [Text]) -> Bool {
  every other, entry in entries {
    if links.has(entry.id) { sets.smallest_in_set(at) == sets.smallest_in_set(other) }
  }
}

pub proof fn has_one_id_order(a: [Entry], b: [Entry]) {
  require is_permutation(a, b)
  claim if in_id_order(a) returns sorted { identical(in_id_order(b), sorted) }

  prove if in_id_order(a) returns one {
    if in_id_order(b) returns other { identical(one, other) }
  } by {
    if in_id_order(a) returns one {
      if in_id_order(b) returns other { sorts_one_way(a, b, one, other) }
    }
  }
}

proof fn sorts_one_way(a: [Entry], b: [Entry], one: [Entry], other: [Entry]) {
  require is_permutation(a, b), is_permutation(one, a), is_permutation(other, b)
  require has_rising_ids(one), has_rising_ids(other)
  claim identical(one, other)

  permutation_sorted(one, other, (x, y) => x.id < y.id)
}

spec fn joins_only_links(sets: UnionFind, entries: [Entry]) -> Bool {
  every side: Side {
    if side.breaks_no_link(entries) {
      every i, a in entries {
        every j, b in entries {
          if sets.smallest_in_set(i) == sets.smallest_in_set(j) { side.has(a) == side.has(b) }
        }
      }
    }
  }
}

proof fn labels_give_the_parties(
  entries: [Entry],
  labels: [Size],
  by_label: Map<Size, List<Entry>>,
  parties: [List<Entry>],
) {
  require has_rising_ids(entries), labels.size == entries.size
  require parties == by_label.entry_list().map(each => each.value)
  require every i, a in entries {
    every j, b in entries {
      if a.links.has(b.id) { labels[i] == labels[j] }
    }
  }

  require every side: Side {
    if side.breaks_no_link(entries) {
      every i, a in entries {
        every j, b in entries {
          if labels[i] == labels[j] { side.has(a) == side.has(b) }
        }
      }
    }
  }

  require every at, entry in entries {
    by_label.get(labels[at]) is some(members) and members.has(entry)
  }

  require every label, members in by_label {
    every member in members {
      any at, entry in entries { entry == member and labels[at] == label }
    }
  }

  claim share_out(parties, entries) and are_separate(parties)
  claim every members in parties { is_connected(members) }

  prove every label, members in by_label { is_connected(members) } by {
    prove every at, entry in entries { members.has(entry) == (labels[at] == label) }
    connected_by_its_own_links(entries, members)
  }
}

// A chain of links that joins two members of a closed group never leaves it.
proof fn connected_by_its_own_links(entries: [Entry], members: [Entry]) {
  require every member in members { entries.has(member) }
  require Side { entries: members }.breaks_no_link(entries)
  require every side: Side {
    if side.breaks_no_link(entries) {
      every a in members {
        every b in members { side.has(a) == side.has(b) }
      }
    }
  }

  claim is_connected(members)

  prove every side: Side {
    if side.breaks_no_link(members) {
      every a in members {
        every b in members { side.has(a) == side.has(b) }
      }
    }
  } by {
    inside = Side { entries: members.filter(member => side.has(member)) }
    prove every entry in entries {
      inside.has(entry) == (members.has(entry) and side.has(entry))
    }

    prove inside.breaks_no_link(entries)
  }
}

// The definition of the parties allows only one answer.
pub proof fn has_one_lineup(one: [List<Entry>], other: [List<Entry>], entries: [Entry]) {
  require are_the_parties(one, entries), are_the_parties(other, entries)
  claim one == other

  prove every members in one { other.has(members) } by { is_in_both(members, one, other, entries) }

  same_members_sorted(one, other, (a, b) => a.size > 0 and b.size > 0 and a[0].id < b[0].id)
}

proof fn is_in_both(
  members: List<Entry>,
  one: [List<Entry>],
  other: [List<Entry>],
  entries: [Entry],
) {
  require are_the_parties(one, entries), are_the_parties(other, entries), one.has(members)
  claim other.has(members)

  prove every twin in other {
    if twin.has(members[0]) { twin == members }
  } by {
    lies_within(members, twin, other, members[0])
    lies_within(twin, members, one, members[0])
    same_members_sorted(members, twin, (a, b) => a.id < b.id)
  }
}

// A connected group can't be spread over separate parties.
proof fn lies_within(group: [Entry], party: List<Entry>, parties: [List<Entry>], shared: Entry) {
  require is_connected(group), are_separate(parties), parties.has(party)
  require group.has(shared), party.has(shared)
  require every member in group {
    any members in parties { members.has(member) }
  }

  claim every member in group { party.has(member) }

  prove Side { entries: party }.breaks_no_link(group)
}

pub proof fn joins_up_again(parties: [List<Entry>], entries: [Entry]) {
  require has_rising_ids(entries), share_out(parties, entries), are_separate(parties)
  require every members in parties { has_rising_ids(members) }
  claim is_permutation(parties.flat_map(members => members), entries)

  joined = parties.flat_map(members => members)
  prove every entry in joined + entries { joined.count_of(entry) == entries.count_of(entry) } by {
    is_in_one_party(parties, entry)
  }
}

proof fn is_listed_once(entries: [Entry], entry: Entry) {
  require has_rising_ids(entries)
  claim entries.count_of(entry) == if entries.has(entry) { 1 } else { 0 }

  if entries.size > 0 { is_listed_once(entries[..entries.size - 1], entry) }
}

proof fn is_in_one_party(parties: [List<Entry>], entry: Entry) {
  require are_separate(parties), every members in parties { has_rising_ids(members) }
  claim parties.flat_map(members => members).count_of(entry)
    == if parties.any(members => members.has(entry)) { 1 } else { 0 }

  if parties.last() is some(last) {
    is_in_one_party(parties[..parties.size - 1], entry)
    is_listed_once(last, entry)
  }
}

// Some link joins a member to the rest of their party, and if it isn't theirs, they returned it.
pub proof fn are_all_by_choice(parties: [List<Entry>], entries: [Entry]) {
  require are_the_parties(parties, entries), has_rising_ids(entries), has_returned_links(entries)
  claim every members in parties { is_by_choice(members) }

  prove every members in parties {
    every member in members {
      members.size == 1
        or any other in members { other.id != member.id and member.links.has(other.id) }
    }
  } by {
    if members.size > 1 { is_linked_to_another(members, member) }
  }
}

proof fn is_linked_to_another(members: [Entry], member: Entry) {
  require is_connected(members), has_rising_ids(members), members.has(member), members.size > 1
  claim any other in members {
    other.id != member.id and (member.links.has(other.id) or other.links.has(member.id))
  }

  alone = Side { entries: [member] }
  prove not (alone.has(members[0]) and alone.has(members[1]))
  prove not alone.breaks_no_link(members)
}

// If two sets of entries share no id, and link only among themselves, their parties stay apart.
pub proof fn join_as_strangers(
  one: [List<Entry>],
  entries: [Entry],
  other: [List<Entry>],
  late: [Entry],
) {
  require share_out(one, entries), are_separate(one), has_known_links(entries)
  require share_out(other, late), are_separate(other), has_known_links(late)
  require every entry in late { not has_id(entries, entry.id) }
  claim share_out(one + other, entries + late) and are_separate(one + other)
  claim has_known_links(entries + late)
}
