// What an organizer supplies for a draw or a later step, and the ways in which it can be refused.

import ./names { quoted }

// How many tickets an entry has.
pub type Weight = Int where it >= 1

pub data Entry {
  id: Text,
  weight: Weight = 1,
  // The categories whose reserved places this entry qualifies for.
  categories: List<Text> = [],
  // The ids of entries that win or lose with this one. Each has to name it too, and links chain.
  links: List<Text> = [],
}

// The entry with the id `from` names the one with the id `to`.
pub data Link is Ordered { from: Text, to: Text }

pub data Reserve { category: Text, places: Size }

// The reserves are part of the total, and are filled in the order that they're listed.
pub data Places { total: Size, reserves: List<Reserve> = [] }

// The draw's only source of chance. Each value has to be drawn evenly from 0 up to, but not
// including, `below`. Each party uses one, and a few may be skipped, so supply some spares.
pub data RandomNumbers { values: List<Int>, below: Int }

// Entries that came after the draw, and the numbers that rank them among themselves.
pub data Batch { entries: List<Entry>, numbers: RandomNumbers }

// Why a draw or a late batch is refused.
pub type DrawError =
  | duplicate_id(Text)
  | unknown_link(id: Text, link: Text)
  // Only a late batch can have this.
  | link_to_earlier_entry(id: Text, link: Text)
  // Every link that isn't returned, once each, in the order of `from` and then `to`.
  | unreturned_links(List<Link>)
  | unknown_category(id: Text, category: Text)
  | duplicate_reserve(Text)
  | reserves_exceed_total
  | number_out_of_range(index: Size)
  | more_tickets_than_range
  // Starting again with fresh numbers would change the odds, so these have to be kept and added to.
  | too_few_numbers

DrawError is Shown {
  fn text(self) -> Text {
    match self {
      :duplicate_id(id) => "two entries have the id {quoted(id)}"
      :unknown_link(id, link) =>
        "entry {quoted(id)} is linked to {quoted(link)}, which wasn't entered"
      :link_to_earlier_entry(id, link) =>
        "entry {quoted(id)} is linked to {quoted(link)}, which was entered earlier"
      :unreturned_links(links) => {
        listed = links.map(link => "{quoted(link.from)} to {quoted(link.to)}")
        "these links aren't returned: {listed.join(", ")}"
      }
      :unknown_category(id, category) =>
        "entry {quoted(id)} has the category {quoted(category)}, which has no reserve"
      :duplicate_reserve(category) => "two reserves have the category {quoted(category)}"
      :reserves_exceed_total => "more places are reserved than there are in total"
      :number_out_of_range(index) => "the random number at index {index} is outside the given range"
      :more_tickets_than_range => "the random numbers' range is smaller than the number of tickets"
      :too_few_numbers => "the random numbers ran out before every party was ranked: keep them, and add more at the end"
    }
  }
}

pub type PlacesError = reserves_exceed_total | different_categories

PlacesError is Shown {
  fn text(self) -> Text {
    match self {
      :reserves_exceed_total => "{DrawError.reserves_exceed_total}"
      :different_categories => "the reserves aren't for the draw's categories, in the same order"
    }
  }
}

// Checks that the new reserves fit in their total, and differ from the draw's only in their
// numbers.
pub fn check_new_places(places: Places, at_draw: Places) fails PlacesError {
  claim succeeds == can_replace(places, at_draw)

  var unreserved: Int = places.total
  for reserve in places.reserves {
    if reserve.places > unreserved { fail :reserves_exceed_total }
    unreserved -= reserve.places
  }

  if places.reserves.map(each => each.category) != at_draw.reserves.map(each => each.category) {
    fail :different_categories
  }
}

// Checks that the reserves fit in the total, and that they cover the entries' categories.
pub fn check_reserves(places: Places, entries: [Entry]) fails DrawError {
  claim succeeds == has_sound_reserves(places, entries)

  var categories = Set<Str>(), unreserved: Int = places.total
  for at, reserve in places.reserves {
    invariant unreserved >= 0
      and unreserved == places.total - places.reserves[..at].sum(each => each.places)
    invariant places.reserves[..at].all_distinct(each => each.category)
    invariant every name: Text {
      categories.has(name) == places.reserves[..at].any(each => each.category == name)
    }

    if categories.has(reserve.category) { fail :duplicate_reserve(reserve.category) }
    if reserve.places > unreserved { fail :reserves_exceed_total }
    categories.add(reserve.category)
    unreserved -= reserve.places
  }

  // A misspelled category would otherwise silently cost its entry a chance, in a draw that can't be
  // held again. To allow a category that has no places, give it a reserve of 0.
  for entry in entries {
    for category in entry.categories {
      if not categories.has(category) { fail :unknown_category(id: entry.id, category) }
    }
  }
}

pub spec fn has_sound_reserves(places: Places, entries: [Entry]) -> Bool {
  places.reserves.all_distinct(reserve => reserve.category)
    and places.reserves.sum(reserve => reserve.places) <= places.total
    and every entry in entries {
      every category in entry.categories {
        places.reserves.any(reserve => reserve.category == category)
      }
    }
}

pub spec fn can_replace(places: Places, at_draw: Places) -> Bool {
  places.reserves.sum(reserve => reserve.places) <= places.total
    and has_same_categories(places, at_draw)
}

pub spec fn has_same_categories(one: Places, other: Places) -> Bool {
  one.reserves.size == other.reserves.size
    and every index, reserve in one.reserves { reserve.category == other.reserves[index].category }
}
