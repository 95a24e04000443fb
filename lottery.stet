// Draws winners for limited places from weighted entries, and keeps the rest in a waiting order.
//
// The package has no source of chance and reaches nothing outside itself, so the same inputs always
// give the same result.

pub module

import ./inputs
import ./parties
import ./ranking
import ./seating { Seating }

pub type Entry = inputs.Entry
pub type Weight = inputs.Weight
pub type Places = inputs.Places
pub type Reserve = inputs.Reserve
pub type RandomNumbers = inputs.RandomNumbers
pub type DrawError = inputs.DrawError

pub type Lottery { seating: Seating }

// Ranks the parties, fills each reserve and then the open places, and keeps the rest waiting.
pub fn draw(places: Places, entries: [Entry], numbers: RandomNumbers) -> Lottery fails DrawError {
  sorted = parties.in_id_order(entries)
  inputs.check_reserves(places, sorted)
  groups = parties.form_parties(sorted)
  drawn = ranking.rank(groups.map(members => parties.party_weight(members)), numbers)

  var seats = Seating(places, drawn.map(each => groups[each.party]))
  _ = seats.fill()
  Lottery { seating: seats }
}

// The id of each entry that holds a place, in rank order.
pub fn Lottery.winners(self) -> List<Text> { @seating.winners() }

// The ids in each party that is waiting, in rank order.
pub fn Lottery.waiting(self) -> List<List<Text>> { @seating.waiting() }

// How many places nobody holds.
pub fn Lottery.free_places(self) -> Int { @seating.free }
