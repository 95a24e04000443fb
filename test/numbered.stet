// Large lotteries for the scripts in this folder, whose parties are ranked by their lowest ids.

import lottery { Entry, Lottery, Places, RandomNumbers, Reserve }

pub fn id_of(n: Int) -> Text { "c{n.zero_pad(7)}" }

pub fn ids_in(from: Size, to: Size) -> List<Text> {
  List.filled_by(to - from, n => id_of(from + n))
}

// Each names its neighbors in its party.
pub fn in_parties_of(size: Size, count: Size) -> List<Entry> {
  List.filled_by(count, n => {
    var entry = Entry { id: id_of(n) }
    if n % size > 0 { entry.links.push(id_of(n - 1)) }
    if n % size < size - 1 and n + 1 < count { entry.links.push(id_of(n + 1)) }
    entry
  })
}

// Each reserve has 10 places.
pub fn with_reserves(total: Size, reserves: Size) -> Places {
  Places {
    total,
    reserves: List.filled_by(reserves, n => Reserve { category: "r{n}", places: 10 }),
  }
}

pub fn zeros(count: Size) -> RandomNumbers {
  RandomNumbers { values: List.filled(count, 0), below: 1_000_000 }
}

pub fn draw_in_id_order(places: Places, entries: [Entry]) -> Lottery {
  lottery.draw(places, entries, zeros(entries.size))
}

pub fn withdraw_each(edit drawn: Lottery, ids: [Text]) {
  for id in ids { _ = drawn.withdraw([id]) }
}
