import lottery { Account, Entry, Lottery, Places, RandomNumbers, Record, Reserve }

// Ticket 0 is drawn every time, so the parties are ranked by their first ids.
pub fn draw_in_id_order(places: Places, entries: [Entry]) -> Lottery {
  lottery.draw(places, entries, RandomNumbers { values: List.filled(entries.size, 0), below: 1000 })
}

// The same for a late batch.
pub fn add_in_id_order(edit drawn: Lottery, entries: [Entry]) -> List<Text> {
  drawn.add_late_entries(entries, zeros(entries.size))
}

pub fn zeros(count: Size) -> RandomNumbers {
  RandomNumbers { values: List.filled(count, 0), below: 100 }
}

pub fn single(id: Str, take categories: List<Text> = []) -> Entry { Entry { id, categories } }

// An entry for each word, with no links or categories.
pub fn singles(ids: Str) -> List<Entry> { ids.words().map(id => single(id)) }

pub fn linked(id: Str, take links: List<Text>, take categories: List<Text> = []) -> Entry {
  Entry { id, categories, links }
}

// Some places, of which `reserved` are for the category "local".
pub fn with_local(total: Size, reserved: Size) -> Places {
  Places { total, reserves: [Reserve { category: "local", places: reserved }] }
}

// The account of an entry that's known to have one.
pub fn account_for(drawn: Lottery, id: Str) -> Account {
  drawn.account_of(id) else panic("the test entered {id}")
}

// An account's lines, after its rank and its ticket.
pub fn turns_told(drawn: Lottery, id: Str) -> Text {
  "{account_for(drawn, id)}".lines()[2..].join("\n")
}

// Audits a copy of the record that has been altered.
pub fn audit_altered(take record: Record, alter: fn(edit Record)) -> Lottery {
  alter(edit record)
  lottery.audit(record)
}
