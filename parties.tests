fn grouped(entries: [Entry]) -> List<List<Text>> {
  form_parties(in_id_order(entries)).map(members => members.map(member => member.id))
}

test "links bind both sides, and chain" {
  entries = [
    Entry { id: "eve", links: ["cy"] },
    Entry { id: "bo" },
    Entry { id: "ann", links: ["cy"] },
    Entry { id: "dee", links: ["bo"] },
    Entry { id: "cy" },
    Entry { id: "fay" },
  ]

  expect grouped(entries) == [["ann", "cy", "eve"], ["bo", "dee"], ["fay"]]
}

test "a link to oneself, a repeated link and a cycle add nobody twice" {
  entries = [Entry { id: "ann", links: ["ann", "bo", "bo"] }, Entry { id: "bo", links: ["ann"] }]

  expect grouped(entries) == [["ann", "bo"]]
}

test "ids are sorted and compared by their bytes" {
  entries = ["é", "b", "B", "10", "9", ""].map(id => Entry { id })
  expect grouped(entries) == [[""], ["10"], ["9"], ["B"], ["b"], ["é"]]
}

test "a repeated id and a link to nobody are refused" {
  expect grouped([
    Entry { id: "ann" },
    Entry { id: "bo" },
    Entry { id: "ann", weight: 2 },
  ]) fails :duplicate_id("ann")
  expect grouped([Entry { id: "ann", links: ["bob"] }, Entry { id: "bo" }]) fails :unknown_link(
    "ann",
    "bob",
  )
}

test "a party has its lowest weight" {
  members = [5, 2, 3].map(weight => Entry { id: "{weight}", weight })
  expect party_weight(members) == 2
}
