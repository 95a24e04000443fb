import lottery { Award, Places, Round, Step }
import ./helpers { draw_in_id_order, linked, single, with_local }

test "the steps say who was given places, and how much room there was" {
  entries = [
    single("a"),
    linked("b", ["c"]),
    linked("c", ["b"]),
    single("d", ["local"]),
    single("e"),
  ]
  var drawn = draw_in_id_order(with_local(3, 1), entries)
  _ = drawn.withdraw(["e", "d", "e"])

  local_won = Award { rank: 3, ids: ["d"], room: 1 }
  open_won = [Award { rank: 1, ids: ["a"], room: 2 }, Award { rank: 4, ids: ["e"], room: 1 }]
  promoted = Award { rank: 2, ids: ["b", "c"], room: 2 }
  expect drawn.steps() == [
    Step {
      withdrawn: [],
      rounds: [
        Round { pool: :reserved("local"), awards: [local_won], room_left: 0 },
        Round { pool: :open, awards: open_won, room_left: 0 },
      ],
    },
    Step {
      withdrawn: ["d", "e"],
      rounds: [
        Round { pool: :reserved("local"), awards: [], room_left: 1 },
        Round { pool: :open, awards: [promoted], room_left: 0 },
      ],
    },
  ]
}

test "the ranking keeps those who have withdrawn" {
  var drawn =
    draw_in_id_order(Places { total: 1 }, [single("a"), linked("b", ["c"]), linked("c", ["b"])])
  before = copy drawn.ranked()
  _ = drawn.withdraw(["a", "b"])
  expect drawn.ranked() == before
  expect before.map(party => party.members.map(member => member.id)) == [["a"], ["b", "c"]]
}

test "an empty or refused withdrawal isn't a step" {
  var drawn = draw_in_id_order(Places { total: 1 }, [single("a")])
  _ = drawn.withdraw([])
  expect drawn.withdraw(["a", "z"]) fails :unknown_entry("z")
  expect drawn.steps().size == 1
}
