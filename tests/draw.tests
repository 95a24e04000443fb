import lottery { Entry, Places, RandomNumbers, Reserve }
import ./helpers { draw_in_id_order, linked, single, with_local }

test "the numbers and the weights decide who wins" {
  entries = [Entry { id: "cy", weight: 2 }, Entry { id: "ann" }, Entry { id: "bo", weight: 3 }]
  numbers = RandomNumbers { values: [14, 71, 5], below: 100 }
  drawn = lottery.draw(Places { total: 2 }, entries, numbers)
  expect drawn.winners() == ["bo", "cy"] and drawn.waiting() == [["ann"]]
}

test "reserved places are filled before open ones" {
  entries = [single("a", ["local"]), single("b"), single("c"), single("d", ["local"])]
  expect draw_in_id_order(with_local(2, 1), entries).winners() == ["a", "b"]
  expect draw_in_id_order(with_local(3, 2), entries).winners() == ["a", "b", "d"]
}

test "someone who misses a reserved place can still win an open one" {
  entries = [single("a", ["local"]), single("b", ["local"]), single("c")]
  expect draw_in_id_order(with_local(2, 1), entries).winners() == ["a", "b"]
}

test "a reserved place that nobody qualifies for becomes open" {
  drawn = draw_in_id_order(with_local(2, 2), [single("a"), single("b"), single("c", ["local"])])
  expect drawn.winners() == ["a", "c"] and drawn.free_places() == 0
}

test "reserves are filled in the order that they're listed" {
  entries = [single("a", ["local", "youth"]), single("b", ["local"]), single("c", ["youth"])]
  local = Reserve { category: "local", places: 1 }
  youth = Reserve { category: "youth", places: 1 }
  expect draw_in_id_order(Places { total: 2, reserves: [local, youth] }, entries).winners()
    == ["a", "c"]
  expect draw_in_id_order(Places { total: 2, reserves: [youth, local] }, entries).winners()
    == ["a", "b"]
}

test "a party that doesn't fit waits together, and the next one that fits wins" {
  entries = [single("a"), linked("b", ["c"]), linked("c", ["b"]), single("d")]
  drawn = draw_in_id_order(Places { total: 2 }, entries)
  expect drawn.winners() == ["a", "d"] and drawn.waiting() == [["b", "c"]]
}

test "a party needs every member to qualify for a reserve" {
  entries = [single("a"), single("b"), linked("c", ["d"], ["local"]), linked("d", ["c"])]
  expect draw_in_id_order(with_local(2, 2), entries).winners() == ["a", "b"]
}

test "a party that's too large for its reserve can use that place in the open round" {
  entries = [linked("a", ["b"], ["local"]), linked("b", ["a"], ["local"]), single("c")]
  expect draw_in_id_order(with_local(2, 1), entries).winners() == ["a", "b"]
}

test "there may be no places, no entries, or places to spare" {
  expect draw_in_id_order(Places { total: 0 }, [single("a")]).waiting() == [["a"]]
  expect draw_in_id_order(with_local(3, 1), []).free_places() == 3
  expect draw_in_id_order(with_local(3, 1), [single("a")]).free_places() == 2

  pair = [linked("a", ["b"]), linked("b", ["a"])]
  expect draw_in_id_order(Places { total: 1 }, pair).free_places() == 1
}

test "reserves that can't be honored are refused" {
  local = Reserve { category: "local", places: 1 }
  expect draw_in_id_order(with_local(1, 2), []) fails :reserves_exceed_total
  expect draw_in_id_order(
    Places { total: 5, reserves: [local, local] },
    [],
  ) fails :duplicate_reserve("local")

  youth = Reserve { category: "youth", places: 1 }
  expect draw_in_id_order(
    Places { total: 1, reserves: [local, youth] },
    [],
  ) fails :reserves_exceed_total
}

test "a category needs a reserve, even an empty one" {
  expect draw_in_id_order(with_local(1, 1), [single("a", ["Local"])]) fails :unknown_category(
    "a",
    "Local",
  )
  expect draw_in_id_order(with_local(1, 0), [single("a"), single("b", ["local"])]).winners()
    == ["a"]
}
