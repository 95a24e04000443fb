import lottery { Places }
import ./helpers { draw_in_id_order, linked, single, with_local }

test "a winner's place goes to the first who is waiting" {
  var drawn = draw_in_id_order(Places { total: 2 }, ["a", "b", "c", "d"].map(id => single(id)))
  expect drawn.withdraw(["a"]) == ["c"]
  expect drawn.winners() == ["b", "c"] and drawn.waiting() == [["d"]]
}

test "someone who stops waiting leaves the others in order" {
  var drawn = draw_in_id_order(Places { total: 1 }, ["a", "b", "c", "d"].map(id => single(id)))
  expect drawn.withdraw(["c"]) == []
  expect drawn.winners() == ["a"] and drawn.waiting() == [["b"], ["d"]]
}

test "a reserved place goes back to its category, and is open once that runs out" {
  entries = [single("a"), single("b", ["local"]), single("c"), single("d", ["local"])]
  var drawn = draw_in_id_order(with_local(2, 1), entries)
  expect drawn.withdraw(["b"]) == ["d"]
  expect drawn.withdraw(["d"]) == ["c"]
}

test "an open place isn't kept for a category whose reserve is full" {
  entries = [single("a"), single("b", ["local"]), single("c"), single("d", ["local"])]
  var drawn = draw_in_id_order(with_local(2, 1), entries)
  expect drawn.withdraw(["a"]) == ["c"]
}

test "a reserve gets back a place that it lent, but only once one is free" {
  entries = [single("a"), single("b"), linked("c", ["d"], ["local"]), linked("d", ["c"])]
  var drawn = draw_in_id_order(with_local(1, 1), entries)
  expect drawn.withdraw(["d"]) == [] and drawn.winners() == ["a"]
  expect drawn.withdraw(["a"]) == ["c"]
}

test "the rest of a winning party keeps its places" {
  entries = [linked("a", ["b"]), linked("b", ["a", "c"]), linked("c", ["b"]), single("d")]
  var drawn = draw_in_id_order(Places { total: 3 }, entries)
  expect drawn.withdraw(["b"]) == ["d"]
  expect drawn.winners() == ["a", "c", "d"]
}

test "a party stays together when the member who joined it up withdraws" {
  entries = [single("a"), linked("b", ["c"]), linked("c", ["b", "d"]), linked("d", ["c"])]
  var drawn = draw_in_id_order(Places { total: 1 }, entries)
  expect drawn.withdraw(["a", "c"]) == [] and drawn.waiting() == [["b", "d"]]
}

test "a waiting party that shrinks may fit" {
  var drawn =
    draw_in_id_order(Places { total: 2 }, [single("a"), linked("b", ["c"]), linked("c", ["b"])])
  expect drawn.withdraw(["b"]) == ["c"]
}

// Drawing again without a would seat b and c, and take d's place.
test "a party that was passed over never pushes out a winner" {
  entries = [single("a"), linked("b", ["c"]), linked("c", ["b"]), single("d")]
  var drawn = draw_in_id_order(Places { total: 2 }, entries)
  expect drawn.withdraw(["a"]) == [] and drawn.winners() == ["d"]
  expect drawn.withdraw(["d"]) == ["b", "c"]
}

test "places that are freed together can go to a party, and one by one they can't" {
  entries = [
    single("a"),
    single("b"),
    linked("c", ["d"]),
    linked("d", ["c"]),
    single("e"),
    single("f"),
  ]
  var together = draw_in_id_order(Places { total: 2 }, entries)
  expect together.withdraw(["a", "b"]) == ["c", "d"]

  var apart = draw_in_id_order(Places { total: 2 }, entries)
  expect apart.withdraw(["a"]) == ["e"] and apart.withdraw(["b"]) == ["f"]
}

test "naming someone twice frees one place, and naming nobody frees none" {
  var drawn = draw_in_id_order(Places { total: 1 }, ["a", "b", "c"].map(id => single(id)))
  expect drawn.withdraw([]) == []
  expect drawn.withdraw(["a", "a"]) == ["b"] and drawn.winners() == ["b"]
}

test "a refused withdrawal changes nothing" {
  var drawn = draw_in_id_order(Places { total: 1 }, ["a", "b", "c"].map(id => single(id)))
  _ = drawn.withdraw(["c"])
  expect drawn.withdraw(["a", "z"]) fails :unknown_entry("z")
  expect drawn.withdraw(["a", "c"]) fails :already_withdrawn("c")
  expect drawn.winners() == ["a"] and drawn.waiting() == [["b"]]
}
