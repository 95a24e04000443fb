import json
import lottery { AuditError, Lottery, Places, PlacesError, Record, Reserve }
import ./helpers {
  audit_altered, draw_in_id_order, linked, single, singles, turns_told, with_local,
}

test "added places are offered at once" {
  entries = singles("a d e") + [linked("b", ["c"]), linked("c", ["b"])]
  var drawn = draw_in_id_order(Places { total: 1 }, entries)
  expect drawn.change_places(Places { total: 2 }) == ["d"]
  expect drawn.change_places(Places { total: 7 }) == ["b", "c", "e"]
  expect drawn.free_places() == 2 and drawn.steps()[2].places == Places { total: 7 }
}

test "a cut closes empty places at once" {
  var drawn = draw_in_id_order(Places { total: 5 }, singles("a b"))
  expect drawn.change_places(Places { total: 3 }) == []
  expect drawn.free_places() == 1 and drawn.places_to_close() == 0
}

fn cut_from_4_to_2() -> Lottery {
  var drawn = draw_in_id_order(Places { total: 4 }, singles("a b c d e f g"))
  expect drawn.change_places(Places { total: 2 }) == []
  drawn
}

test "a cut closes held places only as they come free" {
  var drawn = cut_from_4_to_2()
  expect drawn.winners() == ["a", "b", "c", "d"]
  expect drawn.free_places() == 0 and drawn.places_to_close() == 2
  expect drawn.withdraw(["a"]) == [] and drawn.places_to_close() == 1
  expect drawn.withdraw(["b", "c"]) == ["e"] and drawn.places_to_close() == 0
}

test "a later change replaces one whose places are still to close" {
  var drawn = cut_from_4_to_2()
  _ = drawn.withdraw(["a"])
  expect drawn.change_places(Places { total: 5 }) == ["e", "f"] and drawn.places_to_close() == 0
}

test "a reserve that's cut keeps its winners, and has no room until it holds fewer" {
  entries = singles("c d") + ["a", "b", "e"].map(id => single(id, ["local"]))
  var drawn = draw_in_id_order(with_local(3, 2), entries)
  outcomes = drawn.accounts().map(account => account.outcome)
  expect outcomes[..3] == [:won(:reserved("local")), :won(:reserved("local")), :won(:open)]

  expect drawn.change_places(with_local(3, 1)) == [] and drawn.places_to_close() == 0
  expect drawn.accounts().map(account => account.outcome) == outcomes
  expect drawn.withdraw(["a"]) == ["d"] and drawn.account_of("d")?.outcome == :won(:open)
  expect drawn.withdraw(["b"]) == ["e"]
  expect drawn.account_of("e")?.outcome == :won(:reserved("local"))
}

test "a reserve that's raised moves no winner, and gets the next place that comes free" {
  entries = singles("b c") + ["a", "d"].map(id => single(id, ["local"]))
  var drawn = draw_in_id_order(with_local(2, 0), entries)
  expect drawn.change_places(with_local(2, 2)) == []
  expect drawn.account_of("a")?.outcome == :won(:open)
  expect drawn.withdraw(["b"]) == ["d"]
}

test "while places are still to close, none reach those who wait" {
  var drawn = cut_from_4_to_2()
  _ = drawn.withdraw(["a"])
  _ = drawn.change_places(Places { total: 4 })
  _ = drawn.withdraw(["b"])
  expect drawn.account_of("e")?.turns.last()?.occasion == :places_changed
  expect turns_told(drawn, "f") == """
    At the draw, for open places: none were left.
    After withdrawal 4, for open places: won.
    It has an open place.
    """
}

test "refused numbers, and those that were last set, leave the record as it was" {
  var drawn = draw_in_id_order(with_local(2, 1), singles("a b c"))
  _ = drawn.withdraw(["a"])
  before = drawn.record()
  expect drawn.change_places(with_local(2, 3)) fails :reserves_exceed_total
  expect drawn.change_places(Places { total: 5 }) fails :different_categories
  expect drawn.change_places(with_local(2, 1)) == []
  expect drawn.record() == before

  // The draw's own numbers are a change, once others have been set.
  for total in [3, 3, 2, 2] { _ = drawn.change_places(with_local(total, 1)) }
  expect drawn.steps().size == 4
}

fn with_reserves(total: Size, categories: Str, places: Size) -> Places {
  Places { total, reserves: categories.words().map(category => Reserve { category, places }) }
}

test "the reserves have to keep their categories and their order, and fit between them" {
  var drawn = draw_in_id_order(with_reserves(4, "x y", 1), singles("a"))
  categories = each("y x", "x", "x x", "x z", "x y z")
  expect drawn.change_places(with_reserves(4, categories, 1)) fails :different_categories
  expect drawn.change_places(with_reserves(4, "x y", 3)) fails :reserves_exceed_total
  expect drawn.change_places(with_reserves(4, "y x", 3)) fails :reserves_exceed_total

  most = 1 << 56
  too_many = with_reserves(most, "x ".repeat(200), most)
  expect drawn.change_places(too_many) fails :reserves_exceed_total
}

test "a record keeps the draw's own places, and loads with places still to close" {
  record = cut_from_4_to_2().record()
  expect record.places == Places { total: 4 }

  var loaded = lottery.audit(json.decode_strict<Record>(json.encode(record)))
  expect loaded.record() == record and loaded.places_to_close() == 2
  expect loaded.withdraw(["a"]) == []
}

test "an audit fails at a change that would be refused, isn't a step or has other results" {
  record = cut_from_4_to_2().record()
  expect audit_altered(
    record,
    each => each.steps[1].places = with_local(2, 1),
  ) fails :change_refused(1, :different_categories)
  expect audit_altered(record, each => each.steps[1].places = Places {
    total: 4,
  }) fails :wrong_change(1)

  expect audit_altered(record, each => each.steps[1].places = Places {
    total: 5,
  }) fails :wrong_change(1)

  expect audit_altered(record, each => each.steps[1].withdrawn = ["g"]) fails :wrong_change(1)
  expect audit_altered(record, each => each.steps[0].places = Places {
    total: 4,
  }) fails :wrong_step(0)
}
