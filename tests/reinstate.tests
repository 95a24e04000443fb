import json
import lottery { AuditError, Lottery, Places, Record, ReinstateError }
import ./helpers {
  add_in_id_order, audit_altered, draw_in_id_order, linked, single, singles, with_local,
}

test "a winner comes back waiting, at its own rank" {
  var drawn = draw_in_id_order(Places { total: 2 }, singles("a b c d"))
  expect drawn.withdraw(["a"]) == ["c"]
  expect drawn.reinstate(["a"]) == []
  expect drawn.winners() == ["b", "c"] and drawn.waiting() == [["a"], ["d"]]
  expect drawn.withdraw(["b"]) == ["a"]
}

test "an entry that came back can withdraw, and come back, again" {
  var drawn = draw_in_id_order(Places { total: 1 }, singles("a b c d"))
  _ = drawn.withdraw(["b"])
  expect drawn.withdraw(["a"]) == ["c"]
  expect drawn.reinstate(["b"]) == [] and drawn.waiting() == [["b"], ["d"]]
  expect drawn.withdraw(["b"]) == [] and drawn.waiting() == [["d"]]
  expect drawn.reinstate(["b"]) == [] and drawn.waiting() == [["b"], ["d"]]
}

test "an entry that comes back is offered an empty place at once" {
  entries = singles("a b") + [linked("c", ["d"]), linked("d", ["c"])]
  var drawn = draw_in_id_order(Places { total: 2 }, entries)
  expect drawn.withdraw(["a"]) == []
  expect drawn.reinstate(["a"]) == ["a"]
}

fn with_b_and_c_linked(total: Size) -> Lottery {
  draw_in_id_order(Places { total }, singles("a d") + [linked("b", ["c"]), linked("c", ["b"])])
}

test "an entry goes back into its own party" {
  var drawn = with_b_and_c_linked(1)
  id: Text = each("b", "c")
  _ = drawn.withdraw([id])
  expect drawn.reinstate([id]) == [] and drawn.waiting() == [["b", "c"], ["d"]]
  expect drawn.withdraw(["a"]) == ["d"]
}

test "an entry that came back is eligible for its reserve" {
  entries = singles("b c") + ["a", "d"].map(id => single(id, ["local"]))
  var drawn = draw_in_id_order(with_local(2, 1), entries)
  _ = drawn.withdraw(["d"])
  _ = drawn.reinstate(["d"])
  expect drawn.withdraw(["a"]) == ["d"] and drawn.waiting() == [["c"]]
  expect drawn.account_of("d")?.outcome == :won(:reserved("local"))
}

test "a refused or empty call isn't a step, and naming someone twice counts once" {
  var drawn = draw_in_id_order(Places { total: 1 }, singles("a b c"))
  _ = drawn.withdraw(["b", "c"])
  before = drawn.record()
  expect drawn.reinstate(["b", "x"]) fails :unknown_entry("x")
  expect drawn.reinstate(["a", "b"]) fails :not_withdrawn("a")
  expect drawn.reinstate([]) == []
  expect drawn.record() == before

  expect drawn.reinstate(["c", "b", "c"]) == [] and drawn.waiting() == [["b"], ["c"]]
  expect drawn.steps().size == 3 and drawn.steps()[2].reinstated == ["b", "c"]
}

test "nobody comes back to wait while others in their party have places" {
  var drawn = with_b_and_c_linked(each(3, 4, 9))
  _ = drawn.withdraw(["c"])
  expect drawn.winners().has("b")

  _ = drawn.withdraw(["a"])
  before = drawn.record()
  expect drawn.reinstate(["a", "c"]) fails :party_has_places("c")
  expect drawn.record() == before
}

test "a refusal names the first id in the call that's at fault" {
  entries = singles("c d") + [linked("a", ["b"]), linked("b", ["a"])]
  var drawn = draw_in_id_order(Places { total: 3 }, entries)
  _ = drawn.withdraw(["b"])
  expect drawn.reinstate(["b", "c", "z"]) fails :party_has_places("b")
  expect drawn.reinstate(["c", "z", "b"]) fails :not_withdrawn("c")
  expect drawn.reinstate(["z", "b", "c"]) fails :unknown_entry("z")
  expect drawn.withdraw(["b", "z"]) fails :already_withdrawn("b")
  expect drawn.withdraw(["z", "b"]) fails :unknown_entry("z")
}

test "once all of a winning party have left, they can come back one at a time" {
  var drawn = with_b_and_c_linked(3)
  _ = add_in_id_order(edit drawn, singles("e"))
  expect drawn.withdraw(["b", "c"]) == ["d", "e"]
  expect drawn.reinstate(["c"]) == [] and drawn.waiting() == [["c"]]
  expect drawn.reinstate(["b"]) == [] and drawn.waiting() == [["b", "c"]]
}

test "a party that comes back in one call wins together or not at all" {
  var drawn = with_b_and_c_linked(3)
  expect drawn.withdraw(["b", "c"]) == ["d"]
  expect drawn.reinstate(["b", "c"]) == [] and drawn.free_places() == 1
  expect drawn.withdraw(["a"]) == ["b", "c"]
}

fn back_after_a_cut() -> Lottery {
  var drawn = draw_in_id_order(Places { total: 2 }, singles("a b"))
  _ = add_in_id_order(edit drawn, singles("y z"))
  _ = drawn.withdraw(["y"])
  _ = drawn.change_places(Places { total: 1 })
  expect drawn.reinstate(["y"]) == []
  drawn
}

test "a record keeps a late entry's return, and an audit repeats it" {
  drawn = back_after_a_cut()
  expect drawn.steps().size == 5 and drawn.steps()[4].reinstated == ["y"]
  expect drawn.waiting() == [["y"], ["z"]] and drawn.places_to_close() == 1

  loaded = lottery.audit(json.decode_strict<Record>(json.encode(drawn.record())))
  expect loaded.record() == drawn.record() and loaded.accounts() == drawn.accounts()
}

fn audit_reinstating(step: Size, ids: List<Text>) -> Lottery {
  audit_altered(back_after_a_cut().record(), each => each.steps[step].reinstated = ids)
}

test "an audit fails at a reinstatement that would be refused, isn't a step or has other results" {
  record = back_after_a_cut().record()
  expect audit_reinstating(4, ["z"]) fails :reinstatement_refused(4, :not_withdrawn("z"))
  expect audit_reinstating(4, []) fails :wrong_reinstatement(4)
  expect audit_reinstating(4, ["y", "y"]) fails :wrong_reinstatement(4)
  expect audit_altered(
    record,
    each => each.steps[4].rounds[0].room_left = 1,
  ) fails :wrong_reinstatement(4)
  expect audit_altered(record, each => each.steps.truncate(4)) fails :wrong_waiting
}

test "no other kind of step can reinstate anyone" {
  record = back_after_a_cut().record()
  ids: List<Text> = each(["y"], [])
  expect audit_reinstating(0, ids) fails :wrong_step(0)
  expect audit_reinstating(1, ids) fails :wrong_batch(1)
  expect audit_reinstating(3, ids) fails :wrong_change(3)
  expect audit_altered(record, each => each.steps[4].withdrawn = ["z"]) fails :wrong_reinstatement(
    4
  )
}
