import lottery { Batch, Entry, Link, Lottery, Places, RandomNumbers, Reserve, Turn }
import ./helpers {
  account_for, add_in_id_order, draw_in_id_order, linked, single, singles, turns_told, with_local,
  zeros,
}

const zed = Entry { id: "zed" }
const amy = Entry { id: "amy", weight: 3 }
const picks_zed = RandomNumbers { values: [3, 0], below: 100 }

test "a batch is ranked among itself, below everyone else, whatever its order" {
  var drawn = draw_in_id_order(Places { total: 2 }, singles("b c d"))
  batch: List<Entry> = each([zed, amy], [amy, zed])
  expect drawn.add_late_entries(batch, picks_zed) == []
  expect drawn.waiting() == [["d"], ["zed"], ["amy"]]
  expect drawn.steps()[1].late == Batch { entries: [amy, zed], numbers: picks_zed }
  expect drawn.withdraw(["b", "c"]) == ["d", "zed"]

  account = account_for(drawn, "zed")
  expect account.entered_at == 1
  expect "{account}" == """
    zed entered late, in step 1, and was ranked 4.
    It held ticket 3 of the 4 left, and the number 3 picked ticket 3.
    On entering, for open places: none were left.
    After withdrawal 2, for open places: won.
    It has an open place.
    """
}

test "a late entry takes an empty place that an earlier party is too large for" {
  entries = singles("a b e") + [linked("c", ["d"]), linked("d", ["c"])]
  var drawn = draw_in_id_order(Places { total: 3 }, entries)
  expect drawn.winners() == ["a", "b", "e"] and drawn.withdraw(["e"]) == []
  expect add_in_id_order(edit drawn, singles("f")) == ["f"]
  expect drawn.change_places(Places { total: 5 }) == ["c", "d"]

  expect drawn.account_of("f")?.turns
    == [Turn { step: 2, occasion: :entering, pool: :open, decision: :seated }]
  expect turns_told(drawn, "f") == "On entering, for open places: won.\nIt has an open place."
  expect turns_told(drawn, "c") == """
    At the draw, for open places: needed 2, with only 1 left.
    After steps 1 to 2 (2 times), for open places: needed 2, with only 1 left.
    After step 3 (places changed), for open places: won.
    It has an open place.
    """
}

test "a late local takes a reserved place while an earlier outsider waits" {
  var drawn = draw_in_id_order(with_local(2, 1), singles("a b c"))
  expect add_in_id_order(edit drawn, [single("p", ["local"]), single("q")]) == []
  expect drawn.waiting() == [["c"], ["p"], ["q"]]
  expect drawn.withdraw(["a"]) == ["p"] and drawn.account_of("c")?.outcome == :waiting(1)
  expect turns_told(drawn, "q") == """
    On entering, for places reserved for local: not eligible.
    On entering, for open places: none were left.
    It's number 2 in the waiting order.
    """
}

test "a freed place goes to the first reserve that's listed, whichever gave it up" {
  reserves = ["x", "y"].map(category => Reserve { category, places: 1 })
  entries = [single("a"), single("b", ["y"]), single("c", ["y"])]
  var drawn = draw_in_id_order(Places { total: 2, reserves }, entries)
  expect drawn.winners() == ["a", "b"]
  expect add_in_id_order(edit drawn, [single("z", ["x"])]) == []
  expect drawn.waiting() == [["c"], ["z"]]

  expect drawn.withdraw(["b"]) == ["z"]
  expect turns_told(drawn, "z").ends_with("It has a place that's reserved for x.")
  expect drawn.account_of("c")?.outcome == :waiting(1)
}

test "a late party wins together, and its members can withdraw" {
  var drawn = draw_in_id_order(Places { total: 1 }, [])
  expect add_in_id_order(edit drawn, [linked("x", ["y"]), linked("y", ["x"])]) == []
  expect drawn.withdraw(["x"]) == ["y"]
}

test "a late party is told nothing earlier, and its entering isn't counted with later times" {
  var drawn = draw_in_id_order(Places { total: 1 }, singles("a"))
  _ = drawn.withdraw(["a"])
  _ = add_in_id_order(edit drawn, [linked("x", ["y"]), linked("y", ["x"])])
  _ = add_in_id_order(edit drawn, singles("z"))
  expect "{account_for(drawn, "x")}" == """
    x entered late, in step 2, and was ranked 2, in a party with y.
    It held ticket 0 of the 1 left, and the number 0 picked ticket 0.
    On entering, for open places: needed 2, with only 1 left.
    After step 3 (late entries), for open places: needed 2, with only 1 left.
    It's number 1 in the waiting order.
    """
}

fn after_a_left() -> Lottery {
  var drawn = draw_in_id_order(with_local(2, 1), singles("a b c"))
  _ = drawn.withdraw(["a"])
  drawn
}

// Adds a batch, and checks that it changes nothing, whether or not it's refused.
fn offer(entries: [Entry], numbers: RandomNumbers) {
  var drawn = after_a_left()
  won = drawn.add_late_entries(entries, numbers) catch reason {
    expect drawn.record() == after_a_left().record()
    fail reason
  }

  expect won == [] and drawn.record() == after_a_left().record()
}

test "a refused batch leaves the record as it was" {
  expect offer(singles("a"), zeros(1)) fails :duplicate_id("a")
  expect offer([linked("x", ["b"])], zeros(1)) fails :link_to_earlier_entry("x", "b")
  expect offer([linked("x", ["a"])], zeros(1)) fails :link_to_earlier_entry("x", "a")
  expect offer([linked("x", ["z"])], zeros(1)) fails :unknown_link("x", "z")
  expect offer([linked("x", ["y"]), single("y")], zeros(0)) fails :unreturned_links([
    Link { from: "x", to: "y" },
  ])
  expect offer([single("x", ["staff"])], zeros(1)) fails :unknown_category("x", "staff")
  expect offer(singles("x"), zeros(0)) fails :too_few_numbers
  expect offer([Entry { id: "x", weight: 101 }], zeros(1)) fails :more_tickets_than_range
}

test "an empty batch isn't a step, though its numbers are checked as an empty draw's are" {
  expect offer([], zeros(each(0, 3))) succeeds
  expect offer([], RandomNumbers { values: [100], below: 100 }) fails :number_out_of_range(0)
}

test "a batch's faults are reported in a draw's order" {
  expect offer(singles("z z b"), zeros(0)) fails :duplicate_id("b")
  expect offer(singles("b A A"), zeros(0)) fails :duplicate_id("A")

  one_sided = linked("u", ["w"])
  to_earlier = linked("w", ["b"])
  staff = single("y", ["staff"])
  expect offer([one_sided, to_earlier, staff, single("c")], zeros(0)) fails :duplicate_id("c")
  expect offer([one_sided, to_earlier, staff], zeros(0)) fails :unknown_category("y", "staff")
  expect offer([one_sided, to_earlier], zeros(0)) fails :link_to_earlier_entry("w", "b")
  expect offer([to_earlier, linked("v", ["z"])], zeros(0)) fails :unknown_link("v", "z")
  expect offer([to_earlier, linked("x", ["z"])], zeros(0)) fails :link_to_earlier_entry("w", "b")
}
