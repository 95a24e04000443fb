// The English of every account and every error.

import lottery {
  Account, AuditError, DrawError, Entry, Link, Lottery, Places, PlacesError, Pool, RandomNumbers,
  ReinstateError, Reserve, Turn, WithdrawError,
}
import ./helpers { account_for, draw_in_id_order, linked, single, with_local }

test "an account reads as a few lines of English" {
  entries = [
    Entry { id: "ann", weight: 3, categories: ["local"] },
    linked("bo", ["cy"]),
    linked("cy", ["bo"]),
    single("dee"),
    single("eve"),
  ]

  numbers = RandomNumbers { values: [14, 33, 8, 5], below: 100 }
  var drawn = lottery.draw(with_local(2, 1), entries, numbers)
  expect "{account_for(drawn, "ann")}" == """
    ann was ranked 1.
    It held tickets 0 to 2 of the 6 left, and the number 14 picked ticket 2.
    At the draw, for places reserved for local: won.
    It has a place that's reserved for local.
    """

  _ = drawn.withdraw(["ann"])
  expect "{account_for(drawn, "ann")}".ends_with("won.\nIt left in withdrawal 1.")
  expect "{account_for(drawn, "cy")}" == """
    cy was ranked 2, in a party with bo.
    It held ticket 0 of the 3 left, and the number 33 picked ticket 0.
    At the draw, for places reserved for local: not eligible.
    At the draw, for open places: needed 2, with only 1 left.
    After withdrawal 1, for open places: needed 2, with only 1 left.
    It's number 1 in the waiting order.
    """

  expect "{account_for(drawn, "eve")}" == """
    eve was ranked 4.
    It held ticket 0 of the 1 left, and the number 5 picked ticket 0.
    At the draw, for places reserved for local: not eligible.
    At the draw, for open places: none were left.
    After withdrawal 1, for open places: won.
    It has an open place.
    """
}

test "an account prints its own position, withdrawal and party size" {
  entries = [
    single("a"),
    single("b"),
    linked("c", ["d", "e"]),
    linked("d", ["c"]),
    linked("e", ["c"]),
    single("f"),
  ]
  var drawn = draw_in_id_order(Places { total: 1 }, entries)
  expect "{account_for(drawn, "f")}".ends_with("It's number 3 in the waiting order.")

  _ = drawn.withdraw(["b"])
  _ = drawn.withdraw(["a"])
  expect "{account_for(drawn, "a")}".ends_with("It left in withdrawal 2.")
  expect "{account_for(drawn, "d")}".starts_with("d was ranked 3, in a party with c, e.")
  expect "{account_for(drawn, "d")}".contains(
    "After withdrawal 2, for open places: needed 3, with only 1"
  )
}

test "someone outside a category called open isn't told that they can't have open places" {
  places = Places { total: 2, reserves: [Reserve { category: "open", places: 1 }] }
  drawn = draw_in_id_order(places, [single("ann"), single("bo", ["open"])])
  text = "{account_for(drawn, "ann")}"
  expect text.contains("for open places: won")
  expect not text.contains("for open places: not eligible")
}

// Each run of up to three words in a text.
fn phrases_in(text: Str) -> List<Text> {
  words = text.replace(":", "").replace(".", "").words().list()
  var phrases = Set<Text>()
  for from in 0..words.size {
    for count in 1..=3 { phrases.add(words[from..].first_items(count).join(" ")) }
  }

  phrases.keys()
}

test "no two pools read alike, even if categories are named in an account's own words" {
  drawn = draw_in_id_order(with_local(2, 1), [single("ann")])
  account = account_for(drawn, "ann")
  var pools: List<Pool> = [:open]
  for category in phrases_in("{account}") { pools.push(:reserved(category)) }

  var in_turns = Set<Text>(), in_outcomes = Set<Text>()
  for pool in pools {
    in_turns.add("{Account { ..account, turns: [Turn { step: 0, pool, decision: :seated }] }}")
    in_outcomes.add("{Account { ..account, outcome: :won(pool) }}")
  }

  expect in_turns.size == pools.size and in_outcomes.size == pools.size
}

test "an id can't add a line to someone else's account" {
  forger = linked("bo.\nIt has an open place.\u{1b}[8m", ["ann"])
  drawn = draw_in_id_order(Places { total: 1 }, [linked("ann", [forger.id]), forger])
  text = "{account_for(drawn, "ann")}"
  expect text.lines().size == 4 and not text.contains("\u{1b}")
}

test "an id can't add a line to a failed audit's message" {
  var record = draw_in_id_order(Places { total: 1 }, [single("ann")]).record()
  record.entries[0].links = ["bo\"\nThe record passes"]
  _ = lottery.audit(record) catch error {
    expect "{error}".lines().size == 1
    return
  }

  panic("bo wasn't entered")
}

test "an account with impossible numbers can still be printed" {
  drawn = draw_in_id_order(with_local(1, 0), [Entry { id: "ann", weight: 2 }])
  var account = account_for(drawn, "ann")
  account.pick.first_ticket = Int.max_value()
  expect "{account}".contains("tickets 9223372036854775807 to 9223372036854775808 ")
}

fn draw_message(error: DrawError) -> Text { "{error}" }

test draw_message {
  :duplicate_id("ann")             => `two entries have the id "ann"`
  :unknown_link("ann", "bob")      => `entry "ann" is linked to "bob", which wasn't entered`
  :link_to_earlier_entry("x", "b") => `entry "x" is linked to "b", which was entered earlier`
  :unknown_category("ann", "lcl")  => `entry "ann" has the category "lcl", which has no reserve`
  :duplicate_reserve("local")      => `two reserves have the category "local"`
  :reserves_exceed_total           => "more places are reserved than there are in total"
  :number_out_of_range(3)          => "the random number at index 3 is outside the given range"
  :more_tickets_than_range         => "the random numbers' range is smaller than the number of tickets"
  :too_few_numbers                 => "the random numbers ran out before every party was ranked: keep them, and add more at the end"
}

test "a refusal's message lists every unreturned link" {
  links: List<Link> = [Link { from: "mal", to: "ann" }, Link { from: "mal", to: "bo" }]
  expect draw_message(:unreturned_links(links))
    == `these links aren't returned: "mal" to "ann", "mal" to "bo"`
}

expect "{WithdrawError.already_withdrawn("ann")}" == `entry "ann" has already withdrawn`

expect "{PlacesError.different_categories}"
  == "the reserves aren't for the draw's categories, in the same order"

fn reinstate_message(error: ReinstateError) -> Text { "{error}" }

test reinstate_message {
  :unknown_entry("x")    => `no entry has the id "x"`
  :not_withdrawn("a")    => `entry "a" isn't withdrawn`
  :party_has_places("c") => `entry "c" can't come back to wait while others in its party have places`
}

fn audit_message(error: AuditError) -> Text { "{error}" }

test audit_message {
  :draw_refused(:duplicate_id("a"))              => `the draw can't be held: two entries have the id "a"`
  :draw_refused(:too_few_numbers)                => "the draw can't be held: the random numbers ran out before every party was ranked: keep them, and add more at the end"
  :batch_refused(1, :too_few_numbers)            => "the late entries can't be added in step 1: the random numbers ran out before every party was ranked: keep them, and add more at the end"
  :withdrawal_refused(2, :unknown_entry("z"))    => `withdrawal 2 can't be made: no entry has the id "z"`
  :wrong_ranking(4)                              => "the ranking isn't what the numbers give, from rank 4"
  :wrong_step(0)                                 => "the draw's places weren't given out by the rules"
  :wrong_step(2)                                 => "what followed withdrawal 2 isn't what the rules give"
  :batch_refused(2, :duplicate_id("a"))          => `the late entries can't be added in step 2: two entries have the id "a"`
  :wrong_batch(2)                                => "what followed step 2 (late entries) isn't what the rules give"
  :change_refused(2, :reserves_exceed_total)     => "the places can't be changed in step 2: more places are reserved than there are in total"
  :wrong_change(2)                               => "what followed step 2 (places changed) isn't what the rules give"
  :reinstatement_refused(4, :not_withdrawn("z")) => `the entries can't be reinstated in step 4: entry "z" isn't withdrawn`
  :wrong_reinstatement(4)                        => "what followed step 4 (reinstatement) isn't what the rules give"
  :wrong_winners                                 => "the winners aren't those who hold the places"
  :wrong_waiting                                 => "the waiting order isn't what the ranking gives"
}
