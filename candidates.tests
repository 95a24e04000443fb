// The parties at 2, 5 and 7 in the ranking, which need 3, 2 and 1 places.
fn three() -> Candidates {
  var listed = Candidates([Need { at: 2, places: 3 }, Need { at: 5, places: 2 }])
  listed.push(7, 1)
  listed
}

test "the highest party that fits is found by its index in the ranking" {
  expect [0, 1, 2, 3].map(room => three().first_within(room)?.at) == [none, 7, 5, 2]
}

test "a party that's struck off is passed by, until it has a new need" {
  var listed = three()
  listed.strike_off(listed.first_within(2) else panic("the party at 5 fits"))
  expect listed.first_within(2)?.at == 7

  listed.set_need(5, 1)
  expect listed.first_within(1)?.at == 5
}

test "the need of a party that isn't a candidate changes nothing" {
  var listed = three()
  listed.set_need(each(0, 4), 1)
  expect listed.first_within(1)?.at == 7
}
