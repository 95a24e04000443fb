type Need = Int where 1 <= it <= 5
type Change = push(Need) | set(u8, Need) | strike_off(u8)

test "the first that fits is the one that a plain list gives" (
  start: List<Need>,
  changes: List<Change>,
) {
  var plain = start.map(need => Int(need)), needs = Needs(plain)
  for change in changes {
    match change {
      :push(need) => {
        needs.push(need)
        plain.push(need)
      }
      :set(turn, need) => set_in_both(edit needs, edit plain, turn, need)
      :strike_off(turn) => set_in_both(edit needs, edit plain, turn, struck_off)
    }

    for room in 0..=5 {
      expect needs.first_within(room) == plain.find_where(need => need <= room)
    }
  }
}

fn set_in_both(edit needs: Needs, edit plain: List<Int>, turn: u8, need: Int) {
  if plain.is_empty() { return }
  needs.set(turn % plain.size, need)
  plain[turn % plain.size] = need
}
