type Need = Int where 1 <= it <= 5
type Change = push(Need) | set(u8, Need) | strike_off(u8)

test "the first that fits is the one that a plain list gives" (
  start: List<Need>,
  changes: List<Change>,
) {
  var plain = start.map(need => Int(need)), needs = Needs(plain)
  for change in changes {
    match change {
      :push(need) => {
        needs.push(need)
        plain.push(need)
      }
      :set(slot, need) => set_in_both(edit needs, edit plain, slot, need)
      :strike_off(slot) => set_in_both(edit needs, edit plain, slot, struck_off)
    }

    for room in 0..=5 {
      expect needs.first_within(room) == plain.find_where(need => need <= room)
    }
  }
}

fn set_in_both(edit needs: Needs, edit plain: List<Int>, slot: u8, need: Int) {
  if plain.is_empty() { return }
  needs.set(slot % plain.size, need)
  plain[slot % plain.size] = need
}
