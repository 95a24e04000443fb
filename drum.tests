type FewTickets = Int where 1 <= it <= 9

test "the drum agrees with a row of paper tickets" (weights: List<FewTickets>, numbers: List<u16>) {
  var drum = Drum(weights.map(weight => Weight(weight))), row = List<Int>()
  for holder, weight in weights { row.grow_by(weight, holder) }

  for number in numbers {
    expect drum.tickets_left() == row.size
    if row.is_empty() { break }
    ticket = Int(number) % row.size
    holder = drum.remove_holder_of(ticket)
    expect holder.index == row[ticket] and row.find(holder.index) == holder.first_ticket
    row.retain(other => other != holder.index)
  }
}
