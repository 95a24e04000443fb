// How an account is printed.

part of account

// A few lines of English. For other wording, use the fields.
Account is Shown {
  fn text(self) -> Text {
    others = @party.filter(id => id != @id).map(id => word_or_quoted(id))
    company = if others.is_empty() { "" } else { ", in a party with {others.join(", ")}" }

    late = if @entered_at == 0 { "" } else { " entered late, in step {@entered_at}, and" }
    ranked = "{word_or_quoted(@id)}{late} was ranked {@rank}{company}."
    var lines: List<Text> = [ranked, describe_pick(@pick)]
    var untold = @absences[..]
    for turn in @turns {
      while untold.first() is some(absence) and absence.returned_at <= turn.step {
        lines.push(describe_absence(absence))
        untold = untold[1..]
      }

      lines.push(describe_turn(turn))
    }

    for absence in untold { lines.push(describe_absence(absence)) }
    lines.push(describe_outcome(@outcome))
    lines.join("\n")
  }
}

fn describe_pick(pick: Pick) -> Text {
  // A caller can print an Account of their own making, whose numbers needn't add up to an Int.
  last_ticket = i128(pick.first_ticket) + (pick.weight - 1)
  held = if pick.weight == 1 {
    "ticket {pick.first_ticket}"
  } else {
    "tickets {pick.first_ticket} to {last_ticket}"
  }

  "It held {held} of the {pick.tickets_left} left, and the number {pick.number} picked ticket "
    + "{pick.ticket}."
}

fn describe_turn(turn: Turn) -> Text {
  places = match turn.pool {
    :reserved(category) => "places reserved for {word_or_quoted(category)}"
    :open => "open places"
  }

  decision = match turn.decision {
    :seated => "won"
    :ineligible => "not eligible"
    :no_room(_, 0) => "none were left"
    :no_room(needed, room) => "needed {needed}, with only {room} left"
  }

  "{describe_when(turn)}, for {places}: {decision}."
}

fn describe_when(turn: Turn) -> Text {
  if turn.repeated is some(repeated) {
    steps = if repeated.are_all_withdrawals { "withdrawals" } else { "steps" }
    return "After {steps} {turn.step} to {repeated.last_step} ({repeated.times} times)"
  }

  match turn.occasion {
    :draw_or_withdrawal => if turn.step == 0 {
      "At the draw"
    } else {
      "After withdrawal {turn.step}"
    }
    :entering => "On entering"
    :late_entries => "After step {turn.step} (late entries)"
    :places_changed => "After step {turn.step} (places changed)"
    :reinstatement => "After step {turn.step} (reinstatement)"
  }
}

fn describe_absence(absence: Absence) -> Text {
  "It left in withdrawal {absence.left_at}, and came back in step {absence.returned_at}."
}

fn describe_outcome(outcome: Outcome) -> Text {
  match outcome {
    :won(:reserved(category)) => "It has a place that's reserved for {word_or_quoted(category)}."
    :won(:open) => "It has an open place."
    :waiting(position) => "It's number {position} in the waiting order."
    :withdrew(step) => "It left in withdrawal {step}."
  }
}
