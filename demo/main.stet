// A summer camp has five places, of which two are for local children. It draws, two children
// withdraw, and a parent checks the published record.

import json
import lottery { Entry, Lottery, Places, RandomNumbers, Record, Reserve }
import random

fn applicants() -> List<Entry> {
  [
    Entry { id: "Ann", categories: ["local"] },
    Entry { id: "Bo", weight: 3 },       // Bo has missed out twice before.
    Entry { id: "Cy", links: ["Dee"] },  // Cy and Dee are twins.
    Entry { id: "Dee", links: ["Cy"] },
    Entry { id: "Eve", weight: 2, categories: ["local"] },
    Entry { id: "Finn", categories: ["local"] },
    Entry { id: "Gus" },
    Entry { id: "Hana", weight: 2 },
    Entry { id: "Ivo" },
  ]
}

// The seed has to be one that nobody could know or choose before the entries closed.
fn numbers_from(seed: Int, count: Size) -> RandomNumbers {
  below = 1_000_000_000
  var rng = random.new(seed)
  RandomNumbers { values: List.filled_by(count, _ => rng.below(below)), below }
}

fn print_standing(camp: Lottery) {
  Console.print("  Winners: {camp.winners().join(", ")}")
  Console.print("  Waiting: {camp.waiting().map(party => party.join(" with ")).join(", ")}")
}

fn main() {
  places = Places { total: 5, reserves: [Reserve { category: "local", places: 2 }] }
  entries = applicants()
  var camp = lottery.draw(places, entries, numbers_from(4, entries.size + 10))
  Console.print("The draw")
  print_standing(camp)

  promoted = camp.withdraw(["Eve", "Finn"])
  Console.print("Eve and Finn withdraw, and {promoted.join(" and ")} are promoted")
  print_standing(camp)

  published = json.encode(camp.record())
  checked = lottery.audit(json.decode_strict<Record>(published))
  Console.print("The published record passes its audit")
  if checked.account_of("Cy") is some(account) { Console.print("\n{account}") }
}
