# lottery
A Stet package that draws winners for limited places from weighted entries, with reserved categories, linked parties and a waiting order. Withdrawals bring promotions, every entry gets an account of its outcome, and anyone can audit the published record. You supply the random numbers, and the package reaches nothing outside itself.

## Using it
Add it to your project with `stet add PATH_TO_THIS_FOLDER community/lottery`.

```stet
import community/lottery { Entry, Places, RandomNumbers, Record, Reserve }
import json

fn main() {
  places = Places { total: 3, reserves: [Reserve { category: "local", places: 1 }] }
  entries = [
    Entry { id: "ann", categories: ["local"] },
    Entry { id: "bo", weight: 3 },
    Entry { id: "cy", links: ["dee"] },
    Entry { id: "dee" },
    Entry { id: "eve" },
  ]

  // One number for each entry and some spares, drawn only after the entries have closed.
  below = 1_000_000_000_000
  values = List.filled_by(entries.size + 10, _ => Random.below(below))
  var camp = lottery.draw(places, entries, RandomNumbers { values, below })

  promoted = camp.withdraw(["ann"])
  Console.print("promoted {promoted}, winners {camp.winners()}, waiting {camp.waiting()}")
  for account in camp.accounts() { Console.print("\n{account}") }

  // Save or publish the record. An audit checks it, and returns a lottery that can carry on.
  saved = json.encode(camp.record())
  loaded = lottery.audit(json.decode_strict<Record>(saved))
  Console.print("\naudited: {loaded.winners()}")
}
```

An account is a record with fields, and prints like this one from demo/main.stet:

    Cy was ranked 7, in a party with Dee.
    It held ticket 0 of the 2 left, and the number 484030076 picked ticket 0.
    At the draw, for local places: not eligible.
    At the draw, for open places: none were left.
    After withdrawal 1, for open places: needed 2, with only 1 left.
    It's number 1 in the waiting order.

| Call | What it does |
|-|-|
| `draw(places, entries, numbers)` | Holds the draw and returns a `Lottery`, or fails with a `DrawError`. |
| `winners()`, `waiting()`, `free_places()` | The winners' ids and the waiting parties, in rank order, and how many places are empty. |
| `withdraw(ids)` | Withdraws those entries at once and returns the ids that were promoted, or fails with a `WithdrawError`. |
| `account_of(id)`, `accounts()` | Explain one entry's outcome, or everyone's. |
| `ranked()`, `steps()` | The ranking, and the places that were given out at the draw and at each withdrawal. |
| `record()` | The inputs and results as plain data, which can be written as JSON. |
| `audit(record)` | Holds the recorded lottery again and returns it, or fails with an `AuditError` at the first difference. |

## How the draw works
1. **Parties.** Entries that are joined by any chain of links form a party. A link from one side binds both, so check that both agreed. A party has its members' lowest weight, and the categories that they all share.
2. **Tickets.** The parties line up by their lowest id, compared byte by byte. Each holds as many tickets as its weight, and the tickets are numbered from 0.
3. **Ranking.** With `T` tickets left, the next random number `n` picks ticket `n % T`. Its party takes the next rank and leaves the line, and the tickets are numbered again. If `n >= below - below % T`, it's skipped, since it would favor the first tickets. Make `below` far larger than the number of tickets, and that will hardly ever happen.
4. **Rounds.** There's a round for each reserve, in the order listed, and then an open round for all the places that are still free, including reserved ones that weren't filled. A round goes down the ranking, and seats each waiting party that is eligible and fits. A party wins all its places in one round.
5. **Withdrawals.** Those named leave, and the rest of their parties keep their places or their rank. Then the rounds are held again for the free places, with the same ranking. No place is saved up for a large party, so if several people leave together, name them in one call.

An audit shows that the results follow from the record's own inputs and withdrawals. It can't show that those are genuine. So publish the places and entries first, and then take the numbers from a source that nobody controls, as ids and weights that are chosen after the numbers are known can steer the draw. A record shows everyone's categories and links, so use ids that don't identify people.

## What's proved
These hold for any draw that isn't refused, and after any withdrawals:
- Winners never exceed the places, in all or in any reserve, and a reserved place is only held by someone in its category.
- No entry is lost in the draw. Two linked entries that haven't withdrawn both win, or neither does.
- A round seats a waiting party exactly if it's eligible and fits in the room that those above it left. If a party is seated from below one that's left waiting, the higher one is larger or isn't eligible for those places. No place stays empty while a waiting party would fit in the empty ones.
- The same entries in any order give the same lottery.
- A withdrawal removes those it names. Every other winner keeps their place, and everyone else keeps their party and rank. A refused one changes nothing.

## What's only tested
- That the ranking follows the steps above, and that each ticket has the same chance. Small cases are counted over all possible numbers.
- That entries with no chain of links between them are in different parties, and that the rounds come in the order above.
- Which draws and withdrawals are refused, and that no input causes a panic.
- The accounts, the steps, the list that `withdraw` returns, saving and the audit.

Random lotteries are compared at every step with a slow model that uses paper tickets (tests/model.tests).

## Speed
With 100,000 entries, bench/main.stet took 0.2 s to draw, 0.1 s for 5,000 withdrawals and 0.3 s to audit. With a million it took 2 s to draw, and 1.6 GB in all. `accounts()` takes time for each waiting entry and each withdrawal, which came to 5 s in the first case. Each account lists its whole party, so parties of many thousands are slow.
