# lottery
This Stet package is for an organizer who has more applicants than places, and needs a draw that can be explained afterward. It ranks the entries by random numbers that you supply, gives out the places, and keeps everyone else in a waiting order. Entries can have weights, qualify for reserved places, and be linked into a *party* that wins or waits together.

After the draw, people can withdraw, come back or enter late, and the places can change. Every entry gets an account of its outcome, and anyone can audit the published record. The package reaches nothing outside itself, so the same inputs always give the same result.

## A first lottery
Add the package to your project with `stet add PATH_TO_THIS_FOLDER community/lottery`. Then put this in src/main.stet, and run it with `stet run`. A camp has two places, of which one is for a local child, and cy and dee will only go together.

```stet
import community/lottery { Entry, Places, RandomNumbers, Record, Reserve }
import json

fn main() {
  places = Places { total: 2, reserves: [Reserve { category: "local", places: 1 }] }
  entries = [
    Entry { id: "ann", categories: ["local"] },
    Entry { id: "bo", weight: 3 },
    Entry { id: "cy", links: ["dee"] },
    Entry { id: "dee", links: ["cy"] },
    Entry { id: "eve" },
  ]

  // These are fixed so that the output is too. In a real draw, publish the places and the entries
  // first, and only then get a random number for each entry, and some spares.
  values = [271_826, 314_158, 141_420, 173_205, 223_606, 161_803, 577_215]
  var camp = lottery.draw(places, entries, RandomNumbers { values, below: 1_000_000 })
  Console.print("Winners: {camp.winners()}, waiting: {camp.waiting()}")

  promoted = camp.withdraw(["bo"])
  Console.print("Promoted when bo withdraws: {promoted}")

  if camp.account_of("cy") is some(account) { Console.print("{account}") }

  // Anyone can audit the published record. The audit fails if a result isn't the true one.
  published = json.encode(camp.record())
  checked = lottery.audit(json.decode_strict<Record>(published))
  Console.print("Winners after the audit: {checked.winners()}")
}
```

It prints this:

```text
Winners: ["bo", "ann"], waiting: [["cy", "dee"], ["eve"]]
Promoted when bo withdraws: ["eve"]
cy was ranked 2, in a party with dee.
It held ticket 1 of the 3 left, and the number 314158 picked ticket 1.
At the draw, for places reserved for local: not eligible.
At the draw, for open places: none were left.
After withdrawal 1, for open places: needed 2, with only 1 left.
It's number 1 in the waiting order.
Winners after the audit: ["ann", "eve"]
```

The reserved place goes to ann, and the open one to bo. When bo withdraws, cy and dee are first in line, but they need two places, so eve gets the one that's free.

## The words on this page
- A **party** is the entries that are joined by links. An entry with no links is a party of one. Every link has to be **returned**, which means that both entries name each other.
- A party holds as many **tickets** as its weight, and its **pick** says which random number drew which of them.
- The **ranking** is the order in which the parties were drawn, and a party's **rank** never changes.
- A **reserve** is some places that are kept for one category. A party is **eligible** for them if all its members are in that category. The other places are **open** to everyone. Each reserve is a **pool** of places, and so are the open ones.
- A **round** goes down the ranking once, and gives out one pool's free places. Its **room** is how many it has left.
- A **step** is a withdrawal, a batch of late entries, a change of places, or a reinstatement of people who had withdrawn. The steps are numbered in one sequence, in which the draw is 0.
- An **account** tells one entry what happened to it. Each of its **turns** is a line that says what a round decided for the entry's party.
- A **record** has all of a lottery's inputs and results, and an **audit** holds that lottery again to check them.

## Holding a real draw
### Publish first, and then get the numbers
**Publish the places and the entries before any number is drawn,** and take the numbers from a source that nobody controls. Ids and weights that are chosen after the numbers are known can steer the draw, and an audit can't tell. Likewise, publish each late batch before you get fresh numbers for it. A record shows everyone's categories and links, so use ids that don't identify people.

Each number has to be drawn evenly from 0 up to, but not including, `below`. Supply one for each entry and about ten spares, and make `below` far larger than the sum of the weights, such as 1,000,000,000,000.

### If the numbers run out
A draw or a late batch then fails with `:too_few_numbers`. **Keep the numbers that you have, in their order, add more at the end, and call it again** with the same entries and the same `below`. Take the new ones from the same source. They never change a pick that the earlier ones made.

Don't start again with fresh numbers, as that changes the odds. Whether a number is skipped depends on who was picked before it, so some results run out more often than others, and starting again throws those away. Take 1 place, a with weight 49, b with 51, and two numbers below 100. Of the 10,000 possible pairs, a wins 2,499, b wins 4,998 and 2,503 are refused, nearly all after picking a. So a wins 33% of the time if you start again, and its due 49% if you add numbers. An audit can't tell that numbers were thrown away.

### Finding unreturned links before the draw
Before you publish the entries or draw any numbers, call `draw` with no numbers:

    lottery.draw(places, entries, RandomNumbers { values: [], below })

If any links aren't returned, it fails with `:unreturned_links(links)`. That has each of them once, as a `Link { from, to }`, sorted by `from` and then `to`, byte by byte. It prints as `these links aren't returned: "mal" to "ann", "mal" to "bo"`. Have each one returned or dropped, and call it again. A repeated id, an unknown link or category, or a fault in the reserves is reported first. Once it fails with `:too_few_numbers`, only the numbers are missing. `add_late_entries` checks a batch in the same way.

## The calls
| Call | What it does |
|-|-|
| `draw(places, entries, numbers)` | Holds the draw and returns a `Lottery`, or fails with a `DrawError`. |
| `winners()`, `waiting()`, `free_places()` | The winners' ids and the waiting parties, in rank order, and how many places are empty. |
| `withdraw(ids)` | Withdraws those entries at once and returns the ids that were promoted, or fails with a `WithdrawError`. |
| `reinstate(ids)` | Puts those withdrawn entries back in their parties to wait and returns the ids that won places, or fails with a `ReinstateError`. |
| `add_late_entries(entries, numbers)` | Ranks a batch below everyone earlier and returns the ids that won places, or fails with a `DrawError`. |
| `change_places(places)` | Sets a new total and new numbers for the reserves, and returns the ids that were promoted, or fails with a `PlacesError`. |
| `places_to_close()` | How many more winners there are than the total, after a cut. |
| `account_of(id)`, `accounts()` | Explain one entry's outcome, or everyone's. |
| `ranked()`, `steps()` | The ranking, and the draw and each later step, with what was supplied for it (`withdrawn`, `late`, `places` or `reinstated`) and the places that were given out. |
| `record()` | The inputs and results as plain data, which can be written as JSON. Its `places`, `entries` and `numbers` are the draw's own. |
| `audit(record)` | Holds the recorded lottery again and returns it, or fails with an `AuditError` at the first difference. |

To save a lottery, write its `record()` as JSON. To load it, pass that record to `audit`, which returns a lottery that can take more steps.

## How the draw works
1. **Parties.** Entries that are joined by any chain of links form a party. Every link has to be returned: if ann names bo, then bo has to name ann, or the draw is refused. A partner's own returned links still bring others into your party, though you never named them. A party has its members' lowest weight, and the categories that they all share.
2. **Tickets.** The parties line up by their lowest id, compared byte by byte. Each holds as many tickets as its weight, and the tickets are numbered from 0.
3. **Ranking.** With `T` tickets left, the next random number `n` picks ticket `n % T`. Its party takes the next rank and leaves the line, and the tickets are numbered again. If `n >= below - below % T`, it's skipped, since it would favor the first tickets. Make `below` far larger than the number of tickets, and that will hardly ever happen.
4. **Rounds.** There's a round for each reserve, in the order listed, and then an open round for all the places that are still free, including reserved ones that weren't filled. A round goes down the ranking, and seats each waiting party that is eligible and fits. A party wins all its places in one round.
5. **Withdrawals.** Those named leave, and the rest of their parties keep their places or their rank. Then the rounds are held again for the free places, with the same ranking. No place is saved up for a large party, so if several people leave together, name them in one call.
6. **Late entries.** A batch's parties are formed and ranked among themselves by rules 1 to 3, with fresh numbers, and take the next ranks. Then the rounds are held again, and from then on they're like any other party. A batch is refused for a draw's reasons. An id that was ever entered is a repeated id, even if it has withdrawn, and a link to one is refused with `:link_to_earlier_entry`. An empty batch isn't a step.
7. **Changing the places.** The new reserves have to fit in the new total, and be for the same categories in the same order. Then the rounds are held again, so added places are offered at once. No winner is moved. A cut closes empty places at once and held ones as they come free, so no round has room until there are fewer winners than the total, nor a reserve's until it holds fewer than its number. A later change replaces an earlier one, and giving the numbers that were last set isn't a step.
8. **Reinstating.** Those named go back into their own parties, at those parties' ranks, and wait, even if they once had places. Then the rounds are held again. A call is refused if it names someone who never entered or isn't withdrawn. It's also refused, with `:party_has_places`, if others in an entry's party hold places, even if a place is empty, since a party wins all its places in one round and from one pool. Naming nobody isn't a step.

## Reading an account
An `Account` prints as a few lines of English, like cy's above. They give its rank, its ticket, its turns and its outcome. For other wording, use its fields.

A party can be passed over many times in the steps after it entered. All the times that were for the same places, with the same need and the same room, are told in one turn, whether or not they were consecutive:

    After withdrawals 1 to 4 (3 times), for open places: needed 2, with only 1 left.

That turn's `step` is the first of those withdrawals, and its `repeated` has the `last_step` and the number of `times`. A single time has no `repeated`, and `last_step()` and `times()` read either kind. The turns are in the order of their first times.

A late entry's account begins with the step in which it entered. That step is told in full, as the draw is for others, and its pick is from its own batch:

    zed entered late, in step 1, and was ranked 4, in a party with zoe.
    It held ticket 0 of the 1 left, and the number 7 picked ticket 0.
    On entering, for open places: needed 2, with only 1 left.
    After steps 2 to 3 (2 times), for open places: needed 2, with only 1 left.
    After step 4 (places changed), for open places: won.
    It has an open place.

As data, that's the account's `entered_at`, which is 0 for the draw, and each turn's `occasion`: `:draw_or_withdrawal`, `:entering`, `:late_entries`, `:places_changed` or `:reinstatement`. A repeated turn has the occasion of its first time, and its `repeated` says whether its times `are_all_withdrawals`.

An entry that came back is told nothing of the rounds that it missed. Each absence that has ended has a line, just before the first turn that begins at or after the return, or else before the last line:

    At the draw, for open places: won.
    It left in withdrawal 1, and came back in step 2.
    After step 2 (reinstatement), for open places: won.
    It has an open place.

As data, that's the account's `absences`, each an `Absence { left_at, returned_at }`.

## Auditing a record
An audit shows that the results follow from the record's own inputs, at the draw and at each step. It can't show that those are genuine, so compare them with what was published.

An audit checks that a late batch's links were returned, but not the draw's, since records with one-sided links have been published. In a recorded draw, a link from one side binds both, and the lottery that's loaded from it can take any step. To find a record's one-sided links, call `draw` on its entries with no numbers:

    lottery.draw(record.places, record.entries, RandomNumbers { ..record.numbers, values: [] })

If there are any, it fails with `:unreturned_links(links)`, which lists them all. If there are none, it fails with `:too_few_numbers`, unless the draw had no entries.

## What's proved
A proof covers every possible input, where a test only covers those that it tries. The eight rules of "How the draw works" are written out a second time, as definitions that call none of the code. Every `Lottery` is proved to have exactly the ranking, the steps and the winners that they give, after the draw and after any mix of later steps. The claims are in lottery.stet, steps.stet and audit.stet, and their terms begin in rules.stet.

**The draw**
- It's refused exactly if an id or a reserve is repeated, a link or a category is unknown, a link isn't returned, the reserves exceed the total, or the numbers are out of range, can't reach every ticket or run out. They never run out if you supply as many low numbers as entries, where low means at most `below` minus the sum of the weights.
- If a link isn't returned, and nothing else is wrong with the entries or the reserves, the refusal lists exactly the unreturned links, once each and in order, whatever the numbers are.
- Two entries are in one party exactly if a chain of links joins them. `draw` puts nobody in a party with others unless they named one of them. A party stays together when a member withdraws, even the one who joined the rest.
- Each rank and pick is the one that the numbers and the parties' lowest weights give. If the next number is drawn evenly, each party's chance of being picked by it is exactly in proportion to its tickets.
- Adding numbers at the end never changes a rank or a pick that the earlier numbers made, even if those were too few. That goes for a late batch too.
- The same entries in any order give the same lottery.

**The places**
- No round takes the winners above the numbers that were last set, in all or in its reserve, so only a cut can leave more winners than places. `free_places()` is how far the winners are below the total, and `places_to_close()` how far above it, and neither is ever negative.
- A reserve's round only seats people in its category. That doesn't promise a category all its places, since any that its round leaves unfilled can go to others.
- Everyone who entered and isn't withdrawn is in `winners()` or `waiting()`, and never both. Nobody else is in either, and both are in rank order. Two linked entries that aren't withdrawn both win, or neither does.
- The reserves' rounds come in the order listed, and before the open one. The open round only gives away a reserve's free places if no waiting party in that category fits in them.
- A round seats a waiting party exactly if it's eligible and fits in the room that those above it left, and `steps()` records just that. So a round only passes over a party for a lower one if the higher one is larger or isn't eligible. Someone who comes back can still wait while a lower party keeps a place that it won earlier.
- No place stays empty while a waiting party would fit in the empty ones.

**Withdrawals**
- One is refused exactly if it names someone who never entered or is already withdrawn, and then it changes nothing.
- It removes those it names, and every other winner keeps their place. `waiting()` is then what it was before, in the same order, less those who left and those who were promoted.
- The list that it returns has each new winner once, and nobody else.

**Late entries**
- A batch is refused exactly if a draw of it would be, or one of its ids was ever entered. If unreturned links are the only fault in its entries, the refusal lists exactly those. A refused or empty batch changes nothing.
- Its parties take the next ranks, with the order and the picks that a draw of it would give, and nobody is in one with others unless they named one of them.
- No earlier entry's rank, place or waiting position changes, whatever the weights and the numbers.
- The list that the call returns has each new winner once, and nobody else.

**Changing the places**
- A change is refused exactly if the reserves exceed the total, or aren't the draw's categories in the same order. Then it changes nothing, and nor does giving the numbers that were last set.
- Every winner keeps their place, in the same reserve or among the open places. `waiting()` is what it was before, in the same order, less those who were promoted.
- The list that it returns has each new winner once, and nobody else.

**Reinstating**
- A call is refused exactly if it names someone who never entered, who isn't withdrawn, or whose party holds places. A refused or empty call changes nothing.
- Those it names come back, and nobody else. They're waiting in their own parties as the step's rounds begin.
- Every winner keeps their place, in the same reserve or among the open places. No party's rank changes.
- The list that it returns has each new winner once, and nobody else.

**Accounts**
- Every entry has one, and no other id does. It has the entry's own party, rank and pick, and the step in which it entered.
- It says "won" exactly for those in `winners()`, with the kind of place that they hold, and "waiting" exactly for those in `waiting()`, with their position there. For the rest it names the step in which they last withdrew.
- Its absences are exactly the times that the entry left and came back, in order.
- For the step in which the party entered, it tells what each round decided, until the party won. After that, it tells of each round that came to the waiting party with places left that it was eligible for. It leaves out the rounds that were held while the entry was withdrawn.
- Each of those rounds is counted exactly once, and no other is. Each turn names the right kind of step.
- The later times that the party was passed over for the same places, with the same need and room, share one turn. That has the first, the last, how many there were and whether all were withdrawals. The turns are in the order of their first times.

**Audits**
- A record passes exactly if its ranking, steps, winners and waiting order are those that the rules give for what it says was supplied, and none of its steps would have been refused. So two records with the same inputs at every step can't both pass with different results.
- The draw's own links needn't have been returned. So a pass doesn't show that `draw` would have accepted the entries, or that nobody was tied to a stranger by a one-sided link.
- What `record()` returns always passes, and the lottery that's loaded from it has the same inputs, ranking, steps and places, with each winner in the same kind of place.

No call has an index out of range or a sum that overflows, and `draw`, `withdraw`, `add_late_entries`, `change_places`, `reinstate` and `audit` always end.

### Where the proofs stop
- The odds are only fair if the numbers are drawn evenly, after the entries or the batch close, and none are thrown away. Nothing here can check that, or that a record's inputs and steps are genuine.
- An audit can't tell whether a record is the latest, so one from before the last step passes too.
- They're about a `Record` and an `Account` as values, and not about the JSON or the English that's made of them.
- They say nothing of time or memory, and take the claims of Stet's own libraries as given.

No rule depends on a check at run time.

## What's only tested
These have tests, but no proof:
- Which reason a refused draw, step or audit gives, and the id, rank or step that it names, apart from the list of unreturned links.
- The wording of accounts and errors, where an absence's line stands, and that no id or category can forge a part of it.
- That a record reads back from its JSON, and that one which was published earlier still passes.
- That the order of an entry's own links and categories makes no difference.

Random lotteries, with all four kinds of step, are also compared at every step with a slow model that uses paper tickets (tests/model.tests), which would catch a slip that the code and its definitions shared.

## Speed
With 100,000 entries, bench/main.stet took 0.1 s to draw, 0.01 s for 5,000 withdrawals, 0.1 s for the accounts and 0.2 s to audit. With a million it took 2 s to draw, and 1.6 GB in all. 100,000 entries, followed by 1,000 late ones and 1,000 changes of places, took 0.3 s with their accounts and an audit (test/late_time.stet), and so did 1,000 who withdrew and came back instead (test/reinstate_time.stet).

A round goes straight to the parties that it can seat, however many have won or withdrawn, and an account skips the rounds that had nothing for it. With a million entries, 999,000 withdrawals took 0.8 s, the accounts 0.7 s and an audit 2.3 s. test/any_history_time.stet and test/party_time.stet check both on random histories.

Three things grow faster than the input:
- **Accounts of parties that are passed over again and again.** Each time has to be counted, once for the party and again for members who left or came back at other steps. If everyone is in a pair and one place is left over, every withdrawal passes over everyone who's waiting. With 40,000 such entries and 2,000 withdrawals, `accounts()` took 0.8 s, and the whole program 36 MB (test/accounts_size.stet). It also happens whenever everyone is in a group and people leave one at a time. With 100,000 entries in groups of 4 or of 30, 10,000 places and 10,000 random withdrawals, it took 8 to 9 s.
- **Asking for every account with `account_of`.** Each call goes down the ranking to its party, and through the steps that it waited for. With 300,000 entries and 1,000 withdrawals, a call took 0.4 ms on average, which is two minutes for everyone, where `accounts()` took 0.1 s.
- **Parties of many thousands.** Each account lists its whole party, and each member who withdraws or comes back is looked for among the rest. For a party of 5,000 who left one at a time, `accounts()` took 3 s.

A project that imports the package proves some of its claims again, which added about a minute to its first `stet prove`.

## Working on the package
AGENTS.md says where each part of the code is, and NOTES.md has the rules that a change has to keep. `stet prove` checks the proofs, and three folders have the other checks:
- **tests/** has the tests of what the package answers, on small lotteries. `stet test` runs them, along with the .tests files beside the code.
- **test/** has scripts that are built as programs, and check the time and the results of large lotteries. `stet test --scripts` runs those too. numbered.stet and timing.stet are their helpers.
- **slow/** has import.sh, which takes a few minutes, so it's run by hand. It adds the package to a new project, checks that this page's example prints what's shown, and proves the claims there.
