# Reviews

## 2027-01-07, after reinstatements (6d5f20f)
No wrong winner, account or audit was found, and no panic. Two kinds of input are far too slow.

### What was tried
- 6,000 random lotteries, with 122,000 calls of all four kinds, against a separate model that was written from README.md and the ticket. They had parties, up to three reserves, cuts, huge weights, and empty or odd ids. After each call, the ids returned, the winners, the waiting order and the full text of every account agreed. Each record was also saved as JSON, audited and compared, and some lotteries carried on from the loaded one.
- 16,000 records with one thing altered, and JSON that was cut short, doubled or had a repeated field. None panicked. Those that passed had only their inputs or their list of steps altered, or an empty default left out.
- The largest weight, total and range, and lotteries of 100,000 to a million entries, with one thing changed at a time to compare the times.

### Bugs
In both, there are 1,000 places and the entries are `c0000000`, `c0000001` and so on, with no links, weights or categories. The numbers are one 0 for each, below 1,000,000. The times are from `stet build`.

**1. After many entries are reinstated, `accounts()` takes minutes.**
- Input: 100,000 entries, and 10 reserves of 10 places, for categories that nobody has. The 99,000 who wait are withdrawn in one call, and reinstated in the next. Then the first 10,000 in the ranking withdraw, one call each. Call `accounts()`.
- Right answer: well under a second. Without the mistaken withdrawal and its undoing, it takes 0.1 s and returns the same number of turns, 1,110,000. No later place reaches most of these entries, and no party is passed over, so it's none of the slow cases in README.md.
- What it did: took **95 s**. It took 51 s if only the last 50,000 left and came back, and 5 s for the last 5,000. With one such reserve and 50,000, it took 12 s.
- It doesn't need a reserve. With none, if all 100,000 are withdrawn and reinstated before those 10,000 withdrawals, it takes 15 s in place of 0.04 s.

**2. Withdrawals and audits slow down with the number who have already withdrawn, even with few places.** This needs a very large lottery, so it matters less.
- Input: a million entries and no reserves. The first 900,000 who wait are withdrawn in one call. Then the first 10,000 who remain withdraw, one call each. Audit the record.
- Right answer: about 0.15 s for the 10,000 calls and 2 s for the audit, as without the large withdrawal. README.md says that steps are slow only with very many places.
- What it did: took 26 s for the calls and 29 s for the audit. With 300,000 entries, of which 299,000 withdraw one at a time in rank order, the calls took **113 s**, and the audit **115 s** more. Loading that saved lottery costs that much every time.

### For the owner to decide
README.md or NOTES.md names each of these, so none is counted as a bug. Each was tried, with the parties ranked by id, and could hurt someone.
1. **One of a winning party who is withdrawn by mistake can't be put back.** With 2 places and the pair a and b, withdraw a. Reinstating a is refused with `:party_has_places`, while a's place stands empty. If both were withdrawn, reinstating a and then b, in two calls, seats a and refuses b. If a single c was waiting, c takes a's place, and the way round in NOTES.md (withdraw b, then reinstate both) costs b a place too.
2. **An audit passes a new record with a one-sided link.** With 2 places, the pair a and b, the singles c and d, and m who names only a, `draw` refuses. But a record that's made by hand, with a, b and m as one party that's too large to win, and c and d as the winners, passes. An auditor has to check the draw's links separately, and `audit` doesn't warn of them.
3. **An old record passes.** With 1 place, a wins, withdraws, and b is promoted. The record from before the withdrawal still passes, with a as the winner, so an organizer who loads an old file can give a place out twice.
4. **A reserve can go to outsiders while its own people wait.**
   - With 2 places, 1 each for x and y, a (x and y), b (neither) and c (x), the winners are a and b. Seating c for x and a for y would have filled both reserves.
   - With 2 places, both for x, two x winners who withdraw one at a time are replaced by two outsiders, while a higher x pair waits.
   - With 2 places, 1 each for x and y, an outsider holds one and b (y) the other. If b withdraws, a late x entry gets the place, and an earlier y entry still waits.

## 2027-01-07, a second look at the same code (91bb591)
Again no wrong winner, account or audit was found, and no panic. `accounts()` is too slow on two more kinds of input, neither with a reinstatement. The code hasn't changed, so the two bugs above are still open.

### What was tried
- **Earlier versions.** 5,000 random draws with withdrawals gave the same JSON, byte for byte, here and at 0e3fb3c, 7196ca0, d03bef2 and 0b26f61, and the same printed accounts as at the last two. Another 5,000 records from the first two, with one-sided links among them, passed their audits, took further steps of all four kinds, and passed again.
- **A project that imports the package.** README.md's example ran there, and passed `stet prove` and `stet release`. Entries were read from JSON with bad weights, a misspelt field, and control, invisible or look-alike characters in their ids. The first two were refused, and the ids were quoted and read back.
- **The odds.** Over a million draws each, below 11 and below 10^12, the 24 rankings of four weighted parties came up as often as they should.
- **Times, with parties.** Up to 200,000 entries in parties of 2 to 500, one chain of 100,000, 50 reserves, and `account_of` for every entry. Some were also timed at d03bef2 and 0b26f61.

### Bugs
As above, the entries are `c0000000`, `c0000001` and so on, with no weights or categories, and the numbers are one 0 for each, below 1,000,000. The times are from `stet build`.

**3. If two partners withdraw in separate calls, just once, `accounts()` can take minutes.**
- Input: 200,000 entries in pairs (0 and 1, 2 and 3, and so on). There are 1,000 places, with 10 reserves of 10 for categories that nobody has. Withdraw `c0000000`, and then `c0000001` in a second call. Then the next 19,999 pairs withdraw in rank order, one call for each pair. Call `accounts()`.
- Right answer: about 0.3 s, which is what it takes if the first two leave in one call. The second call only adds one turn to each waiting entry's account. No turn is repeated, so this isn't README.md's case of parties that are "passed over again and again".
- What it did: took **167 s**. With 100,000 entries and 10,000 pairs leaving, it took 40 s in place of 0.2 s, and with no reserves, 18 s in place of 0.03 s.

**4. `accounts()` is about four times slower than before reinstatements were added, for large parties that have lost a member.** It takes parties of hundreds to slow it that much, so it matters less.
- Input: 100,000 entries in parties of 200, each entry linked to its neighbors, with 1,001 places and no reserves. The first member of each waiting party withdraws, all in one call. Then the 1,000 winners withdraw in rank order, one call each. Call `accounts()`.
- Right answer: 7 to 10 s, as at 0b26f61. TICKET.md says that a lottery with no reinstatement is "as fast as today", and README.md only warns of the size of "parties of many thousands".
- What it did: took **30 to 41 s** in three runs. Without the first call it took 4 s. With 40,000 entries in parties of 30, it took 2.3 s, against 1.2 s at 0b26f61.

### For the owner to decide
5. **Drawing fresh numbers after `:too_few_numbers` can skew the odds.** Take 1 place, a with weight 49, b with 51, and two numbers below 100. Of the 10,000 possible pairs, 2,503 are refused, a wins 2,499 and b wins 4,998. So if the organizer starts again after each refusal, a wins 33% of the time in place of 49%. With one spare number it's 42%, and with ten the skew couldn't be seen. README.md advises spares and a large `below`, but doesn't say to keep the numbers and add more after a refusal.
6. **README.md's slow accounts come up without a contrived order.** With 100,000 entries in families of 4, about 10,000 places, random numbers, and 10,000 random people withdrawing one at a time, `accounts()` took 19 s. In groups of 30 it took 43 s. The only figure that README.md gives for this is 1.3 s.
7. **Asking for each account in turn takes minutes in a large lottery.** With 300,000 single entries and 1,000 withdrawals, `account_of` for each took 150 s in all, and `accounts()` 0.1 s. A comment on `accounts()` says that it's faster, but README.md's list of what grows faster than the input leaves this out.
