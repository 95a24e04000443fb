# Notes

## Rules that must always hold
1. There are never more winners than places, in all or in any reserve, counting those that are still to close. No round takes the winners above the numbers that were last set.
2. People who are linked win together or wait together. A party wins all its places in one round and from one pool, so nobody can come back while others in their party hold places, even if a place is empty.
3. In a new draw or any late batch, nobody is in a party with others unless they named one of them.
4. A party is passed over only when it's ineligible or doesn't fit, and no place stays empty while a waiting party fits.
5. A winner only loses their place by withdrawing, and no step changes a party's rank. Nobody falls back in the waiting order because someone else withdrew, and a late batch changes no earlier entry's place or waiting position.
6. The order in which entries were submitted makes no difference, in the draw or in a late batch.
7. Every ticket in a draw or a late batch has the same chance, so twice the weight is twice the chance of being drawn next. Adding numbers at the end never changes a pick that the earlier numbers made.
8. Every entry gets a true and complete account of its outcome. It counts each round that its party waited for in the step in which it entered, and each later one in which places that it was eligible for reached it, exactly once, and no other. The rounds that were held while the entry was withdrawn aren't among them.
9. Anyone with the record can check the whole result. A record that has once passed its audit always will, even if it has one-sided links.

## Other rules

### Entries
- Ids and categories are compared byte for byte, with no trimming or change of case.
- A link to oneself, and a repeated link or category, mean nothing.
- A category that has no reserve is refused, as a likely misspelling. A reserve of 0 places allows it.
- Every party is eligible for open places. Someone who may not win at all isn't entered, or is withdrawn.
- A party that's larger than all the places is ranked, and waits.

### Places
- Someone in two categories uses the first reserve that's listed, and a freed place goes to the reserves in their listed order, whichever one gave it up. So a later category can be left short, even with someone waiting.
- A winner stays in the pool where they won. An open winner isn't moved into a reserved place that comes free or is added, so a reserve that's raised gets its places only as they come free.
- A cut in a reserve alone leaves no places to close, since its places become open ones as they come free.
- A late entry can take a reserved place while an earlier outsider waits, or an empty place that an earlier party is too large for.
- Someone who comes back can move those below them down the waiting order, and can make their own party too large for a place, or ineligible for a reserve.

### Calls and refusals
- Naming someone twice in one withdrawal or reinstatement counts once. A withdrawal that names nobody isn't a step.
- A refused withdrawal or reinstatement reports the first id in the call that's at fault.
- If a late batch repeats several ids, its own or earlier ones, the lowest is reported.
- An empty batch, like an empty draw, is refused if one of its numbers is out of range.
- If new reserves both exceed the total and have other categories, the excess is reported.

### Accounts and audits
- A printed account puts an id or a category in quotes, as a JSON string, unless it has only ASCII letters, digits and `- _ . @`. An error always does.
- A repeated turn counts its times on both sides of an absence. Each win has its own turn.
- An audit accepts a record's entries in any order, and a late batch's too.
- A record's ranking has the late parties too. An audit checks their ranks at the step in which they entered.
- An audit of a record with too few numbers gives the draw's or the batch's own refusal, with its advice to add more.
