# Notes

## Open questions
None.

## Rules that must always hold
1. There are never more winners than places, in all or in any reserve, counting those that are still to close. No round takes the winners above the numbers that were last set.
2. People who are linked win together or wait together.
3. A party is passed over only when it's ineligible or doesn't fit, and no place stays empty while a waiting party fits.
4. The order in which entries were submitted makes no difference, in the draw or in a late batch.
5. Nobody loses a place, or their turn in the waiting order, because someone else withdrew.
6. Every ticket in a draw or a late batch has the same chance, so twice the weight is twice the chance of being drawn next.
7. Every entry gets a true account of its outcome, and anyone with the record can check the whole result.
8. In a new draw or any late batch, nobody is in a party with others unless they named one of them.
9. Every record that passed its audit before still passes, even if it has one-sided links.
10. An account is complete. It counts each round that its party waited for in the step in which it entered, and each later one in which places that it was eligible for reached it, exactly once, and no other. The rounds that were held while the entry was withdrawn aren't among them.
11. Late entries change no earlier entry's rank, place or waiting position.
12. A change of places costs no winner their place.
13. Reinstating someone costs no winner their place, and changes no party's rank.
14. Adding numbers at the end never changes a pick that the earlier numbers made.
15. Nobody can come back while others in their party hold places, even if a place is empty, since a party wins all its places in one round and from one pool.

## Other rules
- A reserved place that its category doesn't fill is offered to all, in the open round. It goes back to the category first whenever a place comes free.
- A freed place goes to the reserves in their listed order, whichever one gave it up. So a later category can be left short, even with someone waiting.
- Someone in two categories uses the first reserve that's listed, even if another choice would have filled both.
- No place is saved up for a large party. If two local winners leave one at a time, both places can go to outsiders while a local pair waits.
- A party has its lowest weight, and the categories that all its members share.
- A withdrawal takes only those named. The rest of their party keep their places or their rank, and stay together, even if the one who left was all that joined them.
- A party is ineligible only if one of its members lacks a reserve's category. Someone who may not win at all isn't entered, or is withdrawn.
- Ids and categories are compared byte for byte, with no trimming or change of case.
- A printed account puts an id or a category in quotes, as a JSON string, unless it has only ASCII letters, digits and `- _ . @`. An error always does.
- A link to oneself, and a repeated link or category, mean nothing.
- A repeated id, a fault in the reserves or the categories, and a link to an unknown id are each reported before any unreturned links.
- A party that's larger than all the places is ranked, and waits.
- A category that has no reserve is refused, as a likely misspelling. A reserve of 0 places allows it.
- A winner stays in the pool where they won. An open winner isn't moved into a reserved place that comes free.
- Withdrawing someone who is unknown or has already withdrawn is refused, along with everyone else in that call. Naming someone twice in one call counts once.
- A withdrawal that names nobody changes nothing, and isn't a step.
- An audit of a record with too few numbers gives the draw's or the batch's own refusal, with its advice to add more.
- An audit accepts a record's entries in any order, and a late batch's too.
- A late local can take a reserved place while an earlier outsider waits. A late entry can also take an empty place that an earlier party is too large for.
- If a late batch repeats several ids, its own or earlier ones, the lowest is reported.
- A late link to someone who has withdrawn is a link to an earlier entry.
- An empty batch isn't a step, but like an empty draw, it's refused if one of its numbers is out of range.
- If new reserves both exceed the total and have other categories, the excess is reported.
- The places that are still to close are those above the total. A cut in a reserve alone adds none, since its places become open ones as they come free.
- A reserve that's raised gets its places only as they come free, and moves no winner.
- What a late entry is told on entering is never counted in a repeated turn.
- A record's ranking has the late parties too. An audit checks their ranks at the step in which they entered.
- Someone who comes back can move those below them down the waiting order, and can make their own party too large for a place, or ineligible for a reserve.
- Once all of a winning party have withdrawn, any of them can come back, and the party waits again. Their places may have gone to others in between.
- A refused reinstatement reports the first id in the call that can't come back.
- A repeated turn counts its times on both sides of an absence, so that absence's line comes after it. Each win has its own turn.
