# Notes

## Open questions
SPEC.md leaves these open. Each has the answer that the library gives today.

- **If a teaser's withdrawal fails, should its edition stay up until it succeeds?** No. The teaser then leads nowhere until a retry works, which bends rule 4. Waiting would leave an embargoed story or an unlicensed picture up instead.
- **Does an exclusive period pause while the first title's edition is down?** No. It runs on the calendar from the first publication to be confirmed, and publishing again doesn't restart it. So if a late embargo takes the edition straight down, the whole period can pass unused. The publisher can lengthen it.
- **If an exclusive is reported while a sister is already up, does its period wait for the sister to come down?** No. The sister is told to come down, and the period runs even if that fails.
- **What if the first title never publishes?** Its sisters wait until the publisher removes the exclusive or gives it to another title.
- **May one title tease another title's edition?** No. A teaser needs the story to be live in its own title, so a sister can't trail it during an exclusive period.
- **When a picture has no licensed fallback, is the picture withdrawn, or the whole edition?** The edition, unless the approved revision marks that picture as optional.
- **What if the system's clock goes back?** Each poll is judged at the time that it's given. Refusing earlier times would let one wrong date, far in the future, leave embargoed stories up for good.
- **May a later confirmation with an earlier date move an exclusive period's start?** No. The library can't tell which date is wrong, and a sister's early publication can't be undone. If the first confirmation was wrongly dated in the future, remove the exclusive and give the sisters a start date.
- **Is a second confirmation a repeated message, or was a second copy carried out?** The library can't tell, so it assumes a second copy. A repeated message can then cost a needless instruction, and take a teaser down until its edition is confirmed again. The other guess would leave a revoked revision up for good.
- **Should a snapshot that has no checksum be restored?** Yes. The first release saved them that way, and refusing one would lose track of everything that's live. Damage to such a snapshot often goes unnoticed, and can lift an embargo. Once none is left in any store, they should be refused.

## Rules that always hold
1. Only the exact revision that was approved for an edition or a teaser is published there.
2. Nothing of a story is published before its embargo, or outside the dates that were agreed.
3. Sister titles wait out the first title's full exclusive period, counted from its confirmed publication.
4. A teaser appears only while its story is live.
5. A picture with no valid license is replaced or withdrawn.
6. What may no longer be shown comes down, and what may be shown goes up. The system is told so at every poll until it confirms.

## Other rules
- A story may appear at the very instant that its embargo, or an exclusive period, ends. A license or a place's dates include their start and exclude their end.
- Times are cut to whole microseconds, so an embargo that ends within one lifts at its start. Ids are compared byte for byte.
- A story's embargoes cover all of its titles and teasers. Each has an id, and setting it again moves it, earlier or later.
- An embargo or an exclusive that's reported or lengthened after publication takes down what it covers, until it ends.
- A story has at most one exclusive. If it's given to another title, it runs from that title's first confirmed publication.
- A revision can't be changed once it's added. Its fallback pictures are part of it, and so are approved with it.
- A new revision changes nothing until it's approved. The last approval reported wins, and revoking it doesn't bring back an earlier one.
- When a license is renewed, the preferred picture, or the withdrawn edition, comes back with no new approval.
- A license covers its picture in the titles that it lists, in any story. An empty list covers none.
- A report that names an unknown story, revision, place or license is refused.
- An unconfirmed publication may have happened, so it's withdrawn like a confirmed one. Only a live place is told to replace.
- A poll lists teasers' withdrawals, then editions' withdrawals, then replacements, and then publications.
- An instruction is dated by its first confirmation. One dated before the instruction was issued is refused, or if the instruction has been superseded, counts from when it was issued.
- Each time that a superseded instruction is confirmed, and differs from the last one, the next poll gives that place a new instruction.
