# Notes

## Open questions
- Should the sample withdraw a place whose publication it holds for the store after recovery? If the snapshot is older than the place's publication, and what's up there now has a lapsed picture or an old revision, rule 13 gives it a new publication, which rule 14 holds back. For now the old content stays up until the store works, and `Sync` gives the store's error.

## Rules that always hold
1. Only the exact revision that was approved for an edition or a teaser is published there.
2. Nothing of a story is published before its embargo, or outside the dates that were agreed.
3. Sister titles wait out the first title's full exclusive period, counted as below, and no longer. It never ends sooner than that long after its first confirmed publication.
4. A teaser appears only while its story is live.
5. A picture with no valid license is replaced or withdrawn.
6. What may no longer be shown comes down, and what may be shown goes up. The system is told so at every poll until it confirms.
7. No snapshot is restored unless it has a checksum, and that's right.
8. If nothing more is reported, and the system does as a forecast assumes, it's given exactly that forecast's changes, at those times and in that order.
9. A forecast changes nothing. It issues no instruction, starts no exclusive period, and leaves the snapshot the same.
10. Narrowing a forecast never changes what it says of a place.
11. A place that has been unscheduled is never told to publish until it's scheduled and approved again.
12. Unscheduling changes the dates and approval of no other place, apart from an edition's own teasers.
13. After recovery from any stored snapshot, with every report since, whatever is up and may not be shown is told to come down or be replaced.
14. The sample never publishes in a place that its last stored snapshot has as down or never instructed.
15. Once a poll has found an exclusive period over, and while the clock goes forward, no change to the first title's dates or scheduling holds a sister again.

## Other rules
### Exclusive periods
- A period starts at the first confirmation of the first title's edition. A later confirmation with an earlier date doesn't move that, since the library can't tell which date is wrong. If the first was wrongly dated in the future, remove the exclusive and give the sisters a start date.
- From then on, only time in which that edition is up counts. Its teasers don't count, and no moment counts twice.
- The period stops at the poll that tells the edition to withdraw, for any reason, whenever that's confirmed. It goes on from the date of the confirmation that puts the edition back.
- A publication that's confirmed after it was withdrawn counts from its confirmation's date until that withdrawal's poll, or not at all if that poll came first.
- If the clock goes back, and the edition is then told to withdraw, it has had only the time before that poll, even if it had been up for longer. So a poll that's wrongly dated in the past can hold a sister again.
- Once the edition is confirmed to be back, a later instruction's confirmation can't date that earlier. The exception is a publication that has been withdrawn by the time it's confirmed, as above.
- A replacement doesn't stop the period. Nor does `Reissue`, or a late copy of an old withdrawal.
- Once the period has started, all time from the edition's end date counts, going by its dates as they now stand.
- The time from an end date to the last poll that saw it is kept, and counts whatever becomes of the dates. That's so for any edition, even before it's given the exclusive. A poll keeps nothing for an edition that has no confirmed publication yet, even if one is later confirmed with an earlier date.
- Sisters are free at the instant that the counted time reaches the period. Taking the first title down after that doesn't hold them again, unless the period is lengthened.
- While the period runs, a sister's hold and `NextDeadline` give its end. While it's stopped, the hold gives no end.
- A period that would end more than about 18,000 years after 1970 has no end.
- If the first title never publishes, or is down with no end date, its sisters wait until it's up or the exclusive is changed.
- If an exclusive is reported while a sister is up, the sister is told to come down, and the period runs even if that fails.
- A story has at most one exclusive. If it's given to another title, it's counted from that title's first confirmed publication.

### Forecasts
- A forecast includes both its start and its end. An end before the start is an invalid argument.
- It assumes no more reports, and a poll at its start and at every deadline. Each instruction is confirmed at its poll's time, and the system polls again until none is left.
- An instruction that's still awaited is one of its changes, at its start, unless that first poll supersedes it.
- A withdrawal's reason is the one that holds the place just before that poll.
- A change's lapsed pictures come from the place's highest-numbered confirmed instruction and every later one, or from all of them if none is confirmed. They're those with no license for that title at the change's time, once each, by instruction and then by slot. A publication can have them too.
- The held places are those that may show nothing at the end, after the changes, in the order that they were scheduled. A place that's unscheduled or whose dates have ended is left out, and so is a teaser whose edition's have. A scheduled teaser whose edition isn't scheduled is held.
- An unknown story is refused. A title with no places gives two empty lists.

### Unscheduling
- An unscheduled place has no dates and no approval. Asking what it may show, approving it, revoking its approval and unscheduling it are refused as not scheduled, even if it has teasers that are scheduled.
- An edition's teasers are unscheduled with it, and don't come back with it.
- A place that's scheduled again has no approval, and comes last in order. Changing a scheduled place's dates doesn't move it.
- Rule 6 covers an unscheduled place. If it may be up, it's told to withdraw, which a forecast lists with the reason "not scheduled". Its instructions can still be confirmed, `Reissue` covers it, and its numbers go on if it's scheduled again.
- A first title that's unscheduled keeps its exclusive, its period's start, the time that it was up and its kept time. Its period stops at the poll that withdraws it, and it has no end date.
- Recovery gives every place the dates and approval that it had. If it repeats reports that the snapshot already has, a place that they unschedule and schedule again can come later in order than it did.

### The rest
- A story may appear at the very instant that its embargo, or an exclusive period, ends. A license or a place's dates include their start and exclude their end.
- Times are cut to whole microseconds, so an embargo that ends within one lifts at its start. Ids are compared byte for byte.
- Each poll is judged at the time that it's given, even if the clock has gone back.
- A story's embargoes cover all of its titles and teasers. Each has an id, and setting it again moves it, earlier or later.
- An embargo or an exclusive that's reported or lengthened after publication takes down what it covers, until it ends.
- A revision can't be changed once it's added. Its fallback pictures are part of it, and so are approved with it.
- A new revision changes nothing until it's approved. The last approval reported wins, and revoking it doesn't bring back an earlier one.
- When a license is renewed, the preferred picture, or the withdrawn edition, comes back with no new approval.
- A license covers its picture in the titles that it lists, in any story. An empty list covers none.
- When a picture has no licensed fallback, the edition is withdrawn, unless the approved revision marks that picture as optional.
- A teaser needs the story to be live in its own title, so one title can't tease another's edition.
- An edition comes down even if its teaser's withdrawal fails. The teaser then leads nowhere until a retry works, which is the one exception to rule 4.
- A report that names an unknown story, revision, place or license is refused.
- An unconfirmed publication may have happened, so it's withdrawn like a confirmed one. Only a live place is told to replace.
- After `Reissue`, every place that has ever been scheduled is possibly live, until its withdrawal is confirmed.
- The sample's last stored snapshot is the last one that `Store` accepted with no error, or else the one that it restarted or recovered from.
- A poll lists teasers' withdrawals, then editions' withdrawals, then replacements, and then publications.
- An instruction is dated by its first confirmation. One dated before the instruction was issued is refused, or if the instruction has been superseded, counts from when it was issued.
- A second confirmation is taken for a second copy, and not a repeated message. A repeated message can then cost a needless instruction, and take a teaser down until its edition is confirmed again.
- Each time that a superseded instruction is confirmed, and differs from the last one, the next poll gives that place a new instruction.
