# Notes

## Rules that always hold
The comments in rules.stet refer to these by number.

1. Only the exact revision that was approved for an edition or a teaser is published there.
2. Nothing of a story is published before its embargo, or outside the dates that were agreed.
3. Sister titles wait out the first title's full exclusive period, counted as README.md says, and no longer. It never ends sooner than that long after its first confirmed publication. Once a poll has found it over, and while the clock goes forward, no change to the first title's dates or scheduling holds a sister again.
4. A teaser appears only while its story is live in its own title. The one exception is that an edition comes down even if its teaser's withdrawal fails.
5. A picture with no valid license is replaced or withdrawn.
6. What may no longer be shown comes down or is replaced, and what may be shown goes up. The system is told so at every poll until it confirms. That's so for an unscheduled place too, and after recovery from any stored snapshot with every report since.
7. No snapshot is restored unless it has a checksum, and that's right.
8. If nothing more is reported, and the system does as a forecast assumes, it's given exactly that forecast's changes, at those times and in that order. Narrowing a forecast never changes what it says of a place.
9. A forecast changes nothing. It issues no instruction, starts no exclusive period, and leaves the snapshot the same.
10. A place that has been unscheduled is never told to publish until it's scheduled and approved again. Unscheduling changes the dates and approval of no other place, apart from an edition's own teasers.
11. The sample never publishes in a place that its last stored snapshot has as down or never instructed. That's the last snapshot that `Store` accepted with no error, or else the one that it restarted or recovered from.

## Other rules
These are the ones that neither SPEC.md nor README.md gives.

### Times and reports
- A story may appear at the very instant that its embargo, or an exclusive period, ends. A license or a place's dates include their start and exclude their end.
- Times are cut to whole microseconds, so an embargo that ends within one lifts at its start. Ids are compared byte for byte.
- Each poll is judged at the time that it's given, even if the clock has gone back.
- A story's embargoes cover all of its titles and teasers. Each has an id, and setting it again moves it, earlier or later.
- An embargo or an exclusive that's reported or lengthened after publication takes down what it covers, until it ends. The period runs even if a sister's withdrawal fails.
- A new revision changes nothing until it's approved, and its fallback pictures are approved with it. The last approval reported wins, and revoking it doesn't bring back an earlier one.
- A license covers its picture in the titles that it lists, in any story. An empty list covers none.
- When a license is renewed, the preferred picture, or the withdrawn edition, comes back with no new approval.
- A call that names an unscheduled edition is refused as not scheduled, even if that edition has teasers that are scheduled.

### Instructions and confirmations
- A poll lists teasers' withdrawals, then editions' withdrawals, then replacements, and then publications. Within each kind, places are in the order that they were scheduled. Changing a scheduled place's dates doesn't move it.
- An unconfirmed publication may have happened, so it's withdrawn like a confirmed one. Only a live place is told to replace.
- An instruction is dated by its first confirmation. If it has been superseded, a confirmation that's dated before it counts from when it was issued.
- A second confirmation is taken for a second copy, and not a repeated message. A repeated message can then cost a needless instruction, and take a teaser down until its edition is confirmed again.
- Each time that a superseded instruction is confirmed, and differs from the last one, the next poll gives that place a new instruction.

### Exclusive periods
- A story has at most one exclusive. If it's given to another title, it's counted from that title's first confirmed publication.
- A replacement doesn't stop a period, a teaser's time doesn't count toward it, and no moment counts twice.
- A publication that's confirmed after it was withdrawn counts from its confirmation's date until that withdrawal's poll, or not at all if that poll came first.
- If the clock goes back, and the first title is then told to withdraw, it has had only the time before that poll, even if it had been up for longer.
- Taking the first title down after it has had its period doesn't hold the sisters again, unless the period is lengthened.
- A poll keeps the time since an end date for any edition, even before it's given the exclusive. It keeps nothing for one that has no confirmed publication yet, even if one is later confirmed with an earlier date.
- A period that would end more than about 18,000 years after 1970 has no end.

### Forecasts
- A withdrawal's reason is the one that holds the place just before that poll. For an unscheduled place, that's "not scheduled".
- A change's lapsed pictures come from the place's highest-numbered confirmed instruction and every later one, or from all of them if none is confirmed. They're those with no license for that title at the change's time, once each, by instruction and then by slot. A publication can have them too.
- The held places are judged after the changes, and are in the order that they were scheduled. A scheduled teaser whose edition isn't scheduled is held.
- A story or a title with no places gives two empty lists.
