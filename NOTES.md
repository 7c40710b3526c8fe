# Notes

## Open questions
SPEC.md leaves these open. Each has the answer that the library gives today.

- **Does an exclusive period pause while the first title's edition is down?** No. It runs on the calendar from the earliest confirmed publication, and publishing again doesn't restart it. The publisher can lengthen it.
- **What if the first title never publishes?** Its sisters wait until the publisher removes the exclusive or gives it to another title.
- **May one title tease another title's edition?** No. A teaser needs the story to be live in its own title, so a sister can't trail it during an exclusive period.
- **When a picture has no licensed fallback, is the picture withdrawn, or the whole edition?** The edition, unless the approved revision marks that picture as optional.
- **What if the system's clock goes back?** Each poll is judged at the time that it's given. Refusing earlier times would let one wrong date, far in the future, leave embargoed stories up for good.

## Rules that always hold
1. Only the exact revision that was approved for an edition or a teaser is published there.
2. Nothing of a story is published before its embargo, or outside the dates that were agreed.
3. Sister titles wait out the first title's full exclusive period, counted from its confirmed publication.
4. A teaser appears only while its story is live.
5. A picture with no valid license is replaced or withdrawn.
6. What may no longer be shown comes down, and what may be shown goes up. The system is told so at every poll until it confirms.
