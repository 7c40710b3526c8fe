# Reviews

## 2027-01-08, of fe151ed
One bug was found, and it's about speed. No wrong answer or lost data was found, beyond the gaps that README.md and NOTES.md already name. Those that could hurt are listed for the owner.

### Bug: a forecast can take a minute or more when stories share a picture, and reports wait for it
**Input.** There are 2,000 stories. Each has an edition in the same six titles, with no dates, approved with a revision that has one slot: the story's own picture, licensed for ever in all six, and then the shared fallback `house.jpg`. Story number i also brings its own license for `house.jpg`, from hour 4i for 30 days, for all six titles. Each of those licenses lists the titles in a shuffled order. Nothing has been polled. Call `Forecast` from hour 0 for 365 days, with no story or title, and call `SetEmbargo` from another goroutine 0.1 s later.

**Right answer.** 12,000 publications at hour 0, in about a second at most. README.md gives 1.5 s for five times as many stories, the order of a license's titles means nothing, and the fallback is never even shown. With the titles always in one order, this input takes 0.1 s.

**What it did.** It gave the same answer after **91 s**, and the embargo waited 91 s to be accepted. README.md says that polls wait too, so nothing can be taken down meanwhile.

Other ordinary ways to license `house.jpg` are slow too, with everything else as above:

| Licenses for `house.jpg` | Stories | Time |
|-|-|-|
| One a day, midnight to midnight, with the titles in one order (for comparison) | 10,000 | 0.6 s |
| The same, with the six titles rotated by one each day | 10,000 | 35 s |
| One a day, from 00:00:00 to 23:59:59, with the titles in one order | 10,000 | 59 s |
| One a day for each title, from 00:00:00 to 23:59:59 | 2,000 | 37 s |

### For the owner to decide
Each of these was seen, and follows README.md or NOTES.md. Times are hours. In 1 to 7, unless it says otherwise, the story is embargoed until 10, ocean has a 48-hour exclusive and is confirmed at 10, and travel is an approved sister.

1. **A crash can cost the first title nearly all of its exclusive.** An embargo until 100 takes ocean down at 11, and the system crashes before that's stored. After `Recover` repeats the embargo, the next poll, at 100, publishes ocean and travel together. Ocean had 1 hour of its 48. With no crash, travel waits until 147.
2. **Unscheduling a first title that has finished takes its sisters down, with no end.** Ocean's dates end at 20, and travel goes up at 58. Ocean is unscheduled at 1000. Travel is withdrawn, and there's no next deadline. This is the open question in NOTES.md.
3. **Booking a rerun takes them down too.** As in 2, but at 1000 ocean is given dates from 2000 to 2100. Travel is withdrawn at once, until 2038.
4. **One poll with a wrong clock restarts a period that was over.** Both titles are up at 1000, and one poll dated 9 withdraws them. With the clock put right, ocean returns at 1000 and travel not until 1048.
5. **A confirmation with the wrong year can't be corrected.** Ocean is confirmed at 8770, and then again at 10. Both are accepted, and travel waits until 8818.
6. **A period runs while a sister is up too.** Both titles go up at 10, and the exclusive isn't reported until 57. Travel is withdrawn and returns at 58, so ocean had the story to itself for an hour. Nor does a sister's failed withdrawal stop the period.
7. **An exclusive for a mistyped title is accepted.** With one for "ocaen", a poll at 9000 still publishes nothing.
8. **A teaser can outlast its story,** which SPEC.md rules out and NOTES.md allows. An edition is unscheduled, and the site fails its teaser's withdrawal. `Sync` returns that error, but takes the edition down and leaves the teaser up.
9. **Recovery over reports that the snapshot already has is slow once they unschedule places, and can change the order.** With ocean's edition and teaser dropped from 10,000 stories, repeating all 170,000 reports took 41 s, against 0.2 s before the drop. In a small story, ocean was unscheduled and scheduled again before weekend was added, and after recovery weekend was published first. The ticket asks for recovery to work "as with the others".

### What was tried
All of it was from Go, through the released package, with callers that aren't committed.

- 3,000 random histories of 18 places, full of tied times, with every kind of report and with crashes, against a new hour-by-hour model. The site, the refusals and the order of held places agreed, and forecasts matched hourly polls.
- Times from before year 1 to past the limit, the longest period, empty ids, ids with NUL or accents, a 10 MB id, and changing slices after passing or receiving them.
- Snapshots cut at every length or doubled, and one saved by the version before `Unschedule`, which gave the same forecast.
- Twelve goroutines polling, forecasting, saving and unscheduling at once, under the race detector.
- 100,000 stories, a story with 10,000 revisions, and one with 2,190 dated teasers.

### What's called proved
Three sentences in README.md said more than their claims. The program was right in each case, and README.md is corrected in the next commit.

- No claim says that a poll leaves a place unscheduled. In a scratch copy, a poll that scheduled each place that it instructed still proved all 154 claims. Four tests caught it.
- A snapshot's claim uses `==`, which ignores the order of places.
- A forecast's claim allows a publication with a required slot left empty, or a withdrawal that isn't needed, and says nothing of order or of `Held`.
