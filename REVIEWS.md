# Reviews

## 2027-01-08, of fe151ed
One bug was found, and it's about speed. No wrong answer or lost data was found, beyond the gaps that README.md and NOTES.md already name. Those that could hurt are listed for the owner.

### Bug: a forecast can take a minute or more when stories share a picture, and reports wait for it
**Input.** There are 2,000 stories. Each has an edition in the same six titles, with no dates, approved with a revision that has one slot: the story's own picture, licensed for ever in all six, and then the shared fallback `house.jpg`. Story number i also brings its own license for `house.jpg`, from hour 4i for 30 days, for all six titles. Each of those licenses lists the titles in a shuffled order. Nothing has been polled. Call `Forecast` from hour 0 for 365 days, with no story or title, and call `SetEmbargo` from another goroutine 0.1 s later.

**Right answer.** 12,000 publications at hour 0, in about a second at most. README.md gives 1.5 s for five times as many stories, the order of a license's titles means nothing, and the fallback is never even shown. With the titles always in one order, this input takes 0.1 s.

**What it did.** It gave the same answer after **91 s**, and the embargo waited 91 s to be accepted. README.md says that polls wait too, so nothing can be taken down meanwhile.

Other ordinary ways to license `house.jpg` are slow too, with everything else as above:

| Licenses for `house.jpg` | Stories | Time |
|-|-|-|
| One a day, midnight to midnight, with the titles in one order (for comparison) | 10,000 | 0.6 s |
| The same, with the six titles rotated by one each day | 10,000 | 35 s |
| One a day, from 00:00:00 to 23:59:59, with the titles in one order | 10,000 | 59 s |
| One a day for each title, from 00:00:00 to 23:59:59 | 2,000 | 37 s |

### For the owner to decide
Each of these was seen, and follows README.md or NOTES.md. Times are hours. In 1 to 7, unless it says otherwise, the story is embargoed until 10, ocean has a 48-hour exclusive and is confirmed at 10, and travel is an approved sister.

1. **A crash can cost the first title nearly all of its exclusive.** An embargo until 100 takes ocean down at 11, and the system crashes before that's stored. After `Recover` repeats the embargo, the next poll, at 100, publishes ocean and travel together. Ocean had 1 hour of its 48. With no crash, travel waits until 147.
2. **Unscheduling a first title that has finished takes its sisters down, with no end.** Ocean's dates end at 20, and travel goes up at 58. Ocean is unscheduled at 1000. Travel is withdrawn, and there's no next deadline. This is the open question in NOTES.md.
3. **Booking a rerun takes them down too.** As in 2, but at 1000 ocean is given dates from 2000 to 2100. Travel is withdrawn at once, until 2038.
4. **One poll with a wrong clock restarts a period that was over.** Both titles are up at 1000, and one poll dated 9 withdraws them. With the clock put right, ocean returns at 1000 and travel not until 1048.
5. **A confirmation with the wrong year can't be corrected.** Ocean is confirmed at 8770, and then again at 10. Both are accepted, and travel waits until 8818.
6. **A period runs while a sister is up too.** Both titles go up at 10, and the exclusive isn't reported until 57. Travel is withdrawn and returns at 58, so ocean had the story to itself for an hour. Nor does a sister's failed withdrawal stop the period.
7. **An exclusive for a mistyped title is accepted.** With one for "ocaen", a poll at 9000 still publishes nothing.
8. **A teaser can outlast its story,** which SPEC.md rules out and NOTES.md allows. An edition is unscheduled, and the site fails its teaser's withdrawal. `Sync` returns that error, but takes the edition down and leaves the teaser up.
9. **Recovery over reports that the snapshot already has is slow once they unschedule places, and can change the order.** With ocean's edition and teaser dropped from 10,000 stories, repeating all 170,000 reports took 41 s, against 0.2 s before the drop. In a small story, ocean was unscheduled and scheduled again before weekend was added, and after recovery weekend was published first. The ticket asks for recovery to work "as with the others".

### What was tried
All of it was from Go, through the released package, with callers that aren't committed.

- 3,000 random histories of 18 places, full of tied times, with every kind of report and with crashes, against a new hour-by-hour model. The site, the refusals and the order of held places agreed, and forecasts matched hourly polls.
- Times from before year 1 to past the limit, the longest period, empty ids, ids with NUL or accents, a 10 MB id, and changing slices after passing or receiving them.
- Snapshots cut at every length or doubled, and one saved by the version before `Unschedule`, which gave the same forecast.
- Twelve goroutines polling, forecasting, saving and unscheduling at once, under the race detector.
- 100,000 stories, a story with 10,000 revisions, and one with 2,190 dated teasers.

### What's called proved
Three sentences in README.md said more than their claims. The program was right in each case, and README.md is corrected in the next commit.

- No claim says that a poll leaves a place unscheduled. In a scratch copy, a poll that scheduled each place that it instructed still proved all 154 claims. Four tests caught it.
- A snapshot's claim uses `==`, which ignores the order of places.
- A forecast's claim allows a publication with a required slot left empty, or a withdrawal that isn't needed, and says nothing of order or of `Held`.

## 2027-01-08, second review, of 51b13f4
This one looked where the first didn't: the sample when its site or store fails, long use, upgrades, and the speed of calls other than `Forecast`. Two bugs were found, one about speed and a small one in the sample. The library gave no answer that its rules forbid. The code hasn't changed, so the forecast bug above is still open.

### Bug 1: dropping a title from every story, or bringing it back, takes minutes
**Input.** Report the demo's feature in six titles for each story, by `reportFeature`. `Sync` at launch and two days later. `Unschedule` travel's edition of each story, `Sync`, and then `Schedule` each of those editions again.

**Right answer.** A few seconds at most. A title that drops out is the ticket's first reason for `Unschedule`, and other reports on as many places take under 0.1 s. Nothing is ever forgotten, so 20 stories a day come to 30,000 in about four years.

**What it did.** It accepted every report, in these times. Ranges are over two runs, on a machine whose timings vary a lot.

| One report for each story | 10,000 stories | 30,000 stories |
|-|-|-|
| Change travel's dates, or schedule a new title (for comparison) | 0.02 s | 0.05 s at most |
| Unschedule travel | 6 to 8 s | **48 to 193 s** |
| Schedule travel again | 22 to 74 s | **488 s**, and the other run timed out |

README.md gives the cost of one call at 10,000 stories, which the faster run matches. It doesn't say that each call slows as stories are added. Item 9 above saw a like cost in `Recover`, but this needs no crash.

### Bug 2: after `Recover`, the sample publishes what it should hold for the store
**Input.** Times are hours. Ocean's edition goes up at 10. An embargo until 20 takes it down at 11, which is confirmed and stored, so that snapshot's `PossiblyLive` is empty. The store starts to refuse writes, and the system crashes. Call `Recover`, and `Sync` at 20.

**Right answer.** The store's error, with nothing published. Step 3 of README.md says to hold back publications in places that weren't `PossiblyLive` in the last stored snapshot, and that publisher.go does so. It does with `Restore` in place of `Recover`.

**What it did.** It returned the error, and published ocean. The system was then restarted by `Restore` alone, with the store working, and an embargo until 200 was reported. Ocean was still up after `Sync` at 21 and at 199, with no error. Restarting by `Recover`, as README.md requires after a crash, does take it down, so the risk is small.

### For the owner to decide
Each of these was seen, and follows README.md or NOTES.md. They're numbered on from the first review's. Times are hours. In 10 to 14, the story is embargoed until 10, ocean has a 48-hour exclusive, and travel is an approved sister.

10. **Recovering from an older snapshot can leave an embargoed story up, with no warning.** Ocean goes up at 10, and an embargo until 100 is reported. The system recovers from the snapshot of hour 0, as it might if the newest were damaged, and repeats every report since. `Sync` succeeds and `PossiblyLive` is empty, but ocean stays up. Even `Unschedule` doesn't take it down. `Reissue` covers only the places that it remembers instructing, though its Go doc says "every place that has ever had an instruction".
11. **One lost confirmation can hold the sisters for ever.** Ocean's dates end at 20. It's up and confirmed from 10 to 20, but the store fails just after it's published, and the system crashes at 21. After `Recover`, travel is still held at 9000, with no deadline and no error. So it is if the site's answer is lost and there's no retry before 20, or if an embargo keeps ocean from appearing within its dates.
12. **A period can run out under an embargo.** Ocean's dates end at 100. It goes up at 10, and at 11 an embargo until 200 takes it down. Travel is published at 200, and ocean had 1 hour of its 48.
13. **One poll dated in the future cuts a period short, even once the clock is right.** Ocean goes up at 10, and its approval is revoked at 11, when the clock says 8771. That poll withdraws ocean and publishes travel. With the clock put back to 11, travel comes down, but returns at 58, though ocean had 1 hour.
14. **One failing place costs every title its next deadline.** "travle" is scheduled and approved, and the site refuses every instruction for it. Each `Sync` returns that error and no deadline, so other titles' changes wait for the caller's retry. `Unschedule` doesn't end that, since the site refuses the withdrawal too.
15. **A slow title holds up another's withdrawal.** Travel has 200 replacements, and each times out after 30 s on the test's clock. A license in weekend ends a minute into that `Sync`, and its picture comes down 99 minutes late. The comment on `carryOutAll` says that one title's outage doesn't hold up the others.
16. **After a crash, an urgent withdrawal waits behind the whole archive.** 10,000 stories are confirmed down, and a newer one is up and has just been embargoed. After `Recover`, its withdrawal is the 70,001st call to the site, which is 58 minutes at 50 ms each. With no crash it's the first.
17. **A lapsed picture stays up while its replacement fails.** In the demo's feature, the site refuses replacements but accepts withdrawals. `Sync` returns the error and never tries a withdrawal, so the agency's picture stays from day 7 to day 30.
18. **Shortening a license under a mistyped id is accepted.** Ending "Contract-1" on day 1 adds a second license, and the picture stays up under "contract-1".
19. **Each recovery makes every later snapshot bigger.** With 10,000 live stories, 30 recoveries and no new reports took the snapshot from 15 MB to 118 MB, and the heap to over 800 MB.
20. **Polls slow down too when stories share a picture.** With 10,000 stories, most of them showing a fallback for which each story brought a 30-day license, an empty poll takes 2.1 s. With one license it takes 0.05 s, and README.md gives 0.1 s.

### What else was tried
All of it was from Go, with callers that aren't committed, and nothing was wrong.

- 198,400 recoveries: 400 random journals of 30 reports, drawn from every kind, with two teasers in each title, from every snapshot and every earlier report. Decisions and deadlines matched those with no crash.
- README.md's upgrade, with the first release (9c82ff5), 272c2d3 and this version each built and run. All three gave the same 349 instructions from one saved state.
- Unscheduling, restoring and scheduling again among 1 to 65,537 places, with the order checked.
- Nil, zero and copied Schedulers, `Close` during other calls under the race detector, pointer and nil kinds, and instruction numbers out of range.
- 90,000 rounds of reports, refusals, forecasts and unclosed `Restore`s, with no growth in memory, and 10,000 long ids that differ in a few bytes.
- A forecast from a restored copy, which didn't hold up a report to the original.
