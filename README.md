# Embargo and Rights Scheduler

A library for Go, written in Stet, that decides when stories go live or come down across a publisher's titles. Your system reports revisions, approvals, embargoes, exclusive periods and picture licenses, and gets back publish, replace and withdraw instructions. It keeps the content and the clock. The library sees only ids and times.

## Try it
This builds the Go package `stet/embargo`, which needs Go 1.24 and no cgo, and runs the demo:

    stet release --lib go embargo.stet -o dist/go
    cd hosts/go
    go run .

It prints its forecast, and then what it's told to do:

    Forecast:
    Mar  1 09:00  reef in ocean: publish r7 + reef-agency.jpg
    Mar  1 09:00  teaser front for reef in ocean: publish blurb
    Mar  3 09:00  reef in travel: publish r7 + reef-agency.jpg
    Mar  3 09:00  reef in weekend: publish r7 + reef-agency.jpg
    Mar  8 09:00  reef in ocean: replace with r7 + reef-freelance.jpg (lapsed: reef-agency.jpg)
    Mar  8 09:00  reef in travel: replace with r7 + reef-freelance.jpg (lapsed: reef-agency.jpg)
    Mar  8 09:00  reef in weekend: replace with r7 + reef-freelance.jpg (lapsed: reef-agency.jpg)
    Mar 31 09:00  teaser front for reef in ocean: withdraw, as its story isn't live
    Mar 31 09:00  reef in ocean: withdraw, as reef-agency.jpg is unlicensed (lapsed: reef-freelance.jpg)
    Mar 31 09:00  reef in travel: withdraw, as reef-agency.jpg is unlicensed (lapsed: reef-freelance.jpg)
    Mar 31 09:00  reef in weekend: withdraw, as reef-agency.jpg is unlicensed (lapsed: reef-freelance.jpg)

    Held at Apr  1 09:00:
    teaser front for reef in ocean: its story isn't live
    reef in ocean: reef-agency.jpg is unlicensed
    reef in travel: reef-agency.jpg is unlicensed
    reef in weekend: reef-agency.jpg is unlicensed

    Instructions:
    Mar  1 09:00  reef in ocean: publish r7 + reef-agency.jpg
    Mar  1 09:00  teaser front for reef in ocean: publish blurb
    Mar  3 09:00  reef in travel: publish r7 + reef-agency.jpg
    Mar  3 09:00  reef in weekend: publish r7 + reef-agency.jpg
    Mar  8 09:00  reef in ocean: replace with r7 + reef-freelance.jpg
    Mar  8 09:00  reef in travel: replace with r7 + reef-freelance.jpg
    Mar  8 09:00  reef in weekend: replace with r7 + reef-freelance.jpg
    Mar 31 09:00  teaser front for reef in ocean: withdraw
    Mar 31 09:00  reef in ocean: withdraw
    Mar 31 09:00  reef in travel: withdraw
    Mar 31 09:00  reef in weekend: withdraw

In that folder, `go test .` runs the caller's tests, and `go doc -all stet/embargo` describes every call. Its go.mod shows how to add the package.

## Use it
A *place* is a story's edition in one title, or a named teaser for that edition. Each place has its own dates and its own approval.

1. **Report** with `AddStory`, `SetEmbargo`, `SetExclusive`, `AddRevision`, `SetLicense`, `Schedule` and `Approve`, or `Unschedule`, `RevokeApproval` and `RevokeLicense`. Report a story's embargoes and exclusive before its approvals, since the next poll acts on what it knows. [main.go](hosts/go/main.go) sets up a whole feature.
2. **`Poll(now)`** for instructions. Each is repeated until it's confirmed or superseded, so carrying one out twice must be harmless.
3. **`Save`** a snapshot before you act on them, and even if there are none. `Restore` carries on from it after a restart. If you can't store it, hold back publications in places that weren't `PossiblyLive` in the last one that you stored. Carry out the rest, or a lapsed picture would stay up.
4. **Carry them out** in order, and **`Confirm`** each. A confirmation is what starts or resumes an exclusive period and releases a teaser, so poll again. An instruction is right as of its poll, so just before you publish or replace, check that `Decide` still gives that content. If it doesn't, or the place is no longer scheduled, skip it and poll again.
5. **Sleep** until `NextDeadline(now)` or the next report.

**Confirm every copy that you carry out,** after it has taken effect, even if that instruction was confirmed before or has been superseded. If you queue instructions, two polls can queue two copies, and the second may land after a newer instruction and undo it. Its confirmation is how the next poll knows to put that right. Or do as the sample does, and don't poll again while an instruction could still take effect.

**After a crash, `Restore`, repeat your reports, and `Reissue`,** in that order and all before you poll, as the sample's `Recover` does. A snapshot lacks whatever came after it, and a lost embargo or revocation would put its story back up. So keep your own record of the reports that were accepted, and repeat them in order, from the snapshot or any time before it. `Reissue` makes up for the lost instructions. It can't tell how old the snapshot is, so the next poll instructs every place that has ever been scheduled, even one that's now unscheduled or has no instruction on record. Each is published if it may show something, and otherwise withdrawn, so teasers come down until their editions are confirmed. If a lost instruction is carried out after that, its confirmation is refused as unknown, so `Reissue` again. Its number may have been reused, so don't skip an instruction by its number.

**Lost confirmations stay lost, so sisters can wait again.** If the snapshot is older than the first title's publication, its period starts afresh at the next confirmation, and a sister that's up comes down until that ends. Shorten or remove the exclusive to keep it up.

A report from before the snapshot is refused as not scheduled if its place had been unscheduled by then. Don't stop there, and don't skip it, which could bring back an unscheduled edition's teaser. `Recover` takes the reports one by one, and puts such a place back until its unscheduling is repeated. Every place ends up with the right dates and approval, but one that those earlier reports unschedule and schedule again can come later in order than it did.

[publisher.go](hosts/go/publisher.go) does steps 2 to 4 and returns the deadline, and is meant to be copied. Give a `Publisher` a new Scheduler, or call its `Restart` or `Recover` with the stored snapshot, which it needs for step 3. `Decide` says what a place may show, or why it's held, and `IsLive` whether it's up. Any goroutine may call a Scheduler.

A poll looks at every place, and nothing is ever forgotten. With 10,000 stories in six titles, a poll takes about 0.1 s, and so does a snapshot of about 20 MB.

## Taking a place off the schedule
`Unschedule(place)` removes a place's dates and approval, and an edition's teasers go with it. `Decide`, `Approve`, `RevokeApproval` and `Unschedule` then refuse it as not scheduled. The story keeps its revisions, embargoes and exclusive.

**If it may be up, the next poll withdraws it,** and you confirm that as usual. A forecast gives that withdrawal the reason `ReasonNotScheduled`.

You can `Schedule` it again. It then has no approval and comes last in order, and its teasers don't come back. Its instructions' numbers go on from where they were.

**When a first title drops out, change or remove its exclusive too.** It keeps the time that had counted, and if that's less than its period, the sisters wait. If a poll has found its period over, there's no need.

Dropping a title from 30,000 stories takes about 0.1 s, and so does scheduling it again.

## Forecasts
`Forecast` says what will go up, change and come down from now to an end, with both included. It changes nothing.

```go
title := "travel"
forecast, err := scheduler.Forecast(now, monday, nil, &title) // Every story, in one title.
```

- **`Changes`** has one entry for each instruction that you'd be given, in order, with its time, place and action. A withdrawal has its `Reason`. `Lapsed` lists the unlicensed pictures that a change takes off, which are the ones to renew. A change has no number, and isn't to be confirmed.
- **`Held`** has the places that may show nothing at the end, with their reasons. It leaves out a place that's unscheduled or whose dates have ended, and a teaser whose edition's have.

Name a story, a title, both or neither. That only leaves the other places out, so a sister's times still allow for the first title's. An unknown story is refused, and an end before now is an invalid argument.

It assumes that no more reports come, that you poll now and at every deadline, and that you confirm each instruction at its poll's time and poll again until none is left. One that's still awaited is taken to be confirmed now, unless that first poll supersedes it. **So a late confirmation or a new report makes a forecast out of date.** Ask again after either.

With 10,000 stories in six titles, a year's forecast takes 1.5 to 3 s, and one story's about 3 ms. That depends on how many changes there are, and hardly on licenses that change nothing, even for a picture that every story shares. Polls, confirmations and reports wait while it runs, so if that's too long, forecast from a `Restore` of your last snapshot.

## Exclusive periods
A period starts when the first title's edition is first confirmed, and counts only the time that it's up. It stops at the poll that tells that edition to withdraw, and goes on from the date of the confirmation that puts it back. Once it has started, all time from the edition's end date counts too, so a title that has finished with a story doesn't hold its sisters for ever. One that's down with no end date holds them until it's back, or you change the exclusive. While a period is stopped, a sister's hold gives no end. [NOTES.md](NOTES.md) has the details.

**Time that had counted by the last poll stays counted** when the first title is unscheduled, scheduled again or given new dates, and snapshots keep it. So once a poll has found a period over, you can tidy that title up or book it a rerun, and its sisters stay up. Any other time goes by the dates as they stand, and dates that are replaced before a poll sees them leave nothing behind. `Decide` and `Forecast` keep no time, so poll before you change the dates. There are three limits:

- **A wrong clock.** What's kept runs from an end date to the last poll that saw it. If that poll was dated in the future, too much is kept, and a sister can go up early. If it was dated in the past, too little is, and a sister can be held again. A poll at the right time corrects both, but only if the end date hasn't been changed yet.
- **A poll that a crash lost** keeps nothing. If recovery then repeats a change of dates or an unscheduling, only the time up to the snapshot's last poll is kept, so a sister can be held again.
- **A snapshot from an earlier version** has no kept time. Poll once before you change a finished title's dates or unschedule it. An end date that had already been changed or removed doesn't come back.

In each case, changing or removing the exclusive puts the sisters right.

**Time down that the library can't measure still counts.** Neither `Reissue` nor a late copy of an old withdrawal stops a period, since it can't tell how long the edition was down. Nor does a withdrawal that a crash lost from the snapshot. Lengthen the period if the first title is owed that time.

## Before you upgrade
**No earlier version can read this one's snapshots.** This one reads theirs, but they have no [kept time](#exclusive-periods).

**If you copied publisher.go, copy it again.** An older copy publishes what it should hold for the store, after any `Reissue`. `Recover` is now a method of `Publisher`, and takes a list of single reports. For a plain restart, call its `Restart` in place of `Restore`.

**`Restore` refuses a snapshot that has no checksum,** as unreadable. The first release saved them that way, and they don't begin with `EMB1`. If you still have one, first `Restore` and `Save` it with the previous version of the library (commit 272c2d3), which adds the checksum.

**Upgrading can take a sister down.** Snapshots with a checksum still open, but their exclusive periods, which used to run on the calendar, are counted as above from what they already record. If a first title was withdrawn before it had its whole period, the next poll can withdraw a sister that's already up, even for an old story. To keep it up, shorten or remove that exclusive before you poll.

## What's proved
The proofs are about what the library tells you, going by the times, reports and confirmations that you give it. They don't cover your site, or the sample. That places keep the order in which they were scheduled, in polls, forecasts and snapshots, is only tested.

**At every poll** (the rules are in [rules.stet](rules.stet)):

- Only the revision that's approved for a place is published there.
- Nothing is published before all of its story's embargoes have lifted, or outside its own dates.
- A sister title gets nothing until the first title has had its full period, [counted as above](#exclusive-periods), and the exclusive holds it no longer than that. That's never sooner than a full period after the first confirmed publication.
- A teaser is left up only if its edition's publication was confirmed, and the edition hasn't been told to come down since. Its withdrawal is listed before its edition's.
- Each picture is the first of its slot's choices that's licensed for that title at that time. A slot is empty only if it's optional and none is licensed.
- A place that no longer meets these rules is told to come down or to replace what it shows, and one that meets them is told to go up. Every place's last instruction is returned until it's confirmed.

**Reports:**

- A report is accepted unless it refers to an unknown story, revision or license, or would change a revision. Only `Schedule` accepts a place that isn't scheduled.
- An accepted report is recorded. It changes no instruction, confirmation or other report, apart from what `Unschedule` removes. A refused one changes nothing.
- `Unschedule` removes the dates and approval of its place and of an edition's own teasers, and of no other place.
- An unscheduled place is told to withdraw if it may be up. It's told nothing else until it's approved again, and it can't be approved while it's unscheduled. No poll puts it back on the schedule.

**Confirmations:**

- A confirmation is refused in just two cases: its instruction was never issued, or that's still awaited and the confirmation is dated before it. It changes no report, and confirms no other instruction.
- A confirmation makes a place live only if it's of the instruction that's awaited there.
- If you carry out and confirm an old instruction, however late or often, and that leaves a place wrong, a poll straight afterwards puts it right. If it differs from the place's latest instruction, the next poll instructs that place whatever you report or confirm in between.

**Exclusive periods:**

- Once a period has started, no confirmation moves its start. From when a publication is confirmed until it's withdrawn, confirming a later instruction doesn't move the period's end.
- A poll takes back none of the time that a first title had before that poll's time. One that's wrongly dated in the past can take back the time since.
- A first title that was last told to withdraw, and has no end date, uses up none of its period by staying down after the last of its kept time.
- A poll keeps just the time from a published place's end date until that poll, and no report or confirmation changes what's kept.
- Once a poll has found a period over, no sequence of `Schedule`, `Unschedule` and polls holds a sister again, unless the clock goes back before that poll.
- `Unschedule` frees no sister early. A sister that's already free stays free, unless you unschedule the first title's edition after its end date, and before a poll has found its period over.
- If `Decide` holds a sister for a period that has started, it gives the period's end while that runs, and no end while it's stopped.

**Forecasts:**

- A forecast is refused only for an unknown story, or an end that's before now. Each of its changes falls between now and the end.
- Whatever it puts up is the approved revision, past its embargoes and within its dates. Each picture is the first of its slot's choices that's licensed.
- Every withdrawal has a reason, and no picture that it calls lapsed is licensed for that title then.
- The rest is only tested: that it finishes, misses nothing, withdraws nothing needlessly, holds a place that lacks a required picture, and gets exclusive periods, teasers, reasons and `Held` right.

**Deadlines and restarts:**

- `NextDeadline` is the next time at which an embargo or an exclusive period ends, or a place's dates or a license start or end. Until then, time alone changes nothing about what any place may show.
- `PossiblyLive` lists exactly the places that aren't known to be down. After `Reissue`, that's all of them.
- After `Reissue`, the next poll tells every place that this Scheduler has ever had scheduled to show just what it may, or to come down. `Reissue` changes no report or confirmation, so it doesn't bring back those that a crash lost.
- A snapshot reads back with every report, instruction and confirmation that was saved. It's refused if its checksum is missing or wrong, as it is when any one byte has been changed.

[harms.stet](harms.stet) has the claims that span several calls. The proofs are about the Stet source, and assume that memory doesn't run out. `go doc` lists each call's claims as proved if the package came from `stet release`, since `stet build` skips the proofs.

## What's only tested or checked
- Tested against a plain model: that a whole site ends up right when it carries out instructions late, out of order or more than once, when its clock goes back, when places are unscheduled and scheduled again, and after `Reissue`, with exclusive periods that stop and go on many times.
- Tested from that model's random states: that a forecast's changes, reasons, lapsed pictures and held places are just what polling the whole Scheduler then gives, however it's narrowed.
- Tested with random reports, delays, outages and crashes: that the caller in hosts/go puts up only what's allowed at that moment, and never in a place that its last stored snapshot has as down or never instructed. If it recovers from its newest snapshot, it leaves nothing wrong up once the site is working, even while the store is down.
- Tested with random reports: that after `Recover`, from any snapshot and any earlier report, each place is decided as it was, if no confirmation was lost. From any snapshot, the next `Sync` leaves nothing wrong up if the site and the store work.
- Timed from Go: that a shared picture's licenses don't slow a forecast that they don't change, and that no kind of report slows down much with 30,000 stories.
- Tested by examples: which error a refusal gives, which reason is given for a hold, the rest of a poll's order, that a place that's scheduled again comes last, that an awaited instruction keeps its number unless the clock has gone back, that older snapshots with a checksum are still read, the generated Go, and concurrent callers.
- Checked by the compiler: that `Forecast` can't change the Scheduler.
- Checked on every call: that ids aren't empty, dates are in order, periods aren't negative and slots have a picture. A bad one gives `ErrInvalidArgument`.
- Checked on every `Restore`: a 32-bit checksum, which makes wider damage very unlikely to pass. It doesn't stop a forgery, or tell that a snapshot is out of date.

The library can't see your site or check your clock, so it can't put right a late copy of an instruction that you carry out and never confirm. A lapsed picture stays up until you poll and act, so report a license as ending early if you need a margin. The sample finishes one poll's instructions before it polls again, and can't stop one that it has already handed to the site. If it recovers from a snapshot that's older than a place's publication, it can withdraw that place at once, but can't give it a new picture or revision until the store works. A teaser whose withdrawal fails stays up without its story until a retry works.
