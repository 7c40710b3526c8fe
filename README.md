# Embargo and Rights Scheduler

This library decides when a publisher's stories go live and when they come down. One feature may run in six magazines, or *titles*, under different agreements. It may be under an *embargo*, a time before which it has to stay private. One title may have it first, while its *sister* titles wait out an exclusive period. Each title approves its own revision, and each picture is licensed only for a while.

Your Go system reports those facts and asks what to do. The library answers with instructions to publish, replace or withdraw. You keep the content and the clock, so it sees only ids and times. It's written in Stet, whose compiler [proves its main rules](#whats-proved), and it builds into an ordinary Go package.

If you already use an earlier version, read [UPGRADING.md](UPGRADING.md).

## Get started
You need `stet` and Go 1.24, and no cgo. These commands build the package `stet/embargo`, and run the example below.

    stet release --lib go embargo.stet -o dist/go
    cd hosts/go
    go run ./example

```go
package main

import (
	"fmt"
	"log"
	"time"

	"stet/embargo"
)

func main() {
	scheduler, err := embargo.NewScheduler()
	check(err)
	defer scheduler.Close()

	// Report a story that's embargoed until launch, and that ocean has to itself for two days.
	launch := time.Date(2027, time.March, 1, 9, 0, 0, 0, time.UTC)
	check(scheduler.AddStory("reef"))
	check(scheduler.SetEmbargo("reef", "journal", launch))
	check(scheduler.SetExclusive("reef", &embargo.Exclusive{Title: "ocean", Period: 48 * time.Hour}))
	check(scheduler.AddRevision("reef", embargo.Revision{ID: "r1"}))
	for _, title := range []string{"ocean", "travel"} {
		place := embargo.Place{Story: "reef", Title: title, Kind: embargo.KindEdition{}}
		check(scheduler.Schedule(place, embargo.Window{})) // It has no start or end date.
		check(scheduler.Approve(place, "r1"))
	}

	// Poll on a pretend clock, from the day before launch. Carry out each instruction, and confirm it.
	for _, days := range []int{-1, 0, 1, 2} {
		now := launch.AddDate(0, 0, days)
		instructions, err := scheduler.Poll(now)
		check(err)
		for _, instruction := range instructions {
			fmt.Printf("%s in %s: ", now.Format("Jan 2"), instruction.Place.Title)
			switch action := instruction.Action.(type) {
			case embargo.ActionPublish:
				fmt.Println("publish", action.Value.Revision)
			case embargo.ActionReplace:
				fmt.Println("replace with", action.Value.Revision)
			case embargo.ActionWithdraw:
				fmt.Println("withdraw")
			}
			check(scheduler.Confirm(instruction, now))
		}
	}
}

func check(err error) {
	if err != nil {
		log.Fatal(err)
	}
}
```

Ocean gets the story when the embargo lifts, and travel gets it two days later:

```text
Mar 1 in ocean: publish r1
Mar 3 in travel: publish r1
```

In the same folder, `go run .` runs [a fuller demo](hosts/go/main.go) with a teaser, pictures and a forecast, and `go doc -all stet/embargo` describes every call. Its go.mod shows how to add the package to your own module. To check a change to the library, run `stet prove` and `stet test --scripts` from the top folder.

## Run it in your system
A *place* is a story's edition in one title, or a named teaser for that edition. Each place has its own dates and its own approval. Any goroutine may call a Scheduler.

1. **Report** with `AddStory`, `SetEmbargo`, `SetExclusive`, `AddRevision`, `SetLicense`, `Schedule` and `Approve`, or with `Unschedule`, `RevokeApproval` and `RevokeLicense`. Report a story's embargoes and exclusive before its approvals, since the next poll acts on what it knows.
2. **Call `Poll`** for instructions. Each is repeated until it's confirmed or superseded, so carrying one out twice must be harmless.
3. **Store a snapshot** from `Save` before you act, even if there are no instructions. If you can't, hold back publications in places that weren't `PossiblyLive` in the last one that you stored, and carry out the rest.
4. **Carry them out in order.** Just before you publish or replace, check that `Decide` still gives that content, and skip the instruction if it doesn't.
5. **Call `Confirm`** for every copy that you carry out, after it has taken effect, even if it's a repeat or has been superseded. Then poll again, since a confirmation can start an exclusive period, release a teaser, or show that a late copy undid a newer instruction.
6. **Sleep** until `NextDeadline` or the next report.

The *sample*, which is [publisher.go](hosts/go/publisher.go) and [recovery.go](hosts/go/recovery.go), is meant to be copied. Its `Sync` does steps 2 to 5, and returns the deadline. To ask about one place, call `Decide` for what it may show or why it's held, and `IsLive` for whether it's up.

### Exclusive periods
A period starts when the first title's edition is first confirmed, and counts only the time that it's up. It stops at the poll that tells that edition to withdraw, for any reason, and goes on from the date of the confirmation that puts it back. Once it has started, all time from the edition's end date counts too. A first title that never publishes, or is down with no end date, holds its sisters until it's up or you change the exclusive.

Time that had counted by the last poll is *kept* when the first title is unscheduled or given new dates. So once a poll has found a period over, you can tidy that title up or book it a rerun, and its sisters stay up. Any other time goes by the dates as they stand, so poll before you change them.

### Taking a place off the schedule
`Unschedule` removes a place's dates and approval, and an edition's teasers go with it. The next poll withdraws whatever may be up. If a first title drops out before its period is over, change or remove its exclusive too, or the sisters will wait.

If you `Schedule` the place again, it has no approval and comes last in order. Its teasers don't come back, and its instructions' numbers go on from where they were.

### Forecasts
`Forecast` says what will go up, change and come down from now to an end, with both included, and changes nothing. You can narrow it to one story, one title or both.

Its `Changes` are the instructions that you'd be given, which aren't to be confirmed. A withdrawal has its `Reason`, and `Lapsed` lists the pictures to renew. `Held` has the places that may show nothing at the end. It leaves out one that's unscheduled or whose dates have ended, and a teaser whose edition's dates have.

A forecast assumes that no more reports come, that you poll now and at every deadline, and that you confirm each instruction at once and poll again. One that's still awaited is taken to be confirmed now, unless the first poll supersedes it. So ask again after a new report or a late confirmation.

### Restarts and crashes
After a clean stop, give the stored snapshot to the sample's `Restart`, or to `Restore` if you don't use the sample.

A crash loses whatever came after the snapshot, and a lost embargo would put its story back up. So keep your own record of the reports that were accepted, and give it to the sample's `Recover`. Without the sample, do the same before you poll:

1. **Call `Restore`.**
2. **Repeat your reports in order,** from the snapshot or any time before it. An earlier one is refused if its place has since been unscheduled. Don't skip it, but put the place back until its unscheduling is repeated, as recovery.go does.
3. **Call `Reissue`.** The next poll then publishes or withdraws afresh every place that has ever been scheduled, and teasers come down until their editions are confirmed.

If a lost instruction is carried out after that, its confirmation is refused as unknown, so call `Reissue` again. Numbers can be reused after a crash, so never skip an instruction by its number.

## Limits
**The library knows only what you tell it.**

- It accepts a mistyped title in an exclusive, and every real title then waits. It also accepts a mistyped id in a new license, so the license that you meant to change stays as it was.
- It can't put right a late copy of an instruction that you carry out and never confirm.
- A lapsed picture stays up until you poll and act, so report a license as ending early if you need a margin. It also stays up while its replacement fails, since no withdrawal is tried in its place.
- A teaser whose withdrawal fails stays up without its story until a retry works.
- A snapshot's checksum doesn't stop a forgery, or tell that the snapshot is out of date.

**A crash or a wrong clock can upset an exclusive period.** In each case, you can put the sisters right by changing or removing the exclusive, and by giving them start dates if need be.

- A lost confirmation stays lost. If the snapshot is older than the first title's publication, its period starts afresh at the next confirmation, and a sister that's up comes down. If the first title's dates end before it's published again, the sisters are held for ever.
- A poll that a crash lost keeps no time. If recovery then repeats a change of dates or an unscheduling, a sister can be held again.
- Time down still counts if the library can't measure it. So a period isn't stopped by `Reissue`, by a late copy of an old withdrawal, or by a withdrawal that a crash lost.
- A poll that's dated in the future can keep too much time and let a sister up early, and one that's dated in the past can hold a sister again. A poll at the right time corrects the kept time, but only if the end date hasn't been changed yet.
- A first confirmation with the wrong date can't be corrected by another.

**The sample does one thing at a time.**

- Its withdrawals can wait behind a slow title, or behind the whole archive after recovery. It can't stop an instruction that it has already handed to the site.
- While any place fails, `Sync` gives an error and no deadline, so call it again soon.
- If it recovers from a snapshot that's older than a place's publication, it can withdraw that place at once, but can't give it a new picture or revision until the store works. A lapsed picture stays up until then.
- If `Recover` repeats reports that the snapshot already has, a place that they unschedule and schedule again can come later in order than it did.

**Nothing is ever forgotten, and a poll looks at every place.** These times are for 10,000 stories in six titles.

- A poll takes up to about 0.1 s, and so does saving a snapshot of about 20 MB. Each recovery makes later snapshots bigger.
- Polls slow down when one picture has thousands of licenses, to 2 s against 0.02 s.
- A year's forecast takes 1 to 3 s, and one story's about 3 ms. Polls, confirmations and reports wait for it, so if that's too long, forecast from a `Restore` of your last snapshot.

## What's proved
The compiler proves these for every input. They're about what the library tells you, going by the times, reports and confirmations that you give it. They cover the Stet source, and not the generated Go, the sample or your site, and they assume that memory doesn't run out.

**These hold at every poll.**

- Only the revision that's approved for a place is published there, and only within its dates and after all of its story's embargoes.
- A sister gets nothing until the first title has had its full period, and the exclusive holds it no longer than that. That's never sooner than a full period after the first confirmed publication.
- A teaser is left up only if its edition's publication was confirmed, and the edition hasn't been told to come down since. Its withdrawal is listed before its edition's.
- Each picture is the first of its slot's choices that's licensed for that title at that time. A slot is empty only if it's optional and none is licensed, and a required slot with none holds its place.
- A place that no longer meets these rules is told to come down or to replace what it shows, and one that meets them is told to go up. Every place's last instruction is returned until it's confirmed.

**These hold of reports and confirmations.**

- A report is accepted unless it refers to an unknown story, revision or license, or would change a revision. Only `Schedule` accepts a place that isn't scheduled, and `Decide` refuses one too.
- An accepted report is recorded, and changes no instruction, confirmation or other report, apart from what `Unschedule` removes. A refused one changes nothing.
- `Unschedule` removes the dates and approval of its place and of an edition's own teasers, and of no other place. Such a place is told to withdraw if it may be up, and nothing else until it's scheduled and approved again.
- A confirmation is refused in just two cases: its instruction was never issued, or that's still awaited and the confirmation is dated before it. It makes a place live only if it's of the instruction that's awaited there.
- If you carry out and confirm an old instruction, however late or often, and that leaves a place wrong, a poll straight afterwards puts it right.

**These hold of exclusive periods.**

- Once a period has started, no confirmation moves its start. While a confirmed publication stands, confirming a later instruction doesn't move the period's end.
- A poll takes back none of the time that a first title had before that poll's time. A first title that was last told to withdraw, and has no end date, uses up none of its period by staying down after the last of its kept time.
- Once a poll has found a period over, no sequence of `Schedule`, `Unschedule` and polls holds a sister again, unless the clock goes back before that poll.
- `Unschedule` frees no sister early. It holds one again only if it takes away the first title's end date after that has passed.
- If `Decide` holds a sister for a period that has started, it gives the period's end while that runs, and no end while it's stopped.

**These hold of deadlines, snapshots and forecasts.**

- `NextDeadline` is the next time at which an embargo or an exclusive period ends, or a place's dates or a license start or end. Until then, time alone changes nothing about what any place may show.
- A snapshot reads back with every report, instruction and confirmation that was saved. It's refused if its checksum is missing or wrong, as it is when any one byte has been changed.
- `PossiblyLive` lists exactly the places that aren't known to be down. After `Reissue` that's all of them, and the next poll tells each to show just what it may, or to come down.
- A forecast is refused only for an unknown story, or an end that's before now. Each of its changes falls between those times, and whatever it puts up is the approved revision, past its embargoes and within its dates, with each picture the first licensed choice. Every withdrawal has a reason, and no picture that it calls lapsed is licensed for that title then.

[rules.stet](rules.stet) states the rules exactly, and [harms.stet](harms.stet) has the claims that span several calls. `go doc` lists each call's claims, as proved if the package came from `stet release`.

## What's only tested
- A plain model tests that a whole site ends up right when it carries out instructions late, out of order or twice, when its clock goes back, when places are unscheduled, and after `Reissue`. It also tests that places keep the order in which they were scheduled, in polls, forecasts and snapshots.
- The same model tests that a forecast is just what polling then gives, however it's narrowed. So it's only tested that a forecast finishes, misses nothing, withdraws nothing needlessly, holds a place that lacks a required picture, and gets exclusive periods, teasers, reasons and `Held` right.
- Random reports, delays, outages and crashes test that the sample puts up only what's allowed at that moment, and never in a place that its last stored snapshot has as down or never instructed. They test that it leaves nothing wrong up once the site works, even with the store down, if it recovers from its newest snapshot. From an older one, it needs the store too.
- Random reports test that `Recover` leaves each place decided as it was, from any snapshot and any earlier report, if no confirmation was lost.
- Examples test which error a refusal gives, which reason a hold gives, the rest of a poll's order, instructions' numbers, older snapshots, the generated Go, concurrent callers and the example above.
- Timings test that a shared picture's licenses don't slow a forecast that they don't change, and that no kind of report slows down much with 30,000 stories.

Every call checks that ids aren't empty, dates are in order, periods aren't negative and slots have a picture, and gives `ErrInvalidArgument` if not. [NOTES.md](NOTES.md) has the finer rules.
