# Embargo and Rights Scheduler

A library for Go, written in Stet, that decides when stories go live or come down across a publisher's titles. Your system reports revisions, approvals, embargoes, exclusive periods and picture licenses, and gets back publish, replace and withdraw instructions. It keeps the content and the clock. The library sees only ids and times.

## Try it
This builds the Go package `stet/embargo`, which needs Go 1.24 and no cgo, and runs the demo:

    stet release --lib go embargo.stet -o dist/go
    cd hosts/go
    go run .

It prints:

    Mar  1 09:00  reef in ocean: publish r7 + reef-agency.jpg
    Mar  1 09:00  teaser front for reef in ocean: publish blurb
    Mar  3 09:00  reef in travel: publish r7 + reef-agency.jpg
    Mar  3 09:00  reef in weekend: publish r7 + reef-agency.jpg
    Mar  8 09:00  reef in ocean: replace with r7 + reef-freelance.jpg
    Mar  8 09:00  reef in travel: replace with r7 + reef-freelance.jpg
    Mar  8 09:00  reef in weekend: replace with r7 + reef-freelance.jpg
    Mar 31 09:00  teaser front for reef in ocean: withdraw
    Mar 31 09:00  reef in ocean: withdraw
    Mar 31 09:00  reef in travel: withdraw
    Mar 31 09:00  reef in weekend: withdraw

In that folder, `go test .` runs the caller's tests, and `go doc -all stet/embargo` describes every call. Its go.mod shows how to add the package.

## Use it
A *place* is a story's edition in one title, or a named teaser for that edition. Each place has its own dates and its own approval.

1. **Report** with `AddStory`, `SetEmbargo`, `SetExclusive`, `AddRevision`, `SetLicense`, `Schedule` and `Approve`, or `RevokeApproval` and `RevokeLicense`. Report a story's embargoes and exclusive before its approvals, since the next poll acts on what it knows. [main.go](hosts/go/main.go) sets up a whole feature.
2. **`Poll(now)`** for instructions. Each is repeated until it's confirmed or superseded, so carrying one out twice must be harmless.
3. **`Save`** a snapshot before you act on them. `Restore` carries on from it after a restart. If you can't store it, hold back the publications, but still replace and withdraw, or a lapsed picture would stay up.
4. **Carry them out** in order, and **`Confirm`** each. A confirmation is what starts an exclusive period and releases a teaser, so poll again.
5. **Sleep** until `NextDeadline(now)` or the next report.

**Confirm every copy that you carry out,** after it has taken effect, even if that instruction was confirmed before or has been superseded. If you queue instructions, two polls can queue two copies, and the second may land after a newer instruction and undo it. Its confirmation is how the next poll knows to put that right. Or do as the sample does, and don't poll again while an instruction could still take effect.

**Call `Reissue` after `Restore`** if you may have carried out instructions that the snapshot doesn't have, as after a crash while the store was down. Every place that it has instructed is then published or withdrawn afresh, and teasers come down until their editions are confirmed.

[publisher.go](hosts/go/publisher.go) does steps 2 to 4 and returns the deadline, and is meant to be copied. `Decide` says what a place may show, or why it's held, and `IsLive` whether it's up. Any goroutine may call a Scheduler.

A poll looks at every place, and nothing is ever forgotten. With 10,000 stories in six titles, a poll takes about 0.1 s, and so does a snapshot of about 20 MB.

## What's proved
The rules are in [rules.stet](rules.stet). At every poll, going by the time and the reports that it's been given:

- Only the revision that's approved for a place is published there.
- Nothing is published before all of its story's embargoes have lifted, or outside its own dates.
- A sister title gets nothing until a full exclusive period after a confirmed publication of the first title's edition.
- A teaser is left up only if its edition's publication was confirmed, and the edition hasn't been told to come down since. Its withdrawal is listed before its edition's.
- Each picture is the first of its slot's choices that's licensed for that title at that time. A slot is empty only if it's optional and none is licensed.
- A place that no longer meets these rules is told to come down or to replace what it shows, and one that meets them is told to go up. Every place's last instruction is returned until it's confirmed.

It's also proved that an accepted report is recorded, that a refused one changes nothing, that a snapshot reads back as it was saved, and that `NextDeadline` skips no embargo, date, license or end of an exclusive period.

## What's only tested or checked
- Tested against a plain model: that a report leaves the other reports alone, and that a site ends up right when it carries out instructions late or out of order, or its clock goes back.
- Tested by examples: which reports are refused, the reason given for a hold, the generated Go (the proofs are about the Stet source), concurrent callers and the caller in hosts/go.
- Checked on every call: that ids aren't empty, dates are in order, periods aren't negative and slots have a picture. A bad one gives `ErrInvalidArgument`.

The library can't see your site or check your clock. A lapsed picture stays up until you poll and act, so report a license as ending early if you need a margin.
