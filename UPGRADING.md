# Upgrading
Read this if you have snapshots from an earlier version of the library, or a copy of an earlier sample.

## Snapshots
**No version from before commit 7b81dd0 can read today's snapshots,** so you can't go back to one. This version reads theirs, with the three cautions below.

**`Restore` refuses a snapshot that has no checksum,** as unreadable. The first release saved them that way, and they don't begin with `EMB1`. If you still have one, first `Restore` and `Save` it with the library at commit 272c2d3, which adds the checksum.

**Upgrading can take a sister down.** Exclusive periods used to run on the calendar. They're now counted [as README.md says](README.md#exclusive-periods), from what a snapshot already records. If a first title was withdrawn before it had its whole period, the next poll can withdraw a sister that's already up, even for an old story. To keep it up, shorten or remove that exclusive before you poll.

**An older snapshot has no kept time.** Poll once before you change a finished title's dates or unschedule it. An end date that had already been changed or removed doesn't come back. If that holds a sister, change or remove the exclusive.

## The sample
**If `Recover` isn't a method of `Publisher` in your copy, copy the sample again.** Such a copy publishes what it should hold for the store, after any `Reissue`. `Recover` now takes a list of single reports. For a plain restart, call the Publisher's `Restart` in place of `Restore`.

The sample is now two files, publisher.go and recovery.go. A copy that has both methods in publisher.go does just the same, and needs no change.
