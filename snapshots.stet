// Saves a Scheduler, and restores one that this version or an earlier one saved.

part of embargo

// Returns a snapshot of everything. Store one after a poll and before carrying out its
// publications, since a Scheduler can't withdraw one that it doesn't remember.
export fn Scheduler.save(self) -> List<u8> {
  claim restore(result) == self

  seal(bytes.encode(self))
}

// Carries on from a snapshot, unless it's damaged or has no checksum. Its unconfirmed instructions
// are judged again at the next poll. Before that, repeat any reports that were made after it.
export fn restore(snapshot: [u8]) -> Scheduler fails Problem {
  claim if succeeds { is_sealed(snapshot) }

  contents = unseal(snapshot) else fail :unreadable_snapshot
  bytes.try_decode<Scheduler>(contents) else fail :unreadable_snapshot
}

Scheduler is Bytes {
  is_saved = true
  version = 2

  fn upgrade(take old: SchedulerV1) -> Scheduler {
    var scheduler = Scheduler { stories: take old.stories, rights: take old.rights }
    for place, booking in old.bookings { scheduler.book_last(place, booking) }
    scheduler
  }
}

// What earlier snapshots hold. Their bookings have no positions, and are saved in order.
type SchedulerV1 {
  stories: Map<Id, Story> = Map(),
  bookings: Map<Place, Booking> = Map(),
  rights: Rights = Rights {},
}
  claim every place, _ in @bookings { @stories.has(place.story) }

SchedulerV1 is Bytes
