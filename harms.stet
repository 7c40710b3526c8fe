// What must never happen to a publisher, where it takes several calls to say so. These functions
// are here to be proved, and Go doesn't see them.

part of embargo

// Late work, recovery and snapshots.

// The site has carried out an instruction, however old and however often before. If what that left
// there isn't right, the next poll says how to put it right.
pub fn late_work_is_put_right(
  take scheduler: Scheduler,
  done: Instruction,
  at: Moment,
  now: Moment,
) -> ProofOnly<Bool> {
  proved require scheduler.has_issued(done)
  claim result

  scheduler.confirm(done, at) catch _ {}  // It holds even if `at` is refused as too early.
  spec confirmed = scheduler
  instructions = scheduler.poll(now)
  spec is_corrected = any given in instructions {
    given.place == done.place and confirmed.is_right(done.place, given.action.content(), now)
  }

  proof_only(is_corrected or confirmed.is_right(done.place, done.action.content(), now))
}

spec fn Scheduler.has_issued(self, instruction: Instruction) -> Bool {
  booking = @bookings.get(instruction.place) else return false
  booking.history.entries.get(instruction.number)?.action == instruction.action
}

// A site may be showing anything when its system recovers, whatever the Scheduler has on record. So
// every place that has ever been scheduled is told what's right for it.
pub fn recovery_leaves_nothing_wrong_up(take scheduler: Scheduler, now: Moment) -> ProofOnly<Bool> {
  claim result

  spec recovered = scheduler
  scheduler.reissue()
  spec reissued = scheduler
  instructions = scheduler.poll(now)
  proof_only(
    every place,
    _ in recovered.bookings {
      any given in instructions {
        given.place == place and reissued.is_right(place, given.action.content(), now)
      }
    },
  )
}

// No one damaged byte can move an embargo, or anything else in a snapshot.
pub proof fn damage_is_refused(scheduler: Scheduler, damaged: [u8], at: Size) {
  claim if differs_only_at(scheduler.save(), damaged, at) { restore(damaged) fails }

  if differs_only_at(scheduler.save(), damaged, at) {
    one_changed_byte_breaks_the_seal(scheduler.save(), damaged, at)
  }
}

// Unscheduled places.

// An unscheduled place is only ever told to come down, and is told so if it may be up. Approving it
// first and scheduling it afterwards doesn't change that.
pub fn unscheduled_place_stays_down(
  take scheduler: Scheduler,
  place: Place,
  revision: Id,
  new_dates: Window?,
  now: Moment,
) -> ProofOnly<Bool> {
  proved require not scheduler.is_scheduled(place)
  claim result

  spec may_be_up = scheduler.bookings.get(place) is some(booking) and is_owed(booking.history, none)
  scheduler.approve(place, revision) catch _ {}
  if new_dates is some(window) {
    scheduler.schedule(place, window) catch _ {}
  }

  instructions = scheduler.poll(now)
  spec is_told = any given in instructions { given.place == place }
  proof_only(
    (is_told or not may_be_up)
      and every given in instructions { given.place != place or given.action is :withdraw }
  )
}

// Exclusive periods.

// However often a period stops and goes on, a sister waits at least that long on the calendar.
pub proof fn sister_is_never_early(
  scheduler: Scheduler,
  sister: Place,
  exclusive: Exclusive,
  now: Moment,
) {
  require sister.title != exclusive.title and scheduler.has_waited(sister, exclusive, now)

  spec first = scheduler.bookings[Place { story: sister.story, title: exclusive.title }]
  claim has_started(first.history.entries, now.micros() - exclusive.period.micros())

  count_fits_the_calendar(first, exclusive.period.micros(), now.micros())
}

// An edition that was last told to withdraw, and has no end date, loses none of its period by
// staying down, beyond the time that was kept for an end date that it used to have.
pub proof fn time_down_is_not_used_up(
  first: Booking,
  withdrawal: Entry,
  since: Moment,
  later: Moment,
) {
  require first.history.entries.last() == withdrawal and withdrawal.action is :withdraw
  require first.window.until is none and withdrawal.issued_at <= since <= later
  require every span in first.kept_time { span.until <= since }
  claim counted_before(first, later.micros()) == counted_before(first, since.micros())
}

// Once the first title's publication has been confirmed, no other confirmation moves its period's
// start, whatever it's dated.
pub fn exclusive_start_stays(
  take scheduler: Scheduler,
  first: Place,
  done: Instruction,
  at: Moment,
  time: Moment,
) -> ProofOnly<Bool> {
  proved require scheduler.has_published(first)
  claim result

  spec had_started = has_started(scheduler.bookings[first].history.entries, time.micros())
  scheduler.confirm(done, at) catch _ {}
  proof_only(has_started(scheduler.bookings[first].history.entries, time.micros()) == had_started)
}

spec fn Scheduler.has_published(self, place: Place) -> Bool {
  booking = @bookings.get(place) else return false
  any entry in booking.history.entries {
    entry.action is not :withdraw and entry.confirmed_at is not none
  }
}

// While the first title's edition is up, confirming a later instruction there doesn't move the
// period's end, whatever that's dated.
pub fn running_period_keeps_its_end(
  take scheduler: Scheduler,
  done: Instruction,
  at: Moment,
  period: Duration,
  time: Moment,
) -> ProofOnly<Bool> {
  proved require scheduler.bookings.get(done.place) is some(booking)
    and booking.history.up_since(done.number) is not none
  claim result

  spec before = scheduler.bookings[done.place]
  scheduler.confirm(done, at) catch _ {}
  spec after = scheduler.bookings[done.place]
  prove every moment: Moment {
    has_started(before.history.entries, moment.micros())
      == has_started(after.history.entries, moment.micros())
  }

  prove every moment: Moment {
    was_up(before.history.entries, moment.micros())
      == was_up(after.history.entries, moment.micros())
  }

  proof_only(has_had(after, period, time.micros()) == has_had(before, period, time.micros()))
}

// Whatever a poll tells the first title, a sister has waited long enough by that poll's time just
// if it had before. This says nothing of later times: a poll that's dated in the past can take back
// the time since, and so hold a sister again.
pub fn poll_changes_no_wait_at_its_own_time(
  take scheduler: Scheduler,
  sister: Place,
  exclusive: Exclusive,
  now: Moment,
) -> ProofOnly<Bool> {
  claim result

  spec before = scheduler
  _ = scheduler.poll(now)
  spec first = Place { story: sister.story, title: exclusive.title }
  prove scheduler.has_waited(sister, exclusive, now)
      == before.has_waited(sister, exclusive, now) by {
    if before.bookings.has(first) {
      instructing_keeps_the_past(before.bookings[first], scheduler.bookings[first], now)
    }
  }

  proof_only(
    scheduler.has_waited(sister, exclusive, now) == before.has_waited(sister, exclusive, now)
  )
}

pub type Event = scheduled(Place, Window) | unscheduled(Place) | polled(Moment)

// Once a poll has found a period over, no changes to dates or scheduling hold a sister again, with
// any polls among them, so long as the clock doesn't go back before that poll.
pub fn finished_period_stays_over(
  take scheduler: Scheduler,
  sister: Place,
  exclusive: Exclusive,
  now: Moment,
  events: [Event],
  later: Moment,
) -> ProofOnly<Bool> {
  proved require scheduler.has_waited(sister, exclusive, now) and now <= later
  claim result

  spec first = Place { story: sister.story, title: exclusive.title }
  spec found = scheduler.bookings.get(first)
  _ = scheduler.poll(now)
  prove if found is some(before) { is_kept(before, scheduler.bookings[first], now) } by {
    if found is some(known) {
      poll_keeps_what_counted(known, scheduler.bookings[first], now)
    }
  }

  for event in events {
    invariant if found is some(before) {
      scheduler.bookings.get(first) is some(after) and is_kept(before, after, now)
    }

    match event {
      :scheduled(place, window) => scheduler.schedule(place, window) catch _ {}
      :unscheduled(place) => scheduler.unschedule(place) catch _ {}
      :polled(at) => if now <= at { _ = scheduler.poll(at) }
    }
  }

  prove scheduler.has_waited(sister, exclusive, later) by {
    if found is some(before) {
      count_only_grows(before, scheduler.bookings[first], now.micros(), later.micros())
    }
  }

  proof_only(scheduler.has_waited(sister, exclusive, later))
}

// This adds two things to `finished_period_stays_over`, and needs no poll to have come first.
// Unscheduling never frees a sister early. And it can only hold one again by taking away the first
// title's end date after that has passed, which loses any time since then that no poll has kept.
pub fn unscheduling_keeps_the_exclusive(
  take scheduler: Scheduler,
  place: Place,
  sister: Place,
  exclusive: Exclusive,
  now: Moment,
) -> ProofOnly<Bool> {
  claim result

  spec before = scheduler
  scheduler.unschedule(place) catch _ {}
  spec first = Place { story: sister.story, title: exclusive.title }
  spec had_ended = before.bookings.get(first)?.window.until is some(end) and end <= now
  spec was_free = before.has_waited(sister, exclusive, now)
  spec is_free = scheduler.has_waited(sister, exclusive, now)
  proof_only(is_free == was_free or (was_free and place == first and had_ended))
}

// Sleeping until a deadline.

// While the system sleeps until its deadline, what was right for a place stays right.
pub proof fn sleeping_is_safe(
  scheduler: Scheduler,
  place: Place,
  shown: Content?,
  now: Moment,
  later: Moment,
) {
  require now <= later
  claim if is_before(later, scheduler.next_deadline(now)) {
    scheduler.is_right(place, shown, later) == scheduler.is_right(place, shown, now)
  }

  if is_before(later, scheduler.next_deadline(now)) {
    licenses_stay(scheduler, place.title, now, later)
    clearance_stays(scheduler, place, now, later)
    clearance_stays(scheduler, Place { story: place.story, title: place.title }, now, later)
  }
}

spec fn is_before(time: Moment, deadline: Moment?) -> Bool {
  if deadline is some(at) { time < at } else { true }
}

proof fn licenses_stay(scheduler: Scheduler, title: Id, now: Moment, later: Moment) {
  require now <= later and is_before(later, scheduler.next_deadline(now))
  claim every picture: Id {
    is_licensed(scheduler.rights, picture, title, later)
      == is_licensed(scheduler.rights, picture, title, now)
  }
}

proof fn clearance_stays(scheduler: Scheduler, place: Place, now: Moment, later: Moment) {
  require now <= later and is_before(later, scheduler.next_deadline(now))
  claim scheduler.is_cleared(place, later) == scheduler.is_cleared(place, now)

  licenses_stay(scheduler, place.title, now, later)
}
