// The rules in NOTES.md, as the claims on `poll` and `decide` state them. They read the reports
// directly, and must not call the code that they judge, or one slip would change both.

part of embargo

// Rules 1 to 5: whether a place may show anything.
spec fn Scheduler.may_run(self, place: Place, now: Moment) -> Bool {
  edition = Place { story: place.story, title: place.title, kind: :edition }
  @is_cleared(place, now)
    and (place.kind is :edition or (@is_up(edition) and @is_cleared(edition, now)))
}

// A place's own terms are met, whatever its edition is doing.
spec fn Scheduler.is_cleared(self, place: Place, now: Moment) -> Bool {
  booking = @bookings.get(place) else return false
  story = @stories.get(place.story) else return false
  revision = booking.approved else return false
  is_within(booking.window, now)
    and (every _, until in story.embargoes { until <= now })
    and (if story.exclusive is some(exclusive) { @has_waited(place, exclusive, now) } else { true })
    and every slot in revision.slots {
      slot.is_optional
        or any picture in slot.pictures { is_licensed(@rights, picture, place.title, now) }
    }
}

// Rules 1 and 5: the content is the approved revision, with the right picture in each slot.
spec fn Scheduler.is_right_content(self, place: Place, content: Content, now: Moment) -> Bool {
  booking = @bookings.get(place) else return false
  revision = booking.approved else return false
  content.revision == revision.id
    and content.pictures.size == revision.slots.size
    and every at, slot in revision.slots {
      is_right_picture(@rights, slot, content.pictures[at], place.title, now)
    }
}

// Rule 6: a place shows the right content if it may run, and otherwise nothing.
spec fn Scheduler.is_right(self, place: Place, shown: Content?, now: Moment) -> Bool {
  content = shown else return not @may_run(place, now)
  @may_run(place, now) and @is_right_content(place, content, now)
}

spec fn is_within(window: Window, now: Moment) -> Bool {
  (if window.from is some(from) { from <= now } else { true })
    and (if window.until is some(until) { now < until } else { true })
}

// Rule 3: this is the first title, or that title has had its full period.
spec fn Scheduler.has_waited(self, place: Place, exclusive: Exclusive, now: Moment) -> Bool {
  if place.title == exclusive.title { return true }
  first = @bookings.get(Place { story: place.story, title: exclusive.title }) else return false
  has_had(first, exclusive.period, now.micros())
}

// Rule 3 takes each microsecond in turn, so its times are numbers of microseconds since 1970.
spec fn has_had(first: Booking, period: Duration, now: Int) -> Bool {
  has_started(first.history.entries, now) and counted_before(first, now) >= period.micros()
}

spec fn ends_at(first: Booking, period: Duration, time: Moment) -> Bool {
  has_had(first, period, time.micros()) and not has_had(first, period, time.micros() - 1)
}

// The period is over at `end` and from then on, and at no other time.
spec fn is_period_end(first: Booking, period: Duration, end: Moment?) -> Bool {
  (if end is some(at) { ends_at(first, period, at) } else { true }) and every time: Moment {
    has_had(first, period, time.micros()) == (end is some(at) and at <= time)
  }
}

// Rule 3: a sister's hold gives the period's end while it runs, and none while it's stopped.
spec fn Scheduler.is_right_hold(self, story: Id, reason: Reason, now: Moment) -> Bool {
  :exclusive(title, until) = reason else return true
  exclusive = @stories.get(story)?.exclusive else return false
  if title != exclusive.title { return false }
  first = @bookings.get(Place { story, title }) else return until is none
  if counts(first, now.micros()) { return is_period_end(first, exclusive.period, until) }
  until is none
    or (not has_started(first.history.entries, now.micros())
      and is_period_end(first, exclusive.period, until))
}

// The earliest Moment that Stet has, so nothing can count before it.
const earliest_micros = -(1 << 59)

spec fn counted_before(first: Booking, time: Int) -> Int {
  decreases time - earliest_micros

  if time <= earliest_micros { return 0 }
  counted_before(first, time - 1) + if counts(first, time - 1) { 1 } else { 0 }
}

spec fn counts(first: Booking, time: Int) -> Bool {
  has_started(first.history.entries, time)
    and (was_finished(first, time) or was_up(first.history.entries, time))
}

// The edition's dates had ended by this time, as they now stand or as a later poll saw them.
spec fn was_finished(first: Booking, time: Int) -> Bool {
  (first.window.until is some(until) and until.micros() <= time) or is_in_any(first.kept_time, time)
}

spec fn is_in_any(spans: [Span], time: Int) -> Bool {
  any span in spans { span.from.micros() <= time < span.until.micros() }
}

// Rule 3: a poll keeps just the time from a published place's end date until that poll, and leaves
// what was kept for any other date.
spec fn has_kept_time(before: Booking, after: Booking, now: Moment) -> Bool {
  every span: Span {
    after.kept_time.has(span)
      == if before.window.until == span.from
          and has_started(before.history.entries, end_of_time.micros()) {
            span.from < now and span.until == now
          } else {
            before.kept_time.has(span)
          }
  }
}

spec fn has_started(entries: [Entry], time: Int) -> Bool {
  any entry in entries {
    entry.action is not :withdraw and entry.confirmed_at is some(at) and at.micros() <= time
  }
}

spec fn was_up(entries: [Entry], time: Int) -> Bool {
  any number in 0..entries.size { was_put_up_by(entries, number, time) }
}

// This publication is dated by this time, and no poll had told the edition to withdraw it.
spec fn was_put_up_by(entries: [Entry], number: Int, time: Int) -> Bool {
  0 <= number < entries.size
    and entries[number].action is :publish(_)
    and entries[number].confirmed_at is some(at)
    and at.micros() <= time
    and is_not_withdrawn(entries, number, time)
}

spec fn is_not_withdrawn(entries: [Entry], number: Int, time: Int) -> Bool {
  0 <= number and every later in number..entries.size {
    entries[later].action is not :withdraw or time < entries[later].issued_at.micros()
  }
}

// Rule 4: a publication was confirmed, and no withdrawal has been issued since. This one helper is
// shared with the code, and has claims of its own.
spec fn Scheduler.is_up(self, place: Place) -> Bool {
  @bookings.get(place) is some(booking) and booking.history.is_live()
}

// Rule 4: every teaser that has been told to show something has its edition up.
spec fn Scheduler.has_no_stray_teaser(self) -> Bool {
  every place, booking in @bookings {
    if place.kind is :teaser(_) and booking.history.target() is not none {
      @is_up(Place { story: place.story, title: place.title })
    }
  }
}

spec fn is_licensed(rights: Rights, picture: Id, title: Id, now: Moment) -> Bool {
  licenses = rights.licenses.get(picture) else return false
  any _, license in licenses { license.titles.has(title) and is_within(license.window, now) }
}

// Rule 5: a slot shows the first of its pictures that's licensed, and is empty only if none is.
spec fn is_right_picture(rights: Rights, slot: Slot, shown: Id?, title: Id, now: Moment) -> Bool {
  chosen = shown
    else return every picture in slot.pictures { not is_licensed(rights, picture, title, now) }

  is_licensed(rights, chosen, title, now) and any at, picture in slot.pictures {
    picture == chosen
      and every earlier in 0..at { not is_licensed(rights, slot.pictures[earlier], title, now) }
  }
}

// Rule 6: this is its place's last instruction, and hasn't been confirmed.
spec fn Scheduler.is_awaited(self, instruction: Instruction) -> Bool {
  booking = @bookings.get(instruction.place) else return false
  last = booking.history.entries.last() else return false
  instruction.number == booking.history.entries.size - 1
    and instruction.action == last.action
    and last.confirmed_at is none
}

// Rule 6: the place isn't known to show `wanted`, so the system has to be told.
spec fn is_owed(history: History, wanted: Content?) -> Bool {
  history.is_in_doubt() or history.is_pending() or history.target() != wanted
}

// The instruction was issued, and if it's still awaited, not later than `at`.
spec fn Scheduler.may_confirm(self, instruction: Instruction, at: Moment) -> Bool {
  booking = @bookings.get(instruction.place) else return false
  entry = booking.history.entries.get(instruction.number) else return false
  entry.action == instruction.action and (entry.issued_at <= at or not @is_awaited(instruction))
}

// A booking's reports are as they were, and it has at most one new instruction, which is
// unconfirmed.
spec fn is_only_instructed(before: Booking, after: Booking, now: Moment) -> Bool {
  if after != Booking { ..before, history: after.history, kept_time: after.kept_time } {
    return false
  }

  if after.history == before.history { return true }
  last = after.history.entries.last() else return false
  after.history.entries == before.history.entries + [last]
    and last.issued_at == now
    and last.confirmed_at is none
}

// Rules 1, 2 and 5, of a forecast's change. Only a withdrawal has a reason, and it always has one.
spec fn Scheduler.is_sound(self, change: Change) -> Bool {
  booking = @bookings.get(change.place) else return false
  story = @stories.get(change.place.story) else return false
  if any picture in change.lapsed { is_licensed(@rights, picture, change.place.title, change.at) } {
    return false
  }

  content = change.action.content() else return change.reason is not none
  change.reason is none
    and is_within(booking.window, change.at)
    and (every _, until in story.embargoes { until <= change.at })
    and @is_right_content(change.place, content, change.at)
}

// The picture is in an instruction, and no later one has been confirmed.
spec fn may_be_showing(entries: [Entry], picture: Id) -> Bool {
  any number, entry in entries {
    entry.action.content() is some(content)
      and content.pictures.has(picture)
      and every later in number + 1..entries.size { entries[later].confirmed_at is none }
  }
}
