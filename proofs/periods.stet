// Why counting a period span by span, as periods.stet does, agrees with counting each microsecond.

part of embargo

// The time before `time` in which an edition was up, in the order that the code adds it.
spec fn up_before(entries: [Entry], time: Int) -> Int {
  claim 0 <= result <= max(0, time - earliest_micros)

  last = entries.last() else return 0
  rest = entries[..entries.size - 1]
  if last.action is :withdraw { return up_before(rest, min(time, last.issued_at.micros())) }
  if last.action is :publish(_) and last.confirmed_at is some(at) and at.micros() < time {
    return time - at.micros() + up_before(rest, at.micros())
  }

  up_before(rest, time)
}

proof fn each_moment_counts_once(entries: [Entry], time: Int) {
  claim up_before(entries, time + 1)
    == up_before(entries, time) + if was_up(entries, time) { 1 } else { 0 }

  if entries.size > 0 { each_moment_counts_once(entries[..entries.size - 1], time) }
}

spec fn starts_at(entries: [Entry], start: Moment) -> Bool {
  has_started(entries, start.micros()) and not has_started(entries, start.micros() - 1)
}

// The spans count until the edition is finished with the story, and all time counts after that.
proof fn spans_add_up(first: Booking, start: Moment, finish: Moment, time: Int) {
  require starts_at(first.history.entries, start)
  require finish == max(first.window.until else end_of_time, start) and time <= end_of_time.micros()
  claim counted_before(first, time)
    == up_before(first.history.entries, min(time, finish.micros())) + max(0, time - finish.micros())
  decreases time - earliest_micros

  if time > earliest_micros {
    spans_add_up(first, start, finish, time - 1)
    each_moment_counts_once(first.history.entries, time - 1)
  }
}

// The count only grows, so a period that's over stays over.
proof fn ends_once(first: Booking, period: Duration, end: Moment?) {
  require if end is some(at) {
    ends_at(first, period, at)
  } else {
    not has_had(first, period, end_of_time.micros())
  }

  claim is_period_end(first, period, end)
}

proof fn ends_by_spans(first: Booking, period: Duration, start: Moment, finish: Moment, end: Int) {
  require starts_at(first.history.entries, start)
    and finish == max(first.window.until else end_of_time, start)
  require end <= end_of_time.micros()

  spec entries = first.history.entries
  claim has_had(first, period, end)
    == (start.micros() <= end
      and up_before(entries, min(end, finish.micros())) + max(0, end - finish.micros())
        >= period.micros())
  claim if end <= start.micros() { up_before(entries, end) == 0 }

  spans_add_up(first, start, finish, end)
}

// Nothing counts before the start, and no moment counts twice.
proof fn count_fits_the_calendar(first: Booking, length: Int, time: Int) {
  require length >= 0
    and has_started(first.history.entries, time)
    and counted_before(first, time) >= length
  claim has_started(first.history.entries, time - length)
  decreases time - earliest_micros

  if length > 0 and has_started(first.history.entries, time - 1) {
    count_fits_the_calendar(first, length - 1, time - 1)
  }
}

proof fn instructing_keeps_the_past(before: Booking, after: Booking, now: Moment) {
  require is_only_instructed(before, after, now)
  claim has_started(after.history.entries, now.micros())
    == has_started(before.history.entries, now.micros())
  claim counted_before(after, now.micros()) == counted_before(before, now.micros())
}
