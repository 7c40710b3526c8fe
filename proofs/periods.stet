// Why counting a period span by span, as periods.stet does, agrees with counting each microsecond.

part of embargo

proof fn gap_adds_nothing(first: Booking, from: Int, until: Int) {
  require from <= until and every time in from..until { not counts(first, time) }
  claim counted_before(first, until) == counted_before(first, from)
  decreases until - from

  if from < until { gap_adds_nothing(first, from, until - 1) }
}

proof fn span_adds_its_length(first: Booking, from: Int, until: Int) {
  require earliest_micros <= from <= until and every time in from..until { counts(first, time) }
  claim counted_before(first, until) == counted_before(first, from) + until - from
  decreases until - from

  if from < until { span_adds_its_length(first, from, until - 1) }
}

// The count only grows, so a period that's over stays over.
proof fn ends_once(first: Booking, period: Duration, end: Moment?) {
  require if end is some(at) {
    ends_at(first, period, at)
  } else {
    not has_had(first, period, end_of_time.micros())
  }

  claim is_period_end(first, period, end)
}

// Nothing counts before the start, and no moment counts twice.
proof fn count_fits_the_calendar(first: Booking, length: Int, time: Int) {
  require length >= 0
    and has_started(first.history.entries, time)
    and counted_before(first, time) >= length
  claim has_started(first.history.entries, time - length)
  decreases time - earliest_micros

  if length > 0 and has_started(first.history.entries, time - 1) {
    count_fits_the_calendar(first, length - 1, time - 1)
  }
}

proof fn instructing_keeps_the_past(before: Booking, after: Booking, now: Moment) {
  require is_only_instructed(before, after, now) and has_kept_time(before, after, now)
  claim has_started(after.history.entries, now.micros())
    == has_started(before.history.entries, now.micros())
  claim counted_before(after, now.micros()) == counted_before(before, now.micros())
}

// All that `before` had counted by `now` counts in `after`, whatever its dates are.
spec fn is_kept(before: Booking, after: Booking, now: Moment) -> Bool {
  (every time: Int {
    if has_started(before.history.entries, time) { has_started(after.history.entries, time) }
  })
    and every time: Int {
      if time < now.micros() and counts(before, time) {
        is_in_any(after.kept_time, time) or was_up(after.history.entries, time)
      }
    }
}

proof fn poll_keeps_what_counted(before: Booking, after: Booking, now: Moment) {
  require is_only_instructed(before, after, now) and has_kept_time(before, after, now)
  claim is_kept(before, after, now)

  if before.window.until is some(end)
      and end < now
      and has_started(before.history.entries, end_of_time.micros()) {
    prove after.kept_time.has(Span { from: end, until: now })
  }
}

proof fn count_only_grows(before: Booking, after: Booking, now: Int, later: Int) {
  require now <= later and every time: Int {
    if time < now and counts(before, time) { counts(after, time) }
  }

  claim counted_before(before, now) <= counted_before(after, later)
  decreases later - earliest_micros

  if later > earliest_micros {
    count_only_grows(before, after, min(now, later - 1), later - 1)
  }
}
