// Why counting a period span by span, as periods.stet does, agrees with counting each microsecond.

part of embargo

// The time before `time` in which an edition was up, in the order that the code adds it.
spec fn up_before(entries: [Entry], time: Int) -> Int {
  claim 0 <= result <= max(0, time - earliest_micros)

  last = entries.last() else return 0
  rest = entries[..entries.size - 1]
  if last.action is :withdraw { return up_before(rest, min(time, last.issued_at.micros())) }
  if last.action is :publish(_) and last.confirmed_at is some(at) and at.micros() < time {
    return time - at.micros() + up_before(rest, at.micros())
  }

  up_before(rest, time)
}

proof fn was_up_by_last(entries: [Entry], time: Int) {
  require entries.size > 0

  spec last = entries[entries.size - 1]
  spec rest = entries[..entries.size - 1]
  claim was_up(entries, time)
    == if last.action is :withdraw {
      time < last.issued_at.micros() and was_up(rest, time)
    } else {
      (last.action is :publish(_) and last.confirmed_at is some(at) and at.micros() <= time)
        or was_up(rest, time)
    }
}

proof fn each_moment_counts_once(entries: [Entry], time: Int) {
  claim up_before(entries, time + 1)
    == up_before(entries, time) + if was_up(entries, time) { 1 } else { 0 }

  if entries.size > 0 {
    was_up_by_last(entries, time)
    each_moment_counts_once(entries[..entries.size - 1], time)
  }
}

spec fn starts_at(entries: [Entry], start: Moment) -> Bool {
  has_started(entries, start.micros()) and not has_started(entries, start.micros() - 1)
}

proof fn spans_add_up(first: Booking, start: Moment, finish: Moment, time: Int) {
  require starts_at(first.history.entries, start)
  require finish == max(first.window.until else end_of_time, start) and time <= end_of_time.micros()
  claim counted_before(first, time)
    == up_before(first.history.entries, min(time, finish.micros())) + max(0, time - finish.micros())
  decreases time - earliest_micros

  if time > earliest_micros {
    spans_add_up(first, start, finish, time - 1)
    each_moment_counts_once(first.history.entries, time - 1)
    prove has_started(first.history.entries, time - 1) == (start.micros() <= time - 1)
    prove if was_up(first.history.entries, time - 1) {
      has_started(first.history.entries, time - 1)
    }
  }
}

proof fn count_only_grows(first: Booking, earlier: Int, later: Int) {
  require earlier <= later
  claim 0 <= counted_before(first, earlier) <= counted_before(first, later)
  decreases later - earliest_micros

  if later > earliest_micros { count_only_grows(first, min(earlier, later - 1), later - 1) }
}

proof fn ends_once(first: Booking, period: Duration, end: Moment?) {
  require if end is some(at) {
    ends_at(first, period, at)
  } else {
    not has_had(first, period, end_of_time.micros())
  }

  claim is_period_end(first, period, end)

  prove every time: Moment {
    has_had(first, period, time.micros()) == (end is some(at) and at <= time)
  } by {
    if end is some(at) {
      if at <= time {
        count_only_grows(first, at.micros(), time.micros())
      } else {
        count_only_grows(first, time.micros(), at.micros() - 1)
      }
    } else {
      count_only_grows(first, time.micros(), end_of_time.micros())
    }
  }
}

proof fn ends_by_spans(first: Booking, period: Duration, start: Moment, finish: Moment, end: Int) {
  require starts_at(first.history.entries, start)
    and finish == max(first.window.until else end_of_time, start)
  require end <= end_of_time.micros()

  spec entries = first.history.entries
  claim has_had(first, period, end)
    == (start.micros() <= end
      and up_before(entries, min(end, finish.micros())) + max(0, end - finish.micros())
        >= period.micros())
  claim if end <= start.micros() { up_before(entries, end) == 0 }

  spans_add_up(first, start, finish, end)
  if end <= start.micros() { nothing_before_start(entries, end) }
}

proof fn nothing_before_start(entries: [Entry], time: Int) {
  require not has_started(entries, time - 1)
  claim up_before(entries, time) == 0

  if entries.last() is some(last) {
    nothing_before_start(entries[..entries.size - 1], time)
    nothing_before_start(entries[..entries.size - 1], min(time, last.issued_at.micros()))
  }
}

proof fn count_fits_the_calendar(first: Booking, length: Int, time: Int) {
  require length >= 0
    and has_started(first.history.entries, time)
    and counted_before(first, time) >= length
  claim has_started(first.history.entries, time - length)
  decreases time - earliest_micros

  if length > 0 {
    if has_started(first.history.entries, time - 1) {
      count_fits_the_calendar(first, length - 1, time - 1)
    } else {
      no_count_before_start(first, time)
    }
  }
}

proof fn no_count_before_start(first: Booking, time: Int) {
  require not has_started(first.history.entries, time - 1)
  claim counted_before(first, time) == 0
  decreases time - earliest_micros

  if time > earliest_micros { no_count_before_start(first, time - 1) }
}

proof fn count_stands_still(first: Booking, from: Int, time: Int) {
  require from <= time and every moment in from..time { not counts(first, moment) }
  claim counted_before(first, time) == counted_before(first, from)
  decreases time - from

  if from < time { count_stands_still(first, from, time - 1) }
}

proof fn same_moments_same_count(one: Booking, other: Booking, time: Moment) {
  require every moment: Moment {
    if moment < time {
      counts(one, moment.micros()) == counts(other, moment.micros())
    }
  }

  claim counted_before(one, time.micros()) == counted_before(other, time.micros())
  decreases time.micros() - earliest_micros

  if time.micros() > earliest_micros { same_moments_same_count(one, other, time - 1us) }
}

proof fn instructing_keeps_the_past(before: Booking, after: Booking, now: Moment) {
  require is_only_instructed(before, after, now)
  claim has_started(after.history.entries, now.micros())
    == has_started(before.history.entries, now.micros())
  claim counted_before(after, now.micros()) == counted_before(before, now.micros())

  if after != before {
    spec entries = after.history.entries
    prove entries[..entries.size - 1] == before.history.entries
    prove every moment: Moment {
      if moment < now {
        counts(before, moment.micros()) == counts(after, moment.micros())
      }
    } by {
      was_up_by_last(entries, moment.micros())
    }

    same_moments_same_count(before, after, now)
  }
}
