// Counts an exclusive period from the first title's edition: the time that it's up, and all time
// from its end date. Nothing is stored for this, since the edition's history records it all.

part of embargo

const end_of_time = Moment.epoch() + 1us * (1 << 59)

// When this edition's period ends, going by its instructions and dates so far. It's none if the
// edition has to be published, or put back, before the period can end.
fn Booking.period_end(self, period: Duration) -> Moment? {
  proved require period >= 0s
  claim is_period_end(self, period, result) by { ends_once(self, period, result) }

  start = try @history.first_published()
  finish = max(@window.until else end_of_time, start)
  var counted = time_up(@history.entries, finish)
  if counted < period {
    spec end = finish.micros() + period.micros() - counted.micros()
    proof ends_by_spans(self, period, start, finish, min(end, end_of_time.micros()))
    return Moment.checked_from_micros(finish.micros() + (period - counted).micros())
  }

  // Take the spans off again, latest first, to find the one in which the period ran out.
  var before = finish
  for at, entry in reverse @history.entries {
    invariant before <= finish and counted >= period
    invariant counted.micros() == up_before(@history.entries[..at], before.micros())
    invariant every time: Moment {
      if time <= before {
        up_before(@history.entries, time.micros())
          == up_before(@history.entries[..at], time.micros())
      }
    }

    span = added_span(entry, before)
    counted -= span.until - span.from
    if counted < period {
      spec end = span.from + (period - counted)
      proof ends_by_spans(self, period, start, finish, end.micros())
      proof ends_by_spans(self, period, start, finish, end.micros() - 1)
      return span.from + (period - counted)
    }

    before = span.from
  }

  start  // The period has no length.
}

// Whether this edition's period is stopped. One that has yet to start is judged as of its start.
fn Booking.is_stopped(self, now: Moment) -> Bool {
  claim if has_started(@history.entries, now.micros()) { result == not counts(self, now.micros()) }

  time = max(now, @history.first_published() else now)
  if @window.has_closed(time) { return false }

  for entry in reverse @history.entries {
    if entry.action is :withdraw and entry.issued_at <= time { return true }
    if entry.published_at() is some(at) and at <= time { return false }
  }

  true
}

// How long an edition was up before a time.
fn time_up(entries: [Entry], limit: Moment) -> Duration {
  claim result.micros() == up_before(entries, limit.micros())

  var total = 0s, before = limit
  for at, entry in reverse entries {
    invariant total >= 0s
      and total.micros() + up_before(entries[..at], before.micros())
        == up_before(entries, limit.micros())

    span = added_span(entry, before)
    total += span.until - span.from
    before = span.from
  }

  total
}

data Span { from: Moment, until: Moment }

// The time that an entry adds, if later entries have settled everything from `before`. Earlier ones
// can only add time before this span, so no moment counts twice, and none after a withdrawal.
fn added_span(entry: Entry, before: Moment) -> Span {
  until = if entry.action is :withdraw { min(entry.issued_at, before) } else { before }
  Span { from: min(entry.published_at() else until, until), until }
}
