// Counts an exclusive period from the first title's edition: the time that it's up, and all time
// from its end date. Nothing is stored for this, since the edition's history records it all.

part of embargo

const end_of_time = Moment.epoch() + 1us * (1 << 59)

// When this edition has had a period, unless it's told to withdraw before then. It's none if the
// edition has to be published first.
fn Booking.period_end(self, period: Duration) -> Moment? {
  start = try @history.first_published()
  finish = max(@window.until else end_of_time, start)
  var counted = time_up(@history.entries, finish)
  if counted < period {
    return Moment.checked_from_micros(finish.micros() + (period - counted).micros())
  }

  // Take the spans off again, latest first, to find the one in which the period ran out.
  var before = finish
  for entry in reverse @history.entries {
    span = added_span(entry, before)
    counted -= span.until - span.from
    if counted < period { return span.from + (period - counted) }
    before = span.from
  }

  start  // The period has no length.
}

// Whether this edition's period is stopped. One that has yet to start is judged as of its start.
fn Booking.is_stopped(self, now: Moment) -> Bool {
  time = max(now, @history.first_published() else now)
  if @window.has_closed(time) { return false }

  for entry in reverse @history.entries {
    if entry.action is :withdraw and entry.issued_at <= time { return true }
    if entry.published_at() is some(at) and at <= time { return false }
  }

  true
}

// How long an edition was up before a time.
fn time_up(entries: [Entry], limit: Moment) -> Duration {
  var total = 0s, before = limit
  for entry in reverse entries {
    span = added_span(entry, before)
    total += span.until - span.from
    before = span.from
  }

  total
}

data Span { from: Moment, until: Moment }

// The time that an entry adds, if later entries have settled everything from `before`. Earlier ones
// can only add time before this span, so no moment counts twice, and none after a withdrawal.
fn added_span(entry: Entry, before: Moment) -> Span {
  until = if entry.action is :withdraw { min(entry.issued_at, before) } else { before }
  Span { from: min(entry.published_at() else until, until), until }
}
