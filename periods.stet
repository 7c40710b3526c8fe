// Counts an exclusive period from the first title's edition: the time that it's up, all time from
// its end date, and the time that polls saw pass after any end date that it used to have.

part of embargo

// The latest Moment that Stet has, about 18,000 years after 1970. A span with no end runs to it.
const end_of_time = Moment.epoch() + 1us * (1 << 59)

// This includes `from` and excludes `until`, so it's empty unless they're in that order.
data Span { from: Moment, until: Moment }

// When this edition's period ends, going by its instructions and dates so far. It's none if the
// edition has to be published, or put back, before the period can end.
fn Booking.period_end(self, period: Duration) -> Moment? {
  proved require period >= 0s
  claim is_period_end(self, period, result) by { ends_once(self, period, result) }

  start = try @history.first_published()
  if period == 0s { return start }

  var spans = @counted_spans()
  spans.sort_by(span => span.from)
  var reached = start, left = period
  for at, span in spans {
    invariant start <= reached and left > 0s
    invariant counted_before(self, reached.micros()) == period.micros() - left.micros()
    invariant every done in spans[..at] { done.until <= max(done.from, reached) }

    // Spans may overlap, and no moment counts twice.
    from = max(span.from, reached)
    if span.until <= from { continue }
    proof gap_adds_nothing(self, reached.micros(), from.micros())
    if left <= span.until - from {
      proof span_adds_its_length(self, from.micros(), from.micros() + left.micros())
      return from + left
    }

    proof span_adds_its_length(self, from.micros(), span.until.micros())
    left -= span.until - from
    reached = span.until
  }

  none
}

// Whether this edition's period is stopped. One that has yet to start is judged as of its start.
fn Booking.is_stopped(self, now: Moment) -> Bool {
  claim if has_started(@history.entries, now.micros()) { result == not counts(self, now.micros()) }

  time = max(now, @history.first_published() else now)
  if @window.has_closed(time) or @kept_time.any(span => span.from <= time < span.until) {
    return false
  }

  for entry in reverse @history.entries {
    if entry.action is :withdraw and entry.issued_at <= time { return true }
    if entry.published_at() is some(at) and at <= time { return false }
  }

  true
}

// The times that count once this edition's period has started, in no order.
fn Booking.counted_spans(self) -> List<Span> {
  claim every time: Int {
    if time < end_of_time.micros() {
      is_in_any(result, time) == (was_finished(self, time) or was_up(@history.entries, time))
    }
  }

  var spans = spans_up(@history.entries)
  spans.extend(@kept_time)
  if @window.until is some(end) { spans.push(Span { from: end, until: end_of_time }) }
  spans
}

// Each confirmed publication is up until the earliest poll that has told it to withdraw.
fn spans_up(entries: [Entry]) -> List<Span> {
  claim every time: Int {
    if time < end_of_time.micros() { is_in_any(result, time) == was_up(entries, time) }
  }

  var spans = List<Span>(), until = end_of_time
  for at, entry in reverse entries {
    invariant every time: Int {
      if time < end_of_time.micros() {
        (time < until.micros()) == is_not_withdrawn(entries, at, time)
          and is_in_any(spans, time)
            == any number in at..entries.size { was_put_up_by(entries, number, time) }
      }
    }

    if entry.action is :withdraw { until = min(until, entry.issued_at) }
    if entry.published_at() is some(from) { spans.push(Span { from, until }) }
  }

  spans
}

// Notes the time from each end date to this poll, which then counts whatever becomes of that date.
fn Scheduler.keep_time(edit self, now: Moment) {
  claim identical(self, Scheduler { ..old self, bookings: @bookings })
  claim every place, _ in old @bookings { @bookings.has(place) }
  claim every place: Place { @is_up(place) == (old self).is_up(place) }
  claim every place, after in @bookings {
    (old @bookings).get(place) is some(before)
      and after == Booking { ..before, kept_time: after.kept_time }
      and has_kept_time(before, after, now)
  }

  for _, edit booking in @bookings { booking.keep_time(now) }
}

fn Booking.keep_time(edit self, now: Moment) {
  claim self == Booking { ..old self, kept_time: @kept_time } and has_kept_time(old self, self, now)

  end = @window.until else return
  if @history.first_published() is none { return }

  // This replaces the last poll's note, even if that went further, since its clock may have been
  // wrong.
  @kept_time.retain(span => span.from != end)
  if end < now { @kept_time.push(Span { from: end, until: now }) }
}
