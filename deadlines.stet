// Tells the system how long it may sleep.

part of embargo

// Returns the first time after `now` at which an embargo, a window, a license or an exclusive
// period starts or ends. Until then, only a report or a confirmation can change a decision. Pass
// the time of the last poll, and not a later one, or a deadline could fall between the two.
export fn Scheduler.next_deadline(self, now: Moment) -> Moment? {
  var next: Moment? = none
  for id, story in @stories {
    for _, until in story.embargoes { next = sooner(next, until, now) }
    if story.exclusive is some(exclusive) and @exclusive_start(id, exclusive) is some(start) {
      next = sooner(next, start + exclusive.period, now)
    }
  }

  for _, booking in @bookings { next = sooner(next, next_edge(booking.window, now), now) }
  for _, licenses in @rights.licenses {
    for _, license in licenses { next = sooner(next, next_edge(license.window, now), now) }
  }

  next
}

fn next_edge(window: Window, now: Moment) -> Moment? {
  if window.has_opened(now) { window.until } else { window.from }
}

// Returns `deadline` if it's still to come and is before `next`, and otherwise `next`.
fn sooner(next: Moment?, deadline: Moment?, now: Moment) -> Moment? {
  if deadline is some(at) and now < at { min(next else at, at) } else { next }
}
