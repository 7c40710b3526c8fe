// Tells the system how long it may sleep.

part of embargo

// Returns the first time after `now` at which an embargo or an exclusive period ends, or a window
// or a license starts or ends. Until then, only a report or a confirmation can change what a place
// may show. Pass the time of the last poll, and not a later one, or a deadline could fall between.
export fn Scheduler.next_deadline(self, now: Moment) -> Moment? {
  claim if result is some(deadline) { now < deadline and @is_edge(deadline) }
  claim every id, story in @stories { @is_story_steady(id, story, now, result) }
  claim every _, booking in @bookings { is_steady(booking.window, now, result) }
  claim every _, licenses in @rights.licenses {
    every _, license in licenses { is_steady(license.window, now, result) }
  }

  of_stories = @stories.filter_map((id, story) => @next_for_story(id, story, now)).min()
  of_bookings = @bookings.filter_map((_, booking) => next_edge(booking.window, now)).min()
  of_licenses = @rights.licenses.filter_map((_, licenses) => next_for_picture(licenses, now)).min()
  sooner(of_stories, sooner(of_bookings, of_licenses))
}

fn Scheduler.next_for_story(self, id: Id, story: Story, now: Moment) -> Moment? {
  claim if result is some(deadline) { now < deadline and @is_story_edge(id, story, deadline) }
  claim @is_story_steady(id, story, now, result)

  next_embargo = story.embargoes.filter_map((_, until) => if_future(until, now)).min()
  exclusive = story.exclusive else return next_embargo
  first = @first_edition(id, exclusive) else return next_embargo
  sooner(next_embargo, if_future(first.period_end(exclusive.period), now))
}

fn next_for_picture(licenses: Map<Id, License>, now: Moment) -> Moment? {
  claim if result is some(deadline) { now < deadline and is_license_edge(licenses, deadline) }
  claim every _, license in licenses { is_steady(license.window, now, result) }

  licenses.filter_map((_, license) => next_edge(license.window, now)).min()
}

fn next_edge(window: Window, now: Moment) -> Moment? {
  sooner(if_future(window.from, now), if_future(window.until, now))
}

fn if_future(time: Moment?, now: Moment) -> Moment? {
  if time is some(at) and now < at { at } else { none }
}

fn sooner(first: Moment?, second: Moment?) -> Moment? {
  if first is some(one) and second is some(other) { min(one, other) } else { first else second }
}

// A system that polls at `now`, and next at `wake`, doesn't sleep through `time`.
spec fn is_not_missed(time: Moment?, now: Moment, wake: Moment?) -> Bool {
  at = time else return true
  at <= now or (wake is some(woken) and woken <= at)
}

spec fn is_steady(window: Window, now: Moment, wake: Moment?) -> Bool {
  is_not_missed(window.from, now, wake) and is_not_missed(window.until, now, wake)
}

spec fn Scheduler.is_story_steady(self, id: Id, story: Story, now: Moment, wake: Moment?) -> Bool {
  if not every _, until in story.embargoes { is_not_missed(until, now, wake) } { return false }
  exclusive = story.exclusive else return true
  first = @bookings.get(Place { story: id, title: exclusive.title }) else return true
  has_had(first, exclusive.period, now.micros()) or every time: Moment {
    if has_had(first, exclusive.period, time.micros()) { wake is some(woken) and woken <= time }
  }
}

// Something starts or ends at this time, so a system that wakes for it isn't just spinning.
spec fn Scheduler.is_edge(self, time: Moment) -> Bool {
  (any id, story in @stories { @is_story_edge(id, story, time) })
    or (any _, booking in @bookings { is_window_edge(booking.window, time) })
    or (any _, licenses in @rights.licenses { is_license_edge(licenses, time) })
}

spec fn is_window_edge(window: Window, time: Moment) -> Bool {
  window.from == time or window.until == time
}

spec fn is_license_edge(licenses: Map<Id, License>, time: Moment) -> Bool {
  any _, license in licenses { is_window_edge(license.window, time) }
}

spec fn Scheduler.is_story_edge(self, id: Id, story: Story, time: Moment) -> Bool {
  if any _, until in story.embargoes { until == time } { return true }
  exclusive = story.exclusive else return false
  first = @bookings.get(Place { story: id, title: exclusive.title }) else return false
  ends_at(first, exclusive.period, time)
}
