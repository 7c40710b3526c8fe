// Which places are on the schedule, and in what order.
//
// Places are listed in the order that they were scheduled, and one that's scheduled again comes
// last. That isn't the order of `Scheduler.bookings`, since moving an entry there would take a pass
// over all the others. `book_last` gives each a position instead, and whatever lists places for the
// caller has to sort them by `position_of`.

part of embargo

// What has been agreed, approved and instructed for one place. It's kept when the place is
// unscheduled, since that may still have to come down, and an exclusive is counted from its
// history.
data Booking {
  window: Window,
  approved: Revision? = none,
  history: History,
  is_scheduled: Bool = true,
  // From each end date that has passed to the last poll that saw it. This counts toward an
  // exclusive period, even once the dates have changed.
  kept_time: List<Span> = [],
  // Only `book_last` sets this.
  position: Int = 0,
} where is_scheduled or (window.from is none and window.until is none and approved is none)

// Sets or changes the dates between which a place may show its story. A place that was unscheduled
// has no approval, and comes last in order, like a new one. A first title keeps the time that had
// counted toward its exclusive period by the last poll.
export fn Scheduler.schedule(edit self, place: Place, window: Window) fails Problem {
  claim succeeds == (old @stories).has(place.story)
  claim if fails { identical(self, old self) }
  claim if succeeds {
    before = (old @bookings).get(place) else Booking { window, approved: none, history: History() }
    position = if (old self).is_scheduled(place) { before.position } else { old @next_position }
    @bookings[place] == Booking { ..before, window, is_scheduled: true, position }
  }

  claim keeps_histories_and_kept_time(old self, self)
  claim changes_only_booking(old self, self, place)

  if not @stories.has(place.story) { fail :unknown_story(place.story) }
  if edit @bookings.get(place) is some(booking) and booking.is_scheduled {
    booking.window = window
    return
  }

  former = @bookings.get(place) else Booking { window, history: History() }
  @book_last(place, Booking { ..former, window, is_scheduled: true })
}

// Takes a place off the schedule, with its dates and its approval. An edition's teasers go with it.
// The next poll withdraws any of them that may be up. A first title keeps the time that had counted
// toward its exclusive period by the last poll.
export fn Scheduler.unschedule(edit self, place: Place) fails Problem {
  claim succeeds == (old self).is_scheduled(place)
  claim if fails { identical(self, old self) }
  claim every other, after in @bookings {
    (old @bookings).get(other) is some(before)
      and after == if succeeds and goes_with(other, place) { without_terms(before) } else { before }
  }

  claim keeps_histories_and_kept_time(old self, self)
  claim identical(self, Scheduler { ..old self, bookings: @bookings })

  if not @stories.has(place.story) { fail :unknown_story(place.story) }
  _ = @scheduled_booking(place)

  var leaving: List<Place> = [place]
  if place.kind is :edition and @teasers.get(place.story) is some(teasers) {
    leaving.append(teasers.keys().filter(teaser => teaser.title == place.title))
  }

  prove every other, _ in @bookings { leaving.has(other) == goes_with(other, place) }
  for at, other in leaving {
    invariant every booked, after in @bookings {
      (old @bookings).get(booked) is some(before)
        and after == if leaving[..at].has(booked) { without_terms(before) } else { before }
    }

    edit booking = @bookings.get(other) else panic("only a booked teaser is listed")
    booking = Booking { ..booking, window: Window {}, approved: none, is_scheduled: false }
  }
}

// Finds a place's booking, and refuses one that has been unscheduled as if it never had one.
fn Scheduler.scheduled_booking(self, place: Place) -> edit Booking fails Problem {
  edit booking = @bookings.get(place) else fail :not_scheduled(place)
  if not booking.is_scheduled { fail :not_scheduled(place) }
  booking
}

// Records a place's booking, and puts it after all the others.
fn Scheduler.book_last(edit self, place: Place, take booking: Booking) {
  proved require @stories.has(place.story)
  proved require if @bookings.get(place) is some(former) { has_same_past(former, booking) }
  claim keeps_histories_and_kept_time(old self, self)

  if place.kind is :teaser(_) { @teasers.get_or_insert(place.story, Set()).add(place) }
  @bookings[place] = Booking { ..booking, position: @next_position }
  @next_position += 1
}

// Where a place comes in the order that they were scheduled.
fn Scheduler.position_of(self, place: Place) -> Int {
  @bookings.get(place)?.position else panic("only a booked place is listed")
}

spec fn Scheduler.is_scheduled(self, place: Place) -> Bool {
  @bookings.get(place) is some(booking) and booking.is_scheduled
}

spec fn without_terms(booking: Booking) -> Booking {
  Booking { ..booking, window: Window {}, approved: none, is_scheduled: false }
}

// `other` is this place, or a teaser whose edition is this place.
spec fn goes_with(other: Place, place: Place) -> Bool {
  other == place or Place { ..other, kind: :edition } == place
}
