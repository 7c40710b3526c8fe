// Runs a copy of one story ahead of time, for a forecast. The copy is polled only when something
// could change what it shows.

part of embargo

// A copy of one story, and the changes that it has been taken through.
data Rehearsal { scheduler: Scheduler, steps: List<Step> = [] }

// A change, and where it comes among those at its time. `round` counts the polls at that time.
// `position` is its place's in the real Scheduler, since a copy numbers its places afresh.
data Step { change: Change, round: Int, urgency: Int, position: Int }

// A Scheduler with just these places of one story, and no licenses yet.
fn Scheduler.excerpt(self, id: Id, places: [Place]) -> Scheduler {
  proved require every place in places { place.story == id }
  claim result.has_terms_of(self)

  story = @stories.get(id) else panic("only a known story can be scheduled")
  var excerpt = Scheduler {}
  excerpt.stories[id] = Story { embargoes: story.embargoes, exclusive: story.exclusive }
  for place in places {
    invariant excerpt.has_terms_of(self)
    invariant every copied, booking in excerpt.bookings {
      @bookings.get(copied) is some(real) and has_same_past(real, booking)
    }

    excerpt.book_last(place, @bookings.get(place) else panic("only a booked place is forecast"))
  }

  excerpt
}

// `original` is the real Scheduler.
fn Rehearsal.run(
  edit self,
  original: Scheduler,
  edit coverage: Coverage,
  now: Moment,
  end: Moment,
) {
  proved require @scheduler.has_terms_of(original) and @steps.is_empty()
  proved require identical(coverage.rights, original.rights)
  claim identical(coverage.rights, original.rights)
  claim every step in @steps {
    now <= step.change.at <= end and original.is_sound(step.change)
  }

  var time = now
  while time <= end {
    invariant now <= time
    invariant every step in @steps {
      now <= step.change.at <= end and original.is_sound(step.change)
    }

    @scheduler.rights = @scheduler.rights_at(edit coverage, time)
    var round = 0
    while @play_round(original, edit coverage, time, round) {
      invariant every step in @steps {
        now <= step.change.at <= end and original.is_sound(step.change)
      }

      round += 1
    }

    picture_change = @scheduler.next_picture_change(edit coverage, time)
    time = sooner(@scheduler.next_deadline(time), picture_change) else break
  }

  // The reason for a hold can change with no poll.
  @scheduler.rights = @scheduler.rights_at(edit coverage, end)
}

// Polls, and confirms every instruction. Returns false if there were none.
fn Rehearsal.play_round(
  edit self,
  original: Scheduler,
  edit coverage: Coverage,
  now: Moment,
  round: Int,
) -> Bool {
  proved require @scheduler.has_terms_of(original) and identical(coverage.rights, original.rights)
  proved require stands_in_for(@scheduler.rights, original.rights, @scheduler.bookings, now)
  claim stands_in_for(@scheduler.rights, original.rights, @scheduler.bookings, now)
  claim @scheduler.has_terms_of(original) and identical(coverage.rights, original.rights)
  claim every step in @steps {
    (old @steps).has(step) or (step.change.at == now and original.is_sound(step.change))
  }

  // A poll can stop an exclusive period, and so change a reason.
  reasons = @scheduler.reasons(now)
  spec before = @scheduler
  instructions = @scheduler.poll(now)
  for given in instructions {
    invariant @scheduler.has_terms_of(original) and identical(coverage.rights, original.rights)
    invariant stands_in_for(@scheduler.rights, original.rights, @scheduler.bookings, now)
    invariant every step in @steps {
      (old @steps).has(step) or (step.change.at == now and original.is_sound(step.change))
    }

    booking = @scheduler.bookings.get(given.place) else panic("only a booked place is told")
    change = Change {
      at: now,
      place: given.place,
      action: given.action,
      reason: reasons.get(given.place),
      lapsed: lapsed_pictures(booking.history.entries, edit coverage, given.place.title, now),
    }

    proof same_terms_allow_the_same(before, original, change)
    position = original.position_of(given.place)
    @steps.push(Step { change, round, urgency: urgency(given), position })
    @scheduler.confirm(given, now) catch _ { panic("a poll's instructions can be confirmed then") }
  }

  not instructions.is_empty()
}

// Once every place is right for `now`, the next time at which a license could change one. Any
// slot can change a live place. One that's down can only be freed by the slot that holds it.
fn Scheduler.next_picture_change(self, edit coverage: Coverage, now: Moment) -> Moment? {
  claim identical(coverage.rights, old coverage.rights)
  claim if result is some(time) { now < time }

  var soonest: Moment? = none
  for place, booking in @bookings {
    revision = booking.approved else continue
    if booking.history.is_live() {
      for slot in revision.slots {
        soonest = sooner(soonest, next_slot_change(slot, edit coverage, place.title, now))
      }
    } else if @decision(place, booking, now) is :hold(:unlicensed(missing)) {
      // A hold names the slot that blocks it by that slot's first picture.
      for slot in revision.slots {
        if slot.pictures[0] != missing { continue }
        soonest = sooner(soonest, next_slot_change(slot, edit coverage, place.title, now))
      }
    }
  }

  soonest
}

// The next time at which a license could change a slot's picture. A fallback doesn't matter while a
// picture before it is licensed.
fn next_slot_change(slot: Slot, edit coverage: Coverage, title: Id, now: Moment) -> Moment? {
  claim identical(coverage.rights, old coverage.rights)
  claim if result is some(time) { now < time }

  var soonest: Moment? = none
  for picture in slot.pictures {
    run = coverage.next_run(picture, title, now) else continue
    soonest = sooner(soonest, next_edge(run, now))
    if run.has_opened(now) { break }
  }

  soonest
}

fn Scheduler.reasons(self, now: Moment) -> Map<Place, Reason> {
  claim every place, _ in @bookings { result.has(place) == not @may_run(place, now) }

  var reasons = Map<Place, Reason>()
  for place, booking in @bookings {
    if @decision(place, booking, now) is :hold(reason) { reasons[place] = reason }
  }

  reasons
}

// The unlicensed pictures that a place may be showing. Any instruction since the last confirmed one
// may have been carried out.
fn lapsed_pictures(entries: [Entry], edit coverage: Coverage, title: Id, now: Moment) -> List<Id> {
  spec rights = old coverage.rights
  claim identical(coverage.rights, rights)
  claim every picture: Id {
    result.has(picture)
      == (may_be_showing(entries, picture) and not is_licensed(rights, picture, title, now))
  }

  first = entries.find_last_where(entry => entry.confirmed_at is not none) else 0
  shown = entries[first..].flat_map(entry => pictures_shown(entry.action))
  prove every picture: Id { shown.has(picture) == may_be_showing(entries, picture) }

  var lapsed = List<Id>()
  for at, picture in shown {
    invariant every other: Id {
      lapsed.has(other) == (shown[..at].has(other) and not is_licensed(rights, other, title, now))
    }

    if not coverage.allows(picture, title, now) { lapsed.push_unique(picture) }
  }

  lapsed
}

fn pictures_shown(action: Action) -> List<Id> {
  claim every picture: Id {
    result.has(picture) == (action.content() is some(content) and content.pictures.has(picture))
  }

  content = action.content() else return []
  content.pictures.filter_map(picture => picture)
}
