// Says what will go up, change and come down, by running copies of the Scheduler ahead of time.
//
// Stories share only their licenses, which no poll changes. So each story is run alone, and is
// polled only when something could change what it shows.

part of embargo

pub data Forecast {
  // In the order that the polls would give them.
  changes: List<Change>,
  // The scheduled places that may show nothing at the end, in the order that they were scheduled.
  // Nobody is waiting for one whose dates, or whose edition's, have ended, so those are left out.
  held: List<Hold>,
}

// An instruction that a poll would give. It has no number, since it isn't to be confirmed.
pub data Change {
  at: Moment,
  place: Place,
  action: Action,
  // For a withdrawal, why the place is held just before that poll.
  reason: Reason? = none,
  // The pictures that it takes off, and that have no license for this title at this time.
  lapsed: List<Id> = [],
}

pub data Hold { place: Place, reason: Reason }

// Says what the system will be told to do from `now` to `end`, with both included, and changes
// nothing. It assumes that no more reports come, and that the system polls now and at every
// deadline, confirms each instruction at its poll's time, and polls again until none is left.
// Naming a story, a title or both leaves the other places out of the answer.
export fn Scheduler.forecast(
  self,
  now: Moment,
  end: Moment,
  story: Id? = none,
  title: Id? = none,
) -> Forecast fails Problem {
  require now <= end, "can't end before it starts"
  claim succeeds == (if story is some(id) { @stories.has(id) } else { true })
  claim if succeeds {
    every change in result.changes { now <= change.at <= end and @is_sound(change) }
  }

  if story is some(id) and not @stories.has(id) { fail :unknown_story(id) }

  var places_by_story = Map<Id, List<Place>>()
  for place, _ in @bookings {
    if not is_wanted(place.story, story) { continue }
    places_by_story.get_or_insert(place.story, []).push(place)
  }

  var steps = List<Step>(), held = List<Hold>(), coverage = Coverage(@rights)
  for id, places in places_by_story {
    // The prover can find this by itself, but only by a long search that sometimes gives up.
    invariant every step in steps { now <= step.change.at <= end and @is_sound(step.change) }

    if not places.any(place => is_wanted(place.title, title)) { continue }

    // The other titles are run too, since a sister's times depend on the first title's.
    var rehearsal = Rehearsal { scheduler: @excerpt(id, places) }
    rehearsal.run(self, edit coverage, now, end)
    held.append(rehearsal.scheduler.holds(end))
    steps.append(rehearsal.steps)
  }

  steps.retain(step => is_wanted(step.change.place.title, title))
  held.retain(hold => is_wanted(hold.place.title, title))
  held.sort_by_int(hold => @position_of(hold.place))
  Forecast { changes: @in_poll_order(steps), held }
}

// One poll of all the stories would list their changes by urgency, and then as they were scheduled.
fn Scheduler.in_poll_order(self, take steps: List<Step>) -> List<Change> {
  claim every change in result {
    any step in old steps { step.change == change }
  }

  steps.sort_by_int(step => @position_of(step.change.place))
  steps.sort_by(step => (step.change.at, step.round, step.urgency))
  steps.map(step => step.change)
}

fn is_wanted(id: Id, only: Id?) -> Bool { only is none or only == id }

// The places that may show nothing at this time, and that someone may still be waiting for.
fn Scheduler.holds(self, now: Moment) -> List<Hold> {
  @bookings.filter_map((place, booking) => {
    if not booking.is_scheduled { return none }
    if @has_ended(place, now) or @has_ended(Place { ..place, kind: :edition }, now) { return none }
    :hold(reason) = @decision(place, booking, now) else return none
    Hold { place, reason }
  })
}

fn Scheduler.has_ended(self, place: Place, now: Moment) -> Bool {
  @bookings.get(place) is some(booking) and booking.window.has_closed(now)
}

// A Scheduler with just these places of one story, and no licenses yet.
fn Scheduler.excerpt(self, id: Id, places: [Place]) -> Scheduler {
  proved require every place in places { place.story == id }
  claim result.has_terms_of(self)

  story = @stories.get(id) else panic("only a known story can be scheduled")
  var excerpt = Scheduler {}
  excerpt.stories[id] = Story { embargoes: story.embargoes, exclusive: story.exclusive }
  for place in places {
    invariant excerpt.has_terms_of(self)
    invariant every copied, booking in excerpt.bookings {
      @bookings.get(copied) is some(real) and has_same_past(real, booking)
    }

    excerpt.book_last(place, @bookings.get(place) else panic("only a booked place is forecast"))
  }

  excerpt
}

// Just the licenses that it takes to decide these places at this time. They have no dates, so they
// make no deadlines. A place that's outside its own dates needs none.
fn Scheduler.rights_at(self, edit coverage: Coverage, now: Moment) -> Rights {
  claim identical(coverage.rights, old coverage.rights)
  claim stands_in_for(result, coverage.rights, @bookings, now)

  var rights = Rights {}
  for place, booking in @bookings {
    invariant identical(coverage.rights, old coverage.rights)
    invariant has_only_grants(rights) and allows_no_more(rights, coverage.rights, now)
    invariant every done, booked in @bookings {
      _rest.has(done) or has_choices(rights, coverage.rights, booked, done.title, now)
    }

    revision = booking.approved else continue
    if booking.window.has_opened(now) and not booking.window.has_closed(now) {
      grant_choices(edit rights, edit coverage, revision.slots, place.title, now)
    }
  }

  rights
}

// Lets a title show the picture that `coverage` chooses for each slot.
fn grant_choices(
  edit rights: Rights,
  edit coverage: Coverage,
  slots: [Slot],
  title: Id,
  now: Moment,
) {
  proved require has_only_grants(rights) and allows_no_more(rights, coverage.rights, now)
  claim identical(coverage.rights, old coverage.rights) and has_only_grants(rights)
  claim allows_no_more(old rights, rights, now) and allows_no_more(rights, coverage.rights, now)
  claim every slot in slots { has_choice(rights, coverage.rights, slot, title, now) }

  for slot in slots {
    if coverage.choose(slot, title, now) is some(picture) { grant(edit rights, picture, title) }
  }
}

fn grant(edit rights: Rights, picture: Id, title: Id) {
  proved require has_only_grants(rights)
  claim has_only_grants(rights)
  claim every other: Id, shown_in: Id, time: Moment {
    rights.allows(other, shown_in, time)
      == ((other == picture and shown_in == title) or (old rights).allows(other, shown_in, time))
  }

  rights.licenses.get_or_insert(picture, Map())[title] = License {
    titles: [title],
    window: Window {},
  }
}

// Once every place is right for `now`, the next time at which a license could change one. A
// fallback doesn't matter while a picture before it is licensed, nor a slot while something else
// holds its place.
fn Scheduler.next_picture_change(self, edit coverage: Coverage, now: Moment) -> Moment? {
  claim identical(coverage.rights, old coverage.rights)
  claim if result is some(time) { now < time }

  var soonest: Moment? = none
  for place, booking in @bookings {
    revision = booking.approved else continue
    var missing: Id? = none
    if not booking.history.is_live() {
      :hold(:unlicensed(picture)) = @decision(place, booking, now) else continue
      missing = picture
    }

    for slot in revision.slots {
      if not is_wanted(slot.pictures[0], missing) { continue }
      for picture in slot.pictures {
        run = coverage.next_run(picture, place.title, now) else continue
        soonest = sooner(soonest, next_edge(run, now))
        if run.has_opened(now) { break }
      }
    }
  }

  soonest
}

// A copy of one story, and the changes that it has been taken through.
data Rehearsal { scheduler: Scheduler, steps: List<Step> = [] }

// A change, and where it comes among those at its time. `round` counts the polls at that time.
data Step { change: Change, round: Int, urgency: Int }

// `original` is the real Scheduler.
fn Rehearsal.run(
  edit self,
  original: Scheduler,
  edit coverage: Coverage,
  now: Moment,
  end: Moment,
) {
  proved require @scheduler.has_terms_of(original) and @steps.is_empty()
  proved require identical(coverage.rights, original.rights)
  claim identical(coverage.rights, original.rights)
  claim every step in @steps {
    now <= step.change.at <= end and original.is_sound(step.change)
  }

  var time = now
  while time <= end {
    invariant now <= time
    invariant every step in @steps {
      now <= step.change.at <= end and original.is_sound(step.change)
    }

    @scheduler.rights = @scheduler.rights_at(edit coverage, time)
    var round = 0
    while @play_round(original, edit coverage, time, round) {
      invariant every step in @steps {
        now <= step.change.at <= end and original.is_sound(step.change)
      }

      round += 1
    }

    picture_change = @scheduler.next_picture_change(edit coverage, time)
    time = sooner(@scheduler.next_deadline(time), picture_change) else break
  }

  // The reason for a hold can change with no poll.
  @scheduler.rights = @scheduler.rights_at(edit coverage, end)
}

// Polls, and confirms every instruction. Returns false if there were none.
fn Rehearsal.play_round(
  edit self,
  original: Scheduler,
  edit coverage: Coverage,
  now: Moment,
  round: Int,
) -> Bool {
  proved require @scheduler.has_terms_of(original) and identical(coverage.rights, original.rights)
  proved require stands_in_for(@scheduler.rights, original.rights, @scheduler.bookings, now)
  claim stands_in_for(@scheduler.rights, original.rights, @scheduler.bookings, now)
  claim @scheduler.has_terms_of(original) and identical(coverage.rights, original.rights)
  claim every step in @steps {
    (old @steps).has(step) or (step.change.at == now and original.is_sound(step.change))
  }

  // A poll can stop an exclusive period, and so change a reason.
  reasons = @scheduler.reasons(now)
  spec before = @scheduler
  instructions = @scheduler.poll(now)
  for given in instructions {
    invariant @scheduler.has_terms_of(original) and identical(coverage.rights, original.rights)
    invariant stands_in_for(@scheduler.rights, original.rights, @scheduler.bookings, now)
    invariant every step in @steps {
      (old @steps).has(step) or (step.change.at == now and original.is_sound(step.change))
    }

    booking = @scheduler.bookings.get(given.place) else panic("only a booked place is told")
    change = Change {
      at: now,
      place: given.place,
      action: given.action,
      reason: reasons.get(given.place),
      lapsed: lapsed_pictures(booking.history.entries, edit coverage, given.place.title, now),
    }

    proof same_terms_allow_the_same(before, original, change)
    @steps.push(Step { change, round, urgency: urgency(given) })
    @scheduler.confirm(given, now) catch _ { panic("a poll's instructions can be confirmed then") }
  }

  not instructions.is_empty()
}

fn Scheduler.reasons(self, now: Moment) -> Map<Place, Reason> {
  claim every place, _ in @bookings { result.has(place) == not @may_run(place, now) }

  var reasons = Map<Place, Reason>()
  for place, booking in @bookings {
    if @decision(place, booking, now) is :hold(reason) { reasons[place] = reason }
  }

  reasons
}

// The unlicensed pictures that a place may be showing. Any instruction since the last confirmed one
// may have been carried out.
fn lapsed_pictures(entries: [Entry], edit coverage: Coverage, title: Id, now: Moment) -> List<Id> {
  spec rights = old coverage.rights
  claim identical(coverage.rights, rights)
  claim every picture: Id {
    result.has(picture)
      == (may_be_showing(entries, picture) and not is_licensed(rights, picture, title, now))
  }

  first = entries.find_last_where(entry => entry.confirmed_at is not none) else 0
  shown = entries[first..].flat_map(entry => pictures_shown(entry.action))
  prove every picture: Id { shown.has(picture) == may_be_showing(entries, picture) }

  var lapsed = List<Id>()
  for at, picture in shown {
    invariant every other: Id {
      lapsed.has(other) == (shown[..at].has(other) and not is_licensed(rights, other, title, now))
    }

    if not coverage.allows(picture, title, now) { lapsed.push_unique(picture) }
  }

  lapsed
}

fn pictures_shown(action: Action) -> List<Id> {
  claim every picture: Id {
    result.has(picture) == (action.content() is some(content) and content.pictures.has(picture))
  }

  content = action.content() else return []
  content.pictures.filter_map(picture => picture)
}
