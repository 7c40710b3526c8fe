// Says what will go up, change and come down, by running copies of the Scheduler ahead of time.
//
// Stories share only their licenses, which no poll changes. So each story is run alone, and is
// polled only at its own deadlines.

part of embargo

pub data Forecast {
  // In the order that the polls would give them.
  changes: List<Change>,
  // The places that may show nothing at the end, in the order that they were first scheduled.
  // Nobody is waiting for one whose dates, or whose edition's, have ended, so those are left out.
  held: List<Hold>,
}

// An instruction that a poll would give. It has no number, since it isn't to be confirmed.
pub data Change {
  at: Moment,
  place: Place,
  action: Action,
  // For a withdrawal, why the place is held just before that poll.
  reason: Reason? = none,
  // The pictures that it takes off, and that have no license for this title at this time.
  lapsed: List<Id> = [],
}

pub data Hold { place: Place, reason: Reason }

// Says what the system will be told to do from `now` to `end`, with both included, and changes
// nothing. It assumes that no more reports come, and that the system polls now and at every
// deadline, confirms each instruction at its poll's time, and polls again until none is left.
// Naming a story, a title or both leaves the other places out of the answer.
export fn Scheduler.forecast(
  self,
  now: Moment,
  end: Moment,
  story: Id? = none,
  title: Id? = none,
) -> Forecast fails Problem {
  require now <= end, "can't end before it starts"

  if story is some(id) and not @stories.has(id) { fail :unknown_story(id) }

  var places_by_story = Map<Id, List<Place>>(), positions = Map<Place, Int>()
  for place, _ in @bookings {
    if not is_wanted(place.story, story) { continue }
    places_by_story.get_or_insert(place.story, []).push(place)
    positions[place] = positions.size
  }

  var steps = List<Step>(), held = List<Hold>(), joined = Rights {}
  for id, places in places_by_story {
    if not places.any(place => is_wanted(place.title, title)) { continue }

    // The other titles are run too, since a sister's times depend on the first title's.
    var rehearsal = Rehearsal { scheduler: @excerpt(id, places, edit joined) }
    rehearsal.run(@rights, now, end)
    held.append(rehearsal.scheduler.holds(end))
    steps.append(rehearsal.steps)
  }

  steps.retain(step => is_wanted(step.change.place.title, title))
  held.retain(hold => is_wanted(hold.place.title, title))

  // One poll of all the stories would list them by urgency, and then as they were scheduled.
  steps.sort_by(step => (step.change.at, step.round, step.urgency, positions[step.change.place]))
  held.sort_by(hold => positions[hold.place])
  Forecast { changes: steps.map(step => step.change), held }
}

fn is_wanted(id: Id, only: Id?) -> Bool { only is none or only == id }

// The places that may show nothing at this time, and that someone may still be waiting for.
fn Scheduler.holds(self, now: Moment) -> List<Hold> {
  @bookings.filter_map((place, booking) => {
    if @has_ended(place, now) or @has_ended(Place { ..place, kind: :edition }, now) { return none }
    :hold(reason) = @decision(place, booking, now) else return none
    Hold { place, reason }
  })
}

fn Scheduler.has_ended(self, place: Place, now: Moment) -> Bool {
  @bookings.get(place) is some(booking) and booking.window.has_closed(now)
}

// A Scheduler with just these places of one story, and what it takes to decide them. Its
// licenses are joined, or every story would be polled at each renewal of a picture that they share.
// `joined` keeps them for the next story.
fn Scheduler.excerpt(self, id: Id, places: [Place], edit joined: Rights) -> Scheduler {
  story = @stories.get(id) else panic("only a known story can be scheduled")
  var excerpt = Scheduler {}
  excerpt.stories[id] = Story { embargoes: story.embargoes, exclusive: story.exclusive }
  for place in places {
    booking = @bookings.get(place) else panic("only a scheduled place is forecast")
    excerpt.bookings[place] = booking
    revision = booking.approved else continue
    for slot in revision.slots {
      for picture in slot.pictures {
        if excerpt.rights.licenses.has(picture) { continue }
        excerpt.rights.licenses[picture] =
          joined.licenses.get_or_insert_by(picture, () => @rights.joined_licenses(picture))
      }
    }
  }

  excerpt
}

// A copy of one story, and the changes that it has been taken through.
data Rehearsal { scheduler: Scheduler, steps: List<Step> = [] }

// A change, and where it comes among those at its time. `round` counts the polls at that time.
data Step { change: Change, round: Int, urgency: Int }

// Takes all of the rights, since the story's copy lacks those for pictures in its older revisions.
fn Rehearsal.run(edit self, rights: Rights, now: Moment, end: Moment) {
  var time = now
  while time <= end {
    var round = 0
    while @play_round(rights, time, round) { round += 1 }
    time = @scheduler.next_deadline(time) else break
  }
}

// Polls, and confirms every instruction. Returns false if there were none.
fn Rehearsal.play_round(edit self, rights: Rights, now: Moment, round: Int) -> Bool {
  // A poll can stop an exclusive period, and so change a reason.
  var reasons = Map<Place, Reason>()
  for place, booking in @scheduler.bookings {
    if @scheduler.decision(place, booking, now) is :hold(reason) { reasons[place] = reason }
  }

  instructions = @scheduler.poll(now)
  for given in instructions {
    booking = @scheduler.bookings.get(given.place) else panic("only a scheduled place is told")
    change = Change {
      at: now,
      place: given.place,
      action: given.action,
      reason: reasons.get(given.place),
      lapsed: lapsed_pictures(booking.history.entries, rights, given.place.title, now),
    }

    @steps.push(Step { change, round, urgency: urgency(given) })
    @scheduler.confirm(given, now) catch _ { panic("a poll's instructions can be confirmed then") }
  }

  not instructions.is_empty()
}

// The unlicensed pictures that a place may be showing. Any instruction since the last confirmed one
// may have been carried out.
fn lapsed_pictures(entries: [Entry], rights: Rights, title: Id, now: Moment) -> List<Id> {
  first = entries.find_last_where(entry => entry.confirmed_at is not none) else 0
  var lapsed = List<Id>()
  for entry in entries[first..] {
    content = entry.action.content() else continue
    for shown in content.pictures {
      if shown is some(picture) and not rights.allows(picture, title, now) {
        lapsed.push_unique(picture)
      }
    }
  }

  lapsed
}
