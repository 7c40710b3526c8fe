// Says what will go up, change and come down, by running copies of the Scheduler ahead of time.
//
// Stories share only their licenses, which no poll changes. So each story is rehearsed alone, in
// rehearsals.stet, and this puts their changes together.

part of embargo

pub data Forecast {
  // In the order that the polls would give them.
  changes: List<Change>,
  // The scheduled places that may show nothing at the end, in the order that they were scheduled.
  // Nobody is waiting for one whose dates, or whose edition's, have ended, so those are left out.
  held: List<Hold>,
}

// An instruction that a poll would give. It has no number, since it isn't to be confirmed.
pub data Change {
  at: Moment,
  place: Place,
  action: Action,
  // For a withdrawal, why the place is held just before that poll.
  reason: Reason? = none,
  // The pictures that it takes off, and that have no license for this title at this time.
  lapsed: List<Id> = [],
}

pub data Hold { place: Place, reason: Reason }

// Says what the system will be told to do from `now` to `end`, with both included, and changes
// nothing. It assumes that no more reports come, and that the system polls now and at every
// deadline, confirms each instruction at its poll's time, and polls again until none is left.
// Naming a story, a title or both leaves the other places out of the answer.
export fn Scheduler.forecast(
  self,
  now: Moment,
  end: Moment,
  story: Id? = none,
  title: Id? = none,
) -> Forecast fails Problem {
  require now <= end, "can't end before it starts"
  claim succeeds == (if story is some(id) { @stories.has(id) } else { true })
  claim if succeeds {
    every change in result.changes { now <= change.at <= end and @is_sound(change) }
  }

  if story is some(id) and not @stories.has(id) { fail :unknown_story(id) }

  var places_by_story = Map<Id, List<Place>>()
  for place, _ in @bookings {
    if not is_wanted(place.story, story) { continue }
    places_by_story.get_or_insert(place.story, []).push(place)
  }

  var steps = List<Step>(), held = List<Hold>(), coverage = Coverage(@rights)
  for id, places in places_by_story {
    // The prover can find this by itself, but only by a long search that sometimes gives up.
    invariant every step in steps { now <= step.change.at <= end and @is_sound(step.change) }

    if not places.any(place => is_wanted(place.title, title)) { continue }

    // The other titles are run too, since a sister's times depend on the first title's.
    var rehearsal = Rehearsal { scheduler: @excerpt(id, places) }
    rehearsal.run(self, edit coverage, now, end)
    held.append(rehearsal.scheduler.holds(end))
    steps.append(rehearsal.steps)
  }

  steps.retain(step => is_wanted(step.change.place.title, title))
  held.retain(hold => is_wanted(hold.place.title, title))
  held.sort_by_int(hold => @position_of(hold.place))
  Forecast { changes: in_poll_order(steps), held }
}

// Lists the changes as polls of the whole Scheduler would. No two steps tie, since a poll gives a
// place at most one instruction.
fn in_poll_order(take steps: List<Step>) -> List<Change> {
  claim every change in result {
    any step in old steps { step.change == change }
  }

  steps.sort_by(step => (step.change.at, step.round, step.urgency, step.position))
  steps.map(step => step.change)
}

// Whether a forecast that's narrowed to one story or title, or to none, includes this one.
fn is_wanted(id: Id, only: Id?) -> Bool { only is none or only == id }

// The places that may show nothing at this time, and that someone may still be waiting for.
fn Scheduler.holds(self, now: Moment) -> List<Hold> {
  @bookings.filter_map((place, booking) => {
    if not booking.is_scheduled { return none }
    if @has_ended(place, now) or @has_ended(Place { ..place, kind: :edition }, now) { return none }
    :hold(reason) = @decision(place, booking, now) else return none
    Hold { place, reason }
  })
}

fn Scheduler.has_ended(self, place: Place, now: Moment) -> Bool {
  @bookings.get(place) is some(booking) and booking.window.has_closed(now)
}
