// Works out what a place may show at a given time. Nothing here changes the Scheduler.

part of embargo

pub type Decision = show(Content) | hold(Reason)

fn Decision.content(self) -> Content? {
  claim if result is some(content) { self == :show(content) } else { self is :hold(_) }

  if self is :show(content) { content } else { none }
}

// Why a place may show nothing. If several apply, the first in this list is given.
pub type Reason =
  // The place has been unscheduled. Only a forecast's withdrawal gives this, as `decide` refuses
  // it.
  | not_scheduled
  | window_closed
  | embargoed
  | window_not_open
  // Another title has the story first. There's no end until its publication is confirmed, or while
  // its period is stopped because it was told to withdraw.
  | exclusive(title: Id, until: Moment?)
  | not_approved
  // Neither this picture nor any of its fallbacks is licensed, and its slot isn't optional.
  | unlicensed(picture: Id)
  // A teaser's edition isn't confirmed to be up, or has to come down.
  | story_not_live

// Says what a place may show at a time, or why it may show nothing, going by the reports so far.
export fn Scheduler.decide(self, place: Place, now: Moment) -> Decision fails Problem {
  claim succeeds == @is_scheduled(place)
  claim if succeeds { @is_right(place, result.content(), now) }
  claim if succeeds and result is :hold(reason) { @is_right_hold(place.story, reason, now) }

  @decision(place, @scheduled_booking(place), now)
}

fn Scheduler.decision(self, place: Place, booking: Booking, now: Moment) -> Decision {
  proved require @bookings.get(place) == booking
  claim @is_right(place, result.content(), now)
  claim if result is :hold(reason) { @is_right_hold(place.story, reason, now) }

  own = @own_decision(place, booking, now)
  if own is :hold(_) or place.kind is :edition { return own }
  if @stays_live(Place { ..place, kind: :edition }, now) { own } else { :hold(:story_not_live) }
}

// Whether an edition is live, and a poll at this time would leave it so.
fn Scheduler.stays_live(self, edition: Place, now: Moment) -> Bool {
  booking = @bookings.get(edition) else return false
  booking.history.is_live() and @own_decision(edition, booking, now) is :show(_)
}

// Applies the rules that editions and teasers have in common.
fn Scheduler.own_decision(self, place: Place, booking: Booking, now: Moment) -> Decision {
  proved require @bookings.get(place) == booking
  claim (result is :show(_)) == @is_cleared(place, now)
  claim if result is :show(content) { @is_right_content(place, content, now) }
  claim if result is :hold(reason) { @is_right_hold(place.story, reason, now) }

  story = @stories.get(place.story) else panic("only a known story can be scheduled")
  if not booking.is_scheduled { return :hold(:not_scheduled) }
  if booking.window.has_closed(now) { return :hold(:window_closed) }
  if story.is_embargoed(now) { return :hold(:embargoed) }
  if not booking.window.has_opened(now) { return :hold(:window_not_open) }

  if story.exclusive is some(exclusive) and exclusive.title != place.title {
    if @exclusive_wait(place.story, exclusive, now) is some(reason) { return :hold(reason) }
  }

  revision = booking.approved else return :hold(:not_approved)
  if revision.slots.first_where(slot => @rights.blocks(slot, place.title, now)) is some(blocked) {
    return :hold(:unlicensed(picture: blocked.pictures[0]))
  }

  chosen = revision.slots.map(slot => @rights.choose(slot, place.title, now))
  :show(Content { revision: revision.id, pictures: chosen })
}

// Why a story's sister titles still have to wait, if they do.
fn Scheduler.exclusive_wait(self, story: Id, exclusive: Exclusive, now: Moment) -> Reason? {
  first =
    @first_edition(story, exclusive) else return :exclusive(title: exclusive.title, until: none)

  end = first.period_end(exclusive.period)
  if end is some(at) and at <= now { return none }
  :exclusive(title: exclusive.title, until: if first.is_stopped(now) { none } else { end })
}

fn Scheduler.first_edition(self, story: Id, exclusive: Exclusive) -> read Booking? {
  @bookings.get(Place { story, title: exclusive.title })
}
