// Makes up the licenses that a rehearsal is polled with.
//
// A picture that stories share can have thousands of real licenses. A rehearsal that had those
// would search them at every poll, and wake for each of their dates. So at each time that it's
// polled, it's given a grant for each picture that would be chosen then. A grant is a license for
// one title, with no dates. proofs/forecasts.stet shows that the choices come out the same.

part of embargo

// Just the licenses that it takes to decide these places at this time. They have no dates, so they
// make no deadlines. A place that's outside its own dates needs none.
fn Scheduler.rights_at(self, edit coverage: Coverage, now: Moment) -> Rights {
  claim identical(coverage.rights, old coverage.rights)
  claim stands_in_for(result, coverage.rights, @bookings, now)

  var rights = Rights {}
  for place, booking in @bookings {
    invariant identical(coverage.rights, old coverage.rights)
    invariant has_only_grants(rights) and allows_no_more(rights, coverage.rights, now)
    invariant every done, booked in @bookings {
      _rest.has(done) or has_choices(rights, coverage.rights, booked, done.title, now)
    }

    revision = booking.approved else continue
    if booking.window.has_opened(now) and not booking.window.has_closed(now) {
      grant_choices(edit rights, edit coverage, revision.slots, place.title, now)
    }
  }

  rights
}

// Lets a title show the picture that `coverage` chooses for each slot.
fn grant_choices(
  edit rights: Rights,
  edit coverage: Coverage,
  slots: [Slot],
  title: Id,
  now: Moment,
) {
  proved require has_only_grants(rights) and allows_no_more(rights, coverage.rights, now)
  claim identical(coverage.rights, old coverage.rights) and has_only_grants(rights)
  claim allows_no_more(old rights, rights, now) and allows_no_more(rights, coverage.rights, now)
  claim every slot in slots { has_choice(rights, coverage.rights, slot, title, now) }

  for slot in slots {
    if coverage.choose(slot, title, now) is some(picture) { grant(edit rights, picture, title) }
  }
}

// The title is also the license's id. Each title then has a license of its own, so a grant never
// overwrites another title's, and granting the same picture again changes nothing.
fn grant(edit rights: Rights, picture: Id, title: Id) {
  proved require has_only_grants(rights)
  claim has_only_grants(rights)
  claim every other: Id, shown_in: Id, time: Moment {
    rights.allows(other, shown_in, time)
      == ((other == picture and shown_in == title) or (old rights).allows(other, shown_in, time))
  }

  rights.licenses.get_or_insert(picture, Map())[title] = License {
    titles: [title],
    window: Window {},
  }
}
