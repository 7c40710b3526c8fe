// Why what's allowed in a forecast's copy of one story is allowed in the real Scheduler.

part of embargo

// The copy's places have the original's dates, approvals and embargoes.
spec fn Scheduler.has_terms_of(self, original: Scheduler) -> Bool {
  every place, booking in @bookings {
    original.bookings.get(place) is some(real)
      and booking.window == real.window
      and booking.approved == real.approved
      and identical(
        @stories.get(place.story)?.embargoes,
        original.stories.get(place.story)?.embargoes,
      )
  }
}

// At this time, `few` allows nothing that `all` doesn't, and has each picture that `all` would
// choose for a place that's within its dates.
spec fn stands_in_for(
  few: Rights,
  all: Rights,
  bookings: Map<Place, Booking>,
  now: Moment,
) -> Bool {
  allows_no_more(few, all, now)
    and every place, booking in bookings { has_choices(few, all, booking, place.title, now) }
}

spec fn has_choices(few: Rights, all: Rights, booking: Booking, title: Id, now: Moment) -> Bool {
  revision = booking.approved else return true
  not is_within(booking.window, now)
    or every slot in revision.slots { has_choice(few, all, slot, title, now) }
}

// Each license is for just the title that it's named after, so granting that again loses nothing.
spec fn has_only_grants(rights: Rights) -> Bool {
  every _, licenses in rights.licenses {
    every title, license in licenses { license.titles == [title] }
  }
}

spec fn allows_no_more(few: Rights, all: Rights, now: Moment) -> Bool {
  every picture: Id, title: Id {
    if few.allows(picture, title, now) { all.allows(picture, title, now) }
  }
}

spec fn has_choice(few: Rights, all: Rights, slot: Slot, title: Id, now: Moment) -> Bool {
  picture = all.choose(slot, title, now) else return true
  few.allows(picture, title, now)
}

proof fn same_terms_allow_the_same(excerpt: Scheduler, original: Scheduler, change: Change) {
  require excerpt.has_terms_of(original) and excerpt.bookings.has(change.place)
  require stands_in_for(excerpt.rights, original.rights, excerpt.bookings, change.at)
  require excerpt.is_right(change.place, change.action.content(), change.at)
  require (change.reason is none) == excerpt.may_run(change.place, change.at)
  require every picture in change.lapsed {
    not is_licensed(original.rights, picture, change.place.title, change.at)
  }

  claim original.is_sound(change)

  if change.action is not :withdraw and excerpt.bookings[change.place].approved is some(revision) {
    prove every slot in revision.slots {
      is_chosen_alike(excerpt.rights, original.rights, slot, change.place.title, change.at)
    } by {
      same_choice(excerpt.rights, original.rights, slot, change.place.title, change.at)
    }
  }
}

proof fn same_choice(few: Rights, all: Rights, slot: Slot, title: Id, now: Moment) {
  require allows_no_more(few, all, now) and has_choice(few, all, slot, title, now)
  claim is_chosen_alike(few, all, slot, title, now)

  prove is_right_picture(all, slot, all.choose(slot, title, now), title, now)
}

spec fn is_chosen_alike(few: Rights, all: Rights, slot: Slot, title: Id, now: Moment) -> Bool {
  every shown: Id? {
    if is_right_picture(few, slot, shown, title, now) {
      is_right_picture(all, slot, shown, title, now)
    }
  }
}
