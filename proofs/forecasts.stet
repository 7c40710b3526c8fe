// Why what's allowed in a forecast's copy of one story is allowed in the real Scheduler.

part of embargo

// The copy's places have the original's dates, approvals and embargoes, and their approved pictures
// are licensed just as they are there.
spec fn Scheduler.has_terms_of(self, original: Scheduler) -> Bool {
  every place, booking in @bookings {
    original.bookings.get(place) is some(real)
      and booking.window == real.window
      and booking.approved == real.approved
      and identical(
        @stories.get(place.story)?.embargoes,
        original.stories.get(place.story)?.embargoes,
      )
      and has_pictures_of(@rights, booking.approved)
  } and is_drawn_from(@rights, original.rights)
}

spec fn has_pictures_of(rights: Rights, approved: Revision?) -> Bool {
  revision = approved else return true
  every slot in revision.slots {
    every picture in slot.pictures { rights.licenses.has(picture) }
  }
}

// Each picture that `some_rights` lists is licensed just as it is in `all_rights`.
spec fn is_drawn_from(some_rights: Rights, all_rights: Rights) -> Bool {
  every picture, _ in some_rights.licenses {
    every title: Id, time: Moment {
      is_licensed(some_rights, picture, title, time)
        == is_licensed(all_rights, picture, title, time)
    }
  }
}

proof fn same_terms_allow_the_same(excerpt: Scheduler, original: Scheduler, change: Change) {
  require excerpt.has_terms_of(original) and excerpt.bookings.has(change.place)
  require excerpt.is_right(change.place, change.action.content(), change.at)
  require (change.reason is none) == excerpt.may_run(change.place, change.at)
  require every picture in change.lapsed {
    not is_licensed(original.rights, picture, change.place.title, change.at)
  }

  claim original.is_sound(change)
}
