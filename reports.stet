// What the publisher's system tells the Scheduler. Scheduling and unscheduling are in
// bookings.stet.

part of embargo

// Makes a story known. Other reports refuse an unknown story, so that a mistyped id can't leave the
// real one without its embargo. Adding a story again changes nothing.
export fn Scheduler.add_story(edit self, story: Id) {
  claim @stories.has(story)
  claim if (old @stories).has(story) {
    identical(self, old self)
  } else {
    @stories[story] == Story {}
  }

  claim keeps_histories_and_kept_time(old self, self)
  claim changes_only_story(old self, self, story)

  if not @stories.has(story) { @stories[story] = Story {} }
}

// Records a revision. It isn't shown anywhere until it's approved there. A revision can't be
// changed, since an approval would then cover something that nobody had seen.
export fn Scheduler.add_revision(edit self, story: Id, revision: Revision) fails Problem {
  claim succeeds == (old self).may_add(story, revision)
  claim if fails { identical(self, old self) }
  claim if succeeds { @stories[story].revisions.get(revision.id) == revision }
  claim keeps_histories_and_kept_time(old self, self)
  claim changes_only_story(old self, self, story)
  claim if (old @stories).get(story) is some(before) {
    after = @stories[story]
    identical(after, Story { ..before, revisions: after.revisions })
      and changes_only(before.revisions, after.revisions, revision.id)
  }

  edit known = @stories.get(story) else fail :unknown_story(story)
  if known.revisions.get(revision.id) is some(earlier) and earlier != revision {
    fail :revision_changed(revision.id)
  }

  known.revisions[revision.id] = revision
}

// Keeps a story private in every title until a time. Setting the same embargo again moves it, and
// a time in the past lifts it. The story waits for all of its embargoes.
export fn Scheduler.set_embargo(edit self, story: Id, embargo: Id, until: Moment) fails Problem {
  claim succeeds == (old @stories).has(story)
  claim if fails { identical(self, old self) }
  claim if succeeds { @stories[story].embargoes.get(embargo) == until }
  claim keeps_histories_and_kept_time(old self, self)
  claim changes_only_story(old self, self, story)
  claim if (old @stories).get(story) is some(before) {
    after = @stories[story]
    identical(after, Story { ..before, embargoes: after.embargoes })
      and changes_only(before.embargoes, after.embargoes, embargo)
  }

  edit known = @stories.get(story) else fail :unknown_story(story)
  known.embargoes[embargo] = until
}

// Gives a story to one title first, or with none, to all titles alike. A period that has already
// started keeps what it has counted when its length is changed.
export fn Scheduler.set_exclusive(edit self, story: Id, exclusive: Exclusive?) fails Problem {
  claim succeeds == (old @stories).has(story)
  claim if fails { identical(self, old self) }
  claim if succeeds {
    identical(@stories[story], Story { ..(old @stories)[story], exclusive })
  }

  claim keeps_histories_and_kept_time(old self, self)
  claim changes_only_story(old self, self, story)

  edit known = @stories.get(story) else fail :unknown_story(story)
  known.exclusive = exclusive
}

// Approves a revision for one place, instead of any that was approved there before.
export fn Scheduler.approve(edit self, place: Place, revision: Id) fails Problem {
  claim succeeds == (old self).knows_both(place, revision)
  claim if fails { identical(self, old self) }
  claim if succeeds {
    named = @stories[place.story].revisions[revision]
    @bookings[place] == Booking { ..(old @bookings)[place], approved: named }
  }

  claim keeps_histories_and_kept_time(old self, self)
  claim changes_only_booking(old self, self, place)

  approved = @revision(place.story, revision)
  edit booking = @scheduled_booking(place)
  booking.approved = approved
}

// Takes back a revision's approval, which leaves the place with nothing to show. If another
// revision has been approved there since, that one stays.
export fn Scheduler.revoke_approval(edit self, place: Place, revision: Id) fails Problem {
  claim succeeds == (old self).knows_both(place, revision)
  claim if fails { identical(self, old self) }
  claim if succeeds {
    before = (old @bookings)[place]
    was_approved = before.approved == @stories[place.story].revisions[revision]
    @bookings[place] == if was_approved { Booking { ..before, approved: none } } else { before }
  }

  claim keeps_histories_and_kept_time(old self, self)
  claim changes_only_booking(old self, self, place)

  revoked = @revision(place.story, revision)
  edit booking = @scheduled_booking(place)
  if booking.approved == revoked { booking.approved = none }
}

// Records one of a picture's licenses, or changes its terms. Any valid one lets the picture run.
export fn Scheduler.set_license(edit self, picture: Id, id: Id, license: License) {
  claim @rights.licenses[picture][id] == license
  claim keeps_histories_and_kept_time(old self, self)
  claim changes_only_license(old self, self, picture, id)

  @rights.licenses.get_or_insert(picture, Map())[id] = license
}

// Ends one of a picture's licenses at once. An unknown one is refused, so that a mistyped id can't
// leave the picture up unnoticed.
export fn Scheduler.revoke_license(edit self, picture: Id, id: Id) fails Problem {
  claim succeeds == (old self).licenses_of(picture).has(id)
  claim if fails { identical(self, old self) }
  claim if succeeds { @rights.licenses[picture][id].titles.is_empty() }
  claim keeps_histories_and_kept_time(old self, self)
  claim changes_only_license(old self, self, picture, id)

  edit licenses = @rights.licenses.get(picture) else fail :unknown_license(id)
  edit license = licenses.get(id) else fail :unknown_license(id)
  license.titles = []  // It stays on record, so that the report can be repeated.
}

fn Scheduler.revision(self, story: Id, revision: Id) -> Revision fails Problem {
  known = @stories.get(story) else fail :unknown_story(story)
  known.revisions.get(revision) else fail :unknown_revision(revision)
}

// The story is known, and the revision is either new or just as it was.
spec fn Scheduler.may_add(self, story: Id, revision: Revision) -> Bool {
  known = @stories.get(story) else return false
  not known.revisions.has(revision.id) or known.revisions.get(revision.id) == revision
}

spec fn Scheduler.knows_both(self, place: Place, revision: Id) -> Bool {
  @is_scheduled(place)
    and @stories.get(place.story) is some(story)
    and story.revisions.has(revision)
}

// No report makes the Scheduler forget what it has instructed or the time that it has kept, or
// invents a confirmation. Each one claims this for itself, since Go's documentation lists a
// `claim every method` as not proved, even when it is. test/claims.sh sees that no report leaves it
// out.
spec fn keeps_histories_and_kept_time(before: Scheduler, after: Scheduler) -> Bool {
  every place, booking in before.bookings {
    after.bookings.get(place) is some(kept) and has_same_past(booking, kept)
  }
}

spec fn has_same_past(before: Booking, after: Booking) -> Bool {
  after.history == before.history and after.kept_time == before.kept_time
}

// No other key is added, dropped or given another value.
spec fn changes_only<K: Key, V>(before: Map<K, V>, after: Map<K, V>, key: K) -> Bool {
  every other: K {
    other == key or identical(after.get(other), before.get(other))
  }
}

spec fn changes_only_story(before: Scheduler, after: Scheduler, story: Id) -> Bool {
  changes_only(before.stories, after.stories, story)
    and identical(after.bookings, before.bookings)
    and identical(after.rights, before.rights)
}

spec fn changes_only_booking(before: Scheduler, after: Scheduler, place: Place) -> Bool {
  changes_only(before.bookings, after.bookings, place)
    and identical(after.stories, before.stories)
    and identical(after.rights, before.rights)
}

spec fn changes_only_license(before: Scheduler, after: Scheduler, picture: Id, id: Id) -> Bool {
  changes_only(before.rights.licenses, after.rights.licenses, picture)
    and changes_only(before.licenses_of(picture), after.licenses_of(picture), id)
    and identical(after.stories, before.stories)
    and identical(after.bookings, before.bookings)
}

spec fn Scheduler.licenses_of(self, picture: Id) -> Map<Id, License> {
  @rights.licenses.get(picture) else Map()
}
