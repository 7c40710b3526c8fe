// Picture licenses, and the choice of a licensed picture for each slot in a revision.

import ./terms { Id, Window }

// The right to show a picture in some titles for a time.
pub data License { titles: List<Id>, window: Window }

// A position for a picture in a revision. Its fallbacks are approved along with the revision.
pub data Slot {
  // The picture that's wanted, and then its fallbacks in order of preference.
  pictures: List<Id>,
  // Whether the revision may run with this slot empty, when none of its pictures is licensed.
  is_optional: Bool = false,
} where not pictures.is_empty(), "needs a picture"

pub data Rights {
  // By picture, and then by the license's id, since one contract may cover many pictures.
  licenses: Map<Id, Map<Id, License>> = Map(),
}

fn License.covers(self, title: Id, now: Moment) -> Bool {
  @window.has_opened(now) and not @window.has_closed(now) and @titles.has(title)
}

pub fn Rights.allows(self, picture: Id, title: Id, now: Moment) -> Bool {
  licenses = @licenses.get(picture) else return false
  licenses.any((_, license) => license.covers(title, now))
}

// Returns the slot's most preferred picture that the title may show.
pub fn Rights.choose(self, slot: Slot, title: Id, now: Moment) -> Id? {
  slot.pictures.first_where(picture => @allows(picture, title, now))
}

// Whether a slot stops its revision from running, since it needs a picture and has none.
pub fn Rights.blocks(self, slot: Slot, title: Id, now: Moment) -> Bool {
  not slot.is_optional and not slot.pictures.any(picture => @allows(picture, title, now))
}

// Returns a picture's licenses, with each run of renewals for the same titles joined into one. They
// allow just the same, and have fewer starts and ends.
pub fn Rights.joined_licenses(self, picture: Id) -> Map<Id, License> {
  claim every title: Id, time: Moment {
    is_covered(result, title, time)
      == (@licenses.get(picture) is some(all) and is_covered(all, title, time))
  }

  var joined = Map<Id, License>(), latest: Id? = none
  licenses = @licenses.get(picture) else return joined
  sorted = licenses.entry_list().sorted_by(entry => renewal_order(entry.value))
  for at, entry in sorted {
    invariant every known, _ in joined {
      any done in sorted[..at] { done.key == known }
    }

    invariant every title: Id, time: Moment {
      is_covered(joined, title, time) == any done in sorted[..at] { done.value.covers(title, time) }
    }

    if latest is some(run) and joined.get(run)?.joined_with(entry.value) is some(both) {
      joined[run] = both
    } else {
      joined[entry.key] = entry.value
      latest = entry.key
    }
  }

  joined
}

fn renewal_order(license: License) -> (List<Id>, Bool, Moment) {
  (license.titles, license.window.from is not none, license.window.from else Moment.epoch())
}

fn License.joined_with(self, other: License) -> License? {
  claim if result is some(both) {
    every title: Id, time: Moment {
      both.covers(title, time) == (@covers(title, time) or other.covers(title, time))
    }
  }

  if @titles != other.titles { return none }
  License { titles: @titles, window: try @window.union(other.window) }
}

pub spec fn is_covered(licenses: Map<Id, License>, title: Id, time: Moment) -> Bool {
  any _, license in licenses { license.covers(title, time) }
}
