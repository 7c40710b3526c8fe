// Picture licenses, and the choice of a licensed picture for each slot in a revision.

import ./terms { Id, Window }

// The right to show a picture in some titles for a time.
pub data License { titles: List<Id>, window: Window }

// A position for a picture in a revision. Its fallbacks are approved along with the revision.
pub data Slot {
  // The picture that's wanted, and then its fallbacks in order of preference.
  pictures: List<Id>,
  // Whether the revision may run with this slot empty, when none of its pictures is licensed.
  is_optional: Bool = false,
} where not pictures.is_empty(), "needs a picture"

pub data Rights {
  // By picture, and then by the license's id, since one contract may cover many pictures.
  licenses: Map<Id, Map<Id, License>> = Map(),
}

fn License.covers(self, title: Id, now: Moment) -> Bool {
  @window.has_opened(now) and not @window.has_closed(now) and @titles.has(title)
}

pub fn Rights.allows(self, picture: Id, title: Id, now: Moment) -> Bool {
  licenses = @licenses.get(picture) else return false
  licenses.any((_, license) => license.covers(title, now))
}

// Returns the slot's most preferred picture that the title may show.
pub fn Rights.choose(self, slot: Slot, title: Id, now: Moment) -> Id? {
  slot.pictures.first_where(picture => @allows(picture, title, now))
}

// Whether a slot stops its revision from running, since it needs a picture and has none.
pub fn Rights.blocks(self, slot: Slot, title: Id, now: Moment) -> Bool {
  not slot.is_optional and not slot.pictures.any(picture => @allows(picture, title, now))
}
