// The words that the rest of the library shares.

import bytes { Bytes }

// The publisher's own name for a story, a title, a revision, a picture or an agreement.
// Ids are compared byte for byte.
pub type Id = Text where not it.is_empty(), "can't be empty"

// A span of time that includes `from` and excludes `until`. An end that's left out is open.
pub data Window { from: Moment? = none, until: Moment? = none }
  where is_in_order(from, until), "can't end before it starts"

fn is_in_order(from: Moment?, until: Moment?) -> Bool {
  not (from is some(start) and until is some(end) and end < start)
}

pub fn Window.has_opened(self, now: Moment) -> Bool { not (@from is some(start) and now < start) }

pub fn Window.has_closed(self, now: Moment) -> Bool { @until is some(end) and end <= now }

// The one window that covers just what these two do, if they overlap or meet.
pub fn Window.union(self, other: Window) -> Window? {
  if not is_in_order(@from, other.until) or not is_in_order(other.from, @until) { return none }

  Window {
    from: if @from is some(one) and other.from is some(two) { min(one, two) } else { none },
    until: if @until is some(one) and other.until is some(two) { max(one, two) } else { none },
  }
}

// A title has one edition of a story, and may have teasers for it, each with its own name.
pub type Kind = edition | teaser(name: Id)

// Where something can appear: a story's edition in one title, or a teaser for that edition.
pub data Place { story: Id, title: Id, kind: Kind = :edition }

pub Place is Bytes

pub Place is Shown {
  fn text(self) -> Text {
    match @kind {
      :edition => "{@story} in {@title}"
      :teaser(name) => "teaser {name} for {@story} in {@title}"
    }
  }
}

// Exactly what to show in a place.
pub data Content {
  revision: Id,
  // The picture for each of the revision's slots, in order. An optional slot may have none.
  pictures: List<Id?>,
}
