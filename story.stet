// What's known of a story, whichever titles it runs in.

import ./pictures { Slot }
import ./terms { Id }

// One version of an edition's or a teaser's content, which the publisher's system keeps.
pub data Revision { id: Id, slots: List<Slot> = [] }

// One title's right to have a story to itself, until its edition has been up for a period.
pub data Exclusive { title: Id, period: Duration } where period >= 0s, "can't be negative"

pub data Story {
  revisions: Map<Id, Revision> = Map(),
  // When each embargo lifts. Sources set theirs independently, so a story can have several.
  embargoes: Map<Id, Moment> = Map(),
  exclusive: Exclusive? = none,
}

pub fn Story.is_embargoed(self, now: Moment) -> Bool { @embargoes.any((_, until) => now < until) }
