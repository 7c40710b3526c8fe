// Decides when stories go live or come down across a publisher's titles.
//
// The publisher's system keeps the content and the clock, and reports what happens to a Scheduler.

// A panic would cost the caller its Scheduler, and all that it had reported.
must only panic explicitly

part reports, bookings, decisions, periods, instructions, deadlines, snapshots
part forecasts, rehearsals, grants
part rules, harms, proofs/periods, proofs/forecasts

import bytes { Bytes }
import ./coverage { Coverage }
import ./history { Action, Entry, History }
import ./pictures { License, Rights, Slot }
import ./seal { differs_only_at, is_sealed, one_changed_byte_breaks_the_seal, seal, unseal }
import ./story { Exclusive, Revision, Story }
import ./terms { Content, Id, Place, Window }

// Everything that has been reported. Several goroutines may call one Scheduler at once.
pub type Scheduler {
  stories: Map<Id, Story> = Map(),
  // This map's own order means nothing. To list places, sort them by `position_of`.
  bookings: Map<Place, Booking> = Map(),
  rights: Rights = Rights {},
  // Each story's teasers, so that an edition's can be found without a search of every booking.
  teasers: Map<Id, Set<Place>> = Map(),
  // The position that the next place to be scheduled will get.
  next_position: Int = 0,
}
  claim every place, _ in @bookings { @stories.has(place.story) }
  claim every place, _ in @bookings {
    place.kind is :edition or @teasers.get(place.story)?.has(place) == true
  }
  claim every story, listed in @teasers {
    every place in listed { place.story == story and @bookings.has(place) }
  }

// Why a call was refused. A call that's refused changes nothing.
pub type Problem =
  | unknown_story(Id)
  | unknown_revision(Id)
  | revision_changed(Id)
  | not_scheduled(Place)
  | unknown_license(Id)
  | unknown_instruction
  | confirmed_too_early(issued_at: Moment)
  | unreadable_snapshot

pub Problem is Shown {
  fn text(self) -> Text {
    match self {
      :unknown_story(story) => "story {story} hasn't been added"
      :unknown_revision(revision) => "the story has no revision {revision}"
      :revision_changed(revision) => "revision {revision} was already added with other pictures"
      :not_scheduled(place) => "{place} hasn't been scheduled"
      :unknown_license(license) => "the picture has no license {license}"
      :unknown_instruction => "no such instruction was issued"
      :confirmed_too_early(issued_at) => "the instruction wasn't issued until {issued_at}"
      :unreadable_snapshot => "the snapshot can't be read"
    }
  }
}

export fn Scheduler.new() -> Scheduler {
  claim result.stories.is_empty() and result.bookings.is_empty()
  claim result.rights.licenses.is_empty()

  Scheduler {}
}
