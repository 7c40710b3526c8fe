// Turns decisions into instructions, and takes the system's word that they've been carried out.

part of embargo

pub data Instruction {
  place: Place,
  // Counts up from 0 for each place. A higher number supersedes a lower one. A restored Scheduler
  // counts on from its snapshot and may reuse a number, so don't skip an instruction by its number.
  number: Size,
  action: Action,
}

// Returns what the system has to do, in order, to make every place right at this time. An
// instruction is returned again at each poll, until it's confirmed or superseded.
export fn Scheduler.poll(edit self, now: Moment) -> List<Instruction> {
  // Every place has been told to show just what the rules allow.
  claim every place, booking in @bookings {
    (old self).is_right(place, booking.history.target(), now)
  }

  // No instruction breaks a rule, even one that's repeated from an earlier poll.
  claim every given in result {
    (old self).is_right(given.place, given.action.content(), now)
  }

  // The system is given exactly the instructions that it has yet to confirm.
  claim every given in result { @is_awaited(given) }
  claim every place, booking in @bookings {
    if booking.history.is_pending() {
      any given in result { given.place == place }
    }
  }

  // A place in doubt is given an instruction, and one that's confirmed to be right is left alone.
  claim every place, after in @bookings {
    (old @bookings).get(place) is some(before)
      and after.history.is_pending() == is_owed(before.history, after.history.target())
      and not after.history.is_in_doubt()
  }

  // A poll only adds unconfirmed instructions and keeps time, and leaves the reports alone.
  claim identical(self, Scheduler { ..old self, bookings: @bookings })
  claim every place, before in old @bookings {
    @bookings.get(place) is some(after)
      and is_only_instructed(before, after, now)
      and has_kept_time(before, after, now)
  }

  // No reader is left with a teaser that leads nowhere.
  claim @has_no_stray_teaser()

  // Teasers come down before anything happens to an edition.
  claim every first, edition in result {
    every second, teaser in result {
      if edition.place.kind is :edition and teaser.place.kind is :teaser(_) {
        teaser.action is not :withdraw or second < first
      }
    }
  }

  @issue(@changes(now), now)
  prove @has_no_stray_teaser()
  @keep_time(now)
  @pending().sorted_by(urgency)
}

// Reports that an instruction was carried out, and when. Report every copy that's carried out,
// since a late one may have undone a newer instruction. The next poll then puts the place right.
export fn Scheduler.confirm(edit self, instruction: Instruction, at: Moment) fails Problem {
  claim succeeds == (old self).may_confirm(instruction, at)
  claim if fails { identical(self, old self) }

  // A first confirmation is never recorded as earlier than the system said.
  claim if succeeds {
    history = (old @bookings)[instruction.place].history
    before = history.entries[instruction.number]
    start = max(before.issued_at, history.first_published() else before.issued_at)
    earliest = max(start, history.up_since(instruction.number) else start)
    after = @bookings[instruction.place].history.entries[instruction.number]
    after.action == instruction.action
      and after.issued_at == before.issued_at
      and after.confirmed_at == (before.confirmed_at else max(at, earliest))
  }

  // Any confirmation of something other than what the place should show puts it in doubt.
  claim if succeeds {
    before = (old @bookings)[instruction.place].history
    @bookings[instruction.place].history.is_in_doubt()
      == (before.is_in_doubt() or instruction.action.content() != before.target())
  }

  // However late a withdrawal is, no teaser may then rely on its place.
  claim if succeeds and instruction.action is :withdraw { not @is_up(instruction.place) }

  // Nor can a late copy of anything else vouch for a place that may be down.
  claim if @is_up(instruction.place) {
    (old self).is_up(instruction.place) or (old self).is_awaited(instruction)
  }

  // It changes no report, and neither issues nor confirms any other instruction.
  claim changes_only_booking(old self, self, instruction.place)
  claim if succeeds {
    before = (old @bookings)[instruction.place]
    after = @bookings[instruction.place]
    after == Booking { ..before, history: after.history }
      and after.history.entries.size == before.history.entries.size
  }

  claim if succeeds {
    every number, before in (old @bookings)[instruction.place].history.entries {
      number == instruction.number
        or @bookings[instruction.place].history.entries.get(number) == before
    }
  }

  // This isn't `scheduled_booking`, since an unscheduled place's withdrawal has to be confirmed.
  edit booking = @bookings.get(instruction.place) else fail :not_scheduled(instruction.place)
  entry = booking.history.entries.get(instruction.number) else fail :unknown_instruction
  if entry.action != instruction.action { fail :unknown_instruction }

  // A time that's too early would shorten an exclusive period. A pending instruction is refused, as
  // it will be given again. Any other won't be, so it's recorded as done when it was issued.
  is_last = instruction.number == booking.history.entries.size - 1
  if at < entry.issued_at and is_last and booking.history.is_pending() {
    fail :confirmed_too_early(issued_at: entry.issued_at)
  }

  // Nor is anything dated before the place's first publication, which would move a period's start,
  // or before an earlier one that has put the place back, which would move the time that it went
  // on.
  floor = booking.history.up_since(instruction.number) else booking.history.first_published()
  since_published = max(at, floor else at)
  booking.history.confirm(instruction.number, max(since_published, entry.issued_at))
}

// Has the next poll publish or withdraw afresh every place that has ever been scheduled. Call it
// after restoring a snapshot that may be older than something that was carried out. First repeat
// the reports that the snapshot lacks, or it will miss the places that they scheduled, and what
// they took down will go back up. Teasers come down until their editions are confirmed again.
export fn Scheduler.reissue(edit self) {
  claim identical(self, Scheduler { ..old self, bookings: @bookings })
  claim every place, _ in old @bookings { @bookings.has(place) }
  claim every place, after in @bookings {
    (old @bookings).get(place) is some(before)
      and after == Booking { ..before, history: after.history }
      and after.history.entries == before.history.entries
      and after.history.is_in_doubt()
      and not after.history.is_live()
  }

  for _, edit booking in @bookings { booking.history.lose_track() }
}

// Whether a place is confirmed to be up, and hasn't been told to come down since.
export fn Scheduler.is_live(self, place: Place) -> Bool {
  claim result == @is_up(place)

  @bookings.get(place) is some(booking) and booking.history.is_live()
}

// The places that may be showing something, whether or not that's confirmed. A publication in one
// of them may be all that removes a lapsed picture, so it's as pressing as a replacement.
export fn Scheduler.possibly_live(self) -> List<Place> {
  claim every place in result {
    @bookings.get(place) is some(booking) and is_owed(booking.history, none)
  }

  claim every place, booking in @bookings {
    if is_owed(booking.history, none) { result.has(place) }
  }

  var places = List<Place>()
  for place, booking in @bookings {
    if booking.history.may_be_live() { places.push(place) }
  }

  places.sort_by_int(place => @position_of(place))
  places
}

// The places that need a new instruction, each with what it should show.
fn Scheduler.changes(self, now: Moment) -> Map<Place, Content?> {
  claim every place, wanted in result { @bookings.has(place) and @is_right(place, wanted, now) }
  claim every place, booking in @bookings {
    result.has(place) or @is_right(place, booking.history.target(), now)
  }

  claim every place, booking in @bookings {
    if result.get(place) is some(wanted) {
      is_owed(booking.history, wanted)
    } else {
      not booking.history.is_in_doubt()
    }
  }

  var changes = Map<Place, Content?>()
  for place, booking in @bookings {
    wanted = @decision(place, booking, now).content()
    if booking.history.needs_instruction(wanted, now) { changes[place] = wanted }
  }

  changes
}

fn Scheduler.issue(edit self, changes: Map<Place, Content?>, now: Moment) {
  claim identical(self, Scheduler { ..old self, bookings: @bookings })
  claim every place, _ in old @bookings { @bookings.has(place) }
  claim every place, after in @bookings {
    (old @bookings).get(place) is some(before)
      and if changes.get(place) is some(wanted) {
        is_told(before, after, wanted, now)
      } else {
        after == before
      }
  }

  for place, wanted in changes {
    invariant identical(self, Scheduler { ..old self, bookings: @bookings })
    invariant every other, _ in old @bookings { @bookings.has(other) }
    invariant every other, after in @bookings {
      (old @bookings).get(other) is some(before)
        and if changes.get(other) is some(content) and not _rest.has(other) {
          is_told(before, after, content, now)
        } else {
          after == before
        }
    }

    edit booking = @bookings.get(place) else panic("only a booked place can change")
    booking.history.issue(wanted, now)
  }
}

// A booking has been given one instruction, to show `wanted`. Only a withdrawal stops it being
// live.
spec fn is_told(before: Booking, after: Booking, wanted: Content?, now: Moment) -> Bool {
  is_only_instructed(before, after, now)
    and after.kept_time == before.kept_time
    and after.history.target() == wanted
    and after.history.is_pending()
    and not after.history.is_in_doubt()
    and after.history.is_live() == (before.history.is_live() and wanted is not none)
}

fn Scheduler.pending(self) -> List<Instruction> {
  claim every given in result { @is_awaited(given) }
  claim every place, booking in @bookings {
    if booking.history.is_pending() {
      any given in result { given.place == place }
    }
  }

  var pending = List<Instruction>()
  for place, booking in @bookings {
    if not booking.history.is_pending() { continue }
    number = booking.history.entries.size - 1
    pending.push(Instruction { place, number, action: booking.history.entries[number].action })
  }

  pending.sort_by_int(given => @position_of(given.place))
  pending
}

// What may no longer be shown is dealt with before anything new goes up, and a teaser comes down
// before its edition does.
fn urgency(instruction: Instruction) -> Int {
  match instruction.action {
    :withdraw => if instruction.place.kind is :teaser(_) { 0 } else { 1 }
    :replace(_) => 2
    :publish(_) => 3
  }
}
