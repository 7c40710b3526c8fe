// Turns decisions into instructions, and takes the system's word that they've been carried out.

part of embargo

pub data Instruction {
  place: Place,
  // Counts up from 0 for each place. A higher number supersedes a lower one.
  number: Size,
  action: Action,
}

// Returns what the system has to do, in order, to make every place right at this time. An
// instruction is returned again at each poll, until it's confirmed or superseded.
export fn Scheduler.poll(edit self, now: Moment) -> List<Instruction> {
  for place, wanted in @changes(now) {
    edit booking = @bookings.get(place) else panic("only a scheduled place can change")
    booking.history.issue(wanted, now)
  }

  @pending().sorted_by(urgency)
}

// Reports that an instruction was carried out, and when. Repeating a report changes nothing.
export fn Scheduler.confirm(edit self, instruction: Instruction, at: Moment) fails Problem {
  edit booking = @bookings.get(instruction.place) else fail :not_scheduled(instruction.place)
  entry = booking.history.entries.get(instruction.number) else fail :unknown_instruction
  if entry.action != instruction.action { fail :unknown_instruction }

  // A time that's too early would shorten an exclusive period. A pending instruction is refused, as
  // it will be given again. Any other won't be, so it's recorded as done when it was issued.
  is_last = instruction.number == booking.history.entries.size - 1
  if at < entry.issued_at and is_last and booking.history.is_pending() {
    fail :confirmed_too_early(issued_at: entry.issued_at)
  }

  booking.history.confirm(instruction.number, max(at, entry.issued_at))
}

// Whether a place is confirmed to be up, and hasn't been told to come down since.
export fn Scheduler.is_live(self, place: Place) -> Bool {
  @bookings.get(place) is some(booking) and booking.history.is_live()
}

// The places that need a new instruction, each with what it should show.
fn Scheduler.changes(self, now: Moment) -> Map<Place, Content?> {
  var changes = Map<Place, Content?>()
  for place, booking in @bookings {
    wanted = @decision(place, booking, now).content()
    if booking.history.needs_instruction(wanted, now) { changes[place] = wanted }
  }

  changes
}

fn Scheduler.pending(self) -> List<Instruction> {
  var pending = List<Instruction>()
  for place, booking in @bookings {
    if not booking.history.is_pending() { continue }
    number = booking.history.entries.size - 1
    pending.push(Instruction { place, number, action: booking.history.entries[number].action })
  }

  pending
}

// What may no longer be shown is dealt with before anything new goes up, and a teaser comes down
// before its edition does.
fn urgency(instruction: Instruction) -> Int {
  match instruction.action {
    :withdraw => if instruction.place.kind is :teaser(_) { 0 } else { 1 }
    :replace(_) => 2
    :publish(_) => 3
  }
}
