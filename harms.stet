// What must never happen to a publisher, where it takes several calls to say so. These functions
// are here to be proved, and Go doesn't see them.

part of embargo

// The site has carried out an instruction, however old and however often before. If what that left
// there isn't right, the next poll says how to put it right.
pub fn late_work_is_put_right(
  take scheduler: Scheduler,
  done: Instruction,
  at: Moment,
  now: Moment,
) -> ProofOnly<Bool> {
  proved require scheduler.has_issued(done)
  claim result

  scheduler.confirm(done, at) catch _ {}  // It holds even if `at` is refused as too early.
  spec confirmed = scheduler
  instructions = scheduler.poll(now)
  spec is_corrected = any given in instructions {
    given.place == done.place and confirmed.is_right(done.place, given.action.content(), now)
  }

  proof_only(is_corrected or confirmed.is_right(done.place, done.action.content(), now))
}

spec fn Scheduler.has_issued(self, instruction: Instruction) -> Bool {
  booking = @bookings.get(instruction.place) else return false
  booking.history.entries.get(instruction.number)?.action == instruction.action
}
