// The instructions that one place has been given, and which of them the system has carried out.

import bytes { Bytes }
import ./terms { Content }

pub type Action =
  // Make the place public with this content, over anything that's there.
  | publish(Content)
  // Change what a live place shows, without taking it down.
  | replace(Content)
  // Take the place down, if it's up.
  | withdraw

pub data Entry { action: Action, issued_at: Moment, confirmed_at: Moment? = none }

// A superseded instruction that's confirmed may have been carried out after the last one, and have
// undone it. The place is then in doubt until it's given a new instruction.
type Doubt = settled | may_be_stale | may_be_down

// An instruction's number is its position here. The last one supersedes all the others.
pub type History { pub readonly entries: List<Entry> = [], doubt: Doubt = :settled }
  claim if @entries.last() is some(last) and last.action is :replace(_) { has_stayed_up(@entries) }

pub History is Bytes

pub fn History.new() -> History {
  claim result.entries.is_empty()

  History {}
}

pub fn Action.content(self) -> Content? {
  claim if result is some(content) {
    self == :publish(content) or self == :replace(content)
  } else {
    self == :withdraw
  }

  match self {
    :publish(content) | :replace(content) => content
    :withdraw => none
  }
}

// When this put its place up, if it's a confirmed publication. A replacement puts nothing up.
pub fn Entry.published_at(self) -> Moment? {
  if @action is :publish(_) { @confirmed_at } else { none }
}

// What the place shows once its last instruction has been carried out.
pub fn History.target(self) -> Content? {
  claim result
    == if @entries.is_empty() { none } else { @entries[@entries.size - 1].action.content() }

  (try @entries.last()).action.content()
}

// Whether the place is confirmed to be up, and hasn't been told to come down since.
pub fn History.is_live(self) -> Bool {
  claim if result { has_stayed_up(@entries) }
  claim if @target() is not none and not @is_pending() and @doubt == :settled { result }

  if @doubt == :may_be_down { return false }
  last = @entries.last() else return false
  match last.action {
    :publish(_) => last.confirmed_at is not none
    :replace(_) => true
    :withdraw => false
  }
}

// Whether the place isn't known to be down.
pub fn History.may_be_live(self) -> Bool {
  @doubt != :settled or @is_pending() or @target() is not none
}

// What being live means, for the claims.
fn has_stayed_up(entries: [Entry]) -> Bool {
  any at, entry in entries {
    entry.action is :publish(_)
      and entry.confirmed_at is not none
      and every later in at..entries.size { entries[later].action is not :withdraw }
  }
}

// The earliest time at which the place is confirmed to have shown anything.
pub fn History.first_published(self) -> Moment? {
  claim every entry in @entries {
    if entry.action is not :withdraw and entry.confirmed_at is some(at) {
      result is some(first) and first <= at
    }
  }

  claim result is none or any entry in @entries {
    entry.action is not :withdraw and entry.confirmed_at == result
  }

  var earliest: Moment? = none
  for entry in @entries {
    if entry.action is :withdraw { continue }
    at = entry.confirmed_at else continue
    earliest = min(earliest else at, at)
  }

  earliest
}

// The earliest date of a publication that was issued before this instruction, and that hasn't been
// withdrawn.
pub fn History.up_since(self, number: Size) -> Moment? {
  claim every at in 0..@entries.size {
    if at < number and is_standing(@entries, at) and @entries[at].confirmed_at is some(date) {
      result is some(since) and since <= date
    }
  }

  claim result is none or any at, entry in @entries {
    at < number and is_standing(@entries, at) and entry.confirmed_at == result
  }

  var earliest: Moment? = none
  for at, entry in @entries {
    if entry.action is :withdraw { earliest = none }
    if at < number and entry.published_at() is some(date) {
      earliest = min(earliest else date, date)
    }
  }

  earliest
}

// This is a publication, and no withdrawal has been issued since.
pub spec fn is_standing(entries: [Entry], at: Int) -> Bool {
  0 <= at < entries.size
    and entries[at].action is :publish(_)
    and every later in at..entries.size { entries[later].action is not :withdraw }
}

// Whether the last instruction has yet to be confirmed.
pub fn History.is_pending(self) -> Bool {
  claim result == (@entries.size > 0 and @entries[@entries.size - 1].confirmed_at is none)

  @entries.last() is some(last) and last.confirmed_at is none
}

pub spec fn History.is_in_doubt(self) -> Bool { @doubt != :settled }

// Whether it takes a new instruction to have the place show `wanted`.
pub fn History.needs_instruction(self, wanted: Content?, now: Moment) -> Bool {
  if @doubt != :settled or @target() != wanted { return true }

  // After the clock has gone back, an honest confirmation of the last one would be too early.
  @is_pending() and now < @entries[@entries.size - 1].issued_at
}

// Issues the instruction that has the place show `wanted`.
pub fn History.issue(edit self, wanted: Content?, now: Moment) {
  @entries.push(Entry { action: action_for(wanted, @is_live()), issued_at: now })
  @doubt = :settled
}

// Records that an instruction was carried out. Its first confirmation dates it. A later one may be
// of a second copy, so it raises the same doubt.
pub fn History.confirm(edit self, number: Size, at: Moment) {
  require number < @entries.size

  if @entries[number].confirmed_at is none { @entries[number].confirmed_at = at }

  done = @entries[number].action.content()
  if done == @target() or @doubt == :may_be_down { return }
  @doubt = if done is none { :may_be_down } else { :may_be_stale }
}

// Records that the place may show anything or nothing, even if it has no instruction on record.
pub fn History.lose_track(edit self) { @doubt = :may_be_down }

fn action_for(wanted: Content?, is_live: Bool) -> Action {
  content = wanted else return :withdraw
  if is_live { :replace(content) } else { :publish(content) }
}
