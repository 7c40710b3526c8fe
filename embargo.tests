// The places, settings and helpers that the tests share. Each subject's tests are beside its code,
// as periods.tests is beside periods.stet.

const ocean = Place { story: "reef", title: "ocean" }
const travel = Place { story: "reef", title: "travel" }
const weekend = Place { story: "reef", title: "weekend" }
const ocean_teaser = Place { ..ocean, kind: :teaser(name: "front") }
const travel_teaser = Place { ..travel, kind: :teaser(name: "front") }
const four_places: List<Place> = [ocean, travel, travel_teaser, weekend]

fn hour(count: Int) -> Moment { Moment.epoch() + 1h * count }

fn text_only(revision: Id) -> Content { Content { revision, pictures: [] } }

fn pictured(picture: Id?) -> Content { Content { revision: "art", pictures: [picture] } }

const publish_r1 = Action.publish(text_only("r1"))

fn held_until(end: Moment?) -> Decision { :hold(:exclusive(title: "ocean", until: end)) }

fn withdrawn(at: Int, place: Place, reason: Reason) -> Change {
  Change { at: hour(at), place, action: :withdraw, reason }
}

fn held(place: Place, reason: Reason) -> Hold { Hold { place, reason } }

// A story with two revisions, of which r1 is approved for each place.
fn approved_in(places: [Place]) -> Scheduler {
  var scheduler = Scheduler.new()
  scheduler.add_story("reef")
  scheduler.add_revision("reef", Revision { id: "r1" })
  scheduler.add_revision("reef", Revision { id: "r2" })
  for place in places {
    scheduler.schedule(place, Window {})
    scheduler.approve(place, "r1")
  }

  scheduler
}

// The same story, embargoed until hour 10.
fn embargoed_in(places: [Place]) -> Scheduler {
  var scheduler = approved_in(places)
  scheduler.set_embargo("reef", "journal", hour(10))
  scheduler
}

// Gives ocean the story to itself for a period.
fn Scheduler.ocean_first(take self, period: Duration) -> Scheduler {
  @set_exclusive("reef", Exclusive { title: "ocean", period })
  self
}

// Ocean's approved revision has one slot. Its picture is licensed until hour 10, and its fallback
// until hour 20.
fn illustrated(is_optional: Bool = false) -> Scheduler {
  var scheduler = approved_in([ocean])
  slot = Slot { pictures: ["agency", "staff"], is_optional }
  scheduler.add_revision("reef", Revision { id: "art", slots: [slot] })
  scheduler.approve(ocean, "art")
  scheduler.set_license("agency", "deal", ocean_license(0, 10))
  scheduler.set_license("staff", "deal", ocean_license(0, 20))
  scheduler
}

// The same, with a revision that needs both pictures approved instead.
fn with_spread() -> Scheduler {
  var scheduler = illustrated()
  slots: List<Slot> = [Slot { pictures: ["staff"] }, Slot { pictures: ["agency"] }]
  scheduler.add_revision("reef", Revision { id: "spread", slots })
  scheduler.approve(ocean, "spread")
  scheduler
}

fn ocean_license(from: Int, until: Int) -> License {
  License { titles: ["ocean"], window: Window { from: hour(from), until: hour(until) } }
}

// Polls, and confirms every instruction at once.
fn Scheduler.run(edit self, now: Moment) -> List<(Place, Action)> {
  instructions = @poll(now)
  for instruction in instructions { @confirm(instruction, now) }
  instructions.map(instruction => (instruction.place, instruction.action))
}

fn Scheduler.poll_one(edit self, now: Moment) -> Instruction {
  instructions = @poll(now)
  expect instructions.size == 1
  instructions[0]
}
