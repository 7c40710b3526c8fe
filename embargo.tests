const ocean = Place { story: "reef", title: "ocean" }
const travel = Place { story: "reef", title: "travel" }
const weekend = Place { story: "reef", title: "weekend" }
const ocean_teaser = Place { ..ocean, kind: :teaser(name: "front") }
const travel_teaser = Place { ..travel, kind: :teaser(name: "front") }

fn hour(count: Int) -> Moment { Moment.epoch() + 1h * count }

fn text_only(revision: Id) -> Content { Content { revision, pictures: [] } }

const publish_r1 = Action.publish(text_only("r1"))

// A story with two revisions, of which r1 is approved for each place.
fn approved_in(places: [Place]) -> Scheduler {
  var scheduler = Scheduler.new()
  scheduler.add_story("reef")
  scheduler.add_revision("reef", Revision { id: "r1" })
  scheduler.add_revision("reef", Revision { id: "r2" })
  for place in places {
    scheduler.schedule(place, Window {})
    scheduler.approve(place, "r1")
  }

  scheduler
}

// The same story, embargoed until hour 10.
fn embargoed_in(places: [Place]) -> Scheduler {
  var scheduler = approved_in(places)
  scheduler.set_embargo("reef", "journal", hour(10))
  scheduler
}

// Gives ocean the story to itself for a period.
fn Scheduler.ocean_first(take self, period: Duration) -> Scheduler {
  @set_exclusive("reef", Exclusive { title: "ocean", period })
  self
}

// Ocean's approved revision has one slot. Its picture is licensed until hour 10, and its fallback
// until hour 20.
fn illustrated(is_optional: Bool = false) -> Scheduler {
  var scheduler = approved_in([ocean])
  slot = Slot { pictures: ["agency", "staff"], is_optional }
  scheduler.add_revision("reef", Revision { id: "art", slots: [slot] })
  scheduler.approve(ocean, "art")
  scheduler.set_license("agency", "deal", ocean_license(0, 10))
  scheduler.set_license("staff", "deal", ocean_license(0, 20))
  scheduler
}

// The same, with a revision that needs both pictures approved instead.
fn with_spread() -> Scheduler {
  var scheduler = illustrated()
  slots: List<Slot> = [Slot { pictures: ["staff"] }, Slot { pictures: ["agency"] }]
  scheduler.add_revision("reef", Revision { id: "spread", slots })
  scheduler.approve(ocean, "spread")
  scheduler
}

fn ocean_license(from: Int, until: Int) -> License {
  License { titles: ["ocean"], window: Window { from: hour(from), until: hour(until) } }
}

fn pictured(picture: Id?) -> Content { Content { revision: "art", pictures: [picture] } }

// Polls, and confirms every instruction at once.
fn Scheduler.run(edit self, now: Moment) -> List<(Place, Action)> {
  instructions = @poll(now)
  for instruction in instructions { @confirm(instruction, now) }
  instructions.map(instruction => (instruction.place, instruction.action))
}

fn Scheduler.poll_one(edit self, now: Moment) -> Instruction {
  instructions = @poll(now)
  expect instructions.size == 1
  instructions[0]
}

fn held_until(end: Moment?) -> Decision { :hold(:exclusive(title: "ocean", until: end)) }

fn withdrawn(at: Int, place: Place, reason: Reason) -> Change {
  Change { at: hour(at), place, action: :withdraw, reason }
}

fn held(place: Place, reason: Reason) -> Hold { Hold { place, reason } }

const four_places: List<Place> = [ocean, travel, travel_teaser, weekend]

// Just these places go up as the embargo lifts, and nothing is held.
fn launch_of(places: [Place]) -> Forecast {
  changes = places.map(place => Change { at: hour(10), place, action: publish_r1 })
  Forecast { changes, held: [] }
}

test "an unscheduled place is no longer held, and calls that name it are refused" {
  var scheduler = embargoed_in(four_places)
  scheduler.revoke_approval(weekend, "r1")
  expect scheduler.forecast(hour(0), hour(100)).held == [held(weekend, :not_approved)]
  scheduler.unschedule(weekend)
  expect scheduler.forecast(hour(0), hour(100)) == launch_of([ocean, travel, travel_teaser])

  snapshot = scheduler.save()
  expect scheduler.decide(weekend, hour(10)) fails :not_scheduled(_)
  expect scheduler.approve(weekend, "r1") fails :not_scheduled(_)
  expect scheduler.revoke_approval(weekend, "r1") fails :not_scheduled(_)
  expect scheduler.unschedule(weekend) fails :not_scheduled(_)
  expect scheduler.save() == snapshot
}

test "an edition's teasers are unscheduled with it, and that lasts through a snapshot" {
  var scheduler = embargoed_in(four_places)
  scheduler.unschedule(travel)
  scheduler = restore(scheduler.save())
  expect scheduler.decide(travel_teaser, hour(10)) fails :not_scheduled(_)
  expect scheduler.forecast(hour(0), hour(0)).held
    == [held(ocean, :embargoed), held(weekend, :embargoed)]

  expect scheduler.poll(hour(10)) == [
    Instruction { place: ocean, number: 0, action: publish_r1 },
    Instruction { place: weekend, number: 0, action: publish_r1 },
  ]
}

test "unscheduling a teaser leaves its edition" {
  var scheduler = embargoed_in(four_places)
  scheduler.unschedule(travel_teaser)
  expect scheduler.forecast(hour(0), hour(100)) == launch_of([ocean, travel, weekend])
}

test "a teaser goes alone, and an edition takes every one of its own" {
  sidebar = Place { ..travel, kind: :teaser(name: "sidebar") }
  var scheduler = approved_in([travel_teaser, travel, sidebar, ocean, ocean_teaser])
  gone = each(travel_teaser, travel)
  scheduler.unschedule(gone)
  left: List<Place> = if gone == travel {
    [ocean, ocean_teaser]
  } else {
    [travel, ocean, sidebar, ocean_teaser]
  }

  expect scheduler.forecast(hour(10), hour(100)) == launch_of(left)
}

test "unscheduling refuses an unknown story, and an edition that has only a teaser" {
  food = Place { story: "reef", title: "food" }
  food_teaser = Place { ..food, kind: :teaser(name: "front") }
  var scheduler = embargoed_in(four_places)
  expect scheduler.unschedule(Place { ..ocean, story: "reed" }) fails :unknown_story("reed")

  if each(false, true) {
    scheduler.schedule(food, Window {})
    scheduler.unschedule(food)
  }

  scheduler.schedule(food_teaser, Window {})
  expect scheduler.unschedule(food) fails :not_scheduled(_)
  expect scheduler.decide(food_teaser, hour(0)) == :hold(:embargoed)
}

test "an unscheduled edition and its teaser are told to come down until they confirm" {
  var scheduler = embargoed_in(four_places)
  for _ in 0..2 { _ = scheduler.run(hour(10)) }
  scheduler.unschedule(travel)
  if each(false, true) { scheduler = restore(scheduler.save()) }
  expect scheduler.forecast(hour(11), hour(100)) == Forecast {
    changes: [withdrawn(11, travel_teaser, :not_scheduled), withdrawn(11, travel, :not_scheduled)],
    held: [],
  }

  expect scheduler.poll(hour(11)).size == 2
  expect scheduler.possibly_live() == [ocean, travel, travel_teaser, weekend]
  expect scheduler.run(hour(12)) == [(travel_teaser, :withdraw), (travel, :withdraw)]
  expect scheduler.run(hour(12)) == []
  expect scheduler.possibly_live() == [ocean, weekend]
}

test "an unscheduled place's awaited publication is withdrawn, and again if it may have landed" {
  var scheduler = approved_in([ocean])
  slow = scheduler.poll_one(hour(0))
  scheduler.unschedule(ocean)
  expect scheduler.run(hour(1)) == [(ocean, :withdraw)]
  if each(true, false) { scheduler.confirm(slow, hour(2)) } else { scheduler.reissue() }
  expect scheduler.run(hour(2)) == [(ocean, :withdraw)]
}

test "a place that's scheduled again has no approval or teasers, and comes last" {
  var scheduler = embargoed_in(four_places)
  scheduler.unschedule(travel)
  scheduler.schedule(travel, Window {})
  if each(false, true) { scheduler = restore(scheduler.save()) }
  expect scheduler.decide(travel, hour(10)) == :hold(:not_approved)
  scheduler.approve(travel, "r1")
  expect scheduler.forecast(hour(0), hour(100)) == launch_of([ocean, weekend, travel])
}

test "a live place that's scheduled again before a poll comes down, and its numbers go on" {
  var scheduler = approved_in([ocean])
  _ = scheduler.run(hour(0))
  scheduler.unschedule(ocean)
  scheduler.schedule(ocean, Window {})
  expect scheduler.poll(hour(1)) == [Instruction { place: ocean, number: 1, action: :withdraw }]
}
