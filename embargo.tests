import codec

const ocean = Place { story: "reef", title: "ocean" }
const travel = Place { story: "reef", title: "travel" }
const weekend = Place { story: "reef", title: "weekend" }
const ocean_teaser = Place { ..ocean, kind: :teaser(name: "front") }
const travel_teaser = Place { ..travel, kind: :teaser(name: "front") }

fn hour(count: Int) -> Moment { Moment.epoch() + 1h * count }

fn text_only(revision: Id) -> Content { Content { revision, pictures: [] } }

const publish_r1 = Action.publish(text_only("r1"))

// A story with two revisions, of which r1 is approved for each place.
fn approved_in(places: [Place]) -> Scheduler {
  var scheduler = Scheduler.new()
  scheduler.add_story("reef")
  scheduler.add_revision("reef", Revision { id: "r1" })
  scheduler.add_revision("reef", Revision { id: "r2" })
  for place in places {
    scheduler.schedule(place, Window {})
    scheduler.approve(place, "r1")
  }

  scheduler
}

// The same story, embargoed until hour 10.
fn embargoed_in(places: [Place]) -> Scheduler {
  var scheduler = approved_in(places)
  scheduler.set_embargo("reef", "journal", hour(10))
  scheduler
}

// Gives ocean the story to itself for a period.
fn Scheduler.ocean_first(take self, period: Duration) -> Scheduler {
  @set_exclusive("reef", Exclusive { title: "ocean", period })
  self
}

// Ocean's approved revision has one slot. Its picture is licensed until hour 10, and its fallback
// until hour 20.
fn illustrated(is_optional: Bool = false) -> Scheduler {
  var scheduler = approved_in([ocean])
  slot = Slot { pictures: ["agency", "staff"], is_optional }
  scheduler.add_revision("reef", Revision { id: "art", slots: [slot] })
  scheduler.approve(ocean, "art")
  scheduler.set_license("agency", "deal", ocean_license(0, 10))
  scheduler.set_license("staff", "deal", ocean_license(0, 20))
  scheduler
}

// The same, with a revision that needs both pictures approved instead.
fn with_spread() -> Scheduler {
  var scheduler = illustrated()
  slots: List<Slot> = [Slot { pictures: ["staff"] }, Slot { pictures: ["agency"] }]
  scheduler.add_revision("reef", Revision { id: "spread", slots })
  scheduler.approve(ocean, "spread")
  scheduler
}

fn ocean_license(from: Int, until: Int) -> License {
  License { titles: ["ocean"], window: Window { from: hour(from), until: hour(until) } }
}

fn pictured(picture: Id?) -> Content { Content { revision: "art", pictures: [picture] } }

// Polls, and confirms every instruction at once.
fn Scheduler.run(edit self, now: Moment) -> List<(Place, Action)> {
  instructions = @poll(now)
  for instruction in instructions { @confirm(instruction, now) }
  instructions.map(instruction => (instruction.place, instruction.action))
}

fn Scheduler.poll_one(edit self, now: Moment) -> Instruction {
  instructions = @poll(now)
  expect instructions.size == 1
  instructions[0]
}

fn held_until(end: Moment?) -> Decision { :hold(:exclusive(title: "ocean", until: end)) }

test "a restored scheduler remembers its exclusive periods and unconfirmed instructions" {
  var scheduler = approved_in([ocean, ocean_teaser, travel]).ocean_first(24h)
  _ = scheduler.run(hour(0))
  tease = scheduler.poll_one(hour(1))

  var restored = restore(scheduler.save())
  expect restored.poll(hour(23)) == [tease]
  restored.confirm(tease, hour(23))
  expect restored.run(hour(24)) == [(travel, publish_r1)]
}

test "a snapshot that's cut short is refused" {
  snapshot = illustrated().save()
  for size in 0..snapshot.size { expect restore(snapshot[..size]) fails :unreadable_snapshot }
}

test "a snapshot with any one byte changed, dropped or added is refused" {
  var scheduler = illustrated().ocean_first(24h)
  _ = scheduler.run(hour(0))
  scheduler.set_embargo("reef", "court", hour(5))
  snapshot = scheduler.save()
  expect restore(snapshot) == scheduler

  for at in 0..snapshot.size {
    expect restore(snapshot[..at] + snapshot[at + 1..]) fails :unreadable_snapshot
    expect restore(snapshot[..at + 1] + snapshot[at..]) fails :unreadable_snapshot
    for bits in 1..=255 {
      var damaged = copy snapshot
      damaged[at] ^= u8(bits)
      expect restore(damaged) fails :unreadable_snapshot
    }
  }
}

test "a snapshot with a right checksum and unreadable contents is refused" {
  expect restore(seal("not a scheduler")) fails :unreadable_snapshot
}

// These are the titles in the two oldest snapshots.
const alpha = Place { story: "reef", title: "alpha" }
const beta = Place { story: "reef", title: "beta" }

// Saved by the first release: alpha is live, and has since been embargoed until hour 5.
const first_release_hex = "8382202c37d8d0817faf6062836c2d552f503b45616c7068614472656566c0190583af"
  + "1674a0aecb82b815fa9be0e082d85dd8f44272316082abed65f1a1035f219beabffa00"
  + "c1c817828eb9c4da4272316000c0c66762447265656683d44949de37f2e06442723182"
  + "d85dd8f44272316042723282d85dd8f4427232606245636f7572741c0034e23004"

test "a snapshot that's already stored is restored if it has a checksum, and not otherwise" {
  snapshot = codec.from_hex("454d4231117a4770" + first_release_hex) else panic("not hex")
  expect restore(snapshot[8..]) fails :unreadable_snapshot
  var restored = restore(snapshot)
  expect restored.run(hour(1)) == [(alpha, :withdraw)]
  expect restored.run(hour(5)) == [(alpha, publish_r1)]
}

test "a snapshot with no checksum is refused, whatever it holds" {
  scheduler = each(Scheduler.new(), illustrated(), approved_in([ocean, travel]).ocean_first(24h))
  snapshot = scheduler.save()
  expect snapshot[8..] == bytes.encode(scheduler)
  expect restore(snapshot[8..]) fails :unreadable_snapshot
  expect restore(snapshot) == scheduler
}

// Saved while periods ran on the calendar. Alpha has a day's exclusive, and was up from hour 0 to
// hour 1, and again from hour 20. Beta went up at hour 24.
const calendar_period_hex =
  "454d42311c6c55a98382202c37d8d0817faf6064836c2d552f503b45616c7068614472656566c019"
    + "0583af1674a0aecb82b815fa9be0e082d85dd8f44272316082abed65f1a3035f219beabffa00c1c8"
    + "17828eb9c4da42723160001b00a493d6c0399c1b00a493d61c00d088c310c1c817828eb9c4da4272"
    + "31601c00d088c310c0c667836c2d552f503b44626574614472656566c0190583af1674a0aecb82b8"
    + "15fa9be0e082d85dd8f44272316082abed65f1a1035f219beabffa1c0060d71d14c1c817828eb9c4"
    + "da427231601c0060d71d14c0c66762447265656683d44949de37f2826c2dcdde45616c7068611c00"
    + "60d71d146442723182d85dd8f44272316042723282d85dd8f44272326060"

test "an older snapshot's period counts only its time up, which can take a sister down" {
  var restored = restore(codec.from_hex(calendar_period_hex) else panic("not hex"))
  expect restored.run(hour(25)) == [(beta, :withdraw)]

  just_before = hour(43) - 1us
  expect restored.run(just_before) == []
  expect restored.decide(beta, just_before) == :hold(:exclusive(title: "alpha", until: hour(43)))
  expect restored.next_deadline(just_before) == hour(43)
  expect restored.run(hour(43)) == [(beta, publish_r1)]
}

fn withdrawn(at: Int, place: Place, reason: Reason) -> Change {
  Change { at: hour(at), place, action: :withdraw, reason }
}

fn held(place: Place, reason: Reason) -> Hold { Hold { place, reason } }

const four_places: List<Place> = [ocean, travel, travel_teaser, weekend]

// Just these places go up as the embargo lifts, and nothing is held.
fn launch_of(places: [Place]) -> Forecast {
  changes = places.map(place => Change { at: hour(10), place, action: publish_r1 })
  Forecast { changes, held: [] }
}

test "an unscheduled place is no longer held, and calls that name it are refused" {
  var scheduler = embargoed_in(four_places)
  scheduler.revoke_approval(weekend, "r1")
  expect scheduler.forecast(hour(0), hour(100)).held == [held(weekend, :not_approved)]
  scheduler.unschedule(weekend)
  expect scheduler.forecast(hour(0), hour(100)) == launch_of([ocean, travel, travel_teaser])

  snapshot = scheduler.save()
  expect scheduler.decide(weekend, hour(10)) fails :not_scheduled(_)
  expect scheduler.approve(weekend, "r1") fails :not_scheduled(_)
  expect scheduler.revoke_approval(weekend, "r1") fails :not_scheduled(_)
  expect scheduler.unschedule(weekend) fails :not_scheduled(_)
  expect scheduler.save() == snapshot
}

test "an edition's teasers are unscheduled with it, and that lasts through a snapshot" {
  var scheduler = embargoed_in(four_places)
  scheduler.unschedule(travel)
  scheduler = restore(scheduler.save())
  expect scheduler.decide(travel_teaser, hour(10)) fails :not_scheduled(_)
  expect scheduler.forecast(hour(0), hour(0)).held
    == [held(ocean, :embargoed), held(weekend, :embargoed)]

  expect scheduler.poll(hour(10)) == [
    Instruction { place: ocean, number: 0, action: publish_r1 },
    Instruction { place: weekend, number: 0, action: publish_r1 },
  ]
}

test "unscheduling a teaser leaves its edition" {
  var scheduler = embargoed_in(four_places)
  scheduler.unschedule(travel_teaser)
  expect scheduler.forecast(hour(0), hour(100)) == launch_of([ocean, travel, weekend])
}

test "a teaser goes alone, and an edition takes every one of its own" {
  sidebar = Place { ..travel, kind: :teaser(name: "sidebar") }
  var scheduler = approved_in([travel_teaser, travel, sidebar, ocean, ocean_teaser])
  gone = each(travel_teaser, travel)
  scheduler.unschedule(gone)
  left: List<Place> = if gone == travel {
    [ocean, ocean_teaser]
  } else {
    [travel, ocean, sidebar, ocean_teaser]
  }

  expect scheduler.forecast(hour(10), hour(100)) == launch_of(left)
}

test "unscheduling refuses an unknown story, and an edition that has only a teaser" {
  food = Place { story: "reef", title: "food" }
  food_teaser = Place { ..food, kind: :teaser(name: "front") }
  var scheduler = embargoed_in(four_places)
  expect scheduler.unschedule(Place { ..ocean, story: "reed" }) fails :unknown_story("reed")

  if each(false, true) {
    scheduler.schedule(food, Window {})
    scheduler.unschedule(food)
  }

  scheduler.schedule(food_teaser, Window {})
  expect scheduler.unschedule(food) fails :not_scheduled(_)
  expect scheduler.decide(food_teaser, hour(0)) == :hold(:embargoed)
}

test "an unscheduled edition and its teaser are told to come down until they confirm" {
  var scheduler = embargoed_in(four_places)
  for _ in 0..2 { _ = scheduler.run(hour(10)) }
  scheduler.unschedule(travel)
  if each(false, true) { scheduler = restore(scheduler.save()) }
  expect scheduler.forecast(hour(11), hour(100)) == Forecast {
    changes: [withdrawn(11, travel_teaser, :not_scheduled), withdrawn(11, travel, :not_scheduled)],
    held: [],
  }

  expect scheduler.poll(hour(11)).size == 2
  expect scheduler.possibly_live() == [ocean, travel, travel_teaser, weekend]
  expect scheduler.run(hour(12)) == [(travel_teaser, :withdraw), (travel, :withdraw)]
  expect scheduler.run(hour(12)) == []
  expect scheduler.possibly_live() == [ocean, weekend]
}

test "an unscheduled place's awaited publication is withdrawn, and again if it may have landed" {
  var scheduler = approved_in([ocean])
  slow = scheduler.poll_one(hour(0))
  scheduler.unschedule(ocean)
  expect scheduler.run(hour(1)) == [(ocean, :withdraw)]
  if each(true, false) { scheduler.confirm(slow, hour(2)) } else { scheduler.reissue() }
  expect scheduler.run(hour(2)) == [(ocean, :withdraw)]
}

test "a place that's scheduled again has no approval or teasers, and comes last" {
  var scheduler = embargoed_in(four_places)
  scheduler.unschedule(travel)
  scheduler.schedule(travel, Window {})
  if each(false, true) { scheduler = restore(scheduler.save()) }
  expect scheduler.decide(travel, hour(10)) == :hold(:not_approved)
  scheduler.approve(travel, "r1")
  expect scheduler.forecast(hour(0), hour(100)) == launch_of([ocean, weekend, travel])
}

test "a live place that's scheduled again before a poll comes down, and its numbers go on" {
  var scheduler = approved_in([ocean])
  _ = scheduler.run(hour(0))
  scheduler.unschedule(ocean)
  scheduler.schedule(ocean, Window {})
  expect scheduler.poll(hour(1)) == [Instruction { place: ocean, number: 1, action: :withdraw }]
}

// Saved before time was kept. Ocean has a 48-hour exclusive, and was up from hour 10 until its
// dates ended at hour 20. Weekend, travel and travel's teaser went up at hour 58, in that order.
const finished_ocean_hex =
  "454d4231993f7c488382202c37d8d0817faf6068836c2d552f503b456f6365616e4472656566c0190584af1674"
    + "a0aecbd5f382b815fa9be01c00d088c31082d85dd8f44272316082abed65f1a2035f219beabffa1c0068c46108"
    + "c1c817828eb9c4da427231601c0068c461081c00d088c310c0399c1c00d088c310c0c66701836c2d552f503b47"
    + "7765656b656e644472656566c0190584af1674a0aecbd5f382b815fa9be0e082d85dd8f44272316082abed65f1"
    + "a1035f219beabffa1c0028739d30c1c817828eb9c4da427231601c0028739d30c0c66701836c2d552f503b4674"
    + "726176656c4472656566c0190584af1674a0aecbd5f382b815fa9be0e082d85dd8f44272316082abed65f1a103"
    + "5f219beabffa1c0028739d30c1c817828eb9c4da427231601c0028739d30c0c66701836c2d552f503b46747261"
    + "76656c4472656566c19ab84566726f6e7484af1674a0aecbd5f382b815fa9be0e082d85dd8f44272316082abed"
    + "65f1a1035f219beabffa1c0028739d30c1c817828eb9c4da427231601c0028739d30c0c6670162447265656683"
    + "d44949de37f2826c2dcdde456f6365616e1c00c0ae3b286242723182d85dd8f44272316060"

fn older_snapshot() -> Scheduler {
  restore(codec.from_hex(finished_ocean_hex) else panic("not hex"))
}

test "an older snapshot keeps time from its first poll" {
  var scheduler = older_snapshot()
  is_polled = each(true, false)
  if is_polled { expect scheduler.run(hour(1000)) == [] }
  scheduler.unschedule(ocean)
  expect scheduler.decide(travel, hour(1000))
    == if is_polled { :show(text_only("r1")) } else { held_until(none) }
}

test "an older snapshot's places keep their order, and its teasers go with their editions" {
  var scheduler = older_snapshot()
  if each(false, true) { scheduler = restore(scheduler.save()) }
  expect scheduler.possibly_live() == [weekend, travel, travel_teaser]
  for place in [weekend, travel] { scheduler.unschedule(place) }
  scheduler.schedule(weekend, Window {})
  expect scheduler.run(hour(60))
    == [(travel_teaser, :withdraw), (travel, :withdraw), (weekend, :withdraw)]
}
