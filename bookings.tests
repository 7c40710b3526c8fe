// Taking a place off the schedule, and putting it back. periods.tests has what that does to an
// exclusive.

// Just these places go up as the embargo lifts, and nothing is held.
fn launch_of(places: [Place]) -> Forecast {
  changes = places.map(place => Change { at: hour(10), place, action: publish_r1 })
  Forecast { changes, held: [] }
}

// Unscheduling.

test "an unscheduled place is no longer held, and calls that name it are refused" {
  var scheduler = embargoed_in(four_places)
  scheduler.revoke_approval(weekend, "r1")
  expect scheduler.forecast(hour(0), hour(100)).held == [held(weekend, :not_approved)]
  scheduler.unschedule(weekend)
  expect scheduler.forecast(hour(0), hour(100)) == launch_of([ocean, travel, travel_teaser])

  snapshot = scheduler.save()
  expect scheduler.decide(weekend, hour(10)) fails :not_scheduled(_)
  expect scheduler.approve(weekend, "r1") fails :not_scheduled(_)
  expect scheduler.revoke_approval(weekend, "r1") fails :not_scheduled(_)
  expect scheduler.unschedule(weekend) fails :not_scheduled(_)
  expect scheduler.save() == snapshot
}

test "unscheduling refuses an unknown story, and an edition that has only a teaser" {
  food = Place { story: "reef", title: "food" }
  food_teaser = Place { ..food, kind: :teaser(name: "front") }
  var scheduler = embargoed_in(four_places)
  expect scheduler.unschedule(Place { ..ocean, story: "reed" }) fails :unknown_story("reed")

  if each(false, true) {
    scheduler.schedule(food, Window {})
    scheduler.unschedule(food)
  }

  scheduler.schedule(food_teaser, Window {})
  expect scheduler.unschedule(food) fails :not_scheduled(_)
  expect scheduler.decide(food_teaser, hour(0)) == :hold(:embargoed)
}

test "an edition's teasers are unscheduled with it, and that lasts through a snapshot" {
  var scheduler = embargoed_in(four_places)
  scheduler.unschedule(travel)
  scheduler = restore(scheduler.save())
  expect scheduler.decide(travel_teaser, hour(10)) fails :not_scheduled(_)
  expect scheduler.forecast(hour(0), hour(0)).held
    == [held(ocean, :embargoed), held(weekend, :embargoed)]

  expect scheduler.poll(hour(10)) == [
    Instruction { place: ocean, number: 0, action: publish_r1 },
    Instruction { place: weekend, number: 0, action: publish_r1 },
  ]
}

test "unscheduling a teaser leaves its edition" {
  var scheduler = embargoed_in(four_places)
  scheduler.unschedule(travel_teaser)
  expect scheduler.forecast(hour(0), hour(100)) == launch_of([ocean, travel, weekend])
}

test "a teaser goes alone, and an edition takes every one of its own" {
  sidebar = Place { ..travel, kind: :teaser(name: "sidebar") }
  var scheduler = approved_in([travel_teaser, travel, sidebar, ocean, ocean_teaser])
  gone = each(travel_teaser, travel)
  scheduler.unschedule(gone)
  left: List<Place> = if gone == travel {
    [ocean, ocean_teaser]
  } else {
    [travel, ocean, sidebar, ocean_teaser]
  }

  expect scheduler.forecast(hour(10), hour(100)) == launch_of(left)
}

// Coming down.

test "an unscheduled edition and its teaser are told to come down until they confirm" {
  var scheduler = embargoed_in(four_places)
  for _ in 0..2 { _ = scheduler.run(hour(10)) }
  scheduler.unschedule(travel)
  if each(false, true) { scheduler = restore(scheduler.save()) }
  expect scheduler.forecast(hour(11), hour(100)) == Forecast {
    changes: [withdrawn(11, travel_teaser, :not_scheduled), withdrawn(11, travel, :not_scheduled)],
    held: [],
  }

  expect scheduler.poll(hour(11)).size == 2
  expect scheduler.possibly_live() == [ocean, travel, travel_teaser, weekend]
  expect scheduler.run(hour(12)) == [(travel_teaser, :withdraw), (travel, :withdraw)]
  expect scheduler.run(hour(12)) == []
  expect scheduler.possibly_live() == [ocean, weekend]
}

test "an unscheduled place's awaited publication is withdrawn, and again if it may have landed" {
  var scheduler = approved_in([ocean])
  slow = scheduler.poll_one(hour(0))
  scheduler.unschedule(ocean)
  expect scheduler.run(hour(1)) == [(ocean, :withdraw)]
  if each(true, false) { scheduler.confirm(slow, hour(2)) } else { scheduler.reissue() }
  expect scheduler.run(hour(2)) == [(ocean, :withdraw)]
}

// Scheduling again.

test "a place that's scheduled again has no approval or teasers, and comes last" {
  var scheduler = embargoed_in(four_places)
  scheduler.unschedule(travel)
  scheduler.schedule(travel, Window {})
  if each(false, true) { scheduler = restore(scheduler.save()) }
  expect scheduler.decide(travel, hour(10)) == :hold(:not_approved)
  scheduler.approve(travel, "r1")
  expect scheduler.forecast(hour(0), hour(100)) == launch_of([ocean, weekend, travel])
}

test "a live place that's scheduled again before a poll comes down, and its numbers go on" {
  var scheduler = approved_in([ocean])
  _ = scheduler.run(hour(0))
  scheduler.unschedule(ocean)
  scheduler.schedule(ocean, Window {})
  expect scheduler.poll(hour(1)) == [Instruction { place: ocean, number: 1, action: :withdraw }]
}
