// Forecasts: their changes, the pictures that lapse, the places that are held, and narrowing.

const no_picture = Reason.unlicensed(picture: "agency")

// A story that's embargoed until hour 10, and that ocean has to itself for 48 hours. Its picture is
// licensed until hour 100, and the fallback until hour 200.
fn feature() -> Scheduler {
  var scheduler = embargoed_in([ocean, ocean_teaser, travel]).ocean_first(48h)
  slot = Slot { pictures: ["agency", "freelance"] }
  scheduler.add_revision("reef", Revision { id: "art", slots: [slot] })
  for place in [ocean, travel] { scheduler.approve(place, "art") }
  scheduler.license("agency", Window { until: hour(100) })
  scheduler.license("freelance", Window { until: hour(200) })
  scheduler
}

// All three places have gone up, and been confirmed.
fn live_feature() -> Scheduler {
  var scheduler = feature()
  for at in [10, 10, 58] { _ = scheduler.run(hour(at)) }
  scheduler
}

fn Scheduler.license(edit self, picture: Id, window: Window) {
  @set_license(picture, "deal", License { titles: ["ocean", "travel"], window })
}

fn published(at: Int, place: Place, picture: Id) -> Change {
  Change { at: hour(at), place, action: :publish(pictured(picture)) }
}

fn teased(at: Int) -> Change {
  Change { at: hour(at), place: ocean_teaser, action: publish_r1 }
}

fn replaced(at: Int, place: Place, picture: Id) -> Change {
  Change { at: hour(at), place, action: :replace(pictured(picture)) }
}

fn Change.lapsing(self, lapsed: [Id]) -> Change { Change { ..self, lapsed } }

// Changes.

test "a forecast follows a story from its embargo to its last license, and changes nothing" {
  var scheduler = feature()
  snapshot = scheduler.save()
  forecast = scheduler.forecast(hour(0), hour(300))
  expect forecast.changes == [
    published(10, ocean, "agency"),
    teased(10),
    published(58, travel, "agency"),
    replaced(100, ocean, "freelance").lapsing(["agency"]),
    replaced(100, travel, "freelance").lapsing(["agency"]),
    withdrawn(200, ocean_teaser, :story_not_live),
    withdrawn(200, ocean, no_picture).lapsing(["freelance"]),
    withdrawn(200, travel, no_picture).lapsing(["freelance"]),
  ]

  expect forecast.held
    == [held(ocean, no_picture), held(ocean_teaser, :story_not_live), held(travel, no_picture)]

  expect scheduler.save() == snapshot
  expect scheduler.poll(hour(10))
    == [Instruction { place: ocean, number: 0, action: :publish(pictured("agency")) }]
}

test "a forecast includes its end, and nothing after it" {
  changes = [published(10, ocean, "agency"), teased(10), published(58, travel, "agency")]
  expect feature().forecast(hour(0), hour(58)) == Forecast { changes, held: [] }
  expect feature().forecast(hour(0), hour(58) - 1us) == Forecast {
    changes: changes[..2],
    held: [held(travel, :exclusive(title: "ocean", until: hour(58)))],
  }

  expect feature().forecast(hour(0), hour(0)) == Forecast {
    changes: [],
    held: [held(ocean, :embargoed), held(ocean_teaser, :embargoed), held(travel, :embargoed)],
  }
}

test "nothing is forecast to go up while the first title isn't approved" {
  var scheduler = feature()
  scheduler.revoke_approval(ocean, "art")
  forecast = scheduler.forecast(hour(0), hour(60))
  expect forecast.changes == []
  expect forecast.held == [
    held(ocean, :not_approved),
    held(ocean_teaser, :story_not_live),
    held(travel, :exclusive(title: "ocean", until: none)),
  ]
}

test "a forecast counts the time after the first title's end date" {
  var scheduler = feature()
  scheduler.schedule(ocean, Window { until: hour(24) })
  forecast = scheduler.forecast(hour(0), hour(60))
  expect forecast.changes == [
    published(10, ocean, "agency"),
    teased(10),
    withdrawn(24, ocean_teaser, :story_not_live),
    withdrawn(24, ocean, :window_closed),
    published(58, travel, "agency"),
  ]

  expect forecast.held == []
}

test "a forecast takes an awaited instruction to be confirmed now" {
  var scheduler = feature()
  publication = scheduler.poll_one(hour(10))
  expect scheduler.forecast(hour(15), hour(70)).changes
    == [published(15, ocean, "agency"), teased(15), published(63, travel, "agency")]

  scheduler.confirm(publication, hour(10))
  expect scheduler.forecast(hour(15), hour(70)).changes
    == [teased(15), published(58, travel, "agency")]
}

test "a withdrawal's reason is from before the poll that stops the period" {
  var scheduler = live_feature()
  scheduler.set_exclusive("reef", Exclusive { title: "ocean", period: 72h })
  scheduler.revoke_approval(ocean, "art")
  expect scheduler.forecast(hour(60), hour(60)).changes == [
    withdrawn(60, ocean_teaser, :story_not_live),
    withdrawn(60, ocean, :not_approved),
    withdrawn(60, travel, :exclusive(title: "ocean", until: hour(82))),
  ]
}

test "several stories' changes are in the order that the polls would give them" {
  dune = Place { story: "dune", title: "ocean" }
  var scheduler = approved_in([ocean_teaser, ocean])
  scheduler.add_story("dune")
  scheduler.add_revision("dune", Revision { id: "r1" })
  for place in [dune, travel] {
    scheduler.schedule(place, Window { until: hour(5) })
    scheduler.approve(place, "r1")
  }

  scheduler.schedule(ocean_teaser, Window { until: hour(5) })
  expect scheduler.forecast(hour(0), hour(5)).changes.map(change => change.place)
    == [ocean, dune, travel, ocean_teaser, ocean_teaser, dune, travel]
}

test "a forecast runs through renewals, in whatever order they came, and stops at a gap" {
  var scheduler = feature()
  scheduler.revoke_license("freelance", "deal")
  for (from, until) in [(141, 150), (120, 140), (100, 125), (105, 110), (140, 140)] {
    window = Window { from: hour(from), until: hour(until) }
    scheduler.set_license("agency", "from {from}", License { titles: ["travel"], window })
  }

  expect scheduler.forecast(hour(0), hour(300), title: "travel").changes == [
    published(58, travel, "agency"),
    withdrawn(140, travel, no_picture).lapsing(["agency"]),
    published(141, travel, "agency"),
    withdrawn(150, travel, no_picture).lapsing(["agency"]),
  ]
}

// Lapsed pictures.

test "a withdrawal takes off the confirmed picture, and one that may have replaced it" {
  var scheduler = live_feature()
  expect scheduler.poll(hour(100)).size == 2
  expect scheduler.forecast(hour(200), hour(200)).changes == [
    withdrawn(200, ocean_teaser, :story_not_live),
    withdrawn(200, ocean, no_picture).lapsing(["agency", "freelance"]),
    withdrawn(200, travel, no_picture).lapsing(["agency", "freelance"]),
  ]
}

test "a publication after a reissue takes off a lapsed picture" {
  var scheduler = live_feature()
  scheduler.reissue()
  expect scheduler.forecast(hour(100), hour(100)).changes == [
    withdrawn(100, ocean_teaser, :story_not_live),
    published(100, ocean, "freelance").lapsing(["agency"]),
    published(100, travel, "freelance").lapsing(["agency"]),
    teased(100),
  ]
}

test "with nothing confirmed, every instruction's lapsed pictures are listed, once each" {
  var scheduler = with_spread()
  for revision in ["spread", "art"] {
    scheduler.approve(ocean, revision)
    _ = scheduler.poll(hour(0))
  }

  scheduler.approve(ocean, "r1")
  expect scheduler.forecast(hour(20), hour(20)).changes[0].lapsed == ["staff", "agency"]

  // The approved revision has no pictures, but an earlier one's license still counts.
  expect scheduler.forecast(hour(10), hour(10)).changes[0].lapsed == ["agency"]
}

test "a picture has lapsed in a title, whatever other titles may do with it" {
  var scheduler = live_feature()
  scheduler.set_license("agency", "renewal", License { titles: ["ocean"], window: Window {} })
  expect scheduler.forecast(hour(60), hour(300)).changes == [
    replaced(100, travel, "freelance").lapsing(["agency"]),
    withdrawn(200, travel, no_picture).lapsing(["freelance"]),
  ]
}

// Held places.

test "held places are in the order that they were scheduled, even after a restore" {
  dune = Place { story: "dune", title: "ocean" }
  var scheduler = approved_in([travel_teaser])
  scheduler.add_story("dune")
  for place in [dune, ocean, travel_teaser] { scheduler.schedule(place, Window {}) }
  expect each(scheduler, restore(scheduler.save())).forecast(hour(0), hour(1)).held
    == [held(travel_teaser, :story_not_live), held(dune, :not_approved), held(ocean, :not_approved)]
}

test "a teaser isn't held once its own dates or its edition's have ended, whatever else holds it" {
  var scheduler = feature()
  ended = each(ocean, ocean_teaser)
  scheduler.schedule(ended, Window { until: hour(5) })
  expect scheduler.forecast(hour(0), hour(5) - 1us).held.size == 3
  expect scheduler.forecast(hour(0), hour(5)).held.map(hold => hold.place)
    == if ended == ocean { [travel] } else { [ocean, travel] }
}

test "a forecast's hold names the picture that's missing at its end, though nothing changes then" {
  scheduler = with_spread()
  expect scheduler.forecast(hour(15), hour(19)).held == [held(ocean, no_picture)]
  expect scheduler.forecast(hour(15), hour(20)).held == [held(ocean, :unlicensed(picture: "staff"))]
}

// Narrowing.

test "a sister's own forecast allows for the time that the first title is down" {
  var scheduler = feature()
  scheduler.license("agency", Window { until: hour(20) })
  scheduler.license("freelance", Window { from: hour(30), until: hour(200) })
  story: Id? = each(none, "reef")
  expect scheduler.forecast(hour(0), hour(100), story, "travel")
    == Forecast { changes: [published(68, travel, "freelance")], held: [] }
}

test "a forecast refuses an unknown story, and is empty for a story or a title with no places" {
  var scheduler = feature()
  scheduler.add_story("dune")
  title: Id? = each(none, "ocean", "weekend")
  expect scheduler.forecast(hour(0), hour(300), "reed", title) fails :unknown_story("reed")

  nothing = Forecast { changes: [], held: [] }
  expect scheduler.forecast(hour(0), hour(300), "dune", title) == nothing
  expect scheduler.forecast(hour(0), hour(300), title: "weekend") == nothing
}
