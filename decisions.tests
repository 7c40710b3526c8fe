// What a place may show, and why it's held. periods.tests has the exclusives.

// Approvals, embargoes and dates.

test "an approval is for one revision in one title" {
  var scheduler = approved_in([ocean])
  scheduler.schedule(travel, Window {})
  scheduler.add_revision("reef", Revision { id: "r3" })
  expect scheduler.decide(ocean, hour(0)) == :show(text_only("r1"))
  expect scheduler.decide(travel, hour(0)) == :hold(:not_approved)
}

test "revoking an approval leaves a later one, and brings back no earlier one" {
  var scheduler = approved_in([ocean])
  scheduler.approve(ocean, "r2")
  scheduler.revoke_approval(ocean, "r1")
  expect scheduler.decide(ocean, hour(0)) == :show(text_only("r2"))
  scheduler.approve(ocean, "r1")
  scheduler.revoke_approval(ocean, "r1")
  expect scheduler.decide(ocean, hour(0)) == :hold(:not_approved)
}

test "a story waits for the last of its embargoes" {
  var scheduler = approved_in([ocean])
  scheduler.set_embargo("reef", "journal", hour(9))
  scheduler.set_embargo("reef", "court", hour(5))
  scheduler.add_story("reef")
  expect scheduler.decide(ocean, hour(9) - 1us) == :hold(:embargoed)
  expect scheduler.decide(ocean, hour(9)) is :show(_)

  scheduler.set_embargo("reef", "journal", hour(1))
  expect scheduler.decide(ocean, hour(4)) == :hold(:embargoed)
  expect scheduler.decide(ocean, hour(5)) is :show(_)
}

test "an edition runs between its agreed dates" {
  var scheduler = approved_in([ocean])
  scheduler.schedule(ocean, Window { from: hour(2), until: hour(4) })
  expect scheduler.decide(ocean, hour(2) - 1us) == :hold(:window_not_open)
  expect scheduler.decide(ocean, each(hour(2), hour(4) - 1us)) is :show(_)
  expect scheduler.decide(ocean, hour(4)) == :hold(:window_closed)
}

test "when several reasons hold a place, each is given in its turn" {
  var scheduler = illustrated()
  scheduler.set_embargo("reef", "court", hour(2))
  scheduler.set_exclusive("reef", Exclusive { title: "ocean", period: 24h })
  scheduler.schedule(travel_teaser, Window { until: hour(1) })
  expect scheduler.decide(travel_teaser, hour(1)) == :hold(:window_closed)
  scheduler.schedule(travel_teaser, Window { from: hour(3) })
  expect scheduler.decide(travel_teaser, hour(1)) == :hold(:embargoed)
  expect scheduler.decide(travel_teaser, hour(2)) == :hold(:window_not_open)
  expect scheduler.decide(travel_teaser, hour(3)) == :hold(:exclusive(title: "ocean", until: none))
  scheduler.set_exclusive("reef", none)
  expect scheduler.decide(travel_teaser, hour(3)) == :hold(:not_approved)
  scheduler.approve(travel_teaser, "art")
  expect scheduler.decide(travel_teaser, hour(3)) == :hold(:unlicensed(picture: "agency"))
  scheduler.approve(travel_teaser, "r1")
  expect scheduler.decide(travel_teaser, hour(3)) == :hold(:story_not_live)
}

// Pictures.

test "a lapsed picture gives way to its fallback, and then holds the edition" {
  scheduler = illustrated()
  expect scheduler.decide(ocean, hour(10) - 1us) == :show(pictured("agency"))
  expect scheduler.decide(ocean, hour(10)) == :show(pictured("staff"))
  expect scheduler.decide(ocean, hour(each(-1, 20))) == :hold(:unlicensed(picture: "agency"))
}

test "an optional picture is dropped, and the edition stays" {
  expect illustrated(is_optional: true).decide(ocean, hour(20)) == :show(pictured(none))
}

test "a hold names the picture that stops the edition" {
  scheduler = with_spread()
  expect scheduler.decide(ocean, hour(10)) == :hold(:unlicensed(picture: "agency"))
}

test "a license covers only the titles that it names" {
  var scheduler = illustrated()
  scheduler.schedule(travel, Window {})
  scheduler.approve(travel, "art")
  expect scheduler.decide(travel, hour(1)) is :hold(:unlicensed(_))
}

test "a renewal that starts as a license ends leaves no gap" {
  var scheduler = illustrated()
  scheduler.set_license("agency", "renewal", ocean_license(10, 30))
  expect scheduler.decide(ocean, hour(each(9, 10, 29))) == :show(pictured("agency"))
}

test "revoking a license affects only its own picture" {
  var scheduler = illustrated()
  for _ in 0..2 { scheduler.revoke_license("agency", "deal") }
  expect scheduler.revoke_license("staff", "dael") fails :unknown_license("dael")
  expect scheduler.revoke_license("stuff", "deal") fails :unknown_license("deal")
  expect scheduler.decide(ocean, hour(1)) == :show(pictured("staff"))
}

test "a license under a mistyped id is a second one, and doesn't shorten the first" {
  var scheduler = embargoed_in([ocean, travel])
  scheduler.add_revision("reef", Revision { id: "art", slots: [Slot { pictures: ["a.jpg"] }] })
  scheduler.approve(ocean, "art")
  scheduler.set_license("a.jpg", "contract-1", ocean_license(0, 168))
  expect scheduler.run(hour(10)) == [(ocean, :publish(pictured("a.jpg"))), (travel, publish_r1)]
  scheduler.set_license("a.jpg", "Contract-1", ocean_license(0, 24))
  expect scheduler.run(hour(24)) == []
  expect scheduler.run(hour(168)) == [(ocean, :withdraw)]
}
