// What a poll gives, and what a confirmation does.

// Polls.

test "an edition is published, replaced, withdrawn and published again as its rights change" {
  var scheduler = illustrated()
  expect scheduler.run(hour(0)) == [(ocean, :publish(pictured("agency")))]
  expect scheduler.run(hour(9)) == []
  expect scheduler.run(hour(10)) == [(ocean, :replace(pictured("staff")))]
  expect scheduler.run(hour(20)) == [(ocean, :withdraw)]
  expect scheduler.run(hour(21)) == []
  scheduler.set_license("agency", "renewal", ocean_license(22, 30))
  expect scheduler.run(hour(22)) == [(ocean, :publish(pictured("agency")))]
}

test "an instruction is repeated until it's confirmed" {
  var scheduler = approved_in([ocean])
  publish = scheduler.poll_one(hour(0))
  expect scheduler.poll(hour(1)) == [publish] and not scheduler.is_live(ocean)
  scheduler.confirm(publish, hour(1))
  expect scheduler.poll(hour(2)) == [] and scheduler.is_live(ocean)
}

test "an unconfirmed publication is withdrawn too, since it may have happened" {
  var scheduler = approved_in([ocean])
  _ = scheduler.poll(hour(0))
  scheduler.set_embargo("reef", "court", hour(5))
  expect scheduler.poll(hour(1)) == [Instruction { place: ocean, number: 1, action: :withdraw }]
}

test "a place is possibly live from its publication's issue until it's known to be down" {
  var scheduler = approved_in([ocean])
  expect scheduler.possibly_live() == []
  slow = scheduler.poll_one(hour(0))
  expect scheduler.possibly_live() == [ocean]
  scheduler.revoke_approval(ocean, "r1")
  withdraw = scheduler.poll_one(hour(1))
  expect scheduler.possibly_live() == [ocean]
  scheduler.confirm(withdraw, hour(1))
  expect scheduler.possibly_live() == []
  scheduler.confirm(slow, hour(2))
  expect scheduler.possibly_live() == [ocean]
}

test "only what's confirmed to be live is replaced" {
  var scheduler = approved_in([ocean])
  _ = scheduler.poll(hour(0))
  scheduler.approve(ocean, "r2")
  expect scheduler.run(hour(1)) == [(ocean, :publish(text_only("r2")))]
  scheduler.approve(ocean, "r1")
  expect scheduler.run(hour(2)) == [(ocean, :replace(text_only("r1")))]
}

test "withdrawals come before publications" {
  var scheduler = approved_in([ocean, travel])
  scheduler.schedule(ocean, Window { from: hour(1) })
  scheduler.schedule(travel, Window { until: hour(1) })
  _ = scheduler.run(hour(0))
  expect scheduler.run(hour(1)) == [(travel, :withdraw), (ocean, publish_r1)]
}

test "replacements come before publications" {
  var scheduler = approved_in([ocean, travel])
  scheduler.schedule(ocean, Window { from: hour(1) })
  _ = scheduler.run(hour(0))
  scheduler.approve(travel, "r2")
  expect scheduler.run(hour(1)) == [(travel, :replace(text_only("r2"))), (ocean, publish_r1)]
}

// Teasers.

test "a teaser goes up once its edition is confirmed, and comes down before it" {
  var scheduler = approved_in([ocean, ocean_teaser])
  scheduler.schedule(ocean, Window { until: hour(5) })
  scheduler.approve(ocean_teaser, "r2")
  publish = scheduler.poll_one(hour(0))
  expect scheduler.decide(ocean_teaser, hour(1)) == :hold(:story_not_live)
  scheduler.confirm(publish, hour(1))
  expect scheduler.run(hour(1)) == [(ocean_teaser, :publish(text_only("r2")))]
  expect scheduler.run(hour(5)) == [(ocean_teaser, :withdraw), (ocean, :withdraw)]
}

test "a teaser stays up while its edition's picture is being replaced" {
  var scheduler = illustrated()
  scheduler.schedule(ocean_teaser, Window {})
  scheduler.approve(ocean_teaser, "r2")
  for now in [0, 1] { _ = scheduler.run(hour(now)) }
  for now in [10, 11] { expect scheduler.poll_one(hour(now)).action is :replace(_) }
  expect scheduler.is_live(ocean_teaser)
}

test "a teaser's own pictures need licenses" {
  var scheduler = illustrated()
  scheduler.approve(ocean, "r1")
  scheduler.schedule(ocean_teaser, Window {})
  scheduler.approve(ocean_teaser, "art")
  for now in [0, 1] { _ = scheduler.run(hour(now)) }
  expect scheduler.run(hour(20)) == [(ocean_teaser, :withdraw)]
}

test "a story that's live in one title isn't teased in another" {
  var scheduler = approved_in([ocean, travel_teaser])
  _ = scheduler.run(hour(0))
  expect scheduler.run(hour(1)) == []
}

// Late, repeated and false confirmations.

test "a publication that's confirmed after its withdrawal is withdrawn again, once each time" {
  var scheduler = approved_in([ocean])
  slow = scheduler.poll_one(hour(0))
  scheduler.revoke_approval(ocean, "r1")
  expect scheduler.run(hour(1)) == [(ocean, :withdraw)]
  for now in [2, 3] {
    scheduler.confirm(slow, hour(now))
    expect scheduler.run(hour(now)) == [(ocean, :withdraw)]
    expect scheduler.run(hour(now)) == []
  }
}

test "a second copy of a publication is undone, if it's carried out after the withdrawal" {
  // With no gap, not even its time tells the second confirmation from a repeat of the first.
  gap = each(0, 1)
  var scheduler = approved_in([ocean])
  first = scheduler.poll_one(hour(0))
  second = scheduler.poll_one(hour(0))
  scheduler.confirm(first, hour(0))
  scheduler.revoke_approval(ocean, "r1")
  expect scheduler.run(hour(gap)) == [(ocean, :withdraw)]
  scheduler.confirm(second, hour(2 * gap))
  expect scheduler.run(hour(2 * gap)) == [(ocean, :withdraw)]
  expect scheduler.run(hour(2 * gap)) == []
}

test "a second copy of a withdrawal is undone, and the teaser waits for that" {
  var scheduler = approved_in([ocean, ocean_teaser])
  _ = scheduler.run(hour(0))
  scheduler.set_embargo("reef", "court", hour(2))
  second = scheduler.poll_one(hour(1))
  for now in [1, 2, 2] { _ = scheduler.run(hour(now)) }
  scheduler.confirm(second, hour(3))
  expect scheduler.run(hour(3)) == [(ocean_teaser, :withdraw), (ocean, publish_r1)]
  expect scheduler.run(hour(3)) == [(ocean_teaser, publish_r1)]
}

test "a second copy that brings back a lapsed picture is undone" {
  var scheduler = illustrated()
  second = scheduler.poll_one(hour(0))
  for now in [0, 10] { _ = scheduler.run(hour(now)) }
  scheduler.confirm(second, hour(11))
  expect scheduler.run(hour(11)) == [(ocean, :replace(pictured("staff")))]
}

test "a withdrawal that's confirmed late is followed by a new publication" {
  var scheduler = approved_in([ocean])
  _ = scheduler.run(hour(0))
  scheduler.set_embargo("reef", "court", hour(2))
  slow = scheduler.poll_one(hour(1))
  _ = scheduler.run(hour(2))
  scheduler.confirm(slow, hour(3))
  expect not scheduler.is_live(ocean)
  expect scheduler.run(hour(3)) == [(ocean, publish_r1)]
}

test "a late replacement doesn't make up for a late withdrawal" {
  var scheduler = approved_in([ocean])
  _ = scheduler.run(hour(0))
  scheduler.approve(ocean, "r2")
  replacement = scheduler.poll_one(hour(1))
  scheduler.revoke_approval(ocean, "r2")
  withdrawal = scheduler.poll_one(hour(2))
  scheduler.approve(ocean, "r1")
  _ = scheduler.run(hour(3))

  for late in [withdrawal, replacement] { scheduler.confirm(late, hour(4)) }
  expect not scheduler.is_live(ocean)
  expect scheduler.run(hour(4)) == [(ocean, publish_r1)]
}

test "a confirmation that can't be true is refused" {
  var scheduler = approved_in([ocean])
  publish = scheduler.poll_one(hour(1))
  other_revision = Instruction { ..publish, action: :publish(text_only("r2")) }
  expect scheduler.confirm(other_revision, hour(1)) fails :unknown_instruction
  expect scheduler.confirm(Instruction { ..publish, number: 1 }, hour(1)) fails :unknown_instruction
  expect scheduler.confirm(Instruction { ..publish, place: travel }, hour(1)) fails :not_scheduled(
    _
  )
  expect scheduler.confirm(publish, hour(1) - 1us) fails :confirmed_too_early(_)
  expect scheduler.poll(hour(1)) == [publish]
}

// A wrong clock.

test "a story that went up by a wrong clock comes down when the clock is put right" {
  var scheduler = approved_in([ocean])
  scheduler.set_embargo("reef", "journal", hour(5))
  _ = scheduler.run(hour(1_000_000))
  expect scheduler.run(hour(1)) == [(ocean, :withdraw)]
}

test "an instruction that was issued by a wrong clock is renewed, so that it can be confirmed" {
  var scheduler = approved_in([ocean])
  _ = scheduler.poll(hour(1_000_000))
  expect scheduler.run(hour(1)) == [(ocean, publish_r1)]
}

test "a superseded publication is undone even if the clock went back before it was confirmed" {
  var scheduler = approved_in([ocean])
  slow = scheduler.poll_one(hour(5))
  scheduler.revoke_approval(ocean, "r1")
  expect scheduler.run(hour(3)) == [(ocean, :withdraw)]
  scheduler.confirm(slow, hour(4))
  expect scheduler.run(hour(4)) == [(ocean, :withdraw)]
}

// Recovery.

test "a late copy of an instruction that a crash lost is refused, and reissuing undoes it" {
  var scheduler = illustrated()
  _ = scheduler.run(hour(0))
  var recovered = restore(scheduler.save())
  lost = scheduler.poll_one(hour(10))

  recovered.reissue()
  withdrawal = recovered.poll_one(hour(20))
  expect withdrawal.number == lost.number
  recovered.confirm(withdrawal, hour(20))
  expect recovered.confirm(lost, hour(21)) fails :unknown_instruction
  recovered.reissue()
  expect recovered.run(hour(21)) == [(ocean, :withdraw)]
}

test "recovery withdraws what went up after its snapshot, even if that's now unscheduled" {
  var crashed = embargoed_in([ocean, travel])
  var recovered = restore(crashed.save())
  crashed.schedule(weekend, Window {})
  crashed.approve(weekend, "r1")
  expect crashed.run(hour(10)).size == 3

  recovered.schedule(weekend, Window {})
  recovered.approve(weekend, "r1")
  recovered.set_embargo("reef", "journal", hour(100))
  recovered.unschedule(travel)
  recovered.reissue()
  if each(false, true) { recovered = restore(recovered.save()) }
  possibly_live = recovered.possibly_live()
  expect recovered.run(hour(11)) == [(ocean, :withdraw), (travel, :withdraw), (weekend, :withdraw)]
  expect possibly_live == crashed.possibly_live()
  expect recovered.run(hour(100)) == [(ocean, publish_r1), (weekend, publish_r1)]
}
