// Exclusive periods: when one starts, what stops it, and what counts once its edition has ended.

fn running_since_hour_0() -> Scheduler {
  var scheduler = approved_in([ocean, travel]).ocean_first(48h)
  expect scheduler.run(hour(0)) == [(ocean, publish_r1)]
  scheduler
}

fn Scheduler.take_ocean_down(edit self, now: Int) {
  @revoke_approval(ocean, "r1")
  expect @run(hour(now)) == [(ocean, :withdraw)]
}

fn Scheduler.put_ocean_back(edit self, now: Int) {
  @approve(ocean, "r1")
  expect @run(hour(now)) == [(ocean, publish_r1)]
}

fn Scheduler.expect_travel_at(edit self, end: Int) {
  just_before = hour(end) - 1us
  expect @run(just_before) == []
  expect @decide(travel, just_before) == held_until(hour(end))
  expect @next_deadline(just_before) == hour(end)
  expect @run(hour(end)) == [(travel, publish_r1)]
}

// A correction gives a replacement, and reissuing gives a second publication.
fn Scheduler.instruct_ocean_again(edit self, now: Int) {
  if each(true, false) {
    @approve(ocean, "r2")
    expect @run(hour(now)) == [(ocean, :replace(text_only("r2")))]
  } else {
    @reissue()
    expect @run(hour(now)) == [(travel, :withdraw), (ocean, publish_r1)]
  }
}

// Starting and ending.

test "an exclusive period starts when publication is confirmed, not when it's instructed" {
  var scheduler = approved_in([travel, ocean]).ocean_first(24h)
  publish = scheduler.poll_one(hour(0))
  expect scheduler.poll(hour(100)) == [publish]
  expect scheduler.decide(travel, hour(100)) == :hold(:exclusive(title: "ocean", until: none))

  scheduler.confirm(publish, hour(100))
  scheduler.confirm(publish, hour(each(0, 110)))
  expect scheduler.decide(travel, hour(110)) == :hold(:exclusive(title: "ocean", until: hour(124)))
  expect scheduler.run(hour(124) - 1us) == []
  expect scheduler.run(hour(124)) == [(travel, publish_r1)]
}

test "a confirmed withdrawal doesn't start an exclusive period" {
  var scheduler = approved_in([ocean, travel]).ocean_first(24h)
  _ = scheduler.poll(hour(0))
  scheduler.revoke_approval(ocean, "r1")
  expect scheduler.run(hour(1)) == [(ocean, :withdraw)]
  expect scheduler.run(hour(100)) == []
}

test "sisters wait for a first title that never publishes, until its exclusive is removed" {
  var scheduler = approved_in([travel]).ocean_first(24h)
  expect scheduler.run(hour(100)) == []
  scheduler.set_exclusive("reef", none)
  expect scheduler.run(hour(100)) == [(travel, publish_r1)]
}

test "a withdrawal at the instant that a period ends doesn't hold the sister" {
  var scheduler = running_since_hour_0()
  scheduler.revoke_approval(ocean, "r1")
  expect scheduler.run(hour(48)) == [(ocean, :withdraw), (travel, publish_r1)]
  expect scheduler.run(hour(49)) == []
}

test "a period of no length ends as it starts, even if its edition was withdrawn" {
  var scheduler = approved_in([ocean, travel]).ocean_first(48h)
  scheduler.set_exclusive("reef", Exclusive { title: "ocean", period: 0s })
  slow = scheduler.poll_one(hour(0))
  scheduler.take_ocean_down(2)
  scheduler.confirm(slow, hour(3))
  expect scheduler.decide(travel, hour(3) - 1us) is :hold(_)
  expect scheduler.decide(travel, hour(3)) is :show(_)
}

test "a period that would outlast the calendar doesn't end at its last moment" {
  var scheduler = approved_in([ocean, travel]).ocean_first(48h)
  _ = scheduler.run(end_of_time - 1h)
  expect scheduler.decide(travel, end_of_time) == held_until(none)
}

// Changing the exclusive.

test "lengthening an exclusive period takes a sister down again" {
  var scheduler = approved_in([ocean, travel]).ocean_first(24h)
  for now in [0, 24] { _ = scheduler.run(hour(now)) }
  scheduler.set_exclusive("reef", Exclusive { title: "ocean", period: 48h })
  expect scheduler.run(hour(25)) == [(travel, :withdraw)]
  expect scheduler.run(hour(48)) == [(travel, publish_r1)]
}

test "a sister that's free stays free when the first title comes down, until it's lengthened" {
  var scheduler = running_since_hour_0()
  scheduler.expect_travel_at(48)
  scheduler.take_ocean_down(50)
  scheduler.set_exclusive("reef", Exclusive { title: "ocean", period: 60h })
  expect scheduler.run(hour(55)) == [(travel, :withdraw)]
  expect scheduler.decide(travel, hour(55)) == held_until(none)
  expect scheduler.next_deadline(hour(55)) is none
  scheduler.put_ocean_back(70)
  scheduler.expect_travel_at(80)
}

test "a late exclusive counts from the first title's publication, even if the sister stays up" {
  var scheduler = embargoed_in([ocean, travel])
  expect scheduler.run(hour(10)) == [(ocean, publish_r1), (travel, publish_r1)]
  scheduler.set_exclusive("reef", Exclusive { title: "ocean", period: 48h })
  expect scheduler.poll(hour(57)) == [Instruction { place: travel, number: 1, action: :withdraw }]
  expect scheduler.poll(hour(58)) == [Instruction { place: travel, number: 2, action: publish_r1 }]
}

test "an exclusive that's given to another title counts from that title's publication" {
  var scheduler = embargoed_in([ocean, travel]).ocean_first(48h)
  expect scheduler.run(hour(10)) == [(ocean, publish_r1)]
  expect scheduler.run(hour(58)) == [(travel, publish_r1)]
  scheduler.set_exclusive("reef", Exclusive { title: "travel", period: 24h })
  expect scheduler.run(hour(60)) == [(ocean, :withdraw)]
  expect scheduler.decide(ocean, hour(60)) == :hold(:exclusive(title: "travel", until: hour(82)))
  expect scheduler.run(hour(82)) == [(ocean, publish_r1)]
}

// Stopping and going on.

test "an exclusive period stops while its edition is down, and doesn't restart" {
  var scheduler = approved_in([ocean, travel]).ocean_first(24h)
  _ = scheduler.run(hour(0))
  scheduler.revoke_approval(ocean, "r1")
  expect scheduler.run(hour(1)) == [(ocean, :withdraw)]
  scheduler.approve(ocean, "r2")
  expect scheduler.run(hour(23)) == [(ocean, :publish(text_only("r2")))]
  expect scheduler.run(hour(46) - 1us) == []
  expect scheduler.run(hour(46)) == [(travel, publish_r1)]
}

test "a late embargo doesn't use up an exclusive period" {
  var scheduler = running_since_hour_0()
  scheduler.set_embargo("reef", "court", hour(72))
  expect scheduler.run(hour(1)) == [(ocean, :withdraw)]
  expect scheduler.next_deadline(hour(1)) == hour(72)
  expect scheduler.run(hour(72)) == [(ocean, publish_r1)]
  expect scheduler.decide(travel, hour(72)) == held_until(hour(119))
  expect scheduler.next_deadline(hour(72)) == hour(119)
  scheduler.expect_travel_at(119)
}

test "a period stops at a withdrawal's poll, and goes on from a publication's confirmation" {
  var scheduler = running_since_hour_0()
  scheduler.set_embargo("reef", "court", hour(72))
  scheduler.confirm(scheduler.poll_one(hour(1)), hour(5))
  publish = scheduler.poll_one(hour(72))
  expect scheduler.poll(hour(73)) == [publish]
  expect scheduler.decide(travel, hour(73)) == held_until(none)
  scheduler.confirm(publish, hour(75))

  // A system whose clock is behind the confirmation's still wakes in time.
  expect scheduler.decide(travel, hour(73)) == held_until(none)
  expect scheduler.next_deadline(hour(73)) == hour(122)
  scheduler.expect_travel_at(122)
}

test "a period can stop many times, and neither a replacement nor a restart changes it" {
  var scheduler = running_since_hour_0()
  scheduler.approve(ocean, "r2")
  replacement = scheduler.poll_one(hour(5))
  expect replacement.action == :replace(text_only("r2"))
  scheduler.confirm(replacement, hour(8))
  scheduler.revoke_approval(ocean, "r2")
  expect scheduler.run(hour(10)) == [(ocean, :withdraw)]
  scheduler.put_ocean_back(20)
  scheduler.take_ocean_down(30)
  if each(false, true) { scheduler = restore(scheduler.save()) }
  expect scheduler.run(hour(32)) == []
  scheduler.put_ocean_back(35)
  scheduler.expect_travel_at(63)
}

test "a publication that's confirmed after it was withdrawn counts until that withdrawal's poll" {
  (dated, end) = each((1, 57), (2, 58), (3, 58))
  var scheduler = approved_in([ocean, travel]).ocean_first(48h)
  slow = scheduler.poll_one(hour(0))
  scheduler.take_ocean_down(2)
  scheduler.confirm(slow, hour(dated))
  expect scheduler.run(hour(3)) == [(ocean, :withdraw)]
  scheduler.put_ocean_back(10)
  scheduler.expect_travel_at(end)
}

test "two publications that overlap count once, from the earlier date" {
  var scheduler = running_since_hour_0()
  scheduler.take_ocean_down(1)
  scheduler.approve(ocean, "r2")
  slow = scheduler.poll_one(hour(10))
  scheduler.put_ocean_back(15)
  scheduler.confirm(slow, hour(11))
  expect scheduler.run(hour(16)) == [(ocean, :replace(text_only("r1")))]
  scheduler.expect_travel_at(58)
}

test "a late copy of an old withdrawal doesn't stop a period, and nor does a teaser's" {
  var scheduler = running_since_hour_0()
  scheduler.revoke_approval(ocean, "r1")
  slow = scheduler.poll_one(hour(1))
  scheduler.put_ocean_back(2)
  scheduler.schedule(ocean_teaser, Window {})
  scheduler.approve(ocean_teaser, "r1")
  _ = scheduler.run(hour(2))

  scheduler.confirm(slow, hour(5))
  expect scheduler.run(hour(9)) == [(ocean_teaser, :withdraw), (ocean, publish_r1)]
  _ = scheduler.run(hour(9))
  scheduler.expect_travel_at(49)
}

// A wrong clock.

test "a later instruction doesn't shorten an exclusive period, though the clock has gone back" {
  var scheduler = approved_in([ocean, travel]).ocean_first(24h)
  _ = scheduler.run(hour(100))

  scheduler.instruct_ocean_again(each(0, 99))
  expect scheduler.run(hour(124) - 1us) == []
  expect scheduler.run(hour(124)) == [(travel, publish_r1)]
}

test "a later instruction doesn't backdate an edition's return, though the clock has gone back" {
  var scheduler = running_since_hour_0()
  scheduler.take_ocean_down(1)
  scheduler.approve(ocean, "r1")
  scheduler.confirm(scheduler.poll_one(hour(20)), hour(72))

  scheduler.instruct_ocean_again(each(0, 2, 71))
  scheduler.expect_travel_at(119)
}

test "a withdrawal that was issued by a wrong clock stops a period once it's renewed" {
  var scheduler = running_since_hour_0()
  scheduler.revoke_approval(ocean, "r1")
  _ = scheduler.poll(hour(1_000_000))
  _ = scheduler.run(hour(5))
  expect scheduler.run(hour(100)) == []
  scheduler.put_ocean_back(100)
  scheduler.expect_travel_at(143)
}

// End dates.

test "all time from the first title's end date counts, and only once" {
  var scheduler = running_since_hour_0()
  scheduler.schedule(ocean, Window { until: hour(24) })
  expect scheduler.decide(travel, hour(1)) == held_until(hour(48))
  expect scheduler.run(hour(each(24, 30))) == [(ocean, :withdraw)]
  scheduler.expect_travel_at(48)
}

test "a stopped period goes on at the first title's end date, as that now stands" {
  var scheduler = running_since_hour_0()
  scheduler.schedule(ocean, Window { until: hour(24) })
  scheduler.take_ocean_down(10)
  expect scheduler.decide(travel, hour(12)) == held_until(none)
  expect scheduler.next_deadline(hour(12)) == hour(24)
  expect scheduler.decide(travel, hour(24)) == held_until(hour(62))
  var put_off = copy scheduler
  put_off.schedule(ocean, Window { until: hour(30) })
  put_off.expect_travel_at(68)

  // Once a poll has counted that time, it's too late to put the date off.
  scheduler.expect_travel_at(62)
  scheduler.schedule(ocean, Window { until: hour(30) })
  expect scheduler.run(hour(63)) == []
}

test "an end date neither starts a period nor counts from before its start" {
  var scheduler = approved_in([ocean, travel]).ocean_first(48h)
  slow = scheduler.poll_one(hour(0))
  scheduler.schedule(ocean, Window { until: hour(1) })
  expect scheduler.run(hour(100)) == [(ocean, :withdraw)]
  expect scheduler.decide(travel, hour(100)) == held_until(none)
  scheduler.confirm(slow, hour(101))
  expect scheduler.run(hour(101)) == [(ocean, :withdraw)]
  scheduler.expect_travel_at(149)
}

// Unscheduling.

test "unscheduling one sister leaves the other to wait out the exclusive" {
  var scheduler = embargoed_in(four_places).ocean_first(48h)
  expect scheduler.run(hour(10)) == [(ocean, publish_r1)]
  scheduler.unschedule(travel)
  expect scheduler.run(hour(57)) == []
  expect scheduler.run(hour(58)) == [(weekend, publish_r1)]
}

test "unscheduling the first title stops its period, which goes on if it comes back" {
  var scheduler = running_since_hour_0()
  scheduler.schedule(ocean, each(Window {}, Window { until: hour(24) }))
  scheduler.unschedule(ocean)
  expect scheduler.run(hour(10)) == [(ocean, :withdraw)]
  expect scheduler.next_deadline(hour(10)) is none
  expect scheduler.decide(travel, hour(100)) == held_until(none)
  scheduler.schedule(ocean, Window {})
  scheduler.put_ocean_back(100)
  scheduler.expect_travel_at(138)
}

test "a sister stays up when a first title that was up for its whole period is unscheduled" {
  var scheduler = running_since_hour_0()
  scheduler.expect_travel_at(48)
  scheduler.unschedule(ocean)
  expect scheduler.run(hour(50)) == [(ocean, :withdraw)]
  scheduler.schedule(ocean, Window {})
  scheduler.put_ocean_back(60)
  expect scheduler.run(hour(61)) == [] and scheduler.is_live(travel)
}

// Kept time.

// Ocean's dates end at hour 20, and it has gone up at hour 10.
fn ocean_until_20() -> Scheduler {
  var scheduler = embargoed_in([ocean, travel]).ocean_first(48h)
  scheduler.schedule(ocean, Window { until: hour(20) })
  expect scheduler.run(hour(10)) == [(ocean, publish_r1)]
  scheduler
}

fn ocean_finished() -> Scheduler {
  var scheduler = ocean_until_20()
  expect scheduler.run(hour(20)) == [(ocean, :withdraw)]
  expect scheduler.run(hour(58)) == [(travel, publish_r1)]
  scheduler
}

test "the time after an unscheduled first title's end date counts only up to the last poll" {
  var scheduler = running_since_hour_0()
  scheduler.schedule(ocean, Window { until: hour(24) })
  expect scheduler.run(hour(24)) == [(ocean, :withdraw)]
  expect scheduler.run(hour(48) - 1us) == []
  expect scheduler.decide(travel, hour(50)) is :show(_)
  scheduler.unschedule(ocean)
  expect scheduler.decide(travel, hour(50)) == held_until(none)
  scheduler.set_exclusive("reef", none)
  expect scheduler.run(hour(50)) == [(travel, publish_r1)]
}

test "a sister stays up when a finished first title is unscheduled" {
  var scheduler = ocean_finished()
  if each(false, true) { scheduler = restore(scheduler.save()) }
  scheduler.unschedule(ocean)
  scheduler = restore(scheduler.save())
  expect scheduler.run(hour(1000)) == [] and scheduler.is_live(travel)
}

test "a sister stays up when a finished first title is booked a rerun" {
  var scheduler = ocean_finished()
  if each(false, true) { scheduler.unschedule(ocean) }
  scheduler.schedule(ocean, Window { from: hour(2000), until: hour(2100) })
  scheduler.approve(ocean, "r1")
  expect scheduler.forecast(hour(1000), hour(3000)).changes == [
    Change { at: hour(2000), place: ocean, action: publish_r1 },
    withdrawn(2100, ocean, :window_closed),
  ]
}

test "a first title that's unscheduled partway keeps what had counted by the last poll" {
  var scheduler = ocean_until_20()
  scheduler.revoke_approval(ocean, "r1")
  expect scheduler.run(hour(15)) == [(ocean, :withdraw)]
  expect scheduler.run(hour(30)) == []
  scheduler.unschedule(ocean)
  expect scheduler.decide(travel, hour(99)) == held_until(none)
  if each(false, true) { expect scheduler.run(hour(99)) == [] }

  scheduler.schedule(ocean, Window {})
  scheduler.approve(ocean, "r1")
  expect scheduler.run(hour(100)) == [(ocean, publish_r1)]
  expect scheduler.next_deadline(hour(100)) == hour(133)
  expect scheduler.run(hour(133) - 1us) == []
  expect scheduler.run(hour(133)) == [(travel, publish_r1)]
}

test "time is kept for an edition before it's given the exclusive" {
  var scheduler = embargoed_in([ocean, travel])
  scheduler.schedule(ocean, Window { until: hour(20) })
  for now in [10, 20, 40] { _ = scheduler.run(hour(now)) }
  scheduler.unschedule(ocean)

  var had_enough = scheduler.ocean_first(30h)
  expect had_enough.run(hour(41)) == []

  var an_hour_short = scheduler.ocean_first(31h)
  expect an_hour_short.run(hour(41)) == [(travel, :withdraw)]
  expect an_hour_short.decide(travel, hour(41)) == held_until(none)
}

test "a right poll corrects the time that a wrong one kept, if the dates are still the same" {
  var scheduler = ocean_until_20()
  expect scheduler.run(hour(20)) == [(ocean, :withdraw)]
  for now in [8771, 30] { _ = scheduler.run(hour(now)) }
  scheduler.unschedule(ocean)
  expect scheduler.decide(travel, hour(9000)) == held_until(none)
}

test "a poll that's dated in the past doesn't take back the time kept for an old end date" {
  var scheduler = ocean_finished()
  scheduler.unschedule(ocean)
  expect scheduler.run(hour(each(0, 15, 30))) == [(travel, :withdraw)]
  expect scheduler.run(hour(1000)) == [(travel, publish_r1)]
}

test "a poll keeps no time for a period that hasn't started" {
  var scheduler = embargoed_in([ocean, travel]).ocean_first(48h)
  scheduler.schedule(ocean, Window { until: hour(20) })
  slow = scheduler.poll_one(hour(10))
  expect scheduler.run(hour(20)) == [(ocean, :withdraw)]
  expect scheduler.run(hour(100)) == []
  scheduler.unschedule(ocean)
  scheduler.confirm(slow, hour(10))
  expect scheduler.decide(travel, hour(1000)) == held_until(none)
}

// Recovery.

test "reissuing doesn't stop a period" {
  var scheduler = running_since_hour_0()
  scheduler.reissue()
  instructions = scheduler.poll(hour(10))
  expect instructions.map(given => given.place) == [travel, ocean]
  expect scheduler.decide(travel, hour(11)) == held_until(hour(48))
  for given in instructions { scheduler.confirm(given, hour(12)) }
  scheduler.expect_travel_at(48)
}

test "reissuing instructs each place afresh, and doesn't move an exclusive period" {
  var scheduler = approved_in([ocean, ocean_teaser, travel]).ocean_first(24h)
  for _ in 0..2 { _ = scheduler.run(hour(0)) }
  scheduler.reissue()
  expect scheduler.run(hour(5))
    == [(ocean_teaser, :withdraw), (travel, :withdraw), (ocean, publish_r1)]
  expect scheduler.run(hour(5)) == [(ocean_teaser, publish_r1)]
  expect scheduler.run(hour(24) - 1us) == []
  expect scheduler.run(hour(24)) == [(travel, publish_r1)]
}

test "a confirmation that recovery lost stays lost, so the sister waits again" {
  var scheduler = embargoed_in([ocean, travel]).ocean_first(48h)
  snapshot = scheduler.save()
  expect scheduler.run(hour(10)) == [(ocean, publish_r1)]
  expect scheduler.run(hour(58)) == [(travel, publish_r1)]

  scheduler = restore(snapshot)
  scheduler.reissue()
  expect scheduler.run(hour(60)) == [(travel, :withdraw), (ocean, publish_r1)]
  expect scheduler.run(hour(108) - 1us) == []
  expect scheduler.run(hour(108)) == [(travel, publish_r1)]
}

test "time that was kept after the snapshot stays lost, until the exclusive is removed" {
  var scheduler = ocean_until_20()
  expect scheduler.run(hour(20)) == [(ocean, :withdraw)]
  snapshot = scheduler.save()
  expect scheduler.run(hour(58)) == [(travel, publish_r1)]
  scheduler.unschedule(ocean)

  scheduler = restore(snapshot)
  scheduler.unschedule(ocean)
  scheduler.reissue()
  expect scheduler.run(hour(60)) == [(ocean, :withdraw), (travel, :withdraw)]
  expect scheduler.decide(travel, hour(60)) == held_until(none)
  scheduler.set_exclusive("reef", none)
  expect scheduler.run(hour(61)) == [(travel, publish_r1)]
}

test "dates that no poll saw leave nothing behind, even when recovery repeats them" {
  var scheduler = embargoed_in([ocean, travel]).ocean_first(48h)
  windows = [Window { until: hour(20) }, Window {}]
  for window in windows { scheduler.schedule(ocean, window) }
  expect scheduler.run(hour(10)) == [(ocean, publish_r1)]
  scheduler.revoke_approval(ocean, "r1")
  expect scheduler.run(hour(15)) == [(ocean, :withdraw)]
  expect scheduler.run(hour(100)) == []

  scheduler = restore(scheduler.save())
  for place in [ocean, travel] {
    scheduler.schedule(place, Window {})
    scheduler.approve(place, "r1")
  }

  for window in windows { scheduler.schedule(ocean, window) }
  scheduler.revoke_approval(ocean, "r1")
  scheduler.reissue()
  expect scheduler.run(hour(101)) == [(ocean, :withdraw), (travel, :withdraw)]
  expect scheduler.decide(travel, hour(101)) == held_until(none)
}
