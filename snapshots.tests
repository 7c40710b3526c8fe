// Saving and restoring, and the snapshots that earlier versions saved.

import codec

test "a restored scheduler remembers its exclusive periods and unconfirmed instructions" {
  var scheduler = approved_in([ocean, ocean_teaser, travel]).ocean_first(24h)
  _ = scheduler.run(hour(0))
  tease = scheduler.poll_one(hour(1))

  var restored = restore(scheduler.save())
  expect restored.poll(hour(23)) == [tease]
  restored.confirm(tease, hour(23))
  expect restored.run(hour(24)) == [(travel, publish_r1)]
}

// Damage.

test "a snapshot that's cut short is refused" {
  snapshot = illustrated().save()
  for size in 0..snapshot.size { expect restore(snapshot[..size]) fails :unreadable_snapshot }
}

test "a snapshot with any one byte changed, dropped or added is refused" {
  var scheduler = illustrated().ocean_first(24h)
  _ = scheduler.run(hour(0))
  scheduler.set_embargo("reef", "court", hour(5))
  snapshot = scheduler.save()
  expect restore(snapshot) == scheduler

  for at in 0..snapshot.size {
    expect restore(snapshot[..at] + snapshot[at + 1..]) fails :unreadable_snapshot
    expect restore(snapshot[..at + 1] + snapshot[at..]) fails :unreadable_snapshot
    for bits in 1..=255 {
      var damaged = copy snapshot
      damaged[at] ^= u8(bits)
      expect restore(damaged) fails :unreadable_snapshot
    }
  }
}

test "a snapshot with a right checksum and unreadable contents is refused" {
  expect restore(seal("not a scheduler")) fails :unreadable_snapshot
}

test "a snapshot with no checksum is refused, whatever it holds" {
  scheduler = each(Scheduler.new(), illustrated(), approved_in([ocean, travel]).ocean_first(24h))
  snapshot = scheduler.save()
  expect snapshot[8..] == bytes.encode(scheduler)
  expect restore(snapshot[8..]) fails :unreadable_snapshot
  expect restore(snapshot) == scheduler
}

// Earlier versions.

// These are the titles in the two oldest snapshots.
const alpha = Place { story: "reef", title: "alpha" }
const beta = Place { story: "reef", title: "beta" }

// Saved by the first release: alpha is live, and has since been embargoed until hour 5.
const first_release_hex = "8382202c37d8d0817faf6062836c2d552f503b45616c7068614472656566c0190583af"
  + "1674a0aecb82b815fa9be0e082d85dd8f44272316082abed65f1a1035f219beabffa00"
  + "c1c817828eb9c4da4272316000c0c66762447265656683d44949de37f2e06442723182"
  + "d85dd8f44272316042723282d85dd8f4427232606245636f7572741c0034e23004"

test "a snapshot that's already stored is restored if it has a checksum, and not otherwise" {
  snapshot = codec.from_hex("454d4231117a4770" + first_release_hex) else panic("not hex")
  expect restore(snapshot[8..]) fails :unreadable_snapshot
  var restored = restore(snapshot)
  expect restored.run(hour(1)) == [(alpha, :withdraw)]
  expect restored.run(hour(5)) == [(alpha, publish_r1)]
}

// Saved while periods ran on the calendar. Alpha has a day's exclusive, and was up from hour 0 to
// hour 1, and again from hour 20. Beta went up at hour 24.
const calendar_period_hex =
  "454d42311c6c55a98382202c37d8d0817faf6064836c2d552f503b45616c7068614472656566c019"
    + "0583af1674a0aecb82b815fa9be0e082d85dd8f44272316082abed65f1a3035f219beabffa00c1c8"
    + "17828eb9c4da42723160001b00a493d6c0399c1b00a493d61c00d088c310c1c817828eb9c4da4272"
    + "31601c00d088c310c0c667836c2d552f503b44626574614472656566c0190583af1674a0aecb82b8"
    + "15fa9be0e082d85dd8f44272316082abed65f1a1035f219beabffa1c0060d71d14c1c817828eb9c4"
    + "da427231601c0060d71d14c0c66762447265656683d44949de37f2826c2dcdde45616c7068611c00"
    + "60d71d146442723182d85dd8f44272316042723282d85dd8f44272326060"

test "an older snapshot's period counts only its time up, which can take a sister down" {
  var restored = restore(codec.from_hex(calendar_period_hex) else panic("not hex"))
  expect restored.run(hour(25)) == [(beta, :withdraw)]

  just_before = hour(43) - 1us
  expect restored.run(just_before) == []
  expect restored.decide(beta, just_before) == :hold(:exclusive(title: "alpha", until: hour(43)))
  expect restored.next_deadline(just_before) == hour(43)
  expect restored.run(hour(43)) == [(beta, publish_r1)]
}

// Saved before time was kept. Ocean has a 48-hour exclusive, and was up from hour 10 until its
// dates ended at hour 20. Weekend, travel and travel's teaser went up at hour 58, in that order.
const finished_ocean_hex =
  "454d4231993f7c488382202c37d8d0817faf6068836c2d552f503b456f6365616e4472656566c0190584af1674"
    + "a0aecbd5f382b815fa9be01c00d088c31082d85dd8f44272316082abed65f1a2035f219beabffa1c0068c46108"
    + "c1c817828eb9c4da427231601c0068c461081c00d088c310c0399c1c00d088c310c0c66701836c2d552f503b47"
    + "7765656b656e644472656566c0190584af1674a0aecbd5f382b815fa9be0e082d85dd8f44272316082abed65f1"
    + "a1035f219beabffa1c0028739d30c1c817828eb9c4da427231601c0028739d30c0c66701836c2d552f503b4674"
    + "726176656c4472656566c0190584af1674a0aecbd5f382b815fa9be0e082d85dd8f44272316082abed65f1a103"
    + "5f219beabffa1c0028739d30c1c817828eb9c4da427231601c0028739d30c0c66701836c2d552f503b46747261"
    + "76656c4472656566c19ab84566726f6e7484af1674a0aecbd5f382b815fa9be0e082d85dd8f44272316082abed"
    + "65f1a1035f219beabffa1c0028739d30c1c817828eb9c4da427231601c0028739d30c0c6670162447265656683"
    + "d44949de37f2826c2dcdde456f6365616e1c00c0ae3b286242723182d85dd8f44272316060"

fn older_snapshot() -> Scheduler {
  restore(codec.from_hex(finished_ocean_hex) else panic("not hex"))
}

test "an older snapshot keeps time from its first poll" {
  var scheduler = older_snapshot()
  is_polled = each(true, false)
  if is_polled { expect scheduler.run(hour(1000)) == [] }
  scheduler.unschedule(ocean)
  expect scheduler.decide(travel, hour(1000))
    == if is_polled { :show(text_only("r1")) } else { held_until(none) }
}

test "an older snapshot's places keep their order, and its teasers go with their editions" {
  var scheduler = older_snapshot()
  if each(false, true) { scheduler = restore(scheduler.save()) }
  expect scheduler.possibly_live() == [weekend, travel, travel_teaser]
  for place in [weekend, travel] { scheduler.unschedule(place) }
  scheduler.schedule(weekend, Window {})
  expect scheduler.run(hour(60))
    == [(travel_teaser, :withdraw), (travel, :withdraw), (weekend, :withdraw)]
}
