// How long the system may sleep.

test "each kind of deadline is given in its turn" {
  var scheduler = illustrated()
  scheduler.set_embargo("reef", "journal", hour(2))
  scheduler.set_exclusive("reef", Exclusive { title: "ocean", period: 12h })
  scheduler.schedule(travel, Window { from: hour(7), until: hour(30) })
  _ = scheduler.run(hour(3))

  var deadlines = List<Moment>(), now = hour(-1)
  while scheduler.next_deadline(now) is some(next) {
    deadlines.push(next)
    now = next
  }

  expect deadlines == [0, 2, 7, 10, 15, 20, 30].map(hour)
}

test "an unscheduled place's dates aren't deadlines" {
  var scheduler = embargoed_in(four_places)
  scheduler.schedule(weekend, Window { from: hour(5), until: hour(20) })
  expect scheduler.next_deadline(hour(0)) == hour(5)
  scheduler.unschedule(weekend)
  expect scheduler.next_deadline(hour(0)) == hour(10)
  expect scheduler.next_deadline(hour(10)) is none
}
