// The reports that are refused. What an accepted one does is tested with its subject.

test "a report about something unknown is refused" {
  var scheduler = approved_in([ocean])
  expect scheduler.set_embargo("reed", "journal", hour(1)) fails :unknown_story("reed")
  expect scheduler.add_revision("reed", Revision { id: "r1" }) fails :unknown_story("reed")
  expect scheduler.schedule(Place { ..ocean, story: "reed" }, Window {}) fails :unknown_story(
    "reed"
  )
  expect scheduler.approve(ocean, "r9") fails :unknown_revision("r9")
  expect scheduler.revoke_approval(ocean, "r9") fails :unknown_revision("r9")
  expect scheduler.approve(travel, "r1") fails :not_scheduled(_)
  expect scheduler.revoke_approval(travel, "r1") fails :not_scheduled(_)
  expect scheduler.approve(Place { ..ocean, story: "reed" }, "r1") fails :unknown_story("reed")
  expect scheduler.set_exclusive("reed", none) fails :unknown_story("reed")
  expect scheduler.decide(travel, hour(0)) fails :not_scheduled(_)
  expect scheduler == approved_in([ocean])
}

test "a revision can be reported again, but not changed" {
  var scheduler = illustrated()
  scheduler.add_revision("reef", Revision { id: "r1" })
  expect scheduler.add_revision("reef", Revision { id: "art" }) fails :revision_changed("art")
  expect scheduler == illustrated()
}
