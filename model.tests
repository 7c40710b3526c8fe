// Runs the Scheduler beside a plain model of SPEC.md, and a site that carries out its instructions
// late, out of order, more than once or never. The model counts in whole hours, and calls none of
// the library's rules.

import random
import ./embargo { Change, Decision, Forecast, Hold, Instruction, Scheduler }
import ./pictures { License, Slot }
import ./story { Exclusive, Revision }
import ./terms { Content, Id, Place, Window }

const stories: List<Id> = ["reef", "dune"]
const titles: List<Id> = ["alpha", "beta"]
const picture_ids: List<Id> = ["agency", "staff"]
const contracts: List<Id> = ["first", "second"]
const last_hour = 24

// The stories are mixed, since a forecast has to put their places back in this order.
const places: List<Place> = [
  Place { story: "reef", title: "alpha", kind: :teaser(name: "front") },
  Place { story: "reef", title: "alpha" },
  Place { story: "dune", title: "alpha" },
  Place { story: "reef", title: "beta" },
  Place { story: "reef", title: "beta", kind: :teaser(name: "front") },
  Place { story: "dune", title: "beta" },
]

const revisions: List<Revision> = [
  Revision { id: "plain" },
  Revision { id: "lead", slots: [Slot { pictures: ["agency", "staff"] }] },
  Revision {
    id: "spread",
    slots: [
      Slot { pictures: ["agency"], is_optional: true },
      Slot { pictures: ["staff", "agency"] },
    ],
  },
]

data Span { from: Int?, until: Int? }

fn Span.has(self, now: Int) -> Bool { (@from else -1) <= now < (@until else 999) }

fn Span.window(self) -> Window { Window { from: @from.map(hour), until: @until.map(hour) } }

fn hour(count: Int) -> Moment { Moment.epoch() + 1h * count }

type Model {
  // The scheduled places, in order.
  spans: Map<Place, Span> = Map(),
  // The same, with the unscheduled ones where they were.
  order: List<Place> = [],
  approvals: Map<Place, Revision> = Map(),
  embargoes: Map<(Id, Id), Int> = Map(),
  exclusives: Map<Id, (Id, Int)> = Map(),
  licenses: Map<(Id, Id), (List<Id>, Span)> = Map(),
  site: Map<Place, Content> = Map(),
  first_published: Map<Place, Int> = Map(),
  publications: List<Publication> = [],
  // For each end date that a published place has had, the hour of the last poll that saw it.
  last_polls: Map<(Place, Int), Int> = Map(),
}

data Publication { instruction: Instruction, dated: Int? = none, withdrawn: Int? = none }

// Whether this hour counts toward an edition's exclusive period.
fn Model.counts(self, edition: Place, now: Int) -> Bool {
  if @last_polls.any((key, polled) => key.0 == edition and key.1 <= now < polled) { return true }
  now >= (@spans.get(edition)?.until else 999) or @publications.any(given => {
    given.instruction.place == edition
      and (given.dated else 999) <= now < (given.withdrawn else 999)
  })
}

// The hour at which an edition will have had its period, if nothing else happens.
fn Model.period_end(self, edition: Place, hours: Int) -> Int? {
  var left = hours
  for now in (try @first_published.get(edition))..999 {
    if left == 0 { return now }
    if @counts(edition, now) { left -= 1 }
  }

  none
}

fn Model.is_in_order(self, listed: [Place]) -> Bool {
  @order.filter(place => listed.has(place)) == listed
}

fn Model.is_licensed(self, picture: Id, title: Id, now: Int) -> Bool {
  @licenses.any((key, grant) => key.0 == picture and grant.0.has(title) and grant.1.has(now))
}

// What a place should show, once the site has caught up.
fn Model.allowed(self, place: Place, now: Int) -> Content? {
  revision = try @approvals.get(place)
  if not @spans[place].has(now) { return none }
  if @embargoes.any((key, until) => key.0 == place.story and now < until) { return none }
  if place.kind != :edition and @allowed(edition_of(place), now) is none { return none }
  if @exclusives.get(place.story) is some((title, hours)) and title != place.title {
    end = try @period_end(Place { story: place.story, title }, hours)
    if now < end { return none }
  }

  var chosen = List<Id?>()
  for slot in revision.slots {
    licensed = slot.pictures.filter(picture => @is_licensed(picture, place.title, now))
    if licensed.is_empty() and not slot.is_optional { return none }
    chosen.push(licensed.first())
  }

  Content { revision: revision.id, pictures: chosen }
}

fn edition_of(place: Place) -> Place { Place { story: place.story, title: place.title } }

fn outcome(instruction: Instruction) -> Content? {
  match instruction.action {
    :publish(content) | :replace(content) => content
    :withdraw => none
  }
}

type Trial {
  rng: random.Rng,
  scheduler: Scheduler,
  model: Model = Model {},
  now: Int = 0,
  // What the site has been given and hasn't carried out, with a copy for each poll that gave it.
  backlog: List<Instruction> = [],
  // Every instruction so far, with the hour at which it was first given.
  issued: List<(Instruction, Int)> = [],
  confirmed: List<Instruction> = [],
}

fn pick<T: Copy + Owned>(edit rng: random.Rng, choices: [T]) -> T {
  require not choices.is_empty()

  choices[rng.below(choices.size)]
}

// Most spans are open at each end, since a run in which nothing is allowed shows little.
fn Trial.any_span(edit self) -> Span {
  from = @rng.below(last_hour)
  Span {
    from: if @rng.below(4) == 0 { from } else { none },
    until: if @rng.below(3) == 0 { from + @rng.below(8) } else { none },
  }
}

fn Trial.schedule(edit self, place: Place, span: Span = Span { from: none, until: none }) {
  @scheduler.schedule(place, span.window())
  if not @model.spans.has(place) {
    @model.order = @model.order.filter(at => at != place) + [place]
  }

  @model.spans[place] = span
}

fn Trial.unschedule(edit self, place: Place) {
  if not @model.spans.has(place) {
    expect @scheduler.unschedule(place) fails :not_scheduled(_)
    return
  }

  @scheduler.unschedule(place)
  @model.spans.retain((at, _) => at != place and edition_of(at) != place)
  @model.approvals.retain((at, _) => at != place and edition_of(at) != place)
}

// An unscheduled place is scheduled again, or a long run would have few places left.
fn Trial.approve(edit self, place: Place, revision: Revision) {
  if not @model.spans.has(place) {
    expect @scheduler.approve(place, revision.id) fails :not_scheduled(_)
    @schedule(place)
  }

  @scheduler.approve(place, revision.id)
  @model.approvals[place] = revision
}

fn Trial.revoke_approval(edit self, place: Place, revision: Revision) {
  if not @model.spans.has(place) {
    expect @scheduler.revoke_approval(place, revision.id) fails :not_scheduled(_)
    return
  }

  @scheduler.revoke_approval(place, revision.id)
  @model.approvals.retain((at, approved) => at != place or approved != revision)
}

fn Trial.report(edit self) {
  place = pick(edit @rng, places)
  revision = pick(edit @rng, revisions)
  picture = pick(edit @rng, picture_ids)
  contract = pick(edit @rng, contracts)
  span = @any_span()
  hours = @rng.below(4)
  match @rng.below(13) {
    0..=2 => @approve(place, revision)
    3 => @revoke_approval(place, revision)
    4 => @schedule(place, span)
    5 => {
      @scheduler.set_embargo(place.story, contract, hour(@now + hours))
      @model.embargoes[(place.story, contract)] = @now + hours
    }
    6 => {
      @scheduler.set_exclusive(place.story, Exclusive { title: place.title, period: 1h * hours })
      @model.exclusives[place.story] = (place.title, hours)
    }
    7 => {
      @scheduler.set_exclusive(place.story, none)
      _ = @model.exclusives.swap_remove(place.story)
    }
    8 => if @model.licenses.swap_remove((picture, contract)) is not none {
      @scheduler.revoke_license(picture, contract)
    }
    9 => @unschedule(place)
    else => @license(picture, contract, place.title, span)
  }
}

// The license is for every title, or now and then for just this one.
fn Trial.license(edit self, picture: Id, contract: Id, title: Id, span: Span) {
  covered: List<Id> = if @rng.below(3) == 0 { [title] } else { titles }
  @scheduler.set_license(picture, contract, License { titles: covered, window: span.window() })
  @model.licenses[(picture, contract)] = (covered, span)
}

// Polls, and expects the site to be right if just these instructions are carried out.
fn Trial.poll(edit self) -> List<Instruction> {
  instructions = @scheduler.poll(hour(@now))
  for place in places {
    given = instructions.filter(instruction => instruction.place == place)
    expect given.size <= 1
    shown: Content? = if given is [only] { outcome(only) } else { @model.site.get(place) }

    // A teaser may still be waiting for its edition. `catch_up` sees that it goes up in the end.
    if place.kind != :edition and shown is none { continue }
    expect shown == @model.allowed(place, @now)
    expect place.kind == :edition or @model.site.has(edition_of(place))
  }

  for at, instruction in instructions {
    if instruction.action is :replace(_) { expect @model.site.has(instruction.place) }
    if instruction.action is :withdraw {
      expect instructions[at + 1..].all(later => edition_of(later.place) != instruction.place)
    }

    for later in instructions[at + 1..] {
      if later.place.kind == instruction.place.kind and later.action == instruction.action {
        expect @model.is_in_order([instruction.place, later.place])
      }
    }

    @backlog.push(instruction)
    if not @issued.any(given => given.0 == instruction) { @note_issued(instruction) }
  }

  for place, _ in @model.first_published {
    if @model.spans.get(place)?.until is some(end) { @model.last_polls[(place, end)] = @now }
  }

  expect @model.is_in_order(@scheduler.possibly_live())
  for place in places { @check_hold(place) }
  instructions
}

fn Trial.note_issued(edit self, instruction: Instruction) {
  now = @now
  @issued.push((instruction, now))
  if instruction.action is :publish(_) { @model.publications.push(Publication { instruction }) }
  if instruction.action is not :withdraw { return }
  for edit given in @model.publications {
    if given.instruction.place == instruction.place {
      given.withdrawn = min(given.withdrawn else now, now)
    }
  }
}

// A sister's hold gives its period's end, unless that's stopped.
fn Trial.check_hold(self, place: Place) {
  if not @model.spans.has(place) {
    expect @scheduler.decide(place, hour(@now)) fails :not_scheduled(_)
    return
  }

  :hold(:exclusive(title, until)) = @scheduler.decide(place, hour(@now)) else return
  first = Place { story: place.story, title }
  end = @model.period_end(first, @model.exclusives[place.story].1)
  is_running = @model.counts(first, max(@now, @model.first_published.get(first) else @now))
  expect until == if is_running { end.map(hour) } else { none }
}

fn Trial.carry_out(edit self, instruction: Instruction) {
  _ = @backlog.remove(@backlog.find(instruction) else panic("the site wasn't given this"))
  if outcome(instruction) is some(content) {
    @model.site[instruction.place] = content
  } else {
    _ = @model.site.swap_remove(instruction.place)
  }

  given_here = @issued.filter(given => given.0.place == instruction.place)
  issued_at = given_here[instruction.number].1
  is_first = not @confirmed.has(instruction)
  if is_first and @now < issued_at and instruction.number == given_here.size - 1 {
    expect @scheduler.confirm(instruction, hour(@now)) fails :confirmed_too_early(_)
    return
  }

  @scheduler.confirm(instruction, hour(@now))
  @confirmed.push_unique(instruction)
  if instruction.action != :withdraw and not @model.first_published.has(instruction.place) {
    @model.first_published[instruction.place] = max(@now, issued_at)
  }

  if is_first and instruction.action is :publish(_) {
    // It can't backdate the period's start, or a return that an earlier publication made.
    returns = @model.publications.filter_map(given => {
      is_earlier = given.instruction.place == instruction.place
        and given.instruction.number < instruction.number
      if is_earlier and given.withdrawn is none { given.dated } else { none }
    })

    dated = max(max(@now, issued_at), returns.min() else @model.first_published[instruction.place])
    for edit given in @model.publications {
      if given.instruction == instruction { given.dated = dated }
    }
  }
}

// Three rounds are enough for a first title, then its sister, and then the sister's teaser.
fn Trial.catch_up(edit self) {
  for _ in 0..3 {
    for instruction in @poll() { @carry_out(instruction) }
  }

  expect @poll() == []
  for place in places {
    expect @model.site.get(place) == @model.allowed(place, @now)
    expect @scheduler.is_live(place) == @model.site.has(place)
  }

  deadline = @scheduler.next_deadline(hour(@now)) else hour(999)
  expect deadline > hour(@now)
  for later in @now..@now + 8 {
    if hour(later) >= deadline { break }
    expect places.all(place => @model.allowed(place, later) == @model.site.get(place))
  }
}

// The site is changed by an instruction that a crash has made the scheduler forget.
fn Trial.lose_instruction(edit self) {
  place = pick(edit @rng, places)
  _ = @model.site.swap_remove(place)
  if @rng.below(2) == 0 {
    @model.site[place] = Content { revision: "forgotten", pictures: [] }
  }

  @scheduler.reissue()
}

fn Trial.step(edit self) {
  match @rng.below(21) {
    0..=7 => @report()
    8..=11 => _ = @poll()
    12..=14 => if not @backlog.is_empty() {
      // Old copies pile up, and would otherwise crowd out the recent instructions.
      reach = if @rng.below(2) == 0 { 4 } else { @backlog.size }
      instruction = pick(edit @rng, @backlog.last_items(reach))
      @carry_out(instruction)
    }
    15..=17 => @now = max(@now + pick(edit @rng, [1, 1, 2, -1]), 0)
    18 => @catch_up()
    19 => if @rng.below(4) == 0 { @lose_instruction() }  // Rarely, since it would hide other bugs.
    else => @scheduler = embargo.restore(@scheduler.save())
  }
}

fn Trial.new(seed: u32) -> Trial {
  var trial = Trial { rng: random.new(seed), scheduler: Scheduler.new() }
  for id in stories {
    trial.scheduler.add_story(id)
    for revision in revisions { trial.scheduler.add_revision(id, revision) }
  }

  for place in places { trial.schedule(place) }
  trial
}

test "the scheduler keeps an unreliable site in line with the model" (seed: u32) {
  var trial = Trial.new(seed)
  for _ in 0..200 { trial.step() }
  trial.catch_up()
}

// The steps above seldom interrupt a period twice, so this one keeps taking the first title down.
test "a period that's often interrupted is counted as the model counts it" (seed: u32) {
  var trial = Trial.new(seed)
  first = Place { story: "reef", title: "alpha" }
  sister = Place { story: "reef", title: "beta" }
  for _ in 0..30 {
    hours = trial.rng.below(16)
    trial.scheduler.set_exclusive("reef", Exclusive { title: "alpha", period: 1h * hours })
    trial.model.exclusives["reef"] = ("alpha", hours)
    for place in [first, sister] { trial.approve(place, revisions[0]) }
    if trial.rng.below(3) == 0 { trial.revoke_approval(first, revisions[0]) }

    for instruction in trial.poll() {
      trial.now = max(trial.now + pick(edit trial.rng, [0, 1, 2, 3, -2]), 0)
      if trial.rng.below(3) > 0 { trial.carry_out(instruction) }
    }

    for _ in 0..4 { trial.step() }
  }

  trial.catch_up()
}

test "however the first title's dates change, a sister that has gone up stays up" (seed: u32) {
  var trial = Trial.new(seed)
  first = Place { story: "reef", title: "alpha" }
  sister = Place { story: "reef", title: "beta" }
  hours = trial.rng.below(last_hour)
  trial.scheduler.set_exclusive("reef", Exclusive { title: "alpha", period: 1h * hours })
  trial.model.exclusives["reef"] = ("alpha", hours)
  for place in [first, sister] { trial.approve(place, revisions[0]) }

  var was_up = false
  for _ in 0..80 {
    end = trial.now + trial.rng.below(9) - 4
    match trial.rng.below(7) {
      0 => trial.schedule(first, Span { from: none, until: end })
      1 => trial.schedule(first, Span { from: end, until: none })
      2 => trial.unschedule(first)
      3 => trial.approve(first, revisions[0])
      4 => trial.now += 1 + trial.rng.below(5)
      else => trial.catch_up()
    }

    expect trial.model.site.has(sister) or not was_up
    was_up = trial.model.site.has(sister)
  }
}

// Does as a forecast assumes, with polls of the whole Scheduler, and notes what happens.
fn Trial.live_until(edit self, end: Int) -> Forecast {
  var changes = List<Change>()
  while @now <= end {
    before = @scheduler
    instructions = @poll()
    for given in instructions {
      decision: Decision = if @model.spans.has(given.place) {
        before.decide(given.place, hour(@now))
      } else {
        :hold(:not_scheduled)
      }

      changes.push(Change {
        at: hour(@now),
        place: given.place,
        action: given.action,
        reason: if decision is :hold(reason) { reason } else { none },
        lapsed: @lapsed(given.place),
      })

      expect (decision is :hold(_)) == (given.action is :withdraw)
      @carry_out(given)
    }

    if instructions.is_empty() {
      deadline = @scheduler.next_deadline(hour(@now)) else break
      @now = deadline.seconds() / 3600
    }
  }

  var held = List<Hold>()
  for place, _ in @model.spans {
    if [place, edition_of(place)].any(dated => (@model.spans.get(dated)?.until else 999) <= end) {
      continue
    }

    if @scheduler.decide(place, hour(end)) is :hold(reason) { held.push(Hold { place, reason }) }
  }

  Forecast { changes, held }
}

fn Trial.lapsed(self, place: Place) -> List<Id> {
  var lapsed = List<Id>()
  for (given, _) in @issued {
    if given.place != place { continue }
    if @confirmed.has(given) { lapsed.clear() }
    content = outcome(given) else continue
    for picture in content.pictures.filter_map(shown => shown) {
      if not @model.is_licensed(picture, place.title, @now) { lapsed.push_unique(picture) }
    }
  }

  lapsed
}

fn Trial.check_forecast(self, end: Int) {
  var future = self
  lived = future.live_until(end)
  story_choices: List<Id?> = [none, "reef", "dune"]
  title_choices: List<Id?> = [none, "alpha", "beta"]
  for story in story_choices {
    for title in title_choices {
      asked = places.filter(place => {
        place.story == (story else place.story) and place.title == (title else place.title)
      })

      expect @scheduler.forecast(hour(@now), hour(end), story, title) == Forecast {
        changes: lived.changes.filter(change => asked.has(change.place)),
        held: lived.held.filter(hold => asked.has(hold.place)),
      }
    }
  }
}

test "a forecast is what then happens, however it's narrowed" (seed: u32) {
  var trial = Trial.new(seed)
  for _ in 0..30 { trial.report() }
  for _ in 0..12 {
    hours = trial.rng.below(last_hour)
    trial.check_forecast(trial.now + hours)
    for _ in 0..10 { trial.step() }
  }
}

test "a forecast misses no change among many short licenses" (seed: u32) {
  var trial = Trial.new(seed)
  for place in places {
    revision = pick(edit trial.rng, revisions)
    trial.approve(place, revision)
  }

  for contract in 0..16 {
    picture = pick(edit trial.rng, picture_ids)
    title = pick(edit trial.rng, titles)
    from = trial.rng.below(last_hour)
    span = Span { from, until: from + trial.rng.below(5) }
    trial.license(picture, "short {contract}", title, span)
  }

  for _ in 0..6 { trial.step() }
  hours = trial.rng.below(last_hour)
  trial.check_forecast(trial.now + hours)
}
