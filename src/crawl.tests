import json
import ./api { Failure, Server }
import ./fake_tracker { FakeServer, Record, Tracker, has_something, record }
import ./samples { answers_of }
import ./troubles {
  BadReply, Requests, Trouble, broken_backends, decay, failing, hiccup_at, hiccups, outage, proxy,
  rate_limit, restarts, turnover,
}

with Server = FakeServer { tracker: Tracker { records: [] } }

fn plan_with(page_size: Count, patience: Duration = 30m) -> Plan {
  Plan { fields: ["title", "body"], page_size, rounds: 3, timing: Timing { pause: 1s, patience } }
}

fn healthy_records(count: Size) -> List<Record> { List.filled_by(count, at => record(at + 1)) }

test "a healthy tracker takes one request for each page" {
  Server.tracker.records = healthy_records(250)
  expect crawl(plan_with(100)).slots.size == 250

  // The others ask for the total, and twice for the newest id.
  expect Server.tracker.asked.size == 3 + 3
}

test "a record is asked for again only if it ends a page and the ids jump beside it" {
  Server.tracker.records = [1, 3, 4, 5, 6, 7, 9, 10, 11].map(id => record(id))
  _ = crawl(plan_with(3))
  expect Server.get.calls[5..].map(call => call.args.query.offset).sorted() == [0, 5, 6, 8]
}

test "an empty tracker is refused when the patience runs out" {
  start = Clock.now()
  expect crawl(plan_with(100, patience: 1m)) fails session.Stop.no_issues
  expect 1m <= Clock.now() - start < 61s
}

test "the count is found behind long runs of destroyed records" {
  destroyed = List.filled(40, Damage.destroyed)
  tracker = Tracker {
    records: damaged_records(destroyed + [Damage.healthy] + destroyed),
    counts_zero_past_the_end: true,
    counts_zero_for_a_crash: each(false, true),
  }

  expect_all_that_is_readable(tracker, [], 4, patience: 1m)
}

test "a server may send smaller pages than it's asked for" {
  Server.tracker = Tracker { records: healthy_records(5), max_page: 2 }
  expect crawl(plan_with(100)).slots.map(slot => slot.id()) == [1, 2, 3, 4, 5]
}

test "a damaged record is isolated in a few requests, wherever it is" {
  damaged = each(0..100)
  Server.tracker.records = healthy_records(100)
  Server.tracker.records[damaged].damaged = ["body"]

  plan = plan_with(100)
  var server = Session.open(plan.fields, plan.timing)
  for at, slot in sweep(edit server, plan).slots {
    expect (slot is :unidentified(_)) == (at == damaged)
  }

  expect Server.tracker.asked.size <= 40
}

test "a list that shifts without changing its total stops the crawl" {
  Server.tracker.records = healthy_records(6)
  Server.tracker.troubles = turnover(each(4, 5), 1, record(1000))
  expect crawl(plan_with(2)) fails session.Stop.changed
}

// Each turnover comes just after the first page, and would make the second one skip issue 6.
test "a shift is noticed though hiccups hide the newest id" {
  Server.tracker.records = healthy_records(20)
  Server.tracker.troubles = turnover(7, 1, record(21)) + [hiccups([false, true, true])]
  expect crawl(plan_with(5)) fails session.Stop.changed
}

test "a shift is noticed though the newest issue is destroyed" {
  Server.tracker.records = healthy_records(19) + [record(20, ["id"])]
  Server.tracker.troubles = turnover(7, 1, record(21))
  expect crawl(plan_with(5)) fails session.Stop.changed
}

test "a shift is noticed among the issues after the first that was seen" {
  Server.tracker.records = healthy_records(3)

  // These hide 3 and 2.
  Server.tracker.troubles = [hiccups([false, true, true, false, true, true])]

  // Issues 1 and 2 have been read by then, and 3 takes the place of 2.
  Server.tracker.troubles += turnover(11, 2, record(4))
  expect crawl(plan_with(1)) fails session.Stop.changed
}

// This comes just after the first page, and would make the second one skip issue 4.
test "a shift is noticed though it leaves the newest issues in place" {
  Server.tracker.records = [1, 2, 3, 4, 5, 6, 8, 9].map(id => record(id))
  Server.tracker.troubles = turnover(4, 1, record(7))
  expect crawl(plan_with(3)) fails session.Stop.changed
}

test "a loss is blamed on the fault that repeats, and not on a hiccup" {
  Server.tracker.records = [record(1, ["body"])]
  Server.tracker.troubles = [hiccup_at(each(1..=40))]
  expect crawl(plan_with(100)).find(1)?.holes.get("body") == "HTTP 500"
}

test "a destroyed record isn't blamed on a hiccup either" {
  Server.tracker.records = [record(1, ["id"]), record(2)]
  Server.tracker.troubles = [hiccup_at(each(1..=40))]
  expect crawl(plan_with(100)).slots[0] is :unidentified("HTTP 500")
}

// ## Against a model

type Damage = healthy | bad_title | bad_body | bad_fields | destroyed

fn damaged_records(damage: [Damage]) -> List<Record> {
  List.filled_by(damage.size, at => record(10 * (at + 1), match damage[at] {
    :healthy => []
    :bad_title => ["title"]
    :bad_body => ["body"]
    :bad_fields => ["title", "body"]
    :destroyed => ["id"]
  }))
}

// Whether any page at all could give this field of this record.
fn is_readable(tracker: Tracker, at: Int, name: Text) -> Bool {
  is_damaged = tracker.records.map(each => each.damaged.has("id") or each.damaged.has(name))
  is_hemmed_in = is_damaged.get(at - 1) == true and is_damaged.get(at + 1) == true
  not is_damaged[at] and not (tracker.looks_ahead and is_hemmed_in)
}

// `broken_field` is one that the troubles keep every record from giving.
fn expect_all_that_is_readable(
  tracker: Tracker,
  troubles: [Trouble],
  page_size: Count,
  rounds: Count = 3,
  patience: Duration = forever,
  kept: Answers = Answers.new(),
  broken_field: Text? = none,
) {
  with Server = FakeServer(tracker, troubles) {
    plan = Plan { ..plan_with(page_size, patience), rounds }
    if tracker.records.is_empty() {
      expect crawl(plan) fails session.Stop.no_issues
      return
    }

    expect_has_all_that_is_readable(crawl(plan, kept), tracker, kept, broken_field)
  }
}

fn expect_has_all_that_is_readable(
  found: Listing,
  tracker: Tracker,
  kept: Answers = Answers.new(),
  broken_field: Text? = none,
) {
  expect found.slots.size == tracker.records.size
  for at, real in tracker.records {
    expect found.slots[at].id() == if is_readable(tracker, at, "id") { some(real.id) } else { none }
    :issue(issue) = found.slots[at] else continue
    for name, value in real.values {
      if kept.has(real.id, name) { continue }
      expect issue.holes.has(name) == (name == broken_field or not is_readable(tracker, at, name))
      expect issue.values.get(name)?.text()
        == if issue.holes.has(name) { none } else { some(value.text()) }
    }
  }
}

test "all that's readable is read, for every way to damage four records" {
  set_time_limit(120s)
  for number in 0..625 {
    records = damaged_records([1, 5, 25, 125].map(place => Damage.all[number / place % 5]))
    for looks_ahead in [false, true] {
      expect_all_that_is_readable(Tracker { records, looks_ahead }, [], 3, patience: 1s)
    }
  }
}

test "all that's readable is read, on longer lists" (
  damage: List<Damage>,
  looks_ahead: Bool,
  page_size: Count,
  max_page: Count,
) {
  tracker = Tracker { records: damaged_records(damage), looks_ahead, max_page }
  expect_all_that_is_readable(tracker, [], page_size, patience: 1s)
}

// One issue gives its id, or there might be no count to find.
test "all that's readable is read, wherever the server counts 0" (
  before: List<Damage>,
  after: List<Damage>,
  counts_zero_past_the_end: Bool,
  counts_zero_for_a_crash: Bool,
  page_size: Count,
) {
  records = damaged_records(before + [Damage.healthy] + after)
  tracker = Tracker { records, counts_zero_past_the_end, counts_zero_for_a_crash }
  expect_all_that_is_readable(tracker, [], page_size, patience: 1m)
}

fn battered_tracker() -> Tracker {
  records =
    damaged_records([:healthy, :bad_body, :healthy, :healthy, :destroyed, :bad_title, :healthy])
  Tracker { records, looks_ahead: true }
}

// Hiccups that hit every try of one request look just like damage. Each round has two or more.
test "hiccups cost nothing while the tries outnumber them" (are_failing: List<Bool>) {
  rounds = are_failing.count(is_failing => is_failing) / 2 + 1
  expect_all_that_is_readable(battered_tracker(), [hiccups(are_failing)], 4, rounds)
}

// The fourth record can only be read backward, and three rounds try that eight times.
test "a fourth round reads what hiccups hid for three" {
  rounds = each(3, 4)
  query = Query { offset: 3, limit: 1, direction: :desc, fields: [] }
  with Server = FakeServer(battered_tracker(), [failing(:exactly(query)).times(8)]) {
    found = crawl(Plan { ..plan_with(4), rounds })
    expect (found.slots[3] is :unidentified(_)) == (rounds == 3)
    if rounds == 4 { expect_has_all_that_is_readable(found, battered_tracker()) }
  }
}

type RequestNumber = Size where it < 150

// Three rounds take at least six failures to defeat.
test "five hiccups cost nothing, wherever they fall" (requests: [RequestNumber; 5]) {
  are_failing = List.filled_by(150, request => requests.any(hiccup => hiccup == request))
  expect_all_that_is_readable(battered_tracker(), [hiccups(are_failing)], 4)
}

test "no loss of any kind is blamed on a hiccup" {
  set_time_limit(120s)
  records = damaged_records([each(Damage.all), each(Damage.all)])
  tracker = Tracker { records, looks_ahead: each(false, true) }
  for request in 1..=60 {
    with Server = FakeServer(tracker, [hiccup_at(request)]) {
      for slot in crawl(plan_with(4, patience: 5s)).slots {
        match slot {
          :issue(issue) => expect issue.holes.all((_, fault) => fault == "HTTP 500")
          :unidentified(fault) => expect fault == "HTTP 500"
        }
      }
    }
  }
}

test "an outage costs nothing, whenever it begins" {
  trouble = outage(each(1..150), 20m, each(:all, :naming("body")))
  expect_all_that_is_readable(battered_tracker(), [trouble], 4)
}

test "an outage that spares the empty page costs nothing, whenever it begins" {
  set_time_limit(120s)
  (field, status) = (each("id", "body"), each(503, 500))
  damage: List<Damage> = each(
    [:healthy, :healthy, :healthy],
    [:healthy, :bad_body, :healthy, :destroyed],
    [:bad_title, :bad_body, :bad_title],  // No record is whole.
    [:bad_title, :bad_title],             // No record gives a title.
    [:bad_title, :destroyed],             // Only a page in descending order can be read.
  )
  tracker = Tracker { records: damaged_records(damage), looks_ahead: true }
  for first_request in 1..80 {
    trouble = outage(first_request, 4m, :with_any(field), :status(status))
    expect_all_that_is_readable(tracker, [trouble], 4, patience: 5m)
  }
}

test "an outage that counts 0 on every page costs nothing, whenever it begins" {
  tracker = Tracker { ..battered_tracker(), counts_zero_past_the_end: true }
  trouble = outage(each(1..150), 20m, :with_any("id"), :count_of_zero)
  expect_all_that_is_readable(tracker, [trouble], 4, patience: 21m)
}

// A plan that gets no field at all if this one fails.
fn plan_that_needs(field: Text, page_size: Count, patience: Duration = 30m) -> Plan {
  plan = plan_with(page_size, patience)
  if field == "id" { plan } else { Plan { ..plan, fields: [field] } }
}

test "503s that spare the empty page, hide every field and outlast the patience stop the crawl" {
  field = each("id", "body")
  Server.tracker.records = healthy_records(each(1, 10))
  Server.tracker.troubles = [outage(each(1, 2, 3), 24h, :with_any(field))]
  expect crawl(plan_that_needs(field, 100)) fails session.Stop.down("HTTP 503")
}

test "503s for the only field stop the crawl though a destroyed record gets a 500" {
  Server.tracker.records = healthy_records(9) + [record(10, ["id"])]
  Server.tracker.troubles = [failing(:undamaged(:with_any("body")))]
  expect crawl(plan_that_needs("body", 100)) fails session.Stop.down("HTTP 503")
}

test "a long outage of a field that was given stops the crawl, though another is unread" {
  damage: List<Damage> = each([:healthy, :healthy, :healthy], [:bad_title, :bad_title, :bad_title])
  status = each(503, 500)
  Server.tracker.records = damaged_records(damage)
  _ = crawl(plan_with(1, patience: 5s))
  bodies = Server.get.calls.map(
    call => call.args.query.fields.has("body") and call.result is :ok(:page(_))
  )

  // The outage begins at each request from just after the first body to the last.
  first = bodies.find(true) else panic("no body was read")
  last = bodies.find_last_where(is_body => is_body) else panic("no body was read")
  for request in first + 2..=last + 1 {
    trouble = outage(request, 24h, :with_any("body"), :status(status))
    with Server = FakeServer(Tracker { records: damaged_records(damage) }, [trouble]) {
      expect crawl(plan_with(1, patience: 5s)) fails session.Stop.down(_)
    }
  }
}

test "a field that comes back after the patience is read for every issue, or else is unread" {
  rounds = each(1, 3)
  var outcomes = Set<Size>()
  for request in 1..200 {
    trouble = failing(:naming("body")).until_request(request)
    with Server = FakeServer(Tracker { records: healthy_records(5) }, [trouble]) {
      found = crawl(Plan { ..plan_with(4, patience: 2s), rounds })
      outcomes.add(found.slots.count(slot => slot is :issue(issue) and issue.holes.has("body")))
    }
  }

  expect outcomes == Set.of([0, 5])
}

type BelowEight = Size where it < 8
type Field = id | title | body

test "503s for most ids, or most of the only field, stop the crawl, whatever ails the rest" (
  damage: [Damage; 4],
  healthy: BelowEight,
  looks_ahead: Bool,
  field: Field,
) {
  records = damaged_records(damage[..2] + List.filled(healthy, Damage.healthy) + damage[2..])
  tracker = Tracker { records, looks_ahead }
  hidden = List.filled_by(records.size, at => is_readable(tracker, at, field.name))
  if hidden.count(is_hidden => is_hidden) * 2 <= records.size { return }

  with Server = FakeServer(tracker, [failing(:undamaged(:with_any(field.name)))]) {
    expect crawl(plan_that_needs(field.name, 4, patience: 1m)) fails session.Stop.down("HTTP 503")
  }
}

test "a long list isn't searched to its end while every record gets a 503" {
  Server.tracker.records = healthy_records(1000)
  Server.tracker.troubles = [outage(1, 24h, :with_any("id"))]
  expect crawl(plan_with(100, patience: 1m)) fails session.Stop.down("HTTP 503")
  expect Server.tracker.asked.size < 200
}

test "a fault that no record escapes is damage only after one wait of the patience" {
  Server.tracker.records = [record(1, ["title", "body"])]
  start = Clock.now()
  expect crawl(plan_with(100)).find(1)?.holes.keys() == ["title", "body"]
  expect 30m < Clock.now() - start < 33m
}

table Refusal | status: Int {
  busy        | 429
  refused     | 403
  unavailable | 503
  crashed     | 502
}

// Each request for this field fails for good, unless it's past the end and that's spared.
fn Refusal.of_field(self, field: Text, spares_the_empty_page: Bool) -> Trouble {
  failing(if spares_the_empty_page { :with_any(field) } else { :naming(field) }, :status(@status))
}

test "a field that no record gives costs no other field, however it fails" (
  damage: List<Damage>,
  looks_ahead: Bool,
  is_title: Bool,
  refusal: Refusal,
  spares_the_empty_page: Bool,
) {
  field = if is_title { "title" } else { "body" }
  trouble = refusal.of_field(field, spares_the_empty_page)
  tracker = Tracker { records: damaged_records(damage), looks_ahead }
  expect_all_that_is_readable(tracker, [trouble], 4, patience: 1m, broken_field: field)
}

test "a field that no record gives costs the patience and two seconds an issue, however it fails" {
  (count, refusal) = (each(5, 20, 300), each(Refusal.all))
  Server.tracker.records = healthy_records(count)
  Server.tracker.troubles = [refusal.of_field("body", each(false, true))]
  start = Clock.now()
  _ = crawl(Plan { ..plan_with(100), rounds: 4, timing: Timing { pause: 500ms, patience: 15m } })
  expect 15m <= Clock.now() - start <= 15m + 2s * count
}

test "429s for one field don't stop the crawl of a list that gives no id" {
  (tracker, trouble) =
    (Tracker { records: [record(1, ["id"])] }, failing(:naming("body"), :status(429)))
  expect_all_that_is_readable(tracker, [trouble], 4, patience: 1m, broken_field: "body")
}

test "429s for one field cost no other, though the server has a rate limit too" {
  Server.tracker.records = healthy_records(5)
  Server.tracker.troubles = [failing(:naming("body"), :status(429)), rate_limit(each(5s, 2m))]
  for slot in crawl(plan_with(4, patience: 5m)).slots {
    expect slot is :issue(issue) and issue.values.has("title") and issue.holes.keys() == ["body"]
  }
}

test "a rate limit isn't blamed for a field that no record gives" {
  Server.tracker.records = damaged_records([Damage.bad_body; 5])
  Server.tracker.troubles = [rate_limit(5s)]
  expect crawl(plan_with(4, patience: 5m)).unread_fault("body") == "HTTP 500"
}

test "429s for the ids too stop the crawl when the patience runs out" {
  Server.tracker.records = healthy_records(10)
  Server.tracker.troubles = [outage(each(1..=5), 24h, :with_any("id"), :status(429))]
  start = Clock.now()
  expect crawl(plan_with(2)) fails session.Stop.down("HTTP 429")
  expect 30m <= Clock.now() - start < 31m
}

test "a failure to connect never makes a field unread" {
  Server.tracker.records = healthy_records(3)
  Server.tracker.troubles = [failing(:with_any("body"), :no_route)]
  expect crawl(plan_with(2)) fails session.Stop.down("no route")
}

// Adds a Retry-After to each failure, and expects it to be obeyed.
shared type Impatient { server: FakeServer, quiet_until: Moment = Moment.epoch() }

Impatient is Server {
  fn get(edit self, query: Query) -> Server.get {
    now = Clock.now()
    expect now >= @quiet_until
    reply = @server.reply(query, now)
    :failed(failure) = reply else return :ok(reply)
    @quiet_until = now + 7s
    :ok(:failed(Failure { ..failure, retry_after: 7s }))
  }
}

test "no request comes before a Retry-After is over, whatever failed" (
  damage: [Damage; 3],
  are_failing: List<Bool>,
  refusal: Refusal,
  counts_zero_past_the_end: Bool,
) {
  records = damaged_records(damage[..] + [Damage.healthy])
  tracker = Tracker { records, counts_zero_past_the_end }
  broken_body = refusal.of_field("body", spares_the_empty_page: false)
  for (trouble, patience) in [(hiccups(are_failing), forever), (broken_body, 30m)] {
    with Server = Impatient { server: FakeServer(tracker, [trouble]) } {
      expect crawl(plan_with(4, patience)).slots.size == 4
    }
  }
}

test "the rounds are far enough apart to outlast a short lock on one record" {
  trouble = outage(1, 35s, :with_value("id", each(10, 20, 30)))
  expect_all_that_is_readable(
    Tracker { records: damaged_records([Damage.healthy; 3]) },
    [trouble],
    4,
  )
}

test "a server that keeps stumbling costs nothing" {
  trouble = each(
    failing(:in_turn([true, false])),
    restarts(2m),
    rate_limit(5s, :status(503)),
    rate_limit(5m),
  )
  expect_all_that_is_readable(battered_tracker(), [trouble], 4)
}

test "a server that allows one request every two minutes costs nothing, though it gives no 429" {
  trouble = rate_limit(2m, :status(403))
  expect_all_that_is_readable(battered_tracker(), [trouble], 4, patience: 5m)
}

type SecondsApart = Int where 1 <= it <= 300

table reply_with(cause: api.Cause) -> BadReply {
  :unsent      => :no_route
  :busy        => :status(429)
  :refused     => :status(403)
  :unavailable => :status(503)
  :crashed     => :status(502)
}

test "a rate limit within the patience costs nothing, however the server says no" (
  seconds: SecondsApart,
  cause: api.Cause,
) {
  trouble = rate_limit(Duration.from_seconds(seconds), reply_with(cause))
  expect_all_that_is_readable(battered_tracker(), [trouble], 4, patience: 5m)
}

test "a server that answers one request in three costs nothing" {
  trouble = broken_backends([true, true, false])
  expect_all_that_is_readable(battered_tracker(), [trouble], 4, patience: 5m)
}

test "failures that keep coming cost nothing while no run of them outnumbers the rounds" (
  is_broken: [Bool; 7],
  others: BelowEight,
  working: BelowEight,
) {
  var backends = copy is_broken[..others]
  backends.insert(working % (others + 1), false)

  var rounds = 1, run = 0
  for is_failing in backends + backends {
    run = if is_failing { run + 1 } else { 0 }
    rounds = max(rounds, run)
  }

  expect_all_that_is_readable(
    battered_tracker(),
    [broken_backends(backends)],
    4,
    rounds,
    patience: 5m,
  )
}

// Each try and its retry fail, and both controls pass, so the sweep reads nothing.
test "failures that keep step with the tries don't leave a field of a long list unread" {
  shift = each(0..4)
  backends = List.filled_by(4, at => (at + shift) % 4 < 2)
  tracker = Tracker { records: healthy_records(100) }
  expect_all_that_is_readable(tracker, [broken_backends(backends)], 4, rounds: 2, patience: 10s)
}

test "a server that ignores the direction can't pass one record off as another" {
  records = damaged_records([:destroyed, :bad_body, :healthy, :healthy])
  expect_all_that_is_readable(Tracker { records, can_reverse: false }, [], 4)
}

// Here the backward request for the first record gives the second, whose id isn't known yet.
test "a server that ignores the direction stops the crawl where a wrong record would fit" {
  records = damaged_records([:destroyed, :bad_body])
  Server.tracker = Tracker { records, can_reverse: false }
  expect crawl(plan_with(4)) fails listing.OutOfOrder { id: 20 }
}

// Just before `request`, the issue at the position `deleted` goes, and another is filed. The crawl
// may stop, but if it ends, it has a place for each issue that was listed both before and after the
// shift, and all that was readable of it.
fn expect_no_issue_is_skipped(
  before: Tracker,
  request: Int,
  deleted: Size,
  filed: Record,
  troubles: [Trouble] = [],
  page_size: Count = 2,
  kept: Answers = Answers.new(),
) {
  shift = turnover(request, before.records[deleted].id, filed)
  with Server = FakeServer(before, shift + troubles) {
    found = crawl(Plan { ..plan_with(page_size, patience: 10s), rounds: 2 }, kept) catch e {
      expect Server.tracker.asked.size >= request
      expect e is session.Stop(:changed) | listing.OutOfOrder(_)
        or looks_like_an_outage(before, Server.tracker)
      return
    }

    after = Server.tracker
    for now_at, real in after.records {
      at = before.records.find_where(other => other.id == real.id) else continue
      expect found.find(real.id) is not none
        or found.fits(at, real.id)
        or found.fits(now_at, real.id)
      for name in ["id", "title", "body"] {
        if kept.has(real.id, name) { continue }
        if is_readable(before, at, name) and is_readable(after, now_at, name) {
          issue = found.find(real.id) else panic("{request}: {real.id} was skipped")
          expect issue.values.get(name)?.text() == real.values.get(name)?.text()
        }
      }
    }
  }
}

test "no shift skips an issue, whenever it comes and whatever hides the newest ids" {
  set_time_limit(120s)
  newest: List<Damage> = each(
    [:healthy, :healthy],
    [:healthy, :destroyed],
    [:bad_body, :destroyed],
    [:destroyed, :destroyed],
  )
  tracker = Tracker {
    records: damaged_records([Damage.healthy; 4][..] + newest),
    looks_ahead: each(false, true),
  }

  // The tries for the newest id are the second and third requests, and a control is the fourth.
  troubles: List<Trouble> = each([], [hiccups([false, true, true, false, true, true])])
  for filed in [record(70), record(70, ["id"])] {
    for deleted in 0..6 {
      for request in 1..50 {
        expect_no_issue_is_skipped(tracker, request, deleted, filed, troubles)
      }
    }
  }
}

type SmallPage = Int where 1 <= it <= 4

// Each of eight issues has the next id or leaves one out, and a few of them are damaged.
fn records_with_gaps(skips_an_id: [Bool], damaged: [(BelowEight, Damage)]) -> List<Record> {
  var damage = [Damage.healthy; 8]
  for (at, kind) in damaged { damage[at] = kind }

  var records = damaged_records(damage)
  for at, edit real in records {
    real.id = at + 1 + skips_an_id[..at + 1].count(skips => skips)
  }

  records
}

test "no issue is skipped, whichever two others come and go, and whenever they do" (
  skips_an_id: [Bool; 8],
  damaged: [(BelowEight, Damage); 3],
  comes: BelowEight,
  goes: BelowEight,
  looks_ahead: Bool,
  page_size: SmallPage,
) {
  var records = records_with_gaps(skips_an_id, damaged)
  filed = records.remove(comes)
  (tracker, deleted) = (Tracker { records, looks_ahead }, goes % records.size)
  for request in 1..40 {
    expect_no_issue_is_skipped(tracker, request, deleted, filed, [], page_size)
  }
}

// ## Behind a cache

test "an outage costs nothing behind a cache, whenever it begins" {
  set_time_limit(120s)
  damage: List<Damage> = each(
    [:healthy],
    [:healthy, :bad_body, :bad_title],
    [:healthy, :bad_body, :healthy, :healthy, :destroyed, :bad_title, :healthy],
  )
  tracker = Tracker { records: damaged_records(damage), looks_ahead: each(false, true) }
  cache_time = each(2m, forever)
  for first_request in 1..150 {
    troubles = [proxy(cache_time), outage(first_request, 4m)]
    expect_all_that_is_readable(tracker, troubles, 4, patience: 5m)
  }
}

test "an outage costs nothing behind a cache, however the list is damaged" (
  damage: [Damage; 5],
  looks_ahead: Bool,
  first_request: RequestNumber,
) {
  tracker = Tracker { records: damaged_records(damage), looks_ahead }
  expect_all_that_is_readable(tracker, [proxy(forever), outage(first_request, 4m)], 4, patience: 5m)
}

test "an outage that spares the empty page costs nothing behind a cache, given enough issues" {
  set_time_limit(120s)
  healthy = List.filled(30, Damage.healthy)
  tracker = Tracker { records: damaged_records(healthy + [Damage.bad_body, :bad_title] + healthy) }
  for first_request in 10..100 {
    for trouble in [
      outage(first_request, 4m, :with_any("id")),
      outage(first_request, 4m, :with_content("body"), :status(500)),
    ] {
      expect_all_that_is_readable(tracker, [proxy(forever), trouble], 4, patience: 5m)
    }
  }
}

// ## With a field that only some issues have

// Of six issues, those at these positions have a body. The others have `blank`, or else no body.
fn records_with_some_bodies(positions: [Int], blank: Text?) -> List<Record> {
  var records = damaged_records([Damage.healthy; 6])
  for at, edit real in records {
    if positions.has(at) { continue }
    _ = real.values.swap_remove("body")
    if blank is some(text) { real.values["body"] = json.decode<json.RawJson>(text) }
  }

  records
}

test "an outage costs nothing, whichever issues it spares and whenever it begins" {
  set_time_limit(120s)
  blank: Text? = each(none, `""`, "null", "[ ]", "\{\}")
  page_size = each(1, 4)
  for number in 0..64 {
    positions = [0, 1, 2, 3, 4, 5].filter(at => (number >> at) % 2 == 1)
    tracker = Tracker { records: records_with_some_bodies(positions, blank) }
    for first_request in 1..9 {
      trouble = outage(first_request, 4m, :with_content("body"), :status(500))
      expect_all_that_is_readable(tracker, [trouble], page_size, rounds: 1, patience: 5m)
    }
  }
}

test "an outage that spares some issues costs nothing among damaged records either" (
  issues: [(Damage, Body); 6],
  first_request: RequestNumber,
  looks_ahead: Bool,
  page_size: SmallPage,
) {
  tracker = Tracker { records: records_with_bodies(issues), looks_ahead }
  trouble = outage(first_request, 4m, :with_content("body"))
  expect_all_that_is_readable(tracker, [trouble], page_size, patience: 5m)
}

test "once a body was given, an endless outage of bodies is never written down" {
  set_time_limit(120s)
  page_size = each(1, 4)
  for number in 0..64 {
    positions = [0, 1, 2, 3, 4, 5].filter(at => (number >> at) % 2 == 1)
    tracker = Tracker { records: records_with_some_bodies(positions, "[]") }
    for first_request in 1..9 {
      trouble = outage(first_request, 24h, :with_content("body"), :status(500))
      with Server = FakeServer(tracker, [trouble]) {
        found = crawl(plan_with(page_size, patience: 10s)) catch :down(_) { continue }
        expect found.fields_with_holes().is_empty()
          or not found.slots.any(
            slot => slot is :issue(issue) and has_something(issue.values, "body")
          )
      }
    }
  }
}

test "a field that's empty in every issue isn't waited for, unless it fails" {
  var records = records_with_some_bodies([], "[]")
  records[2].damaged = ["title"]
  start = Clock.now()
  expect_all_that_is_readable(Tracker { records }, [], 4, patience: 30m)
  expect Clock.now() - start < 2m
}

// ## With records that go bad during the crawl

type Body = written | empty | absent

// Issues 1 and up, whose bodies may have nothing in them.
fn records_with_bodies(issues: [(Damage, Body)]) -> List<Record> {
  var records = damaged_records(issues.map(issue => issue.0))
  for at, edit real in records {
    real.id = at + 1
    match issues[at].1 {
      :written => {}
      :empty => real.values["body"] = json.encode_raw("")
      :absent => _ = real.values.swap_remove("body")
    }
  }

  records
}

// The positions of the records that could give something in this field.
fn givers_of(tracker: Tracker, name: Text) -> List<Int> {
  List.filled_by(tracker.records.size, at => at).filter(at => {
    value = tracker.records[at].values.get(name)?.text() else `""`
    is_readable(tracker, at, name) and (name == "id" or value != `""`)
  })
}

fn expect_no_cost_to_others(before: Tracker, trouble: Trouble, page_size: Count) {
  with Server = FakeServer(before, [trouble]) {
    found = crawl(Plan { ..plan_with(page_size, patience: 1m), rounds: 2 }) catch e {
      expect e is session.Stop(stop) and may_stop(stop, before, Server.tracker)
      return
    }

    after = Server.tracker
    for at, real in after.records {
      for name in ["id", "title", "body"].filter(name => is_readable(after, at, name)) {
        expect found.find(real.id) is some(issue)
          and not issue.holes.has(name)
          and issue.values.get(name)?.text() == real.values.get(name)?.text()
      }
    }
  }
}

test "a record that goes bad costs no other, whichever it is and whenever it does" {
  set_time_limit(120s)
  damage: List<Damage> = each(
    [:healthy, :healthy, :bad_body, :healthy, :healthy],
    [:healthy, :destroyed, :healthy, :bad_title, :healthy],
    [:healthy, :bad_title, :bad_title, :bad_body, :destroyed],  // Only one record is whole.
  )
  bodies: List<Body> = each(
    [:written, :written, :written, :written, :written],
    [:written, :empty, :written, :absent, :written],
    [:written, :absent, :absent, :empty, :empty],
  )
  records = records_with_bodies(List.filled_by(5, at => (damage[at], bodies[at])))
  tracker = Tracker { records, looks_ahead: each(false, true) }
  (position, field) = (each(0..5), each(Field.all))
  for request in 1..50 {
    expect_no_cost_to_others(tracker, decay(:request(request), position + 1, field.name), 2)
  }
}

test "a record that goes bad costs no other, on any list" (
  bodies: [Body; 8],
  damaged: [(BelowEight, Damage); 3],
  position: BelowEight,
  field: Field,
  request: RequestNumber,
  looks_ahead: Bool,
  page_size: SmallPage,
) {
  var kinds = bodies.map(body => (Damage.healthy, body))
  for (at, kind) in damaged { kinds[at].0 = kind }

  tracker = Tracker { records: records_with_bodies(kinds), looks_ahead }
  expect_no_cost_to_others(tracker, decay(:request(request), position + 1, field.name), page_size)
}

// Only the first record can give a title, and once the second is destroyed, only backward.
test "the search for another witness gets past many records that fail" {
  damage: List<Damage> = [
    :healthy,
    :healthy,
    :healthy,
    :bad_title,
    :healthy,
    :destroyed,
    :healthy,
    :bad_title,
  ]
  records = records_with_bodies(damage.map(kind => (kind, Body.written)))
  trouble = decay(:request(4), 2, "id")
  expect_no_cost_to_others(Tracker { records, looks_ahead: true }, trouble, 1)
}

test "the only witness may go bad in an outage, which is asked little while it lasts" {
  Server.tracker.records = healthy_records(5)
  Server.tracker.troubles = [outage(3, 10m), decay(:request(3), 5, "id")]
  expect crawl(plan_with(2)).ids() == [1, 2, 3, 4]
  expect Server.get.calls.count(
    call => call.result is :ok(:failed(Failure { cause: :unavailable, .. }))
  ) < 40
}

fn may_stop(stop: session.Stop, before: Tracker, after: Tracker) -> Bool {
  match stop {
    // An id that can't be read any more may have moved.
    :changed => givers_of(after, "id") != givers_of(before, "id")
    :down(_) => looks_like_an_outage(before, after)
    else => false
  }
}

// Some field could be had before, and now no record gives anything in it.
fn looks_like_an_outage(before: Tracker, after: Tracker) -> Bool {
  Field.all.any(field => {
    givers_of(after, field.name).is_empty() and not givers_of(before, field.name).is_empty()
  })
}

// ## With answers that an earlier run kept

type KeptFields = nothing | title | body | both

fn kept_of(records: [Record], choices: [KeptFields]) -> Answers {
  var kept = Answers.new()
  for at, real in records {
    names: List<Text> = match choices[at] {
      :nothing => continue
      :title => ["title"]
      :body => ["body"]
      :both => ["title", "body"]
    }

    for name in names { kept.add(real.id, name, :value(real.values[name])) }
  }

  kept
}

// Fails the test if a page of several records is asked for with a field that's kept for one.
fn expect_no_fetch_of(kept: Answers, records: [Record], queries: [Query]) {
  for query in queries.filter(query => query.limit > 1) {
    for real in records[query.offset..query.offset + query.limit] {
      expect query.fields.all(name => not kept.has(real.id, name))
    }
  }
}

test "all that's readable and isn't kept is read, and nothing that's kept is fetched" (
  issues: List<(Damage, KeptFields)>,
  looks_ahead: Bool,
  page_size: Count,
  max_page: Count,
) {
  records = damaged_records(issues.map(issue => issue.0))
  kept = kept_of(records, issues.map(issue => issue.1))
  tracker = Tracker { records, looks_ahead, max_page }
  expect_all_that_is_readable(tracker, [], page_size, patience: 1s, kept: kept)
  expect Server.get.calls.size > 0
  expect_no_fetch_of(kept, records, Server.get.calls.map(call => call.args.query))
}

test "an outage or a stumbling server costs a later run nothing" (
  choices: [KeptFields; 7],
  first_request: RequestNumber,
) {
  kept = kept_of(battered_tracker().records, choices)
  for trouble in [
    outage(first_request, 4m),
    outage(first_request, 4m, :naming("body")),
    outage(first_request, 4m, :with_any("body"), :status(500)),
    broken_backends([true, true, false]),
    rate_limit(5s),
  ] {
    expect_all_that_is_readable(battered_tracker(), [trouble], 4, patience: 5m, kept: kept)
  }
}

test "whole pages are asked for again straight after one issue that needs other fields" {
  records = healthy_records(301)
  Server.tracker.records = records
  _ = crawl(plan_with(100), answers_of([Issue { id: 1 }], ["title"]))
  with_fields = Server.get.calls.map(call => call.args.query).filter(query => query.fields != [])
  expect with_fields.map(query => query.limit) == [1, 100, 100, 100]
}

// Issue 3's body is asked for where issue 4 is by then, which is damaged and isn't needed.
test "a shift after the ids were listed can't cost an issue its neighbor's damage" {
  records = [1, 2, 3, 4, 5, 6, 8, 9].map(id => record(id, if id == 4 { ["body"] } else { [] }))
  kept = kept_of(records, List.filled_by(8, at => if at == 2 { :title } else { :both }))
  Server.tracker.records = records
  Server.tracker.troubles = turnover(4, 1, record(7))
  expect crawl(plan_with(100), kept) fails session.Stop.changed
}

test "a later run skips no issue, whichever two others come and go, and whenever they do" (
  issues: [(Bool, KeptFields); 8],
  damaged: [(BelowEight, Damage); 3],
  comes: BelowEight,
  goes: BelowEight,
  looks_ahead: Bool,
  page_size: SmallPage,
) {
  var records = records_with_gaps(issues.map(issue => issue.0), damaged)
  kept = kept_of(records, issues.map(issue => issue.1))
  filed = records.remove(comes)
  (tracker, deleted) = (Tracker { records, looks_ahead }, goes % records.size)
  for request in 1..40 {
    expect_no_issue_is_skipped(tracker, request, deleted, filed, [], page_size, kept)
  }
}

test "a field isn't unread if one old record gives it, though that one's answer is kept" {
  var records = List.filled_by(100, at => record(at + 1, ["body"]))
  records[12].damaged = []
  Server.tracker.records = records
  kept = kept_of(records, List.filled_by(100, at => if at == 12 { :both } else { :title }))
  found = crawl(plan_with(100, patience: 10s), kept)
  expect found.unread_fault("body") is none and found.find(13)?.holes.size == 0
}

test "a later run waits out an outage of the only bodies that it needs" {
  records = records_with_some_bodies([0, 2], "null")
  kept = kept_of(records, [each(:title, :both), :both, :title, :both, :both, :both])
  trouble = outage(each(1..12), 4m, :with_content("body"), :status(500))
  expect_all_that_is_readable(Tracker { records }, [trouble], 4, patience: 5m, kept: kept)
}

test "a later run asks for a kept body, and doesn't wait, to see that another is damaged" {
  var records = records_with_some_bodies([0, 2], "null")
  records[2].damaged = ["body"]
  Server.tracker.records = records
  start = Clock.now()
  found = crawl(plan_with(4), kept_of(records, [:both, :both, :title, :both, :both, :both]))
  expect found.find(30)?.holes.keys() == ["body"] and Clock.now() - start < 2m
}

test "a field that no record gives in a later run is unread just if some issue needs it" (
  choices: [KeptFields; 5],
  refusal: Refusal,
) {
  records = healthy_records(5)
  Server.tracker.records = records
  Server.tracker.troubles = [refusal.of_field("body", spares_the_empty_page: true)]
  kept = kept_of(records, choices)
  found = crawl(plan_with(2, patience: 1m), kept)

  lacks_a_body = choices.any(choice => choice is :nothing | :title)
  expect found.unread_fault("body")
    == if lacks_a_body { some("HTTP {refusal.status}") } else { none }
  expect not found.fields_with_holes().has("title")
}
