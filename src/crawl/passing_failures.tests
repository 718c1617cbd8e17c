// Failures that have nothing to do with the records, and so must cost nothing.
import ../api { Failure, Query, Server }
import ../crawl { Plan, crawl }
import ../fake_tracker { FakeServer, Tracker, record }
import ../stop { Stop }
import ../troubles {
  BadReply, broken_backends, failing, hiccup_at, hiccups, outage, proxy, rate_limit, restarts,
}
import ./model {
  BelowEight, Damage, Refusal, RequestNumber, battered_tracker, damaged_records,
  expect_all_that_is_readable, expect_has_all_that_is_readable, healthy_records, listing_from,
  plan_with,
}

with Server = FakeServer { tracker: Tracker { records: [] } }

// ## Hiccups

test "a loss is blamed on the fault that repeats, and not on a hiccup" {
  Server.tracker.records = [record(1, ["body"])]
  Server.tracker.troubles = [hiccup_at(each(1..=40))]
  expect listing_from(plan_with(100)).find(1)?.holes.get("body") == "HTTP 500"
}

test "a destroyed record isn't blamed on a hiccup either" {
  Server.tracker.records = [record(1, ["id"]), record(2)]
  Server.tracker.troubles = [hiccup_at(each(1..=40))]
  expect listing_from(plan_with(100)).slots[0] is :unidentified("HTTP 500")
}

test "no loss of any kind is blamed on a hiccup" {
  set_time_limit(120s)
  records = damaged_records([each(Damage.all), each(Damage.all)])
  tracker = Tracker { records, looks_ahead: each(false, true) }
  for request in 1..=60 {
    with Server = FakeServer(tracker, [hiccup_at(request)]) {
      for slot in listing_from(plan_with(4, patience: 5s)).slots {
        match slot {
          :issue(issue) => expect issue.holes.all((_, fault) => fault == "HTTP 500")
          :unidentified(fault) => expect fault == "HTTP 500"
        }
      }
    }
  }
}

// Hiccups that hit every try of one request look just like damage. Each round has two or more.
test "hiccups cost nothing while the tries outnumber them" (are_failing: List<Bool>) {
  rounds = are_failing.count(is_failing => is_failing) / 2 + 1
  expect_all_that_is_readable(battered_tracker(), [hiccups(are_failing)], 4, rounds)
}

// The fourth record can only be read backward, and three rounds try that eight times.
test "a fourth round reads what hiccups hid for three" {
  rounds = each(3, 4)
  query = Query { offset: 3, limit: 1, direction: :desc, fields: [] }
  with Server = FakeServer(battered_tracker(), [failing(:exactly(query)).times(8)]) {
    found = listing_from(Plan { ..plan_with(4), rounds })
    expect (found.slots[3] is :unidentified(_)) == (rounds == 3)
    if rounds == 4 { expect_has_all_that_is_readable(found, battered_tracker()) }
  }
}

// Three rounds take at least six failures to defeat.
test "five hiccups cost nothing, wherever they fall" (requests: [RequestNumber; 5]) {
  are_failing = List.filled_by(150, request => requests.any(hiccup => hiccup == request))
  expect_all_that_is_readable(battered_tracker(), [hiccups(are_failing)], 4)
}

// ## Outages

test "an outage costs nothing, whenever it begins" {
  trouble = outage(each(1..150), 20m, each(:all, :naming("body")))
  expect_all_that_is_readable(battered_tracker(), [trouble], 4)
}

test "an outage that spares the empty page costs nothing, whenever it begins" {
  set_time_limit(120s)
  (field, status) = (each("id", "body"), each(503, 500))
  damage: List<Damage> = each(
    [:healthy, :healthy, :healthy],
    [:healthy, :bad_body, :healthy, :destroyed],
    [:bad_title, :bad_body, :bad_title],  // No record is whole.
    [:bad_title, :bad_title],             // No record gives a title.
    [:bad_title, :destroyed],             // Only a page in descending order can be read.
  )
  tracker = Tracker { records: damaged_records(damage), looks_ahead: true }
  for first_request in 1..80 {
    trouble = outage(first_request, 4m, :with_any(field), :status(status))
    expect_all_that_is_readable(tracker, [trouble], 4, patience: 5m)
  }
}

test "an outage that counts 0 on every page costs nothing, whenever it begins" {
  tracker = Tracker { ..battered_tracker(), counts_zero_past_the_end: true }
  trouble = outage(each(1..150), 20m, :with_any("id"), :count_of_zero)
  expect_all_that_is_readable(tracker, [trouble], 4, patience: 21m)
}

test "the rounds are far enough apart to outlast a short lock on one record" {
  trouble = outage(1, 35s, :with_value("id", each(10, 20, 30)))
  expect_all_that_is_readable(
    Tracker { records: damaged_records([Damage.healthy; 3]) },
    [trouble],
    4,
  )
}

test "429s for the ids too stop the crawl when the patience runs out" {
  Server.tracker.records = healthy_records(10)
  Server.tracker.troubles = [outage(each(1..=5), 24h, :with_any("id"), :status(429))]
  start = Clock.now()
  expect crawl(plan_with(2)) fails Stop.down("HTTP 429")
  expect 30m <= Clock.now() - start < 31m
}

test "a long list isn't searched to its end while every record gets a 503" {
  Server.tracker.records = healthy_records(1000)
  Server.tracker.troubles = [outage(1, 24h, :with_any("id"))]
  expect crawl(plan_with(100, patience: 1m)) fails Stop.down("HTTP 503")
  expect Server.tracker.asked.size < 200
}

// ## Outages behind a cache

test "an outage costs nothing behind a cache, whenever it begins" {
  set_time_limit(120s)
  damage: List<Damage> = each(
    [:healthy],
    [:healthy, :bad_body, :bad_title],
    [:healthy, :bad_body, :healthy, :healthy, :destroyed, :bad_title, :healthy],
  )
  tracker = Tracker { records: damaged_records(damage), looks_ahead: each(false, true) }
  cache_time = each(2m, forever)
  for first_request in 1..150 {
    troubles = [proxy(cache_time), outage(first_request, 4m)]
    expect_all_that_is_readable(tracker, troubles, 4, patience: 5m)
  }
}

test "an outage costs nothing behind a cache, however the list is damaged" (
  damage: [Damage; 5],
  looks_ahead: Bool,
  first_request: RequestNumber,
) {
  tracker = Tracker { records: damaged_records(damage), looks_ahead }
  expect_all_that_is_readable(tracker, [proxy(forever), outage(first_request, 4m)], 4, patience: 5m)
}

test "an outage that spares the empty page costs nothing behind a cache, given enough issues" {
  set_time_limit(120s)
  healthy = List.filled(30, Damage.healthy)
  tracker = Tracker { records: damaged_records(healthy + [Damage.bad_body, :bad_title] + healthy) }
  for first_request in 10..100 {
    for trouble in [
      outage(first_request, 4m, :with_any("id")),
      outage(first_request, 4m, :with_content("body"), :status(500)),
    ] {
      expect_all_that_is_readable(tracker, [proxy(forever), trouble], 4, patience: 5m)
    }
  }
}

// ## Failures that keep coming

test "a server that keeps stumbling costs nothing" {
  trouble = each(
    failing(:in_turn([true, false])),
    restarts(2m),
    rate_limit(5s, :status(503)),
    rate_limit(5m),
  )
  expect_all_that_is_readable(battered_tracker(), [trouble], 4)
}

test "a server that allows one request every two minutes costs nothing, though it gives no 429" {
  trouble = rate_limit(2m, :status(403))
  expect_all_that_is_readable(battered_tracker(), [trouble], 4, patience: 5m)
}

type SecondsApart = Int where 1 <= it <= 300

table reply_with(cause: api.Cause) -> BadReply {
  :unsent      => :no_route
  :busy        => :status(429)
  :refused     => :status(403)
  :unavailable => :status(503)
  :crashed     => :status(502)
}

test "a rate limit within the patience costs nothing, however the server says no" (
  seconds: SecondsApart,
  cause: api.Cause,
) {
  trouble = rate_limit(Duration.from_seconds(seconds), reply_with(cause))
  expect_all_that_is_readable(battered_tracker(), [trouble], 4, patience: 5m)
}

test "a server that answers one request in three costs nothing" {
  trouble = broken_backends([true, true, false])
  expect_all_that_is_readable(battered_tracker(), [trouble], 4, patience: 5m)
}

test "failures that keep coming cost nothing while no run of them outnumbers the rounds" (
  is_broken: [Bool; 7],
  others: BelowEight,
  working: BelowEight,
) {
  var backends = copy is_broken[..others]
  backends.insert(working % (others + 1), false)

  var rounds = 1, run = 0
  for is_failing in backends + backends {
    run = if is_failing { run + 1 } else { 0 }
    rounds = max(rounds, run)
  }

  expect_all_that_is_readable(
    battered_tracker(),
    [broken_backends(backends)],
    4,
    rounds,
    patience: 5m,
  )
}

// Each try and its retry fail, and both controls pass, so the sweep reads nothing.
test "failures that keep step with the tries don't leave a field of a long list unread" {
  shift = each(0..4)
  backends = List.filled_by(4, at => (at + shift) % 4 < 2)
  tracker = Tracker { records: healthy_records(100) }
  expect_all_that_is_readable(tracker, [broken_backends(backends)], 4, rounds: 2, patience: 10s)
}

// ## Retry-After

// Adds a Retry-After to each failure, and expects it to be obeyed.
shared type Impatient { server: FakeServer, quiet_until: Moment = Moment.epoch() }

Impatient is Server {
  fn get(edit self, query: Query) -> Server.get {
    now = Clock.now()
    expect now >= @quiet_until
    reply = @server.reply(query, now)
    :failed(failure) = reply else return :ok(reply)
    @quiet_until = now + 7s
    :ok(:failed(Failure { ..failure, retry_after: 7s }))
  }
}

test "no request comes before a Retry-After is over, whatever failed" (
  damage: [Damage; 3],
  are_failing: List<Bool>,
  refusal: Refusal,
  counts_zero_past_the_end: Bool,
) {
  records = damaged_records(damage[..] + [Damage.healthy])
  tracker = Tracker { records, counts_zero_past_the_end }
  broken_body = refusal.of_field("body", spares_the_empty_page: false)
  for (trouble, patience) in [(hiccups(are_failing), forever), (broken_body, 30m)] {
    with Server = Impatient { server: FakeServer(tracker, [trouble]) } {
      expect listing_from(plan_with(4, patience)).slots.size == 4
    }
  }
}
