// A field that fails for every record, or for each one that has something in it.
import ../api { Server }
import ../crawl { Count, Plan, crawl }
import ../fake_tracker { FakeServer, Record, Tracker, has_something, record }
import ../pauses { Timing }
import ../stop { Stop }
import ../troubles { failing, outage, rate_limit }
import ./model {
  BelowEight, Body, Damage, Field, Refusal, RequestNumber, SmallPage, damaged_records,
  expect_all_that_is_readable, healthy_records, is_readable, listing_from, plan_with, with_bodies,
}

with Server = FakeServer { tracker: Tracker { records: [] } }

// ## A field that no record gives

test "a fault that no record escapes is damage only after one wait of the patience" {
  Server.tracker.records = [record(1, ["title", "body"])]
  start = Clock.now()
  expect listing_from(plan_with(100)).find(1)?.holes.keys() == ["title", "body"]
  expect 30m < Clock.now() - start < 33m
}

test "a field that no record gives costs no other field, however it fails" (
  damage: List<Damage>,
  looks_ahead: Bool,
  is_title: Bool,
  refusal: Refusal,
  spares_the_empty_page: Bool,
) {
  field = if is_title { "title" } else { "body" }
  trouble = refusal.of_field(field, spares_the_empty_page)
  tracker = Tracker { records: damaged_records(damage), looks_ahead }
  expect_all_that_is_readable(tracker, [trouble], 4, patience: 1m, broken_field: field)
}

test "a field that no record gives costs the patience and two seconds an issue, however it fails" {
  (count, refusal) = (each(5, 20, 300), each(Refusal.all))
  Server.tracker.records = healthy_records(count)
  Server.tracker.troubles = [refusal.of_field("body", each(false, true))]
  start = Clock.now()
  _ = crawl(Plan { ..plan_with(100), rounds: 4, timing: Timing { pause: 500ms, patience: 15m } })
  expect 15m <= Clock.now() - start <= 15m + 2s * count
}

test "a field that comes back after the patience is read for every issue, or else is unread" {
  rounds = each(1, 3)
  var outcomes = Set<Size>()
  for request in 1..200 {
    trouble = failing(:naming("body")).until_request(request)
    with Server = FakeServer(Tracker { records: healthy_records(5) }, [trouble]) {
      found = listing_from(Plan { ..plan_with(4, patience: 2s), rounds })
      outcomes.add(found.slots.count(slot => slot is :issue(issue) and issue.holes.has("body")))
    }
  }

  expect outcomes == Set.of([0, 5])
}

test "429s for one field don't stop the crawl of a list that gives no id" {
  (tracker, trouble) =
    (Tracker { records: [record(1, ["id"])] }, failing(:naming("body"), :status(429)))
  expect_all_that_is_readable(tracker, [trouble], 4, patience: 1m, broken_field: "body")
}

test "429s for one field cost no other, though the server has a rate limit too" {
  Server.tracker.records = healthy_records(5)
  Server.tracker.troubles = [failing(:naming("body"), :status(429)), rate_limit(each(5s, 2m))]
  for slot in listing_from(plan_with(4, patience: 5m)).slots {
    expect slot is :issue(issue) and issue.values.has("title") and issue.holes.keys() == ["body"]
  }
}

test "a rate limit isn't blamed for a field that no record gives" {
  Server.tracker.records = damaged_records([Damage.bad_body; 5])
  Server.tracker.troubles = [rate_limit(5s)]
  expect listing_from(plan_with(4, patience: 5m)).unread_fault("body") == "HTTP 500"
}

test "a failure to connect never makes a field unread" {
  Server.tracker.records = healthy_records(3)
  Server.tracker.troubles = [failing(:with_any("body"), :no_route)]
  expect crawl(plan_with(2)) fails Stop.down("no route")
}

// ## When that stops the crawl

// A plan that gets no field at all if this one fails.
fn plan_that_needs(field: Text, page_size: Count, patience: Duration = 30m) -> Plan {
  plan = plan_with(page_size, patience)
  if field == "id" { plan } else { Plan { ..plan, fields: [field] } }
}

test "503s that spare the empty page, hide every field and outlast the patience stop the crawl" {
  field = each("id", "body")
  Server.tracker.records = healthy_records(each(1, 10))
  Server.tracker.troubles = [outage(each(1, 2, 3), 24h, :with_any(field))]
  expect crawl(plan_that_needs(field, 100)) fails Stop.down("HTTP 503")
}

test "503s for the only field stop the crawl though a destroyed record gets a 500" {
  Server.tracker.records = healthy_records(9) + [record(10, ["id"])]
  Server.tracker.troubles = [failing(:undamaged(:with_any("body")))]
  expect crawl(plan_that_needs("body", 100)) fails Stop.down("HTTP 503")
}

test "503s for most ids, or most of the only field, stop the crawl, whatever ails the rest" (
  damage: [Damage; 4],
  healthy: BelowEight,
  looks_ahead: Bool,
  field: Field,
) {
  records = damaged_records(damage[..2] + List.filled(healthy, Damage.healthy) + damage[2..])
  tracker = Tracker { records, looks_ahead }
  hidden = List.filled_by(records.size, at => is_readable(tracker, at, field.name))
  if hidden.count(is_hidden => is_hidden) * 2 <= records.size { return }

  with Server = FakeServer(tracker, [failing(:undamaged(:with_any(field.name)))]) {
    expect crawl(plan_that_needs(field.name, 4, patience: 1m)) fails Stop.down("HTTP 503")
  }
}

test "a long outage of a field that was given stops the crawl, though another is unread" {
  damage: List<Damage> = each([:healthy, :healthy, :healthy], [:bad_title, :bad_title, :bad_title])
  status = each(503, 500)
  Server.tracker.records = damaged_records(damage)
  _ = crawl(plan_with(1, patience: 5s))
  bodies = Server.get.calls.map(
    call => call.args.query.fields.has("body") and call.result is :ok(:page(_))
  )

  // The outage begins at each request from just after the first body to the last.
  first = bodies.find(true) else panic("no body was read")
  last = bodies.find_last_where(is_body => is_body) else panic("no body was read")
  for request in first + 2..=last + 1 {
    trouble = outage(request, 24h, :with_any("body"), :status(status))
    with Server = FakeServer(Tracker { records: damaged_records(damage) }, [trouble]) {
      expect crawl(plan_with(1, patience: 5s)) fails Stop.down(_)
    }
  }
}

// ## A field that only some issues have

fn six_records() -> List<Record> { damaged_records([Damage.healthy; 6]) }

// Six bodies, each of which is written if its bit is set.
fn bodies_by_bits(number: Int, others: Body) -> List<Body> {
  List.filled_by(6, at => if (number >> at) % 2 == 1 { :written } else { others })
}

test "an outage costs nothing, whichever issues it spares and whenever it begins" {
  set_time_limit(120s)
  blank: Text? = each(none, `""`, "null", "[ ]", "\{\}")
  others: Body = if blank is none { :absent } else { :empty }
  page_size = each(1, 4)
  for number in 0..64 {
    tracker = Tracker {
      records: with_bodies(six_records(), bodies_by_bits(number, others), blank else ""),
    }

    for first_request in 1..9 {
      trouble = outage(first_request, 4m, :with_content("body"), :status(500))
      expect_all_that_is_readable(tracker, [trouble], page_size, rounds: 1, patience: 5m)
    }
  }
}

test "an outage that spares some issues costs nothing among damaged records either" (
  issues: [(Damage, Body); 6],
  first_request: RequestNumber,
  looks_ahead: Bool,
  page_size: SmallPage,
) {
  records = damaged_records(issues.map(issue => issue.0), id_step: 1)
  tracker = Tracker { records: with_bodies(records, issues.map(issue => issue.1)), looks_ahead }
  trouble = outage(first_request, 4m, :with_content("body"))
  expect_all_that_is_readable(tracker, [trouble], page_size, patience: 5m)
}

test "once a body was given, an endless outage of bodies is never written down" {
  set_time_limit(120s)
  page_size = each(1, 4)
  for number in 0..64 {
    tracker = Tracker { records: with_bodies(six_records(), bodies_by_bits(number, :empty), "[]") }
    for first_request in 1..9 {
      trouble = outage(first_request, 24h, :with_content("body"), :status(500))
      with Server = FakeServer(tracker, [trouble]) {
        found = listing_from(plan_with(page_size, patience: 10s)) catch :down(_) { continue }
        expect found.fields_with_holes().is_empty()
          or not found.slots.any(
            slot => slot is :issue(issue) and has_something(issue.values, "body")
          )
      }
    }
  }
}

test "a field that's empty in every issue isn't waited for, unless it fails" {
  var records = with_bodies(six_records(), [Body.empty; 6], "[]")
  records[2].damaged = ["title"]
  start = Clock.now()
  expect_all_that_is_readable(Tracker { records }, [], 4, patience: 30m)
  expect Clock.now() - start < 2m
}
