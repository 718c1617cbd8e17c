// Crawls that start with the answers that an earlier run kept.
import ../answers { Answers }
import ../api { Query, Server }
import ../crawl { Count, crawl }
import ../fake_tracker { FakeServer, Record, Tracker, record }
import ../listing { Issue }
import ../samples { answers_of }
import ../troubles { broken_backends, outage, rate_limit }
import ./model {
  Body, Damage, KeptFields, Refusal, RequestNumber, battered_tracker, damaged_records,
  expect_all_that_is_readable, healthy_records, kept_of, listing_from, plan_with, with_bodies,
}

with Server = FakeServer { tracker: Tracker { records: [] } }

// Fails the test if a page of several records is asked for with a field that's kept for one.
fn expect_no_fetch_of(kept: Answers, records: [Record], queries: [Query]) {
  for query in queries.filter(query => query.limit > 1) {
    for real in records[query.offset..query.offset + query.limit] {
      expect query.fields.all(name => not kept.has(real.id, name))
    }
  }
}

test "all that's readable and isn't kept is read, and nothing that's kept is fetched" (
  issues: List<(Damage, KeptFields)>,
  looks_ahead: Bool,
  page_size: Count,
  max_page: Count,
) {
  records = damaged_records(issues.map(issue => issue.0))
  kept = kept_of(records, issues.map(issue => issue.1))
  tracker = Tracker { records, looks_ahead, max_page }
  expect_all_that_is_readable(tracker, [], page_size, patience: 1s, kept: kept)
  expect Server.get.calls.size > 0
  expect_no_fetch_of(kept, records, Server.get.calls.map(call => call.args.query))
}

test "an outage or a stumbling server costs a later run nothing" (
  choices: [KeptFields; 7],
  first_request: RequestNumber,
) {
  kept = kept_of(battered_tracker().records, choices)
  for trouble in [
    outage(first_request, 4m),
    outage(first_request, 4m, :naming("body")),
    outage(first_request, 4m, :with_any("body"), :status(500)),
    broken_backends([true, true, false]),
    rate_limit(5s),
  ] {
    expect_all_that_is_readable(battered_tracker(), [trouble], 4, patience: 5m, kept: kept)
  }
}

test "whole pages are asked for again straight after one issue that needs other fields" {
  records = healthy_records(301)
  Server.tracker.records = records
  _ = crawl(plan_with(100), answers_of([Issue { id: 1 }], ["title"]))
  with_fields = Server.get.calls.map(call => call.args.query).filter(query => query.fields != [])
  expect with_fields.map(query => query.limit) == [1, 100, 100, 100]
}

test "a field isn't unread if one old record gives it, though that one's answer is kept" {
  var records = List.filled_by(100, at => record(at + 1, ["body"]))
  records[12].damaged = []
  Server.tracker.records = records
  kept = kept_of(records, List.filled_by(100, at => if at == 12 { :both } else { :title }))
  found = listing_from(plan_with(100, patience: 10s), kept)
  expect found.unread_fault("body") is none and found.find(13)?.holes.size == 0
}

// Of six issues, the first and the third have a body, and the others have null.
fn records_with_two_bodies() -> List<Record> {
  bodies: List<Body> = [:written, :empty, :written, :empty, :empty, :empty]
  with_bodies(damaged_records([Damage.healthy; 6]), bodies, "null")
}

test "a later run waits out an outage of the only bodies that it needs" {
  records = records_with_two_bodies()
  kept = kept_of(records, [each(:title, :both), :both, :title, :both, :both, :both])
  trouble = outage(each(1..12), 4m, :with_content("body"), :status(500))
  expect_all_that_is_readable(Tracker { records }, [trouble], 4, patience: 5m, kept: kept)
}

test "a later run asks for a kept body, and doesn't wait, to see that another is damaged" {
  var records = records_with_two_bodies()
  records[2].damaged = ["body"]
  Server.tracker.records = records
  start = Clock.now()
  found = listing_from(plan_with(4), kept_of(records, [:both, :both, :title, :both, :both, :both]))
  expect found.find(30)?.holes.keys() == ["body"] and Clock.now() - start < 2m
}

test "a field that no record gives in a later run is unread just if some issue needs it" (
  choices: [KeptFields; 5],
  refusal: Refusal,
) {
  records = healthy_records(5)
  Server.tracker.records = records
  Server.tracker.troubles = [refusal.of_field("body", spares_the_empty_page: true)]
  kept = kept_of(records, choices)
  found = listing_from(plan_with(2, patience: 1m), kept)

  lacks_a_body = choices.any(choice => choice is :nothing | :title)
  expect found.unread_fault("body")
    == if lacks_a_body { some("HTTP {refusal.status}") } else { none }
  expect not found.fields_with_holes().has("title")
}
