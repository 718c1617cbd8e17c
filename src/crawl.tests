// The tests in crawl/ add failures that pass, fields that fail, lists that change and later runs.
import ./api { Server }
import ./crawl/model {
  Damage, damaged_records, expect_all_that_is_readable, healthy_records, listing_from, plan_with,
}
import ./fake_tracker { FakeServer, Tracker, record }

with Server = FakeServer { tracker: Tracker { records: [] } }

test "a healthy tracker takes one request for each page" {
  Server.tracker.records = healthy_records(250)
  expect listing_from(plan_with(100)).slots.size == 250

  // The others ask for the total, and twice for the newest id.
  expect Server.tracker.asked.size == 3 + 3
}

test "a record is asked for again only if it ends a page and the ids jump beside it" {
  Server.tracker.records = [1, 3, 4, 5, 6, 7, 9, 10, 11].map(id => record(id))
  _ = crawl(plan_with(3))
  expect Server.get.calls[5..].map(call => call.args.query.offset).sorted() == [0, 5, 6, 8]
}

test "an empty tracker is refused when the patience runs out" {
  start = Clock.now()
  expect crawl(plan_with(100, patience: 1m)) fails Stop.no_issues
  expect 1m <= Clock.now() - start < 61s
}

test "the count is found behind long runs of destroyed records" {
  destroyed = List.filled(40, Damage.destroyed)
  tracker = Tracker {
    records: damaged_records(destroyed + [Damage.healthy] + destroyed),
    counts_zero_past_the_end: true,
    counts_zero_for_a_crash: each(false, true),
  }

  expect_all_that_is_readable(tracker, [], 4, patience: 1m)
}

test "a server may send smaller pages than it's asked for" {
  Server.tracker = Tracker { records: healthy_records(5), max_page: 2 }
  expect listing_from(plan_with(100)).slots.map(slot => slot.id()) == [1, 2, 3, 4, 5]
}

test "a damaged record is isolated in a few requests, wherever it is" {
  damaged = each(0..100)
  Server.tracker.records = healthy_records(100)
  Server.tracker.records[damaged].damaged = ["body"]

  plan = plan_with(100)
  var server = Session.open(plan.fields, plan.timing)
  for at, slot in sweep_all(edit server, plan.page_size, plan.fields).slots {
    expect (slot is :unidentified(_)) == (at == damaged)
  }

  expect Server.tracker.asked.size <= 40
}

// ## Against the model

test "all that's readable is read, for every way to damage four records" {
  set_time_limit(120s)
  for number in 0..625 {
    records = damaged_records([1, 5, 25, 125].map(place => Damage.all[number / place % 5]))
    for looks_ahead in [false, true] {
      expect_all_that_is_readable(Tracker { records, looks_ahead }, [], 3, patience: 1s)
    }
  }
}

test "all that's readable is read, on longer lists" (
  damage: List<Damage>,
  looks_ahead: Bool,
  page_size: Count,
  max_page: Count,
) {
  tracker = Tracker { records: damaged_records(damage), looks_ahead, max_page }
  expect_all_that_is_readable(tracker, [], page_size, patience: 1s)
}

// One issue gives its id, or there might be no count to find.
test "all that's readable is read, wherever the server counts 0" (
  before: List<Damage>,
  after: List<Damage>,
  counts_zero_past_the_end: Bool,
  counts_zero_for_a_crash: Bool,
  page_size: Count,
) {
  records = damaged_records(before + [Damage.healthy] + after)
  tracker = Tracker { records, counts_zero_past_the_end, counts_zero_for_a_crash }
  expect_all_that_is_readable(tracker, [], page_size, patience: 1m)
}

test "a server that ignores the direction can't pass one record off as another" {
  records = damaged_records([:destroyed, :bad_body, :healthy, :healthy])
  expect_all_that_is_readable(Tracker { records, can_reverse: false }, [], 4)
}

// Here the backward request for the first record gives the second, whose id isn't known yet.
test "a server that ignores the direction stops the crawl where a wrong record would fit" {
  records = damaged_records([:destroyed, :bad_body])
  Server.tracker = Tracker { records, can_reverse: false }
  expect crawl(plan_with(4)) fails listing.OutOfOrder { id: 20 }
}
