import ./api { Server }
import ./fake_tracker { FakeServer, Record, Tracker, record }

with Server = FakeServer { tracker: Tracker { records: [] } }

fn plan_with(page_size: PageSize) -> Plan {
  Plan { fields: ["title", "body"], page_size, timing: Timing { pause: 1s, patience: 30m } }
}

fn healthy_records(count: Size) -> List<Record> { List.filled_by(count, at => record(at + 1)) }

test "a healthy tracker takes one request for each page" {
  Server.tracker.records = healthy_records(250)
  expect crawl(plan_with(100)).slots.size == 250
  expect Server.requests == 1 + 3
}

test "an empty tracker has no slots" { expect crawl(plan_with(100)).slots.is_empty() }

test "a server may send smaller pages than it's asked for" {
  Server.tracker = Tracker { records: healthy_records(5), max_page: 2 }
  expect crawl(plan_with(100)).slots.map(slot => slot.id()) == [1, 2, 3, 4, 5]
}

test "a damaged record is isolated in a few requests, wherever it is" {
  damaged = each(0..100)
  Server.tracker.records = healthy_records(100)
  Server.tracker.records[damaged].damaged = ["body"]

  plan = plan_with(100)
  var server = Session.open(plan.fields, plan.timing)
  for at, slot in sweep(edit server, plan).slots {
    expect (slot is :unidentified(_)) == (at == damaged)
  }

  expect Server.requests <= 40
}
