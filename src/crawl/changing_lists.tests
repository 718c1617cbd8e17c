// Lists that change while they're being read.
import ../answers { Answers }
import ../api { Failure, Server }
import ../crawl { Count, Plan, crawl }
import ../fake_tracker { FakeServer, Record, Tracker, record }
import ../listing
import ../stop { Stop }
import ../troubles { Trouble, decay, hiccups, outage, turnover }
import ./model {
  BelowEight, Body, Damage, Field, KeptFields, RequestNumber, SmallPage, damaged_records,
  healthy_records, is_readable, kept_of, listing_from, plan_with, with_bodies,
}

with Server = FakeServer { tracker: Tracker { records: [] } }

fn damage_among_eight(damaged: [(BelowEight, Damage)]) -> List<Damage> {
  var damage = List.filled(8, Damage.healthy)
  for (at, kind) in damaged { damage[at] = kind }
  damage
}

// The positions of the records that could give something in this field.
fn givers_of(tracker: Tracker, name: Text) -> List<Int> {
  List.filled_by(tracker.records.size, at => at).filter(at => {
    value = tracker.records[at].values.get(name)?.text() else `""`
    is_readable(tracker, at, name) and (name == "id" or value != `""`)
  })
}

// Some field could be had before, and now no record gives anything in it.
fn looks_like_an_outage(before: Tracker, after: Tracker) -> Bool {
  Field.all.any(field => {
    givers_of(after, field.name).is_empty() and not givers_of(before, field.name).is_empty()
  })
}

// ## Issues that come and go

test "a list that shifts without changing its total stops the crawl" {
  Server.tracker.records = healthy_records(6)
  Server.tracker.troubles = turnover(each(4, 5), 1, record(1000))
  expect crawl(plan_with(2)) fails Stop.changed
}

// Each turnover comes just after the first page, and would make the second one skip issue 6.
test "a shift is noticed though hiccups hide the newest id" {
  Server.tracker.records = healthy_records(20)
  Server.tracker.troubles = turnover(7, 1, record(21)) + [hiccups([false, true, true])]
  expect crawl(plan_with(5)) fails Stop.changed
}

test "a shift is noticed though the newest issue is destroyed" {
  Server.tracker.records = healthy_records(19) + [record(20, ["id"])]
  Server.tracker.troubles = turnover(7, 1, record(21))
  expect crawl(plan_with(5)) fails Stop.changed
}

test "a shift is noticed among the issues after the first that was seen" {
  Server.tracker.records = healthy_records(3)

  // These hide 3 and 2.
  Server.tracker.troubles = [hiccups([false, true, true, false, true, true])]

  // Issues 1 and 2 have been read by then, and 3 takes the place of 2.
  Server.tracker.troubles += turnover(11, 2, record(4))
  expect crawl(plan_with(1)) fails Stop.changed
}

// This comes just after the first page, and would make the second one skip issue 4.
test "a shift is noticed though it leaves the newest issues in place" {
  Server.tracker.records = [1, 2, 3, 4, 5, 6, 8, 9].map(id => record(id))
  Server.tracker.troubles = turnover(4, 1, record(7))
  expect crawl(plan_with(3)) fails Stop.changed
}

// Issue 3's body is asked for where issue 4 is by then, which is damaged and isn't needed.
test "a shift after the ids were listed can't cost an issue its neighbor's damage" {
  records = [1, 2, 3, 4, 5, 6, 8, 9].map(id => record(id, if id == 4 { ["body"] } else { [] }))
  kept = kept_of(records, List.filled_by(8, at => if at == 2 { :title } else { :both }))
  Server.tracker.records = records
  Server.tracker.troubles = turnover(4, 1, record(7))
  expect crawl(plan_with(100), kept) fails Stop.changed
}

// Just before `request`, the issue at the position `deleted` goes, and another is filed. The crawl
// may stop, but if it ends, it has a place for each issue that was listed both before and after the
// shift, and all that was readable of it.
fn expect_no_issue_is_skipped(
  before: Tracker,
  request: Int,
  deleted: Size,
  filed: Record,
  troubles: [Trouble] = [],
  page_size: Count = 2,
  kept: Answers = Answers.new(),
) {
  shift = turnover(request, before.records[deleted].id, filed)
  with Server = FakeServer(before, shift + troubles) {
    found = listing_from(Plan { ..plan_with(page_size, patience: 10s), rounds: 2 }, kept) catch e {
      expect Server.tracker.asked.size >= request
      expect e is Stop(:changed) | listing.OutOfOrder(_)
        or looks_like_an_outage(before, Server.tracker)
      return
    }

    after = Server.tracker
    for now_at, real in after.records {
      at = before.records.find_where(other => other.id == real.id) else continue
      expect found.find(real.id) is not none
        or found.fits(at, real.id)
        or found.fits(now_at, real.id)
      for name in ["id", "title", "body"] {
        if kept.has(real.id, name) { continue }
        if is_readable(before, at, name) and is_readable(after, now_at, name) {
          issue = found.find(real.id) else panic("{request}: {real.id} was skipped")
          expect issue.values.get(name)?.text() == real.values.get(name)?.text()
        }
      }
    }
  }
}

// Each of eight issues has the next id or leaves one out, and a few of them are damaged.
fn records_with_gaps(skips_an_id: [Bool], damaged: [(BelowEight, Damage)]) -> List<Record> {
  var records = damaged_records(damage_among_eight(damaged))
  for at, edit real in records {
    real.id = at + 1 + skips_an_id[..at + 1].count(skips => skips)
  }

  records
}

test "no shift skips an issue, whenever it comes and whatever hides the newest ids" {
  set_time_limit(120s)
  newest: List<Damage> = each(
    [:healthy, :healthy],
    [:healthy, :destroyed],
    [:bad_body, :destroyed],
    [:destroyed, :destroyed],
  )
  tracker = Tracker {
    records: damaged_records([Damage.healthy; 4][..] + newest),
    looks_ahead: each(false, true),
  }

  // The tries for the newest id are the second and third requests, and a control is the fourth.
  troubles: List<Trouble> = each([], [hiccups([false, true, true, false, true, true])])
  for filed in [record(70), record(70, ["id"])] {
    for deleted in 0..6 {
      for request in 1..50 {
        expect_no_issue_is_skipped(tracker, request, deleted, filed, troubles)
      }
    }
  }
}

test "no issue is skipped, whichever two others come and go, and whenever they do" (
  skips_an_id: [Bool; 8],
  damaged: [(BelowEight, Damage); 3],
  comes: BelowEight,
  goes: BelowEight,
  looks_ahead: Bool,
  page_size: SmallPage,
) {
  var records = records_with_gaps(skips_an_id, damaged)
  filed = records.remove(comes)
  (tracker, deleted) = (Tracker { records, looks_ahead }, goes % records.size)
  for request in 1..40 {
    expect_no_issue_is_skipped(tracker, request, deleted, filed, [], page_size)
  }
}

test "a later run skips no issue, whichever two others come and go, and whenever they do" (
  issues: [(Bool, KeptFields); 8],
  damaged: [(BelowEight, Damage); 3],
  comes: BelowEight,
  goes: BelowEight,
  looks_ahead: Bool,
  page_size: SmallPage,
) {
  var records = records_with_gaps(issues.map(issue => issue.0), damaged)
  kept = kept_of(records, issues.map(issue => issue.1))
  filed = records.remove(comes)
  (tracker, deleted) = (Tracker { records, looks_ahead }, goes % records.size)
  for request in 1..40 {
    expect_no_issue_is_skipped(tracker, request, deleted, filed, [], page_size, kept)
  }
}

// ## Records that go bad

fn may_stop(stop: Stop, before: Tracker, after: Tracker) -> Bool {
  match stop {
    // An id that can't be read any more may have moved.
    :changed => givers_of(after, "id") != givers_of(before, "id")
    :down(_) => looks_like_an_outage(before, after)
    else => false
  }
}

fn expect_no_cost_to_others(before: Tracker, trouble: Trouble, page_size: Count) {
  with Server = FakeServer(before, [trouble]) {
    found = listing_from(Plan { ..plan_with(page_size, patience: 1m), rounds: 2 }) catch e {
      expect e is Stop(stop) and may_stop(stop, before, Server.tracker)
      return
    }

    after = Server.tracker
    for at, real in after.records {
      for name in ["id", "title", "body"].filter(name => is_readable(after, at, name)) {
        expect found.find(real.id) is some(issue)
          and not issue.holes.has(name)
          and issue.values.get(name)?.text() == real.values.get(name)?.text()
      }
    }
  }
}

test "a record that goes bad costs no other, whichever it is and whenever it does" {
  set_time_limit(120s)
  damage: List<Damage> = each(
    [:healthy, :healthy, :bad_body, :healthy, :healthy],
    [:healthy, :destroyed, :healthy, :bad_title, :healthy],
    [:healthy, :bad_title, :bad_title, :bad_body, :destroyed],  // Only one record is whole.
  )
  bodies: List<Body> = each(
    [:written, :written, :written, :written, :written],
    [:written, :empty, :written, :absent, :written],
    [:written, :absent, :absent, :empty, :empty],
  )
  records = with_bodies(damaged_records(damage, id_step: 1), bodies)
  tracker = Tracker { records, looks_ahead: each(false, true) }
  (position, field) = (each(0..5), each(Field.all))
  for request in 1..50 {
    expect_no_cost_to_others(tracker, decay(:request(request), position + 1, field.name), 2)
  }
}

test "a record that goes bad costs no other, on any list" (
  bodies: [Body; 8],
  damaged: [(BelowEight, Damage); 3],
  position: BelowEight,
  field: Field,
  request: RequestNumber,
  looks_ahead: Bool,
  page_size: SmallPage,
) {
  records = damaged_records(damage_among_eight(damaged), id_step: 1)
  tracker = Tracker { records: with_bodies(records, bodies), looks_ahead }
  expect_no_cost_to_others(tracker, decay(:request(request), position + 1, field.name), page_size)
}

// Only the first record can give a title, and once the second is destroyed, only backward.
test "the search for another witness gets past many records that fail" {
  damage: List<Damage> = [
    :healthy,
    :healthy,
    :healthy,
    :bad_title,
    :healthy,
    :destroyed,
    :healthy,
    :bad_title,
  ]
  records = damaged_records(damage, id_step: 1)
  trouble = decay(:request(4), 2, "id")
  expect_no_cost_to_others(Tracker { records, looks_ahead: true }, trouble, 1)
}

test "the only witness may go bad in an outage, which is asked little while it lasts" {
  Server.tracker.records = healthy_records(5)
  Server.tracker.troubles = [outage(3, 10m), decay(:request(3), 5, "id")]
  expect listing_from(plan_with(2)).ids() == [1, 2, 3, 4]
  expect Server.get.calls.count(
    call => call.result is :ok(:failed(Failure { cause: :unavailable, .. }))
  ) < 40
}
