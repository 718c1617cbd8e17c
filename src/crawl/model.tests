// What the crawl's tests share: small trackers, and a model of what can be read from them.
import json
import ../answers { Answers }
import ../api { Server }
import ../crawl { Count, Plan, crawl }
import ../fake_tracker { FakeServer, Record, Tracker, record }
import ../listing { Listing }
import ../pauses { Timing }
import ../stop { Stop }
import ../troubles { Trouble, failing }

// ## Drawn values

pub type RequestNumber = Size where it < 150
pub type BelowEight = Size where it < 8
pub type SmallPage = Int where 1 <= it <= 4
pub type Field = id | title | body

// ## Trackers to read

pub fn plan_with(page_size: Count, patience: Duration = 30m) -> Plan {
  Plan { fields: ["title", "body"], page_size, rounds: 3, timing: Timing { pause: 1s, patience } }
}

pub fn listing_from(plan: Plan, kept: Answers = Answers.new()) -> Listing {
  crawl(plan, kept).listing
}

pub fn healthy_records(count: Size) -> List<Record> { List.filled_by(count, at => record(at + 1)) }

pub type Damage = healthy | bad_title | bad_body | bad_fields | destroyed

// The ids are multiples of `id_step`, so by default there's room between any two.
pub fn damaged_records(damage: [Damage], id_step: Count = 10) -> List<Record> {
  List.filled_by(damage.size, at => record(id_step * (at + 1), match damage[at] {
    :healthy => []
    :bad_title => ["title"]
    :bad_body => ["body"]
    :bad_fields => ["title", "body"]
    :destroyed => ["id"]
  }))
}

pub fn battered_tracker() -> Tracker {
  records =
    damaged_records([:healthy, :bad_body, :healthy, :healthy, :destroyed, :bad_title, :healthy])
  Tracker { records, looks_ahead: true }
}

pub type Body = written | empty | absent

// `empty` is the JSON of a body that has nothing in it.
pub fn with_bodies(take records: List<Record>, bodies: [Body], empty: Str = `""`) -> List<Record> {
  for at, edit real in records {
    match bodies[at] {
      :written => {}
      :empty => real.values["body"] = json.decode<json.RawJson>(empty)
      :absent => _ = real.values.swap_remove("body")
    }
  }

  records
}

pub table Refusal | status: Int {
  busy            | 429
  refused         | 403
  unavailable     | 503
  crashed         | 502
}

// Each request for this field fails for good, unless it's past the end and that's spared.
pub fn Refusal.of_field(self, field: Text, spares_the_empty_page: Bool) -> Trouble {
  failing(if spares_the_empty_page { :with_any(field) } else { :naming(field) }, :status(@status))
}

pub type KeptFields = nothing | title | body | both

pub fn kept_of(records: [Record], choices: [KeptFields]) -> Answers {
  var kept = Answers.new()
  for at, real in records {
    names: List<Text> = match choices[at] {
      :nothing => continue
      :title => ["title"]
      :body => ["body"]
      :both => ["title", "body"]
    }

    for name in names { kept.add(real.id, name, :value(real.values[name])) }
  }

  kept
}

// ## The model

// Whether any page at all could give this field of this record.
pub fn is_readable(tracker: Tracker, at: Int, name: Text) -> Bool {
  is_damaged = tracker.records.map(each => each.damaged.has("id") or each.damaged.has(name))
  is_hemmed_in = is_damaged.get(at - 1) == true and is_damaged.get(at + 1) == true
  not is_damaged[at] and not (tracker.looks_ahead and is_hemmed_in)
}

pub fn expect_has_all_that_is_readable(
  found: Listing,
  tracker: Tracker,
  kept: Answers = Answers.new(),
  broken_field: Text? = none,
) {
  expect found.slots.size == tracker.records.size
  for at, real in tracker.records {
    expect found.slots[at].id() == if is_readable(tracker, at, "id") { some(real.id) } else { none }
    :issue(issue) = found.slots[at] else continue
    for name, value in real.values {
      if kept.has(real.id, name) { continue }
      expect issue.holes.has(name) == (name == broken_field or not is_readable(tracker, at, name))
      expect issue.values.get(name)?.text()
        == if issue.holes.has(name) { none } else { some(value.text()) }
    }
  }
}

// `broken_field` is one that the troubles keep every record from giving.
pub fn expect_all_that_is_readable(
  tracker: Tracker,
  troubles: [Trouble],
  page_size: Count,
  rounds: Count = 3,
  patience: Duration = forever,
  kept: Answers = Answers.new(),
  broken_field: Text? = none,
) {
  with Server = FakeServer(tracker, troubles) {
    plan = Plan { ..plan_with(page_size, patience), rounds }
    if tracker.records.is_empty() {
      expect crawl(plan) fails Stop.no_issues
      return
    }

    expect_has_all_that_is_readable(listing_from(plan, kept), tracker, kept, broken_field)
  }
}
