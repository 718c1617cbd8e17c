import system { FakeDisk }
import ./archive { Archive }
import ./fake_tracker { FakeServer, Tracker, record }
import ./findings { Findings, Visit }
import ./pauses { Timing }
import ./samples { issue_of }
import ./stop { Stop }
import ./troubles { Trouble, outage }

with Fs, Disk, FileInfo, FileControl = FakeDisk.new()

fn open(tracker: Str = "http://new", mirror: Text? = "http://old") -> Journal {
  var addresses = Map.of_pairs([(Role.original, Text(tracker))])
  if mirror is some(address) { addresses[:mirror] = address }
  Journal.open("j", addresses)
}

fn Journal.keep_title(edit self, server: Role, id: Id, title: Str) {
  @keep(server, ["title"], Page { total: 9, issues: [issue_of(id, "\{\"title\":{title}\}")] })
}

// Opens the journal for one title, as a run of its own would.
fn keep_title(server: Role, id: Id, title: Str) {
  var journal = open()
  journal.keep_title(server, id, title)
}

fn Journal.titles(self, server: Role) -> List<Text> {
  [1, 2, 3].filter_map(id => {
    :value(value) = try @kept.of(server).get(id, "title") else return "{id} absent"
    "{id} {value.text()}"
  })
}

// The archive leaves out the space between a value's tokens too.
test "a value is read back as it was sent, for its own server" {
  deep = "[".repeat(5000) + "]".repeat(5000)
  (sent, expected): (Text, Text) = each(
    ("null", "null"),
    (`"\ud83d  \n"`, `"\ud83d  \n"`),
    ("\{\r\n\t\"a\": 1e999,\n\"a\": \"é\"\n\}", `{"a":1e999,"a":"é"}`),
    (deep, deep),
  )
  keep_title(:original, 1, sent)
  keep_title(:mirror, 2, `"old"`)

  journal = open()
  expect journal.titles(:original) == ["1 {expected}"] and journal.titles(:mirror) == [`2 "old"`]
}

test "an answer is written once, and so is one that an issue lacks a field" {
  {
    var journal = open()
    journal.keep(:original, ["title"], Page { total: 9, issues: [issue_of(1, `{}`)] })
  }

  before = Fs.files["j"]
  keep_title(:original, 1, `"added"`)
  expect Fs.files["j"] == before and open().titles(:original) == ["1 absent"]
}

test "a journal that's cut short is used as far as it goes, and can be added to" {
  keep_title(:original, 1, "10")
  first_end = Fs.files["j"].size
  keep_title(:original, 2, "20")
  whole = Fs.files["j"]

  for size in 0..=whole.size {
    Fs.files["j"] = whole[..size]
    keep_title(:original, 3, "30")
    whole_entries = [first_end, whole.size].count(end => size >= end - 1)
    expect open().titles(:original).join(", ")
      == ["3 30", "1 10, 3 30", "1 10, 2 20, 3 30"][whole_entries]
    expect Fs.files["j"].starts_with(whole[..size])
  }
}

test "a damaged entry is passed over, and costs no other" {
  keep_title(:original, 1, "10")
  start = Fs.files["j"].size
  keep_title(:original, 2, "20")
  end = Fs.files["j"].size - 1
  keep_title(:original, 3, "30")

  whole = Fs.files["j"]
  for at in start..end {
    Fs.files["j"] = whole
    Fs.files["j"][at] ^= 1
    expect open().titles(:original) == ["1 10", "3 30"]
  }
}

test "a first line that a power cut left as zeros is written again" {
  Fs.files["j"] = List.filled(first_line.size, u8(0))
  keep_title(:original, 1, "10")
  expect open().titles(:original) == ["1 10"]

  Fs.files["j"] = List.filled(first_line.size + 1, u8(0))
  expect open() fails Refusal.not_a_journal
}

test "another kind of file is refused and left alone" {
  text = each("milk and eggs", "\n", "\{\n\"summary\":\{\}\n\}\n", "rescue journal, version 2\n")
  Fs.files["j"] = text.bytes
  expect open() fails Refusal.not_a_journal
  expect Fs.files["j"] == text.bytes
}

test "an address is tied only once something from it is kept" {
  {
    var journal = open("http://typo", "http://typo")
    journal.keep(:original, [], Page { total: 9, issues: [issue_of(1, `{}`)] })
  }

  expect Fs.files["j"].is_empty()
  keep_title(:original, 1, "10")
  expect open("http://new/") fails Refusal.other_server(:original, "http://new")
  expect open(mirror: "http://other") succeeds

  keep_title(:mirror, 1, "11")
  expect open(mirror: "http://other") fails Refusal.other_server(:mirror, "http://old")
  expect open(mirror: none).titles(:mirror) == []
}

test "a journal can't be opened while it's in use" {
  _first = open()
  expect open() fails io.Error { reason: :busy, .. }
}

// ## Several runs against one

type Damage = healthy | title | body | id
type RequestNumber = Int where 1 <= it <= 120
type SmallPage = Int where 1 <= it <= 5

// Returns the archive's text.
fn rescue(path: Path, tracker: Tracker, troubles: [Trouble], page_size: SmallPage) -> Text {
  timing = Timing { pause: 1s, patience: 5s }
  plan = Plan { fields: ["title", "body"], page_size, rounds: 2, timing }
  var journal = Journal.open(path, Map.of_pairs([(Role.original, Text("http://new"))]))
  with Server = FakeServer(tracker, troubles) {
    visit = Visit { reading: journal.read(:original, plan), recorded: answers.Answers.new() }
    Archive(Findings(plan.fields, visit, Visit.skipped(), journal.into_kept(), none), []).json()
  }
}

test "any number of stops ends in the archive of one unbroken run, however the list is damaged" (
  issues: [(Damage, Bool); 6],
  looks_ahead: Bool,
  stops: [RequestNumber; 3],
  page_size: SmallPage,
) {
  var records = List<fake_tracker.Record>(), id = 0
  for (damage, skips_an_id) in issues {
    id += if skips_an_id { 2 } else { 1 }
    records.push(record(id, [damage.name]))
  }

  tracker = Tracker { records, looks_ahead }
  expected = rescue("unbroken", tracker, [], page_size)
  for request in stops {
    written = rescue("j", tracker, [outage(request, 24h)], page_size) catch Stop(_) { continue }

    expect written == expected
  }

  expect rescue("j", tracker, [], page_size) == expected
}
