// What a later run with the same --journal asks for, and what it makes of the kept answers.
import server/scenarios { Peers, read_file, write_file }
import ../api { Query }
import ../fake_tracker { record, record_with }
import ../troubles { failing }
import ./scenes {
  archived, break_every_body, expect_summary, run_rescue, start_rescue, unread, with_issues,
  with_sample,
}
import ./servers { Servers }

with scenarios
with Peers = Servers {}

// The tracker's requests for more than one record with this field.
fn fetches_of(field: Text) -> List<Query> {
  Peers.tracker.asked
    .map(asked => asked.query)
    .filter(query => query.limit > 1 and query.fields.has(field))
}

test "a kept answer stays, though the issue was edited or is damaged now" {
  with_issues(20, () => {
    expect_summary(run_rescue("--journal j"), 0, complete: 20)
    first = read_file("out.json")
    Peers.tracker.records[2] = record_with(3, `{"title":"edited"}`)
    Peers.tracker.records[4].damaged = ["body"]
    expect_summary(run_rescue("--journal j"), 0, complete: 20)
    expect read_file("out.json") == first
  })
}

test "a kept field counts as the original's, though it would fail today or its id is inferred" {
  with_issues(20, () => {
    expect_summary(run_rescue("--journal j"), 0, complete: 20)
    Peers.tracker.records[4].damaged = ["body"]
    Peers.tracker.records[8].damaged = ["id"]
    expect_summary(run_rescue("--journal j --mirror MIRROR"), 0, complete: 20)
    for at, entry in archived("issues") {
      expect entry.contains(`"is_id_inferred":true`) == (at == 8)
      expect entry.contains("\"body\":\{\"source\":\"original\",\"value\":\"body {at + 1}\"\}")
    }
  })
}

test "a run goes on from a stop or a kill, though the list has changed" {
  is_killed = each(false, true)
  with_issues(1000, () => {
    Peers.tracker.troubles = [failing(:all).starting(:after_sending(500, "title"))]
    first = start_rescue("--journal j")
    scenarios.wait(1m)
    if is_killed { first.signal(:kill) }
    expect first.wait_for_exit(1h) == if is_killed { 137 } else { 3 }
    expect read_file("out.json") is none

    Peers.tracker.troubles = []
    Peers.tracker.records[2] = record_with(3, `{"title":"edited","body":"body 3"}`)
    _ = Peers.tracker.records.remove(6)
    Peers.tracker.records += [record(1001), record(1002)]
    run = run_rescue("--journal j")
    expect_summary(run, 0, complete: 1001)
    expect Peers.tracker.asked.size <= 40
    expect (fetches_of("title") + fetches_of("body")).all(query => query.offset >= 499)
    for at, entry in archived("issues") {
      id = if at < 6 { at + 1 } else { at + 2 }
      expect entry.contains("\"id\":{id},")
      expect entry.contains("\"title {id}\"") and entry.contains("\"body {id}\"")
    }
  })
}

test "the fields may differ between runs, and only a new one is fetched" {
  with_issues(20, () => {
    Peers.tracker.records[3] = record_with(4, `{"body":"body 4"}`)
    expect_summary(run_rescue("--journal j", "title"), 0, complete: 20)
    titles = read_file("out.json")

    Peers.tracker.records[3] = record(4)
    expect_summary(run_rescue("--journal j"), 0, complete: 20)
    expect fetches_of("title") == []
      and fetches_of("body").size == 1
      and Peers.tracker.asked.size <= 10
    expect not archived("issues")[3].contains("title")
    both = read_file("out.json")

    for (fields, expected) in [("title", titles), ("title,body", both)] {
      expect_summary(run_rescue("--journal j", fields), 0, complete: 20)
      expect Peers.tracker.asked.all(asked => asked.query.fields == [])
      expect read_file("out.json") == expected
    }
  })
}

test "a loss is tried again, and an outage of its field is waited out" {
  with_issues(20, () => {
    Peers.tracker.troubles = [failing(:with_value("body", 5), :status(500))]
    expect_summary(run_rescue("--journal j"), 1, complete: 19, lost: 1)

    Peers.tracker.troubles = [failing(:with_any("body"), :status(500))]
    second = start_rescue("--journal j")
    scenarios.wait(2m)
    Peers.tracker.troubles = []
    expect second.wait_for_exit(1h) == 0
      and second.stdout().contains("20 complete, 0 patched, 0 lost")
    expect fetches_of("title") == [] and fetches_of("body") == []
  })
}

test "a field is unread only if this run needs it, and its kept values are used all the same" {
  with_issues(20, () => {
    expect_summary(run_rescue("--journal j"), 0, complete: 20)
    break_every_body()
    expect_summary(run_rescue("--journal j"), 0, complete: 20)
    expect archived("unread_fields") == []

    Peers.tracker.records.push(record(21))
    run = run_rescue("--journal j")
    expect_summary(run, 1, complete: 20, lost: 1)
    expect archived("issues")[20].contains(`"title":{"source":"original","value":"title 21"}`)
    expect archived("lost_fields") == [`{"id":21,"field":"body","fault":"HTTP 500"}`]
    expect archived("unread_fields") == [unread("original", "body", "HTTP 500")]
  })
}

test "an issue whose id is inferred needs just the fields that aren't kept" {
  was_read = each(false, true)
  with_issues(20, () => {
    if not was_read { Peers.tracker.records[8].damaged = ["id"] }
    expect run_rescue("--journal j --mirror MIRROR").exit_code == 0

    Peers.tracker.records[8].damaged = ["id"]
    break_every_body()
    run = run_rescue("--journal j --mirror MIRROR")
    if was_read {
      expect_summary(run, 0, complete: 20)
    } else {
      expect_summary(run, 1, complete: 19, patched: 1)
      expect archived("unread_fields") == [unread("original", "body", "HTTP 500")]
    }
  })
}

test "503s stop a later run only if it needs every requested field" {
  is_filed = each(false, true)
  with_issues(20, () => {
    expect_summary(run_rescue("--journal j", "title"), 0, complete: 20)
    Peers.tracker.troubles = ["title", "body"].map(name => failing(:with_any(name)))
    if is_filed { Peers.tracker.records.push(record(21)) }

    run = run_rescue("--journal j --patience 1m")
    expect run.exit_code == if is_filed { 3 } else { 1 }
    if not is_filed {
      expect archived("unread_fields") == [unread("original", "body", "HTTP 503")]
    }
  })
}

// ## The mirror

test "a mirror that was read is left alone, counts only if it's given, and yields to the tracker" {
  with_issues(20, () => {
    Peers.tracker.troubles = [failing(:with_value("body", 5), :status(500))]
    expect_summary(run_rescue("--journal j --mirror MIRROR"), 0, complete: 19, patched: 1)
    first = read_file("out.json")

    Peers.mirror.troubles = [failing(:all)]
    expect run_rescue("--journal j --mirror MIRROR").exit_code == 0 and Peers.mirror.asked.size == 0
    expect read_file("out.json") == first

    expect_summary(run_rescue("--journal j"), 1, complete: 19, lost: 1)
    expect archived("lost_fields") == [`{"id":5,"field":"body","fault":"HTTP 500"}`]

    Peers.tracker.troubles = []
    expect_summary(run_rescue("--journal j --mirror MIRROR"), 0, complete: 20)
  })
}

test "a mirror is read again just if it withheld an id or a field that's wanted now" {
  (damage, fields, is_read_again) = each(
    ("id", "title", true),
    ("body", "title,body", true),
    ("body", "title", false),
    ("nothing", "body,title", false),
    ("nothing", "title,state", true),
  )
  with_issues(20, () => {
    Peers.mirror.records[4].damaged = [damage]
    expect_summary(run_rescue("--journal j --mirror MIRROR"), 0, complete: 20)

    Peers.mirror.records[4].damaged = []
    expect run_rescue("--journal j --mirror MIRROR", fields).exit_code == 0
    expect (Peers.mirror.asked.size > 0) == is_read_again
    expect run_rescue("--journal j --mirror MIRROR", fields).exit_code == 0
      and Peers.mirror.asked.size == 0
  })
}

test "the mirror's kept answers patch, though it no longer gives or lists those issues" {
  with_issues(20, () => {
    for at in [4, 5] { Peers.tracker.records[at].damaged = ["body"] }
    Peers.mirror.records[9].damaged = ["body"]
    expect_summary(run_rescue("--journal j --mirror MIRROR"), 0, complete: 18, patched: 2)
    first = read_file("out.json")

    Peers.mirror.records[4].damaged = ["id"]
    _ = Peers.mirror.records.remove(5)
    expect run_rescue("--journal j --mirror MIRROR").exit_code == 0 and Peers.mirror.asked.size > 0
    expect read_file("out.json") == first
  })
}

test "a mirror is read again if one of its entries is damaged" {
  with_issues(20, () => {
    Peers.tracker.troubles = [failing(:with_value("body", 5), :status(500))]
    expect run_rescue("--journal j --mirror MIRROR").exit_code == 0
    first = read_file("out.json")

    write_file("j", (read_file("j") else "").replace(`"old `, `"odd `))
    expect run_rescue("--journal j --mirror MIRROR").exit_code == 0
      and read_file("out.json") == first
    expect run_rescue("--journal j --mirror MIRROR").exit_code == 0 and Peers.mirror.asked.size == 0
  })
}

// ## Issues that are gone

test "a kept issue that's no longer listed is left out, unless it would fit among lost records" {
  with_sample(() => {
    five = record_with(5, `{"title":"t5","body":"see #99"}`)
    Peers.tracker.records = [record(1), record(2), five, record(8), record(9)]
    expect run_rescue("--journal j").exit_code == 0
    first = read_file("out.json")

    Peers.tracker.records = [record(1), record(2), record(5, ["id"]), record(8)]
    run = run_rescue("--journal j")
    expect_summary(run, 1, complete: 3, lost: 1)
    expect not (read_file("out.json") else "").contains("title 9")
    expect archived("broken_references") == []
    expect archived("lost_records") == [
      `{"gap":{"position":2,"count":1,"previous_id":2,"next_id":8},"mirror_candidates":[],`
        + `"journal_candidates":[{"id":5,"fields":{"title":{"source":"original","value":"t5"},`
        + `"body":{"source":"original","value":"see #99"}}}]}`,
    ]

    // Both stay in the journal.
    Peers.tracker.records = [1, 2, 5, 8, 9].map(id => record(id, ["title", "body"]))
    expect run_rescue("--journal j").exit_code == 0 and read_file("out.json") == first
  })
}
