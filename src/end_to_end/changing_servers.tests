// Troubles that start during a run: outages, records that go bad, and lists that change.
import json
import server/scenarios { Peers, read_file }
import ../fake_tracker { record, record_with }
import ../listing { Id }
import ../troubles { Cue, Requests, Trouble, decay, failing, outage, proxy, turnover }
import ./scenes { archived, expect_summary, run_rescue, unread, with_issues }
import ./servers { Servers }

with scenarios
with Peers = Servers {}

data WrittenEntry is json.Json { id: Id?, fields: Map<Text, WrittenField> }
data WrittenField { source: Text }

test "a body that was sent while comments were down stays, though it goes bad" {
  (time, exit_code, patched, unread_fields): (Duration, Int, Int, List<Text>) =
    each((60s, 0, 0, []), (24h, 1, 20, [unread("original", "comments", "HTTP 503")]))
  options = each("", "--journal j")
  with_issues(20, () => {
    Peers.tracker.troubles = [
      outage(1, time, :undamaged(:with_any("comments"))),
      decay(:after_sending(20, "body"), 20, "body"),
    ]

    expect_summary(
      run_rescue("--mirror MIRROR {options}", "body,comments"),
      exit_code,
      complete: 20 - patched,
      patched: patched,
    )
    expect archived("unread_fields") == unread_fields
    for at, entry in archived("issues") {
      expect entry.contains("\"body\":\{\"source\":\"original\",\"value\":\"body {at + 1}\"\}")
    }
  })
}

test "a body that the mirror sent while its comments were down patches, though it goes bad" {
  with_issues(20, () => {
    Peers.tracker.records[19].damaged = ["body"]
    Peers.mirror.troubles = [
      outage(1, 60s, :with_any("comments")),
      decay(:after_sending(20, "body"), 20, "body"),
    ]

    expect_summary(run_rescue("--mirror MIRROR", "body,comments"), 0, complete: 19, patched: 1)
    expect archived("issues")[19].contains(`"body":{"source":"mirror","value":"old body 20"}`)
    expect Peers.mirror.has_met_all_troubles()
  })
}

// Some record goes bad as soon as one of its fields has been sent, in that field or altogether.
test "whatever the tracker sends is in the archive as its own, whatever goes bad afterwards" {
  set_time_limit(120s)
  (count, id) = each((1, 1), (3, 1), (3, 2), (3, 3))
  field = each("body", "comments")
  damage = decay(:after_sending(id, field), id, each(field, "id"))
  down = outage(each(1, 4), 20s, :undamaged(:with_any(each("body", "comments"))))
  can_reverse = each(true, false)
  journal = each("", "--journal j")
  with_issues(count, () => {
    Peers.tracker.can_reverse = can_reverse
    Peers.tracker.troubles = [down, damage]

    // A record that ends up without an id gets its true one from a pair.
    pairs = List.filled_by(count, at => "{at}={at + 1}").join(",")
    run = run_rescue(
      "--mirror MIRROR --rounds 1 --patience 30s --identify {pairs} {journal}",
      "body,comments",
    )
    if run.exit_code == 3 { return }

    entries = archived("issues").map(entry => json.decode<WrittenEntry>(entry))
    for asked in Peers.tracker.asked {
      for sent_id in asked.sent {
        entry = entries.first_where(written => written.id == sent_id) else panic("no entry")
        expect asked.query.fields.all(name => entry.fields.get(name)?.source == "original")
      }
    }
  })
}

test "an outage of comments is waited out or stops the run, though only some issues have any" {
  time = each(120s, 20m, 24h)
  no_comments = each(`{"title":"new"}`, `{"title":"new","comments":[]}`)
  with_issues(110, () => {
    for edit real in Peers.tracker.records {
      if real.id % 2 == 1 { real = record_with(real.id, no_comments) }
    }

    Peers.tracker.troubles = [
      failing(:with_content("comments")).starting(:reaching("comments", 100)).lasting(time),
    ]
    run = run_rescue("--mirror MIRROR", "title,comments")
    if time == 120s {
      expect_summary(run, 0, complete: 110)
    } else {
      expect run.exit_code == 3 and read_file("out.json") is none
      expect run.stderr.ends_with("rescue: can't read the tracker: it kept failing: HTTP 503\n")
    }
  })
}

// The proxy keeps each page for two minutes, whatever it's told, and gives a 502 for the others.
fn outage_behind_a_proxy(start: Cue, requests: Requests) -> List<Trouble> {
  [proxy(2m), failing(:undamaged(requests), :status(502)).starting(start).lasting(1m)]
}

test "an outage is waited out behind a proxy that repeats old replies" {
  with_issues(20, () => {
    Peers.tracker.records[9].damaged = ["title"]
    Peers.tracker.troubles =
      outage_behind_a_proxy(:asking(["body"], 9), each(:all, :with_any("body")))
    expect_summary(run_rescue("--mirror MIRROR"), 0, complete: 19, patched: 1)
    expect Peers.tracker.has_met_all_troubles()
      and archived("issues")[9].contains(
        `"title":{"source":"mirror","value":"old title 10"},"body":{"source":"original","value":"body 10"}`
      )
  })
}

// The proxy has kept the control for issue 2's body by the time that issue 3's is asked for.
test "an outage is waited out behind a proxy, though the list is too short for a new witness" {
  with_issues(3, () => {
    (Peers.tracker.records[1].damaged, Peers.tracker.records[2].damaged) = (["body"], ["title"])
    Peers.tracker.troubles = outage_behind_a_proxy(:asking(["body"], 2), :all)
    expect_summary(run_rescue("--mirror MIRROR"), 0, complete: 1, patched: 2)
    expect archived("issues")[2].contains(`"body":{"source":"original","value":"body 3"}`)
  })
}

test "a record that goes bad after it was read is in the archive as it was read" {
  (id, part) = (each(1, 11, 17, 18, 19), each("body", "id"))
  with_issues(20, () => {
    Peers.tracker.records[9].damaged = ["body"]
    Peers.tracker.troubles = [decay(:asking([], 9), id, part)]
    start = Clock.now()
    expect_summary(run_rescue(), 1, complete: 19, lost: 1)
    expect archived("lost_fields") == [`{"id":10,"field":"body","fault":"HTTP 500"}`]
    expect Clock.now() - start < 2m and Peers.tracker.has_met_all_troubles()
  })
}

test "a deletion that moves a damaged record is seen as a change, or hides nothing" {
  request = each(1..=70)
  with_issues(5, () => {
    Peers.tracker.records[3].damaged = ["body"]
    Peers.tracker.troubles = turnover(request, 1, record(6))
    start = Clock.now()
    run = run_rescue()
    expect Clock.now() - start < 2m
    if run.exit_code == 3 {
      expect run.stderr.contains("its list changed") or run.stderr.contains("out of order")
    } else {
      ids = archived("issues").map(entry => json.decode<WrittenEntry>(entry).id)
      expect [2, 3, 4, 5].all(id => ids.has(id))
    }
  })
}
