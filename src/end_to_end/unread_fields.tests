// Fields that a server gives for no record.
import json
import server/scenarios { Peers, peer_address, read_file, run_command }
import ../fake_tracker { record_with }
import ../troubles { BadReply, Requests, failing }
import ./scenes {
  archived, expect_summary, run_rescue, set_troubles, unread, with_issues, with_sample,
}
import ./servers { Servers }

with scenarios
with Peers = Servers {}

test "a field that no record gives is patched and named, and the exit code is 1" {
  (requests, reply, fault): (Requests, BadReply, Text) = each(
    (:with_any("body"), :status(500), "HTTP 500"),
    (:with_any("body"), :status(503), "HTTP 503"),
    (:naming("body"), :status(400), "HTTP 400"),
    (:naming("body"), :status(429), "HTTP 429"),
    (:naming("body"), :count_of_zero, "not a page of issues"),
    (:naming("body"), :hang(31s), "timed out"),
  )
  with_issues(20, () => {
    Peers.tracker.troubles = [failing(requests, reply)]
    run = run_rescue("--mirror MIRROR")
    expect_summary(run, 1, patched: 20)
    expect archived("issues").all(entry => entry.contains(`"title":{"source":"original"`))
    expect archived("lost_fields") == []
    expect archived("unread_fields") == [unread("original", "body", fault)]
    expect run.stderr.contains("unread field: the original server gave no body: {fault}\n")
  })
}

test "a field that just one record gives isn't unread" {
  with_issues(20, () => {
    for edit real in Peers.tracker.records {
      if real.id != 13 { real.damaged = ["body"] }
    }

    expect_summary(run_rescue("--mirror MIRROR"), 0, complete: 1, patched: 19)
    expect archived("unread_fields") == []
  })
}

test "a field that only comes empty isn't unread, and its failure is damage after the patience" {
  with_issues(20, () => {
    no_comments = json.decode<json.RawJson>("[]")
    for edit real in Peers.tracker.records { real.values["comments"] = no_comments }
    Peers.tracker.records[9].damaged = ["comments"]
    Peers.mirror.records[9].values["comments"] = json.decode<json.RawJson>(`["old"]`)

    start = Clock.now()
    run = run_rescue("--mirror MIRROR --patience 10s", "title,comments")
    expect_summary(run, 0, complete: 19, patched: 1)
    expect archived("issues")[9].contains(
      `"title":{"source":"original","value":"title 10"},"comments":{"source":"mirror","value":["old"]}`
    )

    expect archived("unread_fields") == [] and Clock.now() - start >= 10s
    expect run.stderr.contains("no record gives anything in its comments")
  })
}

test "the mirror's unread field is named, and leaves the exit code alone" {
  with_issues(20, () => {
    Peers.mirror.troubles = [failing(:naming("body"), :status(400))]
    run = run_rescue("--mirror MIRROR")
    expect_summary(run, 0, complete: 20)
    expect archived("unread_fields") == [unread("mirror", "body", "HTTP 400")]
    expect run.stderr.contains("unread field: the mirror server gave no body: HTTP 400\n")
  })
}

test "a hole in the mirror's unread field is lost" {
  with_issues(20, () => {
    Peers.mirror.troubles = [failing(:naming("body"), :status(400))]
    Peers.tracker.records[4].damaged = ["body"]
    expect_summary(run_rescue("--mirror MIRROR"), 1, complete: 19, lost: 1)
    expect archived("lost_fields") == [`{"id":5,"field":"body","fault":"HTTP 500"}`]
    expect archived("issues")[4].contains(`"title":{"source":"original","value":"title 5"}`)
  })
}

test "the original's unread fields come first, in the fields' order, each with its own fault" {
  with_issues(20, () => {
    Peers.tracker.troubles = [failing(:naming("body"), :status(400)), failing(:with_any("title"))]
    Peers.mirror.troubles = [failing(:with_any("title"), :status(500))]
    expect_summary(run_rescue("--mirror MIRROR --patience 1m"), 1, lost: 20)
    expect archived("lost_fields").all(loss => loss.ends_with(`"title","fault":"HTTP 503"}`))
    expect archived("unread_fields") == [
      unread("original", "title", "HTTP 503"),
      unread("original", "body", "HTTP 400"),
      unread("mirror", "title", "HTTP 500"),
    ]
  })
}

test "503s for all the requested fields leave no archive" {
  role = each("tracker", "mirror")
  with_issues(20, () => {
    set_troubles(role, ["title", "body"].map(name => failing(:with_any(name))))
    run = run_rescue("--mirror MIRROR --patience 1m")
    expect run.exit_code == 3 and read_file("out.json") is none
    expect run.stderr.ends_with("rescue: can't read the {role}: it kept failing: HTTP 503\n")
  })
}

test "an unread field of 2,000 issues takes at most 90 minutes" {
  set_time_limit(300s)
  values = `{"title":1,"body":2,"state":3,"author":4,"labels":5,"created_at":6}`
  with_sample(() => {
    Peers.tracker.records = List.filled_by(2000, at => record_with(at + 1, values, ["comments"]))
    start = Clock.now()
    run = run_command("{peer_address("tracker")} out.json")
    expect Clock.now() - start <= 90m
    expect_summary(run, 1, lost: 2000)
    expect archived("issues").all(entry => entry.count(`"source":"original"`) == 6)
    expect archived("unread_fields") == [unread("original", "comments", "HTTP 500")]
  })
}
