// These tests run the real main against a fake tracker and mirror, on a simulated machine. The
// files in end_to_end/ have more of them, by topic.
import json
import tasks
import server/scenarios {
  CommandResult, Peers, peer_address, read_file, run_command, set_peer, write_file,
}
import ./end_to_end/scenes {
  archived, command, expect_summary, expected_archive, run_rescue, set_troubles, with_issues,
  with_sample,
}
import ./end_to_end/servers { Servers }
import ./fake_tracker { record, record_with }
import ./troubles { failing, hiccup_at, outage }

with scenarios
with Peers = Servers {}

fn has_expected_archive() -> Bool { read_file("out.json")?.bytes == expected_archive }

test "the archive has every issue, each field's source and the losses" {
  with_sample(() => {
    expect run_rescue("--mirror MIRROR") == CommandResult {
      exit_code: 1,
      stdout: "issues: 7 listed, 3 complete, 2 patched, 2 lost\nreferences: 4 checked, 3 broken\n",
      stderr: "reading the mirror\nreading the tracker\n",
    }

    expect read_file("out.json") == expected_archive.utf8_lossy()
  })
}

test "a gap at either end of the list has null for the neighbor that it lacks" {
  with_sample(() => {
    Peers.tracker.records = [record(2, ["id"]), record(3), record(4, ["id"]), record(9, ["id"])]
    expect run_rescue("--mirror MIRROR").exit_code == 1

    written = json.decode<Map<Text, json.RawJson>>(read_file("out.json") else "")
    expect archived("lost_records") == [
      `{"gap":{"position":0,"count":1,"previous_id":null,"next_id":3},"mirror_candidates":[1,2]}`,
      `{"gap":{"position":2,"count":2,"previous_id":3,"next_id":null},"mirror_candidates":[4,5]}`,
    ]

    entries = written["issues"].decode<List<Map<Text, json.RawJson>>>()
    expect entries.map(entry => "{entry["id"].text()} {entry["status"].text()}")
      == [`null "lost"`, `3 "complete"`, `null "lost"`, `null "lost"`]
    expect written["summary"].text() == `{"listed":4,"complete":1,"patched":0,"lost":3}`
  })
}

test "with nothing lost it exits with 0, and it needs no mirror" {
  with_sample(() => {
    run = run_command("{peer_address("mirror")} out.json")
    expect_summary(run, 0, complete: 5)
  })
}

test "a link field is copied and checked" {
  with_sample(() => {
    Peers.tracker.records = [record_with(1, `{"title":9,"blocks":[1,2]}`)]
    expect run_rescue("--mirror MIRROR --links blocks").stdout
      .ends_with("references: 2 checked, 1 broken\n")
    expect (read_file("out.json") else "").contains(
      `{"from":1,"field":"blocks","to":2,"problem":"only_in_mirror"}`
    )
  })
}

test "a reference counts in the saved text of a lost issue" {
  with_issues(20, () => {
    Peers.tracker.records[1] = record_with(2, `{"title":"see #99","body":""}`, ["body"])
    expect_summary(run_rescue(), 1, complete: 19, lost: 1)
    expect archived("broken_references")
      == [`{"from":2,"field":"title","to":99,"problem":"not_listed"}`]
  })
}

test "a field that's named twice is copied once" {
  with_sample(() => {
    expect run_rescue("--mirror MIRROR --links body,body").exit_code == 1 and has_expected_archive()
  })
}

// ## Servers that fail

test "flaky servers give the same archive" {
  with_sample(() => {
    set_peer("tracker", :flaky(20))
    set_peer("mirror", :flaky(20))
    expect run_rescue("--mirror MIRROR").exit_code == 1 and has_expected_archive()
  })
}

test "an outage that spares the empty page is waited out, or leaves no archive" {
  (time, exit_code, summary) =
    each((2m, 0, "issues: 10 listed, 10 complete, 0 patched, 0 lost"), (1h, 3, ""))
  with_issues(10, () => {
    Peers.tracker.troubles = [outage(1, time, :with_any("id"))]
    run = run_command("{peer_address("tracker")} out.json")
    expect run.exit_code == exit_code and run.stdout.cut('\n').0 == summary
    expect (read_file("out.json") is none) == (exit_code == 3)
  })
}

test "Retry-After is obeyed though that reply is cut short" {
  status = each(429, 503)
  with_sample(() => {
    Peers.mirror.troubles = [hiccup_at(1, :cut_short(status, 1h))]
    run = run_rescue("--mirror MIRROR")
    expect run.exit_code == 3 and Peers.requests() == 1
    expect run.stderr.ends_with("HTTP {status}, with a wait of 3600s\n")
  })
}

test "Retry-After is obeyed after the last try too" {
  with_issues(20, () => {
    Peers.tracker.troubles = [failing(:for_several_records, :retry_after(503, 2s)).times(2)]
    expect_summary(run_rescue("--mirror MIRROR"), 0, complete: 20)

    first =
      Peers.tracker.asked.find_where(asked => asked.query.limit > 1) else panic("no full page")
    expect Peers.tracker.asked[first + 1].query == Peers.tracker.asked[first].query
    for at in [first, first + 1] {
      expect Peers.tracker.asked[at + 1].at - Peers.tracker.asked[at].at >= 2s
    }
  })
}

test "a server that can't be reached is named, whatever the options" {
  with_sample(() => {
    for (options, named) in [
      ("--fields title,comments --rounds 1", "kept failing"),
      ("--fields body,comments --journal late.journal", "late.journal"),
      ("--fields body,comments --mirror http://127.0.0.1:1/old --journal late.journal", "mirror"),
      ("--identify 2=8,3=5", "tracker"),
    ] {
      run = run_command("http://127.0.0.1:1/api a.json {options} --patience 1s")
      expect run.exit_code == 3 and run.stdout == "" and run.stderr.contains(named)
      expect read_file("a.json") is none
    }
  })
}

test "a server that's down or refuses leaves no archive" {
  role = each("tracker", "mirror")
  (status, reason) = each((503, "it kept failing"), (404, "it refused to list its issues"))
  with_sample(() => {
    set_peer(role, :status(status))
    run = run_rescue("--mirror MIRROR")
    expect run.exit_code == 3 and read_file("out.json") is none
    expect run.stderr.ends_with("rescue: can't read the {role}: {reason}: HTTP {status}\n")
  })
}

test "a tracker that lists an issue twice leaves no archive" {
  with_sample(() => {
    Peers.tracker.records = [record(1), record(1)]
    run = run_rescue("--mirror MIRROR")
    expect run.exit_code == 3 and run.stderr.contains("it listed issue 1 twice or out of order")
    expect read_file("out.json") is none
  })
}

// ## The archive's file

test "a path that's taken or unusable is refused before any request" {
  with_sample(() => {
    write_file("out.json", "earlier")
    path = each("out.json", "missing/out.json")
    expect run_command(command("--mirror MIRROR").replace("out.json", path)).exit_code == 4
    expect Peers.requests() == 0 and read_file("out.json") == "earlier"
  })
}

test "of two runs at once, only one writes the archive" {
  with_sample(() => {
    line = command("--mirror MIRROR --rounds 1")
    codes = simulate(only: [], () => tasks.map_index(2, _ => run_command(line).exit_code))
    expect codes.sorted() == [1, 4] and has_expected_archive()
  })
}

test "whatever fails, the archive is exact or it isn't there" {
  with_sample(() => {
    run = simulate(() => run_rescue("--mirror MIRROR --rounds 2"))
    if read_file("out.json") is none {
      expect run.exit_code > 1
      _ = run_rescue("--mirror MIRROR --rounds 1")
    }

    expect has_expected_archive()
  })
}

// ## The options

test "a bad option is refused" {
  option = each(
    "--page-size 0",
    "--rounds 0",
    "--pause 0s",
    "--fields a,,b",
    "--fields id",
    "--mirror ftp://x",
  )
  with_sample(() => expect run_rescue("--mirror MIRROR {option}").exit_code == 2)
}

test "id can't be a link field" {
  with_sample(() => {
    run = run_command("http://127.0.0.1:1/api a.json --links blocks,id --patience 1s")
    expect run.exit_code == 2 and run.stdout == "" and run.stderr.contains("--links")
    expect read_file("a.json") is none
  })
}

test "no request asks for more than --page-size" {
  with_issues(20, () => {
    expect_summary(run_rescue("--mirror MIRROR --page-size 7"), 0, complete: 20)
    expect Peers.tracker.asked.map(asked => asked.query.limit).max() == 7
  })
}

test "--rounds says how often a damaged field is asked for, and --pause how far apart" {
  (options, tries, pause) = each(("", 22, 500ms), ("--rounds 1 --pause 3s", 4, 3s))
  with_issues(20, () => {
    Peers.tracker.troubles = [failing(:with_value("body", 5), :status(500))]
    expect_summary(run_rescue("--mirror MIRROR {options}"), 0, complete: 19, patched: 1)
    alone = Peers.tracker.asked.filter(asked => {
      asked.query.fields == ["body"] and Peers.tracker.page(asked.query)?.issues[0].id == 5
    })

    expect alone.size == tries
    expect pause <= alone[1].at - alone[0].at < pause + 100ms
  })
}

test "a slow server is given up by --timeout and --patience" {
  role = each("tracker", "mirror")
  with_issues(20, () => {
    set_troubles(role, [failing(:all, :hang(3s))])
    start = Clock.now()
    run = run_rescue("--mirror MIRROR --timeout 2s --patience 5s")
    expect run.exit_code == 3 and 5s <= Clock.now() - start <= 15s
    expect run.stderr.ends_with("rescue: can't read the {role}: it kept failing: timed out\n")
  })
}
