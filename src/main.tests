// These tests run the real main against a fake tracker and mirror, on a simulated machine.
import file_details
import json
import tasks
import server/scenarios {
  CommandResult, Peers, peer_address, read_file, read_file_bytes, remove_file, run_command,
  set_disk_fault, set_peer, start_command, write_file,
}
import ./api { Query }
import ./end_to_end/scenes {
  archived, break_every_body, command, expect_summary, expected_archive, run_rescue, set_troubles,
  start_rescue, unread, with_issues, with_sample,
}
import ./end_to_end/servers { Servers }
import ./fake_tracker { Record, Tracker, record, record_with }
import ./listing { Id }
import ./losses { Role }
import ./troubles {
  BadReply, Cue, Requests, Trouble, decay, failing, filing, hiccup_at, outage, proxy, turnover,
}

with scenarios
with Peers = Servers {}

fn has_expected_archive() -> Bool { read_file("out.json")?.bytes == expected_archive }

test "the archive has every issue, each field's source and the losses" {
  with_sample(() => {
    expect run_rescue("--mirror MIRROR") == CommandResult {
      exit_code: 1,
      stdout: "issues: 7 listed, 3 complete, 2 patched, 2 lost\nreferences: 4 checked, 3 broken\n",
      stderr: "reading the mirror\nreading the tracker\n",
    }

    expect read_file("out.json") == expected_archive.utf8_lossy()
  })
}

test "a gap at either end of the list has null for the neighbor that it lacks" {
  with_sample(() => {
    Peers.tracker.records = [record(2, ["id"]), record(3), record(4, ["id"]), record(9, ["id"])]
    expect run_rescue("--mirror MIRROR").exit_code == 1

    written = json.decode<Map<Text, json.RawJson>>(read_file("out.json") else "")
    expect archived("lost_records") == [
      `{"gap":{"position":0,"count":1,"previous_id":null,"next_id":3},"mirror_candidates":[1,2]}`,
      `{"gap":{"position":2,"count":2,"previous_id":3,"next_id":null},"mirror_candidates":[4,5]}`,
    ]

    entries = written["issues"].decode<List<Map<Text, json.RawJson>>>()
    expect entries.map(entry => "{entry["id"].text()} {entry["status"].text()}")
      == [`null "lost"`, `3 "complete"`, `null "lost"`, `null "lost"`]
    expect written["summary"].text() == `{"listed":4,"complete":1,"patched":0,"lost":3}`
  })
}

test "with nothing lost it exits with 0, and it needs no mirror" {
  with_sample(() => {
    run = run_command("{peer_address("mirror")} out.json")
    expect_summary(run, 0, complete: 5)
  })
}

test "a link field is copied and checked" {
  with_sample(() => {
    Peers.tracker.records = [record_with(1, `{"title":9,"blocks":[1,2]}`)]
    expect run_rescue("--mirror MIRROR --links blocks").stdout
      .ends_with("references: 2 checked, 1 broken\n")
    expect (read_file("out.json") else "").contains(
      `{"from":1,"field":"blocks","to":2,"problem":"only_in_mirror"}`
    )
  })
}

test "a field that's named twice is copied once" {
  with_sample(() => {
    expect run_rescue("--mirror MIRROR --links body,body").exit_code == 1 and has_expected_archive()
  })
}

test "flaky servers give the same archive" {
  with_sample(() => {
    set_peer("tracker", :flaky(20))
    set_peer("mirror", :flaky(20))
    expect run_rescue("--mirror MIRROR").exit_code == 1 and has_expected_archive()
  })
}

test "an outage that spares the empty page is waited out, or leaves no archive" {
  (time, exit_code, summary) =
    each((2m, 0, "issues: 10 listed, 10 complete, 0 patched, 0 lost"), (1h, 3, ""))
  with_issues(10, () => {
    Peers.tracker.troubles = [outage(1, time, :with_any("id"))]
    run = run_command("{peer_address("tracker")} out.json")
    expect run.exit_code == exit_code and run.stdout.cut('\n').0 == summary
    expect (read_file("out.json") is none) == (exit_code == 3)
  })
}

test "Retry-After is obeyed though that reply is cut short" {
  status = each(429, 503)
  with_sample(() => {
    Peers.mirror.troubles = [hiccup_at(1, :cut_short(status, 1h))]
    run = run_rescue("--mirror MIRROR")
    expect run.exit_code == 3 and Peers.requests() == 1
    expect run.stderr.ends_with("HTTP {status}, with a wait of 3600s\n")
  })
}

test "a server that's down or refuses leaves no archive" {
  role = each("tracker", "mirror")
  (status, reason) = each((503, "it kept failing"), (404, "it refused to list its issues"))
  with_sample(() => {
    set_peer(role, :status(status))
    run = run_rescue("--mirror MIRROR")
    expect run.exit_code == 3 and read_file("out.json") is none
    expect run.stderr.ends_with("rescue: can't read the {role}: {reason}: HTTP {status}\n")
  })
}

test "a tracker that lists an issue twice leaves no archive" {
  with_sample(() => {
    Peers.tracker.records = [record(1), record(1)]
    run = run_rescue("--mirror MIRROR")
    expect run.exit_code == 3 and run.stderr.contains("it listed issue 1 twice or out of order")
    expect read_file("out.json") is none
  })
}

test "a path that's taken or unusable is refused before any request" {
  with_sample(() => {
    write_file("out.json", "earlier")
    path = each("out.json", "missing/out.json")
    expect run_command(command("--mirror MIRROR").replace("out.json", path)).exit_code == 4
    expect Peers.requests() == 0 and read_file("out.json") == "earlier"
  })
}

test "a bad option is refused" {
  option = each(
    "--page-size 0",
    "--rounds 0",
    "--pause 0s",
    "--fields a,,b",
    "--fields id",
    "--mirror ftp://x",
  )
  with_sample(() => expect run_rescue("--mirror MIRROR {option}").exit_code == 2)
}

test "of two runs at once, only one writes the archive" {
  with_sample(() => {
    line = command("--mirror MIRROR --rounds 1")
    codes = simulate(only: [], () => tasks.map_index(2, _ => run_command(line).exit_code))
    expect codes.sorted() == [1, 4] and has_expected_archive()
  })
}

test "whatever fails, the archive is exact or it isn't there" {
  with_sample(() => {
    run = simulate(() => run_rescue("--mirror MIRROR --rounds 2"))
    if read_file("out.json") is none {
      expect run.exit_code > 1
      _ = run_rescue("--mirror MIRROR --rounds 1")
    }

    expect has_expected_archive()
  })
}

// ## Twenty healthy issues, on servers with troubles

test "a count of 0 past the end is just an empty page" {
  with_issues(20, () => {
    Peers.tracker.troubles = [failing(:past_the_end, :count_of_zero)]
    expect_summary(run_rescue("--mirror MIRROR"), 0, complete: 20)
    expect archived("unread_fields") == []
  })
}

test "a count of 0 isn't believed as the very first reply" {
  with_issues(20, () => {
    Peers.tracker.troubles = [hiccup_at(1, :count_of_zero)]
    expect_summary(run_rescue(), 0, complete: 20)
  })
}

test "a server that only ever counts 0 is refused when the patience runs out" {
  role = each("tracker", "mirror")
  with_issues(20, () => {
    set_troubles(role, [failing(:all, :count_of_zero)])
    start = Clock.now()
    run = run_rescue("--mirror MIRROR --patience 10s")
    expect run.exit_code == 3 and read_file("out.json") is none
    expect run.stderr.ends_with("rescue: can't read the {role}: it lists no issues\n")
    expect 10s <= Clock.now() - start < 11s
  })
}

test "a count of 0 for one record is damage, and a mirror that counts 0 past its end patches it" {
  with_issues(20, () => {
    Peers.tracker.troubles = [failing(:with_value("body", 5), :count_of_zero)]
    Peers.mirror.troubles = [failing(:past_the_end, :count_of_zero)]
    expect_summary(run_rescue("--mirror MIRROR"), 0, complete: 19, patched: 1)
    expect archived("issues")[4].contains(`"body":{"source":"mirror","value":"old body 5"}`)
  })
}

test "a count of 0 for one record is blamed like any garbled page" {
  with_issues(20, () => {
    Peers.tracker.troubles = [failing(:with_value("body", 5), :count_of_zero)]
    expect_summary(run_rescue(), 1, complete: 19, lost: 1)
    expect archived("lost_fields") == [`{"id":5,"field":"body","fault":"not a page of issues"}`]
  })
}

test "a field that no record gives is patched and named, and the exit code is 1" {
  (requests, reply, fault): (Requests, BadReply, Text) = each(
    (:with_any("body"), :status(500), "HTTP 500"),
    (:with_any("body"), :status(503), "HTTP 503"),
    (:naming("body"), :status(400), "HTTP 400"),
    (:naming("body"), :status(429), "HTTP 429"),
    (:naming("body"), :count_of_zero, "not a page of issues"),
    (:naming("body"), :hang(31s), "timed out"),
  )
  with_issues(20, () => {
    Peers.tracker.troubles = [failing(requests, reply)]
    run = run_rescue("--mirror MIRROR")
    expect_summary(run, 1, patched: 20)
    expect archived("issues").all(entry => entry.contains(`"title":{"source":"original"`))
    expect archived("lost_fields") == []
    expect archived("unread_fields") == [unread("original", "body", fault)]
    expect run.stderr.contains("unread field: the original server gave no body: {fault}\n")
  })
}

test "a field that just one record gives isn't unread" {
  with_issues(20, () => {
    for edit real in Peers.tracker.records {
      if real.id != 13 { real.damaged = ["body"] }
    }

    expect_summary(run_rescue("--mirror MIRROR"), 0, complete: 1, patched: 19)
    expect archived("unread_fields") == []
  })
}

test "the mirror's unread field is named, and leaves the exit code alone" {
  with_issues(20, () => {
    Peers.mirror.troubles = [failing(:naming("body"), :status(400))]
    run = run_rescue("--mirror MIRROR")
    expect_summary(run, 0, complete: 20)
    expect archived("unread_fields") == [unread("mirror", "body", "HTTP 400")]
    expect run.stderr.contains("unread field: the mirror server gave no body: HTTP 400\n")
  })
}

test "a hole in the mirror's unread field is lost" {
  with_issues(20, () => {
    Peers.mirror.troubles = [failing(:naming("body"), :status(400))]
    Peers.tracker.records[4].damaged = ["body"]
    expect_summary(run_rescue("--mirror MIRROR"), 1, complete: 19, lost: 1)
    expect archived("lost_fields") == [`{"id":5,"field":"body","fault":"HTTP 500"}`]
    expect archived("issues")[4].contains(`"title":{"source":"original","value":"title 5"}`)
  })
}

test "the original's unread fields come first, in the fields' order, each with its own fault" {
  with_issues(20, () => {
    Peers.tracker.troubles = [failing(:naming("body"), :status(400)), failing(:with_any("title"))]
    Peers.mirror.troubles = [failing(:with_any("title"), :status(500))]
    expect_summary(run_rescue("--mirror MIRROR --patience 1m"), 1, lost: 20)
    expect archived("lost_fields").all(loss => loss.ends_with(`"title","fault":"HTTP 503"}`))
    expect archived("unread_fields") == [
      unread("original", "title", "HTTP 503"),
      unread("original", "body", "HTTP 400"),
      unread("mirror", "title", "HTTP 500"),
    ]
  })
}

test "503s for all the requested fields leave no archive" {
  role = each("tracker", "mirror")
  with_issues(20, () => {
    set_troubles(role, ["title", "body"].map(name => failing(:with_any(name))))
    run = run_rescue("--mirror MIRROR --patience 1m")
    expect run.exit_code == 3 and read_file("out.json") is none
    expect run.stderr.ends_with("rescue: can't read the {role}: it kept failing: HTTP 503\n")
  })
}

test "an unread field of 2,000 issues takes at most 90 minutes" {
  set_time_limit(300s)
  values = `{"title":1,"body":2,"state":3,"author":4,"labels":5,"created_at":6}`
  with_sample(() => {
    Peers.tracker.records = List.filled_by(2000, at => record_with(at + 1, values, ["comments"]))
    start = Clock.now()
    run = run_command("{peer_address("tracker")} out.json")
    expect Clock.now() - start <= 90m
    expect_summary(run, 1, lost: 2000)
    expect archived("issues").all(entry => entry.count(`"source":"original"`) == 6)
    expect archived("unread_fields") == [unread("original", "comments", "HTTP 500")]
  })
}

test "a reference counts in the saved text of a lost issue" {
  with_issues(20, () => {
    Peers.tracker.records[1] = record_with(2, `{"title":"see #99","body":""}`, ["body"])
    expect_summary(run_rescue(), 1, complete: 19, lost: 1)
    expect archived("broken_references")
      == [`{"from":2,"field":"title","to":99,"problem":"not_listed"}`]
  })
}

test "Retry-After is obeyed after the last try too" {
  with_issues(20, () => {
    Peers.tracker.troubles = [failing(:for_several_records, :retry_after(503, 2s)).times(2)]
    expect_summary(run_rescue("--mirror MIRROR"), 0, complete: 20)

    first =
      Peers.tracker.asked.find_where(asked => asked.query.limit > 1) else panic("no full page")
    expect Peers.tracker.asked[first + 1].query == Peers.tracker.asked[first].query
    for at in [first, first + 1] {
      expect Peers.tracker.asked[at + 1].at - Peers.tracker.asked[at].at >= 2s
    }
  })
}

// ## Troubles that start during a run

test "a body that was sent while comments were down stays, though it goes bad" {
  (time, exit_code, patched, unread_fields): (Duration, Int, Int, List<Text>) =
    each((60s, 0, 0, []), (24h, 1, 20, [unread("original", "comments", "HTTP 503")]))
  options = each("", "--journal j")
  with_issues(20, () => {
    Peers.tracker.troubles = [
      outage(1, time, :undamaged(:with_any("comments"))),
      decay(:after_sending(20, "body"), 20, "body"),
    ]

    expect_summary(
      run_rescue("--mirror MIRROR {options}", "body,comments"),
      exit_code,
      complete: 20 - patched,
      patched: patched,
    )
    expect archived("unread_fields") == unread_fields
    for at, entry in archived("issues") {
      expect entry.contains("\"body\":\{\"source\":\"original\",\"value\":\"body {at + 1}\"\}")
    }
  })
}

data WrittenEntry is json.Json { id: Id?, fields: Map<Text, WrittenField> }
data WrittenField { source: Text }

// Some record goes bad as soon as one of its fields has been sent, in that field or altogether.
test "whatever the tracker sends is in the archive as its own, whatever goes bad afterwards" {
  set_time_limit(120s)
  (count, id) = each((1, 1), (3, 1), (3, 2), (3, 3))
  field = each("body", "comments")
  damage = decay(:after_sending(id, field), id, each(field, "id"))
  down = outage(each(1, 4), 20s, :undamaged(:with_any(each("body", "comments"))))
  can_reverse = each(true, false)
  journal = each("", "--journal j")
  with_issues(count, () => {
    Peers.tracker.can_reverse = can_reverse
    Peers.tracker.troubles = [down, damage]

    // A record that ends up without an id gets its true one from a pair.
    pairs = List.filled_by(count, at => "{at}={at + 1}").join(",")
    run = run_rescue(
      "--mirror MIRROR --rounds 1 --patience 30s --identify {pairs} {journal}",
      "body,comments",
    )
    if run.exit_code == 3 { return }

    entries = archived("issues").map(entry => json.decode<WrittenEntry>(entry))
    for asked in Peers.tracker.asked {
      for sent_id in asked.sent {
        entry = entries.first_where(written => written.id == sent_id) else panic("no entry")
        expect asked.query.fields.all(name => entry.fields.get(name)?.source == "original")
      }
    }
  })
}

test "an outage of comments is waited out or stops the run, though only some issues have any" {
  time = each(120s, 20m, 24h)
  no_comments = each(`{"title":"new"}`, `{"title":"new","comments":[]}`)
  with_issues(110, () => {
    for edit real in Peers.tracker.records {
      if real.id % 2 == 1 { real = record_with(real.id, no_comments) }
    }

    Peers.tracker.troubles = [
      failing(:with_content("comments")).starting(:reaching("comments", 100)).lasting(time),
    ]
    run = run_rescue("--mirror MIRROR", "title,comments")
    if time == 120s {
      expect_summary(run, 0, complete: 110)
    } else {
      expect run.exit_code == 3 and read_file("out.json") is none
      expect run.stderr.ends_with("rescue: can't read the tracker: it kept failing: HTTP 503\n")
    }
  })
}

// The proxy keeps each page for two minutes, whatever it's told, and gives a 502 for the others.
fn outage_behind_a_proxy(start: Cue, requests: Requests) -> List<Trouble> {
  [proxy(2m), failing(:undamaged(requests), :status(502)).starting(start).lasting(1m)]
}

test "an outage is waited out behind a proxy that repeats old replies" {
  with_issues(20, () => {
    Peers.tracker.records[9].damaged = ["title"]
    Peers.tracker.troubles =
      outage_behind_a_proxy(:asking(["body"], 9), each(:all, :with_any("body")))
    expect_summary(run_rescue("--mirror MIRROR"), 0, complete: 19, patched: 1)
    expect Peers.tracker.has_met_all_troubles()
      and archived("issues")[9].contains(
        `"title":{"source":"mirror","value":"old title 10"},"body":{"source":"original","value":"body 10"}`
      )
  })
}

// The proxy has kept the control for issue 2's body by the time that issue 3's is asked for.
test "an outage is waited out behind a proxy, though the list is too short for a new witness" {
  with_issues(3, () => {
    (Peers.tracker.records[1].damaged, Peers.tracker.records[2].damaged) = (["body"], ["title"])
    Peers.tracker.troubles = outage_behind_a_proxy(:asking(["body"], 2), :all)
    expect_summary(run_rescue("--mirror MIRROR"), 0, complete: 1, patched: 2)
    expect archived("issues")[2].contains(`"body":{"source":"original","value":"body 3"}`)
  })
}

test "a record that goes bad after it was read is in the archive as it was read" {
  (id, part) = (each(1, 11, 17, 18, 19), each("body", "id"))
  with_issues(20, () => {
    Peers.tracker.records[9].damaged = ["body"]
    Peers.tracker.troubles = [decay(:asking([], 9), id, part)]
    start = Clock.now()
    expect_summary(run_rescue(), 1, complete: 19, lost: 1)
    expect archived("lost_fields") == [`{"id":10,"field":"body","fault":"HTTP 500"}`]
    expect Clock.now() - start < 2m and Peers.tracker.has_met_all_troubles()
  })
}

test "a deletion that moves a damaged record is seen as a change, or hides nothing" {
  request = each(1..=70)
  with_issues(5, () => {
    Peers.tracker.records[3].damaged = ["body"]
    Peers.tracker.troubles = turnover(request, 1, record(6))
    start = Clock.now()
    run = run_rescue()
    expect Clock.now() - start < 2m
    if run.exit_code == 3 {
      expect run.stderr.contains("its list changed") or run.stderr.contains("out of order")
    } else {
      ids = archived("issues").map(entry => json.decode<WrittenEntry>(entry).id)
      expect [2, 3, 4, 5].all(id => ids.has(id))
    }
  })
}

// ## A count that's too low

// The counted issues are complete, and each sign of the others is there just if there are any.
fn expect_counted(run: CommandResult, total: Int, has_uncounted: Bool) {
  expect_summary(run, if has_uncounted { 1 } else { 0 }, complete: total)
  expect run.stderr.contains("uncounted issues") == has_uncounted

  written = read_file("out.json") else panic("no archive")
  expect written.lines()[1].starts_with(`"summary":`)
  expect (written.lines()[2] == `"has_uncounted_issues":true,`) == has_uncounted
  expect written.contains("has_uncounted_issues") == has_uncounted
}

test "a record just past the tracker's count is reported" {
  total = each(100, 249, 250)
  with_issues(250, () => {
    Peers.tracker.low_count = total
    expect_counted(run_rescue(), total, total < 250)
  })
}

test "the count is believed if the page just past it keeps failing" {
  reply: BadReply = each(:status(500), :status(404), :status(429), :status(503), :count_of_zero)
  with_issues(250, () => {
    Peers.tracker.troubles = [failing(:starting_at(250), reply)]
    expect_counted(run_rescue(), 250, has_uncounted: false)
  })
}

test "no issue is dropped unseen, whatever the count, and whichever request meets trouble" {
  set_time_limit(120s)
  (total, request) = (each(1..=4), each(1..=8))
  trouble = each(
    hiccup_at(request, :status(500)),
    hiccup_at(request, :count_of_zero),
    outage(request, 10m),
    outage(request, 24h),
  )
  options = each("--page-size 2", "--rounds 1 --journal j")
  with_issues(4, () => {
    Peers.tracker.low_count = total
    Peers.tracker.troubles = [trouble]
    run = run_rescue(options)
    if trouble.end == :lasting(24h) and Peers.tracker.asked.size >= request {
      expect run.exit_code == 3 and read_file("out.json") is none
    } else {
      expect_counted(run, total, has_uncounted: total < 4)
    }
  })
}

test "an issue that's filed during a run is never called uncounted" {
  request = each(1..=8)
  with_issues(20, () => {
    Peers.tracker.troubles = [filing(request, record(21))]
    run = run_rescue()
    if run.exit_code == 3 {
      expect run.stderr.ends_with("its list changed while it was being read\n")
    } else {
      expect_counted(run, Peers.tracker.records.size, has_uncounted: false)
    }
  })
}

test "the mirror's count is believed" {
  with_issues(20, () => {
    Peers.mirror.low_count = 10
    Peers.mirror.troubles = [failing(:starting_at(10), :hang(20s))]
    start = Clock.now()
    expect_counted(run_rescue("--mirror MIRROR"), 20, has_uncounted: false)
    expect Clock.now() - start < 20s  // It wasn't even asked.
  })
}

// ## The options

test "no request asks for more than --page-size" {
  with_issues(20, () => {
    expect_summary(run_rescue("--mirror MIRROR --page-size 7"), 0, complete: 20)
    expect Peers.tracker.asked.map(asked => asked.query.limit).max() == 7
  })
}

test "--rounds says how often a damaged field is asked for, and --pause how far apart" {
  (options, tries, pause) = each(("", 22, 500ms), ("--rounds 1 --pause 3s", 4, 3s))
  with_issues(20, () => {
    Peers.tracker.troubles = [failing(:with_value("body", 5), :status(500))]
    expect_summary(run_rescue("--mirror MIRROR {options}"), 0, complete: 19, patched: 1)
    alone = Peers.tracker.asked.filter(asked => {
      asked.query.fields == ["body"] and Peers.tracker.page(asked.query)?.issues[0].id == 5
    })

    expect alone.size == tries
    expect pause <= alone[1].at - alone[0].at < pause + 100ms
  })
}

test "a slow server is given up by --timeout and --patience" {
  role = each("tracker", "mirror")
  with_issues(20, () => {
    set_troubles(role, [failing(:all, :hang(3s))])
    start = Clock.now()
    run = run_rescue("--mirror MIRROR --timeout 2s --patience 5s")
    expect run.exit_code == 3 and 5s <= Clock.now() - start <= 15s
    expect run.stderr.ends_with("rescue: can't read the {role}: it kept failing: timed out\n")
  })
}

// ## With a journal

test "after a stop the journal is named, and no address is tied to one that keeps nothing" {
  is_given = each(false, true)
  with_sample(() => {
    if is_given { write_file("night.journal", "") }
    for path in ["api", "other"] {
      run = run_command("http://127.0.0.1:1/{path} a.json --journal night.journal --patience 1s")
      expect run.exit_code == 3 and run.stdout == ""
      expect run.stderr.ends_with("night.journal, so run the command again to go on\n")
      expect read_file("night.journal") == "" and read_file("a.json") is none
    }
  })
}

test "a server that can't be reached is named, whatever the options" {
  with_sample(() => {
    for (options, named) in [
      ("--fields title,comments --rounds 1", "kept failing"),
      ("--fields body,comments --journal late.journal", "late.journal"),
      ("--fields body,comments --mirror http://127.0.0.1:1/old --journal late.journal", "mirror"),
      ("--identify 2=8,3=5", "tracker"),
    ] {
      run = run_command("http://127.0.0.1:1/api a.json {options} --patience 1s")
      expect run.exit_code == 3 and run.stdout == "" and run.stderr.contains(named)
      expect read_file("a.json") is none
    }
  })
}

test "a journal that can't be used is refused before any request or change" {
  (archive, file, exit_code, named) = each(
    ("a.json", "shopping.txt", 2, "shopping.txt"),
    ("b.json", "old.json", 2, "old.json"),
    ("both.json", "both.json", 2, "both.json"),
    ("both.json", "./both.json", 2, "both.json"),
    ("both.json", "link", 2, "link"),
    ("old.json", "old.json", 2, "old.json"),
    ("a.json", "nowhere/night.journal", 4, "night.journal"),
    ("old.json", "night.journal", 4, "archive"),
  )
  old_archive = "\{\n\"summary\":\{\"listed\":1,\"complete\":1,\"patched\":0,\"lost\":0\}\n\}\n"
  with_sample(() => {
    write_file("shopping.txt", "milk and eggs")
    write_file("old.json", old_archive)
    scenarios.main_host().run_function(() => file_details.make_symlink("both.json", "link"))
    run = run_command("{peer_address("tracker")} {archive} --journal {file}")
    expect run.exit_code == exit_code and run.stdout == "" and run.stderr.contains(named)
    expect Peers.requests() == 0
    expect read_file("shopping.txt") == "milk and eggs" and read_file("old.json") == old_archive
    expect ["a.json", "b.json", "both.json", "night.journal"].all(name => read_file(name) is none)
  })
}

test "a journal of other addresses is refused" {
  (tracker, mirror) = each(("other", "mirror"), ("tracker", "other"), ("mirror", "tracker"))
  with_issues(20, () => {
    expect_summary(run_rescue("--journal j --mirror MIRROR"), 0, complete: 20)
    (before, requests) = (read_file("j"), Peers.requests())

    run = run_command("{peer_address(tracker)} b.json --mirror {peer_address(mirror)} --journal j")
    expect run.exit_code == 2 and run.stderr.starts_with("rescue: j holds answers from another ")
    expect read_file("j") == before and Peers.requests() == requests
  })
}

test "a run is refused while another is using the journal, and that one ends as usual" {
  with_issues(20, () => {
    Peers.tracker.troubles = [outage(1, 1m, :with_any("id"))]
    first = start_rescue("--journal j")
    scenarios.wait(10s)

    second = run_command("{peer_address("tracker")} b.json --journal j")
    expect second.exit_code == 4
      and second.stderr == "rescue: can't write the journal: another run is using j\n"
    expect first.wait_for_exit(10m) == 0 and archived("issues").size == 20
  })
}

test "a write that fails stops the run at once" {
  with_issues(20, () => {
    Peers.tracker.troubles = [outage(1, 1m, :with_any("id"))]
    run = start_rescue("--journal j --page-size 5")
    scenarios.wait(10s)
    set_disk_fault(each(:full, :error))
    expect run.wait_for_exit(10m) == 4 and read_file("out.json") is none
    expect run.stderr().contains("rescue: can't write the journal: \"j\"")
    expect Peers.tracker.asked.count(asked => asked.query.limit > 1) == 1

    set_disk_fault(:ok)
    expect_summary(run_rescue("--journal j"), 0, complete: 20)
  })
}

test "a kept answer stays, though the issue was edited or is damaged now" {
  with_issues(20, () => {
    expect_summary(run_rescue("--journal j"), 0, complete: 20)
    first = read_file("out.json")
    Peers.tracker.records[2] = record_with(3, `{"title":"edited"}`)
    Peers.tracker.records[4].damaged = ["body"]
    expect_summary(run_rescue("--journal j"), 0, complete: 20)
    expect read_file("out.json") == first
  })
}

test "a kept field counts as the original's, though it would fail today or its id is inferred" {
  with_issues(20, () => {
    expect_summary(run_rescue("--journal j"), 0, complete: 20)
    Peers.tracker.records[4].damaged = ["body"]
    Peers.tracker.records[8].damaged = ["id"]
    expect_summary(run_rescue("--journal j --mirror MIRROR"), 0, complete: 20)
    for at, entry in archived("issues") {
      expect entry.contains(`"is_id_inferred":true`) == (at == 8)
      expect entry.contains("\"body\":\{\"source\":\"original\",\"value\":\"body {at + 1}\"\}")
    }
  })
}

// The tracker's requests for more than one record with this field.
fn fetches_of(field: Text) -> List<Query> {
  Peers.tracker.asked
    .map(asked => asked.query)
    .filter(query => query.limit > 1 and query.fields.has(field))
}

test "a run goes on from a stop or a kill, though the list has changed" {
  is_killed = each(false, true)
  with_issues(1000, () => {
    Peers.tracker.troubles = [failing(:all).starting(:after_sending(500, "title"))]
    first = start_rescue("--journal j")
    scenarios.wait(1m)
    if is_killed { first.signal(:kill) }
    expect first.wait_for_exit(1h) == if is_killed { 137 } else { 3 }
    expect read_file("out.json") is none

    Peers.tracker.troubles = []
    Peers.tracker.records[2] = record_with(3, `{"title":"edited","body":"body 3"}`)
    _ = Peers.tracker.records.remove(6)
    Peers.tracker.records += [record(1001), record(1002)]
    run = run_rescue("--journal j")
    expect_summary(run, 0, complete: 1001)
    expect Peers.tracker.asked.size <= 40
    expect (fetches_of("title") + fetches_of("body")).all(query => query.offset >= 499)
    for at, entry in archived("issues") {
      id = if at < 6 { at + 1 } else { at + 2 }
      expect entry.contains("\"id\":{id},")
      expect entry.contains("\"title {id}\"") and entry.contains("\"body {id}\"")
    }
  })
}

test "the fields may differ between runs, and only a new one is fetched" {
  with_issues(20, () => {
    Peers.tracker.records[3] = record_with(4, `{"body":"body 4"}`)
    expect_summary(run_rescue("--journal j", "title"), 0, complete: 20)
    titles = read_file("out.json")

    Peers.tracker.records[3] = record(4)
    expect_summary(run_rescue("--journal j"), 0, complete: 20)
    expect fetches_of("title") == []
      and fetches_of("body").size == 1
      and Peers.tracker.asked.size <= 10
    expect not archived("issues")[3].contains("title")
    both = read_file("out.json")

    for (fields, expected) in [("title", titles), ("title,body", both)] {
      expect_summary(run_rescue("--journal j", fields), 0, complete: 20)
      expect Peers.tracker.asked.all(asked => asked.query.fields == [])
      expect read_file("out.json") == expected
    }
  })
}

test "a loss is tried again, and an outage of its field is waited out" {
  with_issues(20, () => {
    Peers.tracker.troubles = [failing(:with_value("body", 5), :status(500))]
    expect_summary(run_rescue("--journal j"), 1, complete: 19, lost: 1)

    Peers.tracker.troubles = [failing(:with_any("body"), :status(500))]
    second = start_rescue("--journal j")
    scenarios.wait(2m)
    Peers.tracker.troubles = []
    expect second.wait_for_exit(1h) == 0
      and second.stdout().contains("20 complete, 0 patched, 0 lost")
    expect fetches_of("title") == [] and fetches_of("body") == []
  })
}

test "a field is unread only if this run needs it, and its kept values are used all the same" {
  with_issues(20, () => {
    expect_summary(run_rescue("--journal j"), 0, complete: 20)
    break_every_body()
    expect_summary(run_rescue("--journal j"), 0, complete: 20)
    expect archived("unread_fields") == []

    Peers.tracker.records.push(record(21))
    run = run_rescue("--journal j")
    expect_summary(run, 1, complete: 20, lost: 1)
    expect archived("issues")[20].contains(`"title":{"source":"original","value":"title 21"}`)
    expect archived("lost_fields") == [`{"id":21,"field":"body","fault":"HTTP 500"}`]
    expect archived("unread_fields") == [unread("original", "body", "HTTP 500")]
  })
}

test "an issue whose id is inferred needs just the fields that aren't kept" {
  was_read = each(false, true)
  with_issues(20, () => {
    if not was_read { Peers.tracker.records[8].damaged = ["id"] }
    expect run_rescue("--journal j --mirror MIRROR").exit_code == 0

    Peers.tracker.records[8].damaged = ["id"]
    break_every_body()
    run = run_rescue("--journal j --mirror MIRROR")
    if was_read {
      expect_summary(run, 0, complete: 20)
    } else {
      expect_summary(run, 1, complete: 19, patched: 1)
      expect archived("unread_fields") == [unread("original", "body", "HTTP 500")]
    }
  })
}

test "503s stop a later run only if it needs every requested field" {
  is_filed = each(false, true)
  with_issues(20, () => {
    expect_summary(run_rescue("--journal j", "title"), 0, complete: 20)
    Peers.tracker.troubles = ["title", "body"].map(name => failing(:with_any(name)))
    if is_filed { Peers.tracker.records.push(record(21)) }

    run = run_rescue("--journal j --patience 1m")
    expect run.exit_code == if is_filed { 3 } else { 1 }
    if not is_filed {
      expect archived("unread_fields") == [unread("original", "body", "HTTP 503")]
    }
  })
}

test "a mirror that was read is left alone, counts only if it's given, and yields to the tracker" {
  with_issues(20, () => {
    Peers.tracker.troubles = [failing(:with_value("body", 5), :status(500))]
    expect_summary(run_rescue("--journal j --mirror MIRROR"), 0, complete: 19, patched: 1)
    first = read_file("out.json")

    Peers.mirror.troubles = [failing(:all)]
    expect run_rescue("--journal j --mirror MIRROR").exit_code == 0 and Peers.mirror.asked.size == 0
    expect read_file("out.json") == first

    expect_summary(run_rescue("--journal j"), 1, complete: 19, lost: 1)
    expect archived("lost_fields") == [`{"id":5,"field":"body","fault":"HTTP 500"}`]

    Peers.tracker.troubles = []
    expect_summary(run_rescue("--journal j --mirror MIRROR"), 0, complete: 20)
  })
}

test "a mirror is read again just if it withheld an id or a field that's wanted now" {
  (damage, fields, is_read_again) = each(
    ("id", "title", true),
    ("body", "title,body", true),
    ("body", "title", false),
    ("nothing", "body,title", false),
    ("nothing", "title,state", true),
  )
  with_issues(20, () => {
    Peers.mirror.records[4].damaged = [damage]
    expect_summary(run_rescue("--journal j --mirror MIRROR"), 0, complete: 20)

    Peers.mirror.records[4].damaged = []
    expect run_rescue("--journal j --mirror MIRROR", fields).exit_code == 0
    expect (Peers.mirror.asked.size > 0) == is_read_again
    expect run_rescue("--journal j --mirror MIRROR", fields).exit_code == 0
      and Peers.mirror.asked.size == 0
  })
}

test "the mirror's kept answers patch, though it no longer gives or lists those issues" {
  with_issues(20, () => {
    for at in [4, 5] { Peers.tracker.records[at].damaged = ["body"] }
    Peers.mirror.records[9].damaged = ["body"]
    expect_summary(run_rescue("--journal j --mirror MIRROR"), 0, complete: 18, patched: 2)
    first = read_file("out.json")

    Peers.mirror.records[4].damaged = ["id"]
    _ = Peers.mirror.records.remove(5)
    expect run_rescue("--journal j --mirror MIRROR").exit_code == 0 and Peers.mirror.asked.size > 0
    expect read_file("out.json") == first
  })
}

test "a mirror is read again if one of its entries is damaged" {
  with_issues(20, () => {
    Peers.tracker.troubles = [failing(:with_value("body", 5), :status(500))]
    expect run_rescue("--journal j --mirror MIRROR").exit_code == 0
    first = read_file("out.json")

    write_file("j", (read_file("j") else "").replace(`"old `, `"odd `))
    expect run_rescue("--journal j --mirror MIRROR").exit_code == 0
      and read_file("out.json") == first
    expect run_rescue("--journal j --mirror MIRROR").exit_code == 0 and Peers.mirror.asked.size == 0
  })
}

test "a kept issue that's no longer listed is left out, unless it would fit among lost records" {
  with_sample(() => {
    five = record_with(5, `{"title":"t5","body":"see #99"}`)
    Peers.tracker.records = [record(1), record(2), five, record(8), record(9)]
    expect run_rescue("--journal j").exit_code == 0
    first = read_file("out.json")

    Peers.tracker.records = [record(1), record(2), record(5, ["id"]), record(8)]
    run = run_rescue("--journal j")
    expect_summary(run, 1, complete: 3, lost: 1)
    expect not (read_file("out.json") else "").contains("title 9")
    expect archived("broken_references") == []
    expect archived("lost_records") == [
      `{"gap":{"position":2,"count":1,"previous_id":2,"next_id":8},"mirror_candidates":[],`
        + `"journal_candidates":[{"id":5,"fields":{"title":{"source":"original","value":"t5"},`
        + `"body":{"source":"original","value":"see #99"}}}]}`,
    ]

    // Both stay in the journal.
    Peers.tracker.records = [1, 2, 5, 8, 9].map(id => record(id, ["title", "body"]))
    expect run_rescue("--journal j").exit_code == 0 and read_file("out.json") == first
  })
}

// The archive of one unbroken run of `with_sample`.
fn has_expected_archive_with_journal() -> Bool {
  expected = expected_archive.utf8_lossy().replace(`[5]}`, `[5],"journal_candidates":[]}`)
  read_file("out.json") == expected
}

// The mirror of `with_sample` is read in fewer than ten requests.
type Kill = at_mirror(MirrorRequest) | at_tracker(TrackerRequest)
type MirrorRequest = Int where 1 <= it <= 10
type TrackerRequest = Int where 1 <= it <= 200

// Starts a run, and kills it while it waits for an answer to this request, if it gets so far.
fn kill_at_request(kill: Kill, options: Str) {
  match kill {
    :at_mirror(request) => Peers.mirror.troubles = [outage(request, 24h)]
    :at_tracker(request) => Peers.tracker.troubles = [outage(request, 24h)]
  }

  run = start_rescue(options)
  while run.exit_code() is none {
    if Peers.mirror.has_met_all_troubles() and Peers.tracker.has_met_all_troubles() {
      run.signal(:kill)
      break
    }

    scenarios.wait(1s)
  }

  _ = run.wait_for_exit(1s)
  (Peers.tracker.troubles, Peers.mirror.troubles) = ([], [])
}

test "any number of kills ends in the archive of one unbroken run" (
  kills: [Kill; 3],
  page_size: Count,
) {
  set_time_limit(120s)
  with_sample(() => {
    options = "--journal j --mirror MIRROR --rounds 2 --page-size {page_size}"
    for kill in kills { kill_at_request(kill, options) }
    expect run_rescue(options).exit_code == 1 and has_expected_archive_with_journal()
  })
}

test "a journal that's cut short at any byte gives the same archive, and is whole again" {
  set_time_limit(300s)
  with_issues(3, () => {
    options = "--journal j --mirror MIRROR --page-size 2"
    expect run_rescue(options).exit_code == 0
    (first, whole) = (read_file("out.json"), read_file_bytes("j") else [])

    for size in 0..whole.size {
      write_file("j", whole[..size])
      expect run_rescue(options).exit_code == 0 and read_file("out.json") == first
      expect run_rescue(options).exit_code == 0 and Peers.mirror.asked.size == 0
      expect Peers.tracker.asked.all(asked => asked.query.fields == [])
      expect read_file("out.json") == first
    }
  })
}

test "whatever fails, the next run with that journal ends in the exact archive" {
  with_issues(4, () => {
    options = "--journal j --mirror MIRROR --page-size 2 --rounds 2"
    run = simulate(() => run_rescue(options))
    if read_file("out.json") is none {
      expect run.exit_code > 2
      expect run_rescue(options).exit_code == 0
    }

    expect archived("issues").size == 4
    for at, entry in archived("issues") {
      expect entry.contains("\"original\",\"value\":\"title {at + 1}\"")
      expect entry.contains("\"original\",\"value\":\"body {at + 1}\"")
    }
  })
}

// ## With --identify

// The `damaged` issues crash every page that has them. The mirror has issues 1 to 9.
fn with_lost_records(ids: [Id], damaged: [Id], scene: fn()) {
  with_issues(9, () => {
    Peers.tracker.records = ids.map(id => record(id, if damaged.has(id) { ["id"] } else { [] }))
    scene()
  })
}

fn with_five_lost(scene: fn()) { with_lost_records([1, 2, 5, 8, 9], [5], scene) }

// The entry of a record that's named or inferred, with both fields from this source.
fn inferred_entry(position: Int, id: Id, source: Role) -> Text {
  (state, age) = if source == :mirror { ("patched", "old ") } else { ("complete", "") }
  fields = ["title", "body"].map(name => {
    "\"{name}\":\{\"source\":\"{source.name}\",\"value\":\"{age}{name} {id}\"\}"
  })

  "\{\"position\":{position},\"id\":{id},\"is_id_inferred\":true,\"status\":\"{state}\","
    + "\"fields\":\{{fields.join(",")}\}\}"
}

fn unused_pairs(run: CommandResult) -> List<Text> {
  run.stderr.lines().filter_map(line => line.strip_prefix("unused pair: ").map(rest => Text(rest)))
}

test "a pair gives a lost record its id, and the mirror patches it" {
  pair = each("2=5", "02=005")
  with_five_lost(() => {
    run = run_rescue("--mirror MIRROR --identify {pair}")
    expect_summary(run, 0, complete: 4, patched: 1)
    expect run.stderr == "reading the mirror\nreading the tracker\n"
    expect archived("issues")[2] == inferred_entry(2, 5, :mirror)
    expect (read_file("out.json") else "").contains(
      "\"lost_records\":[],\n\"identified\":[\n\{\"position\":2,\"id\":5\}\n],\n\"unread_fields\":[]"
    )
  })
}

test "with no mirror, a named record's fields are lost, and so is a reference to it" {
  with_five_lost(() => {
    Peers.tracker.records[0] = record_with(1, `{"title":"title 1","body":"see #5 and #6"}`)
    expect_summary(run_rescue("--identify 2=5"), 1, complete: 4, lost: 1)
    expect archived("lost_records") == []
    expect archived("lost_fields") == [
      `{"id":5,"field":"title","fault":"HTTP 500"}`,
      `{"id":5,"field":"body","fault":"HTTP 500"}`,
    ]

    expect archived("broken_references") == [
      `{"from":1,"field":"body","to":5,"problem":"lost"}`,
      `{"from":1,"field":"body","to":6,"problem":"not_listed"}`,
    ]
  })
}

test "a named record has its kept fields, and the pair counts for that run only" {
  with_lost_records([1, 2, 5, 8, 9], [], () => {
    expect run_rescue("--journal j --mirror MIRROR").exit_code == 0

    Peers.tracker.records[2].damaged = ["id"]
    second = run_rescue("--journal j --mirror MIRROR --identify 2=5")
    expect_summary(second, 0, complete: 5)
    expect archived("issues")[2] == inferred_entry(2, 5, :original)

    expect_summary(run_rescue("--journal j --mirror MIRROR"), 1, complete: 4, lost: 1)
    expect not (read_file("out.json") else "").contains("identified")
    expect archived("lost_records")[0].ends_with(
      `"journal_candidates":[{"id":5,"fields":{"title":{"source":"original","value":"title 5"},`
        + `"body":{"source":"original","value":"body 5"}}}]}`
    )
  })
}

test "ids are inferred again once all the pairs are in" {
  with_lost_records([1, 2, 4, 6, 7, 8], [4, 6, 7], () => {
    expect_summary(
      run_rescue("--mirror MIRROR --identify 3=6"),
      1,
      complete: 3,
      patched: 2,
      lost: 1,
    )
    expect archived("issues")[4] == inferred_entry(4, 7, :mirror)
    expect archived("identified") == [`{"position":3,"id":6}`]
    expect archived("lost_records") == [
      `{"gap":{"position":2,"count":1,"previous_id":2,"next_id":6},"mirror_candidates":[3,4,5]}`,
    ]

    expect_summary(run_rescue("--mirror MIRROR --identify 4=7,2=4,3=6"), 0, complete: 3, patched: 3)
    expect archived("identified")
      == [`{"position":2,"id":4}`, `{"position":3,"id":6}`, `{"position":4,"id":7}`]
  })
}

test "a pair can name the last record" {
  with_lost_records([1, 2, 5, 8, 9], [9], () => {
    expect_summary(run_rescue("--mirror MIRROR --identify 4=9"), 0, complete: 4, patched: 1)
    expect archived("issues")[4] == inferred_entry(4, 9, :mirror)
  })
}

test "a pair that can't be used is named as it was typed, and changes nothing" {
  with_five_lost(() => {
    expect run_rescue("--mirror MIRROR --identify 2=5").exit_code == 0
    first = read_file("out.json")

    run = run_rescue("--mirror MIRROR --identify 7=20,1=2,2=5")
    expect run.exit_code == 0 and read_file("out.json") == first
    expect unused_pairs(run)
      == ["7=20: the list has no such position", "1=2: that record has an id without it"]

    for typed in ["7=20", "007=020", "1=3", "2=2", "2=8", "2=9", "2={huge}", "{huge}=5"] {
      alone = run_rescue("--mirror MIRROR --identify {typed}")
      expect_summary(alone, 1, complete: 4, lost: 1)
      expect unused_pairs(alone).map(line => Text(line.cut(':').0)) == [typed]
      expect archived("identified") == []
    }
  })
}

const huge = "99999999999999999999"

test "a pair isn't used for a record whose id is inferred, or if another contradicts it" {
  with_lost_records([1, 2, 3, 5, 6, 9], [2, 5, 6], () => {
    run = run_rescue("--mirror MIRROR --identify 4=5,1=2,3=6")
    expect_summary(run, 1, complete: 3, patched: 1, lost: 2)
    expect archived("identified") == []
    expect unused_pairs(run) == [
      "4=5: it contradicts another pair",
      "1=2: that record has an id without it",
      "3=6: it contradicts another pair",
    ]
  })
}

test "pairs are checked before any request, and good ones let the run start" {
  with_five_lost(() => {
    start = "http://127.0.0.1:1/api a.json --patience 1s"
    for list in ["2=5", "40=77,0=1"] {
      run = run_command("{start} --identify {list}")
      expect run.exit_code == 3 and run.stdout == "" and run.stderr.contains("tracker")
    }

    malformed = ["5", "2=5,", "2=#5", "", ",", "=5", "2=", "2=5=6", "-2=5", "2=+5", "2=5.0", "2=５"]
    invalid = ["2=0", "2=00", "2=5,2=6", "2=5,3=6,02=5", "{huge}=5,{huge}=6"]
    for list in malformed.map(each => Text(each)) + invalid {
      run = run_rescue("--journal j --identify={list}")
      expect run.exit_code == 2 and run.stdout == "" and run.stderr.contains("--identify")
      expect Peers.requests() == 0 and read_file("j") is none and read_file("out.json") is none
    }
  })
}

test "pairs change no request, and nothing in the journal" {
  is_body_dead = each(false, true)
  with_five_lost(() => {
    var traces = List<(List<Query>, Int, Text?)>()
    for options in ["", "--identify 2=5,7=20"] {
      Peers.tracker.troubles = []
      write_file("j", "")
      for _ in 0..2 {
        expect run_rescue("--journal j --mirror MIRROR {options}").exit_code
          == if options.contains("2=5") { 0 } else { 1 }
        traces.push(
          (Peers.tracker.asked.map(asked => asked.query), Peers.requests(), read_file("j"))
        )
        if is_body_dead { break_every_body() }
      }
    }

    expect traces[..2] == traces[2..]
  })
}

test "a pair doesn't hide an unread field" {
  with_five_lost(() => {
    break_every_body()
    expect_summary(run_rescue("--mirror MIRROR --identify 2=5"), 1, patched: 5)
    expect archived("unread_fields") == [unread("original", "body", "HTTP 500")]
  })
}

test "pairs can't make a success of a tracker that gave nothing" {
  with_lost_records([2, 5], [2, 5], () => {
    expect_summary(run_rescue("--mirror MIRROR --identify 0=2,1=5"), 1, patched: 2)
    expect archived("unread_fields")
      == ["title", "body"].map(name => unread("original", name, "HTTP 500"))
  })
}

test "if only pairs give ids, a field is unread unless it's kept for them all" {
  (kept_fields, exit_code, patched, unread_fields): (Text, Int, Int, List<Text>) =
    each(("title,body", 0, 0, []), ("title", 1, 2, [unread("original", "body", "HTTP 500")]))
  with_lost_records([2, 5], [], () => {
    expect run_rescue("--journal j", kept_fields).exit_code == 0

    for edit real in Peers.tracker.records { real.damaged = ["id"] }
    run = run_rescue("--journal j --mirror MIRROR --identify 0=2,1=5")
    expect_summary(run, exit_code, complete: 2 - patched, patched: patched)
    expect archived("unread_fields") == unread_fields

    // Nothing is kept of issue 6.
    other = run_rescue("--journal j --mirror MIRROR --identify 0=2,1=6")
    expect other.exit_code == 1 and archived("unread_fields").size == 2
  })
}
