// The file that --journal names: when it's refused, and what it survives.
import file_details
import server/scenarios {
  Peers, peer_address, read_file, read_file_bytes, run_command, set_disk_fault, write_file,
}
import ../crawl { Count }
import ../troubles { outage }
import ./scenes {
  archived, expect_summary, expected_archive, run_rescue, start_rescue, with_issues, with_sample,
}
import ./servers { Servers }

with scenarios
with Peers = Servers {}

test "after a stop the journal is named, and no address is tied to one that keeps nothing" {
  is_given = each(false, true)
  with_sample(() => {
    if is_given { write_file("night.journal", "") }
    for path in ["api", "other"] {
      run = run_command("http://127.0.0.1:1/{path} a.json --journal night.journal --patience 1s")
      expect run.exit_code == 3 and run.stdout == ""
      expect run.stderr.ends_with("night.journal, so run the command again to go on\n")
      expect read_file("night.journal") == "" and read_file("a.json") is none
    }
  })
}

test "a journal that can't be used is refused before any request or change" {
  (archive, file, exit_code, named) = each(
    ("a.json", "shopping.txt", 2, "shopping.txt"),
    ("b.json", "old.json", 2, "old.json"),
    ("both.json", "both.json", 2, "both.json"),
    ("both.json", "./both.json", 2, "both.json"),
    ("both.json", "link", 2, "link"),
    ("old.json", "old.json", 2, "old.json"),
    ("a.json", "nowhere/night.journal", 4, "night.journal"),
    ("old.json", "night.journal", 4, "archive"),
  )
  old_archive = "\{\n\"summary\":\{\"listed\":1,\"complete\":1,\"patched\":0,\"lost\":0\}\n\}\n"
  with_sample(() => {
    write_file("shopping.txt", "milk and eggs")
    write_file("old.json", old_archive)
    scenarios.main_host().run_function(() => file_details.make_symlink("both.json", "link"))
    run = run_command("{peer_address("tracker")} {archive} --journal {file}")
    expect run.exit_code == exit_code and run.stdout == "" and run.stderr.contains(named)
    expect Peers.requests() == 0
    expect read_file("shopping.txt") == "milk and eggs" and read_file("old.json") == old_archive
    expect ["a.json", "b.json", "both.json", "night.journal"].all(name => read_file(name) is none)
  })
}

test "a journal of other addresses is refused" {
  (tracker, mirror) = each(("other", "mirror"), ("tracker", "other"), ("mirror", "tracker"))
  with_issues(20, () => {
    expect_summary(run_rescue("--journal j --mirror MIRROR"), 0, complete: 20)
    (before, requests) = (read_file("j"), Peers.requests())

    run = run_command("{peer_address(tracker)} b.json --mirror {peer_address(mirror)} --journal j")
    expect run.exit_code == 2 and run.stderr.starts_with("rescue: j holds answers from another ")
    expect read_file("j") == before and Peers.requests() == requests
  })
}

// It has all of a mirror with two issues, and the tracker's answers for the same two.
const version_1_journal: [u8] = embed "../../test/version_1.journal"

// No server can be reached, so the one that's named is the first that had to be read.
test "a journal that an earlier release wrote still opens, and isn't changed" {
  whole = version_1_journal.utf8_lossy()
  damaged = whole.replace("old body 2", "odd body 2")
  (contents, rest, exit_code, message): (Text, Text, Int, Text) = each(
    (whole, "old --fields body,title", 3, "can't read the tracker"),
    (whole, "old --fields title,body --links blocks", 3, "can't read the mirror"),
    (damaged, "old --fields title,body", 3, "can't read the mirror"),
    (whole, "old/", 2, "another mirror"),
  )
  with_sample(() => {
    write_file("kept.journal", contents)
    start = "http://127.0.0.1:1/api a.json --journal kept.journal --patience 1s"
    run = run_command("{start} --mirror http://127.0.0.1:1/{rest}")
    expect run.exit_code == exit_code and run.stdout == "" and run.stderr.contains(message)
    expect read_file("kept.journal") == contents and read_file("a.json") is none
  })
}

test "a journal of a later version is refused" {
  with_sample(() => {
    write_file("later.journal", "rescue journal, version 2\n")
    run = run_command("http://127.0.0.1:1/api a.json --journal later.journal --patience 1s")
    expect run.exit_code == 2 and run.stdout == "" and run.stderr.contains("isn't a journal")
    expect read_file("later.journal") == "rescue journal, version 2\n"
    expect read_file("a.json") is none
  })
}

test "a run is refused while another is using the journal, and that one ends as usual" {
  with_issues(20, () => {
    Peers.tracker.troubles = [outage(1, 1m, :with_any("id"))]
    first = start_rescue("--journal j")
    scenarios.wait(10s)

    second = run_command("{peer_address("tracker")} b.json --journal j")
    expect second.exit_code == 4
      and second.stderr == "rescue: can't write the journal: another run is using j\n"
    expect first.wait_for_exit(10m) == 0 and archived("issues").size == 20
  })
}

test "a write that fails stops the run at once" {
  with_issues(20, () => {
    Peers.tracker.troubles = [outage(1, 1m, :with_any("id"))]
    run = start_rescue("--journal j --page-size 5")
    scenarios.wait(10s)
    set_disk_fault(each(:full, :error))
    expect run.wait_for_exit(10m) == 4 and read_file("out.json") is none
    expect run.stderr().contains("rescue: can't write the journal: \"j\"")
    expect Peers.tracker.asked.count(asked => asked.query.limit > 1) == 1

    set_disk_fault(:ok)
    expect_summary(run_rescue("--journal j"), 0, complete: 20)
  })
}

// ## Kills, cuts and failing disks

// The archive of one unbroken run of `with_sample`.
fn has_expected_archive_with_journal() -> Bool {
  expected = expected_archive.utf8_lossy().replace(`[5]}`, `[5],"journal_candidates":[]}`)
  read_file("out.json") == expected
}

// The mirror of `with_sample` takes fewer than 15 requests, even in a later run.
type Kill = at_mirror(MirrorRequest) | at_tracker(TrackerRequest)
type MirrorRequest = Int where 1 <= it <= 15
type TrackerRequest = Int where 1 <= it <= 200

// Starts a run, and kills it while it waits for an answer to this request, if it gets so far.
fn kill_at_request(kill: Kill, options: Str) {
  match kill {
    :at_mirror(request) => Peers.mirror.troubles = [outage(request, 24h)]
    :at_tracker(request) => Peers.tracker.troubles = [outage(request, 24h)]
  }

  run = start_rescue(options)
  while run.exit_code() is none {
    if Peers.mirror.has_met_all_troubles() and Peers.tracker.has_met_all_troubles() {
      run.signal(:kill)
      break
    }

    scenarios.wait(1s)
  }

  _ = run.wait_for_exit(1s)
  (Peers.tracker.troubles, Peers.mirror.troubles) = ([], [])
}

test "any number of kills ends in the archive of one unbroken run" (
  kills: [Kill; 3],
  page_size: Count,
) {
  set_time_limit(120s)
  with_sample(() => {
    options = "--journal j --mirror MIRROR --rounds 2 --page-size {page_size}"
    for kill in kills { kill_at_request(kill, options) }
    expect run_rescue(options).exit_code == 1 and has_expected_archive_with_journal()
  })
}

test "a journal that's cut short at any byte gives the same archive, and is whole again" {
  set_time_limit(300s)
  with_issues(3, () => {
    options = "--journal j --mirror MIRROR --page-size 2"
    expect run_rescue(options).exit_code == 0
    (first, whole) = (read_file("out.json"), read_file_bytes("j") else [])

    for size in 0..whole.size {
      write_file("j", whole[..size])
      expect run_rescue(options).exit_code == 0 and read_file("out.json") == first
      expect run_rescue(options).exit_code == 0 and Peers.mirror.asked.size == 0
      expect Peers.tracker.asked.all(asked => asked.query.fields == [])
      expect read_file("out.json") == first
    }
  })
}

test "whatever fails, the next run with that journal ends in the exact archive" {
  with_issues(4, () => {
    options = "--journal j --mirror MIRROR --page-size 2 --rounds 2"
    run = simulate(() => run_rescue(options))
    if read_file("out.json") is none {
      expect run.exit_code > 2
      expect run_rescue(options).exit_code == 0
    }

    expect archived("issues").size == 4
    for at, entry in archived("issues") {
      expect entry.contains("\"original\",\"value\":\"title {at + 1}\"")
      expect entry.contains("\"original\",\"value\":\"body {at + 1}\"")
    }
  })
}
