// Servers whose count of their issues is wrong.
import server/scenarios { CommandResult, Peers, read_file }
import ../fake_tracker { record }
import ../troubles { BadReply, failing, filing, hiccup_at, outage }
import ./scenes { archived, expect_summary, run_rescue, set_troubles, with_issues }
import ./servers { Servers }

with scenarios
with Peers = Servers {}

// ## A count of 0

test "a count of 0 past the end is just an empty page" {
  with_issues(20, () => {
    Peers.tracker.troubles = [failing(:past_the_end, :count_of_zero)]
    expect_summary(run_rescue("--mirror MIRROR"), 0, complete: 20)
    expect archived("unread_fields") == []
  })
}

test "a count of 0 isn't believed as the very first reply" {
  with_issues(20, () => {
    Peers.tracker.troubles = [hiccup_at(1, :count_of_zero)]
    expect_summary(run_rescue(), 0, complete: 20)
  })
}

test "a server that only ever counts 0 is refused when the patience runs out" {
  role = each("tracker", "mirror")
  with_issues(20, () => {
    set_troubles(role, [failing(:all, :count_of_zero)])
    start = Clock.now()
    run = run_rescue("--mirror MIRROR --patience 10s")
    expect run.exit_code == 3 and read_file("out.json") is none
    expect run.stderr.ends_with("rescue: can't read the {role}: it lists no issues\n")
    expect 10s <= Clock.now() - start < 11s
  })
}

test "a count of 0 for one record is damage, and a mirror that counts 0 past its end patches it" {
  with_issues(20, () => {
    Peers.tracker.troubles = [failing(:with_value("body", 5), :count_of_zero)]
    Peers.mirror.troubles = [failing(:past_the_end, :count_of_zero)]
    expect_summary(run_rescue("--mirror MIRROR"), 0, complete: 19, patched: 1)
    expect archived("issues")[4].contains(`"body":{"source":"mirror","value":"old body 5"}`)
  })
}

test "a count of 0 for one record is blamed like any garbled page" {
  with_issues(20, () => {
    Peers.tracker.troubles = [failing(:with_value("body", 5), :count_of_zero)]
    expect_summary(run_rescue(), 1, complete: 19, lost: 1)
    expect archived("lost_fields") == [`{"id":5,"field":"body","fault":"not a page of issues"}`]
  })
}

// ## A count that's too low

// The counted issues are complete, and each sign of the others is there just if there are any.
fn expect_counted(run: CommandResult, total: Int, has_uncounted: Bool) {
  expect_summary(run, if has_uncounted { 1 } else { 0 }, complete: total)
  expect run.stderr.contains("uncounted issues") == has_uncounted

  written = read_file("out.json") else panic("no archive")
  expect written.lines()[1].starts_with(`"summary":`)
  expect (written.lines()[2] == `"has_uncounted_issues":true,`) == has_uncounted
  expect written.contains("has_uncounted_issues") == has_uncounted
}

test "a record just past the tracker's count is reported" {
  total = each(100, 249, 250)
  with_issues(250, () => {
    Peers.tracker.low_count = total
    expect_counted(run_rescue(), total, total < 250)
  })
}

test "the count is believed if the page just past it keeps failing" {
  reply: BadReply = each(:status(500), :status(404), :status(429), :status(503), :count_of_zero)
  with_issues(250, () => {
    Peers.tracker.troubles = [failing(:starting_at(250), reply)]
    expect_counted(run_rescue(), 250, has_uncounted: false)
  })
}

test "no issue is dropped unseen, whatever the count, and whichever request meets trouble" {
  set_time_limit(120s)
  (total, request) = (each(1..=4), each(1..=8))
  trouble = each(
    hiccup_at(request, :status(500)),
    hiccup_at(request, :count_of_zero),
    outage(request, 10m),
    outage(request, 24h),
  )
  options = each("--page-size 2", "--rounds 1 --journal j")
  with_issues(4, () => {
    Peers.tracker.low_count = total
    Peers.tracker.troubles = [trouble]
    run = run_rescue(options)
    if trouble.end == :lasting(24h) and Peers.tracker.asked.size >= request {
      expect run.exit_code == 3 and read_file("out.json") is none
    } else {
      expect_counted(run, total, has_uncounted: total < 4)
    }
  })
}

test "an issue that's filed during a run is never called uncounted" {
  request = each(1..=8)
  with_issues(20, () => {
    Peers.tracker.troubles = [filing(request, record(21))]
    run = run_rescue()
    if run.exit_code == 3 {
      expect run.stderr.ends_with("its list changed while it was being read\n")
    } else {
      expect_counted(run, Peers.tracker.records.size, has_uncounted: false)
    }
  })
}

// The next two show a limit that README.md gives: a backward request gets a later record than it
// asked for.
test "with a low count, an uncounted issue takes the place of a last one that gives no id" {
  with_issues(11, () => {
    Peers.tracker.low_count = 10
    Peers.tracker.records[9].damaged = ["id"]
    expect_counted(run_rescue(), 10, has_uncounted: true)
    expect archived("issues")[9].starts_with(`{"position":9,"id":11,`)
    expect archived("lost_records") == [] and archived("lost_fields") == []
  })
}

test "with a low count, a record that gives no id stops the run if the next is damaged too" {
  with_issues(11, () => {
    Peers.tracker.low_count = 10
    (Peers.tracker.records[4].damaged, Peers.tracker.records[5].damaged) = (["id"], ["body"])
    run = run_rescue()
    expect run.exit_code == 3 and run.stderr.contains("out of order")
    expect read_file("out.json") is none
  })
}

test "the mirror's count is believed" {
  with_issues(20, () => {
    Peers.mirror.low_count = 10
    Peers.mirror.troubles = [failing(:starting_at(10), :hang(20s))]
    start = Clock.now()
    expect_counted(run_rescue("--mirror MIRROR"), 20, has_uncounted: false)
    expect Clock.now() - start < 20s  // It wasn't even asked.
  })
}
