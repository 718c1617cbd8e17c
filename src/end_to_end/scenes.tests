// Ways to run the real main against the fake servers, on a simulated machine, and to see what it
// did.
import json
import server/scenarios {
  CommandResult, Peers, peer_address, read_file, remove_file, run_command, start_command,
}
import ../fake_tracker { Record, record, record_with }
import ../main
import ../troubles { Trouble, failing }
import ./servers { Servers }

with scenarios
with Peers = Servers {}

// ## Setting up the servers

fn with_records(tracker: [Record], mirror: [Record], scene: fn()) {
  (Peers.tracker.records, Peers.mirror.records) = (tracker, mirror)
  _ = (peer_address("tracker"), peer_address("mirror"))
  scenarios.run(main.main, autostart: false, scene)
}

// The archive of `with_sample`.
pub const expected_archive: [u8] = embed "../../test/expected.json"

// Issue 2 can be patched, 3 can once its id is inferred, 6 can't be told from the deleted 5, and 8
// is newer than the mirror.
pub fn with_sample(scene: fn()) {
  tracker = [
    record_with(1, `{"title":"Crash on start","body":"See #2, #5, #8 and #99."}`),
    record_with(2, `{"title":"","body":"new"}`, ["body"]),
    record(3, ["id"]),
    record_with(4, `{"title":null}`),
    record(6, ["id"]),
    record(7),
    record(8, ["body"]),
  ]

  mirror = [1, 2, 3, 4, 5].map(id => record_with(id, `{"title":"old","body":"old"}`))
  with_records(tracker, mirror, scene)
}

// Both servers have issues 1 to `count`, all healthy. Issue 5 has "title 5", "body 5" and
// ["comment 5"] on the tracker, and "old title 5" and so on on the mirror.
pub fn with_issues(count: Size, scene: fn()) {
  with_records(numbered_records(count, ""), numbered_records(count, "old "), scene)
}

fn numbered_records(count: Size, age: Str) -> List<Record> {
  List.filled_by(count, at => {
    texts = ["title", "body", "comment"].map(name => json.quote("{age}{name} {at + 1}"))
    record_with(at + 1, "\{\"title\":{texts[0]},\"body\":{texts[1]},\"comments\":[{texts[2]}]\}")
  })
}

pub fn set_troubles(peer: Str, list: [Trouble]) {
  if peer == "tracker" { Peers.tracker.troubles = list } else { Peers.mirror.troubles = list }
}

pub fn break_every_body() {
  Peers.tracker.troubles = [failing(:with_any("body"), :status(500))]
}

// ## Running it

// The archive is out.json. In the options, MIRROR stands for the mirror's address.
pub fn command(options: Str = "", fields: Str = "title,body") -> Text {
  rest = options.replace("MIRROR", "{peer_address("mirror")}")
  "{peer_address("tracker")} out.json --fields {fields} {rest}"
}

// The archive's name is freed first, and the servers' requests are counted afresh.
pub fn run_rescue(options: Str = "", fields: Str = "title,body") -> CommandResult {
  clear_the_last_run()
  run_command(command(options, fields))
}

// The same, without waiting for it to end.
pub fn start_rescue(options: Str) -> scenarios.HostProcess {
  clear_the_last_run()
  start_command(command(options))
}

fn clear_the_last_run() {
  if read_file("out.json") is not none { remove_file("out.json") }
  (Peers.tracker.asked, Peers.mirror.asked) = ([], [])
}

// ## Seeing what it did

pub fn expect_summary(
  run: CommandResult,
  exit_code: Int,
  complete: Int = 0,
  patched: Int = 0,
  lost: Int = 0,
) {
  listed = complete + patched + lost
  expect run.exit_code == exit_code
  expect run.stdout.cut('\n').0
    == "issues: {listed} listed, {complete} complete, {patched} patched, {lost} lost"
}

// The items of one of the archive's lists, as they're written.
pub fn archived(list: Str) -> List<Text> {
  written = json.decode<Map<Text, json.RawJson>>(read_file("out.json") else "")
  written[list].decode<List<json.RawJson>>().map(item => Text(item.text()))
}

// An item of `unread_fields`.
pub fn unread(server: Str, field: Str, fault: Str) -> Text {
  "\{\"server\":\"{server}\",\"field\":\"{field}\",\"fault\":\"{fault}\"\}"
}
