// Runs with --identify.
import server/scenarios { CommandResult, Peers, read_file, run_command, write_file }
import ../api { Query, Role }
import ../fake_tracker { record, record_with }
import ../listing { Id }
import ./scenes { archived, break_every_body, expect_summary, run_rescue, unread, with_issues }
import ./servers { Servers }

with scenarios
with Peers = Servers {}

const huge = "99999999999999999999"

// The `damaged` issues crash every page that has them. The mirror has issues 1 to 9.
fn with_lost_records(ids: [Id], damaged: [Id], scene: fn()) {
  with_issues(9, () => {
    Peers.tracker.records = ids.map(id => record(id, if damaged.has(id) { ["id"] } else { [] }))
    scene()
  })
}

fn with_five_lost(scene: fn()) { with_lost_records([1, 2, 5, 8, 9], [5], scene) }

// The entry of a record that's named or inferred, with both fields from this source.
fn inferred_entry(position: Int, id: Id, source: Role) -> Text {
  (state, age) = if source == :mirror { ("patched", "old ") } else { ("complete", "") }
  fields = ["title", "body"].map(name => {
    "\"{name}\":\{\"source\":\"{source.name}\",\"value\":\"{age}{name} {id}\"\}"
  })

  "\{\"position\":{position},\"id\":{id},\"is_id_inferred\":true,\"status\":\"{state}\","
    + "\"fields\":\{{fields.join(",")}\}\}"
}

fn unused_pairs(run: CommandResult) -> List<Text> {
  run.stderr.lines().filter_map(line => line.strip_prefix("unused pair: ").map(rest => Text(rest)))
}

test "a pair gives a lost record its id, and the mirror patches it" {
  pair = each("2=5", "02=005")
  with_five_lost(() => {
    run = run_rescue("--mirror MIRROR --identify {pair}")
    expect_summary(run, 0, complete: 4, patched: 1)
    expect run.stderr == "reading the mirror\nreading the tracker\n"
    expect archived("issues")[2] == inferred_entry(2, 5, :mirror)
    expect (read_file("out.json") else "").contains(
      "\"lost_records\":[],\n\"identified\":[\n\{\"position\":2,\"id\":5\}\n],\n\"unread_fields\":[]"
    )
  })
}

test "with no mirror, a named record's fields are lost, and so is a reference to it" {
  with_five_lost(() => {
    Peers.tracker.records[0] = record_with(1, `{"title":"title 1","body":"see #5 and #6"}`)
    expect_summary(run_rescue("--identify 2=5"), 1, complete: 4, lost: 1)
    expect archived("lost_records") == []
    expect archived("lost_fields") == [
      `{"id":5,"field":"title","fault":"HTTP 500"}`,
      `{"id":5,"field":"body","fault":"HTTP 500"}`,
    ]

    expect archived("broken_references") == [
      `{"from":1,"field":"body","to":5,"problem":"lost"}`,
      `{"from":1,"field":"body","to":6,"problem":"not_listed"}`,
    ]
  })
}

test "a named record has its kept fields, and the pair counts for that run only" {
  with_lost_records([1, 2, 5, 8, 9], [], () => {
    expect run_rescue("--journal j --mirror MIRROR").exit_code == 0

    Peers.tracker.records[2].damaged = ["id"]
    second = run_rescue("--journal j --mirror MIRROR --identify 2=5")
    expect_summary(second, 0, complete: 5)
    expect archived("issues")[2] == inferred_entry(2, 5, :original)

    expect_summary(run_rescue("--journal j --mirror MIRROR"), 1, complete: 4, lost: 1)
    expect not (read_file("out.json") else "").contains("identified")
    expect archived("lost_records")[0].ends_with(
      `"journal_candidates":[{"id":5,"fields":{"title":{"source":"original","value":"title 5"},`
        + `"body":{"source":"original","value":"body 5"}}}]}`
    )
  })
}

test "ids are inferred again once all the pairs are in" {
  with_lost_records([1, 2, 4, 6, 7, 8], [4, 6, 7], () => {
    expect_summary(
      run_rescue("--mirror MIRROR --identify 3=6"),
      1,
      complete: 3,
      patched: 2,
      lost: 1,
    )
    expect archived("issues")[4] == inferred_entry(4, 7, :mirror)
    expect archived("identified") == [`{"position":3,"id":6}`]
    expect archived("lost_records") == [
      `{"gap":{"position":2,"count":1,"previous_id":2,"next_id":6},"mirror_candidates":[3,4,5]}`,
    ]

    expect_summary(run_rescue("--mirror MIRROR --identify 4=7,2=4,3=6"), 0, complete: 3, patched: 3)
    expect archived("identified")
      == [`{"position":2,"id":4}`, `{"position":3,"id":6}`, `{"position":4,"id":7}`]
  })
}

test "a pair can name the last record" {
  with_lost_records([1, 2, 5, 8, 9], [9], () => {
    expect_summary(run_rescue("--mirror MIRROR --identify 4=9"), 0, complete: 4, patched: 1)
    expect archived("issues")[4] == inferred_entry(4, 9, :mirror)
  })
}

test "a pair that can't be used is named as it was typed, and changes nothing" {
  with_five_lost(() => {
    expect run_rescue("--mirror MIRROR --identify 2=5").exit_code == 0
    first = read_file("out.json")

    run = run_rescue("--mirror MIRROR --identify 7=20,1=2,2=5")
    expect run.exit_code == 0 and read_file("out.json") == first
    expect unused_pairs(run)
      == ["7=20: the list has no such position", "1=2: that record has an id without it"]

    for typed in ["7=20", "007=020", "1=3", "2=2", "2=8", "2=9", "2={huge}", "{huge}=5"] {
      alone = run_rescue("--mirror MIRROR --identify {typed}")
      expect_summary(alone, 1, complete: 4, lost: 1)
      expect unused_pairs(alone).map(line => Text(line.cut(':').0)) == [typed]
      expect archived("identified") == []
    }
  })
}

test "a pair isn't used for a record whose id is inferred, or if another contradicts it" {
  with_lost_records([1, 2, 3, 5, 6, 9], [2, 5, 6], () => {
    run = run_rescue("--mirror MIRROR --identify 4=5,1=2,3=6")
    expect_summary(run, 1, complete: 3, patched: 1, lost: 2)
    expect archived("identified") == []
    expect unused_pairs(run) == [
      "4=5: it contradicts another pair",
      "1=2: that record has an id without it",
      "3=6: it contradicts another pair",
    ]
  })
}

test "pairs are checked before any request, and good ones let the run start" {
  with_five_lost(() => {
    start = "http://127.0.0.1:1/api a.json --patience 1s"
    for list in ["2=5", "40=77,0=1"] {
      run = run_command("{start} --identify {list}")
      expect run.exit_code == 3 and run.stdout == "" and run.stderr.contains("tracker")
    }

    malformed = ["5", "2=5,", "2=#5", "", ",", "=5", "2=", "2=5=6", "-2=5", "2=+5", "2=5.0", "2=５"]
    invalid = ["2=0", "2=00", "2=5,2=6", "2=5,3=6,02=5", "{huge}=5,{huge}=6"]
    for list in malformed.map(each => Text(each)) + invalid {
      run = run_rescue("--journal j --identify={list}")
      expect run.exit_code == 2 and run.stdout == "" and run.stderr.contains("--identify")
      expect Peers.requests() == 0 and read_file("j") is none and read_file("out.json") is none
    }
  })
}

test "pairs change no request, and nothing in the journal" {
  is_body_dead = each(false, true)
  with_five_lost(() => {
    var traces = List<(List<Query>, Int, Text?)>()
    for options in ["", "--identify 2=5,7=20"] {
      Peers.tracker.troubles = []
      write_file("j", "")
      for _ in 0..2 {
        expect run_rescue("--journal j --mirror MIRROR {options}").exit_code
          == if options.contains("2=5") { 0 } else { 1 }
        traces.push(
          (Peers.tracker.asked.map(asked => asked.query), Peers.requests(), read_file("j"))
        )
        if is_body_dead { break_every_body() }
      }
    }

    expect traces[..2] == traces[2..]
  })
}

test "a pair doesn't hide an unread field" {
  with_five_lost(() => {
    break_every_body()
    expect_summary(run_rescue("--mirror MIRROR --identify 2=5"), 1, patched: 5)
    expect archived("unread_fields") == [unread("original", "body", "HTTP 500")]
  })
}

test "pairs can't make a success of a tracker that gave nothing" {
  with_lost_records([2, 5], [2, 5], () => {
    expect_summary(run_rescue("--mirror MIRROR --identify 0=2,1=5"), 1, patched: 2)
    expect archived("unread_fields")
      == ["title", "body"].map(name => unread("original", name, "HTTP 500"))
  })
}

test "if only pairs give ids, a field is unread unless it's kept for them all" {
  (kept_fields, exit_code, patched, unread_fields): (Text, Int, Int, List<Text>) =
    each(("title,body", 0, 0, []), ("title", 1, 2, [unread("original", "body", "HTTP 500")]))
  with_lost_records([2, 5], [], () => {
    expect run_rescue("--journal j", kept_fields).exit_code == 0

    for edit real in Peers.tracker.records { real.damaged = ["id"] }
    run = run_rescue("--journal j --mirror MIRROR --identify 0=2,1=5")
    expect_summary(run, exit_code, complete: 2 - patched, patched: patched)
    expect archived("unread_fields") == unread_fields

    // Nothing is kept of issue 6.
    other = run_rescue("--journal j --mirror MIRROR --identify 0=2,1=6")
    expect other.exit_code == 1 and archived("unread_fields").size == 2
  })
}
