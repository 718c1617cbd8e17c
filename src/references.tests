import ./samples { issue_of, listing_of }

test mentions {
  "#1, (#23) and é#4."                      => [1, 23, 4]
  "other/project#12 page/#12 &#12; #12ab #" => []
  "#0 #007 #-1 #99999999999999999999"       => []
}

fn targets_in(source: Str, is_link_field: Bool) -> List<Id> {
  targets(json.decode<RawJson>(source), is_link_field).keys()
}

test "references are found in nested and escaped text" {
  expect targets_in(`[{"by": 9, "text": "a\n#1 \"#2\" \\"}, "\u00233 #1"]`, false) == [1, 2, 3]
  expect targets_in("[".repeat(5000) + `"#4"` + "]".repeat(5000), false) == [4]
}

test "a link field's whole numbers are references" {
  expect targets_in(`[1, {"id": 2}, "#3", "4", 5.5, -6, 7e2, null]`, true) == [1, 2, 3]
  expect targets_in("8", true) == [8]
}

test "each broken reference says what became of its target" {
  var original = Listing.new()
  original.push(issue_of(1, `{"body":"#1 #2 #3 #6 #7", "blocks":[5, 8]}`))
  original.push(issue_of(2, `{}`, ["body"]))
  original.push_unidentified("HTTP 500")
  original.push(issue_of(5, `{}`, ["body"]))

  var mirror = listing_of([3])
  mirror.push(issue_of(5, `{"body":"#9"}`))
  mirror.push(issue_of(6, `{"body":"#10"}`))

  entries = merge.merge(["body", "blocks"], original, mirror)
  expect check(entries, gaps.find(original), mirror, ["blocks"]) == Report {
    checked: 8,
    broken: [
      Broken { from: 1, field: "body", to: 2, problem: :lost },
      Broken { from: 1, field: "body", to: 3, problem: :perhaps_lost },
      Broken { from: 1, field: "body", to: 6, problem: :only_in_mirror },
      Broken { from: 1, field: "body", to: 7, problem: :not_listed },
      Broken { from: 1, field: "blocks", to: 8, problem: :not_listed },
      Broken { from: 5, field: "body", to: 9, problem: :not_listed },
    ],
  }
}

test "a target is perhaps lost just where it fits a gap, among several" {
  original = listing_of([none, 3, 5, none, 8, none, 10, 12, none])
  statuses = Map.of(original.ids(), id => (id, Status.complete))
  ids = List.filled_by(14, at => Id(at + 1))
  expect ids.filter(
    id => problem_with(id, statuses, gaps.find(original), Listing.new()) == :perhaps_lost
  ) == [1, 2, 6, 7, 9, 13, 14]
}

type Source = original | mirror | lost

test "a reference counts in any saved text, whatever became of the rest of its issue" {
  sources = [("title", each(Source.all)), ("body", each(Source.all))]
  var issue = issue_of(1, `{}`), older = issue_of(1, `{}`), expected = List<Broken>()
  for (field, source) in sources {
    text = json.decode<RawJson>(`"see #99"`)
    if source == :original { issue.values[field] = text } else { issue.holes[field] = "HTTP 500" }
    if source == :mirror { older.values[field] = text }
    if source != :lost {
      expected.push(Broken { from: 1, field, to: 99, problem: :not_listed })
    }
  }

  var original = Listing.new(), mirror = Listing.new()
  original.push(issue)
  mirror.push(older)
  expect check(merge.merge(["title", "body"], original, mirror), [], mirror, [])
    == Report { checked: expected.size, broken: expected }
}
