import ./listing { Issue }
import ./merge
import ./samples { answers_of, issue_of, listing_of }

test "a hole is a loss unless the mirror fills it" {
  var original = Listing.new(), mirror = Listing.new()
  original.push(issue_of(1, `{}`, ["title", "body"]))
  mirror.push(issue_of(1, `{"title":"old"}`))
  expect lost_fields(merge.merge(["title", "body"], original, mirror))
    == [LostField { id: 1, field: "body", fault: "HTTP 500" }]
}

test "a gap lists the mirror's issues that would fit it" {
  (original, mirror) = (listing_of([none, 3, none, 7, none]), listing_of([3, 4, none, 6, 7, 8]))
  lost = lost_records(original, mirror, none, [])
  expect lost.map(records => "{records.gap.position} {records.mirror_candidates}")
    == ["0 []", "2 [4, 6]", "4 [8]"]
}

test "a gap lists the kept issues that would fit it, by rising id, with the wanted fields" {
  issues = [9, 6, 7, 4, 3].map(id => issue_of(id, "\{\"title\":{id},\"body\":0\}"))
  kept = answers_of(issues + [issue_of(5, `{"body":0}`)], ["title", "body"])
  lost = lost_records(listing_of([none, 3, none, 7]), Listing.new(), kept, ["title", "state"])
  expect lost.map(records => json.encode(records.journal_candidates)) == [
    "[]",
    `[{"id":4,"fields":{"title":{"source":"original","value":4}}},{"id":5,"fields":{}},`
      + `{"id":6,"fields":{"title":{"source":"original","value":6}}}]`,
  ]
}

test "an unread field has its commonest fault, among the issues that gave their ids" {
  var found = listing_of([none])
  for at, fault in ["HTTP 503", "HTTP 400", "HTTP 400", "HTTP 500", "HTTP 500", "HTTP 500"] {
    found.push(Issue { ..Issue.unread(at + 2, ["body"], fault), is_id_inferred: at >= 3 })
  }

  expect unread_fields(:mirror, found, ["title", "body"])
    == [UnreadField { server: :mirror, field: "body", fault: "HTTP 400" }]
}

test "a field isn't unread if no record gave an id, or if one was sent without that field" {
  var found = listing_of([none])
  expect unread_fields(:original, found, ["body"]) == []

  found.push(issue_of(2, `{}`, ["body"]))
  found.push(issue_of(3, `{}`))
  expect unread_fields(:original, found, ["body"]) == []
}
