import ./merge
import ./samples { issue_of, listing_of }

test "a hole is a loss unless the mirror fills it" {
  var original = Listing.new(), mirror = Listing.new()
  original.push(issue_of(1, `{}`, ["title", "body"]))
  mirror.push(issue_of(1, `{"title":"old"}`))
  expect lost_fields(merge.merge(["title", "body"], original, mirror))
    == [LostField { id: 1, field: "body", fault: "HTTP 500" }]
}

test "a gap lists the mirror's issues that would fit it" {
  lost = lost_records(listing_of([none, 3, none, 7, none]), listing_of([3, 4, none, 6, 7, 8]))
  expect lost.map(records => "{records.gap.position} {records.mirror_candidates}")
    == ["0 []", "2 [4, 6]", "4 [8]"]
}
