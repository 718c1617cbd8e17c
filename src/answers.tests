import ./samples { answers_of, issue_of, listing_of }

test "the first answer for a field stays, even one that the issue lacks it" {
  var kept = answers_of([issue_of(1, `{"title":"first"}`)], ["title", "body"])
  later = issue_of(1, `{"title":"edited","body":"added","state":"open"}`)
  for name in ["state", "title", "body"] { kept.add(1, name, answer_in(later, name)) }
  expect kept.count() == 3
  expect ["title", "body", "state"].map(
    name => json.encode(copy (kept.get(1, name) else panic("none")))
  ) == [`{"value":"first"}`, `"absent"`, `{"value":"open"}`]
  expect kept.missing(1, ["labels", "body"]) == ["labels"]
  expect kept.missing(2, ["title", "body"]) == ["title", "body"]
}

test "a kept answer replaces a hole or a later value, and only in its own issue and field" {
  kept = answers_of([issue_of(2, `{"title":"kept"}`), issue_of(4, `{}`)], ["title", "body"])
  var found = listing_of([none])
  found.push(issue_of(2, `{"title":"edited"}`, ["body", "state"]))
  found.push(issue_of(3, `{"body":"new"}`, ["title"]))

  whole = kept.restore(found, ["title", "body", "state"])
  expect whole.slots.map(slot => slot.id()) == [none, 2, 3]
  expect json.encode(whole.find(2)?.values) == `{"title":"kept"}`
  expect whole.find(2)?.holes.keys() == ["state"]
  expect json.encode(whole.find(3)?.values) == `{"body":"new"}`
  expect whole.find(3)?.holes.keys() == ["title"]
}

test "a recorded answer fills a hole, and never replaces a value" {
  sent = answers_of([issue_of(2, `{"title":"earlier","body":"sent"}`)], ["title", "body", "state"])
  var found = Listing.new()
  found.push(issue_of(2, `{"title":"later"}`, ["body", "state", "labels"]))

  filled = sent.fill_holes(found)
  expect json.encode(filled.find(2)?.values) == `{"title":"later","body":"sent"}`
  expect filled.find(2)?.holes.keys() == ["labels"]
}
