import ./samples { issue_of }

fn merge_one(issue: Issue, older: Issue) -> Entry {
  var original = Listing.new(), mirror = Listing.new()
  original.push(issue)
  mirror.push(older)
  merge(["title", "body"], original, mirror)[0]
}

test "an empty value from the original server is kept" {
  empty = each(`""`, "null", "[]", `{}`, "0", "false")
  entry = merge_one(issue_of(1, "\{\"body\":{empty}\}"), issue_of(1, `{"body":"old"}`))
  expect entry.status == :complete
  expect json.encode(entry.fields) == "\{\"body\":\{\"source\":\"original\",\"value\":{empty}\}\}"
}

test "only a hole is patched, and not a field that the original server left out" {
  entry = merge_one(issue_of(1, `{}`, ["body"]), issue_of(1, `{"title":"old","body":""}`))
  expect entry.status == :patched
  expect json.encode(entry.fields) == `{"body":{"source":"mirror","value":""}}`
}

test "an issue with a hole left is lost, and keeps what was saved" {
  entry = merge_one(issue_of(1, `{}`, ["title", "body"]), issue_of(1, `{"title":"old"}`, ["body"]))
  expect entry.status == :lost
  expect json.encode(entry.fields)
    == `{"title":{"source":"mirror","value":"old"},"body":{"source":"lost","fault":"HTTP 500"}}`
}

test "a hole isn't patched from another issue at the same position" {
  expect merge_one(issue_of(1, `{}`, ["body"]), issue_of(2, `{"body":"old"}`)).status == :lost
}

test "an unidentified issue is lost" {
  var original = Listing.new()
  original.push_unidentified("HTTP 500")
  expect json.encode(merge(["title"], original, Listing.new()))
    == `[{"position":0,"id":null,"is_id_inferred":false,"status":"lost","fields":{}}]`
}
