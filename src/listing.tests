import ./samples { issue_of, listing_of }

test "an issue can't be listed twice, or out of order" {
  expect listing_of([1, 2, 2]) fails OutOfOrder { id: 2 }
  expect listing_of([5, none, 3]) fails OutOfOrder { id: 3 }
}

test "an unidentified slot takes only an id between its neighbors'" {
  var listing = listing_of([3, none, none, 9])
  expect listing.put(1, Issue { id: each(2, 3, 9, 10) }) fails OutOfOrder { .. }
  listing.put(2, Issue { id: 8 })
  expect listing.slots.map(slot => slot.id()) == [3, none, 8, 9]
}

test "a slot's id never changes" {
  var listing = listing_of([3, 9])
  expect listing.put(0, Issue { id: 4 }) fails OutOfOrder { id: 4 }
  expect listing.put(0, Issue { id: 3 }) succeeds
}

test "only null and an empty string, list or object have nothing in them" {
  for text in ["null", `""`, "[]", "[ \n]", "\{\}", " \{ \} "] {
    expect not issue_of(1, "\{\"body\": {text} \}").has_content("body")
  }

  for text in ["0", "false", `" "`, `"null"`, `"[]"`, "[[]]", "[null]", `{"count":0}`] {
    expect issue_of(1, "\{\"body\":{text}\}").has_content("body")
  }
}
