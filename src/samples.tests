// Short ways to write issues and listings in tests.
import json { RawJson }
import ./answers { Answers }
import ./listing { Id, Issue, Listing }

// Makes an issue from a JSON object of its values, and the names of its holes.
pub fn issue_of(id: Id, values: Str, holes: [Str] = []) -> Issue {
  var issue = Issue { id, values: json.decode<Map<Text, RawJson>>(values) }
  for name in holes { issue.holes[name] = "HTTP 500" }
  issue
}

// Makes a listing of empty issues, in which a none is an unidentified slot.
pub fn listing_of(ids: [Id?]) -> Listing {
  var listing = Listing.new()
  for known in ids {
    if known is some(id) {
      listing.push(Issue { id })
    } else {
      listing.push_unidentified("HTTP 500")
    }
  }

  listing
}

// What's kept of issues that were sent when these fields were asked for.
pub fn answers_of(issues: [Issue], fields: [Text]) -> Answers {
  var kept = Answers.new()
  for issue in issues {
    for name in fields { kept.add(issue.id, name, answers.answer_in(issue, name)) }
  }

  kept
}
