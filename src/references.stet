// Checks that the references between issues lead to issues that were saved.
import json { Json, RawJson }
import ./gaps { Gap }
import ./listing { Id, Listing }
import ./merge { Entry, Status }

pub type Problem =
  | lost            // The target is listed, and some or all of it is lost.
  | perhaps_lost    // The target may be one of the records whose ids are unknown.
  | only_in_mirror  // The target was in the mirror, and is no longer listed.
  | not_listed

pub data Broken { from: Id, field: Text, to: Id, problem: Problem }
pub Broken is Json

// A field that mentions the same issue twice counts as one reference.
pub data Report { checked: Int = 0, broken: List<Broken> = [] }

// In the `link_fields`, a bare number is a reference too.
pub fn check(
  entries: [Entry],
  unidentified: [Gap],
  mirror: Listing,
  link_fields: [Text],
) -> Report {
  var statuses = Map<Id, Status>()
  for entry in entries {
    if entry.id is some(id) { statuses[id] = entry.status }
  }

  var report = Report {}
  for entry in entries {
    from = entry.id else continue
    for name, field in entry.fields {
      :original(saved) | :mirror(saved) = field else continue
      for to in targets(saved.value, link_fields.has(name)) {
        report.checked += 1
        problem = problem_with(to, statuses, unidentified, mirror) else continue
        report.broken.push(Broken { from, field: copy name, to, problem })
      }
    }
  }

  report
}

fn problem_with(
  to: Id,
  statuses: Map<Id, Status>,
  unidentified: [Gap],
  mirror: Listing,
) -> Problem? {
  if statuses.get(to) is some(status) {
    return if status == :lost { :lost } else { none }
  }

  nearest = unidentified.partition_point(gap => gap.next_id is some(next) and next <= to)
  if unidentified.get(nearest) is some(gap) and gap.may_hold(to) { return :perhaps_lost }
  if mirror.find(to) is none { :not_listed } else { :only_in_mirror }
}

fn targets(value: RawJson, is_link_field: Bool) -> Set<Id> {
  var found = Set<Id>()

  // This scans the JSON's text, since a value may be nested too deeply to parse into a tree.
  var rest = value.text()
  while not rest.is_empty() {
    size = if rest[0] == '"' { string_size(rest) } else { rest.find_or_end('"') }
    if json.unquote(rest[..size]) is some(text) {
      found.extend(mentions(text))
    } else if is_link_field {
      found.extend(rest[..size].split_in(punctuation).filter_map(token => parse_id(token)))
    }

    rest = rest[size..]
  }

  found
}

const punctuation = ascii_set("[]\{\}:, \t\r\n")

// The size of the JSON string that `source` starts with, including its quotes.
fn string_size(source: Str) -> Size {
  var at = 1
  while source[at] != '"' {
    at += if source[at] == '\\' { 2 } else { 1 }
  }

  at + 1
}

const word = ascii_set_where(c => c is 'a'..='z' | 'A'..='Z' | '0'..='9' | '_')

// Finds each #12 that stands by itself, unlike those in other/project#12, page/#12, &#12; or #12ab.
fn mentions(text: Str) -> List<Id> {
  var ids = List<Id>()
  for at, byte in text.bytes {
    if byte != '#' { continue }
    if text.get(at - 1) is some(before) and (word.has(before) or before is '/' | '&') { continue }
    if parse_id(text[at + 1..text.skip(at + 1, word)]) is some(id) { ids.push(id) }
  }

  ids
}

fn parse_id(digits: Str) -> Id? {
  if digits.starts_with("0") { return none }
  Id.of(try digits.parse_digits(10))
}
