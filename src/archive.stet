// The archive: one JSON document with the issues, the losses and the broken references.
import json { Json }
import ./answers { FieldAnswer, Kept }
import ./api { Role }
import ./gaps
import ./listing { Listing }
import ./losses { LostField, LostRecords, UnreadField }
import ./merge { Entry, Field, Status }
import ./pairs { Pair }
import ./references

pub data Summary { listed: Int, complete: Int, patched: Int, lost: Int }
Summary is Json

pub type Archive {
  pub readonly summary: Summary,
  pub readonly has_uncounted_issues: Bool,
  fields: List<Text>,
  issues: List<Entry>,
  lost_fields: List<LostField>,
  lost_records: List<LostRecords>,
  identified: List<Pair>?,
  pub readonly unread_fields: List<UnreadField>,
  pub readonly references: references.Report,
}

// The listings have what this run read, and `kept` is none if there's no journal. `identified`
// has the pairs that are in the original's listing, and is none if no pairs were given.
pub fn Archive.new(
  fields: [Text],
  link_fields: [Text],
  take original: Listing,
  take mirror: Listing,
  take kept: Kept?,
  identified: List<Pair>? = none,
  has_uncounted_issues: Bool = false,
) -> Archive {
  claim result.unread_fields
    == losses.unread_fields(:original, old original, judged_fields(old original, old kept, fields))
      + losses.unread_fields(:mirror, old mirror, fields)
  claim if (old original).slots.size > 0 and result.is_success() {
    result.has_each_field_from_original()
  }

  spec all_of_original = with_kept(:original, old original, old kept, fields)
  spec all_of_mirror = with_kept(:mirror, old mirror, old kept, fields)
  claim identical(result.issues, merge.merge(fields, all_of_original, all_of_mirror))
  claim identical(
    result.lost_records,
    losses.lost_records(all_of_original, all_of_mirror, (old kept)?.original, fields),
  )

  claim result.identified == identified
  claim result.has_uncounted_issues == has_uncounted_issues
  claim result.lost_fields == losses.lost_fields(result.issues)
  claim losses.has_no_repeats(result.lost_fields)
  claim result.summary == summarize(result.issues)
    and result.summary.listed == (old original).slots.size
  claim (result.summary.lost == 0)
    == (result.lost_fields.is_empty() and result.lost_records.is_empty())

  // **Kept is kept.** The tracker's kept answers are in their own issues' entries, as its own.
  claim if old kept is some(journal) {
    every entry in result.issues {
      every name in fields {
        if entry.id is some(id) {
          shows(entry.fields.get(name), journal.original.get(id, name))
        }
      }
    }
  }

  // A field is unread by what this run got, whatever is kept of it.
  unread_fields = losses.unread_fields(:original, original, judged_fields(original, kept, fields))
    + losses.unread_fields(:mirror, mirror, fields)
  whole_original = with_kept(:original, original, kept, fields)
  whole_mirror = with_kept(:mirror, mirror, kept, fields)
  lost_records = losses.lost_records(whole_original, whole_mirror, kept?.original, fields)

  // Freeing these first lets the entries reuse their memory, which saves much of a journal's time.
  _ = take kept
  assemble(
    fields, link_fields, whole_original, whole_mirror, lost_records, identified, unread_fields,
    has_uncounted_issues,
  )
}

// The fields that may be unread. Where a record gave its id, the crawl has left a field that isn't
// needed without holes. But if every id comes from pairs, each issue has a hole in every field, and
// one that's kept for them all still isn't needed.
fn judged_fields(original: Listing, kept: read Kept?, fields: [Text]) -> List<Text> {
  // No other field is left out.
  claim every name in fields {
    result.has(name)
      or (kept is some(journal) and every slot in original.slots {
        if slot is :issue(issue) {
          issue.is_id_inferred and journal.original.has(issue.id, name)
        }
      })
  }

  claim every name in result { fields.has(name) }

  journal = kept else return fields
  if original.slots.any(slot => slot is :issue(issue) and not issue.is_id_inferred) {
    return fields
  }

  ids = original.ids()
  fields.filter(name => ids.any(id => not journal.original.has(id, name)))
}

spec fn shows(field: read Field?, answer: read FieldAnswer?) -> Bool {
  match answer {
    some(:value(value)) => field is some(:original(saved)) and saved.value.text() == value.text()
    some(:absent) => field is none
    none => true
  }
}

fn with_kept(server: Role, take found: Listing, kept: read Kept?, fields: [Text]) -> Listing {
  claim if kept is none { identical(result, old found) }

  if kept is some(journal) { journal.restore(server, found, fields) } else { found }
}

fn assemble(
  fields: [Text],
  link_fields: [Text],
  original: Listing,
  mirror: Listing,
  lost_records: [LostRecords],
  identified: List<Pair>?,
  unread_fields: [UnreadField],
  has_uncounted_issues: Bool,
) -> Archive {
  proved require lost_records.map(records => records.gap) == gaps.find(original)
  claim identical(result.issues, merge.merge(fields, original, mirror))
  claim result.lost_fields == losses.lost_fields(result.issues)
  claim losses.has_no_repeats(result.lost_fields)
  claim identical(result.lost_records, lost_records) and result.identified == identified
  claim result.unread_fields == unread_fields and result.fields == fields
  claim result.has_uncounted_issues == has_uncounted_issues
  claim result.summary == summarize(result.issues) and result.summary.listed == original.slots.size
  claim result.summary.complete + result.summary.patched + result.summary.lost
    == original.slots.size

  // The exit code rests on this: the count of lost issues is 0 just when no loss is listed.
  claim (result.summary.lost == 0)
    == (result.lost_fields.is_empty() and result.lost_records.is_empty())

  issues = merge.merge(fields, original, mirror)
  lost_fields = losses.lost_fields(issues)

  prove lost_fields.is_empty() or count_of(issues, :lost) > 0

  prove if lost_records.first() is some(records) {
    records.gap == gaps.find(original)[0] and issues[records.gap.position].status == :lost
  }

  prove every issue in issues {
    if issue.status == :lost { not lost_fields.is_empty() or not lost_records.is_empty() }
  }

  Archive {
    summary: summarize(issues),
    has_uncounted_issues,
    fields,
    lost_fields,
    lost_records,
    identified,
    unread_fields,
    references: references.check(issues, gaps.find(original), mirror, link_fields),
    issues,
  }
}

// A field that came only from the mirror may be out of date everywhere, so it counts like a loss.
pub fn Archive.is_success(self) -> Bool {
  @summary.lost == 0
    and not @has_uncounted_issues
    and not @unread_fields.any(unread => unread.server == :original)
}

// There are issues, and no field failed for all of them on the original server.
pub spec fn Archive.has_each_field_from_original(self) -> Bool {
  not @issues.is_empty() and every name in @fields {
    any entry in @issues {
      entry.id is not none and entry.fields.get(name) is none | some(:original(_))
    }
  }
}

fn summarize(issues: [Entry]) -> Summary {
  claim result.complete + result.patched + result.lost == issues.size
  claim result.listed == issues.size
  claim result.complete == count_of(issues, :complete)
  claim result.patched == count_of(issues, :patched)
  claim result.lost == count_of(issues, :lost)

  Summary {
    listed: issues.size,
    complete: issues.count(issue => issue.status == :complete),
    patched: issues.count(issue => issue.status == :patched),
    lost: issues.count(issue => issue.status == :lost),
  }
}

spec fn count_of(issues: [Entry], status: Status) -> Int {
  issues.count(issue => issue.status == status)
}

pub fn Archive.json(self) -> Text {
  var out = "\{\n\"summary\":{json.encode(@summary)}"
  if @has_uncounted_issues { out.add(",\n\"has_uncounted_issues\":true") }
  out.add(",\n\"fields\":{json.encode(@fields)}")
  add_list(edit out, "lost_fields", @lost_fields)
  add_list(edit out, "lost_records", @lost_records)
  if @identified is some(used) { add_list(edit out, "identified", used) }
  add_list(edit out, "unread_fields", @unread_fields)
  out.add(",\n\"references_checked\":{@references.checked}")
  add_list(edit out, "broken_references", @references.broken)
  add_list(edit out, "issues", @issues)
  out.add("\n\}\n")
  out
}

// Each item gets its own line, so that grep and diff work on an archive.
fn add_list<T: Json>(edit out: Text, name: Str, items: [T]) {
  out.add(",\n{json.quote(name)}:[")
  for index, item in items {
    out.add(if index == 0 { "\n" } else { ",\n" })
    json.encode_to(item, edit out)
  }

  out.add(if items.is_empty() { "]" } else { "\n]" })
}
