// The archive: one JSON document with the issues, the losses and the broken references.
import json { Json }
import ./findings { Findings }
import ./gaps
import ./losses { LostField, LostRecords, UnreadField }
import ./merge { Entry, Status }
import ./pairs { Pair }
import ./references

pub data Summary { listed: Int, complete: Int, patched: Int, lost: Int }
Summary is Json

pub type Archive {
  pub readonly summary: Summary,
  pub readonly has_uncounted_issues: Bool,
  fields: List<Text>,
  issues: List<Entry>,
  lost_fields: List<LostField>,
  lost_records: List<LostRecords>,
  identified: List<Pair>?,
  pub readonly unread_fields: List<UnreadField>,
  pub readonly references: references.Report,
}

pub fn Archive.new(take findings: Findings, link_fields: [Text]) -> Archive {
  spec given = old findings
  claim identical(result.issues, merge.merge(given.fields, given.original, given.mirror))
  claim result.lost_fields == losses.lost_fields(result.issues)
  claim losses.has_no_repeats(result.lost_fields)
  claim result.summary == summarize(result.issues)
    and result.summary.listed == given.original.slots.size
  claim result.summary.complete + result.summary.patched + result.summary.lost
    == result.summary.listed

  // The rest is as it was found.
  claim result.fields == given.fields and result.unread_fields == given.unread_fields
  claim identical(result.lost_records, given.lost_records)
    and result.identified == given.pairs?.used
  claim result.has_uncounted_issues == given.has_uncounted_issues

  // The exit code rests on these: the count of lost issues is 0 just when no loss is listed, and a
  // success has each field from the original.
  claim (result.summary.lost == 0)
    == (result.lost_fields.is_empty() and result.lost_records.is_empty())
  claim if given.original.slots.size > 0 and result.is_success() {
    result.has_each_field_from_original()
  }

  issues = merge.merge(findings.fields, findings.original, findings.mirror)
  lost_fields = losses.lost_fields(issues)

  prove lost_fields.is_empty() or count_of(issues, :lost) > 0

  prove if findings.lost_records.first() is some(records) {
    records.gap == gaps.find(findings.original)[0] and issues[records.gap.position].status == :lost
  }

  prove every issue in issues {
    if issue.status == :lost {
      not lost_fields.is_empty() or not findings.lost_records.is_empty()
    }
  }

  Archive {
    summary: summarize(issues),
    has_uncounted_issues: findings.has_uncounted_issues,
    fields: findings.fields,
    lost_fields,
    lost_records: findings.lost_records,
    identified: findings.pairs?.used,
    unread_fields: findings.unread_fields,
    references: references.check(
      issues,
      gaps.find(findings.original),
      findings.mirror,
      link_fields,
    ),
    issues,
  }
}

// A field that came only from the mirror may be out of date everywhere, so it counts like a loss.
pub fn Archive.is_success(self) -> Bool {
  @summary.lost == 0
    and not @has_uncounted_issues
    and not @unread_fields.any(unread => unread.server == :original)
}

// There are issues, and no field failed for all of them on the original server.
pub spec fn Archive.has_each_field_from_original(self) -> Bool {
  not @issues.is_empty() and every name in @fields {
    any entry in @issues {
      entry.id is not none and entry.fields.get(name) is none | some(:original(_))
    }
  }
}

fn summarize(issues: [Entry]) -> Summary {
  claim result.complete + result.patched + result.lost == issues.size
  claim result.listed == issues.size
  claim result.complete == count_of(issues, :complete)
  claim result.patched == count_of(issues, :patched)
  claim result.lost == count_of(issues, :lost)

  Summary {
    listed: issues.size,
    complete: issues.count(issue => issue.status == :complete),
    patched: issues.count(issue => issue.status == :patched),
    lost: issues.count(issue => issue.status == :lost),
  }
}

spec fn count_of(issues: [Entry], status: Status) -> Int {
  issues.count(issue => issue.status == status)
}

pub fn Archive.json(self) -> Text {
  var out = "\{\n\"summary\":{json.encode(@summary)}"
  if @has_uncounted_issues { out.add(",\n\"has_uncounted_issues\":true") }
  out.add(",\n\"fields\":{json.encode(@fields)}")
  add_list(edit out, "lost_fields", @lost_fields)
  add_list(edit out, "lost_records", @lost_records)
  if @identified is some(used) { add_list(edit out, "identified", used) }
  add_list(edit out, "unread_fields", @unread_fields)
  out.add(",\n\"references_checked\":{@references.checked}")
  add_list(edit out, "broken_references", @references.broken)
  add_list(edit out, "issues", @issues)
  out.add("\n\}\n")
  out
}

// Each item gets its own line, so that grep and diff work on an archive.
fn add_list<T: Json>(edit out: Text, name: Str, items: [T]) {
  out.add(",\n{json.quote(name)}:[")
  for index, item in items {
    out.add(if index == 0 { "\n" } else { ",\n" })
    json.encode_to(item, edit out)
  }

  out.add(if items.is_empty() { "]" } else { "\n]" })
}
