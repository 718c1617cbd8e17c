// The archive: one JSON document with the issues, the losses and the broken references.
import json { Json }
import ./gaps
import ./listing { Listing }
import ./losses { LostField, LostRecords }
import ./merge { Entry }
import ./references

pub data Summary { listed: Int, complete: Int, patched: Int, lost: Int }
Summary is Json

pub type Archive {
  pub readonly summary: Summary,
  fields: List<Text>,
  issues: List<Entry>,
  lost_fields: List<LostField>,
  lost_records: List<LostRecords>,
  pub readonly references: references.Report,
}

pub fn Archive.new(
  fields: [Text],
  link_fields: [Text],
  original: Listing,
  mirror: Listing,
) -> Archive {
  claim identical(result.issues, merge.merge(fields, original, mirror))
  claim result.lost_fields == losses.lost_fields(result.issues)
  claim result.summary.complete + result.summary.patched + result.summary.lost
    == original.slots.size

  issues = merge.merge(fields, original, mirror)
  Archive {
    summary: summarize(issues),
    fields,
    lost_fields: losses.lost_fields(issues),
    lost_records: losses.lost_records(original, mirror),
    references: references.check(issues, gaps.find(original), mirror, link_fields),
    issues,
  }
}

fn summarize(issues: [Entry]) -> Summary {
  claim result.complete + result.patched + result.lost == issues.size

  Summary {
    listed: issues.size,
    complete: issues.count(issue => issue.status == :complete),
    patched: issues.count(issue => issue.status == :patched),
    lost: issues.count(issue => issue.status == :lost),
  }
}

pub fn Archive.json(self) -> Text {
  var out = "\{\n\"summary\":{json.encode(@summary)},\n\"fields\":{json.encode(@fields)}"
  add_list(edit out, "lost_fields", @lost_fields)
  add_list(edit out, "lost_records", @lost_records)
  out.add(",\n\"references_checked\":{@references.checked}")
  add_list(edit out, "broken_references", @references.broken)
  add_list(edit out, "issues", @issues)
  out.add("\n\}\n")
  out
}

// Each item gets its own line, so that grep and diff work on an archive.
fn add_list<T: Json>(edit out: Text, name: Str, items: [T]) {
  out.add(",\n{json.quote(name)}:[")
  for index, item in items {
    out.add(if index == 0 { "\n" } else { ",\n" })
    json.encode_to(item, edit out)
  }

  out.add(if items.is_empty() { "]" } else { "\n]" })
}
