// Decides where each field of each issue comes from, and so whether the issue is complete, patched
// or lost. These types are written to the archive as they are.
import json { Json, RawJson }
import ./listing { Fault, Id, Issue, Listing }

pub type Field = original(Saved) | mirror(Saved) | lost(Hole)
pub Field is Json { tag = :member("source") }

pub data Saved { value: RawJson }

// `fault` is how the original server kept failing to give the field.
pub data Hole { fault: Fault }

pub type Status = complete | patched | lost

// An issue whose id is unknown has no fields.
pub data Entry {
  position: Size,
  id: Id?,
  is_id_inferred: Bool,
  status: Status,
  fields: Map<Text, Field>,
}

pub Entry is Json { writes_null = true }

// Makes an entry for each issue that the original server lists, with the fields in `names`.
pub fn merge(names: [Text], original: Listing, mirror: Listing) -> List<Entry> {
  // **Exactly once.** Each listed issue has one entry, and no two entries have the same id.
  claim result.size == original.slots.size
  claim every at, entry in result { entry.position == at and entry.id == original.slots[at].id() }
  claim has_distinct_ids(result)

  // **The original wins.** Whatever was read from it is in the entry, unchanged.
  claim every at, entry in result {
    every name in names {
      if original.slots[at] is :issue(issue) and issue.values.get(name) is some(value) {
        entry.fields.get(name) is some(:original(saved)) and identical(saved.value, value)
      }
    }
  }

  // **True sources.** Each field and each status says what really happened.
  claim every at, entry in result {
    every name in names {
      if original.slots[at] is :issue(issue) {
        is_right_field(entry.fields.get(name), name, issue, mirror.find(issue.id))
      }
    }
  }

  claim every at, entry in result {
    entry.is_id_inferred == (original.slots[at] is :issue(issue) and issue.is_id_inferred)
  }

  claim every entry in result { has_right_status(entry) }
  claim every entry in result {
    every name, _ in entry.fields { entry.id is not none and names.has(name) }
  }

  var entries = List<Entry>()
  for position, slot in original.slots {
    entries.push(match slot {
      :issue(issue) => merge_issue(position, names, issue, mirror.find(issue.id))
      :unidentified(_) => Entry {
        position,
        id: none,
        is_id_inferred: false,
        status: :lost,
        fields: Map(),
      }
    })
  }

  entries
}

// `older` is the mirror's copy of the issue.
fn merge_issue(position: Size, names: [Text], issue: Issue, older: read Issue?) -> Entry {
  claim result.position == position and result.id == issue.id
  claim result.is_id_inferred == issue.is_id_inferred
  claim every name in names { is_right_field(result.fields.get(name), name, issue, older) }
  claim every name, _ in result.fields { names.has(name) }
  claim has_right_status(result)

  var fields = Map<Text, Field>()
  for name in names {
    if merge_field(name, issue, older) is some(field) { fields[name] = field }
  }

  Entry {
    position,
    id: issue.id,
    is_id_inferred: issue.is_id_inferred,
    status: status_of(fields),
    fields,
  }
}

// Returns none for a field that the original server says the issue doesn't have.
fn merge_field(name: Str, issue: Issue, older: read Issue?) -> Field? {
  if issue.values.get(name) is some(value) { return :original(Saved { value }) }
  fault = try issue.holes.get(name)
  if older is some(mirrored) and mirrored.values.get(name) is some(value) {
    return :mirror(Saved { value })
  }

  :lost(Hole { fault })
}

fn status_of(fields: Map<Text, Field>) -> Status {
  if fields.any((_, field) => field is :lost(_)) { return :lost }
  if fields.any((_, field) => field is :mirror(_)) { :patched } else { :complete }
}

pub spec fn has_distinct_ids(entries: [Entry]) -> Bool {
  every later, entry in entries {
    every earlier in 0..later { entry.id is none or entry.id != entries[earlier].id }
  }
}

spec fn holds(source: read Issue?, name: Str, saved: Saved) -> Bool {
  source is some(issue) and issue.values.get(name) is some(value) and identical(saved.value, value)
}

spec fn is_right_field(field: Field?, name: Str, issue: Issue, older: read Issue?) -> Bool {
  is_hole = issue.holes.has(name) and not issue.values.has(name)
  match field {
    some(:original(saved)) => holds(issue, name, saved)
    some(:mirror(saved)) => is_hole and holds(older, name, saved)
    some(:lost(hole)) => is_hole
      and issue.holes.get(name) == hole.fault
      and not (older is some(mirrored) and mirrored.values.has(name))
    none => not issue.values.has(name) and not issue.holes.has(name)
  }
}

spec fn has_right_status(entry: Entry) -> Bool {
  is_lost = entry.id is none or any _, field in entry.fields { field is :lost(_) }
  match entry.status {
    :complete => not is_lost and every _, field in entry.fields { field is :original(_) }
    :patched => not is_lost and any _, field in entry.fields { field is :mirror(_) }
    :lost => is_lost
  }
}
