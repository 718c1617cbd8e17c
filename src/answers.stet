// The answers that a journal or a recorder keeps, and how they complete what a run has read.
import json { Json, RawJson }
import ./api { Role }
import ./listing { Id, Issue, Listing, Slot }

// What a server said when it was asked for one field of one issue.
pub type FieldAnswer = value(RawJson) | absent
pub FieldAnswer is Json

pub fn answer_in(issue: Issue, name: Str) -> FieldAnswer {
  if issue.values.get(name) is some(value) { :value(value) } else { :absent }
}

// One server's answers. They go by id and never by position, since the list may change. A row has
// an issue's answers in the order of `columns`, which is much smaller than a Map for each issue.
pub type Answers { columns: List<Text> = [], rows: Map<Id, List<FieldAnswer?>> = Map() }
  claim every _, row in @rows { row.size <= @columns.size }

pub fn Answers.new() -> Answers { Answers {} }

pub fn Answers.is_empty(self) -> Bool { @rows.is_empty() }

// What's kept of one issue.
pub type Row { columns: [Text], answers: [FieldAnswer?] }

pub fn Row.get(self, name: Text) -> read FieldAnswer? {
  if @answers.is_empty() { return none }
  column = try @columns.find(name)
  if column < @answers.size and @answers[column] is some(answer) { answer } else { none }
}

pub fn Answers.row(self, id: Id) -> Row {
  Row { columns: @columns, answers: if @rows.get(id) is some(row) { row[..] } else { [] } }
}

pub fn Answers.get(self, id: Id, name: Text) -> read FieldAnswer? { @row(id).get(name) }

pub fn Answers.has(self, id: Id, name: Text) -> Bool { @get(id, name) is not none }

// The same, for claims. Most of them needn't know how it's looked up.
pub spec fn Answers.holds(self, id: Id, name: Text) -> Bool {
  opaque
  @get(id, name) is not none
}

// The issues that have an answer, by rising id.
pub fn Answers.ids(self) -> List<Id> {
  claim listing.rises(result)
  claim every id: Id { result.has(id) == @rows.has(id) }

  @rows.keys().sorted()
}

pub fn Answers.count(self) -> Int {
  @rows.map((_, row) => row.count(answer => answer is not none)).sum()
}

// The fields among `names` that aren't kept for this issue.
pub fn Answers.missing(self, id: Id, names: [Text]) -> List<Text> {
  claim every name: Text {
    result.has(name) == (names.has(name) and not @holds(id, name))
  }

  row = @row(id)
  names.filter(name => row.get(name) is none)
}

// If the field has an answer already, that stays.
pub fn Answers.add(edit self, id: Id, name: Text, take answer: FieldAnswer) {
  // **Never lost, and never misplaced.** The one change is that this field has an answer.
  claim @has(id, name) and ((old self).has(id, name) or identical(@get(id, name), some(answer)))
  claim every other_id: Id {
    every other: Text {
      (other_id == id and other == name and not (old self).has(id, name))
        or identical(@get(other_id, other), (old self).get(other_id, other))
    }
  }

  column = @columns.find(name) else @columns.size
  if column == @columns.size { @columns.push(name) }

  edit row = @rows.get_or_insert(id, [])
  if row.size <= column { row.grow_to(@columns.size, none) }
  if row[column] is none { row[column] = answer }
}

// ## Putting answers into a listing
// The two ways differ only in which fields they touch. Findings.new uses both, in their order.

// This is for a recorder's answers. They're from the same run as the listing's values, and no
// better, so they only go where it has a hole.
pub fn Answers.fill_holes(self, take found: Listing) -> Listing {
  // **Sent is read.** No hole is left where there's an answer, and nothing else changes.
  claim result.slots.size == (old found).slots.size
  claim every at, slot in result.slots { @fills_slot((old found).slots[at], slot) }

  for position in 0..found.slots.size {
    :issue(issue) = found.slots[position] else continue
    if issue.holes.is_empty() { continue }
    filled = @row(issue.id).put_into(issue, issue.holes.keys())
    found.put(position, filled) catch _ { panic("an id changed") }
  }

  found
}

// This is for a journal's answers. The first answer for a field stays, so that an archive doesn't
// depend on where its runs stopped. So these also replace what this run got for these fields.
fn Answers.restore(self, take found: Listing, names: [Text]) -> Listing {
  claim @restores(old found, result, names)

  for position in 0..found.slots.size {
    :issue(issue) = found.slots[position] else continue
    row = @row(issue.id)
    if names.all(name => row.agrees_with(issue, name)) { continue }
    found.put(position, row.put_into(issue, names)) catch _ { panic("an id changed") }
  }

  found
}

// Returns the issue with this row's answers for these fields, in place of its values or holes.
fn Row.put_into(self, known: Issue, names: [Text]) -> Issue {
  claim result.id == known.id and result.is_id_inferred == known.is_id_inferred
  claim every name: Text {
    is_restored(if names.has(name) { @get(name) } else { none }, known, result, name)
  }

  var issue = copy known
  for done, name in names {
    invariant issue.id == known.id and issue.is_id_inferred == known.is_id_inferred
    invariant every other: Text {
      is_restored(if names[..done].has(other) { @get(other) } else { none }, known, issue, other)
    }

    answer = @get(name) else continue
    _ = issue.holes.swap_remove(name)
    match answer {
      :value(value) => issue.values[name] = value
      :absent => _ = issue.values.swap_remove(name)
    }
  }

  issue
}

fn Row.agrees_with(self, issue: Issue, name: Text) -> Bool {
  answer = @get(name) else return true
  not issue.holes.has(name) and match answer {
    :value(value) => issue.values.get(name)?.text() == value.text()
    :absent => not issue.values.has(name)
  }
}

// The listing's issues and the kept ones together. It may lose its unidentified slots.
fn Answers.with_unlisted(self, take found: Listing) -> Listing {
  if @rows.all((id, _) => found.find(id) is not none) { return found }

  var all = Listing.new()
  for id in Set.of(found.ids() + @rows.keys()).keys().sorted() {
    issue = if found.find(id) is some(listed) { copy listed } else { Issue { id } }
    all.push(issue) catch _ { panic("sorted ids don't rise") }
  }

  all
}

spec fn Answers.fills_slot(self, before: Slot, after: Slot) -> Bool {
  :issue(known) = before else return identical(after, before)
  after is :issue(issue) and @fills(known, issue)
}

spec fn Answers.fills(self, known: Issue, issue: Issue) -> Bool {
  issue.id == known.id and issue.is_id_inferred == known.is_id_inferred and every name: Text {
    if known.holes.has(name) {
      known.values.has(name) or is_restored(@get(known.id, name), known, issue, name)
    } else {
      not issue.holes.has(name) and identical(issue.values.get(name), known.values.get(name))
    }
  }
}

// The listings have the same issues. Each of these fields is as it's kept for that issue, or else
// as it was before.
pub spec fn Answers.restores(self, before: Listing, after: Listing, names: [Text]) -> Bool {
  after.slots.size == before.slots.size
    and every at, slot in after.slots { @restores_slot(before.slots[at], slot, names) }
}

spec fn Answers.restores_slot(self, before: Slot, after: Slot, names: [Text]) -> Bool {
  :issue(known) = before else return identical(after, before)
  after is :issue(issue)
    and issue.id == known.id
    and issue.is_id_inferred == known.is_id_inferred
    and every name in names { is_restored(@get(known.id, name), known, issue, name) }
}

spec fn is_restored(answer: read FieldAnswer?, known: Issue, issue: Issue, name: Text) -> Bool {
  match answer {
    some(:value(value)) => not issue.holes.has(name)
      and issue.values.get(name) is some(saved)
      and saved.text() == value.text()
    some(:absent) => not issue.holes.has(name) and not issue.values.has(name)
    none => identical(issue.values.get(name), known.values.get(name))
      and issue.holes.get(name) == known.holes.get(name)
  }
}

// ## The answers of both servers

pub data Kept { original: Answers = Answers {}, mirror: Answers = Answers {} }

pub fn Kept.of(self, server: Role) -> edit Answers {
  match server {
    :original => @original
    :mirror => @mirror
  }
}

// What's known of a server, from this run and from the journal. Only the original's list decides
// what's in the archive, so a kept issue of the mirror counts whether or not it's listed now.
pub fn Kept.restore(self, server: Role, take found: Listing, names: [Text]) -> Listing {
  claim if server == :original { @original.restores(old found, result, names) }

  match server {
    :original => @original.restore(found, names)
    :mirror => @mirror.restore(@mirror.with_unlisted(found), names)
  }
}
