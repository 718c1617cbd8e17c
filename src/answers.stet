// The answers that a journal keeps, and how they complete what a run has read.
import json { Json, RawJson }
import ./listing { Id, Issue, Listing }
import ./losses { Role }

// What a server said when it was asked for one field of one issue.
pub type FieldAnswer = value(RawJson) | absent
pub FieldAnswer is Json

pub type ByField = Map<Text, FieldAnswer>

// One server's answers. They go by id and never by position, since the list may change.
pub type Answers { by_id: Map<Id, ByField> = Map() }

pub fn Answers.new() -> Answers { Answers {} }

pub fn Answers.is_empty(self) -> Bool { @by_id.is_empty() }

pub fn Answers.get(self, id: Id, name: Str) -> read FieldAnswer? { (try @by_id.get(id)).get(name) }

pub fn Answers.has(self, id: Id, name: Str) -> Bool { @get(id, name) is not none }

// The issues that have an answer, by rising id.
pub fn Answers.ids(self) -> List<Id> { @by_id.keys().sorted() }

pub fn Answers.count(self) -> Int { @by_id.map((_, fields) => fields.size).sum() }

// The fields among `names` that aren't kept for this issue.
pub fn Answers.missing(self, id: Id, names: [Text]) -> List<Text> {
  fields = @by_id.get(id) else return copy names
  names.filter(name => not fields.has(name))
}

// The answers that aren't kept yet, from an issue that was sent when `names` were asked for.
pub fn Answers.news_in(self, issue: Issue, names: [Text]) -> ByField {
  var news = ByField()
  for name in names {
    if @has(issue.id, name) { continue }
    news[name] = if issue.values.get(name) is some(value) { :value(value) } else { :absent }
  }

  news
}

// Adds an issue's answers. Where a field has one already, that stays.
pub fn Answers.add(edit self, id: Id, take fields: ByField) {
  edit known = @by_id.get(id) else {
    @by_id[id] = fields
    return
  }

  for name, answer in fields {
    if not known.has(name) { known[name] = answer }
  }
}

// The listing's issues and the kept ones together, without the unidentified slots.
fn Answers.with_unlisted(self, found: Listing) -> Listing {
  var all = Listing.new()
  for id in Set.of(found.ids() + @by_id.keys()).keys().sorted() {
    issue = if found.find(id) is some(listed) { copy listed } else { Issue { id } }
    all.push(issue) catch _ { panic("sorted ids don't rise") }
  }

  all
}

// Gives each listed issue its kept answers for these fields, in place of what this run got.
fn Answers.restore(self, take found: Listing, names: [Text]) -> Listing {
  for position in 0..found.slots.size {
    :issue(issue) = found.slots[position] else continue
    fields = @by_id.get(issue.id) else continue
    found.put(position, restored(issue, fields, names)) catch _ { panic("an id changed") }
  }

  found
}

fn restored(issue: Issue, fields: ByField, names: [Text]) -> Issue {
  var whole = Issue { id: issue.id, is_id_inferred: issue.is_id_inferred }
  for name in names {
    match fields.get(name) {
      some(:value(value)) => whole.values[name] = value
      some(:absent) => {}
      none => {
        if issue.values.get(name) is some(value) { whole.values[name] = value }
        if issue.holes.get(name) is some(fault) { whole.holes[name] = fault }
      }
    }
  }

  whole
}

// The answers of both servers.
pub data Kept { original: Answers = Answers {}, mirror: Answers = Answers {} }

pub fn Kept.of(self, server: Role) -> edit Answers {
  match server {
    :original => @original
    :mirror => @mirror
  }
}

// What's known of a server, from this run and from the journal. Only the original's list decides
// what's in the archive, so a kept issue of the mirror counts whether or not it's listed now.
pub fn Kept.restore(self, server: Role, take found: Listing, names: [Text]) -> Listing {
  match server {
    :original => @original.restore(found, names)
    :mirror => @mirror.restore(@mirror.with_unlisted(found), names)
  }
}
