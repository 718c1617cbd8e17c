// Terms for claims about what the server has answered. Each is about the replies that came during
// the call of the function whose claim uses it.
import json { RawJson }
import ./api { Direction, Failure, Query, Server }
import ./listing { Id, Issue, Slot }

// The server answered this query with these issues, out of a list of `total`.
pub spec fn gave(query: Query, total: Int, issues: [Issue]) -> Bool {
  any Server.get(asked) returned :ok(:page(page)) {
    asked == query and page.total == total and identical(page.issues, issues)
  }
}

// The server had this id at this position, counting from the oldest of `total` issues.
pub spec fn listed(id: Id, position: Int, total: Int) -> Bool {
  any Server.get(query) returned :ok(:page(page)) {
    page.total == total
      and page.issues.get(offset_of(position, query, total) - query.offset) is some(issue)
      and issue.id == id
  }
}

spec fn offset_of(position: Int, query: Query, total: Int) -> Int {
  if query.direction == :asc { position } else { total - 1 - position }
}

// The server was asked for this field, and sent the issue with this value, or with none.
pub spec fn sent(id: Id, name: Text, value: read RawJson?) -> Bool {
  any Server.get(query) returned :ok(:page(page)) {
    query.fields.has(name)
      and any issue in page.issues { issue.id == id and identical(issue.values.get(name), value) }
  }
}

pub spec fn gave_a_record() -> Bool {
  any Server.get returned :ok(:page(page)) { not page.issues.is_empty() }
}

// The server was asked for this field and sent some record, which had something in it if that's
// needed.
pub spec fn gave_field(name: Text, needs_content: Bool) -> Bool {
  any Server.get(query) returned :ok(:page(page)) {
    query.fields.has(name)
      and page.issues.first() is some(issue)
      and (issue.has_content(name) or not needs_content)
  }
}

pub spec fn counted(total: Int) -> Bool {
  any Server.get returned :ok(:page(page)) { page.total == total }
}

// The server got this query and failed it, and not by being too busy, unless `allows_busy`.
pub spec fn failed(query: Query, allows_busy: Bool) -> Bool {
  any Server.get(asked) returned :ok(:failed(failure)) {
    asked == query and counts(failure, allows_busy)
  }
}

pub spec fn failed_with(query: Query, failure: Failure) -> Bool {
  any Server.get(asked) returned :ok(:failed(got)) { asked == query and got.cause == failure.cause }
}

spec fn counts(failure: Failure, allows_busy: Bool) -> Bool {
  failure.cause != :unsent and (allows_busy or failure.cause != :busy)
}

// The server got a forward request for just this record with these fields, and failed it.
pub spec fn failed_record(position: Int, fields: [Text]) -> Bool {
  any Server.get(query) returned :ok(:failed(failure)) {
    query.direction == :asc
      and query.offset == position
      and query.limit == 1
      and query.fields == fields
      and failure.cause != :unsent
  }
}

// The record was asked for by itself, with just these fields, from both directions. Each request
// failed, unless the backward one gave a record that can't be this one.
pub spec fn withheld(slots: [Slot], position: Int, fields: [Text], allows_busy: Bool) -> Bool {
  failed_alone(position, slots.size, :asc, fields, allows_busy)
    and (failed_alone(position, slots.size, :desc, fields, allows_busy)
      or gave_another(slots, position, fields))
}

spec fn failed_alone(
  position: Int,
  total: Int,
  direction: Direction,
  fields: [Text],
  allows_busy: Bool,
) -> Bool {
  any Server.get(query) returned :ok(:failed(failure)) {
    is_only_for(query, position, total, direction, fields) and counts(failure, allows_busy)
  }
}

spec fn gave_another(slots: [Slot], position: Int, fields: [Text]) -> Bool {
  any Server.get(query) returned :ok(:page(page)) {
    is_only_for(query, position, slots.size, :desc, fields)
      and page.issues.first() is some(issue)
      and not listing.could_be_at(slots, position, issue.id)
  }
}

spec fn is_only_for(
  query: Query,
  position: Int,
  total: Int,
  direction: Direction,
  fields: [Text],
) -> Bool {
  query.limit == 1
    and query.direction == direction
    and query.fields == fields
    and query.offset == offset_of(position, query, total)
}
