// Terms for claims about what the server has answered. Each is about the replies that came during
// the call of the function whose claim uses it.
import json { RawJson }
import ./api { Query, Server }
import ./listing { Id, Issue }

// The server answered this query with these issues, out of a list of `total`.
pub spec fn gave(query: Query, total: Int, issues: [Issue]) -> Bool {
  any Server.get(asked) returned :ok(:page(page)) {
    asked == query and page.total == total and identical(page.issues, issues)
  }
}

// The server had this id at this position, counting from the oldest of `total` issues.
pub spec fn listed(id: Id, position: Int, total: Int) -> Bool {
  any Server.get(query) returned :ok(:page(page)) {
    page.total == total
      and page.issues.get(offset_of(position, query, total) - query.offset) is some(issue)
      and issue.id == id
  }
}

pub spec fn offset_of(position: Int, query: Query, total: Int) -> Int {
  if query.direction == :asc { position } else { total - 1 - position }
}

// The server was asked for this field, and sent the issue with this value, or with none.
pub spec fn sent(id: Id, name: Text, value: read RawJson?) -> Bool {
  any Server.get(query) returned :ok(:page(page)) {
    query.fields.has(name)
      and any issue in page.issues { issue.id == id and identical(issue.values.get(name), value) }
  }
}

pub spec fn counted(total: Int) -> Bool {
  any Server.get returned :ok(:page(page)) { page.total == total }
}
