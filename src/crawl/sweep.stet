// Reads the list from start to end, in pages as large as the damage allows.
part of crawl

// Asks for these fields of every issue. A record that fails by itself is left unidentified.
fn sweep_all(edit server: Session, page_size: Count, fields: [Text]) -> Listing {
  claim server.follows(old server)
  claim if succeeds { result.slots.size == server.total() }
  claim if succeeds { is_all_as_sent(result.slots, server.total(), fields) }
  claim if succeeds { whole_records_failed(result.slots, fields) }
  claim if succeeds and result.slots.any(slot => slot is :issue(_)) { server.has_given(fields) }

  var found = Listing.new(), pager = Pager(page_size)
  while found.slots.size < server.total() {
    invariant server.follows(old server) and found.slots.size <= server.total()

    // What's claimed of the whole list holds of the part that's been read.
    invariant is_all_as_sent(found.slots, server.total(), fields)

    match take pager.next_page(edit server, found.slots.size, server.total(), fields) {
      :issues(issues) => push_page(edit found, issues)
      :failed(fault) => found.push_unidentified(fault)
    }
  }

  found
}

// Asks for just the fields that aren't kept, of the issues whose ids are in `ids`. A record that
// fails by itself gets a hole in each of those fields, or is left unidentified if it has no id
// there.
fn sweep_unkept(edit server: Session, plan: Plan, ids: Listing, kept: Answers) -> Listing {
  require ids.slots.size == server.total()
  claim server.follows(old server)
  claim if succeeds { result.slots.size == server.total() }
  claim if succeeds {
    is_as_swept(result.slots, server.total(), plan.fields, ids, kept)
  }

  claim if succeeds { whole_records_failed(result.slots, plan.fields) }
  claim if succeeds and server.all_fields == plan.fields {
    has_only_given_fields(result.slots, server, kept)
  }

  var found = Listing.new(), pager = Pager(plan.page_size), end_of_stretch = 0
  while found.slots.size < server.total() {
    // What's claimed of the whole list holds of the part that's been read.
    invariant is_as_swept(found.slots, server.total(), plan.fields, ids, kept)

    invariant is_stretch(ids, found.slots.size, end_of_stretch, plan.fields, kept)

    offset = found.slots.size
    listed_id = ids.id_at(offset)
    fields = if listed_id is some(id) { kept.missing(id, plan.fields) } else { copy plan.fields }
    if listed_id is some(id) and fields.is_empty() {
      found.push(Issue { id })
      continue
    }

    if offset >= end_of_stretch { end_of_stretch = stretch_end(ids, offset, plan.fields, kept) }

    match take pager.next_page(edit server, offset, end_of_stretch, fields) {
      :issues(issues) => {
        spec before = found.slots
        spec page = issues
        push_page(edit found, issues, ids)

        prove every at, slot in found.slots {
          if at < offset {
            identical(slot, before[at])
          } else {
            slot is :issue(issue) and identical(issue, page[at - offset])
          }
        }
      }
      :failed(fault) => if listed_id is some(id) {
        found.push(without_answers(id, plan.fields, kept, fault))
      } else {
        found.push_unidentified(fault)
      }
    }
  }

  found
}

// Pages shrink until one record fails by itself, and grow again once they're past it.
type Pager { largest: Count, size: Count, end_of_failed_page: Int = 0 }

fn Pager.new(largest: Count) -> Pager { Pager { largest, size: largest } }

// Returns some issues from `offset` on and before `end`, or else the failure of the first of them.
fn Pager.next_page(
  edit self,
  edit server: Session,
  offset: Size,
  end: Size,
  fields: [Text],
) -> Answer {
  require offset < end <= server.total()
  claim server.follows(old server)
  claim if succeeds and result is :failed(_) { replies.failed_record(offset, fields) }
  claim if succeeds and result is :issues(issues) {
    1 <= issues.size <= end - offset and server.has_given(fields) and every index, issue in issues {
      was_sent_whole(issue, offset + index, server.total(), fields)
    }
  }

  loop {
    limit = min(@size, end - offset)
    match take server.fetch(Query { offset, limit, fields: copy fields }) {
      :issues(issues) => {
        if offset + issues.size >= @end_of_failed_page {
          @size = min(max(@size, limit * 2), @largest)
        }

        return :issues(issues)
      }
      :failed(fault) => {
        @end_of_failed_page = offset + limit
        if limit == 1 { return :failed(fault) }
        @size = limit / 2
      }
    }
  }
}

// The run stops if an issue isn't where `ids` has it.
fn push_page(edit found: Listing, take issues: List<Issue>, ids: Listing = Listing.new()) {
  claim if succeeds { has_pushed((old found).slots, found.slots, old issues, ids) }

  for issue in take issues {
    if ids.id_at(found.slots.size) is some(id) and issue.id != id { fail Stop.changed }
    found.push(issue)
  }
}

// Returns where the issues from `start` on stop needing the same fields, which one page can ask
// for. A record without an id goes by itself, since some of it may be kept.
fn stretch_end(ids: Listing, start: Size, fields: [Text], kept: Answers) -> Size {
  require start < ids.slots.size
  claim start < result <= ids.slots.size and is_stretch(ids, start, result, fields, kept)

  first = ids.id_at(start) else return start + 1
  needed = kept.missing(first, fields)
  for position in start + 1..ids.slots.size {
    id = ids.id_at(position) else return position
    if kept.missing(id, fields) != needed { return position }
  }

  ids.slots.size
}
