// Reads the list from start to end, in pages as large as the damage allows.
part of crawl

// Reads the list from start to end. Pages shrink until one record fails by itself, and grow again
// once they're past it. That record's slot is left unidentified, unless `ids` has its id. Where it
// does, only the fields that aren't kept are asked for.
fn sweep(
  edit server: Session,
  plan: Plan,
  ids: Listing = Listing.new(),
  kept: Answers = Answers.new(),
) -> Listing {
  require ids.slots.is_empty() or ids.slots.size == server.total()
  claim server.follows(old server)
  claim if succeeds and server.all_fields == plan.fields {
    has_only_given_fields(result.slots, server, kept)
  }

  claim if succeeds { result.slots.size == server.total() }
  claim if succeeds {
    is_as_swept(result.slots, server.total(), plan.fields, ids, kept)
  }

  claim if succeeds { whole_records_failed(result.slots, plan.fields) }

  var found = Listing.new(), page_size: Int = plan.page_size, end_of_failed_page = 0
  var end_of_stretch = 0
  while found.slots.size < server.total() {
    // What's claimed of the whole list holds of the part that's been read.
    invariant is_as_swept(found.slots, server.total(), plan.fields, ids, kept)
    invariant whole_records_failed(found.slots, plan.fields)
    invariant every name in plan.fields {
      server.has_given([name]) or is_hole_or_kept(found.slots, name, kept)
    }

    invariant server.follows(old server) and end_of_stretch <= server.total()
    invariant is_stretch(ids, found.slots.size, end_of_stretch, plan.fields, kept)

    offset = found.slots.size
    listed_id = ids.id_at(offset)
    fields = if listed_id is some(id) { kept.missing(id, plan.fields) } else { copy plan.fields }
    if listed_id is some(id) and fields.is_empty() {
      found.push(Issue { id })
      continue
    }

    if offset >= end_of_stretch {
      end_of_stretch = if ids.slots.is_empty() {
        server.total()
      } else {
        stretch_end(ids, offset, plan.fields, kept)
      }
    }

    limit = min(page_size, end_of_stretch - offset)
    match take server.fetch(Query { offset, limit, fields: copy fields }) {
      :issues(issues) => {
        spec before = found.slots
        spec page = issues
        push_page(edit found, issues, ids)

        prove every at, slot in found.slots {
          if at < offset {
            identical(slot, before[at])
          } else {
            slot is :issue(issue) and identical(issue, page[at - offset])
          }
        }

        if found.slots.size >= end_of_failed_page {
          page_size = min(max(page_size, limit * 2), plan.page_size)
        }
      }
      :failed(fault) => {
        end_of_failed_page = offset + limit
        if limit != 1 {
          page_size = limit / 2
        } else if listed_id is some(id) {
          found.push(without_answers(id, plan.fields, kept, fault))
        } else {
          found.push_unidentified(fault)
        }
      }
    }
  }

  found
}

fn push_page(edit found: Listing, take issues: List<Issue>, ids: Listing) {
  claim if succeeds { has_pushed((old found).slots, found.slots, old issues, ids) }

  for issue in take issues {
    if ids.id_at(found.slots.size) is some(id) and issue.id != id { fail Stop.changed }
    found.push(issue)
  }
}

// Returns where the issues from `start` on stop needing the same fields, which one page can ask
// for. A record without an id goes by itself, since some of it may be kept.
fn stretch_end(ids: Listing, start: Size, fields: [Text], kept: Answers) -> Size {
  require start < ids.slots.size
  claim start < result <= ids.slots.size and is_stretch(ids, start, result, fields, kept)

  first = ids.id_at(start) else return start + 1
  needed = kept.missing(first, fields)
  for position in start + 1..ids.slots.size {
    id = ids.id_at(position) else return position
    if kept.missing(id, fields) != needed { return position }
  }

  ids.slots.size
}
