// Reads everything that a server can still give, by working around its damaged records.
import ./api { Query }
import ./listing { Fault, Id, Issue, Listing }
import ./session { Answer, Session, Timing }

const pauses_between_rounds = 20

pub type Count = Int where it >= 1

// `rounds` is how many times to come back to something before giving it up as damaged.
pub data Plan { fields: List<Text>, page_size: Count, rounds: Count, timing: Timing }

pub fn crawl(plan: Plan) -> Listing {
  var server = Session.open(plan.fields, plan.timing)

  // This also sights the newest record that can be read, for `check_nothing_moved`.
  server.find_controls([[]])

  var found = sweep(edit server, plan)
  _ = in_rounds(plan, () => identify(edit server, edit found, plan.fields))

  if found.slots.any(slot => slot is :issue(_)) {
    server.find_controls(plan.fields.map(name => [name]))
  }

  var history = FaultHistory {}
  _ = in_rounds(plan, () => read_holes(edit server, edit found, edit history))

  check_nothing_moved(edit server, found, plan)
  found
}

// If one issue was deleted and another was filed, the later ones have moved but the total hasn't.
// Issues only move toward the start. So if the first record that was seen is still in its place, no
// earlier one has moved, and only the few after it have to be checked one by one.
fn check_nothing_moved(edit server: Session, found: Listing, plan: Plan) {
  first = server.first_seen else return
  if found.slots[first.position].id() != first.id { fail session.Stop.changed }

  var unseen = List.filled_by(server.total - first.position, index => Size(first.position + index))
  all_seen = in_rounds(plan, () => {
    unseen = unseen.filter(position => not see_again(edit server, found, position))
    unseen.is_empty()
  })

  // A record that can no longer be read may have given its place to a damaged one.
  if not all_seen { fail session.Stop.changed }
}

// Returns whether the slot's id, if it has one, was read there once more.
fn see_again(edit server: Session, found: Listing, position: Size) -> Bool {
  id = found.slots[position].id() else return true
  :issues(issues) = read_one(edit server, found, position, []) else return false
  if issues[0].id != id { fail session.Stop.changed }
  true
}

// Reads the list from start to end. Pages shrink until one record fails by itself, and grow again
// once they're past it. That record's slot is left unidentified.
fn sweep(edit server: Session, plan: Plan) -> Listing {
  var found = Listing.new(), page_size: Int = plan.page_size, end_of_failed_page = 0
  while found.slots.size < server.total {
    offset = found.slots.size
    limit = min(page_size, server.total - offset)
    match take server.fetch(Query { offset, limit, fields: copy plan.fields }) {
      :issues(issues) => {
        for issue in take issues { found.push(issue) }
        if found.slots.size >= end_of_failed_page { page_size = min(limit * 2, plan.page_size) }
      }
      :failed(fault) => {
        end_of_failed_page = offset + limit
        if limit == 1 { found.push_unidentified(fault) } else { page_size = limit / 2 }
      }
    }
  }

  found
}

// Repeats `try_to_finish` until it returns true or the rounds run out, and returns its last answer.
fn in_rounds<E>(plan: Plan, try_to_finish: fn() -> Bool fails E) -> Bool {
  var rounds_left: Int = plan.rounds
  loop {
    if try_to_finish() { return true }
    rounds_left -= 1
    if rounds_left == 0 { return false }
    session.rest(plan.timing.pause * pauses_between_rounds)
  }
}

// Asks for just the id of each unidentified slot, and returns whether every id is now known.
fn identify(edit server: Session, edit found: Listing, fields: [Text]) -> Bool {
  for position in 0..found.slots.size {
    :unidentified(fault) = found.slots[position] else continue
    :issues(issues) = read_one(edit server, found, position, []) else continue
    found.put(position, Issue.unread(issues[0].id, fields, fault))
  }

  found.slots.all(slot => slot is :issue(_))
}

// Asks for each missing field by itself, and returns whether there's nothing left to ask for.
fn read_holes(edit server: Session, edit found: Listing, edit history: FaultHistory) -> Bool {
  for position in 0..found.slots.size {
    :issue(known) = found.slots[position] else continue
    if known.holes.is_empty() { continue }
    issue = with_holes_read(edit server, found, position, known, edit history)
    found.put(position, issue)
  }

  not found.slots.any(slot => slot is :issue(issue) and not issue.holes.is_empty())
}

fn with_holes_read(
  edit server: Session,
  found: Listing,
  position: Size,
  known: Issue,
  edit history: FaultHistory,
) -> Issue {
  var issue = Issue { id: known.id, values: known.values }
  for name, earlier_fault in known.holes {
    match read_one(edit server, found, position, [name]) {
      :issues(issues) => {
        if issues[0].id != issue.id { fail session.Stop.changed }
        if issues[0].values.get(name) is some(value) { issue.values[name] = value }
      }
      :failed(fault) => issue.holes[name] = history.add(issue.id, name, earlier_fault, fault)
    }
  }

  issue
}

// How each field has failed so far, starting with the failure of its whole record.
type FaultHistory { by_field: Map<(Id, Text), List<Fault>> = Map() }

// Returns the field's commonest fault, so that a hiccup in the last round isn't blamed for a loss.
fn FaultHistory.add(edit self, id: Id, name: Text, earlier: Fault, latest: Fault) -> Fault {
  edit faults = @by_field.get_or_insert((id, name), [earlier])
  faults.push(latest)
  faults.max_by(fault => faults.count(other => other == fault)) else panic("no faults")
}

// Reads one record, from either direction. Many servers load one record more than they send, to
// see whether there's a next page, so a record can fail because of the one that comes after it.
fn read_one(edit server: Session, found: Listing, position: Size, fields: [Text]) -> Answer {
  forward = server.fetch(server.query_for(position, :asc, fields))
  if forward is :issues(_) { return forward }

  backward = server.fetch(server.query_for(position, :desc, fields))

  // A server that ignores the direction, or miscounts its total, gives some other record.
  if backward is :issues(issues) and found.fits(position, issues[0].id) {
    backward
  } else {
    forward
  }
}
