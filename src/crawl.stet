// Reads everything that a server can still give, by working around its damaged records.
import ./api { Query }
import ./listing { Fault, Id, Issue, Listing }
import ./session { Answer, Session, Timing }

const pauses_between_rounds = 20

pub type Count = Int where it >= 1

// `rounds` is how many times to come back to something before giving it up as damaged.
pub data Plan { fields: List<Text>, page_size: Count, rounds: Count, timing: Timing }

pub fn crawl(plan: Plan) -> Listing {
  var server = Session.open(plan.fields, plan.timing)

  // This also sights the newest record that can be read, for `check_nothing_moved`.
  server.find_controls([[]])

  var found = sweep(edit server, plan)
  _ = in_rounds(
    plan,
    0,
    server.total,
    position => identify(edit server, edit found, position, plan.fields),
  )

  if found.slots.any(slot => slot is :issue(_)) {
    server.find_controls(plan.fields.map(name => [name]))
  }

  var history = FaultHistory {}
  _ = in_rounds(
    plan,
    0,
    server.total,
    position => read_holes(edit server, edit found, position, edit history),
  )

  check_nothing_moved(edit server, found, plan)
  found
}

// If one issue was deleted and another was filed, the later ones have moved but the total hasn't.
// Issues only move toward the start. So if the first record that was seen is still in its place, no
// earlier one has moved, and only the few after it have to be checked one by one.
fn check_nothing_moved(edit server: Session, found: Listing, plan: Plan) {
  first = server.first_seen else return
  if found.slots[first.position].id() != first.id { fail session.Stop.changed }

  // A record that can no longer be read may have given its place to a damaged one.
  all_seen = in_rounds(
    plan,
    first.position,
    server.total,
    position => see_again(edit server, found, position),
  )
  if not all_seen { fail session.Stop.changed }
}

// Returns whether the slot's id, if it has one, was read there once more.
fn see_again(edit server: Session, found: Listing, position: Size) -> Bool {
  id = found.slots[position].id() else return true
  :issues(issues) = read_one(edit server, found, position, []) else return false
  if issues[0].id != id { fail session.Stop.changed }
  true
}

// Reads the list from start to end. Pages shrink until one record fails by itself, and grow again
// once they're past it. That record's slot is left unidentified.
fn sweep(edit server: Session, plan: Plan) -> Listing {
  var found = Listing.new(), page_size: Int = plan.page_size, end_of_failed_page = 0
  while found.slots.size < server.total {
    offset = found.slots.size
    limit = min(page_size, server.total - offset)
    match take server.fetch(Query { offset, limit, fields: copy plan.fields }) {
      :issues(issues) => {
        for issue in take issues { found.push(issue) }
        if found.slots.size >= end_of_failed_page { page_size = min(limit * 2, plan.page_size) }
      }
      :failed(fault) => {
        end_of_failed_page = offset + limit
        if limit == 1 { found.push_unidentified(fault) } else { page_size = limit / 2 }
      }
    }
  }

  found
}

// Calls `try_to_finish` on each position, and in later rounds on those where it returned false.
// Returns whether all of them were finished.
fn in_rounds<E>(
  plan: Plan,
  start: Size,
  end: Size,
  try_to_finish: fn(Size) -> Bool fails E,
) -> Bool {
  var unfinished = List.filled_by(end - start, index => Size(start + index))
  for round in 0..plan.rounds {
    if unfinished.is_empty() { break }
    if round > 0 { session.rest(plan.timing.pause * pauses_between_rounds) }
    unfinished = unfinished.filter(position => not try_to_finish(position))
  }

  unfinished.is_empty()
}

// Asks for just the id of an unidentified slot, and returns whether its id is now known.
fn identify(edit server: Session, edit found: Listing, position: Size, fields: [Text]) -> Bool {
  :unidentified(fault) = found.slots[position] else return true
  :issues(issues) = read_one(edit server, found, position, []) else return false
  found.put(position, Issue.unread(issues[0].id, fields, fault))
  true
}

// Asks for each missing field by itself, and returns whether there's nothing left to ask for.
fn read_holes(
  edit server: Session,
  edit found: Listing,
  position: Size,
  edit history: FaultHistory,
) -> Bool {
  :issue(known) = found.slots[position] else return true
  if known.holes.is_empty() { return true }

  var issue = Issue { id: known.id, values: known.values }
  for name, earlier_fault in known.holes {
    match read_one(edit server, found, position, [name]) {
      :issues(issues) => {
        if issues[0].id != issue.id { fail session.Stop.changed }
        if issues[0].values.get(name) is some(value) { issue.values[name] = value }
      }
      :failed(fault) => issue.holes[name] = history.add(issue.id, name, earlier_fault, fault)
    }
  }

  is_whole = issue.holes.is_empty()
  found.put(position, issue)
  is_whole
}

// How each field has failed so far, starting with the failure of its whole record.
type FaultHistory { by_field: Map<(Id, Text), List<Fault>> = Map() }

// Returns the field's commonest fault, so that a hiccup in the last round isn't blamed for a loss.
fn FaultHistory.add(edit self, id: Id, name: Text, earlier: Fault, latest: Fault) -> Fault {
  edit faults = @by_field.get_or_insert((id, name), [earlier])
  faults.push(latest)
  faults.max_by(fault => faults.count(other => other == fault)) else panic("no faults")
}

// Reads one record, from either direction. Many servers load one record more than they send, to
// see whether there's a next page, so a record can fail because of the one that comes after it.
fn read_one(edit server: Session, found: Listing, position: Size, fields: [Text]) -> Answer {
  forward = server.fetch(server.query_for(position, :asc, fields))
  if forward is :issues(_) { return forward }

  backward = server.fetch(server.query_for(position, :desc, fields))

  // A server that ignores the direction, or miscounts its total, gives some other record.
  if backward is :issues(issues) and found.fits(position, issues[0].id) {
    backward
  } else {
    forward
  }
}
