// Reads everything that a server can still give, by working around its damaged records.
import ./answers { Answers }
import ./api { Query }
import ./gaps
import ./listing { Fault, Id, Issue, Listing, Slot }
import ./pauses { Countdown, Timing }
import ./replies
import ./session { Answer, Session }
import ./stop { Stop }

const pauses_between_rounds = 20

// With the failure of its whole record, that gives each hole three faults, to outvote a hiccup.
const passes_for_a_missing_field = 2

pub type Count = Int where it >= 1

// `rounds` is how many times to come back to something before giving it up as damaged.
pub data Plan {
  fields: List<Text>,
  page_size: Count,
  rounds: Count,
  timing: Timing,
  doubts_the_count: Bool = false,
}

fn Plan.rest_before(self, round: Int) {
  if round > 0 { pauses.rest(@timing.pause * pauses_between_rounds) }
}

// A server that answers one request in three can fail both tries in each round, and pass each
// control. So the last round tries more times in a row.
fn Plan.retries_in(self, round: Int) -> Int {
  if round == @rounds - 1 { @rounds } else { 1 }
}

// A field that's `kept` is left out of the listing, unless it's unread and so a hole.
pub fn crawl(plan: Plan, kept: Answers = Answers.new()) -> Listing {
  // **The whole list.** There's a slot for each issue that the server counted, and a count of 0 is
  // never believed.
  claim if succeeds { replies.counted(result.slots.size) and result.slots.size > 0 }

  // **What the server sent.** Each id is where the server had it, and each field that isn't a hole
  // or kept is as the server sent it for that issue.
  claim if succeeds {
    is_as_sent(result.slots, result.slots.size, plan.fields, kept)
  }

  // **No cost to a neighbor.** An id or a field is missing only if the server failed to give it by
  // itself. That a page failed, or the rest of the record, is never enough. Nor is a 429, unless
  // the field is unread.
  claim if succeeds {
    ids_were_withheld(result.slots) and every name in plan.fields {
      holes_were_withheld(result.slots, name, allows_busy: listing.is_unread(result.slots, name))
    }
  }

  // **Asked first.** A record without an id may get an inferred one, and be patched. So it too was
  // asked for by itself with every field, unread or not.
  claim if succeeds { whole_records_failed(result.slots, plan.fields) }

  // Each request goes through the session, so no failure is believed without its control.
  claim never uses api.Server except [
    Session.open,
    Session.fetch,
    Session.fetch_past_the_count,
    Session.wait_for_an_id,
    Session.wait_for_fields,
  ]

  var server = Session.open(plan.fields, plan.timing)
  spec total = server.total()
  server.wait_for_an_id()

  // What's kept goes by id, so the ids have to be read before it's known what to ask for.
  ids = if kept.is_empty() {
    Listing.new()
  } else {
    sweep(edit server, Plan { ..plan, fields: [] })
  }

  var found = sweep(edit server, plan, ids, kept), history = FaultHistory {}
  for round in 0..plan.rounds {
    invariant server.total() == total and found.slots.size == total
    invariant is_as_sent(found.slots, total, plan.fields, kept)
    invariant server.all_fields == plan.fields and has_only_given_fields(found.slots, server, kept)
    invariant whole_records_failed(found.slots, plan.fields)
    invariant round == 0 or ids_were_withheld(found.slots)

    plan.rest_before(round)
    retries = plan.retries_in(round)
    has_every_id = identify(edit server, edit found, edit history, plan.fields, kept, retries)
    prove has_only_given_fields(found.slots, server, kept)
    if has_every_id { break }
  }

  given = find_given_fields(edit server, edit found, edit history, plan, kept)
  read_given_fields(edit server, edit found, edit history, given, plan, kept)
  prove is_as_sent(found.slots, total, plan.fields, kept)
  prove ids_were_withheld(found.slots) and whole_records_failed(found.slots, plan.fields)
  prove every name in plan.fields { given.has(name) or is_settled(found.slots, name) }
  prove every name in plan.fields {
    holes_were_withheld(found.slots, name, listing.is_unread(found.slots, name))
  } by {
    prove if given.has(name) { holes_were_withheld(found.slots, name, false) }
    prove if not given.has(name) { is_settled(found.slots, name) }
    cases listing.is_unread(found.slots, name)
  }

  // A later run read each hole's id before that hole failed, so the id has to be seen again.
  check_nothing_moved(edit server, found, plan, holes_in: if kept.is_empty() { [] } else { given })
  found.has_uncounted_issues = plan.doubts_the_count and has_uncounted_issues(edit server, plan)
  found
}

// Whether there's a record just past the server's count. If that page keeps failing, the count is
// believed.
fn has_uncounted_issues(edit server: Session, plan: Plan) -> Bool {
  spec query = api.just_past((old server).total())
  claim if succeeds {
    (any api.Server.get(asked) returned :ok(:page(page)) {
      asked == query and page.total == (old server).total() and page.issues.is_empty() != result
    }) or (not result and replies.failed(query, allows_busy: true))
  }

  for round in 0..plan.rounds {
    plan.rest_before(round)
    answer = server.fetch_past_the_count(plan.retries_in(round))
    if answer is :issues(issues) { return not issues.is_empty() }
  }

  false
}

spec fn is_as_sent(slots: [Slot], total: Int, fields: [Text], kept: Answers) -> Bool {
  every position, slot in slots {
    if slot is :issue(issue) {
      replies.listed(issue.id, position, total) and has_sent_fields(issue, fields, kept)
    }
  }
}

spec fn ids_were_withheld(slots: [Slot]) -> Bool {
  every position, slot in slots {
    if slot is :unidentified(_) { replies.withheld(slots, position, [], allows_busy: false) }
  }
}

spec fn whole_records_failed(slots: [Slot], fields: [Text]) -> Bool {
  every position, slot in slots {
    if slot is :unidentified(_) { replies.failed_record(position, fields) }
  }
}

spec fn holes_were_withheld(slots: [Slot], name: Text, allows_busy: Bool) -> Bool {
  every position, slot in slots {
    if slot is :issue(issue) and issue.holes.has(name) {
      replies.withheld(slots, position, [name], allows_busy)
    }
  }
}

spec fn is_hole_in_all(slots: [Slot], name: Text) -> Bool {
  every slot in slots {
    if slot is :issue(issue) { issue.holes.has(name) }
  }
}

spec fn is_hole_in_none(slots: [Slot], name: Text) -> Bool {
  every slot in slots {
    if slot is :issue(issue) { not issue.holes.has(name) }
  }
}

// The field needs no rounds, since no issue has a hole in it, or else it's unread.
spec fn is_settled(slots: [Slot], name: Text) -> Bool {
  is_hole_in_none(slots, name)
    or (is_hole_in_all(slots, name) and holes_were_withheld(slots, name, true))
}

spec fn is_hole_or_kept(slots: [Slot], name: Text, kept: Answers) -> Bool {
  every slot in slots {
    if slot is :issue(issue) { issue.holes.has(name) or kept.holds(issue.id, name) }
  }
}

spec fn has_only_given_fields(slots: [Slot], server: Session, kept: Answers) -> Bool {
  every name in server.all_fields {
    server.has_given([name]) or is_hole_or_kept(slots, name, kept)
  }
}

spec fn has_sent_fields(issue: Issue, fields: [Text], kept: Answers) -> Bool {
  not issue.is_id_inferred and every name in fields {
    kept.holds(issue.id, name)
      or if issue.holes.has(name) {
        not issue.values.has(name)
      } else {
        replies.sent(issue.id, name, issue.values.get(name))
      }
  }
}

// If one issue was deleted and another was filed or restored, some have moved but the total hasn't.
// An issue can then be skipped between two pages, and only where the ids leave room for it. So the
// records on both sides of each such place have to be where they were. So do the issues with
// `holes_in` these fields.
fn check_nothing_moved(edit server: Session, found: Listing, plan: Plan, holes_in: [Text]) {
  var suspects = server.page_ends.filter(position => found.has_room_beside(position))
  for position, slot in found.slots {
    if slot is :issue(issue) and issue.has_hole_in(holes_in) { suspects.add(position) }
  }

  var unseen = suspects.keys()
  for round in 0..plan.rounds {
    plan.rest_before(round)
    retries = plan.retries_in(round)
    unseen = unseen.filter(position => not see_again(edit server, found, position, retries))
    if unseen.is_empty() { return }
  }

  // A record that can no longer be read may have given its place to a damaged one.
  fail Stop.changed
}

// Returns whether the slot's id was read there once more.
fn see_again(edit server: Session, found: Listing, position: Size, retries: Int) -> Bool {
  :issues(issues) = read_one(edit server, found, position, [], retries) else return false
  if found.slots[position].id() != issues[0].id { fail Stop.changed }
  true
}

// Reads the list from start to end. Pages shrink until one record fails by itself, and grow again
// once they're past it. That record's slot is left unidentified, unless `ids` has its id. Where it
// does, only the fields that aren't kept are asked for.
fn sweep(
  edit server: Session,
  plan: Plan,
  ids: Listing = Listing.new(),
  kept: Answers = Answers.new(),
) -> Listing {
  require ids.slots.is_empty() or ids.slots.size == server.total()
  claim server.follows(old server)
  claim if succeeds and server.all_fields == plan.fields {
    has_only_given_fields(result.slots, server, kept)
  }

  claim if succeeds { result.slots.size == server.total() }
  claim if succeeds {
    is_as_swept(result.slots, server.total(), plan.fields, ids, kept)
  }

  claim if succeeds { whole_records_failed(result.slots, plan.fields) }

  var found = Listing.new(), page_size: Int = plan.page_size, end_of_failed_page = 0
  var end_of_stretch = 0
  while found.slots.size < server.total() {
    // What's claimed of the whole list holds of the part that's been read.
    invariant is_as_swept(found.slots, server.total(), plan.fields, ids, kept)
    invariant whole_records_failed(found.slots, plan.fields)
    invariant every name in plan.fields {
      server.has_given([name]) or is_hole_or_kept(found.slots, name, kept)
    }

    invariant server.follows(old server) and end_of_stretch <= server.total()
    invariant is_stretch(ids, found.slots.size, end_of_stretch, plan.fields, kept)

    offset = found.slots.size
    listed_id = ids.id_at(offset)
    fields = if listed_id is some(id) { kept.missing(id, plan.fields) } else { copy plan.fields }
    if listed_id is some(id) and fields.is_empty() {
      found.push(Issue { id })
      continue
    }

    if offset >= end_of_stretch {
      end_of_stretch = if ids.slots.is_empty() {
        server.total()
      } else {
        stretch_end(ids, offset, plan.fields, kept)
      }
    }

    limit = min(page_size, end_of_stretch - offset)
    match take server.fetch(Query { offset, limit, fields: copy fields }) {
      :issues(issues) => {
        spec before = found.slots
        spec page = issues
        push_page(edit found, issues, ids)

        prove every at, slot in found.slots {
          if at < offset {
            identical(slot, before[at])
          } else {
            slot is :issue(issue) and identical(issue, page[at - offset])
          }
        }

        if found.slots.size >= end_of_failed_page {
          page_size = min(max(page_size, limit * 2), plan.page_size)
        }
      }
      :failed(fault) => {
        end_of_failed_page = offset + limit
        if limit != 1 {
          page_size = limit / 2
        } else if listed_id is some(id) {
          found.push(without_answers(id, plan.fields, kept, fault))
        } else {
          found.push_unidentified(fault)
        }
      }
    }
  }

  found
}

fn push_page(edit found: Listing, take issues: List<Issue>, ids: Listing) {
  claim if succeeds { has_pushed((old found).slots, found.slots, old issues, ids) }

  for issue in take issues {
    if ids.id_at(found.slots.size) is some(id) and issue.id != id { fail Stop.changed }
    found.push(issue)
  }
}

spec fn has_pushed(before: [Slot], after: [Slot], issues: [Issue], ids: Listing) -> Bool {
  after.size == before.size + issues.size and every at, slot in after {
    if at < before.size {
      identical(slot, before[at])
    } else {
      slot is :issue(issue)
        and identical(issue, issues[at - before.size])
        and (ids.id_at(at) is none or ids.id_at(at) == issue.id)
    }
  }
}

// Like `is_as_sent`, except that an id may have come from `ids`.
spec fn is_as_swept(
  slots: [Slot],
  total: Int,
  fields: [Text],
  ids: Listing,
  kept: Answers,
) -> Bool {
  every position, slot in slots {
    if slot is :issue(issue) {
      (replies.listed(issue.id, position, total) or ids.id_at(position) == issue.id)
        and has_sent_fields(issue, fields, kept)
    }
  }
}

// Returns where the issues from `start` on stop needing the same fields, which one page can ask
// for. A record without an id goes by itself, since some of it may be kept.
fn stretch_end(ids: Listing, start: Size, fields: [Text], kept: Answers) -> Size {
  require start < ids.slots.size
  claim start < result <= ids.slots.size and is_stretch(ids, start, result, fields, kept)

  first = ids.id_at(start) else return start + 1
  needed = kept.missing(first, fields)
  for position in start + 1..ids.slots.size {
    id = ids.id_at(position) else return position
    if kept.missing(id, fields) != needed { return position }
  }

  ids.slots.size
}

// What's kept for one of these issues is kept for each later one.
spec fn is_stretch(ids: Listing, start: Int, end: Int, fields: [Text], kept: Answers) -> Bool {
  every later in start..end {
    every earlier in start..later {
      if ids.id_at(earlier) is some(first) {
        ids.id_at(later) is some(second)
          and every name in fields { kept.holds(first, name) == kept.holds(second, name) }
      }
    }
  }
}

// An issue with a hole in each field that isn't kept.
fn without_answers(id: Id, fields: [Text], kept: Answers, fault: Fault) -> Issue {
  claim result.id == id and not result.is_id_inferred and result.values.is_empty()
  claim every name in fields { result.holes.has(name) or kept.holds(id, name) }

  Issue.unread(id, kept.missing(id, fields), fault)
}

// Asks for just the id of each unidentified slot, and returns whether every id is now known.
fn identify(
  edit server: Session,
  edit found: Listing,
  edit history: FaultHistory,
  fields: [Text],
  kept: Answers,
  retries: Int,
) -> Bool {
  require found.slots.size == server.total()
  claim server.follows(old server) and found.slots.size == (old found).slots.size
  claim has_only_identified(old found, found, fields, kept)

  claim if succeeds { ids_were_withheld(found.slots) }

  for position in 0..found.slots.size {
    invariant found.slots.size == (old found).slots.size and server.follows(old server)

    // Each slot that's been passed, and still has no id, was asked for in this round.
    invariant every at in 0..position {
      if found.slots[at] is :unidentified(_) { replies.withheld(found.slots, at, [], false) }
    }

    :unidentified(earlier_fault) = found.slots[position] else continue
    match read_one(edit server, found, position, [], retries) {
      :issues(issues) =>
        found.put(position, without_answers(issues[0].id, fields, kept, earlier_fault))
      :failed(fault) => found.blame(position, history.add(position, "id", earlier_fault, fault))
    }
  }

  found.slots.all(slot => slot is :issue(_))
}

spec fn has_only_identified(
  before: Listing,
  after: Listing,
  fields: [Text],
  kept: Answers,
) -> Bool {
  after.slots.size == before.slots.size and every at, slot in after.slots {
    identical(slot, before.slots[at])
      or (slot is :unidentified(_) and before.slots[at] is :unidentified(_))
      or (slot is :issue(issue)
        and replies.listed(issue.id, at, after.slots.size)
        and not issue.is_id_inferred
        and issue.values.is_empty()
        and every name in fields { issue.holes.has(name) or kept.holds(issue.id, name) })
  }
}

// Returns the needed fields that some record gives. The others that are needed are unread.
fn find_given_fields(
  edit server: Session,
  edit found: Listing,
  edit history: FaultHistory,
  plan: Plan,
  kept: Answers,
) -> List<Text> {
  require found.slots.size == server.total()
  proved require server.all_fields == plan.fields
    and has_only_given_fields(found.slots, server, kept)
  claim server.follows(old server) and found.slots.size == (old found).slots.size
  claim if succeeds { has_only_filled_holes_unless_kept(old found, found, kept) }
  claim if succeeds {
    every name in result { server.has_given([name]) }
  }

  claim if succeeds {
    every name in plan.fields { result.has(name) or is_settled(found.slots, name) }
  }

  if not found.slots.any(slot => slot is :issue(_)) { return [] }
  needed = needed_fields(found, plan.fields, kept)
  missing = seek_fields(edit server, edit found, edit history, needed, plan)
  spec after_the_passes = found
  ask_kept_issues(edit server, edit found, missing, kept)
  prove every name in missing { holes_were_withheld(found.slots, name, true) }
  prove every name in plan.fields {
    needed.has(name) or is_hole_in_none(after_the_passes.slots, name)
  }

  prove every name in plan.fields { needed.has(name) or is_hole_in_none(found.slots, name) }

  given = needed.filter(name => server.gives(name))
  prove every name in needed {
    given.has(name) or (missing.has(name) and not server.has_given([name]))
  }

  prove every name in needed { given.has(name) or is_hole_in_all(found.slots, name) }
  prove every name in needed { given.has(name) or is_settled(found.slots, name) }
  if given.is_empty() and needed == plan.fields { server.check_is_available() }
  given
}

// The fields for which some issue has no answer, counting those whose ids will be inferred.
fn needed_fields(found: Listing, fields: [Text], kept: Answers) -> List<Text> {
  claim every name in fields { result.has(name) or is_hole_in_none(found.slots, name) }
  claim every name in result { fields.has(name) }

  with_holes = found.fields_with_holes()
  inferred = gaps.inferable_ids(found)
  fields.filter(name => with_holes.has(name) or inferred.any(id => not kept.has(id, name)))
}

// Waits for the fields that no record has given, and returns those that didn't come. The wait
// outlasts any hiccup, so it's then enough to ask for each of their holes with no retries.
fn seek_fields(
  edit server: Session,
  edit found: Listing,
  edit history: FaultHistory,
  needed: [Text],
  plan: Plan,
) -> List<Text> {
  require found.slots.size == server.total()
  claim server.follows(old server) and has_only_filled_holes(old found, found)
  claim if succeeds { fills_only_given(old found, found, result, server) }
  claim if succeeds {
    every name in needed { result.has(name) or server.has_given([name]) }
  }

  claim if succeeds {
    every name in result {
      needed.has(name) and holes_were_withheld(found.slots, name, true)
    }
  }

  server.wait_for_fields(needed, plan.retries_in(plan.rounds - 1))

  missing = needed.filter(name => not server.gives(name))
  spec after_the_wait = server
  for pass in 0..passes_for_a_missing_field {
    invariant server.follows(after_the_wait) and found.slots.size == server.total()
    invariant has_only_filled_holes(old found, found)
    invariant fills_only_given(old found, found, missing, server)
    invariant pass == 0 or every name in missing { holes_were_withheld(found.slots, name, true) }

    _ = read_holes(edit server, edit found, edit history, missing, retries: 0)
  }

  missing
}

// A field is unread only if no record gives it, so the issues whose answers are kept get their
// turn too. If they all fail, it becomes a hole in each of them.
fn ask_kept_issues(edit server: Session, edit found: Listing, names: [Text], kept: Answers) {
  require found.slots.size == server.total()
  proved require every name in names {
    server.has_given([name]) or is_hole_or_kept(found.slots, name, kept)
  }

  claim server.follows(old server) and has_only_added_holes(old found, found, names, kept)
  claim if succeeds {
    every name in names {
      server.has_given([name]) or is_hole_in_all(found.slots, name)
    }
  }

  for name in names {
    invariant server.follows(old server) and has_only_added_holes(old found, found, names, kept)

    if server.gives(name) { continue }
    faults = faults_outside_holes(edit server, found, name) else continue
    found.add_holes(name, faults)
  }
}

// Asks for a field in each issue that has no hole for it, and returns none as soon as one answers.
fn faults_outside_holes(edit server: Session, found: Listing, name: Text) -> Map<Size, Fault>? {
  require found.slots.size == server.total()
  claim server.follows(old server)
  claim if succeeds and result is none { server.has_given([name]) }
  claim if succeeds and result is some(faults) {
    were_withheld(faults, found.slots, name)
      and every at, slot in found.slots { has_failed(slot, name, faults.has(at)) }
  }

  var faults = Map<Size, Fault>()
  for pass in 0..passes_for_a_missing_field {
    invariant pass == 0 or every at, slot in found.slots { has_failed(slot, name, faults.has(at)) }

    for position, slot in found.slots {
      invariant every at in 0..position { has_failed(found.slots[at], name, faults.has(at)) }

      :issue(issue) = slot else continue
      if issue.holes.has(name) { continue }
      :failed(fault) = read_one(edit server, found, position, [name], retries: 0) else return none
      faults[position] = fault
    }
  }

  faults
}

spec fn were_withheld(faults: Map<Size, Fault>, slots: [Slot], name: Text) -> Bool {
  every position, _ in faults { replies.withheld(slots, position, [name], allows_busy: true) }
}

spec fn has_failed(slot: Slot, name: Text, has_fault: Bool) -> Bool {
  if slot is :issue(issue) { issue.holes.has(name) or has_fault } else { true }
}

// Each new hole is in one of these fields, was withheld, and has a kept answer.
spec fn has_only_added_holes(
  before: Listing,
  after: Listing,
  names: [Text],
  kept: Answers,
) -> Bool {
  after.slots.size == before.slots.size and every at, slot in after.slots {
    identical(slot, before.slots[at])
      or (slot is :issue(issue)
        and before.slots[at] is :issue(known)
        and listing.differs_only_in_holes(known, issue)
        and every name: Text {
          issue.holes.has(name) == known.holes.has(name)
            or (issue.holes.has(name)
              and names.has(name)
              and kept.holds(issue.id, name)
              and replies.withheld(before.slots, at, [name], allows_busy: true))
        })
  }
}

// Fills the holes in these fields that can be filled.
fn read_given_fields(
  edit server: Session,
  edit found: Listing,
  edit history: FaultHistory,
  given: [Text],
  plan: Plan,
  kept: Answers,
) {
  require found.slots.size == server.total()
  proved require every name in given { server.has_given([name]) }
  claim server.follows(old server) and has_only_filled_holes(old found, found)
  claim if succeeds { fills_only_given(old found, found, given, server) }
  claim if succeeds {
    every name in given { holes_were_withheld(found.slots, name, false) }
  }

  wait_for_content(edit server, edit found, edit history, given, plan.timing, kept)
  for round in 0..plan.rounds {
    invariant server.follows(old server) and has_only_filled_holes(old found, found)
    invariant fills_only_given(old found, found, given, server)
    invariant round == 0 or every name in given { holes_were_withheld(found.slots, name, false) }

    plan.rest_before(round)
    if read_holes(edit server, edit found, edit history, given, plan.retries_in(round)) { break }
  }
}

// A field that has only come empty may be down for just the issues that have something in it, and
// no control can tell. So its holes are asked for until some record gives something, or the longest
// outage would be over.
fn wait_for_content(
  edit server: Session,
  edit found: Listing,
  edit history: FaultHistory,
  given: [Text],
  timing: Timing,
  kept: Answers,
) {
  require found.slots.size == server.total()
  claim server.follows(old server) and has_only_filled_holes(old found, found)
  claim if succeeds { fills_only_given(old found, found, given, server) }

  var countdown = Countdown(timing), names = doubted_fields(server, found, given)
  while not names.is_empty() and countdown.time_left() > 0s {
    invariant server.follows(old server) and has_only_filled_holes(old found, found)
    invariant fills_only_given(old found, found, given, server)
    invariant every name in names { given.has(name) }

    _ = read_holes(edit server, edit found, edit history, names, retries: 1)
    for name in doubted_fields(server, found, names) {
      ask_for_kept_content(edit server, found, name, kept, countdown)
    }

    names = doubted_fields(server, found, names)
    if names.is_empty() { return }
    Log.line("waiting for the server: no record gives anything in its {names[0]}")
    countdown.rest()
  }
}

// The fields that have holes, and have only come empty.
fn doubted_fields(server: Session, found: Listing, names: [Text]) -> List<Text> {
  claim every name in result { names.has(name) }

  with_holes = found.fields_with_holes()
  names.filter(name => with_holes.has(name) and not server.has_content(name))
}

// Asks for a field in the issues for which something is kept in it, until one gives something.
fn ask_for_kept_content(
  edit server: Session,
  found: Listing,
  name: Text,
  kept: Answers,
  countdown: Countdown,
) {
  require found.slots.size == server.total()
  claim server.follows(old server)

  for position, slot in found.slots {
    id = slot.id() else continue
    if kept.get(id, name) is some(:value(value)) and not listing.is_blank(value) {
      _ = read_one(edit server, found, position, [name], retries: 1)
      if server.has_content(name) or countdown.time_left() == 0s { return }
    }
  }
}

// Asks for each hole in these fields by itself, and returns whether there's none left.
fn read_holes(
  edit server: Session,
  edit found: Listing,
  edit history: FaultHistory,
  names: [Text],
  retries: Int,
) -> Bool {
  require found.slots.size == server.total()
  claim server.follows(old server) and found.slots.size == (old found).slots.size
  claim has_only_filled_holes(old found, found)
  claim if succeeds { fills_only_given(old found, found, names, server) }

  claim if succeeds {
    every name in names {
      holes_were_withheld(found.slots, name, not (old server).has_given([name]))
    }
  }

  for position in 0..found.slots.size {
    invariant found.slots.size == (old found).slots.size and server.follows(old server)
    invariant fills_only_given(old found, found, names, server)
    invariant every at in 0..position {
      if found.slots[at] is :issue(issue) {
        every name in names {
          if issue.holes.has(name) {
            replies.withheld(found.slots, at, [name], not (old server).has_given([name]))
          }
        }
      }
    }

    :issue(known) = found.slots[position] else continue
    if not known.has_hole_in(names) { continue }
    issue = with_holes_read(edit server, found, position, known, edit history, names, retries)
    found.put(position, issue)
  }

  not found.slots.any(slot => slot is :issue(issue) and issue.has_hole_in(names))
}

fn with_holes_read(
  edit server: Session,
  found: Listing,
  position: Size,
  known: Issue,
  edit history: FaultHistory,
  names: [Text],
  retries: Int,
) -> Issue {
  require position < found.slots.size == server.total()
  claim server.follows(old server)
  claim if succeeds {
    only_fills_holes(known, result) and only_fills_given(known, result, names, server)
  }

  claim if succeeds {
    every name in names {
      if result.holes.has(name) {
        replies.withheld(found.slots, position, [name], not (old server).has_given([name]))
      }
    }
  }

  var issue = Issue { id: known.id, values: known.values }
  for name, earlier_fault in known.holes {
    invariant server.follows(old server) and issue.id == known.id and not issue.is_id_inferred
    invariant every other in names {
      if issue.holes.has(other) {
        replies.withheld(found.slots, position, [other], not (old server).has_given([other]))
      }
    }

    invariant every other: Text {
      if known.holes.has(other) and not _rest.has(other) {
        is_hole_or_sent(known, issue, other)
          and (issue.holes.has(other) or (names.has(other) and server.has_given([other])))
      } else {
        not issue.holes.has(other) and identical(issue.values.get(other), known.values.get(other))
      }
    }

    if not names.has(name) {
      issue.holes[name] = earlier_fault
      continue
    }

    match read_one(edit server, found, position, [name], retries) {
      :issues(issues) => {
        if issues[0].id != issue.id { fail Stop.changed }
        if issues[0].values.get(name) is some(value) { issue.values[name] = value }
      }
      :failed(fault) => issue.holes[name] = history.add(position, name, earlier_fault, fault)
    }
  }

  issue
}

spec fn has_only_filled_holes(before: Listing, after: Listing) -> Bool {
  after.slots.size == before.slots.size and every at, slot in after.slots {
    identical(slot, before.slots[at])
      or (slot is :issue(issue)
        and before.slots[at] is :issue(known)
        and only_fills_holes(known, issue))
  }
}

spec fn has_only_filled_holes_unless_kept(before: Listing, after: Listing, kept: Answers) -> Bool {
  after.slots.size == before.slots.size and every at, slot in after.slots {
    identical(slot, before.slots[at])
      or (slot is :issue(issue)
        and before.slots[at] is :issue(known)
        and issue.id == known.id
        and (known.is_id_inferred or not issue.is_id_inferred)
        and every name: Text {
          kept.holds(issue.id, name) or only_fills_hole(known, issue, name)
        })
  }
}

spec fn only_fills_holes(known: Issue, issue: Issue) -> Bool {
  issue.id == known.id
    and not issue.is_id_inferred
    and every name: Text { only_fills_hole(known, issue, name) }
}

spec fn only_fills_hole(known: Issue, issue: Issue, name: Text) -> Bool {
  if known.holes.has(name) {
    is_hole_or_sent(known, issue, name)
  } else {
    not issue.holes.has(name) and identical(issue.values.get(name), known.values.get(name))
  }
}

spec fn fills_only_given(before: Listing, after: Listing, names: [Text], server: Session) -> Bool {
  every at, slot in after.slots {
    if slot is :issue(issue) and before.slots.get(at) is some(:issue(known)) {
      only_fills_given(known, issue, names, server)
    }
  }
}

spec fn only_fills_given(known: Issue, issue: Issue, names: [Text], server: Session) -> Bool {
  every name, _ in known.holes {
    issue.holes.has(name) or (names.has(name) and server.has_given([name]))
  }
}

spec fn is_hole_or_sent(known: Issue, issue: Issue, name: Text) -> Bool {
  known.values.has(name)
    or if issue.holes.has(name) {
      not issue.values.has(name)
    } else {
      replies.sent(issue.id, name, issue.values.get(name))
    }
}

// How each field or id has failed so far, starting with the failure of its whole record.
type FaultHistory { by_field: Map<(Size, Text), List<Fault>> = Map() }

// Returns the field's commonest fault, so that a hiccup in the last round isn't blamed for a loss.
fn FaultHistory.add(edit self, position: Size, name: Text, earlier: Fault, latest: Fault) -> Fault {
  edit faults = @by_field.get_or_insert((position, name), [earlier])
  faults.push(latest)
  faults.max_by(fault => faults.count(other => other == fault)) else panic("no faults")
}

// Reads one record, from either direction. Many servers load one record more than they send, to
// see whether there's a next page, so a record can fail because of the one that comes after it.
fn read_one(
  edit server: Session,
  found: Listing,
  position: Size,
  fields: [Text],
  retries: Int,
) -> Answer {
  require position < found.slots.size == server.total()
  claim server.follows(old server)
  claim if succeeds and result is :failed(_) {
    replies.withheld(found.slots, position, fields, not (old server).has_given(fields))
  }

  claim if succeeds and result is :issues(_) { server.has_given(fields) }
  claim if succeeds and result is :issues(issues) {
    issues.first() is some(issue)
      and replies.listed(issue.id, position, server.total())
      and every name in fields { replies.sent(issue.id, name, issue.values.get(name)) }
  }

  forward = server.fetch(server.query_for(position, :asc, fields), retries)
  if forward is :issues(_) { return forward }

  backward = server.fetch(server.query_for(position, :desc, fields), retries)

  // A server that ignores the direction, or miscounts its total, gives some other record.
  if backward is :issues(issues) and found.fits(position, issues[0].id) {
    backward
  } else {
    forward
  }
}
