// Reads everything that a server can still give, by working around its damaged records.
import ./answers { Answers }
import ./api { Query }
import ./gaps
import ./listing { Fault, Id, Issue, Listing, Slot }
import ./pauses { Countdown, Timing }
import ./replies
import ./session { Answer, Session }
import ./stop { Stop }

part crawl/sweep
part crawl/missing_ids
part crawl/doubtful_fields
part crawl/holes
part crawl/final_checks
part crawl/specs

const pauses_between_rounds = 20

pub type Count = Int where it >= 1

pub data Plan {
  fields: List<Text>,
  page_size: Count,
  rounds: Count,  // How many times to come back to something before giving it up as damaged.
  timing: Timing,

  // Whether to end by asking for the record just past the server's count, which may be too low.
  // That's for the tracker, whose list decides what's in the archive. The mirror only patches.
  looks_past_the_count: Bool = false,
}

fn Plan.rest_before(self, round: Int) {
  if round > 0 { pauses.rest(@timing.pause * pauses_between_rounds) }
}

// A server that answers one request in three can fail both tries in each round, and pass each
// control. So the last round tries more times in a row.
fn Plan.retries_in(self, round: Int) -> Int {
  if round == @rounds - 1 { @rounds } else { 1 }
}

// What a crawl found. Only a crawl can say that the server sent a record just past its count, which
// has no slot in the listing.
pub type Reading { pub listing: Listing, pub readonly has_uncounted_issues: Bool }

pub fn Reading.empty() -> Reading {
  Reading { listing: Listing.new(), has_uncounted_issues: false }
}

// A crawl after its sweep, which has left a slot in `found` for each issue. The later steps go back
// for the ids and the fields that are missing there.
type Crawl {
  plan: read Plan,
  kept: read Answers,
  server: Session,
  found: Listing,
  history: FaultHistory = FaultHistory {},
}
  claim @found.slots.size == @server.total() and @server.all_fields == @plan.fields

// A field that's `kept` is left out of the listing, unless it's unread and so a hole.
pub fn crawl(plan: Plan, kept: Answers = Answers.new()) -> Reading {
  // **The whole list.** There's a slot for each issue that the server counted, and a count of 0 is
  // never believed.
  claim if succeeds {
    replies.counted(result.listing.slots.size) and result.listing.slots.size > 0
  }

  // **What the server sent.** Each id is where the server had it, and each field that isn't a hole
  // or kept is as the server sent it for that issue.
  claim if succeeds {
    is_as_sent(result.listing.slots, result.listing.slots.size, plan.fields, kept)
  }

  // **No cost to a neighbor.** An id or a field is missing only if the server failed to give it by
  // itself. That a page failed, or the rest of the record, is never enough. Nor is a 429, unless
  // the field is unread.
  claim if succeeds {
    ids_were_withheld(result.listing.slots) and every name in plan.fields {
      holes_were_withheld(
        result.listing.slots,
        name,
        allows_busy: listing.is_unread(result.listing.slots, name),
      )
    }
  }

  // **Asked first.** A record without an id may get an inferred one, and be patched. So it too was
  // asked for by itself with every field, unread or not.
  claim if succeeds { whole_records_failed(result.listing.slots, plan.fields) }

  // Each request goes through the session, so no failure is believed without its control.
  claim never uses api.Server except [
    Session.open,
    Session.fetch,
    Session.fetch_past_the_count,
    Session.wait_for_an_id,
    Session.wait_for_fields,
  ]

  var server = Session.open(plan.fields, plan.timing)
  spec total = server.total()
  server.wait_for_an_id()

  swept = if kept.is_empty() {
    sweep_all(edit server, plan.page_size, plan.fields)
  } else {
    // What's kept goes by id, so the ids have to be read before it's known what to ask for.
    ids = sweep_all(edit server, plan.page_size, fields: [])
    sweep_unkept(edit server, plan, ids, kept)
  }

  var state = Crawl { plan, kept, server, found: swept }
  prove is_as_sent(state.found.slots, total, plan.fields, kept)
  prove has_only_given_fields(state.found.slots, state.server, kept)
  state.read_missing_ids()
  prove is_as_sent(state.found.slots, total, plan.fields, kept)
  prove whole_records_failed(state.found.slots, plan.fields)
  prove has_only_given_fields(state.found.slots, state.server, kept)

  given = state.find_given_fields()
  state.read_given_fields(given)
  prove is_as_sent(state.found.slots, total, plan.fields, kept)
  prove ids_were_withheld(state.found.slots)
    and whole_records_failed(state.found.slots, plan.fields)
  prove every name in plan.fields { given.has(name) or is_settled(state.found.slots, name) }
  prove every name in plan.fields {
    holes_were_withheld(state.found.slots, name, listing.is_unread(state.found.slots, name))
  } by {
    prove if given.has(name) { holes_were_withheld(state.found.slots, name, false) }
    prove if not given.has(name) { is_settled(state.found.slots, name) }
    cases listing.is_unread(state.found.slots, name)
  }

  // A later run read each hole's id before that hole failed, so the id has to be seen again.
  state.check_nothing_moved(holes_in: if kept.is_empty() { [] } else { given })
  has_uncounted_issues = plan.looks_past_the_count and state.finds_uncounted_issues()
  Reading { listing: take state.found, has_uncounted_issues }
}

// An issue with a hole in each field that isn't kept.
fn without_answers(id: Id, fields: [Text], kept: Answers, fault: Fault) -> Issue {
  claim result.id == id and not result.is_id_inferred and result.values.is_empty()
  claim every name in fields { result.holes.has(name) or kept.holds(id, name) }

  Issue.unread(id, kept.missing(id, fields), fault)
}

// How each field or id has failed so far, starting with the failure of its whole record.
type FaultHistory { by_field: Map<(Size, Text), List<Fault>> = Map() }

// Returns the field's commonest fault, so that a hiccup in the last round isn't blamed for a loss.
fn FaultHistory.add(edit self, position: Size, name: Text, earlier: Fault, latest: Fault) -> Fault {
  edit faults = @by_field.get_or_insert((position, name), [earlier])
  faults.push(latest)
  faults.max_by(fault => faults.count(other => other == fault)) else panic("no faults")
}

// Reads one record, from either direction. Many servers load one record more than they send, to
// see whether there's a next page, so a record can fail because of the one that comes after it.
fn read_one(
  edit server: Session,
  found: Listing,
  position: Size,
  fields: [Text],
  retries: Int,
) -> Answer {
  require position < found.slots.size == server.total()
  claim server.follows(old server)
  claim if succeeds and result is :failed(_) {
    replies.withheld(found.slots, position, fields, not (old server).has_given(fields))
  }

  claim if succeeds and result is :issues(_) { server.has_given(fields) }
  claim if succeeds and result is :issues(issues) {
    issues.first() is some(issue)
      and replies.listed(issue.id, position, server.total())
      and every name in fields { replies.sent(issue.id, name, issue.values.get(name)) }
  }

  forward = server.fetch(server.query_for(position, :asc, fields), retries)
  if forward is :issues(_) { return forward }

  backward = server.fetch(server.query_for(position, :desc, fields), retries)

  // A server that ignores the direction, or miscounts its total, gives some other record.
  if backward is :issues(issues) and found.fits(position, issues[0].id) {
    backward
  } else {
    forward
  }
}
