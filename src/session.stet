// Tells a request's own failure from the server's. After a request fails, nothing else is asked
// until a control request works, which is for a record that has been given before. So however long
// an outage lasts, it counts against at most one request.
//
// A cache may repeat any reply that it has seen. So each check needs the answer to a request that
// has never been answered before.
import ./api { Direction, Failure, Page, Query, Reply, Server }
import ./listing { Fault, Issue }
import ./pauses { Countdown, Timing, rest }
import ./replies
import ./session/count
import ./session/retries { ask, ask_until, was_ignored, was_unsent }
import ./stop { Stop }
import ./witnesses { Witness, Witnesses }

// Between two waits, a search for a witness goes past this many records that fail.
const most_failed_records = 16

pub type Answer = issues(List<Issue>) | failed(Fault)

pub type Session {
  pub readonly timing: Timing,
  pub readonly total: Size,
  pub readonly all_fields: List<Text>,

  // When the latest query ended, and whether its control failed too.
  latest_end: MonotonicTime,
  was_down: Bool = false,

  // Whether a query for fields got 429s for the whole patience, though one without fields worked.
  is_busy_for_a_field: Bool = false,

  // The positions of the first and the last record of each page that was given.
  pub readonly page_ends: Set<Size> = Set(),

  // The records that have given each field, by the fields of their controls: `[name]`, or `[]` for
  // the id.
  witnesses: Map<List<Text>, Witnesses> = Map(),

  // How many failures have been checked, so that a query's fields can take turns.
  checks: Size = 0,
  empty_pages: Size = 0,  // How many have been used as controls.

  // How each query last failed, while some of its fields hadn't been given.
  failures: Map<Query, Failure> = Map(),
}

pub spec fn Session.has_given(self, fields: [Text]) -> Bool {
  if fields.size == 1 {
    @witnesses.has(fields)
  } else {
    every name in fields { @witnesses.has([name]) }
  }
}

// It's the same list, and whatever the server had given, it still has.
pub spec fn Session.follows(self, earlier: Session) -> Bool {
  @total == earlier.total and @all_fields == earlier.all_fields and every fields: List<Text> {
    if earlier.witnesses.get(fields) is some(known) {
      @witnesses.get(fields) is some(now) and (now.has_content or not known.has_content)
    }
  }
}

// The query is for just this field of one record, and some other record has given that field.
spec fn Session.has_witness_for(self, query: Query, name: Text) -> Bool {
  query.limit == 1
    and query.offset < @total
    and query.fields == [name]
    and @witnesses.get([name]) is some(known)
    and not known.is_only(
      if query.direction == :asc { query.offset } else { @total - 1 - query.offset }
    )
}

// Only a field that no record has given can fail by a 429.
pub spec fn Session.allows_busy(self, fields: [Text]) -> Bool { not @has_given(fields) }

pub fn Session.open(fields: [Text], timing: Timing) -> Session {
  claim if succeeds { replies.counted(result.total) and result.total > 0 }
  claim if succeeds { result.all_fields == fields }

  total = count.find_total(timing)
  Session { timing, total, all_fields: fields, latest_end: Clock.monotonic() }
}

// Returns `:failed` if the query and its retries all failed, starting when the server was known to
// be working.
pub fn Session.fetch(edit self, query: Query, retries: Int = 1) -> Answer {
  claim @follows(old self)
  claim if succeeds and result is :issues(issues) { replies.gave(query, @total, issues) }
  claim if succeeds and result is :issues(issues) {
    api.is_page_for(query, Page { total: @total, issues })
  }

  claim if succeeds and result is :failed(_) {
    replies.failed(query, (old self).allows_busy(query.fields) or query.offset >= @total)
  }

  // A failure is reported only if it's the latest, and has been checked.
  claim if succeeds and result is :failed(_) {
    last Session.try_query(_, query) returned :failed(_) and last Server.get returned :ok(:page(_))
  }

  claim if succeeds and result is :issues([_, ..]) { @has_given(query.fields) }

  has_rested = @was_down
  var reply = @try_query(query, retries)

  // The request before this one may have used up a rate limit, so try again after the rest.
  if @was_down and not has_rested { reply = @try_query(query, retries) }

  match take reply {
    :page(page) => :issues(page.issues)
    :failed(failure) => :failed(failure.fault)
  }
}

fn Session.try_query(edit self, query: Query, retries: Int) -> Reply {
  claim @follows(old self)
  claim if succeeds and result is :page(page) { replies.gave(query, @total, page.issues) }
  claim if succeeds and result is :page(page) {
    page.total == @total
      and api.is_page_for(query, page)
      and (page.issues.is_empty() or @has_given(query.fields))
  }

  claim if succeeds and result is :failed(_) {
    replies.failed(query, (old self).allows_busy(query.fields) or query.offset >= @total)
  }

  // **Not an outage.** A failure counts only once the server has answered again, and with a record
  // if it has ever given one. If the failure is of one field that another record has given, the
  // server has also given that field again, and with something in it if it ever did.
  claim if succeeds and result is :failed(_) { last Server.get returned :ok(:page(_)) }
  claim if succeeds and result is :failed(_) and (old self).witnesses.has([]) {
    after Session.send returned _ { replies.gave_a_record() }
  }

  claim if succeeds and result is :failed(_) {
    every name in query.fields {
      if (old self).has_witness_for(query, name) {
        after Session.send returned _ { replies.gave_field(name, (old self).has_content(name)) }
      }
    }
  }

  var reply = @send(query)

  // No control comes between the tries, or a server that fails every other request would fail every
  // try and pass every control.
  for _ in 0..retries {
    invariant @follows(old self)
    invariant if (old self).has_given(query.fields) and query.offset < @total {
      identical(self, old self)
    }

    :failed(failure) = reply else break
    @timing.pause_before_retry(failure)
    reply = @send(query)
  }

  match reply {
    :page(page) => {
      @check_total(page)
      @was_down = false
      if query.offset < @total { @remember(query, page.issues) }
    }
    :failed(failure) => {
      if not @gives_all(query.fields) { @failures[query] = failure }
      @timing.obey_retry_after(failure)
      @was_down = @wait_until_working(query, failure)

      // An overloaded server gets as long again, or the control could use up all that it can give.
      if @was_down { rest(Clock.monotonic() - @latest_end) }
    }
  }

  @latest_end = Clock.monotonic()
  reply
}

// Sends the query until the server looks at it. But a server may give a 429 to every request for
// some field, or past its count. So once that's been waited for, a 429 is a failure of fields that
// no record has given, or of such a page.
fn Session.send(edit self, query: Query) -> Reply {
  claim @follows(old self)
  claim if (old self).has_given(query.fields) and query.offset < @total {
    identical(self, old self)
  }

  if @gives_all(query.fields) and query.offset < @total { return ask(query, @timing, was_ignored) }

  if @is_busy_for_a_field { return ask(query, @timing, was_unsent) }

  reply = ask_until(Countdown(@timing), query, was_ignored)
  if reply is :failed(failure) and was_ignored(failure) {
    if was_unsent(failure) { fail Stop.for_outage(failure) }

    // The patience is spent, so the control gets just one retry.
    @timing.obey_retry_after(failure)
    _ = @wait_for([], Timing { ..@timing, patience: @timing.pause }, failure)
    @is_busy_for_a_field = true
  }

  reply
}

fn Session.remember(edit self, query: Query, issues: [Issue]) {
  require 1 <= issues.size <= @total - query.offset
  claim @follows(old self) and @witnesses.has([]) and @has_given(query.fields)
  claim every name in query.fields {
    if issues.any(issue => issue.has_content(name)) { @has_content(name) }
  }

  @add_witnesses([], query, issues)
  for done, name in query.fields {
    invariant @follows(old self) and @witnesses.has([])
    invariant every earlier in query.fields[..done] {
      @witnesses.has([earlier])
        and (@has_content(earlier) or not issues.any(issue => issue.has_content(earlier)))
    }

    @add_witnesses([name], query, issues)
  }

  @page_ends.add(@counted_from(query.direction, query.offset))
  @page_ends.add(@counted_from(query.direction, query.offset + issues.size - 1))
}

fn Session.add_witnesses(edit self, fields: [Text], query: Query, issues: [Issue]) {
  require not issues.is_empty()
  claim @follows(old self) and @witnesses.has(fields)
  claim if fields is [name] and issues.any(issue => issue.has_content(name)) { @has_content(name) }

  for index, issue in issues {
    position = @counted_from(query.direction, query.offset + index)
    witness = Witness { id: issue.id, position, direction: query.direction }
    has_content = fields.any(name => issue.has_content(name))
    if edit @witnesses.get(fields) is some(known) {
      known.add(witness, has_content)
    } else {
      @witnesses[fields] = Witnesses(witness, has_content)
    }
  }

  if query.limit == 1 and query.fields == fields {
    @witnesses[fields].note_answer(@counted_from(query.direction, query.offset), query.direction)
  }
}

// Positions only identify issues while the list stays the same.
fn Session.check_total(self, page: Page) {
  if page.total != @total { fail Stop.changed }
}

// Whether any record has come with this field.
pub fn Session.gives(self, name: Text) -> Bool {
  claim result == @has_given([name])

  @witnesses.has([name])
}

// Whether any record has come with something in this field.
pub fn Session.has_content(self, name: Text) -> Bool {
  @witnesses.get([name]) is some(known) and known.has_content
}

// Whether a control for these fields works, if it gets this issue.
fn Session.is_vouched_for(self, fields: [Text], issue: Issue) -> Bool {
  fields.all(name => issue.has_content(name) or not @has_content(name))
}

fn Session.gives_all(self, fields: [Text]) -> Bool { fields.all(name => @gives(name)) }

// Looks for a record that gives its id. If none does, only time can tell damage from an outage, so
// this goes on until the longest outage would be over.
pub fn Session.wait_for_an_id(edit self) {
  claim @follows(old self)

  var is_found = @search_for_an_id(is_last_search: false)
  var countdown = Countdown(@timing), is_last_search = false
  while not is_found and not is_last_search {
    Log.line("waiting for the server: no record gives its id")
    is_last_search = countdown.is_at_last_rest()
    countdown.rest()
    is_found = @search_for_an_id(is_last_search)
  }
}

// Tries each record, newest first, and returns whether one gave its id. A server that says it's
// unavailable is believed, once the patience has run out.
fn Session.search_for_an_id(edit self, is_last_search: Bool) -> Bool {
  deadline = Clock.monotonic() + @timing.patience
  var tally = Tally {}
  for direction in Direction.all {
    for position in reverse 0..@total {
      is_late = Clock.monotonic() > deadline
      query = @query_for(position, direction, [])
      :failed(failure) = @try_query(query, retries: 1) else return true
      tally.add(position, failure)
      if tally.is_unavailable() and is_late { fail Stop.down(tally.fault) }
    }
  }

  if tally.is_unavailable() and is_last_search { fail Stop.down(tally.fault) }
  false
}

// Looks for a record that gives each of these fields, newest first, until the longest outage would
// be over. On a long list, that may be before each record was tried.
pub fn Session.wait_for_fields(edit self, names: [Text], retries: Int) {
  claim @follows(old self)

  var countdown = Countdown(@timing)
  loop {
    for position in reverse 0..@total {
      for name in names {
        for direction in Direction.all {
          if not @gives(name) {
            _ = @try_query(@query_for(position, direction, [name]), retries)
          }
        }
      }

      has_waited = @is_busy_for_a_field or countdown.time_left() == 0s
      if has_waited or names.all(name => @gives(name)) { return }
    }

    missing = names.filter(name => not @gives(name))
    Log.line("waiting for the server: no record gives its {missing[0]}")
    countdown.rest()
  }
}

// A server that gave no field is believed if it last said that it's unavailable for each of them.
pub fn Session.check_is_available(self) {
  var fault: Fault = ""
  for name in @all_fields {
    var tally = Tally {}
    for query, failure in @failures {
      if query.fields == [name] and query.limit == 1 {
        tally.add(@counted_from(query.direction, query.offset), failure)
      }
    }

    if not tally.is_unavailable() { return }
    fault = tally.fault
  }

  fail Stop.down(fault)
}

// The positions of the records that failed, and of those for which the server was unavailable.
type Tally { tried: Set<Size> = Set(), unavailable: Set<Size> = Set(), fault: Fault = "" }

fn Tally.add(edit self, position: Size, failure: Failure) {
  @tried.add(position)
  if failure.cause == :unavailable {
    @unavailable.add(position)
    @fault = failure.fault
  }
}

// Most records are enough. The rest may be damaged, and crash before they can say so.
fn Tally.is_unavailable(self) -> Bool { @unavailable.size > @tried.size / 2 }

// Asks for just the record at `position`, which counts from the oldest in either direction.
pub fn Session.query_for(self, position: Size, direction: Direction, fields: [Text]) -> Query {
  Query { offset: @counted_from(direction, position), limit: 1, direction, fields }
}

// Turns a position into an offset, or an offset into a position.
fn Session.counted_from(self, direction: Direction, index: Size) -> Size {
  if direction == :asc { index } else { @total - 1 - index }
}

// Returns whether the server was down.
fn Session.wait_until_working(edit self, query: Query, failure: Failure) -> Bool {
  claim @follows(old self)
  claim if succeeds { last Server.get returned :ok(:page(_)) }
  claim if succeeds and (old self).witnesses.has([]) { replies.gave_a_record() }
  claim if succeeds {
    every name in query.fields {
      if (old self).has_witness_for(query, name) {
        replies.gave_field(name, (old self).has_content(name))
      }
    }
  }

  @checks += 1
  check = @wait_for(@control_fields(query), @timing, failure)
  if check.is_new { return check.was_down }
  @wait_for_an_empty_page(@timing, failure) or check.was_down
}

// An outage may spare the empty page, or the pages without some field. So the control asks for one
// of the query's fields, and for just the id if none of them has witnesses that can be relied on.
// That catches most outages, and `wait_for_an_id` and `wait_for_fields` wait out the rest.
fn Session.control_fields(self, query: Query) -> List<Text> {
  names = query.fields.filter(name => {
    known = @witnesses.get([name]) else return false

    // A lone witness may have gone bad. So it's waited for only if the failure is of just that
    // field of another record, which is the kind that can be written down as damage.
    is_one_field = query.limit == 1 and query.fields.size == 1
    known.has_several()
      or (is_one_field and not known.is_only(@counted_from(query.direction, query.offset)))
  })

  if names.is_empty() { [] } else { [names[@checks % names.size]] }
}

// `was_down` is whether a control failed first, and `is_new` whether the one that worked can't have
// come from a cache.
data Check { was_down: Bool, is_new: Bool }

spec fn Session.was_vouched_for(self, fields: [Text]) -> Bool {
  replies.gave_a_record() and every name in fields { replies.gave_field(name, @has_content(name)) }
}

// Sends controls for these fields until one works.
fn Session.wait_for(edit self, fields: [Text], timing: Timing, checked: Failure) -> Check {
  claim @follows(old self)
  claim if succeeds { last Server.get returned :ok(:page(_)) }
  claim if succeeds and (old self).witnesses.has(fields) { (old self).was_vouched_for(fields) }

  if not @witnesses.has(fields) {
    return Check { was_down: @wait_for_an_empty_page(timing, checked), is_new: true }
  }

  (first, is_first_new) = @witnesses[fields].next()
  first_failure = @ask_witness(first, fields, timing, failure => is_passed_over(failure, checked))
    else return Check { was_down: false, is_new: is_first_new }
  timing.pause_before_retry(first_failure)

  var countdown = Countdown(timing), unsearched = @total
  loop {
    invariant @follows(old self)

    (witness, is_new) = @witnesses[fields].next()
    var failure = @ask_witness(witness, fields, timing, _ => false)
      else return Check { was_down: true, is_new }

    // They've all had a turn, and may all have gone bad.
    if not is_new and not asks_for_quiet(failure) {
      failure = @find_witness(fields, edit unsearched, countdown, failure)
        else return Check { was_down: true, is_new: false }
    }

    if not countdown.has_time_after(failure) { fail Stop.for_outage(failure) }
    countdown.back_off(failure)
  }
}

// Returns none if the record gives these fields again.
fn Session.ask_witness(
  edit self,
  witness: Witness,
  fields: [Text],
  timing: Timing,
  should_wait: fn(Failure) -> Bool,
) -> Failure? {
  claim @follows(old self)
  claim if succeeds and result is none {
    last Server.get returned :ok(:page(_)) and (old self).was_vouched_for(fields)
  }

  match ask(@query_for(witness.position, witness.direction, fields), timing, should_wait) {
    :page(page) => {
      @check_total(page)
      if page.issues[0].id != witness.id { fail Stop.changed }
      @witnesses[fields].note_answer(witness.position, witness.direction)
      if @is_vouched_for(fields, page.issues[0]) { return none }
      Failure { cause: :crashed, fault: "a field that was given came empty" }
    }
    :failed(failure) => failure
  }
}

// Looks for another witness among the first `unsearched` records, newest first, and returns none if
// it finds one. It soon breaks off if requests fail, so as to spare a server that's in trouble.
fn Session.find_witness(
  edit self,
  fields: [Text],
  edit unsearched: Size,
  countdown: Countdown,
  earlier: Failure,
) -> Failure? {
  claim @follows(old self)
  claim if succeeds and result is none {
    last Server.get returned :ok(:page(_)) and (old self).was_vouched_for(fields)
  }

  if unsearched == 0 { return earlier }
  if ask(@new_empty_page(), @timing, _ => false) is :failed(failure) { return failure }

  var failed_records = 0
  while unsearched > 0 and countdown.time_left() > 0s {
    invariant @follows(old self)

    unsearched -= 1
    var query = @query_for(unsearched, :asc, fields)
    var reply = ask(query, @timing, _ => false)
    if reply is :failed(failure) and not asks_for_quiet(failure) {
      query = @query_for(unsearched, :desc, fields)
      reply = ask(query, @timing, _ => false)
    }

    match reply {
      :page(page) => {
        @check_total(page)
        @add_witnesses(fields, query, page.issues)
        if @is_vouched_for(fields, page.issues[0]) { return none }
      }
      :failed(failure) => {
        failed_records += 1
        if asks_for_quiet(failure) or failed_records == most_failed_records { return failure }
      }
    }
  }

  earlier
}

fn asks_for_quiet(failure: Failure) -> Bool { was_ignored(failure) or failure.retry_after > 0s }

// A 429 shows that the server was down only if the failure that's being checked was one too.
fn is_passed_over(failure: Failure, checked: Failure) -> Bool {
  was_ignored(failure) and checked.cause != :busy
}

// There's no end of these pages, so no cache has the next one.
fn Session.new_empty_page(edit self) -> Query {
  @empty_pages += 1
  api.empty_page(@empty_pages)
}

// Returns whether it failed first.
fn Session.wait_for_an_empty_page(edit self, timing: Timing, checked: Failure) -> Bool {
  claim @follows(old self)
  claim if succeeds { last Server.get returned :ok(:page(_)) }

  control = @new_empty_page()
  reply = ask(control, timing, failure => is_passed_over(failure, checked))
  :failed(failure) = reply else return false
  timing.pause_before_retry(failure)
  _ = ask(control, timing, _ => true)
  true
}
