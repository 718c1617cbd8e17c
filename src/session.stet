// Tells a request's own failure from the server's. After a request fails, nothing else is asked
// until a control request, which has worked before, works again. So however long an outage lasts,
// it counts against at most one request.
import system
import tasks
import ./api { Direction, Failure, Page, Query, Reply, Server }
import ./listing { Fault, Issue }
import ./replies

const longest_wait: Duration = 1m

// Each search for the total goes this many records further in from both ends of the list.
const search_step = 16

// `pause` is the first wait after a failure, and `patience` is the longest outage to wait out.
pub data Timing { pause: Duration, patience: Duration }

// Why a server can't be read to the end.
pub type Stop = refused(Fault) | down(Fault) | no_issues | changed

pub type Answer = issues(List<Issue>) | failed(Fault)

pub type Session {
  pub readonly timing: Timing,
  pub readonly total: Size,
  pub readonly all_fields: List<Text>,

  // When the latest query ended, and whether its control failed too.
  latest_end: MonotonicTime,
  was_down: Bool = false,

  // Whether a query for fields got 429s for the whole patience, though one without fields worked.
  is_busy_for_a_field: Bool = false,

  // The positions of the first and the last record of each page that was given.
  pub readonly page_ends: Set<Size> = Set(),

  // For each list of fields, the latest request that gave a record with them.
  controls: Map<List<Text>, Query> = Map(),

  // How each query last failed, while its fields had no control.
  failures: Map<Query, Failure> = Map(),
}
  claim every fields, control in @controls {
    control.fields == fields and control.offset < @total and control.limit == 1
  }

pub spec fn Session.has_given(self, fields: [Text]) -> Bool {
  @controls.has(fields) or @controls.has(@all_fields)
}

spec fn Session.has_given_each(self, fields: [Text]) -> Bool {
  @has_given(fields) and every name in fields { @has_given([name]) }
}

// It's the same list, and whatever the server had given, it still has.
pub spec fn Session.follows(self, earlier: Session) -> Bool {
  @total == earlier.total and @all_fields == earlier.all_fields and every fields: List<Text> {
    if earlier.has_given(fields) { @has_given(fields) }
  }
}

// Only a field that no record has given can fail by a 429.
pub spec fn Session.allows_busy(self, fields: [Text]) -> Bool {
  not fields.is_empty() and not @has_given(fields)
}

spec fn is_control_for(control: Query, fields: [Text], session: Session) -> Bool {
  control.offset < session.total
    and control.limit == 1
    and (control.fields == fields or control.fields == session.all_fields)
}

pub fn Session.open(fields: [Text], timing: Timing) -> Session {
  claim if succeeds { replies.counted(result.total) and result.total > 0 }
  claim if succeeds { result.all_fields == fields }

  var countdown = Countdown(timing)
  reply = ask(empty_page(), timing, failure => not suggests_wrong_address(failure))
  total = match reply {
    :page(page) => if page.total > 0 { page.total } else { find_total(edit countdown) }
    :failed(failure) => fail Stop.refused(failure.fault)
  }

  Session { timing, total, all_fields: fields, latest_end: Clock.monotonic() }
}

// Looks for a page with a count above 0. Any record may be damaged, and any failure may pass.
fn find_total(edit countdown: Countdown) -> Size {
  claim if succeeds { replies.counted(result) and result > 0 }

  var reach: Size = 0
  loop {
    reach += search_step
    for query in ids_near_the_ends(reach) + [empty_page()] {
      match ask_until(countdown, query, was_ignored) {
        :page(page) => if page.total > 0 { return page.total }
        :failed(failure) => {
          if not countdown.has_time_after(failure) { fail Stop.no_issues }
          rest(failure.retry_after)
        }
      }
    }

    Log.line("waiting for the server: it hasn't counted any issues")
    countdown.rest()
  }
}

fn ids_near_the_ends(reach: Size) -> List<Query> {
  var queries = List<Query>()
  for offset in 0..reach {
    for direction in Direction.all {
      queries.push(Query { offset, limit: 1, direction, fields: [] })
    }
  }

  queries
}

fn suggests_wrong_address(failure: Failure) -> Bool {
  failure.cause == :refused or failure.is_lasting
}

// This names no field, since one that's broken could fail even a page without records.
fn empty_page() -> Query { Query { offset: api.past_the_end, limit: 1, fields: [] } }

// Returns `:failed` if the query and its retries all failed, starting when the server was known to
// be working.
pub fn Session.fetch(edit self, query: Query, retries: Int = 1) -> Answer {
  claim @follows(old self)
  claim if succeeds and result is :issues(issues) { replies.gave(query, @total, issues) }
  claim if succeeds and result is :issues(issues) {
    api.is_page_for(query, Page { total: @total, issues })
  }

  claim if succeeds and result is :failed(_) {
    replies.failed(query, (old self).allows_busy(query.fields))
  }

  // **Not an outage.** A failure is reported only once the server has answered again, and with a
  // request for a record with the same fields, if it has ever given one.
  claim if succeeds and result is :failed(_) {
    last Server.get(control) returned :ok(:page(_))
      and (not (old self).has_given(query.fields)
        or is_control_for(control, query.fields, old self))
  }

  claim if succeeds and result is :issues([_, ..]) { @has_given_each(query.fields) }

  has_rested = @was_down
  var reply = @try_query(query, retries)

  // The request before this one may have used up a rate limit, so try again after the rest.
  if @was_down and not has_rested { reply = @try_query(query, retries) }

  match take reply {
    :page(page) => :issues(page.issues)
    :failed(failure) => :failed(failure.fault)
  }
}

fn Session.try_query(edit self, query: Query, retries: Int) -> Reply {
  claim @follows(old self)
  claim if succeeds and result is :page(page) { replies.gave(query, @total, page.issues) }
  claim if succeeds and result is :page(page) {
    page.total == @total
      and api.is_page_for(query, page)
      and (page.issues.is_empty() or @has_given_each(query.fields))
  }

  claim if succeeds and result is :failed(_) {
    replies.failed(query, (old self).allows_busy(query.fields))
  }

  claim if succeeds and result is :failed(_) {
    @controls == (old self).controls
      and last Server.get(control) returned :ok(:page(_))
      and (not @has_given(query.fields) or is_control_for(control, query.fields, self))
  }

  var reply = @send(query)

  // No control comes between the tries, or a server that fails every other request would fail every
  // try and pass every control.
  for _ in 0..retries {
    :failed(failure) = reply else break
    wait_after(failure, @timing.pause, @timing.patience)
    reply = @send(query)
  }

  match reply {
    :page(page) => {
      @check_total(page)
      @was_down = false
      if query.offset < @total { @remember(query, page.issues.size) }
    }
    :failed(failure) => {
      if @control_for(query.fields) is none { @failures[query] = failure }
      wait_after(failure, 0s, @timing.patience)
      @was_down = @wait_until_working(query.fields, failure)

      // An overloaded server gets as long again, or the control could use up all that it can give.
      if @was_down { rest(Clock.monotonic() - @latest_end) }
    }
  }

  @latest_end = Clock.monotonic()
  reply
}

// Sends the query until the server looks at it. But a server may give a 429 to every request for
// some field, or past its count. So once that's been waited for, a 429 is a failure of fields that
// no record has given, or of such a page.
fn Session.send(edit self, query: Query) -> Reply {
  has_worked = query.fields.is_empty() or @control_for(query.fields) is not none
  if has_worked and query.offset < @total { return ask(query, @timing, was_ignored) }

  if @is_busy_for_a_field { return ask(query, @timing, was_unsent) }

  reply = ask_until(Countdown(@timing), query, was_ignored)
  if reply is :failed(failure) and was_ignored(failure) {
    if was_unsent(failure) { fail outage(failure) }

    // The patience is spent, so the control gets just one retry.
    wait_after(failure, 0s, @timing.patience)
    control = if @control_for([]) is some(id_only) { id_only } else { empty_page() }
    _ = ask(control, Timing { ..@timing, patience: @timing.pause }, _ => true)
    @is_busy_for_a_field = true
  }

  reply
}

// `count` is how many records the query gave.
fn Session.remember(edit self, query: Query, count: Size) {
  require 1 <= count <= @total - query.offset
  claim @follows(old self) and @has_given_each(query.fields)

  @controls[query.fields] = Query { ..query, limit: 1 }
  for name in query.fields {
    @controls[[name]] = Query { ..query, limit: 1, fields: [name] }
  }

  @page_ends.add(@counted_from(query.direction, query.offset))
  @page_ends.add(@counted_from(query.direction, query.offset + count - 1))
}

fn was_unsent(failure: Failure) -> Bool { failure.cause == :unsent }

fn was_ignored(failure: Failure) -> Bool { failure.cause is :unsent | :busy }

// Positions only identify issues while the list stays the same.
fn Session.check_total(self, page: Page) {
  if page.total != @total { fail Stop.changed }
}

// An outage may spare the empty page, or the pages without some field. So only a record with the
// same fields shows that a failure wasn't an outage.
fn Session.control_for(self, fields: [Text]) -> read Query? {
  @controls.get(@all_fields) else @controls.get(fields)
}

// Whether any record has come with this field.
pub fn Session.gives(self, name: Text) -> Bool {
  claim result == @has_given([name])

  @control_for([name]) is not none
}

// Looks for a record that gives its id. If none does, only time can tell damage from an outage, so
// this goes on until the longest outage would be over.
pub fn Session.wait_for_an_id(edit self) {
  claim @follows(old self)

  var is_found = @search_for_an_id(is_last_search: false)
  var countdown = Countdown(@timing), is_last_search = false
  while not is_found and not is_last_search {
    Log.line("waiting for the server: no record gives its id")
    is_last_search = countdown.time_left() <= countdown.delay
    countdown.rest()
    is_found = @search_for_an_id(is_last_search)
  }
}

// Tries each record, newest first, and returns whether one gave its id. A server that says it's
// unavailable is believed, once the patience has run out.
fn Session.search_for_an_id(edit self, is_last_search: Bool) -> Bool {
  deadline = Clock.monotonic() + @timing.patience
  var tally = Tally {}
  for direction in Direction.all {
    for position in reverse 0..@total {
      is_late = Clock.monotonic() > deadline
      query = @query_for(position, direction, [])
      :failed(failure) = @try_query(query, retries: 1) else return true
      tally.add(position, failure)
      if tally.is_unavailable() and is_late { fail Stop.down(tally.fault) }
    }
  }

  if tally.is_unavailable() and is_last_search { fail Stop.down(tally.fault) }
  false
}

// Looks for a record that gives each of these fields, newest first, until the longest outage would
// be over. On a long list, that may be before each record was tried.
pub fn Session.wait_for_fields(edit self, names: [Text], retries: Int) {
  claim @follows(old self)

  var countdown = Countdown(@timing)
  loop {
    for position in reverse 0..@total {
      for name in names {
        for direction in Direction.all {
          if not @gives(name) {
            _ = @try_query(@query_for(position, direction, [name]), retries)
          }
        }
      }

      has_waited = @is_busy_for_a_field or countdown.time_left() == 0s
      if has_waited or names.all(name => @gives(name)) { return }
    }

    missing = names.filter(name => not @gives(name))
    Log.line("waiting for the server: no record gives its {missing[0]}")
    countdown.rest()
  }
}

// A server that gave no field is believed if it last said that it's unavailable for each of them.
pub fn Session.check_is_available(self) {
  var fault: Fault = ""
  for name in @all_fields {
    var tally = Tally {}
    for query, failure in @failures {
      if query.fields == [name] and query.limit == 1 {
        tally.add(@counted_from(query.direction, query.offset), failure)
      }
    }

    if not tally.is_unavailable() { return }
    fault = tally.fault
  }

  fail Stop.down(fault)
}

// The positions of the records that failed, and of those for which the server was unavailable.
type Tally { tried: Set<Size> = Set(), unavailable: Set<Size> = Set(), fault: Fault = "" }

fn Tally.add(edit self, position: Size, failure: Failure) {
  @tried.add(position)
  if failure.cause == :unavailable {
    @unavailable.add(position)
    @fault = failure.fault
  }
}

// Most records are enough. The rest may be damaged, and crash before they can say so.
fn Tally.is_unavailable(self) -> Bool { @unavailable.size > @tried.size / 2 }

// Asks for just the record at `position`, which counts from the oldest in either direction.
pub fn Session.query_for(self, position: Size, direction: Direction, fields: [Text]) -> Query {
  Query { offset: @counted_from(direction, position), limit: 1, direction, fields }
}

// Turns a position into an offset, or an offset into a position.
fn Session.counted_from(self, direction: Direction, index: Size) -> Size {
  if direction == :asc { index } else { @total - 1 - index }
}

// Returns whether the server was down.
fn Session.wait_until_working(self, fields: [Text], failure: Failure) -> Bool {
  if @control_for(fields) is some(control) { return wait_for(control, @timing, failure) }

  // These catch most outages, and `wait_for_an_id` and `wait_for_fields` wait out the rest.
  was_down = wait_for(empty_page(), @timing, failure)
  id_only = @control_for([]) else return was_down
  wait_for(id_only, @timing, failure) or was_down
}

// Sends the control until it works, and returns whether it failed first. A 429 counts for that only
// if the failure that's being checked was one too.
fn wait_for(control: Query, timing: Timing, checked: Failure) -> Bool {
  claim if succeeds { last Server.get(control) returned :ok(:page(_)) }

  reply = ask(control, timing, failure => was_ignored(failure) and checked.cause != :busy)
  :failed(failure) = reply else return false
  wait_after(failure, timing.pause, timing.patience)
  _ = ask(control, timing, _ => true)
  true
}

// Sends the query, and waits out each failure that `should_wait` picks, or else stops the run.
fn ask(query: Query, timing: Timing, should_wait: fn(Failure) -> Bool) -> Reply {
  claim if succeeds and result is :page(page) { replies.gave(query, page.total, page.issues) }
  claim if succeeds and result is :page(page) { api.is_page_for(query, page) }
  claim if succeeds and result is :failed(failure) {
    not should_wait(failure) and replies.failed_with(query, failure)
  }

  claim if succeeds and result is :page(_) { last Server.get(query) returned :ok(:page(_)) }

  reply = ask_until(Countdown(timing), query, should_wait)
  if reply is :failed(failure) and should_wait(failure) { fail outage(failure) }
  reply
}

// Sends the query, and repeats it while there's time and `should_wait` says so of its failure.
fn ask_until(limit: Countdown, query: Query, should_wait: fn(Failure) -> Bool) -> Reply {
  var countdown = limit
  loop {
    :ok(reply) = Server.get(query) else fail Stop.down("the request was interrupted")
    :failed(failure) = reply else return reply
    if not should_wait(failure) or not countdown.has_time_after(failure) { return reply }

    Log.line("waiting for the server: {system.unquoted_line(failure.fault)}")
    countdown.rest(at_least: failure.retry_after)
  }
}

// Waits that grow longer, until the patience runs out. `delay` is the next one.
type Countdown { deadline: MonotonicTime, delay: Duration }

fn Countdown.new(timing: Timing) -> Countdown {
  Countdown { deadline: Clock.monotonic() + timing.patience, delay: timing.pause }
}

fn Countdown.time_left(self) -> Duration { max(@deadline - Clock.monotonic(), 0s) }

// Whether another try can start in time, after the wait that the server asked for.
fn Countdown.has_time_after(self, failure: Failure) -> Bool {
  time_left = @time_left()
  time_left > 0s and failure.retry_after <= time_left
}

fn Countdown.rest(edit self, at_least: Duration = 0s) {
  rest(max(min(@delay, @time_left()), at_least))
  @delay = max(@delay, min(@delay * 2, longest_wait))
}

// Waits for `delay`, or for longer if the server asked for that.
fn wait_after(failure: Failure, delay: Duration, patience: Duration) {
  if failure.retry_after > patience { fail outage(failure) }
  rest(max(delay, failure.retry_after))
}

fn outage(failure: Failure) -> Stop {
  if failure.retry_after == 0s { return :down(failure.fault) }
  :down("{failure.fault}, with a wait of {failure.retry_after}")
}

pub fn rest(time: Duration) {
  if tasks.sleep(time) != :woke { fail Stop.down("the wait was interrupted") }
}
