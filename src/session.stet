// Tells a request's own failure from the server's. After a request fails, nothing else is asked
// until a control request works. So however long an outage lasts, it counts against at most one
// request.
import ./api { Direction, Failure, Page, Query, Reply, Server }
import ./listing { Fault, Issue }
import ./pauses { Countdown, Timing, rest }
import ./replies
import ./session/controls { Controls }
import ./session/count
import ./session/retries { ask, ask_until, was_ignored, was_unsent }
import ./stop { Stop }

pub type Answer = issues(List<Issue>) | failed(Fault)

pub type Session {
  pub readonly timing: Timing,
  pub readonly all_fields: List<Text>,
  controls: Controls,

  // When the latest query ended, and whether its control failed too.
  latest_end: MonotonicTime,
  was_down: Bool = false,

  // Whether a query for fields got 429s for the whole patience, though one without fields worked.
  is_busy_for_a_field: Bool = false,

  // The positions of the first and the last record of each page that was given.
  pub readonly page_ends: Set<Size> = Set(),

  // How each query last failed, while some of its fields hadn't been given.
  failures: Map<Query, Failure> = Map(),
}

pub fn Session.total(self) -> Size { @controls.total }

pub spec fn Session.has_given(self, fields: [Text]) -> Bool {
  every name in fields { @controls.has_witness(:field(name)) }
}

// It's the same list, and whatever the server had given, it still has.
pub spec fn Session.follows(self, earlier: Session) -> Bool {
  @all_fields == earlier.all_fields and @controls.follows(earlier.controls)
}

// Only a field that no record has given can fail by a 429.
pub spec fn Session.allows_busy(self, fields: [Text]) -> Bool { not @has_given(fields) }

pub fn Session.open(fields: [Text], timing: Timing) -> Session {
  claim if succeeds { replies.counted(result.total()) and result.total() > 0 }
  claim if succeeds { result.all_fields == fields }

  controls = Controls(count.find_total(timing))
  Session { timing, all_fields: fields, controls, latest_end: Clock.monotonic() }
}

// Returns `:failed` if the query and its retries all failed, starting when the server was known to
// be working.
pub fn Session.fetch(edit self, query: Query, retries: Int = 1) -> Answer {
  claim @follows(old self)
  claim if succeeds and result is :issues(issues) { replies.gave(query, @total(), issues) }
  claim if succeeds and result is :issues(issues) {
    api.is_page_for(query, Page { total: @total(), issues })
  }

  claim if succeeds and result is :failed(_) {
    replies.failed(query, (old self).allows_busy(query.fields) or query.offset >= @total())
  }

  // A failure is reported only if it's the latest, and has been checked.
  claim if succeeds and result is :failed(_) {
    last Session.try_query(_, query) returned :failed(_) and last Server.get returned :ok(:page(_))
  }

  claim if succeeds and result is :issues([_, ..]) { @has_given(query.fields) }

  has_rested = @was_down
  var reply = @try_query(query, retries)

  // The request before this one may have used up a rate limit, so try again after the rest.
  if @was_down and not has_rested { reply = @try_query(query, retries) }

  match take reply {
    :page(page) => :issues(page.issues)
    :failed(failure) => :failed(failure.fault)
  }
}

fn Session.try_query(edit self, query: Query, retries: Int) -> Reply {
  claim @follows(old self)
  claim if succeeds and result is :page(page) { replies.gave(query, @total(), page.issues) }
  claim if succeeds and result is :page(page) {
    page.total == @total()
      and api.is_page_for(query, page)
      and (page.issues.is_empty() or @has_given(query.fields))
  }

  claim if succeeds and result is :failed(_) {
    replies.failed(query, (old self).allows_busy(query.fields) or query.offset >= @total())
  }

  // **Not an outage.** A failure counts only once the server has answered again, and with a record
  // if it has ever given one. If the failure is of one field that another record has given, the
  // server has also given that field again, and with something in it if it ever did.
  claim if succeeds and result is :failed(_) { last Server.get returned :ok(:page(_)) }
  claim if succeeds and result is :failed(_) and (old self).controls.has_witness(:id) {
    after Session.send returned _ { replies.gave_a_record() }
  }

  claim if succeeds and result is :failed(_) {
    every name in query.fields {
      if (old self).controls.has_witness_for(query, name) {
        after Session.send returned _ { replies.gave_field(name, (old self).has_content(name)) }
      }
    }
  }

  var reply = @send(query)

  // No control comes between the tries, or a server that fails every other request would fail every
  // try and pass every control.
  for _ in 0..retries {
    invariant @follows(old self)
    invariant if (old self).has_given(query.fields) and query.offset < @total() {
      identical(self, old self)
    }

    :failed(failure) = reply else break
    @timing.pause_before_retry(failure)
    reply = @send(query)
  }

  match reply {
    :page(page) => {
      @controls.check_total(page)
      @was_down = false
      if query.offset < @total() { @remember(query, page.issues) }
    }
    :failed(failure) => {
      if not @gives_all(query.fields) { @failures[query] = failure }
      @timing.obey_retry_after(failure)
      @was_down = @controls.check_failure(query, failure, @timing)

      // An overloaded server gets as long again, or the control could use up all that it can give.
      if @was_down { rest(Clock.monotonic() - @latest_end) }
    }
  }

  @latest_end = Clock.monotonic()
  reply
}

// Sends the query until the server looks at it. But a server may give a 429 to every request for
// some field, or past its count. So once that's been waited for, a 429 is a failure of fields that
// no record has given, or of such a page.
fn Session.send(edit self, query: Query) -> Reply {
  claim @follows(old self)
  claim if (old self).has_given(query.fields) and query.offset < @total() {
    identical(self, old self)
  }

  if @gives_all(query.fields) and query.offset < @total() {
    return ask(query, @timing, was_ignored)
  }

  if @is_busy_for_a_field { return ask(query, @timing, was_unsent) }

  reply = ask_until(Countdown(@timing), query, was_ignored)
  if reply is :failed(failure) and was_ignored(failure) {
    if was_unsent(failure) { fail Stop.for_outage(failure) }

    @timing.obey_retry_after(failure)
    @controls.check_ids_still_come(failure, @timing)
    @is_busy_for_a_field = true
  }

  reply
}

fn Session.remember(edit self, query: Query, issues: [Issue]) {
  claim @follows(old self) and @has_given(query.fields)

  @controls.remember(query, issues)
  @page_ends.add(query.position_in(@total()))
  @page_ends.add(query.position_in(@total(), issues.size - 1))
}

// Whether any record has come with this field.
pub fn Session.gives(self, name: Text) -> Bool {
  claim result == @has_given([name])

  @controls.has_witness(:field(name))
}

// Whether any record has come with something in this field.
pub fn Session.has_content(self, name: Text) -> Bool { @controls.has_content(name) }

fn Session.gives_all(self, fields: [Text]) -> Bool { fields.all(name => @gives(name)) }

// Looks for a record that gives its id. If none does, only time can tell damage from an outage, so
// this goes on until the longest outage would be over.
pub fn Session.wait_for_an_id(edit self) {
  claim @follows(old self)

  var is_found = @search_for_an_id(is_last_search: false)
  var countdown = Countdown(@timing), is_last_search = false
  while not is_found and not is_last_search {
    Log.line("waiting for the server: no record gives its id")
    is_last_search = countdown.is_at_last_rest()
    countdown.rest()
    is_found = @search_for_an_id(is_last_search)
  }
}

// Tries each record, newest first, and returns whether one gave its id. A server that says it's
// unavailable is believed, once the patience has run out.
fn Session.search_for_an_id(edit self, is_last_search: Bool) -> Bool {
  deadline = Clock.monotonic() + @timing.patience
  var tally = Tally {}
  for direction in Direction.all {
    for position in reverse 0..@total() {
      is_late = Clock.monotonic() > deadline
      query = @query_for(position, direction, [])
      :failed(failure) = @try_query(query, retries: 1) else return true
      tally.add(position, failure)
      if tally.is_unavailable() and is_late { fail Stop.down(tally.fault) }
    }
  }

  if tally.is_unavailable() and is_last_search { fail Stop.down(tally.fault) }
  false
}

// Looks for a record that gives each of these fields, newest first, until the longest outage would
// be over. On a long list, that may be before each record was tried.
pub fn Session.wait_for_fields(edit self, names: [Text], retries: Int) {
  claim @follows(old self)

  var countdown = Countdown(@timing)
  loop {
    for position in reverse 0..@total() {
      for name in names {
        for direction in Direction.all {
          if not @gives(name) {
            _ = @try_query(@query_for(position, direction, [name]), retries)
          }
        }
      }

      has_waited = @is_busy_for_a_field or countdown.time_left() == 0s
      if has_waited or names.all(name => @gives(name)) { return }
    }

    missing = names.filter(name => not @gives(name))
    Log.line("waiting for the server: no record gives its {missing[0]}")
    countdown.rest()
  }
}

// A server that gave no field is believed if it last said that it's unavailable for each of them.
pub fn Session.check_is_available(self) {
  var fault: Fault = ""
  for name in @all_fields {
    var tally = Tally {}
    for query, failure in @failures {
      if query.fields == [name] and query.limit == 1 {
        tally.add(query.position_in(@total()), failure)
      }
    }

    if not tally.is_unavailable() { return }
    fault = tally.fault
  }

  fail Stop.down(fault)
}

// The positions of the records that failed, and of those for which the server was unavailable.
type Tally { tried: Set<Size> = Set(), unavailable: Set<Size> = Set(), fault: Fault = "" }

fn Tally.add(edit self, position: Size, failure: Failure) {
  @tried.add(position)
  if failure.cause == :unavailable {
    @unavailable.add(position)
    @fault = failure.fault
  }
}

// Most records are enough. The rest may be damaged, and crash before they can say so.
fn Tally.is_unavailable(self) -> Bool { @unavailable.size > @tried.size / 2 }

// Asks for just the record at `position`, which counts from the oldest in either direction.
pub fn Session.query_for(self, position: Size, direction: Direction, fields: [Text]) -> Query {
  api.one_record(position, @total(), direction, fields)
}
