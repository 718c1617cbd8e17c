// Tells a request's own failure from the server's. After a request fails, nothing else is asked
// until a control request works. So however long an outage lasts, it counts against at most one
// request.
import ./api { Direction, Failure, Page, Query, Reply, Server }
import ./listing { Fault, Issue }
import ./pauses { Countdown, Timing, rest }
import ./replies
import ./session/controls { Controls }
import ./session/count
import ./session/retries { ask, ask_until, was_ignored, was_unsent }
import ./stop { Stop }

part session/first_answers

pub type Answer = issues(List<Issue>) | failed(Fault)

pub type Session {
  pub readonly timing: Timing,
  pub readonly all_fields: List<Text>,
  controls: Controls,

  // When the latest query ended, and whether its control failed too.
  latest_end: MonotonicTime,
  was_down: Bool = false,

  // Whether some query got 429s for the whole patience, though ids still came. That's waited for
  // only once.
  has_waited_for_429s: Bool = false,

  // The positions of the first and the last record of each page that was given.
  pub readonly page_ends: Set<Size> = Set(),

  // How each query last failed, while some of its fields hadn't been given.
  failures: Map<Query, Failure> = Map(),
}

pub fn Session.total(self) -> Size { @controls.total }

pub spec fn Session.has_given(self, fields: [Text]) -> Bool {
  every name in fields { @controls.has_given(:field(name)) }
}

// It's the same list, and whatever the server had given, it still has.
pub spec fn Session.follows(self, earlier: Session) -> Bool {
  @all_fields == earlier.all_fields and @controls.follows(earlier.controls)
}

// A 429 can count as the failure of this query. That's so only if it's for a field that no record
// has given, or for the page just past the count.
spec fn Session.allows_busy(self, query: Query) -> Bool {
  not @has_given(query.fields) or query == api.just_past(@total())
}

// Issues are what the server sent for this query. A failure is the latest, and has been checked.
spec fn is_true_answer(answer: Answer, query: Query, total: Size, allows_busy: Bool) -> Bool {
  match answer {
    :issues(issues) =>
      replies.gave(query, total, issues) and api.is_page_for(query, Page { total, issues })
    :failed(_) => replies.failed(query, allows_busy)
      and last Session.try_query(_, query) returned :failed(_)
      and last Server.get returned :ok(:page(_))
  }
}

pub fn Session.open(fields: [Text], timing: Timing) -> Session {
  claim if succeeds { replies.counted(result.total()) and result.total() > 0 }
  claim if succeeds { result.all_fields == fields }

  controls = Controls(count.find_total(timing))
  Session { timing, all_fields: fields, controls, latest_end: Clock.monotonic() }
}

// Asks for some of the counted records. Returns `:failed` if the query and its retries all failed,
// starting when the server was known to be working.
pub fn Session.fetch(edit self, query: Query, retries: Int = 1) -> Answer {
  require query.offset < @total()
  claim @follows(old self)
  claim if succeeds {
    is_true_answer(result, query, @total(), allows_busy: not (old self).has_given(query.fields))
  }

  claim if succeeds and result is :issues(_) { @has_given(query.fields) }

  answer = @get_answer(query, retries)
  if answer is :issues(issues) { @remember(query, issues) }
  answer
}

// Asks in the same way for the id just past the count. That record has no position in the list, so
// it can't be a witness.
pub fn Session.fetch_past_the_count(edit self, retries: Int) -> Answer {
  claim @follows(old self)
  claim if succeeds {
    is_true_answer(result, api.just_past(@total()), @total(), allows_busy: true)
  }

  @get_answer(api.just_past(@total()), retries)
}

fn Session.get_answer(edit self, query: Query, retries: Int) -> Answer {
  claim @follows(old self)
  claim if succeeds {
    is_true_answer(result, query, @total(), (old self).allows_busy(query))
  }

  has_rested = @was_down
  var reply = @try_query(query, retries)

  // The request before this one may have used up a rate limit, so try again after the rest.
  if @was_down and not has_rested { reply = @try_query(query, retries) }

  match take reply {
    :page(page) => :issues(page.issues)
    :failed(failure) => :failed(failure.fault)
  }
}

// Sends the query and its retries, and checks the failure if they all fail.
fn Session.try_query(edit self, query: Query, retries: Int) -> Reply {
  claim @follows(old self)
  claim if succeeds and result is :page(page) { replies.gave(query, @total(), page.issues) }
  claim if succeeds and result is :page(page) {
    page.total == @total() and api.is_page_for(query, page)
  }

  claim if succeeds and result is :failed(_) {
    replies.failed(query, (old self).allows_busy(query))
  }

  // **Not an outage.** A failure counts only once the server has answered again, and with a record
  // if it has ever given one. If the failure is of one field that another record has given, the
  // server has also given that field again, and with something in it if it ever did.
  claim if succeeds and result is :failed(_) { last Server.get returned :ok(:page(_)) }
  claim if succeeds and result is :failed(_) and (old self).controls.has_given(:id) {
    after Session.send returned _ { replies.gave_a_record() }
  }

  claim if succeeds and result is :failed(_) {
    every name in query.fields {
      if (old self).controls.has_witness_for(query, name) {
        after Session.send returned _ { replies.gave_field(name, (old self).has_content(name)) }
      }
    }
  }

  var reply = @send(query)

  // No control comes between the tries, or a server that fails every other request would fail every
  // try and pass every control.
  for _ in 0..retries {
    invariant @follows(old self)
    invariant if not (old self).allows_busy(query) { identical(self, old self) }

    :failed(failure) = reply else break
    @timing.pause_before_retry(failure)
    reply = @send(query)
  }

  match reply {
    :page(page) => {
      @controls.check_total(page)
      @was_down = false
    }
    :failed(failure) => {
      if not @gives_all(query.fields) { @failures[query] = failure }
      @timing.obey_retry_after(failure)
      @was_down = @controls.check_failure(query, failure, @timing)

      // An overloaded server gets as long again, or the control could use up all that it can give.
      if @was_down { rest(Clock.monotonic() - @latest_end) }
    }
  }

  @latest_end = Clock.monotonic()
  reply
}

// Sends the query until the server looks at it. If it may never do that, a 429 counts as a failure
// once it's been waited for.
fn Session.send(edit self, query: Query) -> Reply {
  claim @follows(old self)
  claim if not (old self).allows_busy(query) { identical(self, old self) }

  if not @may_always_be_busy_for(query) { return ask(query, @timing, was_ignored) }

  if @has_waited_for_429s { return ask(query, @timing, was_unsent) }

  reply = ask_until(Countdown(@timing), query, was_ignored)
  if reply is :failed(failure) and was_ignored(failure) {
    if was_unsent(failure) { fail Stop.for_outage(failure) }

    @timing.obey_retry_after(failure)
    @controls.check_ids_still_come(failure, @timing)
    @has_waited_for_429s = true
  }

  reply
}

// A server may give a 429 to every request of a kind that it has never answered.
fn Session.may_always_be_busy_for(self, query: Query) -> Bool {
  not @gives_all(query.fields) or query == api.just_past(@total())
}

fn Session.remember(edit self, query: Query, issues: [Issue]) {
  claim @follows(old self) and @has_given(query.fields)

  @controls.remember(query, issues)
  @page_ends.add(query.position_in(@total()))
  @page_ends.add(query.position_in(@total(), issues.size - 1))
}

// Whether any record has come with this field.
pub fn Session.gives(self, name: Text) -> Bool {
  claim result == @has_given([name])

  @controls.has_witness(:field(name))
}

// Whether any record has come with something in this field.
pub fn Session.has_content(self, name: Text) -> Bool { @controls.has_content(name) }

fn Session.gives_all(self, fields: [Text]) -> Bool { fields.all(name => @gives(name)) }

// Asks for just the record at `position`, which counts from the oldest in either direction.
pub fn Session.query_for(self, position: Size, direction: Direction, fields: [Text]) -> Query {
  api.one_record(position, @total(), direction, fields)
}
