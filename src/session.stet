// Tells a request's own failure from the server's. After a request fails, nothing else is asked
// until a control request, which has worked before, works again. So however long an outage lasts,
// it counts against at most one request.
import system
import tasks
import ./api { Failure, Page, Query, Reply, Server }
import ./listing { Fault, Issue }

const longest_wait: Duration = 1m

// A page this far along has no record that could crash it, and still gives the total.
const past_the_end = 1_000_000_000

// `pause` is the first wait after a failure, and `patience` is the longest outage to wait out.
pub data Timing { pause: Duration, patience: Duration }

// Why a server can't be read to the end.
pub type Stop = refused(Fault) | down(Fault) | changed

pub type Answer = issues(List<Issue>) | failed(Fault)

pub type Session { pub readonly timing: Timing, pub readonly total: Size, control: Query }

pub fn Session.open(fields: [Text], timing: Timing) -> Session {
  control = Query { offset: past_the_end, limit: 1, fields }
  match ask(control, timing, failure => failure.cause != :refused) {
    :page(page) => Session { timing, total: page.total, control }
    :failed(failure) => fail Stop.refused(failure.fault)
  }
}

// Returns `:failed` if the query failed twice, starting when the server was known to be working.
pub fn Session.fetch(edit self, query: Query) -> Answer {
  var reply = ask(query, @timing, is_busy)

  // No control comes between the two tries, or a server that fails every other request would fail
  // every try and pass every control.
  if reply is :failed(failure) {
    wait_after(failure, @timing.pause, @timing.patience)
    reply = ask(query, @timing, is_busy)
  }

  match take reply {
    :page(page) => {
      @check_total(page)

      // The best control is a whole record, since an outage may affect only some fields.
      if query.fields == @control.fields { @control = Query { ..query, limit: 1 } }
      :issues(page.issues)
    }
    :failed(failure) => {
      wait_after(failure, 0s, @timing.patience)
      @wait_until_working()
      :failed(failure.fault)
    }
  }
}

fn is_busy(failure: Failure) -> Bool { failure.cause == :busy }

// Positions only identify issues while the list stays the same.
fn Session.check_total(self, page: Page) {
  if page.total != @total { fail Stop.changed }
}

fn Session.wait_until_working(self) {
  start = Clock.monotonic()
  _ = ask(@control, @timing, _ => true)

  // An overloaded server gets as long again, or the control could use up all that it has to give.
  rest(min(Clock.monotonic() - start, longest_wait))
}

// Sends the query, and repeats it at growing intervals while `should_wait` says so of its failure.
fn ask(query: Query, timing: Timing, should_wait: fn(Failure) -> Bool) -> Reply {
  deadline = Clock.monotonic() + timing.patience
  var delay = timing.pause
  loop {
    :ok(reply) = Server.get(query) else fail Stop.down("the request was interrupted")
    :failed(failure) = reply else return reply
    if not should_wait(failure) { return reply }

    time_left = deadline - Clock.monotonic()
    if time_left <= 0s { fail Stop.down(failure.fault) }
    Log.line("waiting for the server: {system.unquoted_line(failure.fault)}")
    wait_after(failure, min(delay, time_left), time_left)
    delay = max(delay, min(delay * 2, longest_wait))
  }
}

// Waits for `delay`, or for longer if the server asked for that.
fn wait_after(failure: Failure, delay: Duration, patience: Duration) {
  if failure.retry_after > patience {
    fail Stop.down("{failure.fault}, with a wait of {failure.retry_after}")
  }

  rest(max(delay, failure.retry_after))
}

pub fn rest(time: Duration) {
  if tasks.sleep(time) != :woke { fail Stop.down("the wait was interrupted") }
}
