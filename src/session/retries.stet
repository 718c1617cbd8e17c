// Repeats one request for as long as its failures are of a kind to wait out.
import ../api { Failure, Query, Reply, Server }
import ../pauses { Countdown, Timing }
import ../replies
import ../stop { Stop }

pub fn was_unsent(failure: Failure) -> Bool { failure.cause == :unsent }

pub fn was_ignored(failure: Failure) -> Bool { failure.cause is :unsent | :busy }

pub fn ask_once(query: Query) -> Reply {
  :ok(reply) = Server.get(query) else fail Stop.down("the request was interrupted")
  reply
}

// Sends the query, and waits out each failure that `should_wait` picks, or else stops the run.
pub fn ask(query: Query, timing: Timing, should_wait: fn(Failure) -> Bool) -> Reply {
  claim if succeeds and result is :page(page) { replies.gave(query, page.total, page.issues) }
  claim if succeeds and result is :page(page) { api.is_page_for(query, page) }
  claim if succeeds and result is :failed(failure) {
    not should_wait(failure) and replies.failed_with(query, failure)
  }

  claim if succeeds and result is :page(_) { last Server.get(query) returned :ok(:page(_)) }

  reply = ask_until(Countdown(timing), query, should_wait)
  if reply is :failed(failure) and should_wait(failure) { fail Stop.for_outage(failure) }
  reply
}

// Sends the query, and repeats it while there's time and `should_wait` says so of its failure.
pub fn ask_until(limit: Countdown, query: Query, should_wait: fn(Failure) -> Bool) -> Reply {
  var countdown = limit
  loop {
    reply = ask_once(query)
    :failed(failure) = reply else return reply
    if not should_wait(failure) or not countdown.has_time_after(failure) { return reply }
    countdown.back_off(failure)
  }
}
