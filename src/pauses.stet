// How long to leave a server alone between requests.
import system
import tasks
import ./api { Failure }
import ./stop { Stop }

const longest_wait: Duration = 1m

pub fn rest(time: Duration) {
  if tasks.sleep(time) != :woke { fail Stop.down("the wait was interrupted") }
}

// `pause` is the first wait after a failure, and `patience` is the longest outage to wait out.
pub data Timing { pause: Duration, patience: Duration }

// Waits for as long as the server asked, if it did, and no less than `at_least`. A server that asks
// for more than the patience stops the run.
pub fn Timing.obey_retry_after(self, failure: Failure, at_least: Duration = 0s) {
  if failure.retry_after > @patience { fail Stop.for_outage(failure) }
  rest(max(at_least, failure.retry_after))
}

pub fn Timing.pause_before_retry(self, failure: Failure) {
  @obey_retry_after(failure, at_least: @pause)
}

// Waits that grow longer, until the patience runs out. `delay` is the next one.
pub type Countdown { deadline: MonotonicTime, delay: Duration }

pub fn Countdown.new(timing: Timing) -> Countdown {
  Countdown { deadline: Clock.monotonic() + timing.patience, delay: timing.pause }
}

pub fn Countdown.time_left(self) -> Duration { max(@deadline - Clock.monotonic(), 0s) }

pub fn Countdown.is_at_last_rest(self) -> Bool { @time_left() <= @delay }

// Whether another try can start in time, after the wait that the server asked for.
pub fn Countdown.has_time_after(self, failure: Failure) -> Bool {
  time_left = @time_left()
  time_left > 0s and failure.retry_after <= time_left
}

pub fn Countdown.rest(edit self, at_least: Duration = 0s) {
  rest(max(min(@delay, @time_left()), at_least))
  @delay = max(@delay, min(@delay * 2, longest_wait))
}

// Tells the user of the failure, and rests for no less than the server asked.
pub fn Countdown.back_off(edit self, failure: Failure) {
  Log.line("waiting for the server: {system.unquoted_line(failure.fault)}")
  @rest(at_least: failure.retry_after)
}
