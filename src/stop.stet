// Why a server can't be read to the end.
import ./api { Failure }
import ./listing { Fault }

pub type Stop = refused(Fault) | down(Fault) | no_issues | changed

// The server is taken to be down, and this was its last failure.
pub fn Stop.for_outage(failure: Failure) -> Stop {
  if failure.retry_after == 0s { return :down(failure.fault) }
  :down("{failure.fault}, with a wait of {failure.retry_after}")
}
