// Finds out how many issues a server counts, which is the first thing that a session needs.
import ../api { Direction, Failure, Query }
import ../pauses { Countdown, Timing, rest }
import ../replies
import ../stop { Stop }
import ./retries { ask, ask_until, was_ignored }

// Each search for the total goes this many records further in from both ends of the list.
const search_step = 16

// Asks for a page past the end, which no damaged record can crash. A count of 0 isn't believed.
pub fn find_total(timing: Timing) -> Size {
  claim if succeeds { replies.counted(result) and result > 0 }

  var countdown = Countdown(timing)
  match ask(api.empty_page(), timing, failure => not suggests_wrong_address(failure)) {
    :page(page) => if page.total > 0 { page.total } else { search_for_total(edit countdown) }
    :failed(failure) => fail Stop.refused(failure.fault)
  }
}

// Looks for a page with a count above 0. Any record may be damaged, and any failure may pass.
fn search_for_total(edit countdown: Countdown) -> Size {
  claim if succeeds { replies.counted(result) and result > 0 }

  var reach: Size = 0
  loop {
    reach += search_step
    for query in ids_near_the_ends(reach) + [api.empty_page()] {
      match ask_until(countdown, query, was_ignored) {
        :page(page) => if page.total > 0 { return page.total }
        :failed(failure) => {
          if not countdown.has_time_after(failure) { fail Stop.no_issues }
          rest(failure.retry_after)
        }
      }
    }

    Log.line("waiting for the server: it hasn't counted any issues")
    countdown.rest()
  }
}

fn ids_near_the_ends(reach: Size) -> List<Query> {
  var queries = List<Query>()
  for offset in 0..reach {
    for direction in Direction.all {
      queries.push(Query { offset, limit: 1, direction, fields: [] })
    }
  }

  queries
}

fn suggests_wrong_address(failure: Failure) -> Bool {
  failure.cause == :refused or failure.is_lasting
}
