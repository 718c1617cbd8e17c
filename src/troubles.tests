// Each kind of trouble that a fake tracker can have, whether a test calls it through the Server
// port or over HTTP. What's wrong with a tracker from the start is in fake_tracker.tests.
import ./api { Failure, Query }
import ./fake_tracker { Record }
import ./listing { Id }

pub data Trouble { effect: Effect, start: Cue = :now, end: End = :open }

pub type Effect =
  | failing(Requests, BadReply)
  | rate_limit(Duration, BadReply)  // Only one request is served in each such time.
  | restarts(Duration)              // Each crash takes the whole server down for this long.
  | proxy(Duration)                 // Each page is repeated for this long, without asking.
  | damage(Id, field: Text)         // With "id", the whole record is damaged.
  | filing(Record)
  | deletion(Id)

// The first request that a trouble hits.
pub type Cue =
  | now
  | request(Int)  // These count from 1.
  | asking(fields: List<Text>, offset: Size)
  | reaching(field: Text, offset: Size)
  | after_sending(Id, field: Text)

// When requests stop failing.
pub type End = open | lasting(Duration) | at(Moment) | at_request(Int) | after_failures(Int)

// Every record has the field "id".
pub type Requests =
  | all
  | numbered(List<Bool>)  // Says which of the first requests.
  | in_turn(List<Bool>)   // Requests go to several backends in turn, and this says which ones.
  | exactly(Query)
  | for_several_records
  | past_the_end
  | starting_at(offset: Size)
  | naming(field: Text)          // Those that ask for this field, even past the end.
  | with_any(field: Text)        // Those that ask for this field of any issue.
  | with_content(field: Text)    // Those whose page would have something in this field.
  | with_value(field: Text, Id)  // Those whose page would have this field of this issue.
  | undamaged(Requests)          // These, unless a damaged record crashes them first.

// What comes in place of a page.
pub type BadReply =
  | status(Int)
  | retry_after(status: Int, Duration)
  | cut_short(status: Int, retry_after: Duration)
  | count_of_zero
  | hang(Duration)
  | no_route

pub fn failing(requests: Requests, reply: BadReply = :status(503)) -> Trouble {
  Trouble { effect: :failing(requests, reply) }
}

pub fn outage(
  first_request: Int,
  time: Duration,
  requests: Requests = :all,
  reply: BadReply = :status(503),
) -> Trouble {
  failing(requests, reply).starting(:request(first_request)).lasting(time)
}

pub fn hiccups(are_failing: [Bool]) -> Trouble { failing(:numbered(are_failing)) }

pub fn hiccup_at(request: Int, reply: BadReply = :status(503)) -> Trouble {
  failing(:all, reply).starting(:request(request)).times(1)
}

pub fn broken_backends(are_broken: [Bool]) -> Trouble {
  failing(:in_turn(are_broken), :status(502))
}

pub fn rate_limit(time: Duration, reply: BadReply = :status(429)) -> Trouble {
  Trouble { effect: :rate_limit(time, reply) }
}

pub fn restarts(time: Duration) -> Trouble { Trouble { effect: :restarts(time) } }

pub fn proxy(time: Duration) -> Trouble { Trouble { effect: :proxy(time) } }

pub fn decay(start: Cue, id: Id, field: Text) -> Trouble {
  Trouble { effect: :damage(id, field), start }
}

pub fn filing(request: Int, filed: Record) -> Trouble {
  Trouble { effect: :filing(filed), start: :request(request) }
}

// One issue goes and another is filed or restored, so the total stays the same.
pub fn turnover(request: Int, deleted: Id, filed: Record) -> List<Trouble> {
  [Trouble { effect: :deletion(deleted), start: :request(request) }, filing(request, filed)]
}

pub fn Trouble.starting(self, start: Cue) -> Trouble { Trouble { ..self, start } }

pub fn Trouble.lasting(self, time: Duration) -> Trouble { Trouble { ..self, end: :lasting(time) } }

pub fn Trouble.times(self, count: Int) -> Trouble {
  Trouble { ..self, end: :after_failures(count) }
}

pub fn Trouble.until_request(self, number: Int) -> Trouble {
  Trouble { ..self, end: :at_request(number) }
}

pub fn Trouble.is_on(self, request: Int, now: Moment) -> Bool {
  @start == :now and match @end {
    :open | :lasting(_) => true
    :at(end) => now < end
    :at_request(end) => request < end
    :after_failures(left) => left > 0
  }
}

// How the reply looks from the Server port.
pub fn BadReply.failure(self) -> Failure {
  match self {
    :status(code) => Failure { cause: cause_of(code), fault: "HTTP {code}" }
    :retry_after(code, time) | :cut_short(code, time) => Failure {
      ..BadReply.status(code).failure(),
      retry_after: time,
    }
    :count_of_zero => Failure { cause: :crashed, fault: "not a page of issues" }
    :hang(_) => Failure { cause: :crashed, fault: "timed out" }
    :no_route => Failure { cause: :unsent, fault: "no route" }
  }
}

table cause_of(status: Int) -> api.Cause {
  429       => :busy
  503       => :unavailable
  400..=499 => :refused
  else      => :crashed
}
