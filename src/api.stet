// The HTTP API that the tracker and its mirror share. It makes one request at a time, and leaves
// retries to the session.
import json { Json, RawJson }
import web
import ./listing { Fault, Id, Issue }

// A page this far along has no record that could crash it.
const past_the_end = 1_000_000_000

// Which of the two servers it is. The archive and the journal use these names.
pub type Role = original | mirror

pub type Direction = asc | desc

// `offset` counts from the end that `direction` starts at. The id comes whatever `fields` has.
pub data Query { offset: Size, limit: Size, direction: Direction = :asc, fields: List<Text> }

// `total` is how many issues the whole list has, though a page past the end may say 0.
pub data Page { total: Size, issues: List<Issue> }

pub type Cause =
  | unsent       // The request never reached the server, or was canceled.
  | busy         // A 429. The request wasn't looked at, so this says nothing about the records.
  | refused      // A status such as 404, which comes from a wrong address as well as from damage.
  | unavailable  // A 503, which usually means an outage, though a proxy may give it for a crash.
  | crashed      // An error, a hang, or a reply that isn't a page.

// `is_lasting` marks a request that couldn't be sent, for a reason such as a bad certificate.
pub data Failure {
  cause: Cause,
  fault: Fault,
  retry_after: Duration = 0s,
  is_lasting: Bool = false,
}

pub type Reply = page(Page) | failed(Failure)

pub port Server {
  get(query: Query) within forever -> Reply
    guarded claim if result is :ok(:page(page)) { is_page_for(query, page) }
}

// A server may send fewer issues than it was asked for, but has to send one if there are any. A
// count of 0 is an error in disguise, except past the end. A count may be too low, which shows if
// there's an id just past it.
pub fn is_page_for(query: Query, page: Page) -> Bool {
  has_right_size(query, page.total, page.issues.size)
    and page.issues.all(issue => issue.holes.is_empty() and not issue.is_id_inferred)
}

fn has_right_size(query: Query, total: Size, size: Size) -> Bool {
  most = min(query.limit, max(total - query.offset, 0))
  (size <= most or (size == 1 and query == just_past(total)))
    and (size > 0 or most == 0)
    and (total > 0 or query.offset >= past_the_end)
}

// Asks for just the record at `position`, which counts from the oldest in either direction.
pub fn one_record(position: Size, total: Size, direction: Direction, fields: [Text]) -> Query {
  Query { offset: counted_from(direction, position, total), limit: 1, direction, fields }
}

// The position of the page's record at `index`, in a list of `total`.
pub fn Query.position_in(self, total: Size, index: Size = 0) -> Size {
  counted_from(@direction, @offset + index, total)
}

// Turns a position into an offset, or an offset into a position.
fn counted_from(direction: Direction, index: Size, total: Size) -> Size {
  if direction == :asc { index } else { total - 1 - index }
}

// Each `number` gives another page with no records. It names no field, since one that's broken
// could fail even such a page.
pub fn empty_page(number: Size = 0) -> Query {
  Query { offset: past_the_end + number, limit: 1, fields: [] }
}

// Asks for the id of the first record that this count leaves out.
pub fn just_past(total: Size) -> Query { Query { offset: total, limit: 1, fields: [] } }

pub type HttpServer { client: web.Client }

pub fn HttpServer.new(url: Url, timeout: Duration) -> HttpServer {
  HttpServer { client: web.Client { site: web.site(url), timeout } }
}

pub HttpServer is Server {
  fn get(self, query: Query) -> Server.get {
    var fields = "id"
    for name in query.fields { fields.add(",{name}") }

    (offset, limit, order) = (query.offset, query.limit, query.direction.name)

    // A cache that answered for the server would hide an outage.
    request = web.Request {
      headers: [("cache-control", "no-cache")],
      max_body: json.max_size,
      truncate_body: true,  // This keeps the Retry-After of an error that's cut short.
      decompress: true,
    }

    sent =
      @client.send("/issues?offset={offset}&limit={limit}&order={order}&fields={fields}", request)
    :ok(reply_from(sent, query, Clock.now()))
  }
}

fn reply_from(sent: web.SendResult, query: Query, now: Moment) -> Reply {
  claim if result is :page(page) {
    sent is :response(response)
      and response.status == 200
      and is_read_from(response.body, query, page)
  }

  // A good page is never taken for a failure.
  claim if sent is :response(response)
      and response.status == 200
      and is_good(response.body, query) {
    result is :page(_)
  }

  // A request that the server didn't look at is told apart from a record's failure.
  claim if sent is :not_sent(_) | :invalid(_) {
    result is :failed(failure) and failure.cause == :unsent
  }

  claim if sent.status() == 429 {
    result is :failed(failure) and failure.cause is :busy | :unsent
  }

  match sent {
    :response(response) if response.status == 200 => {
      page = parse_page(response.body, query) else return failed(:crashed, "not a page of issues")
      :page(page)
    }
    :response(response) => failed_with(response.status, response.retry_after(now) else 0s)
    :truncated(status, _) | :too_large(status, _) if status != 200 => failed_with(status, 0s)
    :truncated(_, _) => failed(:crashed, "reply cut short")
    :too_large(_, _) => failed(:crashed, "reply too large")
    :lost(_) => failed(:crashed, "connection dropped")
    :timed_out => failed(:crashed, "timed out")
    :not_sent(why) =>
      :failed(Failure { cause: :unsent, fault: why.text(), is_lasting: why.is_lasting() })
    :invalid(why) => :failed(Failure { cause: :unsent, fault: why, is_lasting: true })
    :canceled(_) => failed(:unsent, "canceled")
  }
}

fn failed(cause: Cause, fault: Str) -> Reply { :failed(Failure { cause, fault }) }

fn failed_with(status: u16, retry_after: Duration) -> Reply {
  :failed(Failure { cause: cause_of(status), fault: "HTTP {status}", retry_after })
}

table cause_of(status: u16) -> Cause {
  429       => :busy
  503       => :unavailable
  408       => :crashed
  300..=499 => :refused
  else      => :crashed
}

data WirePage is Json { total: Size, issues: List<Map<Text, RawJson>> }

// The page has the body's issues in order, each with its own id and its own values.
spec fn is_read_from(body: [u8], query: Query, page: Page) -> Bool {
  body.utf8() is some(text)
    and json.try_decode<WirePage>(text) is some(wire)
    and page.total == wire.total
    and page.issues.size == wire.issues.size
    and every at, issue in page.issues { has_members(issue, wire.issues[at], query.fields) }
}

spec fn is_good(body: [u8], query: Query) -> Bool {
  body.utf8() is some(text)
    and json.try_decode<WirePage>(text) is some(wire)
    and (1 <= wire.issues.size <= min(query.limit, wire.total - query.offset)
      or (wire.issues.size == 1 and wire.total > 0 and query == just_past(wire.total)))
    and every members in wire.issues { has_id(members) }
}

spec fn has_id(members: Map<Text, RawJson>) -> Bool {
  members.get("id") is some(written) and written.text().to_int() is some(id) and id >= 1
}

spec fn has_members(issue: Issue, members: Map<Text, RawJson>, fields: [Text]) -> Bool {
  members.get("id") is some(id)
    and id.text().to_int() == issue.id
    and (every name in fields { identical(issue.values.get(name), members.get(name)) })
    and every name, _ in issue.values { fields.has(name) }
}

fn parse_page(body: [u8], query: Query) -> Page? {
  claim if result is some(page) { is_read_from(body, query, page) and is_page_for(query, page) }
  claim if is_good(body, query) { result is not none }

  wire = try json.try_decode<WirePage>(try body.utf8())
  if not has_right_size(query, wire.total, wire.issues.size) { return none }

  var issues = List<Issue>()
  for members in wire.issues { issues.push(try parse_issue(members, query.fields)) }
  Page { total: wire.total, issues }
}

// A field that wasn't asked for is dropped, since it may be a placeholder and not the real value.
fn parse_issue(members: Map<Text, RawJson>, fields: [Text]) -> Issue? {
  claim (result is not none) == has_id(members)
  claim if result is some(issue) {
    has_members(issue, members, fields) and issue.holes.is_empty() and not issue.is_id_inferred
  }

  written_id = try members.get("id")
  var issue = Issue { id: try Id.of(try written_id.text().to_int()) }
  for name in fields {
    if members.get(name) is some(value) { issue.values[name] = value }
  }

  issue
}
