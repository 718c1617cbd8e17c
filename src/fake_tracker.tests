// A tracker with damaged records, for the tests of the other modules.
import json { RawJson }
import ./api { Failure, Page, Query, Reply, Server }
import ./listing { Id, Issue }

// `damaged` names the fields that crash a page. With "id" among them, any page does.
pub data Record { id: Id, values: Map<Text, RawJson>, damaged: List<Text> = [] }

pub fn record(id: Id, damaged: [Text] = []) -> Record {
  record_with(id, "\{\"title\":\"title {id}\",\"body\":\"body {id}\"\}", damaged)
}

pub fn record_with(id: Id, values: Str, damaged: [Text] = []) -> Record {
  Record { id, values: json.decode<Map<Text, RawJson>>(values), damaged }
}

// A server that `looks_ahead` also loads the record after a page, to see whether there are more.
pub data Tracker {
  records: List<Record>,
  looks_ahead: Bool = false,
  can_reverse: Bool = true,
  max_page: Int = 1000,
  counts_zero_past_the_end: Bool = false,
  counts_zero_for_a_crash: Bool = false,
  low_count: Size? = none,  // This is the total that it gives, however many records it has.
}

// Returns none if the page crashes.
pub fn Tracker.page(self, query: Query) -> Page? {
  limit = min(query.limit, @max_page)
  count = max(@records.size - query.offset, 0)
  rest = if query.direction == :desc and @can_reverse {
    @records[..count].last_items(limit + 1).reversed()
  } else {
    copy @records.last_items(count).first_items(limit + 1)
  }

  if rest.is_empty() and @counts_zero_past_the_end { return Page { total: 0, issues: [] } }

  for loaded in rest.first_items(if @looks_ahead { limit + 1 } else { limit }) {
    if loaded.damaged.any(name => name == "id" or query.fields.has(name)) {
      return if @counts_zero_for_a_crash { Page { total: 0, issues: [] } } else { none }
    }
  }

  var issues = List<Issue>()
  for shown in rest.first_items(limit) {
    var values = shown.values
    values.retain((name, _) => query.fields.has(name))
    issues.push(Issue { id: shown.id, values })
  }

  Page { total: @low_count else @records.size, issues }
}

// Failures that have nothing to do with the records.
pub type Weather =
  | calm
  | hiccups(List<Bool>)  // Says which of the first requests fail.
  | every_other_request
  | backends(List<Bool>)  // Requests go to these in turn, and this says which ones are broken.
  | outage(first_request: Int, Duration)
  | body_outage(first_request: Int, Duration)  // Only the pages that have a body fail.
  | restarts(Duration)                         // Each crash takes the whole server down.
  | one_request_per(Duration, Failure)
  | locked(Id, until: Moment)  // Only the pages that have this issue fail.
  // Only the pages that have a record with this field fail, so the empty page is spared.
  | record_outage(first_request: Int, Duration, field: Text, Failure)
  // Only the pages that have something in a body fail, so the issues without one are spared.
  | text_outage(first_request: Int, Duration, Failure)
  // Each page that has a record with this field gets a 503, unless its damage crashes it first.
  | field_unavailable(field: Text)
  // Each request that names this field fails for good, unless it's past the end and that's spared.
  | broken_field(field: Text, Failure, spares_the_empty_page: Bool)
  | late_field(field: Text, first_request: Int)  // Each earlier request that names it fails.

// Just before this request, the issue at one position goes, and another is filed or restored.
pub data Turnover {
  request: Int,
  deleted: Size = 0,
  filed: Record = Record { id: 1000, values: Map() },
}

// Just before this request, a field of the record at this position is damaged, or its "id".
pub data Decay { request: Int, position: Size, field: Text }

pub shared data FakeServer {
  tracker: Tracker,
  weather: Weather = :calm,
  turnover: Turnover? = none,
  decay: Decay? = none,
  cache_time: Duration = 0s,  // A proxy repeats each page for this long, and isn't counted.
  cache: Map<Query, (Moment, Page)> = Map(),
  requests: Int = 0,
  down_until: Moment = Moment.epoch(),
}

pub FakeServer is Server {
  fn get(edit self, query: Query) -> Server.get { :ok(@reply(query, Clock.now())) }
}

pub fn FakeServer.reply(edit self, query: Query, now: Moment) -> Reply {
  if @cache_time == 0s { return @own_reply(query, now) }
  if @cache.get(query) is some((at, page)) and now - at < @cache_time { return :page(page) }

  reply = @own_reply(query, now)
  if reply is :page(page) { @cache[query] = (now, page) }
  reply
}

fn FakeServer.own_reply(edit self, query: Query, now: Moment) -> Reply {
  @requests += 1
  if @turnover is some(turnover) and turnover.request == @requests {
    _ = @tracker.records.remove(turnover.deleted)
    @tracker.records.push(turnover.filed)
    @tracker.records.sort_by(each => each.id)
  }

  if @decay is some(decay) and decay.request == @requests {
    @tracker.records[decay.position].damaged.push(decay.field)
  }

  if @passing_failure(query, now) is some(failure) { return :failed(failure) }
  if @tracker.page(query) is some(page) {
    return if api.is_page_for(query, page) { :page(page) } else { :failed(garbled()) }
  }

  if @weather is :restarts(time) { @down_until = now + time }
  :failed(crash())
}

// Whether any of the page's bodies is a string with something in it.
pub fn has_text(page: Page) -> Bool {
  page.issues.any(issue => issue.values.get("body") is some(body) and body.text().contains("body"))
}

pub fn crash() -> Failure { Failure { cause: :crashed, fault: "HTTP 500" } }

pub fn garbled() -> Failure { Failure { cause: :crashed, fault: "not a page of issues" } }

pub fn unavailable() -> Failure { Failure { cause: :unavailable, fault: "HTTP 503" } }

fn FakeServer.passing_failure(edit self, query: Query, now: Moment) -> Failure? {
  if @weather is :outage(first, time)
        | :body_outage(first, time)
        | :record_outage(first, time, _, _)
        | :text_outage(first, time, _)
      and @requests == first {
    @down_until = now + time
  }

  is_failing = match @weather {
    :calm => false
    :hiccups(failing) => failing.get(@requests - 1) == true
    :every_other_request => @requests % 2 == 0
    :backends(broken) => {
      if broken[@requests % broken.size] { return Failure { cause: :crashed, fault: "HTTP 502" } }
      false
    }
    :outage(_, _) | :restarts(_) => now < @down_until
    :body_outage(_, _) => now < @down_until and query.fields.has("body")
    :record_outage(_, _, field, failure) => {
      is_hit = query.offset < @tracker.records.size and (field == "id" or query.fields.has(field))
      if now < @down_until and is_hit { return failure }
      false
    }
    :text_outage(_, _, failure) => {
      if now < @down_until and @tracker.page(query) is some(page) and has_text(page) {
        return failure
      }

      false
    }
    :field_unavailable(field) => (field == "id" or query.fields.has(field))
      and @tracker.page(query) is some(page)
      and not page.issues.is_empty()
    :broken_field(field, failure, spares_the_empty_page) => {
      is_spared = spares_the_empty_page and query.offset >= @tracker.records.size
      if query.fields.has(field) and not is_spared { return failure }
      false
    }
    :late_field(field, first) => @requests < first and query.fields.has(field)
    :locked(id, until) => now < until
      and @tracker.page(query) is some(page)
      and page.issues.any(issue => issue.id == id)
    :one_request_per(time, failure) => {
      if now < @down_until { return failure }
      @down_until = now + time
      false
    }
  }

  if is_failing { unavailable() } else { none }
}
