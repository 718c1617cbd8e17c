// A tracker with damaged records, for the tests of the other modules.
import json { RawJson }
import ./api { Page, Query, Reply, Server }
import ./listing { Id, Issue }
import ./troubles { BadReply, Cue, Requests, Trouble }

// `damaged` names the fields that crash a page. With "id" among them, any page does.
pub data Record { id: Id, values: Map<Text, RawJson>, damaged: List<Text> = [] }

pub fn record(id: Id, damaged: [Text] = []) -> Record {
  record_with(id, "\{\"title\":\"title {id}\",\"body\":\"body {id}\"\}", damaged)
}

pub fn record_with(id: Id, values: Str, damaged: [Text] = []) -> Record {
  Record { id, values: json.decode<Map<Text, RawJson>>(values), damaged }
}

// A server that `looks_ahead` also loads the record after a page, to see whether there are more.
pub data Tracker {
  records: List<Record>,
  looks_ahead: Bool = false,
  can_reverse: Bool = true,
  max_page: Int = 1000,
  counts_zero_past_the_end: Bool = false,
  counts_zero_for_a_crash: Bool = false,
  low_count: Size? = none,       // This is the total that it gives, however many records it has.
  troubles: List<Trouble> = [],  // If several would fail a request, the first one does.

  asked: List<Asked> = [],  // A request that a proxy answers doesn't get here.
  cache: Map<Query, (Moment, Page)> = Map(),
  down_until: Moment = Moment.epoch(),
}

// `sent` has the ids of the issues in the reply.
pub data Asked { query: Query, at: Moment, sent: List<Id> = [] }

// Returns none if the page crashes.
pub fn Tracker.page(self, query: Query) -> Page? {
  limit = min(query.limit, @max_page)
  count = max(@records.size - query.offset, 0)
  rest = if query.direction == :desc and @can_reverse {
    @records[..count].last_items(limit + 1).reversed()
  } else {
    copy @records.last_items(count).first_items(limit + 1)
  }

  if rest.is_empty() and @counts_zero_past_the_end { return Page { total: 0, issues: [] } }

  for loaded in rest.first_items(if @looks_ahead { limit + 1 } else { limit }) {
    if loaded.damaged.any(name => name == "id" or query.fields.has(name)) {
      return if @counts_zero_for_a_crash { Page { total: 0, issues: [] } } else { none }
    }
  }

  var issues = List<Issue>()
  for shown in rest.first_items(limit) {
    var values = shown.values
    values.retain((name, _) => query.fields.has(name))
    issues.push(Issue { id: shown.id, values })
  }

  Page { total: @low_count else @records.size, issues }
}

pub type Sent = page(Page) | bad(BadReply)

// Takes one request, and lets the troubles have their effect.
pub fn Tracker.answer(edit self, query: Query, now: Moment) -> Sent {
  some(Trouble { effect: :proxy(time), .. }) =
    @troubles.first_where(each => each.effect is :proxy(_)) else return @own_answer(query, now)
  if @cache.get(query) is some((at, page)) and now - at < time { return :page(page) }

  sent = @own_answer(query, now)
  if sent is :page(page) { @cache[query] = (now, page) }
  sent
}

fn Tracker.own_answer(edit self, query: Query, now: Moment) -> Sent {
  @asked.push(Asked { query, at: now })
  @start_troubles(query, now)
  if @bad_reply(query, now) is some(reply) { return :bad(reply) }

  page = @page(query) else {
    for trouble in @troubles {
      if trouble.effect is :restarts(time) { @down_until = now + time }
    }

    return :bad(:status(500))
  }

  @asked[@asked.size - 1].sent = page.issues.map(issue => issue.id)
  :page(page)
}

fn Tracker.start_troubles(edit self, query: Query, now: Moment) {
  for at in 0..@troubles.size {
    if @troubles[at].start != :now and not @is_due(@troubles[at].start, query) { continue }

    edit trouble = @troubles[at]
    trouble.start = :now
    if trouble.end is :lasting(time) { trouble.end = :at(now + time) }
    match trouble.effect {
      :damage(id, field) => for edit real in @records {
        if real.id == id { real.damaged.push(field) }
      }
      :filing(filed) => {
        @records.push(filed)
        @records.sort_by(real => real.id)
      }
      :deletion(id) => @records.retain(real => real.id != id)
      :failing(_, _) | :rate_limit(_, _) | :restarts(_) | :proxy(_) => {}
    }
  }

  // A change to the list is made just once.
  @troubles.retain(each => {
    each.start != :now or each.effect is not (:damage(_, _) | :filing(_) | :deletion(_))
  })
}

pub fn Tracker.has_met_all_troubles(self) -> Bool { @troubles.all(each => each.start == :now) }

fn Tracker.is_due(self, cue: Cue, query: Query) -> Bool {
  match cue {
    :now => true
    :request(number) => @asked.size == number
    :asking(fields, offset) => query.fields == fields and query.offset == offset
    :reaching(field, offset) => query.fields.has(field) and query.offset >= offset
    :after_sending(id, field) =>
      @asked.any(asked => asks_for(asked.query, field) and asked.sent.has(id))
  }
}

fn Tracker.bad_reply(edit self, query: Query, now: Moment) -> BadReply? {
  for at in 0..@troubles.size {
    if not @troubles[at].is_on(@asked.size, now) { continue }
    match @troubles[at].effect {
      :failing(requests, reply) => if @is_among(requests, query) {
        if edit @troubles[at].end is :after_failures(left) { left -= 1 }
        return reply
      }
      :rate_limit(time, reply) => {
        if now < @down_until { return reply }
        @down_until = now + time
      }
      :restarts(_) => if now < @down_until { return :status(503) }
      :proxy(_) | :damage(_, _) | :filing(_) | :deletion(_) => {}
    }
  }

  none
}

fn Tracker.is_among(self, requests: Requests, query: Query) -> Bool {
  match requests {
    :all => true
    :numbered(chosen) => chosen.get(@asked.size - 1) == true
    :in_turn(chosen) => chosen[@asked.size % chosen.size]
    :exactly(chosen) => query == chosen
    :for_several_records => query.limit > 1
    :past_the_end => query.offset >= @records.size
    :starting_at(offset) => query.offset == offset
    :naming(field) => asks_for(query, field)
    :with_any(field) => asks_for(query, field) and query.offset < @records.size
    :with_content(field) =>
      @page(query) is some(page) and page.issues.any(issue => has_something(issue.values, field))
    :with_value(field, id) => asks_for(query, field)
      and @page(query) is some(page)
      and page.issues.any(issue => issue.id == id)
    :undamaged(others) => @is_among(others, query) and @page(query) is not none
  }
}

fn asks_for(query: Query, field: Text) -> Bool { field == "id" or query.fields.has(field) }

// Whether this field is there, and isn't empty.
pub fn has_something(values: Map<Text, RawJson>, field: Text) -> Bool {
  values.get(field) is some(value) and value.text() is not ("null" | `""` | "[]" | "[ ]" | "\{\}")
}

// Answers the Server port as the tracker would over HTTP.
pub shared data FakeServer { tracker: Tracker }

pub fn FakeServer.new(tracker: Tracker, troubles: [Trouble] = []) -> FakeServer {
  FakeServer { tracker: Tracker { ..tracker, troubles } }
}

pub FakeServer is Server {
  fn get(edit self, query: Query) -> Server.get { :ok(@reply(query, Clock.now())) }
}

pub fn FakeServer.reply(edit self, query: Query, now: Moment) -> Reply {
  match @tracker.answer(query, now) {
    :page(page) if api.is_page_for(query, page) => :page(page)
    :page(_) => :failed(BadReply.count_of_zero.failure())
    :bad(reply) => :failed(reply.failure())
  }
}
