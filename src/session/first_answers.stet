// Until some record has given its id, or a field, there's no control for it. So only time can tell
// damage from an outage, and these searches go on until the longest outage would be over.
part of session

// Looks for a record that gives its id.
pub fn Session.wait_for_an_id(edit self) {
  claim @follows(old self)

  var is_found = @search_for_an_id(is_last_search: false)
  var countdown = Countdown(@timing), is_last_search = false
  while not is_found and not is_last_search {
    Log.line("waiting for the server: no record gives its id")
    is_last_search = countdown.is_at_last_rest()
    countdown.rest()
    is_found = @search_for_an_id(is_last_search)
  }
}

// Tries each record, newest first, and returns whether one gave its id. A server that says it's
// unavailable is believed, once the patience has run out.
fn Session.search_for_an_id(edit self, is_last_search: Bool) -> Bool {
  deadline = Clock.monotonic() + @timing.patience
  var tally = Tally {}
  for direction in Direction.all {
    for position in reverse 0..@total() {
      is_late = Clock.monotonic() > deadline
      failure = @try_record(position, direction, [], retries: 1) else return true
      tally.add(position, failure)
      if tally.is_unavailable() and is_late { fail Stop.down(tally.fault) }
    }
  }

  if tally.is_unavailable() and is_last_search { fail Stop.down(tally.fault) }
  false
}

// Looks for a record that gives each of these fields, newest first. On a long list, the patience
// may run out before each record was tried.
pub fn Session.wait_for_fields(edit self, names: [Text], retries: Int) {
  claim @follows(old self)

  var countdown = Countdown(@timing)
  loop {
    for position in reverse 0..@total() {
      for name in names {
        for direction in Direction.all {
          if not @gives(name) { _ = @try_record(position, direction, [name], retries) }
        }
      }

      has_waited = @has_waited_for_429s or countdown.time_left() == 0s
      if has_waited or names.all(name => @gives(name)) { return }
    }

    missing = names.filter(name => not @gives(name))
    Log.line("waiting for the server: no record gives its {missing[0]}")
    countdown.rest()
  }
}

// Returns none if the record came.
fn Session.try_record(
  edit self,
  position: Size,
  direction: Direction,
  fields: [Text],
  retries: Int,
) -> Failure? {
  claim @follows(old self)

  query = @query_for(position, direction, fields)
  match @try_query(query, retries) {
    :page(page) => {
      @remember(query, page.issues)
      none
    }
    :failed(failure) => failure
  }
}

// A server that gave no field is believed if it last said that it's unavailable for each of them.
pub fn Session.check_is_available(self) {
  var fault: Fault = ""
  for name in @all_fields {
    var tally = Tally {}
    for query, failure in @failures {
      if query.fields == [name] and query.limit == 1 {
        tally.add(query.position_in(@total()), failure)
      }
    }

    if not tally.is_unavailable() { return }
    fault = tally.fault
  }

  fail Stop.down(fault)
}

// The positions of the records that failed, and of those for which the server was unavailable.
type Tally { tried: Set<Size> = Set(), unavailable: Set<Size> = Set(), fault: Fault = "" }

fn Tally.add(edit self, position: Size, failure: Failure) {
  @tried.add(position)
  if failure.cause == :unavailable {
    @unavailable.add(position)
    @fault = failure.fault
  }
}

// Most records are enough. The rest may be damaged, and crash before they can say so.
fn Tally.is_unavailable(self) -> Bool { @unavailable.size > @tried.size / 2 }
