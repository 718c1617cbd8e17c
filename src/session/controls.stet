// A control is a request that's known to have worked, so if it fails now, the server is at fault.
// It asks a witness, which is a record that has been given before, or else for an empty page.
//
// A cache may repeat any reply that it has seen. So each check needs the answer to a request that
// has never been answered before.
import ../api { Failure, Page, Query, Server }
import ../listing { Issue }
import ../pauses { Countdown, Timing }
import ../replies
import ../stop { Stop }
import ./retries { ask, ask_once, was_ignored }
import ./witnesses { Witness, Witnesses }

// Between two waits, a search for a witness goes past this many records that fail.
const most_failed_records = 16

// What a control asks a witness for.
pub type Subject = id | field(Text)

fn Subject.fields(self) -> List<Text> {
  match self {
    :id => []
    :field(name) => [name]
  }
}

// The controls for a list of `total` issues.
pub type Controls {
  pub readonly total: Size,
  witnesses: Map<Subject, Witnesses> = Map(),
  checks: Size = 0,       // How many failures have been checked, so that fields can take turns.
  empty_pages: Size = 0,  // How many have been used as controls.
}

pub fn Controls.new(total: Size) -> Controls { Controls { total } }

// Some record has come with this.
pub spec fn Controls.has_given(self, subject: Subject) -> Bool { @witnesses.has(subject) }

// It's the same list, and whatever the server had given, it still has.
pub spec fn Controls.follows(self, earlier: Controls) -> Bool {
  @total == earlier.total and every subject: Subject {
    if earlier.witnesses.get(subject) is some(known) {
      @witnesses.get(subject) is some(now) and (now.has_content or not known.has_content)
    }
  }
}

// The query is for just this field of one record, and some other record has given that field.
pub spec fn Controls.has_witness_for(self, query: Query, name: Text) -> Bool {
  query.limit == 1
    and query.fields == [name]
    and @witnesses.get(:field(name)) is some(known)
    and not known.is_only(
      if query.direction == :asc { query.offset } else { @total - 1 - query.offset }
    )
}

// The server sent a record, with this subject, and with something in it if it ever had.
spec fn Controls.was_vouched_for(self, subject: Subject) -> Bool {
  replies.gave_a_record() and match subject {
    :id => true
    :field(name) => replies.gave_field(name, @has_content(name))
  }
}

// ## What the server has given

pub fn Controls.has_witness(self, subject: Subject) -> Bool {
  claim result == @has_given(subject)

  @witnesses.has(subject)
}

// Whether any record has come with something in this field.
pub fn Controls.has_content(self, name: Text) -> Bool {
  @witnesses.get(:field(name)) is some(known) and known.has_content
}

// Positions only identify issues while the list stays the same.
pub fn Controls.check_total(self, page: Page) {
  if page.total != @total { fail Stop.changed }
}

// Makes each of a page's records a witness for its id, and for each field that was asked for.
pub fn Controls.remember(edit self, query: Query, issues: [Issue]) {
  require 1 <= issues.size <= @total - query.offset
  claim @follows(old self) and @has_given(:id)
  claim every name in query.fields { @has_given(:field(name)) }
  claim every name in query.fields {
    if issues.any(issue => issue.has_content(name)) { @has_content(name) }
  }

  @add_witnesses(:id, query, issues)
  for done, name in query.fields {
    invariant @follows(old self) and @has_given(:id)
    invariant every earlier in query.fields[..done] {
      @has_given(:field(earlier))
        and (@has_content(earlier) or not issues.any(issue => issue.has_content(earlier)))
    }

    @add_witnesses(:field(name), query, issues)
  }
}

fn Controls.add_witnesses(edit self, subject: Subject, query: Query, issues: [Issue]) {
  require not issues.is_empty()
  claim @follows(old self) and @has_given(subject)
  claim if subject is :field(name) and issues.any(issue => issue.has_content(name)) {
    @has_content(name)
  }

  for index, issue in issues {
    position = query.position_in(@total, index)
    witness = Witness { id: issue.id, position, direction: query.direction }
    has_content = subject is :field(name) and issue.has_content(name)
    if edit @witnesses.get(subject) is some(known) {
      known.add(witness, has_content)
    } else {
      @witnesses[subject] = Witnesses(witness, has_content)
    }
  }

  if query.limit == 1 and query.fields == subject.fields() {
    @witnesses[subject].note_answer(query.position_in(@total), query.direction)
  }
}

// ## Checking a failure

// Sends controls until they show that the server works, and returns whether it was down.
pub fn Controls.check_failure(edit self, query: Query, failure: Failure, timing: Timing) -> Bool {
  claim @follows(old self)
  claim if succeeds { last Server.get returned :ok(:page(_)) }
  claim if succeeds and (old self).has_given(:id) { replies.gave_a_record() }
  claim if succeeds {
    every name in query.fields {
      if (old self).has_witness_for(query, name) {
        replies.gave_field(name, (old self).has_content(name))
      }
    }
  }

  @checks += 1
  check = @send_until_one_works(@subject_for(query), timing, failure)
  if check.is_new { return check.was_down }
  @send_empty_control(timing, failure) or check.was_down
}

// Stops the run unless ids still come. The patience has been spent on this failure, so the control
// gets just one retry.
pub fn Controls.check_ids_still_come(edit self, failure: Failure, timing: Timing) {
  claim @follows(old self)

  _ = @send_until_one_works(:id, Timing { ..timing, patience: timing.pause }, failure)
}

// An outage may spare the empty page, or the pages without some field. So the control asks for one
// of the query's fields, and for just the id if none of them has witnesses that can be relied on.
// That catches most outages, and the searches in first_answers.stet wait out the rest.
fn Controls.subject_for(self, query: Query) -> Subject {
  names = query.fields.filter(name => {
    known = @witnesses.get(:field(name)) else return false

    // A lone witness may have gone bad. So it's waited for only if the failure is of just that
    // field of another record, which is the kind that can be written down as damage.
    is_one_field = query.limit == 1 and query.fields.size == 1
    known.has_several() or (is_one_field and not known.is_only(query.position_in(@total)))
  })

  if names.is_empty() { :id } else { :field(names[@checks % names.size]) }
}

// `was_down` is whether a control failed first, and `is_new` whether the one that worked can't have
// come from a cache.
data Check { was_down: Bool, is_new: Bool }

// The subject's witnesses take turns, with a longer pause after each, until the patience runs out.
fn Controls.send_until_one_works(
  edit self,
  subject: Subject,
  timing: Timing,
  checked: Failure,
) -> Check {
  claim @follows(old self)
  claim if succeeds { last Server.get returned :ok(:page(_)) }
  claim if succeeds and (old self).has_given(subject) { (old self).was_vouched_for(subject) }

  if not @has_witness(subject) {
    return Check { was_down: @send_empty_control(timing, checked), is_new: true }
  }

  (first, is_first_new) = @witnesses[subject].next()
  first_failure = @ask_witness(first, subject, timing, failure => is_passed_over(failure, checked))
    else return Check { was_down: false, is_new: is_first_new }
  timing.pause_before_retry(first_failure)

  var countdown = Countdown(timing), unsearched = @total
  loop {
    invariant @follows(old self)

    (witness, is_new) = @witnesses[subject].next()
    var failure = @ask_witness(witness, subject, timing, _ => false)
      else return Check { was_down: true, is_new }

    // They've all had a turn, and may all have gone bad.
    if not is_new and not asks_for_quiet(failure) {
      failure = @find_witness(subject, edit unsearched, countdown, failure)
        else return Check { was_down: true, is_new: false }
    }

    if not countdown.has_time_after(failure) { fail Stop.for_outage(failure) }
    countdown.back_off(failure)
  }
}

// Returns none if the record gives this subject again.
fn Controls.ask_witness(
  edit self,
  witness: Witness,
  subject: Subject,
  timing: Timing,
  should_wait: fn(Failure) -> Bool,
) -> Failure? {
  claim @follows(old self)
  claim if succeeds and result is none {
    last Server.get returned :ok(:page(_)) and (old self).was_vouched_for(subject)
  }

  query = api.one_record(witness.position, @total, witness.direction, subject.fields())
  match ask(query, timing, should_wait) {
    :page(page) => {
      @check_total(page)
      if page.issues[0].id != witness.id { fail Stop.changed }
      @witnesses[subject].note_answer(witness.position, witness.direction)
      if @is_vouched_for(subject, page.issues[0]) { return none }
      Failure { cause: :crashed, fault: "a field that was given came empty" }
    }
    :failed(failure) => failure
  }
}

// Looks for another witness among the first `unsearched` records, newest first, and returns none if
// it finds one. It soon breaks off if requests fail, so as to spare a server that's in trouble.
fn Controls.find_witness(
  edit self,
  subject: Subject,
  edit unsearched: Size,
  countdown: Countdown,
  earlier: Failure,
) -> Failure? {
  claim @follows(old self)
  claim if succeeds and result is none {
    last Server.get returned :ok(:page(_)) and (old self).was_vouched_for(subject)
  }

  if unsearched == 0 { return earlier }
  if ask_once(@new_empty_page()) is :failed(failure) { return failure }

  var failed_records = 0
  while unsearched > 0 and countdown.time_left() > 0s {
    invariant @follows(old self)

    unsearched -= 1
    var query = api.one_record(unsearched, @total, :asc, subject.fields())
    var reply = ask_once(query)
    if reply is :failed(failure) and not asks_for_quiet(failure) {
      query = api.one_record(unsearched, @total, :desc, subject.fields())
      reply = ask_once(query)
    }

    match reply {
      :page(page) => {
        @check_total(page)
        @add_witnesses(subject, query, page.issues)
        if @is_vouched_for(subject, page.issues[0]) { return none }
      }
      :failed(failure) => {
        failed_records += 1
        if asks_for_quiet(failure) or failed_records == most_failed_records { return failure }
      }
    }
  }

  earlier
}

// Asks for an empty page until it comes, and returns whether it failed first.
fn Controls.send_empty_control(edit self, timing: Timing, checked: Failure) -> Bool {
  claim @follows(old self)
  claim if succeeds { last Server.get returned :ok(:page(_)) }

  control = @new_empty_page()
  reply = ask(control, timing, failure => is_passed_over(failure, checked))
  :failed(failure) = reply else return false
  timing.pause_before_retry(failure)
  _ = ask(control, timing, _ => true)
  true
}

// There's no end of these pages, so no cache has the next one.
fn Controls.new_empty_page(edit self) -> Query {
  @empty_pages += 1
  api.empty_page(@empty_pages)
}

// Whether a control for this subject works, if it gets this issue.
fn Controls.is_vouched_for(self, subject: Subject, issue: Issue) -> Bool {
  :field(name) = subject else return true
  issue.has_content(name) or not @has_content(name)
}

fn asks_for_quiet(failure: Failure) -> Bool { was_ignored(failure) or failure.retry_after > 0s }

// A 429 shows that the server was down only if the failure that's being checked was one too.
fn is_passed_over(failure: Failure, checked: Failure) -> Bool {
  was_ignored(failure) and checked.cause != :busy
}
