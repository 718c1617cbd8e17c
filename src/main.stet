// rescue TRACKER ARCHIVE [--mirror URL] [--journal FILE] [--identify PAIRS]
//
// Copies a failing tracker's issues into an archive, and patches the holes from an older mirror.
import cli
import client
import file_details
import io
import settings
import system
import web { Http }
import ./api { HttpServer, Role, Server }
import ./archive { Archive, Summary }
import ./crawl { Count, Plan }
import ./findings { Findings, Visit }
import ./journal { Journal, Refusal }
import ./listing { OutOfOrder }
import ./pairs
import ./pauses { Timing }
import ./recorder { Recorder }
import ./stop { Stop }

// Besides the journal, the one file that's written is a whole archive, by a call that never
// replaces an earlier one. Apart from its first line, the journal is only ever added to.
claim never uses files except [
  file_details.resolve_link,
  io.exists,
  io.is_same_file,
  io.is_within,
  io.save_new,
  check_can_create,
  Journal.open,
  io.File.add,
  io.File.write_at,
  io.File.sync,
]

claim never uses io.File.write_at except [Journal.write]

claim before io.save_new(_, contents) {
  not io.save_new called and any Archive.json(_) returned text { contents == text.bytes }
}

// Copies a failing tracker's issues around its damaged records, into a new JSON file.
data Options {
  tracker: cli.Setting,
  archive: cli.File,
  mirror: cli.Setting?,  // an older copy of the tracker, to patch holes from
  journal: cli.File?,  // a file that keeps what's read, so that a later run needn't read it again
  identify: PairList?,  // the ids of lost records, by their positions, as in 2=5,40=77
  fields: FieldList = "title,body,state,author,labels,created_at,comments",  // the fields to copy
  links: FieldList?,  // more fields to copy, whose numbers are ids of other issues
  page_size: Count = 100,  // the most issues to ask for at once
  rounds: Count = 4,  // how often to come back to something before calling it damaged
  pause: Wait = 500ms,  // the first wait after a failure
  timeout: Wait = 30s,  // the time limit for one request
  patience: Wait = 15m,  // the longest outage to wait out
}

Options is cli.Cli {
  tracker as "TRACKER",
  archive as "ARCHIVE",
  mirror as "--mirror URL",
  journal as "--journal FILE",
  identify as "--identify PAIRS",
  fields as "--fields NAMES",
  links as "--links NAMES"
}

type Wait = Duration where it > 0s, "must be longer than 0s"

type FieldList = Text
  where it.split(',').all(name => is_field_name(name)),
    "must be names with commas between them, and not id, which is always copied"

fn is_field_name(name: Str) -> Bool { not name.is_empty() and name == name.trim() and name != "id" }

fn names_in(list: FieldList) -> List<Text> { list.split(',').map(name => Text(name)) }

type PairList = Text
  where pairs.is_list(it),
    "must be POSITION=ID pairs with commas between them, with no id 0 and no position twice"

// Why no archive was written. Each case holds the message for the user.
type Failure = bad_argument(LogLine) | unreadable(LogLine) | not_saved(LogLine) | not_kept(LogLine)

fn main() -> u8 {
  claim every rescue(_) returned rescued {
    has_unread = any unread in rescued.unread_fields { unread.server == :original }
    is_whole = rescued.summary.lost == 0 and not has_unread and not rescued.has_uncounted_issues
    result == if is_whole { 0 } else { 1 }
  }

  // **No false success.** Exit 0 never comes with an empty archive, or with a field that failed for
  // all of the tracker's issues.
  claim every rescue(_) returned rescued { result != 0 or rescued.has_each_field_from_original() }

  claim if rescue failed _ { result > 1 }

  options = cli.read<Options>("rescue") catch e { return cli.report(e) }
  rescued = rescue(options) catch failure {
    return match failure {
      :bad_argument(message) => io.report(2, "rescue: {message}")
      :unreadable(message) => {
        Log.line("rescue: {message}")
        if options.journal is some(file) {
          Log.line("rescue: what was read is kept in {file}, so run the command again to go on")
        }

        3
      }
      :not_kept(message) => io.report(4, "rescue: can't write the journal: {message}")
      :not_saved(message) => io.report(4, "rescue: can't write the archive: {message}")
    }
  }

  print_summary(rescued)
  if rescued.is_success() { 0 } else { 1 }
}

fn print_summary(rescued: Archive) {
  Summary { listed, complete, patched, lost } = rescued.summary
  Console.print("issues: {listed} listed, {complete} complete, {patched} patched, {lost} lost")

  references = rescued.references
  Console.print("references: {references.checked} checked, {references.broken.size} broken")

  for unread in rescued.unread_fields {
    (field, fault) = (system.unquoted_line(unread.field), system.unquoted_line(unread.fault))
    Log.line("unread field: the {unread.server.name} server gave no {field}: {fault}")
  }

  if rescued.has_uncounted_issues {
    Log.line("uncounted issues: the tracker has more than the {listed} that it counts")
  }
}

fn rescue(options: Options) -> Archive {
  claim if succeeds { io.save_new returned _ and Archive.json(result) called }
  claim if succeeds and result.is_success() { result.has_each_field_from_original() }

  job = check_options(options)
  var log = open_journal(options)

  // The mirror goes first, so that trouble with it can't waste a reading of the fragile tracker.
  is_mirror_kept = log is some(keeper) and keeper.has_whole_mirror(job.plan.fields)
  mirror = if job.mirror is some(server) and not is_mirror_kept {
    visit(:mirror, server, job.plan, edit log)
  } else {
    Visit.skipped()
  }

  tracker = visit(:original, job.tracker, Plan { ..job.plan, looks_past_the_count: true }, edit log)

  kept = if take log is some(finished) { some(finished.into_kept()) } else { none }
  given_ids = options.identify.map(list => pairs.ids_by_position(list))
  found = Findings(job.plan.fields, tracker, mirror, kept, given_ids)
  if options.identify is some(list) and found.pairs is some(outcome) {
    print_unused_pairs(list, outcome)
  }

  rescued = Archive(found, job.link_fields)
  io.save_new(job.archive, rescued.json()) catch e { fail Failure.not_saved("{e}") }
  rescued
}

fn print_unused_pairs(list: PairList, outcome: pairs.Outcome) {
  for typed in list.split(',') {
    problem = if pairs.parse(typed) is some(pair) {
      outcome.unused.get(pair.position) else continue
    } else {
      pairs.Problem.too_large
    }

    Log.line("unused pair: {system.unquoted_line(typed)}: {problem.message}")
  }
}

// What the options ask for, once they've been checked.
data Job {
  tracker: HttpServer,
  mirror: HttpServer?,
  archive: Path,
  plan: Plan,
  link_fields: List<Text>,
}

fn check_options(options: Options) -> Job {
  tracker = server_at(options.tracker, options.timeout)
  mirror = if options.mirror is some(address) {
    some(server_at(address, options.timeout))
  } else {
    none
  }

  path = options.archive.path()
  if options.journal is some(file) and leads_to(file.path(), path) {
    fail Failure.bad_argument("{file} can't be both the journal and the archive")
  }

  check_can_create(path) catch e { fail Failure.not_saved("{e}") }

  link_fields = options.links.map(list => names_in(list)) else []
  plan = Plan {
    fields: Set.of(names_in(options.fields) + link_fields).keys(),
    page_size: options.page_size,
    rounds: options.rounds,
    timing: Timing { pause: options.pause, patience: options.patience },
  }

  Job { tracker, mirror, archive: path, plan, link_fields }
}

fn server_at(address: cli.Setting, timeout: Duration) -> HttpServer {
  url = settings.parse_url(address.setting())
    else fail Failure.bad_argument("{address.text()} isn't an http or https address")
  HttpServer(url, timeout) catch e { fail Failure.bad_argument("{e}") }
}

// Starts a save and abandons it, to find a mistake in the path before the long work and not after.
fn check_can_create(path: Path) {
  claim never uses files except [io.exists, io.save_with]
  claim io.save_with never returned _

  if io.exists(path) { fail io.error(path, :exists) }
  io.save_with(path, _ => fail Abandoned {}) catch Abandoned(_) {}
}

type Abandoned {}

// Neither has to exist. A path that can't be looked at is refused later, when it's opened.
fn leads_to(path: Path, other: Path) -> Bool {
  {
    target = file_details.resolve_link(path)
    (io.is_within(target, other) and io.is_within(other, target)) or io.is_same_file(path, other)
  } catch _ {
    false
  }
}

// Returns none if there's no --journal.
fn open_journal(options: Options) -> Journal? {
  file = try options.journal
  var addresses = Map<Role, Text>()
  addresses[:original] = options.tracker.text()
  if options.mirror is some(address) { addresses[:mirror] = address.text() }

  Journal.open(file.path(), addresses) catch e {
    fail match e {
      Refusal(:not_a_journal) => Failure.bad_argument("{file} isn't a journal")
      Refusal(:other_server(role, address)) =>
        Failure.bad_argument("{file} holds answers from another {name_of(role)}: {address}")
      io.Error(error) if error.reason is :busy => Failure.not_kept("another run is using {file}")
      io.Error(error) => Failure.not_kept("{error}")
    }
  }
}

table name_of(role: Role) -> Str {
  :original => "tracker"
  :mirror   => "mirror"
}

// Reads a server, with each of its replies passing through a recorder, and then any journal.
fn visit(role: Role, server: HttpServer, plan: Plan, edit log: Journal?) -> Visit {
  claim if succeeds { result.reading.listing.slots.size > 0 }

  Log.line("reading the {name_of(role)}")
  var recorder = Recorder.new()
  reading = with Http = client.new_pool(quiet: true) {
    with Server = server {
      with Server = edit recorder {
        if edit log is some(keeper) { keeper.read(role, plan) } else { crawl.crawl(plan) }
      } catch e {
        reason: LogLine = match e {
          Stop(:refused(fault)) => "it refused to list its issues: {system.unquoted_line(fault)}"
          Stop(:down(fault)) => "it kept failing: {system.unquoted_line(fault)}"
          Stop(:no_issues) => "it lists no issues"
          Stop(:changed) => "its list changed while it was being read"
          OutOfOrder(issue) => "it listed issue {issue.id} twice or out of order"
          io.Error(error) => fail Failure.not_kept("{error}")
        }

        fail Failure.unreadable("can't read the {name_of(role)}: {reason}")
      }
    }
  }

  Visit { reading, recorded: recorder.into_answers() }
}
