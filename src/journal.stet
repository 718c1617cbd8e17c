// The file that keeps the servers' answers from one run to the next.
//
// After its first line, each line is an entry: a checksum, a space and some JSON. An entry stands
// by itself, so one that's cut short or damaged is passed over, and the file is only ever added to.
import crc
import io
import json { Json }
import ./answers { FieldAnswer, Kept, answer_in }
import ./api { Page, Query, Role, Server }
import ./crawl { Plan, Reading }
import ./listing { Id, Listing }

pub const first_line = "rescue journal, version 1\n"

// The answers that were new in one reply, or the end of a reading of the mirror. `address` is the
// server's, as it was typed.
data Entry {
  server: Role,
  address: Text,
  fields: List<Text> = [],
  issues: List<Answered> = [],
  end: MirrorEnd? = none,
}

Entry is Json { is_saved = true }

// An issue's answers for the entry's fields. A none is one that was kept before.
data Answered { id: Id, answers: List<FieldAnswer?> }

// The mirror gave all its ids, and these fields of every issue. `answer_count` is how many of its
// answers were kept by then, which shows whether a damaged entry has cost some since.
data MirrorEnd { fields: List<Text>, answer_count: Int }

// Why a file can't be this run's journal.
pub type Refusal = not_a_journal | other_server(Role, address: Text)

// How the file ends. It's mended only once there's an entry to add.
type Ending = no_first_line | torn_line | whole_line

pub type Journal {
  file: io.File,
  addresses: Map<Role, Text>,
  kept: Kept = Kept {},
  mirror_ends: List<MirrorEnd> = [],
  ending: Ending,

  // The server that's being read, and why its last reply couldn't be kept.
  server: Role = :original,
  write_error: io.Error? = none,
}

// Takes the file for this run alone, and reads the answers of the servers that have an address. It
// creates a missing file, and changes no other.
pub fn Journal.open(path: Path, addresses: Map<Role, Text>) -> Journal {
  claim never uses files except [
    io.open_to_write,
    io.File.lock,
    io.File.read_with,
    io.File.each_line,
    io.File.size,
    io.File.read_exact,
  ]

  file = io.open_to_write(path)
  file.lock(wait: 0s)

  var start = List<u8>()
  file.read_with(max_bytes: first_line.size + 1, piece => start.extend(piece))
  if is_unstarted(start) { return Journal { file, addresses, ending: :no_first_line } }
  if not start.starts_with(first_line) { fail Refusal.not_a_journal }

  var kept = Kept {}, mirror_ends = List<MirrorEnd>()
  file.each_line(line => {
    entry = parse_line(line) else return
    address = addresses.get(entry.server) else return
    if entry.address != address { fail Refusal.other_server(entry.server, entry.address) }
    if entry.end is some(end) and end.answer_count == kept.mirror.count() { mirror_ends.push(end) }
    add_entry(edit kept, entry)
  })

  is_torn = file.read_exact(file.size() - 1, 1) != "\n".bytes
  Journal {
    file,
    addresses,
    kept,
    mirror_ends,
    ending: if is_torn { :torn_line } else { :whole_line },
  }
}

// Whether the file has no more than a part of its first line, or the zeros that a power cut can
// leave in place of that line.
fn is_unstarted(contents: [u8]) -> Bool {
  first_line.bytes.starts_with(contents)
    or (contents.size == first_line.size and contents.all(byte => byte == 0))
}

// Crawls a server, and keeps each of its answers as it comes.
pub fn Journal.read(edit self, server: Role, plan: Plan) -> Reading {
  @server = server
  earlier = copy @kept.of(server)
  reading = with Server = edit self { crawl.crawl(plan, earlier) } catch e {
    @sync()
    fail e
  }

  if server == :mirror { @note_mirror_end(reading.listing, plan.fields) }
  @sync()
  reading
}

// Whether one run read the mirror to the end, and got every id and all of these fields.
pub fn Journal.has_whole_mirror(self, fields: [Text]) -> Bool {
  @mirror_ends.any(end => fields.all(name => end.fields.has(name)))
}

fn Journal.note_mirror_end(edit self, found: Listing, fields: [Text]) {
  if found.slots.any(slot => slot is :unidentified(_)) { return }
  with_holes = found.fields_with_holes()
  whole = fields.filter(name => not with_holes.has(name))
  if whole.is_empty() or @has_whole_mirror(whole) { return }

  end = MirrorEnd { fields: whole, answer_count: @kept.mirror.count() }
  @write(Entry { server: :mirror, address: @addresses[:mirror], end })
  @mirror_ends.push(end)
}

// Closes the file.
pub fn Journal.into_kept(take self) -> Kept { take @kept }

fn Journal.sync(self) {
  if @write_error is some(error) { fail error }
  @file.sync()
}

// Every reply passes through here, so even one that only shows that the server works is kept.
Journal is Server {
  fn get(edit self, query: Query) -> Server.get {
    reply = match Server.get(query) {
      :ok(got) => got
      :timed_out | :canceled | :malformed => return :canceled
    }

    if reply is :page(page) {
      @keep(@server, query.fields, page) catch error {
        @write_error = error
        return :canceled  // This stops the crawl.
      }
    }

    :ok(reply)
  }
}

// Keeps what's new in a page that was sent when these fields were asked for.
fn Journal.keep(edit self, server: Role, fields: [Text], page: Page) {
  var entry = Entry { server, address: @addresses[server], fields }
  for issue in page.issues {
    known = @kept.of(server).row(issue.id)
    news =
      fields.map(name => if known.get(name) is none { some(answer_in(issue, name)) } else { none })
    if news.any(answer => answer is not none) {
      entry.issues.push(Answered { id: issue.id, answers: news })
    }
  }

  if entry.issues.is_empty() { return }
  @write(entry)
  add_entry(edit @kept, entry)
}

fn add_entry(edit kept: Kept, take entry: Entry) {
  edit server = kept.of(entry.server)
  for issue in take entry.issues {
    for column, new in take issue.answers {
      if take new is some(answer) { server.add(issue.id, entry.fields[column], answer) }
    }
  }
}

// There's no buffer, so an entry survives a kill as soon as this returns.
fn Journal.write(edit self, entry: Entry) {
  claim before io.File.write_at(_, at, contents) { at == 0 and contents == first_line.bytes }

  match @ending {
    :no_first_line => {
      @file.write_at(0, first_line)
      @file.sync()  // After a power cut, entries without that line would be refused.
    }
    :torn_line => @file.add("\n")
    :whole_line => {}
  }

  @ending = :whole_line
  @file.add(line_for(entry))
}

fn line_for(entry: Entry) -> Text {
  text = json.encode(entry)
  "{checksum(text)} {text}\n"
}

fn parse_line(line: [u8]) -> Entry? {
  (sum, rest) = line.cut(' ')
  text = try rest
  if sum != checksum(text).bytes { return none }
  entry = try json.try_decode<Entry>(try text.utf8())
  if entry.issues.all(issue => issue.answers.size == entry.fields.size) { entry } else { none }
}

fn checksum(text: [u8]) -> Text { Int(crc.crc32(0, text)).hex(8) }
