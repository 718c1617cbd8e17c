// Joins what this run read with the pairs and the journal, into all that's known of both servers.
import ./answers { Answers, FieldAnswer, Kept }
import ./api { Role }
import ./crawl { Reading }
import ./gaps
import ./listing { Id, Listing }
import ./losses { LostRecords, UnreadField }
import ./merge { Field }
import ./pairs { Outcome }

// What this run got from one server. `recorded` has its answers to requests for single records.
pub data Visit { reading: Reading, recorded: Answers }

// This is for a mirror that wasn't given, or that the journal has in full.
pub fn Visit.skipped() -> Visit { Visit { reading: Reading.empty(), recorded: Answers.new() } }

pub type Findings {
  pub readonly fields: List<Text>,
  pub readonly original: Listing,
  pub readonly mirror: Listing,
  pub readonly has_uncounted_issues: Bool,
  pub readonly pairs: Outcome?,  // This is none if no pairs were given.
  pub readonly unread_fields: List<UnreadField>,
  pub readonly lost_records: List<LostRecords>,
}
  claim @lost_records.map(records => records.gap) == gaps.find(@original)

  // A field that's still missing from all of the tracker's issues is named.
  claim every name in @fields {
    if listing.is_unread(@original.slots, name) {
      any unread in @unread_fields { unread.server == :original and unread.field == name }
    }
  }

// `kept` is none if there's no journal. `given_ids` has the pairs' ids, by position.
pub fn Findings.new(
  fields: [Text],
  take tracker: Visit,
  take mirror: Visit,
  take kept: Kept?,
  given_ids: Map<Size, Id>?,
) -> Findings {
  spec named = with_ids((old tracker).reading.listing, given_ids, fields)
  spec original_now = (old tracker).recorded.fill_holes(named.0)
  spec mirror_now = (old mirror).recorded.fill_holes((old mirror).reading.listing)
  claim result.unread_fields
    == losses.unread_fields(:original, original_now, judged_fields(original_now, old kept, fields))
      + losses.unread_fields(:mirror, mirror_now, fields)
  claim identical(result.original, with_kept(:original, original_now, old kept, fields))
  claim identical(result.mirror, with_kept(:mirror, mirror_now, old kept, fields))
  claim identical(
    result.lost_records,
    losses.lost_records(result.original, result.mirror, (old kept)?.original, fields),
  )

  claim result.fields == fields and identical(result.pairs, named.1)
  claim result.original.slots.size == (old tracker).reading.listing.slots.size
  claim result.has_uncounted_issues == (old tracker).reading.has_uncounted_issues

  // **Kept is kept.** The tracker's kept answers are in their own issues' entries, as its own.
  claim if old kept is some(journal) {
    every entry in merge.merge(fields, result.original, result.mirror) {
      every name in fields {
        if entry.id is some(id) {
          shows(entry.fields.get(name), journal.original.get(id, name))
        }
      }
    }
  }

  // Ids come first, since answers go by id, and a record may have been sent before it lost its own.
  (listed, outcome) = with_ids(take tracker.reading.listing, given_ids, fields)

  // What was sent in this run counts as read, whichever request it came in.
  read_original = tracker.recorded.fill_holes(listed)
  read_mirror = mirror.recorded.fill_holes(take mirror.reading.listing)

  // A field is unread by what this run got, so that's judged before the kept answers go in.
  unread_fields = losses.unread_fields(
    :original,
    read_original,
    judged_fields(read_original, kept, fields),
  ) + losses.unread_fields(:mirror, read_mirror, fields)

  spec judged = judged_fields(read_original, kept, fields)
  spec before = read_original

  // The kept answers come last, and replace what this run got.
  whole_original = with_kept(:original, read_original, kept, fields)
  whole_mirror = with_kept(:mirror, read_mirror, kept, fields)

  prove every name in fields {
    if listing.is_unread(whole_original.slots, name) {
      judged.has(name) and listing.is_unread(before.slots, name)
    }
  }

  prove every name in judged {
    if listing.is_unread(before.slots, name) {
      any unread in unread_fields { unread.server == :original and unread.field == name }
    }
  }

  // The answers are freed on return, so that the archive's entries can reuse their memory. That
  // saves much of a journal's time.
  Findings {
    fields,
    has_uncounted_issues: tracker.reading.has_uncounted_issues,
    pairs: outcome,
    unread_fields,
    lost_records: losses.lost_records(whole_original, whole_mirror, kept?.original, fields),
    original: whole_original,
    mirror: whole_mirror,
  }
}

// Gives lost records the ids that can be inferred. Pairs are only for those that are left.
fn with_ids(take found: Listing, given_ids: Map<Size, Id>?, fields: [Text]) -> (Listing, Outcome?) {
  claim result.0.slots.size == (old found).slots.size

  gaps.infer_ids(edit found, fields)
  given = given_ids else return (found, none)
  outcome = use_pairs(edit found, given, fields)
  (found, outcome)
}

// Each pair that's used may let more ids be inferred.
fn use_pairs(edit original: Listing, given: Map<Size, Id>, fields: [Text]) -> Outcome {
  // **An id stays.** A record that has one is left as it is, and any other can only get one.
  claim original.slots.size == (old original).slots.size
  claim every at, slot in (old original).slots {
    identical(original.slots[at], slot) or gaps.is_inferred_from(slot, original.slots[at], fields)
  }

  claim every pair in result.used {
    (old original).slots.get(pair.position) is some(:unidentified(_))
      and original.id_at(pair.position) == pair.id
  }

  outcome = pairs.apply(edit original, given, fields)
  gaps.infer_ids(edit original, fields)
  outcome
}

// The fields that may be unread. Where a record gave its id, the crawl has left a field that isn't
// needed without holes. But if every id comes from pairs, each issue has a hole in every field, and
// one that's kept for them all still isn't needed.
fn judged_fields(original: Listing, kept: read Kept?, fields: [Text]) -> List<Text> {
  // No other field is left out.
  claim every name in fields {
    result.has(name)
      or (kept is some(journal) and every slot in original.slots {
        if slot is :issue(issue) {
          issue.is_id_inferred and journal.original.has(issue.id, name)
        }
      })
  }

  claim every name in result { fields.has(name) }

  journal = kept else return fields
  if original.slots.any(slot => slot is :issue(issue) and not issue.is_id_inferred) {
    return fields
  }

  ids = original.ids()
  fields.filter(name => ids.any(id => not journal.original.has(id, name)))
}

fn with_kept(server: Role, take found: Listing, kept: read Kept?, fields: [Text]) -> Listing {
  claim if kept is none { identical(result, old found) }

  if kept is some(journal) { journal.restore(server, found, fields) } else { found }
}

spec fn shows(field: read Field?, answer: read FieldAnswer?) -> Bool {
  match answer {
    some(:value(value)) => field is some(:original(saved)) and saved.value.text() == value.text()
    some(:absent) => field is none
    none => true
  }
}
