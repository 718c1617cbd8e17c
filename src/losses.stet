// The lists of what neither server could give, and of the fields that one of them never gave.
import json { Json }
import ./answers { Answers }
import ./api { Role }
import ./gaps { Gap }
import ./listing { Fault, Id, Listing }
import ./merge { Entry, Field, Saved }

pub data LostField { id: Id, field: Text, fault: Fault }
pub LostField is Json

// `mirror_candidates` are the mirror's issues that would fit the gap, for a person to look into.
// `journal_candidates` are the tracker's kept issues that would, and are left out with no journal.
pub data LostRecords { gap: Gap, mirror_candidates: List<Id>, journal_candidates: List<KeptIssue>? }
pub LostRecords is Json

pub data KeptIssue { id: Id, fields: Map<Text, Field> }
pub KeptIssue is Json

pub data UnreadField { server: Role, field: Text, fault: Fault }
pub UnreadField is Json

pub fn lost_fields(entries: [Entry]) -> List<LostField> {
  // **An exact list.** It has each field that's marked lost, once, and no other.
  claim every entry in entries { lists_all_of(entry, result) }
  claim every loss in result {
    any entry in entries { is_lost_from(entry, loss) }
  }

  claim if merge.has_distinct_ids(entries) { has_no_repeats(result) }

  var losses = List<LostField>()
  for done, entry in entries {
    invariant every loss in losses {
      any at in 0..done { is_lost_from(entries[at], loss) }
    }

    losses.append(fields_lost_from(entry))
  }

  losses
}

pub spec fn has_no_repeats(losses: [LostField]) -> Bool {
  every later, loss in losses {
    every earlier in 0..later {
      loss.id != losses[earlier].id or loss.field != losses[earlier].field
    }
  }
}

spec fn lists_all_of(entry: Entry, losses: [LostField]) -> Bool {
  every name, field in entry.fields {
    if entry.id is some(id) and field is :lost(_) {
      any loss in losses { loss.id == id and loss.field == name }
    }
  }
}

spec fn is_lost_from(entry: Entry, loss: LostField) -> Bool {
  entry.id == loss.id
    and entry.fields.get(loss.field) is some(:lost(hole))
    and hole.fault == loss.fault
}

fn fields_lost_from(entry: Entry) -> List<LostField> {
  claim lists_all_of(entry, result) and has_no_repeats(result)
  claim every loss in result { is_lost_from(entry, loss) }

  var lost = List<LostField>()
  id = entry.id else return lost
  for name, field in entry.fields {
    invariant every loss in lost { is_lost_from(entry, loss) and not _rest.has(loss.field) }

    if field is :lost(hole) { lost.push(LostField { id, field: name, fault: hole.fault }) }
  }

  lost
}

// `kept` has the tracker's answers, if there's a journal.
pub fn lost_records(
  original: Listing,
  mirror: Listing,
  kept: read Answers?,
  fields: [Text],
) -> List<LostRecords> {
  // Each gap is listed, with just the mirror's ids that lie between its neighbors'.
  claim result.map(records => records.gap) == gaps.find(original)
  claim every records in result {
    every id: Id {
      records.mirror_candidates.has(id)
        == (lies_in(records.gap, id) and any slot in mirror.slots { slot.id() == id })
    }
  }

  // With a journal, the same goes for the tracker's kept issues.
  claim every records in result { (records.journal_candidates is none) == (kept is none) }
  claim every records in result {
    if records.journal_candidates is some(candidates) and kept is some(tracker) {
      are_candidates(candidates, records.gap, tracker)
    }
  }

  mirror_ids = mirror.ids()
  kept_ids = kept?.ids() else []
  gaps.find(original).map(gap => LostRecords {
    gap,
    mirror_candidates: ids_in(gap, mirror_ids),
    journal_candidates: kept.map(tracker => candidates_in(gap, kept_ids, tracker, fields)),
  })
}

spec fn are_candidates(candidates: [KeptIssue], gap: Gap, kept: Answers) -> Bool {
  ids = candidates.map(candidate => candidate.id)
  every id: Id { ids.has(id) == (lies_in(gap, id) and kept.ids().has(id)) }
}

fn candidates_in(gap: Gap, kept_ids: [Id], kept: Answers, fields: [Text]) -> List<KeptIssue> {
  proved require kept_ids == kept.ids()
  claim are_candidates(result, gap, kept)

  ids_in(gap, kept_ids).map(id => kept_issue(kept, id, fields))
}

fn kept_issue(kept: Answers, id: Id, names: [Text]) -> KeptIssue {
  claim result.id == id

  var fields = Map<Text, Field>()
  for name in names {
    if kept.get(id, name) is some(:value(value)) { fields[name] = :original(Saved { value }) }
  }

  KeptIssue { id, fields }
}

fn ids_in(gap: Gap, ids: [Id]) -> [Id] {
  proved require listing.rises(ids)
  claim every id: Id { result.has(id) == (lies_in(gap, id) and ids.has(id)) }

  start = ids.partition_point(id => id <= (gap.previous_id else 0))
  later_ids = ids[start..]
  count = later_ids.partition_point(id => gap.may_hold(id))

  later_ids[..count]
}

spec fn lies_in(gap: Gap, id: Id) -> Bool {
  listing.are_in_order(gap.previous_id, id) and listing.are_in_order(id, gap.next_id)
}

pub fn unread_fields(server: Role, found: Listing, fields: [Text]) -> List<UnreadField> {
  // Each field that's unread on this server is listed, and no other.
  claim every unread in result {
    unread.server == server
      and fields.has(unread.field)
      and listing.is_unread(found.slots, unread.field)
  }

  claim every name in fields {
    if listing.is_unread(found.slots, name) {
      any unread in result { unread.field == name }
    }
  }

  var unread = List<UnreadField>()
  for field in fields {
    if found.unread_fault(field) is some(fault) {
      unread.push(UnreadField { server, field, fault })
    }
  }

  unread
}
