// What can be said of records that wouldn't even give their ids, from the ids around them.
import json { Json }
import ./listing { Id, Issue, Listing, Slot }

// A run of unidentified slots. An id is none where the run reaches that end of the list.
pub data Gap { position: Size, count: Size, previous_id: Id?, next_id: Id? }
pub Gap is Json { writes_null = true }

// The gap is a whole run of unidentified slots, and names the ids on either side of it.
pub spec fn is_gap_of(slots: [Slot], gap: Gap) -> Bool {
  end = gap.position + gap.count
  gap.position < end <= slots.size
    and (every at in gap.position..end { slots[at] is :unidentified(_) })
    and (if gap.previous_id is some(id) {
      gap.position > 0 and slots[gap.position - 1].id() == id
    } else {
      gap.position == 0
    })
    and (if gap.next_id is some(id) {
      end < slots.size and slots[end].id() == id
    } else {
      end == slots.size
    })
}

pub spec fn covers(gap: Gap, at: Int) -> Bool { gap.position <= at < gap.position + gap.count }

pub fn find(found: Listing) -> List<Gap> {
  // **Exact gaps.** Each unidentified slot is in one gap, and no other slot is in any.
  claim every gap in result { is_gap_of(found.slots, gap) }
  claim every at, slot in found.slots {
    if slot is :unidentified(_) {
      any gap in result { covers(gap, at) }
    }
  }

  claim every later, gap in result {
    every earlier in 0..later {
      result[earlier].position + result[earlier].count < gap.position
    }
  }

  var gaps = List<Gap>(), start: Size = 0, previous_id: Id? = none
  for position, slot in found.slots {
    invariant start <= position
    invariant every at in start..position { found.slots[at] is :unidentified(_) }
    invariant if previous_id is some(id) {
      start > 0 and found.slots[start - 1].id() == id
    } else {
      start == 0
    }

    invariant every gap in gaps {
      is_gap_of(found.slots, gap) and gap.position + gap.count < start
    }

    invariant every at in 0..start {
      if found.slots[at] is :unidentified(_) {
        any gap in gaps { covers(gap, at) }
      }
    }

    id = slot.id() else continue
    if position > start {
      gaps.push(Gap { position: start, count: position - start, previous_id, next_id: id })
    }

    start = position + 1
    previous_id = id
  }

  if found.slots.size > start {
    gaps.push(Gap { position: start, count: found.slots.size - start, previous_id, next_id: none })
  }

  gaps
}

pub fn Gap.may_hold(self, id: Int) -> Bool {
  id > (@previous_id else 0) and not (@next_id is some(next) and id >= next)
}

// Returns the id at `index` in the gap, if the gap has exactly as many free ids as slots. The
// mirror is no help here, since it may have issues that were deleted later.
fn Gap.forced_id(self, index: Size) -> Id? {
  require index < @count

  // **No guessing.** This is the one id that leaves room for the rest of the gap on both sides.
  claim if result is some(forced) {
    every id: Int {
      (id == forced)
        == (id - index > (@previous_id else 0)
          and not (@next_id is some(next) and id + (@count - index) > next))
    }
  }

  previous: Int = @previous_id else 0
  next = try @next_id
  if next - previous - 1 == @count { previous + 1 + index } else { none }
}

// The ids that `infer_ids` would add.
pub fn inferable_ids(found: Listing) -> List<Id> {
  var ids = List<Id>()
  for gap in find(found) {
    for index in 0..gap.count { ids.push(gap.forced_id(index) else break) }
  }

  ids
}

// Gives each unidentified slot its id where only one is possible, so that the mirror can patch it.
pub fn infer_ids(edit found: Listing, fields: [Text]) {
  claim found.slots.size == (old found).slots.size

  // Each slot stays as it was, or was unidentified and is now marked as inferred, with no values.
  claim every at, slot in (old found).slots {
    identical(found.slots[at], slot) or is_inferred_from(slot, found.slots[at], fields)
  }

  // **No wrong id.** Whatever the real ids are, if they agree with what was read, they still do.
  claim every real: List<Id> {
    if could_be(real, (old found).slots) { could_be(real, found.slots) }
  }

  // No id is left unknown in a gap that has just enough ids for its slots.
  claim every gap in find(old found) { is_filled_if_tight(gap, found.slots) }

  spec before = found.slots
  gaps = find(found)
  for done, gap in gaps {
    for index in 0..gap.count {
      invariant every earlier in gaps[..done] { is_filled_if_tight(earlier, found.slots) }
      invariant every at in gap.position..gap.position + index { found.slots[at] is :issue(_) }

      id = gap.forced_id(index) else break
      position = gap.position + index
      prove every real: List<Id> {
        if could_be(real, before) { real[position] == id }
      } by {
        tight_gap_ids(real, before, gap, position)
      }

      give_id(edit found, position, id, fields)
    }
  }
}

// Makes an unidentified slot an issue with an inferred id, and a hole in each field.
pub fn give_id(edit found: Listing, position: Size, id: Id, fields: [Text]) {
  claim found.slots.size == (old found).slots.size and found.id_at(position) == id
  claim every at, slot in (old found).slots {
    if at == position {
      is_inferred_from(slot, found.slots[at], fields)
    } else {
      identical(found.slots[at], slot)
    }
  }

  :unidentified(fault) = found.slots[position] else panic("a gap has an identified slot")
  issue = Issue { ..Issue.unread(id, fields, fault), is_id_inferred: true }
  found.put(position, issue) catch _ { panic("an id doesn't fit its gap") }
}

pub spec fn is_inferred_from(before: Slot, after: Slot, fields: [Text]) -> Bool {
  before is :unidentified(fault)
    and after is :issue(issue)
    and issue.is_id_inferred
    and issue.values.is_empty()
    and every name in fields { issue.holes.get(name) == fault }
}

// Whether a list with these ids could have been read as these slots.
pub spec fn could_be(real: [Id], slots: [Slot]) -> Bool {
  listing.rises(real)
    and real.size == slots.size
    and every at, slot in slots { slot.id() is none or slot.id() == real[at] }
}

spec fn is_tight(gap: Gap) -> Bool { gap.next_id == (gap.previous_id else 0) + gap.count + 1 }

spec fn is_filled_if_tight(gap: Gap, slots: [Slot]) -> Bool {
  if is_tight(gap) {
    every at, slot in slots {
      if covers(gap, at) { slot is :issue(_) }
    }
  } else {
    true
  }
}

pub proof fn ids_spread(real: [Id], low: Int, high: Int) {
  require listing.rises(real), 0 <= low <= high < real.size
  claim real[high] - real[low] >= high - low

  if low < high { ids_spread(real, low, high - 1) }
}

proof fn tight_gap_ids(real: [Id], slots: [Slot], gap: Gap, at: Int) {
  require could_be(real, slots), is_gap_of(slots, gap), is_tight(gap), covers(gap, at)
  claim real[at] == (gap.previous_id else 0) + 1 + at - gap.position

  ids_spread(real, max(gap.position - 1, 0), at)
}
