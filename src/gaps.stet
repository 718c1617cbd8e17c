// What can be said of records that wouldn't even give their ids, from the ids around them.
import json { Json }
import ./listing { Id, Issue, Listing }

// A run of unidentified slots. An id is none where the run reaches that end of the list.
pub data Gap { position: Size, count: Size, previous_id: Id?, next_id: Id? }
pub Gap is Json { writes_null = true }

pub fn find(found: Listing) -> List<Gap> {
  var gaps = List<Gap>(), start: Size = 0, previous_id: Id? = none
  for position, slot in found.slots {
    id = slot.id() else continue
    if position > start {
      gaps.push(Gap { position: start, count: position - start, previous_id, next_id: id })
    }

    start = position + 1
    previous_id = id
  }

  if found.slots.size > start {
    gaps.push(Gap { position: start, count: found.slots.size - start, previous_id, next_id: none })
  }

  gaps
}

pub fn Gap.may_hold(self, id: Int) -> Bool {
  id > (@previous_id else 0) and not (@next_id is some(next) and id >= next)
}

// Returns the id at `index` in the gap, if the gap has exactly as many free ids as slots. The
// mirror is no help here, since it may have issues that were deleted later.
fn Gap.forced_id(self, index: Size) -> Id? {
  require index < @count

  // **No guessing.** This is the one id that leaves room for the rest of the gap on both sides.
  claim if result is some(forced) {
    every id: Int {
      (id == forced)
        == (id - index > (@previous_id else 0)
          and not (@next_id is some(next) and id + (@count - index) > next))
    }
  }

  previous: Int = @previous_id else 0
  next = try @next_id
  if next - previous - 1 == @count { previous + 1 + index } else { none }
}

// Gives each unidentified slot its id where only one is possible, so that the mirror can patch it.
pub fn infer_ids(edit found: Listing, fields: [Text]) {
  for gap in find(found) {
    for index in 0..gap.count {
      id = gap.forced_id(index) else break
      position = gap.position + index
      :unidentified(fault) = found.slots[position] else panic("a gap has an identified slot")
      issue = Issue { ..Issue.unread(id, fields, fault), is_id_inferred: true }
      found.put(position, issue) catch _ { panic("a forced id doesn't fit its gap") }
    }
  }
}
