// What has been read of one server's list of issues, with a slot for each issue that it lists.
import json { RawJson }

pub type Id = Int where it >= 1

// How a request failed, in words for the archive, such as "HTTP 500".
pub type Fault = Text

// `holes` has the fields that couldn't be read. A field that's in neither map was asked for, and
// the server answered without it, or else it's kept in the journal and wasn't asked for.
pub data Issue {
  id: Id,
  is_id_inferred: Bool = false,
  values: Map<Text, RawJson> = Map(),
  holes: Map<Text, Fault> = Map(),
}

// An issue of which only the id is known.
pub fn Issue.unread(id: Id, fields: [Text], fault: Str) -> Issue {
  claim result.id == id and not result.is_id_inferred and result.values.is_empty()
  claim every name in fields { result.holes.get(name) == fault }
  claim every name, _ in result.holes { fields.has(name) }

  var issue = Issue { id }
  for name in fields { issue.holes[name] = fault }
  issue
}

// Whether the issue has this field, with something in it.
pub fn Issue.has_content(self, name: Str) -> Bool {
  @values.get(name) is some(value) and not is_blank(value)
}

// Whether it's null, "", [] or {}. A server may give those without looking where the field is
// stored.
pub fn is_blank(value: RawJson) -> Bool {
  text = value.text()
  if text.strip_prefix("[") is some(rest) { return rest.trim_start().starts_with("]") }
  if text.strip_prefix("\{") is some(rest) { return rest.trim_start().starts_with("\}") }
  text == "null" or text == `""`
}

pub fn Issue.has_hole_in(self, names: [Text]) -> Bool { names.any(name => @holes.has(name)) }

// A slot is `unidentified` while not even its id has been read.
pub type Slot = issue(Issue) | unidentified(Fault)

pub fn Slot.id(self) -> Id? {
  match self {
    :issue(issue) => issue.id
    :unidentified(_) => none
  }
}

pub type Listing { pub readonly slots: List<Slot> = [], positions: Map<Id, Size> = Map() }
  // The ids rise, so no issue has two slots.
  claim every later in 0..@slots.size {
    every earlier in 0..later { are_in_order(@slots[earlier].id(), @slots[later].id()) }
  }

  // `positions` is an exact index of the slots.
  claim every id, at in @positions { at < @slots.size and @slots[at].id() == id }
  claim every slot in @slots {
    if slot.id() is some(id) { @positions.has(id) }
  }

pub spec fn are_in_order(earlier: Id?, later: Id?) -> Bool {
  if earlier is some(low) and later is some(high) { low < high } else { true }
}

// The server gave an issue at a position where its id doesn't belong.
pub data OutOfOrder { id: Id }

pub fn Listing.new() -> Listing { Listing {} }

pub spec fn rises(ids: [Id]) -> Bool {
  every later, id in ids {
    every earlier in 0..later { ids[earlier] < id }
  }
}

// The ids that are known.
pub fn Listing.ids(self) -> List<Id> {
  claim rises(result)
  claim every id: Id {
    result.has(id) == any slot in @slots { slot.id() == id }
  }

  @slots.filter_map(slot => slot.id())
}

pub fn Listing.find(self, id: Id) -> read Issue? {
  claim if result is some(found) {
    found.id == id and any slot in @slots { slot is :issue(issue) and identical(issue, found) }
  }

  claim if result is none {
    every slot in @slots { slot.id() != id }
  }

  position = try @positions.get(id)
  if @slots[position] is :issue(issue) { issue } else { panic("an indexed slot has no issue") }
}

// Returns none for an unidentified slot, and past the end.
pub fn Listing.id_at(self, position: Int) -> Id? { @slots.get(position)?.id() }

pub fn Listing.fields_with_holes(self) -> Set<Text> {
  claim every slot in @slots {
    if slot is :issue(issue) {
      every name, _ in issue.holes { result.has(name) }
    }
  }

  var names = Set<Text>()
  for slot in @slots {
    :issue(issue) = slot else continue
    for name, _ in issue.holes { names.add(name) }
  }

  names
}

// Whether the issue at `position` could have this id, going by the ids that are known.
pub fn Listing.fits(self, position: Size, id: Id) -> Bool {
  require position < @slots.size
  claim result == could_be_at(@slots, position, id)

  if @slots[position].id() is some(known) { return id == known }
  if @id_before(position) is some(low) and id <= low { return false }
  if @id_after(position) is some(high) and id >= high { return false }
  true
}

pub spec fn could_be_at(slots: [Slot], position: Int, id: Id) -> Bool {
  every at, slot in slots {
    if slot.id() is some(known) {
      (known < id) == (at < position) and (known == id) == (at == position)
    }
  }
}

// Whether the slot has an id, and the id just before it or just after it wasn't read.
pub fn Listing.has_room_beside(self, position: Size) -> Bool {
  id = @slots[position].id() else return false
  has_room_before = id > 1 and not @positions.has(id - 1)
  has_room_after = id < Int.max_value() and not @positions.has(id + 1)
  has_room_before or has_room_after
}

// The server gave ids, and failed to give this field for each of them.
pub spec fn is_unread(slots: [Slot], name: Str) -> Bool {
  (any slot in slots { slot is :issue(_) }) and every slot in slots {
    if slot is :issue(issue) { issue.holes.has(name) }
  }
}

// Returns the commonest fault of an unread field, or none if the field isn't unread.
pub fn Listing.unread_fault(self, name: Str) -> Fault? {
  claim (result is not none) == is_unread(@slots, name)

  var votes = Map<Fault, Int>()
  for at, slot in @slots {
    invariant (votes.size > 0) == any earlier in 0..at { @slots[earlier] is :issue(_) }

    :issue(issue) = slot else continue
    fault = try issue.holes.get(name)

    // An inferred issue has the fault of its id, which says nothing about this field.
    votes.get_or_insert(fault, 0) += if issue.is_id_inferred { 0 } else { 1 }
  }

  votes.keys().max_by(fault => votes[fault])
}

fn Listing.id_before(self, position: Size) -> Id? {
  require position <= @slots.size

  for at in reverse 0..position {
    if @slots[at].id() is some(id) { return id }
  }

  none
}

fn Listing.id_after(self, position: Size) -> Id? {
  for at in position + 1..@slots.size {
    if @slots[at].id() is some(id) { return id }
  }

  none
}

pub fn Listing.push_unidentified(edit self, fault: Fault) { @slots.push(:unidentified(fault)) }

pub fn Listing.push(edit self, take issue: Issue) {
  if @id_before(@slots.size) is some(last) and issue.id <= last { fail OutOfOrder { id: issue.id } }
  @positions[issue.id] = @slots.size
  @slots.push(:issue(issue))
}

// Replaces a slot with what is now known of its issue.
pub fn Listing.put(edit self, position: Size, take issue: Issue) {
  require position < @slots.size
  claim @slots.size == (old @slots).size and every at, slot in @slots {
    identical(slot, if at == position and succeeds { :issue(old issue) } else { (old @slots)[at] })
  }

  if not @fits(position, issue.id) { fail OutOfOrder { id: issue.id } }
  @positions[issue.id] = position
  @slots[position] = :issue(issue)
}

// Replaces the fault of a slot that's still unidentified.
pub fn Listing.blame(edit self, position: Size, fault: Fault) {
  require position < @slots.size and @slots[position] is :unidentified(_)

  @slots[position] = :unidentified(fault)
}

// Records how the issues at these positions failed to give a field.
pub fn Listing.add_holes(edit self, name: Text, faults: Map<Size, Fault>) {
  claim only_adds_holes(old @slots, @slots, name)
  claim every at, slot in @slots {
    if slot is :issue(issue) and (old @slots)[at] is :issue(known) {
      issue.holes.has(name) == (known.holes.has(name) or faults.has(at))
    }
  }

  for position in 0..@slots.size {
    fault = faults.get(position) else continue
    if edit @slots[position] is :issue(issue) { issue.holes[name] = fault }
  }
}

// The slots are the same, except that more issues may have a hole in this field.
spec fn only_adds_holes(before: [Slot], after: [Slot], name: Text) -> Bool {
  after.size == before.size and every at, slot in after {
    identical(slot, before[at])
      or (slot is :issue(issue)
        and before[at] is :issue(known)
        and differs_only_in_holes(known, issue)
        and every other: Text {
          issue.holes.has(other) == (other == name or known.holes.has(other))
        })
  }
}

pub spec fn differs_only_in_holes(known: Issue, issue: Issue) -> Bool {
  issue.id == known.id
    and issue.is_id_inferred == known.is_id_inferred
    and identical(issue.values, known.values)
}
