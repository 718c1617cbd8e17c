// The terms that the crawl's claims are written in. None of this runs.
part of crawl

// ## What the server sent, and what it withheld

spec fn is_as_sent(slots: [Slot], total: Int, fields: [Text], kept: Answers) -> Bool {
  every position, slot in slots {
    if slot is :issue(issue) {
      replies.listed(issue.id, position, total) and has_sent_fields(issue, fields, kept)
    }
  }
}

spec fn has_sent_fields(issue: Issue, fields: [Text], kept: Answers) -> Bool {
  not issue.is_id_inferred and every name in fields {
    kept.holds(issue.id, name)
      or if issue.holes.has(name) {
        not issue.values.has(name)
      } else {
        replies.sent(issue.id, name, issue.values.get(name))
      }
  }
}

spec fn ids_were_withheld(slots: [Slot]) -> Bool {
  every position, slot in slots {
    if slot is :unidentified(_) { replies.withheld(slots, position, [], allows_busy: false) }
  }
}

spec fn whole_records_failed(slots: [Slot], fields: [Text]) -> Bool {
  every position, slot in slots {
    if slot is :unidentified(_) { replies.failed_record(position, fields) }
  }
}

spec fn holes_were_withheld(slots: [Slot], name: Text, allows_busy: Bool) -> Bool {
  every position, slot in slots {
    if slot is :issue(issue) and issue.holes.has(name) {
      replies.withheld(slots, position, [name], allows_busy)
    }
  }
}

// ## The sweep

// Like `is_as_sent`, with nothing kept.
spec fn is_all_as_sent(slots: [Slot], total: Int, fields: [Text]) -> Bool {
  every position, slot in slots {
    if slot is :issue(issue) { was_sent_whole(issue, position, total, fields) }
  }
}

spec fn was_sent_whole(issue: Issue, position: Int, total: Int, fields: [Text]) -> Bool {
  replies.listed(issue.id, position, total)
    and issue.holes.is_empty()
    and not issue.is_id_inferred
    and every name in fields { replies.sent(issue.id, name, issue.values.get(name)) }
}

// Like `is_as_sent`, except that an id may have come from `ids`.
spec fn is_as_swept(
  slots: [Slot],
  total: Int,
  fields: [Text],
  ids: Listing,
  kept: Answers,
) -> Bool {
  every position, slot in slots {
    if slot is :issue(issue) {
      (replies.listed(issue.id, position, total) or ids.id_at(position) == issue.id)
        and has_sent_fields(issue, fields, kept)
    }
  }
}

spec fn has_pushed(before: [Slot], after: [Slot], issues: [Issue], ids: Listing) -> Bool {
  after.size == before.size + issues.size and every at, slot in after {
    if at < before.size {
      identical(slot, before[at])
    } else {
      slot is :issue(issue)
        and identical(issue, issues[at - before.size])
        and (ids.id_at(at) is none or ids.id_at(at) == issue.id)
    }
  }
}

// What's kept for one of these issues is kept for each later one.
spec fn is_stretch(ids: Listing, start: Int, end: Int, fields: [Text], kept: Answers) -> Bool {
  every later in start..end {
    every earlier in start..later {
      if ids.id_at(earlier) is some(first) {
        ids.id_at(later) is some(second)
          and every name in fields { kept.holds(first, name) == kept.holds(second, name) }
      }
    }
  }
}

// ## Missing ids

spec fn has_only_identified(
  before: Listing,
  after: Listing,
  fields: [Text],
  kept: Answers,
) -> Bool {
  after.slots.size == before.slots.size and every at, slot in after.slots {
    identical(slot, before.slots[at])
      or (slot is :unidentified(_) and before.slots[at] is :unidentified(_))
      or (slot is :issue(issue)
        and replies.listed(issue.id, at, after.slots.size)
        and not issue.is_id_inferred
        and issue.values.is_empty()
        and every name in fields { issue.holes.has(name) or kept.holds(issue.id, name) })
  }
}

// ## Doubtful fields

spec fn is_hole_in_all(slots: [Slot], name: Text) -> Bool {
  every slot in slots {
    if slot is :issue(issue) { issue.holes.has(name) }
  }
}

spec fn is_hole_in_none(slots: [Slot], name: Text) -> Bool {
  every slot in slots {
    if slot is :issue(issue) { not issue.holes.has(name) }
  }
}

// The field needs no rounds, since no issue has a hole in it, or else it's unread.
spec fn is_settled(slots: [Slot], name: Text) -> Bool {
  is_hole_in_none(slots, name)
    or (is_hole_in_all(slots, name) and holes_were_withheld(slots, name, true))
}

spec fn is_hole_or_kept(slots: [Slot], name: Text, kept: Answers) -> Bool {
  every slot in slots {
    if slot is :issue(issue) { issue.holes.has(name) or kept.holds(issue.id, name) }
  }
}

spec fn has_only_given_fields(slots: [Slot], server: Session, kept: Answers) -> Bool {
  every name in server.all_fields {
    server.has_given([name]) or is_hole_or_kept(slots, name, kept)
  }
}

spec fn were_withheld(faults: Map<Size, Fault>, slots: [Slot], name: Text) -> Bool {
  every position, _ in faults { replies.withheld(slots, position, [name], allows_busy: true) }
}

spec fn has_failed(slot: Slot, name: Text, has_fault: Bool) -> Bool {
  if slot is :issue(issue) { issue.holes.has(name) or has_fault } else { true }
}

// Each new hole is in one of these fields, was withheld, and has a kept answer.
spec fn has_only_added_holes(
  before: Listing,
  after: Listing,
  names: [Text],
  kept: Answers,
) -> Bool {
  after.slots.size == before.slots.size and every at, slot in after.slots {
    identical(slot, before.slots[at])
      or (slot is :issue(issue)
        and before.slots[at] is :issue(known)
        and listing.differs_only_in_holes(known, issue)
        and every name: Text {
          issue.holes.has(name) == known.holes.has(name)
            or (issue.holes.has(name)
              and names.has(name)
              and kept.holds(issue.id, name)
              and replies.withheld(before.slots, at, [name], allows_busy: true))
        })
  }
}

// ## Holes

spec fn has_only_filled_holes(before: Listing, after: Listing) -> Bool {
  after.slots.size == before.slots.size and every at, slot in after.slots {
    identical(slot, before.slots[at])
      or (slot is :issue(issue)
        and before.slots[at] is :issue(known)
        and only_fills_holes(known, issue))
  }
}

spec fn has_only_filled_holes_unless_kept(before: Listing, after: Listing, kept: Answers) -> Bool {
  after.slots.size == before.slots.size and every at, slot in after.slots {
    identical(slot, before.slots[at])
      or (slot is :issue(issue)
        and before.slots[at] is :issue(known)
        and issue.id == known.id
        and (known.is_id_inferred or not issue.is_id_inferred)
        and every name: Text {
          kept.holds(issue.id, name) or only_fills_hole(known, issue, name)
        })
  }
}

spec fn only_fills_holes(known: Issue, issue: Issue) -> Bool {
  issue.id == known.id
    and not issue.is_id_inferred
    and every name: Text { only_fills_hole(known, issue, name) }
}

spec fn only_fills_hole(known: Issue, issue: Issue, name: Text) -> Bool {
  if known.holes.has(name) {
    is_hole_or_sent(known, issue, name)
  } else {
    not issue.holes.has(name) and identical(issue.values.get(name), known.values.get(name))
  }
}

spec fn is_hole_or_sent(known: Issue, issue: Issue, name: Text) -> Bool {
  known.values.has(name)
    or if issue.holes.has(name) {
      not issue.values.has(name)
    } else {
      replies.sent(issue.id, name, issue.values.get(name))
    }
}

spec fn fills_only_given(before: Listing, after: Listing, names: [Text], server: Session) -> Bool {
  every at, slot in after.slots {
    if slot is :issue(issue) and before.slots.get(at) is some(:issue(known)) {
      only_fills_given(known, issue, names, server)
    }
  }
}

spec fn only_fills_given(known: Issue, issue: Issue, names: [Text], server: Session) -> Bool {
  every name, _ in known.holes {
    issue.holes.has(name) or (names.has(name) and server.has_given([name]))
  }
}
