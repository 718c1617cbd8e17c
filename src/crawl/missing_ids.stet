// Finds the ids of the records that failed by themselves in the sweep.
part of crawl

// Asks for just the id of each unidentified slot, and returns whether every id is now known.
fn identify(
  edit server: Session,
  edit found: Listing,
  edit history: FaultHistory,
  fields: [Text],
  kept: Answers,
  retries: Int,
) -> Bool {
  require found.slots.size == server.total()
  claim server.follows(old server) and found.slots.size == (old found).slots.size
  claim has_only_identified(old found, found, fields, kept)

  claim if succeeds { ids_were_withheld(found.slots) }

  for position in 0..found.slots.size {
    invariant found.slots.size == (old found).slots.size and server.follows(old server)

    // Each slot that's been passed, and still has no id, was asked for in this round.
    invariant every at in 0..position {
      if found.slots[at] is :unidentified(_) { replies.withheld(found.slots, at, [], false) }
    }

    :unidentified(earlier_fault) = found.slots[position] else continue
    match read_one(edit server, found, position, [], retries) {
      :issues(issues) =>
        found.put(position, without_answers(issues[0].id, fields, kept, earlier_fault))
      :failed(fault) => found.blame(position, history.add(position, "id", earlier_fault, fault))
    }
  }

  found.slots.all(slot => slot is :issue(_))
}
