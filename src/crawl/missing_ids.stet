// Finds the ids of the records that failed by themselves in the sweep.
part of crawl

// Comes back to the unidentified slots in each round, until there's none left.
fn Crawl.read_missing_ids(edit self) {
  claim @server.follows(old @server)
    and has_only_identified(old @found, @found, @plan.fields, @kept)
  claim if succeeds { ids_were_withheld(@found.slots) }

  for round in 0..@plan.rounds {
    invariant @server.follows(old @server)
      and has_only_identified(old @found, @found, @plan.fields, @kept)

    @plan.rest_before(round)
    if @ask_for_missing_ids(@plan.retries_in(round)) { break }
  }
}

// Asks for just the id of each unidentified slot, and returns whether every id is now known.
fn Crawl.ask_for_missing_ids(edit self, retries: Int) -> Bool {
  claim @server.follows(old @server)
  claim has_only_identified(old @found, @found, @plan.fields, @kept)

  claim if succeeds { ids_were_withheld(@found.slots) }

  for position in 0..@found.slots.size {
    invariant @server.follows(old @server)

    // Each slot that's been passed, and still has no id, was asked for in this round.
    invariant every at in 0..position {
      if @found.slots[at] is :unidentified(_) { replies.withheld(@found.slots, at, [], false) }
    }

    :unidentified(earlier_fault) = @found.slots[position] else continue
    match read_one(edit @server, @found, position, [], retries) {
      :issues(issues) =>
        @found.put(position, without_answers(issues[0].id, @plan.fields, @kept, earlier_fault))
      :failed(fault) => @found.blame(position, @history.add(position, "id", earlier_fault, fault))
    }
  }

  @found.slots.all(slot => slot is :issue(_))
}
