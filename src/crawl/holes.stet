// Reads the fields of the records that failed as a whole, one field at a time.
part of crawl

// Fills the holes in these fields that can be filled.
fn Crawl.read_given_fields(edit self, given: [Text]) {
  proved require every name in given { @server.has_given([name]) }
  claim @server.follows(old @server) and has_only_filled_holes(old @found, @found)
  claim if succeeds { fills_only_given(old @found, @found, given, @server) }
  claim if succeeds {
    every name in given { holes_were_withheld(@found.slots, name, false) }
  }

  @wait_for_content(given)
  for round in 0..@plan.rounds {
    invariant @server.follows(old @server) and has_only_filled_holes(old @found, @found)
    invariant fills_only_given(old @found, @found, given, @server)
    invariant round == 0 or every name in given { holes_were_withheld(@found.slots, name, false) }

    @plan.rest_before(round)
    if @read_holes(given, @plan.retries_in(round)) { break }
  }
}

// Asks for each hole in these fields by itself, and returns whether there's none left.
fn Crawl.read_holes(edit self, names: [Text], retries: Int) -> Bool {
  claim @server.follows(old @server)
  claim has_only_filled_holes(old @found, @found)
  claim if succeeds { fills_only_given(old @found, @found, names, @server) }

  claim if succeeds {
    every name in names {
      holes_were_withheld(@found.slots, name, not (old @server).has_given([name]))
    }
  }

  for position in 0..@found.slots.size {
    invariant @server.follows(old @server)
    invariant fills_only_given(old @found, @found, names, @server)
    invariant every at in 0..position {
      if @found.slots[at] is :issue(issue) {
        every name in names {
          if issue.holes.has(name) {
            replies.withheld(@found.slots, at, [name], not (old @server).has_given([name]))
          }
        }
      }
    }

    :issue(known) = @found.slots[position] else continue
    if not known.has_hole_in(names) { continue }
    issue = @with_holes_read(position, names, retries)
    @found.put(position, issue)
  }

  not @found.slots.any(slot => slot is :issue(issue) and issue.has_hole_in(names))
}

// Returns the issue at `position`, with what the server now gives for its holes in these fields.
fn Crawl.with_holes_read(edit self, position: Size, names: [Text], retries: Int) -> Issue {
  require position < @found.slots.size
  claim @server.follows(old @server)
  claim if succeeds {
    @found.slots[position] is :issue(known)
      and only_fills_holes(known, result)
      and only_fills_given(known, result, names, @server)
  }

  claim if succeeds {
    every name in names {
      if result.holes.has(name) {
        replies.withheld(@found.slots, position, [name], not (old @server).has_given([name]))
      }
    }
  }

  :issue(known) = @found.slots[position] else panic("a slot with holes has no issue")
  var issue = Issue { id: known.id, values: known.values }
  for name, earlier_fault in known.holes {
    invariant @server.follows(old @server) and issue.id == known.id and not issue.is_id_inferred
    invariant every other in names {
      if issue.holes.has(other) {
        replies.withheld(@found.slots, position, [other], not (old @server).has_given([other]))
      }
    }

    invariant every other: Text {
      if known.holes.has(other) and not _rest.has(other) {
        is_hole_or_sent(known, issue, other)
          and (issue.holes.has(other) or (names.has(other) and @server.has_given([other])))
      } else {
        not issue.holes.has(other) and identical(issue.values.get(other), known.values.get(other))
      }
    }

    if not names.has(name) {
      issue.holes[name] = earlier_fault
      continue
    }

    match read_one(edit @server, @found, position, [name], retries) {
      :issues(issues) => {
        if issues[0].id != issue.id { fail Stop.changed }
        if issues[0].values.get(name) is some(value) { issue.values[name] = value }
      }
      :failed(fault) => issue.holes[name] = @history.add(position, name, earlier_fault, fault)
    }
  }

  issue
}
