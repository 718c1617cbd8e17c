// A field that no record has given, or that has only come empty, may be down and not damaged. No
// control can tell, so it's waited for before any of its holes is given up.
part of crawl

// ## Fields that no record has given

// With the failure of its whole record, this gives each hole three faults, to outvote a hiccup.
const passes_for_a_missing_field = 2

// Returns the needed fields that some record gives. The others that are needed are unread.
fn Crawl.find_given_fields(edit self) -> List<Text> {
  proved require has_only_given_fields(@found.slots, @server, @kept)
  claim @server.follows(old @server)
  claim if succeeds { has_only_filled_holes_unless_kept(old @found, @found, @kept) }
  claim if succeeds {
    every name in result { @server.has_given([name]) }
  }

  claim if succeeds {
    every name in @plan.fields { result.has(name) or is_settled(@found.slots, name) }
  }

  if not @found.slots.any(slot => slot is :issue(_)) { return [] }
  needed = needed_fields(@found, @plan.fields, @kept)
  missing = @seek_fields(needed)
  spec after_the_passes = @found
  @ask_kept_issues_for_fields(missing)
  prove every name in missing { holes_were_withheld(@found.slots, name, true) }
  prove every name in @plan.fields {
    needed.has(name) or is_hole_in_none(after_the_passes.slots, name)
  }

  prove every name in @plan.fields { needed.has(name) or is_hole_in_none(@found.slots, name) }

  given = needed.filter(name => @server.gives(name))
  prove every name in needed {
    given.has(name) or (missing.has(name) and not @server.has_given([name]))
  }

  prove every name in needed { given.has(name) or is_hole_in_all(@found.slots, name) }
  prove every name in needed { given.has(name) or is_settled(@found.slots, name) }
  if given.is_empty() and needed == @plan.fields { @server.check_is_available() }
  given
}

// The fields for which some issue has no answer, counting those whose ids will be inferred.
fn needed_fields(found: Listing, fields: [Text], kept: Answers) -> List<Text> {
  claim every name in fields { result.has(name) or is_hole_in_none(found.slots, name) }
  claim every name in result { fields.has(name) }

  with_holes = found.fields_with_holes()
  inferred = gaps.inferable_ids(found)
  fields.filter(name => with_holes.has(name) or inferred.any(id => not kept.has(id, name)))
}

// Waits for the fields that no record has given, and returns those that didn't come. The wait
// outlasts any hiccup, so it's then enough to ask for each of their holes with no retries.
fn Crawl.seek_fields(edit self, needed: [Text]) -> List<Text> {
  claim @server.follows(old @server) and has_only_filled_holes(old @found, @found)
  claim if succeeds { fills_only_given(old @found, @found, result, @server) }
  claim if succeeds {
    every name in needed { result.has(name) or @server.has_given([name]) }
  }

  claim if succeeds {
    every name in result {
      needed.has(name) and holes_were_withheld(@found.slots, name, true)
    }
  }

  @server.wait_for_fields(needed, @plan.retries_in(@plan.rounds - 1))

  missing = needed.filter(name => not @server.gives(name))
  spec after_the_wait = @server
  for pass in 0..passes_for_a_missing_field {
    invariant @server.follows(after_the_wait)
    invariant has_only_filled_holes(old @found, @found)
    invariant fills_only_given(old @found, @found, missing, @server)
    invariant pass == 0 or every name in missing { holes_were_withheld(@found.slots, name, true) }

    _ = @read_holes(missing, retries: 0)
  }

  missing
}

// ## Fields that have only come empty

// Such a field may be down for just the issues that have something in it. So its holes are asked
// for until some record gives something, or the longest outage would be over.
fn Crawl.wait_for_content(edit self, given: [Text]) {
  claim @server.follows(old @server) and has_only_filled_holes(old @found, @found)
  claim if succeeds { fills_only_given(old @found, @found, given, @server) }

  var countdown = Countdown(@plan.timing), names = @only_empty_fields(given)
  while not names.is_empty() and countdown.time_left() > 0s {
    invariant @server.follows(old @server) and has_only_filled_holes(old @found, @found)
    invariant fills_only_given(old @found, @found, given, @server)
    invariant every name in names { given.has(name) }

    _ = @read_holes(names, retries: 1)
    for name in @only_empty_fields(names) { @ask_kept_issues_for_content(name, countdown) }

    names = @only_empty_fields(names)
    if names.is_empty() { return }
    Log.line("waiting for the server: no record gives anything in its {names[0]}")
    countdown.rest()
  }
}

// The fields that have holes, and have only come empty.
fn Crawl.only_empty_fields(self, names: [Text]) -> List<Text> {
  claim every name in result { names.has(name) }

  with_holes = @found.fields_with_holes()
  names.filter(name => with_holes.has(name) and not @server.has_content(name))
}

// ## Asking the issues whose answers are kept
// A later run has no need of their fields, but they may be the only ones that can show that a field
// works.

// A field is unread only if no record gives it, so the issues whose answers are kept get their
// turn too. If they all fail, it becomes a hole in each of them.
fn Crawl.ask_kept_issues_for_fields(edit self, names: [Text]) {
  proved require every name in names {
    @server.has_given([name]) or is_hole_or_kept(@found.slots, name, @kept)
  }

  claim @server.follows(old @server) and has_only_added_holes(old @found, @found, names, @kept)
  claim if succeeds {
    every name in names {
      @server.has_given([name]) or is_hole_in_all(@found.slots, name)
    }
  }

  for name in names {
    invariant @server.follows(old @server)
      and has_only_added_holes(old @found, @found, names, @kept)

    if @server.gives(name) { continue }
    faults = @faults_outside_holes(name) else continue
    @found.add_holes(name, faults)
  }
}

// Asks for a field in each issue that has no hole for it, and returns none as soon as one answers.
fn Crawl.faults_outside_holes(edit self, name: Text) -> Map<Size, Fault>? {
  claim @server.follows(old @server)
  claim if succeeds and result is none { @server.has_given([name]) }
  claim if succeeds and result is some(faults) {
    were_withheld(faults, @found.slots, name)
      and every at, slot in @found.slots { has_failed(slot, name, faults.has(at)) }
  }

  var faults = Map<Size, Fault>()
  for pass in 0..passes_for_a_missing_field {
    invariant pass == 0 or every at, slot in @found.slots { has_failed(slot, name, faults.has(at)) }

    for position, slot in @found.slots {
      invariant every at in 0..position { has_failed(@found.slots[at], name, faults.has(at)) }

      :issue(issue) = slot else continue
      if issue.holes.has(name) { continue }
      :failed(fault) = read_one(edit @server, @found, position, [name], retries: 0) else return none
      faults[position] = fault
    }
  }

  faults
}

// Asks for a field in the issues for which something is kept in it, until one gives something.
fn Crawl.ask_kept_issues_for_content(edit self, name: Text, countdown: Countdown) {
  claim @server.follows(old @server)

  for position, slot in @found.slots {
    id = slot.id() else continue
    if @kept.get(id, name) is some(:value(value)) and not listing.is_blank(value) {
      _ = read_one(edit @server, @found, position, [name], retries: 1)
      if @server.has_content(name) or countdown.time_left() == 0s { return }
    }
  }
}
