// Checks that the listing is the whole list: that no issue has moved, and none is past the count.
part of crawl

// If one issue was deleted and another was filed or restored, some have moved but the total hasn't.
// An issue can then be skipped between two pages, and only where the ids leave room for it. So the
// records on both sides of each such place have to be where they were. So do the issues with
// `holes_in` these fields.
fn Crawl.check_nothing_moved(edit self, holes_in: [Text]) {
  var suspects = @server.page_ends.filter(position => @found.has_room_beside(position))
  for position, slot in @found.slots {
    if slot is :issue(issue) and issue.has_hole_in(holes_in) { suspects.add(position) }
  }

  var unseen = suspects.keys()
  for round in 0..@plan.rounds {
    @plan.rest_before(round)
    retries = @plan.retries_in(round)
    unseen = unseen.filter(position => not @see_again(position, retries))
    if unseen.is_empty() { return }
  }

  // A record that can no longer be read may have given its place to a damaged one.
  fail Stop.changed
}

// Returns whether the slot's id was read there once more.
fn Crawl.see_again(edit self, position: Size, retries: Int) -> Bool {
  :issues(issues) = read_one(edit @server, @found, position, [], retries) else return false
  if @found.slots[position].id() != issues[0].id { fail Stop.changed }
  true
}

// Whether there's a record just past the server's count. If that page keeps failing, the count is
// believed.
fn Crawl.finds_uncounted_issues(edit self) -> Bool {
  spec query = api.just_past((old @server).total())
  claim if succeeds {
    (any api.Server.get(asked) returned :ok(:page(page)) {
      asked == query and page.total == (old @server).total() and page.issues.is_empty() != result
    }) or (not result and replies.failed(query, allows_busy: true))
  }

  for round in 0..@plan.rounds {
    @plan.rest_before(round)
    answer = @server.fetch_past_the_count(@plan.retries_in(round))
    if answer is :issues(issues) { return not issues.is_empty() }
  }

  false
}
