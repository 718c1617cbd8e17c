# Reviews

The four bugs below have since been fixed, and a `total` that's too low is now reported.

## 2027-01-09, at 82d2215
One bug was found. All of this was run through the built program, against servers on real sockets:

- 4,700 runs with random damage, hiccups, mirrors, journals and pairs, compared with a separate
  model. 7,800 more with up to two changes to the list during the run.
- 33 ways for a record to fail, such as resets, hangs, broken HTTP and odd statuses. 19 odd values
  through the journal, such as half a surrogate pair, deep nesting and 40 MB of text.
- Odd addresses, field names and pairs. Kills, and a journal that's linked, doubled, replaced while
  in use, or a pipe. 500,000 issues with damage and a million references, twice with one journal.

### Bug: an outage of one field is written down as damage, if some issues don't have that field
**Input.** The tracker has issues 1 to 110, and none is damaged. Each even one has
`"comments":["old","new"]`, and the odd ones are sent without `comments`. The mirror is healthy, and
its even issues have `["old"]`. The tracker's comments go down for 120 s, from the first request for
`comments` at an offset of 100 or more. In that time, a request for `comments` gets a 503 if its
page has an issue with comments, and every other request works. The options are the defaults:

    tmp/main TRACKER a.json --mirror MIRROR --fields title,comments

**Right answer.** It waits, and all 110 issues are complete. By rule 5 in NOTES.md, an outage within
`--patience` (15 minutes) is never written down as damage. The tracker had just given the comments
of 50 issues in this run, and those were failing too. If the outage outlasts `--patience`, the
answer is exit 3, since README.md says that a long outage of a field that was given earlier stops
the run.

**What it did.** It exited 0 after 70 s, with 105 complete and 5 patched. Issues 102, 104, 106, 108
and 110 have the mirror's `["old"]`, so their newer comments are missing. `unread_fields` is empty,
and standard error has no warning. It's the same if the odd issues have `"comments":[]`, and with an
endless outage and `--patience 20s`. But if issue 1 has comments too, both answers are right: 110
complete after the short outage, and exit 3 in the endless one.

### For the owner to decide
Each of these was seen, and may be deliberate. Those that could hurt most come first.

1. **A misspelled field is a silent success.** With `--fields titel,bdy`, on a server that ignores
   unknown names, every issue is `complete` with `"fields":{}`, and the exit code is 0. Should a
   field that no issue has get a warning?
2. **A journal keeps "this issue lacks that field" for good.** If the server leaves out `body` for a
   night, a later run with that journal doesn't fetch it or patch it, and exits 0 with no bodies.
3. **An unread field that hangs can take weeks.** It costs about six timeouts for each issue (622
   for 100 issues). At the default of 30 s, that would be 15 days for 7,218 issues.
4. **One record can stop the whole run.** If its pages always get a 429, or a 503 with
   `Retry-After: 3600`, the exit code is 3 and there's no archive, though the rest is readable.
5. **One wrong pair can name several records wrongly, with exit 0.** With issues 1, 2, 5, 8 and 9,
   the last three lost, and a mirror that has 1 to 9, the slip `4=5` gives an archive of issues 1 to
   5 with no loss. And with `2=5,3=8,4=6`, the wrong pair costs both true ones, though it says so.
6. **A second `--identify` drops the first one's pairs,** and standard error doesn't name them.
7. **A pair can hide a dead field.** If `body` now fails for every record, and is kept for all but
   the named one, the mirror patches it and the exit code is 0, with nothing in `unread_fields`.
8. **`--links` skips ids that are strings,** so `["99"]` isn't checked. It also takes any whole number
   for an id, so `[{"id":1,"created":1700000000}]` has a broken reference to 1700000000.
9. **One byte that isn't UTF-8 costs its whole field.** A body in Latin-1 is listed as lost, with the
   fault "not a page of issues", though the server sent it.

## 2027-01-09, at 9def663
Three more bugs were found. The code is the same as in the review above, so this one tried other
things, through the built program and on real sockets:

- Servers as they're deployed: behind a cache, over TLS, with one worker, crashing and restarting,
  banning the client, capping pages or offsets, and miscounting. Records that go bad during a run,
  and a tracker or a mirror that goes away between runs.
- Chunked, gzipped, indented and close-delimited replies. The largest option values, odd archive
  and journal paths, signals, and text that resembles a reference.
- A page of 1.1 GB, a journal of 2.3 GB, an archive of 4.4 GB, and 300,000 comments on one issue.

In each bug, the tracker has issues 1 to 20. Any mirror is healthy, and has them with older values.

### Bug: behind a cache, a short outage is written down as damage
**Input.** Issue 10's `title` gives a 500 to every page that asks for it. A proxy in front of the
tracker keeps each 200 for 120 s, by its URL, and ignores the client's `Cache-Control`. The tracker
goes down for 60 s, from the first request for `fields=id,body`. In that time the proxy gives a 502
for whatever it hasn't kept.

    tmp/main TRACKER a.json --mirror MIRROR --fields title,body

**Right answer.** It waits, and issue 10 has the original's `body` and the mirror's `title`. By rule
5 in NOTES.md, an outage within `--patience` is never written down as damage. Nothing in README.md
rules out a cache, and every request that hadn't been made before was failing.

**What it did.** It exited 0 after 47 s, with the outage still on and no warning. Issue 10's healthy
`body` is the mirror's older one. With no mirror, that `body` is in `lost_fields`. Without the cache,
the same outage is waited out and the answer is right.

### Bug: a mirror's value replaces one that the original gave in the same run
**Input.** For the first 60 s, a page with issues gets a 503 if `comments` is asked for. From 45 s
on, issue 20's `body` is damaged, and gives a 500 to every page that asks for it.

    tmp/main TRACKER a.json --mirror MIRROR --fields body,comments

**Right answer.** All 20 are complete. At 12 s, the program asked for
`offset=19&limit=1&order=asc&fields=id,body`, and got a 200 with `{"id":20,"body":"new body 20"}`.
SPEC.md says that a mirror's value never replaces one read from the original server, and README.md
lists "A value read from the original is kept unchanged" as proved.

**What it did.** It exited 0, with 19 complete and 1 patched. Issue 20's `body` is
`{"source":"mirror","value":"old body 20"}`. The same happens, with exit 1, if `comments` never
works. With a new `--journal`, the same run keeps the original's value.

### Bug: a record that goes bad after it was read can cost the whole archive
**Input.** Issue 10's `body` gives a 500 to every page that asks for it. So does issue 18's, from the
first request for `offset=9` with `fields=id`. By then all of issue 18 has been read.

    tmp/main TRACKER a.json --fields title,body --patience 60s

**Right answer.** Exit 1, with 19 complete and only issue 10's `body` lost. By rule 1, one damaged
record never costs its readable neighbors. The list didn't change, and the server was never down.

**What it did.** It asked for issue 18 and nothing else until the patience ran out. Then it exited 3
with "it kept failing: HTTP 500" and no archive. If issue 1, 11, 17, 19 or 20 goes bad at that
moment instead, the answer is right.

### For the owner to decide
Each of these was seen, and may be deliberate. Those that could hurt most come first.

1. **If the tracker dies for good, its journal gives no archive.** With 200 of 250 issues kept, and
   then only 502s, the next run exits 3 and says to run it again.
2. **If the mirror goes away, one damaged field in it makes all its kept answers unusable.** With
   `--mirror` the run exits 3. Without it, an issue is lost though the journal has the mirror's copy.
3. **A `total` that's too low drops the newest issues, with exit 0.** A server that has 250 issues,
   and would send them all, but caps its count at 100, gives "100 listed, 100 complete".
4. **Records that can be read only backward are read a field at a time.** If issue 10 of 100 fails
   every page that has it or skips over it, the archive is right. But it took 494 s and 3,491
   requests, where one backward page has the other 90. That would be ten hours for 7,218 issues.
5. **A mirror that gives no record leaves no trace in the archive.** If all its pages with issues get
   a 403, it's waited for and then passed over, and `unread_fields` is empty.
6. **Two kinds of healthy server can't be read at all,** and get exit 3. One refuses an offset as
   large as 1,000,000,000 with a 400. The other uses https, sends no length, and closes the
   connection without TLS's closing message.
7. **A key in the address is saved in the journal.** With `…/api?key=SECRET`, the entries have it.
8. **Only ASCII counts as part of a word,** so `café#12` and `задача#13` are references. And in
   `#19/#20`, only 19 is checked.
