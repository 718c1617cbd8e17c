# Reviews

## 2027-01-09, at 82d2215
One bug was found. All of this was run through the built program, against servers on real sockets:

- 4,700 runs with random damage, hiccups, mirrors, journals and pairs, compared with a separate
  model. 7,800 more with up to two changes to the list during the run.
- 33 ways for a record to fail, such as resets, hangs, broken HTTP and odd statuses. 19 odd values
  through the journal, such as half a surrogate pair, deep nesting and 40 MB of text.
- Odd addresses, field names and pairs. Kills, and a journal that's linked, doubled, replaced while
  in use, or a pipe. 500,000 issues with damage and a million references, twice with one journal.

### Bug: an outage of one field is written down as damage, if some issues don't have that field
**Input.** The tracker has issues 1 to 110, and none is damaged. Each even one has
`"comments":["old","new"]`, and the odd ones are sent without `comments`. The mirror is healthy, and
its even issues have `["old"]`. The tracker's comments go down for 120 s, from the first request for
`comments` at an offset of 100 or more. In that time, a request for `comments` gets a 503 if its
page has an issue with comments, and every other request works. The options are the defaults:

    tmp/main TRACKER a.json --mirror MIRROR --fields title,comments

**Right answer.** It waits, and all 110 issues are complete. By rule 5 in NOTES.md, an outage within
`--patience` (15 minutes) is never written down as damage. The tracker had just given the comments
of 50 issues in this run, and those were failing too. If the outage outlasts `--patience`, the
answer is exit 3, since README.md says that a long outage of a field that was given earlier stops
the run.

**What it did.** It exited 0 after 70 s, with 105 complete and 5 patched. Issues 102, 104, 106, 108
and 110 have the mirror's `["old"]`, so their newer comments are missing. `unread_fields` is empty,
and standard error has no warning. It's the same if the odd issues have `"comments":[]`, and with an
endless outage and `--patience 20s`. But if issue 1 has comments too, both answers are right: 110
complete after the short outage, and exit 3 in the endless one.

### For the owner to decide
Each of these was seen, and may be deliberate. Those that could hurt most come first.

1. **A misspelled field is a silent success.** With `--fields titel,bdy`, on a server that ignores
   unknown names, every issue is `complete` with `"fields":{}`, and the exit code is 0. Should a
   field that no issue has get a warning?
2. **A journal keeps "this issue lacks that field" for good.** If the server leaves out `body` for a
   night, a later run with that journal doesn't fetch it or patch it, and exits 0 with no bodies.
3. **An unread field that hangs can take weeks.** It costs about six timeouts for each issue (622
   for 100 issues). At the default of 30 s, that would be 15 days for 7,218 issues.
4. **One record can stop the whole run.** If its pages always get a 429, or a 503 with
   `Retry-After: 3600`, the exit code is 3 and there's no archive, though the rest is readable.
5. **One wrong pair can name several records wrongly, with exit 0.** With issues 1, 2, 5, 8 and 9,
   the last three lost, and a mirror that has 1 to 9, the slip `4=5` gives an archive of issues 1 to
   5 with no loss. And with `2=5,3=8,4=6`, the wrong pair costs both true ones, though it says so.
6. **A second `--identify` drops the first one's pairs,** and standard error doesn't name them.
7. **A pair can hide a dead field.** If `body` now fails for every record, and is kept for all but
   the named one, the mirror patches it and the exit code is 0, with nothing in `unread_fields`.
8. **`--links` skips ids that are strings,** so `["99"]` isn't checked. It also takes any whole number
   for an id, so `[{"id":1,"created":1700000000}]` has a broken reference to 1700000000.
9. **One byte that isn't UTF-8 costs its whole field.** A body in Latin-1 is listed as lost, with the
   fault "not a page of issues", though the server sent it.
