# rescue

This command copies the issues out of a neglected tracker, whose server fails any page that has a
damaged record on it. It narrows each failure down to one field of one issue, saves everything
around it, and fills the holes from an older mirror if you have one. It then writes one JSON
archive, which says where each field came from and lists what was lost.

## Try it

This example needs only Stet and Python 3. The script starts a small damaged tracker and a mirror on
your own machine, runs the command that follows it, and then stops them.

    stet build
    python3 demo/with_servers.py tmp/main http://127.0.0.1:8765/tracker tmp/archive.json \
      --mirror http://127.0.0.1:8765/mirror --fields title,body --pause 10ms

After a few seconds, the rescue has printed this:

    reading the mirror
    reading the tracker
    issues: 7 listed, 3 complete, 2 patched, 2 lost
    references: 4 checked, 3 broken

Four of the seven issues are damaged, and the mirror could patch two of them. The exit code is 1,
because the other two are lost. The archive is the same as [test/expected.json](test/expected.json).
An archive is never overwritten, so remove tmp/archive.json before you try it again.

## Rescuing a real tracker

    tmp/main TRACKER_URL archive.json --mirror MIRROR_URL --journal night.journal

The mirror and the journal are optional. The command copies the fields
`title,body,state,author,labels,created_at,comments`. Name others with `--fields`, and name those
that hold ids of other issues with `--links blocks,duplicate_of`. `--help` lists all the options.

The command comes back to a failing field in four `--rounds` before it calls that damaged, so raise
that number for a very unsteady server. It waits out an outage for as long as `--patience`, which is
15 minutes by default.

| Exit code | Meaning |
|-|-|
| 0 | The archive was written, and nothing was lost. |
| 1 | The archive was written, but it lists losses, a field that the tracker never gave, or issues that the tracker didn't count. |
| 2 | An argument is wrong. That includes a `--journal` that isn't one, is the archive's path, or has another server's answers. |
| 3 | There is no archive, because a server refused, stayed down, listed no issues, or gave a list that changed or was out of order. |
| 4 | The archive couldn't be written, or a file already has its name. Or the journal couldn't be written, or another run is using it. |

Both servers have to answer requests like this one:

    GET URL/issues?offset=0&limit=100&order=asc&fields=id,title,body
    {"total": 1234, "issues": [{"id": 1, "title": "Crash on start", "body": ""}, …]}

Issues are sorted by id, which is a whole number from 1 up, and `order` is `asc` or `desc`. A page
may be shorter than `limit`, and one past the end is empty. A field may hold any JSON.

## Reading the archive

- `issues` has each listed issue. It is `complete` if all of it came from the tracker, `patched` if
  the mirror filled every hole, and otherwise `lost`, with whatever was saved. Each field's `source`
  is `original` (the tracker), `mirror` or `lost`.
- `lost_fields` has each field that neither server gave, and says how the tracker failed.
- `lost_records` has each run of records that wouldn't even give their ids, with the ids on either
  side, and the mirror's ids that would fit there. An id that isn't known is `null`, here and in
  `issues`. If the neighbors leave only one id possible, the record gets that id instead, is marked
  `is_id_inferred`, and can be patched.
- `unread_fields` has each field that a server gave for no issue at all, with its commonest fault.
  The tracker's come first, and standard error names them too. **An unread field may be a long
  outage, and is worth another run.**
- `broken_references` has each `#12` or link whose target is `lost`, `perhaps_lost` (it would fit
  among the lost records), `only_in_mirror` or `not_listed`.
- `"has_uncounted_issues":true` comes just after `summary` only if the tracker has more issues than
  it counts. The archive then has no more issues than that count, and standard error says so.

## Going on after a stop, and retrying losses

With `--journal FILE`, each answer is kept in that file as it comes, even an answer that an issue
lacks a field. After exit 3 or a kill, run the same command again, and it goes on. Failures aren't
kept, so to retry the losses and the patches of a finished archive, use the same journal and a new
name for the archive. You can add a mirror then, or change `--fields` and `--links`.

- A later run lists the ids afresh, and fetches only the fields that aren't kept. It may ask for a
  kept one, a record at a time, to see whether the server works.
- The archive has the tracker's list as it is now. The first answer for a field stays, even if the
  issue was edited since, so use a new journal for a fresh copy.
- A field is unread if this run needed it and no record gave it. Its kept values are still used.
- Each of the `lost_records` also has `journal_candidates`, which are the kept issues that would fit
  there, with their fields. They change no count, and their references aren't checked.
- A mirror that was read in full isn't contacted again. Its kept answers count only with `--mirror`.
- A journal belongs to the addresses whose answers it has, so type them the same way each time.
- An empty file is a new journal, and one that was cut short is used as far as it goes.

## Saying which issue a lost record is

The example's archive has this lost record, which could be issue 5 or issue 6:

    {"gap":{"position":4,"count":1,"previous_id":4,"next_id":7},"mirror_candidates":[5]}

Say that old mail shows that it's issue 6. Run the command again with a new name for the archive,
and add `--identify 4=6`, which is a pair of the record's `position` and its id. The record is then
marked `is_id_inferred`, gets any fields that the journal has, and can be patched. That may settle
its neighbors' ids too. The archive's `identified`, which is there only with this option, lists the
pairs that were used, by rising position.

- A gap's records are at `position`, `position` + 1 and so on. Put all the pairs in one option, with
  commas between them, as in `--identify 40=77,41=81`.
- Take the positions from your latest archive, since they move when an earlier issue is deleted.
  **A wrong id that fits is believed,** even if it's no candidate.
- A pair is unused if its position is past the end, its id can't be at that position, or its record
  has an id without it, whether read or inferred. So are two pairs that contradict each other.
  Standard error names each one, and the run goes on.
- Pairs aren't kept in the journal, so give them again each time.

## Limits

**A misspelled name in `--fields` can exit 0 with nothing saved for it,** since a field that the
server leaves out is no loss.

The work is held in memory. A rescue of 500,000 issues took 1.4 GB, and made an archive of 360 MB.
A journal is about two thirds of the archive's size. Keeping one took about 1.6 times as long from a
server that answers at once, and little more memory.

### A wrong count

- A `total` of 0 is never believed. Past the end it's just an empty page, and anywhere else it's a
  failure. So a server that is truly empty is refused, once `--patience` is over.
- A run ends by asking the tracker for the record just past its count, and believes the count if
  that page is empty or keeps failing. So **a low count goes unseen if the first uncounted record is
  damaged,** or the server won't send it. The mirror's count is always believed.
- **With a count that's too low, a backward request gets a later record than it asked for.** Say
  that the tracker has issues 1 to 11, and counts 10. If issue 10 won't give its id, issue 11 takes
  its place, and no loss is listed, though the exit code is 1. If issue 5 won't give its id and
  issue 6's body is damaged, the run stops with "out of order".

### Telling an outage from damage

After a failure, the command checks that the server still works, by asking again for something that
it gave before. If that doesn't come within `--patience`, the run stops with exit 3. The replies
can't always tell the two apart:

- Hiccups that hit every try look like damage. By default, a field or an id is given up after it has
  failed 22 times.
- If no record at all gives an id, or some field, the run first keeps trying for `--patience`. An
  unread field then costs one `--pause` and about 20 requests for each issue. It doesn't stop the
  run, unless all the requested fields get 503s.
- A field that worked earlier in the run, and now fails wherever it had something in it, is taken to
  be down, and stops the run. That's so even if it's just one record that has gone bad, or all of
  the twenty or so that can be tried within the default `--patience`.
- A field that has only come empty is waited for, and its failures then count as damage. So **an
  outage of comments that starts before any were read, and outlasts `--patience`, is written down as
  damage,** and the exit code may be 0. Empty means left out, `null`, `""`, `[]` or `{}`. Any other
  value, such as `0` or `{"count":0}`, is taken to show that the field works.
- A cache that ignores `Cache-Control: no-cache` can hide a change in the list. It hides an outage
  of the whole server only if it holds the same checks from another run. But it can hide an outage
  that spares empty pages, such as that of one field, once the checks have run out of records that
  they haven't asked for. Each damaged field uses up about eight, and so does an outage's first
  minute.

## What is proved, and what is only tested

`stet prove` checks the proofs, and `stet test --scripts` runs the tests.

**These are proved of each server that is read to the end, whatever it answers:**

- Each issue that the server counted has a place, and that count is above 0.
- Each id and each value is one that the server sent, with status 200, for that place and that
  field, unless it comes from the journal. An issue lacks a field only if the server was asked for
  it, and left it out. A good page with issues on it is never taken for a garbled one.
- An id or a field is given up only after it was asked for by itself, from both directions, and
  didn't come. A record with no id was also asked for with every field. A failure to connect doesn't
  count, and nor does a 429, unless the field is unread.
- A failure counts only once the server has answered again, and with a record if it ever gave one.
  If one field of one record failed, and another record is known to have given that field, the
  server has given it again too, with something in it if it ever had. Keeping track of which records
  gave what is only tested. So are which values are empty, and that the reply isn't a cache's.
- Uncounted issues are reported only if the tracker sent a record just past its count. Otherwise
  that page came empty or failed.

Those proofs trust the HTTP client and the JSON parser. They don't say that the list stood still, or
that anything was tried more than once from each direction. With a count that's too low, the place
of a record that was read backward can be wrong, as the limits above say.

**These are proved of the archive, before it's written as JSON:**

- Each issue that was given a place has exactly one entry, and no id appears twice.
- A value that the run holds from the tracker is kept unchanged, even an empty one, unless the
  journal has the tracker's first answer, which is then used. A new answer never changes a kept one.
- Each answer about a single record is remembered, whatever it was asked for, and no field is left
  as failed if it has one. That the run holds all of each longer page is only tested.
- The mirror's value is used exactly where the tracker's field failed, the journal has no answer
  from the tracker, and the mirror gave that field for the same id.
- Each status agrees with its fields' sources, and the summary agrees with the statuses.
- `lost_fields` and `lost_records` list each loss once and nothing else, with the true neighbors and
  candidates. `unread_fields` has just the fields that failed in this run for all of a server's
  issues that have ids. If every id rests on a pair, it may leave out one that is kept for them all.
- An id is inferred wherever a gap has just enough ids for its records. It is the real one, if the
  ids that were read and the pairs that were used are right. Just those records, and the ones that
  pairs name, are marked `is_id_inferred`.
- A pair never changes a record that has an id, and leaves an id for every other record in its gap.
  If all the pairs could be true together, each one for a lost record is used.
- The exit code is 1 if the archive lists a loss, an unread field of the tracker or uncounted
  issues, and otherwise 0. It's never 0 if the archive is empty, or if some field is patched or lost
  for every issue. A rescue that fails exits with a higher code.

**These are proved of the files:** the archive is saved at most once, under a name that is free.
Apart from its first line, a journal is only ever added to.

**These are checked on every run:** a server's ids rise, its total doesn't change, and wherever the
ids jump between two pages, the records on both sides are still in place at the end.

**These are only tested:**

- All that is readable gets read, and no outage or hiccup is taken for damage. The tests compare
  that with a model, for every way to damage four records, and under many kinds of outage, rate
  limit and cache.
- A record that goes bad during a run costs no other, and an issue that comes or goes hides no
  other. The tests try those on small lists, at each of the first 39 requests or more.
- An unread field costs no other field, a wrong count is noticed, and the options and Retry-After
  are obeyed.
- A journal keeps each answer under its own server, issue and field, and a later run fetches only
  what it needs. Kills, cuts, damaged entries and a failing disk all end in the archive of one
  unbroken run.
- `--identify` is read correctly, the right pairs are used when some are wrong, and pairs change no
  request and nothing in the journal.
- The proved steps are joined up correctly. That covers each server's role, when ids are inferred,
  that every reply is passed on to be remembered, that uncounted issues reach the archive, and how
  the mirror's kept answers are added.
- The URLs, the JSON, the references, the values in `journal_candidates` and the fault that a loss
  is blamed on are right, and the archive is whole or absent after a crash.

The scripts in test/ also run the built program over real sockets, on up to 500,000 issues. The
figures for time and memory were measured by hand.

## Finding your way in the code

| To change | Look in src/ at |
|-|-|
| The options, the messages and the exit codes | main.stet |
| The servers' API | api.stet, which is the only file that knows it |
| How an outage is told from damage | session.stet and session/ |
| How the damage is worked around | crawl.stet and crawl/ |
| What is kept between runs | journal.stet and answers.stet |
| How a run's answers become an archive | findings.stet, and then archive.stet |
| The fake tracker that the tests use | fake_tracker.tests and troubles.tests |

[NOTES.md](NOTES.md) has the rules that must always hold, and the finer ones that this page leaves
out.
