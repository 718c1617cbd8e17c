# rescue

Copies the issues from a tracker whose pages crash on damaged records. It isolates each bad record
by shrinking the pages, saves what it can of that record field by field and from both sort
directions, and patches the holes from an older mirror. Then it checks the references between
issues, and writes one JSON archive with each field's source and a list of the losses.

    stet build
    tmp/main https://bugs.example/api archive.json --mirror https://mirror.example/api

It copies `title,body,state,author,labels,created_at,comments`. Name other fields with `--fields`,
and those that hold ids of issues with `--links blocks,duplicate_of`. `--help` lists the page size,
the retries and the waits.

| Exit code | Meaning |
|-|-|
| 0 | The archive was written, nothing was lost, and the original has no unread field or uncounted issues. |
| 1 | The archive was written, and it lists losses, an unread field of the original, or uncounted issues. |
| 2 | An argument is wrong. That includes a `--journal` that isn't one, is the archive's path, or has another server's answers. |
| 3 | No archive: a server refused, stayed down, listed no issues, or gave a list that changed or was out of order. |
| 4 | The archive couldn't be written, or a file already has its name. Or the journal couldn't be written, or another run is using it. |

## Going on after a stop, and retrying losses

With `--journal FILE`, each field that a server gives is kept in FILE as it comes, and so is each
answer that an issue lacks a field. After exit 3, or a kill, run the same command again:

    tmp/main https://bugs.example/api archive.json --journal night.journal  # It stops.
    tmp/main https://bugs.example/api archive.json --journal night.journal  # It goes on.

Failures aren't kept. So to retry the losses and the patches in an archive, use the same journal and
a new name for the archive. You can add a mirror, or change `--fields` and `--links`:

    tmp/main https://bugs.example/api second.json --journal night.journal

- A later run lists the ids afresh, and fetches only the fields that aren't kept. It may ask for a
  kept one, a record at a time, to see whether the server works.
- The archive has the tracker's list as it is now. A kept answer stays, even if the issue was edited
  since, so use a new journal for a fresh copy.
- A mirror that was read in full isn't contacted again. What's kept of it counts only with
  `--mirror`.
- A journal belongs to the addresses whose answers it has, so type them the same way each time.
- An empty file is a new journal, and one that was cut short is used as far as it goes.

## Saying which issue a lost record is

Where the ids have holes, a record that won't give its id stays in `lost_records`:

    {"gap":{"position":2,"count":1,"previous_id":2,"next_id":8},"mirror_candidates":[3,4,5,6,7]}

Say that old mail shows that it's issue 5. The pair is the record's `position` and then that id, so
run again with a new name for the archive:

    tmp/main https://bugs.example/api second.json --mirror https://mirror.example/api --identify 2=5

The record then counts as one whose id is inferred. It gets its kept fields, if there's a journal,
and the mirror patches the rest. Ids are then inferred again, which may name its neighbors too.

- A gap's records are at `position`, `position` + 1 and so on. So for `"position":40,"count":2`
  with the candidates `[77,81]`, add `40=77,41=81`. Put all the pairs in one `--identify`, with
  commas between them.
- Take the positions from your latest archive, since they move when an earlier issue is deleted.
  A wrong id that fits is believed, even if it's no candidate.
- A pair is unused if its position is past the end, its record has an id without it, or its id can't
  be at that position. So are two pairs that contradict each other. Standard error names each one,
  and the run goes on.
- Pairs count for one run, and aren't kept in the journal. Give them again each time.

## What the servers must answer

    GET URL/issues?offset=0&limit=100&order=asc&fields=id,title,body
    {"total": 1234, "issues": [{"id": 1, "title": "Crash on start", "body": ""}, …]}

Issues are sorted by id, which is a whole number from 1 up, and `order` is `asc` or `desc`. A page
may be shorter than `limit`, and one past the end is empty. A field may hold any JSON.

A `total` of 0 is never believed. Past the end it's just an empty page, and anywhere else it's a
failure, "not a page of issues". A server that gives no higher count within `--patience` is refused,
even if it's truly empty.

A `total` may also be too low, so a run ends by asking the tracker for the record just past its
count. If that page is empty, or fails in all the `--rounds`, the count is believed. So **a low count
goes unseen if the first uncounted record is damaged,** or the server won't send it. The mirror's
count is always believed.

## Telling an outage from damage

After a request fails, a control request has to work before anything else is asked. It asks for one
of the same fields, from a record that gave something in it, and those records take turns. Once
they've all had one, the rest of the list is searched too. If no control works within `--patience`,
the run stops with exit 3. Where the replies can't tell, these rules decide:

- **A field that fails wherever it had something in it is down,** even if that's just one record,
  which has gone bad. So if only two issues have comments, and one is damaged and the other goes bad
  after it's read, the run stops. So it does if all of the twenty or so records that it tries within
  the default `--patience` have gone bad.
- **A field that has only come empty gets `--patience`, and its failures are then damage.** So an
  outage that starts before the first issue with comments is read, and outlasts `--patience`, is
  written down as damage, and the exit code may be 0. Empty means left out, `null`, `""`, `[]` or
  `{}`. Any other value, such as `0` or `{"count":0}`, is taken to show that the field works.
- **A reply is taken to be fresh if this run hasn't had an answer to that request before.** Each
  check ends with one, which is an empty page at a new offset when no such record is left. So behind
  a cache that ignores `Cache-Control: no-cache`, an outage of the whole server is always seen,
  unless the cache has those replies from another run. One that spares the empty page is seen only
  while new records last. Each damaged field uses up about eight, and so does an outage's first
  minute. Such a cache can also hide a change in the list.

## The archive

[test/expected.json](test/expected.json) is a small, whole example.

- `"has_uncounted_issues":true` comes just after `summary` if the tracker sent a record past its
  count, and is left out otherwise. The archive then has only the counted issues, and standard error
  says so too.
- `issues` has each listed issue. It's `complete` if all of it came from the original server,
  `patched` if the mirror filled every hole, and otherwise `lost`, with whatever was saved. Each
  field's `source` is `original`, `mirror` or `lost`.
- `lost_fields` has each field that neither server gave, and how the original failed.
- `lost_records` has each run of records that wouldn't even give their ids, with the mirror's ids
  that would fit there. Where the neighbors leave only one id possible, the record gets that id
  instead, is marked `is_id_inferred`, and can be patched. At either end of the list, a gap's
  `previous_id` or `next_id` is `null`, as is the `id` of each lost record's entry in `issues`. With
  `--journal`, each run also has `journal_candidates`: the tracker's kept issues that would fit
  there, with their fields. They change no count, and their references aren't checked.
- `identified` is there only with `--identify`. It has `{"position":2,"id":5}` for each pair that
  was used, by rising position. Those records are marked `is_id_inferred` too.
- `unread_fields` has each field that a server gave for no record, though it or a pair gave ids,
  with its commonest fault. The `original`'s come first, and then the `mirror`'s. Standard error
  names them too. **An unread field may be a long outage, and is worth another run.** With a
  journal, it's a field that this run needed and no record gave in this run. Its kept values are
  still used.
- `broken_references` has each `#12` or link whose target is `lost`, `perhaps_lost` (it would fit
  among the lost records), `only_in_mirror` or `not_listed`.

The work is held in memory. 500,000 issues took 1.4 GB, and made an archive of 360 MB. A journal is
about two thirds of the archive's size. Keeping one took about 1.6 times as long from a server that
answers at once, and little more memory.

## What's proved, and what's tested

**Proved,** of each server that's read to the end, whatever it answers:

- There's a place for each issue that the server counted, and that count is above 0. Each id that
  was read is at a position where the server gave it.
- Each value is one that the server sent for that field of that issue, unless it comes from the
  journal. An issue is taken to lack a field only if the server was asked for that field, and sent
  the issue without it.
- An id or a field is given up only after it was asked for by itself, from both directions. The
  forward request failed, and the backward one failed or gave a record that can't be this one. A
  failure to connect doesn't count, and nor does a 429, unless the field is unread.
- A record that gave no id was also asked for by itself with every field, and failed.
- A failure counts only once the server has answered a later request, and with a record if it has
  given one before. If the failure is of one field of one record, and another record is known to have
  given that field, the server has also given the field since. It had something in it, if it ever had
  before. Keeping track of which records gave what is only tested. So is which values are empty, and
  that the reply isn't a cache's.
- The tracker is taken to have uncounted issues only if it sent a record just past the same count.
  If it isn't, that page came empty, or was asked for and failed.
- Ids and values come only from a reply with status 200, and only the requested fields are taken. A
  200 with a well-formed page that isn't empty is never taken for a garbled one.

These trust the HTTP client and the JSON parser, and how a request becomes a URL is only tested.
They don't say that the list stood still between requests, or that a field was tried more than once
from each direction.

**Proved,** of the archive:

- Each issue that the tracker lists in this run has exactly one entry, and no id appears twice.
- A value that the run holds from the original is kept unchanged, even an empty one. If the journal
  already has the tracker's answer for that field, the entry has that answer instead, as the
  original's. A new answer never changes or removes one that was loaded from the journal.
- Each answer to a request for a single record is remembered, whatever the request was for, and no
  field is left as failed if it has such an answer. That the run holds all of each longer page is
  only tested.
- A mirror's value is used exactly where the original's field is left as failed, the journal has no
  answer from the tracker, and the mirror gave that field for the same id.
- Each issue's status agrees with its fields' sources, and each count in the summary is the number
  of issues with that status.
- `lost_fields` has every field that's marked lost, once, and no other.
- `lost_records` has every run of records without ids, once, with its true neighbors. Its candidates
  are just the mirror's ids, and the journal's, that lie between those neighbors.
- `unread_fields` has just the fields that failed in this run for all of a server's issues that have
  ids, with the original's first. It has none for a server with no such issue. If every id rests on
  a pair, it may leave out a field that the journal has for them all.
- An id is inferred wherever a gap has just enough ids for its records. It's the real one, if the
  ids that were read and the pairs that were used are right. An entry is marked `is_id_inferred`
  exactly if its id was inferred or came from a pair.
- A pair never changes a record that has an id. Each pair in `identified` gave its id to a record
  that had none, and left an id for every other record in that gap. They go by rising position.
- If all the pairs could be true together, then each one for a lost record is used.
- The archive is saved at most once, and only under a name that's free. The exit code is then 1 if
  it lists a loss, an unread field of the original or uncounted issues, and otherwise 0. A rescue
  that fails exits with a higher code.
- Exit 0 never comes with an archive that has no issues, or in which some field is patched or lost
  for every issue. But a field that the server leaves out is no loss, so **a misspelled name in
  `--fields` can exit 0 with nothing saved for it.**

These are about the archive in memory, and writing it as JSON is only tested. So is joining the
steps up: giving the tracker and the mirror the right roles, inferring ids before and after the
pairs, passing every reply to be remembered and using those last, passing on that there are
uncounted issues, and adding the mirror's kept answers to what was read of it.

**Proved,** of the journal's file: once it's open, the only writes are its first line, at the start,
and additions at the end.

**Only tested:**

- That all that's readable is read, and that outages and hiccups aren't taken for damage. That's
  compared with a model, for every way to damage four records and under many patterns of failure,
  including outages that spare the empty page or hit only one field, failures that come in a
  repeating pattern, and rate limits that give no 429. So are outages that spare the issues with
  nothing in a field, and outages behind a cache.
- That a record that goes bad during a run costs no other. That's tried on small lists, for each
  record at each of the first 49 requests. That whatever the tracker sent of it is in the archive.
- That a count that's too low is reported, whichever request meets a hiccup or an outage.
- That an unread field costs no other field, whichever way it fails, and how long it takes. That the
  true count is found on a server that sometimes counts 0.
- That the options and Retry-After are obeyed.
- That deleting one issue and filing or restoring another during a run never hides a third. That's
  tried on small lists with damaged records, with one such change at each of the first 39 requests.
- That each answer gets into the journal under its own server, issue and field, and is read back.
  That kills, a cut at any byte, a damaged entry or a failing disk end in the archive of one
  unbroken run. That nothing kept is fetched again, which fields a later run needs, when the mirror
  is left alone, the values in `journal_candidates`, and the refusals. A script kills and resumes a
  rescue of 500,000 issues. A journal's cost in time was measured by hand.
- How `--identify` is read or refused, which pairs are used when some are wrong, and that the unused
  ones are named. That pairs change no request and nothing in the journal. A script gives 11,500
  pairs for 500,000 issues.
- The references, which fault a loss or an unread field is blamed on, and that the file is whole or
  absent after a crash. A script rescues 50,000 issues over real sockets.

**Checked on every run:** that a server's ids rise, that its total doesn't change, and that
wherever the ids jump between two pages, the records on both sides are still in place at the end.

No number of tries can tell damage from hiccups that hit every one of them. By default, a field or
an id is given up after failing 22 times in four rounds. A round tries twice from each direction,
and the last round five times, and the server is then shown to be working. Raise `--rounds` for a
very unsteady server. If no record at all gives an id, or some field, the run first keeps trying for
`--patience`, which is 15 minutes by default. An unread field costs that, and then one `--pause` and
about 20 requests for each issue. It doesn't stop the run, unless all the requested fields get 503s.
A long outage of a field does stop it, if something was given in that field earlier in that run.
