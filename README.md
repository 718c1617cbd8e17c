# rescue

Copies the issues from a tracker whose pages crash on damaged records. It isolates each bad record
by shrinking the pages, saves what it can of that record field by field and from both sort
directions, and patches the holes from an older mirror. Then it checks the references between
issues, and writes one JSON archive with each field's source and a list of the losses.

    stet build
    tmp/main https://bugs.example/api archive.json --mirror https://mirror.example/api

It copies `title,body,state,author,labels,created_at,comments`. Name other fields with `--fields`,
and those that hold ids of issues with `--links blocks,duplicate_of`. `--help` lists the page size,
the retries and the waits.

| Exit code | Meaning |
|-|-|
| 0 | The archive was written, and nothing was lost. |
| 1 | The archive was written, and it lists losses. |
| 2 | An argument is wrong. |
| 3 | No archive: a server refused, stayed down, or gave a list that changed or was out of order. |
| 4 | The archive couldn't be written, or a file already has its name. |

## What the servers must answer

    GET URL/issues?offset=0&limit=100&order=asc&fields=id,title,body
    {"total": 1234, "issues": [{"id": 1, "title": "Crash on start", "body": ""}, …]}

Issues are sorted by id, which is a whole number from 1 up, and `order` is `asc` or `desc`. A page
may be shorter than `limit`, and one past the end is empty. A field may hold any JSON.

## The archive

[test/expected.json](test/expected.json) is a small, whole example.

- `issues` has each listed issue. It's `complete` if all of it came from the original server,
  `patched` if the mirror filled every hole, and otherwise `lost`, with whatever was saved. Each
  field's `source` is `original`, `mirror` or `lost`.
- `lost_fields` has each field that neither server gave, and how the original failed.
- `lost_records` has each run of records that wouldn't even give their ids, with the mirror's ids
  that would fit there. Where the neighbors leave only one id possible, the record gets that id
  instead, is marked `is_id_inferred`, and can be patched. At either end of the list, a gap's
  `previous_id` or `next_id` is `null`, as is the `id` of each lost record's entry in `issues`.
- `broken_references` has each `#12` or link whose target is `lost`, `perhaps_lost` (it would fit
  among the lost records), `only_in_mirror` or `not_listed`.

The work is held in memory. 500,000 issues took 1.4 GB, and made an archive of 360 MB.

## What's proved, and what's tested

**Proved,** of whatever was read from the two servers:

- Each issue read or counted from the original has exactly one entry, and no id appears twice.
- A value read from the original is kept unchanged, even an empty one. A mirror's value is used
  exactly where the original failed and the mirror gave that field of the same issue.
- Each issue's status agrees with its fields' sources, and the three counts add up.
- `lost_fields` has every field that's marked lost, and no other.
- An id that's inferred for a gap is the only one that fits. Finding the gaps is only tested.

**Only tested:** all the reading from the servers, and so that the whole list is reached, that
damage never costs a readable neighbor, and that outages and hiccups aren't taken for damage. That's
compared with a model, for every way to damage four records and under many patterns of failure.
Also only tested are `lost_records`, the references, the writing of the JSON, and that the file is
whole or absent after a crash. A script rescues 50,000 issues over real sockets.

**Checked on every run:** that a server's ids rise, and that its total and its newest id, if that
can be read, don't change.

No number of tries can tell damage from hiccups that hit every one of them. By default, a field or
an id is given up after failing 16 times in four rounds, with the server shown to be working after
each pair of tries. Raise `--rounds` for a very unsteady server.
