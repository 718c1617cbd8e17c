# Notes

## Open questions
None.

## Rules that must always hold
1. Damage never spreads. A damaged record costs none of its readable neighbors or its own readable
   fields, whenever it goes bad, and a field that can't be read costs no other field.
2. A mirror's value is used only where the tracker was asked for that field of that issue, and
   failed. So it never replaces a value that the tracker sent, even an empty one, and whichever
   request it came in.
3. Every listed issue appears exactly once, as complete, patched or lost. Every field names its true
   source, and the list of losses has all that's missing and no more. README.md gives the limit of
   this when the tracker's count is too low.
4. A hiccup or an outage is never written down as damage, up to `--rounds`, `--patience` and the
   limits that README.md gives.
5. An archive is written whole or not at all, and never over an earlier one.
6. Exit 0 never comes with an empty archive, when a field failed for all of the tracker's issues, or
   when the tracker sent a record past its count.
7. What a run has kept in a journal is never lost to a later one, and never lands on another issue,
   field or server, however the list has changed.
8. All of these hold for an archive that took several runs, where a kept field counts as sent. If
   the servers stay the same, any number of stops and kills ends in the same issues and losses as
   one unbroken run.
9. A pair of `--identify` only gives an id to a lost record, and only for that run. It changes no
   request, nothing in the journal, and no record that gave its own id.

## Other rules

### Reading a server
- The mirror is trusted to be the same project, with the same ids. It's read first and in full, and
  its own damage is worked around as the tracker's is.
- Requests go one at a time, with no credentials, and redirects aren't followed.
- Any repeatable failure of one request can be damage, even a 404, a hang or a 200 that's garbled.
  A 429 or a failure to connect never is. But 429s can leave a field unread, if they last for
  `--patience` while ids still come.
- N `--rounds` survive any 2N - 1 hiccups, and an outage that's waited out counts as two. Endless
  failures aren't taken for damage either, if at most N come in a row. But such a server may be read
  a field at a time, or stop the run if they're 503s.
- After an outage, the server is left alone for as long again, in case that was a rate limit.
- Retry-After is obeyed, up to a day, unless its reply is bad gzip, whose headers the HTTP client
  drops. If it asks for longer than `--patience`, the run stops. That's so even if only an unread
  field gets it, which is an exception to rule 1.
- A run stops if it sees the list change, even in a reply that only checks a failure. At the end it
  asks again for the ids around each place where a change could have hidden an issue, and also stops
  if one of those can't be read any more.

### The count
- If the page past the end counts 0, the count is looked for among the records at both ends of the
  list, 16 further in after each wait.
- The page just past the tracker's count is failing if it counts 0, or gets 429s for `--patience`
  while ids still come. If it has a new count, or the whole server stays down, the run stops.

### Ids and fields that don't come
- If no record gives an id within `--patience`, and most records then get a 503, the run stops. Any
  other fault is written down as damage.
- A field that no record has given is asked for, newest record first, for `--patience`, and then
  twice more from each direction for every issue. If that gives nothing, it's unread, and gets no
  `--rounds`. The run stops only if every requested field is unread, with a 503 for most records.
- A field that has only come empty, and fails for some issue, is waited for until a record gives
  something in it, or `--patience` is over. It then gets its `--rounds`.
- A field that the tracker answers without is taken not to exist, and isn't patched. One that the
  mirror answers without stays lost. Either answer keeps the field from being unread, even if every
  other record fails for it, so the run can then exit 0.

### The archive
- A field is saved or lost as a whole, so one damaged comment costs that issue's `comments`.
- An issue that only the mirror has isn't copied, since the tracker may have hidden it on purpose.
- `#12` is a reference in any saved text, unless it's part of a word, follows `/` or `&`, or starts
  with 0. So a color such as `#336699` is one too. Broken references don't affect the exit code.

### With `--journal`
- A later run's page covers only neighbors that need the same fields. A record that gives no id is
  asked by itself for every field.
- A run needs a field if some issue with an id, read or inferred, has no kept answer for it. A lost
  record doesn't count, even if a pair names it. A field that isn't needed isn't unread, even if the
  server no longer gives it, so 503s for all the others don't stop the run.
- Before a needed field is called unread, the issues whose answers are kept are asked for it too,
  one at a time. While it has only come empty, so are the issues that had something in it.
- A later run asks again, at the end, for the id of each issue that it leaves a hole in, unless
  that's in an unread field. It stops if that id has moved or can't be read any more.
- The mirror is left alone only if one earlier run read all its ids, and had every field that's
  wanted now.
- An issue that's kept from the mirror still counts as the mirror's when the mirror no longer lists
  it. So it can patch, and can be among the `mirror_candidates`.
- `journal_candidates` have only the fields that are wanted now, and may have none.
- Nothing is written to a journal before there's an answer to keep. An entry that's damaged is
  passed over, so its fields are asked for again.
- The journal is synced once each server is read, or the run stops. A power cut before that may
  cost more than the last reply.

### With `--identify`
- A pair's id has to lie between those of the record's neighbors, and leave an id for each other
  lost record in that gap.
- Two pairs contradict each other if each would fit alone, but they don't fit together. A pair that
  doesn't fit alone costs no other.
- If no record gives an id, and pairs name them all, each field is listed as unread, unless the
  journal has it for every issue with an id. The exit code is then 1 by rule 6, even if the mirror
  patches everything.
- A number is plain digits, and may start with 0, so `02` and `2` are the same position. One that's
  too large to be a position or an id only leaves its pair unused.
- If the option is given twice, only the last one counts.
- Unused pairs are named once the tracker has been read, in the order they were typed. They don't
  affect the exit code.
