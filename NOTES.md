# Notes

## Open questions
None.

## Rules that must always hold
1. One damaged record never costs us its readable neighbors, or its own readable fields, whenever it
   goes bad.
2. A mirror's value never replaces one read from the original server, even an empty one. Whatever it
   sends in a run for a requested field of a listed issue counts as read, with or without a journal.
3. Every listed issue appears exactly once, as complete, patched or lost.
4. Every field names its true source, and the list of losses has all that's missing and no more.
5. A hiccup or an outage is never written down as damage, up to `--rounds`, `--patience` and the
   limits that README.md gives.
6. An archive is written whole or not at all, and never over an earlier one.
7. Exit 0 never comes with an empty archive, when a field failed for all of the tracker's issues, or
   when the tracker sent a record past its count.
8. One field that can't be read never costs us the others.
9. A mirror's value is used only where the tracker was asked for that field of that issue, and
   failed.
10. What a run has kept in a journal is never lost to a later one, and never lands on another issue,
    field or server, however the list has changed.
11. If the servers stay the same, any number of stops and kills ends in the same issues and losses
    as one unbroken run.
12. All of these hold for an archive that took several runs, where a kept field counts as read.
13. Pairs count for one run only. They change no request, and nothing in the journal.
14. A pair never changes a record that gave its own id.
15. Without `--identify`, the archive has no `identified`, and no id comes from an earlier pair.

## Other rules
- The tracker and the mirror have the API that README.md gives, and only src/api.stet knows it.
- An issue that's only partly saved is lost, so "patched" always means that nothing is missing.
- An issue that only the mirror has isn't copied, since the original may have hidden it on purpose.
- `--rounds` decides what's damage. N rounds survive any 2N - 1 hiccups, and an outage that's waited
  out counts as two. Endless failures aren't taken for damage either, if at most N come in a row.
  But such a server may be read a field at a time, or stop the run if they're 503s.
- If no record at all gives an id, the run keeps trying for `--patience`. If most records then get a
  503, it stops. Any other fault is written down as damage.
- If the page past the end counts 0, the count is looked for among the records at both ends of the
  list, 16 further in after each wait.
- The page just past the tracker's count is failing if it counts 0, or gets 429s for `--patience`
  while ids still come. If it has a new count, or the whole server stays down, the run stops.
- A field that the original server answers without is taken not to exist, and isn't patched. One
  that the mirror answers without stays lost. Either answer keeps the field from being unread, even
  if every other record fails for it, so the run can then exit 0.
- A field that no record has given is asked for, newest record first, for `--patience`, and then
  twice more from each direction for every issue. If that gives nothing, it's unread, and gets no
  `--rounds`. The run stops only if every requested field is unread, with a 503 for most records.
- If a field has only come empty, and fails for some issue, it's asked for until a record gives
  something in it, or `--patience` is over. It then gets its `--rounds`. With a journal, the issues
  that had something in it are asked too.
- The mirror is trusted to be the same project, with the same ids. It's read first and in full, and
  its own damage is worked around in the same way.
- Any repeatable failure of one request can be damage, even a 404, a hang or a 200 that's garbled.
  A 429 or a failure to connect never is. But 429s can leave a field unread, if they last for
  `--patience` while ids still come.
- A run stops if it sees the list change, even in a reply that only checks a failure. At the end it
  asks again for the ids around each place where a change could have hidden an issue, and also stops
  if one of those can't be read any more.
- Requests go one at a time, with no credentials, and redirects aren't followed.
- After an outage, the server is left alone for as long again, in case that was a rate limit.
- Retry-After is obeyed, up to a day, unless its reply is bad gzip, whose headers the HTTP client
  drops. If it asks for longer than `--patience`, the run stops. That's so even if only an unread
  field gets it, which is an exception to rule 8.
- Without `--journal`, a run that stops keeps nothing, and the next one starts over.
- A field is saved or lost as a whole, so one damaged comment costs that issue's `comments`.
- `#12` is a reference in any saved text, unless it's part of a word, follows `/` or `&`, or starts
  with 0. So a color such as `#336699` is one too. Broken references don't affect the exit code.

## Other rules, with `--journal`
- The first answer for a field stays, even one that the issue lacks it. Failures aren't kept.
- A later run lists the ids, and then asks for what isn't kept. A page covers only neighbors that
  need the same fields. A record that gives no id is asked by itself for every field.
- A lost record doesn't make a later run need a field, since it has no id to ask for. A record whose
  id is inferred needs whatever isn't kept for that id.
- A field is unread only if this run needs it and no record gives it in this run. So the issues
  whose answers are kept are asked for it too, one at a time, until one gives it. A field that
  isn't needed isn't unread, so 503s for all the others don't stop the run.
- A later run also asks again, at the end, for the id of each issue that it leaves a hole in, unless
  that's in an unread field. It stops if that id has moved or can't be read any more.
- The mirror is left alone only if one earlier run read all its ids, and had every field that's
  wanted now. Its kept answers count only with `--mirror`.
- An issue that's kept from the mirror still counts as the mirror's when the mirror no longer lists
  it. So it can patch, and can be among the `mirror_candidates`.
- `journal_candidates` have only the fields that are wanted now, and may have none.
- A journal is only ever added to, and not before there's an answer to keep. An entry that's cut
  short or damaged is passed over, so its fields are asked for again.
- The journal is synced once each server is read, or the run stops. A power cut before that may
  cost more than the last reply.

## Other rules, with `--identify`
- A pair is used only if its record is lost without any pair. One whose id is read or inferred is
  named as unused, even if the pair has that same id.
- The id has to lie between those of the record's neighbors, and leave an id for each other lost
  record in that gap. It needn't be a candidate.
- Two pairs contradict each other if each would fit alone, but they don't fit together. Neither is
  used, and both are named. A pair that doesn't fit alone costs no other.
- If no record gives an id, and pairs name them all, the exit code is 1 by rule 7, even if the mirror
  patches everything. Each field is listed as unread, unless the journal has it for every issue with
  an id.
- A number is plain digits, and may start with 0, so `02` and `2` are the same position. One that's
  too large to be a position or an id only leaves its pair unused.
- If the option is given twice, only the last one counts.
- Unused pairs are named once the tracker has been read, in the order they were typed. They don't
  affect the exit code.
- A pair doesn't make a later run need a field, since it changes no request. So a field that's kept
  for all the other issues isn't unread, even if the server no longer gives it.
