# Notes

## Open questions
- **Which tracker is it?** SPEC.md names no API. The program assumes one list of issues, sorted by
  id, that takes an offset, a limit, a direction and fields, and that the mirror has the same list.
- **Is an issue that's only partly saved "patched" or "lost"?** Here it's lost, so that "patched"
  always means that nothing is missing. What was saved of it is still in the archive.
- **Should an issue that only the mirror has be copied?** Here it isn't. "Listed" is taken to mean
  listed by the original server, which may have deleted or hidden that issue on purpose.

## Rules that must always hold
1. One damaged record never costs us its readable neighbors, or its own readable fields.
2. A mirror's value never replaces one read from the original server, even an empty one.
3. Every listed issue appears exactly once, as complete, patched or lost.
4. Every field names its true source, and the list of losses has all that's missing and no more.
5. A hiccup or an outage is never written down as damage.
6. An archive is written whole or not at all, and never over an earlier one.
