# Notes

## Open questions
- **What do the real files look like?** SPEC.md names no XML format, so README.md defines one. A
  vendor's format would need its own src/feed.py.
- **What should a map show while a count is contradicted?** Here it shows nothing for that precinct
  and method, and the county's total leaves it out. Showing the last good count would let an older
  snapshot that arrived late take the place of a newer one.
- **Should a doubtful count wait for an editor?** Here it's published and listed for checking,
  unless the county's own totals show that it's wrong. An editor can't overrule either outcome.

## Rules that must always hold
1. Published totals equal the sum of the accepted precinct counts.
2. A precinct that hasn't reported is never shown as zero votes.
3. An older snapshot never replaces a newer one, whichever file arrived first.
4. A batch is never counted twice because it was sent twice.
5. No count falls or is held back without a line in the correction log.
6. The auditor never makes up a figure, not even to mend a swap.
7. The maps never get half of one run's tables and half of another's.
