# Notes

README.md explains the words used here, and lists the program's limits.

## Rules that must always hold

### SPEC.md's promises
1. Published totals equal the sum of the accepted precinct counts, so every vote in the county table is in
   the precinct and method tables too.
2. A precinct that hasn't reported is never shown as zero votes.
3. An older snapshot never replaces a newer one, whichever file arrived first.

### Counts and batches
4. A batch is never counted twice, whether by being sent twice or by being added on top of a count that it
   was sent before.
5. No count falls or is held back without a line in the correction log.
6. Neither the auditor nor a decision ever makes up a figure, not even to mend a swap.
7. In the races that it names, a full file leaves no older vote on the map that it doesn't have itself,
   unless an editor's decision keeps it there.
8. No figure that totals ruled out is published unless newer totals agree with it exactly, or an editor
   accepts it.

### Names
9. Votes are never doubled or split because a name's capitals changed.
10. Every published name is one that a file spelled.

### Decisions
11. A rejected count or batch stays off the map while the county keeps sending it, whatever the totals say
    and whichever file arrived first. No release puts rejected figures on the map.
12. A decision never hides a problem with different figures that come later, so an `accept` never rejects a
    version that arrived after it.
13. Undoing every decision gives the tables that we'd have had without any, apart from decisions.csv.

### Tables
14. The maps never get half of one run's tables and half of another's.
15. The leaders' tables never disagree with the tables that they're drawn from, and only name a leader who
    has more votes there than every other candidate.

## Other rules

### Reading a snapshot
- A file is taken whole or refused whole. It's refused for an unknown element, stray text, a missing name,
  a figure that isn't a whole number from 0 to 4,294,967,295, or two figures for one candidate, in any
  spellings, in a count, a batch or totals. Unknown attributes and namespaces are ignored.
- An entity's definition counts even if it follows a reference to an outside DTD.
- A file dated more than ten minutes ahead of the machine's clock is refused, since it would outrank
  every real snapshot.
- A path that doesn't lead to a readable file is refused too, and the others are still published. A
  refused file is in checks.csv only for the run that was given it.
- Files with the same time are read as one, which is full for a race if any of them is. A count in
  one of them outranks a placeholder in another.

### Spelling
- Spaces at either end of a name or an id are dropped. Names of contests, counties, precincts, methods and
  candidates are compared by Unicode's canonical caseless match.
- A name has one spelling on the whole desk, or for a precinct in its county. It's that of the oldest
  snapshot that has the name, or the first by bytes in a tie.
- A snapshot sets a spelling even if it has no votes for that name, and the spelling outlasts a full
  file that drops the name. A refused file sets none, and the reason quotes its own spelling.

### Comparing figures
- A 0 and a missing figure are the same in totals, in a batch that's sent again, in figures that were
  ruled out, and to a decision. The map shows whichever came last. But in two counts or two versions of a
  batch with one time they're a conflict, and there a decision tells them apart.
- Two candidates are likely swapped if a figure fell and exchanging them would undo that, or if
  exchanging them would make the totals agree. Two methods are if they traded counts exactly, which
  the totals can't rule out.
- A repeat of fewer than 10 votes isn't flagged, and nor is a swap that shows only in the totals and
  moves fewer than 10.

### Batches and withdrawals
- A batch that's revised in the same file as a count, or after a count has included it, is a
  contradiction, and changes no figure. A count is taken to have the version that comes with it. If
  none does and the batch was held or never accepted, any version is a repeat.
- Zeros withdraw a batch just as a full file that left it out would, so the rules for that apply to them
  too. In the log, they have a blank for `sent`.
- Zeros are ignored if the id is unknown, or is already withdrawn and in no later count. They're also
  ignored if their time has a count for that place, votes for that batch or a full file for that race. A
  placeholder is no count. A batch with no figures is always ignored.
- Where a full file has only batches, the older count and each unlisted batch since are one correction
  each. Where it has nothing for a place, they're one correction together.
- A batch that was withdrawn, or that a withdrawn count included, is a new count when it's next sent,
  unless a count has come since or comes with it. Even a held count takes it in, but not a held
  withdrawal.

### What totals rule out
- Totals rule out all of a snapshot's doubtful changes together, or exactly one. If several could
  each be at fault, none is held.
- When totals are weighed against a file's own changes, a count that's held elsewhere stands at its
  last accepted figures, and a batch that's held stands at nothing.
- Totals don't rule out a count's withdrawal if the file lists some of that count's batches. Those are
  published, and the totals are reported as differing.
- Figures that the totals ruled out for a count or a batch are held whenever they're sent for it
  again, until totals agree with them. That's so even if the first hold has ended, or batches have
  since brought the place up to those figures. A withdrawal is only ruled out while it's held.
- Ruled-out votes that come back in another form, such as a batch inside a count, are published, to
  review. Rule 8 doesn't cover them.

### Holds
- While a count or a batch is held, what comes next is judged against its last accepted figures. So
  a lower count is a fall, another version of the batch is a revision, and a full file without it
  withdraws it. A batch that comes back with those figures is a new count.
- A hold on a count ends with a newer count, or its withdrawal.
- A held batch is `open` until the totals agree without it, and then `review`. It leaves the list when
  it's accepted or withdrawn, or a newer count comes. One that was never accepted also leaves when a full
  file no longer lists it, unless the totals ruled it out.
- While a count's withdrawal is held, its place is blank, whatever batches it has. A batch that the
  count included is still a repeat in a partial file, but stays if the withdrawal is accepted.
- A held withdrawal is of batches alone if the place had no count, not even a held one. It blanks the place
  like a count's, until a full file lists batches there or an editor keeps one. That file is judged as if
  each batch's withdrawal had been held by itself. So one that comes back unchanged is a new count, and one
  that a partial file had sent again unchanged is already back. One that's still left out stays held, with
  its own line at the time that it was left out, even if the whole was dismissed.

### Releases
- Later totals release all of a race's open holds that totals made, or none. They have to equal what
  would then be published, with their own file's changes, so a place whose counts conflict adds nothing.
  Totals that disagree with each other release nothing, and a conflict is never released.
- A hold on what has been sent again and rejected is like a conflict to those totals, even if that sending
  is discarded too. The race's other holds are released without it. Rejecting a whole place's withdrawal
  isn't rejecting that of one batch there.
- Held figures that the same file sends again are its own change, and not also a release. A held batch
  that a full file has since left out is never released.

### Reading a file of decisions
- Columns are found by heading, missing ones are blank, and rows with no decision are skipped. A byte order
  mark and CRLF are allowed.
- Headings and decisions may be in any case, and spaces around a cell are dropped, as is the ' that the
  tables put before a formula. `sent` may list its candidates in any order.
- The file is refused if it isn't CSV in UTF-8, has one of its headings twice, or has a row with more
  filled cells than headings. Rows are numbered as in a spreadsheet.

### What a row names
- A row can name a withdrawal at any time that a full file leaves out, or zeros cancel, what was sent
  before. A placeholder or ignored zeros are nothing to name. A `discard` may name just a time, a
  contest and a county, and needs no `sent`.
- A row with a blank `sent` names a withdrawal or its release, and never figures, if it has `accepted`
  filled in, as on the list, or if that withdrawal has been accepted, rejected or dismissed, even if that's
  undone. Once the withdrawal is gone, a row that was taken before changes nothing, and a new row, or the old
  one with another decision, is refused. None of that applies to a `discard`.
- A line for a release stands for the sending that was held. So rejecting it rejects that sending, and
  dismissing a hold dismisses its release.

### What a decision covers
- A batch is changed if it has other figures or is withdrawn. A new one in the same file as a repeated
  count is "in between", since a count includes the batches of its own time. A discarded snapshot is
  nothing different.
- If decided figures come again in conflict with a version that the editor hadn't seen, a rejection
  still covers them, but accepting and dismissing don't.
- The versions that an `accept` rejects are covered before and after, like any rejected figures. If
  one version is rejected and another is left, that one is judged as usual, with that time's batches.
- While a version that arrived after an `accept` is undecided, the accept only dismisses at that time. It
  still accepts later repeats of its figures.
- An `accept` does nothing for a change to a batch that a late-arriving count turns out to include. That
  line is back on the list. Nor does it do anything at a time that's discarded.
- Rejecting the withdrawal of a count leaves its place as it was, batches and all. A rejected batch
  that a withdrawn count included stays on the map, with the figures that it had in that count.
- A batch that's rejected, set aside or discarded was still sent, so the next count includes it.
- A dismissal of totals goes by the amounts of the named time, as it's now judged. It ends once totals are
  stated that agree, or that differ by other amounts.

### Which decisions stand
- Two decisions are on the same thing if they have the same row, if one covers what the other names,
  or if they accept two versions of one time. Discards of one race and time are one decision. Each time's
  totals are a thing of their own, so only the same row repeats or undoes a dismissal of them.
- Rows disagree if they decide the same thing differently, or if one discards what another accepts. The
  same decision with another `by` or `note` is a repeat, and the first one is kept.
- An `accept` of a repeat of accepted figures stands beside the first accept, if it rejects a version that
  the first one doesn't, or if the first one's time is discarded.
- A decision whose snapshot is taken back doesn't stand, and stands again if the snapshot returns. A
  discard lasts while any file that it set aside is on the desk.
- An `undo` is listed, but never stands. One that finds no decision changes nothing, and isn't refused as
  long as its row names something.

### What the tables show
- Tables sort names by the bytes of their spelling, and put a ' before one that a spreadsheet would run as
  a formula. Times are written in UTC.
- A full snapshot drops the precincts, methods and candidates that it doesn't name, unless they
  still have votes or are held. That includes a place with just a held batch, and a candidate in held figures.
- While no file names a candidate for a contest in a county, it has no rows in the county, precinct or
  leaders' tables. A placeholder of zeros is enough to give it rows.
- Rejected figures still put their names in the tables, with blanks, and discarded ones don't. Both
  set spellings, and the summary's time.
- `as_of` is the time of the newest snapshot that has a count or a batch for that place, or whose
  totals released something there. Ignored zeros don't move it, and nor does what's rejected or discarded.
- `stated_totals` is `unchecked` if the counts have changed since totals last agreed, or if none were
  stated. Once it's `differ`, it stays so until newer totals agree. Rejected or discarded figures don't
  change it by themselves.
- Doubtful figures that were published stay on the list to check until they're decided.
- An area that has reported only zeros has no leader, even if it has one candidate. Its `lead` and `total`
  are 0, and its `lead_percent` is blank, like its other percentages.
- A `partial` or `held` precinct has the leader of its accepted methods. A candidate with a blank counts
  as having no votes.

### The desk
- `published/` is replaced whole, along with anything else that was put in it.
- A run refuses a desk that has `published/` but no `received/`, or a file in `received/` that was changed
  or added by hand. It also stops, with the reason, while `received/` has a file that would now be refused,
  and while the desk's decisions.json can't be read.
