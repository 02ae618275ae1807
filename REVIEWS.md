# Reviews

Of the bugs below, 4 is still open, and the run in 8 now takes 10 s. The others are fixed.

## 2027-01-07, of 6b9be5a

Four bugs, all seen in the built program. None is in the leaders' own arithmetic.

In the inputs, every file is for Mayor in Alder on 2026-11-03, in UTC. The method is `mail`, and 10/40
means Ada 10 and Ben 40. To reject a line is to copy it from checks.csv, fill in `reject` and `by`, and
pass it with `--decide`.

### 1. A precinct's votes are in the county's tables, but it has no row in the others
| Time | Kind | What it has |
|-|-|-|
| 21:00 | partial | Hill's count 100/90, Harbor's batch M1 10/40, totals 110/130 |
| 21:10 | partial | Harbor's batch M1 10/60, totals 110/130, so M1 is held |
| 21:20 | full | The contest, with nothing in it |
| 21:30 | partial | Only totals, 110/150, which release M1 |

Reject the two withdrawals of 21:20 before the last file comes.

- **Right:** Harbor has rows with 10/60, and the county has two precincts. By SPEC.md, published totals
  equal the sum of the precinct counts, and by TICKET.md no shape is left without a row. Discarding
  21:20 does give Harbor its row.
- **Seen:** counties.csv has 110/150, `agree`, and 1 of 1 precincts reporting. precincts.csv and
  precinct-leaders.csv have only Hill, at 100/90. So Ben leads the county by 40 while Ada leads its only
  precinct. The exit code is 0, with nothing open.

### 2. Passing the same decisions again rejects a good count that the editor never saw
1. Run a full file of 21:00 with Harbor's count 60/40, and a full file of 21:10 with nothing in the
   contest.
2. Reject the one line, which is Harbor's withdrawal. Its `sent` is blank.
3. The county sends 21:10 again, now with Harbor at 70/95. That's published, and Ben leads by 25.
4. Pass the file of step 2 again, unchanged, as a desk would that keeps one list all night.

- **Right:** 70/95 stays. README.md says that repeating a decision changes nothing. The row rejected a
  withdrawal, and by rule 14 a decision never hides different figures that come later.
- **Seen:** decisions.csv gains a standing `reject` of `Ada 70 / Ben 95`, in the editor's name. The map
  goes back to 60/40, with Ada leading by 20. The list to check is empty, and the exit code is 0.

### 3. A rejected withdrawal is published anyway, and its line can't be rejected
| Time | Kind | What it has |
|-|-|-|
| 21:00 | full | Hill's count 100/90, Harbor's count 10/40, totals 110/130 |
| 21:10 | full | Hill's count 100/90, totals 110/130, so Harbor's withdrawal is held |
| 21:15 | partial | Harbor's batch M1 1/2 |
| 21:20 | full | Hill's count 100/90, Harbor's batch M1 1/2, totals 101/92 |

Reject the one line, which is Harbor's withdrawal at 21:20. In its place comes a line for 21:20 that
says "newer totals agree with what was held". Reject that one too.

- **Right:** the line leaves the list, and Harbor keeps its count, so that Ben leads the county by 21.
  README.md says that what's decided leaves the list, and NOTES.md that rejecting the line for a release
  rejects the sending that was held. A row written by hand for 21:10 does give that answer.
- **Seen:** the second file is taken without a word, and changes nothing. The line stays, the count
  stays withdrawn, and Ada leads by 9, although decisions.csv says that the rejection stands. The exit
  code is 0.

### 4. One hostile file ends the run in a panic, and the good files aren't published
Give a file the DOCTYPE `<!ENTITY a0 "x"><!ENTITY a1 "&a0;">` and so on up to `a100000`, and name a
precinct `&a100000;`. Pass it, and then a good file. A chain of 30,000 is read correctly. No county
would send this by accident.

- **Right:** it's read or refused, and the good file is published. README.md allows a DOCTYPE, and gives
  only the exit codes 0, 1 and 2.
- **Seen:** "The process for src/feed was killed by signal 11", a panic and exit code 101. Nothing is
  published.

### For the owner to decide
Each of these was tried. They follow README.md or NOTES.md, but could put a wrong figure on a map, or
lose an editor's work.
- **Should a rejected typo return when any batch comes?** Reject a count of 7000/95, and let the county
  send it again with a new batch of 1/1. Ada leads by 6,905, and without totals nothing is on the list.
  The same goes for a rejected batch of 900/20 that comes back as a count.
- **Should the county's row show that something is held?** With Hill at 100/90 and Harbor at 10/60, a
  conflict over Harbor's mail count turns the county from Ben to Ada. If Harbor has another method, the
  row still says 2 of 2 reporting and `unchecked`. Likewise a precinct with a held batch says `reported`
  if that method has other votes. Only checks.csv and the exit code tell.
- **Should a wipe take shapes off the map?** A full file with an empty contest leaves that county with no
  row in the county, precinct or leaders' tables, and exits with 0. Rejecting its withdrawals doesn't
  bring back the rows of precincts that hadn't reported. See also the open question in NOTES.md.
- **Should a discard cover a corrected file with the same time?** It does, and puts nothing new on the
  list, so the corrected figures stay off the map until the county uses a new time.
- **Should a file of decisions with no `decision` heading be refused?** One headed `decisions`, or saved
  with semicolons and no quotes, decides nothing and gets no warning.
- **Should `--decide` refuse to read from `published/`?** If an editor fills in checks.csv where it is,
  and one row is refused, the run replaces the file and all that was typed is gone.
- **Are these limits acceptable in a feed without totals?** Peña and Pena are counted as two precincts,
  with nothing to check. A withdrawn batch that's sent again after a count which left it out is never
  added. A ruled-out batch that returns inside a count is published, and is only for review.

### What else was tried, and held
- 81,900 generated nights of a county that always tells the truth, with corrections, cancellations and
  full and partial files. The map always ended on the true figures, with nothing open.
- 32,100 noisy nights with random decisions, some with their files out of order. The three tables added
  up, both leaders' tables matched a separate calculation, and undoing everything gave the tables
  without decisions. Five decisions went amiss. The three that were read are on a withdrawal at the
  time of a release, as in bug 3.
- Names with quotes, commas, slashes, line breaks and formula signs, through a rejection and its undoing.
  Times with fractions, a leap second and the ends of the calendar.
- Files that are cut short, empty, doubled, nested, in other encodings or full of expanding entities.
  Links, standard input, the same file twice, and the desk's own files as input. A `published` that's a
  link stops the run with a reason. A named pipe with no writer is waited for.
- 8,000 batches at one place (4 s), 9,000 decisions in one county (1 s), 2,000 small files (9 s), and
  one file of 100 MB (62 s).

## 2027-01-07, a second review, of dea8bbd

The code is as it was in the first review, so bugs 1 to 4 are still there. Here are four more, worst
first, all seen in the built program. The inputs are written as above.

### 5. Accepting a figure silently rejects a correction that the editor never saw
1. Run a full file of 21:00 with Harbor's count 60/40, and one of 21:10 with 55/40.
2. Fill in `accept` on the one line, "the count fell". That figure is already published.
3. The county sends 21:10 again, now with 55/140, and then a full file of 21:20 with 55/140.

- **Right:** the second 21:10 puts a conflict on the list, and 21:20 publishes 55/140, so that Ben leads
  by 85. That's what happens with `dismiss`, or with no decision. README.md says that on a published
  figure `accept` "just dismisses". By rule 14 a decision never hides different figures that come later,
  and by NOTES.md accepting doesn't cover a conflict with a version that the editor hadn't seen.
- **Seen:** the map keeps 55/40, with Ada leading by 15, for as long as the county repeats 55/140. The
  log has each sending as rejected by that editor. The list to check is empty, and the exit code is 0.
  If the accepted count had been held, the map is the same, even when the totals of 21:20 are 55/140.

### 6. A precinct that reports in batches stays blank after the county puts it back
| Time | Kind | What it has |
|-|-|-|
| 21:00 | full | Hill's count 100/90, Harbor's batches M1 10/40 and M2 20/20, totals 130/150 |
| 21:10 | full | Hill's count 100/90, totals 130/150, so Harbor's withdrawal is held |
| 21:20 | full | The same as 21:00, without the totals |

- **Right:** Harbor has 30/60 again, and Ben leads the county by 20. The newest file withdraws nothing,
  and README.md says that a full file's batches are all there is. Harbor does come back if it reports a
  count of 30/60 in their place, and so does M2 if 21:10 left out only that. NOTES.md blanks a place while
  its count's withdrawal is held, but Harbor never sent a count.
- **Seen:** Harbor is `held` and blank, and Ada leads by 10. The list says of 21:20 that "a full snapshot
  no longer has this count (the county's totals disagree)", though it has every vote and no totals. The
  exit code is 1. It stays so through a later full file with a new batch, and when the totals of 21:20
  run ahead, at 135/150. Totals that agree exactly end it, and so does accepting the withdrawal.

### 7. Dismissing a line puts a rejected typo back on the map
| Time | Kind | What it has |
|-|-|-|
| 21:00 | full | Harbor's batches M1 10/40 and M2 20/20, totals 30/60 |
| 21:10 | full | M1 10/40, totals 30/60, so M2's withdrawal is held |
| 21:20 | partial | M2 200/20, totals 10/40 |

Reject the line for 200/20. The map now has 10/40, the totals agree, and the one line left says "newer
totals agree with what was held", with a blank `sent`. Dismiss that line.

- **Right:** the line leaves the list, and the map stays at 10/40. README.md says that `dismiss` changes
  no figure, and rule 13 keeps a rejected batch off the map.
- **Seen:** the map has 210/60, and the leader goes from Ben by 30 to Ada by 150. decisions.csv says that
  the editor dismissed `Ada 200 / Ben 20`, and that the rejection no longer stands. Only the totals are
  on the list, and the exit code is 1. `accept` on that line gives the same map.

### 8. Every run takes minutes once thousands of one place's batches are held
One precinct, such as a central count of mail, has 10,000 batches of random figures for three candidates.
Send a full file with them all, and then 19 with only the first half. Each has the totals of all 10,000.

- **Right:** a few seconds. With every batch in all twenty files, a run with no new file takes 3 s.
- **Seen:** that run takes 160 s. If only the fourth file is short, with a tenth of the batches, it still
  takes 29 s, though the next file put them all back and nothing is open. Such a short file and its
  mending cost about 1 s with 4,000 batches and half left out, so this needs a very large place.

### Bug 3 also happens to a count
Send full files for Harbor: 60/40 at 21:00 and 6/40 at 21:10, both with totals 60/40, and then 6/40 at
21:20 with a batch M1 1/1 and totals 6/40. Reject the one line, and then the release that takes its
place. The map keeps 6/40 where it should have 60/40, the line stays, and the exit code is 0.

### For the owner to decide
Each of these was tried, and could fairly have been meant.
- **Should a count that's smaller than its own batches be flagged?** Send a count of 60/40, and then a
  full file with that count and a new batch of 100/300. The count is taken to include the batch, which it
  can't. The 400 votes are in no table, log or list, and without totals the exit code is 0.
- **Should a batch that moves to another precinct be flagged?** M1 100/300 for Harbor, and then the same
  for Hill in a partial file, gives the county 200/600. Without totals there's nothing to check.
- **Should a second `--decide` be refused?** With `--decide a.csv --decide b.csv`, only b.csv is read,
  and nothing says so. A second `--desk` also replaces the first.
- **Should totals that catch up release a batch?** M1 and then M2 are both 10/5, and the totals still say
  10/5, so M2 is held, for review. Later totals of 20/10 fit it exactly, but are only reported as differing.
- **Should a run that's waiting for its input hold up the desk?** While one reads a stalled pipe as
  /dev/stdin, other runs wait without a word. Piping one run into another on the same desk hung in three
  tries of six.

### What else was tried, and held
- 3,000 generated nights of a truthful county with one faulty file: a typo, a swap, a conflict, an
  omission or a wipe. Each was run with no editor, and with one who rejects, discards or dismisses. The
  map ended on the true figures, apart from three nights of bug 6.
- 5,000 noisy nights, decided a line at a time as the files arrived. Repeating a decision changed nothing,
  and undoing it, from its own row or from decisions.csv, put the tables back. `agree` was only shown
  with the stated totals. Three nights went amiss, which led to bug 7 and the count in bug 3. On 40,
  passing all the earlier rows again was refused for rows that disagree. The three that were read had an
  `accept` and a later `discard` of its time, as NOTES.md says.
- 150 runs killed at a random moment. `published/` was always all old or all new, and the next run
  finished the job.
- A desk that's copied, or reached through a link. A snapshot in `received/` or a decisions.json that's
  cut short stops the run with a reason. File names that aren't UTF-8, have a line break or are too long,
  and a link to itself. Decisions in UTF-16 or with bare CRs are refused with a reason.
- Decisions on times with microseconds last from run to run. Names that differ by a doubled, no-break or
  zero-width space stay apart, and can be decided.
- 135 candidates in 3,000 precincts, with every count falling (5 s), and 2,000 decisions at one place (2 s).
