# Reviews

## 2027-01-07, of 6b9be5a

Four bugs, all seen in the built program. None is in the leaders' own arithmetic.

In the inputs, every file is for Mayor in Alder on 2026-11-03, in UTC. The method is `mail`, and 10/40
means Ada 10 and Ben 40. To reject a line is to copy it from checks.csv, fill in `reject` and `by`, and
pass it with `--decide`.

### 1. A precinct's votes are in the county's tables, but it has no row in the others
| Time | Kind | What it has |
|-|-|-|
| 21:00 | partial | Hill's count 100/90, Harbor's batch M1 10/40, totals 110/130 |
| 21:10 | partial | Harbor's batch M1 10/60, totals 110/130, so M1 is held |
| 21:20 | full | The contest, with nothing in it |
| 21:30 | partial | Only totals, 110/150, which release M1 |

Reject the two withdrawals of 21:20 before the last file comes.

- **Right:** Harbor has rows with 10/60, and the county has two precincts. By SPEC.md, published totals
  equal the sum of the precinct counts, and by TICKET.md no shape is left without a row. Discarding
  21:20 does give Harbor its row.
- **Seen:** counties.csv has 110/150, `agree`, and 1 of 1 precincts reporting. precincts.csv and
  precinct-leaders.csv have only Hill, at 100/90. So Ben leads the county by 40 while Ada leads its only
  precinct. The exit code is 0, with nothing open.

### 2. Passing the same decisions again rejects a good count that the editor never saw
1. Run a full file of 21:00 with Harbor's count 60/40, and a full file of 21:10 with nothing in the
   contest.
2. Reject the one line, which is Harbor's withdrawal. Its `sent` is blank.
3. The county sends 21:10 again, now with Harbor at 70/95. That's published, and Ben leads by 25.
4. Pass the file of step 2 again, unchanged, as a desk would that keeps one list all night.

- **Right:** 70/95 stays. README.md says that repeating a decision changes nothing. The row rejected a
  withdrawal, and by rule 14 a decision never hides different figures that come later.
- **Seen:** decisions.csv gains a standing `reject` of `Ada 70 / Ben 95`, in the editor's name. The map
  goes back to 60/40, with Ada leading by 20. The list to check is empty, and the exit code is 0.

### 3. A rejected withdrawal is published anyway, and its line can't be rejected
| Time | Kind | What it has |
|-|-|-|
| 21:00 | full | Hill's count 100/90, Harbor's count 10/40, totals 110/130 |
| 21:10 | full | Hill's count 100/90, totals 110/130, so Harbor's withdrawal is held |
| 21:15 | partial | Harbor's batch M1 1/2 |
| 21:20 | full | Hill's count 100/90, Harbor's batch M1 1/2, totals 101/92 |

Reject the one line, which is Harbor's withdrawal at 21:20. In its place comes a line for 21:20 that
says "newer totals agree with what was held". Reject that one too.

- **Right:** the line leaves the list, and Harbor keeps its count, so that Ben leads the county by 21.
  README.md says that what's decided leaves the list, and NOTES.md that rejecting the line for a release
  rejects the sending that was held. A row written by hand for 21:10 does give that answer.
- **Seen:** the second file is taken without a word, and changes nothing. The line stays, the count
  stays withdrawn, and Ada leads by 9, although decisions.csv says that the rejection stands. The exit
  code is 0.

### 4. One hostile file ends the run in a panic, and the good files aren't published
Give a file the DOCTYPE `<!ENTITY a0 "x"><!ENTITY a1 "&a0;">` and so on up to `a100000`, and name a
precinct `&a100000;`. Pass it, and then a good file. A chain of 30,000 is read correctly. No county
would send this by accident.

- **Right:** it's read or refused, and the good file is published. README.md allows a DOCTYPE, and gives
  only the exit codes 0, 1 and 2.
- **Seen:** "The process for src/feed was killed by signal 11", a panic and exit code 101. Nothing is
  published.

### For the owner to decide
Each of these was tried. They follow README.md or NOTES.md, but could put a wrong figure on a map, or
lose an editor's work.
- **Should a rejected typo return when any batch comes?** Reject a count of 7000/95, and let the county
  send it again with a new batch of 1/1. Ada leads by 6,905, and without totals nothing is on the list.
  The same goes for a rejected batch of 900/20 that comes back as a count.
- **Should the county's row show that something is held?** With Hill at 100/90 and Harbor at 10/60, a
  conflict over Harbor's mail count turns the county from Ben to Ada. If Harbor has another method, the
  row still says 2 of 2 reporting and `unchecked`. Likewise a precinct with a held batch says `reported`
  if that method has other votes. Only checks.csv and the exit code tell.
- **Should a wipe take shapes off the map?** A full file with an empty contest leaves that county with no
  row in the county, precinct or leaders' tables, and exits with 0. Rejecting its withdrawals doesn't
  bring back the rows of precincts that hadn't reported. See also the open question in NOTES.md.
- **Should a discard cover a corrected file with the same time?** It does, and puts nothing new on the
  list, so the corrected figures stay off the map until the county uses a new time.
- **Should a file of decisions with no `decision` heading be refused?** One headed `decisions`, or saved
  with semicolons and no quotes, decides nothing and gets no warning.
- **Should `--decide` refuse to read from `published/`?** If an editor fills in checks.csv where it is,
  and one row is refused, the run replaces the file and all that was typed is gone.
- **Are these limits acceptable in a feed without totals?** Peña and Pena are counted as two precincts,
  with nothing to check. A withdrawn batch that's sent again after a count which left it out is never
  added. A ruled-out batch that returns inside a count is published, and is only for review.

### What else was tried, and held
- 81,900 generated nights of a county that always tells the truth, with corrections, cancellations and
  full and partial files. The map always ended on the true figures, with nothing open.
- 32,100 noisy nights with random decisions, some with their files out of order. The three tables added
  up, both leaders' tables matched a separate calculation, and undoing everything gave the tables
  without decisions. Five decisions went amiss. The three that were read are on a withdrawal at the
  time of a release, as in bug 3.
- Names with quotes, commas, slashes, line breaks and formula signs, through a rejection and its undoing.
  Times with fractions, a leap second and the ends of the calendar.
- Files that are cut short, empty, doubled, nested, in other encodings or full of expanding entities.
  Links, standard input, the same file twice, and the desk's own files as input. A `published` that's a
  link stops the run with a reason. A named pipe with no writer is waited for.
- 8,000 batches at one place (4 s), 9,000 decisions in one county (1 s), 2,000 small files (9 s), and
  one file of 100 MB (62 s).
