// Each test is a small election night, from its XML to what an editor reads.
import ./charts
import ./helpers {
  audit_of, brief, checks_csv, checks_of, columns, count, full, log_of, pair, partial, precinct,
  rows, total_of,
}
import ./reports

test "counts that rise or stand still need no attention" {
  audit = audit_of([
    full(0, count("P1", 10, 5) + count("P2", 0, 0)),
    full(5, count("P1", 10, 5) + count("P2", 4, 4)),
    partial(9, count("P1", 10, 6)),
  ])

  expect log_of(audit) == [] and checks_of(audit) == []
  expect audit.count(:new_count) == 3
}

test "a count that fell is a correction, even if the precinct's sum rose" {
  audit = audit_of([full(0, count("P1", 100, 5)), partial(5, count("P1", 99, 50))])
  line = "21:05,P1,mail,,correction,the count fell,Ada 100 / Ben 5,Ada 99 / Ben 50"
  expect total_of(audit) == pair(99, 50)
  expect log_of(audit) == [line] and checks_of(audit) == ["review,{line}"]
  expect rows(reports.snapshots(audit))
    == ["2020-11-03T21:00:00Z,1,0,0,0", "2020-11-03T21:05:00Z,0,1,0,0"]
}

test "a count that goes back to zeros is withdrawn, and logged once" {
  gone = each("", precinct("P1"), count("P1", 0, 0))
  audit = audit_of([full(0, count("P1", 7, 5)), full(5, gone), full(9, gone)])
  expect total_of(audit).is_empty()
  expect log_of(audit)
    == ["21:05,P1,mail,,correction,a full snapshot no longer has this count,Ada 7 / Ben 5,"]
}

test "different counts with one time are held until a newer one comes" {
  tied = [full(0, count("P1", 1, 1)), partial(5, count("P1", 7, 5)), partial(5, count("P1", 8, 5))]
  audit = audit_of(tied)
  problem =
    "21:05,P1,mail,,contradiction,different figures were sent with the same time,Ada 1 / Ben 1"
  expect checks_of(audit) == ["open,{problem},Ada 7 / Ben 5", "open,{problem},Ada 8 / Ben 5"]
  expect rows(charts.precincts(audit)) == ["P1,held,Ada,,", "P1,held,Ben,,"]

  settled = audit_of(tied.list() + [partial(9, count("P1", 7, 5))])
  expect total_of(settled) == pair(7, 5)
  expect checks_of(settled) == [] and log_of(settled) == log_of(audit)
}

test "files with one time that agree are combined" {
  audit = audit_of([
    full(0, count("P1", 7, 5) + count("P2", 0, 0)),
    partial(0, count("P1", 7, 5) + count("P2", 1, 1)),
  ])

  expect total_of(audit) == pair(8, 6) and log_of(audit) == []
}

test "the log is oldest first, and the list to check is newest first" {
  audit = audit_of([
    full(0, count("P1", 9, 1) + count("P2", 9, 1)),
    partial(5, count("P2", 8, 1)),
    partial(9, count("P1", 8, 1)),
  ])

  expect columns(brief(reports.corrections(audit)), "time,precinct") == ["21:05,P2", "21:09,P1"]
  expect columns(brief(checks_csv(audit)), "time,precinct") == ["21:09,P1", "21:05,P2"]
}

test "the list ends with three empty columns for an editor" {
  checks = reports.Checks(audit_of([]), ["x.xml was refused"])
  expect checks.to_csv().lines() == [
    "state,time,contest,county,precinct,method,batch,kind,problem,accepted,sent,decision,by,note",
    "open,,,,,,,refused file,x.xml was refused,,,,,",
  ]
}
