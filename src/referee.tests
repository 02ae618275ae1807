import ./audit { Audit }
import ./charts
import ./helpers {
  audit_of, batch, by_heading, checks_of, count, full, held_fall, log_of, pair, partial, pick, rows,
  stated, summary_of, total_of, with_cy,
}

// Audits a night that starts with P1 at 100 to 20, and P2 at 50 to 50.
fn after(files: [Text]) -> Audit {
  audit_of(files.list() + [full(0, count("P1", 100, 20) + count("P2", 50, 50))])
}

fn held(files: [Text]) -> List<Text> {
  by_heading(charts.precincts(after(files)))
    .filter(row => pick(row, "status,candidate,votes,percent") == "held,Ada,,")
    .map(row => copy row["precinct"])
}

test "a fall is a correction if the totals fell too, and a contradiction if they didn't" {
  expect total_of(after([partial(1, count("P1", 10, 25) + stated(60, 75))])) == pair(60, 75)

  night = after([partial(1, count("P1", 10, 25) + stated(150, 75))])
  expect total_of(night) == pair(50, 50)
  expect checks_of(night)[0]
    == "open,21:01,P1,mail,,contradiction,the count fell (the county's totals disagree),"
      + "Ada 100 / Ben 20,Ada 10 / Ben 25"
}

test "each kind of mistake is held when it accounts for the mismatch" {
  expect held([full(1, count("P2", 50, 50) + stated(150, 70))]) == ["P1"]
  expect held([partial(1, count("P1", 25, 110) + stated(160, 75))]) == ["P1"]
  expect held([partial(1, count("P1", 200, 40) + stated(150, 70))]) == ["P1"]
}

test "a swap in a first report is found by the totals, and isn't mended" {
  night = [partial(1, count("P3", 10, 70) + count("P4", 8, 9) + stated(228, 89))]
  expect held(night) == ["P3"] and total_of(after(night)) == pair(158, 79)
  expect log_of(after(night))[0].contains("the columns for Ada and Ben are likely swapped")
}

test "a repeated batch is left out, and the place is still published" {
  night: List<Text> = [
    partial(1, batch("A", 30, 10)),
    partial(2, batch("B", 30, 10) + stated(180, 80)),
  ]
  expect total_of(after(night)) == pair(180, 80)
  expect checks_of(after(night)).map(row => row.starts_with("review,21:02,P1,mail,B,contradiction"))
    == [true]
  expect total_of(after(night + [partial(3, batch("B", 30, 10))])) == pair(180, 80)
  expect total_of(after(night + [partial(3, batch("B", 30, 10) + stated(210, 90))]))
    == pair(210, 90)
}

test "several mistakes are held together, or one is picked out" {
  falls = count("P1", 90, 20) + count("P2", 50, 47)
  expect held([partial(1, falls + stated(150, 70))]) == ["P1", "P2"]
  expect held([partial(1, falls + stated(140, 70))]) == ["P2"]
}

test "nothing is held on a guess" {
  expect held([partial(1, count("P1", 90, 20) + stated(151, 70))]) == []
  expect held([partial(1, count("P1", 90, 20) + count("P2", 40, 50) + stated(140, 70))]) == []
  expect held([partial(1, count("P3", 10, 70) + count("P4", 20, 80) + stated(240, 160))]) == []
  expect held([partial(1, count("P1", 90, 20) + stated(150, 70) + stated(140, 70))]) == []

  // Exchanging these would make Ada's count fall, so the totals are more likely at fault.
  expect held([partial(1, count("P1", 110, 25) + stated(75, 160))]) == []
}

test "a hold outlasts the same figures, and ends with other figures or totals that agree" {
  wrong = partial(1, count("P3", 10, 70) + stated(220, 80))
  expect held([wrong, partial(2, count("P3", 10, 70) + each("", stated(1, 1)))]) == ["P3"]
  expect held([wrong, partial(2, batch("A", 1, 1, "P3"))]) == ["P3"]
  expect total_of(after([wrong, partial(2, count("P3", 70, 10))])) == pair(220, 80)
  expect checks_of(after([wrong, partial(2, count("P3", 10, 70) + stated(160, 140))])) == []
}

const released = "correction,newer totals agree with what was held"

test "later totals that fit a held count release it" {
  audit = audit_of(held_fall + [partial(20, count("P2", 10, 12) + stated(60, 97))])
  expect total_of(audit) == pair(60, 97)
  expect summary_of(audit)
    == "2 new counts, 1 correction, 2 contradictions, 0 repeats. To check: 0 open, 1 to review."
  expect log_of(audit)
    == log_of(audit_of(held_fall)) + ["21:20,P1,mail,,{released},Ada 60 / Ben 85,Ada 50 / Ben 85"]
  expect rows(charts.methods(audit))[0] == "P1,mail,reported,2020-11-03T21:20:00Z,Ada,50,37.04"
}

test "totals that are one vote out release nothing" {
  audit = audit_of(held_fall + [partial(20, count("P2", 10, 12) + stated(61, 97))])
  expect total_of(audit) == pair(10, 12)
  expect summary_of(audit)
    == "2 new counts, 0 corrections, 3 contradictions, 0 repeats. To check: 2 open, 0 to review."
}

test "a released count keeps the batches that came after it" {
  audit = audit_of(held_fall + [partial(15, batch("M-1", 4, 9)), partial(20, stated(54, 94))])
  expect total_of(audit) == pair(54, 94)
  expect summary_of(audit)
    == "2 new counts, 1 correction, 2 contradictions, 0 repeats. To check: 0 open, 1 to review."
}

const held_revision: List<Text> = [
  partial(0, batch("M-1", 60, 85) + stated(60, 85)),
  partial(10, batch("M-1", 58, 85) + stated(60, 85)),
]

test "later totals that fit a held batch release it" {
  audit = audit_of(held_revision + [partial(20, stated(58, 85))])
  expect total_of(audit) == pair(58, 85)
  expect summary_of(audit)
    == "1 new count, 1 correction, 2 contradictions, 0 repeats. To check: 0 open, 1 to review."
}

test "later totals release the withdrawal of a count or a batch" {
  (first, id) = each((count("P1", 30, 20), ""), (batch("B", 30, 20), "B"))
  listed = batch("A", 60, 85)
  night: List<Text> = [partial(0, first), partial(5, listed), full(10, listed + stated(90, 105))]
  audit =
    audit_of(night + [each(partial(20, stated(60, 85)), partial(20, listed + stated(60, 85)))])
  expect total_of(audit) == pair(60, 85)
  expect checks_of(audit) == ["review,21:20,P1,mail,{id},{released},Ada 30 / Ben 20,"]

  again = audit_of(night + [full(20, listed + stated(60, 85))])
  expect total_of(again) == pair(60, 85) and checks_of(again).size == 1
}

test "a released withdrawal keeps a batch of that count's that was sent again" {
  night: List<Text> = [
    partial(0, count("P1", 90, 105) + batch("A", 60, 85)),
    full(5, stated(90, 105)),
    partial(each(10, 20), batch("A", 60, 85)),
    partial(20, stated(60, 85)),
    partial(30, batch("A", 60, 85)),
  ]

  expect total_of(audit_of(night)) == pair(60, 85) and checks_of(audit_of(night)).size == 1
}

test "holds are released all together or not at all, and none twice" {
  both = partial(1, count("P1", 90, 20) + count("P2", 50, 47) + stated(150, 70))
  expect held([both, partial(2, each(stated(140, 70), stated(90, 20)))]) == ["P1", "P2"]
  expect held([both, partial(2, stated(140, 67)), partial(2, stated(140, 68))]) == ["P1", "P2"]

  (resent, releases) = each(("", 2), (count("P1", 90, 20), 1))
  audit = after([both, partial(2, resent + stated(140, 67))])
  expect total_of(audit) == pair(140, 67) and audit.count(:correction) == 2
  expect log_of(audit).count(line => line.contains(released)) == releases
}

test "totals don't end a hold for different figures with one time" {
  tied = partial(1, count("P1", 90, 20) + count("P1", 91, 20))
  expect held([tied, partial(2, each(stated(140, 70), stated(50, 50)))]) == ["P1"]

  // Such a place has no accepted count, so it's no part of the sums that release the others.
  fall = partial(2, count("P2", 50, 47) + stated(150, 70))
  expect held([tied, fall, partial(3, stated(150, 67))]) == ["P1", "P2"]
  expect held([tied, fall, partial(3, stated(50, 47))]) == ["P1"]

  // Nor can those sums confirm a batch there.
  revised = [partial(2, batch("A", 9, 9)), partial(3, batch("A", 8, 9) + stated(159, 79))]
  expect after(revised.list() + [tied, partial(4, stated(50, 50))]).count(:correction) == 0
  others = [
    partial(4, count("P2", 50, 47) + stated(150, 70)),
    partial(5, batch("A", 8, 9) + stated(50, 47)),
  ]
  expect log_of(after(revised.list() + [tied] + others.list()))
      .filter(line => line.contains(",correction,"))
    == ["21:05,P2,mail,,{released},Ada 50 / Ben 50,Ada 50 / Ben 47"]
}

test "a batch that the totals have agreed without isn't released, and holds nothing up" {
  night: List<Text> = [
    partial(1, batch("A", 30, 10)),
    partial(2, batch("B", 30, 10) + stated(180, 80)),
  ]

  expect total_of(after(night + [partial(3, stated(210, 90))])) == pair(180, 80)
  fall = partial(3, count("P2", 50, 47) + stated(180, 80))
  expect total_of(after(night + [fall, partial(4, stated(180, 77))])) == pair(180, 77)
}

test "a held batch isn't released once a full snapshot has left it out" {
  later = [full(20, batch("M-2", 1, 1)), partial(each(20, 30), stated(59, 86))]
  expect total_of(audit_of(held_revision + later.list())) == pair(1, 1)
}

test "a released count that's then added again is flagged" {
  night = [partial(1, count("P3", 10, 70) + stated(220, 80)), partial(2, stated(160, 140))]
  expect checks_of(after(night.list() + [partial(3, count("P3", 20, 140))]))[0]
    .contains("likely a repeated batch")
}

test "figures that were ruled out stay held when they come again with a 0 added" {
  fall = audit_of(held_fall + [partial(20, with_cy(count("P1", 50, 85), 0))])
  revision = audit_of(held_revision + [partial(20, with_cy(batch("M-1", 58, 85), 0))])
  expect total_of(fall).is_empty() and total_of(revision).is_empty()
}

test "totals that differ only by a 0 don't disagree with each other" {
  totals = stated(150, 70) + with_cy(stated(150, 70), 0)
  expect held([partial(1, count("P1", 90, 20) + totals)]) == ["P1"]
}

test "a count that was ruled out stays held, even once batches have made up the difference" {
  night: List<Text> = [
    partial(0, count("P1", 10, 10)),
    partial(5, count("P1", 20, 20) + stated(10, 10)),
    partial(10, batch("A", 10, 10)),
  ]

  expect total_of(audit_of(night + [partial(15, count("P1", 20, 20))])).is_empty()
  confirmed = audit_of(night + [partial(15, count("P1", 20, 20) + stated(20, 20))])
  expect total_of(confirmed) == pair(20, 20)
  expect not checks_of(confirmed).any(row => row.starts_with("open"))
}

test "a count that was ruled out is held again if it comes back after its hold has ended" {
  between = each(
    partial(20, count("P1", 60, 85) + stated(60, 85)),
    partial(20, count("P1", 60, 85) + count("P1", 50, 85)),
    full(20, ""),
  )

  night = held_fall + [between, partial(30, count("P1", 50, 85))]
  expect rows(charts.precincts(audit_of(night))) == ["P1,held,Ada,,", "P1,held,Ben,,"]
  expect total_of(audit_of(night + [partial(40, stated(50, 85))])) == pair(50, 85)
}

test "a batch that was ruled out stays out after a count has come and gone" {
  both = batch("A", 30, 10) + batch("B", 30, 10)
  night: List<Text> = [partial(0, both + stated(30, 10)), full(5, count("P1", 30, 10))]
  expect total_of(audit_of(night + [full(10, both)])) == pair(30, 10)
  expect total_of(audit_of(night + [full(10, both + stated(60, 20))])) == pair(60, 20)
}

test "figures that totals have since agreed with are no longer ruled out" {
  (night, figures, totals) = each(
    (held_fall, count("P1", 50, 85), stated(50, 85)),
    (held_revision, batch("M-1", 58, 85), stated(58, 85)),
  )

  confirmed = night + [partial(20, each("", figures) + totals)]
  expect total_of(audit_of(confirmed + [full(30, ""), partial(40, figures)]))
    == total_of(audit_of(confirmed))
}

test "a batch that's held is still judged against its last accepted figures" {
  hold = each(held_revision[1], partial(10, batch("M-1", 58, 85) + batch("M-1", 59, 85)))
  night: List<Text> = [held_revision[0], hold]
  lower = audit_of(night + [partial(20, batch("M-1", 6, 85))])
  expect log_of(lower).last()
    == "21:20,P1,mail,M-1,correction,the batch was sent again with other figures,"
      + "Ada 60 / Ben 85,Ada 6 / Ben 85"
  expect total_of(audit_of(night + [partial(20, batch("M-1", 6, 85) + stated(60, 85))])).is_empty()

  gone = audit_of(night + [full(20, batch("M-2", 1, 1))])
  expect log_of(gone).last()
    == "21:20,P1,mail,M-1,correction,a full snapshot no longer has this batch,Ada 60 / Ben 85,"
}

test "a count can't fall unnoticed by way of a batch that's held" {
  expect log_of(audit_of(held_revision + [full(20, count("P1", 6, 85))])).last()
    == "21:20,P1,mail,,correction,the count fell,Ada 60 / Ben 85,Ada 6 / Ben 85"
  expect total_of(audit_of(held_revision + [full(20, count("P1", 58, 85) + stated(60, 85))]))
    .is_empty()
}

test "a held batch that's listed again doesn't hide another mistake from the totals" {
  night: List<Text> = [
    partial(1, batch("A", 60, 85)),
    partial(2, batch("A", 58, 85) + stated(210, 155)),
    partial(3, batch("A", 58, 85) + count("P2", 50, 47) + stated(210, 155)),
  ]

  expect held(night) == ["P2"]
}
