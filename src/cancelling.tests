// A partial file cancels a batch by sending it with zeros.
import sim
import ./charts
import ./helpers {
  audit_of, batch, checks_of, count, full, in_any_order, log_of, pair, partial, precinct, rows,
  stated, summary_of, tables_of, total_of,
}
import ./nights { Figures, KnownRace, Report, Section, Spot, batch_ids, run, totals_for }
import ./reports

const two_batches: Text = partial(0, batch("M-1", 60, 85) + batch("M-2", 30, 10))

test "a batch of zeros withdraws that batch" {
  audit = audit_of([two_batches, partial(10, batch("M-2", 0, 0) + each(stated(60, 85), ""))])
  expect total_of(audit) == pair(60, 85)
  expect summary_of(audit)
    == "2 new counts, 1 correction, 0 contradictions, 0 repeats. To check: 0 open, 1 to review."
  expect log_of(audit)
    == ["21:10,P1,mail,M-2,correction,the batch was sent with zeros,Ada 30 / Ben 10,"]
}

test "a place whose only batch is cancelled is blank, and more zeros are ignored" {
  audit = audit_of([
    partial(0, batch("M-1", 60, 85)),
    partial(10, batch("M-1", 0, 0)),
    partial(20, batch("M-1", 0, 0) + batch("M-9", 0, 0)),
  ])

  expect rows(charts.counties(audit)) == ["1,0,unchecked,Ada,,", "1,0,unchecked,Ben,,"]
  expect summary_of(audit)
    == "1 new count, 1 correction, 0 contradictions, 0 repeats. To check: 0 open, 1 to review."
}

test "zeros for a batch that a count includes are a contradiction that changes no figure" {
  audit = audit_of([
    partial(0, batch("M-1", 60, 85)),
    partial(10, count("P1", 60, 85)),
    partial(20, batch("M-1", 0, 0)),
  ])

  expect total_of(audit) == pair(60, 85)
  expect summary_of(audit)
    == "1 new count, 0 corrections, 1 contradiction, 0 repeats. To check: 1 open, 0 to review."
  expect log_of(audit) == [
    "21:20,P1,mail,M-1,contradiction,the batch was sent with zeros after a count included it,"
      + "Ada 60 / Ben 85,",
  ]
}

test "the totals can rule a cancellation out, and later ones release it" {
  night: List<Text> = [two_batches, partial(10, batch("M-2", 0, 0) + stated(90, 95))]
  expect total_of(audit_of(night)) == pair(60, 85)
  expect checks_of(audit_of(night))[0].starts_with(
    "open,21:10,P1,mail,M-2,contradiction,the batch was sent with zeros (the county's totals"
  )

  released = audit_of(night + [partial(20, each("", batch("M-2", 0, 0)) + stated(60, 85))])
  expect checks_of(released) == [
    "review,21:20,P1,mail,M-2,correction,newer totals agree with what was held,Ada 30 / Ben 10,",
  ]
  back = audit_of(night + [partial(20, batch("M-2", 30, 10))])
  expect total_of(back) == pair(90, 95)
}

test "zeros that came too late leave no figures behind once the count is withdrawn" {
  audit = audit_of([
    partial(0, count("P1", 90, 95) + batch("M-2", 30, 10)),
    full(10, stated(90, 95)),
    partial(20, batch("M-2", 0, 0)),
    partial(30, stated(0, 0)),
    partial(40, count("P1", 20, 5)),
  ])

  expect total_of(audit) == pair(20, 5)
  expect checks_of(audit)
    == ["review,21:30,P1,mail,,correction,newer totals agree with what was held,Ada 90 / Ben 95,"]
}

test "zeros are ignored if their own totals release the withdrawal of their batch" {
  start: List<Text> = [
    partial(0, count("P1", 90, 95) + batch("M-2", 30, 10)),
    full(10, stated(90, 95)),
  ]
  night = start + each(
    [partial(20, batch("M-2", 0, 0)), partial(30, stated(0, 0))].list(),
    [
      partial(15, batch("M-2", 30, 10)),
      full(20, batch("M-3", 1, 1) + stated(121, 106)),
      partial(30, stated(1, 1)),
    ].list(),
  )

  expect log_of(audit_of(night)).any(line => line.contains("newer totals agree"))
  expect tables_of(audit_of(night + [partial(30, batch("M-2", 0, 0))]))
    == tables_of(audit_of(night))
}

test "a held batch isn't released once it has been cancelled" {
  audit = audit_of([
    partial(0, batch("M-1", 85, 60) + stated(60, 85)),
    partial(10, batch("M-1", 0, 0)),
    partial(each(10, 20), stated(85, 60)),
  ])

  expect total_of(audit).is_empty()
}

test "a cancelled batch is a new count when it's sent again, under its own id or another" {
  (minute, id) = each((20, "M-2"), (10, "M-3"))
  audit =
    audit_of([two_batches, partial(10, batch("M-2", 0, 0)), partial(minute, batch(id, 30, 10))])
  expect total_of(audit) == pair(90, 95)
  expect summary_of(audit)
    == "3 new counts, 1 correction, 0 contradictions, 0 repeats. To check: 0 open, 1 to review."
}

test "zeros that cancel nothing leave every table as it would be without them" {
  (zeros, others) = each(
    (batch("M-9", 0, 0), partial(10, "")),
    (batch("m-2", 0, 0), partial(10, "")),
    (precinct("P1", "<batch id='M-2' method='mail'/>") + count("P1", 0, 0), partial(10, "")),
    (batch("M-2", 0, 0), partial(10, count("P1", 90, 95))),
    (batch("M-2", 0, 0), partial(10, batch("M-2", 30, 10))),
    (batch("M-2", 0, 0), full(10, batch("M-1", 60, 85))),
  )

  expect tables_of(audit_of([two_batches, others, partial(10, zeros)]))
    == tables_of(audit_of([two_batches, others]))
}

test "a cancellation finds its batch in any spelling of the place" {
  audit = audit_of([two_batches, partial(10, batch("M-2", 0, 0, "p1").replace("mail", "MAIL"))])
  expect total_of(audit) == pair(60, 85)
}

const race = KnownRace.alder_mayor
const spot = Spot { ward: "north", method: "mail" }

// Makes up partial files that have only batches, for one place.
fn batches_until(end: Int) -> List<Section> {
  var night = List<Section>()
  for minute in 0..end {
    var section = Section { minute, race }
    for _ in 0..Sim.below(3) {
      figures: Figures = [sim.one_of([30, 10, 8]), sim.one_of([10, 30]), none]
      section.reports.push(Report { spot, id: sim.one_of(batch_ids), figures })
    }

    section.totals = totals_for(night, section)
    night.push(section)
  }

  night
}

type Length = Int where 1 <= it <= 6

test "zeros do all that a full file would by leaving their batches out" (length: Length) {
  for _ in 0..10 {
    night = batches_until(length)
    fresh = Report { spot, id: "new", figures: [30, 10, none] }
    zeros = batch_ids.map(id => Report { spot, id, figures: [0, 0, none] })
    var by_full = Section { minute: length, race, is_full: true, reports: [fresh] }
    by_full.totals = totals_for(night, by_full)
    by_zeros = Section { ..by_full, is_full: false, reports: zeros + [fresh] }

    // Later totals may fit what was there before, or what's left, or both together.
    sums = [nights.sums_as_sent(night, race, length), fresh.figures]
    later = Section {
      minute: length + 1,
      race,
      totals: nights.added_up(sums.filter(_ => Sim.below(2) == 0)),
    }

    expected = tables_of(run(night + [by_full, later])).map(text => {
      text.replace("a full snapshot no longer has this batch", "the batch was sent with zeros")
    })

    expect in_any_order(tables_of(run(night + [by_zeros, later]))) == in_any_order(expected)
  }
}

// What the tables say of that place since this minute, and all that's held there.
fn outcome_at_spot(night: [Section], minute: Int) -> List<Text> {
  audit = run(night)
  shown =
    rows(charts.methods(audit)).filter(row => row.starts_with("north,") and not row.ends_with(",,"))
  lines = (log_of(audit) + checks_of(audit)).filter(line => line.contains(",north,")).map(line => {
    line.replace("the batch was sent with zeros", "a full snapshot no longer has this batch")
  })

  holds = lines.filter(line => line.starts_with("open,") and line.contains("no longer has"))
  since = lines.filter(line => line.contains("21:0{minute},") or line.contains("21:0{minute + 1},"))
  shown + (holds + since).sorted() + rows(reports.snapshots(audit)).last_items(2).list()
}

test "a held withdrawal of batches alone ends as if each batch's had been held" (length: Length) {
  set_time_limit(120s)
  for _ in 0..20 {
    // Zeros hold each batch's withdrawal by itself.
    night = batches_until(length)
    stale = Section { minute: length, race, totals: nights.sums_as_sent(night, race, length) }
    whole = night + [Section { ..stale, is_full: true }]
    zeros = batch_ids.map(id => Report { spot, id, figures: [0, 0, none] })
    each_alone = night + [Section { ..stale, reports: zeros }]
    held = checks_of(run(each_alone)).filter(line => line.contains(",north,mail,"))
    if not charts.methods(run(whole)).contains(",held,")
        or not held
          .filter(line => line.starts_with("open,"))
          .all(line => line.contains("with zeros (")) {
      continue
    }

    var back = Section { minute: length + 1, race, is_full: true }
    for id in batch_ids.filter(_ => Sim.below(3) > 0) {
      sent = night.flat_map(section => section.reports).filter(report => report.id == id)
      back.reports.push(sim.one_of(sent + [Report { spot, id, figures: [8, 9, none] }]))
    }

    if back.reports == [] { continue }
    back.totals = totals_for(night, back)
    var later = Section { minute: length + 2, race }
    later.totals = totals_for(night + [back], later)
    expect outcome_at_spot(whole + [back, later], length + 1)
      == outcome_at_spot(each_alone + [back, later], length + 1)
  }
}
