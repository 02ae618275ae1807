// The tables that editors read: what changed, and what to check.
import ./audit { Audit }
import ./change { Change, Verdict }
import ./sheet
import ./snapshot { Race }
import ./totals { Mismatch }

// A row of the correction log, or of the list to check.
data Line {
  time: Moment,
  race: Race,
  precinct: Text = "",
  method: Text = "",
  batch: Text = "",
  verdict: Verdict,
  problem: Text,
  accepted: Text,
  sent: Text,
}

const line_columns = "time,contest,county,precinct,method,batch,kind,problem,accepted,sent"

fn Line.cells(self) -> List<Text> {
  [
    sheet.time_cell(@time),
    @race.contest,
    @race.county,
    @precinct,
    @method,
    @batch,
    @verdict.label,
    @problem,
    @accepted,
    @sent,
  ]
}

fn line_for(race: Race, finding: Change) -> Line {
  issue = finding.issue else panic("only a change with an issue is reported")
  Line {
    time: finding.time,
    race,
    precinct: finding.place.precinct,
    method: finding.place.method,
    batch: if finding.part is :batch(id) { id } else { "" },
    verdict: finding.verdict,
    problem: issue.describe()
      + if finding.is_ruled_out { " (the county's totals disagree)" } else { "" },
    accepted: finding.before.describe(),
    sent: finding.sent.describe(),
  }
}

fn line_for_totals(race: Race, mismatch: Mismatch) -> Line {
  Line {
    time: mismatch.time,
    race,
    verdict: :contradiction,
    problem: mismatch.describe(),
    accepted: mismatch.accepted.describe(),
    sent: mismatch.stated.describe(),
  }
}

// Everything that wasn't a new count, oldest first.
pub fn corrections(audit: Audit) -> Text {
  var lines = List<Line>()
  for race in audit.sorted_races() {
    canvass = audit.races[race]
    for finding in canvass.findings {
      if finding.verdict != :new_count { lines.push(line_for(race, finding)) }
    }

    for mismatch in canvass.mismatches { lines.push(line_for_totals(race, mismatch)) }
    for (time, by) in canvass.discards {
      problem = "everything sent at this time was discarded by {by}"
      lines.push(Line { time, race, verdict: :contradiction, problem, accepted: "", sent: "" })
    }
  }

  lines.sort_by(line => line.time)
  var out = sheet.with_header(line_columns)
  for line in lines { out.write_row(line.cells()) }
  out.take_text()
}

// What an editor should look at. Each list of lines is newest first.
pub type Checks {
  refusals: List<Text>,  // about this run's files
  open: List<Line>,      // contradictions that still stand
  // doubtful figures that were accepted, and batches that the totals agree without
  review: List<Line>,
}

pub fn Checks.new(audit: Audit, take refusals: List<Text>) -> Checks {
  var open = List<Line>(), review = List<Line>()
  for race in audit.sorted_races() {
    canvass = audit.races[race]
    for hold in canvass.holds() {
      if canvass.dismissed.cover(hold.change) { continue }
      edit lines = if canvass.is_open(hold) { open } else { review }
      lines.push(line_for(race, hold.change))
    }

    if canvass.agreement is :differs(mismatches) {
      for mismatch in mismatches {
        if canvass.dismissed.mismatches.has(mismatch) { continue }
        open.push(line_for_totals(race, mismatch))
      }
    }

    for finding in canvass.findings {
      if finding.is_proposal() and not canvass.dismissed.cover(finding) {
        review.push(line_for(race, finding))
      }
    }
  }

  open.sort_with((a, b) => a.time > b.time)
  review.sort_with((a, b) => a.time > b.time)
  Checks { refusals, open, review }
}

pub fn Checks.open_count(self) -> Int { @refusals.size + @open.size }

// The last three columns are for an editor to fill in.
pub fn Checks.to_csv(self) -> Text {
  var out = sheet.with_header("state,{line_columns},decision,by,note")
  for refusal in @refusals {
    out.write_row(["open", "", "", "", "", "", "", "refused file", refusal, "", "", "", "", ""])
  }

  for (state, lines) in [("open", @open[..]), ("review", @review[..])] {
    for line in lines {
      out.write_cell(state)
      for cell in line.cells() { out.write_cell(cell) }
      for _ in 0..3 { out.write_cell("") }
      out.end_row()
    }
  }

  out.take_text()
}

// What each snapshot brought to each race.
pub fn snapshots(audit: Audit) -> Text {
  var out = sheet.with_header("contest,county,time,new_counts,corrections,contradictions,repeats")
  for race in audit.sorted_races() {
    for round in audit.races[race].rounds {
      start: List<Text> = [race.contest, race.county, sheet.time_cell(round.time)]
      out.write_row(start + counted.map(verdict => "{round.verdicts.get(verdict) else 0}"))
    }
  }

  out.take_text()
}

// Its first columns are those of a file of decisions, so a row can be sent back to undo it.
pub fn decisions(audit: Audit) -> Text {
  var out = sheet.with_header(
    "time,contest,county,precinct,method,batch,sent,decision,by,note,decided_at,stands"
  )

  for (taken, stands) in audit.record {
    subject = taken.subject
    row: List<Text> = [
      sheet.time_cell(subject.time),
      subject.race.contest,
      subject.race.county,
      subject.item?.place.precinct else "",
      subject.item?.place.method else "",
      if subject.item?.part is some(:batch(id)) { id } else { "" },
      subject.sent.describe(),
      taken.action.name,
      taken.by,
      taken.note,
      sheet.time_cell(taken.decided_at),
      if stands { "yes" } else { "no" },
    ]
    out.write_row(row)
  }

  out.take_text()
}

const counted: List<Verdict> = [:new_count, :correction, :contradiction, :repeat]

pub fn summary(audit: Audit, checks: Checks) -> Text {
  to_check = "To check: {checks.open_count()} open, {checks.review.size} to review."
  as_of = audit.as_of else return "No snapshots yet.\n{to_check}\n"
  amounts =
    counted.map(verdict => audit.count(verdict).with_noun(verdict.label, "{verdict.label}s"))
  standing = audit.record.count(((_, stands)) => stands)
  decided = if standing == 0 { "" } else { "Decisions: {standing}.\n" }
  "As of {sheet.time_cell(as_of)}: {amounts.join(", ")}.\n{to_check}\n{decided}"
}
