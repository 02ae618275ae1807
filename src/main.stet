// auditor --desk FOLDER [--decide FILE] [FILE...]
import cli
import error
import io
import system
import ./archive { Archive }
import ./audit { Audit }
import ./charts
import ./desk { Desk, Table }
import ./docket { Docket }
import ./feed { Unreadable }
import ./reports { Checks }
import ./requests { Request }

// Adds XML snapshots of election returns to a desk, and rebuilds the tables in FOLDER/published.
data Options {
  desk: cli.File,         // the folder that keeps this election's snapshots and tables
  decide: cli.File?,      // a CSV of decisions, such as a copy of checks.csv that's filled in
  files: List<cli.File>,  // new snapshots, in any order
}

Options is cli.Cli {
  desk as "--desk FOLDER", decide as "--decide FILE", files as "FILE"
}

fn tables(audit: Audit, checks: Checks) -> List<Table> {
  [
    Table { file_name: "counties.csv", contents: charts.counties(audit) },
    Table { file_name: "precincts.csv", contents: charts.precincts(audit) },
    Table { file_name: "methods.csv", contents: charts.methods(audit) },
    Table { file_name: "county-leaders.csv", contents: charts.county_leaders(audit) },
    Table { file_name: "precinct-leaders.csv", contents: charts.precinct_leaders(audit) },
    Table { file_name: "snapshots.csv", contents: reports.snapshots(audit) },
    Table { file_name: "corrections.csv", contents: reports.corrections(audit) },
    Table { file_name: "checks.csv", contents: checks.to_csv() },
    Table { file_name: "decisions.csv", contents: reports.decisions(audit) },
  ]
}

// Returns 1 if the tables were published with a problem still open.
fn run(options: Options) -> u8 {
  folder = Desk.open(options.desk.path())
  var refusals = List<Text>()
  for file in options.files {
    folder.receive(file.path()) catch Unreadable(problem) { refusals.push(refuse(file, problem)) }
  }

  var rows = List<Request>()
  if options.decide is some(file) {
    {
      rows = requests.parse(desk.read_given(file.path()))
    } catch Unreadable(problem) {
      refusals.push(refuse(file, problem))
    }
  }

  earlier = folder.decisions()
  var audit = Audit.new()
  var archive = Archive(earlier.map(each => each.subject.race) + rows.map(row => row.race))
  folder.replay((take snapshots) => {
    archive.keep(snapshots)
    audit.apply(snapshots)
  })

  var docket = Docket(archive, audit, earlier)
  if options.decide is some(file) and not rows.is_empty() {
    {
      docket.hear(rows, Clock.now())
      folder.keep(docket.decisions)
    } catch Unreadable(problem) {
      refusals.push(refuse(file, problem))
    }
  }

  docket.apply_to(edit audit)
  checks = Checks(audit, refusals)
  folder.publish(tables(audit, checks))
  io.write_stdout(reports.summary(audit, checks))
  if checks.open_count() > 0 { 1 } else { 0 }
}

// Says why, and returns the same words for the list to check.
fn refuse(file: cli.File, problem: Unreadable) -> Text {
  refusal = "{file.setting()} was refused: {problem.reason}"
  _ = report(1, refusal)
  refusal
}

fn report(exit_code: u8, message: Str) -> u8 {
  io.report(exit_code, "auditor: {system.unquoted_line(message)}")
}

fn main() -> u8 {
  options = cli.read<Options>("auditor") catch e { return cli.report(e) }
  run(options) catch failure {
    match failure {
      io.Error(e) => report(2, "{e}")
      error.Error(e) => report(2, e.operator_message())
    }
  }
}
