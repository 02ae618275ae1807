// auditor --desk FOLDER [FILE...]
import cli
import error
import io
import system
import ./audit { Audit }
import ./charts
import ./desk { Desk, Table }
import ./feed { Unreadable }
import ./reports { Checks }

// Adds XML snapshots of election returns to a desk, and rebuilds the tables in FOLDER/published.
data Options {
  desk: cli.File,         // the folder that keeps this election's snapshots and tables
  files: List<cli.File>,  // new snapshots, in any order
}

Options is cli.Cli { desk as "--desk FOLDER", files as "FILE" }

fn tables(audit: Audit, checks: Checks) -> List<Table> {
  [
    Table { file_name: "counties.csv", contents: charts.counties(audit) },
    Table { file_name: "precincts.csv", contents: charts.precincts(audit) },
    Table { file_name: "methods.csv", contents: charts.methods(audit) },
    Table { file_name: "snapshots.csv", contents: reports.snapshots(audit) },
    Table { file_name: "corrections.csv", contents: reports.corrections(audit) },
    Table { file_name: "checks.csv", contents: checks.to_csv() },
  ]
}

// Returns 1 if the tables were published with a problem still open.
fn run(options: Options) -> u8 {
  folder = Desk.open(options.desk.path())
  var refusals = List<Text>()
  for file in options.files {
    folder.receive(file.path()) catch Unreadable(problem) {
      refusal = "{file.setting()} was refused: {problem.reason}"
      _ = report(1, refusal)
      refusals.push(refusal)
    }
  }

  var audit = Audit.new()
  folder.replay((take snapshots) => audit.apply(snapshots))
  checks = Checks(audit, refusals)
  folder.publish(tables(audit, checks))
  io.write_stdout(reports.summary(audit, checks))
  if checks.open_count() > 0 { 1 } else { 0 }
}

fn report(exit_code: u8, message: Str) -> u8 {
  io.report(exit_code, "auditor: {system.unquoted_line(message)}")
}

fn main() -> u8 {
  options = cli.read<Options>("auditor") catch e { return cli.report(e) }
  run(options) catch failure {
    match failure {
      io.Error(e) => report(2, "{e}")
      error.Error(e) => report(2, e.operator_message())
    }
  }
}
