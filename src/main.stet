// auditor --desk FOLDER [FILE...]
import cli
import error
import io
import system
import ./audit { Audit }
import ./charts
import ./desk { Desk, Table }
import ./feed { Unreadable }

// Adds XML snapshots of election returns to a desk, and rebuilds the tables in FOLDER/published.
data Options {
  desk: cli.File,         // the folder that keeps this election's snapshots and tables
  files: List<cli.File>,  // new snapshots, in any order
}

Options is cli.Cli { desk as "--desk FOLDER", files as "FILE" }

fn tables(audit: Audit) -> List<Table> {
  [
    Table { file_name: "counties.csv", contents: charts.counties(audit) },
    Table { file_name: "precincts.csv", contents: charts.precincts(audit) },
    Table { file_name: "methods.csv", contents: charts.methods(audit) },
  ]
}

fn run(options: Options) -> u8 {
  folder = Desk.open(options.desk.path())
  var exit_code: u8 = 0
  for file in options.files {
    folder.receive(file.path()) catch Unreadable(problem) {
      exit_code = report(1, "{file.setting()} was refused: {problem.reason}")
    }
  }

  var audit = Audit.new()
  folder.replay((take snapshots) => audit.apply(snapshots))
  folder.publish(tables(audit))
  exit_code
}

fn report(exit_code: u8, message: Str) -> u8 {
  io.report(exit_code, "auditor: {system.unquoted_line(message)}")
}

fn main() -> u8 {
  options = cli.read<Options>("auditor") catch e { return cli.report(e) }
  run(options) catch failure {
    match failure {
      io.Error(e) => report(2, "{e}")
      error.Error(e) => report(2, e.operator_message())
    }
  }
}
