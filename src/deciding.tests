// What the tests of decisions share.
import ./archive { Archive }
import ./audit { Audit }
import ./decision { Decision }
import ./docket { Docket }
import ./feed { Unreadable }
import ./helpers { at, brief, columns, replayed }
import ./reports
import ./requests

// A desk in memory, which a test runs again and again.
pub data Run { audit: Audit, decisions: List<Decision> = [], refusal: Text? = none }

// Audits these feed files with the decisions so far, and then those in this CSV.
pub fn run_with(files: [Text], earlier: [Decision], text: Str = "") -> Run {
  rows = requests.parse(text)
  var kept = Archive(earlier.map(each => each.subject.race) + rows.map(row => row.race))
  var audit = Audit.new()
  for snapshots in replayed(files) {
    kept.keep(snapshots)
    audit.apply(snapshots)
  }

  var decided = Docket(kept, audit, earlier.list()), refusal: Text? = none
  decided.hear(rows, at(59)) catch Unreadable(problem) { refusal = problem.reason }
  decided.apply_to(edit audit)
  Run { audit, decisions: decided.decisions, refusal }
}

// Gives each of these files of rows to a run of its own.
pub fn runs(files: [Text], decisions: [Text], earlier: [Decision] = []) -> Run {
  var last = run_with(files, earlier)
  for rows in decisions {
    expect last.refusal == none
    last = run_with(files, last.decisions, "{headings}\n{rows}")
  }

  last
}

// The night after one file of rows, which has to be taken.
pub fn decided(files: [Text], rows: Str) -> Audit {
  last = runs(files, [rows])
  expect last.refusal == none
  last.audit
}

pub fn refusal_of(files: [Text], rows: Str) -> Text { runs(files, [rows]).refusal else "taken" }

// Each published decision, and whether it stands.
pub fn record_of(audit: Audit) -> List<Text> {
  columns(brief(reports.decisions(audit)), "decision,time,stands").map(row => row.replace(",", " "))
}

pub const headings = "decision,by,time,contest,county,precinct,method,batch,sent,note,accepted"

// The rest write a row about Mayor in Alder.
pub fn on_count(action: Str, minute: Int, sent: Str = "", name: Str = "P1") -> Text {
  "{action},Jo,{at(minute)},Mayor,Alder,{name},mail,,{sent}\n"
}

pub fn on_batch(action: Str, minute: Int, id: Str, sent: Str = "") -> Text {
  "{action},Jo,{at(minute)},Mayor,Alder,P1,mail,{id},{sent}\n"
}

pub fn on_race(action: Str, minute: Int, sent: Str = "") -> Text {
  "{action},Jo,{at(minute)},Mayor,Alder,,,,{sent}\n"
}

// Fills in `accepted` on such a row, as the list has it.
pub fn as_listed(row: Text) -> Text { row.replace("\n", ",,Ada 1 / Ben 1\n") }
