// The folder for one election. received/ keeps every snapshot that was taken, decisions.json has
// the editors' decisions, and published/ has the tables. Each run rebuilds them from all of those,
// so the order of arrival can't matter.
import codec
import error
import file_trees
import io
import json
import sha256
import system
import time
import ./decision { Decision }
import ./feed { Unreadable }
import ./snapshot { Snapshot }

// A snapshot from the future would outrank all the real ones, but clocks do differ a little.
const max_clock_lead = 10m

pub data Table { file_name: Text, contents: Text }

pub unique type Desk { folder: Path, lock: io.Lock }

// Waits until no other run has the desk.
pub fn Desk.open(folder: Path) -> Desk {
  io.make_folders(folder)
  lock = io.lock("{folder}/")

  // Publishing replaces that folder, which mustn't happen to one that's somebody else's.
  if io.exists("{folder}/published") and not io.exists("{folder}/received") {
    fail error.other("the desk has a published folder but no received folder, so it's left alone")
  }

  io.make_folders("{folder}/received")
  Desk { folder, lock }
}

// Keeps a copy of the file, or fails with Unreadable if it isn't a usable snapshot.
pub fn Desk.receive(self, file: Path) {
  xml = read_given(file)
  stated_time = snapshot.parse(xml).time
  if stated_time > Clock.now() + max_clock_lead {
    fail Unreadable { reason: "its time, {time.Timestamp.of(stated_time)}, is in the future" }
  }

  io.save("{@folder}/received/{name_for(stated_time, xml)}", xml)
}

// Reads a file that the command line names, or fails with Unreadable.
pub fn read_given(file: Path) -> List<u8> {
  io.read(file) catch e {
    // A failing disk says nothing about the file, so that stops the run instead.
    if not is_about_the_file(e.reason) { fail e }
    fail Unreadable { reason: "{e.reason}" }
  }
}

table is_about_the_file(reason: system.FsError) -> Bool {
  :missing or :not_folder or :invalid => true  // The path leads nowhere.
  :is_folder or :not_file             => true
  :denied or :too_large or :changed   => true
  else                                => false
}

// These names sort by time, and are the same only for copies of one file.
pub fn name_for(stated_time: Moment, xml: [u8]) -> Text {
  time.Timestamp.of(stated_time).format_fixed(6).replace(":", "-") + ending_for(xml)
}

fn ending_for(xml: [u8]) -> Text { "_{codec.hex(sha256.sha256(xml)[..16])}.xml" }

// Passes on the snapshots of each time together, oldest first. Only those are in memory at once.
pub fn Desk.replay(self, handle: fn(take List<Snapshot>)) {
  names = io.list_names("{@folder}/received").filter(name => not name.starts_with("."))
  for group in names.chunks_by(name => name.cut('_').0) { handle(group.map(name => @load(name))) }
}

fn Desk.load(self, name: Str) -> Snapshot {
  xml = io.read("{@folder}/received/{name}")
  parsed = snapshot.parse(xml) catch e {
    if not name.ends_with(ending_for(xml)) { fail not_as_received(name) }

    // An earlier version of the auditor took it.
    fail error.other("received/{name} is now refused, so move it out of that folder: {e.reason}")
  }

  if name != name_for(parsed.time, xml) { fail not_as_received(name) }
  Snapshot { ..parsed, file_name: name }
}

fn not_as_received(name: Str) -> error.Error {
  error.other("received/{name} was changed or added by hand, so move it out of that folder")
}

pub fn Desk.decisions(self) -> List<Decision> {
  saved = io.read("{@folder}/decisions.json") catch io.Error { reason: :missing, .. } { return [] }
  json.decode_saved<List<Decision>>(saved) catch e {
    fail error.other("decisions.json was changed by hand, and can't be read: {e}")
  }
}

pub fn Desk.keep(self, decisions: List<Decision>) {
  io.save("{@folder}/decisions.json", json.pretty(json.encode(decisions)) + "\n")
}

// Swaps in the whole folder at once, so that the tables in it are always from the same run.
pub fn Desk.publish(self, tables: [Table]) {
  options = system.TreeOptions {
    max_total_bytes: Size.largest(),
    mode: 0o666,
    replace_target: true,
  }

  file_trees.save_tree_with("{@folder}/published", options, (edit tree) => {
    for each_table in tables {
      tree.add_file(each_table.file_name, fill: add => add(each_table.contents))
    }
  })
}
