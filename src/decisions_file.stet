// The file that keeps the decisions. The program writes no other.
import file_changes { Snapshot }
import io
import ./inputs
import ./limits { Spec }
import ./load { Failed }
import ./review { Decision }
import ./saved { Saved }

// `seen` is what this run last read or wrote there. Nothing else is ever replaced.
pub type DecisionsFile { path: Path, seen: Snapshot }

// Reads the file, which may be missing, and leaves it as it is.
pub fn DecisionsFile.open(path: Path) -> DecisionsFile {
  claim never uses files except [files.read]

  // Reading a pipe could wait forever, and it couldn't be saved anyway.
  found = io.stat(path) catch e { fail Failed { message: e.unquoted() } }
  if found is some(stat) and stat.kind is not :file {
    fail Failed { message: "{path}: this isn't a regular file" }
  }

  seen = file_changes.snapshot(path) catch e { fail Failed { message: e.unquoted() } }
  DecisionsFile { path, seen }
}

pub fn DecisionsFile.rows(self) -> Map<Text, Saved> {
  bytes = @seen.bytes else return Map()
  text = bytes.utf8() else fail Failed { message: io.error(@path, :not_utf8).unquoted() }
  inputs.read_decisions(text) catch e { fail load.failure_in(@path, e) }
}

// Replaces the whole file, so that a crash leaves the old one or the new one.
pub fn DecisionsFile.save(edit self, specs: [Spec], decisions: [Decision]) {
  require decisions.size == specs.size

  contents = saved.written(specs, decisions).into_bytes()
  @seen.replace_if_unchanged(@path, contents) catch e { fail Failed { message: e.unquoted() } }
  @seen = Snapshot { bytes: contents }
}
