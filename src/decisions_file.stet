// The file that keeps the decisions. The program writes no other.
import file_changes { Snapshot }
import io
import ./decisions_format
import ./failure { Failed }
import ./limits { Spec }
import ./review { Decision }

// The umask decides who may read a new file, since it's meant to be passed on to the tester.
const new_file_mode = 0o666

// `seen` is what this run last read or wrote there, and nothing else is ever replaced. It only
// differs from `last_saved` after a failed save that couldn't be undone.
pub type DecisionsFile { path: Path, seen: Snapshot, last_saved: List<u8> }

// Reads the file, which may be missing, and leaves it as it is.
pub fn DecisionsFile.open(path: Path) -> DecisionsFile {
  claim never uses files except [files.read]

  // Reading a pipe could wait forever, and it couldn't be saved anyway.
  if io.stat(path) is some(stat) and stat.kind is not :file {
    fail Failed { message: "{path}: this isn't a regular file" }
  }

  seen = file_changes.snapshot(path)
  DecisionsFile { path, last_saved: seen.bytes else [], seen }
}

pub fn DecisionsFile.rows(self) -> Map<Text, Decision> {
  bytes = @seen.bytes else return Map()
  text = bytes.utf8() else fail io.error(@path, :not_utf8)
  decisions_format.read(text) catch e { fail Failed.in_file(@path, e) }
}

// Replaces the whole file, so that a crash leaves the old one or the new one.
pub fn DecisionsFile.save(edit self, specs: [Spec], decisions: [Decision]) {
  require decisions.size == specs.size
  claim never uses files except [files.read, Snapshot.replace_if_unchanged]

  // It only replaces what this run last read or wrote, or else its own failed write.
  claim before Snapshot.replace_if_unchanged(expected, _, _, _) {
    expected.bytes == (old @seen).bytes
      or any Snapshot.replace_if_unchanged(_, _, attempted, _) failed _ {
        expected.bytes == attempted
      }
  }

  // It never reports a save that didn't happen.
  claim if succeeds {
    any Snapshot.replace_if_unchanged(_, _, contents, _) returned _ {
      contents == decisions_format.written(specs, decisions).bytes and @seen.bytes == contents
    }
  }

  // Another run may have saved the very same decision, which `undo` would take for this run's
  // write.
  if file_changes.snapshot(@path).bytes != @seen.bytes { fail io.error(@path, :changed) }

  contents = decisions_format.written(specs, decisions).into_bytes()
  @seen.replace_if_unchanged(@path, contents, new_file_mode) catch e {
    is_as_saved = e.reason is :changed or (@undo(contents) catch _ { false })
    if is_as_saved { fail e }
    fail Failed { message: "{e.unquoted()}, and it may have been replaced all the same" }
  }

  @seen = Snapshot { bytes: contents }
  @last_saved = contents
}

// A save can fail after it has replaced the file, when the folder is synced. The file would then
// have a decision that wasn't made. Returns false if it still has.
fn DecisionsFile.undo(edit self, attempted: [u8]) -> Bool {
  @notice_own_write(attempted)
  if not @is_as_saved() {
    @seen.replace_if_unchanged(@path, @last_saved) catch _ {}  // The next look says if it worked.
    @notice_own_write(@last_saved)
  }

  @is_as_saved()
}

fn DecisionsFile.notice_own_write(edit self, contents: [u8]) {
  found = file_changes.snapshot(@path)
  if found.bytes is some(bytes) and bytes == contents { @seen = found }
}

fn DecisionsFile.is_as_saved(self) -> Bool { (@seen.bytes else []) == @last_saved }
