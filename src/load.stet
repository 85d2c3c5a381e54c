// Loads a study from its files.
import io
import ./failure { Failed }
import ./inputs
import ./sheet { Invalid }
import ./study { Part, Study }
import ./value { Digits }

// It's the same for every name of a file, and every link to it.
data FileId { device: Int, inode: Int }

pub fn study(specs_file: Path, gauge_file: Path, lot_files: [Path], digits: Digits?) -> Study {
  // There may be thousands of lots, so each is looked up once and read once.
  claim never uses files except [io.stat, io.read_text]
  claim io.stat.calls.size <= lot_files.size
  claim io.read_text.calls.size <= lot_files.size + 2

  guardbands = parse_file(gauge_file, text => inputs.read_guardbands(text))
  specs = parse_file(specs_file, text => inputs.read_specs(text, guardbands))

  var parts = List<Part>(), seen = Set<FileId>()
  for lot in lot_files {
    refuse_repeat(lot, edit seen)
    parts.append(parse_file(lot, text => inputs.read_parts(text, specs)))
  }

  Study { specs, parts, digits }
}

fn parse_file<T: Owned>(path: Path, parse: fn(Str) -> T fails Invalid) -> T {
  text = io.read_text(path)
  parse(text) catch e { fail Failed.in_file(path, e) }
}

// Overlapping globs would otherwise count a lot's parts twice. A missing lot fails when it's read.
fn refuse_repeat(lot: Path, edit seen: Set<FileId>) {
  stat = io.stat(lot) else return
  id = FileId { device: stat.device, inode: stat.inode }
  if seen.has(id) { fail Failed { message: "{lot}: this lot is named twice" } }
  seen.add(id)
}
