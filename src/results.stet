// The files that `age` saves in its folder, where a tester may keep files of their own too.
// Nothing here removes or replaces a file unless it's an earlier result.
import file_changes { Writer }
import io
import ./aging { Aged, Ager, Plan }
import ./image
import ./number_file { Kind }
import ./report
import ./timing
import ./volume { Volume }

const history_piece_bytes = 450_000

// The report is removed first and saved last. So however a run ends, the folder never mixes two
// runs' results, and has a report only if it has all the rest.
table Result | file_name: Str {
  report     | "report.txt"
  timings    | "timings.csv"
  volume     | "volume"
  history    | "history"
}

table beginning_of(kind: Result) -> Text {
  :report  => report.beginning()
  :timings => timing.csv_header()
  :volume  => Kind.volume.first_line
  :history => Kind.history.first_line
}

// Something else has a result's name.
pub data NotAResult { path: Text }

pub fn would_overwrite(folder: Path, file: Path) -> Bool {
  Result.all.any(kind => io.is_same_file("{folder}/{kind.file_name}", file))
}

// Fails with NotAResult if anything else has one of the four names.
pub fn remove_earlier_or_refuse(folder: Path) {
  // Nothing is removed until all four names have passed, so a refusal changes nothing.
  claim before io.remove(_, _) {
    every kind: Result { check_name(_, kind) returned _ }
  }

  claim if fails NotAResult(_) { io.remove never called }
  claim never uses files except [files.read, io.sync, io.remove]

  var earlier = List<Result>()
  for kind in Result.all {
    if check_name(folder, kind) { earlier.push(kind) }
  }

  io.sync(folder)  // A run that was killed may have left a removal unsynced.
  for kind in earlier { io.remove("{folder}/{kind.file_name}") }
}

// One core ages the volume while another writes.
pub fn age_and_save_history(plan: Plan, folder: Path) -> Aged {
  claim never uses Volume.add
  claim if succeeds { aging.was_recorded(result.volume) }

  var aged: Aged? = none
  save_if_not_taken(folder, :history, (edit out) => {
    var ager = Ager.new(plan), pieces = List<List<u8>>.filled(2, [])
    _ = pieces.pipeline(
      Int.max_value(),
      (_, edit piece) => ager.advance(history_piece_bytes, edit piece),
      (_, edit piece) => out.add(piece),
    )

    aged = ager.finish(piece => out.add(piece))
  })

  take aged else panic("save_by_writer calls its closure, or fails")
}

pub fn save_volume(disk: Volume, folder: Path) {
  save_if_not_taken(folder, :volume, (edit out) => image.encode(disk, piece => out.add(piece)))
}

pub fn save_timings(disk: Volume, folder: Path) {
  save_if_not_taken(folder, :timings, (edit out) => timing.write_csv(disk, rows => out.add(rows)))
}

pub fn save_report(text: Str, folder: Path) {
  save_if_not_taken(folder, :report, (edit out) => out.add(text))
}

// Fails with NotAResult if a tester's file has taken the name, and leaves that file as it is.
fn save_if_not_taken(folder: Path, kind: Result, fill: fn(edit Writer) fails io.Error) {
  file_changes.save_by_writer("{folder}/{kind.file_name}", (edit out) => {
    fill(edit out)

    // The name was free, but that may be minutes ago. Syncing first leaves little but the rename.
    out.sync()
    check_name(folder, kind)
  })
}

// Returns whether an earlier result has the name, and fails if anything else does.
fn check_name(folder: Path, kind: Result) -> ignorable Bool {
  path: Path = "{folder}/{kind.file_name}"
  if not io.exists(path) { return false }
  if not begins_with(path, beginning_of(kind)) { fail NotAResult { path: path.display() } }
  true
}

// Only an ordinary file is opened, as reading a pipe could wait forever.
fn begins_with(path: Path, beginning: [u8]) -> Bool {
  io.stat(path)?.kind == :file and io.open(path).read_exact(0, beginning.size) == beginning
}
