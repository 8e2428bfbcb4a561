// agevol: gives a simulated file system years of wear.
import cli
import file_changes
import io
import system
import ./aging
import ./bad_input { BadInput }
import ./bench { Bench }
import ./comparison
import ./contents
import ./history
import ./image
import ./number_file
import ./options { Age, Command, Part }
import ./planning
import ./rebuilding
import ./report { Report }
import ./results
import ./units
import ./volume { FileId, Hour, Volume }
import ./workload_file

const exit_success: u8 = 0
const exit_target_missed: u8 = 1
const exit_error: u8 = 2

fn main() -> u8 {
  // A command's exit code is passed on, and a failure never looks like a success or a miss.
  claim every run(_) returned code { result == code }
  claim if run failed { result == 2 }

  command = cli.read<Command>("agevol") catch e { return cli.report(e) }
  run(command) catch e {
    message: Text = match e {
      BadInput(bad) => bad.message
      io.Error(error) => "{error}"
      number_file.Damage(damage) => "can't use this file: {damage.message}"
      history.Mismatch(mismatch) => "can't use this history: {mismatch.message}"
      rebuilding.TooYoung(young) =>
        "--at is past the end of this history, which is aged {units.hours_text(young.age)}"
      image.Inconsistency(fault) => "can't use this volume: {fault.message}"
      results.NotAResult(other) => "{other.path} isn't an earlier result, so it won't be replaced"
    }

    io.report(exit_error, "agevol: {system.unquoted_line(message)}")
  }
}

fn run(command: Command) -> u8 {
  claim if command is :age(_) and succeeds {
    any report.judge(_, _) returned verdict { (result == 0) == verdict.is_success }
  }

  match command {
    :age(request) => if not age(request).is_success { return exit_target_missed }
    :replay(file, request) => replay(file, request.at?.hours, request.out.path())
    :calls(file) => print_calls(file)
    :inspect(file) => inspect(image.load(file.path()))
    :list(file) => print_layout(image.load(file.path()))
    :cat(file, id, part) => print_contents(image.load(file.path()), id, part)
    :bench(file, calls) => run_benchmark(file, calls)
  }

  exit_success
}

fn age(request: Age) -> Report {
  // The verdict is on the volume that was recorded and saved, and the targets that were asked for.
  claim before report.judge(aged, goal) {
    (any results.save_volume(saved, _) returned _ { identical(saved, aged.volume) })
      and aging.was_recorded(aged.volume)
      and goal.fullness == request.fullness
      and goal.score == request.score
      and goal.tolerance == request.tolerance
  }

  claim if succeeds { report.judge returned result }

  // Only `results`, which looks at what has each name, may remove or replace a file.
  claim never uses files except [
    files.read,
    io.make_folders,
    io.lock,
    results.remove_earlier_or_refuse,
    results.save_if_not_taken,
    file_changes.Writer.add,
  ]

  plan = planning.read_plan(request)
  folder = request.out.path()
  io.make_folders(folder)
  _lock = io.lock("{folder}/")
  if results.would_overwrite(folder, request.mix.path()) {
    fail BadInput { message: "the results would overwrite the mix" }
  }

  results.remove_earlier_or_refuse(folder)
  finished = results.age_and_save_history(plan, folder)
  results.save_volume(finished.volume, folder)
  results.save_timings(finished.volume, folder)

  verdict = report.judge(finished, plan.target)
  results.save_report(verdict.text, folder)
  io.write_stdout(verdict.text)
  verdict
}

fn replay(file: cli.File, at: Hour?, out: Path) {
  claim before image.overwrite(saved, _) {
    if at is none {
      any rebuilding.rebuild(_, _) returned rebuilt { identical(saved, rebuilt.0) }
    } else {
      any rebuilding.rebuild_at(_, hour, _) returned rebuilt {
        at == hour and identical(saved, rebuilt.0)
      }
    }
  }

  claim if succeeds { image.overwrite returned _ }

  if io.is_same_file(file.path(), out) {
    fail BadInput { message: "the volume would overwrite the history" }
  }

  (disk, fingerprint) = match at {
    some(hour) => rebuilding.rebuild_at(file.path(), hour)
    none => rebuilding.rebuild(file.path())
  }

  image.overwrite(disk, out)
  io.write_stdout(report.describe(disk, fingerprint))
}

fn inspect(disk: Volume) { io.write_stdout(report.describe(disk, disk.fingerprint())) }

fn print_calls(file: cli.File) {
  io.with_stdout(write => {
    _ = history.replay(file.path(), (call, newest_file) => match call {
      :create => write("create {newest_file}\n")
      :append(id, bytes) => write("append {id} {bytes}\n")
      :delete(id) => write("delete {id}\n")
      :wait => write("wait\n")
    })
  })
}

fn print_layout(disk: Volume) {
  io.with_stdout(write => disk.each_file((id, file) => {
    write("{id} {file.bytes} {file.created}")
    for extent in file.extents { write(" {extent.start}+{extent.length}") }
    write("\n")
  }))
}

// As with any file, a read stops at the end, and one that starts past it gives nothing.
fn print_contents(disk: Volume, id: FileId, part: Part) {
  file = disk.file(id) else fail BadInput { message: "the volume has no file {id}" }
  from = part.offset.bytes
  to = min(from + (part.length?.bytes else file.bytes), file.bytes)
  io.with_stdout(write => contents.generate(disk.seed, id, from, to, write))
}

fn run_benchmark(file: cli.File, calls: cli.File) {
  claim never uses files except [files.read]
  claim never uses contents.generate
  claim before io.write_stdout(_) { workload_file.play returned _ }

  playing = Bench.new(image.load(file.path()))
  io.write_stdout(comparison.describe(workload_file.play(playing, calls)))
}
