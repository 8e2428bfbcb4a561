// Feeds a workload's lines to a benchmark, and says what's wrong with one that can't be played.
import cli
import io
import ./bad_input { BadInput }
import ./bench { Bench, Outcome }
import ./lines { Splitter }
import ./twins
import ./workload

// Each line is played before the next is read, so the first that's wrong is the one reported.
pub fn play(take playing: Bench, file: cli.File) -> Outcome {
  var input = io.reader(file.path()), splitter = Splitter.new()
  while input.fill(1) > 0 {
    splitter.add(input.buffered(), (number, line) => play_line(edit playing, file, number, line))
    input.skip(input.buffered().size)
  }

  splitter.finish((number, line) => play_line(edit playing, file, number, line))
  playing.finish()
}

fn play_line(edit playing: Bench, file: cli.File, number: Size, line: [u8]) {
  {
    if workload.parse_line(line) is some(call) { playing.apply(call) }
  } catch e {
    reason: Text = match e {
      workload.Problem(problem) => problem.message
      bench.NameError(:missing(name)) => "there's no file {name}"
      bench.NameError(:in_use(name)) => "there's already a file {name}"
      twins.NoSpace(lack) =>
        "it needs more blocks than are free ({lack.needed_blocks} against {lack.free_blocks})"
    }

    fail BadInput.in_file(file, number, reason)
  }
}
