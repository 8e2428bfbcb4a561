// Turns the options of `age` into a plan, and refuses one that can't be carried out.
import cli
import io
import ./aging { Plan }
import ./bad_input { BadInput }
import ./mix { Mix }
import ./options { Age }
import ./target { Target }
import ./volume { Capacity, block_bytes }

pub fn read_plan(request: Age) -> Plan {
  capacity = Capacity.of(request.size.bytes / block_bytes)
    else fail BadInput { message: "--size must be at least 4K, and less than 16T" }

  goal = Target { fullness: request.fullness, score: request.score, tolerance: request.tolerance }
  plan = Plan {
    capacity,
    mix: read_mix(request.mix),
    target: goal,
    span: request.span,
    seed: request.seed,
  }

  if not plan.has_room_for_mix() {
    fail BadInput { message: "the mix's largest file alone would exceed the target fullness" }
  }

  if plan.needs_too_many_files() {
    fail BadInput { message: "the target fullness would take more files than a volume can hold" }
  }

  plan
}

fn read_mix(file: cli.File) -> Mix {
  text = io.read_text(file.path())
  mix.parse(text) catch invalid {
    fail BadInput.in_file(file, invalid.line, invalid.problem.message)
  }
}
