// The failure for an option, a mix or a workload that can't be used.
import cli

pub data BadInput { message: Text }

// The line is none if the reason is about the whole file.
pub fn BadInput.in_file(file: cli.File, line: Int?, reason: Str) -> BadInput {
  place = if line is some(number) { "{file.text()}:{number}" } else { "{file.text()}" }
  BadInput { message: "{place}: {reason}" }
}
