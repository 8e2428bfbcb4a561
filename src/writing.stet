// Writes a batch of new files, in a way that steers the layout score.
//
// Several files grow by turns, as they do when programs write at the same time. Each turn appends a
// burst of blocks, and the next file's burst lands behind it, so short bursts fragment the files
// and long ones don't. The length of each burst is set by feedback from the volume's score.
import random { Rng }
import ./history { Recorder }
import ./units { Share, million }
import ./volume { Slot, Tally, block_bytes, blocks_for }
import ./target

const files_at_once = 4

// Bursts double in length when the volume has this share of breaks too many, and shrink to one
// block when it has that share too few.
const slack_share = 0.001
const min_slack_breaks = 2.0

data OpenFile { slot: Slot, bytes_left: Size }

// Creates a file of each size, and returns their slots. There has to be room for them all.
pub fn write_files(
  edit recorder: Recorder,
  sizes: [Size],
  score: Share,
  edit rng: Rng,
) -> List<Slot> {
  var files = List<Slot>(), open = Deque<OpenFile>()
  while files.size < sizes.size or open.size > 1 {
    if files.size < sizes.size and open.size < files_at_once {
      slot = recorder.create()
      open.push_back(OpenFile { slot, bytes_left: sizes[files.size] })
      files.push(slot)
    } else {
      var file = open.pop_front() else panic("at least two files are open")
      write_burst(edit recorder, edit file, score, edit rng)
      if file.bytes_left > 0 { open.push_back(file) }
    }
  }

  if open.size == 1 { finish_alone(edit recorder, edit open[0], score, edit rng) }
  files
}

// The batch's last file has no other to take turns with. So a temporary file grows beside it, in
// whatever space is spare, and is deleted when that runs out or the file is finished.
fn finish_alone(edit recorder: Recorder, edit file: OpenFile, score: Share, edit rng: Rng) {
  var burst = write_burst(edit recorder, edit file, score, edit rng)
  while file.bytes_left > 0 {
    var spare = recorder.system.layout.free_blocks() - blocks_for(file.bytes_left)
    if spare == 0 { return recorder.append(file.slot, file.bytes_left) }

    temporary = recorder.create()
    while file.bytes_left > 0 and spare > 0 {
      gap = min(burst, spare)
      recorder.append(temporary, gap * block_bytes)
      spare -= gap
      burst = write_burst(edit recorder, edit file, score, edit rng)
    }

    recorder.delete_all([temporary])
  }
}

// Returns the number of blocks that it wrote.
fn write_burst(
  edit recorder: Recorder,
  edit file: OpenFile,
  score: Share,
  edit rng: Rng,
) -> ignorable Size {
  if file.bytes_left == 0 { return 0 }

  // The length is drawn evenly from 1 to 2 * mean - 1, and rounded.
  mean = mean_burst(recorder.system.layout.tally(), score)
  blocks = (1.5 + 2.0 * (mean - 1.0) * rng.float()).to_int_clamped(1, blocks_for(file.bytes_left))
  bytes = min(blocks * block_bytes, file.bytes_left)
  recorder.append(file.slot, bytes)
  file.bytes_left -= bytes
  blocks
}

// The feedback rule. Bursts of n blocks give a score of 1 - 1/n, and the rest corrects for whatever
// else moves the score: deletions, small files, and free space that's already in pieces.
fn mean_burst(tally: Tally, score: Share) -> F64 {
  if score.millionths == million { return F64(volume.max_blocks) }

  break_share = 1.0 - score.float()
  slack = max(slack_share * break_share * F64(tally.followers), min_slack_breaks)
  max((1.0 + target.excess_breaks(tally, score) / slack) / break_share, 1.0)
}
