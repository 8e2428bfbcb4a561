// Writes a batch of new files, in a way that steers the layout score.
//
// Several files grow by turns, as they do when programs write at the same time. Each turn appends a
// burst of blocks, and the next file's burst lands behind it, so short bursts fragment the files
// and long ones don't. The length of each burst is set by feedback from the volume's score.
import random { Rng }
import ./bursts { Bursts }
import ./history { Recorder }
import ./volume { Slot, block_bytes, blocks_for }

const files_at_once = 4

data OpenFile { slot: Slot = 0, bytes_left: Size = 0 }

// Creates a file of each size, and returns their slots. There has to be room for them all.
pub simd fn write_files(
  edit recorder: Recorder,
  sizes: [Size],
  edit bursts: Bursts,
  edit rng: Rng,
) -> List<Slot> {
  var files = List<Slot>(), open = List<OpenFile>()
  files.reserve(sizes.size)
  create_empty_files(edit recorder, sizes, edit files)
  while open.size < files_at_once and files.size < sizes.size {
    open.push(open_next(edit recorder, sizes, edit files))
  }

  var turn = 0
  if files.size < sizes.size {
    turn = create_the_rest(edit recorder, sizes, edit files, edit open, edit bursts, edit rng)
  }

  while open.size > 1 {
    write_burst(edit recorder, edit open[turn], edit bursts, edit rng)
    if open[turn].bytes_left == 0 { open.remove(turn) } else { turn += 1 }
    if turn == open.size { turn = 0 }
  }

  if open.size == 1 {
    finish_alone(edit recorder, edit open[0], edit bursts, edit rng)
  }

  files
}

// Creates the next file, and any empty ones that follow it.
inline fn open_next(edit recorder: Recorder, sizes: [Size], edit files: List<Slot>) -> OpenFile {
  file = OpenFile { slot: recorder.create(), bytes_left: sizes[files.size] }
  files.push(file.slot)
  create_empty_files(edit recorder, sizes, edit files)
  file
}

// An empty file gets no turn, since it would put nothing between the others' bursts.
inline fn create_empty_files(edit recorder: Recorder, sizes: [Size], edit files: List<Slot>) {
  while sizes.get(files.size) == 0 { files.push(recorder.create()) }
}

// Puts a new file in the place of each one that's finished, until all have been created. Returns
// whose turn is next. Aging spends most of its time here.
simd fn create_the_rest(
  edit recorder: Recorder,
  sizes: [Size],
  edit files: List<Slot>,
  edit open: [OpenFile],
  edit bursts: Bursts,
  edit rng: Rng,
) -> Size {
  require open.size == files_at_once, files.size < sizes.size

  var turn = 0
  loop {
    edit file = open[turn]
    turn = (turn + 1) % files_at_once
    write_burst(edit recorder, edit file, edit bursts, edit rng)
    if file.bytes_left == 0 {
      file = open_next(edit recorder, sizes, edit files)
      if files.size == sizes.size { return turn }
    }
  }
}

// The batch's last file has no other to take turns with. So a temporary file grows beside it, in
// whatever space is spare, and is deleted when that runs out or the file is finished.
simd fn finish_alone(
  edit recorder: Recorder,
  edit file: OpenFile,
  edit bursts: Bursts,
  edit rng: Rng,
) {
  var burst = write_burst(edit recorder, edit file, edit bursts, edit rng)
  while file.bytes_left > 0 {
    var spare = recorder.system.layout.free_blocks() - blocks_for(file.bytes_left)
    if spare == 0 { return recorder.append(file.slot, file.bytes_left) }

    temporary = recorder.create()
    while file.bytes_left > 0 and spare > 0 {
      gap = min(burst, spare)
      recorder.append(temporary, gap * block_bytes)
      spare -= gap
      burst = write_burst(edit recorder, edit file, edit bursts, edit rng)
    }

    recorder.delete_all([temporary])
  }
}

// Returns the number of blocks that it wrote.
inline fn write_burst(
  edit recorder: Recorder,
  edit file: OpenFile,
  edit bursts: Bursts,
  edit rng: Rng,
) -> ignorable Size {
  if file.bytes_left == 0 { return 0 }

  blocks_left = blocks_for(file.bytes_left)
  blocks = bursts.draw(recorder.system.layout.tally(), blocks_left, edit rng)
  if blocks >= blocks_left {
    recorder.append(file.slot, file.bytes_left)
    file.bytes_left = 0
    return blocks_left
  }

  recorder.append_blocks(file.slot, blocks)
  file.bytes_left -= blocks * block_bytes
  blocks
}
