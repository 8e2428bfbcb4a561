import random
import ./plain
import ./volume { File }

// The file system as README.md describes it, with an owner for each block and no shortcuts.
type Model {
  is_used: List<Bool>,
  blocks: Map<Int, List<Int>> = Map(),
  bytes: Map<Int, Int> = Map(),
  newest: Int = 0,
  cursor: Int = 0,
}

fn Model.next_run(self, file: [Int], wanted: Int) -> (Int, Int) {
  var runs = List.filled(@is_used.size + 1, 0)
  for block in reverse 0..@is_used.size {
    if not @is_used[block] { runs[block] = min(runs[block + 1] + 1, wanted) }
  }

  if file.last() is some(last) and runs[last + 1] > 0 { return (last + 1, runs[last + 1]) }
  var best = @cursor
  for step in 0..runs.size {
    block = (@cursor + step) % runs.size
    if runs[block] > runs[best] { best = block }
  }

  (best, runs[best])
}

fn Model.apply(edit self, call: Call) -> Refusal? {
  match call {
    :create => {
      @newest += 1
      @blocks[@newest] = []
    }
    :append(id, bytes) => {
      var file = @blocks.get(id) else return :no_such_file
      size = (@bytes.get(id) else 0) + bytes
      total = (size + 4095) / 4096
      if total - file.size > @is_used.count(used => not used) { return :no_space }
      while file.size < total {
        (start, length) = @next_run(file, total - file.size)
        @cursor = start + length
        @is_used[start..@cursor].fill(true)
        for block in start..@cursor { file.push(block) }
      }

      @blocks[id] = file
      @bytes[id] = size
    }
    :delete(id) => {
      file = @blocks.swap_remove(id) else return :no_such_file
      for block in file { @is_used[block] = false }
    }
    :wait => {}
  }

  none
}

fn Caller.refusal_of(edit self, call: Call) -> Refusal? {
  @apply(call) catch refusal { return refusal }
  none
}

test "any calls give the model's layout, and the running tally is a direct count" (seed: u32) {
  var rng = random.new(seed)
  capacity = [1, 10, 100, 512, 1100][rng.below(5)]
  var caller = Caller.new(capacity, 0), model = Model { is_used: List.filled(capacity, false) }
  for _ in 0..120 {
    id = max(caller.newest_file() - rng.below(6), 0)
    call: Call = match rng.below(10) {
      0 | 1 => :create
      2 => :delete(id)
      3 => :append(id, rng.below(5000))
      else => :append(id, rng.below(capacity * 700))
    }

    expect caller.refusal_of(call) == model.apply(call)
    expect caller.system.layout.tally() == plain.count_blocks(caller.unmount())
  }

  expect caller.system.layout.free_blocks() == model.is_used.count(used => not used)
  expect caller.unmount().files.size == model.blocks.size
  for id, file in plain.unpacked(caller.unmount()).files {
    expect model.blocks.get(id) == plain.blocks_of(file)
    expect file.bytes == (model.bytes.get(id) else 0)
  }
}

fn layout_after(capacity: Int, calls: [Call]) -> List<List<Int>> {
  var caller = Caller.new(capacity, 0), layout = List<List<Int>>()
  for call in calls { caller.apply(call) }
  caller.unmount().each_file((_, file) => layout.push(plain.blocks_of(file)))
  layout
}

test "files that grow by turns are interleaved" {
  expect layout_after(9, [:create, :create, :append(1, 4096), :append(2, 1), :append(1, 8192)])
    == [[0, 2, 3], [1]]
}

test "a write that fits in no hole takes the longest first, and can fill the volume" {
  var calls: List<Call> = [:create, :append(1, 1), :create, :append(2, 1), :delete(1), :create]
  calls.push(:append(3, 3 * 4096))
  expect layout_after(4, calls) == [[1], [2, 3, 0]]

  calls.push(:append(3, 1))
  expect layout_after(4, calls) fails Refusal.no_space
}

test "a file knows the hour when it was created" {
  var caller = Caller.new(1, 0)
  for call in [Call.wait, :wait, :create, :wait] { caller.apply(call) }
  disk = caller.unmount()
  expect disk.age == 3 and disk.file(1) == File { created: 2 }
}
