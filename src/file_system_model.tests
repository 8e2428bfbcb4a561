// The file system as README.md describes it, with an owner for each block and no shortcuts.
import ./calls { Call, Refusal }

pub data Model {
  is_used: List<Bool>,
  blocks: Map<Int, List<Int>> = Map(),
  bytes: Map<Int, Int> = Map(),
  newest: Int = 0,
  cursor: Int = 0,
}

fn Model.next_run(self, file: [Int], wanted: Int) -> (Int, Int) {
  var runs = List.filled(@is_used.size + 1, 0)
  for block in reverse 0..@is_used.size {
    if not @is_used[block] { runs[block] = min(runs[block + 1] + 1, wanted) }
  }

  if file.last() is some(last) and runs[last + 1] > 0 { return (last + 1, runs[last + 1]) }
  var best = @cursor
  for step in 0..runs.size {
    block = (@cursor + step) % runs.size
    if runs[block] > runs[best] { best = block }
  }

  (best, runs[best])
}

pub fn Model.apply(edit self, call: Call) -> Refusal? {
  match call {
    :create => {
      @newest += 1
      @blocks[@newest] = []
    }
    :append(id, bytes) => {
      var file = @blocks.get(id) else return :no_such_file
      size = (@bytes.get(id) else 0) + bytes
      total = (size + 4095) / 4096
      if total - file.size > @is_used.count(used => not used) { return :no_space }
      while file.size < total {
        (start, length) = @next_run(file, total - file.size)
        @cursor = start + length
        @is_used[start..@cursor].fill(true)
        for block in start..@cursor { file.push(block) }
      }

      @blocks[id] = file
      @bytes[id] = size
    }
    :delete(id) => {
      file = @blocks.swap_remove(id) else return :no_such_file
      for block in file { @is_used[block] = false }
    }
    :wait => {}
  }

  none
}
