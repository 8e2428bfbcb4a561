import random
import ./file_system_model { Model }
import ./helpers
import ./volume { File }

fn Caller.refusal_of(edit self, call: Call) -> Refusal? {
  @apply(call) catch refusal { return refusal }
  none
}

test "any calls give the model's layout, and the running tally is a direct count" (seed: u32) {
  var rng = random.new(seed)
  capacity = [1, 10, 100, 512, 1100][rng.below(5)]
  var caller = Caller.new(capacity, 0), model = Model { is_used: List.filled(capacity, false) }
  for _ in 0..120 {
    id = max(caller.newest_file() - rng.below(6), 0)
    call: Call = match rng.below(10) {
      0 | 1 => :create
      2 => :delete(id)
      3 => :append(id, rng.below(5000))
      else => :append(id, rng.below(capacity * 700))
    }

    expect caller.refusal_of(call) == model.apply(call)
    expect caller.system.layout.tally() == helpers.count_blocks(caller.unmount())
  }

  expect caller.system.layout.free_blocks() == model.is_used.count(used => not used)
  expect caller.unmount().files.size == model.blocks.size
  for id, file in helpers.unpacked(caller.unmount()).files {
    expect model.blocks.get(id) == helpers.blocks_of(file)
    expect file.bytes == (model.bytes.get(id) else 0)
  }
}

fn layout_after(capacity: Int, calls: [Call]) -> List<List<Int>> {
  var caller = Caller.new(capacity, 0), layout = List<List<Int>>()
  for call in calls { caller.apply(call) }
  caller.unmount().each_file((_, file) => layout.push(helpers.blocks_of(file)))
  layout
}

test "files that grow by turns are interleaved" {
  expect layout_after(9, [:create, :create, :append(1, 4096), :append(2, 1), :append(1, 8192)])
    == [[0, 2, 3], [1]]
}

test "a write that fits in no hole takes the longest first, and can fill the volume" {
  var calls: List<Call> = [:create, :append(1, 1), :create, :append(2, 1), :delete(1), :create]
  calls.push(:append(3, 3 * 4096))
  expect layout_after(4, calls) == [[1], [2, 3, 0]]

  calls.push(:append(3, 1))
  expect layout_after(4, calls) fails Refusal.no_space
}

test "a file knows the hour when it was created" {
  var caller = Caller.new(1, 0)
  for call in [Call.wait, :wait, :create, :wait] { caller.apply(call) }
  disk = caller.unmount()
  expect disk.age == 3 and disk.file(1) == File { created: 2 }
}
