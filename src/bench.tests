import random { Rng }
import ./calls { Caller }
import ./file_system_model { Model }
import ./helpers
import ./stopwatch { Direction }
import ./timing { AgedAndFresh, ByDrive }
import ./volume { File }

data Piece { direction: Direction, id: Int, from: Int, to: Int }

// A benchmark as README.md describes it. Each call times its whole transfer again, a block at a
// time.
type PlainBench {
  volumes: List<Model>,  // the aged one, and then its twin
  ids: Map<FileName, Int>,
  transfers: List<(Piece, List<ByDrive<AgedAndFresh>>)> = [],
  can_continue: Bool = false,
}

fn PlainBench.new(disk: Volume) -> PlainBench {
  empty = Model { is_used: List.filled(disk.capacity, false) }
  var bench = PlainBench { volumes: [empty, empty], ids: Map() }, packed = 0
  for id, file in helpers.unpacked(disk).files {
    aged = helpers.blocks_of(file)
    for side, blocks in [aged, List.filled_by(aged.size, at => packed + at)] {
      edit model = bench.volumes[side]
      for block in blocks { model.is_used[block] = true }
      model.blocks[id] = blocks
      model.bytes[id] = file.bytes
      model.newest = id
    }

    bench.ids[:own(id)] = id
    packed += aged.size
  }

  bench
}

// Returns false if the call is refused.
fn PlainBench.accepts(edit self, call: Call) -> Bool {
  match call {
    :create(name) => {
      if @ids.has(:created(name)) or not @on_both(:create) { return false }
      @ids[:created(name)] = @volumes[0].newest
    }
    :append(file, bytes) => {
      id = @ids.get(file) else return false
      if not @on_both(:append(id, bytes)) { return false }
      @time(Piece { direction: :write, id, from: @size_of(id) - bytes, to: @size_of(id) })
    }
    :read(file, from, length) => {
      id = @ids.get(file) else return false
      left = max(@size_of(id) - from, 0)
      @time(Piece { direction: :read, id, from, to: from + min(length else left, left) })
    }
    :delete(file) => expect @on_both(:delete(@ids.swap_remove(file) else return false))
    :wait => {}
  }

  @can_continue = call is :append(_, _) | :read(_, _, _)
  true
}

fn PlainBench.size_of(self, id: Int) -> Int { @volumes[0].bytes.get(id) else 0 }

fn PlainBench.on_both(edit self, call: calls.Call) -> Bool {
  refusal = @volumes[0].apply(call)
  expect @volumes[1].apply(call) == refusal
  refusal is none
}

fn PlainBench.time(edit self, piece: Piece) {
  var whole = piece
  if @can_continue and @transfers.last() is some((last, _)) {
    if (last.direction, last.id, last.to) == (piece.direction, piece.id, piece.from) {
      whole.from = last.from
      _ = @transfers.pop()
    }
  }

  times = @volumes.map(model => {
    var runs = List<(u32, u32)>()
    for at, block in model.blocks[whole.id] {
      if max(whole.from, 4096 * at) < min(whole.to, 4096 * (at + 1)) { runs.push((u32(block), 1)) }
    }

    timing.time_volume(helpers.volume_of(model.is_used.size, [helpers.file_at(runs)]))
  })

  @transfers.push((whole, times))
}

fn Bench.accepts(edit self, call: Call) -> Bool {
  @apply(call) catch _ { return false }
  true
}

fn worn_volume(edit rng: Rng) -> Volume {
  capacity = [1, 10, 128, 300][rng.below(4)]
  var caller = Caller.new(capacity, 0)
  for _ in 0..rng.below(capacity + 5) {
    id = max(caller.newest_file() - rng.below(4), 0)
    call: calls.Call = match rng.below(12) {
      0 | 1 => :create
      2 => :delete(id)
      else => :append(id, rng.below(9000))
    }

    caller.apply(call) catch _ {}
  }

  caller.unmount()
}

// Sizes that often meet each other's ends, and the edges of blocks.
fn any_size(edit rng: Rng) -> Size {
  [0, 0, 1, 4095, 4096, 4097, 8192, rng.below(99_000)][rng.below(8)]
}

test "any calls give the plain benchmark's layouts, refusals and times" (seed: u32) {
  var rng = random.new(seed)
  disk = worn_volume(edit rng)
  var bench = Bench.new(disk), model = PlainBench.new(disk), file = FileName.own(1)
  for _ in 0..80 {
    name = "{rng.below(3)}"
    if rng.chance(0.3) {
      file = if rng.chance(0.5) {
        :created(name)
      } else {
        :own(rng.below(disk.directory.newest + 3))
      }
    }

    call: Call = match rng.below(14) {
      0 | 1 => :create(name)
      2 => :delete(file)
      3 => :wait
      4 => :read(file, 0, none)
      5..=8 => :append(file, any_size(edit rng))
      else => :read(file, any_size(edit rng), any_size(edit rng))
    }

    expect bench.accepts(call) == model.accepts(call)
    expect_same_files(bench, model)
  }

  for direction, total in bench.finish().totals {
    transfers = model.transfers.filter(((piece, _)) => Int(piece.direction) == direction)
    expect total.bytes == transfers.sum(((piece, _)) => piece.to - piece.from)
    for drive, found in total.timings {
      for side, seconds in [found.aged, found.fresh] {
        expect (seconds - transfers.sum(((_, times)) => times[side][drive].aged)).abs() < 1e-12
      }
    }
  }
}

fn expect_same_files(bench: Bench, model: PlainBench) {
  for file, id in model.ids {
    slot = bench.slot_of(file)
    expect bench.twins.sizes[slot] == model.size_of(id)
    for side, extents in [bench.twins.aged.extents_of(slot), bench.twins.fresh.extents_of(slot)] {
      expect helpers.blocks_of(File { created: 0, extents }) == model.volumes[side].blocks[id]
    }
  }

  expect model.volumes.map(side => side.is_used.count(used => not used))
    == [bench.twins.aged.free_blocks(), bench.twins.fresh.free_blocks()]
}
