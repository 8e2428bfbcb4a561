import random
import ./helpers { volume_of }
import ./read_timer { capacity, scattered_file }

test "a whole file takes the time that age gives, to the last bit" (seed: u32) {
  var rng = random.new(seed), originals = Originals.new()
  file = scattered_file(edit rng)
  originals.keep_time(0, file.extents, capacity)
  seconds = originals.kept_time(0) else panic("it was just kept")
  for drive, total in timing.time_volume(volume_of(capacity, [file])) {
    expect seconds[drive] == total.aged
  }
}
