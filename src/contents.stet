// Makes a file's contents when they're read. Each 8 bytes are a hash of the volume's seed, the
// file's number and their offset, so any part can be made without the rest, and none is stored.
import splitmix
import ./volume { FileId }

const word_bytes = 8
const piece_bytes = 1 << 16

// Passes on the bytes at offsets `from..to` of a file, a piece at a time.
pub fn generate<E>(seed: u64, file: FileId, from: Size, to: Size, write: fn([u8]) fails E) {
  key = splitmix.mix(splitmix.mix(seed) +% u64(file))
  var piece = List.filled(piece_bytes, u8(0)), at: Int = from
  while at < to {
    start = at - at % word_bytes
    end = min(start + piece_bytes, to)
    fill_words(edit piece[..(end - start).round_up(word_bytes)], key, start / word_bytes)
    write(piece[at - start..end - start])
    at = end
  }
}

fn fill_words(edit out: [u8], key: u64, first_word: Size) {
  var state = key +% u64(first_word) *% splitmix.increment
  for word in 0..out.size / word_bytes {
    out.store_le64(word * word_bytes, splitmix.next(edit state))
  }
}
