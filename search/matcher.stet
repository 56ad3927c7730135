// Finds the repeats in a payload, greedily and with one probe of the index for each position.

import ../link/wire { min_match }
import ../memory/pool { Pool, Window }
import ./index { Index }

// The search speeds up by a byte a step for every 2^this bytes in a row that match nothing.
const skip_bits = 5

// Every this many bytes inside a match are indexed too, or data that goes on repeating would be
// forgotten once its first copy had left the window.
const inner_stride = 8

// Writes the sequences for the `size` bytes in the pool's work area at `start`, and returns where
// they end. The pool and the index have to have the same stream selected. on_match gets the window
// position and the length of what each match copies.
pub fn write_sequences(
  pool: Pool,
  edit index: Index,
  size: Size,
  edit out: [u8],
  start: Int,
  on_match: fn(Int, Int),
) -> Int {
  bytes = pool.bytes[..]
  window = pool.window
  payload = pool.work_area()
  var end = start, written = 0, at = 0
  while at + min_match <= size {
    word = payload.load_le32(at)
    distance = index.exchange(word, at)
    var from = window.size + at - distance
    if distance == 0 or from < 0 or not has_word(bytes, window, from, word) {
      at += 1 + ((at - written) >> skip_bits)
      continue
    }

    var length = match_length(bytes, window, from, payload[at..], size - at)
    for inner in at + 2..at + length - 3 by inner_stride {
      index.exchange(payload.load_le32(inner), inner)
    }

    while at > written and from > 0 and bytes[window.locate(from - 1).0] == payload[at - 1] {
      at -= 1
      from -= 1
      length += 1
    }

    wire.put_sequence(edit out, edit end, payload[written..], at - written, distance, length)
    on_match(from, length)
    at += length
    written = at
  }

  if written < size {
    wire.put_literals(edit out, edit end, payload[written..], size - written)
  }

  end
}

// A word that crosses the end of a page is passed over, since the bytes that follow it in memory
// may be another stream's.
inline fn has_word(bytes: [u8], window: Window, from: Int, word: u32) -> Bool {
  (address, run) = window.locate(from)
  bytes.load_le32(address) == word and run >= min_match
}

// Counts how many of the first `limit` bytes of `wanted` are at a position in the window.
inline fn match_length(bytes: [u8], window: Window, from: Int, wanted: [u8], limit: Int) -> Int {
  var length = 0
  while length < limit {
    (address, run) = window.locate(from + length)
    piece = min(run, limit - length)
    for done in 0..piece by 8 {
      difference = bytes.load_le64(address + done) ^ wanted.load_le64(length + done)
      if difference != 0 {
        same = done + difference.trailing_zeros() / 8
        if same < piece { return length + same }
      }
    }

    length += piece
  }

  length
}
