// Builds a payload in the pool's work area, from literals and matches that have been checked.

import ../settings { max_payload_size }
import ./pool { Window, overrun }

// `source` is the match's address in the pool. If the match is too long for two blocks, overlaps
// itself or crosses the end of a page, it's minus the distance instead.
pub data Sequence { source: Int = 0, literals_at: u16 = 0, literals: u16 = 0, length: u32 = 0 }

// It may leave junk in the work area, past the payload.
pub simd fn copy_sequences(edit bytes: [u8], window: Window, input: [u8], sequences: [Sequence]) {
  claim keeps_pages(bytes, old bytes, window)

  var to = window.payload_address
  for sequence in sequences {
    invariant to >= window.payload_address and keeps_pages(bytes, old bytes, window)

    at = Int(sequence.literals_at)
    literals = Int(sequence.literals)
    bytes[to..to + overrun].copy_from(input[at..at + overrun])
    if literals > overrun { bytes[to..to + literals].copy_from(input[at..at + literals]) }
    to += literals

    length = Int(sequence.length)
    if sequence.source >= 0 {
      last_block = max(length - overrun, 0)
      bytes.copy32(sequence.source, to)
      bytes.copy32(sequence.source + last_block, to + last_block)
    } else {
      repeat(edit bytes, window, to - window.payload_address, -sequence.source, length)
    }

    to += length
  }
}

spec fn keeps_pages(bytes: [u8], before: [u8], window: Window) -> Bool {
  bytes.size == before.size
    and every at in 0..min(window.payload_address, bytes.size) { bytes[at] == before[at] }
}

// Extends the first `at` bytes of the payload by repeating what's `distance` bytes back.
fn repeat(edit bytes: [u8], window: Window, at: Int, distance: Int, length: Int) {
  require 1 <= distance <= window.size + at, at + length <= max_payload_size, at >= 0
  claim keeps_pages(bytes, old bytes, window)

  var position = window.size + at - distance, to = window.payload_address + at
  end = to + length
  while to < end {
    invariant to >= window.payload_address
      and position >= 0
      and keeps_pages(bytes, old bytes, window)

    (from, run) = window.locate(position)
    size = min(run, end - to)
    copy_forward(edit bytes, from, to, size)
    position += size
    to += size
  }
}

// Copies as if a byte at a time, so that a range that overlaps its copy is repeated.
inline fn copy_forward(edit bytes: [u8], from: Int, to: Int, size: Int) {
  claim bytes.size == (old bytes).size
  claim every at in 0..min(to, bytes.size) { bytes[at] == (old bytes)[at] }

  if to - from >= overrun {
    for done in 0..size by overrun { bytes.copy32(from + done, to + done) }
  } else {
    // Each pass doubles the pattern.
    var done = 0
    while done < size {
      piece = min(to + done - from, size - done)
      bytes.copy_items(from, to + done, piece)
      done += piece
    }
  }
}
