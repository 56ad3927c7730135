// Restores a payload from its sequences, in two passes.
//
// Among thousands of streams a window is nearly always cold. So the first pass only checks the
// sequences and starts loading what their matches need, and the second does the copying.

import ../memory/copying { Sequence }
import ../memory/pool { Pool, overrun, span_number }
import ../settings { max_payload_size }
import ./damaged { Damaged }
import ./wire { escape, min_match, read_varint }

pub type Restorer { sequences: List<Sequence> }

pub fn Restorer.new() -> Restorer {
  Restorer { sequences: List.filled(max_payload_size / min_match + 1, Sequence {}) }
}

// If the sequence at `start` has a whole payload as its literals, returns where they are. Then
// there's nothing to restore.
pub inline fn find_unmatched(frame: [u8], start: Int, size: Size) -> Int? fails Damaged {
  var literals = Int(try frame.get(start)) >> 4, at = start + 1
  if literals == escape { literals += read_varint(frame, edit at) }
  if literals == size and size <= frame.size - at { at } else { none }
}

// Restores a payload of `size` bytes in the pool's work area, from the selected window and the
// sequences at `start`, and returns where they end. `input` is a frame, and then at least `overrun`
// bytes of anything.
pub fn Restorer.restore(
  edit self,
  edit pool: Pool,
  input: [u8],
  frame_size: Size,
  start: Int,
  size: Size,
) -> Int fails Damaged {
  require frame_size + overrun <= input.size

  (count, end) = read_sequences(pool, input, frame_size, start, size, edit @sequences)
  pool.copy_sequences(input, @sequences[..count])
  end
}

// Returns how many sequences there are, and where they end.
simd fn read_sequences(
  pool: Pool,
  input: [u8],
  frame_size: Size,
  start: Int,
  size: Size,
  edit sequences: [Sequence],
) -> (Int, Int) fails Damaged {
  require 0 <= start <= frame_size <= wire.max_frame_size, frame_size + overrun <= input.size
  require size <= max_payload_size

  frame = input[..frame_size]
  bytes = pool.bytes[..]
  spans = pool.window.spans[..]
  window_size = Int(pool.window.size)
  page_bits = pool.window.page_bits
  end = window_size + size
  var at = start, position = window_size, count = 0
  while position < end {
    if at >= frame_size { fail :bad_frame }
    token = Int(input[at])
    at += 1
    var literals = token >> 4
    if literals == escape {
      literals += read_varint(frame, edit at)
      if literals > frame_size - at { fail :bad_frame }
    }

    edit sequence = sequences[count]
    count += 1
    sequence.literals_at = u16(at)
    sequence.literals = u16(literals)
    at += literals
    position += literals
    if position >= end {
      if position > end { fail :bad_frame }
      sequence.source = pool.window.payload_address
      sequence.length = 0
      break
    }

    // Long matches are too common to branch on, unless their varint has several bytes.
    distance = Int(input.load_le16(at))
    has_varint = ((token & 15) + 1) >> 4
    more = Int(input[at + 2]) & -has_varint
    var length = min_match + (token & 15)
    if more < 0x80 {
      length += more
      at += 2 + has_varint
    } else {
      at += 2
      length += read_varint(frame, edit at)
    }

    if length > end - position { fail :bad_frame }
    from = position - distance
    if distance == 0 or from < 0 {
      if at > frame_size { fail :bad_frame }
      fail :bad_distance
    }

    span = spans[span_number(from, window_size, page_bits)]
    address = from + span.offset
    bytes.prefetch(address)
    bytes.prefetch(address + max(length, overrun) - 1)
    is_simple = length <= min(min(span.end - from, distance), 2 * overrun)
    sequence.source = if is_simple { address } else { -distance }
    sequence.length = u32(length)
    position += length
  }

  if at > frame_size { fail :bad_frame }
  (count, at)
}
