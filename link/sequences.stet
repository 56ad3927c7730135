// Restores a payload from its sequences, in two passes.
//
// Among thousands of streams a window is nearly always cold. So the first pass only checks the
// sequences and starts loading what their matches need, and the second does the copying.

import ../memory/copying { CheckedSequence, make }
import ../memory/pool { Pool }
import ../memory/steps { overrun }
import ../memory/window { Window, span_number }
import ../settings { max_payload_size }
import ./damaged { Damaged }
import ./format { Number, Sequence, count_at, decoded, literal_count_at, sequence_at, short_varint }
import ./wire { escape, min_match, read_varint }

const max_sequences = max_payload_size / min_match + 1

pub type Restorer { sequences: List<CheckedSequence> } where sequences.size == max_sequences

pub fn Restorer.new() -> Restorer {
  Restorer { sequences: List.filled(max_sequences, CheckedSequence {}) }
}

// If the sequence at `start` has a whole payload as its literals, returns where they are. Then
// there's nothing to restore.
pub inline fn find_unmatched(frame: [u8], start: Int, size: Size) -> Int? fails Damaged {
  claim if fails { literal_count_at(frame, start) is none }
  claim if succeeds and result is some(first) {
    literal_count_at(frame, start) == Number { value: size, end: first }
      and 0 <= first <= frame.size - size
  }

  var literals = Int(try frame.get(start)) >> 4, at = start + 1
  if literals == escape { literals += read_varint(frame, edit at) }
  if literals == size and size <= frame.size - at { at } else { none }
}

// Restores a payload of `size` bytes in the pool's work area, from a stream's window and the
// sequences at `start`, and returns where they end. `input` is a frame, and then at least `overrun`
// bytes of anything.
pub fn Restorer.restore(
  edit self,
  edit pool: Pool,
  stream: Size,
  input: [u8],
  frame_size: Size,
  start: Int,
  size: Size,
) -> Int fails Damaged {
  require stream < pool.settings.streams, size <= max_payload_size
  require 0 <= start <= frame_size <= wire.max_frame_size, frame_size + overrun <= input.size

  spec window = (old pool).window_of(stream)
  spec meant = decoded(input[..frame_size], start, window, window.size + size)

  claim never panics
  claim succeeds == (meant is not none)
  claim if succeeds and meant is some(all) {
    result == all.end and pool.bytes_of(:in_work_area(size)) == all.text[window.size..]
  }

  pool.select(stream)
  pool.prefetch_room(stream, size)
  (count, end) =
    read_sequences(pool, input, frame_size, start, size, edit @sequences, proof_only(window))
  spec text = meant?.text else []
  pool.copy_sequences(input, @sequences[..count], proof_only(text))
  end
}

// Returns how many sequences there are, and where they end.
simd fn read_sequences(
  pool: Pool,
  input: [u8],
  frame_size: Size,
  start: Int,
  size: Size,
  edit sequences: [CheckedSequence],
  window: ProofOnly<List<u8>>,
) -> (Int, Int) fails Damaged {
  require 0 <= start <= frame_size <= wire.max_frame_size, frame_size + overrun <= input.size
  require size <= max_payload_size, sequences.size == max_sequences
  proved require window.size == pool.window.size

  spec meant = decoded(input[..frame_size], start, window, window.size + size)

  claim succeeds == (meant is not none)
  claim if succeeds and meant is some(all) {
    result.1 == all.end and make(sequences, result.0, all.text, input, pool.window)
  }

  frame = input[..frame_size]
  bytes = pool.bytes[..]
  spans = pool.window.spans[..]
  window_size = Int(pool.window.size)
  page_bits = pool.window.page_bits
  end = window_size + size
  var at = start, position = window_size, count = 0
  spec var text = window
  while position < end {
    // A sequence that runs past the end of the frame is only noticed later.
    invariant position <= end and start <= at and 0 <= count * min_match <= position - window_size
    invariant if at > frame_size { meant is none }
    invariant if at <= frame_size { meant == decoded(frame, at, text, end) }
    invariant if at <= frame_size {
      text.size == position and make(sequences, count, text, input, pool.window)
    }

    decreases end - position

    if at >= frame_size { fail :bad_frame }
    spec next = sequence_at(frame, at, position, end)
    spec earlier = sequences
    proof unfold sequence_at(frame, at, position, end)
    token = Int(input[at])
    at += 1
    literals = read_literal_count(frame, token, edit at)

    edit sequence = sequences[count]
    count += 1
    sequence.position = proof_only(position)
    sequence.literals_at = u16(at)
    sequence.literals = u16(literals)
    at += literals
    position += literals
    if position >= end {
      if position > end { fail :bad_frame }
      sequence.source = pool.window.payload_address
      sequence.length = 0
      proof if next is some(parts) {
        adds(sequences, earlier, count, parts, text, input, frame_size, pool.window)
      }

      spec text = if next is some(parts) { parts.applied(frame, text) } else { text }
      break
    }

    distance = Int(input.load_le16(at))
    length = read_length(input, frame_size, token, edit at)
    if length > end - position { fail :bad_frame }
    from = position - distance
    if distance == 0 or from < 0 {
      if at > frame_size { fail :bad_frame }
      fail :bad_distance
    }

    prove if next is some(parts) {
      parts.end == at
        and parts.distance == distance
        and parts.length == length
        and parts.literals == literals
        and parts.literals_at == sequence.literals_at
    }

    span = spans[span_number(from, window_size, page_bits)]
    address = from + span.offset
    bytes.prefetch(address)
    bytes.prefetch(address + max(length, overrun) - 1)
    is_simple = length <= min(min(span.end - from, distance), 2 * overrun)
    sequence.source = if is_simple { address } else { -distance }
    sequence.length = u32(length)
    sequence.distance = proof_only(distance)
    position += length
    proof if next is some(parts) {
      adds(sequences, earlier, count, parts, text, input, frame_size, pool.window)
    }

    spec text = if next is some(parts) { parts.applied(frame, text) } else { text }
  }

  if at > frame_size { fail :bad_frame }
  (count, at)
}

// A few literals may run past the end of the frame.
inline fn read_literal_count(frame: [u8], token: Int, edit at: Int) -> Int fails Damaged {
  proved require 0 <= token <= 0xff and 0 <= at <= frame.size

  spec meant = count_at(frame, old at, token / 16)

  claim if succeeds {
    meant is some(count) and result == count.value and at == count.end
  }

  claim if succeeds {
    old at <= at <= frame.size and 0 <= result < frame.size - at + escape
  }

  claim if fails and meant is some(count) { count.end + count.value > frame.size }

  var literals = token >> 4
  if literals == escape {
    literals += read_varint(frame, edit at)
    if literals > frame.size - at { fail :bad_frame }
  }

  literals
}

// Moves past a match's distance and its length, which may run past the end of the frame.
inline fn read_length(input: [u8], frame_size: Size, token: Int, edit at: Int) -> Int
    fails Damaged {
  proved require 0 <= token <= 0xff and 0 <= at < frame_size + escape
  proved require frame_size + overrun <= input.size

  spec meant = count_at(input[..frame_size], old at + 2, token % 16)

  claim if succeeds { old at + 2 <= at and min_match <= result }
  claim (succeeds and at <= frame_size) == (old at + 2 <= frame_size and meant is not none)
  claim if succeeds and meant is some(extra) {
    result == min_match + extra.value and at == extra.end
  }

  proof short_varint(input[..frame_size], at + 2)

  // Long matches are too common to branch on, unless their varint has several bytes.
  has_varint = ((token & 15) + 1) >> 4
  more = Int(input[at + 2]) & -has_varint
  length = min_match + (token & 15)
  if more < 0x80 {
    at += 2 + has_varint
    length + more
  } else {
    at += 2
    length + read_varint(input[..frame_size], edit at)
  }
}

// Sequences that made a text make a longer one, when the frame's next is added to them.
proof fn adds(
  sequences: [CheckedSequence],
  earlier: [CheckedSequence],
  count: Int,
  parts: Sequence,
  text: [u8],
  input: [u8],
  frame_size: Int,
  window: Window,
) {
  require 0 <= frame_size <= input.size - overrun, 0 < count <= sequences.size
  require parts.is_in(input[..frame_size], text.size)
  require text.size + parts.literals + parts.length <= window.size + max_payload_size
  require make(earlier, count - 1, text, input, window)
  require every number in 0..count - 1 { sequences[number] == earlier[number] }

  last = sequences[count - 1]

  require last.position == text.size, last.has_source_in(window)
  require last.literals_at == parts.literals_at, last.literals == parts.literals
  require last.length == parts.length, last.length == 0 or last.distance == parts.distance

  claim make(sequences, count, parts.applied(input[..frame_size], text), input, window)
}
