// Builds a payload in the pool's work area, from literals and matches that have been checked.
//
// In the proofs, `text` is the selected window and then the payload that's meant to come out.

import ../settings { max_payload_size }
import ./sameness { are_same, repeats }
import ./steps { overrun }
import ./window { Window, has_text, span_has_text }

// `source` is the match's address in the pool. If the match is too long for two blocks, overlaps
// itself or crosses the end of a page, it's minus the distance instead.
pub data CheckedSequence {
  source: Int = 0,
  literals_at: u16 = 0,
  literals: u16 = 0,
  length: u32 = 0,
  position: ProofOnly<Int> = proof_only(0),  // Where it starts in the text.
  distance: ProofOnly<Int> = proof_only(0),
}

// Where the text has got to after the first `count` sequences.
pub spec fn position_after(sequences: [CheckedSequence], count: Int, window: Window) -> Int {
  require 0 <= count <= sequences.size

  if count == 0 { return window.size }
  last = sequences[count - 1]
  last.position + last.literals + last.length
}

// Whether the first `count` sequences make all of a text's payload, one after another.
pub spec fn make(
  sequences: [CheckedSequence],
  count: Int,
  text: [u8],
  input: [u8],
  window: Window,
) -> Bool {
  0 <= count <= sequences.size
    and position_after(sequences, count, window) == text.size <= window.size + max_payload_size
    and every number in 0..count {
      sequences[number].position == position_after(sequences, number, window)
        and sequences[number].is_part_of(text, input)
        and sequences[number].has_source_in(window)
    }
}

pub spec fn CheckedSequence.is_part_of(self, text: [u8], input: [u8]) -> Bool {
  @literals_at + @literals + overrun <= input.size
    and are_same(text, @position, input, @literals_at, @literals)
    and repeats(text, @position + @literals, @distance, @length)
}

pub spec fn CheckedSequence.has_source_in(self, window: Window) -> Bool {
  if @position < window.size { return false }
  if @length == 0 { return @source == window.payload_address }
  from = @position + @literals - @distance
  if from < 0 or @distance < 1 { return false }
  span = window.span_at(from)
  @source == -@distance
    or (@source == from + span.offset
      and @length <= min(min(span.end - from, @distance), 2 * overrun))
}

spec fn keeps(bytes: [u8], before: [u8], end: Int) -> Bool {
  bytes.size == before.size and are_same(bytes, 0, before, 0, end)
}

// It may leave junk in the work area, past the payload.
pub simd fn copy_sequences(
  edit bytes: [u8],
  window: Window,
  input: [u8],
  sequences: [CheckedSequence],
  text: ProofOnly<List<u8>>,
) {
  require bytes.size == window.payload_address + max_payload_size + overrun
  proved require window.shows(bytes, text) and make(sequences, sequences.size, text, input, window)
  claim keeps(bytes, old bytes, window.payload_address)
  claim are_same(bytes, window.payload_address, text, window.size, text.size - window.size)

  var to = window.payload_address
  for number, sequence in sequences {
    // The pages are left alone.
    invariant keeps(bytes, old bytes, window.payload_address)

    // The work area has the text, as far as `to`.
    invariant to - window.payload_address == position_after(sequences, number, window) - window.size
      and has_text(bytes, window, text, position_after(sequences, number, window))

    copy_literals(edit bytes, window, input, sequence, to, text)
    to += sequence.literals
    copy_match(edit bytes, window, sequence, to, text)
    to += sequence.length
  }
}

inline fn copy_literals(
  edit bytes: [u8],
  window: Window,
  input: [u8],
  sequence: CheckedSequence,
  to: Int,
  text: ProofOnly<List<u8>>,
) {
  proved require has_text(bytes, window, text, sequence.position)
    and sequence.is_part_of(text, input)
  proved require to == window.payload_address + sequence.position - window.size
  claim keeps(bytes, old bytes, window.payload_address)
  claim has_text(bytes, window, text, sequence.position + sequence.literals)

  at = Int(sequence.literals_at)
  literals = Int(sequence.literals)
  bytes[to..to + overrun].copy_from(input[at..at + overrun])
  if literals > overrun { bytes[to..to + literals].copy_from(input[at..at + literals]) }
}

inline fn copy_match(
  edit bytes: [u8],
  window: Window,
  sequence: CheckedSequence,
  to: Int,
  text: ProofOnly<List<u8>>,
) {
  spec start = sequence.position + sequence.literals

  proved require has_text(bytes, window, text, start) and sequence.has_source_in(window)
  proved require repeats(text, start, sequence.distance, sequence.length)
  proved require to == window.payload_address + start - window.size
  claim keeps(bytes, old bytes, window.payload_address)
  claim has_text(bytes, window, text, start + sequence.length)

  length = Int(sequence.length)
  if sequence.source >= 0 {
    last_block = max(length - overrun, 0)
    bytes.copy32(sequence.source, to)
    bytes.copy32(sequence.source + last_block, to + last_block)
  } else {
    repeat(edit bytes, window, to - window.payload_address, -sequence.source, length, text)
  }
}

// Extends the first `at` bytes of the payload by repeating what's `distance` bytes back.
fn repeat(
  edit bytes: [u8],
  window: Window,
  at: Int,
  distance: Int,
  length: Int,
  text: ProofOnly<List<u8>>,
) {
  require 1 <= distance <= window.size + at, at + length <= max_payload_size
  proved require has_text(bytes, window, text, window.size + at)
  proved require repeats(text, window.size + at, distance, length) and length >= 0
  claim keeps(bytes, old bytes, window.payload_address)
  claim has_text(bytes, window, text, window.size + at + length)

  var position = window.size + at - distance, to = window.payload_address + at
  end = to + length
  while to < end {
    invariant end - length <= to <= end and keeps(bytes, old bytes, window.payload_address)
    invariant position + distance == window.size + to - window.payload_address
    decreases end - to

    (from, run) = window.locate(position)
    size = min(run, end - to)
    proof span_has_text(bytes, window, text, position + distance, position)
    copy_forward(edit bytes, from, to, size)
    prove every done in 0..size { bytes[to + done] == text[position + distance + done] }
    position += size
    to += size
  }
}

// Copies as if a byte at a time, so that a range that overlaps its copy is repeated.
inline fn copy_forward(edit bytes: [u8], from: Int, to: Int, size: Int) {
  require 0 <= from < to
  proved require 0 <= size <= bytes.size - to - overrun
  claim keeps(bytes, old bytes, to) and are_same(bytes, to, bytes, from, size)

  if to - from >= overrun {
    for done in 0..size by overrun { bytes.copy32(from + done, to + done) }
  } else {
    // Each pass doubles the pattern.
    var done = 0
    while done < size {
      // What has been copied so far repeats, and ends with a whole pattern.
      invariant are_same(bytes, to, bytes, from, done)
      invariant done == size or are_same(bytes, from + done, bytes, from, to - from)
      decreases size - done

      piece = min(to + done - from, size - done)
      bytes.copy_items(from, to + done, piece)
      done += piece
    }
  }
}
