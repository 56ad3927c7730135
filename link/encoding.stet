// The bytes that the sender writes for each part of a frame, and proofs that format.stet reads
// them back.

import leb128
import ../memory/sameness { repeats }
import ../memory/shape { Contents, Shape }
import ../settings { max_payload_size }
import ./format {
  Decoded, Meaning, Number, Sequence, count_at, decoded, kept, meaning, sequence_at, source_for,
  varint_at,
}

pub spec fn varint(number: Int) -> [u8] {
  require number >= 0
  claim result.size >= 1
  claim if number < 1 << 7 { result == [u8(number)] }
  claim if number < 1 << 14 { result.size <= 2 }
  claim if number < 1 << 21 { result.size <= 3 }
  claim if number < 1 << 35 { result.size <= 5 }

  leb128.encoding(number)
}

// What follows a count's four bits.
pub spec fn escaped(count: Int) -> [u8] {
  if count < 15 { [] } else { varint(count - 15) }
}

// A sequence as far as its literals.
pub spec fn literal_count(count: Int, length_bits: Int) -> [u8] {
  require count >= 0, 0 <= length_bits <= 15

  [u8(min(count, 15) * 16 + length_bits)] + escaped(count)
}

pub spec fn sequence(literals: [u8], distance: Int, length: Int) -> [u8] {
  require 0 <= distance <= 0xffff, length >= 4
  claim if literals.size + length <= max_payload_size {
    result.size <= literals.size + length + literals.size / 128
  }

  literal_count(literals.size, min(length - 4, 15))
    + literals
    + [u8(distance % 256), u8(distance / 256)]
    + escaped(length - 4)
}

// Whether `code` is sequences that take a text from one size to another, in whatever frame it's in.
pub spec fn spells(code: [u8], text: [u8], from: Int, to: Int) -> Bool {
  opaque

  0 <= from <= to <= text.size and every frame: List<u8> {
    every at in 0..=frame.size {
      if appears_at(frame, code, at) {
        decoded(frame, at, text[..from], text.size)
          == decoded(frame, at + code.size, text[..to], text.size)
      }
    }
  }
}

pub proof fn spells_nothing(text: [u8], from: Int) {
  require 0 <= from <= text.size
  claim spells([], text, from, from)
}

pub proof fn spells_a_match(
  code: [u8],
  text: [u8],
  from: Int,
  to: Int,
  literals: Int,
  distance: Int,
  length: Int,
) {
  require spells(code, text, from, to), 0 <= to, literals >= 0, length >= 4
  require to + literals + length <= text.size <= 1 << 48
  require 1 <= distance <= 0xffff, repeats(text, to + literals, distance, length)

  more = sequence(text[to..to + literals], distance, length)

  claim spells(code + more, text, from, to + literals + length)

  prove every frame: List<u8> {
    every at in 0..=frame.size {
      if appears_at(frame, more, at) {
        decoded(frame, at, text[..to], text.size)
          == decoded(frame, at + more.size, text[..to + literals + length], text.size)
      }
    }
  } by {
    match_reads_back(frame, at, text, to, literals, distance, length)
  }
}

pub proof fn spells_the_rest(code: [u8], text: [u8], from: Int, to: Int) {
  require spells(code, text, from, to), 0 <= to < text.size <= 1 << 48

  more = literal_count(text.size - to, 0) + text[to..]

  claim spells(code + more, text, from, text.size)
}

pub proof fn spells_only_literals(window: [u8], payload: [u8]) {
  require window.size <= 1 << 16, 0 < payload.size <= max_payload_size

  code = literal_count(payload.size, 0) + payload

  claim spells(code, window + payload, window.size, window.size + payload.size)
}

// Whether `code` is the sources that take the pages from one shape to another while a stream keeps
// the first `done` bytes of a payload, in whatever frame it's in.
pub spec fn moves(code: [u8], stream: Int, size: Int, from: Shape, to: Shape, done: Int) -> Bool {
  opaque

  from.has_stream(stream) and to.has_stream(stream) and every frame: List<u8> {
    every at in 0..=frame.size {
      if appears_at(frame, code, at) {
        kept(from, stream, size, frame, at) == kept(to, stream, size - done, frame, at + code.size)
      }
    }
  }
}

pub proof fn moves_a_piece(code: [u8], stream: Int, size: Int, from: Shape, to: Shape, done: Int) {
  require moves(code, stream, size, from, to, done), done < size
  require to.has_stream(stream), to.room[stream] > 0

  piece = to.piece_size(stream, size - done)

  claim moves(code, stream, size, from, to.with_piece(stream, piece), done + piece)
}

pub proof fn moves_a_page(
  code: [u8],
  stream: Int,
  size: Int,
  from: Shape,
  to: Shape,
  done: Int,
  source: Int,
) {
  require moves(code, stream, size, from, to, done), done < size, 0 <= source <= 1 << 56
  require to.has_stream(stream), to.room[stream] == 0, to.can_supply(stream, source_for(source))

  ready = to.with_new_page(stream, source_for(source))
  piece = ready.piece_size(stream, size - done)
  after = ready.with_piece(stream, piece)

  claim moves(code + varint(source), stream, size, from, after, done + piece)

  prove every frame: List<u8> {
    every at in 0..=frame.size {
      if appears_at(frame, code + varint(source), at) {
        kept(from, stream, size, frame, at)
          == kept(after, stream, size - done - piece, frame, at + code.size + varint(source).size)
      }
    }
  } by {
    both_appear(frame, code, varint(source), at)
    varint_reads_back(frame, at + code.size, source)
    unfold kept(to, stream, size - done, frame, at + code.size)
  }
}

// Puts a frame's size in front of the rest.
pub spec fn framed(body: [u8]) -> [u8] { [u8(body.size % 256), u8(body.size / 256 % 256)] + body }

pub proof fn frame_reads_back(
  before: Contents,
  stream: Int,
  payload: [u8],
  sequences: [u8],
  sources: [u8],
  shape: Shape,
) {
  require before.shape.has_stream(stream), 0 < payload.size <= max_payload_size
  require sequences.size + sources.size <= 0xffff, shape.settings == before.shape.settings

  window = before.window_of(stream)
  head = varint(stream) + varint(payload.size)
  frame = framed(head + sequences + sources)
  histories = before.histories.with_item_at(stream, before.histories[stream] + payload)

  require spells(sequences, window + payload, window.size, window.size + payload.size)
  require moves(sources, stream, payload.size, before.shape, shape, payload.size)

  claim meaning(before, frame)
    == Meaning { message: :bytes(stream, payload), after: Contents { shape, histories } }

  both_appear(frame, head + sequences, sources, 2)
  head_reads_back(frame, stream, payload.size)

  text = window + payload
  end = 2 + head.size + sequences.size
  prove text[..window.size] == window
    and text[..text.size] == text
    and text[window.size..] == payload
  prove decoded(frame, 2 + head.size, window, text.size) == decoded(frame, end, text, text.size)
  prove decoded(frame, end, text, text.size) == Decoded { text, end }
  prove kept(before.shape, stream, payload.size, frame, end)
    == kept(shape, stream, 0, frame, frame.size)
}

pub proof fn closing_frame_reads_back(before: Contents, stream: Int) {
  require before.shape.has_stream(stream)

  frame = framed(varint(stream) + varint(0))

  claim meaning(before, frame)
    == Meaning { message: :closed(stream), after: before.released(stream) }
}

pub proof fn trimming_frame_reads_back(before: Contents, stream: Int, count: Int) {
  require before.shape.has_stream(stream), 1 <= count <= min(before.shape.pages[stream], 1 << 16)

  head = varint(stream) + varint(0)
  frame = framed(head + varint(count))

  claim meaning(before, frame) == Meaning { message: none, after: before.trimmed(stream, count) }
}

proof fn head_reads_back(frame: [u8], stream: Int, size: Int) {
  require 0 <= stream <= 1 << 56, 0 <= size <= 1 << 56
  require appears_at(frame, varint(stream) + varint(size), 2)

  middle = 2 + varint(stream).size

  claim varint_at(frame, 2) == Number { value: stream, end: middle }
  claim varint_at(frame, middle) == Number { value: size, end: middle + varint(size).size }
}

proof fn both_appear(frame: [u8], first: [u8], second: [u8], at: Int) {
  require appears_at(frame, first + second, at)
  claim appears_at(frame, first, at) and appears_at(frame, second, at + first.size)
}

proof fn varint_reads_back(frame: [u8], at: Int, number: Int) {
  require 0 <= number <= 1 << 56, appears_at(frame, varint(number), at)
  claim varint_at(frame, at) == Number { value: number, end: at + varint(number).size }

  // std has proved this of LEB128.
  leb128.reads_back(frame[at..], u64(number))
}

proof fn literals_read_back(frame: [u8], at: Int, literals: [u8], length_bits: Int) {
  require literals.size <= 1 << 48, 0 <= length_bits <= 15

  head = literal_count(literals.size, length_bits)

  require appears_at(frame, head + literals, at)

  claim format.literal_count_at(frame, at) == Number { value: literals.size, end: at + head.size }
  claim Int(frame[at]) % 16 == length_bits and appears_at(frame, literals, at + head.size)
}

proof fn match_reads_back(
  frame: [u8],
  at: Int,
  text: [u8],
  to: Int,
  literals: Int,
  distance: Int,
  length: Int,
) {
  require 0 <= to, literals >= 0, length >= 4, to + literals + length <= text.size <= 1 << 48
  require 1 <= distance <= 0xffff, repeats(text, to + literals, distance, length)

  code = sequence(text[to..to + literals], distance, length)

  require appears_at(frame, code, at)

  claim decoded(frame, at, text[..to], text.size)
    == decoded(frame, at + code.size, text[..to + literals + length], text.size)

  head = literal_count(literals, min(length - 4, 15))
  front = head + text[to..to + literals]
  literals_read_back(frame, at, text[to..to + literals], min(length - 4, 15))

  // The distance follows the literals, and with it the whole sequence reads back.
  prove frame[at + front.size] + 256 * frame[at + front.size + 1] == distance

  parts = Sequence { literals_at: at + head.size, literals, distance, length, end: at + code.size }

  // The bytes are read as the sequence that was written, so what's left is to apply it.
  prove sequence_at(frame, at, to, text.size) == parts

  applied = parts.applied(frame, text[..to])
  prove every i in 0..to + literals + length { applied[i] == text[i] }
}
