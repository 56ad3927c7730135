// What a frame means, as wire.stet describes it. This is only for proofs, which hold both ends to
// it, so it's written to be plain and shares no code with them.
//
// There's no pool here. A match can only copy from `text`, which is one stream's own bytes.

import leb128
import ../memory/sameness { are_same, repeats }
import ../memory/shape { Contents, Shape }
import ../memory/source { Source }
import ../settings { max_payload_size }

pub spec data Number { value: Int, end: Int }

pub spec fn varint_at(frame: [u8], at: Int) -> Number? {
  opaque

  claim if result is some(number) {
    0 <= at < number.end <= frame.size and 0 <= number.value <= 1 << 56
  }

  if at < 0 or at > frame.size { return none }
  size = leb128.end(frame[at..], 0)
  value = Int(leb128.first(frame[at..]))
  if size == 0 or value > 1 << 56 { none } else { Number { value, end: at + size } }
}

pub proof fn short_varint(frame: [u8], at: Int) {
  claim if frame.get(at) is some(byte) and byte < 0x80 {
    varint_at(frame, at) == Number { value: byte, end: at + 1 }
  }
}

// A count that starts as four bits, and may go on in a varint at `at`.
pub spec fn count_at(frame: [u8], at: Int, bits: Int) -> Number? {
  if bits < 15 { return Number { value: bits, end: at } }
  more = try varint_at(frame, at)
  Number { value: 15 + more.value, end: more.end }
}

pub spec fn literal_count_at(frame: [u8], at: Int) -> Number? {
  count_at(frame, at + 1, Int(try frame.get(at)) / 16)
}

// One that has no match has a length of 0.
pub spec data Sequence { literals_at: Int, literals: Int, distance: Int, length: Int, end: Int }

// The sequence at `at`, if it's valid in a text that has reached `position` and will have `size`
// bytes.
pub spec fn sequence_at(frame: [u8], at: Int, position: Int, size: Int) -> Sequence? {
  opaque

  claim if result is some(sequence) {
    sequence.is_in(frame, position) and 0 <= at < sequence.literals_at
  }

  claim if result is some(sequence) { position + sequence.literals + sequence.length <= size }

  count = try literal_count_at(frame, at)
  (literals_at, literals) = (count.end, count.value)
  end = literals_at + literals
  if end > frame.size or position + literals > size { return none }
  if position + literals == size {
    return Sequence { literals_at, literals, distance: 0, length: 0, end }
  }

  if end + 2 > frame.size { return none }
  distance = frame[end] + 256 * frame[end + 1]
  extra = try count_at(frame, end + 2, Int(frame[at]) % 16)
  length = 4 + extra.value
  if distance == 0 or distance > position + literals { return none }
  if position + literals + length > size { return none }
  Sequence { literals_at, literals, distance, length, end: extra.end }
}

pub spec fn Sequence.is_in(self, frame: [u8], position: Int) -> Bool {
  0 <= @literals_at <= @literals_at + @literals <= @end <= frame.size
    and (@length == 0 or (@length > 0 and 1 <= @distance <= position + @literals))
}

// Adds a sequence's literals and then its match to a text.
pub spec fn Sequence.applied(self, frame: [u8], text: [u8]) -> [u8] {
  opaque

  require @is_in(frame, text.size)
  claim result.size == text.size + @literals + @length and are_same(result, 0, text, 0, text.size)
  claim are_same(result, text.size, frame, @literals_at, @literals)
  claim repeats(result, text.size + @literals, @distance, @length)

  with_match(text + frame[@literals_at..@literals_at + @literals], @distance, @length)
}

spec fn with_match(text: [u8], distance: Int, length: Int) -> [u8] {
  require length == 0 or (length > 0 and 1 <= distance <= text.size)
  claim result.size == text.size + length and are_same(result, 0, text, 0, text.size)
  claim repeats(result, text.size, distance, length)

  if length == 0 { return text }
  before = with_match(text, distance, length - 1)
  before + [before[before.size - distance]]
}

pub spec data Decoded { text: List<u8>, end: Int }

// Applies the sequences from `at` on until the text has `size` bytes.
pub spec fn decoded(frame: [u8], at: Int, text: [u8], size: Int) -> Decoded? {
  decreases frame.size - at
  claim if result is some(all) { at <= all.end <= frame.size and all.text.size == size }
  claim if result is some(all) { are_same(all.text, 0, text, 0, text.size) }

  if at > frame.size { return none }
  if text.size == size { return Decoded { text, end: at } }
  sequence = try sequence_at(frame, at, text.size, size)
  decoded(frame, sequence.end, sequence.applied(frame, text), size)
}

// A payload that has no matches is one sequence.
pub proof fn unmatched(frame: [u8], start: Int, window: [u8], size: Int) {
  require size > 0

  all = decoded(frame, start, window, window.size + size)

  claim if literal_count_at(frame, start) is none { all is none }
  claim if literal_count_at(frame, start) is some(count)
      and count.value == size <= frame.size - count.end {
    all == Decoded { text: window + frame[count.end..count.end + size], end: count.end + size }
  }
}

pub spec fn source_for(code: Int) -> Source {
  require 0 <= code <= 1 << 56

  if code == 0 { :own } else if code == 1 { :free } else { :taken_from(code - 2) }
}

// The pages after a stream has kept `left` more bytes, if the rest of the frame from `at` is just
// the sources that it needs.
pub spec fn kept(shape: Shape, stream: Int, left: Int, frame: [u8], at: Int) -> Shape? {
  require shape.has_stream(stream)
  decreases left
  claim if result is some(after) { after.settings == shape.settings }

  if left <= 0 {
    return if at == frame.size { shape } else { none }
  }

  var ready = shape, next = at
  if shape.room[stream] <= 0 {
    code = try varint_at(frame, at)
    if not shape.can_supply(stream, source_for(code.value)) { return none }
    (ready, next) = (shape.with_new_page(stream, source_for(code.value)), code.end)
  }

  size = ready.piece_size(stream, left)
  kept(ready.with_piece(stream, size), stream, left - size, frame, next)
}

pub spec type Message = bytes(Int, List<u8>) | closed(Int)

// What a frame says, and what it leaves in the pool. One that only frees pages says nothing.
pub spec data Meaning { message: Message?, after: Contents }

pub spec fn with_message(messages: [Message], message: Message?) -> [Message] {
  if message is some(last) { messages + [last] } else { messages }
}

// A frame starts with its size, which isn't looked at here.
pub spec fn meaning(before: Contents, frame: [u8]) -> Meaning? {
  opaque

  number = try varint_at(frame, 2)
  size = try varint_at(frame, number.end)
  stream = number.value
  if not before.shape.has_stream(stream) or size.value > max_payload_size { return none }
  if size.value == 0 and size.end == frame.size {
    return Meaning { message: :closed(stream), after: before.released(stream) }
  }

  if size.value == 0 {
    count = try varint_at(frame, size.end)
    if count.end != frame.size or not 1 <= count.value <= before.shape.pages[stream] { return none }
    return Meaning { message: none, after: before.trimmed(stream, count.value) }
  }

  window = before.window_of(stream)
  all = try decoded(frame, size.end, window, window.size + size.value)
  payload = all.text[window.size..]
  shape = try kept(before.shape, stream, size.value, frame, all.end)
  histories = before.histories.with_item_at(stream, before.histories[stream] + payload)
  Meaning { message: :bytes(stream, payload), after: Contents { shape, histories } }
}
