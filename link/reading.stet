// What a whole link means, for proofs. It's read a byte at a time, so where the link was cut can't
// matter.

import ../memory/shape { Contents }
import ../settings { Settings, max_payload_size }
import ./encoding { framed }
import ./format { Meaning, Message, meaning, with_message }
import ./wire

// The messages so far. `progress` is none once the link has broken the format.
pub spec data Reading { messages: List<Message>, progress: Progress? }

// `pending` is the start of a unit, which is the header or a frame.
pub spec data Progress { contents: Contents, has_header: Bool, pending: List<u8> }

pub spec fn Reading.new(settings: Settings) -> Reading {
  Reading {
    messages: [],
    progress: Progress { contents: Contents.new(settings), has_header: false, pending: [] },
  }
}

pub spec fn Reading.after(self, bytes: [u8]) -> Reading {
  opaque

  claim @messages.is_prefix_of(result.messages)
  claim if @progress is none or bytes.is_empty() { result == self }

  last = bytes.last() else return self
  before = @after(bytes[..bytes.size - 1])
  progress = before.progress else return before
  before.with_unit(progress.pending + [last])
}

// How long a unit is known to be, given how it starts.
pub spec fn unit_size(has_header: Bool, start: [u8]) -> Int {
  if not has_header { return wire.header_size }
  if start.size < 2 { 2 } else { 2 + start[0] + 256 * start[1] }
}

// Takes the next unit, or as much of it as has arrived.
pub spec fn Reading.with_unit(self, unit: [u8]) -> Reading {
  opaque

  progress = @progress else return self
  damaged = Reading { ..self, progress: none }
  size = unit_size(progress.has_header, unit)
  if size > wire.max_frame_size { return damaged }
  if unit.size < size {
    return Reading { ..self, progress: Progress { ..progress, pending: unit } }
  }

  next = Progress { ..progress, has_header: true, pending: [] }
  if not progress.has_header {
    if unit != wire.header(progress.contents.shape.settings) { return damaged }
    return Reading { ..self, progress: next }
  }

  frame = meaning(progress.contents, unit) else return damaged
  Reading {
    messages: with_message(@messages, frame.message),
    progress: Progress { ..next, contents: frame.after },
  }
}

pub proof fn in_two_pieces(reading: Reading, first: [u8], second: [u8]) {
  claim reading.after(first + second) == reading.after(first).after(second)

  if second.size > 0 { in_two_pieces(reading, first, second[..second.size - 1]) }
}

// Bytes that don't go past the end of a unit can be read together.
proof fn within_a_unit(reading: Reading, progress: Progress, piece: [u8]) {
  unit = progress.pending + piece

  require reading.progress == progress, piece.size > 0
  require unit.size <= unit_size(progress.has_header, unit)
  decreases piece.size

  claim reading.after(piece) == reading.with_unit(unit)

  if piece.size > 1 { within_a_unit(reading, progress, piece[..piece.size - 1]) }
}

// The first `size` bytes can be read together, if they don't go past the end of a unit.
pub proof fn first_piece(reading: Reading, bytes: [u8], size: Int) {
  require 0 < size <= bytes.size
  claim if reading.progress is some(progress) {
    unit = progress.pending + bytes[..size]
    if unit.size <= unit_size(progress.has_header, unit) {
      reading.after(bytes) == reading.with_unit(unit).after(bytes[size..])
    }
  }

  // The rest is read after them.
  in_two_pieces(reading, bytes[..size], bytes[size..])
  if reading.progress is some(progress) {
    unit = progress.pending + bytes[..size]
    if unit.size <= unit_size(progress.has_header, unit) {
      within_a_unit(reading, progress, bytes[..size])
    }
  }
}

// The messages that carry one write.
pub spec fn pieces(stream: Int, bytes: [u8]) -> [Message] {
  decreases bytes.size
  claim every piece in result {
    piece is :bytes(owner, part) and owner == stream and part.size > 0
  }

  claim result.flat_map(piece => bytes_in(piece)) == bytes

  if bytes.is_empty() { return [] }
  size = min(bytes.size, max_payload_size)
  [Message.bytes(stream, bytes[..size])] + pieces(stream, bytes[size..])
}

pub spec fn bytes_in(message: Message) -> [u8] {
  if message is :bytes(_, bytes) { bytes } else { [] }
}

// A frame that's sent between units is read as it's meant. The first needs the header before it.
pub proof fn sent_frame(
  reading: Reading,
  contents: Contents,
  has_header: Bool,
  body: [u8],
  meant: Meaning,
) {
  require reading.progress == Progress { contents, has_header, pending: [] }
  require 2 + body.size <= wire.max_frame_size, meaning(contents, framed(body)) == meant

  header = if has_header { [] } else { wire.header(contents.shape.settings)[..] }
  progress = Progress { contents: meant.after, has_header: true, pending: [] }

  claim reading.after(header + framed(body))
    == Reading { messages: with_message(reading.messages, meant.message), progress }

  ready = Progress { contents, has_header: true, pending: [] }
  if not has_header {
    within_a_unit(reading, Progress { ..ready, has_header }, header)
  }

  prove reading.after(header) == Reading { ..reading, progress: ready }
  within_a_unit(Reading { ..reading, progress: ready }, ready, framed(body))
  in_two_pieces(reading, header, framed(body))
}

// All that has been delivered on a stream since it was last closed.
pub spec fn history_of(messages: [Message], stream: Int) -> [u8] {
  last = messages.last() else return []
  before = history_of(messages[..messages.size - 1], stream)
  match last {
    :bytes(owner, bytes) => if owner == stream { before + bytes } else { before }
    :closed(owner) => if owner == stream { [] } else { before }
  }
}

pub spec fn Reading.has_own_histories(self) -> Bool {
  progress = @progress else return true
  every stream, history in progress.contents.histories { history == history_of(@messages, stream) }
}

pub proof fn histories_are_own(settings: Settings, link: [u8]) {
  claim Reading.new(settings).after(link).has_own_histories()

  if link.last() is some(last) {
    histories_are_own(settings, link[..link.size - 1])
    before = Reading.new(settings).after(link[..link.size - 1])
    if before.progress is some(progress) { unit_keeps_histories(before, progress.pending + [last]) }
  }
}

proof fn unit_keeps_histories(before: Reading, unit: [u8]) {
  require before.has_own_histories()
  claim before.with_unit(unit).has_own_histories()
}
