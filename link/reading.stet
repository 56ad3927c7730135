// What a whole link means, for proofs. It's read a byte at a time, so where the link was cut can't
// matter.

import ../memory/shape { Contents }
import ../settings { Settings }
import ./format { Message, meaning }
import ./wire

// The messages so far. `progress` is none once the link has broken the format.
pub spec data Reading { messages: List<Message>, progress: Progress? }

// `pending` is the start of a unit, which is the header or a frame.
pub spec data Progress { contents: Contents, has_header: Bool, pending: List<u8> }

pub spec fn Reading.new(settings: Settings) -> Reading {
  Reading {
    messages: [],
    progress: Progress { contents: Contents.new(settings), has_header: false, pending: [] },
  }
}

pub spec fn Reading.after(self, bytes: [u8]) -> Reading {
  opaque

  claim @messages.is_prefix_of(result.messages)
  claim if @progress is none or bytes.is_empty() { result == self }

  last = bytes.last() else return self
  before = @after(bytes[..bytes.size - 1])
  progress = before.progress else return before
  before.with_unit(progress.pending + [last])
}

// How long a unit is known to be, given how it starts.
pub spec fn unit_size(has_header: Bool, start: [u8]) -> Int {
  if not has_header { return wire.header_size }
  if start.size < 2 { 2 } else { 2 + start[0] + 256 * start[1] }
}

// Takes the next unit, or as much of it as has arrived.
pub spec fn Reading.with_unit(self, unit: [u8]) -> Reading {
  opaque

  progress = @progress else return self
  damaged = Reading { ..self, progress: none }
  size = unit_size(progress.has_header, unit)
  if size > wire.max_frame_size { return damaged }
  if unit.size < size {
    return Reading { ..self, progress: Progress { ..progress, pending: unit } }
  }

  next = Progress { ..progress, has_header: true, pending: [] }
  if not progress.has_header {
    if unit != wire.header(progress.contents.shape.settings) { return damaged }
    return Reading { ..self, progress: next }
  }

  frame = meaning(progress.contents, unit) else return damaged
  Reading {
    messages: @messages + [frame.message],
    progress: Progress { ..next, contents: frame.after },
  }
}

pub proof fn in_two_pieces(reading: Reading, first: [u8], second: [u8]) {
  claim reading.after(first + second) == reading.after(first).after(second)

  if second.size > 0 {
    in_two_pieces(reading, first, second[..second.size - 1])
    prove (first + second)[..first.size + second.size - 1] == first + second[..second.size - 1]
    unfold reading.after(first + second)
    unfold reading.after(first).after(second)
  }
}

// Bytes that don't go past the end of a unit can be read together.
proof fn within_a_unit(reading: Reading, progress: Progress, piece: [u8]) {
  unit = progress.pending + piece

  require reading.progress == progress, piece.size > 0
  require unit.size <= unit_size(progress.has_header, unit)
  decreases piece.size

  claim reading.after(piece) == reading.with_unit(unit)

  unfold reading.after(piece)
  if piece.size > 1 { within_a_unit(reading, progress, piece[..piece.size - 1]) }
  prove progress.pending + piece[..piece.size - 1] + [piece[piece.size - 1]] == unit
}

// The first `size` bytes can be read together, if they don't go past the end of a unit.
pub proof fn first_piece(reading: Reading, bytes: [u8], size: Int) {
  require 0 < size <= bytes.size
  claim if reading.progress is some(progress) {
    unit = progress.pending + bytes[..size]
    if unit.size <= unit_size(progress.has_header, unit) {
      reading.after(bytes) == reading.with_unit(unit).after(bytes[size..])
    }
  }

  prove bytes == bytes[..size] + bytes[size..]

  in_two_pieces(reading, bytes[..size], bytes[size..])
  if reading.progress is some(progress) {
    unit = progress.pending + bytes[..size]
    if unit.size <= unit_size(progress.has_header, unit) {
      within_a_unit(reading, progress, bytes[..size])
    }
  }
}
