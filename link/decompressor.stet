// The receiving end. It makes no decisions, and checks each one that the sender has made.

import leb128
import ../memory/pool { Pool, overrun }
import ../settings { Settings, max_payload_size }
import ./wire

// The bytes are only borrowed, until the closure that's given the event returns.
pub type Event = bytes([u8]) | closed

pub table Damaged | message: Str {
  unknown_format  | "the link doesn't start with a header of this version"
  other_settings  | "the sender's settings aren't the receiver's"
  bad_frame       | "a frame's sizes don't add up"
  unknown_stream  | "a frame is for a stream that the settings don't have"
  bad_distance    | "a match starts outside its stream's own bytes"
  bad_page_move   | "a frame asks for a page that its stream can't have"
  truncated       | "the link ended partway through a frame or its header"
}

Damaged is Shown {
  fn text(self) -> Text { @message }
}

pub type Decompressor {
  pool: Pool,
  has_header: Bool = false,
  damage: Damaged? = none,

  // The start of a unit, which is the header or a frame, whose end hasn't arrived yet.
  partial: List<u8>,
  partial_size: Size = 0,
}

// Allocates all the memory that this end will ever use.
pub fn Decompressor.new(settings: Settings) -> Decompressor {
  Decompressor { pool: Pool.new(settings), partial: List.filled(wire.max_frame_size, u8(0)) }
}

// Takes the link's next bytes, cut anywhere, and calls deliver with a stream and an event for each
// frame that they complete. After a failure the two ends are out of step, so every later call
// fails.
pub fn Decompressor.feed(edit self, bytes: [u8], deliver: fn(Size, Event)) fails Damaged {
  if @damage is some(damage) { fail damage }
  var used = 0
  while used < bytes.size {
    used += (@read_some(bytes[used..], deliver) catch damage {
      @damage = damage
      fail damage
    })
  }
}

// Call this when the link ends, to learn whether it was cut off inside a frame.
pub fn Decompressor.finish(self) fails Damaged {
  if @damage is some(damage) { fail damage }
  if @partial_size > 0 { fail :truncated }
}

pub fn Decompressor.free_pages(self) -> Size { @pool.free_pages() }

// Returns none if there's no such stream.
pub fn Decompressor.pages_of(self, stream: Int) -> Size? {
  if 0 <= stream < @pool.settings.streams { @pool.pages_of(stream) } else { none }
}

// Reads at most one unit, and returns how many bytes it used. Only a unit that's cut is copied.
fn Decompressor.read_some(edit self, bytes: [u8], deliver: fn(Size, Event)) -> Size fails Damaged {
  if @partial_size == 0 and bytes.slice(0, @unit_size(bytes)) is some(unit) {
    read_unit(edit @pool, edit @has_header, unit, deliver)
    return unit.size
  }

  piece = bytes.first_items(@unit_size(@partial[..@partial_size]) - @partial_size)
  @partial[@partial_size..@partial_size + piece.size].copy_from(piece)
  @partial_size += piece.size
  if @partial_size == @unit_size(@partial[..@partial_size]) {
    read_unit(edit @pool, edit @has_header, @partial[..@partial_size], deliver)
    @partial_size = 0
  }

  piece.size
}

// How long the next unit is known to be, given how it starts.
fn Decompressor.unit_size(self, start: [u8]) -> Size fails Damaged {
  if not @has_header { return wire.header_size }
  body_size = start.le16(0) else return wire.prefix_size
  size = wire.prefix_size + Int(body_size)
  if size > wire.max_frame_size { fail :bad_frame }
  size
}

fn read_unit(edit pool: Pool, edit has_header: Bool, unit: [u8], deliver: fn(Size, Event))
    fails Damaged {
  if has_header { return read_frame(edit pool, unit, deliver) }
  if not unit.starts_with(wire.magic) { fail :unknown_format }
  if unit != wire.header(pool.settings) { fail :other_settings }
  has_header = true
}

fn read_frame(edit pool: Pool, frame: [u8], deliver: fn(Size, Event)) fails Damaged {
  var at = wire.prefix_size
  stream = read_varint(frame, edit at)
  if stream >= pool.settings.streams { fail :unknown_stream }
  size = read_varint(frame, edit at)
  if size > max_payload_size { fail :bad_frame }

  pool.select(stream)
  at = read_sequences(edit pool, frame, at, size)
  pool.keep_payload(stream, size, current => {
    source = wire.source_of(read_varint(frame, edit at))
    if not current.can_supply(stream, source) { fail Damaged.bad_page_move }
    source
  })

  if at != frame.size { fail :bad_frame }
  if size == 0 {
    pool.release(stream)
    deliver(stream, :closed)
  } else {
    deliver(stream, :bytes(pool.work_area()[..size]))
  }
}

// Restores a payload in the pool's work area, and returns where its sequences end.
fn read_sequences(edit pool: Pool, frame: [u8], start: Int, size: Size) -> Int fails Damaged {
  var at = start, done = 0
  while done < size {
    token = frame.get(at) else fail :bad_frame
    at += 1
    literals = read_length(frame, edit at, token >> 4)
    if literals > size - done or literals > frame.size - at { fail :bad_frame }
    if literals <= overrun and at + overrun <= frame.size {
      pool.work_area()[done..done + overrun].copy_from(frame[at..at + overrun])
    } else {
      pool.work_area()[done..done + literals].copy_from(frame[at..at + literals])
    }

    at += literals
    done += literals
    if done == size { break }

    distance = Int(frame.le16(at) else fail :bad_frame)
    at += 2
    length = wire.min_match + read_length(frame, edit at, token & 15)
    if length > size - done { fail :bad_frame }
    if not 1 <= distance <= pool.window.size + done { fail :bad_distance }
    pool.repeat(done, distance, length)
    done += length
  }

  at
}

inline fn read_length(frame: [u8], edit at: Int, bits: u8) -> Int fails Damaged {
  if bits < wire.escape { bits } else { wire.escape + read_varint(frame, edit at) }
}

inline fn read_varint(frame: [u8], edit at: Int) -> Size fails Damaged {
  number = leb128.read(frame, edit at) else fail :bad_frame
  Size.of(number) else fail :bad_frame
}
