// The receiving end. It makes no decisions, and checks each one that the sender has made.

import ../memory/pool { Payload, Pool, overrun }
import ../settings { Settings, max_payload_size }
import ./damaged { Damaged }
import ./format { Message, kept, meaning }
import ./lookahead { Lookahead }
import ./sequences { Restorer }
import ./wire { read_varint }

// The bytes are only borrowed, until the closure that's given the event returns.
pub type Event = bytes([u8]) | closed

pub type Decompressor {
  reader: UnitReader,
  damage: Damaged? = none,

  // The start of a unit, which is the header or a frame, whose end hasn't arrived yet.
  partial: List<u8>,
  partial_size: Size = 0,
}

type UnitReader {
  pool: Pool,
  restorer: Restorer,
  has_header: Bool = false,
  delivered: ProofOnly<List<Message>> = proof_only([]),
}

// Allocates all the memory that this end will ever use.
pub fn Decompressor.new(settings: Settings) -> Decompressor {
  Decompressor {
    reader: UnitReader { pool: Pool.new(settings), restorer: Restorer.new() },
    partial: List.filled(wire.max_frame_size + overrun, u8(0)),
  }
}

// Takes the link's next bytes, cut anywhere, and calls deliver with a stream and an event for each
// frame that they complete. After a failure the two ends are out of step, so every later call
// fails.
pub fn Decompressor.feed(edit self, bytes: [u8], deliver: fn(Size, Event)) fails Damaged {
  if @damage is some(damage) { fail damage }
  var used = 0, ahead = Lookahead.new(@reader.pool, bytes, @missing_size())
  while used < bytes.size {
    if used >= ahead.start {
      ahead.prefetch_page_numbers(@reader.pool)
      ahead = Lookahead.new(@reader.pool, bytes, ahead.end)
    }

    used += (@read_some(bytes[used..], deliver) catch damage {
      @damage = damage
      fail damage
    })
  }
}

// Call this when the link ends, to learn whether it was cut off inside a frame.
pub fn Decompressor.finish(self) fails Damaged {
  if @damage is some(damage) { fail damage }
  if @partial_size > 0 { fail :truncated }
}

pub fn Decompressor.free_pages(self) -> Size { @reader.pool.free_pages() }

// Returns none if there's no such stream.
pub fn Decompressor.pages_of(self, stream: Int) -> Size? {
  if 0 <= stream < @reader.pool.settings.streams { @reader.pool.pages_of(stream) } else { none }
}

// Reads at most one unit, and returns how many bytes it used. A unit is only copied if it's cut, or
// if too few bytes follow it for a block to be read at its end.
fn Decompressor.read_some(edit self, bytes: [u8], deliver: fn(Size, Event)) -> Size fails Damaged {
  if @partial_size == 0 {
    size = @reader.unit_size(bytes)
    if size + overrun <= bytes.size {
      @reader.read_unit(bytes, size, deliver)
      return size
    }

    return @add_to_partial(bytes.first_items(size), deliver)
  }

  @add_to_partial(bytes.first_items(@missing_size()), deliver)
}

// How many more bytes a unit that has been cut is known to need.
fn Decompressor.missing_size(self) -> Size fails Damaged {
  if @partial_size == 0 { 0 } else { @reader.unit_size(@partial[..@partial_size]) - @partial_size }
}

fn Decompressor.add_to_partial(edit self, piece: [u8], deliver: fn(Size, Event)) -> Size
    fails Damaged {
  @partial[@partial_size..@partial_size + piece.size].copy_from(piece)
  @partial_size += piece.size
  if @partial_size == @reader.unit_size(@partial[..@partial_size]) {
    @reader.read_unit(@partial, @partial_size, deliver)
    @partial_size = 0
  }

  piece.size
}

// How long the next unit is known to be, given how it starts.
fn UnitReader.unit_size(self, start: [u8]) -> Size fails Damaged {
  if not @has_header { return wire.header_size }
  body_size = start.le16(0) else return wire.prefix_size
  size = wire.prefix_size + Int(body_size)
  if size > wire.max_frame_size { fail :bad_frame }
  size
}

// `input` is a unit of this size, and then at least `overrun` bytes of anything.
fn UnitReader.read_unit(edit self, input: [u8], size: Size, deliver: fn(Size, Event))
    fails Damaged {
  if @has_header { return @read_frame(input, size, deliver) }
  if not input.starts_with(wire.magic) { fail :unknown_format }
  if input[..size] != wire.header(@pool.settings) { fail :other_settings }
  @has_header = true
}

fn UnitReader.read_frame(edit self, input: [u8], frame_size: Size, deliver: fn(Size, Event))
    fails Damaged {
  require wire.prefix_size <= frame_size <= wire.max_frame_size, frame_size + overrun <= input.size

  spec meant = meaning((old @pool).contents(), input[..frame_size])

  claim succeeds == (meant is not none)
  claim if fails { @delivered == old @delivered }
  claim if meant is some(all) {
    @delivered == old @delivered + [all.message] and @pool.contents() == all.after
  }

  proof unfold meaning(@pool.contents(), input[..frame_size])
  frame = input[..frame_size]
  var at = wire.prefix_size
  stream = read_varint(frame, edit at)
  if stream >= @pool.settings.streams { fail :unknown_stream }
  size = read_varint(frame, edit at)
  if size > max_payload_size { fail :bad_frame }

  proof if size > 0 { format.unmatched(frame, at, @pool.window_of(stream), size) }
  if size == 0 {
    if at != frame.size { fail :bad_frame }
    @pool.release(stream)
    hand_over(stream, :closed, deliver, edit @delivered)
  } else if sequences.find_unmatched(frame, at, size) is some(start) {
    payload = frame[start..start + size]
    keep(edit @pool, stream, :outside(payload), frame, start + size)
    hand_over(stream, :bytes(payload), deliver, edit @delivered)
  } else {
    at = @restorer.restore(edit @pool, stream, input, frame_size, at, size)
    keep(edit @pool, stream, :in_work_area(size), frame, at)
    hand_over(stream, :bytes(@pool.work_area()[..size]), deliver, edit @delivered)
  }
}

// Proofs only know of the events that go through here.
inline fn hand_over(
  stream: Size,
  event: Event,
  deliver: fn(Size, Event),
  edit delivered: ProofOnly<List<Message>>,
) {
  deliver(stream, event)
  spec message: Message = match event {
    :bytes(bytes) => :bytes(stream, bytes)
    :closed => :closed(stream)
  }

  delivered = proof_only(delivered + [message])
}

// Adds a payload to a stream's window. The rest of the frame, from `start`, has to be the sources
// of the new pages.
inline fn keep(edit pool: Pool, stream: Size, payload: Payload, frame: [u8], start: Int)
    fails Damaged {
  require stream < pool.settings.streams, payload.size() <= max_payload_size

  spec meant = kept((old pool).shape(), stream, payload.size(), frame, start)
  spec bytes = (old pool).bytes_of(payload)
  spec histories = old pool.histories

  claim succeeds == (meant is not none)
  claim if succeeds { pool.shape() == meant and pool.bytes_of(payload) == bytes }
  claim if succeeds {
    pool.histories == histories.with_item_at(stream, histories[stream] + bytes)
  }

  var done = 0, at = start
  while done < payload.size() {
    invariant 0 <= done <= payload.size() and pool.bytes_of(payload) == bytes
    invariant meant == kept(pool.shape(), stream, payload.size() - done, frame, at)
    invariant pool.histories == histories.with_item_at(stream, histories[stream] + bytes[..done])
    decreases payload.size() - done

    if pool.needs_page(stream) {
      source = wire.source_of(read_varint(frame, edit at))
      if not pool.can_supply(stream, source) { fail :bad_page_move }
      pool.start_page(stream, source)
    }

    done += pool.keep_piece(stream, payload, done)
  }

  if at != frame.size { fail :bad_frame }
}
