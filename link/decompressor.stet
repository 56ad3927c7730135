// The receiving end. It makes no decisions, and checks each one that the sender has made.

import ../memory/pool { Payload, Pool }
import ../memory/steps { Advance, overrun }
import ../settings { Settings, max_payload_size }
import ./damaged { Damaged }
import ./format { Message, kept, meaning, with_message }
import ./lookahead { Lookahead }
import ./reading { Progress, Reading, first_piece, unit_size }
import ./sequences { Restorer }
import ./wire { read_varint }

// The bytes are only borrowed, until the closure that's given the event returns.
pub type Event = bytes([u8]) | closed

pub type Decompressor {
  reader: UnitReader,
  damage: Damaged? = none,

  // The start of a unit, which is the header or a frame, whose end hasn't arrived yet.
  partial: List<u8>,
  partial_size: Size = 0,
} where partial.size == wire.max_frame_size + overrun and partial_size <= wire.max_frame_size
  claim @partial_size
    < unit_size(@reader.has_header, @partial[..@partial_size])
    <= wire.max_frame_size

type UnitReader {
  pool: Pool,
  restorer: Restorer,
  has_header: Bool = false,
  delivered: ProofOnly<List<Message>> = proof_only([]),
}

// Allocates all the memory that this end will ever use.
pub fn Decompressor.new(settings: Settings) -> Decompressor {
  claim never panics
  claim result.reading() == Reading.new(settings)

  Decompressor {
    reader: UnitReader { pool: Pool.new(settings), restorer: Restorer.new() },
    partial: List.filled(wire.max_frame_size + overrun, u8(0)),
  }
}

// What it has delivered, and all that decides what it will.
spec fn Decompressor.reading(self) -> Reading {
  so_far = @reader.reading(@partial[..@partial_size])
  if @damage is none { so_far } else { Reading { ..so_far, progress: none } }
}

// A public method would put `Reading` in the package's interface.
pub spec fn reading_of(receiver: Decompressor) -> Reading { receiver.reading() }

spec fn UnitReader.reading(self, pending: [u8]) -> Reading {
  Reading {
    messages: @delivered,
    progress: Progress { contents: @pool.contents(), has_header: @has_header, pending },
  }
}

// Whether a call that reads part of the link has left the reader as `meant` says.
spec fn UnitReader.has_read(self, meant: Reading, pending: [u8], has_failed: Bool) -> Bool {
  meant
    == if has_failed { Reading { messages: @delivered, progress: none } } else { @reading(pending) }
}

// Takes the link's next bytes, cut anywhere, and calls deliver with a stream and an event for each
// frame that they complete, unless it only frees pages. After a failure the two ends are out of
// step, so every later call fails.
pub fn Decompressor.feed(edit self, bytes: [u8], deliver: fn(Size, Event)) fails Damaged {
  // Whatever the bytes are, it delivers just what they mean, and only fails if they're invalid.
  claim @reading() == (old self).reading().after(bytes)
  claim fails == (@reading().progress is none)

  if @damage is some(damage) { fail damage }
  var used = 0, ahead = Lookahead.new(@reader.pool, bytes, @missing_size())
  while used < bytes.size {
    invariant @reading().after(bytes[used..]) == (old self).reading().after(bytes)
    decreases bytes.size - used

    if used >= ahead.start {
      ahead.prefetch_page_numbers(@reader.pool)
      ahead = Lookahead.new(@reader.pool, bytes, ahead.end)
    }

    used += (@read_some(bytes[used..], deliver) catch damage {
      @damage = damage
      fail damage
    })
  }
}

// Call this when the link ends, to learn whether it was cut off inside a frame.
pub fn Decompressor.finish(self) fails Damaged {
  claim never panics
  claim succeeds == (@reading().progress is some(progress) and progress.pending.is_empty())

  if @damage is some(damage) { fail damage }
  if @partial_size > 0 { fail :truncated }
}

pub fn Decompressor.free_pages(self) -> Size {
  claim if @reading().progress is some(progress) { result == progress.contents.shape.free_pages }

  @reader.pool.free_pages()
}

// Returns none if there's no such stream.
pub fn Decompressor.pages_of(self, stream: Int) -> Size? {
  claim never panics
  claim if @reading().progress is some(progress) {
    result == progress.contents.shape.pages.get(stream)
  }

  if 0 <= stream < @reader.pool.settings.streams { @reader.pool.pages_of(stream) } else { none }
}

// Reads at most one unit, and returns how many bytes it used. A unit is only copied if it's cut, or
// if too few bytes follow it for a block to be read at its end.
fn Decompressor.read_some(edit self, bytes: [u8], deliver: fn(Size, Event)) -> Advance
    fails Damaged {
  require bytes.size > 0, @damage is none

  spec before = (old self).reading()

  claim if fails { @reader.has_read(before.after(bytes), [], true) }
  claim if succeeds {
    0 < result <= bytes.size and @reading().after(bytes[result..]) == before.after(bytes)
  }

  spec known = unit_size(
    @reader.has_header,
    if @partial_size == 0 { bytes } else { @partial[..@partial_size] },
  )
  proof first_piece(before, bytes, min(known - @partial_size, bytes.size))
  if @partial_size == 0 {
    size = @reader.unit_size(bytes)
    if size + overrun <= bytes.size {
      @reader.read_unit(bytes, size, deliver)
      return size
    }

    return @add_to_partial(bytes.first_items(size), deliver)
  }

  @add_to_partial(bytes.first_items(@missing_size()), deliver)
}

// How many more bytes a unit that has been cut is known to need.
fn Decompressor.missing_size(self) -> Size fails Damaged {
  spec known = unit_size(@reader.has_header, @partial[..@partial_size])

  claim succeeds and result == if @partial_size == 0 { 0 } else { known - @partial_size }

  if @partial_size == 0 { 0 } else { @reader.unit_size(@partial[..@partial_size]) - @partial_size }
}

fn Decompressor.add_to_partial(edit self, piece: [u8], deliver: fn(Size, Event)) -> Size
    fails Damaged {
  require @partial_size + piece.size <= wire.max_frame_size

  spec unit = (old @partial)[..old @partial_size] + piece

  proved require unit.size <= unit_size(@reader.has_header, unit)
  claim @reader.has_read(
    (old @reader).reading([]).with_unit(unit),
    @partial[..@partial_size],
    fails,
  )
  claim if succeeds { result == piece.size }

  start = replace(edit @partial_size, 0)
  size = start + piece.size
  @partial[start..size].copy_from(piece)
  if size == @reader.unit_size(@partial[..size]) {
    @reader.read_unit(@partial, size, deliver)
  } else {
    @partial_size = size
  }

  piece.size
}

// How long the next unit is known to be, given how it starts.
fn UnitReader.unit_size(self, start: [u8]) -> Size fails Damaged {
  claim fails == (unit_size(@has_header, start) > wire.max_frame_size)
  claim if succeeds { result == unit_size(@has_header, start) }

  if not @has_header { return wire.header_size }
  body_size = start.le16(0) else return wire.prefix_size
  size = wire.prefix_size + Int(body_size)
  if size > wire.max_frame_size { fail :bad_frame }
  size
}

// `input` is a unit of this size, and then at least `overrun` bytes of anything.
fn UnitReader.read_unit(edit self, input: [u8], size: Size, deliver: fn(Size, Event))
    fails Damaged {
  require wire.prefix_size <= size <= wire.max_frame_size, size + overrun <= input.size
  proved require size == unit_size(@has_header, input[..size])
  claim @has_read((old self).reading([]).with_unit(input[..size]), [], fails)

  if @has_header { return @read_frame(input, size, deliver) }
  if not input.starts_with(wire.magic) { fail :unknown_format }
  if input[..size] != wire.header(@pool.settings) { fail :other_settings }
  @has_header = true
}

fn UnitReader.read_frame(edit self, input: [u8], frame_size: Size, deliver: fn(Size, Event))
    fails Damaged {
  require wire.prefix_size <= frame_size <= wire.max_frame_size, frame_size + overrun <= input.size

  spec meant = meaning((old @pool).contents(), input[..frame_size])

  claim succeeds == (meant is not none)
  claim if fails { @delivered == old @delivered }
  claim if meant is some(all) {
    @delivered == with_message(old @delivered, all.message) and @pool.contents() == all.after
  }

  frame = input[..frame_size]
  var at = wire.prefix_size
  stream = read_varint(frame, edit at)
  if stream >= @pool.settings.streams { fail :unknown_stream }
  size = read_varint(frame, edit at)
  if size > max_payload_size { fail :bad_frame }

  proof if size > 0 { format.unmatched(frame, at, @pool.window_of(stream), size) }
  if size == 0 and at == frame.size {
    @pool.release(stream)
    hand_over(stream, :closed, deliver, edit @delivered)
  } else if size == 0 {
    count = read_varint(frame, edit at)
    if count == 0 or at != frame.size { fail :bad_frame }
    if count > @pool.pages_of(stream) { fail :bad_page_move }
    @pool.trim(stream, count)
  } else if sequences.find_unmatched(frame, at, size) is some(start) {
    payload = frame[start..start + size]
    keep(edit @pool, stream, :outside(payload), frame, start + size)
    hand_over(stream, :bytes(payload), deliver, edit @delivered)
  } else {
    at = @restorer.restore(edit @pool, stream, input, frame_size, at, size)
    keep(edit @pool, stream, :in_work_area(size), frame, at)
    hand_over(stream, :bytes(@pool.work_area()[..size]), deliver, edit @delivered)
  }
}

// Proofs only know of the events that go through here.
inline fn hand_over(
  stream: Size,
  event: Event,
  deliver: fn(Size, Event),
  edit delivered: ProofOnly<List<Message>>,
) {
  deliver(stream, event)
  spec message: Message = match event {
    :bytes(bytes) => :bytes(stream, bytes)
    :closed => :closed(stream)
  }

  delivered = proof_only(delivered + [message])
}

// Adds a payload to a stream's window. The rest of the frame, from `start`, has to be the sources
// of the new pages.
inline fn keep(edit pool: Pool, stream: Size, payload: Payload, frame: [u8], start: Int)
    fails Damaged {
  require stream < pool.settings.streams, payload.size() <= max_payload_size

  spec meant = kept((old pool).shape(), stream, payload.size(), frame, start)
  spec bytes = (old pool).bytes_of(payload)
  spec histories = old pool.histories

  claim never panics
  claim succeeds == (meant is not none)
  claim if succeeds { pool.shape() == meant and pool.bytes_of(payload) == bytes }
  claim if succeeds {
    pool.histories == histories.with_item_at(stream, histories[stream] + bytes)
  }

  var done = 0, at = start
  while done < payload.size() {
    invariant 0 <= done <= payload.size() and pool.bytes_of(payload) == bytes
    invariant meant == kept(pool.shape(), stream, payload.size() - done, frame, at)
    invariant pool.histories == histories.with_item_at(stream, histories[stream] + bytes[..done])
    decreases payload.size() - done

    if pool.needs_page(stream) {
      source = wire.source_of(read_varint(frame, edit at))
      if not pool.can_supply(stream, source) { fail :bad_page_move }
      pool.start_page(stream, source)
    }

    done += pool.keep_piece(stream, payload, done)
  }

  if at != frame.size { fail :bad_frame }
}
