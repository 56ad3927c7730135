// The sending end.

import ../memory/pool { Pool, Source, are_same, overrun }
import ../memory/shape { Contents }
import ../search/index { Index }
import ../search/matcher
import ../search/probes { Probes, are_below }
import ../settings { Settings, max_payload_size, min_page_size }
import ../sharing/counts
import ../sharing/gains { Savings }
import ../sharing/policy { Policy }
import ./encoding { framed, moves, spells, varint }
import ./format { Meaning, Message, meaning }
import ./reading { Progress, Reading, pieces }
import ./wire

// A payload is long if it's at least this fraction of its stream's pages. It will use so many of
// their cache lines that it's quicker to load them in order than one by one.
const long_payload_fraction = 64
const prefetched_per_payload_byte = 32

// In text, most matches start no further back than this.
const recent_size = 4096

pub data UnknownStream { stream: Int }

UnknownStream is Shown {
  fn text(self) -> Text { "the settings have no stream {@stream}" }
}

pub type Compressor {
  pool: Pool,
  index: Index,
  probes: Probes,
  policy: Policy,
  savings: Savings,
  frame: List<u8>,
  has_sent_header: Bool = false,
  sent: ProofOnly<List<Message>> = proof_only([]),
}
  where frame.size == wire.max_frame_size + overrun
    and policy.settings.streams == pool.settings.streams
    and index.tables.held.owners() == pool.settings.streams
  claim @savings.settings == @pool.settings and are_below(@probes.slots, @index.entries.size)
  claim @index.tables.held.max_size == @pool.settings.window_pages

  // The ledger, the pool and the index agree on how many pages each stream holds.
  claim @policy.settings == @pool.settings and @index.counts() == @pool.shape().pages
  claim @policy.ledger.gains.free_pages() == @pool.free_pages()
  claim @index.tables.free_count == @pool.free_pages()
  claim every stream, pages in @pool.shape().pages {
    @policy.ledger.gains.pages_of(stream) == pages
  }

// A frame is the first `size` bytes of `frame`. If it has no matches, its payload isn't copied
// there, and belongs at `gap`.
type Outline { size: Int, gap: Int? = none }

spec fn Outline.is_in(self, frame: [u8]) -> Bool {
  wire.prefix_size <= (@gap else @size) <= @size <= frame.size
}

// All of the frame that comes after its size.
spec fn Outline.body(self, frame: [u8], payload: [u8]) -> [u8] {
  require @is_in(frame)

  gap = @gap else return frame[wire.prefix_size..@size]
  frame[wire.prefix_size..gap] + payload + frame[gap..@size]
}

// Whether a frame is within the format's limit, and means this to a receiver with these contents.
spec fn Outline.means(self, frame: [u8], payload: [u8], before: Contents, meant: Meaning) -> Bool {
  @is_in(frame)
    and wire.prefix_size + @body(frame, payload).size <= wire.max_frame_size
    and meaning(before, framed(@body(frame, payload))) == meant
}

// Allocates all the memory that this end will ever use.
pub fn Compressor.new(settings: Settings) -> Compressor {
  claim never panics
  claim result.reading() == Reading.new(settings)

  Compressor {
    pool: Pool.new(settings),
    index: Index.new(settings),
    probes: Probes.new(),
    policy: Policy.new(settings),
    savings: Savings.new(settings),
    frame: List.filled(wire.max_frame_size + overrun, u8(0)),
  }
}

// What a receiver has, once it has read all that this has sent.
spec fn Compressor.reading(self) -> Reading { @reading_with(@pool.contents()) }

spec fn Compressor.reading_with(self, contents: Contents) -> Reading {
  Reading {
    messages: @sent,
    progress: Progress { contents, has_header: @has_sent_header, pending: [] },
  }
}

// A public method would put `Reading` in the package's interface.
pub spec fn reading_of(sender: Compressor) -> Reading { sender.reading() }

// Whether the link has only been added to, by bytes that take a receiver from one reading to
// another.
spec fn has_sent(link: [u8], before: [u8], from: Reading, to: Reading) -> Bool {
  before.is_prefix_of(link) and from.after(link[before.size..]) == to
}

// Compresses a stream's next bytes, and appends the result to `link`. Nothing is held back, so the
// receiver can restore all of them as soon as that arrives.
pub fn Compressor.write(edit self, stream: Int, bytes: [u8], edit link: List<u8>)
    fails UnknownStream {
  claim never panics except [counts.plus, counts.minus]
  claim terminates
  claim fails == not (old self).has_stream(stream)
  claim has_sent(link, old link, (old self).reading(), @reading())
  claim @sent == old @sent + if succeeds { pieces(stream, bytes) } else { [] }

  // So the claims on `start_page` cover every move.
  claim never uses Pool.start_page except [Compressor.start_page]

  if not @has_stream(stream) { fail UnknownStream { stream } }
  for start in 0..bytes.size by max_payload_size {
    // A receiver of the frames so far is in step with the sender.
    invariant has_sent(link, old link, (old self).reading(), @reading())
    invariant @sent + pieces(stream, bytes[min(start, bytes.size)..])
      == old @sent + pieces(stream, bytes)

    payload = bytes[start..].first_items(max_payload_size)
    spec before = self
    spec earlier = link
    outline = @make_frame(stream, payload)
    @send_frame(
      outline,
      payload,
      edit link,
      proof_only(before.pool.contents()),
      proof_only(:bytes(stream, payload)),
    )
    proof reading.in_two_pieces(
      (old self).reading(),
      earlier[(old link).size..],
      link[earlier.size..],
    )
  }
}

// Ends a stream and frees its pages at both ends. Its number can then be used for a new stream.
pub fn Compressor.close(edit self, stream: Int, edit link: List<u8>) fails UnknownStream {
  claim never panics
  claim terminates
  claim fails == not (old self).has_stream(stream)
  claim has_sent(link, old link, (old self).reading(), @reading())
  claim @sent == old @sent + if succeeds { [Message.closed(stream)] } else { [] }

  if not @has_stream(stream) { fail UnknownStream { stream } }
  outline = @make_closing_frame(stream)
  @send_frame(
    outline,
    [],
    edit link,
    proof_only((old @pool).contents()),
    proof_only(:closed(stream)),
  )
}

pub fn Compressor.free_pages(self) -> Size {
  claim result == @pool.shape().free_pages

  @pool.free_pages()
}

// Returns none if there's no such stream.
pub fn Compressor.pages_of(self, stream: Int) -> Size? {
  claim result == @pool.shape().pages.get(stream)

  if @has_stream(stream) { @pool.pages_of(stream) } else { none }
}

// Returns how many bytes a stream's oldest page has been saving, or none if there's no such stream.
pub fn Compressor.gain_of(self, stream: Int) -> Size? {
  if @has_stream(stream) { @policy.ledger.gains.gain_of(stream) } else { none }
}

// Whether a stream has a page and isn't protected, so that another could take it now. If none is
// eligible when a trial needs a page, the protection of the one with the lowest gain ends early.
pub fn Compressor.is_eligible(self, stream: Int) -> Bool {
  @has_stream(stream) and @policy.ledger.is_eligible(stream)
}

fn Compressor.has_stream(self, stream: Int) -> Bool { 0 <= stream < @pool.settings.streams }

// Returns how much of `frame` it has used.
fn Compressor.start_frame(edit self, stream: Size, payload_size: Size) -> Int {
  require @has_stream(stream), payload_size <= max_payload_size
  claim wire.prefix_size <= result <= wire.max_head_size
  claim @frame[wire.prefix_size..result] == varint(stream) + varint(payload_size)

  var end = wire.prefix_size
  wire.put_varint(edit @frame, edit end, stream)
  wire.put_varint(edit @frame, edit end, payload_size)
  end
}

fn Compressor.make_frame(edit self, stream: Size, payload: [u8]) -> Outline {
  require @has_stream(stream), 0 < payload.size <= max_payload_size

  spec before = (old @pool).contents()

  claim never panics except [counts.plus, counts.minus]
  claim result.means(@frame, payload, before, Meaning {
    message: :bytes(stream, payload),
    after: @pool.contents(),
  })

  claim never allocates

  // Among thousands of streams, all that's kept about one is nearly always out of the cache.
  @pool.prefetch_record(stream)
  @index.prefetch_record(stream)
  @policy.prefetch_record(stream)
  var end = @start_frame(stream, payload.size), gap: Int? = none
  @pool.prefetch_page_numbers(stream)
  @policy.ledger.gains.prefetch_counters(stream)

  spec window = @pool.window_of(stream)
  spec head_end = end
  @index.select(stream)
  if matcher.find_start(edit @index, payload) is some(first) {
    end = @search(stream, payload, first, end)
  } else {
    wire.put_literal_count(edit @frame, edit end, payload.size)
    gap = end
    proof encoding.spells_only_literals(window, payload)
  }

  spec sequences = if gap is none {
    @frame[head_end..end]
  } else {
    encoding.literal_count(payload.size, 0) + payload
  }

  spec sequences_end = end
  @index.advance(stream, payload.size)
  end = @keep(stream, payload, end)
  spec sources = @frame[sequences_end..end]
  prove Outline { size: end, gap }.body(@frame, payload)
    == varint(stream) + varint(payload.size) + sequences + sources
  proof encoding.frame_reads_back(before, stream, payload, sequences, sources, @pool.shape())
  @policy.end_frame(payload.size)
  Outline { size: end, gap }
}

// Writes a payload's sequences at `start` in `frame`, and returns where they end.
fn Compressor.search(edit self, stream: Size, payload: [u8], first: Int, start: Int) -> Int {
  require @has_stream(stream), payload.size <= max_payload_size
  require 0 <= first <= payload.size - wire.min_match, 0 <= start <= wire.max_head_size

  spec window = (old @pool).window_of(stream)

  claim never panics except [counts.plus]
  claim start <= result <= start + wire.max_sequences_size
    and are_same(@frame, 0, old @frame, 0, start)
  claim spells(@frame[start..result], window + payload, window.size, window.size + payload.size)

  held_size = @pool.pages_of(stream) * @pool.settings.page_size
  is_long = payload.size * long_payload_fraction >= held_size
  if is_long { @index.prefetch_tables(stream) }
  @pool.load(stream, payload)
  if is_long { @prefetch_history(stream, payload.size) }
  @pool.prefetch_room(stream, payload.size)

  @savings.start_frame(@pool.window.size)
  end = matcher.write_sequences(
    @pool,
    edit @index,
    edit @probes,
    edit @savings,
    is_long,
    first,
    payload.size,
    edit @frame,
    start,
    proof_only(window + payload),
  )

  @policy.record(stream, @savings)
  end
}

// Adds a payload to a stream's window. Writes the source of each new page at `start` in `frame`,
// and returns where those end.
inline fn Compressor.keep(edit self, stream: Size, payload: [u8], start: Int) -> Int {
  proved require @has_stream(stream) and payload.size <= max_payload_size
  proved require @index.can_grow(stream)
  proved require 0 <= start <= wire.max_frame_size - wire.max_sources_size

  spec shape = (old @pool).shape()
  spec histories = (old @pool).histories

  claim start <= result <= start + wire.max_sources_size
    and are_same(@frame, 0, old @frame, 0, start)
  claim moves(@frame[start..result], stream, payload.size, shape, @pool.shape(), payload.size)
  claim @pool.histories == histories.with_item_at(stream, histories[stream] + payload)

  var done = 0, end = start
  spec var sources = 0
  while done < payload.size {
    invariant 0 <= done <= payload.size
      and start <= end <= start + 5 * sources <= start + wire.max_sources_size
    invariant moves(@frame[start..end], stream, payload.size, shape, @pool.shape(), done)
    invariant @pool.histories == histories.with_item_at(stream, histories[stream] + payload[..done])

    // Each source buys at least the smallest page.
    invariant done == payload.size or sources * min_page_size <= done + @pool.shape().room[stream]
    decreases payload.size - done

    spec code = @frame[start..end]
    spec so_far = @pool.shape()
    if @pool.needs_page(stream) {
      @policy.make_way_for(stream)
      source = wire.code_of(@start_page(stream))
      wire.put_varint(edit @frame, edit end, source)
      spec sources += 1
      proof encoding.moves_a_page(code, stream, payload.size, shape, so_far, done, source)
      prove @frame[start..end] == code + varint(source)
    } else {
      proof encoding.moves_a_piece(code, stream, payload.size, shape, so_far, done)
    }

    done += @pool.keep_piece(stream, :outside(payload), done)
  }

  end
}

// Finds a stream its next page, and moves that in the ledger, the index and the pool.
fn Compressor.start_page(edit self, stream: Size) -> Source {
  require @has_stream(stream), @pool.needs_page(stream)
  proved require @index.can_grow(stream) and @policy.has_way_for(stream)

  spec before = old self

  // A page is only taken when none is free, and then from the eligible stream with the lowest gain.
  claim if result is :taken_from(giver) {
    before.free_pages() == 0 and giver != stream and before.is_eligible(giver)
  }

  claim if result is :taken_from(giver) and before.gain_of(giver) is some(lowest) {
    every other in 0..@pool.settings.streams {
      if other != stream and before.is_eligible(other) {
        before.gain_of(other) is some(gain) and lowest <= gain
      }
    }
  }

  // No page lies unused while the stream could have it.
  claim if before.pool.shape().can_supply(stream, :free) { result is :free }

  // A stream whose turn has come for a trial is never refused, whatever the others have done.
  claim if before.policy.is_on_trial(stream) { result is not :own }

  claim before.pool.shape().can_supply(stream, result)
  claim @pool.shape() == before.pool.shape().with_new_page(stream, result)
  claim @index.can_grow(stream)

  source = @policy.next_page(stream)
  if source is :taken_from(giver) { @index.shrink(giver) }
  if source is not :own { @index.grow(stream) }
  @pool.start_page(stream, source)
  source
}

// A processor drops some of a long burst of prefetches, so what matters most is asked for twice.
fn Compressor.prefetch_history(self, stream: Size, payload_size: Size) {
  require @has_stream(stream), payload_size <= max_payload_size

  reach = payload_size * prefetched_per_payload_byte
  @pool.prefetch_newest(min(reach, recent_size))
  @index.prefetch_tables(stream)
  @pool.prefetch_newest(reach)
}

fn Compressor.make_closing_frame(edit self, stream: Size) -> Outline {
  require @has_stream(stream)

  spec before = (old @pool).contents()

  claim result.means(@frame, [], before, Meaning {
    message: :closed(stream),
    after: @pool.contents(),
  })

  claim never allocates

  proof encoding.closing_frame_reads_back(before, stream)
  @pool.release(stream)
  @index.release(stream)
  @policy.release(stream)
  Outline { size: @start_frame(stream, 0) }
}

fn Compressor.send_frame(
  edit self,
  outline: Outline,
  payload: [u8],
  edit link: List<u8>,
  before: ProofOnly<Contents>,
  message: ProofOnly<Message>,
) {
  proved require outline.means(@frame, payload, before, Meaning {
    message,
    after: @pool.contents(),
  })

  proved require before.shape.settings == @pool.settings
  claim has_sent(link, old link, (old self).reading_with(before), @reading())
  claim @sent == old @sent + [message]

  spec body = outline.body(@frame, payload)
  spec header = if @has_sent_header { [] } else { wire.header(@pool.settings)[..] }
  proof reading.sent_frame(@reading_with(before), before, @has_sent_header, body, Meaning {
    message,
    after: @pool.contents(),
  })

  if not replace(edit @has_sent_header, true) { link.extend(wire.header(@pool.settings)) }
  if outline.gap is some(gap) {
    @frame.store_le16(0, u16(outline.size + payload.size - wire.prefix_size))
    link.extend(@frame[..gap])
    link.extend(payload)
    link.extend(@frame[gap..outline.size])
  } else {
    @frame.store_le16(0, u16(outline.size - wire.prefix_size))
    link.extend(@frame[..outline.size])
  }

  @sent = proof_only(@sent + [message])
  prove link == old link + (header + framed(body))
}
// The receiving end. It makes no decisions, and checks each one that the sender has made.

import ../memory/pool { Advance, Payload, Pool, overrun }
import ../settings { Settings, max_payload_size }
import ./damaged { Damaged }
import ./format { Message, kept, meaning }
import ./lookahead { Lookahead }
import ./reading { Progress, Reading, first_piece, unit_size }
import ./sequences { Restorer }
import ./wire { read_varint }

// The bytes are only borrowed, until the closure that's given the event returns.
pub type Event = bytes([u8]) | closed

pub type Decompressor {
  reader: UnitReader,
  damage: Damaged? = none,

  // The start of a unit, which is the header or a frame, whose end hasn't arrived yet.
  partial: List<u8>,
  partial_size: Size = 0,
} where partial.size == wire.max_frame_size + overrun and partial_size <= wire.max_frame_size
  claim @partial_size
    < unit_size(@reader.has_header, @partial[..@partial_size])
    <= wire.max_frame_size

type UnitReader {
  pool: Pool,
  restorer: Restorer,
  has_header: Bool = false,
  delivered: ProofOnly<List<Message>> = proof_only([]),
}

// Allocates all the memory that this end will ever use.
pub fn Decompressor.new(settings: Settings) -> Decompressor {
  claim never panics
  claim result.reading() == Reading.new(settings)

  Decompressor {
    reader: UnitReader { pool: Pool.new(settings), restorer: Restorer.new() },
    partial: List.filled(wire.max_frame_size + overrun, u8(0)),
  }
}

// What it has delivered, and all that decides what it will.
spec fn Decompressor.reading(self) -> Reading {
  so_far = @reader.reading(@partial[..@partial_size])
  if @damage is none { so_far } else { Reading { ..so_far, progress: none } }
}

// A public method would put `Reading` in the package's interface.
pub spec fn reading_of(receiver: Decompressor) -> Reading { receiver.reading() }

spec fn UnitReader.reading(self, pending: [u8]) -> Reading {
  Reading {
    messages: @delivered,
    progress: Progress { contents: @pool.contents(), has_header: @has_header, pending },
  }
}

// Whether a call that reads part of the link has left the reader as `meant` says.
spec fn UnitReader.has_read(self, meant: Reading, pending: [u8], has_failed: Bool) -> Bool {
  meant
    == if has_failed { Reading { messages: @delivered, progress: none } } else { @reading(pending) }
}

// Takes the link's next bytes, cut anywhere, and calls deliver with a stream and an event for each
// frame that they complete. After a failure the two ends are out of step, so every later call
// fails.
pub fn Decompressor.feed(edit self, bytes: [u8], deliver: fn(Size, Event)) fails Damaged {
  // Whatever the bytes are, it delivers just what they mean, and only fails if they're invalid.
  claim @reading() == (old self).reading().after(bytes)
  claim fails == (@reading().progress is none)

  if @damage is some(damage) { fail damage }
  var used = 0, ahead = Lookahead.new(@reader.pool, bytes, @missing_size())
  while used < bytes.size {
    invariant @reading().after(bytes[used..]) == (old self).reading().after(bytes)
    decreases bytes.size - used

    if used >= ahead.start {
      ahead.prefetch_page_numbers(@reader.pool)
      ahead = Lookahead.new(@reader.pool, bytes, ahead.end)
    }

    used += (@read_some(bytes[used..], deliver) catch damage {
      @damage = damage
      fail damage
    })
  }
}

// Call this when the link ends, to learn whether it was cut off inside a frame.
pub fn Decompressor.finish(self) fails Damaged {
  claim never panics
  claim succeeds == (@reading().progress is some(progress) and progress.pending.is_empty())

  if @damage is some(damage) { fail damage }
  if @partial_size > 0 { fail :truncated }
}

pub fn Decompressor.free_pages(self) -> Size {
  claim if @reading().progress is some(progress) { result == progress.contents.shape.free_pages }

  @reader.pool.free_pages()
}

// Returns none if there's no such stream.
pub fn Decompressor.pages_of(self, stream: Int) -> Size? {
  claim never panics
  claim if @reading().progress is some(progress) {
    result == progress.contents.shape.pages.get(stream)
  }

  if 0 <= stream < @reader.pool.settings.streams { @reader.pool.pages_of(stream) } else { none }
}

// Reads at most one unit, and returns how many bytes it used. A unit is only copied if it's cut, or
// if too few bytes follow it for a block to be read at its end.
fn Decompressor.read_some(edit self, bytes: [u8], deliver: fn(Size, Event)) -> Advance
    fails Damaged {
  require bytes.size > 0, @damage is none

  spec before = (old self).reading()

  claim if fails { @reader.has_read(before.after(bytes), [], true) }
  claim if succeeds {
    0 < result <= bytes.size and @reading().after(bytes[result..]) == before.after(bytes)
  }

  spec known = unit_size(
    @reader.has_header,
    if @partial_size == 0 { bytes } else { @partial[..@partial_size] },
  )
  proof first_piece(before, bytes, min(known - @partial_size, bytes.size))
  if @partial_size == 0 {
    size = @reader.unit_size(bytes)
    if size + overrun <= bytes.size {
      @reader.read_unit(bytes, size, deliver)
      return size
    }

    return @add_to_partial(bytes.first_items(size), deliver)
  }

  @add_to_partial(bytes.first_items(@missing_size()), deliver)
}

// How many more bytes a unit that has been cut is known to need.
fn Decompressor.missing_size(self) -> Size fails Damaged {
  spec known = unit_size(@reader.has_header, @partial[..@partial_size])

  claim succeeds and result == if @partial_size == 0 { 0 } else { known - @partial_size }

  if @partial_size == 0 { 0 } else { @reader.unit_size(@partial[..@partial_size]) - @partial_size }
}

fn Decompressor.add_to_partial(edit self, piece: [u8], deliver: fn(Size, Event)) -> Size
    fails Damaged {
  require @partial_size + piece.size <= wire.max_frame_size

  spec unit = (old @partial)[..old @partial_size] + piece

  proved require unit.size <= unit_size(@reader.has_header, unit)
  claim @reader.has_read(
    (old @reader).reading([]).with_unit(unit),
    @partial[..@partial_size],
    fails,
  )
  claim if succeeds { result == piece.size }

  start = replace(edit @partial_size, 0)
  size = start + piece.size
  @partial[start..size].copy_from(piece)
  if size == @reader.unit_size(@partial[..size]) {
    @reader.read_unit(@partial, size, deliver)
  } else {
    @partial_size = size
  }

  piece.size
}

// How long the next unit is known to be, given how it starts.
fn UnitReader.unit_size(self, start: [u8]) -> Size fails Damaged {
  claim fails == (unit_size(@has_header, start) > wire.max_frame_size)
  claim if succeeds { result == unit_size(@has_header, start) }

  if not @has_header { return wire.header_size }
  body_size = start.le16(0) else return wire.prefix_size
  size = wire.prefix_size + Int(body_size)
  if size > wire.max_frame_size { fail :bad_frame }
  size
}

// `input` is a unit of this size, and then at least `overrun` bytes of anything.
fn UnitReader.read_unit(edit self, input: [u8], size: Size, deliver: fn(Size, Event))
    fails Damaged {
  require wire.prefix_size <= size <= wire.max_frame_size, size + overrun <= input.size
  proved require size == unit_size(@has_header, input[..size])
  claim @has_read((old self).reading([]).with_unit(input[..size]), [], fails)

  if @has_header { return @read_frame(input, size, deliver) }
  if not input.starts_with(wire.magic) { fail :unknown_format }
  if input[..size] != wire.header(@pool.settings) { fail :other_settings }
  @has_header = true
}

fn UnitReader.read_frame(edit self, input: [u8], frame_size: Size, deliver: fn(Size, Event))
    fails Damaged {
  require wire.prefix_size <= frame_size <= wire.max_frame_size, frame_size + overrun <= input.size

  spec meant = meaning((old @pool).contents(), input[..frame_size])

  claim succeeds == (meant is not none)
  claim if fails { @delivered == old @delivered }
  claim if meant is some(all) {
    @delivered == old @delivered + [all.message] and @pool.contents() == all.after
  }

  frame = input[..frame_size]
  var at = wire.prefix_size
  stream = read_varint(frame, edit at)
  if stream >= @pool.settings.streams { fail :unknown_stream }
  size = read_varint(frame, edit at)
  if size > max_payload_size { fail :bad_frame }

  proof if size > 0 { format.unmatched(frame, at, @pool.window_of(stream), size) }
  if size == 0 {
    if at != frame.size { fail :bad_frame }
    @pool.release(stream)
    hand_over(stream, :closed, deliver, edit @delivered)
  } else if sequences.find_unmatched(frame, at, size) is some(start) {
    payload = frame[start..start + size]
    keep(edit @pool, stream, :outside(payload), frame, start + size)
    hand_over(stream, :bytes(payload), deliver, edit @delivered)
  } else {
    at = @restorer.restore(edit @pool, stream, input, frame_size, at, size)
    keep(edit @pool, stream, :in_work_area(size), frame, at)
    hand_over(stream, :bytes(@pool.work_area()[..size]), deliver, edit @delivered)
  }
}

// Proofs only know of the events that go through here.
inline fn hand_over(
  stream: Size,
  event: Event,
  deliver: fn(Size, Event),
  edit delivered: ProofOnly<List<Message>>,
) {
  deliver(stream, event)
  spec message: Message = match event {
    :bytes(bytes) => :bytes(stream, bytes)
    :closed => :closed(stream)
  }

  delivered = proof_only(delivered + [message])
}

// Adds a payload to a stream's window. The rest of the frame, from `start`, has to be the sources
// of the new pages.
inline fn keep(edit pool: Pool, stream: Size, payload: Payload, frame: [u8], start: Int)
    fails Damaged {
  require stream < pool.settings.streams, payload.size() <= max_payload_size

  spec meant = kept((old pool).shape(), stream, payload.size(), frame, start)
  spec bytes = (old pool).bytes_of(payload)
  spec histories = old pool.histories

  claim never panics
  claim succeeds == (meant is not none)
  claim if succeeds { pool.shape() == meant and pool.bytes_of(payload) == bytes }
  claim if succeeds {
    pool.histories == histories.with_item_at(stream, histories[stream] + bytes)
  }

  var done = 0, at = start
  while done < payload.size() {
    invariant 0 <= done <= payload.size() and pool.bytes_of(payload) == bytes
    invariant meant == kept(pool.shape(), stream, payload.size() - done, frame, at)
    invariant pool.histories == histories.with_item_at(stream, histories[stream] + bytes[..done])
    decreases payload.size() - done

    if pool.needs_page(stream) {
      source = wire.source_of(read_varint(frame, edit at))
      if not pool.can_supply(stream, source) { fail :bad_page_move }
      pool.start_page(stream, source)
    }

    done += pool.keep_piece(stream, payload, done)
  }

  if at != frame.size { fail :bad_frame }
}
// Restores a payload from its sequences, in two passes.
//
// Among thousands of streams a window is nearly always cold. So the first pass only checks the
// sequences and starts loading what their matches need, and the second does the copying.

import ../memory/copying { Sequence, make }
import ../memory/pool { Pool, Window, overrun, span_number }
import ../settings { max_payload_size }
import ./damaged { Damaged }
import ./format { Number, count_at, decoded, literal_count_at, sequence_at, short_varint }
import ./wire { escape, min_match, read_varint }

const max_sequences = max_payload_size / min_match + 1

pub type Restorer { sequences: List<Sequence> } where sequences.size == max_sequences

pub fn Restorer.new() -> Restorer {
  Restorer { sequences: List.filled(max_sequences, Sequence {}) }
}

// If the sequence at `start` has a whole payload as its literals, returns where they are. Then
// there's nothing to restore.
pub inline fn find_unmatched(frame: [u8], start: Int, size: Size) -> Int? fails Damaged {
  claim if fails { literal_count_at(frame, start) is none }
  claim if succeeds and result is some(first) {
    literal_count_at(frame, start) == Number { value: size, end: first }
      and 0 <= first <= frame.size - size
  }

  var literals = Int(try frame.get(start)) >> 4, at = start + 1
  if literals == escape { literals += read_varint(frame, edit at) }
  if literals == size and size <= frame.size - at { at } else { none }
}

// Restores a payload of `size` bytes in the pool's work area, from a stream's window and the
// sequences at `start`, and returns where they end. `input` is a frame, and then at least `overrun`
// bytes of anything.
pub fn Restorer.restore(
  edit self,
  edit pool: Pool,
  stream: Size,
  input: [u8],
  frame_size: Size,
  start: Int,
  size: Size,
) -> Int fails Damaged {
  require stream < pool.settings.streams, size <= max_payload_size
  require 0 <= start <= frame_size <= wire.max_frame_size, frame_size + overrun <= input.size

  spec window = (old pool).window_of(stream)
  spec meant = decoded(input[..frame_size], start, window, window.size + size)

  claim never panics
  claim succeeds == (meant is not none)
  claim if succeeds and meant is some(all) {
    result == all.end and pool.bytes_of(:in_work_area(size)) == all.text[window.size..]
  }

  pool.select(stream)
  pool.prefetch_room(stream, size)
  (count, end) =
    read_sequences(pool, input, frame_size, start, size, edit @sequences, proof_only(window))
  spec text = meant?.text else []
  pool.copy_sequences(input, @sequences[..count], proof_only(text))
  end
}

// Returns how many sequences there are, and where they end.
simd fn read_sequences(
  pool: Pool,
  input: [u8],
  frame_size: Size,
  start: Int,
  size: Size,
  edit sequences: [Sequence],
  window: ProofOnly<List<u8>>,
) -> (Int, Int) fails Damaged {
  require 0 <= start <= frame_size <= wire.max_frame_size, frame_size + overrun <= input.size
  require size <= max_payload_size, sequences.size == max_sequences
  proved require window.size == pool.window.size

  spec meant = decoded(input[..frame_size], start, window, window.size + size)

  claim succeeds == (meant is not none)
  claim if succeeds and meant is some(all) {
    result.1 == all.end and make(sequences, result.0, all.text, input, pool.window)
  }

  frame = input[..frame_size]
  bytes = pool.bytes[..]
  spans = pool.window.spans[..]
  window_size = Int(pool.window.size)
  page_bits = pool.window.page_bits
  end = window_size + size
  var at = start, position = window_size, count = 0
  spec var text = window
  while position < end {
    // A sequence that runs past the end of the frame is only noticed later.
    invariant position <= end and start <= at and 0 <= count * min_match <= position - window_size
    invariant if at > frame_size { meant is none }
    invariant if at <= frame_size { meant == decoded(frame, at, text, end) }
    invariant if at <= frame_size {
      text.size == position and make(sequences, count, text, input, pool.window)
    }

    decreases end - position

    if at >= frame_size { fail :bad_frame }
    spec next = sequence_at(frame, at, position, end)
    spec earlier = sequences
    proof unfold sequence_at(frame, at, position, end)
    token = Int(input[at])
    at += 1
    literals = read_literal_count(frame, token, edit at)

    edit sequence = sequences[count]
    count += 1
    sequence.position = proof_only(position)
    sequence.literals_at = u16(at)
    sequence.literals = u16(literals)
    at += literals
    position += literals
    if position >= end {
      if position > end { fail :bad_frame }
      sequence.source = pool.window.payload_address
      sequence.length = 0
      proof if next is some(parts) {
        adds(sequences, earlier, count, parts, text, input, frame_size, pool.window)
      }

      spec text = if next is some(parts) { parts.applied(frame, text) } else { text }
      break
    }

    distance = Int(input.load_le16(at))
    length = read_length(input, frame_size, token, edit at)
    if length > end - position { fail :bad_frame }
    from = position - distance
    if distance == 0 or from < 0 {
      if at > frame_size { fail :bad_frame }
      fail :bad_distance
    }

    prove if next is some(parts) {
      parts.end == at
        and parts.distance == distance
        and parts.length == length
        and parts.literals == literals
        and parts.literals_at == sequence.literals_at
    }

    span = spans[span_number(from, window_size, page_bits)]
    address = from + span.offset
    bytes.prefetch(address)
    bytes.prefetch(address + max(length, overrun) - 1)
    is_simple = length <= min(min(span.end - from, distance), 2 * overrun)
    sequence.source = if is_simple { address } else { -distance }
    sequence.length = u32(length)
    sequence.distance = proof_only(distance)
    position += length
    proof if next is some(parts) {
      adds(sequences, earlier, count, parts, text, input, frame_size, pool.window)
    }

    spec text = if next is some(parts) { parts.applied(frame, text) } else { text }
  }

  if at > frame_size { fail :bad_frame }
  (count, at)
}

// A few literals may run past the end of the frame.
inline fn read_literal_count(frame: [u8], token: Int, edit at: Int) -> Int fails Damaged {
  proved require 0 <= token <= 0xff and 0 <= at <= frame.size

  spec meant = count_at(frame, old at, token / 16)

  claim if succeeds {
    meant is some(count) and result == count.value and at == count.end
  }

  claim if succeeds {
    old at <= at <= frame.size and 0 <= result < frame.size - at + escape
  }

  claim if fails and meant is some(count) { count.end + count.value > frame.size }

  var literals = token >> 4
  if literals == escape {
    literals += read_varint(frame, edit at)
    if literals > frame.size - at { fail :bad_frame }
  }

  literals
}

// Moves past a match's distance and its length, which may run past the end of the frame.
inline fn read_length(input: [u8], frame_size: Size, token: Int, edit at: Int) -> Int
    fails Damaged {
  proved require 0 <= token <= 0xff and 0 <= at < frame_size + escape
  proved require frame_size + overrun <= input.size

  spec meant = count_at(input[..frame_size], old at + 2, token % 16)

  claim if succeeds { old at + 2 <= at and min_match <= result }
  claim (succeeds and at <= frame_size) == (old at + 2 <= frame_size and meant is not none)
  claim if succeeds and meant is some(extra) {
    result == min_match + extra.value and at == extra.end
  }

  proof short_varint(input[..frame_size], at + 2)

  // Long matches are too common to branch on, unless their varint has several bytes.
  has_varint = ((token & 15) + 1) >> 4
  more = Int(input[at + 2]) & -has_varint
  length = min_match + (token & 15)
  if more < 0x80 {
    at += 2 + has_varint
    length + more
  } else {
    at += 2
    length + read_varint(input[..frame_size], edit at)
  }
}

// Sequences that made a text make a longer one, when the frame's next is added to them.
proof fn adds(
  sequences: [Sequence],
  earlier: [Sequence],
  count: Int,
  parts: format.Sequence,
  text: [u8],
  input: [u8],
  frame_size: Int,
  window: Window,
) {
  require 0 <= frame_size <= input.size - overrun, 0 < count <= sequences.size
  require parts.is_in(input[..frame_size], text.size)
  require text.size + parts.literals + parts.length <= window.size + max_payload_size
  require make(earlier, count - 1, text, input, window)
  require every number in 0..count - 1 { sequences[number] == earlier[number] }

  last = sequences[count - 1]

  require last.position == text.size, last.has_source_in(window)
  require last.literals_at == parts.literals_at, last.literals == parts.literals
  require last.length == parts.length, last.length == 0 or last.distance == parts.distance

  claim make(sequences, count, parts.applied(input[..frame_size], text), input, window)
}
// The link's format. Fixed-size numbers are little-endian, and a varint is unsigned LEB128.
//
// The link starts with a header:
//
//   4 bytes    "MSM", and the version, which is 1
//   4+4 bytes  the numbers of streams and of pages
//   2+2 bytes  the size of a page, and the most pages in a window
//
// The rest is frames:
//
//   2 bytes    the size of the rest of the frame
//   varint     the stream
//   varint     the size of the payload. 0 closes the stream, frees its pages and ends the frame
//   sequences  until they add up to the payload
//   varints    a source for each new page that the payload then needs to join the window: 0 for the
//              stream's own oldest page, 1 for a free page, or 2 + n for stream n's oldest page
//
// A sequence is some literal bytes and then a match, unless the literals complete the payload:
//
//   1 byte     the number of literals in the high four bits, and the match's length - 4 in the low
//   varint     more literals, only if their four bits are 15
//   bytes      the literals
//   2 bytes    how far back the match starts, in the stream's window and the payload so far
//   varint     more length, only if its four bits are 15

import leb128
import ../memory/pool { Source, are_same, overrun }
import ../settings { Settings, max_payload_size, min_page_size }
import ./damaged { Damaged }
import ./encoding
import ./format { varint_at }

pub const magic: [u8; 4] = ['M', 'S', 'M', 1]
pub const header_size = 16
pub const prefix_size = 2
pub const min_match = 4

// The bytes that a short match takes on the link.
pub const match_cost = 3

// The four bits that say that a varint follows.
pub const escape = 15

// A sequence only outgrows its bytes if it has over 128 literals, and then by one for each 128.
// The last may grow by three more.
pub const max_sequences_size = max_payload_size + max_payload_size / 128 + 3

// A source takes at most five bytes.
pub const max_sources_size = 5 * (max_payload_size / min_page_size)

// A frame's size, its stream and the size of its payload.
pub const max_head_size = 13

pub const max_frame_size = max_head_size + max_sequences_size + max_sources_size

pub fn header(settings: Settings) -> [u8; header_size] {
  var bytes = [u8(0); header_size]
  bytes[..4].copy_from(magic)
  bytes.store_le32(4, u32(settings.streams))
  bytes.store_le32(8, u32(settings.pages))
  bytes.store_le16(12, u16(settings.page_size))
  bytes.store_le16(14, u16(settings.window_pages))
  bytes
}

pub fn source_of(code: Size) -> Source {
  if code == 0 { :own } else if code == 1 { :free } else { :taken_from(code - 2) }
}

pub fn code_of(source: Source) -> Int {
  match source {
    :own => 0
    :free => 1
    :taken_from(giver) => 2 + giver
  }
}

pub inline fn read_varint(frame: [u8], edit at: Int) -> Size fails Damaged {
  claim succeeds == (varint_at(frame, old at) is not none)
  claim if succeeds and varint_at(frame, old at) is some(varint) {
    result == varint.value and at == varint.end
  }

  number = leb128.read(frame, edit at) else fail :bad_frame
  Size.of(number) else fail :bad_frame
}

// Whether `code` has been written after the first `start` bytes. What's beyond it may be junk.
pub spec fn has_added(out: [u8], end: Int, before: [u8], start: Int, code: [u8]) -> Bool {
  out.size == before.size
    and end == start + code.size
    and are_same(out, 0, before, 0, start)
    and are_same(out, start, code, 0, code.size)
}

pub inline fn put_varint(edit out: [u8], edit end: Int, number: Size) {
  proved require 0 <= end <= out.size - encoding.varint(number).size
  claim has_added(out, end, old out, old end, encoding.varint(number))

  var left = number
  while left >= 0x80 {
    invariant left >= 0 and old end <= end <= out.size and are_same(out, 0, old out, 0, old end)
    invariant out[old end..end] + leb128.encoding(left) == leb128.encoding(number)
    decreases left

    out[end] = u8.wrap(left) | 0x80
    end += 1
    left >>= 7
  }

  out[end] = u8(left)
  end += 1
}

// Literals are copied a block at a time, so both `bytes` and `out` need `overrun` bytes to spare.
spec fn can_put(out: [u8], end: Int, bytes: [u8], count: Int) -> Bool {
  0 <= count <= max_payload_size
    and max(count, overrun) <= bytes.size
    and 0 <= end <= out.size - 3 - count - overrun
}

// Writes a sequence whose literals are the first `count` of `bytes`.
pub inline fn put_sequence(
  edit out: [u8],
  edit end: Int,
  bytes: [u8],
  count: Int,
  distance: u16,
  length: Int,
) {
  proved require can_put(out, end, bytes, count) and min_match <= length <= max_payload_size
  claim has_added(out, end, old out, old end, encoding.sequence(bytes[..count], distance, length))

  extra = length - min_match
  put_literals(edit out, edit end, bytes, count, min(extra, escape))
  out.store_le16(end, distance)
  end += 2
  if extra >= escape { put_varint(edit out, edit end, extra - escape) }
}

// The same without a branch on the length, for a match whose varint would have only one byte.
pub inline fn put_short_sequence(
  edit out: [u8],
  edit end: Int,
  bytes: [u8],
  count: Int,
  distance: u16,
  length: Int,
) {
  require length < min_match + escape + 0x80
  proved require can_put(out, end, bytes, count) and min_match <= length
  claim has_added(out, end, old out, old end, encoding.sequence(bytes[..count], distance, length))

  extra = length - min_match
  put_literals(edit out, edit end, bytes, count, min(extra, escape))
  out.store_le32(end, u32(distance) | (u32.wrap(extra - escape) <<% 16))
  end += 2 + Int(extra >= escape)
}

// Writes a sequence as far as its literals, which is all of one that ends a payload.
pub inline fn put_literals(
  edit out: [u8],
  edit end: Int,
  bytes: [u8],
  count: Int,
  length_bits: Int = 0,
) {
  proved require can_put(out, end, bytes, count) and 0 <= length_bits <= escape
  claim has_added(
    out,
    end,
    old out,
    old end,
    encoding.literal_count(count, length_bits) + bytes[..count],
  )

  put_literal_count(edit out, edit end, count, length_bits)
  if count <= overrun {
    out[end..end + overrun].copy_from(bytes[..overrun])
  } else {
    out[end..end + count].copy_from(bytes[..count])
  }

  end += count
}

// Writes the part of a sequence that comes before its literals.
pub inline fn put_literal_count(edit out: [u8], edit end: Int, count: Int, length_bits: Int = 0) {
  proved require 0 <= count <= max_payload_size and 0 <= length_bits <= escape
  proved require 0 <= end <= out.size - 3
  claim has_added(out, end, old out, old end, encoding.literal_count(count, length_bits))

  out[end] = u8((min(count, escape) << 4) | length_bits)
  end += 1
  if count >= escape { put_varint(edit out, edit end, count - escape) }
}
// The pages of history, which both ends of a link keep in the same way.
//
// A stream's window is its latest bytes, in the pages that it holds. All of them but the newest are
// full. A work area after the last page holds the payload of the frame in hand, so that a match has
// an address in the same bytes whether it starts in the window or in the payload.

import ../settings { Settings, max_payload_size, max_window_size }
import ./copying { Sequence }
import ./holdings { Holdings }
import ./shape { Contents, Shape }

// Copies and comparisons go a block at a time, and may run this far past the bytes that they need.
pub const overrun = 32

const cache_line_size = 64

// Comparisons may start a little before the first page too.
const margin = cache_line_size

// How far a step of a loop gets. With this type, a user's build can see that the loop ends.
pub type Advance = Int where 1 <= it <= 1 << 48

// Where a stream's next page comes from. Whoever gives one gives its oldest.
pub type Source = own | free | taken_from(Size)

// Bytes that are to join a window. Those in the work area are at its start.
pub type Payload = outside([u8]) | in_work_area(Size)

pub inline fn Payload.size(self) -> Size {
  match self {
    :outside(bytes) => bytes.size
    :in_work_area(size) => size
  }
}

// Positions that follow one another in memory. One from `start` up to `end` is at
// `position + offset`.
pub data Span { offset: Offset = 0, start: u32 = 0, end: u32 = 0 }

type Offset = Int where -max_window_size <= it <= 1 << 48

// Where one stream's window is. Position 0 is its oldest byte, and the payload follows its newest.
pub type Window {
  pub readonly size: u32 = 0,
  pub readonly page_bits: PageBits,
  pub readonly spans: List<Span>,  // The payload's, and then one for each page, oldest first.
  pub readonly payload_address: Size,
}
  claim @size <= max_window_size and margin <= @payload_address <= 1 << 48
  claim @spans.size > 0 and @spans[0] == payload_span(@size, @payload_address)
  claim every position in 0..@size {
    is_in_page(position, @spans.get((position >> @page_bits) + 1), @size, @payload_address)
  }

spec fn is_in_page(position: Int, span: Span?, window_size: Int, payload_address: Int) -> Bool {
  span is some(page)
    and page.start <= position < page.end <= window_size
    and margin <= page.start + page.offset
    and page.end + page.offset <= payload_address
}

inline fn payload_span(window_size: u32, payload_address: Size) -> Span {
  require window_size <= max_window_size, payload_address <= 1 << 48

  Span {
    offset: payload_address - window_size,
    start: window_size,
    end: window_size + max_payload_size,
  }
}

pub type PageBits = Int where 0 <= it < 16

// Which of the spans has a position. It's a toss-up whether a match is in the payload, so this
// mustn't branch.
pub inline fn span_number(position: Size, window_size: Size, page_bits: PageBits) -> Int {
  claim result == if position < window_size { (position >> page_bits) + 1 } else { 0 }

  ((position >> page_bits) + 1) & ((position - window_size) >> 63)
}

// Returns a position's address in the pool, and how many positions follow on from there in memory.
pub inline fn Window.locate(self, position: Size) -> (Int, Advance) {
  claim result == (position + @span_at(position).offset, @span_at(position).end - position)

  span = @spans[span_number(position, @size, @page_bits)]
  (position + span.offset, span.end - position)
}

pub spec fn Window.span_at(self, position: Int) -> Span {
  require 0 <= position
  claim if position < @size + max_payload_size { result.start <= position < result.end }
  claim margin <= result.start + result.offset
  claim if position < @size {
    result.end <= @size and result.end + result.offset <= @payload_address
  }

  @spans[if position < @size { (position >> @page_bits) + 1 } else { 0 }]
}

// Whether the window's spans lead to the first bytes of `text`.
pub spec fn Window.shows(self, bytes: [u8], text: [u8]) -> Bool {
  @size <= text.size and every position in 0..@size {
    span = @span_at(position)
    are_same(bytes, span.start + span.offset, text, span.start, span.end - span.start)
  }
}

// Whether the window and the work area have a text's bytes, as far as a position.
pub spec fn has_text(bytes: [u8], window: Window, text: [u8], end: Int) -> Bool {
  bytes.size == window.payload_address + max_payload_size + overrun
    and window.size <= end <= text.size <= window.size + max_payload_size
    and window.shows(bytes, text)
    and are_same(bytes, window.payload_address, text, window.size, end - window.size)
}

pub proof fn span_has_text(bytes: [u8], window: Window, text: [u8], end: Int, position: Int) {
  require has_text(bytes, window, text, end), 0 <= position < end

  span = window.span_at(position)

  claim are_same(bytes, position + span.offset, text, position, min(span.end, end) - position)
}

pub spec fn are_same(a: [u8], a_start: Int, b: [u8], b_start: Int, size: Int) -> Bool {
  0 <= a_start <= a.size - size
    and 0 <= b_start <= b.size - size
    and every at in a_start..a_start + size { a[at] == b[at - a_start + b_start] }
}

// Whether each of `length` bytes of a text is the same as the one that's `distance` before it.
pub spec fn repeats(text: [u8], start: Int, distance: Int, length: Int) -> Bool {
  length == 0 or are_same(text, start, text, start - distance, length)
}

pub type Pool {
  pub readonly settings: Settings,
  pub readonly bytes: List<u8>,
  pub readonly window: Window,  // The selected stream's.
  pages: Holdings,              // Each stream's, newest first.
  room: List<u16>,              // The unused bytes in each stream's newest page.

  // All that each stream has kept since it was last released, including what has left its window.
  pub readonly histories: ProofOnly<List<List<u8>>>,
}
  where bytes.size == window.payload_address + max_payload_size + overrun
    and pages.held.owners() == settings.streams
    and room.size == settings.streams
  // The pool never grows, and its pages are all either held or free.
  claim @bytes.size == margin + @settings.pages * @settings.page_size + max_payload_size + overrun
  claim @pages.holder_of.size == @settings.pages
  claim @pages.held.total() + @pages.free_count == @settings.pages

  claim 1 << @window.page_bits == @settings.page_size
  claim @window.payload_address == margin + @settings.pages * @settings.page_size
  claim @window.spans.size == @settings.window_pages + 1
  claim @pages.held.max_size == @settings.window_pages

  claim every stream, held in @pages.held.lists {
    held.size <= @settings.window_pages
      and @room[stream] <= if held.size == 0 { 0 } else { @settings.page_size }
  }

  // A stream's pages have the end of its own history, apart from the room in the newest.
  claim @histories.size == @settings.streams
  claim every stream, held in @pages.held.lists {
    are_filled(@bytes, @settings.page_size, held, @room[stream], @histories[stream])
  }

spec fn are_filled(bytes: [u8], page_size: Int, pages: [u32], room: Int, history: [u8]) -> Bool {
  opaque

  every place, page in pages {
    start = history.size + room - (place + 1) * page_size
    used = if place == 0 { page_size - room } else { page_size }
    are_same(bytes, margin + page * page_size, history, start, used)
  }
}

pub fn Pool.new(settings: Settings) -> Pool {
  claim result.contents() == Contents.new(settings)

  payload_address = margin + settings.pool_size()
  var spans = List.filled(settings.window_pages + 1, Span {})
  spans[0] = payload_span(0, payload_address)
  Pool {
    settings,
    bytes: List.filled(payload_address + max_payload_size + overrun, u8(0)),
    window: Window { page_bits: settings.page_size.trailing_zeros(), spans, payload_address },
    pages: Holdings.new(u32(settings.streams), u16(settings.window_pages), u32(settings.pages)),
    room: List.filled(settings.streams, u16(0)),
    histories: proof_only(range_list(0, settings.streams).map(_ => "".bytes)),
  }
}

pub spec fn Pool.contents(self) -> Contents { Contents { shape: @shape(), histories: @histories } }

pub spec fn Pool.window_of(self, stream: Int) -> [u8] {
  require 0 <= stream < @settings.streams
  claim result.size == @shape().window_size(stream) and result == @contents().window_of(stream)

  @histories[stream][@histories[stream].size - @shape().window_size(stream)..]
}

pub spec fn Pool.shape(self) -> Shape {
  Shape {
    settings: @settings,
    pages: @pages.held.lists.map(held => held.size),
    room: @room.map(room => Int(room)),
    free_pages: @pages.free_count,
  }
}

pub fn Pool.free_pages(self) -> Size {
  claim result == @shape().free_pages

  @pages.free_count
}

pub fn Pool.pages_of(self, stream: Size) -> Size {
  require stream < @settings.streams
  claim result == @shape().pages[stream]

  @pages.count(stream)
}

pub fn Pool.work_area(self) -> [u8] { @bytes[@window.payload_address..] }

// Puts a payload in the work area, and selects its stream.
pub inline fn Pool.load(edit self, stream: Size, payload: [u8]) {
  require stream < @settings.streams, payload.size <= max_payload_size

  spec text = (old self).window_of(stream) + payload

  claim text.size == @window.size + payload.size and has_text(@bytes, @window, text, text.size)

  @fill_work_area(payload)
  @select(stream)
}

inline fn Pool.fill_work_area(edit self, payload: [u8]) {
  require payload.size <= max_payload_size
  claim are_same(@bytes, @window.payload_address, payload, 0, payload.size)

  @bytes[@window.payload_address..][..payload.size].copy_from(payload)
}

// Builds a payload in the work area, from the selected window and the literals in `input`.
pub fn Pool.copy_sequences(
  edit self,
  input: [u8],
  sequences: [Sequence],
  text: ProofOnly<List<u8>>,
) {
  proved require @window.shows(@bytes, text)
  proved require copying.make(sequences, sequences.size, text, input, @window)
  claim are_same(@bytes, @window.payload_address, text, @window.size, text.size - @window.size)

  copying.copy_sequences(edit @bytes, @window, input, sequences, text)
}

// Points `window` at a stream's pages, until they next change.
pub fn Pool.select(edit self, stream: Size) {
  require stream < @settings.streams

  // The window shows the end of the stream's own history, and nothing that its pages held before.
  claim @window.size == @window_of(stream).size and @window.shows(@bytes, @window_of(stream))

  // Every position in the window leads to bytes in a page that this stream holds.
  claim every position in 0..@window.size { @is_in_own_page(stream, position) }

  page_size = @settings.page_size
  edit window = @window
  pages = @pages.items_of(stream)
  size = pages.size * page_size - @room[stream]
  window.size = u32(size)
  window.spans[0] = payload_span(u32(size), window.payload_address)
  for place in 0..pages.size {
    invariant window.spans[0] == payload_span(window.size, window.payload_address)
    invariant every done in 0..place {
      window.spans[done + 1].offset == margin + (pages[pages.size - 1 - done] - done) * page_size
        and window.spans[done + 1].start == done * page_size
        and window.spans[done + 1].end == min((done + 1) * page_size, size)
    }

    page = pages[pages.size - 1 - place]
    window.spans[place + 1] = Span {
      offset: margin + (page - place) * page_size,
      start: u32(place * page_size),
      end: u32(min((place + 1) * page_size, size)),
    }
  }
}

spec fn Pool.is_in_own_page(self, stream: Int, position: Int) -> Bool {
  page_size = @settings.page_size
  span = @window.span_at(position)
  pages = @pages.held.lists[stream]
  page = pages[pages.size - 1 - position / page_size]
  @pages.holder_of[page] == stream
    and margin + page * page_size <= span.start + span.offset
    and span.end + span.offset <= margin + (page + 1) * page_size
}

// This and the next four only start loading memory into the cache.
pub fn Pool.prefetch_record(self, stream: Size) {
  @pages.prefetch_extent(stream)
  @room.prefetch(stream)
}

pub fn Pool.prefetch_page_numbers(self, stream: Size) {
  require stream < @settings.streams

  @pages.prefetch_items(stream)
}

// Loads the pages that have the selected window's last `size` bytes, newest first.
pub fn Pool.prefetch_newest(self, size: Size) {
  first = max(@window.size - size, 0) >> @window.page_bits
  count = (@window.size + @settings.page_size - 1) >> @window.page_bits
  for span in reverse @window.spans[first + 1..count + 1] {
    @prefetch_bytes(span.start + span.offset, Int(span.end) - span.start)
  }
}

// Loads where a payload will be kept, if the stream's next page is its own oldest.
pub fn Pool.prefetch_room(self, stream: Size, size: Size) {
  require stream < @settings.streams

  pages = @pages.items_of(stream)
  if pages.is_empty() { return }
  page_size = @settings.page_size
  room = Int(@room[stream])
  @prefetch_bytes(margin + (pages[0] + 1) * page_size - room, min(room, size))
  if size > room {
    @prefetch_bytes(margin + pages[pages.size - 1] * page_size, min(size - room, page_size))
  }
}

inline fn Pool.prefetch_bytes(self, address: Int, size: Int) {
  bytes = @bytes[..]
  for at in address & -cache_line_size..address + size by cache_line_size { bytes.prefetch(at) }
}

// Whether a stream's next page can come from there.
pub fn Pool.can_supply(self, stream: Size, source: Source) -> Bool {
  require stream < @settings.streams
  claim result == @shape().can_supply(stream, source)

  may_grow = @pages_of(stream) < @settings.window_pages
  match source {
    :own => true
    :free => may_grow and @free_pages() > 0
    :taken_from(giver) => {
      may_grow and giver != stream and giver < @settings.streams and @pages_of(giver) > 0
    }
  }
}

pub spec fn Pool.bytes_of(self, payload: Payload) -> [u8] {
  require payload.size() <= max_payload_size

  match payload {
    :outside(bytes) => bytes
    :in_work_area(size) => @bytes[@window.payload_address..@window.payload_address + size]
  }
}

// Whether `start_page` has to be called before more of a stream's bytes are kept.
pub fn Pool.needs_page(self, stream: Size) -> Bool {
  require stream < @settings.streams
  claim result == (@shape().room[stream] == 0)

  @room[stream] == 0
}

// Adds as much of a payload from `done` on as fits in a stream's newest page, and returns how much
// that was. If the stream has no pages, a page's worth is passed over.
pub inline fn Pool.keep_piece(edit self, stream: Size, payload: Payload, done: Size) -> Advance {
  require stream < @settings.streams, done < payload.size() <= max_payload_size
  require not @needs_page(stream) or @pages_of(stream) == 0

  spec piece = (old self).bytes_of(payload)[done..]

  claim result == (old self).shape().piece_size(stream, payload.size() - done)
  claim @shape() == (old self).shape().with_piece(stream, result)
  claim @histories
    == (old @histories).with_item_at(stream, (old @histories)[stream] + piece[..result])
  claim @bytes_of(payload) == (old self).bytes_of(payload)

  page_size = @settings.page_size
  if @pages_of(stream) == 0 {
    size = min(page_size, payload.size() - done)
    @histories = proof_only(@histories.with_item_at(stream, @histories[stream] + piece[..size]))
    return size
  }

  room = Int(@room[stream])
  size = min(room, payload.size() - done)
  to = margin + (Int(@pages.items_of(stream)[0]) + 1) * page_size - room
  match payload {
    :outside(bytes) => @bytes[to..to + size].copy_from(bytes[done..done + size])
    :in_work_area(_) => @bytes.copy_items(@window.payload_address + done, to, size)
  }

  @room[stream] = u16(room - size)
  @histories = proof_only(@histories.with_item_at(stream, @histories[stream] + piece[..size]))
  size
}

// The page still has its last holder's bytes, but they're outside the window until overwritten.
pub fn Pool.start_page(edit self, stream: Size, source: Source) {
  require stream < @settings.streams, @needs_page(stream), @can_supply(stream, source)
  claim @shape() == (old self).shape().with_new_page(stream, source)

  match source {
    :own => if @pages_of(stream) == 0 { return }
    :free => @pages.grow(stream)
    :taken_from(giver) => {
      @free_oldest(giver)
      @pages.grow(stream)
    }
  }

  @pages.rotate(stream)
  @room[stream] = u16(@settings.page_size)
}

// Frees all of a stream's pages.
pub fn Pool.release(edit self, stream: Size) {
  require stream < @settings.streams
  claim @contents() == (old self).contents().released(stream)

  for freed in 0..@pages_of(stream) {
    invariant @shape() == (old self).shape().with_more_pages(stream, -freed)

    @free_oldest(stream)
  }

  @histories = proof_only(@histories.with_item_at(stream, []))
}

fn Pool.free_oldest(edit self, stream: Size) {
  require stream < @settings.streams, @pages_of(stream) > 0
  claim @shape() == (old self).shape().with_more_pages(stream, -1)

  @pages.shrink(stream)
  if @pages.count(stream) == 0 { @room[stream] = 0 }
}
