// The sending end.

import ../memory/pool { Pool }
import ../memory/sameness { are_same }
import ../memory/shape { Contents, Shape }
import ../memory/source { Source }
import ../memory/steps { overrun }
import ../search/index { Index }
import ../search/matcher
import ../search/probes { Probes, are_below }
import ../settings { Settings, max_payload_size, min_page_size }
import ../sharing/counts
import ../sharing/gains { Savings }
import ../sharing/limits { BadLimits, Limits }
import ../sharing/policy { Policy }
import ./encoding { framed, moves, spells, varint }
import ./format { Meaning, Message, meaning, with_message }
import ./reading { Progress, Reading, pieces }
import ./wire

// A payload is long if it's at least this fraction of its stream's pages. It will use so many of
// their cache lines that it's quicker to load them in order than one by one.
const long_payload_fraction = 64
const prefetched_per_payload_byte = 32

// In text, most matches start no further back than this.
const recent_size = 4096

pub data UnknownStream { stream: Int }

UnknownStream is Shown {
  fn text(self) -> Text { "the settings have no stream {@stream}" }
}

pub type Compressor {
  pool: Pool,
  index: Index,
  probes: Probes,
  policy: Policy,
  savings: Savings,
  frame: List<u8>,
  has_sent_header: Bool = false,
  sent: ProofOnly<List<Message>> = proof_only([]),
}
  where frame.size == wire.max_frame_size + overrun
    and policy.settings.streams == pool.settings.streams
    and index.tables.held.owners() == pool.settings.streams
  claim @savings.settings == @pool.settings and are_below(@probes.slots, @index.entries.size)
  claim @index.tables.held.max_size == @pool.settings.window_pages

  // The ledger, the pool and the index agree on how many pages each stream holds.
  claim @policy.settings == @pool.settings and @index.counts() == @pool.shape().pages
  claim @policy.ledger.gains.free_pages() == @pool.free_pages()
  claim @index.tables.free_count == @pool.free_pages()
  claim every stream, pages in @pool.shape().pages {
    @policy.ledger.gains.pages_of(stream) == pages
  }

  // No stream holds more than its ceiling, and only its own close takes one below its floor.
  claim every stream, pages in @pool.shape().pages { pages <= @limits()[stream].ceiling }
  claim every pub method except [close] { @keeps_floors((old @pool).shape()) }

  // The defaults are for the sender's life.
  claim every pub method { @defaults() == (old self).defaults() }

spec fn Compressor.limits(self) -> [Limits] { @policy.ledger.limits }
spec fn Compressor.defaults(self) -> Limits { @policy.ledger.defaults }

// Whether each stream still has as many pages as it had, or else at least its floor.
spec fn Compressor.keeps_floors(self, before: Shape) -> Bool {
  before.settings == @pool.settings and every stream, pages in @pool.shape().pages {
    pages >= min(before.pages[stream], Int(@limits()[stream].floor))
  }
}

// A frame is the first `size` bytes of `frame`. If it has no matches, its payload isn't copied
// there, and belongs at `gap`.
type Outline { size: Int, gap: Int? = none }

spec fn Outline.is_in(self, frame: [u8]) -> Bool {
  wire.prefix_size <= (@gap else @size) <= @size <= frame.size
}

// All of the frame that comes after its size.
spec fn Outline.body(self, frame: [u8], payload: [u8]) -> [u8] {
  require @is_in(frame)

  gap = @gap else return frame[wire.prefix_size..@size]
  frame[wire.prefix_size..gap] + payload + frame[gap..@size]
}

// Whether a frame is within the format's limit, and means this to a receiver with these contents.
spec fn Outline.means(self, frame: [u8], payload: [u8], before: Contents, meant: Meaning) -> Bool {
  @is_in(frame)
    and wire.prefix_size + @body(frame, payload).size <= wire.max_frame_size
    and meaning(before, framed(@body(frame, payload))) == meant
}

// Allocates all the memory that this end will ever use. Streams start with a floor of 0 and a
// ceiling of the settings' full window.
pub fn Compressor.new(settings: Settings) -> Compressor {
  claim never panics
  claim result.reading() == Reading.new(settings)
  claim result.starts_with(0, settings.window_pages)

  Compressor.allocate(settings, Limits.widest(settings))
}

// Like `new`, but every stream starts with this floor and ceiling, and goes back to them when it's
// closed. The floor is promised to each stream, so `streams * floor` has to be less than `pages`.
pub fn Compressor.with_default_limits(settings: Settings, floor: Int, ceiling: Int) -> Compressor
    fails BadLimits {
  claim never panics
  claim succeeds
    == (0 <= floor <= ceiling <= settings.window_pages
      and settings.streams * floor < settings.pages)
  claim if succeeds {
    result.reading() == Reading.new(settings) and result.starts_with(floor, ceiling)
  }

  defaults = Limits.new(settings, floor, ceiling)
  if not defaults.fit_every_stream(settings) { fail BadLimits.too_much_promised }
  Compressor.allocate(settings, defaults)
}

// Whether these are the defaults, and every stream has them.
spec fn Compressor.starts_with(self, floor: Int, ceiling: Int) -> Bool {
  @defaults().floor == floor
    and @defaults().ceiling == ceiling
    and every limits in @limits() { limits == @defaults() }
}

fn Compressor.allocate(settings: Settings, defaults: Limits) -> Compressor {
  require defaults.fit_every_stream(settings)

  Compressor {
    pool: Pool.new(settings),
    index: Index.new(settings),
    probes: Probes.new(),
    policy: Policy.new(settings, defaults),
    savings: Savings.new(settings),
    frame: List.filled(wire.max_frame_size + overrun, u8(0)),
  }
}

// What a receiver has, once it has read all that this has sent.
spec fn Compressor.reading(self) -> Reading { @reading_with(@pool.contents()) }

spec fn Compressor.reading_with(self, contents: Contents) -> Reading {
  Reading {
    messages: @sent,
    progress: Progress { contents, has_header: @has_sent_header, pending: [] },
  }
}

// A public method would put `Reading` in the package's interface.
pub spec fn reading_of(sender: Compressor) -> Reading { sender.reading() }

// Whether the link has only been added to, by bytes that take a receiver from one reading to
// another.
spec fn has_sent(link: [u8], before: [u8], from: Reading, to: Reading) -> Bool {
  before.is_prefix_of(link) and from.after(link[before.size..]) == to
}

// Compresses a stream's next bytes, and appends the result to `link`. Nothing is held back, so the
// receiver can restore all of them as soon as that arrives.
pub fn Compressor.write(edit self, stream: Int, bytes: [u8], edit link: List<u8>)
    fails UnknownStream {
  claim never panics except [counts.plus, counts.minus]
  claim terminates
  claim fails == not (old self).has_stream(stream)
  claim has_sent(link, old link, (old self).reading(), @reading())
  claim @sent == old @sent + if succeeds { pieces(stream, bytes) } else { [] }
  claim @limits() == (old self).limits()

  // So the claims on `start_page` cover every move.
  claim never uses Pool.start_page except [Compressor.start_page]

  if not @has_stream(stream) { fail UnknownStream { stream } }
  for start in 0..bytes.size by max_payload_size {
    // A receiver of the frames so far is in step with the sender.
    invariant has_sent(link, old link, (old self).reading(), @reading())
    invariant @sent + pieces(stream, bytes[min(start, bytes.size)..])
      == old @sent + pieces(stream, bytes)

    // No frame so far has taken a stream below its floor.
    invariant @keeps_floors((old @pool).shape())

    payload = bytes[start..].first_items(max_payload_size)
    spec before = self
    spec earlier = link
    outline = @make_frame(stream, payload)
    @send_frame(
      outline,
      payload,
      edit link,
      proof_only(before.pool.contents()),
      proof_only(:bytes(stream, payload)),
    )
    proof reading.in_two_pieces(
      (old self).reading(),
      earlier[(old link).size..],
      link[earlier.size..],
    )
  }
}

// Ends a stream and frees its pages at both ends. Its number can then be used for a new stream,
// which starts with the default floor and ceiling.
pub fn Compressor.close(edit self, stream: Int, edit link: List<u8>) fails UnknownStream {
  claim never panics
  claim terminates
  claim fails == not (old self).has_stream(stream)
  claim has_sent(link, old link, (old self).reading(), @reading())
  claim @sent == old @sent + if succeeds { [Message.closed(stream)] } else { [] }
  claim if succeeds {
    @limits() == (old self).limits().with_item_at(stream, @defaults())
      and @pool.shape().pages == (old @pool).shape().pages.with_item_at(stream, 0)
  }

  claim if fails { identical(self, old self) }

  if not @has_stream(stream) { fail UnknownStream { stream } }
  outline = @make_closing_frame(stream)
  @send_frame(
    outline,
    [],
    edit link,
    proof_only((old @pool).contents()),
    proof_only(:closed(stream)),
  )
}

// Replaces a stream's floor and ceiling, which are in pages. It gets pages up to its floor as it
// needs them, and those are never taken from it. If it holds more than its ceiling, its oldest are
// freed at both ends, and only then is anything appended to `link`. A refusal changes nothing.
pub fn Compressor.set_limits(edit self, stream: Int, floor: Int, ceiling: Int, edit link: List<u8>)
    fails UnknownStream | BadLimits {
  spec before = old self
  spec least = Int(before.defaults().floor)

  claim never panics
  claim terminates
  claim succeeds
    == (before.floor_of(stream) is some(old_floor)
      and 0 <= floor <= ceiling <= @pool.settings.window_pages
      and before.policy.ledger.total_promised() - max(old_floor, least) + max(floor, least)
        < @pool.settings.pages)
  claim if fails { identical(self, before) and link == old link }
  claim if succeeds {
    @limits()
      == before.limits().with_item_at(stream, Limits { floor: u16(floor), ceiling: u16(ceiling) })
  }

  // It frees just the stream's pages beyond its ceiling, and sends nothing if there are none.
  claim if succeeds and before.pages_of(stream) is some(held) {
    if held > ceiling {
      @pool.contents() == before.pool.contents().trimmed(stream, held - ceiling)
    } else {
      @pool.contents() == before.pool.contents() and link == old link
    }
  }

  claim has_sent(link, old link, before.reading(), @reading()) and @sent == old @sent

  if not @has_stream(stream) { fail UnknownStream { stream } }
  limits = Limits.new(@pool.settings, floor, ceiling)
  if not @policy.ledger.can_promise(stream, limits.floor) { fail BadLimits.too_much_promised }

  if @pool.pages_of(stream) <= ceiling { return @policy.set_limits(stream, limits) }
  outline = @make_trimming_frame(stream, limits)
  @send_frame(outline, [], edit link, proof_only((old @pool).contents()), proof_only(none))
}

// Returns none if there's no such stream.
pub fn Compressor.floor_of(self, stream: Int) -> Size? {
  if @has_stream(stream) { Int(@policy.ledger.limits[stream].floor) } else { none }
}

// Returns none if there's no such stream.
pub fn Compressor.ceiling_of(self, stream: Int) -> Size? {
  if @has_stream(stream) { Int(@policy.ledger.limits[stream].ceiling) } else { none }
}

// How many more pages the floors can add up to. One page of the pool is never promised, and a floor
// below the default counts as the default, since a close would put that back.
pub fn Compressor.promisable_pages(self) -> Size {
  claim result == @pool.settings.pages - 1 - @policy.ledger.total_promised()

  @policy.ledger.promisable_pages()
}

pub fn Compressor.free_pages(self) -> Size {
  claim result == @pool.shape().free_pages

  @pool.free_pages()
}

// Returns none if there's no such stream.
pub fn Compressor.pages_of(self, stream: Int) -> Size? {
  claim result == @pool.shape().pages.get(stream)

  if @has_stream(stream) { @pool.pages_of(stream) } else { none }
}

// Returns how many bytes a stream's oldest page has been saving, or none if there's no such stream.
pub fn Compressor.gain_of(self, stream: Int) -> Size? {
  if @has_stream(stream) { @policy.ledger.gains.gain_of(stream) } else { none }
}

// Whether a stream holds more than its floor and isn't protected, so that another could take a page
// now. If none is eligible when a floor or a trial needs a page, a protection ends early: that of
// the lowest gain among the other streams that hold more than their floors.
pub fn Compressor.is_eligible(self, stream: Int) -> Bool {
  @has_stream(stream) and @policy.ledger.is_eligible(stream)
}

fn Compressor.has_stream(self, stream: Int) -> Bool { 0 <= stream < @pool.settings.streams }

// Returns how much of `frame` it has used.
fn Compressor.start_frame(edit self, stream: Size, payload_size: Size) -> Int {
  require @has_stream(stream), payload_size <= max_payload_size
  claim wire.prefix_size <= result <= wire.max_head_size
  claim @frame[wire.prefix_size..result] == varint(stream) + varint(payload_size)

  var end = wire.prefix_size
  wire.put_varint(edit @frame, edit end, stream)
  wire.put_varint(edit @frame, edit end, payload_size)
  end
}

fn Compressor.make_frame(edit self, stream: Size, payload: [u8]) -> Outline {
  require @has_stream(stream), 0 < payload.size <= max_payload_size

  spec before = (old @pool).contents()

  claim never panics except [counts.plus, counts.minus]
  claim result.means(@frame, payload, before, Meaning {
    message: :bytes(stream, payload),
    after: @pool.contents(),
  })

  claim @keeps_floors(before.shape)
  claim never allocates

  // Among thousands of streams, all that's kept about one is nearly always out of the cache.
  @pool.prefetch_record(stream)
  @index.prefetch_record(stream)
  @policy.prefetch_record(stream)
  var end = @start_frame(stream, payload.size), gap: Int? = none
  @pool.prefetch_page_numbers(stream)
  @policy.ledger.gains.prefetch_counters(stream)

  spec window = @pool.window_of(stream)
  spec head_end = end
  @index.select(stream)
  if matcher.find_start(edit @index, payload) is some(first) {
    end = @search(stream, payload, first, end)
  } else {
    wire.put_literal_count(edit @frame, edit end, payload.size)
    gap = end
    proof encoding.spells_only_literals(window, payload)
  }

  spec sequences = if gap is none {
    @frame[head_end..end]
  } else {
    encoding.literal_count(payload.size, 0) + payload
  }

  spec sequences_end = end
  @index.advance(stream, payload.size)
  end = @keep(stream, payload, end)
  spec sources = @frame[sequences_end..end]
  prove Outline { size: end, gap }.body(@frame, payload)
    == varint(stream) + varint(payload.size) + sequences + sources
  proof encoding.frame_reads_back(before, stream, payload, sequences, sources, @pool.shape())
  @policy.end_frame(payload.size)
  Outline { size: end, gap }
}

// Writes a payload's sequences at `start` in `frame`, and returns where they end.
fn Compressor.search(edit self, stream: Size, payload: [u8], first: Int, start: Int) -> Int {
  require @has_stream(stream), payload.size <= max_payload_size
  require 0 <= first <= payload.size - wire.min_match, 0 <= start <= wire.max_head_size

  spec window = (old @pool).window_of(stream)

  claim never panics except [counts.plus]
  claim start <= result <= start + wire.max_sequences_size
    and are_same(@frame, 0, old @frame, 0, start)
  claim spells(@frame[start..result], window + payload, window.size, window.size + payload.size)

  held_size = @pool.pages_of(stream) * @pool.settings.page_size
  is_long = payload.size * long_payload_fraction >= held_size
  if is_long { @index.prefetch_tables(stream) }
  @pool.load(stream, payload)
  if is_long { @prefetch_history(stream, payload.size) }
  @pool.prefetch_room(stream, payload.size)

  @savings.start_frame(@pool.window.size)
  end = matcher.write_sequences(
    @pool,
    edit @index,
    edit @probes,
    edit @savings,
    is_long,
    first,
    payload.size,
    edit @frame,
    start,
    proof_only(window + payload),
  )

  @policy.record(stream, @savings)
  end
}

// Adds a payload to a stream's window. Writes the source of each new page at `start` in `frame`,
// and returns where those end.
inline fn Compressor.keep(edit self, stream: Size, payload: [u8], start: Int) -> Int {
  proved require @has_stream(stream) and payload.size <= max_payload_size
  proved require @index.can_grow(stream)
  proved require 0 <= start <= wire.max_frame_size - wire.max_sources_size

  spec shape = (old @pool).shape()
  spec histories = (old @pool).histories

  claim start <= result <= start + wire.max_sources_size
    and are_same(@frame, 0, old @frame, 0, start)
  claim moves(@frame[start..result], stream, payload.size, shape, @pool.shape(), payload.size)
  claim @pool.histories == histories.with_item_at(stream, histories[stream] + payload)
  claim @keeps_floors(shape)

  var done = 0, end = start
  spec var sources = 0
  while done < payload.size {
    invariant 0 <= done <= payload.size
      and start <= end <= start + 5 * sources <= start + wire.max_sources_size
    invariant moves(@frame[start..end], stream, payload.size, shape, @pool.shape(), done)
    invariant @pool.histories == histories.with_item_at(stream, histories[stream] + payload[..done])

    // Each page so far has come from a stream that was above its floor, if from any.
    invariant @keeps_floors(shape)

    // Each source buys at least the smallest page.
    invariant done == payload.size or sources * min_page_size <= done + @pool.shape().room[stream]
    decreases payload.size - done

    spec code = @frame[start..end]
    spec so_far = @pool.shape()
    if @pool.needs_page(stream) {
      @policy.make_way_for(stream)
      source = wire.code_of(@start_page(stream, payload.size - done))
      wire.put_varint(edit @frame, edit end, source)
      spec sources += 1
      proof encoding.moves_a_page(code, stream, payload.size, shape, so_far, done, source)
      prove @frame[start..end] == code + varint(source)
    } else {
      proof encoding.moves_a_piece(code, stream, payload.size, shape, so_far, done)
    }

    done += @pool.keep_piece(stream, :outside(payload), done)
  }

  end
}

// Finds a stream its next page, and moves that in the ledger, the index and the pool.
fn Compressor.start_page(edit self, stream: Size, bytes_left: Size) -> Source {
  require @has_stream(stream), @pool.needs_page(stream)
  proved require @index.can_grow(stream) and @policy.has_way_for(stream)

  spec before = old self

  // A page is only taken when none is free, and then from the eligible stream with the lowest gain.
  claim if result is :taken_from(giver) {
    before.free_pages() == 0 and giver != stream and before.is_eligible(giver)
  }

  claim if result is :taken_from(giver) and before.gain_of(giver) is some(lowest) {
    every other in 0..@pool.settings.streams {
      if other != stream and before.is_eligible(other) {
        before.gain_of(other) is some(gain) and lowest <= gain
      }
    }
  }

  // Of those that tie for that, it's one that holds the most pages.
  claim if result is :taken_from(giver) {
    every other in 0..@pool.settings.streams {
      if other != stream
          and before.is_eligible(other)
          and before.gain_of(other) == before.gain_of(giver) {
        before.pool.pages_of(other) <= before.pool.pages_of(giver)
      }
    }
  }

  // A stream never goes short of its equal share while another could give a page that's beyond its
  // own share and saving nothing.
  spec share = before.pool.settings.pages / before.pool.settings.streams
  claim if before.pool.pages_of(stream) < min(share, Int(before.limits()[stream].ceiling)) {
    every other in 0..@pool.settings.streams {
      if before.is_eligible(other)
          and before.gain_of(other) == 0
          and before.pool.pages_of(other) > share {
        result is not :own
      }
    }
  }

  // No page lies unused while the stream could have it.
  claim if before.free_pages() > 0
      and before.pool.pages_of(stream) < before.limits()[stream].ceiling {
    result is :free
  }

  // A free first page can't be taken again at once.
  claim if result is :free and before.pages_of(stream) == 0 { not @is_eligible(stream) }

  // A stream whose turn has come for a trial is never refused, whatever the others have done.
  claim if before.policy.trials.is_on_trial(stream) and not before.policy.has_full_window(stream) {
    result is not :own
  }

  // Nor is one below its floor, and the giver is always above its own.
  claim if before.pool.pages_of(stream) < before.limits()[stream].floor { result is not :own }
  claim if result is :taken_from(giver) {
    before.pool.pages_of(giver) > before.limits()[giver].floor
  }

  claim before.pool.shape().can_supply(stream, result)
  claim @pool.shape() == before.pool.shape().with_new_page(stream, result)
  claim @index.can_grow(stream)

  source = @policy.next_page(stream, bytes_left)
  if source is :taken_from(giver) { @index.shrink(giver) }
  if source is not :own { @index.grow(stream) }
  @pool.start_page(stream, source)
  source
}

// A processor drops some of a long burst of prefetches, so what matters most is asked for twice.
fn Compressor.prefetch_history(self, stream: Size, payload_size: Size) {
  require @has_stream(stream), payload_size <= max_payload_size

  reach = payload_size * prefetched_per_payload_byte
  @pool.prefetch_newest(min(reach, recent_size))
  @index.prefetch_tables(stream)
  @pool.prefetch_newest(reach)
}

fn Compressor.make_closing_frame(edit self, stream: Size) -> Outline {
  require @has_stream(stream)

  spec before = (old @pool).contents()

  claim result.means(@frame, [], before, Meaning {
    message: :closed(stream),
    after: @pool.contents(),
  })

  claim @limits() == (old self).limits().with_item_at(stream, @defaults())
  claim never allocates

  proof encoding.closing_frame_reads_back(before, stream)
  @pool.release(stream)
  @index.release(stream)
  @policy.release(stream)
  Outline { size: @start_frame(stream, 0) }
}

// Gives a stream limits whose ceiling is below what it holds.
fn Compressor.make_trimming_frame(edit self, stream: Size, limits: Limits) -> Outline {
  require @has_stream(stream), limits.ceiling < @pool.pages_of(stream)
  require @policy.ledger.can_promise(stream, limits.floor)

  spec before = (old @pool).contents()

  claim @pool.contents() == before.trimmed(stream, before.shape.pages[stream] - limits.ceiling)
  claim result.means(@frame, [], before, Meaning { message: none, after: @pool.contents() })
  claim @limits() == (old self).limits().with_item_at(stream, limits)
  claim never allocates

  count = @pool.pages_of(stream) - limits.ceiling
  proof encoding.trimming_frame_reads_back(before, stream, count)
  @pool.trim(stream, count)
  @index.trim(stream, count)
  @policy.set_limits(stream, limits)
  var end = @start_frame(stream, 0)
  wire.put_varint(edit @frame, edit end, count)
  Outline { size: end }
}

fn Compressor.send_frame(
  edit self,
  outline: Outline,
  payload: [u8],
  edit link: List<u8>,
  before: ProofOnly<Contents>,
  message: ProofOnly<Message?>,
) {
  proved require outline.means(@frame, payload, before, Meaning {
    message,
    after: @pool.contents(),
  })

  proved require before.shape.settings == @pool.settings
  claim has_sent(link, old link, (old self).reading_with(before), @reading())
  claim @sent == with_message(old @sent, message)

  spec body = outline.body(@frame, payload)
  spec header = if @has_sent_header { [] } else { wire.header(@pool.settings)[..] }
  proof reading.sent_frame(@reading_with(before), before, @has_sent_header, body, Meaning {
    message,
    after: @pool.contents(),
  })

  if not replace(edit @has_sent_header, true) { link.extend(wire.header(@pool.settings)) }
  if outline.gap is some(gap) {
    @frame.store_le16(0, u16(outline.size + payload.size - wire.prefix_size))
    link.extend(@frame[..gap])
    link.extend(payload)
    link.extend(@frame[gap..outline.size])
  } else {
    @frame.store_le16(0, u16(outline.size - wire.prefix_size))
    link.extend(@frame[..outline.size])
  }

  @sent = proof_only(with_message(@sent, message))
  prove link == old link + (header + framed(body))
}
