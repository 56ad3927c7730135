// The pages of history, which both ends of a link keep in the same way.
//
// A stream's window is its latest bytes, in the pages that it holds. All of them but the newest are
// full. A work area after the last page holds the payload of the frame in hand, so that a match has
// an address in the same bytes whether it starts in the window or in the payload.

import ../settings { Settings, max_payload_size }
import ./copying { CheckedSequence }
import ./holdings { Holdings }
import ./sameness { are_same }
import ./shape { Contents, Shape }
import ./source { Source }
import ./steps { Advance, cache_line_size, margin, overrun }
import ./window { Span, Window, has_text, payload_span }

// Bytes that are to join a window. Those in the work area are at its start.
pub type Payload = outside([u8]) | in_work_area(Size)

pub inline fn Payload.size(self) -> Size {
  match self {
    :outside(bytes) => bytes.size
    :in_work_area(size) => size
  }
}

pub type Pool {
  pub readonly settings: Settings,
  pub readonly bytes: List<u8>,
  pub readonly window: Window,  // The selected stream's.
  pages: Holdings,              // Each stream's, newest first.
  room: List<u16>,              // The unused bytes in each stream's newest page.

  // All that each stream has kept since it was last released, including what has left its window.
  pub readonly histories: ProofOnly<List<List<u8>>>,
}
  where bytes.size == window.payload_address + max_payload_size + overrun
    and pages.held.owners() == settings.streams
    and room.size == settings.streams
  // The pool never grows, and its pages are all either held or free.
  claim @bytes.size == margin + @settings.pages * @settings.page_size + max_payload_size + overrun
  claim @pages.holder_of.size == @settings.pages
  claim @pages.held.total() + @pages.free_count == @settings.pages

  claim 1 << @window.page_bits == @settings.page_size
  claim @window.payload_address == margin + @settings.pages * @settings.page_size
  claim @window.spans.size == @settings.window_pages + 1
  claim @pages.held.max_size == @settings.window_pages

  claim every stream, held in @pages.held.lists {
    held.size <= @settings.window_pages
      and @room[stream] <= if held.size == 0 { 0 } else { @settings.page_size }
  }

  // A stream's pages have the end of its own history, apart from the room in the newest.
  claim @histories.size == @settings.streams
  claim every stream, held in @pages.held.lists {
    are_filled(@bytes, @settings.page_size, held, @room[stream], @histories[stream])
  }

spec fn are_filled(bytes: [u8], page_size: Int, pages: [u32], room: Int, history: [u8]) -> Bool {
  opaque

  every place, page in pages {
    start = history.size + room - (place + 1) * page_size
    used = if place == 0 { page_size - room } else { page_size }
    are_same(bytes, margin + page * page_size, history, start, used)
  }
}

pub fn Pool.new(settings: Settings) -> Pool {
  claim result.contents() == Contents.new(settings)

  payload_address = margin + settings.pool_size()

  // If `Window.new` made these itself, a user's first release would take over twice as long to
  // prove.
  var spans = List.filled(settings.window_pages + 1, Span {})
  spans[0] = payload_span(0, payload_address)
  Pool {
    settings,
    bytes: List.filled(payload_address + max_payload_size + overrun, u8(0)),
    window: Window.new(settings.page_size.trailing_zeros(), spans, payload_address),
    pages: Holdings.new(u32(settings.streams), u16(settings.window_pages), u32(settings.pages)),
    room: List.filled(settings.streams, u16(0)),
    histories: proof_only(range_list(0, settings.streams).map(_ => "".bytes)),
  }
}

pub spec fn Pool.contents(self) -> Contents { Contents { shape: @shape(), histories: @histories } }

pub spec fn Pool.window_of(self, stream: Int) -> [u8] {
  require 0 <= stream < @settings.streams
  claim result.size == @shape().window_size(stream) and result == @contents().window_of(stream)

  @histories[stream][@histories[stream].size - @shape().window_size(stream)..]
}

pub spec fn Pool.shape(self) -> Shape {
  Shape {
    settings: @settings,
    pages: @pages.held.lists.map(held => held.size),
    room: @room.map(room => Int(room)),
    free_pages: @pages.free_count,
  }
}

pub fn Pool.free_pages(self) -> Size {
  claim result == @shape().free_pages

  @pages.free_count
}

pub fn Pool.pages_of(self, stream: Size) -> Size {
  require stream < @settings.streams
  claim result == @shape().pages[stream]

  @pages.count(stream)
}

pub fn Pool.work_area(self) -> [u8] { @bytes[@window.payload_address..] }

// Puts a payload in the work area, and selects its stream.
pub inline fn Pool.load(edit self, stream: Size, payload: [u8]) {
  require stream < @settings.streams, payload.size <= max_payload_size

  spec text = (old self).window_of(stream) + payload

  claim text.size == @window.size + payload.size and has_text(@bytes, @window, text, text.size)

  @fill_work_area(payload)
  @select(stream)
}

inline fn Pool.fill_work_area(edit self, payload: [u8]) {
  require payload.size <= max_payload_size
  claim are_same(@bytes, @window.payload_address, payload, 0, payload.size)

  @bytes[@window.payload_address..][..payload.size].copy_from(payload)
}

// Builds a payload in the work area, from the selected window and the literals in `input`.
pub fn Pool.copy_sequences(
  edit self,
  input: [u8],
  sequences: [CheckedSequence],
  text: ProofOnly<List<u8>>,
) {
  proved require @window.shows(@bytes, text)
  proved require copying.make(sequences, sequences.size, text, input, @window)
  claim are_same(@bytes, @window.payload_address, text, @window.size, text.size - @window.size)

  copying.copy_sequences(edit @bytes, @window, input, sequences, text)
}

// Points `window` at a stream's pages, until they next change.
pub fn Pool.select(edit self, stream: Size) {
  require stream < @settings.streams

  // The window shows the end of the stream's own history, and nothing that its pages held before.
  claim @window.size == @window_of(stream).size and @window.shows(@bytes, @window_of(stream))

  // Every position in the window leads to bytes in a page that this stream holds.
  claim every position in 0..@window.size { @is_in_own_page(stream, position) }

  pages = @pages.items_of(stream)
  @window.point_at(pages, @settings.page_size, pages.size * @settings.page_size - @room[stream])
}

spec fn Pool.is_in_own_page(self, stream: Int, position: Int) -> Bool {
  page_size = @settings.page_size
  span = @window.span_at(position)
  pages = @pages.held.lists[stream]
  page = pages[pages.size - 1 - position / page_size]
  @pages.holder_of[page] == stream
    and margin + page * page_size <= span.start + span.offset
    and span.end + span.offset <= margin + (page + 1) * page_size
}

// This and the next four only start loading memory into the cache.
pub fn Pool.prefetch_record(self, stream: Size) {
  @pages.prefetch_extent(stream)
  @room.prefetch(stream)
}

pub fn Pool.prefetch_page_numbers(self, stream: Size) {
  require stream < @settings.streams

  @pages.prefetch_items(stream)
}

// Loads the pages that have the selected window's last `size` bytes, newest first.
pub fn Pool.prefetch_newest(self, size: Size) {
  first = max(@window.size - size, 0) >> @window.page_bits
  count = (@window.size + @settings.page_size - 1) >> @window.page_bits
  for span in reverse @window.spans[first + 1..count + 1] {
    @prefetch_bytes(span.start + span.offset, Int(span.end) - span.start)
  }
}

// Loads where a payload will be kept, if the stream's next page is its own oldest.
pub fn Pool.prefetch_room(self, stream: Size, size: Size) {
  require stream < @settings.streams

  pages = @pages.items_of(stream)
  if pages.is_empty() { return }
  page_size = @settings.page_size
  room = Int(@room[stream])
  @prefetch_bytes(margin + (pages[0] + 1) * page_size - room, min(room, size))
  if size > room {
    @prefetch_bytes(margin + pages[pages.size - 1] * page_size, min(size - room, page_size))
  }
}

inline fn Pool.prefetch_bytes(self, address: Int, size: Int) {
  bytes = @bytes[..]
  for at in address & -cache_line_size..address + size by cache_line_size { bytes.prefetch(at) }
}

// Whether a stream's next page can come from there.
pub fn Pool.can_supply(self, stream: Size, source: Source) -> Bool {
  require stream < @settings.streams
  claim result == @shape().can_supply(stream, source)

  may_grow = @pages_of(stream) < @settings.window_pages
  match source {
    :own => true
    :free => may_grow and @free_pages() > 0
    :taken_from(giver) => {
      may_grow and giver != stream and giver < @settings.streams and @pages_of(giver) > 0
    }
  }
}

pub spec fn Pool.bytes_of(self, payload: Payload) -> [u8] {
  require payload.size() <= max_payload_size

  match payload {
    :outside(bytes) => bytes
    :in_work_area(size) => @bytes[@window.payload_address..@window.payload_address + size]
  }
}

// Whether `start_page` has to be called before more of a stream's bytes are kept.
pub fn Pool.needs_page(self, stream: Size) -> Bool {
  require stream < @settings.streams
  claim result == (@shape().room[stream] == 0)

  @room[stream] == 0
}

// Adds as much of a payload from `done` on as fits in a stream's newest page, and returns how much
// that was. If the stream has no pages, a page's worth is passed over.
pub inline fn Pool.keep_piece(edit self, stream: Size, payload: Payload, done: Size) -> Advance {
  require stream < @settings.streams, done < payload.size() <= max_payload_size
  require not @needs_page(stream) or @pages_of(stream) == 0

  spec piece = (old self).bytes_of(payload)[done..]

  claim result == (old self).shape().piece_size(stream, payload.size() - done)
  claim @shape() == (old self).shape().with_piece(stream, result)
  claim @histories
    == (old @histories).with_item_at(stream, (old @histories)[stream] + piece[..result])
  claim @bytes_of(payload) == (old self).bytes_of(payload)

  page_size = @settings.page_size
  if @pages_of(stream) == 0 {
    size = min(page_size, payload.size() - done)
    @histories = proof_only(@histories.with_item_at(stream, @histories[stream] + piece[..size]))
    return size
  }

  room = Int(@room[stream])
  size = min(room, payload.size() - done)
  to = margin + (Int(@pages.items_of(stream)[0]) + 1) * page_size - room
  match payload {
    :outside(bytes) => @bytes[to..to + size].copy_from(bytes[done..done + size])
    :in_work_area(_) => @bytes.copy_items(@window.payload_address + done, to, size)
  }

  @room[stream] = u16(room - size)
  @histories = proof_only(@histories.with_item_at(stream, @histories[stream] + piece[..size]))
  size
}

// The page still has its last holder's bytes, but they're outside the window until overwritten.
pub fn Pool.start_page(edit self, stream: Size, source: Source) {
  require stream < @settings.streams, @needs_page(stream), @can_supply(stream, source)
  claim @shape() == (old self).shape().with_new_page(stream, source)

  match source {
    :own => if @pages_of(stream) == 0 { return }
    :free => @pages.grow(stream)
    :taken_from(giver) => {
      @free_oldest(giver)
      @pages.grow(stream)
    }
  }

  @pages.rotate(stream)
  @room[stream] = u16(@settings.page_size)
}

// Frees all of a stream's pages.
pub fn Pool.release(edit self, stream: Size) {
  require stream < @settings.streams
  claim @contents() == (old self).contents().released(stream)

  @trim(stream, @pages_of(stream))
  @histories = proof_only(@histories.with_item_at(stream, []))
}

// Frees this many of a stream's oldest pages.
pub fn Pool.trim(edit self, stream: Size, count: Size) {
  require stream < @settings.streams, count <= @pages_of(stream)
  claim @contents() == (old self).contents().trimmed(stream, count)

  for freed in 0..count {
    invariant @shape() == (old self).shape().with_more_pages(stream, -freed)

    @free_oldest(stream)
  }
}

fn Pool.free_oldest(edit self, stream: Size) {
  require stream < @settings.streams, @pages_of(stream) > 0
  claim @shape() == (old self).shape().with_more_pages(stream, -1)

  @pages.shrink(stream)
  if @pages.count(stream) == 0 { @room[stream] = 0 }
}
