// The pages of history, which both ends of a link keep in the same way.
//
// A stream's window is its latest bytes, in the pages that it holds. All of them but the newest are
// full. A work area after the last page holds the payload of the frame in hand, so that a match has
// an address in the same bytes whether it starts in the window or in the payload.

import ../settings { Settings, max_payload_size, max_window_size }
import ./holdings { Holdings }
import ./shape { Shape }

// Copies and comparisons go a block at a time, and may run this far past the bytes that they need.
pub const overrun = 32

const cache_line_size = 64

// Comparisons may start a little before the first page too.
const margin = cache_line_size

// Where a stream's next page comes from. Whoever gives one gives its oldest.
pub type Source = own | free | taken_from(Size)

// Bytes that are to join a window. Those in the work area are at its start.
pub type Payload = outside([u8]) | in_work_area(Size)

pub inline fn Payload.size(self) -> Size {
  match self {
    :outside(bytes) => bytes.size
    :in_work_area(size) => size
  }
}

// Positions that follow one another in memory. One from `start` up to `end` is at
// `position + offset`.
pub data Span { offset: Offset = 0, start: u32 = 0, end: u32 = 0 }

type Offset = Int where -max_window_size <= it <= 1 << 48

// Where one stream's window is. Position 0 is its oldest byte, and the payload follows its newest.
pub type Window {
  pub readonly size: u32 = 0,
  pub readonly page_bits: PageBits,
  pub readonly spans: List<Span>,  // The payload's, and then one for each page, oldest first.
  pub readonly payload_address: Size,
}

pub type PageBits = Int where 0 <= it < 16

// Which of the spans has a position. It's a toss-up whether a match is in the payload, so this
// mustn't branch.
pub inline fn span_number(position: Int, window_size: Int, page_bits: PageBits) -> Int {
  ((position >> page_bits) + 1) & ((position - window_size) >> 63)
}

// Returns a position's address in the pool, and how many positions follow on from there in memory.
pub inline fn Window.locate(self, position: Int) -> (Int, Int) {
  span = @spans[span_number(position, @size, @page_bits)]
  (position + span.offset, span.end - position)
}

pub type Pool {
  pub readonly settings: Settings,
  pub readonly bytes: List<u8>,
  pub readonly window: Window,  // The selected stream's.
  pages: Holdings,              // Each stream's, newest first.
  room: List<u16>,              // The unused bytes in each stream's newest page.
}
  // The pool never grows, and its pages are all either held or free.
  claim @bytes.size == margin + @settings.pages * @settings.page_size + max_payload_size + overrun
  claim @pages.held.lists.size == @settings.streams and @pages.holder_of.size == @settings.pages
  claim @pages.held.total() + @pages.free_count == @settings.pages

  claim 1 << @window.page_bits == @settings.page_size
  claim @window.payload_address == margin + @settings.pages * @settings.page_size
  claim @window.spans.size == @settings.window_pages + 1
  claim @pages.held.max_size == @settings.window_pages and @room.size == @settings.streams

  claim every stream, held in @pages.held.lists {
    held.size <= @settings.window_pages
      and @room[stream] <= if held.size == 0 { 0 } else { @settings.page_size }
  }

pub fn Pool.new(settings: Settings) -> Pool {
  claim result.shape() == Shape.new(settings)

  Pool {
    settings,
    bytes: List.filled(margin + settings.pool_size() + max_payload_size + overrun, u8(0)),
    window: Window {
      page_bits: settings.page_size.trailing_zeros(),
      spans: List.filled(settings.window_pages + 1, Span {}),
      payload_address: margin + settings.pool_size(),
    },
    pages: Holdings.new(u32(settings.streams), u16(settings.window_pages), u32(settings.pages)),
    room: List.filled(settings.streams, u16(0)),
  }
}

pub spec fn Pool.shape(self) -> Shape {
  Shape {
    settings: @settings,
    pages: @pages.held.lists.map(held => held.size),
    room: @room.map(room => Int(room)),
    free_pages: @pages.free_count,
  }
}

pub fn Pool.free_pages(self) -> Size {
  claim result == @shape().free_pages

  @pages.free_count
}

pub fn Pool.pages_of(self, stream: Size) -> Size {
  require stream < @settings.streams
  claim result == @shape().pages[stream]

  @pages.count(stream)
}

pub fn Pool.work_area(self) -> edit [u8] { @bytes[@window.payload_address..] }

// Lends all the bytes, so that a match can be copied from a page to the work area.
pub inline fn Pool.edit_bytes(edit self, change: fn(edit [u8], Window)) {
  change(edit @bytes, @window)
}

// Points `window` at a stream's pages, until they next change.
pub fn Pool.select(edit self, stream: Size) {
  // Every position in the window leads to bytes in a page that this stream holds.
  claim every position in 0..@window.size { @is_in_own_page(stream, position) }

  page_size = @settings.page_size
  edit window = @window
  pages = @pages.items_of(stream)
  size = pages.size * page_size - @room[stream]
  window.size = u32(size)
  window.spans[0] = Span {
    offset: window.payload_address - size,
    start: u32(size),
    end: u32(size + max_payload_size),
  }

  for place in 0..pages.size {
    invariant place < window.spans.size
    invariant every done in 0..place {
      window.spans[done + 1].offset == margin + (pages[pages.size - 1 - done] - done) * page_size
        and window.spans[done + 1].end <= (done + 1) * page_size
    }

    page = pages[pages.size - 1 - place]
    window.spans[place + 1] = Span {
      offset: margin + (page - place) * page_size,
      start: u32(place * page_size),
      end: u32(min((place + 1) * page_size, size)),
    }
  }
}

spec fn Pool.is_in_own_page(self, stream: Int, position: Int) -> Bool {
  page_size = @settings.page_size
  (address, run) = @window.locate(position)
  pages = @pages.held.lists[stream]
  page = pages[pages.size - 1 - position / page_size]
  @pages.holder_of[page] == stream
    and margin + page * page_size <= address
    and address + run <= margin + (page + 1) * page_size
}

// This and the next four only start loading memory into the cache.
pub fn Pool.prefetch_record(self, stream: Size) {
  @pages.prefetch_extent(stream)
  @room.prefetch(stream)
}

pub fn Pool.prefetch_page_numbers(self, stream: Size) { @pages.prefetch_items(stream) }

// Loads the pages that have the selected window's last `size` bytes, newest first.
pub fn Pool.prefetch_newest(self, size: Size) {
  first = max(@window.size - size, 0) >> @window.page_bits
  count = (@window.size + @settings.page_size - 1) >> @window.page_bits
  for span in reverse @window.spans[first + 1..count + 1] {
    @prefetch_bytes(span.start + span.offset, Int(span.end) - span.start)
  }
}

// Loads where a payload will be kept, if the stream's next page is its own oldest.
pub fn Pool.prefetch_room(self, stream: Size, size: Size) {
  pages = @pages.items_of(stream)
  if pages.is_empty() { return }
  page_size = @settings.page_size
  room = Int(@room[stream])
  @prefetch_bytes(margin + (pages[0] + 1) * page_size - room, min(room, size))
  if size > room {
    @prefetch_bytes(margin + pages[pages.size - 1] * page_size, min(size - room, page_size))
  }
}

inline fn Pool.prefetch_bytes(self, address: Int, size: Int) {
  bytes = @bytes[..]
  for at in address & -cache_line_size..address + size by cache_line_size { bytes.prefetch(at) }
}

// Whether a stream's next page can come from there.
pub fn Pool.can_supply(self, stream: Size, source: Source) -> Bool {
  require stream < @settings.streams
  claim result == @shape().can_supply(stream, source)

  may_grow = @pages_of(stream) < @settings.window_pages
  match source {
    :own => true
    :free => may_grow and @free_pages() > 0
    :taken_from(giver) => {
      may_grow and giver != stream and giver < @settings.streams and @pages_of(giver) > 0
    }
  }
}

// Whether `start_page` has to be called before more of a stream's bytes are kept.
pub fn Pool.needs_page(self, stream: Size) -> Bool {
  require stream < @settings.streams
  claim result == (@shape().room[stream] == 0)

  @room[stream] == 0
}

// Adds as much of a payload from `done` on as fits in a stream's newest page, and returns how much
// that was. If the stream has no pages, a page's worth is passed over.
pub inline fn Pool.keep_piece(edit self, stream: Size, payload: Payload, done: Size) -> Size {
  require stream < @settings.streams, done < payload.size()
  claim result == (old self).shape().piece_size(stream, payload.size() - done)
  claim @shape() == (old self).shape().with_piece(stream, result)

  page_size = @settings.page_size
  if @pages_of(stream) == 0 { return min(page_size, payload.size() - done) }

  room = Int(@room[stream])
  size = min(room, payload.size() - done)
  to = margin + (Int(@pages.items_of(stream)[0]) + 1) * page_size - room
  match payload {
    :outside(bytes) => @bytes[to..to + size].copy_from(bytes[done..done + size])
    :in_work_area(_) => @bytes.copy_items(@window.payload_address + done, to, size)
  }

  @room[stream] = u16(room - size)
  size
}

// The page still has its last holder's bytes, but they're outside the window until overwritten.
pub fn Pool.start_page(edit self, stream: Size, source: Source) {
  require stream < @settings.streams, @can_supply(stream, source)
  claim @shape() == (old self).shape().with_new_page(stream, source)

  match source {
    :own => if @pages_of(stream) == 0 { return }
    :free => @pages.grow(stream)
    :taken_from(giver) => {
      @free_oldest(giver)
      @pages.grow(stream)
    }
  }

  @pages.rotate(stream)
  @room[stream] = u16(@settings.page_size)
}

// Frees all of a stream's pages.
pub fn Pool.release(edit self, stream: Size) {
  require stream < @settings.streams
  claim @shape() == (old self).shape().released(stream)

  for freed in 0..@pages_of(stream) {
    invariant @shape() == (old self).shape().with_more_pages(stream, -freed)

    @free_oldest(stream)
  }
}

fn Pool.free_oldest(edit self, stream: Size) {
  require stream < @settings.streams, @pages_of(stream) > 0
  claim @shape() == (old self).shape().with_more_pages(stream, -1)

  @pages.shrink(stream)
  if @pages.count(stream) == 0 { @room[stream] = 0 }
}
