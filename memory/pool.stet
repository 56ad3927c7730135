// The pages of history, which both ends of a link keep in the same way.
//
// A stream's window is its latest bytes, in the pages that it holds. All of them but the newest are
// full. A work area after the last page holds the payload of the frame in hand, so that a match has
// an address in the same bytes whether it starts in the window or in the payload.

import ../settings { PageSize, Settings, max_payload_size }
import ./rings { Rings }

// Copies and comparisons go a block at a time, and may run this far past the bytes that they need.
pub const overrun = 32

const cache_line_size = 64
const prefetched_per_payload_byte = 16

// Where a stream's next page comes from. Whoever gives one gives its oldest.
pub type Source = own | free | taken_from(Size)

// Where one stream's window is. Position 0 is its oldest byte, and the payload follows its newest.
pub type Window {
  pub readonly size: Size = 0,
  page_size: PageSize,
  page_addresses: List<Size>,
  pub readonly payload_address: Size,
}

// Returns a position's address in the pool, and how many positions follow on from there in memory.
pub inline fn Window.locate(self, position: Int) -> (Int, Int) {
  if position >= @size {
    return (@payload_address + position - @size, max_payload_size)
  }

  offset = position & (@page_size - 1)
  address = @page_addresses[position >> @page_size.trailing_zeros()] + offset
  (address, min(@page_size - offset, @size - position))
}

pub type Pool {
  pub readonly settings: Settings,
  pub readonly bytes: List<u8>,
  pub readonly window: Window,  // The selected stream's.
  pages: Rings,  // A ring for each stream, oldest page first, and then one for the free pages.
  room: List<u16>,  // The unused bytes in each stream's newest page.
}
  // The pool never grows, and its pages are all either held or free.
  claim @bytes.size == @settings.pages * @settings.page_size + max_payload_size + overrun
  claim @pages.lists.size == @settings.streams + 1
  claim @pages.lists.sum(held => held.size) == @settings.pages

  claim @window.page_size == @settings.page_size

pub fn Pool.new(settings: Settings) -> Pool {
  Pool {
    settings,
    bytes: List.filled(settings.pool_size() + max_payload_size + overrun, u8(0)),
    window: Window {
      page_size: settings.page_size,
      page_addresses: List.filled(settings.window_pages, 0),
      payload_address: settings.pool_size(),
    },
    pages: Rings.new(settings.streams + 1, u32(settings.pages)),
    room: List.filled(settings.streams, u16(0)),
  }
}

pub fn Pool.free_pages(self) -> Size { @pages.count(@settings.streams) }

pub fn Pool.pages_of(self, stream: Size) -> Size { @pages.count(stream) }

pub fn Pool.work_area(self) -> edit [u8] { @bytes[@window.payload_address..] }

// Points `window` at a stream's pages, until they next change.
pub fn Pool.select(edit self, stream: Size) {
  // Every position in the window leads to bytes in a page that this stream holds.
  claim every position in 0..@window.size { @is_in_own_page(stream, position) }

  page_size = @settings.page_size
  edit window = @window
  window.size = Int(@pages.count(stream)) * page_size - @room[stream]
  @pages.each(stream, (position, page) => {
    invariant window.page_size == page_size and position <= window.page_addresses.size
    invariant every done in 0..position {
      window.page_addresses[done] == @pages.lists[stream][done] * page_size
    }

    window.page_addresses[position] = page * page_size
  })
}

spec fn Pool.is_in_own_page(self, stream: Int, position: Int) -> Bool {
  page_size = @settings.page_size
  (address, run) = @window.locate(position)
  page = @pages.lists[stream][position / page_size]
  @pages.owner_of[page] == stream
    and page * page_size <= address
    and address + run <= (page + 1) * page_size
}

// Starts loading the newest part of the selected window into the cache. Among thousands of streams
// a window is nearly always cold, and loading it in order is much quicker than a miss at each
// match.
pub fn Pool.prefetch(self, payload_size: Size) {
  start = max(@window.size - payload_size * prefetched_per_payload_byte, 0)
  for position in start..@window.size by cache_line_size {
    @bytes.prefetch(@window.locate(position).0)
  }
}

// Extends the first `at` bytes of the payload by repeating what's `distance` bytes back. It may
// leave junk in the work area past them.
pub inline fn Pool.repeat(edit self, at: Int, distance: Int, length: Int) {
  require 1 <= distance <= @window.size + at, at + length <= max_payload_size

  var position = @window.size + at - distance, to = @window.payload_address + at
  end = to + length
  while to < end {
    (from, run) = @window.locate(position)
    size = min(run, end - to)
    copy_forward(edit @bytes, from, to, size)
    position += size
    to += size
  }
}

// Copies as if a byte at a time, so that a range that overlaps its copy is repeated.
inline fn copy_forward(edit bytes: [u8], from: Int, to: Int, size: Int) {
  if to - from >= overrun {
    for done in 0..size by overrun { bytes.copy32(from + done, to + done) }
  } else {
    // Each pass doubles the pattern.
    var done = 0
    while done < size {
      piece = min(to + done - from, size - done)
      bytes.copy_items(from, to + done, piece)
      done += piece
    }
  }
}

// Whether a stream's next page can come from there.
pub fn Pool.can_supply(self, stream: Size, source: Source) -> Bool {
  may_grow = @pages_of(stream) < @settings.window_pages
  match source {
    :own => true
    :free => may_grow and @free_pages() > 0
    :taken_from(giver) => {
      may_grow and giver != stream and giver < @settings.streams and @pages_of(giver) > 0
    }
  }
}

// Adds the payload to a stream's window, and calls next_source whenever that needs another page. If
// a stream with no pages is told to use its own, a page's worth of the payload isn't kept.
pub fn Pool.keep_payload<E>(
  edit self,
  stream: Size,
  size: Size,
  next_source: fn(Pool) -> Source fails E,
) fails E {
  page_size = @settings.page_size
  var done = 0
  while done < size {
    if @room[stream] == 0 {
      source = next_source(self)
      @start_page(stream, source)
    }

    if @pages_of(stream) == 0 {
      done += page_size
      continue
    }

    room = Int(@room[stream])
    piece = min(room, size - done)
    page_end = (Int(@pages.last(stream)) + 1) * page_size
    @bytes.copy_items(@window.payload_address + done, page_end - room, piece)
    @room[stream] = u16(room - piece)
    done += piece
  }
}

// The page still has its last holder's bytes, but they're outside the window until overwritten.
fn Pool.start_page(edit self, stream: Size, source: Source) {
  require @can_supply(stream, source)

  match source {
    :own => if @pages_of(stream) == 0 { return }
    :free => @pages.move_first(@settings.streams, stream)
    :taken_from(giver) => @move_oldest(giver, stream)
  }

  @pages.rotate(stream)
  @room[stream] = u16(@settings.page_size)
}

// Frees all of a stream's pages.
pub fn Pool.release(edit self, stream: Size) {
  for _ in 0..@pages_of(stream) { @move_oldest(stream, @settings.streams) }
}

fn Pool.move_oldest(edit self, giver: Size, taker: Size) {
  @pages.move_first(giver, taker)
  if @pages_of(giver) == 0 { @room[giver] = 0 }
}
