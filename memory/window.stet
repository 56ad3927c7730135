// Finds the bytes of one stream's window, and of the payload that follows it, among the pool's.

import ../settings { PageSize, max_payload_size, max_window_size }
import ./sameness { are_same }
import ./steps { Advance, margin, overrun }

// Positions that follow one another in memory. One from `start` up to `end` is at
// `position + offset`.
pub data Span { offset: Offset = 0, start: u32 = 0, end: u32 = 0 }

type Offset = Int where -max_window_size <= it <= 1 << 48
pub type PageBits = Int where 0 <= it < 16

// Where one stream's window is. Position 0 is its oldest byte, and the payload follows its newest.
pub type Window {
  pub readonly size: u32 = 0,
  pub readonly page_bits: PageBits,
  pub readonly spans: List<Span>,  // The payload's, and then one for each page, oldest first.
  pub readonly payload_address: Size,
}
  claim @size <= max_window_size and margin <= @payload_address <= 1 << 48
  claim @spans.size > 0 and @spans[0] == payload_span(@size, @payload_address)
  claim every position in 0..@size {
    is_in_page(position, @spans.get((position >> @page_bits) + 1), @size, @payload_address)
  }

spec fn is_in_page(position: Int, span: Span?, window_size: Int, payload_address: Int) -> Bool {
  span is some(page)
    and page.start <= position < page.end <= window_size
    and margin <= page.start + page.offset
    and page.end + page.offset <= payload_address
}

pub inline fn payload_span(window_size: u32, payload_address: Size) -> Span {
  require window_size <= max_window_size, payload_address <= 1 << 48

  Span {
    offset: payload_address - window_size,
    start: window_size,
    end: window_size + max_payload_size,
  }
}

// An empty window, which has room for a page in each span after the first.
pub fn Window.new(page_bits: PageBits, take spans: List<Span>, payload_address: Size) -> Window {
  proved require margin <= payload_address <= 1 << 48
  proved require spans.size > 0 and spans[0] == payload_span(0, payload_address)

  Window { page_bits, spans, payload_address }
}

// Makes this the window of `size` bytes that's in these pages, which are given newest first.
pub inline fn Window.point_at(edit self, pages: [u32], page_size: PageSize, size: Int) {
  proved require page_size == 1 << @page_bits and pages.size < @spans.size
  proved require max(pages.size - 1, 0) * page_size
    <= size
    <= pages.size * page_size
    <= max_window_size
  proved require every page in pages { margin + (page + 1) * page_size <= @payload_address }
  claim @size == size and @spans.size == (old @spans).size
  claim every place in 0..pages.size { @spans[place + 1].is_page(pages, place, page_size, size) }

  @size = u32(size)
  @spans[0] = payload_span(u32(size), @payload_address)
  for place in 0..pages.size {
    // The payload's span is left alone.
    invariant @spans[0] == payload_span(@size, @payload_address)

    // The older pages have their spans.
    invariant every done in 0..place { @spans[done + 1].is_page(pages, done, page_size, size) }

    page = pages[pages.size - 1 - place]
    @spans[place + 1] = Span {
      offset: margin + (page - place) * page_size,
      start: u32(place * page_size),
      end: u32(min((place + 1) * page_size, size)),
    }
  }
}

// Whether this is the span for a place in such a window, counting from its oldest page.
spec fn Span.is_page(self, pages: [u32], place: Int, page_size: Int, size: Int) -> Bool {
  require 0 <= place < pages.size

  @offset == margin + (pages[pages.size - 1 - place] - place) * page_size
    and @start == place * page_size
    and @end == min((place + 1) * page_size, size)
}

// Which of the spans has a position. It's a toss-up whether a match is in the payload, so this
// mustn't branch.
pub inline fn span_number(position: Size, window_size: Size, page_bits: PageBits) -> Int {
  claim result == if position < window_size { (position >> page_bits) + 1 } else { 0 }

  ((position >> page_bits) + 1) & ((position - window_size) >> 63)
}

// Returns a position's address in the pool, and how many positions follow on from there in memory.
pub inline fn Window.locate(self, position: Size) -> (Int, Advance) {
  claim result == (position + @span_at(position).offset, @span_at(position).end - position)

  span = @spans[span_number(position, @size, @page_bits)]
  (position + span.offset, span.end - position)
}

pub spec fn Window.span_at(self, position: Int) -> Span {
  require 0 <= position
  claim if position < @size + max_payload_size { result.start <= position < result.end }
  claim margin <= result.start + result.offset
  claim if position < @size {
    result.end <= @size and result.end + result.offset <= @payload_address
  }

  @spans[if position < @size { (position >> @page_bits) + 1 } else { 0 }]
}

// Whether the window's spans lead to the first bytes of `text`.
pub spec fn Window.shows(self, bytes: [u8], text: [u8]) -> Bool {
  @size <= text.size and every position in 0..@size {
    span = @span_at(position)
    are_same(bytes, span.start + span.offset, text, span.start, span.end - span.start)
  }
}

// Whether the window and the work area have a text's bytes, as far as a position.
pub spec fn has_text(bytes: [u8], window: Window, text: [u8], end: Int) -> Bool {
  bytes.size == window.payload_address + max_payload_size + overrun
    and window.size <= end <= text.size <= window.size + max_payload_size
    and window.shows(bytes, text)
    and are_same(bytes, window.payload_address, text, window.size, end - window.size)
}

pub proof fn span_has_text(bytes: [u8], window: Window, text: [u8], end: Int, position: Int) {
  require has_text(bytes, window, text, end), 0 <= position < end

  span = window.span_at(position)

  claim are_same(bytes, position + span.offset, text, position, min(span.end, end) - position)
}
