// Measures how many bytes each page of each window has been saving.
//
// Pages pass through a window as it slides, so a counter belongs to a place in it: the newest page,
// the one before, and so on. A stream's gain is the counter for its oldest. The others are kept so
// that its gain is known at once when it loses a page, or it could be stripped of useful ones too.

import ../link/wire
import ../memory/stacks { Stacks }
import ../memory/steps { Advance }
import ../settings { Settings }
import ./counts { Total, plus }

// What each page of one window has saved in the frame in hand. The counts are in the order of
// the window's spans, so the first is the payload's, which is never read.
pub type Savings { pub readonly settings: Settings, window_size: Size = 0, by_span: List<Size> }
  where by_span.size == settings.window_pages + 1
  claim @window_size <= @settings.window_pages * @settings.page_size

pub fn Savings.new(settings: Settings) -> Savings {
  claim result.settings == settings

  Savings { settings, by_span: List.filled(settings.window_pages + 1, 0) }
}

pub fn Savings.start_frame(edit self, window_size: Size) {
  require window_size <= @settings.window_pages * @settings.page_size

  @window_size = window_size
  @by_span[..window_size.ceil_div(@settings.page_size) + 1].fill(0)
}

// A match's first bytes pay for sending it. Each of the rest is saved by the page that it's copied
// from, unless it's from the payload itself.
pub inline fn Savings.add_match(edit self, from: Size, length: Size) {
  claim never panics except [plus]

  page_size = @settings.page_size
  var position = from + wire.match_cost
  end = min(from + length, @window_size)
  while position < end {
    decreases end - position

    page = position >> page_size.trailing_zeros()
    proof is_a_page(position, @settings)
    size = Advance(min(page_size - (position & (page_size - 1)), end - position))
    @by_span[page + 1] = plus(@by_span[page + 1], size)
    position += size
  }
}

proof fn is_a_page(position: Int, settings: Settings) {
  require 0 <= position < settings.window_pages * settings.page_size
  claim position >> settings.page_size.trailing_zeros() < settings.window_pages
}

// The same, for a match that lies in one span.
pub inline fn Savings.add_match_in_span(edit self, number: Size, length: Size) {
  require number < @by_span.size, length >= wire.match_cost

  @by_span[number] = plus(@by_span[number], length - wire.match_cost)
}

pub type Gains {
  counters: Stacks<Total>,  // Each stream's, newest place first.
  free_count: Size,
  pub readonly settings: Settings,
} where counters.owners() == settings.streams
  claim @counters.max_size == @settings.window_pages and @counters.max_total == @settings.pages

  // Every page of the pool is counted as either held or free.
  claim @counters.total() + @free_count == @settings.pages
  claim every held in @counters.lists { held.size <= @settings.window_pages }

pub fn Gains.new(settings: Settings) -> Gains {
  claim result.is_new(settings)

  Gains {
    counters: Stacks.new(u32(settings.streams), u16(settings.window_pages), u32(settings.pages), 0),
    free_count: settings.pages,
    settings,
  }
}

// What each place in a stream's window has been saving, newest first.
pub spec fn Gains.saved(self, stream: Int) -> [Total] {
  require 0 <= stream < @settings.streams

  @counters.lists[stream]
}

pub fn Gains.free_pages(self) -> Size { @free_count }

pub fn Gains.pages_of(self, stream: Size) -> Size {
  require stream < @settings.streams

  @counters.size_of(stream)
}

pub fn Gains.gain_of(self, stream: Size) -> Total {
  require stream < @settings.streams

  // The gain is the oldest place's.
  claim result
    == if @saved(stream).is_empty() { 0 } else { @saved(stream)[@saved(stream).size - 1] }

  @counters.items_of(stream).last() else 0
}

pub fn Gains.prefetch_record(self, stream: Size) { @counters.prefetch_extent(stream) }

pub fn Gains.prefetch_counters(self, stream: Size) {
  require stream < @settings.streams

  @counters.prefetch_items(stream)
}

pub fn Gains.record(edit self, stream: Size, savings: Savings) {
  require stream < @settings.streams, @pages_of(stream) <= savings.settings.window_pages
  claim @only_differs_for(stream, old self) and @has_same_pages(old self)
  claim every place, saved in @saved(stream) {
    saved == (old self).saved(stream)[place] + savings.by_span[@saved(stream).size - place]
  }

  pages = @pages_of(stream)
  @counters.update(stream, (place, counter) => plus(counter, savings.by_span[pages - place]))
}

// Makes what has been saved so far count for half as much.
pub fn Gains.fade(edit self) {
  claim @has_same_pages(old self)
  claim every stream in 0..@settings.streams {
    every place, saved in @saved(stream) { saved == (old self).saved(stream)[place] / 2 }
  }

  for stream in 0..@settings.streams {
    invariant every other in 0..@settings.streams {
      every place, saved in @saved(other) {
        saved == (old self).saved(other)[place] / if other < stream { 2 } else { 1 }
      }
    }

    @counters.update(stream, (_, counter) => counter / 2)
  }
}

pub fn Gains.can_grow(self, stream: Size) -> Bool {
  stream < @settings.streams and @free_count > 0 and @pages_of(stream) < @settings.window_pages
}

// Adds an oldest place to a stream's window, which hasn't saved anything yet.
pub fn Gains.grow(edit self, stream: Size) {
  require @can_grow(stream)
  claim @only_differs_for(stream, old self)
  claim @has_more_pages(old self, stream, 1) and @saved(stream) == (old self).saved(stream) + [0]

  @free_count -= 1
  @counters.push(stream, 0)
}

pub fn Gains.shrink(edit self, stream: Size) {
  require stream < @settings.streams, @pages_of(stream) > 0
  claim @only_differs_for(stream, old self)
  claim @has_more_pages(old self, stream, -1)
  claim @saved(stream) == (old self).saved(stream)[..@pages_of(stream)]

  @counters.pop(stream)
  @free_count += 1
}

pub spec fn Gains.only_differs_for(self, stream: Int, before: Gains) -> Bool {
  @settings == before.settings and every other in 0..@settings.streams {
    if other != stream { @saved(other) == before.saved(other) }
  }
}

pub spec fn Gains.is_new(self, settings: Settings) -> Bool {
  @settings == settings
    and @free_count == settings.pages
    and every stream in 0..settings.streams { @pages_of(stream) == 0 }
}

pub spec fn Gains.has_same_pages(self, before: Gains) -> Bool { @has_more_pages(before, 0, 0) }

// Whether this many free pages have gone to a stream, and no others have moved.
pub spec fn Gains.has_more_pages(self, before: Gains, stream: Int, count: Int) -> Bool {
  @settings == before.settings
    and @free_count == before.free_count - count
    and every other in 0..@settings.streams {
      @pages_of(other) == before.pages_of(other) + if other == stream { count } else { 0 }
    }
}
