// Measures how many bytes each page of each window has been saving.
//
// Pages pass through a window as it slides, so a counter belongs to a place in it: the newest page,
// the one before, and so on. A stream's gain is the counter for its oldest. The others are kept so
// that its gain is known at once when it loses a page, or it could be stripped of useful ones too.

import ../link/wire
import ../memory/rings { Rings }
import ../settings { PageSize, Settings }

// What each page of one window has saved in the frame in hand, oldest page first.
pub type Savings { page_size: PageSize, window_size: Size = 0, by_page: List<Size> }

pub fn Savings.new(settings: Settings) -> Savings {
  Savings { page_size: settings.page_size, by_page: List.filled(settings.window_pages, 0) }
}

pub fn Savings.start_frame(edit self, window_size: Size) {
  @window_size = window_size
  @by_page[..window_size.ceil_div(@page_size)].fill(0)
}

// A match's first bytes pay for sending it. Each of the rest is saved by the page that it's copied
// from, unless it's from the payload itself.
pub inline fn Savings.add_match(edit self, from: Int, length: Int) {
  var position = from + wire.match_cost
  end = min(from + length, @window_size)
  while position < end {
    page = position >> @page_size.trailing_zeros()
    page_end = min((page + 1) * @page_size, end)
    @by_page[page] += page_end - position
    position = page_end
  }
}

pub type Gains {
  counters: List<Size>,
  places: Rings,  // A ring of counters for each stream, oldest first, and then the free ones.
  pub readonly streams: Size,
}
  claim @places.lists.size == @streams + 1 and @places.owner_of.size == @counters.size

pub fn Gains.new(settings: Settings) -> Gains {
  claim result.streams == settings.streams
  claim every stream in 0..result.streams { result.pages_of(stream) == 0 }

  Gains {
    counters: List.filled(settings.pages, 0),
    places: Rings.new(settings.streams + 1, u32(settings.pages)),
    streams: settings.streams,
  }
}

pub fn Gains.free_pages(self) -> Size { @places.count(@streams) }

pub fn Gains.pages_of(self, stream: Size) -> Size { @places.count(stream) }

pub fn Gains.gain_of(self, stream: Size) -> Size {
  if @pages_of(stream) == 0 { 0 } else { @counters[@places.first(stream)] }
}

pub fn Gains.record(edit self, stream: Size, savings: Savings) {
  claim @only_differs_for(stream, old self)

  edit counters = @counters
  @places.each(stream, (page, place) => { counters[place] += savings.by_page[page] })
}

// Makes what has been saved so far count for half as much.
pub fn Gains.fade(edit self) {
  for edit counter in @counters { counter /= 2 }
}

// Adds an oldest place to a stream's window, which hasn't saved anything yet.
pub fn Gains.grow(edit self, stream: Size) {
  claim @only_differs_for(stream, old self)

  @places.move_first(@streams, stream)
  @counters[@places.first(stream)] = 0
}

pub fn Gains.shrink(edit self, stream: Size) {
  claim @only_differs_for(stream, old self)

  @places.move_first(stream, @streams)
}

pub spec fn Gains.only_differs_for(self, stream: Int, before: Gains) -> Bool {
  @streams == before.streams and every other in 0..@streams {
    if other != stream {
      @pages_of(other) == before.pages_of(other) and @gain_of(other) == before.gain_of(other)
    }
  }
}
