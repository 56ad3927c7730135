// The rules for moving pages, in terms of no more than how many each stream has. It's only for
// proofs: a pool is proved to follow them, and so the two ends' pools can be compared.

import ../settings { Settings }
import ./source { Source }

pub spec data Shape {
  settings: Settings,
  pages: List<Int>,  // How many each stream holds.
  room: List<Int>,   // The unused bytes in each stream's newest page.
  free_pages: Int,
} where pages.size == settings.streams and room.size == settings.streams

pub spec fn Shape.new(settings: Settings) -> Shape {
  zeros = range_list(0, settings.streams).map(_ => 0)
  Shape { settings, pages: zeros, room: zeros, free_pages: settings.pages }
}

pub spec fn Shape.has_stream(self, stream: Int) -> Bool { 0 <= stream < @settings.streams }

pub spec fn Shape.window_size(self, stream: Int) -> Int {
  require @has_stream(stream)

  @pages[stream] * @settings.page_size - @room[stream]
}

pub spec fn Shape.can_supply(self, stream: Int, source: Source) -> Bool {
  require @has_stream(stream)

  may_grow = @pages[stream] < @settings.window_pages
  match source {
    :own => true
    :free => may_grow and @free_pages > 0
    :taken_from(giver) => may_grow and giver != stream and @has_stream(giver) and @pages[giver] > 0
  }
}

// Gives a stream an empty newest page.
pub spec fn Shape.with_new_page(self, stream: Int, source: Source) -> Shape {
  require @has_stream(stream), @can_supply(stream, source)

  match source {
    :own => if @pages[stream] == 0 { self } else { @with_room(stream, @settings.page_size) }
    :free => @with_more_pages(stream, 1).with_room(stream, @settings.page_size)
    :taken_from(giver) => {
      @with_more_pages(giver, -1).with_more_pages(stream, 1).with_room(stream, @settings.page_size)
    }
  }
}

// How many of the `left` bytes that a stream has yet to keep go in one step.
pub spec fn Shape.piece_size(self, stream: Int, left: Int) -> Int {
  require @has_stream(stream)

  min(left, if @pages[stream] == 0 { @settings.page_size } else { @room[stream] })
}

pub spec fn Shape.with_piece(self, stream: Int, size: Int) -> Shape {
  require @has_stream(stream)

  if @pages[stream] == 0 { self } else { @with_room(stream, @room[stream] - size) }
}

// Moves pages from the free ones to a stream, or back if `count` is negative.
pub spec fn Shape.with_more_pages(self, stream: Int, count: Int) -> Shape {
  require @has_stream(stream)

  held = @pages[stream] + count
  Shape {
    ..self,
    pages: @pages.with_item_at(stream, held),
    room: @room.with_item_at(stream, if held == 0 { 0 } else { @room[stream] }),
    free_pages: @free_pages - count,
  }
}

pub spec fn Shape.released(self, stream: Int) -> Shape {
  require @has_stream(stream)

  @with_more_pages(stream, -@pages[stream])
}

spec fn Shape.with_room(self, stream: Int, room: Int) -> Shape {
  require @has_stream(stream)

  Shape { ..self, room: @room.with_item_at(stream, room) }
}

// How many more pages a stream has, once the taker has had one from this source.
pub spec fn pages_gained(stream: Int, taker: Int, source: Source) -> Int {
  match source {
    :own => 0
    :free => Int(stream == taker)
    :taken_from(giver) => Int(stream == taker) - Int(stream == giver)
  }
}

// All that's in a pool, apart from which page is where.
pub spec data Contents { shape: Shape, histories: List<List<u8>> }
  where histories.size == shape.settings.streams

pub spec fn Contents.new(settings: Settings) -> Contents {
  Contents {
    shape: Shape.new(settings),
    histories: range_list(0, settings.streams).map(_ => "".bytes),
  }
}

// The end of a stream's history, which its matches may copy from.
pub spec fn Contents.window_of(self, stream: Int) -> [u8] {
  require @shape.has_stream(stream)

  history = @histories[stream]
  history[history.size - min(max(@shape.window_size(stream), 0), history.size)..]
}

pub spec fn Contents.released(self, stream: Int) -> Contents {
  require @shape.has_stream(stream)

  Contents { shape: @shape.released(stream), histories: @histories.with_item_at(stream, []) }
}

// Frees a stream's oldest pages, which shortens its window but doesn't end its history.
pub spec fn Contents.trimmed(self, stream: Int, count: Int) -> Contents {
  require @shape.has_stream(stream)

  Contents { ..self, shape: @shape.with_more_pages(stream, -count) }
}
