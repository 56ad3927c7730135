// A slow, plain receiver, written from the format's description. It has no pool: each stream's
// history is a list of its own, so it can only restore a link that never copies across streams.

import cursor { Cursor }
import manystreams { Settings }

pub data Frame {
  stream: Int,
  payload: List<u8>,
  saved: List<Int>,  // The bytes that each page of the window saved, oldest first.
  sources: List<Int>,
  trimmed: Int = 0,  // How many pages it frees, if it leaves the stream open.
}

pub data Receiver {
  page_size: Int,
  window_pages: Int,
  free_pages: Int,
  windows: List<List<List<u8>>>,  // Each stream's pages, oldest first.
  has_header: Bool = false,
}

pub fn Receiver.new(settings: Settings) -> Receiver {
  Receiver {
    page_size: settings.page_size,
    window_pages: settings.window_pages,
    free_pages: settings.pages,
    windows: List.filled(settings.streams, List<List<u8>>()),
  }
}

// Reads a whole number of frames, and the header if it's still to come.
pub fn Receiver.read(edit self, link: [u8]) -> List<Frame> {
  var input = cursor.new(link), frames = List<Frame>()
  if not @has_header and not input.is_at_end() {
    expect input.bytes(4) == ['M', 'S', 'M', 1]
    expect input.le32() == @windows.size and input.le32() == @free_pages
    expect input.le16() == @page_size and input.le16() == @window_pages
    @has_header = true
  }

  while not input.is_at_end() {
    size = input.le16()
    frames.push(@read_frame(cursor.new(input.bytes(size))))
  }

  frames
}

fn Receiver.read_frame(edit self, take input: Cursor) -> Frame {
  stream = input.varint_size()
  size = input.varint_size()
  if size == 0 and not input.is_at_end() {
    trimmed = input.varint_size()
    expect 1 <= trimmed <= @windows[stream].size and input.is_at_end()
    @windows[stream].remove_range(0, trimmed)
    @free_pages += trimmed
    return Frame { stream, payload: [], saved: [], sources: [], trimmed }
  }

  var history = @windows[stream].flatten()
  var saved = List.filled(@windows[stream].size, 0)
  start = history.size
  while history.size < start + size {
    token = Int(input.u8())
    literals = token / 16 + if token / 16 == 15 { input.varint_size() } else { 0 }
    history.extend(input.bytes(literals))
    if history.size == start + size { break }

    distance = input.le16()
    length = 4 + token % 16 + if token % 16 == 15 { input.varint_size() } else { 0 }
    expect length <= start + size - history.size
    for copied in 0..length {
      from = history.size - distance
      history.push(history[from])
      if copied >= 3 and from < start { saved[from / @page_size] += 1 }
    }
  }

  payload = copy history[start..]
  sources = @keep(stream, payload, edit input)
  expect payload.size == size and input.is_at_end()
  if size == 0 { @free_pages += @windows[stream].take().size }
  Frame { stream, payload, saved, sources }
}

fn Receiver.keep(edit self, stream: Int, payload: [u8], edit input: Cursor) -> List<Int> {
  var sources = List<Int>()
  for at, byte in payload {
    filled = @windows[stream].last()?.size else at
    if filled % @page_size == 0 {
      source = input.varint_size()
      sources.push(source)
      @add_page(stream, source)
    }

    if edit @windows[stream].last() is some(page) { page.push(byte) }
  }

  sources
}

fn Receiver.add_page(edit self, stream: Int, source: Int) {
  match source {
    0 => if @windows[stream].is_empty() { return } else { @windows[stream].remove(0) }
    1 => @free_pages -= 1
    else => {
      expect @free_pages == 0 and source - 2 != stream
      @windows[source - 2].remove(0)
    }
  }

  @windows[stream].push([])
  expect @free_pages >= 0 and @windows[stream].size <= @window_pages
}
